// Takes the package and the slow model through the same steps, and expects the same answers.

import time { Date }
import ../helpers { cooling_of, file_of, march, restarted }
import ../symbols { Cooling, Directory, Unconfirmed }
import ./slow_directory {
  Holiday, Model, ModelCooling, ModelFile, ModelId, ModelRow, Outcome, real_number, real_row,
}
import ./drawing { Edit, Step, Steps, next_file }

// The venue's spellings, and others that a report might have.
const reported: List<Text> = ["T.A", "T-A", "T/A", "TA", "T A", "T.B", "T..A", "T-A "]

fn real_cooling(cooling: ModelCooling) -> Cooling {
  cooling_of(cooling.period, cooling.holidays.map(day => march(day)))
}

fn real_outcome(edit directory: Directory, file: ModelFile, today: Int, is_meant: Bool) -> Outcome {
  real = file_of(file.day, file.rows.map(real_row))
  changes = directory.apply(real, march(today), is_meant) catch e { return :rejected(e.reasons) }
  :applied(changes)
}

fn real_missing(edit directory: Directory, cooling: ModelCooling) -> List<Date> {
  directory.set_cooling(real_cooling(cooling)) catch e { return e.dates }
  []
}

fn remove_holiday(edit directory: Directory, edit model: Model, day: Holiday) {
  directory.remove_holiday(march(day))
  model.cooling.holidays.retain(holiday => holiday != day)
}

fn expect_same(directory: Directory, model: Model) {
  expect directory.cooling == real_cooling(model.cooling)
  expect directory.as_of == model.files.last().map(file => march(file.day))
  expect directory.all_numbers() == List.filled_by(model.ids.size, company => real_number(company))
  for id in 0..=5 {
    expect directory.number_of("US{id}") == model.company_with(id).map(real_number)
  }

  for company in 0..model.ids.size {
    expect directory.listing(real_number(company))?.security_id == "US{model.latest_id(company)}"
    expect directory.listing(real_number(company))?.history == model.history(company)
  }

  // The days -1 and 0 are the weekend before the earliest file.
  if model.files.is_empty() { return }
  for day in -1..=model.last_day() {
    for spelling in reported {
      if model.can_tell(spelling, day) {
        company = model.companies_for(spelling, day).first()
        expect directory.find(spelling, march(day)) == company.map(real_number)
      } else {
        expect directory.find(spelling, march(day)) fails Unconfirmed(refusal)
          and "{refusal}" == model.refusal(spelling, day)
      }
    }

    for company in 0..model.ids.size {
      listing = directory.listing(real_number(company)) else panic("a number has a listing")
      row = model.row_of(company, day).map(real_row)
      expect listing.security_id_on(march(day)) == row?.security_id
      expect listing.details_on(march(day)) == row?.details
    }
  }
}

fn compare(first_cooling: ModelCooling, steps: [Step]) {
  var directory = Directory(real_cooling(first_cooling)), model = Model { cooling: first_cooling }
  for step in steps {
    if step.removed_holiday is some(day) { remove_holiday(edit directory, edit model, day) }
    if step.cooling is some(cooling) {
      missing = model.set_cooling(cooling)
      expect real_missing(edit directory, cooling) == missing.map(day => march(day))
      if step.insists {
        for day in missing { remove_holiday(edit directory, edit model, day) }
        expect real_missing(edit directory, cooling).is_empty()
        model.cooling = cooling
      }
    }

    if step.restarts { directory = restarted(directory) }

    file = next_file(model, step)
    today = file.day + step.days_late

    // With so few companies, saying that delistings are meant can make no difference.
    expect real_outcome(edit directory, file, today, step.is_meant) == model.apply(file, today)
    expect_same(directory, model)
  }
}

test "the directory agrees with the model" (cooling: ModelCooling, steps: Steps) {
  compare(cooling, steps)
}

test "they agree on every mix of a new name, ticker and venue" {
  changed = ModelRow { id: 0, ticker: each(0, 1), name: each(0, 1), venue: each(0, 1) }
  compare(ModelCooling { period: 1, holidays: [] }, [
    Step { gap: 1, edits: [:put(ModelRow { id: 0, ticker: 0 })] },
    Step { gap: 1, edits: [:put(changed)] },
  ])
}

// The first company has had the ids 0 and 1, and may be delisted. The second has 2, and nobody has
// had 3 or 4. The file with the mix is for a new day, or for one that has been reached.
test "they agree on every mix of ids and previous ids in two rows" {
  gap = each(0, 1)
  is_delisted = each(false, true)
  previous_ids: List<ModelId?> = [none, 0, 1, 2, 3, 4]
  start = [
    Step {
      gap: 1,
      edits: [:put(ModelRow { id: 0, ticker: 0 }), :put(ModelRow { id: 2, ticker: 1 })],
    },
    Step { gap: 1, edits: [:reissue(0, 1, true)] },
    Step { gap: 1, edits: List.filled(Int(is_delisted), :remove(1)) },
  ]

  first = ModelRow { id: each(0..=3), ticker: 0, was: previous_ids[each(0..6)] }
  for id in 0..=4 {
    for was in previous_ids {
      mixed = Step { gap, edits: [:clear, :add(first), :add(ModelRow { id, ticker: 1, was })] }
      restart = Step { gap: 1, edits: [], restarts: true }
      compare(ModelCooling { period: 2, holidays: [] }, start + [mixed, restart])
    }
  }
}

// The ticker has had two holders, so a longer period can bring back the first one's cooling.
test "they agree on who may have a ticker after the cooling changes" {
  cooling = ModelCooling { period: each(1..=4), holidays: List.filled(each(0, 1), 4) }
  wanted = Step { gap: each(1..=3), edits: [:put(ModelRow { id: each(0..=2), ticker: 0 })] }
  compare(ModelCooling { period: 1, holidays: [] }, [
    Step { gap: 1, edits: [:put(ModelRow { id: 0, ticker: 0 })] },
    Step { gap: 1, edits: [:remove(0)] },
    Step { gap: 1, edits: [:put(ModelRow { id: 1, ticker: 0 })] },
    Step { gap: 1, edits: List.filled(each(0, 1), :remove(1)), cooling },
    wanted,
  ])
}

// Random steps seldom land on the very last day of a cooling period.
test "they agree on every day around the end of a cooling period" {
  for period in 1..=4 {
    for holiday in 1..=10 {
      for quiet_days in 0..7 {
        first = Step { gap: 1, edits: [:put(ModelRow { id: 0, ticker: 0 })] }
        quiet = List.filled(quiet_days, Step { gap: 1, edits: [] })
        freed = Step { gap: 1, edits: [:remove(0)] }
        var steps = [first] + quiet + [freed]
        for _ in 0..8 {
          steps.push(Step { gap: 1, edits: [:put(ModelRow { id: 1, ticker: 0 })] })
          steps.push(Step { gap: 1, edits: [] })  // This moves the day on if that was rejected.
        }

        compare(ModelCooling { period, holidays: [holiday] }, steps)
      }
    }
  }
}

// The first company keeps its ticker, changes its spelling or leaves, on the day that a second one
// asks for a spelling. Then days go by, with or without files.
test "they agree on every mix of two companies' spellings" {
  first: Edit = if each(false, true) {
    :remove(0)
  } else {
    :put(ModelRow { id: 0, ticker: each(0..=3) })
  }

  second = Edit.put(ModelRow { id: 1, ticker: each(0..=3) })
  for period in 1..=4 {
    for gap in 1..=3 {
      compare(ModelCooling { period, holidays: [] }, [
        Step { gap: 1, edits: [:put(ModelRow { id: 0, ticker: 0 })] },
        Step { gap, edits: [first, second] },
        Step { gap, edits: [] },
        Step { gap: 4, edits: [:put(ModelRow { id: 1, ticker: 0 })], restarts: true },
      ])
    }
  }
}
