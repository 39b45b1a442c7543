// Compares the package with a slow model that's written from the spec, and that keeps nothing but
// the files that were accepted. Its days are numbers, and day 1 is a Monday.

import bytes
import ./helpers { file_of, march }
import ./symbols { Calendar, Cooling, Directory, Number, Row }

type Few = Int where 0 <= it <= 3
type Period = Int where 1 <= it <= 4
type Holiday = Int where 1 <= it <= 30
type Gap = Int where -1 <= it <= 4

// With only four of each, companies often want the same ticker.
data ModelRow { company: Few, ticker: Few, name: Few }
data ModelFile { day: Int, rows: List<ModelRow> }
data Model { period: Period, holidays: List<Holiday>, files: List<ModelFile> = [] }

fn Model.last_day(self) -> Int { @files.last()?.day else 0 }

fn Model.rows_on(self, day: Int) -> List<ModelRow> {
  @files.last_where(file => file.day <= day)?.rows else []
}

fn Model.owner(self, ticker: Few, day: Int) -> Few? {
  @rows_on(day).first_where(row => row.ticker == ticker)?.company
}

// Looks back over a whole cooling period for another company with the ticker.
fn Model.may_have(self, row: ModelRow, day: Int) -> Bool {
  var business_days = 0
  for earlier in reverse 1..day {
    if @owner(row.ticker, earlier) is some(owner) and owner != row.company { return false }
    if earlier % 7 is 1..=5 and not @holidays.any(holiday => holiday == earlier) {
      business_days += 1
    }

    if business_days == @period { break }
  }

  true
}

fn Model.accepts(self, file: ModelFile) -> Bool {
  for row in file.rows {
    if file.rows.count(other => other.company == row.company or other.ticker == row.ticker) > 1 {
      return false
    }
  }

  if file.day <= @last_day() { return Set.of(file.rows) == Set.of(@rows_on(file.day)) }
  file.rows.all(row => @may_have(row, file.day))
}

// Each file is an edit of the last good one, since a random file would seldom be accepted.
type Edit = put(ModelRow) | add(ModelRow) | remove(Few)
type Edits = List<Edit> where it.size <= 3
data Step { gap: Gap, edits: Edits, restarts: Bool = false }
type Steps = List<Step> where it.size <= 25

fn Model.next_file(self, step: Step) -> ModelFile {
  day = max(1, @last_day() + step.gap)
  var rows = @rows_on(day)
  for change in step.edits {
    match change {
      :put(row) => rows = rows.filter(other => other.company != row.company) + [row]
      :add(row) => rows.push(row)
      :remove(company) => rows.retain(row => row.company != company)
    }
  }

  ModelFile { day, rows }
}

fn real_row(row: ModelRow) -> Row {
  Row("US{row.company}", "T{row.ticker}", "X{row.name % 2}", "Name {row.name}")
}

fn is_accepted(edit directory: Directory, file: ModelFile) -> Bool {
  _ = directory.apply(file_of(file.day, file.rows.map(real_row)), today: march(999)) catch _ {
    return false
  }

  true
}

// `numbers` remembers the first number that each company was seen with.
fn expect_same(directory: Directory, model: Model, edit numbers: Map<Int, Number>) {
  for day in 1..=model.last_day() {
    for ticker in 0..=3 {
      found = directory.find("T{ticker}", march(day))
      row = model.rows_on(day).first_where(row => row.ticker == ticker) else {
        expect found is none
        continue
      }

      number = found else panic("a live ticker has a listing")
      expect numbers.get_or_insert(row.company, number) == number
      listing = directory.listing(number) else panic("a number has a listing")
      expect listing.security_id == "US{row.company}"
      expect listing.details_on(march(day)) == real_row(row).details
    }
  }

  expect directory.all_numbers().size == numbers.size
}

fn compare(period: Period, holidays: List<Holiday>, steps: [Step]) {
  calendar = Calendar { holidays: Set.of(holidays.map(day => march(day))) }
  var directory = Directory(Cooling { business_days: period, calendar })
  var model = Model { period, holidays }, numbers = Map<Int, Number>()
  for step in steps {
    if step.restarts {
      directory =
        bytes.try_decode<Directory>(bytes.encode(directory)) else panic("it was just saved")
    }

    file = model.next_file(step)
    expect is_accepted(edit directory, file) == model.accepts(file)
    if model.accepts(file) and file.day > model.last_day() { model.files.push(file) }
    expect_same(directory, model, edit numbers)
  }
}

test "the directory agrees with the model" (period: Period, holidays: List<Holiday>, steps: Steps) {
  compare(period, holidays, steps)
}

// Random steps seldom land on the very last day of a cooling period.
test "they agree on every day around the end of a cooling period" {
  for period in 1..=4 {
    for holiday in 1..=10 {
      for quiet_days in 0..7 {
        first = Step { gap: 1, edits: [:put(ModelRow { company: 0, ticker: 0, name: 0 })] }
        quiet = List.filled(quiet_days, Step { gap: 1, edits: [] })
        freed = Step { gap: 1, edits: [:remove(0)] }
        var steps = [first] + quiet + [freed]
        for _ in 0..8 {
          steps.push(Step { gap: 1, edits: [:put(ModelRow { company: 1, ticker: 0, name: 0 })] })
          steps.push(Step { gap: 1, edits: [] })  // This moves the day on if that was rejected.
        }

        compare(period, [holiday], steps)
      }
    }
  }
}
