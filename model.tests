// Compares the package with a slow model that's written from the spec, and that keeps nothing but
// the files that were accepted. Its days are numbers, and day 1 is a Monday.

import bytes
import ./helpers { file_of, march }
import ./symbols {
  Calendar, Change, Cooling, Directory, Entry, Event, Number, Reason, Row, Unconfirmed,
}

type Few = Int where 0 <= it <= 3
type Period = Int where 1 <= it <= 4
type Holiday = Int where 1 <= it <= 30
type Gap = Int where -1 <= it <= 4

// With only four of each, companies often want the same ticker.
data ModelRow { company: Few, ticker: Few, name: Few = 0, venue: Few = 0 }
data ModelFile { day: Int, rows: List<ModelRow> }
data ModelCooling { period: Period, holidays: List<Holiday> }
data Model { cooling: ModelCooling, files: List<ModelFile> = [] }

type Outcome = applied(List<Change>) | rejected(List<Reason>)

fn ModelCooling.is_business_day(self, day: Int) -> Bool {
  day % 7 is 1..=5 and not @holidays.any(holiday => holiday == day)
}

fn ModelCooling.free_on(self, freed: Int) -> Int {
  var day = freed, business_days = 0
  while business_days < @period {
    if @is_business_day(day) { business_days += 1 }
    day += 1
  }

  day
}

fn Model.last_day(self) -> Int { @files.last()?.day else 0 }

fn Model.rows_on(self, day: Int) -> List<ModelRow> {
  @files.last_where(file => file.day <= day)?.rows else []
}

fn Model.owner(self, ticker: Few, day: Int) -> Few? {
  @rows_on(day).first_where(row => row.ticker == ticker)?.company
}

// A day is unconfirmed if a business day comes after the last file on or before it, and no later
// than the day itself. The files on either side then have to agree. Nothing is known of the days
// before the first file.
fn Model.can_tell(self, ticker: Few, day: Int) -> Bool {
  before = @files.last_where(file => file.day <= day) else return false
  var is_unconfirmed = false
  for since in before.day + 1..=day {
    if @cooling.is_business_day(since) { is_unconfirmed = true }
  }

  if not is_unconfirmed { return true }
  after = @files.first_where(file => file.day > day) else panic("the day has been reached")
  @owner(ticker, before.day) == @owner(ticker, after.day)
}

// Every company that there has been. Its position here is its number.
fn Model.companies(self) -> List<Few> {
  Set.of(@files.flat_map(file => file.rows.map(row => row.company))).keys()
}

fn Model.number_of(self, company: Few) -> Number {
  Number.from_number(u64(@companies().find(company) else panic("it has been in a file")))
}

// Looks back over a whole cooling period for another company with the ticker.
fn Model.may_have(self, row: ModelRow, day: Int) -> Bool {
  if @owner(row.ticker, day) == row.company { return true }
  var business_days = 0
  for earlier in reverse 1..day {
    if @owner(row.ticker, earlier) is some(owner) and owner != row.company { return false }
    if @cooling.is_business_day(earlier) { business_days += 1 }
    if business_days == @cooling.period { break }
  }

  true
}

fn Model.accepts(self, file: ModelFile) -> Bool {
  for row in file.rows {
    if file.rows.count(other => other.company == row.company or other.ticker == row.ticker) > 1 {
      return false
    }
  }

  if file.day <= @last_day() { return Set.of(file.rows) == Set.of(@rows_on(file.day)) }
  file.rows.all(row => @may_have(row, file.day))
}

fn repeats_in(rows: [ModelRow]) -> List<Reason> {
  var reasons = List<Reason>()
  for at, row in rows {
    if rows[..at].any(other => other.company == row.company) {
      reasons.push(:duplicate_security("US{row.company}"))
    } else if rows[..at].first_where(other => other.ticker == row.ticker) is some(first) {
      reasons.push(:duplicate_ticker("T{row.ticker}", "US{first.company}", "US{row.company}"))
    }
  }

  reasons
}

// Gives a reason for each other company that has the row's ticker, or had it too recently.
fn Model.claims_against(self, row: ModelRow, day: Int) -> List<Reason> {
  if @owner(row.ticker, day) == row.company { return [] }
  var last_had = Map<Few, Int>(), reasons = List<Reason>()
  for earlier in 1..=day {
    if @owner(row.ticker, earlier) is some(owner) and owner != row.company {
      last_had[owner] = earlier
    }
  }

  for owner, last in last_had {
    free_on = @cooling.free_on(freed: last + 1)
    if last == day {
      reasons.push(:ticker_taken("T{row.ticker}", "US{row.company}", "US{owner}"))
    } else if day < free_on {
      reasons.push(:ticker_cooling("T{row.ticker}", "US{row.company}", march(free_on)))
    }
  }

  reasons
}

fn Model.reasons(self, file: ModelFile) -> List<Reason> {
  if file.day <= @last_day() {
    return repeats_in(file.rows) + [:rewrites_history(march(file.day))]
  }

  repeats_in(file.rows) + file.rows.flat_map(row => @claims_against(row, file.day))
}

fn Model.change(self, company: Few, take event: Event) -> Change {
  Change { number: @number_of(company), security_id: "US{company}", event }
}

// Compares the latest file with the day before.
fn Model.latest_changes(self) -> List<Change> {
  before = @rows_on(@last_day() - 1)
  after = @rows_on(@last_day())
  var changes = List<Change>()
  for row in after {
    now = real_row(row).details
    earlier = before.first_where(other => other.company == row.company) else {
      changes.push(@change(row.company, :listed(now)))
      continue
    }

    was = real_row(earlier).details
    if earlier.name != row.name {
      changes.push(@change(row.company, :renamed(was.name, now.name)))
    }

    if earlier.ticker != row.ticker {
      changes.push(@change(row.company, :ticker_changed(was.ticker, now.ticker)))
    }

    if earlier.venue != row.venue {
      changes.push(@change(row.company, :venue_changed(was.venue, now.venue)))
    }
  }

  for company in @companies() {
    earlier = before.first_where(row => row.company == company) else continue
    if not after.any(row => row.company == company) {
      changes.push(@change(company, :delisted(real_row(earlier).details)))
    }
  }

  changes
}

fn Model.apply(edit self, file: ModelFile, today: Int) -> Outcome {
  if file.day > today { return :rejected([:future_date(march(file.day))]) }
  if not @accepts(file) { return :rejected(@reasons(file)) }
  if file.day <= @last_day() { return :applied([]) }
  @files.push(file)
  :applied(@latest_changes())
}

// A company has an entry for each file in which its row differs from the day before.
fn Model.history(self, company: Few) -> List<Entry> {
  var history = List<Entry>()
  for file in @files {
    now = file.rows.first_where(row => row.company == company)
    if now != @rows_on(file.day - 1).first_where(row => row.company == company) {
      details = now.map(row => real_row(row).details)
      history.push(Entry { date: march(file.day), security_id: "US{company}", details })
    }
  }

  history
}

// Each file is an edit of the last good one, since a random file would seldom be accepted.
type Edit = put(ModelRow) | add(ModelRow) | remove(Few) | move(company: Few, venue: Few)
type Edits = List<Edit> where it.size <= 3

// With -1, the file is dated tomorrow.
type DaysLate = Int where -1 <= it <= 6

// The cooling changes, and then the program restarts, before the file comes.
data Step {
  gap: Gap,
  edits: Edits,
  cooling: ModelCooling? = none,
  restarts: Bool = false,
  days_late: DaysLate = 0,
}

type Steps = List<Step> where it.size <= 25

fn Model.next_file(self, step: Step) -> ModelFile {
  day = max(1, @last_day() + step.gap)
  var rows = @rows_on(day)
  for change in step.edits {
    match change {
      :put(row) => rows = rows.filter(other => other.company != row.company) + [row]
      :add(row) => rows.push(row)
      :remove(company) => rows.retain(row => row.company != company)
      :move(company, venue) =>
        rows = rows.map(row => if row.company == company { ModelRow { ..row, venue } } else { row })
    }
  }

  ModelFile { day, rows }
}

fn real_row(row: ModelRow) -> Row {
  Row("US{row.company}", "T{row.ticker}", "X{row.venue}", "Name {row.name}")
}

fn real_cooling(cooling: ModelCooling) -> Cooling {
  calendar = Calendar { holidays: Set.of(cooling.holidays.map(day => march(day))) }
  Cooling { business_days: cooling.period, calendar }
}

fn real_outcome(edit directory: Directory, file: ModelFile, today: Int) -> Outcome {
  changes = directory.apply(file_of(file.day, file.rows.map(real_row)), march(today)) catch e {
    return :rejected(e.reasons)
  }

  :applied(changes)
}

fn expect_same(directory: Directory, model: Model) {
  expect directory.cooling == real_cooling(model.cooling)
  expect directory.as_of == model.files.last().map(file => march(file.day))
  expect directory.all_numbers() == model.companies().map(company => model.number_of(company))
  for company in model.companies() {
    expect directory.number_of("US{company}") == model.number_of(company)
    expect directory.listing(model.number_of(company))?.history == model.history(company)
  }

  // The days -1 and 0 are the weekend before the earliest file.
  if model.files.is_empty() { return }
  for day in -1..=model.last_day() {
    for ticker in 0..=3 {
      if model.can_tell(ticker, day) {
        expect directory.find("T{ticker}", march(day))
          == model.owner(ticker, day).map(company => model.number_of(company))
      } else {
        expect directory.find("T{ticker}", march(day)) fails Unconfirmed { .. }
      }
    }

    for row in model.rows_on(day) {
      listing = directory.listing(model.number_of(row.company)) else panic("a number has a listing")
      expect listing.security_id == "US{row.company}"
      expect listing.details_on(march(day)) == real_row(row).details
    }
  }
}

fn compare(first_cooling: ModelCooling, steps: [Step]) {
  var directory = Directory(real_cooling(first_cooling)), model = Model { cooling: first_cooling }
  for step in steps {
    if step.cooling is some(cooling) {
      directory.set_cooling(real_cooling(cooling))
      model.cooling = cooling
    }

    if step.restarts {
      directory =
        bytes.try_decode<Directory>(bytes.encode(directory)) else panic("it was just saved")
    }

    file = model.next_file(step)
    today = file.day + step.days_late
    expect real_outcome(edit directory, file, today) == model.apply(file, today)
    expect_same(directory, model)
  }
}

test "the directory agrees with the model" (cooling: ModelCooling, steps: Steps) {
  compare(cooling, steps)
}

test "they agree on every mix of a new name, ticker and venue" {
  changed = ModelRow { company: 0, ticker: each(0, 1), name: each(0, 1), venue: each(0, 1) }
  compare(ModelCooling { period: 1, holidays: [] }, [
    Step { gap: 1, edits: [:put(ModelRow { company: 0, ticker: 0 })] },
    Step { gap: 1, edits: [:put(changed)] },
  ])
}

// The ticker has had two holders, so a longer period can bring back the first one's cooling.
test "they agree on who may have a ticker after the cooling changes" {
  cooling = ModelCooling { period: each(1..=4), holidays: List.filled(each(0, 1), 4) }
  wanted = Step { gap: each(1..=3), edits: [:put(ModelRow { company: each(0..=2), ticker: 0 })] }
  compare(ModelCooling { period: 1, holidays: [] }, [
    Step { gap: 1, edits: [:put(ModelRow { company: 0, ticker: 0 })] },
    Step { gap: 1, edits: [:remove(0)] },
    Step { gap: 1, edits: [:put(ModelRow { company: 1, ticker: 0 })] },
    Step { gap: 1, edits: List.filled(each(0, 1), :remove(1)), cooling },
    wanted,
  ])
}

// Random steps seldom land on the very last day of a cooling period.
test "they agree on every day around the end of a cooling period" {
  for period in 1..=4 {
    for holiday in 1..=10 {
      for quiet_days in 0..7 {
        first = Step { gap: 1, edits: [:put(ModelRow { company: 0, ticker: 0 })] }
        quiet = List.filled(quiet_days, Step { gap: 1, edits: [] })
        freed = Step { gap: 1, edits: [:remove(0)] }
        var steps = [first] + quiet + [freed]
        for _ in 0..8 {
          steps.push(Step { gap: 1, edits: [:put(ModelRow { company: 1, ticker: 0 })] })
          steps.push(Step { gap: 1, edits: [] })  // This moves the day on if that was rejected.
        }

        compare(ModelCooling { period, holidays: [holiday] }, steps)
      }
    }
  }
}
