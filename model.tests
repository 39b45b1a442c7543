// Compares the package with a slow model that's written from the spec, and that keeps nothing but
// the files that were accepted and each company's ids. Its days are numbers, and day 1 is a Monday.

import time { Date }
import ./helpers { file_of, march, restarted, with_new_id }
import ./symbols {
  Calendar, Change, Cooling, Directory, Entry, Event, Number, Reason, Row, Ticker, Unconfirmed,
}

type Few = Int where 0 <= it <= 3
type ModelId = Int where 0 <= it <= 5
type Period = Int where 1 <= it <= 4
type Holiday = Int where 1 <= it <= 30
type Gap = Int where -1 <= it <= 4

// With so few of each, companies often want the same ticker or id.
data ModelRow { id: ModelId, ticker: Few, name: Few = 0, venue: Few = 0, was: ModelId? = none }
data ModelFile { day: Int, rows: List<ModelRow> }
data ModelCooling { period: Period, holidays: List<Holiday> }

// A company is a position in `ids`, which has each id that it has taken, with the latest last.
data Model { cooling: ModelCooling, files: List<ModelFile> = [], ids: List<List<ModelId>> = [] }

// The venue's spelling of each ticker. Reports have others too.
const tickers: List<Ticker> = ["T.A", "T-A", "T/A", "TA"]
const reported: List<Text> = ["T.A", "T-A", "T/A", "TA", "T A", "T.B", "T..A", "T-A "]

type Outcome = applied(List<Change>) | rejected(List<Reason>)

fn ModelCooling.is_business_day(self, day: Int) -> Bool {
  day % 7 is 1..=5 and not @holidays.any(holiday => holiday == day)
}

fn ModelCooling.free_on(self, freed: Int) -> Int {
  var day = freed, business_days = 0
  while business_days < @period {
    if @is_business_day(day) { business_days += 1 }
    day += 1
  }

  day
}

// Returns the holidays that a new cooling leaves out, and only takes it if there are none.
fn Model.set_cooling(edit self, cooling: ModelCooling) -> List<Holiday> {
  var missing = List<Holiday>()
  for day in 1..=30 {
    if @cooling.holidays.has(day) and not cooling.holidays.has(day) { missing.push(day) }
  }

  if missing.is_empty() { @cooling = cooling }
  missing
}

fn Model.last_day(self) -> Int { @files.last()?.day else 0 }

fn Model.rows_on(self, day: Int) -> List<ModelRow> {
  @files.last_where(file => file.day <= day)?.rows else []
}

fn Model.company_with(self, id: ModelId) -> Int? { @ids.find_where(ids => ids.has(id)) }

fn Model.company_of(self, row: ModelRow) -> Int? {
  @company_with(row.id) else @company_with(try row.was)
}

fn Model.latest_id(self, company: Int) -> ModelId {
  @ids[company].last() else panic("a company begins with an id")
}

fn Model.row_of(self, company: Int, day: Int) -> ModelRow? {
  @rows_on(day).first_where(row => @company_with(row.id) == company)
}

fn Model.owner(self, ticker: Few, day: Int) -> Int? {
  @company_with(try @rows_on(day).first_where(row => row.ticker == ticker)?.id)
}

// Every way to write a ticker, with each mark inside it in each of the four ways.
fn spellings_of(ticker: Str) -> List<Text> {
  var ways: List<Text> = [""]
  for at in 0..ticker.size {
    is_mark = at != 0 and at != ticker.size - 1 and ". /-".contains(ticker[at..at + 1])
    choices: List<Str> = if is_mark { [".", " ", "/", "-"] } else { [ticker[at..at + 1]] }
    ways = ways.flat_map(start => choices.map(choice => "{start}{choice}"))
  }

  ways
}

const spellings: List<List<Text>> = tickers.map(ticker => spellings_of(ticker))

// The row that has a report's very spelling, or else each row that can be written that way.
fn Model.rows_for(self, spelling: Str, day: Int) -> List<ModelRow> {
  rows = @rows_on(day)
  exact = rows.filter(row => tickers[row.ticker] == spelling)
  if exact.is_empty() { rows.filter(row => spellings[row.ticker].has(spelling)) } else { exact }
}

fn Model.companies_for(self, spelling: Str, day: Int) -> List<Int> {
  @rows_for(spelling, day).filter_map(row => @company_with(row.id))
}

// Looks back over a whole cooling period for another company that a report could be meant for.
fn Model.could_be_another(self, spelling: Str, day: Int) -> Bool {
  found = @rows_for(spelling, day).first() else return false
  if tickers[found.ticker] == spelling { return false }
  for earlier in 1..=day {
    if @cooling.free_on(freed: earlier + 1) <= day { continue }
    for row in @rows_on(earlier) {
      if spellings[row.ticker].has(spelling)
          and row.ticker != found.ticker
          and @company_with(row.id) != @company_with(found.id) {
        return true
      }
    }
  }

  false
}

// A day is unconfirmed if a business day comes after the last file on or before it, and no later
// than the day itself. The files on either side then have to agree. Nothing is known of the days
// before the first file.
fn Model.can_tell(self, spelling: Str, day: Int) -> Bool {
  if @could_be_another(spelling, day) { return false }
  before = @files.last_where(file => file.day <= day) else return false
  var is_unconfirmed = false
  for since in before.day + 1..=day {
    if @cooling.is_business_day(since) { is_unconfirmed = true }
  }

  if not is_unconfirmed { return true }
  after = @files.first_where(file => file.day > day) else panic("the day has been reached")
  @companies_for(spelling, before.day) == @companies_for(spelling, after.day)
}

fn Model.refusal(self, spelling: Str, day: Int) -> Text {
  if @could_be_another(spelling, day) {
    "{spelling} could mean two companies on {march(day)}"
  } else {
    "no file confirms who had {spelling} on {march(day)}"
  }
}

fn real_number(company: Int) -> Number { Number.from_number(u64(company)) }

// Looks back over a whole cooling period for another company with the ticker.
fn Model.may_have(self, row: ModelRow, day: Int) -> Bool {
  company = @company_of(row)
  if company is not none and @owner(row.ticker, day) == company { return true }
  var business_days = 0
  for earlier in reverse 1..day {
    if @owner(row.ticker, earlier) is some(owner) and owner != company { return false }
    if @cooling.is_business_day(earlier) { business_days += 1 }
    if business_days == @cooling.period { break }
  }

  true
}

fn Model.has_two_companies(self, row: ModelRow) -> Bool {
  row.was is some(was)
    and @company_with(was) is some(former)
    and @company_with(row.id) is some(company)
    and former != company
}

fn Model.are_one_company(self, a: ModelRow, b: ModelRow) -> Bool {
  @company_of(a) is not none and @company_of(a) == @company_of(b)
}

fn without_previous_ids(rows: [ModelRow]) -> List<ModelRow> {
  rows.map(row => ModelRow { ..row, was: none })
}

fn Model.accepts(self, file: ModelFile) -> Bool {
  for row in file.rows {
    if file.rows.count(other => other.id == row.id or other.ticker == row.ticker) > 1 {
      return false
    }
  }

  if file.day <= @last_day() {
    return Set.of(without_previous_ids(file.rows))
      == Set.of(without_previous_ids(@rows_on(file.day)))
  }

  for row in file.rows {
    for other in file.rows {
      if row.id != other.id and (@are_one_company(row, other) or row.was == other.id) {
        return false
      }
    }
  }

  file.rows.all(row => not @has_two_companies(row) and @may_have(row, file.day))
}

fn Model.repeats_in(self, rows: [ModelRow]) -> List<Reason> {
  var reasons = List<Reason>()
  for at, row in rows {
    if rows[..at].any(other => other.id == row.id) {
      reasons.push(:duplicate_security("US{row.id}"))
    } else if rows[..at].first_where(other => other.ticker == row.ticker) is some(first) {
      reasons.push(:duplicate_ticker(tickers[row.ticker], "US{first.id}", "US{row.id}"))
    }
  }

  for row in rows {
    for partner in [
      rows.first_where(other => @are_one_company(row, other))?.id,
      rows.first_where(other => row.was == other.id)?.id,
    ] {
      if partner is some(id) and id != row.id {
        reasons.push_unique(:duplicate_listing("US{min(id, row.id)}", "US{max(id, row.id)}"))
      }
    }
  }

  reasons
}

// Gives a reason for each other company that has the row's ticker, or had it too recently.
fn Model.claims_against(self, row: ModelRow, day: Int) -> List<Reason> {
  company = @company_of(row)
  if company is not none and @owner(row.ticker, day) == company { return [] }
  var last_had = Map<Int, Int>(), reasons = List<Reason>()
  for earlier in 1..=day {
    if @owner(row.ticker, earlier) is some(owner) and owner != company { last_had[owner] = earlier }
  }

  for owner, last in last_had {
    free_on = @cooling.free_on(freed: last + 1)
    if last == day {
      reasons.push(:ticker_taken(tickers[row.ticker], "US{row.id}", "US{@latest_id(owner)}"))
    } else if day < free_on {
      reasons.push(:ticker_cooling(tickers[row.ticker], "US{row.id}", march(free_on)))
    }
  }

  reasons
}

fn Model.reasons(self, file: ModelFile) -> List<Reason> {
  if file.day <= @last_day() {
    return @repeats_in(without_previous_ids(file.rows)) + [:rewrites_history(march(file.day))]
  }

  var reasons = @repeats_in(file.rows)
  for row in file.rows {
    if @has_two_companies(row) and row.was is some(was) {
      reasons.push(:joins_listings("US{row.id}", "US{was}"))
    }

    reasons += @claims_against(row, file.day)
  }

  reasons
}

fn Model.change(self, company: Int, take event: Event) -> Change {
  Change { number: real_number(company), security_id: "US{@latest_id(company)}", event }
}

// Compares the latest file with the day before, and with the ids that there were before it.
fn Model.changes_since(self, before: Model) -> List<Change> {
  var changes = List<Change>()
  for row in @rows_on(@last_day()) {
    company = @company_with(row.id) else panic("its file was accepted")
    if company < before.ids.size and before.latest_id(company) != row.id {
      changes.push(@change(company, :id_changed("US{before.latest_id(company)}", "US{row.id}")))
    }

    now = real_row(row).details
    earlier = @row_of(company, @last_day() - 1) else {
      changes.push(@change(company, :listed(now)))
      continue
    }

    was = real_row(earlier).details
    if earlier.name != row.name { changes.push(@change(company, :renamed(was.name, now.name))) }
    if earlier.ticker != row.ticker {
      changes.push(@change(company, :ticker_changed(was.ticker, now.ticker)))
    }

    if earlier.venue != row.venue {
      changes.push(@change(company, :venue_changed(was.venue, now.venue)))
    }
  }

  for company in 0..@ids.size {
    earlier = @row_of(company, @last_day() - 1) else continue
    if @row_of(company, @last_day()) is none {
      changes.push(@change(company, :delisted(real_row(earlier).details)))
    }
  }

  changes
}

fn Model.apply(edit self, file: ModelFile, today: Int) -> Outcome {
  if file.day > today { return :rejected([:future_date(march(file.day))]) }
  if not @accepts(file) { return :rejected(@reasons(file)) }
  if file.day <= @last_day() { return :applied([]) }
  before = copy self
  @files.push(file)
  for row in file.rows {
    match before.company_of(row) {
      none => @ids.push([row.id])
      some(company) => if @latest_id(company) != row.id { @ids[company].push(row.id) }
    }
  }

  :applied(@changes_since(before))
}

// A company has an entry for each file in which its id or its details differ from the day before.
fn Model.history(self, company: Int) -> List<Entry> {
  var history = List<Entry>()
  for file in @files {
    now = @row_of(company, file.day).map(row => ModelRow { ..row, was: none })
    earlier = @row_of(company, file.day - 1).map(row => ModelRow { ..row, was: none })
    if now != earlier {
      id = now?.id else earlier?.id else panic("they differ")
      details = now.map(row => real_row(row).details)
      history.push(Entry { date: march(file.day), security_id: "US{id}", details })
    }
  }

  history
}

// Each file is an edit of the last good one, since a random file would seldom be accepted.
type Edit =
  | put(ModelRow)
  | add(ModelRow)
  | remove(ModelId)
  | move(id: ModelId, venue: Few)
  | reissue(position: Few, id: ModelId, says_so: Bool)
  | clear

type Edits = List<Edit> where it.size <= 3

// With -1, the file is dated tomorrow.
type DaysLate = Int where -1 <= it <= 6

// The cooling changes, and then the program restarts, before the file comes. If the new cooling is
// refused, a caller who `insists` takes away each holiday that it left out, and gives it again.
data Step {
  gap: Gap,
  edits: Edits,
  removed_holiday: Holiday? = none,
  cooling: ModelCooling? = none,
  insists: Bool = false,
  restarts: Bool = false,
  days_late: DaysLate = 0,
  is_meant: Bool = false,
}

type Steps = List<Step> where it.size <= 25

fn Model.next_file(self, step: Step) -> ModelFile {
  day = max(1, @last_day() + step.gap)
  var rows = @rows_on(day)
  for change in step.edits {
    match change {
      :put(row) => rows = rows.filter(other => other.id != row.id) + [row]
      :add(row) => rows.push(row)
      :remove(id) => rows.retain(row => row.id != id)
      :move(id, venue) =>
        rows = rows.map(row => if row.id == id { ModelRow { ..row, venue } } else { row })
      :reissue(position, id, says_so) => if not rows.is_empty() {
        edit row = rows[position % rows.size]
        row.was = if says_so { row.id } else { none }
        row.id = id
      }
      :clear => rows.clear()
    }
  }

  ModelFile { day, rows }
}

fn real_row(row: ModelRow) -> Row {
  var real = Row("US{row.id}", tickers[row.ticker], "X{row.venue}", "Name {row.name}")
  if row.was is some(was) { real.previous_id = "US{was}" }
  real
}

fn real_cooling(cooling: ModelCooling) -> Cooling {
  calendar = Calendar { holidays: Set.of(cooling.holidays.map(day => march(day))) }
  Cooling { business_days: cooling.period, calendar }
}

fn real_outcome(edit directory: Directory, file: ModelFile, today: Int, is_meant: Bool) -> Outcome {
  real = file_of(file.day, file.rows.map(real_row))
  changes = directory.apply(real, march(today), is_meant) catch e { return :rejected(e.reasons) }
  :applied(changes)
}

fn real_missing(edit directory: Directory, cooling: ModelCooling) -> List<Date> {
  directory.set_cooling(real_cooling(cooling)) catch e { return e.dates }
  []
}

fn remove_holiday(edit directory: Directory, edit model: Model, day: Holiday) {
  directory.remove_holiday(march(day))
  model.cooling.holidays.retain(holiday => holiday != day)
}

fn expect_same(directory: Directory, model: Model) {
  expect directory.cooling == real_cooling(model.cooling)
  expect directory.as_of == model.files.last().map(file => march(file.day))
  expect directory.all_numbers() == List.filled_by(model.ids.size, company => real_number(company))
  for id in 0..=5 {
    expect directory.number_of("US{id}") == model.company_with(id).map(real_number)
  }

  for company in 0..model.ids.size {
    expect directory.listing(real_number(company))?.security_id == "US{model.latest_id(company)}"
    expect directory.listing(real_number(company))?.history == model.history(company)
  }

  // The days -1 and 0 are the weekend before the earliest file.
  if model.files.is_empty() { return }
  for day in -1..=model.last_day() {
    for spelling in reported {
      if model.can_tell(spelling, day) {
        company = model.companies_for(spelling, day).first()
        expect directory.find(spelling, march(day)) == company.map(real_number)
      } else {
        expect directory.find(spelling, march(day)) fails Unconfirmed(refusal)
          and "{refusal}" == model.refusal(spelling, day)
      }
    }

    for company in 0..model.ids.size {
      listing = directory.listing(real_number(company)) else panic("a number has a listing")
      row = model.row_of(company, day).map(real_row)
      expect listing.security_id_on(march(day)) == row?.security_id
      expect listing.details_on(march(day)) == row?.details
    }
  }
}

fn compare(first_cooling: ModelCooling, steps: [Step]) {
  var directory = Directory(real_cooling(first_cooling)), model = Model { cooling: first_cooling }
  for step in steps {
    if step.removed_holiday is some(day) { remove_holiday(edit directory, edit model, day) }
    if step.cooling is some(cooling) {
      missing = model.set_cooling(cooling)
      expect real_missing(edit directory, cooling) == missing.map(day => march(day))
      if step.insists {
        for day in missing { remove_holiday(edit directory, edit model, day) }
        expect real_missing(edit directory, cooling).is_empty()
        model.cooling = cooling
      }
    }

    if step.restarts { directory = restarted(directory) }

    file = model.next_file(step)
    today = file.day + step.days_late

    // With so few companies, saying that delistings are meant can make no difference.
    expect real_outcome(edit directory, file, today, step.is_meant) == model.apply(file, today)
    expect_same(directory, model)
  }
}

test "the directory agrees with the model" (cooling: ModelCooling, steps: Steps) {
  compare(cooling, steps)
}

test "they agree on every mix of a new name, ticker and venue" {
  changed = ModelRow { id: 0, ticker: each(0, 1), name: each(0, 1), venue: each(0, 1) }
  compare(ModelCooling { period: 1, holidays: [] }, [
    Step { gap: 1, edits: [:put(ModelRow { id: 0, ticker: 0 })] },
    Step { gap: 1, edits: [:put(changed)] },
  ])
}

// The first company has had the ids 0 and 1, and may be delisted. The second has 2, and nobody has
// had 3 or 4. The file with the mix is for a new day, or for one that has been reached.
test "they agree on every mix of ids and previous ids in two rows" {
  gap = each(0, 1)
  is_delisted = each(false, true)
  previous_ids: List<ModelId?> = [none, 0, 1, 2, 3, 4]
  start = [
    Step {
      gap: 1,
      edits: [:put(ModelRow { id: 0, ticker: 0 }), :put(ModelRow { id: 2, ticker: 1 })],
    },
    Step { gap: 1, edits: [:reissue(0, 1, true)] },
    Step { gap: 1, edits: List.filled(Int(is_delisted), :remove(1)) },
  ]

  first = ModelRow { id: each(0..=3), ticker: 0, was: previous_ids[each(0..6)] }
  for id in 0..=4 {
    for was in previous_ids {
      mixed = Step { gap, edits: [:clear, :add(first), :add(ModelRow { id, ticker: 1, was })] }
      restart = Step { gap: 1, edits: [], restarts: true }
      compare(ModelCooling { period: 2, holidays: [] }, start + [mixed, restart])
    }
  }
}

// The ticker has had two holders, so a longer period can bring back the first one's cooling.
test "they agree on who may have a ticker after the cooling changes" {
  cooling = ModelCooling { period: each(1..=4), holidays: List.filled(each(0, 1), 4) }
  wanted = Step { gap: each(1..=3), edits: [:put(ModelRow { id: each(0..=2), ticker: 0 })] }
  compare(ModelCooling { period: 1, holidays: [] }, [
    Step { gap: 1, edits: [:put(ModelRow { id: 0, ticker: 0 })] },
    Step { gap: 1, edits: [:remove(0)] },
    Step { gap: 1, edits: [:put(ModelRow { id: 1, ticker: 0 })] },
    Step { gap: 1, edits: List.filled(each(0, 1), :remove(1)), cooling },
    wanted,
  ])
}

// Random steps seldom land on the very last day of a cooling period.
test "they agree on every day around the end of a cooling period" {
  for period in 1..=4 {
    for holiday in 1..=10 {
      for quiet_days in 0..7 {
        first = Step { gap: 1, edits: [:put(ModelRow { id: 0, ticker: 0 })] }
        quiet = List.filled(quiet_days, Step { gap: 1, edits: [] })
        freed = Step { gap: 1, edits: [:remove(0)] }
        var steps = [first] + quiet + [freed]
        for _ in 0..8 {
          steps.push(Step { gap: 1, edits: [:put(ModelRow { id: 1, ticker: 0 })] })
          steps.push(Step { gap: 1, edits: [] })  // This moves the day on if that was rejected.
        }

        compare(ModelCooling { period, holidays: [holiday] }, steps)
      }
    }
  }
}

// The first company keeps its ticker, changes its spelling or leaves, on the day that a second one
// asks for a spelling. Then days go by, with or without files.
test "they agree on every mix of two companies' spellings" {
  first: Edit = if each(false, true) {
    :remove(0)
  } else {
    :put(ModelRow { id: 0, ticker: each(0..=3) })
  }

  second = Edit.put(ModelRow { id: 1, ticker: each(0..=3) })
  for period in 1..=4 {
    for gap in 1..=3 {
      compare(ModelCooling { period, holidays: [] }, [
        Step { gap: 1, edits: [:put(ModelRow { id: 0, ticker: 0 })] },
        Step { gap, edits: [first, second] },
        Step { gap, edits: [] },
        Step { gap: 4, edits: [:put(ModelRow { id: 1, ticker: 0 })], restarts: true },
      ])
    }
  }
}

// Only a larger directory can have a mass delisting. Its model keeps just which companies are live.
type Companies = Int where 0 <= it <= 160
type Some = Int where 0 <= it <= 20

// A file loses some live companies, gives some of the rest new ids, and adds others, of which those
// that were delisted come first.
data Export { lost: Some, reissued: Some, added: Some, repeats_a_row: Bool, is_meant: Bool }
type Exports = List<Export> where it.size <= 6

fn company_row(company: Int) -> Row { Row("S{company}", "T{company}", "XNYS", "Company") }

test "they agree on which files delist too many" (companies: Companies, exports: Exports) {
  var directory = Directory(Cooling { business_days: 3 }), live = List.filled_by(companies, n => n)
  _ = directory.apply(file_of(1, live.map(company_row)), march(1))
  for at, sent in exports {
    day = at + 2
    kept = live.last_items(max(live.size - sent.lost, 0))
    others = List.filled_by(live.size + sent.added, n => n).filter(n => not live.has(n))
    listed = kept + others.first_items(sent.added)
    var rows = listed.map(company_row), expected = List<Reason>()
    for position in 0..min(sent.reissued, kept.size) {
      rows[position] = with_new_id(rows[position], "N{day}-{position}")
    }

    if sent.repeats_a_row and rows.last() is some(last) {
      expected.push(:duplicate_security(last.security_id))
      rows.push(copy last)
    }

    gone = live.count(company => not listed.has(company))
    if gone > 10 and F64(gone) > F64(live.size) / 10.0 and not sent.is_meant {
      expected.push(:mass_delisting(gone, live.size))
    }

    changes = directory.apply(file_of(day, rows), march(day), sent.is_meant) catch e {
      expect e.reasons == expected
      continue
    }

    expect expected.is_empty() and changes.count(change => change.event is :delisted(_)) == gone
    expect directory.apply(file_of(day, rows), march(day)).is_empty()
    live = listed
  }
}
