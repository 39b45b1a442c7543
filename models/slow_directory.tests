// A slow model of the directory that's written from the spec. It keeps nothing but the files that
// were accepted and each company's ids. Its days are numbers, and day 1 is a Monday.

import ../helpers { march }
import ../symbols { Change, Entry, Event, Number, Reason, Row, Ticker }

// With so few of each, companies often want the same ticker or id.
pub type ModelId = Int where 0 <= it <= 5
pub type ModelTicker = Int where 0 <= it <= 3  // A position in `tickers`.
pub type ModelName = Int where 0 <= it <= 3
pub type ModelVenue = Int where 0 <= it <= 3

pub type Period = Int where 1 <= it <= 4
pub type Holiday = Int where 1 <= it <= 30

pub data ModelRow {
  id: ModelId,
  ticker: ModelTicker,
  name: ModelName = 0,
  venue: ModelVenue = 0,
  was: ModelId? = none,
}

pub data ModelFile { day: Int, rows: List<ModelRow> }
pub data ModelCooling { period: Period, holidays: List<Holiday> }

// A company is a position in `ids`, which has each id that it has taken, with the latest last.
pub data Model { cooling: ModelCooling, files: List<ModelFile> = [], ids: List<List<ModelId>> = [] }

// The venue's spelling of each ticker. Reports have others too.
const tickers: List<Ticker> = ["T.A", "T-A", "T/A", "TA"]

pub type Outcome = applied(List<Change>) | rejected(List<Reason>)

fn ModelCooling.is_business_day(self, day: Int) -> Bool {
  day % 7 is 1..=5 and not @holidays.any(holiday => holiday == day)
}

fn ModelCooling.free_on(self, freed: Int) -> Int {
  var day = freed, business_days = 0
  while business_days < @period {
    if @is_business_day(day) { business_days += 1 }
    day += 1
  }

  day
}

// Returns the holidays that a new cooling leaves out, and only takes it if there are none.
pub fn Model.set_cooling(edit self, cooling: ModelCooling) -> List<Holiday> {
  var missing = List<Holiday>()
  for day in 1..=30 {
    if @cooling.holidays.has(day) and not cooling.holidays.has(day) { missing.push(day) }
  }

  if missing.is_empty() { @cooling = cooling }
  missing
}

pub fn Model.last_day(self) -> Int { @files.last()?.day else 0 }

pub fn Model.rows_on(self, day: Int) -> List<ModelRow> {
  @files.last_where(file => file.day <= day)?.rows else []
}

pub fn Model.company_with(self, id: ModelId) -> Int? { @ids.find_where(ids => ids.has(id)) }

fn Model.company_of(self, row: ModelRow) -> Int? {
  @company_with(row.id) else @company_with(try row.was)
}

pub fn Model.latest_id(self, company: Int) -> ModelId {
  @ids[company].last() else panic("a company begins with an id")
}

pub fn Model.row_of(self, company: Int, day: Int) -> ModelRow? {
  @rows_on(day).first_where(row => @company_with(row.id) == company)
}

fn Model.owner(self, ticker: ModelTicker, day: Int) -> Int? {
  @company_with(try @rows_on(day).first_where(row => row.ticker == ticker)?.id)
}

// Every way to write a ticker, with each mark inside it in each of the four ways.
fn spellings_of(ticker: Str) -> List<Text> {
  var ways: List<Text> = [""]
  for at in 0..ticker.size {
    is_mark = at != 0 and at != ticker.size - 1 and ". /-".contains(ticker[at..at + 1])
    choices: List<Str> = if is_mark { [".", " ", "/", "-"] } else { [ticker[at..at + 1]] }
    ways = ways.flat_map(start => choices.map(choice => "{start}{choice}"))
  }

  ways
}

const spellings: List<List<Text>> = tickers.map(ticker => spellings_of(ticker))

// The row that has a report's very spelling, or else each row that can be written that way.
fn Model.rows_for(self, spelling: Str, day: Int) -> List<ModelRow> {
  rows = @rows_on(day)
  exact = rows.filter(row => tickers[row.ticker] == spelling)
  if exact.is_empty() { rows.filter(row => spellings[row.ticker].has(spelling)) } else { exact }
}

pub fn Model.companies_for(self, spelling: Str, day: Int) -> List<Int> {
  @rows_for(spelling, day).filter_map(row => @company_with(row.id))
}

// Looks back over a whole cooling period for another company that a report could be meant for.
fn Model.could_be_another(self, spelling: Str, day: Int) -> Bool {
  found = @rows_for(spelling, day).first() else return false
  if tickers[found.ticker] == spelling { return false }
  for earlier in 1..=day {
    if @cooling.free_on(freed: earlier + 1) <= day { continue }
    for row in @rows_on(earlier) {
      if spellings[row.ticker].has(spelling)
          and row.ticker != found.ticker
          and @company_with(row.id) != @company_with(found.id) {
        return true
      }
    }
  }

  false
}

// A day is unconfirmed if a business day comes after the last file on or before it, and no later
// than the day itself. The files on either side then have to agree. Nothing is known of the days
// before the first file.
pub fn Model.can_tell(self, spelling: Str, day: Int) -> Bool {
  if @could_be_another(spelling, day) { return false }
  before = @files.last_where(file => file.day <= day) else return false
  var is_unconfirmed = false
  for since in before.day + 1..=day {
    if @cooling.is_business_day(since) { is_unconfirmed = true }
  }

  if not is_unconfirmed { return true }
  after = @files.first_where(file => file.day > day) else panic("the day has been reached")
  @companies_for(spelling, before.day) == @companies_for(spelling, after.day)
}

pub fn Model.refusal(self, spelling: Str, day: Int) -> Text {
  if @could_be_another(spelling, day) {
    "{spelling} could mean two companies on {march(day)}"
  } else {
    "no file confirms who had {spelling} on {march(day)}"
  }
}

pub fn real_number(company: Int) -> Number { Number.from_number(u64(company)) }

// Looks back over a whole cooling period for another company with the ticker.
fn Model.may_have(self, row: ModelRow, day: Int) -> Bool {
  company = @company_of(row)
  if company is not none and @owner(row.ticker, day) == company { return true }
  var business_days = 0
  for earlier in reverse 1..day {
    if @owner(row.ticker, earlier) is some(owner) and owner != company { return false }
    if @cooling.is_business_day(earlier) { business_days += 1 }
    if business_days == @cooling.period { break }
  }

  true
}

fn Model.has_two_companies(self, row: ModelRow) -> Bool {
  row.was is some(was)
    and @company_with(was) is some(former)
    and @company_with(row.id) is some(company)
    and former != company
}

fn Model.are_one_company(self, a: ModelRow, b: ModelRow) -> Bool {
  @company_of(a) is not none and @company_of(a) == @company_of(b)
}

fn without_previous_ids(rows: [ModelRow]) -> List<ModelRow> {
  rows.map(row => ModelRow { ..row, was: none })
}

fn Model.accepts(self, file: ModelFile) -> Bool {
  for row in file.rows {
    if file.rows.count(other => other.id == row.id or other.ticker == row.ticker) > 1 {
      return false
    }
  }

  if file.day <= @last_day() {
    return Set.of(without_previous_ids(file.rows))
      == Set.of(without_previous_ids(@rows_on(file.day)))
  }

  for row in file.rows {
    for other in file.rows {
      if row.id != other.id and (@are_one_company(row, other) or row.was == other.id) {
        return false
      }
    }
  }

  file.rows.all(row => not @has_two_companies(row) and @may_have(row, file.day))
}

fn Model.repeats_in(self, rows: [ModelRow]) -> List<Reason> {
  var reasons = List<Reason>()
  for at, row in rows {
    if rows[..at].any(other => other.id == row.id) {
      reasons.push(:duplicate_security("US{row.id}"))
    } else if rows[..at].first_where(other => other.ticker == row.ticker) is some(first) {
      reasons.push(:duplicate_ticker(tickers[row.ticker], "US{first.id}", "US{row.id}"))
    }
  }

  for row in rows {
    for partner in [
      rows.first_where(other => @are_one_company(row, other))?.id,
      rows.first_where(other => row.was == other.id)?.id,
    ] {
      if partner is some(id) and id != row.id {
        reasons.push_unique(:duplicate_listing("US{min(id, row.id)}", "US{max(id, row.id)}"))
      }
    }
  }

  reasons
}

// Gives a reason for each other company that has the row's ticker, or had it too recently.
fn Model.claims_against(self, row: ModelRow, day: Int) -> List<Reason> {
  company = @company_of(row)
  if company is not none and @owner(row.ticker, day) == company { return [] }
  var last_had = Map<Int, Int>(), reasons = List<Reason>()
  for earlier in 1..=day {
    if @owner(row.ticker, earlier) is some(owner) and owner != company { last_had[owner] = earlier }
  }

  for owner, last in last_had {
    free_on = @cooling.free_on(freed: last + 1)
    if last == day {
      reasons.push(:ticker_taken(tickers[row.ticker], "US{row.id}", "US{@latest_id(owner)}"))
    } else if day < free_on {
      reasons.push(:ticker_cooling(tickers[row.ticker], "US{row.id}", march(free_on)))
    }
  }

  reasons
}

fn Model.reasons(self, file: ModelFile) -> List<Reason> {
  if file.day <= @last_day() {
    return @repeats_in(without_previous_ids(file.rows)) + [:rewrites_history(march(file.day))]
  }

  var reasons = @repeats_in(file.rows)
  for row in file.rows {
    if @has_two_companies(row) and row.was is some(was) {
      reasons.push(:joins_listings("US{row.id}", "US{was}"))
    }

    reasons += @claims_against(row, file.day)
  }

  reasons
}

fn Model.change(self, company: Int, take event: Event) -> Change {
  Change { number: real_number(company), security_id: "US{@latest_id(company)}", event }
}

// Compares the latest file with the day before, and with the ids that there were before it.
fn Model.changes_since(self, before: Model) -> List<Change> {
  var changes = List<Change>()
  for row in @rows_on(@last_day()) {
    company = @company_with(row.id) else panic("its file was accepted")
    if company < before.ids.size and before.latest_id(company) != row.id {
      changes.push(@change(company, :id_changed("US{before.latest_id(company)}", "US{row.id}")))
    }

    now = real_row(row).details
    earlier = @row_of(company, @last_day() - 1) else {
      changes.push(@change(company, :listed(now)))
      continue
    }

    was = real_row(earlier).details
    if earlier.name != row.name { changes.push(@change(company, :renamed(was.name, now.name))) }
    if earlier.ticker != row.ticker {
      changes.push(@change(company, :ticker_changed(was.ticker, now.ticker)))
    }

    if earlier.venue != row.venue {
      changes.push(@change(company, :venue_changed(was.venue, now.venue)))
    }
  }

  for company in 0..@ids.size {
    earlier = @row_of(company, @last_day() - 1) else continue
    if @row_of(company, @last_day()) is none {
      changes.push(@change(company, :delisted(real_row(earlier).details)))
    }
  }

  changes
}

pub fn Model.apply(edit self, file: ModelFile, today: Int) -> Outcome {
  if file.day > today { return :rejected([:future_date(march(file.day))]) }
  if not @accepts(file) { return :rejected(@reasons(file)) }
  if file.day <= @last_day() { return :applied([]) }
  before = copy self
  @files.push(file)
  for row in file.rows {
    match before.company_of(row) {
      none => @ids.push([row.id])
      some(company) => if @latest_id(company) != row.id { @ids[company].push(row.id) }
    }
  }

  :applied(@changes_since(before))
}

// A company has an entry for each file in which its id or its details differ from the day before.
pub fn Model.history(self, company: Int) -> List<Entry> {
  var history = List<Entry>()
  for file in @files {
    now = @row_of(company, file.day).map(row => ModelRow { ..row, was: none })
    earlier = @row_of(company, file.day - 1).map(row => ModelRow { ..row, was: none })
    if now != earlier {
      id = now?.id else earlier?.id else panic("they differ")
      details = now.map(row => real_row(row).details)
      history.push(Entry { date: march(file.day), security_id: "US{id}", details })
    }
  }

  history
}

pub fn real_row(row: ModelRow) -> Row {
  var real = Row("US{row.id}", tickers[row.ticker], "X{row.venue}", "Name {row.name}")
  if row.was is some(was) { real.previous_id = "US{was}" }
  real
}
