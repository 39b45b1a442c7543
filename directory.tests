import codec
import ./cooling { Calendar }
import ./helpers { acme, bolt, file_of, march }

// Changes one listing on a day. The days since the last change had files that changed nothing.
fn Directory.set(edit self, day: Int, security_id: SecurityId, ticker: Ticker?) -> Number {
  for date in (@as_of else march(day)).through(march(day)) {
    if not @has_reached(date) { @reach(date) }
  }

  details =
    ticker.map(each_ticker => Details { ticker: each_ticker, venue: "XNYS", name: "A name" })
  @record(@number_of(security_id), Entry { date: march(day), security_id, details })
}

// An IdMap has no `==`, so neither does a Directory.
fn Directory.is_same_as(self, other: Directory) -> Bool {
  (@cooling, @as_of, @file_dates, @numbers, @holders)
      == (other.cooling, other.as_of, other.file_dates, other.numbers, other.holders)
    and @spellings == other.spellings
    and @listings.values == other.listings.values
}

fn Directory.changes(edit self, day: Int, rows: [Row]) -> List<Change> {
  @apply(file_of(day, rows), today: march(31))
}

fn Directory.events(edit self, day: Int, rows: [Row]) -> List<Event> {
  @apply(file_of(day, rows), today: march(day)).map(change => change.event)
}

// Returns why a file is rejected, and checks that it changed nothing.
fn Directory.refusal(edit self, day: Int, rows: [Row], is_meant: Bool = false) -> List<Reason> {
  before = copy self
  _ = @apply(file_of(day, rows), today: march(31), delistings_are_meant: is_meant) catch e {
    expect @is_same_as(before)
    return e.reasons
  }

  []
}

test "a ticker leads to whoever had it on the day" {
  var directory = Directory(Cooling { business_days: 3 })
  first = directory.set(2, "US1", "ACME")
  expect directory.set(4, "US1", none) == first
  newcomer = directory.set(10, "US2", "ACME")

  expect directory.find("ACME", march(1)) fails Unconfirmed { .. }
  expect directory.find("ACME", march(3)) == first
  expect directory.find("ACME", march(4)) is none
  expect directory.find("ACME", march(10)) == newcomer
  expect directory.find("acme", march(10)) is none
  expect directory.all_numbers() == [first, newcomer]
}

test "it doesn't guess about a day whose file is still to come" {
  var directory = Directory(Cooling { business_days: 3 })
  expect directory.find("ACME", march(1)) fails NotKnownYet { .. }
  _ = directory.set(1, "US1", "ACME")
  expect directory.find("ACME", march(2)) fails NotKnownYet { .. }
}

test "a number can be stored as an integer, and still finds a delisted security" {
  var directory = Directory(Cooling { business_days: 3 })
  stored = directory.set(1, "US1", "ACME").number()
  _ = directory.set(2, "US1", none)
  expect directory.listing(Number.from_number(stored))?.security_id == "US1"
  expect directory.listing(Number.from_number(stored + 1)) is none
}

// Tickers cool for three days, and there are no holidays.
fn after(files: [ReferenceFile]) -> Directory {
  var directory = Directory(Cooling { business_days: 3 })
  for file in files {
    _ = directory.apply(file, file.date) catch e { panic("{e}") }
  }

  directory
}

// In between, US1 left and another company had ACME.
fn two_weeks_apart() -> Directory { after([file_of(1, [acme, bolt]), file_of(15, [bolt])]) }

test "a skipped day only has an answer if the files on both sides agree" {
  directory = two_weeks_apart()
  expect directory.find("ACME", march(9)) fails Unconfirmed { .. }
  expect directory.find("BOLT", march(9)) == directory.number_of("US2")
  expect directory.find("NOPE", march(9)) is none

  expect directory.find("ACME", march(1)) == directory.number_of("US1")
  expect directory.find("ACME", march(15)) is none
  expect directory.find("ACME", march(16)) fails NotKnownYet { .. }
}

test "it doesn't guess about a day before its first file" {
  var directory = after([file_of(3, [acme])])
  if each(false, true) { directory = directory.restarted() }
  expect directory.find(each("ACME", "NOPE"), march(2)) fails Unconfirmed { .. }
}

test "a first file that lists nothing is still the first file" {
  var directory = after([file_of(1, []), file_of(2, [acme])])
  if each(false, true) { directory = directory.restarted() }
  expect directory.find("ACME", march(1)) is none
  expect directory.find("ACME", march(0)) fails Unconfirmed { .. }
}

test "a refusal names the ticker and the date" {
  _ = two_weeks_apart().find("ACME", march(9)) catch e {
    expect "{e}" == "no file confirms who had ACME on 2027-03-09"
    return
  }

  expect false
}

fn Directory.restarted(self) -> Directory {
  bytes.try_decode<Directory>(bytes.encode(self)) else panic("it was just saved")
}

fn load_hex(hex: Str) -> Directory {
  saved = codec.from_hex(hex) else panic("it's hex")
  bytes.try_decode<Directory>(saved) else panic("it was a good save")
}

const reshuffled: List<Row> = [
  Row("US1", "ZEN", "XNYS", "Acme"),
  bolt,
  Row("US4", "NEW", "XNYS", "New"),
]

fn without_friday() -> Directory { after([file_of(4, [acme, bolt]), file_of(8, reshuffled)]) }

test "a skipped Friday and its weekend stay unconfirmed, after a restart or a file that's too late" {
  var directory = without_friday()
  if each(false, true) { directory = directory.restarted() }
  if each(false, true) {
    expect directory.apply(file_of(5, [acme, bolt]), march(8)).is_empty()
  }

  day = march(each(5..=7))
  expect directory.find(each("ACME", "ZEN", "NEW"), day) fails Unconfirmed { .. }
  expect directory.find("BOLT", day) == directory.number_of("US2")
}

test "what's unconfirmed goes by the calendar as it is now" {
  var directory = without_friday()
  day = march(each(5, 6))
  calendar = Calendar { holidays: Set.of([march(5)]) }
  directory.set_cooling(Cooling { business_days: 3, calendar })
  expect directory.find("ACME", day) == directory.number_of("US1")
  expect directory.find("ZEN", day) is none

  directory.remove_holiday(march(5))
  expect directory.find(each("ACME", "ZEN"), day) fails Unconfirmed { .. }
}

test "a file that changes no listing still confirms its day and the weekend after it" {
  var directory =
    after([file_of(4, [acme, bolt]), file_of(5, [acme, bolt]), file_of(9, reshuffled)])
  if each(false, true) { directory = directory.restarted() }
  expect directory.find("ACME", march(each(5..=7))) == directory.number_of("US1")
  expect directory.find("ACME", march(8)) fails Unconfirmed { .. }
}

test "a file that's dated on a weekend confirms the rest of it, but not the Friday before" {
  directory = after([file_of(4, [acme, bolt]), file_of(6, [bolt]), file_of(8, [acme, bolt])])
  expect directory.find("ACME", march(5)) fails Unconfirmed { .. }
  expect directory.find("ACME", march(each(6, 7))) is none
}

test "a gap can run from the first date that there is to the last" {
  first = Date { year: 0, month: 1, day: 1 }
  last = Date { year: 9999, month: 12, day: 31 }
  directory = after([
    ReferenceFile { date: first, rows: [acme, bolt] },
    ReferenceFile { date: last, rows: [bolt] },
  ])
  expect directory.find("ACME", first) == directory.number_of("US1")
  expect directory.find("ACME", march(1)) fails Unconfirmed { .. }
  expect directory.find("ACME", last) is none
}

fn december(day: time.Day) -> Date { Date { year: 2027, month: 12, day } }

fn cooling_of(business_days: Int, holidays: [Date]) -> Cooling {
  Cooling { business_days, calendar: Calendar { holidays: Set.of(holidays) } }
}

const next_year = Date { year: 2028, month: 1, day: 17 }

// ACME is freed on Thursday the 23rd, and the 24th and the 31st are holidays.
fn after_christmas() -> Directory {
  var directory = Directory(cooling_of(3, [december(31), december(24)]))
  for day in [22, 23, 27] {
    rows: List<Row> = if day == 22 { [acme, bolt] } else { [bolt] }
    _ = directory.apply(ReferenceFile { date: december(day), rows }, december(day))
  }

  if each(false, true) { directory.restarted() } else { directory }
}

// Returns the reasons that another company can't have ACME on the 28th.
fn Directory.newcomer_refusal(edit self) -> List<Reason> {
  rows: List<Row> = [bolt, Row("US3", "ACME", "XNYS", "Acme Mining")]
  _ = @apply(ReferenceFile { date: december(28), rows }, december(28)) catch e { return e.reasons }
  []
}

test "giving only next year's holidays, or only a period, doesn't cut a cooling short" {
  var directory = after_christmas()
  before = copy directory
  cooling = cooling_of(each(3, 4), List.filled(each(0, 1), next_year))
  expect directory.set_cooling(cooling) fails MissingHolidays(missing)
    and missing.dates == [december(24), december(31)]

  expect directory.is_same_as(before)
  expect directory.newcomer_refusal() == [:ticker_cooling("ACME", "US3", december(29))]
}

test "the holidays that are missing are named in words" {
  expect "{MissingHolidays { dates: [december(24), december(31)] }}"
    == "the calendar leaves out holidays that the directory has: 2027-12-24, 2027-12-31"
}

test "a calendar may add holidays, and one is taken away by its date" {
  var directory = after_christmas()
  holidays = [december(24), december(31), next_year]
  directory.set_cooling(cooling_of(4, holidays))
  expect directory.newcomer_refusal() == [:ticker_cooling("ACME", "US3", december(30))]

  directory.set_cooling(cooling_of(3, holidays))
  before = copy directory
  directory.remove_holiday(december(23))
  expect directory.is_same_as(before)

  directory.remove_holiday(december(24))
  if each(false, true) { directory = directory.restarted() }
  expect directory.cooling == cooling_of(3, [december(31), next_year])
  expect directory.newcomer_refusal().is_empty()
}
