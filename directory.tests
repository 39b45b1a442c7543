import codec
import ./helpers {
  acme, bolt, cooling_of, directory_after, file_of, march, maybe_restart, mining,
  reasons_against_file,
}

// An IdMap has no `==`, so neither does a Directory. This reads private fields, which keeps it out
// of helpers.tests.
pub fn are_same(a: Directory, b: Directory) -> Bool {
  (a.cooling, a.as_of, a.file_dates, a.numbers, a.holders)
      == (b.cooling, b.as_of, b.file_dates, b.numbers, b.holders)
    and a.spellings == b.spellings
    and a.listings.values == b.listings.values
}

// Changes one listing on a day. The days since the last change had files that changed nothing.
fn Directory.set(edit self, day: Int, security_id: SecurityId, ticker: Ticker?) -> Number {
  for date in (@as_of else march(day)).through(march(day)) {
    if not @has_reached(date) { @reach(date) }
  }

  details =
    ticker.map(each_ticker => Details { ticker: each_ticker, venue: "XNYS", name: "A name" })
  @record(@number_of(security_id), Entry { date: march(day), security_id, details })
}

test "a ticker leads to whoever had it on the day" {
  var directory = Directory(Cooling { business_days: 3 })
  first = directory.set(2, "US1", "ACME")
  expect directory.set(4, "US1", none) == first
  newcomer = directory.set(10, "US2", "ACME")

  expect directory.find("ACME", march(1)) fails Unconfirmed { .. }
  expect directory.find("ACME", march(3)) == first
  expect directory.find("ACME", march(4)) is none
  expect directory.find("ACME", march(10)) == newcomer
  expect directory.find("acme", march(10)) is none
  expect directory.all_numbers() == [first, newcomer]
}

test "it doesn't guess about a day whose file is still to come" {
  var directory = Directory(Cooling { business_days: 3 })
  expect directory.find("ACME", march(1)) fails NotKnownYet { .. }
  _ = directory.set(1, "US1", "ACME")
  expect directory.find("ACME", march(2)) fails NotKnownYet { .. }
}

test "a number can be stored as an integer, and still finds a delisted security" {
  var directory = Directory(Cooling { business_days: 3 })
  stored = directory.set(1, "US1", "ACME").number()
  _ = directory.set(2, "US1", none)
  expect directory.listing(Number.from_number(stored))?.security_id == "US1"
  expect directory.listing(Number.from_number(stored + 1)) is none
}

// In between, US1 left and another company had ACME.
fn two_weeks_apart() -> Directory {
  directory_after([file_of(1, [acme, bolt]), file_of(15, [bolt])])
}

test "a skipped day only has an answer if the files on both sides agree" {
  directory = two_weeks_apart()
  expect directory.find("ACME", march(9)) fails Unconfirmed { .. }
  expect directory.find("BOLT", march(9)) == directory.number_of("US2")
  expect directory.find("NOPE", march(9)) is none

  expect directory.find("ACME", march(1)) == directory.number_of("US1")
  expect directory.find("ACME", march(15)) is none
  expect directory.find("ACME", march(16)) fails NotKnownYet { .. }
}

test "it doesn't guess about a day before its first file" {
  var directory = directory_after([file_of(3, [acme])])
  maybe_restart(edit directory)
  expect directory.find(each("ACME", "NOPE"), march(2)) fails Unconfirmed { .. }
}

test "a first file that lists nothing is still the first file" {
  var directory = directory_after([file_of(1, []), file_of(2, [acme])])
  maybe_restart(edit directory)
  expect directory.find("ACME", march(1)) is none
  expect directory.find("ACME", march(0)) fails Unconfirmed { .. }
}

test "a refusal names the ticker and the date" {
  _ = two_weeks_apart().find("ACME", march(9)) catch e {
    expect "{e}" == "no file confirms who had ACME on 2027-03-09"
    return
  }

  expect false
}

fn load_hex(hex: Str) -> Directory {
  saved = codec.from_hex(hex) else panic("it's hex")
  bytes.try_decode<Directory>(saved) else panic("it was a good save")
}

const reshuffled: List<Row> = [
  Row("US1", "ZEN", "XNYS", "Acme"),
  bolt,
  Row("US4", "NEW", "XNYS", "New"),
]

fn without_friday() -> Directory {
  directory_after([file_of(4, [acme, bolt]), file_of(8, reshuffled)])
}

test "a skipped Friday and its weekend stay unconfirmed, after a restart or a file that's too late" {
  var directory = without_friday()
  maybe_restart(edit directory)
  if each(false, true) {
    expect directory.apply(file_of(5, [acme, bolt]), march(8)).is_empty()
  }

  day = march(each(5..=7))
  expect directory.find(each("ACME", "ZEN", "NEW"), day) fails Unconfirmed { .. }
  expect directory.find("BOLT", day) == directory.number_of("US2")
}

test "what's unconfirmed goes by the calendar as it is now" {
  var directory = without_friday()
  day = march(each(5, 6))
  directory.set_cooling(cooling_of(3, [march(5)]))
  expect directory.find("ACME", day) == directory.number_of("US1")
  expect directory.find("ZEN", day) is none

  directory.remove_holiday(march(5))
  expect directory.find(each("ACME", "ZEN"), day) fails Unconfirmed { .. }
}

test "a file that changes no listing still confirms its day and the weekend after it" {
  var directory =
    directory_after([file_of(4, [acme, bolt]), file_of(5, [acme, bolt]), file_of(9, reshuffled)])
  maybe_restart(edit directory)
  expect directory.find("ACME", march(each(5..=7))) == directory.number_of("US1")
  expect directory.find("ACME", march(8)) fails Unconfirmed { .. }
}

test "a file that's dated on a weekend confirms the rest of it, but not the Friday before" {
  directory =
    directory_after([file_of(4, [acme, bolt]), file_of(6, [bolt]), file_of(8, [acme, bolt])])
  expect directory.find("ACME", march(5)) fails Unconfirmed { .. }
  expect directory.find("ACME", march(each(6, 7))) is none
}

test "a gap can run from the first date that there is to the last" {
  first = Date { year: 0, month: 1, day: 1 }
  last = Date { year: 9999, month: 12, day: 31 }
  directory = directory_after([
    ReferenceFile { date: first, rows: [acme, bolt] },
    ReferenceFile { date: last, rows: [bolt] },
  ])
  expect directory.find("ACME", first) == directory.number_of("US1")
  expect directory.find("ACME", march(1)) fails Unconfirmed { .. }
  expect directory.find("ACME", last) is none
}

fn december(day: time.Day) -> Date { Date { year: 2027, month: 12, day } }

const next_year = Date { year: 2028, month: 1, day: 17 }

// ACME is freed on Thursday the 23rd, and the 24th and the 31st are holidays.
fn after_christmas() -> Directory {
  files = [
    ReferenceFile { date: december(22), rows: [acme, bolt] },
    ReferenceFile { date: december(23), rows: [bolt] },
    ReferenceFile { date: december(27), rows: [bolt] },
  ]

  var directory = directory_after(files, holidays: [december(31), december(24)])
  maybe_restart(edit directory)
  directory
}

// Returns the reasons that another company can't have ACME on the 28th.
fn reasons_against_newcomer(edit directory: Directory) -> List<Reason> {
  file = ReferenceFile { date: december(28), rows: [bolt, mining] }
  reasons_against_file(edit directory, file, today: file.date)
}

test "giving only next year's holidays, or only a period, doesn't cut a cooling short" {
  var directory = after_christmas()
  before = copy directory
  cooling = cooling_of(each(3, 4), List.filled(each(0, 1), next_year))
  expect directory.set_cooling(cooling) fails MissingHolidays(missing)
    and missing.dates == [december(24), december(31)]

  expect are_same(directory, before)
  expect reasons_against_newcomer(edit directory) == [:ticker_cooling("ACME", "US3", december(29))]
}

test "the holidays that are missing are named in words" {
  expect "{MissingHolidays { dates: [december(24), december(31)] }}"
    == "the calendar leaves out holidays that the directory has: 2027-12-24, 2027-12-31"
}

test "a calendar may add holidays, and one is taken away by its date" {
  var directory = after_christmas()
  holidays = [december(24), december(31), next_year]
  directory.set_cooling(cooling_of(4, holidays))
  expect reasons_against_newcomer(edit directory) == [:ticker_cooling("ACME", "US3", december(30))]

  directory.set_cooling(cooling_of(3, holidays))
  before = copy directory
  directory.remove_holiday(december(23))
  expect are_same(directory, before)

  directory.remove_holiday(december(24))
  maybe_restart(edit directory)
  expect directory.cooling == cooling_of(3, [december(31), next_year])
  expect reasons_against_newcomer(edit directory).is_empty()
}
