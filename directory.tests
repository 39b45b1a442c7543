import ./helpers { acme, bolt, file_of, march }

// Changes one listing on a day. The days since the last change had files that changed nothing.
fn Directory.set(edit self, day: Int, security_id: SecurityId, ticker: Ticker?) -> Number {
  for date in (@as_of else march(day)).through(march(day)) {
    if not @has_reached(date) { @reach(date) }
  }

  details =
    ticker.map(each_ticker => Details { ticker: each_ticker, venue: "XNYS", name: "A name" })
  @record(security_id, Entry { date: march(day), details })
}

// An IdMap has no `==`, so neither does a Directory.
fn Directory.is_same_as(self, other: Directory) -> Bool {
  (@cooling, @as_of, @file_dates, @numbers, @holders)
      == (other.cooling, other.as_of, other.file_dates, other.numbers, other.holders)
    and @listings.values == other.listings.values
}

test "a ticker leads to whoever had it on the day" {
  var directory = Directory(Cooling { business_days: 3 })
  first = directory.set(2, "US1", "ACME")
  expect directory.set(4, "US1", none) == first
  newcomer = directory.set(10, "US2", "ACME")

  expect directory.find("ACME", march(1)) is none
  expect directory.find("ACME", march(3)) == first
  expect directory.find("ACME", march(4)) is none
  expect directory.find("ACME", march(10)) == newcomer
  expect directory.find("acme", march(10)) is none
  expect directory.all_numbers() == [first, newcomer]
}

test "it doesn't guess about a day whose file is still to come" {
  var directory = Directory(Cooling { business_days: 3 })
  expect directory.find("ACME", march(1)) fails NotKnownYet { .. }
  _ = directory.set(1, "US1", "ACME")
  expect directory.find("ACME", march(2)) fails NotKnownYet { .. }
}

test "a number can be stored as an integer, and still finds a delisted security" {
  var directory = Directory(Cooling { business_days: 3 })
  stored = directory.set(1, "US1", "ACME").number()
  _ = directory.set(2, "US1", none)
  expect directory.listing(Number.from_number(stored))?.security_id == "US1"
  expect directory.listing(Number.from_number(stored + 1)) is none
}

// Tickers cool for three days, and there are no holidays.
fn after(files: [ReferenceFile]) -> Directory {
  var directory = Directory(Cooling { business_days: 3 })
  for file in files {
    _ = directory.apply(file, file.date) catch e { panic("{e}") }
  }

  directory
}

// In between, US1 left and another company had ACME.
fn two_weeks_apart() -> Directory { after([file_of(1, [acme, bolt]), file_of(15, [bolt])]) }

test "a skipped day only has an answer if the files on both sides agree" {
  directory = two_weeks_apart()
  expect directory.find("ACME", march(9)) fails _
  expect directory.find("BOLT", march(9)) == directory.number_of("US2")
  expect directory.find("NOPE", march(9)) is none

  expect directory.find("ACME", march(1)) == directory.number_of("US1")
  expect directory.find("ACME", march(15)) is none
  expect directory.find("ACME", march(16)) fails NotKnownYet { .. }
}
