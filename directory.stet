// Every listing that there has ever been, and the rules that hold whatever is done to them.

part applying, identifying, ticker_holds, diffing, mass_delisting, advancing, changes
part finding, saving, former_names
part proofs/advancing, proofs/finding, proofs/identifying, proofs/mass_delisting, proofs/saving

import bytes { Bytes }
import idmap { Id, IdMap }
import time { Date }
import ./cooling { Cooling }
import ./listing { Details, Entry, Listing, RecordedName, SecurityId, Ticker, Venue }
import ./reference { ReferenceFile, Row, are_distinct, has_repeat }
import ./rejection { Reason, Rejected }
import ./spelling { Spellings, are_alike, has_mark, only_marks_differ }

// The permanent internal number that trades refer to.
pub type Number = Id<Listing>

pub type Directory {
  pub readonly cooling: Cooling,
  // The date of the latest file that was applied.
  pub readonly as_of: Date? = none,
  // The date of each file that was applied. Histories don't show one that changed nothing.
  file_dates: List<Date> = [],
  // A delisted security stays here, so that its trades still find it.
  listings: IdMap<Listing> = IdMap.new(),
  // Every id that each listing has had.
  numbers: Map<SecurityId, Number> = Map(),
  // The listings that have ever had each ticker.
  holders: Map<Ticker, List<Number>> = Map(),
  // The same tickers, to be found by their other spellings.
  spellings: Spellings = Spellings(),
}
  // On any date, a ticker belongs to at most one listing.
  claim every ticker: Ticker, date: Date, a: Number, b: Number {
    if @has_ticker(a, ticker, date) and @has_ticker(b, ticker, date) { a == b }
  }

  // An id leads to the one listing that has had it, and a listing shows its latest. With
  // `has_had` in place of the `any`, loading isn't proved.
  claim every security_id: SecurityId, number: Number {
    (@numbers.get(security_id) == number)
      == (@listing(number) is some(listing)
        and any entry in listing.history { entry.security_id == security_id })
  }

  claim every number: Number {
    if @listing(number) is some(listing) {
      listing.history.last()?.security_id == listing.security_id
    }
  }

  // `holders` leaves out no holder of a ticker, and has only real listings.
  claim every ticker: Ticker, date: Date, number: Number {
    if @has_ticker(number, ticker, date) { @holders_of(ticker).has(number) }
  }

  claim every ticker: Ticker, number: Number {
    if @holders_of(ticker).has(number) { @listing(number) is not none }
  }

  // `spellings` leaves out no ticker that has had a holder.
  claim every ticker: Ticker { @holders_of(ticker).is_empty() or @spellings.has(ticker) }

  // No history runs ahead of the files.
  claim every number: Number {
    if @listing(number) is some(listing) {
      every entry in listing.history { @has_reached(entry.date) }
    }
  }

  // The files are oldest first, and a listing only changes on the date of one.
  claim @as_of == @file_dates.last()
  claim every j in 0..@file_dates.size, i in 0..j { @file_dates[i] <= @file_dates[j] }
  claim every number: Number {
    if @listing(number) is some(listing) {
      every entry in listing.history {
        any filed in @file_dates { filed == entry.date }  // With `has`, loading isn't proved.
      }
    }
  }

  // Each listing has a history, which is oldest first and has at most one entry for a day.
  claim every number: Number {
    if @listing(number) is some(listing) {
      listing.history.size > 0 and every j in 0..listing.history.size, i in 0..j {
        listing.history[i].date < listing.history[j].date
      }
    }
  }

  // No call moves an id, changes the past or loses a holiday unasked. That holds for methods that
  // are added later too.
  claim every pub method { @carries_on_from(old self) }
  claim every pub method except [remove_holiday] {
    every date: Date {
      if (old self).cooling.calendar.holidays.has(date) { @cooling.calendar.holidays.has(date) }
    }
  }

// The failure for a calendar that leaves out holidays which the directory has, oldest first.
pub data MissingHolidays { dates: List<Date> }

MissingHolidays is Shown {
  fn text(self) -> Text {
    dates = @dates.map(date => "{date}").join(", ")
    "the calendar leaves out holidays that the directory has: {dates}"
  }
}

pub fn Directory.new(take cooling: Cooling) -> Directory {
  claim identical(result.cooling, old cooling) and result.as_of is none
  claim every number: Number { result.listing(number) is none }

  Directory { cooling }
}

// Changes the period or its calendar, as when next year's holidays are announced. That affects the
// tickers that are already cooling too. The calendar has to have every holiday that the directory
// has, since one that's left out could cut a cooling short.
pub fn Directory.set_cooling(edit self, take cooling: Cooling) fails MissingHolidays {
  spec had = old @cooling.calendar.holidays
  spec given = old cooling.calendar.holidays

  claim fails == any date: Date { had.has(date) and not given.has(date) }
  claim if fails MissingHolidays(missing) {
    identical(self, old self) and missing.dates.is_sorted() and every date: Date {
      missing.dates.has(date) == (had.has(date) and not given.has(date))
    }
  }

  // The period and every holiday are kept as they were given, and nothing else changes.
  claim if succeeds {
    identical(self, Directory { ..old self, cooling: old cooling })
  }

  missing = @cooling.calendar.holidays.difference(cooling.calendar.holidays)
  if not missing.is_empty() { fail MissingHolidays { dates: missing.keys().sorted() } }
  @cooling = cooling
}

// Takes away one holiday, which can end a cooling sooner. Any other date changes nothing.
pub fn Directory.remove_holiday(edit self, date: Date) {
  spec had = old @cooling.calendar.holidays

  claim every day: Date {
    @cooling.calendar.holidays.has(day) == (had.has(day) and day != date)
  }

  claim @cooling.business_days == old @cooling.business_days
  claim identical(self, Directory { ..old self, cooling: @cooling })
  claim had.has(date) or identical(self, old self)

  @cooling.calendar.holidays.swap_remove(date)
}

// Returns the listing with this number, even if it has been delisted.
pub fn Directory.listing(self, number: Number) -> read Listing? { @listings.get(number) }

// Returns the number of the listing that has this id, or has ever had it.
pub fn Directory.number_of(self, security_id: Str) -> Number? { @numbers.get(security_id) }

// Returns the number of every listing, live or delisted, oldest first.
pub fn Directory.all_numbers(self) -> List<Number> {
  claim every number: Number { result.has(number) == (@listing(number) is not none) }
  claim has_each_once(result)

  @listings.ids()
}

// Returns true if a file of this date, or a later one, has been applied.
pub fn Directory.has_reached(self, date: Date) -> Bool {
  claim result == (@as_of is some(latest) and date.day_number() <= latest.day_number())

  @as_of is some(latest) and date <= latest
}

pub fn Directory.has_ticker(self, number: Number, ticker: Str, date: Date) -> Bool {
  has_ticker_in(@listings, number, ticker, date)
}

// These take none for a listing that has no number yet, and so no past.
fn Directory.details_of(self, number: Number?, date: Date) -> read Details? {
  listing = try @listing(try number)
  listing.details_on(date)
}

fn Directory.id_of(self, number: Number?, date: Date) -> read SecurityId? {
  listing = try @listing(try number)
  listing.security_id_on(date)
}

fn Directory.history_of(self, number: Number?) -> [Entry] {
  known = number else return []
  listing = @listing(known) else return []
  listing.history
}

fn Directory.holders_of(self, ticker: Str) -> [Number] { @holders.get(ticker) else [] }

fn Directory.holder_on(self, ticker: Str, date: Date) -> Number? {
  claim every number: Number { (result == number) == @has_ticker(number, ticker, date) }

  @holders_of(ticker).first_where(number => @has_ticker(number, ticker, date))
}

// Takes the directory to the date of a new file.
fn Directory.reach(edit self, date: Date) {
  proved require not @has_reached(date)

  claim identical(self, Directory { ..old self, as_of: date, file_dates: @file_dates })
  claim @file_dates == old @file_dates + [date]

  @as_of = date
  @file_dates.push(date)
}

// Adds an entry to the history of a known listing, or else of a new one, and returns its number.
// This is the only code that changes a listing.
fn Directory.record(edit self, known: Number?, entry: Entry) -> Number {
  proved require if known is some(number) { @listing(number) is not none }
  proved require @number_of(entry.security_id) is none or @number_of(entry.security_id) == known
  proved require @as_of == entry.date
  proved require every earlier in @history_of(known) { earlier.date < entry.date }
  proved require if entry.details is some(details) {
    every other: Number {
      if @has_ticker(other, details.ticker, entry.date) { known == other }
    }
  }

  claim @as_of == old @as_of and identical(@cooling, old @cooling)
  claim @file_dates == old @file_dates
  claim if known is none { (old self).listing(result) is none } else { known == result }
  claim @number_of(entry.security_id) == result
  claim every other: SecurityId {
    other == entry.security_id or @number_of(other) == (old self).number_of(other)
  }

  claim every other: Number {
    other == result or @listing(other) == (old self).listing(other)
  }

  claim @history_of(result) == (old self).history_of(result) + [entry]
  claim every date: Date {
    if date >= entry.date {
      @details_of(result, date) == entry.details and @id_of(result, date) == entry.live_id()
    } else {
      @details_of(result, date) == (old self).details_of(result, date)
        and @id_of(result, date) == (old self).id_of(result, date)
    }
  }

  number = known else { @listings.add(Listing { security_id: entry.security_id }) }
  @numbers[entry.security_id] = number
  @listings.at(number).record(entry)
  if entry.details is some(details) {
    edit holders = @holders.get_or_insert(details.ticker, [])
    if holders.is_empty() { @spellings.add(details.ticker) }
    holders.push_unique(number)
  }

  prove every other: Number, ticker: Ticker, date: Date {
    has_ticker_in(@listings, other, ticker, date)
      == if other == number and date >= entry.date {
        entry.has(ticker)
      } else {
        has_ticker_in(old @listings, other, ticker, date)
      }
  }

  prove every other: Number, ticker: Ticker, date: Date {
    if date >= entry.date {
      has_ticker_in(old @listings, other, ticker, date)
        == has_ticker_in(old @listings, other, ticker, entry.date)
    }
  }

  number
}

fn has_ticker_in(listings: IdMap<Listing>, number: Number, ticker: Str, date: Date) -> Bool {
  listings.get(number) is some(listing) and listing.has_ticker_on(ticker, date)
}

// Each id leads where it did, and each listing has all of its history. No file, and no day that had
// been reached, is changed or forgotten.
pub spec fn Directory.carries_on_from(self, earlier: Directory) -> Bool {
  earlier.file_dates.is_prefix_of(@file_dates)
    and (every id: SecurityId {
      earlier.number_of(id) is none or @number_of(id) == earlier.number_of(id)
    })
    and (every number: Number { earlier.history_of(number).is_prefix_of(@history_of(number)) })
    and every date: Date {
      if earlier.has_reached(date) { @has_reached(date) and @is_same_on(date, earlier) }
    }
}

// Each listing has the same id and details on a date in both directories.
pub spec fn Directory.is_same_on(self, date: Date, other: Directory) -> Bool {
  every number: Number {
    @details_of(number, date) == other.details_of(number, date)
      and @id_of(number, date) == other.id_of(number, date)
  }
}

spec fn has_each_once<T: Exact>(items: [T]) -> Bool {
  every j in 0..items.size, i in 0..j { not identical(items[i], items[j]) }
}
