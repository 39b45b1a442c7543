// What's known about one listed security.

import time { Date }

// Codes are compared exactly, since venues give meaning to case: BCPC and BCpC are two securities.
// They're printable ASCII, so that no invisible or look-alike letter can make a second ACME.
pub type Code = Text
  where not it.is_empty() and it == it.trim() and it.bytes.all(b => b is ' '..='~')

// The venue's name for a security, such as its ISIN.
pub type SecurityId = Code
pub type Ticker = Code
pub type Venue = Code
pub type Name = RecordedName where not it.is_blank()

// A name in a history. An old save may have one that's only a no-break space, and has to load.
pub type RecordedName = Text where not it.is_empty() and it == it.trim()

// The parts of a listing that can change from one day to the next.
pub data Details { ticker: Ticker, venue: Venue, name: RecordedName }

// A listing's id and details from `date` until the next entry. With no details, it was delisted.
pub data Entry { date: Date, security_id: SecurityId, details: Details? }

// `security_id` is its latest. The history is oldest first, and is only ever added to.
pub data Listing { security_id: SecurityId, history: List<Entry> = [] }

// Returns none if the security wasn't listed on that date.
pub fn Listing.details_on(self, date: Date) -> read Details? {
  // An entry holds from its own date until the next one's.
  claim if every entry in @history { date < entry.date } { result is none }
  claim every at, entry in @history {
    if entry.date <= date and every later in @history[at + 1..] { date < later.date } {
      result == entry.details
    }
  }

  entry = try @history.last_where(entry => entry.date <= date)
  try entry.details
}

// Returns the id that a trade of that date settles under, or none if the security wasn't listed.
pub fn Listing.security_id_on(self, date: Date) -> read SecurityId? {
  claim (result is none) == (@details_on(date) is none)
  claim if result is some(id) { @has_had(id) }
  claim every at, entry in @history {
    if entry.date <= date and every later in @history[at + 1..] { date < later.date } {
      entry.details is none or result == entry.security_id
    }
  }

  entry = try @history.last_where(entry => entry.date <= date)
  if entry.details is none { return none }
  entry.security_id
}

pub fn Listing.has_ticker_on(self, ticker: Str, date: Date) -> Bool {
  @details_on(date) is some(details) and details.ticker == ticker
}

// Returns the date on which this listing last gave up a ticker, or none if it still has it or never
// had it.
pub fn Listing.freed(self, ticker: Str) -> Date? {
  claim every date: Date {
    if @has_ticker_on(ticker, date) {
      if result is some(freed) {
        date < freed
      } else {
        @history.last() is some(last) and last.has(ticker)
      }
    }
  }

  // It had the ticker on the very day before, so the cooling starts no later than it should.
  claim if @is_in_order() and result is some(freed) {
    freed.plus_days(-1) is some(eve) and @has_ticker_on(ticker, eve)
  }

  held = try @history.find_last_where(entry => entry.has(ticker))
  @history.get(held + 1)?.date
}

pub fn Entry.has(self, ticker: Str) -> Bool {
  @details is some(details) and details.ticker == ticker
}

pub fn Listing.record(edit self, take entry: Entry) {
  claim @security_id == old entry.security_id and @history == old @history + [old entry]
  claim every date: Date {
    @details_on(date)
      == if date >= old entry.date { old entry.details } else { (old self).details_on(date) }
  }

  claim every date: Date {
    @security_id_on(date)
      == if date >= old entry.date { old entry.live_id() } else { (old self).security_id_on(date) }
  }

  claim every id: SecurityId {
    @has_had(id) == (id == old entry.security_id or (old self).has_had(id))
  }

  @security_id = entry.security_id
  @history.push(entry)
}

// The id that an entry lists its security under.
pub spec fn Entry.live_id(self) -> SecurityId? {
  if @details is none { none } else { @security_id }
}

pub spec fn Listing.has_had(self, id: SecurityId) -> Bool {
  any entry in @history { entry.security_id == id }
}

pub spec fn Listing.is_in_order(self) -> Bool {
  every j in 0..@history.size, i in 0..j { @history[i].date < @history[j].date }
}
