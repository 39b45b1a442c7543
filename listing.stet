// What's known about one listed security.

// Codes are compared exactly, since venues give meaning to case: BCPC and BCpC are two securities.
// They're printable ASCII, so that no invisible or look-alike letter can make a second ACME.
pub type Code = Text
  where not it.is_empty() and it == it.trim() and it.bytes.all(b => b is ' '..='~')

// The venue's permanent name for a security, such as its ISIN.
pub type SecurityId = Code
pub type Ticker = Code
pub type Venue = Code
pub type Name = Text where not it.is_empty() and it == it.trim()

// The parts of a listing that can change from one day to the next.
pub data Details { ticker: Ticker, venue: Venue, name: Name }
