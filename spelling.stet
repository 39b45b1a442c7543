// Which ways of writing a ticker are the same share class, as BRK.B and BRK/B are.

import ./listing { Ticker }

// An index of the venue's own spellings. It leaves out a ticker that can only be written one way.
pub type Spellings { by_key: Map<List<u8>, List<Ticker>> = Map() }
  claim every key, tickers in @by_key {
    every ticker in tickers { dotted(ticker) == key }
  }

pub fn Spellings.new() -> Spellings { Spellings {} }

// Call this once for each ticker, since it doesn't look for repeats.
pub fn Spellings.add(edit self, ticker: Ticker) {
  claim @has(ticker)
  claim every other: Ticker {
    if (old self).has(other) { @has(other) }
  }

  key = key_of(ticker) else return
  @by_key.get_or_insert(key, []).push(ticker)
}

// Returns the venue's spellings of a ticker that has a mark inside it.
pub fn Spellings.like(self, ticker: Str) -> [Ticker] {
  from self

  claim every spelling in result { are_alike(ticker, spelling) }
  claim every spelling: Ticker {
    if @has(spelling) and has_mark(ticker) and are_alike(ticker, spelling) { result.has(spelling) }
  }

  key = key_of(ticker) else return []
  @by_key.get(key) else []
}

// Returns the ticker with a dot for each mark inside it, which all of its spellings share. Returns
// none if it has no such mark, and so no other spelling.
fn key_of(ticker: Str) -> List<u8>? {
  claim (result is not none) == has_mark(ticker)
  claim if result is some(key) { key == dotted(ticker) }

  if ticker.size < 3 or not ticker.bytes[1..ticker.size - 1].any(is_mark) { return none }

  // A mark at either end stays as it is, since some reports pad a ticker with spaces.
  var key = copy ticker.bytes
  for at in 1..key.size - 1 {
    if is_mark(key[at]) { key[at] = '.' }
  }

  key
}

fn is_mark(byte: u8) -> Bool { byte is '.' | ' ' | '/' | '-' }

// The claims above are written in terms of these definitions, which are never compiled.

// Two spellings differ at most in how each mark is written.
pub spec fn are_alike(a: Str, b: Str) -> Bool {
  opaque

  a.size == b.size and every at in 0..a.size {
    a[at] == b[at] or (has_mark_at(a, at) and has_mark_at(b, at))
  }
}

pub spec fn has_mark(ticker: Str) -> Bool {
  any at in 0..ticker.size { has_mark_at(ticker, at) }
}

spec fn has_mark_at(ticker: Str, at: Int) -> Bool {
  0 < at < ticker.size - 1 and ticker[at] is '.' | ' ' | '/' | '-'
}

// The ticker has been added, or needn't be.
pub spec fn Spellings.has(self, ticker: Ticker) -> Bool {
  not has_mark(ticker) or (@by_key.get(dotted(ticker)) is some(tickers) and tickers.has(ticker))
}

spec fn dotted(ticker: Str) -> [u8] {
  range_list(0, ticker.size).map(at => if has_mark_at(ticker, at) { u8('.') } else { ticker[at] })
}

pub proof fn only_marks_differ(ticker: Str) {
  claim are_alike(ticker, ticker)
  claim every other: Ticker {
    if are_alike(ticker, other) { has_mark(ticker) or ticker == other }
  }
}
