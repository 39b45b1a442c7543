// Which ways of writing a ticker are the same share class, as BRK.B and BRK/B are.

// Returns the ticker with a dot for each mark inside it, which all of its spellings share. Returns
// none if it has no such mark, and so no other spelling.
pub fn key_of(ticker: Str) -> List<u8>? {
  claim (result is not none) == any at in 0..ticker.size { has_mark_at(ticker, at) }
  claim if result is some(key) {
    key.size == ticker.size and every at in 0..key.size {
      key[at] == if has_mark_at(ticker, at) { '.' } else { ticker[at] }
    }
  }

  if ticker.size < 3 or not ticker.bytes[1..ticker.size - 1].any(is_mark) { return none }

  // A mark at either end stays as it is, since some reports pad a ticker with spaces.
  var key = copy ticker.bytes
  for at in 1..key.size - 1 {
    if is_mark(key[at]) { key[at] = '.' }
  }

  key
}

fn is_mark(byte: u8) -> Bool { byte is '.' | ' ' | '/' | '-' }

// Two spellings differ at most in how each mark is written.
pub spec fn are_alike(a: Str, b: Str) -> Bool {
  a.size == b.size and every at in 0..a.size {
    a[at] == b[at] or (has_mark_at(a, at) and has_mark_at(b, at))
  }
}

spec fn has_mark_at(ticker: Str, at: Int) -> Bool {
  0 < at < ticker.size - 1 and ticker[at] is '.' | ' ' | '/' | '-'
}

pub proof fn key_tells_alike(a: Str, b: Str) {
  claim are_alike(a, b) == (a == b or (key_of(a) is not none and key_of(a) == key_of(b)))
}
