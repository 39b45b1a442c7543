// Works out which listing a report's spelling of a ticker means.

part of directory

// Who had a ticker on a date, in the very spelling that was asked for or else in another.
type Match = nobody | exact(Number) | alike(Number) | several

fn Match.number(self) -> Number? {
  match self {
    :exact(number) | :alike(number) => number
    :nobody | :several => none
  }
}

// The venue may give BRK.B and BRK-B to two companies, and each has to lead to its own.
fn Directory.match_on(self, ticker: Str, date: Date) -> Match {
  claim (result is :several) == @is_ambiguous(ticker, date)
  claim result is :several or every number: Number {
    (result.number() == number) == @answers_to(number, ticker, date)
  }

  if @holder_on(ticker, date) is some(number) { return :exact(number) }
  var found = Match.nobody
  for spelling in @spellings.like(ticker) {
    number = @holder_on(spelling, date) else continue
    if found is :alike(first) and first != number { return :several }
    found = :alike(number)
  }

  found
}

// The claims above are written in terms of these definitions, which are never compiled.

// The listing has the ticker as it's spelled. Or nobody has, and the listing's own is alike.
pub spec fn Directory.answers_to(self, number: Number, ticker: Str, date: Date) -> Bool {
  @has_ticker(number, ticker, date)
    or (@has_alike(number, ticker, date)
      and every other: Number { not @has_ticker(other, ticker, date) })
}

pub spec fn Directory.has_alike(self, number: Number, ticker: Str, date: Date) -> Bool {
  @details_of(number, date) is some(details) and are_alike(ticker, details.ticker)
}

pub spec fn Directory.is_ambiguous(self, ticker: Str, date: Date) -> Bool {
  any a: Number, b: Number {
    a != b and @answers_to(a, ticker, date) and @answers_to(b, ticker, date)
  }
}
