// Works out which listing a report's spelling of a ticker means.

part of directory

// Who had a ticker on a date, in the very spelling that was asked for or else in another. One
// that's `contested` is the only one to have it, but a rival is still cooling it.
type Match = nobody | one(Number) | contested(Number) | several

fn Match.number(self) -> Number? {
  match self {
    :one(number) | :contested(number) => number
    :nobody | :several => none
  }
}

// The venue may give BRK.B and BRK-B to two companies, and each has to lead to its own.
fn Directory.match_on(self, ticker: Str, date: Date) -> Match {
  claim (result is :several | :contested(_)) == @is_ambiguous(ticker, date)
  claim (result is :several) == any a: Number, b: Number {
    a != b and @answers_to(a, ticker, date) and @answers_to(b, ticker, date)
  }

  claim result is :several or every number: Number {
    (result.number() == number) == @answers_to(number, ticker, date)
  }

  if @holder_on(ticker, date) is some(number) { return :one(number) }
  spellings = @spellings.like(ticker)
  var found: Number? = none
  for spelling in spellings {
    number = @holder_on(spelling, date) else continue
    if found is some(first) and first != number { return :several }
    found = number
  }

  // The venue seldom has a second spelling, and without one there's no rival to look for.
  holder = found else return :nobody
  if spellings.size > 1 and @has_rival(holder, ticker, date) { return :contested(holder) }
  :one(holder)
}

// Returns true if another listing has, or is still cooling, a different spelling of the ticker that
// this one has. Files may do that, since `apply` compares tickers exactly, and a report could then
// be meant for either company.
fn Directory.has_rival(self, number: Number, ticker: Str, date: Date) -> Bool {
  proved require has_mark(ticker)

  claim result == any other: Number, day: Date { @is_rival(other, day, number, ticker, date) }

  @spellings.like(ticker).any(spelling => {
    not @has_ticker(number, spelling, date)
      and @holders_of(spelling).any(other => other != number and @reserves(other, spelling, date))
  })
}

// Returns true if a listing has a ticker on a date, or is still cooling it then. It doesn't look at
// later entries, so that no later file changes the answer.
fn Directory.reserves(self, number: Number, ticker: Str, date: Date) -> Bool {
  claim result == any day: Date {
    day <= date and @has_ticker(number, ticker, day) and not @cooling.has_passed_since(day, date)
  }

  history = @history_of(number)
  held =
    history.find_last_where(entry => entry.date <= date and entry.has(ticker)) else return false
  freed = history.get(held + 1)?.date else return true
  not (@cooling.end(freed) is some(end) and end <= date)
}

// The claims above are written in terms of these definitions, which are never compiled.

// The listing has the ticker as it's spelled. Or nobody has, and the listing's own is alike.
pub spec fn Directory.answers_to(self, number: Number, ticker: Str, date: Date) -> Bool {
  @has_ticker(number, ticker, date)
    or (@has_alike(number, ticker, date)
      and every other: Number { not @has_ticker(other, ticker, date) })
}

pub spec fn Directory.has_alike(self, number: Number, ticker: Str, date: Date) -> Bool {
  @details_of(number, date) is some(details) and are_alike(ticker, details.ticker)
}

// A listing has the ticker, but not as it's spelled, and so has or lately had a second one.
pub spec fn Directory.is_ambiguous(self, ticker: Str, date: Date) -> Bool {
  any number: Number, other: Number, day: Date {
    @answers_to(number, ticker, date)
      and not @has_ticker(number, ticker, date)
      and @is_rival(other, day, number, ticker, date)
  }
}

// On `date`, or on a `day` that hasn't cooled by then, `other` had the ticker in a spelling that
// isn't the one that `number` has.
spec fn Directory.is_rival(
  self,
  other: Number,
  day: Date,
  number: Number,
  ticker: Str,
  date: Date,
) -> Bool {
  other != number
    and day <= date
    and not @cooling.has_passed_since(day, date)
    and @has_alike(other, ticker, day)
    and @details_of(other, day)?.ticker != @details_of(number, date)?.ticker
}
