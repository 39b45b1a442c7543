// Works out which listing a report's spelling of a ticker means.

part of directory

// Who had a ticker on a date, in the very spelling that was asked for or else in another. One
// that's `contested` is the only one to have it, but a rival is still cooling it.
type Match = nobody | one(Number) | contested(Number) | several

fn Match.number(self) -> Number? {
  match self {
    :one(number) | :contested(number) => number
    :nobody | :several => none
  }
}

// The venue may give BRK.B and BRK-B to two companies, and each has to lead to its own.
fn Directory.match_on(self, ticker: Str, date: Date) -> Match {
  claim (result is :several | :contested(_)) == @is_ambiguous(ticker, date)
  claim (result is :several) == any a: Number, b: Number {
    a != b and @answers_to(a, ticker, date) and @answers_to(b, ticker, date)
  }

  claim result is :several or every number: Number {
    (result.number() == number) == @answers_to(number, ticker, date)
  }

  if @holder_on(ticker, date) is some(number) { return :one(number) }
  spellings = @spellings.like(ticker)
  proof finds_each_alike(self, ticker, date)
  prove every number: Number {
    @answers_to(number, ticker, date) == @has_alike(number, ticker, date)
  }

  var found: Number? = none
  for at, spelling in spellings {
    invariant every number: Number {
      (found == number) == any done in spellings[..at] { @has_ticker(number, done, date) }
    }

    number = @holder_on(spelling, date) else continue
    if found is some(first) and first != number {
      prove @answers_to(first, ticker, date) and @answers_to(number, ticker, date)
      return :several
    }

    found = number
  }

  prove every number: Number { (found == number) == @answers_to(number, ticker, date) }
  holder = found else return :nobody
  prove every other: Number, day: Date {
    if @is_rival(other, day, holder, ticker, date) { spellings.size > 1 }
  } by {
    finds_each_alike(self, ticker, day)
  }

  // The venue seldom has a second spelling, and without one there's no rival to look for.
  if spellings.size > 1 and @has_rival(holder, ticker, date) { return :contested(holder) }
  :one(holder)
}

// Returns true if another listing has, or is still cooling, a different spelling of the ticker that
// this one has. Files may do that, since `apply` compares tickers exactly, and a report could then
// be meant for either company.
fn Directory.has_rival(self, number: Number, ticker: Str, date: Date) -> Bool {
  proved require has_mark(ticker)

  claim result == any other: Number, day: Date { @is_rival(other, day, number, ticker, date) }

  spellings = @spellings.like(ticker)
  for at, spelling in spellings {
    invariant every done in spellings[..at], other: Number, day: Date {
      not (@is_rival(other, day, number, ticker, date) and @has_ticker(other, done, day))
    }

    if @has_ticker(number, spelling, date) { continue }
    holders = @holders_of(spelling)
    for seen, other in holders {
      invariant every done in holders[..seen], day: Date {
        not (@is_rival(done, day, number, ticker, date) and @has_ticker(done, spelling, day))
      }

      if other != number and @reserves(other, spelling, date) {
        prove every day: Date {
          if day <= date
              and @has_ticker(other, spelling, day)
              and not @cooling.has_passed_since(day, date) {
            @is_rival(other, day, number, ticker, date)
          }
        }

        return true
      }
    }
  }

  prove every other: Number, day: Date { not @is_rival(other, day, number, ticker, date) } by {
    finds_each_alike(self, ticker, day)
  }

  false
}

// Returns true if a listing has a ticker on a date, or is still cooling it then. Unlike
// `Listing.freed`, it ignores what the listing has held since, so no later file changes the answer.
fn Directory.reserves(self, number: Number, ticker: Str, date: Date) -> Bool {
  claim result == any day: Date {
    day <= date and @has_ticker(number, ticker, day) and not @cooling.has_passed_since(day, date)
  }

  listing = @listing(number) else return false
  history = listing.history
  held =
    history.find_last_where(entry => entry.date <= date and entry.has(ticker)) else return false
  prove if every later in history[held + 1..] { date < later.date } {
    @has_ticker(number, ticker, date)
  }

  freed = history.get(held + 1)?.date else return true
  prove every day: Date {
    if day <= date and listing.has_ticker_on(ticker, day) { day < freed }
  }

  prove freed > date
    or (freed.plus_days(-1) is some(eve)
      and @has_ticker(number, ticker, eve)
      and @cooling.has_passed_since(eve, date) == @cooling.has_passed(freed, date))
  proof @cooling.covers_earlier_days(freed, date)
  not (@cooling.end(freed) is some(end) and end <= date)
}

// The claims above are written in terms of these definitions, which are never compiled.

// The listing has the ticker as it's spelled. Or nobody has, and the listing's own is alike.
pub spec fn Directory.answers_to(self, number: Number, ticker: Str, date: Date) -> Bool {
  @has_ticker(number, ticker, date)
    or (@has_alike(number, ticker, date)
      and every other: Number { not @has_ticker(other, ticker, date) })
}

pub spec fn Directory.has_alike(self, number: Number, ticker: Str, date: Date) -> Bool {
  @details_of(number, date) is some(details) and are_alike(ticker, details.ticker)
}

// A listing has the ticker, but not as it's spelled, and so has or lately had a second one.
pub spec fn Directory.is_ambiguous(self, ticker: Str, date: Date) -> Bool {
  opaque

  any number: Number, other: Number, day: Date {
    @answers_to(number, ticker, date)
      and not @has_ticker(number, ticker, date)
      and @is_rival(other, day, number, ticker, date)
  }
}

// On `date`, or on a `day` that hasn't cooled by then, `other` had the ticker in a spelling that
// isn't the one that `number` has.
spec fn Directory.is_rival(
  self,
  other: Number,
  day: Date,
  number: Number,
  ticker: Str,
  date: Date,
) -> Bool {
  other != number
    and day <= date
    and not @cooling.has_passed_since(day, date)
    and @has_alike(other, ticker, day)
    and @details_of(other, day)?.ticker != @details_of(number, date)?.ticker
}
