// Finds the listing that a trade report's ticker means, or refuses to guess.

part of directory

// The failure for a question about a date whose file hasn't been applied yet.
pub data NotKnownYet { date: Date }

NotKnownYet is Shown {
  fn text(self) -> Text { "the directory hasn't reached {@date} yet" }
}

// The failure for a question that the files which were applied can't settle. Waiting won't help.
pub data Unconfirmed { ticker: Text, date: Date, cause: Doubt }

// If the spelling could mean two companies on the date, that's the cause, even on a skipped day.
pub type Doubt = no_file | two_companies

Unconfirmed is Shown {
  fn text(self) -> Text {
    match @cause {
      :no_file => "no file confirms who had {@ticker} on {@date}"
      :two_companies => "{@ticker} could mean two companies on {@date}"
    }
  }
}

// Returns the listing that had a ticker on a date, which is the one that a trade of that date is
// in. If a business day has gone by without a file, the files on both sides have to agree. Once the
// date has been reached, no later file changes the answer or the refusal.
//
// A dot, a space, a slash and a hyphen inside the ticker count as the same mark. An exact spelling
// comes first, and any other is refused if it could mean two companies.
pub fn Directory.find(self, ticker: Str, date: Date) -> Number? fails NotKnownYet | Unconfirmed {
  claim never panics
  claim (fails NotKnownYet) == not @has_reached(date)
  claim (fails Unconfirmed) == @is_in_doubt(ticker, date)
  claim if fails Unconfirmed(refusal) {
    (refusal.cause is :two_companies) == @could_mean_two_companies(ticker, date)
  }

  // No refusal sends anyone after a file that was applied.
  claim if fails Unconfirmed(refusal) and refusal.cause is :no_file { not @has_file_for(date) }

  claim if succeeds {
    every number: Number { (result == number) == @answers_to(number, ticker, date) }
  }

  // No other spelling takes a live ticker from its listing.
  claim if succeeds {
    every number: Number {
      if @has_ticker(number, ticker, date) { result == number }
    }
  }

  // Every answer rests on a file, even an answer of nobody.
  claim if succeeds {
    any filed: Date { @has_file_for(filed) and filed <= date }
  }

  if not @has_reached(date) { fail NotKnownYet { date } }
  next = @file_dates.partition_point(filed => filed <= date)
  if next == 0 { fail Unconfirmed { ticker, date, cause: :no_file } }

  found = @match_on(ticker, date)
  if found is :two_companies(_) { fail Unconfirmed { ticker, date, cause: :two_companies } }

  proof answers_as_filed(self, ticker, @file_dates[next - 1], date)
  if @cooling.calendar.has_business_day_since(@file_dates[next - 1], date) {
    // Only who has the ticker in the later file counts, and not who is cooling it then.
    later = @match_on(ticker, @file_dates[next])
    if later is :two_companies(sole_holder: none) or later.sole_holder() != found.sole_holder() {
      fail Unconfirmed { ticker, date, cause: :no_file }
    }
  }

  found.sole_holder()
}

// Who had a ticker on a date, in the very spelling that was asked for or else in another. Two
// companies have a `sole_holder` if just one of them has the ticker, and the other is cooling it.
type Match = nobody | one_company(Number) | two_companies(sole_holder: Number?)

fn Match.sole_holder(self) -> Number? {
  match self {
    :nobody => none
    :one_company(number) => number
    :two_companies(sole_holder) => sole_holder
  }
}

// The venue may give BRK.B and BRK-B to two companies, and each has to lead to its own.
fn Directory.match_on(self, ticker: Str, date: Date) -> Match {
  claim (result is :two_companies(_)) == @could_mean_two_companies(ticker, date)
  claim (result is :two_companies(sole_holder: none)) == any a: Number, b: Number {
    a != b and @answers_to(a, ticker, date) and @answers_to(b, ticker, date)
  }

  claim result is :two_companies(sole_holder: none) or every number: Number {
    (result.sole_holder() == number) == @answers_to(number, ticker, date)
  }

  if @holder_on(ticker, date) is some(number) { return :one_company(number) }
  spellings = @spellings.like(ticker)
  proof finds_each_alike(self, ticker, date)
  prove every number: Number {
    @answers_to(number, ticker, date) == @has_alike(number, ticker, date)
  }

  var found: Number? = none
  for at, spelling in spellings {
    invariant every number: Number {
      (found == number) == any done in spellings[..at] { @has_ticker(number, done, date) }
    }

    number = @holder_on(spelling, date) else continue
    if found is some(first) and first != number {
      prove @answers_to(first, ticker, date) and @answers_to(number, ticker, date)
      return :two_companies(sole_holder: none)
    }

    found = number
  }

  prove every number: Number { (found == number) == @answers_to(number, ticker, date) }
  holder = found else return :nobody
  prove every other: Number, day: Date {
    if @is_rival(other, day, holder, ticker, date) { spellings.size > 1 }
  } by {
    finds_each_alike(self, ticker, day)
  }

  // The venue seldom has a second spelling, and without one there's no rival to look for.
  if spellings.size > 1 and @has_rival(holder, ticker, date) {
    return :two_companies(sole_holder: holder)
  }

  :one_company(holder)
}

// Returns true if another listing has, or is still cooling, a different spelling of the ticker that
// this one has. Files may do that, since `apply` compares tickers exactly, and a report could then
// be meant for either company.
fn Directory.has_rival(self, number: Number, ticker: Str, date: Date) -> Bool {
  proved require has_mark(ticker)

  claim result == any other: Number, day: Date { @is_rival(other, day, number, ticker, date) }

  spellings = @spellings.like(ticker)
  for at, spelling in spellings {
    invariant every done in spellings[..at], other: Number, day: Date {
      not (@is_rival(other, day, number, ticker, date) and @has_ticker(other, done, day))
    }

    if @has_ticker(number, spelling, date) { continue }
    holders = @holders_of(spelling)
    for seen, other in holders {
      invariant every done in holders[..seen], day: Date {
        not (@is_rival(done, day, number, ticker, date) and @has_ticker(done, spelling, day))
      }

      if other != number and @hold_on(other, spelling, date) is not :free {
        prove every day: Date {
          if day <= date
              and @has_ticker(other, spelling, day)
              and not @cooling.has_passed_excluding(day, date) {
            @is_rival(other, day, number, ticker, date)
          }
        }

        return true
      }
    }
  }

  prove every other: Number, day: Date { not @is_rival(other, day, number, ticker, date) } by {
    finds_each_alike(self, ticker, day)
  }

  false
}

// The claims above are written in terms of these definitions, which are never compiled.

pub spec fn Directory.has_file_for(self, date: Date) -> Bool { @file_dates.has(date) }

// The date comes before the first file, or the spelling could mean two companies on it. Or it lies
// between two files that disagree about the ticker, and a business day has gone by since the
// earlier one.
pub spec fn Directory.is_in_doubt(self, ticker: Str, date: Date) -> Bool {
  if @file_dates.first() is some(first) and date < first { return true }
  if @has_reached(date) and @could_mean_two_companies(ticker, date) { return true }
  any at in 1..@file_dates.size {
    before = @file_dates[at - 1]
    after = @file_dates[at]
    date < after
      and (any day: Date {
        before < day <= date and @cooling.calendar.is_business_day(day)
      })
      and any number: Number {
        @answers_to(number, ticker, before) != @answers_to(number, ticker, after)
      }
  }
}

// The listing has the ticker as it's spelled. Or nobody has, and the listing's own is alike.
pub spec fn Directory.answers_to(self, number: Number, ticker: Str, date: Date) -> Bool {
  @has_ticker(number, ticker, date)
    or (@has_alike(number, ticker, date)
      and every other: Number { not @has_ticker(other, ticker, date) })
}

pub spec fn Directory.has_alike(self, number: Number, ticker: Str, date: Date) -> Bool {
  @details_of(number, date) is some(details) and are_alike(ticker, details.ticker)
}

// A listing has the ticker, but not as it's spelled, and so has or lately had a second one.
pub spec fn Directory.could_mean_two_companies(self, ticker: Str, date: Date) -> Bool {
  opaque

  any number: Number, other: Number, day: Date {
    @answers_to(number, ticker, date)
      and not @has_ticker(number, ticker, date)
      and @is_rival(other, day, number, ticker, date)
  }
}

// On `date`, or on a `day` that hasn't cooled by then, `other` had the ticker in a spelling that
// isn't the one that `number` has.
spec fn Directory.is_rival(
  self,
  other: Number,
  day: Date,
  number: Number,
  ticker: Str,
  date: Date,
) -> Bool {
  other != number
    and day <= date
    and not @cooling.has_passed_excluding(day, date)
    and @has_alike(other, ticker, day)
    and @details_of(other, day)?.ticker != @details_of(number, date)?.ticker
}
