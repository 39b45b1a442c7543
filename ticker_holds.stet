// Keeps a ticker from other listings while one has it, and until it has cooled.

part of directory

// What one listing's history says of a ticker on a date. It's `free` if the listing hasn't had the
// ticker, or it has cooled. `free_on` is none if the period runs past the last Date.
type Hold = live | cooling(free_on: Date?) | free

// Only the files up to `date` count, so a later one can't change a lookup's answer. That makes no
// difference to `apply`, which asks about a date that's after every file.
inline fn Directory.hold_on(self, number: Number, ticker: Str, date: Date) -> Hold {
  claim (result is :live) == @has_ticker(number, ticker, date)
  claim (result is not :free) == any day: Date {
    day <= date
      and @has_ticker(number, ticker, day)
      and not @cooling.has_passed_excluding(day, date)
  }

  claim if not @has_reached(date) {
    every free_on: Date? {
      (result == :cooling(free_on)) == @is_cooling(number, ticker, date, free_on)
    }
  }

  listing = @listing(number) else return :free
  history = listing.history
  held =
    history.find_last_where(entry => entry.date <= date and entry.has(ticker)) else return :free
  prove if every later in history[held + 1..] { date < later.date } {
    @has_ticker(number, ticker, date)
  }

  freed = history.get(held + 1)?.date else return :live
  if date < freed { return :live }
  prove every day: Date {
    if day <= date and listing.has_ticker_on(ticker, day) { day < freed }
  }

  // The code counts from the day that the ticker was freed, and the claim from the day after each
  // on which it was held. Those meet at the last such day, and any earlier one has cooled sooner.
  prove freed.plus_days(-1) is some(last_held)
    and @has_ticker(number, ticker, last_held)
    and @cooling.has_passed_excluding(last_held, date) == @cooling.has_passed_including(freed, date)
  proof @cooling.covers_earlier_days(freed, date)

  free_on = @cooling.end(freed)
  if free_on is some(end) and end <= date { :free } else { :cooling(free_on) }
}

// Returns the reasons that a row can't have its ticker from this date on.
fn Directory.ticker_conflicts(self, row: Row, date: Date) -> List<Reason> {
  proved require not @has_reached(date)

  claim result.is_empty() == @is_safe_to_give(row, date)
  claim every reason: Reason {
    result.has(reason) == @is_reason_against_ticker(row, date, reason)
  }

  ticker = row.details.ticker
  own = @number_for(row, date)

  // A listing keeps its ticker even if the cooling period has grown since it was given it.
  if @details_of(own, date)?.ticker == ticker { return [] }

  var reasons = List<Reason>()
  for at, number in @holders_of(ticker) {
    invariant if @is_safe_to_give(row, date) { reasons.is_empty() }
    invariant if reasons.is_empty() {
      every other in @holders_of(ticker)[..at] {
        every day: Date {
          if @has_ticker(other, ticker, day) and own != other {
            @cooling.has_passed_excluding(day, date)
          }
        }
      }
    }

    invariant every reason: Reason {
      reasons.has(reason)
        == any other in @holders_of(ticker)[..at] { @stands_in_way(other, row, date, reason) }
    }

    // A listing can take its own ticker back at once, since late reports would still find it.
    if own == number { continue }
    match @hold_on(number, ticker, date) {
      :live => {
        holder = @listing(number) else panic("a listing is never removed")
        reasons.push(:ticker_taken(ticker, row.security_id, holder.security_id))
      }
      :cooling(free_on) => reasons.push(:ticker_cooling(ticker, row.security_id, free_on))
      :free => {}
    }
  }

  reasons
}

// The claims are written in terms of these definitions, which are never compiled.

pub spec fn Directory.is_reason_against_ticker(self, row: Row, date: Date, reason: Reason) -> Bool {
  @details_of(@number_for(row, date), date)?.ticker != row.details.ticker
    and any other: Number { @stands_in_way(other, row, date, reason) }
}

// Whether a reason says truly that another listing has the row's ticker, or freed it too recently.
spec fn Directory.stands_in_way(self, other: Number, row: Row, date: Date, reason: Reason) -> Bool {
  claim if result { @holders_of(row.details.ticker).has(other) }

  holder = @listing(other) else return false
  if @number_for(row, date) == other { return false }
  match reason {
    :ticker_taken(ticker, wanted_by, held_by) => ticker == row.details.ticker
      and wanted_by == row.security_id
      and held_by == holder.security_id
      and holder.has_ticker_on(ticker, date)
    :ticker_cooling(ticker, wanted_by, free_on) => ticker == row.details.ticker
      and wanted_by == row.security_id
      and @is_cooling(other, ticker, date, free_on)
    else => false
  }
}

// The listing has given up the ticker, which hasn't cooled by `date`, and will have on `free_on`.
spec fn Directory.is_cooling(
  self,
  number: Number,
  ticker: Str,
  date: Date,
  free_on: Date?,
) -> Bool {
  @listing(number)?.freed(ticker) is some(freed)
    and not @cooling.has_passed_including(freed, date)
    and free_on == @cooling.end(freed)
}

// The row's listing has its ticker already, or else a whole cooling period lies between `date` and
// every day on which another listing had it.
pub spec fn Directory.is_safe_to_give(self, row: Row, date: Date) -> Bool {
  @details_of(@number_for(row, date), date)?.ticker == row.details.ticker
    or every other: Number, day: Date {
      if @has_ticker(other, row.details.ticker, day) and @number_for(row, date) != other {
        @cooling.has_passed_excluding(day, date)
      }
    }
}
