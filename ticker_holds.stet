// Keeps a ticker from other listings while one has it, and until it has cooled.

part of directory

// Returns the reasons that a row can't have its ticker from this date on.
fn Directory.ticker_conflicts(self, row: Row, date: Date) -> List<Reason> {
  proved require not @has_reached(date)

  claim result.is_empty() == @is_safe_to_give(row, date)
  claim every reason: Reason {
    result.has(reason) == @is_reason_against_ticker(row, date, reason)
  }

  ticker = row.details.ticker
  own = @number_for(row, date)

  // A listing keeps its ticker even if the cooling period has grown since it was given it.
  if @details_of(own, date)?.ticker == ticker { return [] }

  var reasons = List<Reason>()
  for at, number in @holders_of(ticker) {
    invariant if @is_safe_to_give(row, date) { reasons.is_empty() }
    invariant if reasons.is_empty() {
      every other in @holders_of(ticker)[..at] {
        every day: Date {
          if @has_ticker(other, ticker, day) and own != other {
            @cooling.has_passed_excluding(day, date)
          }
        }
      }
    }

    invariant every reason: Reason {
      reasons.has(reason)
        == any other in @holders_of(ticker)[..at] { @stands_in_way(other, row, date, reason) }
    }

    holder = @listing(number) else panic("a listing is never removed")

    // A listing can take its own ticker back at once, since late reports would still find it.
    if own == number { continue }
    if holder.has_ticker_on(ticker, date) {
      reasons.push(:ticker_taken(ticker, row.security_id, holder.security_id))
    } else if holder.freed(ticker) is some(freed) {
      free_on = @cooling.end(freed)
      proof @cooling.covers_earlier_days(freed, date)
      prove freed.plus_days(-1) is some(eve)
        and @has_ticker(number, ticker, eve)
        and @cooling.has_passed_excluding(eve, date) == @cooling.has_passed_including(freed, date)
      if not (free_on is some(end) and end <= date) {
        reasons.push(:ticker_cooling(ticker, row.security_id, free_on))
      }
    }
  }

  reasons
}

// The claims are written in terms of these definitions, which are never compiled.

pub spec fn Directory.is_reason_against_ticker(self, row: Row, date: Date, reason: Reason) -> Bool {
  @details_of(@number_for(row, date), date)?.ticker != row.details.ticker
    and any other: Number { @stands_in_way(other, row, date, reason) }
}

// Whether a reason says truly that another listing has the row's ticker, or freed it too recently.
spec fn Directory.stands_in_way(self, other: Number, row: Row, date: Date, reason: Reason) -> Bool {
  holder = @listing(other) else return false
  if @number_for(row, date) == other { return false }
  match reason {
    :ticker_taken(ticker, wanted_by, held_by) => ticker == row.details.ticker
      and wanted_by == row.security_id
      and held_by == holder.security_id
      and holder.has_ticker_on(ticker, date)
    :ticker_cooling(ticker, wanted_by, free_on) => ticker == row.details.ticker
      and wanted_by == row.security_id
      and holder.freed(ticker) is some(freed)
      and not @cooling.has_passed_including(freed, date)
      and free_on == @cooling.end(freed)
    else => false
  }
}

// The row's listing has its ticker already, or else a whole cooling period lies between `date` and
// every day on which another listing had it.
pub spec fn Directory.is_safe_to_give(self, row: Row, date: Date) -> Bool {
  @details_of(@number_for(row, date), date)?.ticker == row.details.ticker
    or every other: Number, day: Date {
      if @has_ticker(other, row.details.ticker, day) and @number_for(row, date) != other {
        @cooling.has_passed_excluding(day, date)
      }
    }
}
