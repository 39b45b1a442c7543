// Diffs a reference file against the directory, and applies all of it or none.

part of directory

// Something that a file did to a listing. One listing may have several on the same day.
pub data Change { number: Number, security_id: SecurityId, event: Event }

pub type Event =
  | listed(Details)
  | renamed(from: Name, to: Name)
  | ticker_changed(from: Ticker, to: Ticker)
  | venue_changed(from: Venue, to: Venue)
  | delisted(Details)

// Brings the directory up to a file's date, and returns what changed. A file that says only what
// the directory already has for its date, as a repeat does, returns no changes.
//
// `today` keeps out a file with a mistyped date, after which every real one would be too old.
pub fn Directory.apply(edit self, file: ReferenceFile, today: Date) -> List<Change> fails Rejected {
  if file.date > today { fail Rejected { reasons: [:future_date(file.date)] } }
  var reasons = file.duplicates()
  if @has_reached(file.date) {
    if reasons.is_empty() and @diff(file).is_empty() { return [] }
    fail Rejected { reasons: reasons + [:rewrites_history(file.date)] }
  }

  for row in file.rows { reasons += @ticker_conflicts(row, file.date) }
  if not reasons.is_empty() { fail Rejected { reasons } }

  updates = @diff(file)
  @as_of = file.date
  var changes = List<Change>()
  for update in updates {
    events = events_between(@details_of(update.security_id, file.date), update.details)
    number = @record(update.security_id, Entry { date: file.date, details: update.details })
    for event in events {
      changes.push(Change { number, security_id: update.security_id, event })
    }
  }

  changes
}

// A security's new details, which are none if it's been delisted.
data Update { security_id: SecurityId, details: Details? }

// Returns the rows that differ from the directory on the file's date, and then the delistings.
fn Directory.diff(self, file: ReferenceFile) -> List<Update> {
  var updates = List<Update>(), in_file = Set<SecurityId>()
  for row in file.rows {
    in_file.add(row.security_id)
    if @details_of(row.security_id, file.date) != row.details {
      updates.push(Update { security_id: row.security_id, details: row.details })
    }
  }

  for security_id, _ in @numbers {
    if not in_file.has(security_id) and @details_of(security_id, file.date) is not none {
      updates.push(Update { security_id, details: none })
    }
  }

  updates
}

// Returns the reasons that a row can't have its ticker from this date on.
fn Directory.ticker_conflicts(self, row: Row, date: Date) -> List<Reason> {
  ticker = row.details.ticker

  // A listing keeps its ticker even if the cooling period has grown since it was given it.
  if @details_of(row.security_id, date)?.ticker == ticker { return [] }

  var reasons = List<Reason>()
  for number in @holders_of(ticker) {
    holder = @listing(number) else panic("a listing is never removed")

    // A listing can take its own ticker back at once, since late reports would still find it.
    if holder.security_id == row.security_id { continue }
    if holder.has_ticker_on(ticker, date) {
      reasons.push(:ticker_taken(ticker, row.security_id, holder.security_id))
    } else if holder.freed(ticker) is some(freed) {
      free_on = @cooling.end(freed)
      if not (free_on is some(end) and end <= date) {
        reasons.push(:ticker_cooling(ticker, row.security_id, free_on))
      }
    }
  }

  reasons
}

fn events_between(before: Details?, after: Details?) -> List<Event> {
  match (before, after) {
    (none, none) => []
    (none, some(now)) => [:listed(now)]
    (some(was), none) => [:delisted(was)]
    (some(was), some(now)) => {
      var events = List<Event>()
      if was.name != now.name { events.push(:renamed(was.name, now.name)) }
      if was.ticker != now.ticker { events.push(:ticker_changed(was.ticker, now.ticker)) }
      if was.venue != now.venue { events.push(:venue_changed(was.venue, now.venue)) }
      events
    }
  }
}
