// Diffs a reference file against the directory, and applies all of it or none.

part of directory

// Something that a file did to a listing. One listing may have several on the same day.
pub data Change { number: Number, security_id: SecurityId, event: Event }

pub type Event =
  | listed(Details)
  | renamed(from: RecordedName, to: RecordedName)
  | ticker_changed(from: Ticker, to: Ticker)
  | venue_changed(from: Venue, to: Venue)
  | delisted(Details)

Event is Shown {
  fn text(self) -> Text {
    match self {
      :listed(details) => "listed as {details.ticker} ({details.name})"
      :renamed(from, to) => "renamed from {from} to {to}"
      :ticker_changed(from, to) => "changed its ticker from {from} to {to}"
      :venue_changed(from, to) => "moved from {from} to {to}"
      :delisted(details) => "delisted, which frees {details.ticker}"
    }
  }
}

// Brings the directory up to a file's date, and returns what changed. A file that says only what
// the directory already has for its date, as a repeat does, returns no changes.
//
// `today` keeps out a file with a mistyped date, after which every real one would be too old.
pub fn Directory.apply(edit self, file: ReferenceFile, today: Date) -> List<Change> fails Rejected {
  // Every file is accepted or rejected. The claims below would all allow a panic halfway through.
  claim never panics

  // A rejected file changes nothing, and neither does a second file for a date.
  claim if fails or (old self).has_reached(file.date) { identical(self, old self) }
  claim if succeeds and (old self).has_reached(file.date) { result.is_empty() }

  // No file changes the cooling. A new one takes the directory to its date and no further, so that
  // the next day's file isn't shut out.
  claim identical(@cooling, old @cooling)
  claim if succeeds and not (old self).has_reached(file.date) {
    @as_of == file.date and @file_dates == old @file_dates + [file.date]
  }

  claim succeeds == (file.date <= today and (old self).has_no_conflict_with(file))
  claim if succeeds {
    are_distinct(file.rows) and @has_reached(file.date) and @agrees_with(file)
  }

  // A rejection gives every reason that applies, and no other.
  claim if fails Rejected(rejected) {
    not rejected.reasons.is_empty() and every reason: Reason {
      rejected.reasons.has(reason) == (old self).is_reason_to_reject(file, today, reason)
    }
  }

  // Each thing that the file changed is reported once, under its listing's number, and nothing
  // else.
  claim if succeeds {
    has_each_once(result) and every change: Change {
      result.has(change) == @has_changed_from(old self, file.date, change)
    }
  }

  // No ticker goes to another company while late reports may still be coming in.
  claim if succeeds {
    every row in file.rows { (old self).is_safe_to_give(row, file.date) }
  }

  // No security's number changes.
  claim every id: SecurityId {
    (old self).number_of(id) is none or @number_of(id) == (old self).number_of(id)
  }

  // The past doesn't change, so a late report still finds the same company.
  claim every date: Date {
    if (old self).has_reached(date) {
      @has_reached(date)
        and every id: SecurityId { @details_of(id, date) == (old self).details_of(id, date) }
    }
  }

  if file.date > today { fail Rejected { reasons: [:future_date(file.date)] } }
  var reasons = file.duplicates()
  if @has_reached(file.date) {
    if reasons.is_empty() and @diff(file).is_empty() { return [] }
    fail Rejected { reasons: reasons + [:rewrites_history(file.date)] }
  }

  for at, row in file.rows {
    invariant if reasons.is_empty() {
      are_distinct(file.rows)
        and every done in file.rows[..at] { @is_safe_to_give(done, file.date) }
    }

    invariant every reason: Reason {
      reasons.has(reason)
        == (has_repeat(file.rows, reason)
          or any done in file.rows[..at] { @is_reason_to_refuse(done, file.date, reason) })
    }

    reasons += @ticker_conflicts(row, file.date)
  }

  if not reasons.is_empty() { fail Rejected { reasons } }

  @advance(file)
}

// Makes the directory agree with a file that has no conflicts.
fn Directory.advance(edit self, file: ReferenceFile) -> List<Change> {
  proved require not @has_reached(file.date) and are_distinct(file.rows)
  proved require every row in file.rows { @is_safe_to_give(row, file.date) }

  claim @as_of == file.date and @agrees_with(file)
  claim @file_dates == old @file_dates + [file.date]
  claim identical(@cooling, old @cooling)
  claim every id: SecurityId {
    (old self).number_of(id) is none or @number_of(id) == (old self).number_of(id)
  }

  claim every id: SecurityId, date: Date {
    if date < file.date { @details_of(id, date) == (old self).details_of(id, date) }
  }

  claim every id: SecurityId { (old self).history_of(id).is_prefix_of(@history_of(id)) }
  claim has_each_once(result)
  claim every change: Change {
    result.has(change) == @has_changed_from(old self, file.date, change)
  }

  updates = @diff(file)
  @reach(file.date)
  var changes = List<Change>()
  for at, update in updates {
    invariant @as_of == file.date and identical(@cooling, old @cooling)
    invariant @file_dates == old @file_dates + [file.date]
    invariant every id: SecurityId {
      (old self).number_of(id) is none or @number_of(id) == (old self).number_of(id)
    }

    invariant every id: SecurityId, date: Date {
      if date < file.date { @details_of(id, date) == (old self).details_of(id, date) }
    }

    invariant every id: SecurityId {
      @details_of(id, file.date) == (old self).details_of(id, file.date)
        or says(file.rows, id, @details_of(id, file.date))
    }

    invariant every later in updates[at..] {
      every entry in @history_of(later.security_id) { entry.date < file.date }
    }

    invariant every done in updates[..at] {
      says(file.rows, done.security_id, @details_of(done.security_id, file.date))
    }

    invariant every later in updates[at..] {
      @details_of(later.security_id, file.date)
        == (old self).details_of(later.security_id, file.date)
    }

    invariant every id: SecurityId { (old self).history_of(id).is_prefix_of(@history_of(id)) }
    invariant has_each_once(changes)
    invariant every change: Change {
      changes.has(change) == @has_changed_from(old self, file.date, change)
    }

    proof ticker_is_free(old self, self, file, update)
    spec before = self
    events = events_between(@details_of(update.security_id, file.date), update.details)
    number =
      @record(Entry { date: file.date, security_id: update.security_id, details: update.details })
    news = changes_of(number, update.security_id, events)
    prove every id: SecurityId {
      id == update.security_id
        or (@number_of(id) == before.number_of(id)
          and @details_of(id, file.date) == before.details_of(id, file.date))
    }

    prove every change in changes { change.security_id != update.security_id }
    prove every change: Change {
      if change.security_id == update.security_id {
        news.has(change) == @has_changed_from(old self, file.date, change)
      }
    }

    prove every change: Change {
      if change.security_id != update.security_id {
        changes.has(change) == @has_changed_from(old self, file.date, change)
      }
    }

    changes += news
  }

  changes
}

// A security's new details, which are none if it's been delisted.
data Update { security_id: SecurityId, details: Details? }

// Returns the rows that differ from the directory on the file's date, and then the delistings.
fn Directory.diff(self, file: ReferenceFile) -> List<Update> {
  claim every update in result { says(file.rows, update.security_id, update.details) }
  claim if are_distinct(file.rows) { has_each_security_once(result) }
  claim result.is_empty() == @agrees_with(file)
  claim every id: SecurityId {
    says(file.rows, id, @details_of(id, file.date))
      or any update in result { update.security_id == id }
  }

  var updates = List<Update>(), in_file = Set<SecurityId>()
  for at, row in file.rows {
    invariant every update in updates { in_file.has(update.security_id) }
    invariant if are_distinct(file.rows) { has_each_security_once(updates) }
    invariant every id: SecurityId {
      in_file.has(id) == any i in 0..at { file.rows[i].security_id == id }
    }

    invariant every update in updates {
      @details_of(update.security_id, file.date) != update.details
    }

    invariant every done in file.rows[..at] {
      @details_of(done.security_id, file.date) == done.details
        or updates.has(Update { security_id: done.security_id, details: done.details })
    }

    in_file.add(row.security_id)
    if @details_of(row.security_id, file.date) != row.details {
      updates.push(Update { security_id: row.security_id, details: row.details })
    }
  }

  for security_id, _ in @numbers {
    invariant every update in updates {
      in_file.has(update.security_id) or not _rest.has(update.security_id)
    }

    invariant if are_distinct(file.rows) { has_each_security_once(updates) }
    invariant every update in updates { says(file.rows, update.security_id, update.details) }
    invariant every update in updates {
      @details_of(update.security_id, file.date) != update.details
    }

    invariant every row in file.rows {
      @details_of(row.security_id, file.date) == row.details
        or updates.has(Update { security_id: row.security_id, details: row.details })
    }

    invariant every id: SecurityId {
      _rest.has(id)
        or in_file.has(id)
        or @details_of(id, file.date) is none
        or any update in updates { update.security_id == id }
    }

    if not in_file.has(security_id) and @details_of(security_id, file.date) is not none {
      updates.push(Update { security_id, details: none })
    }
  }

  updates
}

// Returns the reasons that a row can't have its ticker from this date on.
fn Directory.ticker_conflicts(self, row: Row, date: Date) -> List<Reason> {
  proved require not @has_reached(date)

  claim result.is_empty() == @is_safe_to_give(row, date)
  claim every reason: Reason {
    result.has(reason) == @is_reason_to_refuse(row, date, reason)
  }

  ticker = row.details.ticker

  // A listing keeps its ticker even if the cooling period has grown since it was given it.
  if @details_of(row.security_id, date)?.ticker == ticker { return [] }

  var reasons = List<Reason>()
  for at, number in @holders_of(ticker) {
    invariant if @is_safe_to_give(row, date) { reasons.is_empty() }
    invariant if reasons.is_empty() {
      every other in @holders_of(ticker)[..at] {
        every day: Date {
          if @has_ticker(other, ticker, day) and @number_of(row.security_id) != other {
            @cooling.has_passed_since(day, date)
          }
        }
      }
    }

    invariant every reason: Reason {
      reasons.has(reason)
        == any other in @holders_of(ticker)[..at] { @stands_in_way(other, row, date, reason) }
    }

    holder = @listing(number) else panic("a listing is never removed")

    // A listing can take its own ticker back at once, since late reports would still find it.
    if holder.security_id == row.security_id { continue }
    if holder.has_ticker_on(ticker, date) {
      reasons.push(:ticker_taken(ticker, row.security_id, holder.security_id))
    } else if holder.freed(ticker) is some(freed) {
      free_on = @cooling.end(freed)
      proof @cooling.covers_earlier_days(freed, date)
      prove holder.is_in_order() and @number_of(row.security_id) != number
      prove freed.plus_days(-1) is some(eve)
        and @has_ticker(number, ticker, eve)
        and @cooling.has_passed_since(eve, date) == @cooling.has_passed(freed, date)
      if not (free_on is some(end) and end <= date) {
        reasons.push(:ticker_cooling(ticker, row.security_id, free_on))
      }
    }
  }

  reasons
}

fn changes_of(number: Number, security_id: SecurityId, events: [Event]) -> List<Change> {
  claim if has_each_once(events) { has_each_once(result) }
  claim every change: Change {
    result.has(change)
      == (change.number == number
        and change.security_id == security_id
        and events.has(change.event))
  }

  events.map(event => Change { number, security_id, event })
}

fn events_between(before: Details?, after: Details?) -> List<Event> {
  claim has_each_once(result)
  claim every event: Event { result.has(event) == is_event_between(before, after, event) }

  match (before, after) {
    (none, none) => []
    (none, some(now)) => [:listed(now)]
    (some(was), none) => [:delisted(was)]
    (some(was), some(now)) => {
      var events = List<Event>()
      if was.name != now.name { events.push(:renamed(was.name, now.name)) }
      if was.ticker != now.ticker { events.push(:ticker_changed(was.ticker, now.ticker)) }
      if was.venue != now.venue { events.push(:venue_changed(was.venue, now.venue)) }
      events
    }
  }
}

// The claims above are written in terms of these definitions, which are never compiled.

pub spec fn Directory.has_no_conflict_with(self, file: ReferenceFile) -> Bool {
  are_distinct(file.rows)
    and if @has_reached(file.date) {
      @agrees_with(file)
    } else {
      every row in file.rows { @is_safe_to_give(row, file.date) }
    }
}

// A file from the future isn't looked at any further, and nor is the cooling for a date that has
// been reached.
pub spec fn Directory.is_reason_to_reject(
  self,
  file: ReferenceFile,
  today: Date,
  reason: Reason,
) -> Bool {
  if file.date > today { return reason == :future_date(file.date) }
  has_repeat(file.rows, reason)
    or if @has_reached(file.date) {
      reason == :rewrites_history(file.date)
    } else {
      any row in file.rows { @is_reason_to_refuse(row, file.date, reason) }
    }
}

pub spec fn Directory.is_reason_to_refuse(self, row: Row, date: Date, reason: Reason) -> Bool {
  @details_of(row.security_id, date)?.ticker != row.details.ticker
    and any other: Number { @stands_in_way(other, row, date, reason) }
}

// Whether a reason says truly that another listing has the row's ticker, or freed it too recently.
spec fn Directory.stands_in_way(self, other: Number, row: Row, date: Date, reason: Reason) -> Bool {
  holder = @listing(other) else return false
  if holder.security_id == row.security_id { return false }
  match reason {
    :ticker_taken(ticker, wanted_by, held_by) => ticker == row.details.ticker
      and wanted_by == row.security_id
      and held_by == holder.security_id
      and holder.has_ticker_on(ticker, date)
    :ticker_cooling(ticker, wanted_by, free_on) => ticker == row.details.ticker
      and wanted_by == row.security_id
      and holder.freed(ticker) is some(freed)
      and not @cooling.has_passed(freed, date)
      and free_on == @cooling.end(freed)
    else => false
  }
}

// On the file's date, the directory lists each of its rows, and nothing else.
pub spec fn Directory.agrees_with(self, file: ReferenceFile) -> Bool {
  (every row in file.rows { @details_of(row.security_id, file.date) == row.details })
    and every id: SecurityId {
      @details_of(id, file.date) is none or any row in file.rows { row.security_id == id }
    }
}

// The security has the row's ticker already, or else a whole cooling period lies between `date` and
// every day on which another listing had it.
pub spec fn Directory.is_safe_to_give(self, row: Row, date: Date) -> Bool {
  @details_of(row.security_id, date)?.ticker == row.details.ticker
    or every other: Number, day: Date {
      if @has_ticker(other, row.details.ticker, day) and @number_of(row.security_id) != other {
        @cooling.has_passed_since(day, date)
      }
    }
}

// Whether a change says truly how a listing differs from what an earlier directory had for a date.
pub spec fn Directory.has_changed_from(
  self,
  earlier: Directory,
  date: Date,
  change: Change,
) -> Bool {
  id = change.security_id
  @number_of(id) == change.number
    and is_event_between(earlier.details_of(id, date), @details_of(id, date), change.event)
}

spec fn is_event_between(before: Details?, after: Details?, event: Event) -> Bool {
  opaque

  claim if result { before != after }

  match event {
    :listed(details) => before is none and after == details
    :renamed(from, to) => from != to and before?.name == from and after?.name == to
    :ticker_changed(from, to) => from != to and before?.ticker == from and after?.ticker == to
    :venue_changed(from, to) => from != to and before?.venue == from and after?.venue == to
    :delisted(details) => before == details and after is none
  }
}

spec fn has_each_once<T: Exact>(items: [T]) -> Bool {
  every j in 0..items.size, i in 0..j { not identical(items[i], items[j]) }
}

// Whether the rows give a security these details, or leave it out if there are none.
spec fn says(rows: [Row], id: SecurityId, details: Details?) -> Bool {
  if details is none {
    every row in rows { row.security_id != id }
  } else {
    any row in rows { row.security_id == id and details == row.details }
  }
}

spec fn has_each_security_once(updates: [Update]) -> Bool {
  every j in 0..updates.size, i in 0..j { updates[i].security_id != updates[j].security_id }
}
