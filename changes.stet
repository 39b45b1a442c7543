// The changes that `apply` reports.

part of directory

// Something that a file did to a listing. One listing may have several on the same day, and each
// has the id that the listing has after the file.
pub data Change { number: Number, security_id: SecurityId, event: Event }

pub type Event =
  | listed(Details)
  | renamed(from: RecordedName, to: RecordedName)
  | ticker_changed(from: Ticker, to: Ticker)
  | venue_changed(from: Venue, to: Venue)
  | delisted(Details)
  | id_changed(from: SecurityId, to: SecurityId)

Event is Shown {
  fn text(self) -> Text {
    match self {
      :listed(details) => "listed as {details.ticker} ({details.name})"
      :renamed(from, to) => "renamed from {from} to {to}"
      :ticker_changed(from, to) => "changed its ticker from {from} to {to}"
      :venue_changed(from, to) => "moved from {from} to {to}"
      :delisted(details) => "delisted, which frees {details.ticker}"
      :id_changed(from, to) => "changed its security id from {from} to {to}"
    }
  }
}

fn changes_of(number: Number, security_id: SecurityId, events: [Event]) -> List<Change> {
  claim if has_each_once(events) { has_each_once(result) }
  claim every change: Change {
    result.has(change)
      == (change.number == number
        and change.security_id == security_id
        and events.has(change.event))
  }

  events.map(event => Change { number, security_id, event })
}

// Returns what an update will do to its listing, with a change of id first.
fn Directory.events_of(self, update: Update) -> List<Event> {
  claim has_each_once(result)
  claim every event: Event {
    result.has(event)
      == if event is :id_changed(from, to) {
        from != to
          and @history_of(update.number).last()?.security_id == from
          and to == update.entry.security_id
      } else {
        is_event_between(@details_of(update.number, update.entry.date), update.entry.details, event)
      }
  }

  entry = update.entry
  events = events_between(@details_of(update.number, entry.date), entry.details)
  if @history_of(update.number).last() is some(last) and last.security_id != entry.security_id {
    return [:id_changed(last.security_id, entry.security_id)] + events
  }

  events
}

fn events_between(before: Details?, after: Details?) -> List<Event> {
  claim has_each_once(result)
  claim every event: Event { result.has(event) == is_event_between(before, after, event) }

  match (before, after) {
    (none, none) => []
    (none, some(now)) => [:listed(now)]
    (some(was), none) => [:delisted(was)]
    (some(was), some(now)) => {
      var events = List<Event>()
      if was.name != now.name { events.push(:renamed(was.name, now.name)) }
      if was.ticker != now.ticker { events.push(:ticker_changed(was.ticker, now.ticker)) }
      if was.venue != now.venue { events.push(:venue_changed(was.venue, now.venue)) }
      events
    }
  }
}

// The claims are written in terms of these definitions, which are never compiled.

// Whether a change says truly how a listing differs from what an earlier directory had for a date.
pub spec fn Directory.has_changed_from(
  self,
  earlier: Directory,
  date: Date,
  change: Change,
) -> Bool {
  number = change.number
  if @listing(number)?.security_id != change.security_id { return false }
  if change.event is :id_changed(from, to) {
    return from != to and earlier.listing(number)?.security_id == from and to == change.security_id
  }

  is_event_between(earlier.details_of(number, date), @details_of(number, date), change.event)
}

spec fn is_event_between(before: Details?, after: Details?, event: Event) -> Bool {
  opaque

  claim if result { before != after }

  match event {
    :listed(details) => before is none and after == details
    :renamed(from, to) => from != to and before?.name == from and after?.name == to
    :ticker_changed(from, to) => from != to and before?.ticker == from and after?.ticker == to
    :venue_changed(from, to) => from != to and before?.venue == from and after?.venue == to
    :delisted(details) => before == details and after is none
    :id_changed(_, _) => false
  }
}
