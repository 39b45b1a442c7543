// Lemmas for the claims in advancing.stet.

part of directory

// An update takes no other listing's id or live ticker.
spec fn Directory.has_room_for(self, update: Update, date: Date) -> Bool {
  entry = update.entry
  entry.date == date
    and (if update.number is some(number) { @listing(number) is not none })
    and (@number_of(entry.security_id) is none or @number_of(entry.security_id) == update.number)
    and if entry.details is some(details) {
      every other: Number {
        if @has_ticker(other, details.ticker, date) { update.number == other }
      }
    }
}

// Two updates share no id, listing or ticker.
spec fn are_apart(a: Update, b: Update) -> Bool {
  a.entry.security_id != b.entry.security_id
    and (a.number is none or a.number != b.number)
    and (a.is_delisting() or a.entry.details?.ticker != b.entry.details?.ticker)
}

spec fn Directory.can_record(self, date: Date, updates: [Update]) -> Bool {
  not @has_reached(date)
    and (every update in updates { @has_room_for(update, date) })
    and every j in 0..updates.size, i in 0..j { are_apart(updates[i], updates[j]) }
}

// The update's id leads to its listing, or to a new one, which has the update's id and details.
spec fn Directory.shows(self, start: Directory, update: Update) -> Bool {
  entry = update.entry
  number = @number_of(entry.security_id) else return false
  (if update.number is none { start.listing(number) is none } else { update.number == number })
    and @details_of(number, entry.date) == entry.details
    and @id_of(number, entry.date) == entry.live_id()
}

// The first `count` updates have been recorded since the start, and nothing else has.
spec fn Directory.has_recorded(self, start: Directory, updates: [Update], count: Int) -> Bool {
  0 <= count <= updates.size
    and (every i in 0..count { @shows(start, updates[i]) })
    and (every id: SecurityId {
      @number_of(id) == start.number_of(id)
        or (start.number_of(id) is none
          and any i in 0..count { updates[i].entry.security_id == id })
    })
    and every number: Number {
      @listing(number) == start.listing(number)
        or any i in 0..count { @number_of(updates[i].entry.security_id) == number }
    }
}

proof fn updates_fit(start: Directory, file: ReferenceFile, updates: [Update]) {
  require not start.has_reached(file.date), start.has_no_conflict_with(file)
  require start.is_diff(file, updates)

  claim start.can_record(file.date, updates)

  prove every update in updates { start.has_room_for(update, file.date) } by {
    update_has_room(start, file, update)
  }
}

proof fn update_has_room(start: Directory, file: ReferenceFile, update: Update) {
  require start.calls_for(file, update)
  require every row in file.rows { start.is_safe_to_give(row, file.date) }

  claim start.has_room_for(update, file.date)

  if file.rows.first_where(row => update == start.update_for(row, file.date)) is some(row) {
    prove start.is_safe_to_give(row, file.date)
  }
}

// Partway through a file, the next update's listing is as it was, and its id and ticker are free.
proof fn is_ready(start: Directory, now: Directory, date: Date, updates: [Update], at: Size) {
  require at < updates.size, start.can_record(date, updates), now.has_recorded(start, updates, at)

  claim now.has_room_for(updates[at], date)
  claim if updates[at].number is some(number) { now.listing(number) == start.listing(number) }
  claim every earlier in now.history_of(updates[at].number) { earlier.date < date }

  prove start.has_room_for(updates[at], date)
  prove every i in 0..at {
    are_apart(updates[i], updates[at]) and updates[i].entry.date == date
  }

  prove if updates[at].number is some(number) { now.listing(number) == start.listing(number) }
}

proof fn records_one_more(
  start: Directory,
  before: Directory,
  now: Directory,
  date: Date,
  updates: [Update],
  at: Size,
) {
  require at < updates.size, start.can_record(date, updates)
  require before.has_recorded(start, updates, at), now.shows(before, updates[at])
  require every id: SecurityId {
    id == updates[at].entry.security_id or now.number_of(id) == before.number_of(id)
  }

  require every number: Number {
    now.number_of(updates[at].entry.security_id) == number
      or now.listing(number) == before.listing(number)
  }

  claim now.has_recorded(start, updates, at + 1)
  claim if now.number_of(updates[at].entry.security_id) is some(number) {
    before.listing(number) == start.listing(number)
  }

  update = updates[at]
  number = now.number_of(update.entry.security_id) else return
  prove start.has_room_for(update, date)
  prove every i in 0..at { are_apart(updates[i], update) }
  prove every i in 0..at { before.number_of(updates[i].entry.security_id) != number }
  prove before.listing(number) == start.listing(number)
  prove now.shows(start, update)
  prove every i in 0..at { now.shows(start, updates[i]) }
}

// Once all of a file's updates are recorded, the directory lists just what the file does.
proof fn follows_file(start: Directory, now: Directory, file: ReferenceFile, updates: [Update]) {
  require not start.has_reached(file.date), start.has_no_conflict_with(file)
  require start.is_diff(file, updates), now.has_recorded(start, updates, updates.size)

  claim now.agrees_with(file)
  claim every row in file.rows { now.has_placed(row, start) }
  claim every id: SecurityId {
    now.number_of(id) == start.number_of(id)
      or (start.number_of(id) is none and any row in file.rows { row.security_id == id })
  }

  prove every row in file.rows { now.lists(row, file.date) and now.has_placed(row, start) } by {
    follows_row(start, now, file, updates, row)
  }

  prove every number: Number {
    now.details_of(number, file.date) is none
      or any row in file.rows { now.number_of(row.security_id) == number }
  } by {
    has_row_if_live(start, now, file, updates, number)
  }

  prove every update in updates {
    start.number_of(update.entry.security_id) is not none
      or any row in file.rows { row.security_id == update.entry.security_id }
  }
}

proof fn follows_row(
  start: Directory,
  now: Directory,
  file: ReferenceFile,
  updates: [Update],
  row: Row,
) {
  require not start.has_reached(file.date),
    are_distinct(file.rows),
    not start.splits_a_listing(file)
  require start.is_diff(file, updates), now.has_recorded(start, updates, updates.size)
  require file.rows.has(row)

  claim now.lists(row, file.date) and now.has_placed(row, start)

  own = start.update_for(row, file.date)
  if updates.has(own) { return }

  number = start.number_of(row.security_id) else return
  prove every update in updates { update.number != number }
  prove every update in updates { now.number_of(update.entry.security_id) != number }
}

proof fn has_row_if_live(
  start: Directory,
  now: Directory,
  file: ReferenceFile,
  updates: [Update],
  number: Number,
) {
  require not start.has_reached(file.date)
  require start.is_diff(file, updates), now.has_recorded(start, updates, updates.size)
  require every row in file.rows { now.has_placed(row, start) }

  claim now.details_of(number, file.date) is none
    or any row in file.rows { now.number_of(row.security_id) == number }

  if updates.first_where(update => now.number_of(update.entry.security_id) == number)
      is some(update) {
    prove now.shows(start, update) and start.calls_for(file, update)
    return
  }

  prove now.listing(number) == start.listing(number)
  prove every update in updates { update.number != number }
  prove every row in file.rows {
    if start.number_for(row, file.date) == number { now.number_of(row.security_id) == number }
  }
}
