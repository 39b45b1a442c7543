// Records the updates of a file that has been accepted.

part of directory

// Makes the directory agree with a file that has no conflicts.
fn Directory.advance(edit self, file: ReferenceFile, updates: [Update]) -> List<Change> {
  proved require not @has_reached(file.date) and @has_no_conflict_with(file)
  proved require @is_diff(file, updates)

  claim @as_of == file.date and @agrees_with(file)
  claim @file_dates == old @file_dates + [file.date]
  claim identical(@cooling, old @cooling)
  claim every id: SecurityId {
    @number_of(id) == (old self).number_of(id)
      or ((old self).number_of(id) is none and any row in file.rows { row.security_id == id })
  }

  claim every row in file.rows { @has_placed(row, old self) }
  claim every date: Date {
    if date < file.date { @is_same_on(date, old self) }
  }

  claim every number: Number {
    (old self).history_of(number).is_prefix_of(@history_of(number))
  }

  claim has_each_once(result)
  claim every change: Change {
    result.has(change) == @has_changed_from(old self, file.date, change)
  }

  proof updates_fit(self, file, updates)
  @reach(file.date)
  var changes = List<Change>()
  for at, update in updates {
    // No two updates share an id, a listing or a ticker, so none disturbs another.
    invariant @has_recorded(old self, updates, at)
    invariant has_each_once(changes)
    invariant every change: Change {
      changes.has(change) == @has_changed_from(old self, file.date, change)
    }

    proof is_ready(old self, self, file.date, updates, at)
    spec before = self
    events = @events_of(update)
    number = @record(update.number, update.entry)
    proof records_one_more(old self, before, self, file.date, updates, at)
    news = changes_of(number, update.entry.security_id, events)
    prove before.listing(number) == (old self).listing(number)
    prove every change in changes { change.number != number }
    prove every change: Change {
      if change.number == number {
        news.has(change) == @has_changed_from(old self, file.date, change)
      }
    }

    changes += news
  }

  proof follows_file(old self, self, file, updates)
  changes
}
