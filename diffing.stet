// Works out how a file differs from the directory.

part of directory

// A listing's next entry. A new listing has no number yet.
data Update { number: Number?, entry: Entry }

fn Update.is_delisting(self) -> Bool { @entry.details is none }

// Returns the rows that differ from the directory on the file's date, and then the delistings.
fn Directory.diff(self, file: ReferenceFile) -> List<Update> {
  claim result.is_empty() == @agrees_with(file)
  claim @is_diff(file, result)
  claim result.count(update => update.is_delisting()) == @count_left_out(file)

  date = file.date
  var updates = List<Update>(), in_file = Set<Number>()
  for at, row in file.rows {
    invariant every update in updates {
      any done in file.rows[..at] { update == @update_for(done, date) and not @lists(done, date) }
    }

    invariant if are_distinct(file.rows) { has_each_id_once(updates) }
    invariant every known: Number {
      in_file.has(known) == any done in file.rows[..at] { @number_for(done, date) == known }
    }

    invariant every done in file.rows[..at] {
      @lists(done, date) or updates.has(@update_for(done, date))
    }

    number = @number_for(row, date)
    if number is some(known) { in_file.add(known) }
    prove if @id_of(number, date) == row.security_id { @number_of(row.security_id) == number }
    if @id_of(number, date) != row.security_id or @details_of(number, date) != row.details {
      entry = Entry { date, security_id: row.security_id, details: row.details }
      updates.push(Update { number, entry })
    }
  }

  numbers = @all_numbers()
  for at, number in numbers {
    invariant every update in updates { @calls_for(file, update) }
    invariant every update in updates {
      not update.is_delisting() or any done in numbers[..at] { update.number == done }
    }

    invariant if are_distinct(file.rows) { has_each_id_once(updates) }
    invariant if @agrees_with(file) { updates.is_empty() }
    invariant every row in file.rows { @lists(row, date) or updates.has(@update_for(row, date)) }
    invariant every done in numbers[..at] {
      in_file.has(done)
        or @details_of(done, date) is none
        or any update in updates { update.number == done }
    }

    if not in_file.has(number) and @id_of(number, date) is some(security_id) {
      prove @number_of(security_id) == number
      prove every row in file.rows { row.security_id != security_id }
      prove every update in updates { update.entry.security_id != security_id }
      updates.push(Update { number, entry: Entry { date, security_id, details: none } })
    }
  }

  updates
}

// The claims are written in terms of these definitions, which are never compiled.

// On the file's date, the directory lists each of its rows under that row's id, and nothing else.
pub spec fn Directory.agrees_with(self, file: ReferenceFile) -> Bool {
  (every row in file.rows { @lists(row, file.date) }) and every number: Number {
    @details_of(number, file.date) is none
      or any row in file.rows { @number_of(row.security_id) == number }
  }
}

spec fn Directory.lists(self, row: Row, date: Date) -> Bool {
  number = @number_of(row.security_id)
  @id_of(number, date) == row.security_id and @details_of(number, date) == row.details
}

// The file calls for each of the updates, and they leave out nothing in which it differs.
spec fn Directory.is_diff(self, file: ReferenceFile, updates: [Update]) -> Bool {
  (every update in updates { @calls_for(file, update) })
    and (if are_distinct(file.rows) { has_each_id_once(updates) })
    and (every row in file.rows {
      @lists(row, file.date) or updates.has(@update_for(row, file.date))
    })
    and every number: Number {
      @details_of(number, file.date) is none
        or (any row in file.rows { @number_for(row, file.date) == number })
        or any update in updates { update.number == number }
    }
}

// The update is a row's, or else it delists a live listing that has no row.
spec fn Directory.calls_for(self, file: ReferenceFile, update: Update) -> Bool {
  entry = update.entry
  if not update.is_delisting() {
    return any row in file.rows { update == @update_for(row, file.date) }
  }

  entry.date == file.date
    and @id_of(update.number, file.date) == entry.security_id
    and every row in file.rows { @number_for(row, file.date) != update.number }
}

spec fn Directory.update_for(self, row: Row, date: Date) -> Update {
  entry = Entry { date, security_id: row.security_id, details: row.details }
  Update { number: @number_for(row, date), entry }
}

spec fn has_each_id_once(updates: [Update]) -> Bool {
  every j in 0..updates.size, i in 0..j {
    updates[i].entry.security_id != updates[j].entry.security_id
  }
}
