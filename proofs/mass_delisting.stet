// Lemmas for the claims about mass delistings.

part of directory

// Nothing changes after the latest file, so a later date has the same live listings.
proof fn stays_live(directory: Directory, date: Date) {
  require not directory.has_reached(date)

  claim every number: Number {
    directory.is_live(number) == (directory.details_of(number, date) is not none)
  }
}

proof fn counts_live_on(directory: Directory, date: Date) {
  require not directory.has_reached(date)

  claim directory.count_live()
    == directory.listings.ids().count(number => directory.details_of(number, date) is not none)
}

// The listings that stop being live are just those that the file left out.
proof fn delists_those_left_out(start: Directory, now: Directory, file: ReferenceFile) {
  require not start.has_reached(file.date), now.as_of == file.date, now.agrees_with(file)
  require every row in file.rows { now.has_placed(row, start) }

  claim start.delists_too_many(file) or now.keeps_most_of(start)

  stays_live(start, file.date)
  prove every number: Number {
    start.is_left_out(number, file) == (start.is_live(number) and not now.is_live(number))
  }
}

// A file delists nothing if each row has the id of a quiet file's, or has that as its previous id.
pub proof fn Directory.delists_none(self, quiet: ReferenceFile, file: ReferenceFile) {
  require not @has_reached(file.date), file.date == quiet.date, @agrees_with(quiet)
  require file.rows.size == quiet.rows.size
  require every at, row in file.rows {
    id = quiet.rows[at].security_id
    row.security_id == id or (@number_of(row.security_id) is none and row.previous_id == id)
  }

  claim not @delists_too_many(file)

  prove every at, row in quiet.rows {
    @number_for(file.rows[at], file.date) == @number_of(row.security_id)
  }
}
