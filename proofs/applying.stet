// Lemmas for the claims in applying.stet.

part of directory

// Partway through a file, nobody else has the ticker that an update gives.
proof fn ticker_is_free(start: Directory, now: Directory, file: ReferenceFile, update: Update) {
  require are_distinct(file.rows), says(file.rows, update.security_id, update.details)
  require every row in file.rows { start.is_safe_to_give(row, file.date) }
  require every id: SecurityId {
    now.details_of(id, file.date) == start.details_of(id, file.date)
      or says(file.rows, id, now.details_of(id, file.date))
  }

  claim if update.details is some(details) {
    every other: Number {
      if now.has_ticker(other, details.ticker, file.date) {
        now.number_of(update.security_id) == other
      }
    }
  }

  details = update.details else return
  prove every row in file.rows {
    if row.security_id == update.security_id { row.details == details }
  }

  prove start.is_safe_to_give(Row { security_id: update.security_id, details }, file.date)
  only_holder(start, Row { security_id: update.security_id, details }, file.date)
  prove every id: SecurityId {
    if now.details_of(id, file.date)?.ticker == details.ticker { id == update.security_id }
  }
}

proof fn only_holder(directory: Directory, row: Row, date: Date) {
  require directory.is_safe_to_give(row, date)

  claim every id: SecurityId {
    if directory.details_of(id, date)?.ticker == row.details.ticker { id == row.security_id }
  }

  prove every id: SecurityId {
    if directory.details_of(id, date)?.ticker == row.details.ticker {
      directory.number_of(id) is some(number)
        and directory.has_ticker(number, row.details.ticker, date)
    }
  }
}
