// Lemmas for the claims in identifying.stet.

part of directory

proof fn has_second_row_if_split(directory: Directory, file: ReferenceFile) {
  claim directory.splits_a_listing(file) == any row in file.rows {
    any reason: Reason { directory.is_second_row(file, row, reason) }
  }

  prove every a in file.rows, b in file.rows {
    if directory.are_one_listing(a, b, file.date) {
      any row in file.rows {
        any reason: Reason { directory.is_second_row(file, row, reason) }
      }
    }
  } by {
    one_is_second(directory, file, a, b)
  }
}

// If two rows of one listing have different ids, one of them differs from its first row.
proof fn one_is_second(directory: Directory, file: ReferenceFile, a: Row, b: Row) {
  require file.rows.has(a), file.rows.has(b), directory.are_one_listing(a, b, file.date)

  claim any row in file.rows {
    any reason: Reason { directory.is_second_row(file, row, reason) }
  }

  if directory.previous_id_of(a, file.date) == b.security_id {
    prove directory.is_second_row(file, a, duplicate_listing(b.security_id, a.security_id))
    return
  }

  number = directory.number_for(a, file.date) else return
  first =
    file.rows.first_where(other => directory.number_for(other, file.date) == number) else return
  second = if first.security_id == a.security_id { b } else { a }
  prove directory.is_second_row(
    file,
    second,
    duplicate_listing(first.security_id, second.security_id),
  )
}
