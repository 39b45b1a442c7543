// Works out which listing each row of a file is, and where its ids conflict.

part of directory

// Returns the listing that a row of this date's file is, or none if it's a new one.
fn Directory.number_for(self, row: Row, date: Date) -> Number? {
  @number_of(row.security_id) else @number_of(try @previous_id_of(row, date))
}

// A file for a date that has been reached has its previous ids ignored.
fn Directory.previous_id_of(self, row: Row, date: Date) -> read SecurityId? {
  if @has_reached(date) { return none }
  try row.previous_id
}

// Returns a reason if the row's two ids belong to different listings.
fn Directory.id_conflicts(self, row: Row) -> List<Reason> {
  claim result.is_empty() == not @joins_listings(row)
  claim every reason: Reason { result.has(reason) == @is_reason_against_ids(row, reason) }

  previous_id = row.previous_id else return []
  own = @number_of(row.security_id) else return []
  other = @number_of(previous_id) else return []
  if own == other { [] } else { [:joins_listings(row.security_id, previous_id)] }
}

// Returns a reason for each pair of ids that are one listing and have a row each. Where many rows
// are one listing, each is paired with the first, since all of their pairs could fill the memory.
fn Directory.duplicate_listings(self, file: ReferenceFile) -> List<Reason> {
  claim result.is_empty() == not @splits_a_listing(file)
  claim every reason: Reason {
    result.has(reason) == any row in file.rows { @is_second_row(file, row, reason) }
  }

  // Few rows have a previous id, so this is much smaller than a set of every row's id.
  previous_ids = Set.of(file.rows.filter_map(row => row.previous_id))
  in_use =
    Set.of(file.rows.filter(row => previous_ids.has(row.security_id)).map(row => row.security_id))
  var reasons = Set<Reason>(), first_rows = Map<Number, Size>()
  for at, row in file.rows {
    invariant every known, position in first_rows {
      position < at
        and file.rows.find_where(other => @number_for(other, file.date) == known) == position
    }

    invariant every done in file.rows[..at] {
      if @number_for(done, file.date) is some(known) { first_rows.has(known) }
    }

    invariant every reason: Reason {
      reasons.has(reason) == any done in file.rows[..at] { @is_second_row(file, done, reason) }
    }

    id = row.security_id
    if @number_for(row, file.date) is some(number) {
      first = file.rows[first_rows.get_or_insert(number, at)].security_id
      if first != id { reasons.add(duplicate_listing(first, id)) }
    }

    if @previous_id_of(row, file.date) is some(previous)
        and previous != id
        and in_use.has(previous) {
      reasons.add(duplicate_listing(previous, id))
    }
  }

  proof has_second_row_if_split(self, file)

  // Naming one reason keeps the proof quick.
  prove if reasons.keys().first() is some(reason) {
    any row in file.rows { @is_second_row(file, row, reason) }
  }

  reasons.keys()
}

// The lower id comes first, so that a pair which is found from both of its rows is one reason.
fn duplicate_listing(a: SecurityId, b: SecurityId) -> Reason {
  if a < b { :duplicate_listing(a, b) } else { :duplicate_listing(b, a) }
}

// The claims above are written in terms of these definitions, which are never compiled.

// The row's id leads to the listing that an earlier directory had for it, or else to a new one.
pub spec fn Directory.has_placed(self, row: Row, earlier: Directory) -> Bool {
  number = @number_of(row.security_id) else return false
  if earlier.number_of(row.security_id) is some(own) { return number == own }
  if row.previous_id is some(previous) and earlier.number_of(previous) is some(former) {
    return number == former
  }

  earlier.listing(number) is none
}

pub spec fn Directory.joins_listings(self, row: Row) -> Bool {
  row.previous_id is some(previous)
    and @number_of(previous) is some(other)
    and @number_of(row.security_id) is some(own)
    and own != other
}

spec fn Directory.is_reason_against_ids(self, row: Row, reason: Reason) -> Bool {
  @joins_listings(row)
    and reason is :joins_listings(id, previous)
    and id == row.security_id
    and previous == row.previous_id
}

pub spec fn Directory.splits_a_listing(self, file: ReferenceFile) -> Bool {
  any a in file.rows, b in file.rows { @are_one_listing(a, b, file.date) }
}

// The rows have different security ids, but are the same listing, or the first one's previous id is
// the other's security id.
spec fn Directory.are_one_listing(self, a: Row, b: Row, date: Date) -> Bool {
  a.security_id != b.security_id
    and (@previous_id_of(a, date) == b.security_id
      or (@number_for(a, date) is some(number) and @number_for(b, date) == number))
}

// Whether a reason truly pairs a row with the first row of its listing, or with the row that has
// its previous id.
spec fn Directory.is_second_row(self, file: ReferenceFile, row: Row, reason: Reason) -> Bool {
  id = row.security_id
  (@number_for(row, file.date) is some(number)
      and file.rows.first_where(other => @number_for(other, file.date) == number) is some(first)
      and first.security_id != id
      and reason == duplicate_listing(first.security_id, id))
    or (@previous_id_of(row, file.date) is some(previous)
      and previous != id
      and (any other in file.rows { other.security_id == previous })
      and reason == duplicate_listing(previous, id))
}
