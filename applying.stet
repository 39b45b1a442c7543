// Decides whether a reference file is accepted, and applies all of it or none.

part of directory

// Brings the directory up to a file's date, and returns what changed. A file that says only what
// the directory already has for its date, as a repeat does, returns no changes.
//
// `today` keeps out a file with a mistyped date, after which every real one would be too old.
// A file that would delist more than ten listings, and more than a tenth of the live ones, is taken
// for a partial export, unless `delistings_are_meant`.
pub fn Directory.apply(
  edit self,
  file: ReferenceFile,
  today: Date,
  delistings_are_meant: Bool = false,
) -> List<Change> fails Rejected {
  // Every file is accepted or rejected. The claims below would all allow a panic halfway through.
  claim never panics

  // A rejected file changes nothing, and neither does a second file for a date.
  claim if fails or (old self).has_reached(file.date) { identical(self, old self) }
  claim if succeeds and (old self).has_reached(file.date) { result.is_empty() }

  // No file changes the cooling. A new one takes the directory to its date and no further, so that
  // the next day's file isn't shut out.
  claim identical(@cooling, old @cooling)
  claim if succeeds and not (old self).has_reached(file.date) {
    @as_of == file.date and @file_dates == old @file_dates + [file.date]
  }

  claim succeeds
    == (file.date <= today
      and (old self).has_no_conflict_with(file)
      and (delistings_are_meant or not (old self).delists_too_many(file)))
  claim if succeeds {
    are_distinct(file.rows) and @has_reached(file.date) and @agrees_with(file)
  }

  // A rejection gives every reason that applies, and no other.
  claim if fails Rejected(rejected) {
    not rejected.reasons.is_empty() and every reason: Reason {
      rejected.reasons.has(reason)
        == (old self).is_reason_against_file(file, today, delistings_are_meant, reason)
    }
  }

  // Each thing that the file changed is reported once, under its listing's number, and nothing
  // else.
  claim if succeeds {
    has_each_once(result) and every change: Change {
      result.has(change) == @has_changed_from(old self, file.date, change)
    }
  }

  // No ticker goes to another company while late reports may still be coming in.
  claim if succeeds {
    every row in file.rows { (old self).is_safe_to_give(row, file.date) }
  }

  // A partial export can't take away much of the directory.
  claim delistings_are_meant or @keeps_most_of(old self)

  // Each row is the listing that had its security id, or else its previous id, or else a new one.
  claim if succeeds {
    every row in file.rows { @has_placed(row, old self) }
  }

  // The only ids that are remembered are the rows' own.
  claim every id: SecurityId {
    @number_of(id) == (old self).number_of(id) or any row in file.rows { row.security_id == id }
  }

  if file.date > today { fail Rejected { reasons: [:future_date(file.date)] } }
  var reasons = file.duplicates() + @duplicate_listings(file)
  if @has_reached(file.date) {
    if reasons.is_empty() and @diff(file).is_empty() { return [] }
    fail Rejected { reasons: reasons + [:rewrites_history(file.date)] }
  }

  reasons.append(@row_conflicts(file))
  updates = @diff(file)
  if not delistings_are_meant { reasons += @reasons_against_delistings(file, updates) }
  if not reasons.is_empty() { fail Rejected { reasons } }

  changes = @advance(file, updates)
  proof delists_those_left_out(old self, self, file)
  changes
}

// Returns the reasons that a new day's rows can't have their ids or their tickers, row by row.
fn Directory.row_conflicts(self, file: ReferenceFile) -> List<Reason> {
  proved require not @has_reached(file.date)

  claim result.is_empty() == every row in file.rows { @accepts_row(row, file.date) }
  claim every reason: Reason {
    result.has(reason) == any row in file.rows { @is_reason_against_row(row, file.date, reason) }
  }

  var reasons = List<Reason>()
  for at, row in file.rows {
    // Both claims hold of the rows that are done.
    invariant reasons.is_empty() == every done in file.rows[..at] { @accepts_row(done, file.date) }
    invariant every reason: Reason {
      reasons.has(reason)
        == any done in file.rows[..at] { @is_reason_against_row(done, file.date, reason) }
    }

    reasons.append(@id_conflicts(row))
    reasons.append(@ticker_conflicts(row, file.date))
  }

  reasons
}

// The claims above are written in terms of these definitions, which are never compiled.

pub spec fn Directory.has_no_conflict_with(self, file: ReferenceFile) -> Bool {
  are_distinct(file.rows)
    and not @splits_a_listing(file)
    and if @has_reached(file.date) {
      @agrees_with(file)
    } else {
      every row in file.rows { @accepts_row(row, file.date) }
    }
}

// A file from the future isn't looked at any further, and nor are the cooling and the delistings
// for a date that has been reached.
pub spec fn Directory.is_reason_against_file(
  self,
  file: ReferenceFile,
  today: Date,
  delistings_are_meant: Bool,
  reason: Reason,
) -> Bool {
  if file.date > today { return reason == :future_date(file.date) }
  has_repeat(file.rows, reason)
    or (any row in file.rows { @is_second_row(file, row, reason) })
    or if @has_reached(file.date) {
      reason == :rewrites_history(file.date)
    } else {
      (any row in file.rows { @is_reason_against_row(row, file.date, reason) })
        or (not delistings_are_meant and @is_reason_against_delistings(file, reason))
    }
}

spec fn Directory.accepts_row(self, row: Row, date: Date) -> Bool {
  not @joins_listings(row) and @is_safe_to_give(row, date)
}

spec fn Directory.is_reason_against_row(self, row: Row, date: Date, reason: Reason) -> Bool {
  @is_reason_against_ids(row, reason) or @is_reason_against_ticker(row, date, reason)
}
