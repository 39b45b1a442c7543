// Finds the rows of a file that repeat a security or a ticker.

part of reference

// Returns a reason for each row that repeats an earlier one's security or ticker.
pub fn ReferenceFile.duplicates(self) -> List<Reason> {
  claim result.is_empty() == are_distinct(@rows)
  claim every reason: Reason { result.has(reason) == has_repeat(@rows, reason) }

  var reasons = List<Reason>(), seen = Set<SecurityId>(), claimants = Map<Ticker, SecurityId>()
  for at, row in @rows {
    invariant reasons.is_empty() == are_distinct(@rows[..at])
    invariant every reason: Reason {
      reasons.has(reason) == any i in 0..at { is_repeat(@rows, i, reason) }
    }

    invariant every ticker, first in claimants {
      @rows[..at].first_where(earlier => earlier.details.ticker == ticker)?.security_id == first
    }

    invariant every id: SecurityId {
      seen.has(id) == any i in 0..at { @rows[i].security_id == id }
    }

    invariant every ticker: Ticker {
      claimants.has(ticker) == any i in 0..at { @rows[i].details.ticker == ticker }
    }

    if seen.has(row.security_id) {
      reasons.push(:duplicate_security(row.security_id))
    } else if claimants.get(row.details.ticker) is some(first) {
      reasons.push(:duplicate_ticker(row.details.ticker, first, row.security_id))
    }

    seen.add(row.security_id)
    _ = claimants.get_or_insert(row.details.ticker, row.security_id)
  }

  reasons
}

pub spec fn are_distinct(rows: [Row]) -> Bool {
  every i in 0..rows.size, j in 0..i {
    rows[i].security_id != rows[j].security_id and rows[i].details.ticker != rows[j].details.ticker
  }
}

pub spec fn has_repeat(rows: [Row], reason: Reason) -> Bool {
  any at in 0..rows.size { is_repeat(rows, at, reason) }
}

// Whether a reason says truly what the row at this position repeats. A row that repeats both a
// security and a ticker is reported for the security.
spec fn is_repeat(rows: [Row], at: Int, reason: Reason) -> Bool {
  row = rows.get(at) else return false
  is_new = every i in 0..at { rows[i].security_id != row.security_id }
  match reason {
    :duplicate_security(id) => id == row.security_id and not is_new
    :duplicate_ticker(ticker, first, second) => is_new
      and ticker == row.details.ticker
      and second == row.security_id
      and rows[..at].first_where(earlier => earlier.details.ticker == ticker)?.security_id == first
    else => false
  }
}
