// Compares the package with a second model, since only a larger directory can have a mass
// delisting. This one keeps just which companies are live.

import ../helpers { file_of, march, with_new_id }
import ../symbols { Cooling, Directory, Reason, Row }

type CompanyCount = Int where 0 <= it <= 160
type BatchSize = Int where 0 <= it <= 20

// A file loses some live companies, gives some of the rest new ids, and adds others, of which those
// that were delisted come first.
data Export {
  lost: BatchSize,
  reissued: BatchSize,
  added: BatchSize,
  repeats_a_row: Bool,
  is_meant: Bool,
}

type Exports = List<Export> where it.size <= 6

fn company_row(company: Int) -> Row { Row("S{company}", "T{company}", "XNYS", "Company") }

test "the directory agrees with the model on which files delist too many" (
  companies: CompanyCount,
  exports: Exports,
) {
  var directory = Directory(Cooling { business_days: 3 }), live = List.filled_by(companies, n => n)
  _ = directory.apply(file_of(1, live.map(company_row)), march(1))
  for at, sent in exports {
    day = at + 2
    kept = live.last_items(max(live.size - sent.lost, 0))
    others = List.filled_by(live.size + sent.added, n => n).filter(n => not live.has(n))
    listed = kept + others.first_items(sent.added)
    var rows = listed.map(company_row), expected = List<Reason>()
    for position in 0..min(sent.reissued, kept.size) {
      rows[position] = with_new_id(rows[position], "N{day}-{position}")
    }

    if sent.repeats_a_row and rows.last() is some(last) {
      expected.push(:duplicate_security(last.security_id))
      rows.push(copy last)
    }

    gone = live.count(company => not listed.has(company))
    if gone > 10 and F64(gone) > F64(live.size) / 10.0 and not sent.is_meant {
      expected.push(:mass_delisting(gone, live.size))
    }

    changes = directory.apply(file_of(day, rows), march(day), sent.is_meant) catch e {
      expect e.reasons == expected
      continue
    }

    expect expected.is_empty() and changes.count(change => change.event is :delisted(_)) == gone
    expect directory.apply(file_of(day, rows), march(day)).is_empty()
    live = listed
  }
}
