import time { Date }
import ./listing { SecurityId }
import ./reference { ReferenceFile, Row }

// A day of March 2027, which begins on a Monday. A larger number runs on into the months after.
pub fn march(day: Int) -> Date {
  Date { year: 2027, month: 3, day: 1 }.plus_days(day - 1) else panic("that's near 2027")
}

pub const acme = Row("US1", "ACME", "XNYS", "Acme")
pub const bolt = Row("US2", "BOLT", "XNAS", "Bolt")

// The same row under a new id, which names the row's own as its previous one.
pub fn with_new_id(row: Row, take security_id: SecurityId) -> Row {
  Row { ..row, security_id, previous_id: row.security_id }
}

pub fn file_of(day: Int, rows: [Row]) -> ReferenceFile {
  ReferenceFile { date: march(day), rows: copy rows }
}
