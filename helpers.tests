// The dates, rows and steps that the tests share.

import bytes
import time { Date }
import ./cooling { Calendar, Cooling }
import ./directory { Change, Directory, Event, Number, are_same }
import ./listing { SecurityId }
import ./reference { ReferenceFile, Row }
import ./rejection { Reason, Rejected }

// A day of March 2027, which begins on a Monday. A larger number runs on into the months after.
pub fn march(day: Int) -> Date {
  Date { year: 2027, month: 3, day: 1 }.plus_days(day - 1) else panic("that's near 2027")
}

pub const acme = Row("US1", "ACME", "XNYS", "Acme")
pub const bolt = Row("US2", "BOLT", "XNAS", "Bolt")

// Another company that wants Acme's ticker.
pub const mining = Row("US3", "ACME", "XNYS", "Acme Mining")

// The same row under a new id, which names the row's own as its previous one.
pub fn with_new_id(row: Row, take security_id: SecurityId) -> Row {
  Row { ..row, security_id, previous_id: row.security_id }
}

pub fn file_of(day: Int, rows: [Row]) -> ReferenceFile {
  ReferenceFile { date: march(day), rows: copy rows }
}

pub fn number(n: u64) -> Number { Number.from_number(n) }

pub fn cooling_of(business_days: Int, holidays: [Date]) -> Cooling {
  Cooling { business_days, calendar: Calendar { holidays: Set.of(holidays) } }
}

// Tickers cool for three days. Here and below, a file comes on its own date unless today is given.
pub fn directory_after(files: [ReferenceFile], holidays: [Date] = []) -> Directory {
  var directory = Directory(cooling_of(3, holidays))
  for file in files {
    _ = directory.apply(file, file.date) catch e { panic("{e}") }
  }

  directory
}

// It has Acme as number 0 and Bolt as number 1, as of Monday the 1st. The 8th is a holiday.
pub fn started() -> Directory {
  directory_after([file_of(1, [acme, bolt])], holidays: [march(8)])
}

pub fn changes_from(edit directory: Directory, day: Int, rows: [Row]) -> List<Change> {
  directory.apply(file_of(day, rows), today: march(day))
}

pub fn events_from(edit directory: Directory, day: Int, rows: [Row]) -> List<Event> {
  changes_from(edit directory, day, rows).map(change => change.event)
}

// Returns why a file is rejected, and checks that it changed nothing. An accepted file has no
// reasons, and stays applied.
pub fn reasons_against_file(
  edit directory: Directory,
  file: ReferenceFile,
  today: Date,
  is_meant: Bool = false,
) -> List<Reason> {
  before = copy directory
  _ = directory.apply(file, today, delistings_are_meant: is_meant) catch e {
    expect are_same(directory, before)
    return e.reasons
  }

  []
}

pub fn reasons_against(
  edit directory: Directory,
  day: Int,
  rows: [Row],
  is_meant: Bool = false,
) -> List<Reason> {
  reasons_against_file(edit directory, file_of(day, rows), march(day), is_meant)
}

pub fn rejection_text(edit directory: Directory, day: Int, rows: [Row]) -> Text {
  "{Rejected { reasons: reasons_against(edit directory, day, rows) }}"
}

pub fn restarted(directory: Directory) -> Directory {
  bytes.try_decode<Directory>(bytes.encode(directory)) else panic("it was just saved")
}

// Runs the rest of the test twice, with a restart here and without one.
pub fn maybe_restart(edit directory: Directory) {
  if each(false, true) { directory = restarted(directory) }
}
