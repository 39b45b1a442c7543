// The venue's daily reference file, which lists every security that's live on its date.
//
//     date,2027-03-01
//     security_id,ticker,venue,name
//     US0001,ACME,XNYS,"Acme, Inc."
//     end,1
//
// Without the last line, a download that broke off would read as a mass delisting.

import csv
import time { Date }
import ./listing { Details, Name, SecurityId, Ticker, Venue }
import ./rejection { Flaw, Reason, Rejected }

pub data ReferenceFile { date: Date, rows: List<Row> }

// A previous id says that this is the same company as the one that had that id.
pub data Row { security_id: SecurityId, details: Details, previous_id: SecurityId? = none }
  where not details.name.is_blank()

pub fn Row.new(
  take security_id: SecurityId,
  take ticker: Ticker,
  take venue: Venue,
  take name: Name,
  take previous_id: SecurityId? = none,
) -> Row {
  Row { security_id, details: Details { ticker, venue, name }, previous_id }
}

// Reads a file, and reports every row that's malformed. Its columns may be in any order, and
// `previous_id` may be left out, but not mistyped. Other columns are ignored, and so are spaces
// around a cell.
pub fn ReferenceFile.parse(bytes: [u8]) -> ReferenceFile fails Rejected {
  // Whatever the bytes are, they're read, or rejected with a reason.
  claim never panics

  text = bytes.utf8() else fail Rejected { reasons: [:not_utf8] }

  // Spaces around quotes aren't strict CSV. Only a file that has some pays for a second pass.
  lines = read_lines(text) catch _ {
    read_lines(csv.repair(text, ',', csv.Leniency { trim_around_quotes: true }))
  }

  first = lines.first() else fail malformed(1, :no_date)
  date = date_of(first) else fail malformed(first.number, :no_date)
  last = lines[lines.size - 1]
  declared = row_count_of(last) else fail malformed(last.number, :no_end)
  if lines.size < 3 { fail malformed(last.number, :needs_column("security_id")) }

  var reasons = mistyped_headings(lines[1])
  columns = find_columns(lines[1]) catch e { fail Rejected { reasons: e.reasons + reasons } }
  body = lines[2..lines.size - 1]
  var rows = List<Row>()
  for line in body {
    row = columns.row_of(line) catch flaw {
      reasons.push(:malformed(line.number, flaw))
      continue
    }

    rows.push(row)
  }

  if declared != body.size {
    reasons.push(:malformed(last.number, :wrong_row_count(declared, body.size)))
  }

  if not reasons.is_empty() { fail Rejected { reasons } }
  ReferenceFile { date, rows }
}

// Writes the file in the form that `parse` reads. It only has a `previous_id` column if it needs
// one.
pub fn ReferenceFile.to_csv(self) -> Text {
  var out = csv.Writer.for_programs(',', line_ending: :lf)
  out.write_row(["date", "{@date}"])
  width = if @rows.any(row => row.previous_id is not none) { 5 } else { 4 }
  header: [Text; 5] = ["security_id", "ticker", "venue", "name", "previous_id"]
  out.write_row(header[..width])
  for row in @rows {
    Details { ticker, venue, name } = row.details
    cells: [Text; 5] = [row.security_id, ticker, venue, name, row.previous_id else ""]
    out.write_row(cells[..width])
  }

  out.write_row(["end", "{@rows.size}"])
  out.take_text()
}

// Returns a reason for each row that repeats an earlier one's security or ticker.
pub fn ReferenceFile.duplicates(self) -> List<Reason> {
  claim result.is_empty() == are_distinct(@rows)
  claim every reason: Reason { result.has(reason) == has_repeat(@rows, reason) }

  var reasons = List<Reason>(), seen = Set<SecurityId>(), claimants = Map<Ticker, SecurityId>()
  for at, row in @rows {
    invariant reasons.is_empty() == are_distinct(@rows[..at])
    invariant every reason: Reason {
      reasons.has(reason) == any i in 0..at { is_repeat(@rows, i, reason) }
    }

    invariant every ticker, first in claimants {
      @rows[..at].first_where(earlier => earlier.details.ticker == ticker)?.security_id == first
    }

    invariant every id: SecurityId {
      seen.has(id) == any i in 0..at { @rows[i].security_id == id }
    }

    invariant every ticker: Ticker {
      claimants.has(ticker) == any i in 0..at { @rows[i].details.ticker == ticker }
    }

    if seen.has(row.security_id) {
      reasons.push(:duplicate_security(row.security_id))
    } else if claimants.get(row.details.ticker) is some(first) {
      reasons.push(:duplicate_ticker(row.details.ticker, first, row.security_id))
    }

    seen.add(row.security_id)
    _ = claimants.get_or_insert(row.details.ticker, row.security_id)
  }

  reasons
}

pub spec fn are_distinct(rows: [Row]) -> Bool {
  every i in 0..rows.size, j in 0..i {
    rows[i].security_id != rows[j].security_id and rows[i].details.ticker != rows[j].details.ticker
  }
}

pub spec fn has_repeat(rows: [Row], reason: Reason) -> Bool {
  any at in 0..rows.size { is_repeat(rows, at, reason) }
}

// Whether a reason says truly what the row at this position repeats. A row that repeats both a
// security and a ticker is reported for the security.
spec fn is_repeat(rows: [Row], at: Int, reason: Reason) -> Bool {
  row = rows.get(at) else return false
  is_new = every i in 0..at { rows[i].security_id != row.security_id }
  match reason {
    :duplicate_security(id) => id == row.security_id and not is_new
    :duplicate_ticker(ticker, first, second) => is_new
      and ticker == row.details.ticker
      and second == row.security_id
      and rows[..at].first_where(earlier => earlier.details.ticker == ticker)?.security_id == first
    else => false
  }
}

data Line { number: Int, cells: List<Text> }

// Where each column is, and how many there are in all.
data Columns {
  security_id: Size,
  ticker: Size,
  venue: Size,
  name: Size,
  previous_id: Size?,
  count: Size,
}
  where security_id < count
    and ticker < count
    and venue < count
    and name < count
    and if previous_id is some(at) { at < count } else { true }

fn read_lines(text: Str) -> List<Line> fails Rejected {
  var reader = csv.reader(text, ','), lines = List<Line>()
  while reader.next() catch e { fail malformed(e.line, :bad_csv(e.kind)) } {
    // The reader only skips a line that's quite empty, and not one that has spaces.
    if reader.row is [only] and only.is_blank() { continue }
    cells = reader.row.map(cell => copy cell.trim())
    if not are_empty(cells) { lines.push(Line { number: reader.line, cells }) }
  }

  lines
}

// A spreadsheet fills each line out with empty cells, to the width of the longest.
fn are_empty(cells: [Text]) -> Bool { cells.all(cell => cell.is_empty()) }

fn date_of(line: Line) -> Date? {
  ["date", date, ..] = line.cells else return none
  if are_empty(line.cells[2..]) { Date.parse(date) } else { none }
}

fn row_count_of(line: Line) -> Int? {
  ["end", count, ..] = line.cells else return none
  if are_empty(line.cells[2..]) { count.to_int() } else { none }
}

fn find_columns(header: Line) -> Columns fails Rejected {
  Columns {
    security_id: find_column(header, "security_id"),
    ticker: find_column(header, "ticker"),
    venue: find_column(header, "venue"),
    name: find_column(header, "name"),
    previous_id: find_optional_column(header, "previous_id"),
    count: header.cells.size,
  }
}

fn find_column(header: Line, name: Str) -> Size fails Rejected {
  if header.cells.find(name) is some(at) and not header.cells[at + 1..].has(name) { return at }
  fail malformed(header.number, :needs_column(name))
}

fn find_optional_column(header: Line, name: Str) -> Size? fails Rejected {
  if header.cells.has(name) { find_column(header, name) } else { none }
}

// If such a column were ignored, a company whose id changes would get a second number for good.
fn mistyped_headings(header: Line) -> List<Reason> {
  header.cells
    .filter(heading => heading != "previous_id" and letters_of(heading) == "previousid")
    .map(heading => Reason.malformed(header.number, :mistyped_heading(heading)))
}

// Returns a heading in lower case, without its hyphens, its underscores or any kind of space.
fn letters_of(heading: Str) -> Text {
  var letters = ""
  for c in heading.chars {
    if c is not '-' | '_' and not "{c}".is_blank() { letters.push_char(c.lower_ascii()) }
  }

  letters
}

fn Columns.row_of(self, line: Line) -> Row fails Flaw {
  cells = line.cells
  if cells.size != @count { fail :wrong_cell_count }
  security_id = SecurityId.of(cells[@security_id]) else fail :bad_cell("security_id")
  ticker = Ticker.of(cells[@ticker]) else fail :bad_cell("ticker")
  venue = Venue.of(cells[@venue]) else fail :bad_cell("venue")
  name = Name.of(cells[@name]) else fail :bad_cell("name")
  if @previous_id is some(at) and not cells[at].is_empty() {
    previous_id = SecurityId.of(cells[at]) else fail :bad_cell("previous_id")
    return Row(security_id, ticker, venue, name, previous_id)
  }

  Row(security_id, ticker, venue, name)
}

fn malformed(line: Int, take flaw: Flaw) -> Rejected {
  Rejected { reasons: [:malformed(line, flaw)] }
}
