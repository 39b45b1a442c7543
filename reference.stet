// The venue's daily reference file, which lists every security that's live on its date.
//
//     date,2027-03-01
//     security_id,ticker,venue,name
//     US0001,ACME,XNYS,"Acme, Inc."
//     end,1
//
// Without the last line, a download that broke off would read as a mass delisting.

part columns, duplicates

import csv
import time { Date }
import ./listing { Details, Name, SecurityId, Ticker, Venue }
import ./rejection { Flaw, Reason, Rejected }

pub data ReferenceFile { date: Date, rows: List<Row> }

// A previous id says that this is the same company as the one that had that id.
pub data Row { security_id: SecurityId, details: Details, previous_id: SecurityId? = none }
  where not details.name.is_blank()

pub fn Row.new(
  take security_id: SecurityId,
  take ticker: Ticker,
  take venue: Venue,
  take name: Name,
  take previous_id: SecurityId? = none,
) -> Row {
  Row { security_id, details: Details { ticker, venue, name }, previous_id }
}

// Writes the file in the form that `parse` reads. It only has a `previous_id` column if it needs
// one.
pub fn ReferenceFile.to_csv(self) -> Text {
  var out = csv.Writer.for_programs(',', line_ending: :lf)
  out.write_row(["date", "{@date}"])
  width = if @rows.any(row => row.previous_id is not none) { 5 } else { 4 }
  header: [Text; 5] = ["security_id", "ticker", "venue", "name", "previous_id"]
  out.write_row(header[..width])
  for row in @rows {
    Details { ticker, venue, name } = row.details
    cells: [Text; 5] = [row.security_id, ticker, venue, name, row.previous_id else ""]
    out.write_row(cells[..width])
  }

  out.write_row(["end", "{@rows.size}"])
  out.take_text()
}

// Reads a file, and reports every row that's malformed. Its columns may be in any order, and
// `previous_id` may be left out, but not mistyped. Other columns are ignored, and so are spaces
// around a cell.
pub fn ReferenceFile.parse(bytes: [u8]) -> ReferenceFile fails Rejected {
  // Whatever the bytes are, they're read, or rejected with a reason.
  claim never panics

  text = bytes.utf8() else fail Rejected { reasons: [:not_utf8] }

  // Spaces around quotes aren't strict CSV. Only a file that has some pays for a second pass.
  lines = read_lines(text) catch _ {
    read_lines(csv.repair(text, ',', csv.Leniency { trim_around_quotes: true }))
  }

  first = lines.first() else fail malformed(1, :no_date)
  date = date_of(first) else fail malformed(first.number, :no_date)
  last = lines[lines.size - 1]
  declared = row_count_of(last) else fail malformed(last.number, :no_end)
  [_, headings, _, ..] = lines else fail malformed(last.number, :needs_column("security_id"))

  header = read_header(headings.cells)
  var reasons = header.flaws.map(flaw => Reason.malformed(headings.number, flaw))
  columns = header.columns else fail Rejected { reasons }

  body = lines[2..lines.size - 1]
  var rows = List<Row>()
  for line in body {
    row = columns.row_of(line.cells) catch flaw {
      reasons.push(:malformed(line.number, flaw))
      continue
    }

    rows.push(row)
  }

  if declared != body.size {
    reasons.push(:malformed(last.number, :wrong_row_count(declared, body.size)))
  }

  if not reasons.is_empty() { fail Rejected { reasons } }
  ReferenceFile { date, rows }
}

data Line { number: Int, cells: List<Text> }

fn read_lines(text: Str) -> List<Line> fails Rejected {
  var reader = csv.reader(text, ','), lines = List<Line>()
  while reader.next() catch e { fail malformed(e.line, :bad_csv(e.kind)) } {
    // The reader only skips a line that's quite empty, and not one that has spaces.
    if reader.row is [only] and only.is_blank() { continue }
    cells = reader.row.map(cell => copy cell.trim())
    if not are_empty(cells) { lines.push(Line { number: reader.line, cells }) }
  }

  lines
}

// A spreadsheet fills each line out with empty cells, to the width of the longest.
fn are_empty(cells: [Text]) -> Bool { cells.all(cell => cell.is_empty()) }

fn date_of(line: Line) -> Date? {
  ["date", date, ..] = line.cells else return none
  if are_empty(line.cells[2..]) { Date.parse(date) } else { none }
}

fn row_count_of(line: Line) -> Int? {
  ["end", count, ..] = line.cells else return none
  if are_empty(line.cells[2..]) { count.to_int() } else { none }
}

fn malformed(line: Int, take flaw: Flaw) -> Rejected {
  Rejected { reasons: [:malformed(line, flaw)] }
}
