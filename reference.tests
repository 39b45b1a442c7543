import ./helpers { acme, bolt, file_of, march }

// columns.tests uses this too.
fn reasons_for(bytes: [u8]) -> List<Reason> {
  _ = ReferenceFile.parse(bytes) catch e { return e.reasons }
  []
}

const top = "date,2027-03-01\nsecurity_id,ticker,venue,name\n"
const sample = top + "US1,ACME,XNYS,\"Acme, Inc.\"\nUS2,BRK B,XNAS,Société Brick\nend,2\n"

test "a file is read, and written back the same" {
  file = ReferenceFile.parse(sample)
  expect file.date == march(1)
  expect file.rows
    == [Row("US1", "ACME", "XNYS", "Acme, Inc."), Row("US2", "BRK B", "XNAS", "Société Brick")]
  expect file.to_csv() == sample
}

test "whatever is written reads back the same" (file: ReferenceFile) {
  expect ReferenceFile.parse(file.to_csv()) == file
}

test "a row may look like the first or the last line" {
  file = ReferenceFile {
    date: march(1),
    rows: [Row("end", "1", "X", "a\nend,1"), Row("date", "2", "X", "\"")],
  }

  expect ReferenceFile.parse(file.to_csv()) == file
}

test "column order, other columns, spaces, blank lines, CR LF and a byte-order mark don't matter" {
  text = "\u{feff}date, 2027-03-01\r\nname,lot,ticker, venue,security_id\r\n\r\nAcme ,100, ACME,XNYS,US1\r\nend,1"
  expect ReferenceFile.parse(text).rows == [Row("US1", "ACME", "XNYS", "Acme")]
}

fn with_previous_id(cell: Str) -> Text {
  "date,2027-03-02\nprevious_id,security_id,ticker,venue,name\n"
    + "{cell},US9,ACME,XNYS,Acme\n,US2,BOLT,XNAS,Bolt\nend,2\n"
}

test "a previous id is read and written, and an empty cell says nothing" {
  file = ReferenceFile.parse(with_previous_id("US1"))
  expect file.rows == [Row("US9", "ACME", "XNYS", "Acme", previous_id: "US1"), bolt]
  expect ReferenceFile.parse(file.to_csv()) == file
  expect ReferenceFile.parse(with_previous_id(each("", " ", "\"\""))).rows[0].previous_id is none
}

test "a file with no previous id is written with four columns" {
  expect file_of(1, [acme, bolt]).to_csv()
    == top + "US1,ACME,XNYS,Acme\nUS2,BOLT,XNAS,Bolt\nend,2\n"
}

test "a previous id has to be a valid security id" {
  expect reasons_for(with_previous_id(each("É1", "\u{a0}")))
    == [:malformed(3, :bad_cell("previous_id"))]
}

fn from_spreadsheet(first: Str = "date,2027-03-01,,", last: Str = "end,1,,") -> Text {
  "{first}\nsecurity_id,ticker,venue,name\nUS1,ACME,XNYS,Acme\n,,,\n{last}\n"
}

test "the empty cells that a spreadsheet adds don't matter" {
  expect ReferenceFile.parse(from_spreadsheet())
    == ReferenceFile { date: march(1), rows: [Row("US1", "ACME", "XNYS", "Acme")] }
}

test "any other extra cell on the first or the last line is malformed" {
  extra = each(",x,", ",,x", ",x", ",\u{a0},")
  expect reasons_for(from_spreadsheet(first: "date,2027-03-01{extra}")) == [:malformed(1, :no_date)]
  expect reasons_for(from_spreadsheet(last: "end,1{extra}")) == [:malformed(5, :no_end)]
}

table Padding | spaces: Str {
  nothing     | ""
  space       | " "
  tab         | "\t "
}

type Width = Int where 1 <= it <= 8

// How a venue or a spreadsheet might write a file. Each line is filled out to the width with empty
// cells, and is followed by a blank one.
data Layout { padding: Padding, quotes_all: Bool, first_column: u8, has_cr: Bool, width: Width }

fn Layout.line(self, cells: [Text]) -> Text {
  ending = if @has_cr { "\r\n" } else { "\n" }
  filled = cells + List<Text>.filled(max(@width - cells.size, 0), "")
  padded = filled.map(cell => {
    is_plain = not @quotes_all and cell.bytes.all(b => b is not '"' | ',' | '\r' | '\n')
    written = if is_plain { copy cell } else { "\"" + cell.replace("\"", "\"\"") + "\"" }
    "{@padding.spaces}{written}{@padding.spaces}"
  })

  padded.join(",") + ending + @blank_line() + ending
}

fn Layout.blank_line(self) -> Text { "{@padding.spaces},".repeat(@width - 1) + @padding.spaces }

fn Layout.row(self, cells: [Text]) -> Text {
  first = Int(@first_column) % cells.size
  @line(cells[first..] + cells[..first])
}

test "a file reads the same however it's laid out" (file: ReferenceFile, layout: Layout) {
  var text = layout.line([]).repeat(each(0, 1)) + layout.line(["date", "{file.date}"])
  text += layout.row(["security_id", "ticker", "venue", "name", "lot", "previous_id"])
  for row in file.rows {
    Details { ticker, venue, name } = row.details
    text += layout.row([row.security_id, ticker, venue, name, "", row.previous_id else ""])
  }

  expect ReferenceFile.parse(text + layout.line(["end", "{file.rows.size}"])) == file
}

test "a file that's cut short is rejected, wherever the cut is" {
  rows = List.filled_by(12, n => Row("US{n}", "T{n}", "XNYS", "Café, {n}"))
  text = ReferenceFile { date: march(1), rows }.to_csv()
  for size in 0..text.size - 1 { expect not reasons_for(text.bytes[..size]).is_empty() }
}

test "every malformed row is reported with its line" {
  rows =
    "US1,,XNYS,Acme\nUS2,OK,XNYS,Fine\nUS3,BOLT,XNYS\n ,A,X,N\nUS5,АCME,X,N\nUS6,B,,N\nUS7,C,X, \n"
  expect reasons_for(top + rows + "end,8\n") == [
    :malformed(3, :bad_cell("ticker")),
    :malformed(5, :wrong_cell_count),
    :malformed(6, :bad_cell("security_id")),
    :malformed(7, :bad_cell("ticker")),  // Its first letter is Cyrillic.
    :malformed(8, :bad_cell("venue")),
    :malformed(9, :bad_cell("name")),
    :malformed(10, :wrong_row_count(8, 7)),
  ]
}

test "a name that's only a no-break space, or any other kind of space, is blank" {
  name = each("\u{a0}", "\u{3000}", "\u{200b}", "\u{b}", "\u{a0} \u{a0}")
  expect reasons_for(top + "US1,ACME,XNYS,{name}\nend,1") == [:malformed(3, :bad_cell("name"))]
}

test reasons_for {
  ""                                      => [:malformed(1, :no_date)]
  "<html>Not found</html>"                => [:malformed(1, :no_date)]
  "date,2027-02-30\nsecurity_id,ticker,venue,name\nend,0" => [:malformed(1, :no_date)]
  "date,2027-03-01\nend,0"                => [:malformed(2, :needs_column("security_id"))]
  "date,2027-03-01\nsecurity_id,ticker,name\nend,0" => [:malformed(2, :needs_column("venue"))]
  "date,2027-03-01\nsecurity_id,ticker,venue,name,ticker\nend,0" => [:malformed(2, :needs_column("ticker"))]
  top + "US1,ACME,XNYS,Acme, Inc.\nend,1" => [:malformed(3, :wrong_cell_count)]
  top + "US1,ACME,XNYS,\"Acme\nend,1"     => [:malformed(3, :bad_csv(:unclosed_quote))]
  top + "end,0\nUS1,ACME,XNYS,Acme"       => [:malformed(4, :no_end)]
  top + "end,0\n \n"                      => []
  top + "US1, \"ACME\" ,XNYS,Acme\n  \nend,1" => []
  top + " \nUS1,AC\"ME,XNYS,Acme\nend,1"  => [:malformed(4, :bad_csv(:bare_quote))]
  top + ",,,\nend,1"                      => [:malformed(4, :wrong_row_count(1, 0))]
  top + ",,,Acme\nend,1"                  => [:malformed(3, :bad_cell("security_id"))]
  top + "US1,ACME,XNYS,Acme,\nend,1"      => [:malformed(3, :wrong_cell_count)]
  top + "end,,0"                          => [:malformed(3, :no_end)]
  top + "end,0"                           => []
  [0xff]                                  => [:not_utf8]
}

test "a rejection says what's wrong in words" {
  expect "{Rejected { reasons: reasons_for(top + "US1,ACME\nend,2") }}"
    == "line 3: the row doesn't have one cell for each column; line 4: the row count is 2, but the file has 1"
}
