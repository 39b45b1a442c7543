import ./helpers { acme, bolt, directory_after, file_of, march }

const top = "date,2027-03-01\nsecurity_id,ticker,venue,name\n"
const sample = top + "US1,ACME,XNYS,\"Acme, Inc.\"\nUS2,BRK B,XNAS,Société Brick\nend,2\n"

fn reasons_for(bytes: [u8]) -> List<Reason> {
  _ = ReferenceFile.parse(bytes) catch e { return e.reasons }
  []
}

test "a file is read, and written back the same" {
  file = ReferenceFile.parse(sample)
  expect file.date == march(1)
  expect file.rows
    == [Row("US1", "ACME", "XNYS", "Acme, Inc."), Row("US2", "BRK B", "XNAS", "Société Brick")]
  expect file.to_csv() == sample
}

test "whatever is written reads back the same" (file: ReferenceFile) {
  expect ReferenceFile.parse(file.to_csv()) == file
}

test "a row may look like the first or the last line" {
  file = ReferenceFile {
    date: march(1),
    rows: [Row("end", "1", "X", "a\nend,1"), Row("date", "2", "X", "\"")],
  }

  expect ReferenceFile.parse(file.to_csv()) == file
}

test "column order, other columns, spaces, blank lines, CR LF and a byte-order mark don't matter" {
  text = "\u{feff}date, 2027-03-01\r\nname,lot,ticker, venue,security_id\r\n\r\nAcme ,100, ACME,XNYS,US1\r\nend,1"
  expect ReferenceFile.parse(text).rows == [Row("US1", "ACME", "XNYS", "Acme")]
}

fn with_previous_id(cell: Str) -> Text {
  "date,2027-03-02\nprevious_id,security_id,ticker,venue,name\n"
    + "{cell},US9,ACME,XNYS,Acme\n,US2,BOLT,XNAS,Bolt\nend,2\n"
}

test "a previous id is read and written, and an empty cell says nothing" {
  file = ReferenceFile.parse(with_previous_id("US1"))
  expect file.rows == [Row("US9", "ACME", "XNYS", "Acme", previous_id: "US1"), bolt]
  expect ReferenceFile.parse(file.to_csv()) == file
  expect ReferenceFile.parse(with_previous_id(each("", " ", "\"\""))).rows[0].previous_id is none
}

test "a file with no previous id is written with four columns" {
  expect file_of(1, [acme, bolt]).to_csv()
    == top + "US1,ACME,XNYS,Acme\nUS2,BOLT,XNAS,Bolt\nend,2\n"
}

test "a previous id has to be a valid security id" {
  expect reasons_for(with_previous_id(each("É1", "\u{a0}")))
    == [:malformed(3, :bad_cell("previous_id"))]
}

test "a second column of previous ids is malformed" {
  text = "date,2027-03-02\nprevious_id,security_id,ticker,venue,name,previous_id\n"
    + "US1,US9,ACME,XNYS,Acme,US1\n,US2,BOLT,XNAS,Bolt,\nend,2\n"
  expect reasons_for(text) == [:malformed(2, :needs_column("previous_id"))]
}

// US9 was US1, if the fifth column is read as its previous id.
fn with_heading(heading: Str) -> Text {
  "date,2027-03-02\nsecurity_id,ticker,venue,name,{heading}\nUS9,ZEN,XNYS,Zenith,US1\nend,1\n"
}

test "a mistyped heading for the previous ids is malformed, and is named as it's written" {
  heading = each("Previous_ID", "previous id", "previous-id", "PreviousId")
  expect reasons_for(with_heading(heading)) == [:malformed(2, :mistyped_heading(heading))]

  with_both = "date,2027-03-02\nsecurity_id,ticker,venue,name,previous_id,{heading}\n"
    + "US9,ZEN,XNYS,Zenith,US1,US1\nend,1\n"
  expect reasons_for(with_both) == [:malformed(2, :mistyped_heading(heading))]
}

test "each mistyped heading is named, along with the file's other flaws" {
  expect reasons_for("date,2027-03-02\nPrevious_ID,Security_ID,ticker,venue,name\nend,0") == [
    :malformed(2, :needs_column("security_id")),
    :malformed(2, :mistyped_heading("Previous_ID")),
  ]

  expect reasons_for(with_heading("_previous_id,PREVIOUS_ID")) == [
    :malformed(2, :mistyped_heading("_previous_id")),
    :malformed(2, :mistyped_heading("PREVIOUS_ID")),
    :malformed(3, :wrong_cell_count),
  ]
}

fn number_under(heading: Str) -> u64? {
  var directory = directory_after([file_of(1, [acme])])
  _ = directory.apply(ReferenceFile.parse(with_heading(heading)), march(2))
  directory.number_of("US9").map(number => number.number())
}

test number_under {
  "previous_id"   => 0
  " previous_id " => 0
  "previous_isin" => 1
}

table Joint  | written: Str {
  tight      | ""
  space      | " "
  hyphen     | "-"
  underscore | "_"
  several    | " _- "
  tab        | "\t"
  no_break   | "\u{a0}"
  zero_width | "\u{200b}"
}

data Letter { before: Joint, is_capital: Bool }

// One way to write some letters, with the same case and joints whatever they are.
data Style { letters: [Letter; 12], after: Joint }

fn Style.heading(self, letters: Str) -> Text {
  var heading = ""
  for at, style in @letters.first_items(letters.size) {
    letter = letters[at..at + 1]
    heading += style.before.written
    heading += if style.is_capital { letter.upper_ascii() } else { copy letter }
  }

  heading + @after.written
}

test "however their heading is written, previous ids are never dropped unnoticed" (style: Style) {
  heading: Text = if each(false, true) { style.heading("previousid") } else { "previous_id" }
  file = ReferenceFile.parse(with_heading(heading)) catch e {
    expect e.reasons is [:malformed(2, flaw)] and "{flaw}".contains(heading.trim())
    return
  }

  expect file.rows[0].previous_id == "US1"
}

test "a heading that differs in anything else is ignored" (style: Style) {
  letters = each("previousisin", "previousids", "previous", "previd", "previous.id", "idprevious")
  expect ReferenceFile.parse(with_heading(style.heading(letters))).rows[0].previous_id is none
}

fn from_spreadsheet(first: Str = "date,2027-03-01,,", last: Str = "end,1,,") -> Text {
  "{first}\nsecurity_id,ticker,venue,name\nUS1,ACME,XNYS,Acme\n,,,\n{last}\n"
}

test "the empty cells that a spreadsheet adds don't matter" {
  expect ReferenceFile.parse(from_spreadsheet())
    == ReferenceFile { date: march(1), rows: [Row("US1", "ACME", "XNYS", "Acme")] }
}

test "any other extra cell on the first or the last line is malformed" {
  extra = each(",x,", ",,x", ",x", ",\u{a0},")
  expect reasons_for(from_spreadsheet(first: "date,2027-03-01{extra}")) == [:malformed(1, :no_date)]
  expect reasons_for(from_spreadsheet(last: "end,1{extra}")) == [:malformed(5, :no_end)]
}

table Padding | spaces: Str {
  nothing     | ""
  space       | " "
  tab         | "\t "
}

type Width = Int where 1 <= it <= 8

// How a venue or a spreadsheet might write a file. Each line is filled out to the width with empty
// cells, and is followed by a blank one.
data Layout { padding: Padding, quotes_all: Bool, first_column: u8, has_cr: Bool, width: Width }

fn Layout.line(self, cells: [Text]) -> Text {
  ending = if @has_cr { "\r\n" } else { "\n" }
  filled = cells + List<Text>.filled(max(@width - cells.size, 0), "")
  padded = filled.map(cell => {
    is_plain = not @quotes_all and cell.bytes.all(b => b is not '"' | ',' | '\r' | '\n')
    written = if is_plain { copy cell } else { "\"" + cell.replace("\"", "\"\"") + "\"" }
    "{@padding.spaces}{written}{@padding.spaces}"
  })

  padded.join(",") + ending + @blank_line() + ending
}

fn Layout.blank_line(self) -> Text { "{@padding.spaces},".repeat(@width - 1) + @padding.spaces }

fn Layout.row(self, cells: [Text]) -> Text {
  first = Int(@first_column) % cells.size
  @line(cells[first..] + cells[..first])
}

test "a file reads the same however it's laid out" (file: ReferenceFile, layout: Layout) {
  var text = layout.line([]).repeat(each(0, 1)) + layout.line(["date", "{file.date}"])
  text += layout.row(["security_id", "ticker", "venue", "name", "lot", "previous_id"])
  for row in file.rows {
    Details { ticker, venue, name } = row.details
    text += layout.row([row.security_id, ticker, venue, name, "", row.previous_id else ""])
  }

  expect ReferenceFile.parse(text + layout.line(["end", "{file.rows.size}"])) == file
}

test "a file that's cut short is rejected, wherever the cut is" {
  rows = List.filled_by(12, n => Row("US{n}", "T{n}", "XNYS", "Café, {n}"))
  text = ReferenceFile { date: march(1), rows }.to_csv()
  for size in 0..text.size - 1 { expect not reasons_for(text.bytes[..size]).is_empty() }
}

test "every malformed row is reported with its line" {
  rows =
    "US1,,XNYS,Acme\nUS2,OK,XNYS,Fine\nUS3,BOLT,XNYS\n ,A,X,N\nUS5,АCME,X,N\nUS6,B,,N\nUS7,C,X, \n"
  expect reasons_for(top + rows + "end,8\n") == [
    :malformed(3, :bad_cell("ticker")),
    :malformed(5, :wrong_cell_count),
    :malformed(6, :bad_cell("security_id")),
    :malformed(7, :bad_cell("ticker")),  // Its first letter is Cyrillic.
    :malformed(8, :bad_cell("venue")),
    :malformed(9, :bad_cell("name")),
    :malformed(10, :wrong_row_count(8, 7)),
  ]
}

test "a name that's only a no-break space, or any other kind of space, is blank" {
  name = each("\u{a0}", "\u{3000}", "\u{200b}", "\u{b}", "\u{a0} \u{a0}")
  expect reasons_for(top + "US1,ACME,XNYS,{name}\nend,1") == [:malformed(3, :bad_cell("name"))]
}

test reasons_for {
  ""                                      => [:malformed(1, :no_date)]
  "<html>Not found</html>"                => [:malformed(1, :no_date)]
  "date,2027-02-30\nsecurity_id,ticker,venue,name\nend,0" => [:malformed(1, :no_date)]
  "date,2027-03-01\nend,0"                => [:malformed(2, :needs_column("security_id"))]
  "date,2027-03-01\nsecurity_id,ticker,name\nend,0" => [:malformed(2, :needs_column("venue"))]
  "date,2027-03-01\nsecurity_id,ticker,venue,name,ticker\nend,0" => [:malformed(2, :needs_column("ticker"))]
  top + "US1,ACME,XNYS,Acme, Inc.\nend,1" => [:malformed(3, :wrong_cell_count)]
  top + "US1,ACME,XNYS,\"Acme\nend,1"     => [:malformed(3, :bad_csv(:unclosed_quote))]
  top + "end,0\nUS1,ACME,XNYS,Acme"       => [:malformed(4, :no_end)]
  top + "end,0\n \n"                      => []
  top + "US1, \"ACME\" ,XNYS,Acme\n  \nend,1" => []
  top + " \nUS1,AC\"ME,XNYS,Acme\nend,1"  => [:malformed(4, :bad_csv(:bare_quote))]
  top + ",,,\nend,1"                      => [:malformed(4, :wrong_row_count(1, 0))]
  top + ",,,Acme\nend,1"                  => [:malformed(3, :bad_cell("security_id"))]
  top + "US1,ACME,XNYS,Acme,\nend,1"      => [:malformed(3, :wrong_cell_count)]
  top + "end,,0"                          => [:malformed(3, :no_end)]
  top + "end,0"                           => []
  [0xff]                                  => [:not_utf8]
}

test "a rejection says what's wrong in words" {
  expect "{Rejected { reasons: reasons_for(top + "US1,ACME\nend,2") }}"
    == "line 3: the row doesn't have one cell for each column; line 4: the row count is 2, but the file has 1"
}

test "each row that repeats a security or a ticker is reported" {
  rows = [
    Row("US1", "ACME", "XNYS", "Acme"),
    Row("US2", "ACME", "XNAS", "Acme Mining"),
    Row("US3", "BOLT", "XNYS", "Bolt"),
    Row("US3", "BLT", "XNYS", "Bolt"),
    Row("US4", "ACME", "XNYS", "Acme Foods"),
  ]

  expect ReferenceFile { date: march(1), rows }.duplicates() == [
    :duplicate_ticker("ACME", "US1", "US2"),
    :duplicate_security("US3"),
    :duplicate_ticker("ACME", "US1", "US4"),
  ]

  expect ReferenceFile { date: march(1), rows: [rows[0], rows[2]] }.duplicates().is_empty()
}
