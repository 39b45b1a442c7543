// Reads a file's headings, and then each row by them.

part of reference

// What a file's headings say, and what's wrong with them. There are no columns if one is missing or
// repeated. With only a mistyped heading, the rows can still be read for their own flaws.
data Header { columns: Columns?, flaws: List<Flaw> }

// Where each column is, and how many there are in all.
data Columns {
  security_id: Size,
  ticker: Size,
  venue: Size,
  name: Size,
  previous_id: Size?,
  count: Size,
}
  where security_id < count
    and ticker < count
    and venue < count
    and name < count
    and if previous_id is some(at) { at < count } else { true }

fn read_header(headings: [Text]) -> Header {
  claim result.columns is not none or not result.flaws.is_empty()

  var flaws = List<Flaw>()
  columns: Columns? = find_columns(headings) catch flaw {
    flaws.push(flaw)
    none
  }

  for heading in headings {
    if is_mistyped(heading) { flaws.push(:mistyped_heading(heading)) }
  }

  Header { columns, flaws }
}

fn find_columns(headings: [Text]) -> Columns fails Flaw {
  Columns {
    security_id: find_column(headings, "security_id"),
    ticker: find_column(headings, "ticker"),
    venue: find_column(headings, "venue"),
    name: find_column(headings, "name"),
    previous_id: find_optional_column(headings, "previous_id"),
    count: headings.size,
  }
}

fn find_column(headings: [Text], name: Str) -> Size fails Flaw {
  if headings.find(name) is some(at) and not headings[at + 1..].has(name) { return at }
  fail :needs_column(name)
}

fn find_optional_column(headings: [Text], name: Str) -> Size? fails Flaw {
  if headings.has(name) { find_column(headings, name) } else { none }
}

// If such a column were ignored, a company whose id changes would get a second number for good.
fn is_mistyped(heading: Str) -> Bool {
  heading != "previous_id" and letters_of(heading) == "previousid"
}

// Returns a heading in lower case, without its hyphens, its underscores or any kind of space.
fn letters_of(heading: Str) -> Text {
  var letters = ""
  for c in heading.chars {
    if c is not '-' | '_' and not "{c}".is_blank() { letters.push_char(c.lower_ascii()) }
  }

  letters
}

fn Columns.row_of(self, cells: [Text]) -> Row fails Flaw {
  if cells.size != @count { fail :wrong_cell_count }
  security_id = SecurityId.of(cells[@security_id]) else fail :bad_cell("security_id")
  ticker = Ticker.of(cells[@ticker]) else fail :bad_cell("ticker")
  venue = Venue.of(cells[@venue]) else fail :bad_cell("venue")
  name = Name.of(cells[@name]) else fail :bad_cell("name")
  if @previous_id is some(at) and not cells[at].is_empty() {
    previous_id = SecurityId.of(cells[at]) else fail :bad_cell("previous_id")
    return Row(security_id, ticker, venue, name, previous_id)
  }

  Row(security_id, ticker, venue, name)
}
