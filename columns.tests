import ./helpers { acme, directory_after, file_of, march }

test "a second column of previous ids is malformed" {
  text = "date,2027-03-02\nprevious_id,security_id,ticker,venue,name,previous_id\n"
    + "US1,US9,ACME,XNYS,Acme,US1\n,US2,BOLT,XNAS,Bolt,\nend,2\n"
  expect reasons_for(text) == [:malformed(2, :needs_column("previous_id"))]
}

// US9 was US1, if the fifth column is read as its previous id.
fn with_heading(heading: Str) -> Text {
  "date,2027-03-02\nsecurity_id,ticker,venue,name,{heading}\nUS9,ZEN,XNYS,Zenith,US1\nend,1\n"
}

test "a mistyped heading for the previous ids is malformed, and is named as it's written" {
  heading = each("Previous_ID", "previous id", "previous-id", "PreviousId")
  expect reasons_for(with_heading(heading)) == [:malformed(2, :mistyped_heading(heading))]

  with_both = "date,2027-03-02\nsecurity_id,ticker,venue,name,previous_id,{heading}\n"
    + "US9,ZEN,XNYS,Zenith,US1,US1\nend,1\n"
  expect reasons_for(with_both) == [:malformed(2, :mistyped_heading(heading))]
}

test "each mistyped heading is named, along with the file's other flaws" {
  expect reasons_for("date,2027-03-02\nPrevious_ID,Security_ID,ticker,venue,name\nend,0") == [
    :malformed(2, :needs_column("security_id")),
    :malformed(2, :mistyped_heading("Previous_ID")),
  ]

  expect reasons_for(with_heading("_previous_id,PREVIOUS_ID")) == [
    :malformed(2, :mistyped_heading("_previous_id")),
    :malformed(2, :mistyped_heading("PREVIOUS_ID")),
    :malformed(3, :wrong_cell_count),
  ]
}

fn number_under(heading: Str) -> u64? {
  var directory = directory_after([file_of(1, [acme])])
  _ = directory.apply(ReferenceFile.parse(with_heading(heading)), march(2))
  directory.number_of("US9").map(number => number.number())
}

test number_under {
  "previous_id"   => 0
  " previous_id " => 0
  "previous_isin" => 1
}

table Joint  | written: Str {
  tight      | ""
  space      | " "
  hyphen     | "-"
  underscore | "_"
  several    | " _- "
  tab        | "\t"
  no_break   | "\u{a0}"
  zero_width | "\u{200b}"
}

data Letter { before: Joint, is_capital: Bool }

// One way to write some letters, with the same case and joints whatever they are.
data Style { letters: [Letter; 12], after: Joint }

fn Style.heading(self, letters: Str) -> Text {
  var heading = ""
  for at, style in @letters.first_items(letters.size) {
    letter = letters[at..at + 1]
    heading += style.before.written
    heading += if style.is_capital { letter.upper_ascii() } else { copy letter }
  }

  heading + @after.written
}

test "however their heading is written, previous ids are never dropped unnoticed" (style: Style) {
  heading: Text = if each(false, true) { style.heading("previousid") } else { "previous_id" }
  file = ReferenceFile.parse(with_heading(heading)) catch e {
    expect e.reasons is [:malformed(2, flaw)] and "{flaw}".contains(heading.trim())
    return
  }

  expect file.rows[0].previous_id == "US1"
}

test "a heading that differs in anything else is ignored" (style: Style) {
  letters = each("previousisin", "previousids", "previous", "previd", "previous.id", "idprevious")
  expect ReferenceFile.parse(with_heading(style.heading(letters))).rows[0].previous_id is none
}
