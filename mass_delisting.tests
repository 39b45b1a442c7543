import ./feed
import ./helpers {
  directory_after, events_from, file_of, march, reasons_against, reasons_against_file,
  rejection_text, with_new_id,
}

// S1 as T1, and so on, from `first` to `last`.
fn numbered(first: Int, last: Int) -> List<Row> {
  List.filled_by(last - first + 1, n => Row("S{first + n}", "T{first + n}", "XNYS", "Company"))
}

fn directory_of(listings: Int) -> Directory { directory_after([file_of(1, numbered(1, listings))]) }

test "a partial export is rejected, and doesn't shut out the whole file" {
  var directory = directory_of(12_000)
  expect rejection_text(edit directory, 2, numbered(1, 7000))
    == "the file would delist 5000 of 12000 listings"

  expect feed.due_dates(directory, march(2)) == [march(2)]
  expect events_from(edit directory, 2, numbered(1, 12_000)).is_empty()
  expect directory.find("T12000", march(2)) == Number.from_number(11_999)
}

fn reasons_to_leave_out(listings: Int, left_out: Int, added: Int) -> List<Reason> {
  var directory = directory_of(listings)
  reasons_against(edit directory, 2, numbered(left_out + 1, listings + added))
}

test reasons_to_leave_out {
  10, 10, 0   => []
  11, 11, 0   => [:mass_delisting(11, 11)]
  20, 10, 0   => []
  20, 11, 0   => [:mass_delisting(11, 20)]
  100, 10, 0  => []
  100, 11, 0  => [:mass_delisting(11, 100)]
  109, 11, 0  => [:mass_delisting(11, 109)]
  110, 11, 0  => []
  200, 20, 0  => []
  200, 21, 0  => [:mass_delisting(21, 200)]
  200, 21, 21 => [:mass_delisting(21, 200)]
}

test "a listing whose id changes isn't delisted" {
  var directory = directory_of(100)
  rows = numbered(1, 100).map(row => with_new_id(row, "N{row.security_id}"))
  expect events_from(edit directory, 2, rows).count(event => event is :id_changed(_, _)) == 100
}

test "a file with no rows still delists ten listings" {
  var directory = directory_of(10)
  expect events_from(edit directory, 2, ReferenceFile.parse(file_of(2, []).to_csv()).rows).size
    == 10
}

test "saying that the delistings are meant lifts that reason alone, for that file alone" {
  var directory = directory_of(100)
  rows = numbered(1, 89)
  with_newcomer = rows + [Row("N1", "T100", "XNYS", "Newcomer")]
  expect rejection_text(edit directory, 2, with_newcomer)
    == "N1 can't have T100 until S100 has freed it and it has cooled; the file would delist 11 of 100 listings"

  expect reasons_against(edit directory, 2, with_newcomer, is_meant: true)
    == [:ticker_taken("T100", "N1", "S100")]

  changes = directory.apply(file_of(2, rows), march(2), delistings_are_meant: true)
  expect changes.map(change => change.event)
    == numbered(90, 100).map(row => Event.delisted(row.details))

  once = copy directory
  expect events_from(edit directory, 2, rows).is_empty() and are_same(directory, once)
  expect rejection_text(edit directory, 3, numbered(1, 78))
    == "the file would delist 11 of 89 listings"
}

test "a file for a date that has been reached, or is still to come, isn't blamed for delistings" {
  var directory = directory_of(100)
  is_meant = each(false, true)
  expect reasons_against(edit directory, 1, numbered(1, 50), is_meant)
    == [:rewrites_history(march(1))]
  expect reasons_against_file(edit directory, file_of(32, numbered(1, 50)), march(31), is_meant)
    == [:future_date(march(32))]
}

test "a mass delisting is counted in spite of the file's conflicts, and comes after them" {
  var directory = directory_of(30)
  rows = numbered(1, 18) + numbered(1, 1) + [
    Row("S30", "T30", "XNYS", "Company", previous_id: "S29"),
    Row("N1", "T28", "XNYS", "Newcomer"),
  ]

  expect rejection_text(edit directory, 2, rows)
    == [
      "S1 has more than one row",
      "S30 and its previous id S29 belong to different listings",
      "N1 can't have T28 until S28 has freed it and it has cooled",
      "the file would delist 11 of 30 listings",
    ].join("; ")

  reasons = reasons_against(edit directory, 2, rows)
  expect reasons_against(edit directory, 2, rows, is_meant: true) == reasons[..3]
}
