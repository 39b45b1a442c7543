import ./helpers {
  acme, bolt, changes_from, directory_after, events_from, file_of, march, mining, number,
  reasons_against, reasons_against_file, rejection_text, started,
}

test "a late file takes the directory to its own date, and not to today" {
  var directory = started()
  _ = directory.apply(file_of(2, [acme]), today: march(5))
  expect directory.as_of == march(2)
}

test "a rejection gives every conflict, and applies none of the good rows" {
  var directory = started()
  _ = events_from(edit directory, 2, [bolt])
  rows = [
    Row("US2", "BOLT", "XNAS", "Bolt Group"),
    mining,
    Row("US4", "COG", "XNYS", "Cog"),
    Row("US5", "COG", "XNAS", "Cogent"),
  ]
  expect rejection_text(edit directory, 3, rows)
    == "US4 and US5 both claim COG; US3 can't have ACME, which is cooling until 2027-03-05"
}

test "a file that comes again changes nothing, in any row order and after later ones" {
  var directory = started()
  _ = events_from(edit directory, 2, [bolt])
  before = copy directory
  expect events_from(edit directory, 2, [bolt]).is_empty()
    and events_from(edit directory, 1, [bolt, acme]).is_empty()
  expect are_same(directory, before)
}

test "another file for the same day, or for a day that was skipped, can't rewrite history" {
  var directory = started()
  expect reasons_against(edit directory, 1, [acme]) == [:rewrites_history(march(1))]
  _ = events_from(edit directory, 3, [bolt])
  expect reasons_against(edit directory, 2, [bolt]) == [:rewrites_history(march(2))]
}

test "a listing that a file left out can't be put back until the next day" {
  var directory = directory_after([file_of(1, [acme, bolt]), file_of(2, [bolt])])
  expect reasons_against(edit directory, 2, [acme, bolt]) == [:rewrites_history(march(2))]
  _ = changes_from(edit directory, 3, [acme, bolt])
  expect directory.find("ACME", march(3)) == number(0)
  expect directory.find("ACME", march(2)) is none
}

test "a file for a date that has been reached is also told of its duplicates" {
  var directory = started()
  expect reasons_against(edit directory, 1, [acme, bolt, bolt, mining]) == [
    :duplicate_security("US2"),
    :duplicate_ticker("ACME", "US1", "US3"),
    :rewrites_history(march(1)),
  ]
}

test "a file from the future is rejected" {
  var directory = started()
  expect reasons_against_file(edit directory, file_of(32, [acme, bolt]), today: march(31))
    == [:future_date(march(32))]
}
