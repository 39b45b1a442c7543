import ./helpers { acme, bolt, file_of, march, with_new_id }

const zen = Row("US1", "ZEN", "XNYS", "Zenith")
const newcomer = Row("US7", "NEW", "XNYS", "New")

// It has Acme as number 0 and Bolt as number 1, as of Monday the 1st.
fn monday() -> Directory { after([file_of(1, [acme, bolt])]) }

test "a row can't join two listings" {
  var directory = monday()
  expect directory.refusal(2, [Row { ..bolt, previous_id: "US1" }])
    == [:joins_listings("US2", "US1")]
}

test "a listing can't have a row under each of two ids, in either order" {
  var directory = monday()
  var rows = [acme, bolt, with_new_id(zen, "US9")]
  if each(false, true) { rows.reverse() }
  expect directory.refusal(2, rows) == [:duplicate_listing("US1", "US9")]
  expect directory.number_of("US9") is none
}

test "a previous id can't be another row's security id, even if both are new" {
  var directory = monday()
  var rows = [acme, bolt, newcomer, Row { ..zen, security_id: "US9", previous_id: "US7" }]
  if each(false, true) { rows[2].previous_id = "US9" }
  if each(false, true) { rows.reverse() }
  expect directory.refusal(2, rows) == [:duplicate_listing("US7", "US9")]
  expect directory.number_of(each("US7", "US9")) is none
}

test "conflicts of ids are given beside the other reasons" {
  var directory = monday()
  expect directory.refusal(2, [acme, Row("US2", "ACME", "XNAS", "Bolt", previous_id: "US1")]) == [
    :duplicate_ticker("ACME", "US1", "US2"),
    :duplicate_listing("US1", "US2"),
    :joins_listings("US2", "US1"),
    :ticker_taken("ACME", "US2", "US1"),
  ]
}

test "a previous id that's the row's own, or that no listing has had, says nothing" {
  var directory = monday()
  listed = with_new_id(newcomer, "US9")
  rows = [Row { ..acme, previous_id: "US1" }, bolt, listed]
  expect directory.apply(file_of(2, rows), march(2)) == [
    Change { number: Number.from_number(2), security_id: "US9", event: :listed(listed.details) },
  ]
  expect directory.number_of("US7") is none
  expect directory.events(3, rows).is_empty()
}

test "two rows that have the same unknown previous id are two new listings" {
  var directory = monday()
  other = Row { ..zen, security_id: "US8", previous_id: "US7" }
  _ = directory.events(2, [acme, bolt, other, with_new_id(newcomer, "US9")])
  expect directory.all_numbers().size == 4
}

test "a file for a date that has been reached has its previous ids ignored" {
  var directory = monday()
  expect directory.events(1, [acme, Row { ..bolt, previous_id: "US1" }]).is_empty()
  expect directory.refusal(1, [acme, bolt, with_new_id(zen, "US9")])
    == [:rewrites_history(march(1))]
}
