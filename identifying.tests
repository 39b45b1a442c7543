import ./helpers {
  acme, bolt, changes_from, directory_after, events_from, file_of, march, maybe_restart, mining,
  number, reasons_against, restarted, started, with_new_id,
}

const zen = Row("US1", "ZEN", "XNYS", "Zenith")
const newcomer = Row("US7", "NEW", "XNYS", "New")

// Acme after a reverse split.
const split = with_new_id(acme, "US9")
const split_unlinked = Row("US9", "ACME", "XNYS", "Acme")
const acme_number = number(0)

fn acme_changes(security_id: SecurityId, events: [Event]) -> List<Change> {
  events.map(event => Change { number: acme_number, security_id, event })
}

fn Directory.acme_listing(self) -> Listing { @listing(acme_number) else panic("it was listed") }

test "a listing keeps its number, its history and its ticker when its id changes" {
  var directory = started()
  expect changes_from(edit directory, 2, [split, bolt])
    == acme_changes("US9", [:id_changed("US1", "US9")])
  maybe_restart(edit directory)

  expect directory.find("ACME", march(each(1, 2))) == acme_number
  expect directory.number_of(each("US1", "US9")) == acme_number
  listing = directory.acme_listing()
  expect listing.security_id == "US9"
  expect listing.security_id_on(march(1)) == "US1" and listing.security_id_on(march(2)) == "US9"
  expect listing.history == [
    Entry { date: march(1), security_id: "US1", details: acme.details },
    Entry { date: march(2), security_id: "US9", details: acme.details },
  ]

  expect changes_from(edit directory, 3, [split, bolt]).is_empty()
  expect changes_from(edit directory, 4, [split_unlinked, bolt]).is_empty()
}

test "a file that lacks the previous id is rejected, and can be corrected" {
  var directory = started(), rows = [split_unlinked, bolt]
  expect reasons_against(edit directory, 2, rows) == [:ticker_taken("ACME", "US9", "US1")]
  rows[0].previous_id = "US1"
  expect events_from(edit directory, 2, rows).map(event => "{event}")
    == ["changed its security id from US1 to US9"]
}

test "a file for a date that has been reached needs the ids of that date" {
  var directory = directory_after([file_of(1, [acme, bolt]), file_of(2, [split, bolt])])
  before = copy directory
  expect changes_from(edit directory, 2, [each(split, split_unlinked), bolt]).is_empty()
  expect changes_from(edit directory, 1, [acme, bolt]).is_empty()
  expect are_same(directory, before)

  expect reasons_against(edit directory, 1, [split, bolt]) == [:rewrites_history(march(1))]
  expect reasons_against(edit directory, 2, [acme, bolt]) == [:rewrites_history(march(2))]
}

test "a new id is reported before the other changes, and the old ticker cools" {
  var directory = started()
  zenith = Row("US9", "ZEN", "XNAS", "Zenith", previous_id: "US1")
  expect changes_from(edit directory, 2, [zenith, bolt]) == acme_changes("US9", [
    :id_changed("US1", "US9"),
    :renamed("Acme", "Zenith"),
    :ticker_changed("ACME", "ZEN"),
    :venue_changed("XNYS", "XNAS"),
  ])

  rows = [zenith, bolt, mining]
  expect reasons_against(edit directory, 4, rows) == [:ticker_cooling("ACME", "US3", march(5))]
  _ = changes_from(edit directory, 5, rows)
  expect directory.find("ACME", march(5)) == number(2)
}

test "a new id doesn't give a listing another's ticker" {
  var directory = started()
  expect reasons_against(edit directory, 2, [
    Row("US9", "BOLT", "XNYS", "Acme", previous_id: "US1"),
  ]) == [:ticker_taken("BOLT", "US9", "US2")]
}

test "a reason names a ticker's holder by its latest id" {
  var directory = directory_after([file_of(1, [acme, bolt]), file_of(2, [split, bolt])])
  expect reasons_against(edit directory, 3, [Row("US2", "ACME", "XNAS", "Bolt")])
    == [:ticker_taken("ACME", "US2", "US9")]
}

test "a listing can come back under a new id, return to an old one, and go on from any" {
  var directory = started()
  _ = changes_from(edit directory, 2, [bolt])
  expect changes_from(edit directory, 3, [split, bolt])
    == acme_changes("US9", [:id_changed("US1", "US9"), :listed(acme.details)])
  expect directory.acme_listing().security_id_on(march(2)) is none

  expect changes_from(edit directory, 4, [acme, bolt])
    == acme_changes("US1", [:id_changed("US9", "US1")])
  expect changes_from(edit directory, 5, [with_new_id(split, "US8"), bolt])
    == acme_changes("US8", [:id_changed("US1", "US8")])
  expect changes_from(edit directory, 8, [bolt]) == acme_changes("US8", [:delisted(acme.details)])

  loaded = restarted(directory)
  expect are_same(loaded, directory)
  expect loaded.number_of(each("US1", "US8", "US9")) == acme_number
  expect loaded.all_numbers().size == 2
}

test "a row can't join two listings" {
  var directory = started()
  expect reasons_against(edit directory, 2, [Row { ..bolt, previous_id: "US1" }])
    == [:joins_listings("US2", "US1")]
}

test "a listing can't have a row under each of two ids, in either order" {
  var directory = started()
  var rows = [acme, bolt, with_new_id(zen, "US9")]
  if each(false, true) { rows.reverse() }
  expect reasons_against(edit directory, 2, rows) == [:duplicate_listing("US1", "US9")]
  expect directory.number_of("US9") is none
}

test "a listing can't become two" {
  var directory = started()
  expect reasons_against(edit directory, 2, [
    with_new_id(acme, "US8"),
    with_new_id(zen, "US9"),
    bolt,
  ]) == [:duplicate_listing("US8", "US9")]
  expect directory.number_of(each("US8", "US9")) is none
}

test "a listing's old id can't have a row beside its new one, on any date" {
  var directory = directory_after([file_of(1, [acme, bolt]), file_of(2, [split, bolt])])
  rows = [split_unlinked, zen, bolt]
  expect reasons_against(edit directory, 3, rows) == [:duplicate_listing("US1", "US9")]
  expect reasons_against(edit directory, 2, rows)
    == [:duplicate_listing("US1", "US9"), :rewrites_history(march(2))]
}

test "a previous id can't be another row's security id, even if both are new" {
  var directory = started()
  var rows = [acme, bolt, newcomer, Row { ..zen, security_id: "US9", previous_id: "US7" }]
  if each(false, true) { rows[2].previous_id = "US9" }
  if each(false, true) { rows.reverse() }
  expect reasons_against(edit directory, 2, rows) == [:duplicate_listing("US7", "US9")]
  expect directory.number_of(each("US7", "US9")) is none
}

test "conflicts of ids are given beside the other reasons" {
  var directory = started()
  expect reasons_against(edit directory, 2, [
    acme,
    Row("US2", "ACME", "XNAS", "Bolt", previous_id: "US1"),
  ])
    == [
      :duplicate_ticker("ACME", "US1", "US2"),
      :duplicate_listing("US1", "US2"),
      :joins_listings("US2", "US1"),
      :ticker_taken("ACME", "US2", "US1"),
    ]
}

test "a previous id that's the row's own, or that no listing has had, says nothing" {
  var directory = started()
  listed = with_new_id(newcomer, "US9")
  rows = [Row { ..acme, previous_id: "US1" }, bolt, listed]
  expect directory.apply(file_of(2, rows), march(2))
    == [Change { number: number(2), security_id: "US9", event: :listed(listed.details) }]
  expect directory.number_of("US7") is none
  expect events_from(edit directory, 3, rows).is_empty()
}

test "two rows that have the same unknown previous id are two new listings" {
  var directory = started()
  other = Row { ..zen, security_id: "US8", previous_id: "US7" }
  _ = events_from(edit directory, 2, [acme, bolt, other, with_new_id(newcomer, "US9")])
  expect directory.all_numbers().size == 4
}

test "a file for a date that has been reached has its previous ids ignored" {
  var directory = started()
  expect events_from(edit directory, 1, [acme, Row { ..bolt, previous_id: "US1" }]).is_empty()
  expect reasons_against(edit directory, 1, [acme, bolt, with_new_id(zen, "US9")])
    == [:rewrites_history(march(1))]
}
