import ./helpers {
  acme, bolt, changes_from, directory_after, events_from, file_of, march, mining, number, started,
}

test "a new listing gets a number of its own" {
  var directory = started()
  cog = Row("US9", "COG", "XNYS", "Cog")
  changes = directory.apply(file_of(2, [cog, acme, bolt]), today: march(2))
  number = directory.find("COG", march(2)) else panic("it's listed")
  expect changes == [Change { number, security_id: "US9", event: :listed(cog.details) }]
  expect directory.all_numbers().count(other => other == number) == 1
}

test "a new name, ticker and venue keep the number and the history" {
  var directory = started()
  number = directory.number_of("US1") else panic("it's listed")
  zenith = Row("US1", "ZEN", "XNAS", "Zenith")
  expect events_from(edit directory, 2, [zenith, bolt])
    == [:renamed("Acme", "Zenith"), :ticker_changed("ACME", "ZEN"), :venue_changed("XNYS", "XNAS")]

  expect directory.find("ZEN", march(2)) == number and directory.find("ACME", march(1)) == number
  expect directory.find("ACME", march(2)) is none
  expect directory.listing(number)?.history == [
    Entry { date: march(1), security_id: "US1", details: acme.details },
    Entry { date: march(2), security_id: "US1", details: zenith.details },
  ]
}

test "a move to another venue is reported by itself" {
  var directory = started()
  expect events_from(edit directory, 2, [Row("US1", "ACME", "XNAS", "Acme"), bolt])
      .map(event => "{event}")
    == ["moved from XNYS to XNAS"]
}

test "a security that comes back under a new name is only reported as listed" {
  var directory = directory_after([file_of(1, [acme, bolt]), file_of(2, [bolt])])
  changes = changes_from(edit directory, 3, [bolt, Row { ..mining, security_id: "US1" }])
  expect changes.map(change => "{change.event}") == ["listed as ACME (Acme Mining)"]
  expect changes[0].number == number(0)
}

test "a file with no rows delists everything" {
  var directory = started()
  expect events_from(edit directory, 2, []) == [:delisted(acme.details), :delisted(bolt.details)]
}
