import ./helpers { march }

fn details(take ticker: Ticker, take name: Name) -> Details {
  Details { ticker, venue: "XNYS", name }
}

// It's ACME twice, with a rename in the first spell, and is delisted in between.
fn acme() -> Listing {
  var listing = Listing { security_id: "US1" }
  listing.record(Entry { date: march(2), security_id: "US1", details: details("ACME", "Acme") })
  listing.record(Entry {
    date: march(4),
    security_id: "US1",
    details: details("ACME", "Acme Group"),
  })

  listing.record(Entry { date: march(8), security_id: "US1", details: details("AG", "Acme Group") })
  listing.record(Entry { date: march(10), security_id: "US1", details: none })
  listing.record(Entry {
    date: march(15),
    security_id: "US1",
    details: details("ACME", "New Acme"),
  })

  listing
}

test "an entry holds from its date until the next one" {
  listing = acme()
  expect listing.details_on(march(1)) is none
  expect listing.details_on(march(2)) == details("ACME", "Acme")
  expect listing.details_on(march(7)) == details("ACME", "Acme Group")
  expect listing.details_on(march(9)) == details("AG", "Acme Group")
  expect listing.details_on(march(10)) is none
  expect listing.details_on(march(99)) == details("ACME", "New Acme")
}

test "it shows its latest id, and has the id of each date on which it was listed" {
  var listing = acme()
  listing.record(Entry { date: march(17), security_id: "US9", details: details("ACME", "Acme") })
  expect listing.security_id == "US9"
  expect listing.security_id_on(march(each(2, 9, 15, 16))) == "US1"
  expect listing.security_id_on(march(each(1, 10, 14))) is none
  expect listing.security_id_on(march(each(17, 99))) == "US9"
}

test "a ticker is freed when its last spell ends" {
  var listing = acme()
  expect listing.freed("AG") == march(10)
  expect listing.freed("ACME") is none and listing.freed("BOLT") is none
  listing.record(Entry { date: march(17), security_id: "US1", details: details("NA", "New Acme") })
  expect listing.freed("ACME") == march(17)
}
