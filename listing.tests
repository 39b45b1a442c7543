import ./helpers { march }

fn details(take ticker: Ticker, take name: Name) -> Details {
  Details { ticker, venue: "XNYS", name }
}

// It's ACME twice, with a rename in the first spell, and is delisted in between.
fn acme() -> Listing {
  var listing = Listing { security_id: "US1" }
  listing.record(Entry { date: march(2), details: details("ACME", "Acme") })
  listing.record(Entry { date: march(4), details: details("ACME", "Acme Group") })
  listing.record(Entry { date: march(8), details: details("AG", "Acme Group") })
  listing.record(Entry { date: march(10), details: none })
  listing.record(Entry { date: march(15), details: details("ACME", "New Acme") })
  listing
}

test "an entry holds from its date until the next one" {
  listing = acme()
  expect listing.details_on(march(1)) is none
  expect listing.details_on(march(2)) == details("ACME", "Acme")
  expect listing.details_on(march(7)) == details("ACME", "Acme Group")
  expect listing.details_on(march(9)) == details("AG", "Acme Group")
  expect listing.details_on(march(10)) is none
  expect listing.details_on(march(99)) == details("ACME", "New Acme")
}

test "a ticker is freed when its last spell ends" {
  var listing = acme()
  expect listing.freed("AG") == march(10)
  expect listing.freed("ACME") is none and listing.freed("BOLT") is none
  listing.record(Entry { date: march(17), details: details("NA", "New Acme") })
  expect listing.freed("ACME") == march(17)
}
