import ./helpers { acme, bolt, cooling_of, events_from, march, mining, reasons_against, started }

test "a freed ticker is refused until it has cooled, over a weekend and a holiday" {
  var directory = started()
  expect events_from(edit directory, 3, [acme, bolt]).is_empty()
  expect events_from(edit directory, 4, [bolt]) == [:delisted(acme.details)]
  for day in 5..=9 {
    expect reasons_against(edit directory, day, [bolt, mining])
      == [:ticker_cooling("ACME", "US3", march(10))]
  }

  expect events_from(edit directory, 10, [bolt, mining]) == [:listed(mining.details)]
  expect directory.find("ACME", march(10)) == directory.number_of("US3")
  expect directory.find("ACME", march(3)) == directory.number_of("US1")
}

test "a ticker change frees a ticker to cool, and can't take one that's cooling" {
  var directory = started()
  zenith = Row("US1", "ZEN", "XNYS", "Acme")
  _ = events_from(edit directory, 2, [zenith, bolt])
  expect reasons_against(edit directory, 4, [zenith, Row("US2", "ACME", "XNAS", "Bolt")])
    == [:ticker_cooling("ACME", "US2", march(5))]
}

test "two listings can't swap tickers" {
  var directory = started()
  expect reasons_against(edit directory, 2, [
    Row("US1", "BOLT", "XNYS", "Acme"),
    Row("US2", "ACME", "XNAS", "Bolt"),
  ]) == [:ticker_taken("BOLT", "US1", "US2"), :ticker_taken("ACME", "US2", "US1")]
}

test "a ticker can't change hands in one file, but cools once the newcomer is left out" {
  var directory = started()
  expect reasons_against(edit directory, 2, [bolt, mining]) == [:ticker_taken("ACME", "US3", "US1")]
  _ = events_from(edit directory, 2, [bolt])
  expect events_from(edit directory, 5, [bolt, mining]) == [:listed(mining.details)]
}

test "a security that comes back has its old number, and its ticker at once" {
  var directory = started()
  _ = events_from(edit directory, 2, [bolt])
  expect events_from(edit directory, 3, [acme, bolt]) == [:listed(acme.details)]
  expect directory.find("ACME", march(3)) == directory.find("ACME", march(1))
  expect directory.all_numbers().size == 2
}

test "a change of calendar affects what's cooling, but takes no live ticker away" {
  var directory = started()
  _ = events_from(edit directory, 2, [bolt])
  _ = events_from(edit directory, 5, [mining])
  directory.remove_holiday(march(8))
  directory.set_cooling(Cooling { business_days: 10 })
  expect reasons_against(edit directory, 12, [mining, Row("US4", "BOLT", "XNAS", "Bolt Two")])
    == [:ticker_cooling("BOLT", "US4", march(19))]
}

test "a longer period can keep a listing from taking back a ticker that another had before it" {
  var directory = started()
  _ = events_from(edit directory, 2, [bolt])
  _ = events_from(edit directory, 5, [bolt, mining])
  _ = events_from(edit directory, 9, [bolt])
  directory.remove_holiday(march(8))
  directory.set_cooling(Cooling { business_days: 10 })
  expect reasons_against(edit directory, 15, [bolt, mining])
    == [:ticker_cooling("ACME", "US3", march(16))]
  expect events_from(edit directory, 16, [bolt, mining]) == [:listed(mining.details)]
}

test "holidays that are added while a ticker is cooling make it wait longer" {
  var directory = started()
  _ = events_from(edit directory, 2, [bolt])
  directory.set_cooling(cooling_of(3, [march(3), march(5), march(8)]))
  expect reasons_against(edit directory, 9, [mining]) == [:ticker_cooling("ACME", "US3", march(10))]
  expect events_from(edit directory, 10, [bolt, mining]) == [:listed(mining.details)]
}
