import ./helpers { march }

test "each row that repeats a security or a ticker is reported" {
  rows = [
    Row("US1", "ACME", "XNYS", "Acme"),
    Row("US2", "ACME", "XNAS", "Acme Mining"),
    Row("US3", "BOLT", "XNYS", "Bolt"),
    Row("US3", "BLT", "XNYS", "Bolt"),
    Row("US4", "ACME", "XNYS", "Acme Foods"),
  ]

  expect ReferenceFile { date: march(1), rows }.duplicates() == [
    :duplicate_ticker("ACME", "US1", "US2"),
    :duplicate_security("US3"),
    :duplicate_ticker("ACME", "US1", "US4"),
  ]

  expect ReferenceFile { date: march(1), rows: [rows[0], rows[2]] }.duplicates().is_empty()
}
