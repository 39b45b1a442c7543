import system { FakeLog, FakeStdout }
import ../symbols { ReferenceFile, Row }

test "the demo follows the week" {
  var stdout = FakeStdout.new()
  code = with Console = edit stdout, Log = FakeLog.new() { main() }
  expect code == 0
  expect stdout.out.utf8_lossy().lines() == [
    "2027-03-24 #0 listed as ACME (Acme, Inc.)",
    "2027-03-24 #1 listed as BOLT (Bolt)",
    "2027-03-25 #0 renamed from Acme, Inc. to Zenith",
    "2027-03-25 #0 changed its ticker from ACME to ZEN",
    "2027-03-29 #1 delisted, which frees BOLT",
    "2027-03-30 #2 listed as ACME (Acme Mining)",
    "2027-03-31 not applied: US1 and US5 both claim ZEN; US5 can't have ZEN until US1 has freed it and it has cooled",
    "A trade in ACME on 2027-03-24 goes to #0",
    "Nobody had ACME on 2027-03-29",
    "A trade in ACME on 2027-03-30 goes to #2",
  ]
}

// This is how a program that imports the package tests itself against a bad feed.
test "a file that's late, repeated or malformed is applied on the next try" with feed {
  acme = Row("US1", "ACME", "XNYS", "Acme")
  bolt = Row("US2", "BOLT", "XNAS", "Bolt")
  Feed.publish(ReferenceFile { date: march(1), rows: [acme, bolt] })
  Feed.publish(ReferenceFile { date: march(2), rows: [bolt] }, faults: [each(feed.Fault.all)])

  var directory = Directory(Cooling { business_days: 5 })
  catch_up(edit directory, march(1))
  catch_up(edit directory, march(2)) catch _ {}
  expect directory.as_of == march(1)
  catch_up(edit directory, march(2))
  expect directory.find("ACME", march(2)) is none
}

// This is the correction that README.md shows.
test "a program can put in the previous id that a venue left out" with feed {
  var directory = Directory(Cooling { business_days: 5 })
  date = march(2)
  today = date
  _ = directory.apply(
    ReferenceFile { date: march(1), rows: [Row("US1", "ACME", "XNYS", "Acme")] },
    date,
  )
  Feed.publish(ReferenceFile { date, rows: [Row("US9", "ACME", "XNYS", "Acme")] })
  var file = feed.file_for(date, Feed.fetch("reference.venue.example", date))
  for edit row in file.rows {
    if row.security_id == "US9" { row.previous_id = "US1" }
  }

  changes = directory.apply(file, today)
  expect changes.map(change => change.event) == [:id_changed("US1", "US9")]
}

// This is how README.md adds holidays.
test "a program can add holidays to those that the directory has" {
  calendar = Calendar { holidays: Set.of([march(26)]) }
  var directory = Directory(Cooling { business_days: 5, calendar })
  expect directory.set_cooling(Cooling { business_days: 5 }) fails symbols.MissingHolidays { .. }

  var cooling = directory.cooling
  cooling.calendar.holidays.extend([march(29)])
  directory.set_cooling(cooling)
  expect directory.cooling.calendar.holidays == Set.of([march(26), march(29)])
}
