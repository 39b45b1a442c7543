import ./feed
import ./helpers {
  acme, bolt, changes_from, directory_after, events_from, file_of, march, maybe_restart, mining,
  number, rejection_text, restarted, with_new_id,
}
import ./old_saves { load_hex }

// ACME has changed hands, BOLT is cooling, and the last file brought no changes.
fn busy() -> Directory {
  zenith = Row("US1", "ZEN", "XNYS", "Acme")
  files = [
    file_of(1, [bolt, acme]),
    file_of(2, [zenith, bolt]),
    file_of(8, [mining, zenith]),
    file_of(9, [mining, zenith]),
  ]

  directory_after(files, holidays: [march(26)])
}

fn load(saved: [u8]) -> Directory? { bytes.try_decode<Directory>(saved) }

test "a loaded directory is the same, and carries on as the saved one would" {
  var directory = busy()
  var loaded = restarted(directory)
  expect are_same(loaded, directory)

  newcomer = [Row("US4", "BOLT", "XNAS", "Bolt Two")]
  expect loaded.apply(file_of(10, newcomer), march(10)) fails Rejected { .. }
  expect loaded.apply(file_of(11, newcomer), march(11))
    == directory.apply(file_of(11, newcomer), march(11))
}

test "only a save keeps the numbers that a file gave out" {
  cog = Row("US3", "COG", "XNYS", "Cog")
  var directory = directory_after([file_of(1, [acme])])
  var from_the_1st = restarted(directory)
  expect changes_from(edit directory, 2, [acme, bolt, cog]).map(change => change.number)
    == [number(1), number(2)]

  var from_the_2nd = restarted(directory)
  expect changes_from(edit from_the_2nd, 2, [acme, cog, bolt]).is_empty()
  expect from_the_2nd.number_of("US2") == number(1) and from_the_2nd.number_of("US3") == number(2)

  _ = changes_from(edit from_the_1st, 2, [acme, cog, bolt])
  expect from_the_1st.number_of("US3") == number(1) and from_the_1st.number_of("US2") == number(2)
}

test "going back to a save undoes a file that a wrong today let in" {
  var directory = directory_after([file_of(1, [acme])])
  var loaded = restarted(directory)
  mistyped = Date { year: 2028, month: 3, day: 2 }
  _ = directory.apply(ReferenceFile { date: mistyped, rows: [acme] }, today: mistyped)
  expect rejection_text(edit directory, 2, [acme, bolt])
    == "the file disagrees with what the directory already has for 2027-03-02"

  expect feed.due_dates(loaded, march(2)) == [march(2)]
  expect changes_from(edit loaded, 2, [acme, bolt])
    == [Change { number: number(1), security_id: "US2", event: :listed(bolt.details) }]
}

test "a name keeps its line break, in a change and through a restart" {
  var directory = directory_after([file_of(1, [bolt])])
  text = "date,2027-03-02\nsecurity_id,ticker,venue,name\nUS2,BOLT,XNAS,\"Bolt\nGroup\"\nend,1\n"
  expect events_from(edit directory, 2, ReferenceFile.parse(text).rows).map(event => "{event}")
    == ["renamed from Bolt to Bolt\nGroup"]

  loaded = restarted(directory)
  expect loaded.details_of(number(0), march(2))?.name == "Bolt\nGroup"
}

test "a directory that the first version saved still loads" {
  var expected = busy()
  expected.file_dates = march(1).through(march(9))
  expect are_same(load_hex(old_saves.first_version), expected)
}

test "an old save counts as having had every day's file, and only a later gap is unconfirmed" {
  var loaded = load_hex(old_saves.with_gap)
  expect loaded.find("ACME", march(9)) == loaded.number_of("US1")
  expect loaded.find("ACME", Date { year: 2027, month: 2, day: 26 }) fails Unconfirmed { .. }

  _ = loaded.apply(file_of(17, [Row("US2", "BLT", "XNAS", "Bolt")]), march(17))
  maybe_restart(edit loaded)
  expect loaded.find("BOLT", march(16)) fails Unconfirmed { .. }
  expect loaded.find("ACME", march(9)) == loaded.number_of("US1")
}

test "an old save with no history has had no file but its latest" {
  expect load_hex(old_saves.with_no_file).file_dates.is_empty()
  expect load_hex(old_saves.with_no_listing).file_dates == [march(3)]
}

test "an id can change after an old save, and the files around a gap still agree" {
  var loaded = load_hex(old_saves.with_fixed_ids)
  _ = loaded.apply(file_of(8, [with_new_id(acme, "US9"), bolt]), march(8))
  number = Number.from_number(0)
  expect loaded.find("ACME", march(3)) == number
  expect loaded.listing(number)?.security_id_on(march(3)) == "US1"
}

test "a save that has a blank name still loads, and the next file can correct it" {
  var loaded = load_hex(old_saves.blank_name)
  expect events_from(edit loaded, 2, [acme]) == [:renamed("\u{a0}", "Acme")]
}

test "a directory that has had no file can be saved" {
  directory = Directory(Cooling { business_days: 3 })
  expect load(bytes.encode(directory)) is some(loaded) and are_same(loaded, directory)
}

test "a save that's cut short isn't loaded" {
  saved = bytes.encode(busy())
  for size in 0..saved.size { expect load(saved[..size]) is none }
}

type Damage =
  | shared_ticker
  | shared_id
  | other_number
  | out_of_order
  | twice_in_a_day
  | early_date
  | no_date

test "a history that breaks a rule isn't loaded" {
  var saved = busy().stand_in()
  if each(false, true) { saved.file_dates = none }  // An old save has none.
  expect Directory.from_stand_in(saved) is not none
  match each(Damage.all) {
    :shared_ticker => saved.journal[1].entry.details = bolt.details
    :shared_id => saved.journal[2].security_id = bolt.security_id
    :other_number => saved.journal[0].number += 1
    :out_of_order => saved.journal[2].entry.date = march(9)
    :twice_in_a_day => saved.journal[2].entry.date = march(1)
    :early_date => saved.as_of = march(7)
    :no_date => saved.as_of = none
  }

  expect Directory.from_stand_in(saved) is none
}

fn loads_with_files_on(days: [Int]) -> Bool {
  Directory.from_stand_in(Saved { ..busy().stand_in(), file_dates: days.map(march) }) is not none
}

test loads_with_files_on {
  [1, 2, 8, 9]     => true
  [1, 2, 5, 8, 9]  => true
  []               => false
  [1, 8, 9]        => false  // A listing changed on the 2nd.
  [2, 1, 8, 9]     => false
  [1, 2, 8]        => false  // Its `as_of` is the 9th.
  [1, 2, 8, 9, 10] => false
}
