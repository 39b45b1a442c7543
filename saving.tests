import ./helpers { acme, bolt, file_of, march }

// ACME has changed hands, BOLT is cooling, and the last file brought no changes.
fn busy() -> Directory {
  var directory = Directory(Cooling { business_days: 3 })
  mining = Row("US3", "ACME", "XNYS", "Acme Mining")
  zenith = Row("US1", "ZEN", "XNYS", "Acme")
  for file in [
    file_of(1, [bolt, acme]),
    file_of(2, [zenith, bolt]),
    file_of(8, [mining, zenith]),
    file_of(9, [mining, zenith]),
  ] {
    _ = directory.apply(file, file.date) catch e { panic("{e}") }
  }

  directory
}

fn load(saved: [u8]) -> Directory? { bytes.try_decode<Directory>(saved) }

test "a loaded directory is the same, and carries on as the saved one would" {
  var directory = busy()
  var loaded = load(bytes.encode(directory)) else panic("it was just saved")
  expect loaded.is_same_as(directory)

  newcomer = [Row("US4", "BOLT", "XNAS", "Bolt Two")]
  expect loaded.apply(file_of(10, newcomer), march(10)) fails Rejected { .. }
  expect loaded.apply(file_of(11, newcomer), march(11))
    == directory.apply(file_of(11, newcomer), march(11))
}

test "a directory that has had no file can be saved" {
  directory = Directory(Cooling { business_days: 3 })
  expect load(bytes.encode(directory)) is some(loaded) and loaded.is_same_as(directory)
}

test "a save that's cut short isn't loaded" {
  saved = bytes.encode(busy())
  for size in 0..saved.size { expect load(saved[..size]) is none }
}

type Damage = shared_ticker | other_number | out_of_order | early_date | no_date

test "a history that breaks a rule isn't loaded" {
  var saved = busy().stand_in()
  expect Directory.from_stand_in(saved) is not none
  match each(Damage.all) {
    :shared_ticker => saved.journal[1].entry.details = bolt.details
    :other_number => saved.journal[0].number += 1
    :out_of_order => saved.journal[2].entry.date = march(9)
    :early_date => saved.as_of = march(7)
    :no_date => saved.as_of = none
  }

  expect Directory.from_stand_in(saved) is none
}
