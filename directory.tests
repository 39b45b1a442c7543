import ./feed
import ./helpers {
  acme, bolt, changes_from, cooling_of, directory_after, file_of, march, maybe_restart, mining,
  reasons_against_file,
}

// An IdMap has no `==`, so neither does a Directory. This reads private fields, which keeps it out
// of helpers.tests.
pub fn are_same(a: Directory, b: Directory) -> Bool {
  (a.cooling, a.as_of, a.file_dates, a.numbers, a.holders)
      == (b.cooling, b.as_of, b.file_dates, b.numbers, b.holders)
    and a.spellings == b.spellings
    and a.listings.values == b.listings.values
}

test "a number can be stored as an integer, and still finds a delisted security" {
  var directory = directory_after([])
  stored = changes_from(edit directory, 1, [acme])[0].number.number()
  _ = changes_from(edit directory, 2, [])
  expect directory.listing(Number.from_number(stored))?.security_id == "US1"
  expect directory.listing(Number.from_number(stored + 1)) is none
}

fn december(day: time.Day) -> Date { Date { year: 2027, month: 12, day } }

const next_year = Date { year: 2028, month: 1, day: 17 }

// ACME is freed on Thursday the 23rd, and the 24th and the 31st are holidays.
fn after_christmas() -> Directory {
  files = [
    ReferenceFile { date: december(22), rows: [acme, bolt] },
    ReferenceFile { date: december(23), rows: [bolt] },
    ReferenceFile { date: december(27), rows: [bolt] },
  ]

  var directory = directory_after(files, holidays: [december(31), december(24)])
  maybe_restart(edit directory)
  directory
}

// Returns the reasons that another company can't have ACME on the 28th.
fn reasons_against_newcomer(edit directory: Directory) -> List<Reason> {
  file = ReferenceFile { date: december(28), rows: [bolt, mining] }
  reasons_against_file(edit directory, file, today: file.date)
}

test "giving only next year's holidays, or only a period, doesn't cut a cooling short" {
  var directory = after_christmas()
  before = copy directory
  cooling = cooling_of(each(3, 4), List.filled(each(0, 1), next_year))
  expect directory.set_cooling(cooling) fails MissingHolidays(missing)
    and missing.dates == [december(24), december(31)]

  expect are_same(directory, before)
  expect reasons_against_newcomer(edit directory) == [:ticker_cooling("ACME", "US3", december(29))]
}

test "the holidays that are missing are named in words" {
  expect "{MissingHolidays { dates: [december(24), december(31)] }}"
    == "the calendar leaves out holidays that the directory has: 2027-12-24, 2027-12-31"
}

test "a calendar may add holidays, and one is taken away by its date" {
  var directory = after_christmas()
  holidays = [december(24), december(31), next_year]
  directory.set_cooling(cooling_of(4, holidays))
  expect reasons_against_newcomer(edit directory) == [:ticker_cooling("ACME", "US3", december(30))]

  directory.set_cooling(cooling_of(3, holidays))
  before = copy directory
  directory.remove_holiday(december(23))
  expect are_same(directory, before)

  directory.remove_holiday(december(24))
  maybe_restart(edit directory)
  expect directory.cooling == cooling_of(3, [december(31), next_year])
  expect reasons_against_newcomer(edit directory).is_empty()
}

test "a holiday on a weekend has to be kept too, and a day that stops being one is due" {
  var directory = directory_after([file_of(1, [acme])], holidays: [march(2), march(6)])
  expect feed.due_dates(directory, march(3)) == [march(3)]
  expect directory.set_cooling(cooling_of(3, [march(2)])) fails MissingHolidays(missing)
    and missing.dates == [march(6)]

  directory.remove_holiday(march(2))
  expect feed.due_dates(directory, march(3)) == [march(2), march(3)]
}
