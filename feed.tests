import tasks
import ./helpers { acme, bolt, directory_after, file_of, march, mining }
import ./symbols { Change, Row }

fn new_directory() -> Directory { directory_after([], holidays: [march(8)]) }

fn bytes_of(file: ReferenceFile) -> List<u8> { file.to_csv().into_bytes() }

test "a new directory needs only today's file, if there is one" {
  expect due_dates(new_directory(), march(3)) == [march(3)]
  expect due_dates(new_directory(), march(6)).is_empty()
}

test "each business day since the last file is due" {
  var directory = new_directory()
  _ = directory.apply(file_of(4, [acme]), march(4))
  expect due_dates(directory, march(10)) == [march(5), march(9), march(10)]
  expect due_dates(directory, march(4)).is_empty()
  expect due_dates(directory, march(1)) fails AheadOfToday { .. }
}

test "yesterday's file doesn't pass for today's" {
  file = file_of(2, [acme])
  expect file_for(march(2), :file(bytes_of(file))) == file
  expect file_for(march(3), :file(bytes_of(file))) fails NotArrived { cause: :earlier_file, .. }
}

test "tomorrow's file doesn't pass for today's" {
  file = file_of(3, [acme])
  expect file_for(march(2), :file(bytes_of(file))) fails NotArrived { cause: :later_file, .. }
}

test "a download that was canceled or broke off says so" {
  expect file_for(march(2), :canceled) fails NotArrived { cause: :canceled, .. }
  expect file_for(march(2), :malformed) fails NotArrived { cause: :broken, .. }
}

test "a download that was interrupted isn't used" {
  answer: Feed.fetch = :cut_short(:file(bytes_of(file_of(2, [acme]))))
  expect file_for(march(2), answer) fails NotArrived { cause: :broken, .. }
}

test "a file that hasn't come says why" {
  _ = file_for(march(2), :not_published) catch e {
    expect "{e}" == "the file for 2027-03-02 hasn't arrived: the venue hasn't published it"
    return
  }

  expect false
}

// The loop that a program runs each morning. It adds to `changes` as it goes, since it may fail.
fn catch_up(edit directory: Directory, today: Date, edit changes: List<Change>) {
  for date in due_dates(directory, today) {
    file = file_for(date, Feed.fetch("reference.venue.example", date))
    changes += directory.apply(file, today)
  }
}

fn outcome(edit directory: Directory, day: Int) -> Text {
  var changes = List<Change>()
  catch_up(edit directory, march(day), edit changes) catch e { return "{e}" }
  changes.size.with_noun("change", "changes")
}

table message_for(fault: Fault) -> Str {
  :late       => "hasn't published"
  :slow       => "took too long"
  :down       => "can't be reached"
  :twice      => "sent an earlier one"
  :truncated  => "may have been cut short"
  :lost_row   => "the row count is 2, but the file has 1"
  :garbled    => "isn't UTF-8"
  :error_page => "has to begin with date"
}

test "each fault leaves the directory at yesterday, until the file comes" with feed {
  fault = each(Fault.all)
  Feed.publish(file_of(1, [acme]))
  Feed.publish(file_of(2, [acme, bolt]), faults: [fault])

  var directory = new_directory()
  expect outcome(edit directory, 1) == "1 change"
  expect outcome(edit directory, 2).contains(message_for(fault))
  expect directory.as_of == march(1) and directory.number_of("US2") is none
  expect outcome(edit directory, 2) == "1 change"
  expect outcome(edit directory, 2) == "0 changes"
  expect Feed.fetch.calls.size == 3
}

test "no fault passes for a file, whatever the rows are" (file: ReferenceFile, fault: Fault)
    with feed {
  Feed.publish(file, faults: [fault])
  expect file_for(file.date, Feed.fetch("venue.example", file.date)) fails _
  answer = Feed.fetch("venue.example", file.date)
  if file.rows.is_empty() {
    expect file_for(file.date, answer) fails Rejected { reasons: [:lists_nothing] }
  } else {
    expect file_for(file.date, answer) == file
  }
}

test "a file with a date in the future doesn't block the real one" with feed {
  var directory = new_directory()
  Feed.publish_bytes(march(1), file_of(400, [acme]).to_csv())
  expect outcome(edit directory, 1)
    == "the file for 2027-03-01 hasn't arrived: the venue sent a later one"
  Feed.publish(file_of(1, [acme]))
  expect outcome(edit directory, 1) == "1 change"
}

fn next_march(day: time.Day) -> Date { Date { year: 2028, month: 3, day } }

// The second file was applied with its own date, a year too late, as today.
fn a_year_ahead() -> Directory {
  directory_after([file_of(1, [acme]), ReferenceFile { date: next_march(2), rows: [acme] }])
}

test "after a wrong date, the morning's loop fails and names both dates" with feed {
  var directory = a_year_ahead()
  message = outcome(edit directory, 2)
  expect message == "the directory has reached 2028-03-02, but today is 2027-03-02"
}

test "asking what's due fails until today catches up with the directory" {
  directory = a_year_ahead()
  today = each(march(2), next_march(1))
  expect due_dates(directory, today) fails AheadOfToday(ahead)
    and ahead == AheadOfToday { as_of: next_march(2), today }

  expect due_dates(directory, next_march(2)).is_empty()
  expect due_dates(directory, next_march(3)) == [next_march(3)]
}

test "a file that comes in place of an earlier one doesn't put a trade on the wrong company"
    with feed {
  // Acme is delisted on the 2nd. Once its ticker has cooled, Acme Mining has it for two days.
  Feed.publish(file_of(1, [acme, bolt]))
  for day in 3..=11 {
    Feed.publish(file_of(day, if day is 9..=10 { [bolt, mining] } else { [bolt] }))
  }

  var directory = new_directory()
  _ = outcome(edit directory, 1)

  // The file for the 2nd is late, and until it comes the venue sends its newest one.
  Feed.publish_bytes(march(2), file_of(11, [bolt]).to_csv())
  _ = outcome(edit directory, 11)
  Feed.publish(file_of(2, [bolt]))
  _ = outcome(edit directory, 11)

  number = directory.find("ACME", march(9)) else panic("it was listed that day")
  expect directory.listing(number)?.security_id == "US3"
}

test "a day whose file never comes holds up the later ones, until it's skipped on purpose"
    with feed {
  for day in [1, 3, 4] { Feed.publish(file_of(day, [acme])) }
  var directory = new_directory()
  _ = outcome(edit directory, 1)
  expect outcome(edit directory, 4).contains("hasn't published") and directory.as_of == march(1)

  _ = directory.apply(file_for(march(3), Feed.fetch("venue.example", march(3))), march(4))
  expect outcome(edit directory, 4) == "0 changes" and directory.as_of == march(4)
}

test "an empty export is rejected, and doesn't shut out the real file" with feed {
  var directory = new_directory(), changes = List<Change>()
  _ = directory.apply(file_of(1, [acme]), march(1))
  Feed.publish(file_of(2, []))
  expect catch_up(edit directory, march(2), edit changes) fails Rejected {
    reasons: [:lists_nothing],
  }

  expect due_dates(directory, march(2)) == [march(2)]

  Feed.publish(file_of(2, [acme]))
  expect outcome(edit directory, 2) == "0 changes"
  expect directory.find("ACME", march(2)) == directory.number_of("US1")
}

test "an export of only empty cells lists nothing too" {
  text = "date,2027-03-02,,\nsecurity_id,ticker,venue,name\n,,,\nend,0,,\n"
  expect file_for(march(2), :file(copy text.bytes)) fails Rejected { reasons: [:lists_nothing] }
}

test "an empty file for another date hasn't arrived" {
  expect file_for(march(2), :file(bytes_of(file_of(each(1, 3), [])))) fails NotArrived { .. }
}

test "a caller who means it can parse an empty file and apply it" {
  var directory = new_directory()
  _ = directory.apply(file_of(1, [acme]), march(1))
  changes = directory.apply(ReferenceFile.parse(bytes_of(file_of(2, []))), march(2))
  expect changes.map(change => change.event) == [:delisted(acme.details)]
}

// A listing, a ticker change, a quiet day, a delisting, and a freed ticker that's used again.
fn first_week() -> List<ReferenceFile> {
  zenith = Row("US1", "ZEN", "XNYS", "Acme")
  [
    file_of(1, [acme, bolt]),
    file_of(2, [zenith, bolt]),
    file_of(3, [zenith, bolt]),
    file_of(4, [zenith]),
    file_of(5, [zenith, mining]),
  ]
}

type Faults = List<Fault> where it.size <= 3

test "whatever the faults, a week brings the same changes, each once" (faults: [Faults; 5])
    with feed {
  var calm = new_directory(), expected = List<Change>()
  for at, file in first_week() {
    expected += calm.apply(file, file.date)
    Feed.publish(file, faults[at])
  }

  // After the first day there's one try each morning, so a backlog builds up.
  var directory = new_directory(), changes = List<Change>()
  for day in [1, 1, 1, 1, 2, 3, 4] + List.filled(13, 5) {
    catch_up(edit directory, march(day), edit changes) catch _ {}
  }

  expect changes == expected and directory.as_of == march(5)
  for number in calm.all_numbers() { expect directory.listing(number) == calm.listing(number) }
}

test "the fake feed can be called from several tasks at once" with feed {
  file = file_of(1, [acme])
  Feed.publish(file, faults: [:late])
  answers =
    simulate(only: [], () => tasks.map([1, 2, 3], _ => Feed.fetch("venue.example", march(1))))
  expect answers.count(answer => answer is :not_published) == 1
  expect answers.count(answer => answer == :file(bytes_of(file))) == 2
}
