import ./cooling { Calendar, Cooling }
import ./helpers { acme, file_of, march }

fn new_directory() -> Directory {
  Directory(Cooling { business_days: 3, calendar: Calendar { holidays: Set.of([march(8)]) } })
}

fn bytes_of(file: ReferenceFile) -> List<u8> { file.to_csv().into_bytes() }

test "a new directory needs only today's file, if there is one" {
  expect due_dates(new_directory(), march(3)) == [march(3)]
  expect due_dates(new_directory(), march(6)).is_empty()
}

test "each business day since the last file is due" {
  var directory = new_directory()
  _ = directory.apply(file_of(4, [acme]), march(4))
  expect due_dates(directory, march(10)) == [march(5), march(9), march(10)]
  expect due_dates(directory, march(4)).is_empty() and due_dates(directory, march(1)).is_empty()
}

test "yesterday's file doesn't pass for today's" {
  file = file_of(2, [acme])
  expect file_for(march(2), :file(bytes_of(file))) == file
  expect file_for(march(3), :file(bytes_of(file))) fails NotArrived { cause: :earlier_file, .. }
}

test "a download that was interrupted isn't used" {
  answer: Feed.fetch = :cut_short(:file(bytes_of(file_of(2, [acme]))))
  expect file_for(march(2), answer) fails NotArrived { cause: :broken, .. }
}

test "a file that hasn't come says why" {
  _ = file_for(march(2), :not_published) catch e {
    expect "{e}" == "the file for 2027-03-02 hasn't arrived: the venue hasn't published it"
    return
  }

  expect false
}
