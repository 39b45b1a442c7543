import system { FakeDisk, FakeEnv, FakeLog, FakeStdout }
import ../symbols { ReferenceFile, Row }

const readme: [u8] = embed "../README.md"
const source: [u8] = embed "main.stet"

with Fs, Disk, FileInfo, FileControl = FakeDisk.new()

// Returns the exit code, and what was printed.
fn run_on(today: Str) -> (u8, Text) {
  var stdout = FakeStdout.new(), env = FakeEnv { arguments: [today] }
  code = with Console = edit stdout, Log = FakeLog.new(), Env = take env { main() }
  (code, stdout.out.utf8_lossy())
}

test "README.md shows this program, as a user would import the package" {
  expect readme.contains(
    source.replace("../symbols", "backoffice/symbols").replace("../feed", "backoffice/symbols/feed")
  )
}

test "README.md shows what it prints" {
  var session = ""
  for today in ["2027-03-01", "2027-03-02"] {
    (code, printed) = run_on(today)
    expect code == 0
    session += "$ stet run -- {today}\n{printed}"
  }

  expect readme.contains("```text\n{session}```")
}

test "no number is printed if it can't be saved" {
  Fs.fullness = :full
  expect run_on("2027-03-01") == (1, "")
}

test "a bad delivery is put right on the next try" with feed {
  monday = Date { year: 2027, month: 3, day: 1 }
  tuesday = Date { ..monday, day: 2 }
  Feed.publish(ReferenceFile { date: monday, rows: [Row("US1", "ACME", "XNYS", "Acme")] })
  Feed.publish(
    ReferenceFile { date: tuesday, rows: [Row("US1", "ZEN", "XNYS", "Zenith")] },
    faults: [each(feed.Fault.all)],
  )

  catch_up(monday)
  catch_up(tuesday) catch _ {}
  expect load().as_of == monday
  catch_up(tuesday)
  expect load().find("ZEN", tuesday) == load().find("ACME", monday)
}
