import ./helpers {
  acme, bolt, changes_from, cooling_of, directory_after, events_from, file_of, march, maybe_restart,
  number, rejection_text,
}
import ./old_saves { load_hex }

// Changes one listing on a day. The days since the last change had files that changed nothing.
fn Directory.set(edit self, day: Int, security_id: SecurityId, ticker: Ticker?) -> Number {
  for date in (@as_of else march(day)).through(march(day)) {
    if not @has_reached(date) { @reach(date) }
  }

  details =
    ticker.map(each_ticker => Details { ticker: each_ticker, venue: "XNYS", name: "A name" })
  @record(@number_of(security_id), Entry { date: march(day), security_id, details })
}

test "a ticker leads to whoever had it on the day" {
  var directory = Directory(Cooling { business_days: 3 })
  first = directory.set(2, "US1", "ACME")
  expect directory.set(4, "US1", none) == first
  newcomer = directory.set(10, "US2", "ACME")

  expect directory.find("ACME", march(1)) fails Unconfirmed { .. }
  expect directory.find("ACME", march(3)) == first
  expect directory.find("ACME", march(4)) is none
  expect directory.find("ACME", march(10)) == newcomer
  expect directory.find("acme", march(10)) is none
  expect directory.all_numbers() == [first, newcomer]
}

test "it doesn't guess about a day whose file is still to come" {
  var directory = Directory(Cooling { business_days: 3 })
  expect directory.find("ACME", march(1)) fails NotKnownYet { .. }
  _ = directory.set(1, "US1", "ACME")
  expect directory.find("ACME", march(2)) fails NotKnownYet { .. }
}

// In between, US1 left and another company had ACME.
fn two_weeks_apart() -> Directory {
  directory_after([file_of(1, [acme, bolt]), file_of(15, [bolt])])
}

test "a skipped day only has an answer if the files on both sides agree" {
  directory = two_weeks_apart()
  expect directory.find("ACME", march(9)) fails Unconfirmed { .. }
  expect directory.find("BOLT", march(9)) == directory.number_of("US2")
  expect directory.find("NOPE", march(9)) is none

  expect directory.find("ACME", march(1)) == directory.number_of("US1")
  expect directory.find("ACME", march(15)) is none
  expect directory.find("ACME", march(16)) fails NotKnownYet { .. }
}

test "it doesn't guess about a day before its first file" {
  var directory = directory_after([file_of(3, [acme])])
  maybe_restart(edit directory)
  expect directory.find(each("ACME", "NOPE"), march(2)) fails Unconfirmed { .. }
}

test "a first file that lists nothing is still the first file" {
  var directory = directory_after([file_of(1, []), file_of(2, [acme])])
  maybe_restart(edit directory)
  expect directory.find("ACME", march(1)) is none
  expect directory.find("ACME", march(0)) fails Unconfirmed { .. }
}

test "a refusal names the ticker and the date" {
  _ = two_weeks_apart().find("ACME", march(9)) catch e {
    expect "{e}" == "no file confirms who had ACME on 2027-03-09"
    return
  }

  expect false
}

const reshuffled: List<Row> = [
  Row("US1", "ZEN", "XNYS", "Acme"),
  bolt,
  Row("US4", "NEW", "XNYS", "New"),
]

fn without_friday() -> Directory {
  directory_after([file_of(4, [acme, bolt]), file_of(8, reshuffled)])
}

test "a skipped Friday and its weekend stay unconfirmed, after a restart or a file that's too late" {
  var directory = without_friday()
  maybe_restart(edit directory)
  if each(false, true) {
    expect directory.apply(file_of(5, [acme, bolt]), march(8)).is_empty()
  }

  day = march(each(5..=7))
  expect directory.find(each("ACME", "ZEN", "NEW"), day) fails Unconfirmed { .. }
  expect directory.find("BOLT", day) == directory.number_of("US2")
}

test "what's unconfirmed goes by the calendar as it is now" {
  var directory = without_friday()
  day = march(each(5, 6))
  directory.set_cooling(cooling_of(3, [march(5)]))
  expect directory.find("ACME", day) == directory.number_of("US1")
  expect directory.find("ZEN", day) is none

  directory.remove_holiday(march(5))
  expect directory.find(each("ACME", "ZEN"), day) fails Unconfirmed { .. }
}

test "a file that changes no listing still confirms its day and the weekend after it" {
  var directory =
    directory_after([file_of(4, [acme, bolt]), file_of(5, [acme, bolt]), file_of(9, reshuffled)])
  maybe_restart(edit directory)
  expect directory.find("ACME", march(each(5..=7))) == directory.number_of("US1")
  expect directory.find("ACME", march(8)) fails Unconfirmed { .. }
}

test "a file that's dated on a weekend confirms the rest of it, but not the Friday before" {
  directory =
    directory_after([file_of(4, [acme, bolt]), file_of(6, [bolt]), file_of(8, [acme, bolt])])
  expect directory.find("ACME", march(5)) fails Unconfirmed { .. }
  expect directory.find("ACME", march(each(6, 7))) is none
}

test "a gap can run from the first date that there is to the last" {
  first = Date { year: 0, month: 1, day: 1 }
  last = Date { year: 9999, month: 12, day: 31 }
  directory = directory_after([
    ReferenceFile { date: first, rows: [acme, bolt] },
    ReferenceFile { date: last, rows: [bolt] },
  ])
  expect directory.find("ACME", first) == directory.number_of("US1")
  expect directory.find("ACME", march(1)) fails Unconfirmed { .. }
  expect directory.find("ACME", last) is none
}

const four_spellings: List<Text> = ["BRK.B", "BRK B", "BRK/B", "BRK-B"]

fn berkshire(ticker: Ticker) -> Row { Row("US1", ticker, "XNYS", "Berkshire") }
fn brickworks(ticker: Ticker) -> Row { Row("US3", ticker, "XNYS", "Brickworks") }

// On the 1st, Berkshire is BRK.B and number 0, and Bolt is number 1.
fn with_class_b(later: [ReferenceFile]) -> Directory {
  var directory = directory_after([file_of(1, [berkshire("BRK.B"), bolt])] + later)
  maybe_restart(edit directory)
  directory
}

test "a mark may be written in any of four ways, and nothing else is forgiven" {
  directory = if each(false, true) { load_hex(old_saves.with_class_b) } else { with_class_b([]) }
  for ticker in four_spellings { expect directory.find(ticker, march(1)) == number(0) }
  expect directory.find("BOLT", march(1)) == number(1)
  for ticker in ["BRKB", "brk.b", "BRK..B", "BRK_B", "BRK.A", " BRK/B", "BRK/B ", "BO.LT", ""] {
    expect directory.find(ticker, march(1)) is none
  }
}

test "another spelling is refused as the venue's is, under the name that was asked for" {
  directory = with_class_b([])
  february = Date { year: 2027, month: 2, day: 26 }
  expect directory.find("BRK/B", march(2)) fails NotKnownYet { .. }
  expect directory.find("BRK/B", february) fails Unconfirmed { ticker: "BRK/B", .. }
}

test "another spelling follows the ticker from one company to the next" {
  directory = with_class_b([file_of(2, [bolt]), file_of(5, [brickworks("BRK.B"), bolt])])
  expect directory.find("BRK-B", march(1)) == number(0)
  expect directory.find("BRK-B", march(2)) is none
  expect directory.find("BRK-B", march(5)) == number(2)
}

test "a new spelling from the venue is still a ticker change" {
  var directory = with_class_b([])
  expect changes_from(edit directory, 2, [berkshire("BRK-B"), bolt])
    == [Change { number: number(0), security_id: "US1", event: :ticker_changed("BRK.B", "BRK-B") }]

  expect directory.history_of(number(0)).filter_map(entry => entry.details?.ticker)
    == ["BRK.B", "BRK-B"]

  for ticker in four_spellings {
    expect directory.find(ticker, march(each(1, 2))) == number(0)
  }

  expect not directory.has_ticker(number(0), "BRK.B", march(2))
}

test "the files around a gap agree however each spells the ticker" {
  directory = with_class_b([file_of(8, [berkshire("BRK/B"), bolt])])
  for ticker in four_spellings { expect directory.find(ticker, march(3)) == number(0) }
}

test "every spelling is refused in a gap during which the listing left" {
  directory = with_class_b([file_of(8, [bolt])])
  for ticker in four_spellings {
    expect directory.find(ticker, march(3)) fails Unconfirmed { .. }
  }
}

fn forty_letters(mark: Str) -> Text { List.filled(40, "A").join(mark) }

test "a ticker may have many marks, but its first and last characters match exactly" {
  directory = with_class_b([
    file_of(2, [
      berkshire("BRK.B"),
      bolt,
      Row("US3", "AB.PR.C", "XNYS", "Preferred"),
      Row("US4", "ZED-", "XNYS", "Zed"),
      Row("US5", forty_letters("."), "XNYS", "Forty"),
    ]),
  ])

  expect directory.find("AB PR/C", march(2)) == number(2)
  expect directory.find("ZED-", march(2)) == number(3)
  expect directory.find(each("AB.PRC", "ZED.", "ZED "), march(2)) is none
  expect directory.find(forty_letters("/"), march(2)) == number(4)
}

const look_alikes: List<Row> = [berkshire("BRK.B"), bolt, brickworks("BRK-B")]

test "two companies whose tickers are alike each keep their own, and a third spelling is refused" {
  directory = if each(false, true) {
    load_hex(old_saves.with_look_alikes)
  } else {
    directory_after([file_of(1, look_alikes)])
  }

  expect directory.find("BRK.B", march(1)) == number(0)
  expect directory.find("BRK-B", march(1)) == number(2)
  expect directory.find("BRK/B", march(1)) fails Unconfirmed { ticker: "BRK/B", .. }
}

test "a look-alike that's listed later changes no answer for an earlier date" {
  directory = with_class_b([file_of(2, look_alikes)])
  for ticker in four_spellings { expect directory.find(ticker, march(1)) == number(0) }
}

test "a look-alike that's listed during a gap leaves only the exact spelling confirmed" {
  directory = with_class_b([file_of(8, look_alikes)])
  expect directory.find("BRK.B", march(3)) == number(0)
  expect directory.find(each("BRK-B", "BRK/B"), march(3)) fails Unconfirmed { .. }
}

test "two files that each leave a spelling open don't agree on nobody" {
  directory = directory_after([
    file_of(each(1, 2), [bolt]),
    file_of(8, look_alikes),
    file_of(15, look_alikes),
  ])
  expect directory.find("BRK/B", march(each(3, 9))) fails Unconfirmed { .. }
}

// BRK.B is freed on Tuesday the 2nd, and has cooled on Friday the 5th.
fn with_newcomer(ticker: Ticker, from_day: Int) -> Directory {
  var files = List<ReferenceFile>()
  for day in 2..from_day { files.push(file_of(day, [bolt])) }
  for day in from_day..=5 { files.push(file_of(day, [bolt, brickworks(ticker)])) }
  with_class_b(files)
}

test "a freed ticker doesn't lead to a look-alike company until it has cooled" {
  directory = with_newcomer("BRK-B", from_day: 2)
  for ticker in four_spellings {
    expect directory.find(ticker, march(1)) == number(0)
    expect directory.find(ticker, march(5)) == number(2)
  }

  day = march(each(2..=4))
  expect directory.find("BRK-B", day) == number(2)
  expect directory.find(each("BRK.B", "BRK/B"), day) fails Unconfirmed { .. }
}

test "when one of two look-alikes leaves, its reports don't land on the other" {
  var directory =
    directory_after([file_of(1, look_alikes), file_of(2, [bolt, brickworks("BRK-B")])])
  expect directory.find("BRK.B", march(2)) fails Unconfirmed { .. }

  // Nor does it matter what became of the ticker afterwards.
  _ = changes_from(edit directory, 3, look_alikes)
  _ = changes_from(edit directory, 4, [bolt])
  expect directory.find("BRK.B", march(2)) fails Unconfirmed { .. }
}

test "a longer period holds back a look-alike, but not a ticker that was passed on as it is" {
  var passed_on = with_newcomer("BRK.B", from_day: 5)
  passed_on.set_cooling(Cooling { business_days: 10 })
  expect passed_on.find("BRK/B", march(5)) == number(2)

  var look_alike = with_newcomer("BRK-B", from_day: 5)
  look_alike.set_cooling(Cooling { business_days: 10 })
  expect look_alike.find("BRK/B", march(5)) fails Unconfirmed { .. }
}

fn Directory.words_for(self, ticker: Str, date: Date) -> Text {
  _ = @find(ticker, date) catch e { return "{e}" }
  "not refused"
}

const x_dot_a = Row("US1", "X.A", "XNYS", "Class A")
const x_dash_a = Row("US3", "X-A", "XNYS", "Preferred A")

test "a spelling that could mean two companies isn't blamed on a missing file" {
  directory = directory_after([file_of(1, [x_dot_a, x_dash_a]), file_of(2, [x_dash_a])])
  expect directory.words_for("X/A", march(1)) == "X/A could mean two companies on 2027-03-01"
  expect directory.words_for("X.A", march(2)) == "X.A could mean two companies on 2027-03-02"
  expect directory.words_for("X/A", march(-2)) == "no file confirms who had X/A on 2027-02-26"
}

test "on a skipped day, a spelling could mean two companies only if the earlier file says so" {
  both = [x_dot_a, x_dash_a]
  expect directory_after([file_of(1, both), file_of(3, both)]).words_for("X/A", march(2))
    == "X/A could mean two companies on 2027-03-02"

  expect directory_after([file_of(1, [x_dot_a]), file_of(3, both)]).words_for("X/A", march(2))
    == "no file confirms who had X/A on 2027-03-02"
}

test "a program can tell the two causes apart" {
  var directory = directory_after([file_of(1, [x_dot_a, x_dash_a]), file_of(3, [])])
  maybe_restart(edit directory)
  expect directory.find("X/A", march(each(1, 2))) fails Unconfirmed { cause: :two_companies, .. }
  expect directory.find("X.A", march(each(0, 2))) fails Unconfirmed { cause: :no_file, .. }
}

test "a ticker that's freed twice cools twice, and a lookup goes by the spell before its date" {
  var directory = directory_after([])
  for day in [1, 2, 3, 4, 5, 8, 9] {
    rows: List<Row> = if day is 1 | 8 { [x_dot_a, x_dash_a] } else { [x_dash_a] }
    _ = changes_from(edit directory, day, rows)
  }

  if each(false, true) {
    rows = [x_dash_a, Row("US4", "X.A", "XNYS", "Newcomer")]
    expect rejection_text(edit directory, 10, rows)
      == "US4 can't have X.A, which is cooling until 2027-03-12"

    expect events_from(edit directory, 12, rows) == [:listed(rows[1].details)]
  }

  expect directory.words_for("X/A", march(4)) == "X/A could mean two companies on 2027-03-04"
  expect directory.words_for("X/A", march(9)) == "X/A could mean two companies on 2027-03-09"
  expect directory.find("X/A", march(5)) == number(1)
  expect directory.find("X.A", march(8)) == number(0)
}
