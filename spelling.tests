fn key_text(ticker: Str) -> Text? { (try key_of(ticker)).into_text() }

test key_text {
  "BRK.B"   => "BRK.B"
  "BRK B"   => "BRK.B"
  "BRK/B"   => "BRK.B"
  "BRK-B"   => "BRK.B"
  "A-B"     => "A.B"
  "AB PR/C" => "AB.PR.C"
  "brk-b"   => "brk.b"
  "BRK -B"  => "BRK..B"
  " BRK-B " => " BRK.B "
  "-/-"     => "-.-"
  "É-é"     => "É.é"
}

test "a ticker with no mark inside it has no key" {
  expect key_of(each("", "A", "-", "--", "BOLT", "BRK_B", "ZED-", "/ZED", " ZED ", "A–B")) is none
}
