fn picked(text: Str) -> (Int, Int)? {
  pick = Pick.read(text) else panic("the form was refused")
  pick.in_race(60).map(span => (span.first, span.last))
}

test "a moment or a stretch includes both its ends" {
  expect picked(each("5", "5-5", "05")) == (5, 5)
  expect picked("40-60") == (40, 60)
  expect picked("1-end") == (1, 61)
  expect picked(each("end", "end-end")) == (61, 61)
}

test "a tick past the last picks nothing" {
  expect picked(each("61", "60-61", "61-end", "1-99999999999999999999")) is none
}

test "tick 0, a backward stretch and other forms are refused" {
  expect Pick.read(each("0", "0-5", "0-end", "6-5", "end-5")) is none
  expect Pick.read(each("", "-", "5-", "-5", "+5", " 5", "1-2-3", "1.5", "1,000", "End")) is none
}
