fn ra(text: Str) -> Text { RightAscension.read(text).map(it => "{it}") else "refused" }
fn dec(text: Str) -> Text { Declination.read(text).map(it => "{it}") else "refused" }

test "a right ascension can be written in hours or in degrees" {
  expect ra(each("13:25:27.6", " 13 25 27.60 ", "13h25m27.6s", "201.365", "201.365°"))
    == "13:25:27.60"
  expect ra(each("13.5h", "13:30", "202d30m")) == "13:30:00.00"
  expect ra("23:59:59.999") == "00:00:00.00"
}

test "a declination keeps its sign, even within a degree of the equator" {
  expect dec(each("-43:01:09", "−43° 01′ 09\u{2033}", "-43d01m09s", `-43 1' 9"`)) == "-43:01:09.0"
  expect dec(each("-00:30:00", "-0.5")) == "-00:30:00.0"
  expect dec(each("90", "+90:00")) == "+90:00:00.0"
}

test "what isn't a position is refused" {
  expect ra(each("", "24:00", "360", "-1", "12:60", "1:2:3:4", "1.5:30", "1e2", "noon"))
    == "refused"
  expect dec(each("", "-", "90:00:01", "-91", "--5", "10:-5", "10:10:60", "5h")) == "refused"
}

test "a position reads back from its text" (position: Position) {
  expect at("{position.ra}", "{position.dec}") == position
}

test "a unit in the wrong place is refused, and isn't read as degrees" {
  expect dec(each("30s", "30m", "10d30s", "10::30")) == "refused"
  expect ra(each("30m", "h13", "13h30s")) == "refused"
  expect ra("13:") == "13:00:00.00"
}
