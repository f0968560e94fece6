test "lengths are read in meters, to the centimeter" {
  expect coordinate("-12.5") == -1250 and coordinate("10000000") == 1_000_000_000
  expect coordinate(each("10000000.01", "1.234", "east", "")) fails Invalid { .. }
  expect coordinate("1e3") == 100_000
  expect positive_length("0.01") == 1
  expect positive_length(each("0", "-1")) fails Invalid { .. }
}

test "times are read with or without seconds" {
  expect clock_time("9:30") == 34_200 and clock_time("25:00:07") == 90_007
  expect clock_time(
    each("9", "9:5", "9:60", "9:30:60", "-1:00", "1:02:03:04", "277778:00")
  ) fails Invalid { .. }
  expect clock_time("9223372036854775807:00") fails Invalid { .. }
}

test "a printed time reads back" (second: Second) {
  expect clock_time(clock_text(second)) == second
}

test "a duration is a whole number of seconds" {
  expect whole_seconds("1h30m") == 5400
  expect whole_seconds(each("1.5s", "-5s", "soon", "40y")) fails Invalid { .. }
}

test "blank lines and comments are skipped, but counted" {
  expect each_statement(
    "# a map\n\n  bad  words\n",
    words => fail invalid(words.join("+")),
  ) fails InvalidLine { number: 3, reason: "bad+words" }
}
