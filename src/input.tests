test "lengths are read in meters, to the centimeter" {
  expect coordinate("-12.5") == -1250 and coordinate("10000000") == 1_000_000_000
  expect coordinate(each("10000000.01", "1.234", "east", "")) fails Invalid { .. }
  expect coordinate("1e3") == 100_000
  expect positive_length("0.01") == 1
  expect positive_length(each("0", "-1")) fails Invalid { .. }
}

test "times are read with or without seconds" {
  expect clock_time("9:30") == 34_200 and clock_time("25:00:07") == 90_007
  expect clock_time(
    each("9", "9:5", "9:60", "9:30:60", "-1:00", "1:02:03:04", "277778:00")
  ) fails Invalid { .. }
  expect clock_time("9223372036854775807:00") fails Invalid { .. }
}

test "a printed time reads back" (second: Second) {
  expect clock_time(clock_text(second)) == second
}

test "a duration is a whole number of seconds" {
  expect whole_seconds("1h30m") == 5400
  expect whole_seconds(each("1.5s", "-5s", "soon", "40y")) fails Invalid { .. }
}

test "blank lines and comments are skipped, but counted" {
  expect each_statement(
    "# a map\n\n  bad  words\n",
    words => fail invalid(words.join("+")),
  ) fails InvalidLine { number: 3, reason: "bad+words" }
}

table Ending      | text: Str {
  line_feed       | "\n"
  carriage_return | "\r"
  both            | "\r\n"
}

type Line = statement | comment | spaces | empty

test "each statement is read, and has its line's number, however the lines end" (
  lines: List<(Line, Ending)>,
  is_last_ended: Bool,
) {
  var text: Text = each("", "\u{feff}"), numbers = List<Int>()
  for index, (line, ending) in lines {
    if line is :statement { numbers.push(index + 1) }
    match line {
      :statement => text.add("line {index + 1}")
      :comment => text.add("# a remark")
      :spaces => text.add("  ")
      // With nothing between them, these two endings would be one.
      :empty => if text.ends_with("\r") and ending is :line_feed { text.add(" ") }
    }

    if is_last_ended or index < lines.size - 1 { text.add(ending.text) }
  }

  var statements = List<Text>()
  each_statement(text, words => statements.push(words.join("+")))
  expect statements == numbers.map(number => "line+{number}")

  number = numbers.last() else return
  expect each_statement(text, words => {
    if words[1] == "{number}" { fail invalid("the last") }
  }) fails InvalidLine { number, reason: "the last" }
}
