import ./input { clock_time }
import ./notice { Second }
import ./radio { Conditions }
import ./towns { next_time, on_the_road, random_town }

const moved =
  "notice moved by ann at 0:00 home museum radius 100.5 lifetime 5m says Use the side door."

fn report_of(people: Str, notices: Str = moved) -> Text {
  scenario = on_the_road(people, notices)
  text(scenario, outcomes.simulate(scenario, 1, Conditions { range: 1000 }))
}

test "the report lists each visitor in the order that they entered" {
  people = """
    walk ann at 0:00 speed 1 route cafe wait 10m
    walk bo  at 0:01 speed 1 route west cafe
    walk cy  at 0:00 speed 2 route east west
    walk di  at 0:02 speed 2 route east museum
    """
  expect report_of(people) == """
    moved: Use the side door.
    Posted by ann at 0:00:00, for 100.5 m around museum, until 0:05:00.
    Died out at 0:05:00, when its lifetime ended.
    3 visitors: 1 in time, 1 too late, 1 never told.

    walker  entered  told     by   at home point  result
    cy      0:00:50  0:02:00  ann  0:01:40        too late
    bo      0:02:40  0:03:20  ann  -              in time
    di      0:02:50  -        -    0:03:40        never told

    """
}

test "the report says how a notice died early, and if it had been missing before" {
  expect report_of("walk ann at 0:00 speed 2 route museum east museum west") == """
    moved: Use the side door.
    Posted by ann at 0:00:00, for 100.5 m around museum, until 0:05:00.
    Missing from its area for 99s in all, but came back.
    Died out early at 0:04:11, when ann carried the last copy out of the area.
    Nobody else was in its area.

    """

  both =
    report_of("walk ann at 0:00 speed 1 route museum", "{moved}\n{moved.replace("moved", "b")}")
  expect both.contains("at 0:00:00, when ann had a full phone, which dropped the last copy")
  expect both.contains("at 0:00:01, when ann finished walking with the last copy")
}

test "a version is replaced if it's in its area in its last second, and otherwise died early" {
  (wait, ending) = each(("59s", "Replaced at 0:01:00."), ("58s", "Died out early at 0:00:59,"))
  people = "walk ann at 0:00 speed 1 route museum wait {wait}\nwalk bo at 0:01 speed 1 route cafe"
  lines = report_of(people, "{moved}\nupdate moved by bo at 0:01 says Go round.").lines()
  expect lines[2].starts_with(ending)
  expect lines[5] == "moved, version 2: Go round."
  expect lines[6] == "Posted by bo at 0:01:00, for 100.5 m around museum, until 0:05:00."
}

test "a second's postings go by the file's order, and the sections by notice" {
  other = "notice other by ann at 0:01 home museum radius 9 lifetime 1m says Other"
  withdrawal = "withdraw moved by ann at 0:01"
  (second, third, dropped) = each((other, withdrawal, "other:"), (withdrawal, other, "moved, w"))
  report = report_of("walk ann at 0:00 speed 1 route museum wait 5m", "{moved}\n{second}\n{third}")
  sections = report.split_text("\n\n").list()
  expect sections.map(part => part.cut('\n').0)
    == ["moved: Use the side door.", "moved, withdrawn.", "other: Other"]
  expect sections.all(part => part.contains("had a full phone") == part.starts_with(dropped))
}

test "each version of an urgent notice is posted as urgent, and the report has no other change" {
  people = "walk ann at 0:00 speed 1 route museum wait 5m\nwalk bo at 0:00 speed 1 route cafe east"
  notices = "{moved}\nupdate moved by bo at 0:01 says Go round.\nwithdraw moved by ann at 0:02"
  expect report_of(people, notices.replace("5m says", "5m urgent says"))
    == report_of(people, notices).replace("Posted by", "Posted as urgent by")
}

fn read_time(cell: Str) -> Second? {
  if cell == "-" { none } else { clock_time(cell) }
}

// In a random town, walker n is called wn.
fn read_walker(name: Str) -> PhoneId {
  PhoneId(name.trim_prefix("w").to_int() else panic("that isn't a walker"))
}

fn read_presence(line: Str) -> outcomes.Presence? {
  ["Died", "out", "early", "at", time, "when", name, verb, ..] =
    line.words().list() else return none
  cause: outcomes.Cause = match verb {
    "carried" => :left_area
    "finished" => :walk_ended
    "had" => :dropped
    else => panic("that isn't a cause")
  }

  :lost(outcomes.Loss { time: clock_time(time.trim_suffix(",")), holder: read_walker(name), cause })
}

fn read_visit(row: Str) -> (PhoneId, Visit, Text) {
  words = row.words().list()
  told = read_time(words[2]).map(time => outcomes.Told { time, by: read_walker(words[3]) })
  visit = Visit { entered: clock_time(words[1]), reached_home: read_time(words[4]), told }
  (read_walker(words[0]), visit, words[5..].join(" "))
}

test "the outcomes of a random town can be read back from its report" (seed: Int) {
  scenario = random_town(seed)
  results = outcomes.simulate(scenario, 2, Conditions { range: 2000, loss: 20, max_delay: 1, seed })
  report = text(scenario, results)
  sections = report.split_text("\nPosted ").list()[1..]
  expect sections.size == results.size

  for index, outcome in results {
    posting = scenario.postings[index]
    (id, version) = (Int(posting.notice.id), posting.notice.version)
    place =
      scenario.postings.count(other => (Int(other.notice.id), other.notice.version) < (id, version))
    lines = sections[place].lines()
    title = match posting.notice.text {
      none => ", withdrawn."
      some(says) => if version > 1 { ", version {version}: {says}" } else { ": {says}" }
    }

    expect report.contains("{posting.name}{title}\nPosted {lines[0]}\n")
    how = if posting.notice.is_urgent { "as urgent by" } else { "by" }
    expect lines[0].starts_with("{how} w{Int(posting.poster)} at {clock_text(posting.time)},")

    gaps = lines.filter(line => line.starts_with("Missing"))
    expect gaps.size == min(outcome.gap_seconds, 1)
    expect gaps.all(line => line.contains(" for {outcome.gap_seconds}s "))

    ending = lines[1 + gaps.size]
    if outcome.presence is :lost(_) {
      expect read_presence(ending) == outcome.presence
    } else if next_time(scenario, posting) is some(time) {
      expect ending == "Replaced at {clock_text(time)}."
    } else {
      expect ending.starts_with("Died out at {clock_text(posting.notice.expires)},")
    }

    stale = lines[2 + gaps.size].strip_prefix("An older version was last held in the area at ")
    expect stale.map(time => clock_time(time.trim_suffix("."))) == outcome.older_last_held
    totals_line = gaps.size + if stale is none { 2 } else { 3 }

    // The table lies between two blank lines, below its headings.
    rows = if outcome.visits.is_empty() {
      []
    } else {
      lines[totals_line + 3..].split_where(line => line.is_empty())[0]
    }

    expect rows.map(row => read_visit(row)) == outcome.visits.map((walker, visit) => {
      (walker, Visit { ..visit, told_older: none }, "{visit.verdict().text}")
    })

    kinds = ["in time", "too late", "never told", "misled"]
    counts = kinds.first_items(if version == 1 { 3 } else { 4 })
      .map(result => { "{rows.count(row => row.ends_with(result))} {result}" })

    totals = lines[totals_line]
    if rows.is_empty() {
      expect totals == "Nobody else was in its area."
    } else {
      expect totals.starts_with("{rows.size} visitor")
        and totals.ends_with(": {counts.join(", ")}.")
    }
  }
}

test "a town where every notice is urgent fares just like one where none is" (seed: Int) {
  (capacity, conditions) = (each(1, 3), Conditions { range: 3000, loss: 20, max_delay: 2, seed })
  var scenario = random_town(seed), reports = List<Text>()
  for is_urgent in [false, true] {
    for edit posting in scenario.postings { posting.notice.is_urgent = is_urgent }
    reports.push(text(scenario, outcomes.simulate(scenario, capacity, conditions)))
  }

  expect reports[1] == reports[0].replace("Posted by", "Posted as urgent by")
}

test "every count in a totals line has commas" {
  told = outcomes.Told { time: 5, by: PhoneId(0) }
  visits = List.filled(1173, Visit { entered: 0, told })
    + List.filled(1000, Visit { entered: 0, reached_home: 4, told })
    + List.filled(2001, Visit { entered: 0 })
  expect totals(visits, 1) == "4,174 visitors: 1,173 in time, 1,000 too late, 2,001 never told."

  misled = List.filled(1000, Visit { entered: 0, reached_home: 4, told_older: 0 })
  expect totals(misled, 2) == "1,000 visitors: 0 in time, 0 too late, 0 never told, 1,000 misled."
}

test "a gap of one second is reported" {
  people = "walk ann at 0:00 speed 100 route museum east museum wait 5m"
  expect report_of(people).contains("Missing from its area for 1s in all")
}

test "a name or a text can't send control codes to the terminal" {
  people = "walk ann at 0:00 speed 1 route museum\nwalk \u{1b}[2J at 0:00 speed 1 route museum"
  expect not report_of(people, "{moved}\u{1b}[2J").contains("\u{1b}")
}

expect report_of("", "") == "No notices were posted.\n"

test "a direction mark in a notice's text is printed as U+FFFD" {
  mark = each("\u{200e}", "\u{200f}", "\u{202e}", "\u{61c}")
  people = "walk ann at 0:00 speed 1 route museum"
  expect report_of(people, "{moved} a{mark}b").contains(" a\u{fffd}b\n")
}
