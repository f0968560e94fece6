// The report that the command prints.
import printf
import unicode
import ./input { clock_text }
import ./neighbors { PhoneId }
import ./notice { Version }
import ./outcomes { Outcome, Verdict, Visit }
import ./postings { Posting }
import ./simulation { Scenario }

pub fn text(scenario: Scenario, outcomes: [Outcome]) -> Text {
  if outcomes.is_empty() { return "No notices were posted.\n" }

  // A notice's versions stay together, wherever their lines are in the file.
  order = List
    .filled_by(outcomes.size, index => index)
    .sorted_by(index => { Int(scenario.postings[index].notice.id) })

  order.map(index => section(scenario, scenario.postings[index], outcomes[index])).join("\n")
}

fn section(scenario: Scenario, posting: Posting, outcome: Outcome) -> Text {
  poster = name_of(scenario, posting.poster)
  posted = if posting.notice.is_urgent { "Posted as urgent" } else { "Posted" }
  var lines: List<Text> = [
    heading(posting),
    "{posted} by {poster} at {clock_text(posting.time)}, for {meters(posting.notice.area.radius)} m"
      + " around {posting.home_name}, until {clock_text(posting.notice.expires)}.",
  ]
  if outcome.gap_seconds > 0 {
    lines.push("Missing from its area for {outcome.gap_seconds}s in all, but came back.")
  }

  lines.push(death(scenario, posting, outcome))
  if outcome.older_last_held is some(time) {
    lines.push("An older version was last held in the area at {clock_text(time)}.")
  }

  lines.push(totals(outcome.visits.values(), posting.notice.version))

  summary = lines.map(line => "{printf.replace_control_chars(line)}\n").join("")
  if outcome.visits.is_empty() { summary } else { "{summary}\n{visit_table(scenario, outcome)}" }
}

fn heading(posting: Posting) -> Text {
  says = posting.notice.text else return "{posting.name}, withdrawn."
  version = posting.notice.version
  if version == 1 { "{posting.name}: {says}" } else { "{posting.name}, version {version}: {says}" }
}

fn meters(centimeters: Size) -> Text {
  input.Meters.units(centimeters).text().without_trailing_zeros()
}

fn death(scenario: Scenario, posting: Posting, outcome: Outcome) -> Text {
  :lost(loss) = outcome.presence else {
    if posting.replaced is some(time) { return "Replaced at {clock_text(time)}." }
    return "Died out at {clock_text(posting.notice.expires)}, when its lifetime ended."
  }

  what = match loss.cause {
    :left_area => "carried the last copy out of the area"
    :walk_ended => "finished walking with the last copy in the area"
    :dropped => "had a full phone, which dropped the last copy in the area"
  }

  "Died out early at {clock_text(loss.time)}, when {name_of(scenario, loss.holder)} {what}."
}

fn totals(visits: [Visit], version: Version) -> Text {
  if visits.is_empty() { return "Nobody else was in its area." }

  verdicts = Verdict.all.filter(verdict => version > 1 or verdict is not :misled)
  counts = verdicts.map(verdict => {
    "{visits.count(visit => visit.verdict() == verdict).with_commas()} {verdict.text}"
  })

  "{visits.size.with_noun("visitor", "visitors")}: {counts.join(", ")}."
}

fn visit_table(scenario: Scenario, outcome: Outcome) -> Text {
  var rows: List<List<Text>> = [["walker", "entered", "told", "by", "at home point", "result"]]
  for walker, visit in outcome.visits {
    rows.push([
      name_of(scenario, walker),
      clock_text(visit.entered),
      visit.told.map(told => clock_text(told.time)) else "-",
      visit.told.map(told => name_of(scenario, told.by)) else "-",
      visit.reached_home.map(time => clock_text(time)) else "-",
      visit.verdict().text,
    ])
  }

  unicode.format_table(rows, [])
}

fn name_of(scenario: Scenario, walker: PhoneId) -> Text { scenario.walks[Int(walker)].name }
