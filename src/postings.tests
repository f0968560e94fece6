import ./input { InvalidLine }
import ./samples { at }

// Bo is 60 m from the museum at 9:01, and is gone after 9:01:40.
fn postings_of(text: Str) -> List<Posting> {
  map = streets.parse("place museum 0 0\nplace gate 100 0\nstreet museum gate")
  people = "walk ann at 8:00 speed 1 route gate\nwalk bo at 9:00 speed 1 route museum gate"
  parse(text, map, walks.parse(people, map))
}

const moved = "notice moved by bo at 9:01 home museum radius 60 lifetime 1h says Use door #2."

test "a notice expires a lifetime after it's posted" {
  area = Area { home: at(0), radius: 6000 }
  notice = Notice { id: NoticeId(0), area, expires: 36_060, text: "Use door #2." }
  expect postings_of(moved)
    == [Posting { name: "moved", home_name: "museum", poster: PhoneId(1), time: 32_460, notice }]
}

test "a notice that couldn't be posted is a mistake" {
  (word, wrong, reason) = each(
    ("bo", "cy", "there's no walker called cy"),
    ("9:01", "9:02", "bo isn't out walking at 9:02:00"),
    ("60", "59.99", "bo is outside the notice's area at 9:01:00"),
    ("museum", "zoo", "there's no place called zoo"),
    ("1h", "0s", "a lifetime has to be at least a second"),
    (" Use door #2.", "", "expected `{usage}`"),
  )
  expect postings_of(moved.replace(word, wrong)) fails InvalidLine { number: 1, reason }
}

test "two notices can't share a name" {
  expect postings_of("{moved}\n{moved}") fails InvalidLine { number: 2, .. }
}

const early = "notice moved by bo at 9:00 home museum radius 60 lifetime 2m says Use door #2."
const update = "update moved by bo at 9:00:30 says Use  door #3."
const withdrawal = "withdraw moved by bo at 9:01"

test "an update or a withdrawal is the next version, with the same area and expiry" {
  other = early.replace("moved", "other")
  [first, between, second, third] =
    postings_of("{early}\n{other}\n{update}\n{withdrawal}") else panic("there are four statements")
  expect second.notice == Notice { ..first.notice, version: 2, text: "Use door #3." }
  expect third.notice == Notice { ..first.notice, version: 3, text: none }
  expect between.notice.id != first.notice.id and between.replaced is none
  expect [first.time, second.time, third.time] == [32_400, 32_430, 32_460]
  expect [first.end(), second.end(), third.end()] == [32_430, 32_460, 32_520]
}

test "a change may come a second after the previous version, and in the notice's last second" {
  expect postings_of("{early.replace("2m", "2s")}\nwithdraw moved by bo at 9:00:01").size == 2
}

test "a change that couldn't be posted is a mistake" {
  (change, reason) = each(
    ("door by bo at 9:01", "there's no notice called door on an earlier line"),
    ("moved by cy at 9:01", "there's no walker called cy"),
    ("moved by ann at 9:01", "ann isn't out walking at 9:01:00"),
    ("moved by bo at 9:01:01", "bo is outside the notice's area at 9:01:01"),
    ("moved by bo at 9:00:30", "this has to be after the previous version, at 9:00:30"),
    ("moved by bo at 9:00:29", "this has to be after the previous version, at 9:00:30"),
    ("moved by bo at 9:02", "this has to be before moved expires, at 9:02:00"),
    ("moved by bo at noon", "expected a time such as 9:30 or 9:30:15, not noon"),
  )
  line = each("update {change} says Hello", "withdraw {change}")
  expect postings_of("{early}\n{update}\n{line}") fails InvalidLine { number: 3, reason }
}

test "an update needs a text, and a withdrawal has none" {
  (line, form) = each(
    ("update", update_usage),
    ("update moved by bo at 9:01 says", update_usage),
    ("update moved by bo at 9:01 radius 5 says Hello", update_usage),
    ("withdraw moved", withdraw_usage),
    ("withdraw moved by bo at 9:01 says Sorry", withdraw_usage),
  )
  expect postings_of("{early}\n{line}") fails InvalidLine { number: 2, reason: "expected `{form}`" }
}

test "a change comes after its notice's line, and nothing follows a withdrawal" {
  expect postings_of("{update}\n{early}") fails InvalidLine { number: 1, .. }

  (line, reason) = each(
    (update, "moved has already been withdrawn"),
    (withdrawal, "moved has already been withdrawn"),
    (moved, "there's already a notice called moved"),
  )
  text = "{early}\nwithdraw moved by bo at 9:00:10\n{line}"
  expect postings_of(text) fails InvalidLine { number: 3, reason }
}

test "`urgent` before `says` marks a notice and all its versions, and changes nothing else" {
  rest = "{early.replace("moved", "other")}\n{update}\n{withdrawal}"
  ordinary = postings_of("{early}\n{rest}")
  var marked = postings_of("{early.replace("says", "urgent says")}\n{rest}")
  expect marked.map(posting => posting.notice.is_urgent) == [true, false, true, true]

  for edit posting in marked { posting.notice.is_urgent = false }
  expect marked == ordinary
}

test "as a name, or after `says`, `urgent` is a word like any other" {
  map = streets.parse("place urgent 0 0")
  people = walks.parse("walk urgent at 9:00 speed 1 route urgent wait 5m", map)
  (mark, is_urgent) = each(("", false), ("urgent", true))
  lines = """
    notice urgent by urgent at 9:00 home urgent radius 5 lifetime 1h {mark} says urgent says so
    update urgent by urgent at 9:01 says urgent
    withdraw urgent by urgent at 9:02
    """
  versions = parse(lines, map, people).map(posting => posting.notice)
  expect versions.map(version => version.text else "-") == ["urgent says so", "urgent", "-"]
  expect versions.all(version => version.is_urgent == is_urgent)
}

test "`urgent` comes once, just before `says` and a text" {
  ending = each("", "urgent", "urgent says", "urgent Go", "urgent urgent says Go", "Urgent says Go")
  expect postings_of(moved.replace("says Use door #2.", ending)) fails InvalidLine {
    number: 1,
    reason: "expected `{usage}`",
  }
}

test "a change can't be marked urgent, even if its notice is" {
  original = early.replace("says", each("says", "urgent says"))
  line = each(
    update.replace("says", "urgent says"),
    "{withdrawal} urgent",
    "{withdrawal} urgent says Go",
  )
  reason = "an update or a withdrawal is as urgent as its notice, and can't be marked"
  expect postings_of("{original}\n{line}") fails InvalidLine { number: 2, reason }
}
