import ./input { InvalidLine }
import ./samples { at }

// Bo is 60 m from the museum at 9:01, and is gone after 9:01:40.
fn postings_of(text: Str) -> List<Posting> {
  map = streets.parse("place museum 0 0\nplace gate 100 0\nstreet museum gate")
  people = "walk ann at 8:00 speed 1 route gate\nwalk bo at 9:00 speed 1 route museum gate"
  parse(text, map, walks.parse(people, map))
}

const moved = "notice moved by bo at 9:01 home museum radius 60 lifetime 1h says Use door #2."

test "a notice expires a lifetime after it's posted" {
  area = Area { home: at(0), radius: 6000 }
  notice = Notice { id: NoticeId(0), area, expires: 36_060, text: "Use door #2." }
  expect postings_of(moved)
    == [Posting { name: "moved", home_name: "museum", poster: 1, time: 32_460, notice }]
}

test "a notice that couldn't be posted is a mistake" {
  (word, wrong, reason) = each(
    ("bo", "cy", "there's no walker called cy"),
    ("9:01", "9:02", "bo isn't out walking at 9:02:00"),
    ("60", "59.99", "bo is outside the notice's area at 9:01:00"),
    ("museum", "zoo", "there's no place called zoo"),
    ("1h", "0s", "a lifetime has to be at least a second"),
    (" Use door #2.", "", "expected `{usage}`"),
  )
  expect postings_of(moved.replace(word, wrong)) fails InvalidLine { number: 1, reason }
}

test "two notices can't share a name" {
  expect postings_of("{moved}\n{moved}") fails InvalidLine { number: 2, .. }
}
