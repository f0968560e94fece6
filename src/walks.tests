import random
import ./input { InvalidLine }
import ./samples { at }

const town = """
  place a 0 0
  place b 10 0
  place also_b 10 0
  place near_b 10.1 0
  place c 20 0
  place north 20 10
  place island 50 50
  street a b also_b near_b c north
  """

fn walk_of(route: Str, speed: Str = "1") -> Walk {
  parse("walk ann at 0:01 speed {speed} route {route}", streets.parse(town))[0]
}

test "a walker follows the streets, waits and goes on" {
  walk = walk_of("a north wait 1m c")
  expect walk.start() == 60 and walk.end() == 160
  expect walk.position(59) is none and walk.position(161) is none
  expect walk.position(60) == at(0) and walk.position(65) == at(5)
  expect walk.position(84) == Point { x: 2000, y: 400 }
  expect walk.position(each(90, 120, 150)) == Point { x: 2000, y: 1000 }
  expect walk.position(160) == at(20)
}

test "a walker is seen at every place on the way, at any speed" {
  walk = walk_of("a c", speed: each("0.3", "1.4", "7", "10000000"))
  var seen = List<Point?>()
  for now in walk.start()..=walk.end() { seen.push(walk.position(now)) }
  expect seen.has(at(10)) and seen.has(Point { x: 1010, y: 0 }) and seen.has(at(20))
}

test "a walker who was held up by close places doesn't rush afterwards" {
  var map = "place p0 0 0\nplace far 80 0\n"
  for n in 1..=60 { map.add("place p{n} {n}e-1 0\nstreet p{n - 1} p{n}\n") }
  map.add("street p60 far")

  walk = parse("walk ann at 0:00 speed 2 route p0 far", streets.parse(map))[0]
  expect walk.position(60) == at(6) and walk.position(61) == at(8)
  expect walk.end() == 97
}

// A map of one straight street, from p0 eastwards. Its places come in clusters and far apart.
fn random_street(edit rng: random.Rng, places: Int) -> StreetMap {
  var text = "place p0 0 0\n", x = 0
  for n in 1..places {
    x += rng.below(if rng.below(4) == 0 { 3000 } else { 100 })
    text.add("place p{n} {x}e-2 0\nstreet p{n - 1} p{n}\n")
  }

  streets.parse(text)
}

test "a walker keeps to their speed, however the places are spaced" (seed: Int) {
  var rng = random.new(seed)
  (places, speed) = (rng.between(2, 20), rng.between(50, 600))
  map = random_street(edit rng, places)
  (stop, last) = ("p{rng.below(places)}", "p{places - 1}")
  walk = parse("walk ann at 0:00 speed {speed}e-2 route p0 {stop} {last}", map)[0]
  xs = List.filled_by(walk.end() + 1, now => walk.position(now)?.x else panic("they're out"))
  expect xs.is_sorted() and xs.last() == map.point(last).x

  // Rounding to whole seconds can gain them a second in all, and lose them one at each place.
  for early, from in xs {
    for seconds, to in xs[early..] { expect to - from <= speed * (seconds + 1) }
  }

  expect walk.end() <= map.point(last).x / speed + places
}

test "the middle of the longest street is reached at half time, on the slowest walk" {
  map = streets.parse("place a -1e7 -1e7\nplace b 1e7 1e7\nstreet a b")
  walk = parse("walk ann at 0:00 speed 0.03 route a b", map)[0]
  expect walk.first_arrival(at(0), 0, walk.end()) == walk.end().ceil_div(2)
}

test "a walk with one place lasts a second" {
  walk = walk_of(each("b", "b b", "b wait 0s", "b also_b"))
  expect walk.end() == 60 and walk.position(60) == at(10)
}

test "a mistake in a walk is reported with its line" {
  line = each(
    "walk ann at 0:00 speed 1 route a",
    "walk bo at 0:00 speed 1 route",
    "walk bo at 0:00 speed 0 route a",
    "walk bo at 0:00 speed 1 route wait 5s",
    "walk bo at 0:00 speed 1 route a wait",
    "walk bo at 0:00 speed 1 route a island",
    "walk bo at 0:00 speed 1 route a wait 30y wait 30y",
    "walk bo at 277777:46 speed 0.01 route a c",
  )
  expect parse("walk ann at 0:00 speed 1 route a\n{line}", streets.parse(town)) fails InvalidLine {
    number: 2,
    ..,
  }
}
