import random
import ./input { InvalidLine }
import ./samples { at }
import ./towns { numbered_places }

const town = """
  place a 0 0
  place b 10 0
  place also_b 10 0
  place near_b 10.1 0
  place c 20 0
  place north 20 10
  place island 50 50
  street a b also_b near_b c north
  """

fn walk_of(route: Str, speed: Str = "1") -> Walk {
  parse("walk ann at 0:01 speed {speed} route {route}", streets.parse(town))[0]
}

test "a walker follows the streets, waits and goes on" {
  walk = walk_of("a north wait 1m c")
  expect walk.start() == 60 and walk.end() == 160
  expect walk.position(59) is none and walk.position(161) is none
  expect walk.position(60) == at(0) and walk.position(65) == at(5)
  expect walk.position(84) == Point { x: 2000, y: 400 }
  expect walk.position(each(90, 120, 150)) == Point { x: 2000, y: 1000 }
  expect walk.position(160) == at(20)
}

test "a walker reaches every place on the way, at any speed" {
  (speed, times) = each(
    ("0.3", [94, 94, 127]),
    ("1.4", [68, 68, 75]),
    ("7", [62, 62, 63]),
    ("10000000", [61, 61, 61]),
  )
  walk = walk_of("a c", speed)
  for n, place in [at(10), Point { x: 1010, y: 0 }, at(20)] {
    expect walk.first_arrival(place, 0, 1000) == times[n]
  }
}

test "close places don't hold a walker up, or make them rush afterwards" {
  var map = "place p0 0 0\nplace far 80 0\n"
  for n in 1..=60 { map.add("place p{n} {n}e-1 0\nstreet p{n - 1} p{n}\n") }
  map.add("street p60 far")

  walk = parse("walk ann at 0:00 speed 2 route p0 far", streets.parse(map))[0]
  expect walk.position(3) == at(6) and walk.position(4) == at(8)
  expect walk.end() == 40
}

// A map of one straight street, from p0 eastwards. Its places come in clusters and far apart.
fn random_street(edit rng: random.Rng, places: Int) -> StreetMap {
  var text = "place p0 0 0\n", x = 0
  for n in 1..places {
    x += rng.below(if rng.below(4) == 0 { 3000 } else { 100 })
    text.add("place p{n} {x}e-2 0\nstreet p{n - 1} p{n}\n")
  }

  streets.parse(text)
}

test "a walker keeps to their speed, however the places are spaced" (seed: Int) {
  var rng = random.new(seed)
  (places, speed) = (rng.between(2, 20), rng.between(50, 600))
  map = random_street(edit rng, places)
  (stop, last) = ("p{rng.below(places)}", "p{places - 1}")
  walk = parse("walk ann at 0:00 speed {speed}e-2 route p0 {stop} {last}", map)[0]
  xs = List.filled_by(walk.end() + 1, now => walk.position(now)?.x else panic("they're out"))
  expect xs.is_sorted() and xs.last() == map.point(last).x

  // Rounding to whole seconds can gain them a second in all.
  for early, from in xs {
    for seconds, to in xs[early..] { expect to - from <= speed * (seconds + 1) }
  }

  expect walk.end() == map.point(last).x.ceil_div(speed)
}

// The places of one street, which heads east, north or in between. Some are on the same spot, some
// in clusters and some far apart.
fn random_bends(edit rng: random.Rng) -> List<Point> {
  var points: List<Point> = [at(0)], x = 0, y = 0
  for _ in 0..rng.between(1, 30) {
    reach = rng.choice([2, 30, 100, 2000]) else panic("there are some")
    x += rng.below(reach)
    y += rng.below(reach)
    points.push(Point { x, y })
  }

  points
}

// A walk from 0:00 on a street through these points, which are called p0, p1 and so on.
fn walk_among(points: [Point], speed: Int, route: Str) -> Walk {
  var map = ""
  for n, point in points { map.add("place p{n} {point.x}e-2 {point.y}e-2\n") }
  map.add("street {numbered_places(points.size - 1)}")
  parse("walk ann at 0:00 speed {speed}e-2 route {route}", streets.parse(map))[0]
}

// In whole centimeters, rounded down. This doesn't share the program's geometry.
fn gap(from: Point, to: Point) -> Int { ((to.x - from.x).pow(2) + (to.y - from.y).pow(2)).isqrt() }

test "a straight street takes as long, whichever places are drawn or named" (seed: Int) {
  var rng = random.new(seed), points: List<Point> = [at(0)], route = "p0", along = 0
  (east, north) = rng.choice([(1, 0), (0, -1), (3, 4), (-12, 5)]) else panic("there are some")
  (last, speed) = (rng.between(1, 60), rng.between(1, 1500))
  for n in 1..=last {
    along += rng.below(if rng.below(4) == 0 { 1000 } else { 30 })
    points.push(Point { x: along * east, y: along * north })
    if n == last or rng.below(2) == 0 { route.add(" p{n}") }
  }

  plain = walk_among([points[0], points[last]], speed, "p0 p1")
  expect walk_among(points, speed, each("p0 p{last}", route, numbered_places(last))).end()
    == plain.end()
}

test "a walker is on their route, never ahead of their speed and at most a second behind" (
  seed: Int,
) {
  var rng = random.new(seed)
  (points, speed) = (random_bends(edit rng), rng.between(20, 1500))
  walk = walk_among(points, speed, each("p0 p{points.size - 1}", numbered_places(points.size - 1)))
  for now in 0..=walk.end() {
    here = walk.position(now) else panic("they're out")
    passed = points.filter(point => point.x + point.y <= here.x + here.y)
    from = passed[passed.size - 1]
    to = points.get(passed.size) else from

    // A position is in whole centimeters too, so it can be up to one short in each direction.
    (east, north) = (to.x - from.x, to.y - from.y)
    expect from.x <= here.x <= to.x and from.y <= here.y <= to.y
    expect ((here.x - from.x) * north - (here.y - from.y) * east).abs() <= max(east, north)

    var walked = gap(from, here)
    for n in 1..passed.size { walked += gap(passed[n - 1], passed[n]) }
    expect speed * (now - 1) - 2 <= walked <= speed * now
  }

  expect walk.position(walk.end()) == points.last()
}

// The rules of a walk, followed a second at a time along one street.
type PlainWalk {
  speed: Int,
  place: Int,
  positions: List<Point>,  // one for each second so far
  arrivals: List<(Int, Point)>,
  spare: Int = 0,  // how much further they could have gone by the latest second
}

fn PlainWalk.step_to(edit self, next: Int, points: [Point]) {
  (from, to) = (points[@place], points[next])
  @place = next

  var seconds = 0
  @spare -= gap(from, to)
  while @spare < 0 {
    @spare += @speed
    seconds += 1
  }

  for second in 1..=seconds {
    (east, north) = ((to.x - from.x) * second / seconds, (to.y - from.y) * second / seconds)
    @positions.push(Point { x: from.x + east, y: from.y + north })
  }

  now = @positions.size - 1
  @positions[now] = to
  if to != from { @arrivals.push((now, to)) }
}

test "a walk with turns and waits matches one that's followed second by second" (seed: Int) {
  var rng = random.new(seed)
  (points, speed) = (random_bends(edit rng), rng.between(20, 1500))
  place = rng.below(points.size)
  var plain = PlainWalk { speed, place, positions: [points[place]], arrivals: [(0, points[place])] }
  var route = "p{place}"
  for _ in 0..rng.below(10) {
    if rng.below(3) == 0 {
      pause = rng.below(3)
      route.add(" wait {pause}s")
      plain.positions.grow_by(pause, points[plain.place])
      plain.spare = 0
    } else {
      goal = rng.below(points.size)
      route.add(" p{goal}")
      while plain.place != goal {
        plain.step_to(plain.place + (goal - plain.place).sign(), points)
      }
    }
  }

  walk = walk_among(points, speed, route)
  expect walk.end() == plain.positions.size - 1
  for now, position in plain.positions { expect walk.position(now) == position }

  // Every place counts as reached in its second, whether or not the walker is seen there.
  span = each(1, 1000)
  for point in points {
    start = rng.below(plain.positions.size)
    end = start + span
    first =
      plain.arrivals.first_where(((time, reached)) => reached == point and start <= time < end)
    expect walk.first_arrival(point, start, end) == first?.0
  }
}

test "the middle of the longest street is reached at half time, on the slowest walk" {
  map = streets.parse("place a -1e7 -1e7\nplace b 1e7 1e7\nstreet a b")
  walk = parse("walk ann at 0:00 speed 0.03 route a b", map)[0]
  expect walk.first_arrival(at(0), 0, walk.end()) == walk.end().ceil_div(2)
}

test "the same files give the same one of two equal ways, and naming a place chooses" {
  block = "place a 0 0\nplace b 10 0\nplace c 10 10\nplace d 0 10\nstreet a b c d a"
  walk = "walk ann at 0:00 speed 1 route"
  (b, d) = (at(10), Point { x: 0, y: 1000 })
  either = parse("{walk} a c", streets.parse(block))[0]
  expect either.position(10) == b or either.position(10) == d
  expect either == parse("{walk} a c", streets.parse(block))[0]

  (name, corner) = each(("b", b), ("d", d))
  chosen = parse("{walk} a {name} c", streets.parse(block))[0]
  expect chosen.position(10) == corner and chosen.end() == either.end()
}

test "a point that the street doesn't list is reached when the walker is seen to get there" {
  map = streets.parse("place a 0 0\nplace b 100 0\nstreet a b")
  walk = parse("walk ann at 0:00 speed 1.2 route a b", map)[0]
  expect walk.position(50) == Point { x: 5952, y: 0 } and walk.first_arrival(at(60), 0, 99) == 51
}

test "a walk with one place lasts a second" {
  walk = walk_of(each("b", "b b", "b wait 0s", "b also_b"))
  expect walk.end() == 60 and walk.position(60) == at(10)
}

test "a mistake in a walk is reported with its line" {
  line = each(
    "walk ann at 0:00 speed 1 route a",
    "walk bo at 0:00 speed 1 route",
    "walk bo at 0:00 speed 0 route a",
    "walk bo at 0:00 speed 1 route wait 5s",
    "walk bo at 0:00 speed 1 route a wait",
    "walk bo at 0:00 speed 1 route a island",
    "walk bo at 0:00 speed 1 route a wait 30y wait 30y",
    "walk bo at 277777:46 speed 0.01 route a c",
  )
  expect parse("walk ann at 0:00 speed 1 route a\n{line}", streets.parse(town)) fails InvalidLine {
    number: 2,
    ..,
  }
}
