const square = Area { home: Point { x: 0, y: 0 }, radius: 5000 }

fn walking(from: Coordinate, to: Coordinate) -> Motion {
  Motion { position: Point { x: to, y: 0 }, previous: Point { x: from, y: 0 } }
}

test "an area is a circle, with its edge" {
  expect square.contains(Point { x: 3000, y: -4000 })
  expect not square.contains(Point { x: 3001, y: -4000 })
}

test "opposite corners of the largest map can be measured" {
  low = Point { x: -max_coordinate, y: -max_coordinate }
  high = Point { x: max_coordinate, y: max_coordinate }
  expect low.distance(high) == 2_828_427_124
  expect Area { home: high, radius: 1 }.likely_stay(Motion { position: high, previous: low }) == 1
}

test "someone arriving is likely to stay longer than someone leaving" {
  expect square.likely_stay(walking(from: -4100, to: -4000)) == 91
  expect square.likely_stay(walking(from: -3900, to: -4000)) == 11
  expect square.likely_stay(walking(from: -4000, to: -4000)) == horizon
  expect square.likely_stay(walking(from: -5200, to: -5100)) == 0
}

test "someone is predicted to keep their speed and heading, as far as the map goes" {
  expect walking(from: 30, to: 20).after(0) == walking(from: 30, to: 20)
  expect walking(from: 30, to: 20).after(5) == walking(from: -20, to: -30)
  expect walking(from: -max_coordinate, to: max_coordinate).after(each(1, 1_000_000_000)) is none
}

data Stroll { x: i16, y: i16, east: i8, north: i8 }

fn Stroll.after(self, seconds: Int) -> Point {
  Point { x: Int(@x) + Int(@east) * seconds, y: Int(@y) + Int(@north) * seconds }
}

test "the likely stay matches a walk that's followed second by second" (
  stroll: Stroll,
  radius: u16,
) {
  area = Area { home: Point { x: 70, y: -30 }, radius }
  var stay = 0
  while stay < horizon and area.contains(stroll.after(stay)) { stay += 1 }
  expect area.likely_stay(Motion { position: stroll.after(0), previous: stroll.after(-1) }) == stay
}
