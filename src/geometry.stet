// Places, areas and movement on a flat map. Lengths are whole centimeters, so that "inside" has an
// exact answer.

// 10,000 km each way, which keeps every squared distance within an Int.
pub const max_coordinate = 1_000_000_000

// Nobody's stay is predicted further ahead than this many seconds, since people turn and stop.
pub const horizon = 600

pub type Coordinate = Int where -max_coordinate <= it <= max_coordinate
pub type Length = Int where 0 <= it <= max_coordinate
pub type Stay = Int where 0 <= it <= horizon

pub data Point { x: Coordinate, y: Coordinate }
pub data Area { home: Point, radius: Length }

// Where a phone is, and where it was a second ago.
pub data Motion { position: Point, previous: Point }

pub fn Point.squared_distance(self, other: Point) -> Int {
  claim result >= 0

  (@x - other.x) * (@x - other.x) + (@y - other.y) * (@y - other.y)
}

pub fn Point.distance(self, other: Point) -> Int { @squared_distance(other).isqrt() }

// The distance east or west plus the distance north or south. Along one straight line that's in
// proportion to the true distance, and it's exact.
pub fn Point.grid_distance(self, other: Point) -> Int {
  (@x - other.x).abs() + (@y - other.y).abs()
}

// Whether it's exactly on the straight line from one point to another, counting both ends.
pub fn Point.lies_between(self, from: Point, to: Point) -> Bool {
  (@x - from.x) * (to.y - from.y) == (@y - from.y) * (to.x - from.x)
    and @grid_distance(from) + @grid_distance(to) == from.grid_distance(to)
}

// The edge of an area counts as inside.
pub fn Area.contains(self, point: Point) -> Bool {
  claim result == is_within(point.x - @home.x, point.y - @home.y, @radius)

  @home.squared_distance(point) <= @radius * @radius
}

spec fn is_within(east: Int, north: Int, radius: Int) -> Bool {
  east * east + north * north <= radius * radius
}

pub fn Motion.standing(position: Point) -> Motion { Motion { position, previous: position } }

// How someone will be moving some seconds later, if they keep their speed and heading. It's none if
// that would take them off the map.
pub fn Motion.after(self, seconds: Int) -> Motion? {
  require -1_000_000_000 <= seconds <= 1_000_000_000
  spec x = @position.x + (@position.x - @previous.x) * seconds
  spec y = @position.y + (@position.y - @previous.y) * seconds
  spec last_x = x - (@position.x - @previous.x)
  spec last_y = y - (@position.y - @previous.y)
  claim (result is none) == not (is_on_map(x, y) and is_on_map(last_x, last_y))
  claim if result is some(later) {
    later.position.x == x
      and later.position.y == y
      and later.previous.x == last_x
      and later.previous.y == last_y
  }

  Motion { position: try @point_after(seconds), previous: try @point_after(seconds - 1) }
}

spec fn is_on_map(x: Int, y: Int) -> Bool {
  x.abs() <= max_coordinate and y.abs() <= max_coordinate
}

fn Motion.point_after(self, seconds: Int) -> Point? {
  Point {
    x: try Coordinate.of(@position.x + (@position.x - @previous.x) * seconds),
    y: try Coordinate.of(@position.y + (@position.y - @previous.y) * seconds),
  }
}

// How many seconds, counting this one, someone will be in the area if they keep their speed and
// heading.
pub fn Area.likely_stay(self, motion: Motion) -> Stay {
  claim (result > 0) == @contains(motion.position)
  claim every second in 0..result { @is_inside_after(motion, second) } by {
    stays_inside(self, motion, second, result - 1)
  }

  claim result <= 600 and (result == 600 or not @is_inside_after(motion, result))

  if not @contains(motion.position) { return 0 }

  // A straight line leaves a circle only once, so the second when it does can be found by halving.
  var inside = 0, outside = horizon
  while outside - inside > 1 {
    // The second when they leave, or else the horizon, is after `inside` and by `outside`.
    invariant 0 <= inside < outside <= horizon

    middle = (inside + outside) / 2
    if @contains_after(motion, middle) { inside = middle } else { outside = middle }
  }

  outside
}

spec fn Area.is_inside_after(self, motion: Motion, seconds: Int) -> Bool {
  (here, before) = (motion.position, motion.previous)
  east = here.x - @home.x + (here.x - before.x) * seconds
  north = here.y - @home.y + (here.y - before.y) * seconds
  is_within(east, north, @radius)
}

// Someone on a straight line who's inside now and at a later second is inside all the way.
proof fn stays_inside(area: Area, motion: Motion, second: Int, last: Int) {
  require 0 <= second <= last, area.is_inside_after(motion, 0), area.is_inside_after(motion, last)

  claim area.is_inside_after(motion, second)

  (here, before) = (motion.position, motion.previous)
  (x, y) = (here.x - area.home.x, here.y - area.home.y)
  (east, north) = (here.x - before.x, here.y - before.y)

  // The squared distance from home is a parabola in time, so it's greatest at one end.
  (a, b, c) = (east * east + north * north, 2 * (x * east + y * north), x * x + y * y)
  parabola_peaks_at_an_end(a, b, c, second, last)
}

spec fn parabola(a: Int, b: Int, c: Int, t: Int) -> Int { a * t * t + b * t + c }

proof fn parabola_peaks_at_an_end(a: Int, b: Int, c: Int, t: Int, last: Int) {
  require a >= 0, 0 <= t <= last

  claim parabola(a, b, c, t) <= max(parabola(a, b, c, 0), parabola(a, b, c, last))
}

// The predicted point may be off the map, so it isn't made into a Point.
fn Area.contains_after(self, motion: Motion, seconds: Stay) -> Bool {
  claim result == @is_inside_after(motion, seconds)

  east = i128(motion.position.x - @home.x + (motion.position.x - motion.previous.x) * seconds)
  north = i128(motion.position.y - @home.y + (motion.position.y - motion.previous.y) * seconds)
  east * east + north * north <= i128(@radius * @radius)
}
