// Places, areas and movement on a flat map. Lengths are whole centimeters, so that "inside" has an
// exact answer.

// 10,000 km each way, which keeps every squared distance within an Int.
pub const max_coordinate = 1_000_000_000

// Nobody's stay is predicted further ahead than this many seconds, since people turn and stop.
pub const horizon = 600

pub type Coordinate = Int where -max_coordinate <= it <= max_coordinate
pub type Length = Int where 0 <= it <= max_coordinate
pub type Stay = Int where 0 <= it <= horizon

pub data Point { x: Coordinate, y: Coordinate }
pub data Area { home: Point, radius: Length }

// Where a phone is, and where it was a second ago.
pub data Motion { position: Point, previous: Point }

pub fn Point.squared_distance(self, other: Point) -> Int {
  claim result >= 0

  (@x - other.x) * (@x - other.x) + (@y - other.y) * (@y - other.y)
}

pub fn Point.distance(self, other: Point) -> Int { @squared_distance(other).isqrt() }

// The edge of an area counts as inside.
pub fn Area.contains(self, point: Point) -> Bool {
  claim result == is_within(point.x - @home.x, point.y - @home.y, @radius)

  @home.squared_distance(point) <= @radius * @radius
}

spec fn is_within(east: Int, north: Int, radius: Int) -> Bool {
  east * east + north * north <= radius * radius
}

pub fn Motion.standing(position: Point) -> Motion { Motion { position, previous: position } }

// How many seconds, counting this one, someone will be in the area if they keep their speed and
// heading.
pub fn Area.likely_stay(self, motion: Motion) -> Stay {
  claim (result > 0) == @contains(motion.position)

  if not @contains(motion.position) { return 0 }

  // A straight line leaves a circle only once, so the second when it does can be found by halving.
  var inside = 0, outside = horizon
  while outside - inside > 1 {
    invariant 0 <= inside < outside <= horizon

    middle = (inside + outside) / 2
    if @contains_after(motion, middle) { inside = middle } else { outside = middle }
  }

  outside
}

// The predicted point may be off the map, so it isn't made into a Point.
fn Area.contains_after(self, motion: Motion, seconds: Stay) -> Bool {
  east = i128(motion.position.x - @home.x + (motion.position.x - motion.previous.x) * seconds)
  north = i128(motion.position.y - @home.y + (motion.position.y - motion.previous.y) * seconds)
  east * east + north * north <= i128(@radius * @radius)
}
