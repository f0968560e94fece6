// Walkers, and where each one is at any second.
import ./geometry { Length, Point }
import ./input { invalid }
import ./notice { Second }
import ./streets { StreetMap, wait_word }

data Waypoint { time: Second, point: Point }

// A walker goes in a straight line from each waypoint to the next, and their phone is on from the
// first to the last. Several may be reached in the same second, and the walker is then at the last.
pub type Walk { pub readonly name: Text, waypoints: List<Waypoint> } where waypoints.size > 0

pub fn Walk.start(self) -> Second { @waypoints[0].time }
pub fn Walk.end(self) -> Second { @last().time }
fn Walk.last(self) -> Waypoint { @waypoints[@waypoints.size - 1] }

// None if the walk hasn't begun, or is over.
pub fn Walk.position(self, now: Second) -> Point? {
  if not @start() <= now <= @end() { return none }
  next = @waypoints.partition_point(waypoint => waypoint.time <= now)
  from = @waypoints[next - 1]
  if from.time == now { return from.point }

  to = @waypoints[next]
  (elapsed, span) = (now - from.time, to.time - from.time)
  Point {
    x: from.point.x + (to.point.x - from.point.x) * elapsed / span,
    y: from.point.y + (to.point.y - from.point.y) * elapsed / span,
  }
}

// When the walker first comes to the point, in the seconds from `start` up to but not including
// `end`. Standing there isn't coming to it, but beginning the walk there is.
pub fn Walk.first_arrival(self, point: Point, start: Second, end: Second) -> Second? {
  if @waypoints[0].point == point and start <= @start() < end { return @start() }

  first = @waypoints.partition_point(waypoint => waypoint.time < start)
  for next in max(first, 1)..@waypoints.size {
    from = @waypoints[next - 1]
    if from.time >= end { break }
    if arrival_between(from, @waypoints[next], point) is some(time) and start <= time < end {
      return time
    }
  }

  none
}

// A street may run over a point without naming it, and that's mostly between two seconds. The time
// is rounded up, as it is for a place that the street names.
fn arrival_between(from: Waypoint, to: Waypoint, point: Point) -> Second? {
  if point == from.point or not point.lies_between(from.point, to.point) { return none }
  (part, whole) = (from.point.grid_distance(point), from.point.grid_distance(to.point))
  from.time + ((to.time - from.time) * part).ceil_div(whole)
}

pub fn parse(text: Str, map: StreetMap) -> List<Walk> {
  var walks = List<Walk>(), names = Set<Text>()
  input.each_statement(text, words => {
    ["walk", name, "at", start, "speed", speed, "route", origin, ..] =
      words else fail invalid("expected `walk NAME at TIME speed SPEED route PLACE...`")
    if names.has(name) { fail invalid("there's already a walker called {name}") }
    names.add(name)

    first = Waypoint { time: input.clock_time(start), point: map.point(origin) }
    var walk = Walk { name, waypoints: [first] }
    walk.follow(origin, words[8..], input.positive_length(speed), map)
    walks.push(walk)
  })

  walks
}

// How far a walker has come since their walk began, or since their last wait ended.
data Stretch { departure: Second, covered: Int = 0 }

fn Walk.follow(edit self, origin: Str, route: [Str], speed: Length, map: StreetMap) {
  var place = origin, at = 0, stretch = Stretch { departure: @end() }
  while at < route.size {
    if route[at] == wait_word {
      pause = route.get(at + 1) else fail invalid("expected a length of time after {wait_word}")
      @wait(input.whole_seconds(pause))
      stretch = Stretch { departure: @end() }
      at += 2
    } else {
      @go(map.way(place, route[at]), speed, edit stretch)
      place = route[at]
      at += 1
    }
  }
}

fn Walk.wait(edit self, seconds: Second) {
  waypoint = Waypoint { time: input.later(@end(), seconds), point: @last().point }
  @waypoints.push(waypoint)
}

// Each time is rounded up from the start of the stretch, so that the rounding doesn't add up.
fn Walk.go(edit self, way: [Point], speed: Length, edit stretch: Stretch) {
  spec first = (old @waypoints).size
  spec origin = (old @last()).point

  // Each place is reached in turn, never sooner than the speed allows and under a second later.
  claim if succeeds {
    every n in 0..way.size {
      reached = @waypoints[first + n]
      seconds = reached.time - old stretch.departure
      distance = old stretch.covered + length_of(origin, way, n + 1)
      reached.point == way[n] and speed * (seconds - 1) < distance <= speed * seconds
    }
  }

  // The next leg carries on from there.
  claim if succeeds {
    @waypoints.size == first + way.size
      and stretch.departure == old stretch.departure
      and stretch.covered == old stretch.covered + length_of(origin, way, way.size)
  }

  for point in way {
    stretch.covered += @last().point.distance(point)
    time = input.later(stretch.departure, stretch.covered.ceil_div(speed))
    @waypoints.push(Waypoint { time, point })
  }
}

// How far it is from the origin through the first `count` places.
spec fn length_of(origin: Point, way: [Point], count: Int) -> Int {
  require 0 <= count <= way.size

  if count == 0 { return 0 }
  previous = if count == 1 { origin } else { way[count - 2] }
  length_of(origin, way, count - 1) + previous.distance(way[count - 1])
}
