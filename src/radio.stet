// The simulated network: a short-range radio that loses, delays and reorders messages.
import random
import ./geometry { Length, Point }
import ./neighbors { Beacon, PhoneId }
import ./notice { Notice, Second }

pub type RangeInCentimeters = Length where it >= 1
pub type Percent = Int where 0 <= it <= 100

pub data Conditions {
  range: RangeInCentimeters,
  loss: Percent = 0,
  max_delay: Second = 0,
  seed: Int = 0,
}

pub type Message = beacon(Frozen<Beacon>) | notice(Notice)
pub data Delivery { from: PhoneId, to: PhoneId, message: Message }

pub type Radio {
  conditions: Conditions,
  rng: random.Rng,
  now: Second = 0,
  positions: Map<PhoneId, Point> = Map(),
  // The phones in each square of a grid whose side is the range, so that a broadcast only has to
  // look in nine squares.
  squares: Map<(Int, Int), List<(PhoneId, Point)>> = Map(),
  in_flight: Map<Int, List<Delivery>> = Map(),  // by the second when they arrive
}

pub fn Radio.new(conditions: Conditions) -> Radio {
  Radio { conditions, rng: random.new(conditions.seed) }
}

// Begins a second, with the phones that are switched on in it. If there are none, all that's in
// flight is lost, since no phone comes on twice. Only then may seconds be skipped.
pub fn Radio.tick(edit self, now: Second, phones: [(PhoneId, Point)]) {
  @now = now
  if phones.is_empty() { @in_flight = Map() }
  @positions = Map.of_pairs(phones)
  @squares.clear()
  for (id, position) in phones {
    @squares.get_or_insert(@square_of(position), []).push((id, position))
  }
}

pub fn Radio.broadcast(edit self, take beacon: Beacon) {
  shared = Frozen.of(beacon)
  for to in @in_range_of(shared.from) {
    @transmit(Delivery { from: shared.from, to, message: :beacon(shared) })
  }
}

// The copy is lost if the receiver is out of range or switched off.
pub fn Radio.send(edit self, from: PhoneId, to: PhoneId, take notice: Notice) {
  if @positions.get(to) is some(position) and @reaches(@position_of(from), position) {
    @transmit(Delivery { from, to, message: :notice(notice) })
  }
}

// Takes the messages that are due in this second.
pub fn Radio.take_arrivals(edit self) -> List<Delivery> { @in_flight.swap_remove(@now) else [] }

fn Radio.transmit(edit self, take delivery: Delivery) {
  if @rng.below(100) < @conditions.loss { return }
  due = @now + @rng.between(0, @conditions.max_delay)
  @in_flight.get_or_insert(due, []).push(delivery)
}

fn Radio.in_range_of(self, sender: PhoneId) -> List<PhoneId> {
  origin = @position_of(sender)
  (column, row) = @square_of(origin)
  var found = List<PhoneId>()
  for x in column - 1..=column + 1 {
    for y in row - 1..=row + 1 {
      square = @squares.get((x, y)) else continue
      for (id, position) in square {
        if id != sender and @reaches(origin, position) { found.push(id) }
      }
    }
  }

  found
}

fn Radio.position_of(self, sender: PhoneId) -> Point {
  @positions.get(sender) else panic("only a phone that's switched on sends")
}

fn Radio.reaches(self, from: Point, to: Point) -> Bool {
  from.squared_distance(to) <= @conditions.range * @conditions.range
}

fn Radio.square_of(self, point: Point) -> (Int, Int) {
  (point.x.floor_div(@conditions.range), point.y.floor_div(@conditions.range))
}
