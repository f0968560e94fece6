// The rules that each phone follows. A phone knows the time, its own position and what it hears on
// the radio. It doesn't know the map, or where its owner is going.
import ./geometry { Motion, Point }
import ./memory { Capacity, Memory, drops_left_areas_first }
import ./neighbors { Beacon, Neighbors, PhoneId }
import ./notice { Notice, NoticeId, Second, Worth }

pub type Phone {
  pub readonly id: PhoneId,
  pub readonly now: Second,
  pub readonly motion: Motion,
  pub readonly memory: Memory,
  shown: Map<NoticeId, Second> = Map(),  // what the owner has been told of, and when that expires
  neighbors: Neighbors = Neighbors.new(),
}
  // No notice outlives its lifetime.
  claim every held in @memory.notices { @now < held.expires }

// What became of a copy that reached a phone. If it's `news`, the owner is told, even if the phone
// is too full to keep it.
pub type Receipt = news | already_known | refused

pub fn Phone.new(id: PhoneId, capacity: Capacity, now: Second, position: Point) -> Phone {
  claim result.memory.notices.is_empty() and result.memory.capacity == capacity

  Phone { id, now, motion: Motion.standing(position), memory: Memory.new(capacity) }
}

// Begins the next second, at a new position.
pub fn Phone.tick(edit self, position: Point) {
  claim @now == old @now + 1 and @motion.position == position
  claim @memory.notices == (old @memory.notices).filter(held => @now < held.expires)

  @now += 1
  @motion = Motion { position, previous: @motion.position }
  @memory.drop_expired(@now)
  @shown.retain((_, expires) => @now < expires)
  @neighbors.forget_old(@now)
}

pub fn Phone.beacon(self) -> Beacon {
  claim result.from == @id and result.motion == @motion

  Beacon {
    from: @id,
    sent: @now,
    motion: @motion,
    held: Set.of(@memory.notices.map(held => held.id)),
    shown: Set.of(@shown.keys()),
    has_room: @memory.has_room(@motion.position),
  }
}

pub fn Phone.hear(edit self, take beacon: Frozen<Beacon>) {
  claim @memory == old @memory

  @neighbors.hear(beacon, @now)
}

// Takes in a notice that the owner wrote. It's always kept, since there's no other copy.
pub fn Phone.post(edit self, notice: Notice) {
  require notice.may_be_copied(@motion.position, @now), not @memory.has(notice.id)
  claim @memory.notices.has(notice)
  claim gained_at_most(old @memory, @memory, notice, @motion.position)

  @shown[notice.id] = notice.expires
  @keep(notice)
}

// The phone checks the place and the time for itself, since the sender went by an earlier beacon,
// and the message may have been slow.
pub fn Phone.receive(edit self, notice: Notice) -> Receipt {
  spec is_allowed = notice.area.contains(old @motion.position) and old @now < notice.expires
  claim (result is :refused) == not is_allowed
  claim if not is_allowed { identical(self, old self) }
  claim if is_allowed and (old @memory).has_room(@motion.position) { @memory.has(notice.id) }
  claim gained_at_most(old @memory, @memory, notice, @motion.position)

  if not notice.may_be_copied(@motion.position, @now) { return :refused }

  is_news = not @shown.has(notice.id)
  @shown[notice.id] = notice.expires
  if not @memory.has(notice.id) and @deserves_a_place(notice) { @keep(notice) }
  if is_news { :news } else { :already_known }
}

// Nothing is new but this very notice, with its own area and expiry. Nothing is lost unless the
// phone was full, and then a notice whose area it has left goes first.
spec fn gained_at_most(before: Memory, after: Memory, notice: Notice, position: Point) -> Bool {
  (every held in after.notices { held == notice or before.notices.has(held) })
    and (every held in before.notices {
      after.notices.has(held) or before.notices.size == before.capacity
    })
    and drops_left_areas_first(before.notices, after.notices, position)
    and after.capacity == before.capacity
    and after.notices.size >= before.notices.size
}

fn Phone.deserves_a_place(self, notice: Notice) -> Bool {
  if @memory.has_room(@motion.position) { return true }
  offered = @worth_here(notice)
  @memory.notices.any(held => @worth_here(held) < offered)
}

fn Phone.worth_here(self, notice: Notice) -> Worth {
  notice.worth(@motion, @now, @neighbors.holders(notice))
}

fn Phone.keep(edit self, notice: Notice) {
  require @now < notice.expires

  @memory.add(notice, @motion.position, held => held.worth(@motion, @now, @neighbors.holders(held)))
}
