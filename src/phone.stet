// The rules that each phone follows. A phone knows the time, its own position, what it hears on the
// radio and how slow that can be. It doesn't know the map, or where its owner is going.
// This file has its state, its clock and its beacons, and its two choices have a part each.
part phone/keeping, phone/sending

import splitmix
import ./geometry { Motion, Point, Stay }
import ./memory { Capacity, Memory, Rank, drops_left_areas_first }
import ./neighbors { Beacon, Neighbors, PhoneId }
import ./notice { Notice, NoticeId, Second, Version, Worth, scarcity_and_stay_add_worth, share }
import ./outbox { Outbox, copy_id }

pub type Phone {
  pub readonly id: PhoneId,
  pub readonly now: Second,
  pub readonly motion: Motion,
  pub readonly memory: Memory,
  pub readonly dropped: List<Notice> = [],  // in this second, to make room
  pub readonly shown: Map<NoticeId, Known> = Map(),
  pub readonly neighbors: Neighbors = Neighbors.new(),
  pub readonly outbox: Outbox,
}
  // No notice outlives its lifetime.
  claim every held in @memory.notices { @now < held.expires }

  // No notice takes up two places, even in two versions.
  claim every held in @memory.notices { @memory.notices.count(other => other.id == held.id) == 1 }

  // Nobody who was last heard more than 30 seconds ago counts as nearby.
  claim every _, heard in @neighbors.latest { @now - 30 <= heard.at <= @now }

  // What it holds is the latest version that its owner has been told.
  claim every held in @memory.notices {
    @shown.get(held.id) is some(known)
      and known.version == held.version
      and held.expires <= known.expires
  }

  // It never goes back: until a notice expires, the version that was told only rises.
  claim every pub method {
    every id: NoticeId {
      if (old @shown).get(id) is some(was) and @now < was.expires {
        @shown.get(id) is some(known)
          and known.version >= was.version
          and known.expires >= was.expires
      }
    }
  }

// The latest version of a notice that the owner has been told, and when the notice expires.
pub data Known { version: Version, expires: Second }

pub fn Phone.new(
  id: PhoneId,
  capacity: Capacity,
  max_delay: Second,
  now: Second,
  position: Point,
) -> Phone {
  claim result.memory.notices.is_empty() and result.memory.capacity == capacity
  claim result.dropped.is_empty() and result.shown.is_empty() and result.neighbors.latest.is_empty()
  claim result.outbox.last_sent.is_empty() and result.outbox.max_delay == max_delay
  claim result.id == id and result.now == now
  claim result.motion.position == position and result.motion.previous == position

  Phone {
    id,
    now,
    motion: Motion.standing(position),
    memory: Memory.new(capacity),
    outbox: Outbox.new(max_delay),
  }
}

// Begins the next second, at a new position.
pub fn Phone.tick(edit self, position: Point) {
  claim @now == old @now + 1 and @motion.position == position
  claim @motion.previous == old @motion.position
  claim @id == old @id and @memory.capacity == old @memory.capacity
  claim @memory.notices == (old @memory.notices).filter(held => @now < held.expires)
  claim @dropped.is_empty()
  claim @neighbors.kept_just_the_recent(old @neighbors, @now)
  claim @outbox.kept_all_on_their_way(old @outbox, @now)
  claim every id: NoticeId {
    @shown.get(id)
      == if (old @shown).get(id) is some(known) and @now < known.expires { known } else { none }
  }

  @now += 1
  @motion = Motion { position, previous: @motion.position }
  @memory.drop_expired(@now)
  @dropped.clear()
  @shown.retain((_, known) => @now < known.expires)
  @neighbors.forget_old(@now)
  @outbox.forget_old(@now)
}

pub fn Phone.beacon(self) -> Beacon {
  claim result.from == @id and result.motion == @motion and result.sent == @now
  claim every id: NoticeId {
    result.held.has(id) == any held in @memory.notices { held.id == id }
  }

  claim every held in @memory.notices { result.held.get(held.id) == held.version }
  claim every id: NoticeId { result.shown.get(id) == @shown.get(id)?.version }
  claim result.has_room == @memory.has_room(@motion.position)

  // It always asks for news. With room, it also asks for the version that it knows and lacks.
  claim every notice: Notice {
    result.wants(notice)
      == (notice.version > @version_told(notice.id)
        or (notice.version == @version_told(notice.id)
          and not @memory.has(notice.id)
          and @memory.has_room(@motion.position)))
  }

  Beacon {
    from: @id,
    sent: @now,
    motion: @motion,
    held: Map.of(@memory.notices, held => (held.id, held.version)),
    shown: Map.of_pairs(@shown.map((id, known) => (id, known.version))),
    has_room: @memory.has_room(@motion.position),
  }
}

pub fn Phone.hear(edit self, take beacon: Frozen<Beacon>) {
  claim @neighbors.took_in(old @neighbors, old beacon, @now)
  claim identical(self, Phone { ..old self, neighbors: @neighbors })

  @neighbors.hear(beacon, @now)
}

// It's 0 if the owner has been told none.
spec fn Phone.version_told(self, id: NoticeId) -> Int {
  if @shown.get(id) is some(known) { known.version } else { 0 }
}
