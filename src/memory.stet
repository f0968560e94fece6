// The notices that one phone holds, and which of them it gives up when it's full.
import ./geometry { Point }
import ./notice { Notice, NoticeId, Second, Version, Worth }

pub type Capacity = Int where it >= 1

// How much a phone would rather keep a notice. Ranks are compared by urgency, and then by worth.
pub data Rank { is_urgent: Bool, worth: Worth }

pub Rank is Ordered

pub type Memory { pub readonly capacity: Capacity, pub readonly notices: List<Notice> = [] }
  claim @notices.size <= @capacity

pub fn Memory.new(capacity: Capacity) -> Memory { Memory { capacity } }

pub fn Memory.has(self, id: NoticeId) -> Bool { @notices.any(held => held.id == id) }

pub fn Memory.held_version(self, id: NoticeId) -> Version? {
  claim match result {
    some(version) => any held in @notices { held.id == id and held.version == version }
    none => every held in @notices { held.id != id }
  }

  @notices.first_where(held => held.id == id)?.version
}

// Whether a notice could be added without dropping one whose area the phone is in.
pub fn Memory.has_room(self, position: Point) -> Bool {
  claim result == (@notices.count(held => held.area.contains(position)) < @capacity)

  @notices.size < @capacity or @notices.any(held => not held.area.contains(position))
}

pub fn Memory.drop_expired(edit self, now: Second) {
  claim @capacity == old @capacity
  claim @notices == (old @notices).filter(held => now < held.expires)

  @notices.retain(held => held.is_live(now))
}

// Adds a notice. A full phone first drops another, which is returned.
pub fn Memory.add(
  edit self,
  take notice: Notice,
  position: Point,
  rank: fn(Notice) -> Rank,
) -> Notice? {
  claim @notices.has(old notice)
  claim @notices.size == min(old @notices.size + 1, @capacity)
  claim every held in @notices { held == old notice or (old @notices).has(held) }
  claim every held in old @notices { @notices.has(held) or old @notices.size == @capacity }
  claim drops_left_areas_first(old @notices, @notices, position)

  is_full = @notices.size == @capacity
  dropped = if is_full { @notices.remove(@first_to_drop(position, rank)) } else { none }
  @notices.push(notice)
  dropped
}

// Puts the notice in the place of the version that's held.
pub fn Memory.swap_version(edit self, take notice: Notice) {
  index = @notices.find_where(held => held.id == notice.id) else panic("a version is held")
  @notices[index] = notice
}

// A phone that had left the area of any of its notices still has all those whose areas it's in.
pub spec fn drops_left_areas_first(before: [Notice], after: [Notice], position: Point) -> Bool {
  if any held in before { not held.area.contains(position) } {
    every held in before {
      if held.area.contains(position) { after.has(held) }
    }
  }
}

// A notice whose area the phone has left goes first, even if it's urgent. Next comes the lowest
// rank. Among equals, the first to expire goes, since it has the least time to be of use.
fn Memory.first_to_drop(self, position: Point, rank: fn(Notice) -> Rank) -> Size {
  require not @notices.is_empty()

  @notices.find_min_by(held => (held.area.contains(position), rank(held), held.expires))
    else panic("the list isn't empty")
}
