// The rules that each phone follows. A phone knows the time, its own position and what it hears on
// the radio. It doesn't know the map, or where its owner is going.
import splitmix
import ./geometry { Motion, Point }
import ./memory { Capacity, Memory, drops_left_areas_first }
import ./neighbors { Beacon, Neighbors, PhoneId }
import ./notice { Notice, NoticeId, Second, Worth }

pub type Phone {
  pub readonly id: PhoneId,
  pub readonly now: Second,
  pub readonly motion: Motion,
  pub readonly memory: Memory,
  // What the owner has been told of, and when that expires.
  pub readonly shown: Map<NoticeId, Second> = Map(),
  pub readonly neighbors: Neighbors = Neighbors.new(),
}
  // No notice outlives its lifetime.
  claim every held in @memory.notices { @now < held.expires }

  // No notice takes up two places.
  claim every held in @memory.notices { @memory.notices.count(other => other.id == held.id) == 1 }

  // Nobody who was last heard more than 30 seconds ago counts as nearby.
  claim every _, heard in @neighbors.latest { @now - 30 <= heard.at <= @now }

// What became of a copy that reached a phone. If it's `news`, the owner is told, even if the phone
// is too full to keep it.
pub type Receipt = news | already_known | refused

// A copy for one neighbor.
pub data Handover { to: PhoneId, notice: Notice }

pub fn Phone.new(id: PhoneId, capacity: Capacity, now: Second, position: Point) -> Phone {
  claim result.memory.notices.is_empty() and result.memory.capacity == capacity
  claim result.shown.is_empty() and result.neighbors.latest.is_empty()
  claim result.id == id and result.now == now
  claim result.motion.position == position and result.motion.previous == position

  Phone { id, now, motion: Motion.standing(position), memory: Memory.new(capacity) }
}

// Begins the next second, at a new position.
pub fn Phone.tick(edit self, position: Point) {
  claim @now == old @now + 1 and @motion.position == position
  claim @motion.previous == old @motion.position
  claim @id == old @id and @memory.capacity == old @memory.capacity
  claim @memory.notices == (old @memory.notices).filter(held => @now < held.expires)
  claim @neighbors.kept_just_the_recent(old @neighbors, @now)
  claim every id: NoticeId {
    @shown.get(id)
      == if (old @shown).get(id) is some(expires) and @now < expires { expires } else { none }
  }

  @now += 1
  @motion = Motion { position, previous: @motion.position }
  @memory.drop_expired(@now)
  @shown.retain((_, expires) => @now < expires)
  @neighbors.forget_old(@now)
}

pub fn Phone.beacon(self) -> Beacon {
  claim result.from == @id and result.motion == @motion and result.sent == @now
  claim every id: NoticeId {
    result.held.has(id) == any held in @memory.notices { held.id == id }
  }

  claim every id: NoticeId { result.shown.has(id) == @shown.has(id) }
  claim result.has_room == @memory.has_room(@motion.position)

  // It asks for all that it lacks, except that a full phone only asks for news.
  claim every id: NoticeId {
    result.wants(id)
      == (not @memory.has(id) and (@memory.has_room(@motion.position) or not @shown.has(id)))
  }

  Beacon {
    from: @id,
    sent: @now,
    motion: @motion,
    held: Set.of(@memory.notices.map(held => held.id)),
    shown: Set.of(@shown.keys()),
    has_room: @memory.has_room(@motion.position),
  }
}

pub fn Phone.hear(edit self, take beacon: Frozen<Beacon>) {
  claim @neighbors.took_in(old @neighbors, old beacon, @now)
  claim identical(self, Phone { ..old self, neighbors: @neighbors })

  @neighbors.hear(beacon, @now)
}

// Picks the one copy that there's time to send in this second: the one that's worth most, out of
// all that may be made.
pub fn Phone.next_handover(self) -> Handover? {
  spec receivers = @neighbors.in_contact(@now)
  claim (result is none) == every held in @memory.notices {
    every receiver in receivers { not @could_give(held, receiver) }
  }

  claim if result is some(chosen) {
    @memory.notices.has(chosen.notice) and any receiver in receivers {
      receiver.from == chosen.to
        and @could_give(chosen.notice, receiver)
        and @is_unbeaten(@worth_to(chosen.notice, receiver), receivers)
    }
  }

  contacts = @neighbors.in_contact(@now)
  offers = @memory.notices.map(held => @best_offer(held, contacts))
  index = try offers.find_max_by(offer => offer?.worth else -1)

  // The best of the best offers beats every copy. The proof is slow to find that by itself.
  prove if offers[index] is some(best) { @is_unbeaten(best.worth, receivers) }

  Handover { to: (try offers[index]).to, notice: @memory.notices[index] }
}

data Offer { to: PhoneId, worth: Worth }

// The best receiver for one notice.
fn Phone.best_offer(self, notice: Notice, contacts: [Frozen<Beacon>]) -> Offer? {
  claim (result is none) == every contact in contacts { not @could_give(notice, contact) }
  claim if result is some(offer) {
    any receiver in contacts {
      receiver.from == offer.to
        and @could_give(notice, receiver)
        and offer.worth == @worth_to(notice, receiver)
    }
  }

  claim if result is some(offer) {
    every contact in contacts {
      if @could_give(notice, contact) { @worth_to(notice, contact) <= offer.worth }
    }
  }

  if not notice.may_be_copied(@motion.position, @now) { return none }
  takers = contacts.filter(contact => {
    contact.wants(notice.id) and notice.area.contains(contact.motion.position)
  })

  if takers.is_empty() { return none }

  holders = @neighbors.holders(notice)
  best = try takers.max_by(taker => (@worth_of_giving(notice, taker, holders), @lot(taker.from)))
  Offer { to: best.from, worth: @worth_of_giving(notice, best, holders) }
}

// A beacon may have been slow, so the stay is counted from where it puts the receiver by now.
fn Phone.worth_of_giving(self, notice: Notice, receiver: Beacon, holders: Size) -> Worth {
  by_now = receiver.motion.after(@now - receiver.sent) else return 0
  notice.worth(by_now, @now, holders)
}

// Breaks ties differently on each phone. Otherwise every holder in a standing crowd would pick the
// same receiver, and the crowd would be told one person at a time.
fn Phone.lot(self, receiver: PhoneId) -> u64 {
  splitmix.mix(splitmix.mix(u64.wrap(Int(@id))) ^ u64.wrap(Int(receiver)))
}

spec fn Phone.could_give(self, notice: Notice, receiver: Beacon) -> Bool {
  @now < notice.expires
    and notice.area.contains(@motion.position)
    and notice.area.contains(receiver.motion.position)
    and receiver.wants(notice.id)
}

// The receiver has been walking on ever since their beacon was sent.
spec fn Phone.worth_to(self, notice: Notice, receiver: Beacon) -> Int {
  by_now = receiver.motion.after(@now - receiver.sent) else return 0
  notice.worth(by_now, @now, @neighbors.holders(notice))
}

spec fn Phone.is_unbeaten(self, worth: Int, contacts: [Frozen<Beacon>]) -> Bool {
  every held in @memory.notices {
    every contact in contacts {
      if @could_give(held, contact) { @worth_to(held, contact) <= worth }
    }
  }
}

// Takes in a notice that the owner wrote. It's always kept, since there's no other copy.
pub fn Phone.post(edit self, notice: Notice) {
  require notice.may_be_copied(@motion.position, @now), not @memory.has(notice.id)
  claim @memory.notices.has(notice)
  claim gained_at_most(old @memory, @memory, notice, @motion.position)
  claim (old self).gave_up_the_least(@memory)
  claim @showed_just(old @shown, notice)
  claim identical(self, Phone { ..old self, memory: @memory, shown: @shown })

  @shown[notice.id] = notice.expires
  @keep(notice)
}

// The phone checks the place and the time for itself, since the sender went by an earlier beacon,
// and the message may have been slow.
pub fn Phone.receive(edit self, notice: Notice) -> Receipt {
  spec is_allowed = notice.area.contains(old @motion.position) and old @now < notice.expires
  claim (result is :refused) == not is_allowed
  claim if not is_allowed { identical(self, old self) }
  claim if is_allowed and (old self).should_keep(notice) {
    @memory.notices.has(notice)
  } else {
    @memory == old @memory
  }

  claim if is_allowed and (old @memory).has_room(@motion.position) { @memory.has(notice.id) }
  claim gained_at_most(old @memory, @memory, notice, @motion.position)
  claim (old self).gave_up_the_least(@memory)

  // A copy never pushes out a notice that's as scarce, and whose area the phone will be in as long.
  claim every held in old @memory.notices {
    if (old self).is_needed_as_much(held, notice) { @memory.notices.has(held) }
  } by {
    need_adds_worth(old self, held, notice)
  }

  claim (result is :news) == (is_allowed and not (old @shown).has(notice.id))
  claim if is_allowed { @showed_just(old @shown, notice) }
  claim identical(self, Phone { ..old self, memory: @memory, shown: @shown })

  if not notice.may_be_copied(@motion.position, @now) { return :refused }

  is_news = not @shown.has(notice.id)
  @shown[notice.id] = notice.expires
  if not @memory.has(notice.id) and @deserves_a_place(notice) { @keep(notice) }
  if is_news { :news } else { :already_known }
}

spec fn Phone.showed_just(self, before: Map<NoticeId, Second>, notice: Notice) -> Bool {
  every id: NoticeId {
    @shown.get(id) == if id == notice.id { notice.expires } else { before.get(id) }
  }
}

// Nothing is new but this very notice, with its own area and expiry. Nothing is lost unless the
// phone was full, and then a notice whose area it has left goes first.
spec fn gained_at_most(before: Memory, after: Memory, notice: Notice, position: Point) -> Bool {
  (every held in after.notices { held == notice or before.notices.has(held) })
    and (every held in before.notices {
      after.notices.has(held) or before.notices.size == before.capacity
    })
    and drops_left_areas_first(before.notices, after.notices, position)
    and after.capacity == before.capacity
    and after.notices.size >= before.notices.size
}

// A copy is kept if it's not a second one, and there's room or it's worth more than one that's
// held.
spec fn Phone.should_keep(self, notice: Notice) -> Bool {
  not @memory.has(notice.id)
    and (@memory.has_room(@motion.position)
      or any held in @memory.notices { @worth_to_self(held) < @worth_to_self(notice) })
}

// Whatever is missing from `after` was worth least of all that the phone held, and expired soonest
// among equals.
spec fn Phone.gave_up_the_least(self, after: Memory) -> Bool {
  every gone in @memory.notices {
    after.notices.has(gone) or every other in @memory.notices { @may_go_before(gone, other) }
  }
}

spec fn Phone.may_go_before(self, gone: Notice, other: Notice) -> Bool {
  if gone.area.contains(@motion.position) != other.area.contains(@motion.position) {
    other.area.contains(@motion.position)
  } else if @worth_to_self(gone) != @worth_to_self(other) {
    @worth_to_self(gone) < @worth_to_self(other)
  } else {
    gone.expires <= other.expires
  }
}

spec fn Phone.is_needed_as_much(self, held: Notice, offered: Notice) -> Bool {
  @neighbors.holders(held) <= @neighbors.holders(offered)
    and held.area.likely_stay(@motion) >= offered.area.likely_stay(@motion)
    and held.expires >= offered.expires
}

proof fn need_adds_worth(phone: Phone, held: Notice, offered: Notice) {
  claim if phone.is_needed_as_much(held, offered) {
    phone.worth_to_self(held) >= phone.worth_to_self(offered)
  }
}

// The claims have their own term for this, so that a slip in `worth_here` can't change them too.
spec fn Phone.worth_to_self(self, notice: Notice) -> Int {
  notice.worth(@motion, @now, @neighbors.holders(notice))
}

fn Phone.deserves_a_place(self, notice: Notice) -> Bool {
  claim @memory.has(notice.id) or result == @should_keep(notice)

  if @memory.has_room(@motion.position) { return true }
  offered = @worth_here(notice)
  @memory.notices.any(held => @worth_here(held) < offered)
}

fn Phone.worth_here(self, notice: Notice) -> Worth {
  notice.worth(@motion, @now, @neighbors.holders(notice))
}

fn Phone.keep(edit self, notice: Notice) {
  require @now < notice.expires
  proved require not @memory.has(notice.id)

  @memory.add(notice, @motion.position, held => held.worth(@motion, @now, @neighbors.holders(held)))
}
