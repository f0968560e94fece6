// The rules that each phone follows. A phone knows the time, its own position, what it hears on the
// radio and how slow that can be. It doesn't know the map, or where its owner is going.
import splitmix
import ./geometry { Motion, Point, Stay }
import ./memory { Capacity, Memory, drops_left_areas_first }
import ./neighbors { Beacon, Neighbors, PhoneId }
import ./notice { Notice, NoticeId, Second, Version, Worth, share }
import ./outbox { Outbox, copy_id }

pub type Phone {
  pub readonly id: PhoneId,
  pub readonly now: Second,
  pub readonly motion: Motion,
  pub readonly memory: Memory,
  pub readonly dropped: List<Notice> = [],  // in this second, to make room
  pub readonly shown: Map<NoticeId, Known> = Map(),
  pub readonly neighbors: Neighbors = Neighbors.new(),
  pub readonly outbox: Outbox,
}
  // No notice outlives its lifetime.
  claim every held in @memory.notices { @now < held.expires }

  // No notice takes up two places, even in two versions.
  claim every held in @memory.notices { @memory.notices.count(other => other.id == held.id) == 1 }

  // Nobody who was last heard more than 30 seconds ago counts as nearby.
  claim every _, heard in @neighbors.latest { @now - 30 <= heard.at <= @now }

  // What it holds is the latest version that its owner has been told.
  claim every held in @memory.notices {
    @shown.get(held.id) is some(known)
      and known.version == held.version
      and held.expires <= known.expires
  }

  // It never goes back: until a notice expires, the version that was told only rises.
  claim every pub method {
    every id: NoticeId {
      if (old @shown).get(id) is some(was) and @now < was.expires {
        @shown.get(id) is some(known)
          and known.version >= was.version
          and known.expires >= was.expires
      }
    }
  }

// The latest version of a notice that the owner has been told, and when the notice expires.
pub data Known { version: Version, expires: Second }

// What became of a copy that reached a phone. If it's `news`, the owner is told, even if the phone
// is too full to keep it.
pub type Receipt = news | already_known | refused

// A copy for one neighbor.
pub data Handover { to: PhoneId, notice: Notice }

pub fn Phone.new(
  id: PhoneId,
  capacity: Capacity,
  max_delay: Second,
  now: Second,
  position: Point,
) -> Phone {
  claim result.memory.notices.is_empty() and result.memory.capacity == capacity
  claim result.dropped.is_empty() and result.shown.is_empty() and result.neighbors.latest.is_empty()
  claim result.outbox.last_sent.is_empty() and result.outbox.max_delay == max_delay
  claim result.id == id and result.now == now
  claim result.motion.position == position and result.motion.previous == position

  Phone {
    id,
    now,
    motion: Motion.standing(position),
    memory: Memory.new(capacity),
    outbox: Outbox.new(max_delay),
  }
}

// Begins the next second, at a new position.
pub fn Phone.tick(edit self, position: Point) {
  claim @now == old @now + 1 and @motion.position == position
  claim @motion.previous == old @motion.position
  claim @id == old @id and @memory.capacity == old @memory.capacity
  claim @memory.notices == (old @memory.notices).filter(held => @now < held.expires)
  claim @dropped.is_empty()
  claim @neighbors.kept_just_the_recent(old @neighbors, @now)
  claim @outbox.kept_all_on_their_way(old @outbox, @now)
  claim every id: NoticeId {
    @shown.get(id)
      == if (old @shown).get(id) is some(known) and @now < known.expires { known } else { none }
  }

  @now += 1
  @motion = Motion { position, previous: @motion.position }
  @memory.drop_expired(@now)
  @dropped.clear()
  @shown.retain((_, known) => @now < known.expires)
  @neighbors.forget_old(@now)
  @outbox.forget_old(@now)
}

pub fn Phone.beacon(self) -> Beacon {
  claim result.from == @id and result.motion == @motion and result.sent == @now
  claim every id: NoticeId {
    result.held.has(id) == any held in @memory.notices { held.id == id }
  }

  claim every held in @memory.notices { result.held.get(held.id) == held.version }
  claim every id: NoticeId { result.shown.get(id) == @shown.get(id)?.version }
  claim result.has_room == @memory.has_room(@motion.position)

  // It always asks for news. With room, it also asks for the version that it knows and lacks.
  claim every notice: Notice {
    result.wants(notice)
      == (notice.version > @version_told(notice.id)
        or (notice.version == @version_told(notice.id)
          and not @memory.has(notice.id)
          and @memory.has_room(@motion.position)))
  }

  Beacon {
    from: @id,
    sent: @now,
    motion: @motion,
    held: Map.of(@memory.notices, held => (held.id, held.version)),
    shown: Map.of_pairs(@shown.map((id, known) => (id, known.version))),
    has_room: @memory.has_room(@motion.position),
  }
}

pub fn Phone.hear(edit self, take beacon: Frozen<Beacon>) {
  claim @neighbors.took_in(old @neighbors, old beacon, @now)
  claim identical(self, Phone { ..old self, neighbors: @neighbors })

  @neighbors.hear(beacon, @now)
}

// Gives the one copy that there's time to send in this second, and notes that it's on its way.
pub fn Phone.hand_over(edit self) -> Handover? {
  claim result == (old self).next_handover()
  claim match result {
    some(sent) => @outbox.noted_just(old @outbox, copy_id(sent.notice, sent.to), @now)
    none => identical(@outbox, old @outbox)
  }

  claim identical(self, Phone { ..old self, outbox: @outbox })

  handover = try @next_handover()
  @outbox.note(copy_id(handover.notice, handover.to), @now)
  handover
}

// Picks the notice of the copy whose priority is highest, and one of the receivers who tie for it.
fn Phone.next_handover(self) -> Handover? {
  spec receivers = @neighbors.in_contact(@now)
  claim (result is none) == every held in @memory.notices {
    every receiver in receivers { not @could_give(held, receiver) }
  }

  claim if result is some(chosen) {
    @memory.notices.has(chosen.notice) and any best in receivers {
      @could_give(chosen.notice, best)
        and @is_unbeaten(@priority_of(chosen.notice, best), receivers)
    }
  }

  claim if result is some(chosen) {
    any receiver in receivers {
      receiver.from == chosen.to
        and @could_give(chosen.notice, receiver)
        and @ties_for(chosen.notice, receiver, receivers)
    }
  }

  // Nobody waits while a copy that's on its way is sent again.
  claim if result is some(chosen) and not @is_due(chosen.notice, chosen.to) {
    every held in @memory.notices {
      every receiver in receivers {
        not (@could_give(held, receiver) and @is_due(held, receiver.from))
      }
    }
  }

  // A warning never waits behind an ordinary notice, unless it's already on its way.
  claim if result is some(chosen) and not chosen.notice.is_urgent {
    every held in @memory.notices {
      every receiver in receivers {
        not (held.is_urgent and @could_give(held, receiver) and @is_due(held, receiver.from))
      }
    }
  }

  contacts = @neighbors.in_contact(@now)
  offers = @memory.notices.map(held => @best_offer(held, contacts))
  index = try offers.find_max_by(offer => offer?.priority else (false, false, -1))

  // The best of the best offers beats every copy. The proof is slow to find that by itself.
  prove if offers[index] is some(best) { @is_unbeaten(best.priority, receivers) }

  Handover { to: (try offers[index]).to, notice: @memory.notices[index] }
}

// Whether a copy is due, whether it's urgent, and what it's worth. They're compared in that order.
type Priority = (Bool, Bool, Int)

data Offer { to: PhoneId, priority: Priority }

// A neighbor who could be given a notice.
data Taker { id: PhoneId, is_due: Bool, stay: Stay }

// The priority of one notice's best copy, and who would be sent that notice.
fn Phone.best_offer(self, notice: Notice, contacts: [Frozen<Beacon>]) -> Offer? {
  claim (result is none) == every contact in contacts { not @could_give(notice, contact) }
  claim if result is some(offer) {
    any receiver in contacts {
      receiver.from == offer.to
        and @could_give(notice, receiver)
        and @ties_for(notice, receiver, contacts)
    }
  }

  claim if result is some(offer) {
    any best in contacts {
      @could_give(notice, best) and offer.priority == @priority_of(notice, best)
    }
  }

  claim if result is some(offer) {
    every contact in contacts {
      if @could_give(notice, contact) { @priority_of(notice, contact) <= offer.priority }
    }
  }

  if not notice.may_be_copied(@motion.position, @now) { return none }
  takers = contacts
    .filter(contact => contact.wants(notice) and notice.area.contains(contact.motion.position))
    .map(contact => Taker {
      id: contact.from,
      is_due: @is_due(notice, contact.from),
      stay: @likely_stay(notice, contact),
    })

  best = try takers.max_by(taker => (taker.is_due, taker.stay))
  tied = takers.filter(taker => taker.is_due == best.is_due and taker.stay * 10 >= best.stay * 9)
  chosen = tied.max_by(taker => @lot(taker.id)) else panic("the best ties with itself")
  prove every contact in contacts {
    if @is_due(notice, contact.from) == chosen.is_due and @stay_of(notice, contact) == chosen.stay {
      @ties_for(notice, contact, contacts)
    }
  }

  worth = share(best.stay, @neighbors.holders(notice))
  Offer { to: chosen.id, priority: (best.is_due, notice.is_urgent, worth) }
}

// A copy is due unless it's on its way.
fn Phone.is_due(self, notice: Notice, to: PhoneId) -> Bool {
  not @outbox.is_on_its_way(copy_id(notice, to), @now)
}

// A beacon may have been slow, so the stay is counted from where it puts the receiver by now.
fn Phone.likely_stay(self, notice: Notice, receiver: Beacon) -> Stay {
  claim result == @stay_of(notice, receiver)

  by_now = receiver.motion.after(@now - receiver.sent) else return 0
  notice.useful_stay(by_now, @now)
}

// Breaks ties differently on each phone. Otherwise every holder in a crowd would pick the same
// receiver, and the crowd would be told one person at a time.
fn Phone.lot(self, receiver: PhoneId) -> u64 {
  splitmix.mix(splitmix.mix(u64.wrap(Int(@id))) ^ u64.wrap(Int(receiver)))
}

spec fn Phone.could_give(self, notice: Notice, receiver: Beacon) -> Bool {
  @now < notice.expires
    and notice.area.contains(@motion.position)
    and notice.area.contains(receiver.motion.position)
    and receiver.wants(notice)
}

// The receiver has been walking on ever since their beacon was sent.
spec fn Phone.worth_to(self, notice: Notice, receiver: Beacon) -> Int {
  by_now = receiver.motion.after(@now - receiver.sent) else return 0
  notice.worth(by_now, @now, @neighbors.holders(notice))
}

spec fn Phone.stay_of(self, notice: Notice, receiver: Beacon) -> Int {
  by_now = receiver.motion.after(@now - receiver.sent) else return 0
  min(notice.area.likely_stay(by_now), max(notice.expires - @now, 0))
}

// They aren't set aside, and will stay at least nine tenths as long as any other who isn't.
spec fn Phone.ties_for(self, notice: Notice, receiver: Beacon, contacts: [Frozen<Beacon>]) -> Bool {
  every other in contacts {
    if @could_give(notice, other) {
      if @is_due(notice, receiver.from) == @is_due(notice, other.from) {
        10 * @stay_of(notice, receiver) >= 9 * @stay_of(notice, other)
      } else {
        @is_due(notice, receiver.from)
      }
    }
  }
}

spec fn Phone.priority_of(self, notice: Notice, receiver: Beacon) -> Priority {
  (@is_due(notice, receiver.from), notice.is_urgent, @worth_to(notice, receiver))
}

spec fn Phone.is_unbeaten(self, priority: Priority, contacts: [Frozen<Beacon>]) -> Bool {
  every held in @memory.notices {
    every contact in contacts {
      if @could_give(held, contact) { @priority_of(held, contact) <= priority }
    }
  }
}

// Takes in a version that the owner wrote. It's always kept, since there's no other copy.
pub fn Phone.post(edit self, notice: Notice) {
  require notice.may_be_copied(@motion.position, @now), @is_news(notice)
  claim @memory.notices.has(notice)
  claim if (old @memory).has(notice.id) {
    swapped_just(old @memory, @memory, notice)
  } else {
    gained_at_most(old @memory, @memory, notice, @motion.position)
      and (old self).gave_up_the_least(@memory)
  }

  claim @showed_just(old @shown, notice)
  claim @noted_drops_since(old self)
  claim identical(self, Phone { ..old self, memory: @memory, dropped: @dropped, shown: @shown })

  @take_in(notice, deserves_a_place: true)
}

// The phone checks the place, the time and the version for itself, since the sender went by an
// earlier beacon, and the message may have been slow.
pub fn Phone.receive(edit self, notice: Notice) -> Receipt {
  spec told = (old self).version_told(notice.id)
  spec is_allowed = notice.area.contains(old @motion.position)
    and old @now < notice.expires
    and notice.version >= told
  spec is_swap = is_allowed and notice.version > told and (old @memory).has(notice.id)
  claim (result is :refused) == not is_allowed
  claim if not is_allowed { identical(self, old self) }
  claim if is_swap {
    swapped_just(old @memory, @memory, notice)
  } else if is_allowed and (old self).should_keep(notice) {
    @memory.notices.has(notice)
  } else {
    @memory == old @memory
  }

  claim if is_allowed and (old @memory).has_room(@motion.position) { @memory.has(notice.id) }
  claim is_swap or gained_at_most(old @memory, @memory, notice, @motion.position)
  claim is_swap or (old self).gave_up_the_least(@memory)

  // A copy never pushes out another notice that's as urgent and as scarce, and whose area the phone
  // will be in as long.
  claim every held in old @memory.notices {
    if held.id != notice.id and (old self).is_needed_as_much(held, notice) {
      @memory.notices.has(held)
    }
  } by {
    need_adds_worth(old self, held, notice)
  }

  // A phone that holds an ordinary notice never turns down an urgent copy for lack of room.
  claim if is_allowed
      and notice.is_urgent
      and any held in old @memory.notices { not held.is_urgent } {
    any held in @memory.notices { held.id == notice.id and held.version == notice.version }
  }

  // In an urgent notice's area, a copy only pushes it out of a phone that's left with nothing but
  // urgent ones.
  claim every held in old @memory.notices {
    if held.is_urgent and held.area.contains(@motion.position) and not @memory.has(held.id) {
      every kept in @memory.notices { kept.is_urgent }
    }
  }

  claim (result is :news) == (is_allowed and notice.version > told)
  claim if is_allowed { @showed_just(old @shown, notice) }
  claim @noted_drops_since(old self)
  claim identical(self, Phone { ..old self, memory: @memory, dropped: @dropped, shown: @shown })

  if not notice.may_be_copied(@motion.position, @now) or @is_stale(notice) { return :refused }

  is_news = @is_news(notice)
  @take_in(notice, @deserves_a_place(notice))
  if is_news { :news } else { :already_known }
}

pub fn Phone.is_news(self, notice: Notice) -> Bool {
  known = @shown.get(notice.id) else return true
  known.version < notice.version
}

fn Phone.is_stale(self, notice: Notice) -> Bool {
  @shown.get(notice.id) is some(known) and notice.version < known.version
}

// It's 0 if the owner has been told none.
spec fn Phone.version_told(self, id: NoticeId) -> Int {
  if @shown.get(id) is some(known) { known.version } else { 0 }
}

spec fn Phone.showed_just(self, before: Map<NoticeId, Known>, notice: Notice) -> Bool {
  (@shown.get(notice.id) is some(known)
      and known.version == notice.version
      and known.expires == max(notice.expires, before.get(notice.id)?.expires else 0))
    and every id: NoticeId { id == notice.id or @shown.get(id) == before.get(id) }
}

// Just the notices that it no longer has in any version have been added to those that it dropped.
spec fn Phone.noted_drops_since(self, before: Phone) -> Bool {
  every notice: Notice {
    @dropped.has(notice)
      == (before.dropped.has(notice)
        or (before.memory.notices.has(notice) and not @memory.has(notice.id)))
  }
}

// The notice is where its other version was, and all the rest is as it was.
spec fn swapped_just(before: Memory, after: Memory, notice: Notice) -> Bool {
  after.capacity == before.capacity
    and after.notices.size == before.notices.size
    and every index, held in before.notices {
      after.notices[index] == if held.id == notice.id { notice } else { held }
    }
}

// Nothing is new but this very notice, with its own area and expiry. Nothing is lost unless the
// phone was full, and then a notice whose area it has left goes first.
spec fn gained_at_most(before: Memory, after: Memory, notice: Notice, position: Point) -> Bool {
  (every held in after.notices { held == notice or before.notices.has(held) })
    and (every held in before.notices {
      after.notices.has(held) or before.notices.size == before.capacity
    })
    and drops_left_areas_first(before.notices, after.notices, position)
    and after.capacity == before.capacity
    and after.notices.size >= before.notices.size
}

// A copy is kept if it's not a second one, and there's room or it outranks one that's held.
spec fn Phone.should_keep(self, notice: Notice) -> Bool {
  not @memory.has(notice.id)
    and (@memory.has_room(@motion.position)
      or any held in @memory.notices { @outranks(notice, held) })
}

spec fn Phone.outranks(self, notice: Notice, other: Notice) -> Bool {
  (notice.is_urgent and not other.is_urgent)
    or (notice.is_urgent == other.is_urgent and @worth_to_self(notice) > @worth_to_self(other))
}

// Whatever is missing from `after` came last of all that the phone held: by whether the phone is in
// its area, then by urgency, then by worth, and then by expiry.
spec fn Phone.gave_up_the_least(self, after: Memory) -> Bool {
  every gone in @memory.notices {
    after.notices.has(gone) or every other in @memory.notices { @may_go_before(gone, other) }
  }
}

spec fn Phone.may_go_before(self, gone: Notice, other: Notice) -> Bool {
  if gone.area.contains(@motion.position) != other.area.contains(@motion.position) {
    other.area.contains(@motion.position)
  } else if gone.is_urgent != other.is_urgent {
    other.is_urgent
  } else if @worth_to_self(gone) != @worth_to_self(other) {
    @worth_to_self(gone) < @worth_to_self(other)
  } else {
    gone.expires <= other.expires
  }
}

spec fn Phone.is_needed_as_much(self, held: Notice, offered: Notice) -> Bool {
  (held.is_urgent or not offered.is_urgent)
    and @neighbors.holders(held) <= @neighbors.holders(offered)
    and held.area.likely_stay(@motion) >= offered.area.likely_stay(@motion)
    and held.expires >= offered.expires
}

proof fn need_adds_worth(phone: Phone, held: Notice, offered: Notice) {
  claim if phone.is_needed_as_much(held, offered) {
    phone.worth_to_self(held) >= phone.worth_to_self(offered)
  }
}

// The claims have their own term for this, so that a slip in `worth_here` can't change them too.
spec fn Phone.worth_to_self(self, notice: Notice) -> Int {
  notice.worth(@motion, @now, @neighbors.holders(notice))
}

fn Phone.deserves_a_place(self, notice: Notice) -> Bool {
  claim @memory.has(notice.id) or result == @should_keep(notice)

  if @memory.has_room(@motion.position) { return true }
  offered = @worth_here(notice)
  @memory.notices.any(held => {
    if held.is_urgent == notice.is_urgent { @worth_here(held) < offered } else { notice.is_urgent }
  })
}

fn Phone.worth_here(self, notice: Notice) -> Worth {
  notice.worth(@motion, @now, @neighbors.holders(notice))
}

// Tells the owner. A newer version takes the older one's place, and so needn't deserve its own.
fn Phone.take_in(edit self, notice: Notice, deserves_a_place: Bool) {
  require @now < notice.expires
  proved require not @is_stale(notice)

  if @memory.has(notice.id) {
    if @is_news(notice) { @memory.swap_version(notice) }
  } else if deserves_a_place {
    pushed_out = @memory.add(notice, @motion.position, held => {
      held.worth(@motion, @now, @neighbors.holders(held))
    })

    if pushed_out is some(gone) { @dropped.push(gone) }
  }

  // No copy can make the phone forget a version sooner, or an older one could then get back in.
  expires = max(notice.expires, @shown.get(notice.id)?.expires else notice.expires)
  @shown[notice.id] = Known { version: notice.version, expires }
}
