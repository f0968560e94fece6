// What a phone does with a notice that its owner posts, or a copy that reaches it.
part of phone

// What became of a copy that reached a phone. If it's `news`, the owner is told, even if the phone
// is too full to keep it.
pub type Receipt = news | already_known | refused

// Takes in a version that the owner wrote. It's always kept, since there's no other copy.
pub fn Phone.post(edit self, notice: Notice) {
  require notice.may_be_copied(@motion.position, @now), @is_news(notice)
  claim @memory.notices.has(notice)
  claim if (old @memory).has(notice.id) {
    swapped_just(old @memory, @memory, notice)
  } else {
    gained_at_most(old @memory, @memory, notice, @motion.position)
      and (old self).gave_up_the_least(@memory)
  }

  claim @showed_just(old @shown, notice)
  claim @noted_drops_since(old self)
  claim identical(self, Phone { ..old self, memory: @memory, dropped: @dropped, shown: @shown })

  @learn(notice)
  if not @memory.has(notice.id) { @keep(notice) }
}

// The phone checks the place, the time and the version for itself, since the sender went by an
// earlier beacon, and the message may have been slow.
pub fn Phone.receive(edit self, notice: Notice) -> Receipt {
  spec told = (old self).version_told(notice.id)
  spec is_allowed = notice.area.contains(old @motion.position)
    and old @now < notice.expires
    and notice.version >= told
  spec is_swap = is_allowed and notice.version > told and (old @memory).has(notice.id)
  claim (result is :refused) == not is_allowed
  claim if not is_allowed { identical(self, old self) }
  claim if is_swap {
    swapped_just(old @memory, @memory, notice)
  } else if is_allowed and (old self).should_keep(notice) {
    @memory.notices.has(notice)
  } else {
    @memory == old @memory
  }

  claim if is_allowed and (old @memory).has_room(@motion.position) { @memory.has(notice.id) }
  claim is_swap or gained_at_most(old @memory, @memory, notice, @motion.position)
  claim is_swap or (old self).gave_up_the_least(@memory)

  // A copy never pushes out another notice that's as urgent and as scarce, and whose area the phone
  // will be in as long.
  claim every held in old @memory.notices {
    if held.id != notice.id and (old self).is_needed_as_much(held, notice) {
      @memory.notices.has(held)
    }
  } by {
    need_adds_worth(old self, held, notice)
  }

  // A phone that holds an ordinary notice never turns down an urgent copy for lack of room.
  claim if is_allowed
      and notice.is_urgent
      and any held in old @memory.notices { not held.is_urgent } {
    any held in @memory.notices { held.id == notice.id and held.version == notice.version }
  }

  // In an urgent notice's area, a copy only pushes it out of a phone that's left with nothing but
  // urgent ones.
  claim every held in old @memory.notices {
    if held.is_urgent and held.area.contains(@motion.position) and not @memory.has(held.id) {
      every kept in @memory.notices { kept.is_urgent }
    }
  }

  claim (result is :news) == (is_allowed and notice.version > told)
  claim if is_allowed { @showed_just(old @shown, notice) }
  claim @noted_drops_since(old self)
  claim identical(self, Phone { ..old self, memory: @memory, dropped: @dropped, shown: @shown })

  if not notice.may_be_copied(@motion.position, @now) or @is_stale(notice) { return :refused }

  is_news = @is_news(notice)
  @learn(notice)
  if not @memory.has(notice.id) and @deserves_a_place(notice) { @keep(notice) }
  if is_news { :news } else { :already_known }
}

pub fn Phone.is_news(self, notice: Notice) -> Bool {
  known = @shown.get(notice.id) else return true
  known.version < notice.version
}

fn Phone.is_stale(self, notice: Notice) -> Bool {
  @shown.get(notice.id) is some(known) and notice.version < known.version
}

// Tells the owner of this version. If the phone holds an older one, this takes its place.
fn Phone.learn(edit self, notice: Notice) {
  require @now < notice.expires
  proved require not @is_stale(notice)

  if @memory.has(notice.id) and @is_news(notice) { @memory.swap_version(notice) }

  // No copy can make the phone forget a version sooner, or an older one could then get back in.
  expires = max(notice.expires, @shown.get(notice.id)?.expires else notice.expires)
  @shown[notice.id] = Known { version: notice.version, expires }
}

// Whether to keep a copy of a notice that the phone doesn't hold.
fn Phone.deserves_a_place(self, notice: Notice) -> Bool {
  claim @memory.has(notice.id) or result == @should_keep(notice)

  if @memory.has_room(@motion.position) { return true }
  offered = rank(notice, @motion, @now, @neighbors)
  @memory.notices.any(held => {
    // This only saves time, since a rank takes a count of the holders, which is slow in a crowd.
    if held.is_urgent and not notice.is_urgent { return false }
    rank(held, @motion, @now, @neighbors) < offered
  })
}

// Adds a notice that the phone has just learned of. If it's full, it drops another.
fn Phone.keep(edit self, notice: Notice) {
  proved require @now < notice.expires, not @memory.has(notice.id)
  proved require @shown.get(notice.id) is some(known)
    and known.version == notice.version
    and notice.expires <= known.expires
  claim @memory.notices.has(notice)
  claim gained_at_most(old @memory, @memory, notice, @motion.position)
  claim (old self).gave_up_the_least(@memory) and @noted_drops_since(old self)

  pushed_out = @memory.add(notice, @motion.position, held => rank(held, @motion, @now, @neighbors))
  if pushed_out is some(gone) { @dropped.push(gone) }
}

// This takes a phone's fields, and not the phone, since `keep` calls it while editing the memory.
fn rank(notice: Notice, motion: Motion, now: Second, nearby: Neighbors) -> Rank {
  Rank { is_urgent: notice.is_urgent, worth: notice.worth(motion, now, nearby.holders(notice)) }
}

// The rest of this file is only for the claims. It says things again in its own terms, so that a
// slip in the code above can't change the claims too.

spec fn Phone.showed_just(self, before: Map<NoticeId, Known>, notice: Notice) -> Bool {
  (@shown.get(notice.id) is some(known)
      and known.version == notice.version
      and known.expires == max(notice.expires, before.get(notice.id)?.expires else 0))
    and every id: NoticeId { id == notice.id or @shown.get(id) == before.get(id) }
}

// Just the notices that it no longer has in any version have been added to those that it dropped.
spec fn Phone.noted_drops_since(self, before: Phone) -> Bool {
  every notice: Notice {
    @dropped.has(notice)
      == (before.dropped.has(notice)
        or (before.memory.notices.has(notice) and not @memory.has(notice.id)))
  }
}

// The notice is where its other version was, and all the rest is as it was.
spec fn swapped_just(before: Memory, after: Memory, notice: Notice) -> Bool {
  after.capacity == before.capacity
    and after.notices.size == before.notices.size
    and every index, held in before.notices {
      after.notices[index] == if held.id == notice.id { notice } else { held }
    }
}

// Nothing is new but this very notice, with its own area and expiry. Nothing is lost unless the
// phone was full, and then a notice whose area it has left goes first.
spec fn gained_at_most(before: Memory, after: Memory, notice: Notice, position: Point) -> Bool {
  (every held in after.notices { held == notice or before.notices.has(held) })
    and (every held in before.notices {
      after.notices.has(held) or before.notices.size == before.capacity
    })
    and drops_left_areas_first(before.notices, after.notices, position)
    and after.capacity == before.capacity
    and after.notices.size >= before.notices.size
}

// A copy is kept if it's not a second one, and there's room or it outranks one that's held.
spec fn Phone.should_keep(self, notice: Notice) -> Bool {
  not @memory.has(notice.id)
    and (@memory.has_room(@motion.position)
      or any held in @memory.notices { @outranks(notice, held) })
}

spec fn Phone.outranks(self, notice: Notice, other: Notice) -> Bool {
  (notice.is_urgent and not other.is_urgent)
    or (notice.is_urgent == other.is_urgent and @worth_to_self(notice) > @worth_to_self(other))
}

// Whatever is missing from `after` came last of all that the phone held: by whether the phone is in
// its area, then by urgency, then by worth, and then by expiry.
spec fn Phone.gave_up_the_least(self, after: Memory) -> Bool {
  every gone in @memory.notices {
    after.notices.has(gone) or every other in @memory.notices { @may_go_before(gone, other) }
  }
}

spec fn Phone.may_go_before(self, gone: Notice, other: Notice) -> Bool {
  if gone.area.contains(@motion.position) != other.area.contains(@motion.position) {
    other.area.contains(@motion.position)
  } else if gone.is_urgent != other.is_urgent {
    other.is_urgent
  } else if @worth_to_self(gone) != @worth_to_self(other) {
    @worth_to_self(gone) < @worth_to_self(other)
  } else {
    gone.expires <= other.expires
  }
}

spec fn Phone.worth_to_self(self, notice: Notice) -> Int {
  notice.worth(@motion, @now, @neighbors.holders(notice))
}

spec fn Phone.is_needed_as_much(self, held: Notice, offered: Notice) -> Bool {
  (held.is_urgent or not offered.is_urgent)
    and @neighbors.holders(held) <= @neighbors.holders(offered)
    and held.area.likely_stay(@motion) >= offered.area.likely_stay(@motion)
    and held.expires >= offered.expires
}

// This carries the general rule about a copy's worth over to two notices on one phone.
proof fn need_adds_worth(phone: Phone, held: Notice, offered: Notice) {
  claim if phone.is_needed_as_much(held, offered) {
    phone.worth_to_self(held) >= phone.worth_to_self(offered)
  }

  // The one that's held has at least as long a useful stay, and no more holders.
  if phone.is_needed_as_much(held, offered) {
    scarcity_and_stay_add_worth(
      stay: offered.useful_stay(phone.motion, phone.now),
      longer: held.useful_stay(phone.motion, phone.now),
      holders: phone.neighbors.holders(offered),
      fewer: phone.neighbors.holders(held),
    )
  }
}
