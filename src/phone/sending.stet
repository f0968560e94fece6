// How a phone chooses the one copy that it sends in each second.
part of phone

// The copy that a phone sends.
pub data Handover { to: PhoneId, notice: Notice }

// A copy that it could send, with all that the choice goes by.
data Candidate {
  slot: Size,  // the notice's index in the phone's memory
  to: PhoneId,
  is_on_its_way: Bool,
  is_urgent: Bool,
  worth: Worth,
  stay: Stay,
}

// Gives the one copy that there's time to send in this second, and notes that it's on its way.
pub fn Phone.hand_over(edit self) -> Handover? {
  claim result == (old self).next_handover()
  claim match result {
    some(sent) => @outbox.noted_just(old @outbox, copy_id(sent.notice, sent.to), @now)
    none => identical(@outbox, old @outbox)
  }

  claim identical(self, Phone { ..old self, outbox: @outbox })

  handover = try @next_handover()
  @outbox.note(copy_id(handover.notice, handover.to), @now)
  handover
}

// The copy that the phone would send now. The claims here are the rules of sending.
fn Phone.next_handover(self) -> Handover? {
  spec receivers = @neighbors.in_contact(@now)
  claim (result is none) == every held in @memory.notices {
    every receiver in receivers { not @could_give(held, receiver) }
  }

  claim if result is some(chosen) {
    @memory.notices.has(chosen.notice) and any best in receivers {
      @could_give(chosen.notice, best) and @is_unbeaten(chosen.notice, best, receivers)
    }
  }

  claim if result is some(chosen) {
    any receiver in receivers {
      receiver.from == chosen.to
        and @could_give(chosen.notice, receiver)
        and @ties_for(chosen.notice, receiver, receivers)
    }
  }

  // Nobody waits while a copy that's on its way is sent again.
  claim if result is some(chosen) and @is_on_its_way(chosen.notice, chosen.to) {
    every held in @memory.notices {
      every receiver in receivers {
        if @could_give(held, receiver) { @is_on_its_way(held, receiver.from) }
      }
    }
  }

  // A warning never waits behind an ordinary notice, unless it's already on its way.
  claim if result is some(chosen) and not chosen.notice.is_urgent {
    every held in @memory.notices {
      every receiver in receivers {
        if held.is_urgent and @could_give(held, receiver) { @is_on_its_way(held, receiver.from) }
      }
    }
  }

  picked = try @choose(@candidates(@neighbors.in_contact(@now)))
  Handover { to: picked.to, notice: @memory.notices[picked.slot] }
}

// These are the four steps that README.md gives.
fn Phone.choose(self, take candidates: List<Candidate>) -> Candidate? {
  claim (result is none) == (old candidates).is_empty()
  claim if result is some(chosen) { follows_the_steps(chosen, old candidates) }

  // 1. Copies that are on their way are set aside, unless all are.
  prefer(edit candidates, each => not each.is_on_its_way)

  // 2. If any that remain are urgent, the ordinary ones are set aside.
  prefer(edit candidates, each => each.is_urgent)

  // 3. The copy that's worth most picks the notice. In a tie, that's the one held longest.
  best = try candidates.max_by(each => each.worth)
  prove (old candidates).has(best)
  prove every each in candidates { are_rivals(best, each) }
  prove every each in old candidates {
    if are_rivals(best, each) { candidates.has(each) }
  }

  candidates.retain(each => each.slot == best.slot)

  // 4. All who will stay at least nine tenths as long as the longest are tied, and draw lots.
  longest = candidates.max_by(each => each.stay)?.stay else panic("the notice has a receiver")
  candidates.retain(each => each.stay * 10 >= longest * 9)
  candidates.max_by(each => @lot(each.to))
}

// Every copy that the phone may send in this second, with the notices in the order it holds them.
fn Phone.candidates(self, contacts: [Frozen<Beacon>]) -> List<Candidate> {
  claim every each in result { @is_possible(each, contacts) }
  claim every index in 0..@memory.notices.size { @leaves_out_nobody(result, index, contacts) }

  var found = List<Candidate>()
  for slot in 0..@memory.notices.size { @add_candidates(edit found, slot, contacts) }
  found
}

// Adds a candidate for each contact who may be sent the notice in that slot.
fn Phone.add_candidates(self, edit found: List<Candidate>, slot: Size, contacts: [Frozen<Beacon>]) {
  proved require slot < @memory.notices.size
  claim every each in old found { found.has(each) }
  claim every each in found { (old found).has(each) or @is_possible(each, contacts) }
  claim @leaves_out_nobody(found, slot, contacts)

  notice = @memory.notices[slot]
  if not notice.may_be_copied(@motion.position, @now) { return }

  // Counting the holders is slow in a crowd, where most notices have nobody left to go to.
  first = contacts.find_where(each => can_receive(each, notice)) else return
  holders = @neighbors.holders(notice)
  found.reserve(contacts.size - first)
  for next in first..contacts.size {
    invariant @leaves_out_nobody(found, slot, contacts[..next])

    receiver = contacts[next]
    if not can_receive(receiver, notice) { continue }
    stay = @likely_stay(notice, receiver)
    found.push(Candidate {
      slot,
      to: receiver.from,
      is_on_its_way: @outbox.is_on_its_way(copy_id(notice, receiver.from), @now),
      is_urgent: notice.is_urgent,
      worth: share(stay, holders),
      stay,
    })
  }
}

fn can_receive(neighbor: Beacon, notice: Notice) -> Bool {
  neighbor.wants(notice) and notice.area.contains(neighbor.motion.position)
}

// Sets aside the others, unless that would leave none.
fn prefer(edit candidates: List<Candidate>, is_preferred: fn(Candidate) -> Bool) {
  if candidates.any(is_preferred) { candidates.retain(is_preferred) }
}

// A beacon may have been slow, so the stay is counted from where it puts the receiver by now.
fn Phone.likely_stay(self, notice: Notice, receiver: Beacon) -> Stay {
  claim result == @stay_of(notice, receiver)

  by_now = receiver.motion.after(@now - receiver.sent) else return 0
  notice.useful_stay(by_now, @now)
}

// Breaks ties differently on each phone. Otherwise every holder in a crowd would pick the same
// receiver, and the crowd would be told one person at a time.
fn Phone.lot(self, receiver: PhoneId) -> u64 {
  splitmix.mix(splitmix.mix(u64.wrap(Int(@id))) ^ u64.wrap(Int(receiver)))
}

// The rest of this file is only for the claims. It says things again in its own terms, so that a
// slip in the code above can't change the claims too.

spec fn Phone.could_give(self, notice: Notice, receiver: Beacon) -> Bool {
  @now < notice.expires
    and notice.area.contains(@motion.position)
    and notice.area.contains(receiver.motion.position)
    and receiver.wants(notice)
}

// `Outbox.is_on_its_way` and `copy_id` each have a claim that says just what they return.
spec fn Phone.is_on_its_way(self, notice: Notice, to: PhoneId) -> Bool {
  @outbox.is_on_its_way(copy_id(notice, to), @now)
}

// The receiver has been walking on ever since their beacon was sent.
spec fn Phone.worth_to(self, notice: Notice, receiver: Beacon) -> Int {
  by_now = receiver.motion.after(@now - receiver.sent) else return 0
  notice.worth(by_now, @now, @neighbors.holders(notice))
}

spec fn Phone.stay_of(self, notice: Notice, receiver: Beacon) -> Int {
  by_now = receiver.motion.after(@now - receiver.sent) else return 0
  min(notice.area.likely_stay(by_now), max(notice.expires - @now, 0))
}

// They aren't set aside, and will stay at least nine tenths as long as any other who isn't.
spec fn Phone.ties_for(self, notice: Notice, receiver: Beacon, contacts: [Frozen<Beacon>]) -> Bool {
  every other in contacts {
    if @could_give(notice, other) {
      if @is_on_its_way(notice, receiver.from) == @is_on_its_way(notice, other.from) {
        10 * @stay_of(notice, receiver) >= 9 * @stay_of(notice, other)
      } else {
        @is_on_its_way(notice, other.from)
      }
    }
  }
}

// No copy that the phone could give comes before this one by the first three steps.
spec fn Phone.is_unbeaten(
  self,
  notice: Notice,
  receiver: Beacon,
  contacts: [Frozen<Beacon>],
) -> Bool {
  every held in @memory.notices {
    every other in contacts {
      if @could_give(held, other) {
        if @is_on_its_way(notice, receiver.from) != @is_on_its_way(held, other.from) {
          @is_on_its_way(held, other.from)
        } else if notice.is_urgent != held.is_urgent {
          notice.is_urgent
        } else {
          @worth_to(notice, receiver) >= @worth_to(held, other)
        }
      }
    }
  }
}

// The candidate is a true account of a copy that the phone could give to this receiver.
spec fn Phone.describes(self, candidate: Candidate, receiver: Beacon) -> Bool {
  notice = @memory.notices.get(candidate.slot) else return false
  @could_give(notice, receiver)
    and candidate.to == receiver.from
    and candidate.is_on_its_way == @is_on_its_way(notice, receiver.from)
    and candidate.is_urgent == notice.is_urgent
    and candidate.worth == @worth_to(notice, receiver)
    and candidate.stay == @stay_of(notice, receiver)
}

spec fn Phone.is_possible(self, candidate: Candidate, contacts: [Frozen<Beacon>]) -> Bool {
  any receiver in contacts { @describes(candidate, receiver) }
}

// There's a candidate for everyone who could be given the notice in that slot.
spec fn Phone.leaves_out_nobody(
  self,
  candidates: [Candidate],
  slot: Int,
  contacts: [Frozen<Beacon>],
) -> Bool {
  every receiver in contacts {
    if @memory.notices.get(slot) is some(notice) and @could_give(notice, receiver) {
      any each in candidates { each.slot == slot and @describes(each, receiver) }
    }
  }
}

// What the four steps come to, for any list of candidates.
spec fn follows_the_steps(chosen: Candidate, all: [Candidate]) -> Bool {
  all.has(chosen)
    and (every other in all {
      if chosen.is_on_its_way == other.is_on_its_way {
        chosen.is_urgent or not other.is_urgent
      } else {
        other.is_on_its_way
      }
    })
    and (any best in all {
      best.slot == chosen.slot and are_rivals(chosen, best) and every other in all {
        if are_rivals(chosen, other) { best.worth >= other.worth }
      }
    })
    and every other in all {
      if other.slot == chosen.slot and are_rivals(chosen, other) {
        10 * chosen.stay >= 9 * other.stay
      }
    }
}

// Neither is set aside for the other by the first two steps.
spec fn are_rivals(one: Candidate, other: Candidate) -> Bool {
  one.is_on_its_way == other.is_on_its_way and one.is_urgent == other.is_urgent
}
