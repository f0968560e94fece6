// How a phone chooses the one copy that it sends in each second.
part of phone

// A copy for one neighbor.
pub data Handover { to: PhoneId, notice: Notice }

// Gives the one copy that there's time to send in this second, and notes that it's on its way.
pub fn Phone.hand_over(edit self) -> Handover? {
  claim result == (old self).next_handover()
  claim match result {
    some(sent) => @outbox.noted_just(old @outbox, copy_id(sent.notice, sent.to), @now)
    none => identical(@outbox, old @outbox)
  }

  claim identical(self, Phone { ..old self, outbox: @outbox })

  handover = try @next_handover()
  @outbox.note(copy_id(handover.notice, handover.to), @now)
  handover
}

// Picks the notice of the copy whose priority is highest, and one of the receivers who tie for it.
fn Phone.next_handover(self) -> Handover? {
  spec receivers = @neighbors.in_contact(@now)
  claim (result is none) == every held in @memory.notices {
    every receiver in receivers { not @could_give(held, receiver) }
  }

  claim if result is some(chosen) {
    @memory.notices.has(chosen.notice) and any best in receivers {
      @could_give(chosen.notice, best)
        and @is_unbeaten(@priority_of(chosen.notice, best), receivers)
    }
  }

  claim if result is some(chosen) {
    any receiver in receivers {
      receiver.from == chosen.to
        and @could_give(chosen.notice, receiver)
        and @ties_for(chosen.notice, receiver, receivers)
    }
  }

  // Nobody waits while a copy that's on its way is sent again.
  claim if result is some(chosen) and not @is_due(chosen.notice, chosen.to) {
    every held in @memory.notices {
      every receiver in receivers {
        not (@could_give(held, receiver) and @is_due(held, receiver.from))
      }
    }
  }

  // A warning never waits behind an ordinary notice, unless it's already on its way.
  claim if result is some(chosen) and not chosen.notice.is_urgent {
    every held in @memory.notices {
      every receiver in receivers {
        not (held.is_urgent and @could_give(held, receiver) and @is_due(held, receiver.from))
      }
    }
  }

  contacts = @neighbors.in_contact(@now)
  offers = @memory.notices.map(held => @best_offer(held, contacts))
  index = try offers.find_max_by(offer => offer?.priority else (false, false, -1))

  // The best of the best offers beats every copy. The proof is slow to find that by itself.
  prove if offers[index] is some(best) { @is_unbeaten(best.priority, receivers) }

  Handover { to: (try offers[index]).to, notice: @memory.notices[index] }
}

// Whether a copy is due, whether it's urgent, and what it's worth. They're compared in that order.
type Priority = (Bool, Bool, Int)

data Offer { to: PhoneId, priority: Priority }

// A neighbor who could be given a notice.
data Taker { id: PhoneId, is_due: Bool, stay: Stay }

// The priority of one notice's best copy, and who would be sent that notice.
fn Phone.best_offer(self, notice: Notice, contacts: [Frozen<Beacon>]) -> Offer? {
  claim (result is none) == every contact in contacts { not @could_give(notice, contact) }
  claim if result is some(offer) {
    any receiver in contacts {
      receiver.from == offer.to
        and @could_give(notice, receiver)
        and @ties_for(notice, receiver, contacts)
    }
  }

  claim if result is some(offer) {
    any best in contacts {
      @could_give(notice, best) and offer.priority == @priority_of(notice, best)
    }
  }

  claim if result is some(offer) {
    every contact in contacts {
      if @could_give(notice, contact) { @priority_of(notice, contact) <= offer.priority }
    }
  }

  if not notice.may_be_copied(@motion.position, @now) { return none }
  takers = contacts
    .filter(contact => contact.wants(notice) and notice.area.contains(contact.motion.position))
    .map(contact => Taker {
      id: contact.from,
      is_due: @is_due(notice, contact.from),
      stay: @likely_stay(notice, contact),
    })

  best = try takers.max_by(taker => (taker.is_due, taker.stay))
  tied = takers.filter(taker => taker.is_due == best.is_due and taker.stay * 10 >= best.stay * 9)
  chosen = tied.max_by(taker => @lot(taker.id)) else panic("the best ties with itself")
  prove every contact in contacts {
    if @is_due(notice, contact.from) == chosen.is_due and @stay_of(notice, contact) == chosen.stay {
      @ties_for(notice, contact, contacts)
    }
  }

  worth = share(best.stay, @neighbors.holders(notice))
  Offer { to: chosen.id, priority: (best.is_due, notice.is_urgent, worth) }
}

// A copy is due unless it's on its way.
fn Phone.is_due(self, notice: Notice, to: PhoneId) -> Bool {
  not @outbox.is_on_its_way(copy_id(notice, to), @now)
}

// A beacon may have been slow, so the stay is counted from where it puts the receiver by now.
fn Phone.likely_stay(self, notice: Notice, receiver: Beacon) -> Stay {
  claim result == @stay_of(notice, receiver)

  by_now = receiver.motion.after(@now - receiver.sent) else return 0
  notice.useful_stay(by_now, @now)
}

// Breaks ties differently on each phone. Otherwise every holder in a crowd would pick the same
// receiver, and the crowd would be told one person at a time.
fn Phone.lot(self, receiver: PhoneId) -> u64 {
  splitmix.mix(splitmix.mix(u64.wrap(Int(@id))) ^ u64.wrap(Int(receiver)))
}

// The rest of this file is only for the claims. It says things again in its own terms, so that a
// slip in the code above can't change the claims too.

spec fn Phone.could_give(self, notice: Notice, receiver: Beacon) -> Bool {
  @now < notice.expires
    and notice.area.contains(@motion.position)
    and notice.area.contains(receiver.motion.position)
    and receiver.wants(notice)
}

// The receiver has been walking on ever since their beacon was sent.
spec fn Phone.worth_to(self, notice: Notice, receiver: Beacon) -> Int {
  by_now = receiver.motion.after(@now - receiver.sent) else return 0
  notice.worth(by_now, @now, @neighbors.holders(notice))
}

spec fn Phone.stay_of(self, notice: Notice, receiver: Beacon) -> Int {
  by_now = receiver.motion.after(@now - receiver.sent) else return 0
  min(notice.area.likely_stay(by_now), max(notice.expires - @now, 0))
}

// They aren't set aside, and will stay at least nine tenths as long as any other who isn't.
spec fn Phone.ties_for(self, notice: Notice, receiver: Beacon, contacts: [Frozen<Beacon>]) -> Bool {
  every other in contacts {
    if @could_give(notice, other) {
      if @is_due(notice, receiver.from) == @is_due(notice, other.from) {
        10 * @stay_of(notice, receiver) >= 9 * @stay_of(notice, other)
      } else {
        @is_due(notice, receiver.from)
      }
    }
  }
}

spec fn Phone.priority_of(self, notice: Notice, receiver: Beacon) -> Priority {
  (@is_due(notice, receiver.from), notice.is_urgent, @worth_to(notice, receiver))
}

spec fn Phone.is_unbeaten(self, priority: Priority, contacts: [Frozen<Beacon>]) -> Bool {
  every held in @memory.notices {
    every contact in contacts {
      if @could_give(held, contact) { @priority_of(held, contact) <= priority }
    }
  }
}
