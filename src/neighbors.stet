// What a phone knows of the phones around it, all of which comes from their beacons.
import ./geometry { Motion }
import ./notice { Notice, NoticeId, Second, Version }

// A phone that has gone out of range is counted as a holder for this many seconds, since it's
// still close by.
const remembered_for = 30

// Names both a phone and the walker who carries it.
pub type PhoneId = distinct Int

// Every phone broadcasts one of these each second.
pub data Beacon {
  from: PhoneId,
  sent: Second,
  motion: Motion,
  held: Map<NoticeId, Version>,
  shown: Map<NoticeId, Version>,  // the latest that its owner has been told of each live notice
  has_room: Bool,
}

// Even a full phone wants news that its owner hasn't had. But it doesn't want back a notice that it
// gave up, or full phones would swap the same notices forever.
pub fn Beacon.wants(self, notice: Notice) -> Bool {
  if @holds_at_least(notice) { return false }
  told = @shown.get(notice.id) else return true
  told < notice.version or (told == notice.version and @has_room)
}

fn Beacon.holds_at_least(self, notice: Notice) -> Bool {
  @held.get(notice.id) is some(version) and version >= notice.version
}

pub data Heard { beacon: Frozen<Beacon>, at: Second }

pub type Neighbors { pub readonly latest: Map<PhoneId, Heard> = Map() }
  // No phone is counted twice.
  claim every id, heard in @latest { heard.beacon.from == id }

pub fn Neighbors.new() -> Neighbors { Neighbors {} }

// Beacons can arrive out of order, and one that has been overtaken is ignored.
pub fn Neighbors.hear(edit self, take beacon: Frozen<Beacon>, now: Second) {
  claim @took_in(old self, old beacon, now)

  from = beacon.from
  if @latest.get(from) is some(heard) and heard.beacon.sent >= beacon.sent { return }
  @latest[from] = Heard { beacon, at: now }
}

pub spec fn Neighbors.took_in(self, before: Neighbors, beacon: Beacon, now: Second) -> Bool {
  is_overtaken = before.latest.get(beacon.from) is some(last) and last.beacon.sent >= beacon.sent
  if is_overtaken { return identical(self, before) }

  (@latest.get(beacon.from) is some(heard)
      and heard.at == now
      and identical(heard.beacon.value, beacon))
    and every other: PhoneId {
      other == beacon.from or identical(@latest.get(other), before.latest.get(other))
    }
}

pub fn Neighbors.forget_old(edit self, now: Second) {
  claim @kept_just_the_recent(old self, now)

  @latest.retain((_, heard) => now - heard.at <= remembered_for)
}

// The 30 seconds are from README.md, so that the claim doesn't take its limit from the code.
pub spec fn Neighbors.kept_just_the_recent(self, before: Neighbors, now: Second) -> Bool {
  every id: PhoneId {
    if before.latest.get(id) is some(heard) and heard.at >= now - 30 {
      identical(@latest.get(id), before.latest.get(id))
    } else {
      not @latest.has(id)
    }
  }
}

// The phones that were heard in this second, and so are likely to be in range.
pub fn Neighbors.in_contact(self, now: Second) -> List<Frozen<Beacon>> {
  claim every _, heard in @latest {
    if heard.at == now {
      any contact in result { identical(contact, heard.beacon) }
    }
  }

  claim every contact in result {
    @latest.get(contact.from) is some(heard)
      and heard.at == now
      and identical(contact, heard.beacon)
  }

  @latest.filter_map((_, heard) => if heard.at == now { heard.beacon } else { none })
}

// How many neighbors hold this version or a later one inside its area. The fewer there are, the
// scarcer it is.
pub fn Neighbors.holders(self, notice: Notice) -> Size {
  claim result == @latest.values().count(heard => {
    heard.beacon.held.get(notice.id) is some(version)
      and version >= notice.version
      and notice.area.contains(heard.beacon.motion.position)
  })

  @latest.count((_, heard) => {
    heard.beacon.holds_at_least(notice) and notice.area.contains(heard.beacon.motion.position)
  })
}
