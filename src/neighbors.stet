// What a phone knows of the phones around it, all of which comes from their beacons.
import ./geometry { Motion }
import ./notice { Notice, NoticeId, Second }

// A phone that has gone out of range is counted as a holder for this many seconds, since it's
// still close by.
const remembered_for = 30

pub type PhoneId = distinct Int

// Every phone broadcasts one of these each second.
pub data Beacon {
  from: PhoneId,
  sent: Second,
  motion: Motion,
  held: Set<NoticeId>,
  shown: Set<NoticeId>,  // the live notices that its owner has been told of
  has_room: Bool,
}

// Even a full phone wants news that its owner hasn't had. But it doesn't want back a notice that it
// gave up, or full phones would swap the same notices forever.
pub fn Beacon.wants(self, id: NoticeId) -> Bool {
  not @held.has(id) and (@has_room or not @shown.has(id))
}

type Heard { beacon: Frozen<Beacon>, at: Second }

pub type Neighbors { latest: Map<PhoneId, Heard> = Map() }

pub fn Neighbors.new() -> Neighbors { Neighbors {} }

// Beacons can arrive out of order, and one that has been overtaken is ignored.
pub fn Neighbors.hear(edit self, take beacon: Frozen<Beacon>, now: Second) {
  from = beacon.from
  if @latest.get(from) is some(heard) and heard.beacon.sent >= beacon.sent { return }
  @latest[from] = Heard { beacon, at: now }
}

pub fn Neighbors.forget_old(edit self, now: Second) {
  @latest.retain((_, heard) => now - heard.at <= remembered_for)
}

// The phones that were heard in this second, and so are likely to be in range.
pub fn Neighbors.in_contact(self, now: Second) -> List<Frozen<Beacon>> {
  @latest.filter_map((_, heard) => if heard.at == now { heard.beacon } else { none })
}

// How many neighbors hold the notice inside its area. The fewer there are, the scarcer it is.
pub fn Neighbors.holders(self, notice: Notice) -> Size {
  @latest.count((_, heard) => {
    heard.beacon.held.has(notice.id) and notice.area.contains(heard.beacon.motion.position)
  })
}
