// The copies that one phone has sent, and which of them are still on their way.
import ./neighbors { PhoneId }
import ./notice { Notice, NoticeId, Second, Version }

// One version of a notice, for one neighbor.
pub data CopyId { notice: NoticeId, version: Version, to: PhoneId }

pub fn copy_id(notice: Notice, to: PhoneId) -> CopyId {
  claim result.notice == notice.id and result.version == notice.version and result.to == to

  CopyId { notice: notice.id, version: notice.version, to }
}

pub type Outbox {
  pub readonly max_delay: Second,  // the longest that the radio holds a message up
  pub readonly last_sent: Map<CopyId, Second> = Map(),
}

pub fn Outbox.new(max_delay: Second) -> Outbox { Outbox { max_delay } }

// A copy can take the longest delay to arrive, and the beacon that shows it can take as long again.
// Until then, the sender can't tell whether it was lost.
pub fn Outbox.is_on_its_way(self, id: CopyId, now: Second) -> Bool {
  claim result
    == (@max_delay > 0 and @last_sent.get(id) is some(time) and now <= time + 2 * @max_delay)

  @last_sent.get(id) is some(sent) and is_recent(sent, now, @max_delay)
}

fn is_recent(sent: Second, now: Second, max_delay: Second) -> Bool {
  max_delay > 0 and now - sent <= 2 * max_delay
}

pub fn Outbox.note(edit self, id: CopyId, now: Second) {
  claim @noted_just(old self, id, now)

  @last_sent[id] = now
}

pub spec fn Outbox.noted_just(self, before: Outbox, id: CopyId, now: Second) -> Bool {
  @max_delay == before.max_delay and @last_sent.get(id) == now and every other: CopyId {
    other == id or @last_sent.get(other) == before.last_sent.get(other)
  }
}

// It only sweeps once in each span of the delay, so that a long delay doesn't slow every second.
pub fn Outbox.forget_old(edit self, now: Second) {
  claim @kept_all_on_their_way(old self, now)

  if now % (@max_delay + 1) > 0 { return }
  @last_sent.retain((_, sent) => is_recent(sent, now, @max_delay))
}

pub spec fn Outbox.kept_all_on_their_way(self, before: Outbox, now: Second) -> Bool {
  @max_delay == before.max_delay and every id: CopyId {
    @last_sent.get(id) == before.last_sent.get(id)
      or not (@last_sent.has(id) or before.is_on_its_way(id, now))
  }
}
