// A notice, and where and when it may be copied.
import ./geometry { Area, Motion, Point, Stay }

// Time is counted in whole seconds from the first midnight. The limit is over 30 years.
pub type Second = Int where 0 <= it <= 1_000_000_000

pub type NoticeId = distinct Int

// The original is version 1, and each update or withdrawal is the next.
pub type Version = Int where it >= 1

// In millionths of a second.
pub type Worth = Int where it >= 0

// One version of a notice. It carries the time when it expires, and not the time that it has left,
// so neither a slow message nor a long chain of phones can add to its lifetime.
pub data Notice {
  id: NoticeId,  // the same for all its versions
  version: Version = 1,
  area: Area,
  expires: Second,
  is_urgent: Bool = false,
  text: Text?,  // none for a withdrawal
}

pub fn Notice.next_version(self, take text: Text?) -> Notice {
  Notice { ..self, version: @version + 1, text }
}

pub fn Notice.is_live(self, now: Second) -> Bool { now < @expires }

pub fn Notice.may_be_copied(self, position: Point, now: Second) -> Bool {
  @is_live(now) and @area.contains(position)
}

// What one more copy is worth to the notice: the seconds that it's likely to spend on a phone in
// the area, shared with the other phones nearby that hold one.
pub fn Notice.worth(self, motion: Motion, now: Second, holders: Size) -> Worth {
  spec seconds = min(@area.likely_stay(motion), max(@expires - now, 0))
  claim result == seconds * 1_000_000 / (holders + 1)

  share(@useful_stay(motion, now), holders)
}

pub fn share(stay: Stay, holders: Size) -> Worth { stay * 1_000_000 / (holders + 1) }

// A copy is never worth less for being scarcer, or for going to someone who'll stay longer.
pub proof fn scarcity_and_stay_add_worth(stay: Stay, longer: Stay, holders: Size, fewer: Size) {
  require longer >= stay, fewer <= holders

  claim share(longer, fewer) >= share(stay, holders)
}

// Staying on after the notice has expired is of no use to it.
pub fn Notice.useful_stay(self, motion: Motion, now: Second) -> Stay {
  claim (result > 0) == @may_be_copied(motion.position, now)

  if @is_live(now) { min(@area.likely_stay(motion), @expires - now) } else { 0 }
}
