// Watches a simulation from above, to learn who was told in time and when each notice died out.
import ./memory { Capacity }
import ./neighbors { PhoneId }
import ./notice { Notice, NoticeId, Second, Version }
import ./phone { Phone }
import ./postings { Posting }
import ./radio { Conditions }
import ./simulation { Scenario, World }
import ./walks { Walk }

// Someone other than a version's poster who was in its area before it was replaced or expired.
pub data Visit {
  entered: Second,
  reached_home: Second? = none,
  told: Told? = none,
  told_older: Second? = none,  // when they first posted or were told an older version
}

pub data Told { time: Second, by: PhoneId }

pub table Verdict | text: Str {
  in_time         | "in time"
  too_late        | "too late"
  untold          | "never told"
  misled          | "misled"
}

pub fn Visit.verdict(self) -> Verdict {
  spec knew_older =
    @reached_home is some(arrival) and @told_older is some(heard) and heard <= arrival
  spec was_late =
    @told is some(telling) and @reached_home is some(arrival) and telling.time > arrival
  claim (result is :misled) == (knew_older and (@told is none or was_late))
  claim (result is :untold) == (@told is none and not knew_older)
  claim (result is :too_late) == (was_late and not knew_older)

  reached = @reached_home else return if @told is none { :untold } else { :in_time }
  if @told is some(told) and told.time <= reached { return :in_time }
  if @told_older is some(time) and time <= reached { return :misled }
  if @told is none { :untold } else { :too_late }
}

// The area lost its last copy at this time, which was on this phone.
pub data Loss { time: Second, holder: PhoneId, cause: Cause }
pub type Cause = left_area | walk_ended | dropped

pub type Presence = held_by(PhoneId) | lost(Loss)

pub data Outcome {
  visits: Map<PhoneId, Visit> = Map(),  // in the order that they entered
  // Once the run is over, `held_by` means that the version was there in its last second.
  presence: Presence,
  gap_seconds: Size = 0,            // how long the area had no copy, before one came back
  older_last_held: Second? = none,  // when a phone in the area last had an older version
}

// The first version of a notice that someone posted or was told. No later one is older.
data FirstNews { version: Version, time: Second }

// Runs the scenario, and returns an outcome for each of its postings.
pub fn simulate(scenario: Scenario, capacity: Capacity, conditions: Conditions) -> List<Outcome> {
  var outcomes = scenario.postings.map(each => Outcome { presence: :held_by(PhoneId(each.poster)) })
  var current = Map<NoticeId, Size>()  // the latest posting of each live notice
  var first_news = Map<(NoticeId, PhoneId), FirstNews>()
  simulation.run(scenario, capacity, conditions, world => {
    for index in world.posted {
      posting = scenario.postings[index]
      current[posting.notice.id] = index
      news = FirstNews { version: posting.notice.version, time: world.now }
      _ = first_news.get_or_insert((posting.notice.id, PhoneId(posting.poster)), news)
    }

    current.retain((_, index) => scenario.postings[index].notice.is_live(world.now))
    for _, index in current {
      outcomes[index].observe(scenario.postings[index], scenario.walks, world)
    }

    for telling in world.told {
      news = FirstNews { version: telling.version, time: world.now }
      _ = first_news.get_or_insert((telling.notice, telling.to), news)

      // A version that has been replaced still travels, but its outcome is settled.
      index = current[telling.notice]
      if scenario.postings[index].notice.version != telling.version { continue }
      edit visit = outcomes[index].visits.get(telling.to)
        else panic("only visitors to a notice's area are told of it")
      visit.told = Told { time: world.now, by: telling.from }
    }
  })

  for index, posting in scenario.postings {
    for walker, edit visit in outcomes[index].visits {
      first = first_news.get((posting.notice.id, walker)) else continue
      if first.version < posting.notice.version { visit.told_older = first.time }
    }
  }

  outcomes
}

fn Outcome.observe(edit self, posting: Posting, walks: [Walk], world: World) {
  // A version is missing exactly when no phone in its area has it.
  claim match @presence {
    :held_by(named) => world.phones.get(named) is some(its) and holds(its, posting.notice)
    :lost(_) => every _, each in world.phones { not holds(each, posting.notice) }
  }

  // This second is noted exactly when a phone in the area has an older version.
  spec has_stale = any _, each in world.phones { holds_older(each, posting.notice) }
  claim @older_last_held == if has_stale { world.now } else { old @older_last_held }

  // It's never said to have been lost before a second in which a phone had it in its area.
  claim every _, each in world.phones {
    if holds(each, posting.notice) or dropped_inside(each, posting.notice) {
      if @presence is :lost(latest) { latest.time == world.now }
    }
  }

  // A loss is dated when it's first seen, and is put down to the holder of the second before. It
  // then stands, unless a phone has had the version in the area again, and dropped it.
  claim if @presence is :lost(latest) {
    match old @presence {
      :held_by(named) => latest == Loss {
        time: world.now,
        holder: named,
        cause: cause_of_loss(world.phones.get(named), posting.notice),
      }
      :lost(earlier) => latest == earlier
        or (latest.time == world.now
          and latest.cause is :dropped
          and world.phones.get(latest.holder) is some(its)
          and dropped_inside(its, posting.notice))
    }
  }

  // The visitors are those who were before, and all in the area now but the poster.
  claim every person: PhoneId {
    @visits.has(person)
      == ((old @visits).has(person)
        or (Int(person) != posting.poster
          and world.phones.get(person) is some(its)
          and posting.notice.area.contains(its.motion.position)))
  }

  // Being in the area doesn't count as being told.
  claim every person, entry in @visits { entry.told == (old @visits).get(person)?.told }
  claim every person, entry in @visits {
    entry.entered == ((old @visits).get(person)?.entered else world.now)
  }

  (id, area) = (posting.notice.id, posting.notice.area)
  var holder: PhoneId? = none, dropper: PhoneId? = none
  for walker, phone in world.phones {
    invariant every person: PhoneId {
      @visits.has(person)
        == ((old @visits).has(person)
          or (Int(person) != posting.poster
            and not _rest.has(person)
            and world.phones.get(person) is some(its)
            and area.contains(its.motion.position)))
    }

    if not area.contains(phone.motion.position) { continue }

    // A phone has only one version, so that one settles both questions.
    held = phone.memory.version_of(id)
    prove holds(phone, posting.notice) == (held == posting.notice.version)
    prove holds_older(phone, posting.notice) == (held is some(n) and n < posting.notice.version)
    if held is some(version) {
      if holder is none and version == posting.notice.version { holder = walker }
      if version < posting.notice.version { @older_last_held = world.now }
    }

    if dropper is none and has_dropped(phone, posting.notice) { dropper = walker }

    if Int(walker) == posting.poster or @visits.has(walker) { continue }

    // Someone who was already standing at the home point has no trip to be saved.
    reached_home = walks[Int(walker)].first_arrival(area.home, posting.time, posting.end())
    @visits[walker] = Visit { entered: world.now, reached_home }
  }

  if holder is some(walker) {
    if @presence is :lost(loss) { @gap_seconds += world.now - loss.time }
    @presence = :held_by(walker)
  } else if @presence is :held_by(last) {
    cause = cause_of_loss(world.phones.get(last), posting.notice)
    @presence = :lost(Loss { time: world.now, holder: last, cause })
  } else if @presence is :lost(loss) and dropper is some(walker) {
    // It came back, but didn't last to the end of the second.
    @gap_seconds += world.now - loss.time
    @presence = :lost(Loss { time: world.now, holder: walker, cause: :dropped })
  }
}

// Whether the phone dropped this very version in this second.
fn has_dropped(phone: Phone, notice: Notice) -> Bool {
  claim if notice.area.contains(phone.motion.position) { result == dropped_inside(phone, notice) }

  phone.dropped.any(gone => gone.id == notice.id and gone.version == notice.version)
}

spec fn dropped_inside(phone: Phone, notice: Notice) -> Bool {
  notice.area.contains(phone.motion.position)
    and any gone in phone.dropped { gone.id == notice.id and gone.version == notice.version }
}

spec fn holds(phone: Phone, notice: Notice) -> Bool {
  notice.area.contains(phone.motion.position)
    and any held in phone.memory.notices { held.id == notice.id and held.version == notice.version }
}

spec fn holds_older(phone: Phone, notice: Notice) -> Bool {
  notice.area.contains(phone.motion.position)
    and any held in phone.memory.notices { held.id == notice.id and held.version < notice.version }
}

fn cause_of_loss(last_holder: read Phone?, notice: Notice) -> Cause {
  claim (result is :walk_ended) == (last_holder is none)

  // A phone that has left is said to have carried the copy out, even if it then dropped it.
  claim (result is :left_area)
    == (last_holder is some(holder) and not notice.area.contains(holder.motion.position))

  phone = last_holder else return :walk_ended
  if notice.area.contains(phone.motion.position) { :dropped } else { :left_area }
}
