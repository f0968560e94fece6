// Watches a simulation from above, to learn who was told in time and when each notice died out.
import ./geometry { Area }
import ./memory { Capacity }
import ./neighbors { PhoneId }
import ./notice { Notice, NoticeId, Second }
import ./phone { Phone }
import ./radio { Conditions }
import ./simulation { Scenario, World }

// Someone other than the poster who was in a notice's area while it was live.
pub data Visit { entered: Second, reached_home: Second? = none, told: Told? = none }
pub data Told { time: Second, by: PhoneId }

pub table Verdict | text: Str {
  in_time         | "in time"
  too_late        | "too late"
  untold          | "never told"
}

pub fn Visit.verdict(self) -> Verdict {
  claim (result is :untold) == (@told is none)
  claim (result is :too_late)
    == (@told is some(telling) and @reached_home is some(arrival) and telling.time > arrival)

  told = @told else return :untold
  if @reached_home is some(reached) and reached < told.time { :too_late } else { :in_time }
}

// The area lost its last copy at this time, which was on this phone.
pub data Loss { time: Second, holder: PhoneId, cause: Cause }
pub type Cause = left_area | walk_ended | dropped

pub type Presence = held_by(PhoneId) | lost(Loss)

pub data Outcome {
  visits: Map<PhoneId, Visit> = Map(),  // in the order that they entered
  // Once the run is over, `held_by` means that the notice was there in its last second.
  presence: Presence,
  gap_seconds: Size = 0,  // how long the area had no copy, before one came back
}

// Runs the scenario, and returns an outcome for each of its postings.
pub fn simulate(scenario: Scenario, capacity: Capacity, conditions: Conditions) -> List<Outcome> {
  var outcomes = scenario.postings.map(each => Outcome { presence: :held_by(PhoneId(each.poster)) })
  var live = List<NoticeId>()
  simulation.run(scenario, capacity, conditions, world => {
    live.extend(world.posted)
    live.retain(id => scenario.postings[Int(id)].notice.is_live(world.now))
    for id in live { outcomes[Int(id)].observe(id, scenario, world) }

    for telling in world.told {
      edit visit = outcomes[Int(telling.notice)].visits.get(telling.to)
        else panic("only visitors to a notice's area are told of it")
      visit.told = Told { time: world.now, by: telling.from }
    }
  })

  outcomes
}

fn Outcome.observe(edit self, id: NoticeId, scenario: Scenario, world: World) {
  spec watched = scenario.postings[Int(id)]

  // A notice is missing exactly when no phone in its area has it.
  claim match @presence {
    :held_by(named) => world.phones.get(named) is some(its) and holds(its, id, watched.notice.area)
    :lost(_) => every _, each in world.phones { not holds(each, id, watched.notice.area) }
  }

  // A loss is dated when it's first seen, and is put down to the holder of the second before.
  claim if @presence is :lost(latest) {
    match old @presence {
      :held_by(named) => latest == Loss {
        time: world.now,
        holder: named,
        cause: cause_of_loss(world.phones.get(named), watched.notice),
      }
      :lost(earlier) => latest == earlier
    }
  }

  // The visitors are those who were before, and all in the area now but the poster.
  claim every person: PhoneId {
    @visits.has(person)
      == ((old @visits).has(person)
        or (Int(person) != watched.poster
          and world.phones.get(person) is some(its)
          and watched.notice.area.contains(its.motion.position)))
  }

  // Being in the area doesn't count as being told.
  claim every person, entry in @visits { entry.told == (old @visits).get(person)?.told }
  claim every person, entry in @visits {
    entry.entered == ((old @visits).get(person)?.entered else world.now)
  }

  posting = scenario.postings[Int(id)]
  area = posting.notice.area
  var holder: PhoneId? = none
  for walker, phone in world.phones {
    if not area.contains(phone.motion.position) { continue }
    if holder is none and phone.memory.has(id) { holder = walker }
    if Int(walker) == posting.poster or @visits.has(walker) { continue }

    // Someone who was already standing at the home point has no trip to be saved.
    walk = scenario.walks[Int(walker)]
    reached_home = walk.first_arrival(area.home, posting.time, posting.notice.expires)
    @visits[walker] = Visit { entered: world.now, reached_home }
  }

  if holder is some(walker) {
    if @presence is :lost(loss) { @gap_seconds += world.now - loss.time }
    @presence = :held_by(walker)
  } else if @presence is :held_by(last) {
    cause = cause_of_loss(world.phones.get(last), posting.notice)
    @presence = :lost(Loss { time: world.now, holder: last, cause })
  }
}

spec fn holds(phone: Phone, id: NoticeId, area: Area) -> Bool {
  area.contains(phone.motion.position) and any held in phone.memory.notices { held.id == id }
}

fn cause_of_loss(last_holder: read Phone?, notice: Notice) -> Cause {
  claim (result is :walk_ended) == (last_holder is none)

  // A phone that has left is said to have carried the copy out, even if it then dropped it.
  claim (result is :left_area)
    == (last_holder is some(holder) and not notice.area.contains(holder.motion.position))

  phone = last_holder else return :walk_ended
  if notice.area.contains(phone.motion.position) { :dropped } else { :left_area }
}
