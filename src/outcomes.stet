// Watches a simulation from above, to learn who was told in time and when each notice died out.
import ./memory { Capacity }
import ./neighbors { PhoneId }
import ./notice { Notice, NoticeId, Second }
import ./phone { Phone }
import ./postings { Posting }
import ./radio { Conditions }
import ./simulation { Scenario, Telling, World }
import ./walks { Walk }

// Someone other than a version's poster who was in its area before it was replaced or expired.
pub data Visit {
  entered: Second,
  reached_home: Second? = none,
  told: Told? = none,
  told_older: Second? = none,  // when they first posted or were told an older version
}

pub data Told { time: Second, by: PhoneId }

pub table Verdict | text: Str {
  in_time         | "in time"
  too_late        | "too late"
  untold          | "never told"
  misled          | "misled"
}

pub fn Visit.verdict(self) -> Verdict {
  spec knew_older =
    @reached_home is some(arrival) and @told_older is some(heard) and heard <= arrival
  spec was_late =
    @told is some(telling) and @reached_home is some(arrival) and telling.time > arrival
  claim (result is :misled) == (knew_older and (@told is none or was_late))
  claim (result is :untold) == (@told is none and not knew_older)
  claim (result is :too_late) == (was_late and not knew_older)

  reached = @reached_home else return if @told is none { :untold } else { :in_time }
  if @told is some(told) and told.time <= reached { return :in_time }
  if @told_older is some(time) and time <= reached { return :misled }
  if @told is none { :untold } else { :too_late }
}

// The area lost its last copy at this time, which was on this phone.
pub data Loss { time: Second, holder: PhoneId, cause: Cause }
pub type Cause = left_area | walk_ended | dropped

pub type Presence = held_by(PhoneId) | lost(Loss)

pub data Outcome {
  visits: Map<PhoneId, Visit> = Map(),  // in the order that they entered
  // Once the run is over, `held_by` means that the version was there in its last second.
  presence: Presence,
  gap_seconds: Size = 0,            // how long the area had no copy, before one came back
  older_last_held: Second? = none,  // when a phone in the area last had an older version
}

// Runs the scenario, and returns an outcome for each of its postings.
pub fn simulate(scenario: Scenario, capacity: Capacity, conditions: Conditions) -> List<Outcome> {
  var watcher = Watcher {
    outcomes: scenario.postings.map(each => Outcome { presence: :held_by(each.poster) }),
  }

  simulation.run(scenario, capacity, conditions, world => {
    for index in world.posted { watcher.note_posting(index, scenario.postings[index]) }
    watcher.observe_areas(scenario, world)
    for telling in world.told { watcher.note_telling(telling, scenario, world.now) }
  })

  watcher.outcomes
}

// What's been learned so far in a run.
type Watcher { outcomes: List<Outcome>, live: Map<NoticeId, LiveNotice> = Map() }

data LiveNotice {
  latest: Size,  // the index of its latest posting. The outcomes of the others are settled.
  // when each walker first posted or was told any version
  first_told: Map<PhoneId, Second> = Map(),
}

fn Watcher.note_posting(edit self, index: Size, posting: Posting) {
  edit live = @live.get_or_insert(posting.notice.id, LiveNotice { latest: index })
  live.latest = index
  _ = live.first_told.get_or_insert(posting.poster, posting.time)
}

fn Watcher.observe_areas(edit self, scenario: Scenario, world: World) {
  @live.retain((_, live) => scenario.postings[live.latest].notice.is_live(world.now))
  for _, live in @live {
    posting = scenario.postings[live.latest]
    @outcomes[live.latest].observe(posting, scenario.walks, live.first_told, world)
  }
}

fn Watcher.note_telling(edit self, telling: Telling, scenario: Scenario, now: Second) {
  edit live = @live[telling.notice]
  first_time = live.first_told.get_or_insert(telling.to, now)
  edit visit = @outcomes[live.latest].visits.get(telling.to)
    else panic("only visitors to a notice's area are told of it")

  // A version that has been replaced still travels.
  if telling.version < scenario.postings[live.latest].notice.version {
    visit.told_older = first_time
  } else {
    visit.told = Told { time: now, by: telling.from }
  }
}

// Brings the outcome up to date with how this second ended, apart from who was told in it.
fn Outcome.observe(
  edit self,
  posting: Posting,
  walks: [Walk],
  first_told: Map<PhoneId, Second>,
  world: World,
) {
  // A version is missing exactly when no phone in its area has it.
  claim match @presence {
    :held_by(named) => world.phones.get(named) is some(its) and holds(its, posting.notice)
    :lost(_) => every _, each in world.phones { not holds(each, posting.notice) }
  }

  // This second is noted exactly when a phone in the area has an older version.
  spec has_stale = any _, each in world.phones { holds_older(each, posting.notice) }
  claim @older_last_held == if has_stale { world.now } else { old @older_last_held }

  // It's never said to have been lost before a second in which a phone had it in its area.
  claim every _, each in world.phones {
    if holds(each, posting.notice) or dropped_inside(each, posting.notice) {
      if @presence is :lost(latest) { latest.time == world.now }
    }
  }

  // A loss is dated when it's first seen, and is put down to the holder of the second before. It
  // then stands, unless a phone has had the version in the area again, and dropped it.
  claim if @presence is :lost(latest) {
    match old @presence {
      :held_by(named) => latest == Loss {
        time: world.now,
        holder: named,
        cause: cause_of_loss(world.phones.get(named), posting.notice),
      }
      :lost(earlier) => latest == earlier
        or (latest.time == world.now
          and latest.cause is :dropped
          and world.phones.get(latest.holder) is some(its)
          and dropped_inside(its, posting.notice))
    }
  }

  // The visitors are those who were before, and all in the area now but the poster.
  claim every person: PhoneId {
    @visits.has(person) == ((old @visits).has(person) or is_visiting(person, posting, world))
  }

  // Being in the area doesn't count as being told.
  claim every person, entry in @visits { entry.told == (old @visits).get(person)?.told }
  claim every person, entry in @visits {
    entry.entered == ((old @visits).get(person)?.entered else world.now)
  }

  found = @survey(posting, world)
  @add_visitors(found.newcomers, posting, walks, first_told, world.now)
  if found.has_older { @older_last_held = world.now }
  @track_last_copy(found, posting.notice, world)
}

// What's in a version's area at the end of a second. Where several phones would do, it names the
// one that set out first.
data Survey {
  newcomers: List<PhoneId> = [],  // visitors who aren't listed yet
  holder: PhoneId? = none,        // a phone that has this very version
  dropper: PhoneId? = none,       // one that dropped it in this second
  has_older: Bool = false,        // whether any has an older version
}

// This only looks, and changes nothing. It makes just one pass, since a city has many phones.
fn Outcome.survey(self, posting: Posting, world: World) -> Survey {
  claim every person: PhoneId {
    result.newcomers.has(person)
      == (is_visiting(person, posting, world) and not @visits.has(person))
  }

  claim match result.holder {
    some(named) => world.phones.get(named) is some(its) and holds(its, posting.notice)
    none => every _, each in world.phones { not holds(each, posting.notice) }
  }

  claim match result.dropper {
    some(named) => world.phones.get(named) is some(its) and dropped_inside(its, posting.notice)
    none => every _, each in world.phones { not dropped_inside(each, posting.notice) }
  }

  claim result.has_older == any _, each in world.phones { holds_older(each, posting.notice) }

  notice = posting.notice
  var found = Survey {}
  for walker, phone in world.phones {
    invariant every person: PhoneId {
      found.newcomers.has(person)
        == (is_visiting(person, posting, world)
          and not @visits.has(person)
          and not _rest.has(person))
    }

    if not notice.area.contains(phone.motion.position) { continue }
    if walker != posting.poster and not @visits.has(walker) { found.newcomers.push(walker) }
    found.look_for_copies(notice, walker, phone)
  }

  found
}

fn Survey.look_for_copies(edit self, notice: Notice, walker: PhoneId, phone: Phone) {
  // A phone has only one version, so that one settles both questions.
  held = phone.memory.held_version(notice.id)
  if @holder is none and held == notice.version { @holder = walker }
  if held is some(version) and version < notice.version { @has_older = true }

  if @dropper is none and has_dropped(phone, notice) { @dropper = walker }
}

fn Outcome.add_visitors(
  edit self,
  newcomers: [PhoneId],
  posting: Posting,
  walks: [Walk],
  first_told: Map<PhoneId, Second>,
  now: Second,
) {
  claim every person: PhoneId {
    if newcomers.has(person) {
      @visits.get(person) is some(entry) and entry.entered == now and entry.told is none
    } else {
      @visits.get(person) == (old @visits).get(person)
    }
  }

  for walker in newcomers {
    // Someone who was already standing at the home point has no trip to be saved.
    home = posting.notice.area.home
    reached_home = walks[Int(walker)].first_arrival(home, posting.time, posting.end())

    // Only visitors are told this version, so all that a newcomer has been told is older.
    @visits[walker] = Visit { entered: now, reached_home, told_older: first_told.get(walker) }
  }
}

fn Outcome.track_last_copy(edit self, found: Survey, notice: Notice, world: World) {
  last = match @presence {
    :held_by(walker) => walker
    :lost(loss) => {
      // A missing version has come back, even if it didn't last to the end of the second.
      walker = (found.holder else found.dropper) else return
      @gap_seconds += world.now - loss.time
      walker
    }
  }

  @presence = if found.holder is some(walker) {
    :held_by(walker)
  } else {
    cause = cause_of_loss(world.phones.get(last), notice)
    :lost(Loss { time: world.now, holder: last, cause })
  }
}

// Whether the phone dropped this very version in this second.
fn has_dropped(phone: Phone, notice: Notice) -> Bool {
  claim if notice.area.contains(phone.motion.position) { result == dropped_inside(phone, notice) }

  phone.dropped.any(gone => gone.id == notice.id and gone.version == notice.version)
}

fn cause_of_loss(last_holder: read Phone?, notice: Notice) -> Cause {
  claim (result is :walk_ended) == (last_holder is none)

  // A phone that has left is said to have carried the copy out, even if it then dropped it.
  claim (result is :left_area)
    == (last_holder is some(holder) and not notice.area.contains(holder.motion.position))

  phone = last_holder else return :walk_ended
  if notice.area.contains(phone.motion.position) { :dropped } else { :left_area }
}

// The rest of this file is only for the claims.

spec fn dropped_inside(phone: Phone, notice: Notice) -> Bool {
  notice.area.contains(phone.motion.position)
    and any gone in phone.dropped { gone.id == notice.id and gone.version == notice.version }
}

spec fn holds(phone: Phone, notice: Notice) -> Bool {
  notice.area.contains(phone.motion.position)
    and any held in phone.memory.notices { held.id == notice.id and held.version == notice.version }
}

spec fn holds_older(phone: Phone, notice: Notice) -> Bool {
  notice.area.contains(phone.motion.position)
    and any held in phone.memory.notices { held.id == notice.id and held.version < notice.version }
}

spec fn is_visiting(person: PhoneId, posting: Posting, world: World) -> Bool {
  person != posting.poster
    and world.phones.get(person) is some(its)
    and posting.notice.area.contains(its.motion.position)
}
