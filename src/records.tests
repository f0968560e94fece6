// These tests record a whole run of the plain loop, and look up each of the program's answers in
// that record and in the walks.
import ./memory { Capacity }
import ./neighbors { PhoneId }
import ./notice { NoticeId, Version }
import ./outcomes { Cause, Loss, Outcome, Verdict, simulate }
import ./phone { Phone }
import ./plain
import ./postings { Posting }
import ./radio { Conditions }
import ./simulation { Scenario }
import ./towns {
  ShortDelay, Trial, are_within, conditions_of, next_time, on_the_road, random_town, restless_town,
  scenario_of, straight_street, town_range,
}
import ./walks { Walk }

data Run {
  scenario: Scenario,
  outcomes: List<Outcome>,  // the program's answer for each posting
  people: List<Person>,     // in the order of the walks
}

// A walker, and their phone in each second that it was on.
data Person { id: PhoneId, walk: Walk, seconds: Map<Int, Seen> = Map() }

// A phone is looked at after every move, post and message, so it doesn't matter how a copy came or
// went.
data Seen {
  shown: Set<VersionId> = Set(),       // at any point in the second
  had_inside: Set<VersionId> = Set(),  // at any point, and in that version's area
  held: List<VersionId> = [],          // at the end
  is_full: Bool = false,               // at the end
}

data VersionId { notice: NoticeId, version: Version }

fn version_id(posting: Posting) -> VersionId {
  VersionId { notice: posting.notice.id, version: posting.notice.version }
}

fn record(scenario: Scenario, capacity: Capacity, conditions: Conditions) -> Run {
  var people =
    List.filled_by(scenario.walks.size, n => Person { id: PhoneId(n), walk: scenario.walks[n] })
  _ = plain.run_on_radio(
    scenario,
    capacity,
    conditions,
    phone => people[Int(phone.id)].look_at(phone, capacity),
    (_, _) => {},
  )
  Run { scenario, outcomes: simulate(scenario, capacity, conditions), people }
}

fn Person.look_at(edit self, phone: Phone, capacity: Capacity) {
  edit seen = @seconds.get_or_insert(phone.now, Seen {})
  for notice, known in phone.shown { seen.shown.add(VersionId { notice, version: known.version }) }

  seen.is_full = phone.memory.notices.size == capacity
  seen.held.clear()
  for held in phone.memory.notices {
    id = VersionId { notice: held.id, version: held.version }
    seen.held.push(id)
    if are_within(phone.motion.position, held.area.home, held.area.radius) {
      seen.had_inside.add(id)
    }
  }
}

fn random_run(trial: Trial) -> Run {
  record(random_town(trial.seed), trial.capacity, conditions_of(trial))
}

fn Person.is_inside(self, posting: Posting, now: Int) -> Bool {
  are_within(@walk.position(now), posting.notice.area.home, posting.notice.area.radius)
}

fn Person.ended_with(self, posting: Posting, now: Int) -> Bool {
  @seconds.get(now) is some(seen) and seen.held.has(version_id(posting))
}

fn Person.ended_inside_with(self, posting: Posting, now: Int) -> Bool {
  @ended_with(posting, now) and @is_inside(posting, now)
}

fn Person.ended_full(self, now: Int) -> Bool { @seconds.get(now) is some(seen) and seen.is_full }

fn Person.had_inside(self, posting: Posting, now: Int) -> Bool {
  @seconds.get(now) is some(seen) and seen.had_inside.has(version_id(posting))
}

// When they were first shown the version, if that was by `last`.
fn Person.first_shown(self, posting: Posting, last: Int) -> Int? {
  for now, seen in @seconds {
    if now <= last and seen.shown.has(version_id(posting)) { return now }
  }

  none
}

fn Person.knew(self, posting: Posting, now: Int) -> Bool { @first_shown(posting, now) is not none }

// The first second that a version's section doesn't cover.
fn Run.section_end(self, posting: Posting) -> Int {
  next_time(@scenario, posting) else posting.notice.expires
}

fn Run.section(self, posting: Posting) -> List<Int> {
  List.filled_by(@section_end(posting) - posting.time, age => posting.time + age)
}

fn Run.older_versions(self, posting: Posting) -> List<Posting> {
  @scenario.postings.filter(other => {
    other.notice.id == posting.notice.id and other.notice.version < posting.notice.version
  })
}

fn Run.expect_true_visits(self) {
  for index, posting in @scenario.postings {
    (home, older) = (posting.notice.area.home, @older_versions(posting))
    for person in @people {
      visit = @outcomes[index].visits.get(person.id)
      if person.id == posting.poster {
        expect visit is none
        continue
      }

      inside = @section(posting).filter(now => person.is_inside(posting, now))
      arrivals = inside.filter(now => {
        person.walk.position(now) == home and (now == 0 or person.walk.position(now - 1) != home)
      })

      expect visit?.entered == inside.first() and visit?.reached_home == arrivals.first()
      expect visit?.told?.time == person.first_shown(posting, last: @section_end(posting) - 1)

      was_misled = arrivals.first() is some(arrival)
        and older.any(other => person.knew(other, arrival))
        and not person.knew(posting, arrival)
      expect (visit?.verdict() == :misled) == was_misled
    }
  }
}

fn Run.expect_true_older_versions(self) {
  for index, posting in @scenario.postings {
    older = @older_versions(posting)
    stale = @section(posting).filter(now => {
      @people.any(person => older.any(other => person.ended_inside_with(other, now)))
    })

    expect @outcomes[index].older_last_held == stale.max()
  }
}

fn Run.expect_true_deaths_and_gaps(self) {
  for index, posting in @scenario.postings {
    outcome = @outcomes[index]
    seen = @section(posting).filter(now => @people.any(person => person.had_inside(posting, now)))
    lasted = seen.filter(now => @people.any(person => person.ended_inside_with(posting, now)))

    // It dies in the last second that it's seen, or in the next if it lasted to the end of that.
    last_seen = seen.last() else panic("its poster had it")
    end = if lasted.has(last_seen) { last_seen + 1 } else { last_seen }
    expect end == if outcome.presence is :lost(last) { last.time } else { @section_end(posting) }
    expect outcome.gap_seconds == end - posting.time - lasted.size

    // Of those who drop it as it comes back, the one who set out first is named.
    if end > posting.time and not lasted.has(end - 1) {
      droppers = @people.filter(person => person.had_inside(posting, end))
      first = droppers.min_by(person => person.walk.start()) else panic("it was seen then")
      expect outcome.presence == :lost(Loss { time: end, holder: first.id, cause: :dropped })
    }
  }
}

fn Run.expect_true_last_holders(self) {
  for index, posting in @scenario.postings {
    :lost(last) = @outcomes[index].presence else continue
    named = @people[Int(last.holder)]
    if last.time == posting.time {
      expect named.id == posting.poster
    } else if @people.any(person => person.ended_inside_with(posting, last.time - 1)) {
      expect named.ended_inside_with(posting, last.time - 1)
    } else {
      // It was missing, and came back for part of this second.
      expect last.cause is :dropped and named.had_inside(posting, last.time)
    }

    is_inside = named.is_inside(posting, last.time)
    match last.cause {
      :walk_ended => expect named.walk.end() == last.time - 1
      :left_area => expect named.walk.end() >= last.time and not is_inside
      :dropped => {
        expect is_inside and named.ended_full(last.time)
        expect not named.ended_with(posting, last.time)
      }
    }
  }
}

test "the outcomes match a record of the whole run" (trial: Trial) {
  run = random_run(trial)
  run.expect_true_visits()
  run.expect_true_older_versions()
  run.expect_true_deaths_and_gaps()
}

test "whoever is named as losing the last copy had it, and lost it in the way that's given" (
  trial: Trial,
) {
  random_run(trial).expect_true_last_holders()
}

test "a notice lives until the last second when a phone has it in its area, however briefly" (
  seed: Int,
  max_delay: ShortDelay,
) {
  conditions = Conditions { range: town_range, loss: 10, max_delay, seed }
  record(restless_town(seed), each(1, 2), conditions).expect_true_deaths_and_gaps()
}

test "a late copy brings a notice back, though it's pushed out in the same second" {
  // Ann and Cy each send a copy to Bo, who stands between them, in the last second of their walks.
  people = """
    walk ann at 0:00 speed 1 route p0 wait 10s
    walk bo  at 0:00 speed 1 route p1 wait 1m
    walk cy  at 0:00 speed 1 route p2 wait 10s
    """
  notices = """
    notice moved by ann at 0:00:10 home p1 radius 50 lifetime 1m says Moved
    notice flood by cy at 0:00:10 home p1 radius 50 lifetime 1m urgent says Flood
    """

  // With this seed, the radio holds both copies up for the full two seconds.
  conditions = Conditions { range: 1000, max_delay: 2, seed: 18 }
  run = record(scenario_of(straight_street(2, step: 1000), people, notices), 1, conditions)
  (bo, ann_is_gone, arrival) = (PhoneId(1), 11, 12)
  expect run.outcomes.all(outcome => outcome.visits[bo].told?.time == arrival)

  expect run.outcomes[0].presence == :lost(Loss { time: arrival, holder: bo, cause: :dropped })
  expect run.outcomes[0].gap_seconds == arrival - ann_is_gone
  run.expect_true_deaths_and_gaps()
  run.expect_true_last_holders()
}

test "a notice is back for a moment if its holder updates another as they carry it in" {
  // Ann is more than 25 m from the museum from 0:00:06, and is back at 0:00:15.
  people = """
    walk ann at 0:00 speed 5 route museum cafe museum
    walk bo  at 0:00 speed 1 route east
    """
  notices = """
    notice flood by ann at 0:00 home museum radius 25 lifetime 1m urgent says Flood
    notice sale by bo at 0:00 home museum radius 200 lifetime 1m says Sale
    update sale by ann at 0:00:15 says Sold out
    """
  run = record(on_the_road(people, notices), 1, Conditions { range: 1000 })
  (ann, left, back) = (PhoneId(0), 6, 15)
  expect run.outcomes[0].presence == :lost(Loss { time: back, holder: ann, cause: :dropped })
  expect run.outcomes[0].gap_seconds == back - left
  run.expect_true_deaths_and_gaps()
  run.expect_true_last_holders()
}

// Whether they had the version at the point in that second when copies are sent.
fn Person.could_send(self, posting: Posting, sent: Int, has_delays: Bool) -> Bool {
  if @ended_with(posting, sent - 1) { return true }
  if @id == posting.poster and sent == posting.time { return true }

  // A late copy arrives before the sending, and a full phone may lose it again within the second.
  has_delays and (@ended_with(posting, sent) or (@knew(posting, sent) and @ended_full(sent)))
}

test "whoever is named as telling had the notice, and was in its area and in range" (trial: Trial) {
  run = random_run(trial)
  for index, posting in run.scenario.postings {
    for walker, visit in run.outcomes[index].visits {
      told = visit.told else continue
      (giver, receiver) = (run.people[Int(told.by)], run.people[Int(walker)])
      sending_times = List.filled_by(min(trial.max_delay, told.time) + 1, ago => told.time - ago)
      expect told.by != walker
      expect sending_times.any(sent => {
        giver.could_send(posting, sent, has_delays: trial.max_delay > 0)
          and giver.is_inside(posting, sent)
          and are_within(giver.walk.position(sent), receiver.walk.position(sent), town_range)
      })
    }
  }
}

// Otherwise the tests above could pass with nothing to look at.
test "random towns have every verdict and every cause of loss, and notices that come back" {
  var results = List<Outcome>()
  for seed in 0..20 {
    results.append(simulate(random_town(seed), 2, Conditions { range: town_range }))
  }

  for verdict in Verdict.all {
    expect results.any(outcome => outcome.visits.any((_, visit) => visit.verdict() == verdict))
  }

  for cause in Cause.all {
    expect results.any(outcome => outcome.presence is :lost(last) and last.cause == cause)
  }

  expect results.any(outcome => outcome.presence is :held_by(_))
  expect results.any(outcome => outcome.gap_seconds > 0)
  expect results.any(outcome => outcome.older_last_held is not none)
}
