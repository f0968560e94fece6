// Scenarios for the tests that run a whole simulation.
import random
import ./geometry { Point }
import ./input { clock_text }
import ./notice { NoticeId, Version }
import ./postings { Posting }
import ./radio { Conditions, Percent }
import ./simulation { Scenario }
import ./streets
import ./walks { Walk }

pub fn scenario_of(map_text: Str, walks_text: Str, notices_text: Str) -> Scenario {
  map = streets.parse(map_text)
  people = walks.parse(walks_text, map)
  Scenario { postings: postings.parse(notices_text, map, people), walks: people }
}

// This doesn't share the program's geometry. Someone who isn't out walking is near nothing.
pub fn are_within(one: Point?, other: Point?, distance: Int) -> Bool {
  (some(a), some(b)) = (one, other) else return false
  (a.x - b.x).pow(2) + (a.y - b.y).pow(2) <= distance.pow(2)
}

// One straight road, with the museum in the middle.
pub fn on_the_road(walks_text: Str, notices_text: Str) -> Scenario {
  road = """
    place west -200 0
    place cafe -50 0
    place museum 0 0
    place east 200 0
    street west cafe museum east
    """
  scenario_of(road, walks_text, notices_text)
}

// In centimeters. It's less than a block of a random town, so people there meet and part.
pub const town_range = 3000

pub type ShortDelay = Int where 0 <= it <= 3
pub type SmallCapacity = Int where 1 <= it <= 4

// All that a random test draws for one run. The seed is for both the town and the radio.
pub data Trial { seed: Int, loss: Percent, max_delay: ShortDelay, capacity: SmallCapacity }

pub fn conditions_of(trial: Trial) -> Conditions {
  Conditions { range: town_range, loss: trial.loss, max_delay: trial.max_delay, seed: trial.seed }
}

// Nine corners, 40 m apart, with walkers who wander among them and post overlapping notices. About
// a third of those are urgent, and about half are then updated or withdrawn.
pub fn random_town(seed: Int) -> Scenario {
  var rng = random.new(seed), map = "", people = "", notices = ""
  for n in 0..9 { map.add("place p{n} {n % 3 * 40 - 40} {n / 3 * 40 - 40}\n") }
  map.add("street p0 p1 p2 p5 p8 p7 p6 p3 p0\nstreet p1 p4 p7\nstreet p3 p4 p5\n")

  for n in 0..rng.between(1, 12) {
    (start, origin) = (clock_text(rng.below(120)), "p{rng.below(9)}")
    people.add("walk w{n} at {start} speed {rng.between(2, 6)} route {origin}")
    for _ in 0..rng.below(4) { people.add(" wait {rng.below(15)}s p{rng.below(9)}") }
    people.add("\n")

    for k in 0..rng.below(3) {
      notices.add("notice n{n}_{k} by w{n} at {start} home {origin} radius {rng.between(1, 90)}")
      notices.add(" lifetime {rng.between(1, 150)}s {says(edit rng)} News {n} {k}\n")
    }
  }

  // Some also post on their way, when their phones may be full, about a place that may be far off.
  streets_of_town = streets.parse(map)
  for walk in walks.parse(people, streets_of_town) {
    if rng.below(2) == 0 { continue }
    (time, home) = (rng.between(walk.start(), walk.end()), "p{rng.below(9)}")
    position = walk.position(time) else panic("that's during the walk")
    radius = position.distance(streets_of_town.point(home)) / 100 + rng.between(1, 30)
    notices.add("notice {walk.name}_later by {walk.name} at {clock_text(time)} home {home}")
    notices.add(" radius {radius} lifetime {rng.between(1, 150)}s {says(edit rng)} More news\n")
  }

  with_changes(edit rng, map, people, notices)
}

// A few walkers who step in and out of tiny areas in most seconds, and post as they go. So a notice
// often goes missing, and much happens in the second when it comes back.
pub fn restless_town(seed: Int) -> Scenario {
  var rng = random.new(seed), people = "", notices = ""
  for n in 0..rng.between(2, 6) {
    start = rng.below(5)
    people.add("walk w{n} at {clock_text(start)} speed 10 route")
    for time in start..40 {
      place = "p{rng.below(2)}"
      people.add(if people.ends_with(place) { " wait 1s {place}" } else { " {place}" })
      if rng.below(8) > 0 { continue }
      notices.add("notice n{n}_{time} by w{n} at {clock_text(time)} home {place} radius 1")
      notices.add(" lifetime {rng.between(1, 40)}s {says(edit rng)} News\n")
    }

    people.add("\n")
  }

  with_changes(edit rng, straight_street(1, step: 1000), people, notices)
}

fn with_changes(edit rng: random.Rng, map: Str, people: Str, notices: Str) -> Scenario {
  originals = scenario_of(map, people, notices)
  var changes = ""
  for posting in originals.postings {
    if rng.below(2) == 0 {
      changes.add(random_changes(edit rng, posting, originals.walks))
    }
  }

  scenario_of(map, people, "{notices}{changes}")
}

fn says(edit rng: random.Rng) -> Text {
  if rng.below(3) == 0 { "urgent says" } else { "says" }
}

// Each is by anyone who's in the area. Some come so close together that their copies cross.
fn random_changes(edit rng: random.Rng, original: Posting, people: [Walk]) -> Text {
  area = original.notice.area
  var lines = "", time: Int = original.time
  loop {
    time += if rng.below(3) == 0 { 1 } else { rng.between(2, 40) }
    if time >= original.notice.expires { return lines }
    present = people.filter(walk => are_within(walk.position(time), area.home, area.radius))
    poster = rng.choice(present) else continue
    change = "{original.name} by {poster.name} at {clock_text(time)}"
    if rng.below(4) == 0 { return "{lines}withdraw {change}\n" }
    lines.add("update {change} says News at {time}\n")
  }
}

// Which of the postings is that version, if there is one.
pub fn find_version(scenario: Scenario, id: NoticeId, version: Version) -> Size? {
  scenario.postings.find_where(each => each.notice.id == id and each.notice.version == version)
}

pub fn index_of(scenario: Scenario, id: NoticeId, version: Version) -> Size {
  find_version(scenario, id, version) else panic("that version was never posted")
}

// When the next version is posted. This doesn't go by what the program noted in the posting.
pub fn next_time(scenario: Scenario, posting: Posting) -> Int? {
  scenario.postings[try find_version(scenario, posting.notice.id, posting.notice.version + 1)].time
}

// The names p0 to p`last`, in order.
pub fn numbered_places(last: Int) -> Text { List.filled_by(last + 1, n => "p{n}").join(" ") }

// The map of a street that runs east from p0 to p`last`, with a place every `step` centimeters.
pub fn straight_street(last: Int, step: Int) -> Text {
  places = List.filled_by(last + 1, n => "place p{n} {n * step}e-2 0\n")
  "{places.join("")}street {numbered_places(last)}\n"
}
