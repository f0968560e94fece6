import random
import ./input { clock_text }
import ./towns { on_the_road, scenario_of, straight_street }

const moved = "notice moved by ann at 0:00:10 home museum radius 100 lifetime 5m says Moved"

fn outcome_of(people: Str, notices: Str = moved, capacity: Capacity = 8) -> Outcome {
  simulate(on_the_road(people, notices), capacity, Conditions { range: 1000 })[0]
}

fn lost(time: Second, holder: Int, cause: Cause) -> Presence {
  :lost(Loss { time, holder: PhoneId(holder), cause })
}

test "a walker is in time unless they reached the home point first" {
  outcome = outcome_of("""
    walk ann    at 0:00 speed 1 route cafe wait 10m
    walk early  at 0:01:45 speed 1 route west museum
    walk late   at 0:00 speed 1 route east west
    walk untold at 0:01 speed 1 route east museum east
    walk passer at 0:01 speed 1 route west cafe west
    walk far    at 0:00 speed 1 route east wait 10m
    """)
  expect outcome.visits.map((id, visit) => (Int(id), visit.verdict()))
    == [(2, :too_late), (3, :untold), (4, :in_time), (1, :in_time)]
  expect outcome.visits.get(PhoneId(2))
    == Visit { entered: 100, reached_home: 200, told: Told { time: 240, by: PhoneId(0) } }
}

test "being told on the very second of arriving is in time" {
  people = "walk ann at 0:00 speed 1 route museum wait 1m\nwalk bo at 0:00:20 speed 1 route museum"
  visit = outcome_of(people).visits.values()[0]
  expect visit.reached_home == 20 and visit.verdict() == :in_time
}

test "someone who was at the home point before the notice was posted isn't late" {
  people =
    "walk ann at 0:00 speed 1 route cafe museum\nwalk bo at 0:00 speed 1 route museum wait 1m"
  expect outcome_of(people).visits.values()
    == [Visit { entered: 10, told: Told { time: 40, by: PhoneId(0) } }]
}

test "walking over the home point is reaching it, though the street doesn't name it" {
  map = "place west -100 0\nplace museum 0 0\nplace cafe 60 0\nplace east 100 0\nstreet west east"
  (speed, arrival) = each(("1", 100), ("1.2", 84), ("1.4", 72))
  people =
    "walk ann at 0:00 speed 1 route cafe wait 10m\nwalk bo at 0:00 speed {speed} route west east"
  outcome = simulate(scenario_of(map, people, moved), 8, Conditions { range: 1000 })[0]
  visit = outcome.visits.values()[0]
  expect visit.verdict() == :too_late and visit.reached_home == arrival
}

// Bo goes up and down a straight street, from a to b. The home point may be anywhere on the
// street's line, or just beside it. He reaches it when he draws level with it or changes sides.
test "the home point is reached by whoever walks onto or over it, and by nobody else" (seed: Int) {
  var rng = random.new(seed)
  (east, north) = rng.choice([(1, 0), (0, -1), (3, 4), (-2, 1)]) else panic("there are some")
  (a, b, aside) = (rng.between(-9, 9), rng.between(-9, 9), each(0, 1))
  map = """
    place a {a * east} {a * north}
    place b {b * east} {b * north}
    place home {aside * north}e-2 {-aside * east}e-2
    street a b
    """
  speed = rng.between(50, 900)
  people = """
    walk ann at 0:00 speed 1 route home wait 1m
    walk bo  at 0:00:05 speed {speed}e-2 route a b wait 3s a b
    """
  (posted, lifetime) = (rng.below(20), rng.between(1, 60))
  notice =
    "notice n by ann at {clock_text(posted)} home home radius 50 lifetime {lifetime}s says Hi"
  scenario = scenario_of(map, people, notice)

  sides = List.filled_by(posted + lifetime, now => {
    scenario.walks[1].position(now).map(point => (point.x * east + point.y * north).sign())
  })

  // On a short street he can turn at a and be back at b in the same second, so he isn't seen at a.
  length = ((a - b).pow(2) * (east * east + north * north) * 10_000).isqrt()
  turn = 5 + 3 + 2 * length.ceil_div(speed)
  arrivals = List.filled_by(lifetime, age => posted + age).filter(now => {
    side = sides[now] else return false
    before = sides[now - 1] else return side == 0
    midway = if now == turn { a.sign() } else { before }
    (before != 0 and midway != before) or (midway != 0 and side != midway)
  })

  visit = simulate(scenario, 1, Conditions { range: 1 })[0].visits.values().first()
  expect visit?.reached_home == if aside == 0 { arrivals.first() } else { none }
}

test "someone who passes through an area between two seconds isn't a visitor" {
  people = """
    walk ann at 0:00 speed 1 route p5 wait 1m
    walk bo  at 0:00 speed 3 route p0 p10
    walk cy  at 0:00 speed 2.5 route p0 p10
    """
  notice = "notice small by ann at 0:00 home p5 radius 0.5 lifetime 1m says Small"
  scenario = scenario_of(straight_street(10, step: 100), people, notice)
  expect simulate(scenario, 8, Conditions { range: 1000 })[0].visits.keys() == [PhoneId(2)]
}

test "a notice dies when its last holder leaves or stops, unless it expires first" {
  (route, presence) = each(
    ("museum east", lost(101, 0, :left_area)),
    ("museum cafe", lost(51, 0, :walk_ended)),
    ("museum wait 308s", lost(309, 0, :walk_ended)),
    ("museum wait 309s", Presence.held_by(PhoneId(0))),
  )
  expect outcome_of("walk ann at 0:00 speed 1 route {route}") == Outcome { presence }
}

test "a notice that's carried back in was only missing for a while" {
  expect outcome_of("walk ann at 0:00 speed 2 route museum east museum wait 5m")
    == Outcome { presence: :held_by(PhoneId(0)), gap_seconds: 99 }
}

test "a notice dies when a full phone drops it, even in the second when it's posted" {
  (time, second) = each(("0:00:10", 10), ("0:00:30", 30))
  other = "notice other by ann at {time} home museum radius 9 lifetime 1m says Other"
  people = "walk ann at 0:00 speed 1 route museum wait 1m"
  expect outcome_of(people, "{moved}\n{other}", capacity: 1).presence == lost(second, 0, :dropped)
}

test "a last copy that's dropped in the second when it leaves the area was carried out" {
  other = "notice other by ann at 0:01:41 home east radius 100 lifetime 1m says Other"
  people = "walk ann at 0:00 speed 1 route museum east"
  expect outcome_of(people, "{moved}\n{other}", capacity: 1).presence == lost(101, 0, :left_area)
}

test "the loss is put down to the last holder, and not to the poster or the latest one told" {
  people = """
    walk ann at 0:00 speed 1 route museum wait 20s
    walk bo  at 0:00 speed 1 route museum wait 40s east
    walk cy  at 0:00:30 speed 1 route museum cafe
    """
  expect outcome_of(people).presence == lost(141, 1, :left_area)
}

test "of two last holders who go in the same second, the one who set out first is named" {
  people = """
    walk ann at 0:00:05 speed 1 route museum wait 15s
    walk bo  at 0:00:00 speed 1 route museum wait 20s
    """
  expect outcome_of(people).presence == lost(21, 1, :walk_ended)
}

test "of two who bring a notice back and drop it in one second, the one who set out first is named" {
  people = """
    walk ann at 0:00:05 speed 2 route museum wait 15s east museum
    walk bo  at 0:00:00 speed 2 route museum wait 20s west museum
    """
  notices = """
    {moved}
    notice buns by ann at 0:02:50 home museum radius 100 lifetime 1m says Buns
    notice sale by bo at 0:02:50 home museum radius 100 lifetime 1m says Sale
    """
  outcome = outcome_of(people, notices, capacity: 1)
  expect outcome.presence == lost(170, 1, :dropped) and outcome.gap_seconds == 99
}

test "no visit, telling, arrival or return counts once the next version is posted" {
  // Ann is back in the area at 0:02:30, just as Bo reaches the home point, and tells him later.
  people = """
    walk ann at 0:00 speed 2 route museum east museum wait 1m
    walk bo  at 0:01:40 speed 1 route cafe museum wait 5m
    walk cy  at 0:02:30 speed 1 route cafe
    """
  expect outcome_of(people, "{moved}\nwithdraw moved by cy at 0:02:30") == Outcome {
    visits: Map.of_pairs([(PhoneId(1), Visit { entered: 100 })]),
    presence: lost(51, 0, :left_area),
  }
}

test "someone is misled who knew only an older version by the very second of arriving" {
  (told_older, time, verdict) =
    each((20, 21, Verdict.misled), (20, 20, :in_time), (21, 22, :too_late))
  told = Told { time, by: PhoneId(0) }
  expect Visit { entered: 0, reached_home: 20, told, told_older }.verdict() == verdict
}

test "a poster can be misled by their own older version, however many came between" {
  people = """
    walk ann at 0:00 speed 1 route museum east museum
    walk bo  at 0:00 speed 1 route cafe wait 10m
    """
  notices = """
    notice moved by ann at 0:00:10 home museum radius 100 lifetime 1h says Moved
    update moved by bo at 0:01 says Moved back
    withdraw moved by bo at 0:02
    """
  outcome = simulate(on_the_road(people, notices), 8, Conditions { range: 1000 })[2]
  expect outcome.visits.values() == [Visit { entered: 300, reached_home: 400, told_older: 10 }]
  expect outcome.visits.values()[0].verdict() == :misled and outcome.older_last_held == 400
}
