import ./notice { Notice }
import ./plain { Snapshot, snapshot_of }
import ./towns {
  ShortDelay, SmallCapacity, Trial, are_within, conditions_of, index_of, on_the_road, random_town,
  town_range,
}

// When each walker was told, and by whom.
fn tellings(scenario: Scenario, conditions: Conditions, capacity: Capacity = 8) -> List<Text> {
  var lines = List<Text>()
  run(scenario, capacity, conditions, world => {
    for telling in world.told {
      (from, to) = (scenario.walks[Int(telling.from)], scenario.walks[Int(telling.to)])
      lines.push("{world.now}: {from.name} to {to.name}")
    }
  })

  lines
}

const moved = "notice moved by ann at 0:00 home museum radius 100 lifetime 1h says Moved"

test "a notice passes from people leaving to people arriving" {
  people = """
    walk ann at 0:00:00 speed 1 route museum west
    walk bo  at 0:00:00 speed 1 route cafe east
    walk cy  at 0:00:00 speed 1 route east west
    """
  expect tellings(on_the_road(people, moved), Conditions { range: 1000 })
    == ["20: ann to bo", "120: bo to cy"]
  expect tellings(on_the_road(people, moved), Conditions { range: 1000, loss: 100 }).is_empty()
}

test "people who meet just outside the area pass nothing on" {
  people = "walk ann at 0:00 speed 1 route museum west\nwalk bo at 0:00:01 speed 1 route west east"
  expect tellings(on_the_road(people, moved), Conditions { range: 5000 }).is_empty()
}

test "a phone sends one copy a second, and the crowd passes it on" {
  var people = "walk ann at 0:00 speed 1 route museum wait 1m\n"
  for n in 0..60 {
    people.add("walk w{n} at 0:00 speed 1 route museum wait 12s\n")
  }

  lines = tellings(on_the_road(people, moved), Conditions { range: 1000 })
  expect lines.count(line => line.starts_with("0:")) == 1 and lines.size == 60
}

test "years with nobody on the streets take no time" {
  people = "walk ann at 0:00 speed 1 route museum\nwalk bo at 200000:00 speed 1 route museum"
  var seconds = List<Int>()
  scenario = on_the_road(people, moved.replace("1h", "30y"))
  run(scenario, 1, Conditions { range: 1 }, world => seconds.push(world.now))
  expect seconds == [0, 1, 720_000_000, 720_000_001]
}

// This goes by the scenario, and not by what any phone believes.
fn Scenario.is_inside(self, id: PhoneId, notice: NoticeId, now: Second) -> Bool {
  area = @postings[Int(notice)].notice.area
  are_within(@walks[Int(id)].position(now), area.home, area.radius)
}

test "every phone keeps the rules, whatever the radio does" (trial: Trial) {
  (scenario, capacity) = (random_town(trial.seed), trial.capacity)
  var before = Map<PhoneId, List<Notice>>()
  run(scenario, capacity, conditions_of(trial), world => {
    now = world.now
    for id, walk in scenario.walks {
      expect world.phones.get(PhoneId(id))?.motion.position == walk.position(now)
    }

    for telling in world.told {
      expect scenario.is_inside(telling.to, telling.notice, now)
      expect now < scenario.postings[Int(telling.notice)].notice.expires
      expect List
        .filled_by(min(trial.max_delay, now) + 1, ago => now - ago)
        .any(sent => scenario.is_inside(telling.from, telling.notice, sent))
    }

    for id, phone in world.phones {
      (had, has) = (before.get_or_insert(id, []), phone.memory.notices)
      expect phone.now == now and has.size <= capacity
      for held in has {
        original = scenario.postings[Int(held.id)].notice
        expect held == scenario.postings[index_of(scenario, held.id, held.version)].notice
        expect held.area == original.area
          and held.expires == original.expires
          and held.is_urgent == original.is_urgent
          and now < held.expires
        expect has.count(other => other.id == held.id) == 1
        expect had.has(held) or scenario.is_inside(id, held.id, now)
      }

      for dropped in had.filter(held => now < held.expires and not phone.memory.has(held.id)) {
        expect has.size == capacity
        if scenario.is_inside(id, dropped.id, now) {
          expect has.all(held => scenario.is_inside(id, held.id, now))
        }
      }

      before[id] = has
    }
  })
}

test "no phone goes back, or loses a notice by a swap, however late messages arrive" (
  seed: Int,
  capacity: SmallCapacity,
) {
  scenario = random_town(seed)
  conditions = Conditions { range: town_range, loss: 10, max_delay: each(0, 3, 40), seed }
  var latest = Map<(PhoneId, NoticeId), Int>(), before = Map<PhoneId, List<NoticeId>>()
  run(scenario, capacity, conditions, world => {
    posts = world.posted.map(index => scenario.postings[index])
    news = posts.map(post => (post.poster, post.notice.id, post.notice.version))
      + world.told.map(telling => (telling.to, telling.notice, telling.version))
    for (walker, notice, version) in news {
      expect version > (latest.get((walker, notice)) else 0)
      latest[(walker, notice)] = version
    }

    for id, phone in world.phones {
      for held in phone.memory.notices { expect held.version == latest[(id, held.id)] }
      for notice, version in phone.beacon().shown { expect version == latest[(id, notice)] }

      // Only another notice can push one out.
      (had, has) = (before.get_or_insert(id, []), phone.memory.notices.map(held => held.id))
      if has.all(notice => had.has(notice)) {
        expect has.size
          == had.count(notice => world.now < scenario.postings[Int(notice)].notice.expires)
      }

      before[id] = has
    }
  })
}

test "in its area, no ordinary copy crowds out an urgent notice, however late messages arrive" (
  seed: Int,
  capacity: SmallCapacity,
) {
  scenario = random_town(seed)
  conditions = Conditions { range: town_range, loss: 10, max_delay: each(0, 3, 40), seed }
  var before = Map<PhoneId, List<NoticeId>>()
  run(scenario, capacity, conditions, world => {
    for id, phone in world.phones {
      // What the owner posts may push out anything, but that comes before the second's copies.
      has_posted = world.posted.any(index => scenario.postings[index].poster == id)
      var to_keep = world.told.filter(telling => telling.to == id).map(telling => telling.notice)
      if not has_posted { to_keep += before.get_or_insert(id, []) }

      for notice in to_keep.map(each => scenario.postings[Int(each)].notice) {
        if not notice.is_urgent or world.now >= notice.expires { continue }
        if scenario.is_inside(id, notice.id, world.now) and not phone.memory.has(notice.id) {
          expect phone.memory.notices.count(held => held.is_urgent) == capacity
        }
      }

      before[id] = phone.memory.notices.map(held => held.id)
    }
  })
}

test "with no loss, a beacon is heard by the longest delay, whoever else has switched off" (
  seed: Int,
  max_delay: ShortDelay,
) {
  scenario = random_town(seed)
  run(scenario, 1, Conditions { range: town_range, max_delay, seed }, world => {
    sent = Second.of(world.now - max_delay) else return
    for id, phone in world.phones {
      position = scenario.walks[Int(id)].position(sent)
      for other, walk in scenario.walks {
        if other == Int(id) or not are_within(position, walk.position(sent), town_range) {
          continue
        }

        expect phone.neighbors.latest.get(PhoneId(other)) is some(heard)
          and heard.beacon.sent >= sent
      }
    }
  })
}

// Everyone hears the beacons in range, then chooses a copy to send, and then they all arrive.
fn meet(edit phones: Map<PhoneId, Phone>, range: Int) -> List<Telling> {
  for beacon in phones.map((_, phone) => Frozen.of(phone.beacon())) {
    for id, edit phone in phones {
      if id != beacon.from and are_within(phone.motion.position, beacon.motion.position, range) {
        phone.hear(beacon)
      }
    }
  }

  choices = phones.keys().map(id => (id, phones[id].hand_over()))
  var told = List<Telling>()
  for (from, choice) in choices {
    handover = choice else continue
    if phones[handover.to].receive(handover.notice) is :news {
      told.push(Telling {
        notice: handover.notice.id,
        version: handover.notice.version,
        from,
        to: handover.to,
      })
    }
  }

  told
}

fn expect_run(
  scenario: Scenario,
  capacity: Capacity,
  conditions: Conditions,
  expected: Map<Int, Snapshot>,
) {
  var snapshots = Map<Int, Snapshot>()
  run(scenario, capacity, conditions, world => {
    if not world.phones.is_empty() { snapshots[world.now] = snapshot_of(world.phones, world.told) }
  })

  expect snapshots.keys() == expected.keys()
  for now, snapshot in snapshots { expect snapshot == expected[now] }
}

// The rules above would all hold if no copy were ever sent.
test "on a perfect radio, every copy that a phone chooses arrives, and no other" (
  seed: Int,
  capacity: SmallCapacity,
) {
  (scenario, range) = (random_town(seed), each(1000, 4000))
  expected = plain.run(scenario, capacity, max_delay: 0, (edit phones, now) => {
    plain.post_due(edit phones, scenario, now, _ => {})
    meet(edit phones, range)
  })

  expect_run(scenario, capacity, Conditions { range, seed }, expected)
}

// The same seed loses and delays the same messages, since they're sent in the same order.
test "on a poor radio, every message that gets through is passed on, however late" (
  seed: Int,
  max_delay: ShortDelay,
  capacity: SmallCapacity,
) {
  scenario = random_town(seed)
  conditions = Conditions { range: town_range, loss: 20, max_delay, seed }
  expected = plain.run_on_radio(scenario, capacity, conditions, _ => {}, (_, _) => {})
  expect_run(scenario, capacity, conditions, expected)
}
