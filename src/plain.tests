// A plain loop over the real phones, for other tests to compare a simulation with.
import ./memory { Capacity }
import ./neighbors { PhoneId }
import ./notice { Notice, Second }
import ./phone { Handover, Phone }
import ./radio { Conditions, Delivery, Radio }
import ./simulation { Scenario, Telling }

// How a second ended: what each phone held, and who was told in it.
pub data Snapshot { held: Map<PhoneId, List<Notice>>, told: List<Telling> }

pub fn snapshot_of(phones: Map<PhoneId, Phone>, told: List<Telling>) -> Snapshot {
  Snapshot { held: Map.of_pairs(phones.map((id, phone) => (id, phone.memory.notices))), told }
}

// The real phones, with no queues: every walk is tried in every second, and then `talk` makes that
// second's posts and passes its messages. It leaves out the seconds when nobody is walking.
pub fn run(
  scenario: Scenario,
  capacity: Capacity,
  max_delay: Second,
  talk: fn(edit Map<PhoneId, Phone>, Second) -> List<Telling>,
) -> Map<Int, Snapshot> {
  var phones = Map<PhoneId, Phone>(), snapshots = Map<Int, Snapshot>()
  for now in 0..(scenario.postings.map(posting => posting.notice.expires).max() else 0) {
    for index, walk in scenario.walks {
      id = PhoneId(index)
      if walk.position(now) is some(position) {
        if edit phones.get(id) is some(phone) {
          phone.tick(position)
        } else {
          phones[id] = Phone.new(id, capacity, max_delay, now, position)
        }
      } else {
        phones.retain((other, _) => other != id)
      }
    }

    told = talk(edit phones, now)
    if not phones.is_empty() { snapshots[now] = snapshot_of(phones, told) }
  }

  snapshots
}

// The same over the real radio. `watch` is shown a phone after each move, post and message, and
// `watch_choice` after it has chosen what to send.
pub fn run_on_radio(
  scenario: Scenario,
  capacity: Capacity,
  conditions: Conditions,
  watch: fn(Phone),
  watch_choice: fn(Phone, Handover?),
) -> Map<Int, Snapshot> {
  var air = Radio.new(conditions)
  run(scenario, capacity, conditions.max_delay, (edit phones, now) => {
    for _, phone in phones { watch(phone) }
    post_due(edit phones, scenario, now, watch)
    air.tick(now, phones.map((id, phone) => (id, phone.motion.position)))
    for _, phone in phones { air.broadcast(phone.beacon()) }
    late = pass_on(edit phones, air.take_arrivals(), watch)
    for id, edit phone in phones {
      choice = phone.hand_over()
      watch_choice(phone, choice)
      if choice is some(chosen) { air.send(id, chosen.to, chosen.notice) }
    }

    late + pass_on(edit phones, air.take_arrivals(), watch)
  })
}

pub fn post_due(
  edit phones: Map<PhoneId, Phone>,
  scenario: Scenario,
  now: Second,
  watch: fn(Phone),
) {
  for posting in scenario.postings {
    if posting.time != now { continue }
    phones[posting.poster].post(posting.notice)
    watch(phones[posting.poster])
  }
}

// Gives each phone all that the radio has for it.
fn pass_on(
  edit phones: Map<PhoneId, Phone>,
  arrivals: [Delivery],
  watch: fn(Phone),
) -> List<Telling> {
  var told = List<Telling>()
  for arrival in arrivals {
    if not phones.has(arrival.to) { continue }
    if arrival.message is :beacon(beacon) { phones[arrival.to].hear(beacon) }
    if arrival.message is :notice(notice) and phones[arrival.to].receive(notice) is :news {
      told.push(Telling {
        notice: notice.id,
        version: notice.version,
        from: arrival.from,
        to: arrival.to,
      })
    }

    watch(phones[arrival.to])
  }

  told
}
