import ../plain
import ../radio { Conditions }
import ../samples { at, beacon_of, sample, urgent, with_version }
import ../towns { are_within, random_town, restless_town, town_range }

test "of two receivers, the one who's arriving gets the copy before the one who's leaving" {
  var phone = phone_with([sample(1)])
  phone.hear(beacon_of(5, meters: 10, speed: 1))
  phone.hear(beacon_of(6, meters: 10, speed: -1))
  expect phone.next_handover() == Handover { to: PhoneId(6), notice: sample(1) }
}

test "a receiver's stay is counted from now, and not from when a late beacon was sent" {
  var phone = phone_with([sample(1)])
  for _ in 0..20 { phone.tick(at(0)) }

  // By now, the first is 10 m past the edge, and the second is 5 m short of it.
  phone.hear(beacon_of(5, meters: 10, speed: 5, sent: 0))
  phone.hear(beacon_of(6, meters: 15, speed: 5, sent: 4))
  expect phone.next_handover() == Handover { to: PhoneId(6), notice: sample(1) }
}

test "of two notices, the scarcer is handed on first" {
  common = each(1, 2)
  var phone = phone_with([sample(1), sample(2)])
  phone.hear(beacon_of(5, held: [common]))
  phone.tick(at(0))
  phone.hear(beacon_of(6))
  expect phone.next_handover() == Handover { to: PhoneId(6), notice: sample(3 - common) }
}

test "nothing is sent to a phone that's outside, has a copy, or wasn't heard in this second" {
  var phone = phone_with([sample(1)])
  phone.hear(beacon_of(5))
  phone.tick(at(0))
  phone.hear(beacon_of(6, meters: 101, speed: -1))
  phone.hear(beacon_of(7, held: [1]))
  expect phone.next_handover() is none
}

test "a phone is handed back a notice that it gave up, once it has room and not before" {
  // The notice that pushed the first one out either expires, or has its area left.
  (other, then) = each((sample(2, expires: 1), 0), (sample(2, radius: 5), 6))
  var giver = phone_with([sample(1)])
  var phone = phone_with([sample(1), other], capacity: 1, id: 5)
  giver.hear(Frozen.of(phone.beacon()))
  expect giver.next_handover() is none

  giver.tick(at(0))
  phone.tick(at(then))
  giver.hear(Frozen.of(phone.beacon()))
  expect giver.next_handover() == Handover { to: PhoneId(5), notice: sample(1) }
  expect phone.receive(sample(1)) == :already_known
  expect phone.memory.notices == [sample(1)]
}

test "a phone that has left the area hands nothing on until it's back" {
  var phone = phone_with([sample(1)])
  phone.tick(at(101))
  phone.hear(beacon_of(5, meters: 99, sent: 1))
  expect phone.next_handover() is none
  phone.tick(at(100))
  phone.hear(beacon_of(5, meters: 99, sent: 2))
  expect phone.next_handover() == Handover { to: PhoneId(5), notice: sample(1) }
}

test "holders in a standing crowd don't all pick the same receiver" {
  var picked = Set<PhoneId>()
  for id in 0..20 {
    var phone = phone_with([sample(1)], id: id)
    for other in 20..40 { phone.hear(beacon_of(other)) }
    picked.add(phone.next_handover()?.to else panic("someone wants it"))
  }

  expect picked.size >= 10
}

// In meters. At a meter a second, that leaves from 91 to 101 seconds in the area.
type Lead = Int where 0 <= it <= 10

test "holders spread over a walking party as well as over a standing crowd" (leads: [Lead; 20]) {
  var picked = Set<PhoneId>()
  for id in 0..20 {
    var phone = phone_with([sample(1)], id: id)
    for n, lead in leads { phone.hear(beacon_of(20 + n, meters: lead, speed: 1)) }
    picked.add(phone.next_handover()?.to else panic("someone wants it"))
  }

  expect picked.size >= 10
}

test "when two versions meet on full phones, only the newer is handed on" {
  newer = with_version(sample(1), 2)
  var ahead = phone_with([newer], capacity: 1), behind = phone_with([sample(1)], capacity: 1, id: 5)
  ahead.hear(Frozen.of(behind.beacon()))
  behind.hear(Frozen.of(ahead.beacon()))
  expect ahead.next_handover() == Handover { to: PhoneId(5), notice: newer }
  expect behind.next_handover() is none
}

test "an urgent notice is handed on before a scarcer ordinary one" {
  var phone = phone_with([urgent(sample(1)), sample(2)])
  phone.hear(beacon_of(5, held: [1]))
  phone.tick(at(0))
  phone.hear(beacon_of(6))
  expect phone.next_handover() == Handover { to: PhoneId(6), notice: urgent(sample(1)) }
}

// Begins the next second, in which the phone hears from one neighbor who has nothing.
fn send_next(edit phone: Phone) -> Notice {
  phone.tick(at(0))
  phone.hear(beacon_of(5, sent: phone.now))
  phone.hand_over()?.notice else panic("the neighbor wants them all")
}

test "a copy is on its way for twice the delay, and is only sent again sooner if all are" {
  (max_delay, order) = each(
    (0, [1, 1, 1, 1, 1, 1, 1, 1]),
    (1, [1, 2, 3, 1, 2, 3, 1, 2]),
    (2, [1, 2, 3, 1, 1, 1, 2, 3]),
    (1_000_000_000, [1, 2, 3, 1, 1, 1, 1, 1]),
  )
  var phone = phone_with([sample(2), urgent(sample(1)), sample(3)], max_delay: max_delay)
  for id in order { expect send_next(edit phone).id == NoticeId(id) }
}

test "an update isn't held back by an older version that's on its way" {
  var phone = phone_with([sample(1), sample(2)], max_delay: 5)
  expect send_next(edit phone) == sample(1)
  phone.post(with_version(sample(1), 2))
  expect send_next(edit phone) == with_version(sample(1), 2)
}

// The rest is a plain model of the choice. Its helpers are its own, so that a slip in the phone's
// would show.
data PlainCopy { notice: Notice, receiver: Frozen<Beacon>, stay: Int }

// Follows the receiver a second at a time, from where their beacon puts them by now.
fn plain_stay(notice: Notice, receiver: Beacon, now: Second) -> Int {
  (here, before) = (receiver.motion.position, receiver.motion.previous)
  for stay in 0..600 {
    age = now + stay - receiver.sent
    point = Point { x: here.x + (here.x - before.x) * age, y: here.y + (here.y - before.y) * age }
    is_inside = are_within(point, notice.area.home, notice.area.radius)
    if not is_inside or now + stay == notice.expires { return stay }
  }

  600
}

// Every copy that the phone may send in this second.
fn plain_copies(phone: Phone) -> List<PlainCopy> {
  var found = List<PlainCopy>()
  for notice in phone.memory.notices {
    for receiver in phone.neighbors.in_contact(phone.now) {
      are_inside = [phone.motion.position, receiver.motion.position].all(
        position => are_within(position, notice.area.home, notice.area.radius)
      )
      if are_inside and receiver.wants(notice) {
        found.push(PlainCopy { notice, receiver, stay: plain_stay(notice, receiver, phone.now) })
      }
    }
  }

  found
}

// Sets aside the others, unless that would leave none.
fn narrow(edit left: List<PlainCopy>, is_preferred: fn(PlainCopy) -> Bool) {
  if left.any(is_preferred) { left.retain(is_preferred) }
}

// The test keeps its own log of what was sent, and never forgets any of it.
test "every phone chooses among its copies in the order that README.md gives" (seed: Int) {
  scenario = if each(false, true) { restless_town(seed) } else { random_town(seed) }
  delay = each(0, 1, 4)
  conditions = Conditions { range: town_range, loss: 30, max_delay: delay, seed }
  var last_sent = Map<(PhoneId, PhoneId, NoticeId, Int), Int>()
  _ = plain.run_on_radio(
    scenario,
    4,
    conditions,
    _ => {},
    (phone, choice) => {
      var left = plain_copies(phone)
      expect (choice is none) == left.is_empty()
      chosen = choice else return

      narrow(edit left, option => {
        key = (phone.id, option.receiver.from, option.notice.id, option.notice.version)
        sent = last_sent.get(key) else return true
        phone.now - sent > 2 * delay
      })

      narrow(edit left, option => option.notice.is_urgent)
      best = left.max_by(option => {
        option.stay * 1_000_000 / (phone.neighbors.holders(option.notice) + 1)
      }) else panic("some are left")

      expect chosen.notice == best.notice

      tied = left.filter(other => other.notice == best.notice and other.stay * 10 >= best.stay * 9)
      expect chosen.to == tied.map(option => option.receiver.from).max_by(id => phone.lot(id))

      last_sent[(phone.id, chosen.to, chosen.notice.id, chosen.notice.version)] = phone.now
    },
  )
}
