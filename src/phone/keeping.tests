import ../samples { at, beacon_of, ids, sample, urgent, with_version }

test "a notice is news once" {
  var phone = phone_with([])
  expect phone.receive(sample(1)) == :news
  expect phone.receive(sample(1)) == :already_known
  expect phone.memory.notices == [sample(1)]
}

test "a copy is refused if the phone has just left the area, or the notice has just expired" {
  var phone = phone_with([])
  phone.tick(at(101))
  expect phone.receive(sample(1)) == :refused
  expect phone.receive(sample(2, home: 100, expires: 1)) == :refused
  expect phone.memory.notices.is_empty() and phone.beacon().shown.is_empty()
}

test "a second copy that claims a later expiry doesn't extend the first" {
  var phone = phone_with([sample(1, expires: 2)])
  _ = phone.receive(sample(1, expires: 900))
  phone.tick(at(0))
  phone.tick(at(0))
  expect phone.memory.notices.is_empty()
}

test "a full phone gives up a notice whose area it has left, even for a common one" {
  var phone = phone_with([sample(1), sample(2, radius: 5)], capacity: 2)
  phone.tick(at(6))
  for id in 1..9 { phone.hear(beacon_of(id, held: [3])) }
  _ = phone.receive(sample(3))
  expect ids(phone.memory.notices) == [1, 3]
}

test "a full phone keeps the scarcer notice, and tells its owner of both" (scarce: Bool) {
  var phone = phone_with([sample(1)], capacity: 1)
  phone.hear(beacon_of(5, held: [1, 2]))
  phone.hear(beacon_of(6, held: [if scarce { 1 } else { 2 }]))
  expect phone.receive(sample(2)) == :news
  expect ids(phone.memory.notices) == [if scarce { 2 } else { 1 }]
  expect phone.beacon().shown.size == 2 and not phone.beacon().has_room
}

test "a full phone drops its commonest notice, for a copy or for its owner's post" {
  (common, is_posted) = (each(1, 2, 3), each(false, true))
  var phone = phone_with([sample(1), sample(2), sample(3)], capacity: 3)
  phone.hear(beacon_of(5, held: [common]))
  if is_posted { phone.post(sample(4)) } else { _ = phone.receive(sample(4)) }
  expect ids(phone.memory.notices) == [1, 2, 3, 4].filter(id => id != common)
}

test "a copy only has to be worth more than a full phone's worst notice" {
  var phone = phone_with([sample(1), sample(2)], capacity: 2)
  phone.hear(beacon_of(5, held: [2, 3]))
  phone.hear(beacon_of(6, held: [2]))
  _ = phone.receive(sample(3))
  expect ids(phone.memory.notices) == [1, 3]
}

test "a full phone doesn't swap a notice for one that's worth the same" {
  var phone = phone_with([sample(1, expires: 900)], capacity: 1)
  expect phone.receive(sample(2, expires: each(800, 900, 1000))) == :news
  expect ids(phone.memory.notices) == [1]
}

test "a full phone keeps the notice whose area it will be in for longer" {
  var phone = phone_with([sample(1, home: -80)], capacity: 1)
  phone.tick(at(1))
  _ = phone.receive(sample(2, home: 80))
  _ = phone.receive(sample(3, home: 0))
  expect ids(phone.memory.notices) == [2]
}

test "a full phone keeps what its owner posts, however short its life" {
  expect ids(phone_with([sample(1), sample(2, expires: 1)], capacity: 1).memory.notices) == [2]
}

test "a holder makes a notice less scarce for half a minute after it was heard" {
  (seconds, kept) = each((30, 2), (31, 1))
  var phone = phone_with([sample(1)], capacity: 1)
  phone.hear(beacon_of(5, held: [1]))
  for _ in 0..seconds { phone.tick(at(0)) }
  _ = phone.receive(sample(2))
  expect ids(phone.memory.notices) == [kept]
}

test "a newer version takes the older one's place, and costs no other notice" {
  // The phone has left the area of the third notice, and the new version is common.
  others = (sample(1), sample(3, radius: 5))
  var phone = phone_with([others.0, sample(2), others.1], capacity: each(3, 4))
  phone.tick(at(6))
  newer = with_version(sample(2), each(2, 5))
  phone.hear(beacon_of(5, held: [2], version: newer.version))
  if each(false, true) { phone.post(newer) } else { expect phone.receive(newer) == :news }
  expect phone.memory.notices == [others.0, newer, others.1]
  expect phone.receive(newer) == :already_known
}

test "a full phone that holds no version only keeps a newer one if it's worth more" {
  var phone = phone_with([sample(1), sample(2)], capacity: 1)
  expect phone.receive(with_version(sample(1), 2)) == :news
  expect phone.memory.notices == [sample(2)]

  phone.hear(beacon_of(5, held: [2]))
  expect phone.receive(with_version(sample(1), 3)) == :news
  expect phone.memory.notices == [with_version(sample(1), 3)]
}

test "a late copy of an older version is refused" {
  var phone = phone_with([with_version(sample(1), 3)])
  expect phone.receive(with_version(sample(1), each(1, 2))) == :refused
  expect phone.memory.notices == [with_version(sample(1), 3)]
}

test "a phone that dropped a version takes it back, but never an older one" {
  newer = with_version(sample(1), 2)
  var phone = phone_with([newer, sample(2, expires: 1)], capacity: 1)
  phone.tick(at(0))
  expect not phone.beacon().wants(sample(1)) and phone.receive(sample(1)) == :refused
  expect phone.memory.notices.is_empty()
  expect phone.beacon().wants(newer) and phone.receive(newer) == :already_known
  expect phone.memory.notices == [newer]
}

test "a second copy that claims an earlier expiry doesn't let an older version back in" {
  var phone = phone_with([with_version(sample(1), 2)])
  _ = phone.receive(with_version(sample(1, expires: 1), 2))
  phone.tick(at(0))
  expect phone.receive(sample(1)) == :refused
}

test "a full phone keeps a common, brief urgent notice over a scarce one, whichever came first" {
  (warning, offer) = (urgent(sample(1, expires: 5)), sample(2))
  (first, second) = each((warning, offer), (offer, warning))
  var phone = phone_with([first], capacity: 1)
  phone.hear(beacon_of(5, held: [1]))
  expect phone.receive(second) == :news
  expect phone.memory.notices == [warning]
}

test "an ordinary copy has to be worth more than an ordinary notice, and not an urgent one" {
  (expires, kept) = each((100, 2), (101, 3))
  var phone = phone_with([urgent(sample(1, expires: 5)), sample(2, expires: 100)], capacity: 2)
  expect phone.receive(sample(3, expires: expires)) == :news
  expect ids(phone.memory.notices) == [1, kept]
}

test "an urgent copy only pushes out an urgent notice by being worth more" {
  (expires, kept) = each((99, 1), (100, 1), (101, 2))
  var phone = phone_with([urgent(sample(1, expires: 100))], capacity: 1)
  expect phone.receive(urgent(sample(2, expires: expires))) == :news
  expect ids(phone.memory.notices) == [kept]
}

test "an urgent notice whose area was left goes before an ordinary one whose area the phone is in" {
  var phone = phone_with([sample(1), urgent(sample(2, radius: 5))], capacity: 2)
  phone.tick(at(6))
  next = each(sample(3), urgent(sample(3)))
  if each(false, true) { phone.post(next) } else { _ = phone.receive(next) }
  expect ids(phone.memory.notices) == [1, 3]
}

test "an urgent notice whose area was left is room for an ordinary copy, as the beacon says" {
  var phone = phone_with([sample(1), urgent(sample(2, radius: 5))], capacity: 1)
  phone.tick(at(6))
  expect phone.beacon().wants(sample(1)) and phone.receive(sample(1)) == :already_known
  expect phone.memory.notices == [sample(1)]
}

test "a full phone doesn't ask for an urgent notice that it gave up, but keeps one that comes" {
  warning = urgent(sample(1))
  var phone = phone_with([warning, sample(2)], capacity: 1)
  expect phone.memory.notices == [sample(2)] and not phone.beacon().wants(warning)
  expect phone.receive(warning) == :already_known
  expect phone.memory.notices == [warning]
}
