import ./samples { beacon_of, sample, with_version }

test "only neighbors that hold a notice inside its area make it less scarce" {
  var neighbors = Neighbors.new()
  neighbors.hear(beacon_of(1, held: [7]), 0)
  neighbors.hear(beacon_of(2, held: [7, 8]), 0)
  neighbors.hear(beacon_of(3, held: [8]), 0)
  neighbors.hear(beacon_of(4, meters: 101, held: [7]), 0)
  expect neighbors.holders(sample(7)) == 2
}

test "a neighbor is in contact for a second, and is a holder for half a minute" {
  var neighbors = Neighbors.new()
  neighbors.hear(beacon_of(1, held: [7]), 0)
  expect neighbors.in_contact(0).size == 1 and neighbors.in_contact(1).is_empty()
  neighbors.forget_old(30)
  expect neighbors.holders(sample(7)) == 1
  neighbors.forget_old(31)
  expect neighbors.holders(sample(7)) == 0
}

test "a beacon replaces an older one, and not a newer one" {
  var neighbors = Neighbors.new()
  neighbors.hear(beacon_of(1, sent: 3), 3)
  neighbors.hear(beacon_of(1, held: [7], sent: 5), 5)
  neighbors.hear(beacon_of(1, sent: 4), 6)
  expect neighbors.holders(sample(7)) == 1
}

test "a full phone wants news, but not a notice that it gave up" {
  gave_up = Beacon { ..beacon_of(1, held: [7]).value, held: Map() }
  full = Beacon { ..gave_up, has_room: false }
  expect gave_up.wants(sample(7)) and not full.wants(sample(7))
  expect full.wants(sample(8))
  expect not beacon_of(1, held: [7]).wants(sample(7))
}

test "a version's holders are those who hold it or a later one" {
  var neighbors = Neighbors.new()
  for version in 1..=3 {
    neighbors.hear(beacon_of(version, held: [7], version: version), 0)
  }

  expect [1, 2, 3, 4].map(version => neighbors.holders(with_version(sample(7), version)))
    == [3, 2, 1, 0]
}

test "a phone always wants a newer version than it was told, and never an older one" {
  var beacon = Beacon { ..beacon_of(1, held: [7], version: 2).value, has_room: each(false, true) }
  if each(false, true) { beacon.held.clear() }
  expect beacon.wants(with_version(sample(7), each(3, 9))) and not beacon.wants(sample(7))
}
