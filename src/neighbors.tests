import ./samples { beacon_of, sample }

test "only neighbors that hold a notice inside its area make it less scarce" {
  var neighbors = Neighbors.new()
  neighbors.hear(beacon_of(1, held: [7]), 0)
  neighbors.hear(beacon_of(2, held: [7, 8]), 0)
  neighbors.hear(beacon_of(3, held: [8]), 0)
  neighbors.hear(beacon_of(4, meters: 101, held: [7]), 0)
  expect neighbors.holders(sample(7)) == 2
}

test "a neighbor is in contact for a second, and is a holder for half a minute" {
  var neighbors = Neighbors.new()
  neighbors.hear(beacon_of(1, held: [7]), 0)
  expect neighbors.in_contact(0).size == 1 and neighbors.in_contact(1).is_empty()
  neighbors.forget_old(30)
  expect neighbors.holders(sample(7)) == 1
  neighbors.forget_old(31)
  expect neighbors.holders(sample(7)) == 0
}

test "a beacon replaces an older one, and not a newer one" {
  var neighbors = Neighbors.new()
  neighbors.hear(beacon_of(1, sent: 3), 3)
  neighbors.hear(beacon_of(1, held: [7], sent: 5), 5)
  neighbors.hear(beacon_of(1, sent: 4), 6)
  expect neighbors.holders(sample(7)) == 1
}

test "a full phone wants news, but not a notice that it gave up" {
  gave_up = Beacon { ..beacon_of(1, held: [7]).value, held: Set() }
  full = Beacon { ..gave_up, has_room: false }
  expect gave_up.wants(NoticeId(7)) and not full.wants(NoticeId(7))
  expect full.wants(NoticeId(8))
  expect not beacon_of(1, held: [7]).wants(NoticeId(7))
}
