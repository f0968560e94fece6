import ./samples { at, ids, sample, urgent }

// Adds the notices in turn, at the road's zero point. A notice's worth is its id.
fn holding(capacity: Capacity, notices: [Notice]) -> Memory {
  var memory = Memory.new(capacity)
  for held in notices {
    _ = memory.add(held, at(0), each => Rank { is_urgent: each.is_urgent, worth: Int(each.id) })
  }

  memory
}

test "a phone with room keeps a notice whose area it has left" {
  expect ids(holding(2, [sample(1, home: 500), sample(2)]).notices) == [1, 2]
}

test "a full phone drops a notice whose area it has left, whatever that's worth" {
  expect ids(holding(2, [sample(1), sample(9, home: 500), sample(2)]).notices) == [1, 2]
}

test "a full phone that's in every area drops the notice that's worth least" {
  expect ids(holding(3, [sample(5), sample(3), sample(4), sample(1)]).notices) == [5, 4, 1]
}

test "of two notices that are worth the same, the one that expires sooner is dropped" {
  memory = holding(2, [sample(1, expires: 90), sample(1, expires: 80), sample(2)])
  expect memory.notices.map(held => held.expires) == [90, 1000]
}

test "an ordinary notice is dropped before an urgent one that's worth less and expires sooner" {
  home = each(0, 500)  // The phone is in both areas, or has left both.
  memory = holding(2, [urgent(sample(1, home, expires: 5)), sample(9, home), sample(2)])
  expect ids(memory.notices) == [1, 2]
}

test "a notice whose area was left counts as room" {
  memory = holding(1, [sample(1)])
  expect not memory.has_room(at(100)) and memory.has_room(at(101))
  expect holding(2, [sample(1)]).has_room(at(0))
}

test "a notice is dropped in the second when it expires" {
  var memory = holding(2, [sample(1, expires: 10), sample(2, expires: 11)])
  memory.drop_expired(10)
  expect ids(memory.notices) == [2]
}
