import ./samples { at, beacon_of, sample }

const pair: List<(PhoneId, Point)> = [(PhoneId(0), at(0)), (PhoneId(1), at(30))]

test "a broadcast reaches exactly the other phones in range" (spots: List<(i8, i8)>, reach: u8) {
  range = Int(reach) + 1
  var phones = List<(PhoneId, Point)>(), radio = Radio.new(Conditions { range })
  for id, (x, y) in spots { phones.push((PhoneId(id), Point { x, y })) }
  radio.tick(0, phones)
  for (sender, here) in phones {
    radio.broadcast(beacon_of(Int(sender)).value)
    expected = phones.filter(((id, there)) => {
      id != sender and (here.x - there.x).pow(2) + (here.y - there.y).pow(2) <= range.pow(2)
    })

    expect radio.take_arrivals().map(delivery => Int(delivery.to)).sorted()
      == expected.map(((id, _)) => Int(id))
  }
}

test "a copy only reaches a phone that's switched on and in range" {
  (range, to, arrivals) = each((3000, 1, 1), (2999, 1, 0), (3000, 2, 0))
  var radio = Radio.new(Conditions { range })
  radio.tick(0, pair)
  radio.send(PhoneId(0), PhoneId(to), sample(1))
  expect radio.take_arrivals().size == arrivals
}

test "the given share of messages is lost" {
  (loss, fewest, most) = each((0, 1000, 1000), (30, 650, 750), (100, 0, 0))
  var radio = Radio.new(Conditions { range: 3000, loss })
  radio.tick(0, pair)
  for _ in 0..1000 { radio.send(PhoneId(0), PhoneId(1), sample(1)) }
  expect fewest <= radio.take_arrivals().size <= most
}

test "delayed messages are spread over the seconds up to the longest delay" {
  var radio = Radio.new(Conditions { range: 3000, max_delay: 3 }), counts = List<Int>()
  radio.tick(0, pair)
  for _ in 0..100 { radio.send(PhoneId(0), PhoneId(1), sample(1)) }
  for now in 0..=3 {
    radio.tick(now, pair)
    counts.push(radio.take_arrivals().size)
  }

  expect counts.sum() == 100 and counts.all(count => count > 0)
}

test "beacons are lost and held up too" {
  var radio = Radio.new(Conditions { range: 3000, loss: 50, max_delay: 1 })
  radio.tick(0, pair)
  for _ in 0..1000 { radio.broadcast(beacon_of(0).value) }
  for now in 0..=1 {
    radio.tick(now, pair)
    expect 200 <= radio.take_arrivals().size <= 300
  }
}

// Each copy's id is its place in the order of sending.
test "with no loss, each copy arrives once and in time, from its sender and unchanged" (seed: Int) {
  var rng = random.new(seed), sent = List<(Int, Int, Int)>(), arrived = List<Int>()
  max_delay = rng.below(6)
  var radio = Radio.new(Conditions { range: 3000, max_delay, seed })
  for now in 0..20 + max_delay {
    radio.tick(now, List.filled_by(4, id => (PhoneId(id), at(id))))
    for _ in 0..if now < 20 { rng.below(5) } else { 0 } {
      (from, to) = (rng.below(4), rng.below(4))
      radio.send(PhoneId(from), PhoneId(to), sample(sent.size))
      sent.push((from, to, now))
    }

    for delivery in radio.take_arrivals() {
      :notice(notice) = delivery.message else panic("no beacon was sent")
      (from, to, time) = sent[Int(notice.id)]
      expect Int(delivery.from) == from and Int(delivery.to) == to and now <= time + max_delay
      expect notice == sample(Int(notice.id))
      arrived.push(Int(notice.id))
    }
  }

  expect arrived.sorted() == List.filled_by(sent.size, id => id)
}
