// Moves the walkers a second at a time, and passes their phones' messages over the radio.
import ./memory { Capacity }
import ./neighbors { PhoneId }
import ./notice { NoticeId, Second, Version }
import ./phone { Phone }
import ./postings { Posting }
import ./radio { Conditions, Radio }
import ./walks { Walk }

// A phone's id is the index of its owner's walk.
pub data Scenario { walks: List<Walk>, postings: List<Posting> }

// A walker learned of a version of a notice from another's phone.
pub data Telling { notice: NoticeId, version: Version, from: PhoneId, to: PhoneId }

pub type World {
  pub readonly now: Second = 0,
  pub readonly phones: Map<PhoneId, Phone> = Map(),  // those that are on, in the order they set out
  pub readonly posted: List<Size> = [],              // in this second, as indexes of postings
  pub readonly told: List<Telling> = [],             // in this second
  capacity: Capacity,
  max_delay: Second,
  radio: Radio,
  // The walks and the postings that are still to come, by index, with the next one last.
  coming_walks: List<Size>,
  coming_postings: List<Size>,
}

// Shows `watch` the world at the end of each second, until the last notice has expired. Once it has
// been shown that the streets are empty, time skips to the next walk.
pub fn run(scenario: Scenario, capacity: Capacity, conditions: Conditions, watch: fn(World)) {
  var world = World {
    capacity,
    max_delay: conditions.max_delay,
    radio: Radio.new(conditions),
    coming_walks: latest_first(scenario.walks.map(walk => walk.start())),
    coming_postings: latest_first(scenario.postings.map(posting => posting.time)),
  }

  end = scenario.postings.map(posting => posting.notice.expires).max() else return
  while world.next_second(scenario.walks) is some(now) and now < end {
    world.step(now, scenario)
    watch(world)
  }
}

fn latest_first(times: [Second]) -> List<Size> {
  List.filled_by(times.size, index => Size(index)).sorted_by(index => times[index]).reversed()
}

fn World.next_second(self, walks: [Walk]) -> Second? {
  if @phones.is_empty() { walks[try @coming_walks.last()].start() } else { @now + 1 }
}

fn World.step(edit self, now: Second, scenario: Scenario) {
  @now = now
  @posted.clear()
  @told.clear()
  @move_walkers(scenario.walks)
  @post_notices(scenario.postings)

  @radio.tick(now, @phones.map((id, phone) => (id, phone.motion.position)))
  for _, phone in @phones { @radio.broadcast(phone.beacon()) }
  @deliver()

  for id, edit phone in @phones {
    if phone.hand_over() is some(handover) { @radio.send(id, handover.to, handover.notice) }
  }

  @deliver()
}

fn World.move_walkers(edit self, walks: [Walk]) {
  @phones.retain((id, _) => @now <= walks[Int(id)].end())
  for id, edit phone in @phones {
    phone.tick(walks[Int(id)].position(@now) else panic("finished walks were removed"))
  }

  while @coming_walks.last() is some(index) and walks[index].position(@now) is some(position) {
    @phones[PhoneId(index)] = Phone.new(PhoneId(index), @capacity, @max_delay, @now, position)
    _ = @coming_walks.pop()
  }
}

fn World.post_notices(edit self, postings: [Posting]) {
  while @coming_postings.last() is some(index) and postings[index].time == @now {
    posting = postings[index]
    edit phone = @phones.get(posting.poster) else panic("a poster is out walking")

    // allow(slow-guard): It runs once for each posting, over one phone's memory.
    phone.post(posting.notice)
    @posted.push(index)
    _ = @coming_postings.pop()
  }
}

fn World.deliver(edit self) {
  for delivery in take @radio.take_arrivals() {
    // A delayed message may find that the walk is over.
    edit phone = @phones.get(delivery.to) else continue
    match take delivery.message {
      :beacon(beacon) => phone.hear(beacon)
      :notice(notice) => if phone.receive(notice) is :news {
        @told.push(Telling {
          notice: notice.id,
          version: notice.version,
          from: delivery.from,
          to: delivery.to,
        })
      }
    }
  }
}
