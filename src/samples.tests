// Values for the other tests. They lie along one straight road, and are measured in meters.
import ./geometry { Area, Motion, Point }
import ./neighbors { Beacon, PhoneId }
import ./notice { Notice, NoticeId, Second, Version }

pub fn at(meters: Int) -> Point { Point { x: meters * 100, y: 0 } }

pub fn sample(id: Int, home: Int = 0, radius: Int = 100, expires: Second = 1000) -> Notice {
  area = Area { home: at(home), radius: radius * 100 }
  Notice { id: NoticeId(id), area, expires, text: "notice {id}" }
}

pub fn with_version(notice: Notice, version: Version) -> Notice {
  Notice { ..notice, version, text: "version {version}" }
}

pub fn urgent(notice: Notice) -> Notice { Notice { ..notice, is_urgent: true } }

pub fn ids(notices: [Notice]) -> List<Int> { notices.map(held => Int(held.id)) }

// The beacon of a phone that's at `meters`, and moves by `speed` meters a second.
pub fn beacon_of(
  id: Int,
  meters: Int = 0,
  speed: Int = 0,
  held: List<Int> = [],
  sent: Second = 0,
  version: Version = 1,
) -> Frozen<Beacon> {
  motion = Motion { position: at(meters), previous: at(meters - speed) }
  known = Map.of(held, number => (NoticeId(number), version))
  Frozen.of(Beacon { from: PhoneId(id), sent, motion, held: known, shown: known, has_room: true })
}
