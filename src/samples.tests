// Values for the other tests. They lie along one straight road, and are measured in meters.
import ./geometry { Area, Point }
import ./notice { Notice, NoticeId, Second }

pub fn at(meters: Int) -> Point { Point { x: meters * 100, y: 0 } }

pub fn sample(id: Int, home: Int = 0, radius: Int = 100, expires: Second = 1000) -> Notice {
  area = Area { home: at(home), radius: radius * 100 }
  Notice { id: NoticeId(id), area, expires, text: "notice {id}" }
}

pub fn ids(notices: [Notice]) -> List<Int> { notices.map(held => Int(held.id)) }
