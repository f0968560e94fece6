// How streets and routes decide when a walker gets somewhere.
import server/scenarios
import ../main { expect_report }
import ../towns { numbered_places, straight_street }

test "a cyclist is told in time, however finely the street is drawn" with scenarios {
  map = each(straight_street(100, step: 100), "place p0 0 0\nplace p100 100 0\nstreet p0 p100")
  people = """
    walk guard at 10:00 speed 1 route p100 wait 30s
    walk cyclist at 10:00 speed 5 route p0 p100
    """
  notices =
    "notice door by guard at 10:00 home p100 radius 50 lifetime 1h says Use the garden door."
  sections = """
    door: Use the garden door.
    Posted by guard at 10:00:00, for 50 m around p100, until 11:00:00.
    Died out early at 10:00:31, when guard finished walking with the last copy in the area.
    1 visitor: 1 in time, 0 too late, 0 never told.

    walker   entered   told      by     at home point  result
    cyclist  10:00:10  10:00:16  guard  10:00:20       in time
    """
  expect_report(map, people, notices, "--loss 0 --range 20", sections)
}

test "naming the places on the way doesn't slow a walker" with scenarios {
  map = straight_street(10, step: 700)
  people = """
    walk guard at 10:00 speed 1 route p10 wait 2m
    walk ana at 10:00 speed 2 route p0 p10
    walk bo at 10:01 speed 2 route {numbered_places(10)}
    """
  notices = "notice door by guard at 10:00 home p10 radius 70 lifetime 1h says Use the garden door."
  sections = """
    door: Use the garden door.
    Posted by guard at 10:00:00, for 70 m around p10, until 11:00:00.
    Died out early at 10:02:01, when guard finished walking with the last copy in the area.
    2 visitors: 2 in time, 0 too late, 0 never told.

    walker  entered   told      by     at home point  result
    ana     10:00:00  10:00:35  guard  10:00:35       in time
    bo      10:01:00  10:01:35  guard  10:01:35       in time
    """
  expect_report(map, people, notices, "--loss 0 --range 0.5", sections)
}

test "the distance is taken from the end of the last wait" with scenarios {
  map = straight_street(3, step: 700)
  people = """
    walk guard at 10:00 speed 1 route p3 wait 1m
    walk ana at 10:00 speed 2 route p0 p1 wait 10s p2 p3
    """
  notices = "notice door by guard at 10:00 home p3 radius 7 lifetime 1h says Use the garden door."
  sections = """
    door: Use the garden door.
    Posted by guard at 10:00:00, for 7 m around p3, until 11:00:00.
    Died out early at 10:01:01, when guard finished walking with the last copy in the area.
    1 visitor: 1 in time, 0 too late, 0 never told.

    walker  entered   told      by     at home point  result
    ana     10:00:18  10:00:21  guard  10:00:21       in time
    """
  expect_report(map, people, notices, "--loss 0 --range 0.5", sections)
}

test "a home point that's passed within a second makes a walker late" with scenarios {
  map = straight_street(20, step: 25)
  people = """
    walk guard at 10:00 speed 1 route p20 wait 1m
    walk ana at 10:00 speed 1 route p0 p20
    """
  notices = "notice door by guard at 10:00 home p6 radius 4 lifetime 1h says Use the garden door."
  sections = """
    door: Use the garden door.
    Posted by guard at 10:00:00, for 4 m around p6, until 11:00:00.
    Died out early at 10:01:01, when guard finished walking with the last copy in the area.
    1 visitor: 0 in time, 1 too late, 0 never told.

    walker  entered   told      by     at home point  result
    ana     10:00:00  10:00:04  guard  10:00:02       too late
    """
  expect_report(map, people, notices, "--loss 0 --range 1", sections)
}

test "a walker who reaches several places in a second is at the last of them" with scenarios {
  map = """
    place west 0 0
    place corner 19 0
    place kerb 19 0.5
    place door 19 1
    place north 19 21
    street west corner kerb door north
    """
  people = """
    walk guard at 10:00 speed 1 route door wait 1m
    walk ana at 10:00 speed 2 route west north
    """
  notices =
    "notice door by guard at 10:00 home door radius 0.25 lifetime 1h says Use the garden door."
  sections = """
    door: Use the garden door.
    Posted by guard at 10:00:00, for 0.25 m around door, until 11:00:00.
    Died out early at 10:01:01, when guard finished walking with the last copy in the area.
    1 visitor: 1 in time, 0 too late, 0 never told.

    walker  entered   told      by     at home point  result
    ana     10:00:10  10:00:10  guard  10:00:10       in time
    """
  expect_report(map, people, notices, "--loss 0 --range 20", sections)
}

test "nobody is late for a home that their walk only passes near" with scenarios {
  map = "place west 0 0\nplace east 200 0\nplace museum 100 3\nstreet west east"
  people = """
    walk guard at 10:00 speed 1 route east wait 1h
    walk ana at 10:00 speed 1 route west east
    """
  notices =
    "notice door by guard at 10:00 home museum radius 150 lifetime 1h says Use the garden door."
  sections = """
    door: Use the garden door.
    Posted by guard at 10:00:00, for 150 m around museum, until 11:00:00.
    Died out at 11:00:00, when its lifetime ended.
    1 visitor: 1 in time, 0 too late, 0 never told.

    walker  entered   told      by     at home point  result
    ana     10:00:00  10:03:00  guard  -              in time
    """
  expect_report(map, people, notices, "--loss 0 --range 20", sections)
}
