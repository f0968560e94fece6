// When a notice is said to have died, and who is named.
import server/scenarios
import ../main { expect_report }
import ./common { long_street }

// g carries the door notice out at 10:00:51, and back in beside s at 10:31:10.
const round_trip_map = "place a 0 0\nplace b 60 0\nplace c 40 0\nstreet a c b\n"
const door = "notice door by g at 10:00 home a radius 50 lifetime 1h says Closed"
const round_trip = """
  walk g at 10:00 speed 1 route a b wait 30m a
  walk s at 10:10 speed 1 route c wait 1h
  """

test "a notice that's carried back in, handed on and dropped in one second dies then"
    with scenarios {
  flood = "notice flood by s at 10:10 home a radius 50 lifetime 1h urgent says Flood"
  sections = """
    door: Closed
    Posted by g at 10:00:00, for 50 m around a, until 11:00:00.
    Missing from its area for 1819s in all, but came back.
    Died out early at 10:31:10, when g had a full phone, which dropped the last copy in the area.
    1 visitor: 1 in time, 0 too late, 0 never told.

    walker  entered   told      by  at home point  result
    s       10:10:00  10:31:10  g   -              in time

    flood: Flood
    Posted as urgent by s at 10:10:00, for 50 m around a, until 11:10:00.
    Died out at 11:10:00, when its lifetime ended.
    1 visitor: 1 in time, 0 too late, 0 never told.

    walker  entered   told      by  at home point  result
    g       10:31:10  10:31:10  s   10:32:00       in time
    """
  expect_report(round_trip_map, round_trip, "{door}\n{flood}", "--loss 0 --capacity 1", sections)
}

test "a notice that's carried back in and dropped for its owner's post dies then" with scenarios {
  sale = "notice sale by g at 10:31:10 home a radius 50 lifetime 5m says Sale"
  sections = """
    door: Closed
    Posted by g at 10:00:00, for 50 m around a, until 11:00:00.
    Missing from its area for 1819s in all, but came back.
    Died out early at 10:31:10, when g had a full phone, which dropped the last copy in the area.
    1 visitor: 0 in time, 0 too late, 1 never told.

    walker  entered   told  by  at home point  result
    s       10:10:00  -     -   -              never told

    sale: Sale
    Posted by g at 10:31:10, for 50 m around a, until 10:36:10.
    Died out at 10:36:10, when its lifetime ended.
    1 visitor: 1 in time, 0 too late, 0 never told.

    walker  entered   told      by  at home point  result
    s       10:31:10  10:31:10  g   -              in time
    """
  expect_report(round_trip_map, round_trip, "{door}\n{sale}", "--loss 0 --capacity 1", sections)
}

test "of two who bring a notice back and drop it, the first to set out is named" with scenarios {
  people = """
    walk ann at 10:00:05 speed 2 route a wait 15s b a
    walk bo at 10:00 speed 2 route a wait 20s c a
    """
  notices = """
    notice door by ann at 10:00:10 home a radius 100 lifetime 5m says Closed
    notice buns by ann at 10:02:50 home a radius 100 lifetime 30s says Buns
    notice sale by bo at 10:02:50 home a radius 100 lifetime 30s says Sale
    """
  sections = """
    door: Closed
    Posted by ann at 10:00:10, for 100 m around a, until 10:05:10.
    Missing from its area for 99s in all, but came back.
    Died out early at 10:02:50, when bo had a full phone, which dropped the last copy in the area.
    1 visitor: 1 in time, 0 too late, 0 never told.

    walker  entered   told      by   at home point  result
    bo      10:00:10  10:00:10  ann  10:03:40       in time

    buns: Buns
    Posted by ann at 10:02:50, for 100 m around a, until 10:03:20.
    Died out at 10:03:20, when its lifetime ended.
    1 visitor: 0 in time, 0 too late, 1 never told.

    walker  entered   told  by  at home point  result
    bo      10:02:50  -     -   -              never told

    sale: Sale
    Posted by bo at 10:02:50, for 100 m around a, until 10:03:20.
    Died out at 10:03:20, when its lifetime ended.
    1 visitor: 0 in time, 0 too late, 1 never told.

    walker  entered   told  by  at home point  result
    ann     10:02:50  -     -   -              never told
    """
  expect_report(long_street, people, notices, "--loss 0 --capacity 1", sections)
}
