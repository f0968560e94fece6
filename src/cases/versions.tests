// Updates and withdrawals.
import server/scenarios
import ../main { expect_report }
import ./common { long_street, museum_street }

test "an update has its own section, and spreads like a notice" with scenarios {
  people = """
    walk guard at 10:00 speed 1 route museum wait 15m
    walk ana at 10:00 speed 1 route cafe museum wait 5m
    walk bo at 10:03 speed 1 route gate museum
    """
  notices = """
    notice door by guard at 10:00 home museum radius 100 lifetime 10m says Use the garden door.
    update door by guard at 10:02 says The main door is open again.
    """
  sections = """
    door: Use the garden door.
    Posted by guard at 10:00:00, for 100 m around museum, until 10:10:00.
    Replaced at 10:02:00.
    1 visitor: 1 in time, 0 too late, 0 never told.

    walker  entered   told      by     at home point  result
    ana     10:00:00  10:00:30  guard  10:00:50       in time

    door, version 2: The main door is open again.
    Posted by guard at 10:02:00, for 100 m around museum, until 10:10:00.
    Died out at 10:10:00, when its lifetime ended.
    2 visitors: 2 in time, 0 too late, 0 never told, 0 misled.

    walker  entered   told      by     at home point  result
    ana     10:02:00  10:02:00  guard  -              in time
    bo      10:03:00  10:04:20  guard  10:04:40       in time
    """
  expect_report(museum_street, people, notices, "--loss 0", sections)
}

test "visitors are misled by a phone that missed the update" with scenarios {
  people = """
    walk guard at 10:00 speed 1 route cafe wait 5m
    walk clerk at 10:01 speed 1 route shop wait 9m
    walk ana at 10:02 speed 1 route gate museum
    walk bo at 10:03 speed 1 route gate shop
    walk chen at 10:06 speed 1 route gate shop
    walk dara at 10:07 speed 1 route gate museum
    walk emil at 10:09 speed 1 route shop museum
    """
  notices = """
    notice door by guard at 10:00 home museum radius 100 lifetime 10m says Use the garden door.
    update door by clerk at 10:01 says The main door is open again.
    """
  sections = """
    door: Use the garden door.
    Posted by guard at 10:00:00, for 100 m around museum, until 10:10:00.
    Replaced at 10:01:00.
    Nobody else was in its area.

    door, version 2: The main door is open again.
    Posted by clerk at 10:01:00, for 100 m around museum, until 10:10:00.
    Died out at 10:10:00, when its lifetime ended.
    An older version was last held in the area at 10:05:09.
    6 visitors: 1 in time, 1 too late, 2 never told, 2 misled.

    walker  entered   told      by     at home point  result
    guard   10:01:00  -         -      -              never told
    ana     10:02:00  -         -      10:03:40       misled
    bo      10:03:00  10:05:10  clerk  10:04:40       misled
    chen    10:06:00  10:08:10  clerk  10:07:40       too late
    dara    10:07:00  -         -      10:08:40       never told
    emil    10:09:00  10:09:00  clerk  10:09:50       in time
    """
  expect_report(museum_street, people, notices, "--loss 0", sections)
}

test "a notice that died out can be updated, and then withdrawn" with scenarios {
  people = """
    walk guard at 10:00 speed 1 route museum wait 10s
    walk ana at 10:00 speed 2 route museum west wait 2m museum
    walk clerk at 10:02 speed 1 route museum wait 5m
    """
  notices = """
    notice door by guard at 10:00 home museum radius 100 lifetime 10m says Use the garden door.
    update door by clerk at 10:02 says Use the side door.
    withdraw door by clerk at 10:04
    """
  sections = """
    door: Use the garden door.
    Posted by guard at 10:00:00, for 100 m around museum, until 10:10:00.
    Died out early at 10:00:51, when ana carried the last copy out of the area.
    1 visitor: 1 in time, 0 too late, 0 never told.

    walker  entered   told      by     at home point  result
    ana     10:00:00  10:00:00  guard  10:00:00       in time

    door, version 2: Use the side door.
    Posted by clerk at 10:02:00, for 100 m around museum, until 10:10:00.
    Replaced at 10:04:00.
    Nobody else was in its area.

    door, withdrawn.
    Posted by clerk at 10:04:00, for 100 m around museum, until 10:10:00.
    Died out early at 10:07:01, when clerk finished walking with the last copy in the area.
    An older version was last held in the area at 10:05:09.
    1 visitor: 1 in time, 0 too late, 0 never told, 0 misled.

    walker  entered   told      by     at home point  result
    ana     10:04:30  10:05:10  clerk  10:05:20       in time
    """
  expect_report(museum_street, people, notices, "--loss 0", sections)
}

test "a full phone swaps in an update, and keeps its other notice" with scenarios {
  people = """
    walk guard at 10:00 speed 1 route museum wait 90s
    walk ana at 10:00:10 speed 1 route museum wait 10m
    walk bo at 10:03 speed 1 route cafe museum
    """
  notices = """
    notice door by guard at 10:00 home museum radius 100 lifetime 10m says Use the garden door.
    notice tour by guard at 10:00 home museum radius 10 lifetime 5m says The tour is full.
    update door by guard at 10:01 says Use the side door.
    """
  sections = """
    door: Use the garden door.
    Posted by guard at 10:00:00, for 100 m around museum, until 10:10:00.
    Replaced at 10:01:00.
    1 visitor: 1 in time, 0 too late, 0 never told.

    walker  entered   told      by     at home point  result
    ana     10:00:10  10:00:10  guard  10:00:10       in time

    door, version 2: Use the side door.
    Posted by guard at 10:01:00, for 100 m around museum, until 10:10:00.
    Died out at 10:10:00, when its lifetime ended.
    2 visitors: 2 in time, 0 too late, 0 never told, 0 misled.

    walker  entered   told      by     at home point  result
    ana     10:01:00  10:01:00  guard  -              in time
    bo      10:03:00  10:03:30  ana    10:03:50       in time

    tour: The tour is full.
    Posted by guard at 10:00:00, for 10 m around museum, until 10:05:00.
    Died out at 10:05:00, when its lifetime ended.
    2 visitors: 1 in time, 1 too late, 0 never told.

    walker  entered   told      by     at home point  result
    ana     10:00:10  10:00:11  guard  10:00:10       too late
    bo      10:03:40  10:03:40  ana    10:03:50       in time
    """
  expect_report(museum_street, people, notices, "--loss 0 --capacity 2", sections)
}

test "a phone that dropped a withdrawal doesn't take the notice back" with scenarios {
  people = """
    walk guard at 10:00 speed 1 route cafe wait 4m
    walk ana at 10:00 speed 1 route museum wait 2m cafe wait 5m
    walk bo at 10:05 speed 1 route gate museum
    """
  notices = """
    notice door by guard at 10:00 home museum radius 100 lifetime 10m says Use the garden door.
    withdraw door by ana at 10:01
    notice tour by ana at 10:01:30 home museum radius 100 lifetime 20s says The tour is full.
    """
  sections = """
    door: Use the garden door.
    Posted by guard at 10:00:00, for 100 m around museum, until 10:10:00.
    Replaced at 10:01:00.
    1 visitor: 0 in time, 0 too late, 1 never told.

    walker  entered   told  by  at home point  result
    ana     10:00:00  -     -   10:00:00       never told

    door, withdrawn.
    Posted by ana at 10:01:00, for 100 m around museum, until 10:10:00.
    Died out early at 10:01:30, when ana had a full phone, which dropped the last copy in the area.
    An older version was last held in the area at 10:04:00.
    2 visitors: 0 in time, 0 too late, 2 never told, 0 misled.

    walker  entered   told  by  at home point  result
    guard   10:01:00  -     -   -              never told
    bo      10:05:00  -     -   10:06:40       never told

    tour: The tour is full.
    Posted by ana at 10:01:30, for 100 m around museum, until 10:01:50.
    Died out at 10:01:50, when its lifetime ended.
    1 visitor: 0 in time, 0 too late, 1 never told.

    walker  entered   told  by  at home point  result
    guard   10:01:30  -     -   -              never told
    """
  expect_report(museum_street, people, notices, "--loss 0 --capacity 1", sections)
}

test "someone who's given stale news, and stays away, is only listed as never told" with scenarios {
  people = """
    walk g at 10:00 speed 1 route b wait 1h
    walk h at 10:05 speed 1 route a wait 1h
    walk v at 10:10 speed 1 route b wait 1m
    """
  notices = """
    notice door by g at 10:00 home a radius 200 lifetime 1h says Closed
    update door by h at 10:05 says Open
    """
  sections = """
    door: Closed
    Posted by g at 10:00:00, for 200 m around a, until 11:00:00.
    Replaced at 10:05:00.
    Nobody else was in its area.

    door, version 2: Open
    Posted by h at 10:05:00, for 200 m around a, until 11:00:00.
    Died out at 11:00:00, when its lifetime ended.
    An older version was last held in the area at 10:59:59.
    2 visitors: 0 in time, 0 too late, 2 never told, 0 misled.

    walker  entered   told  by  at home point  result
    g       10:05:00  -     -   -              never told
    v       10:10:00  -     -   -              never told
    """
  expect_report(long_street, people, notices, "--loss 0", sections)
}
