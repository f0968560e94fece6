// What a full phone keeps when some notices are urgent.
import server/scenarios
import ../main { expect_report }
import ./common { long_street, museum_street, short_street }

test "an urgent copy pushes out an ordinary notice that's worth more" with scenarios {
  people = """
    walk guard at 10:00 speed 1 route museum wait 10s
    walk ana at 10:00 speed 1 route museum wait 20m
    walk ben at 10:01 speed 1 route gate museum
    """
  notices = """
    notice flood by guard at 10:00 home museum radius 100 lifetime 5m urgent says The cellar is flooded.
    notice sale by ana at 10:00 home museum radius 100 lifetime 15m says Half price.
    """
  sections = """
    flood: The cellar is flooded.
    Posted as urgent by guard at 10:00:00, for 100 m around museum, until 10:05:00.
    Died out at 10:05:00, when its lifetime ended.
    2 visitors: 2 in time, 0 too late, 0 never told.

    walker  entered   told      by     at home point  result
    ana     10:00:00  10:00:00  guard  10:00:00       in time
    ben     10:01:00  10:02:20  ana    10:02:40       in time

    sale: Half price.
    Posted by ana at 10:00:00, for 100 m around museum, until 10:15:00.
    Died out early at 10:00:00, when ana had a full phone, which dropped the last copy in the area.
    2 visitors: 1 in time, 0 too late, 1 never told.

    walker  entered   told      by   at home point  result
    guard   10:00:00  10:00:00  ana  10:00:00       in time
    ben     10:01:00  -         -    10:02:40       never told
    """
  expect_report(museum_street, people, notices, "--loss 0 --capacity 1", sections)
}

test "a phone that's full of urgent news turns down an ordinary copy, but tells its owner"
    with scenarios {
  people = """
    walk seller at 10:00 speed 1 route museum wait 10s
    walk ana at 10:00 speed 1 route museum wait 20m
    walk ben at 10:01 speed 1 route gate museum
    """
  notices = """
    notice flood by ana at 10:00 home museum radius 100 lifetime 4m urgent says The cellar is flooded.
    notice sale by seller at 10:00 home museum radius 100 lifetime 15m says Half price.
    """
  sections = """
    flood: The cellar is flooded.
    Posted as urgent by ana at 10:00:00, for 100 m around museum, until 10:04:00.
    Died out at 10:04:00, when its lifetime ended.
    2 visitors: 2 in time, 0 too late, 0 never told.

    walker  entered   told      by   at home point  result
    seller  10:00:00  10:00:00  ana  10:00:00       in time
    ben     10:01:00  10:02:20  ana  10:02:40       in time

    sale: Half price.
    Posted by seller at 10:00:00, for 100 m around museum, until 10:15:00.
    Died out early at 10:00:00, when seller had a full phone, which dropped the last copy in the area.
    2 visitors: 1 in time, 0 too late, 1 never told.

    walker  entered   told      by      at home point  result
    ana     10:00:00  10:00:00  seller  10:00:00       in time
    ben     10:01:00  -         -       10:02:40       never told
    """
  expect_report(museum_street, people, notices, "--loss 0 --capacity 1", sections)
}

test "of two urgent notices, the one that's worth more lasts" with scenarios {
  people = """
    walk guard at 10:00 speed 1 route museum wait 10s
    walk ana at 10:00 speed 1 route museum wait 20m
    walk ben at 10:01 speed 1 route gate museum
    """
  notices = """
    notice flood by ana at 10:00 home museum radius 100 lifetime 4m urgent says The cellar is flooded.
    notice ice by guard at 10:00 home museum radius 100 lifetime 15m urgent says Ice on the steps.
    """
  sections = """
    flood: The cellar is flooded.
    Posted as urgent by ana at 10:00:00, for 100 m around museum, until 10:04:00.
    Died out early at 10:00:00, when ana had a full phone, which dropped the last copy in the area.
    2 visitors: 1 in time, 0 too late, 1 never told.

    walker  entered   told      by   at home point  result
    guard   10:00:00  10:00:00  ana  10:00:00       in time
    ben     10:01:00  -         -    10:02:40       never told

    ice: Ice on the steps.
    Posted as urgent by guard at 10:00:00, for 100 m around museum, until 10:15:00.
    Died out at 10:15:00, when its lifetime ended.
    2 visitors: 2 in time, 0 too late, 0 never told.

    walker  entered   told      by     at home point  result
    ana     10:00:00  10:00:00  guard  10:00:00       in time
    ben     10:01:00  10:02:20  ana    10:02:40       in time
    """
  expect_report(museum_street, people, notices, "--loss 0 --capacity 1", sections)
}

test "ordinary notices push each other out, and leave an urgent one alone" with scenarios {
  people = """
    walk ana at 10:00 speed 1 route museum wait 20m
    walk baker at 10:00:10 speed 1 route museum wait 5s
    walk seller at 10:01 speed 1 route museum wait 5s
    """
  notices = """
    notice flood by ana at 10:00 home museum radius 100 lifetime 90s urgent says The cellar is flooded.
    notice tour by ana at 10:00 home museum radius 100 lifetime 4m says A tour starts soon.
    notice buns by baker at 10:00:10 home museum radius 100 lifetime 5m says Fresh buns.
    notice sale by seller at 10:01 home museum radius 100 lifetime 15m says Half price.
    """
  sections = """
    flood: The cellar is flooded.
    Posted as urgent by ana at 10:00:00, for 100 m around museum, until 10:01:30.
    Died out at 10:01:30, when its lifetime ended.
    2 visitors: 2 in time, 0 too late, 0 never told.

    walker  entered   told      by   at home point  result
    baker   10:00:10  10:00:10  ana  10:00:10       in time
    seller  10:01:00  10:01:00  ana  10:01:00       in time

    tour: A tour starts soon.
    Posted by ana at 10:00:00, for 100 m around museum, until 10:04:00.
    Died out early at 10:01:00, when ana had a full phone, which dropped the last copy in the area.
    2 visitors: 0 in time, 1 too late, 1 never told.

    walker  entered   told      by   at home point  result
    baker   10:00:10  10:00:11  ana  10:00:10       too late
    seller  10:01:00  -         -    10:01:00       never told

    buns: Fresh buns.
    Posted by baker at 10:00:10, for 100 m around museum, until 10:05:10.
    Died out early at 10:00:16, when baker finished walking with the last copy in the area.
    2 visitors: 1 in time, 0 too late, 1 never told.

    walker  entered   told      by     at home point  result
    ana     10:00:10  10:00:10  baker  -              in time
    seller  10:01:00  -         -      10:01:00       never told

    sale: Half price.
    Posted by seller at 10:01:00, for 100 m around museum, until 10:16:00.
    Died out at 10:16:00, when its lifetime ended.
    1 visitor: 1 in time, 0 too late, 0 never told.

    walker  entered   told      by      at home point  result
    ana     10:01:00  10:01:00  seller  -              in time
    """
  expect_report(museum_street, people, notices, "--loss 0 --capacity 2", sections)
}

test "the owner's ordinary notice is kept, even in place of an urgent one" with scenarios {
  people = """
    walk ana at 10:00 speed 1 route museum wait 20m
    """
  notices = """
    notice flood by ana at 10:00 home museum radius 100 lifetime 15m urgent says The cellar is flooded.
    notice sale by ana at 10:01 home museum radius 100 lifetime 5m says Half price.
    """
  sections = """
    flood: The cellar is flooded.
    Posted as urgent by ana at 10:00:00, for 100 m around museum, until 10:15:00.
    Died out early at 10:01:00, when ana had a full phone, which dropped the last copy in the area.
    Nobody else was in its area.

    sale: Half price.
    Posted by ana at 10:01:00, for 100 m around museum, until 10:06:00.
    Died out at 10:06:00, when its lifetime ended.
    Nobody else was in its area.
    """
  expect_report(museum_street, people, notices, "--loss 0 --capacity 1", sections)
}

test "an urgent notice's update and withdrawal are urgent too" with scenarios {
  people = """
    walk guard at 10:00 speed 1 route gate wait 1m museum
    walk ana at 10:00 speed 1 route museum wait 20m
    """
  notices = """
    notice flood by guard at 10:00 home museum radius 100 lifetime 5m urgent says The cellar is flooded.
    notice sale by ana at 10:00 home museum radius 100 lifetime 15m says Half price.
    update flood by guard at 10:00:20 says The water is falling.
    withdraw flood by guard at 10:00:40
    """
  sections = """
    flood: The cellar is flooded.
    Posted as urgent by guard at 10:00:00, for 100 m around museum, until 10:05:00.
    Replaced at 10:00:20.
    1 visitor: 0 in time, 0 too late, 1 never told.

    walker  entered   told  by  at home point  result
    ana     10:00:00  -     -   10:00:00       never told

    flood, version 2: The water is falling.
    Posted as urgent by guard at 10:00:20, for 100 m around museum, until 10:05:00.
    Replaced at 10:00:40.
    1 visitor: 0 in time, 0 too late, 1 never told, 0 misled.

    walker  entered   told  by  at home point  result
    ana     10:00:20  -     -   -              never told

    flood, withdrawn.
    Posted as urgent by guard at 10:00:40, for 100 m around museum, until 10:05:00.
    Died out at 10:05:00, when its lifetime ended.
    1 visitor: 1 in time, 0 too late, 0 never told, 0 misled.

    walker  entered   told      by     at home point  result
    ana     10:00:40  10:02:20  guard  -              in time

    sale: Half price.
    Posted by ana at 10:00:00, for 100 m around museum, until 10:15:00.
    Died out early at 10:02:20, when ana had a full phone, which dropped the last copy in the area.
    1 visitor: 1 in time, 0 too late, 0 never told.

    walker  entered   told      by   at home point  result
    guard   10:00:00  10:02:20  ana  10:02:40       in time
    """
  expect_report(museum_street, people, notices, "--loss 0 --capacity 1", sections)
}

test "a notice that's only called urgent is ordinary" with scenarios {
  people = """
    walk guard at 10:00 speed 1 route museum wait 10s
    walk ana at 10:00 speed 1 route museum wait 20m
    walk ben at 10:01 speed 1 route gate museum
    """
  notices = """
    notice urgent by guard at 10:00 home museum radius 100 lifetime 5m says urgent says nothing here.
    notice sale by ana at 10:00 home museum radius 100 lifetime 15m says Half price.
    """
  sections = """
    urgent: urgent says nothing here.
    Posted by guard at 10:00:00, for 100 m around museum, until 10:05:00.
    Died out early at 10:00:11, when guard finished walking with the last copy in the area.
    2 visitors: 1 in time, 0 too late, 1 never told.

    walker  entered   told      by     at home point  result
    ana     10:00:00  10:00:00  guard  10:00:00       in time
    ben     10:01:00  -         -      10:02:40       never told

    sale: Half price.
    Posted by ana at 10:00:00, for 100 m around museum, until 10:15:00.
    Died out at 10:15:00, when its lifetime ended.
    2 visitors: 2 in time, 0 too late, 0 never told.

    walker  entered   told      by   at home point  result
    guard   10:00:00  10:00:00  ana  10:00:00       in time
    ben     10:01:00  10:02:20  ana  10:02:40       in time
    """
  expect_report(museum_street, people, notices, "--loss 0 --capacity 1", sections)
}

test "a warning is lost for good if it's dropped during a step out of its area" with scenarios {
  people = """
    walk g at 10:00 speed 1 route a b a wait 1h
    walk s at 10:00 speed 1 route b wait 1m
    walk v at 10:10 speed 1 route b a
    """
  notices = """
    notice flood by g at 10:00 home a radius 50 lifetime 1h urgent says Flood
    notice sale by s at 10:00:51 home b radius 20 lifetime 1h says Sale
    """
  sections = """
    flood: Flood
    Posted as urgent by g at 10:00:00, for 50 m around a, until 11:00:00.
    Died out early at 10:00:51, when g carried the last copy out of the area.
    1 visitor: 0 in time, 0 too late, 1 never told.

    walker  entered   told  by  at home point  result
    v       10:10:10  -     -   10:11:00       never told

    sale: Sale
    Posted by s at 10:00:51, for 20 m around b, until 11:00:51.
    Died out early at 10:01:21, when g carried the last copy out of the area.
    2 visitors: 1 in time, 0 too late, 1 never told.

    walker  entered   told      by  at home point  result
    g       10:00:51  10:00:51  s   10:01:00       in time
    v       10:10:00  -         -   10:10:00       never told
    """
  expect_report(short_street, people, notices, "--loss 0 --capacity 1", sections)
}

test "a withdrawn urgent notice goes on crowding out an ordinary one" with scenarios {
  people = """
    walk g at 10:00 speed 1 route a wait 1h
    walk s at 10:00 speed 1 route a wait 10m
    walk v at 10:20 speed 1 route b a
    """
  notices = """
    notice flood by g at 10:00 home a radius 100 lifetime 1h urgent says Flood
    withdraw flood by g at 10:01
    notice door by s at 10:05 home a radius 100 lifetime 1h says Closed
    """
  sections = """
    flood: Flood
    Posted as urgent by g at 10:00:00, for 100 m around a, until 11:00:00.
    Replaced at 10:01:00.
    1 visitor: 1 in time, 0 too late, 0 never told.

    walker  entered   told      by  at home point  result
    s       10:00:00  10:00:00  g   10:00:00       in time

    flood, withdrawn.
    Posted as urgent by g at 10:01:00, for 100 m around a, until 11:00:00.
    Died out at 11:00:00, when its lifetime ended.
    2 visitors: 2 in time, 0 too late, 0 never told, 0 misled.

    walker  entered   told      by  at home point  result
    s       10:01:00  10:01:00  g   -              in time
    v       10:21:40  10:23:00  g   10:23:20       in time

    door: Closed
    Posted by s at 10:05:00, for 100 m around a, until 11:05:00.
    Died out early at 10:10:01, when s finished walking with the last copy in the area.
    2 visitors: 1 in time, 0 too late, 1 never told.

    walker  entered   told      by  at home point  result
    g       10:05:00  10:05:00  s   -              in time
    v       10:21:40  -         -   10:23:20       never told
    """
  expect_report(long_street, people, notices, "--loss 0 --capacity 1", sections)
}

test "a full phone doesn't ask for a warning back, though it only holds an offer" with scenarios {
  people = """
    walk g at 10:00 speed 1 route a wait 5m
    walk s at 10:00 speed 1 route a wait 1h
    walk v at 10:10 speed 1 route b a
    """
  notices = """
    notice flood by g at 10:00 home a radius 50 lifetime 1h urgent says Flood
    notice sale by s at 10:01 home a radius 50 lifetime 1h says Sale
    """
  sections = """
    flood: Flood
    Posted as urgent by g at 10:00:00, for 50 m around a, until 11:00:00.
    Died out early at 10:05:01, when g finished walking with the last copy in the area.
    2 visitors: 1 in time, 0 too late, 1 never told.

    walker  entered   told      by  at home point  result
    s       10:00:00  10:00:00  g   10:00:00       in time
    v       10:10:10  -         -   10:11:00       never told

    sale: Sale
    Posted by s at 10:01:00, for 50 m around a, until 11:01:00.
    Died out early at 11:00:01, when s finished walking with the last copy in the area.
    2 visitors: 2 in time, 0 too late, 0 never told.

    walker  entered   told      by  at home point  result
    g       10:01:00  10:01:00  s   -              in time
    v       10:10:10  10:10:40  s   10:11:00       in time
    """
  expect_report(short_street, people, notices, "--loss 0 --capacity 1", sections)
}
