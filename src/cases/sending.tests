// Which copy is sent first, and to whom.
import server/scenarios
import ../main { expect_report, run_on }
import ./common { long_street, offer, passing, short_street, warning }

const arrival = "10:01:12"  // when v, who is passing, reaches the home point

// The warning, and then the offers o1, o2 and so on.
fn warning_and_offers(count: Size) -> Text {
  "{warning}\n{List.filled_by(count, n => offer(n + 1)).join("\n")}\n"
}

fn warning_section(told: Str) -> Text {
  """
    flood: Flood
    Posted as urgent by g at 10:00:00, for 50 m around a, until 11:00:00.
    Died out at 11:00:00, when its lifetime ended.
    1 visitor: 1 in time, 0 too late, 0 never told.

    walker  entered   told      by  at home point  result
    v       10:01:02  {told}  g   {arrival}       in time
    """
}

fn offer_section(n: Int, told: Str) -> Text {
  (totals, verdict) = if told <= arrival {
    ("1 in time, 0 too late", "in time")
  } else {
    ("0 in time, 1 too late", "too late")
  }

  """
    o{n}: Sale
    Posted by g at 10:00:00, for 500 m around a, until 11:00:00.
    Died out at 11:00:00, when its lifetime ended.
    1 visitor: {totals}, 0 never told.

    walker  entered   told      by  at home point  result
    v       10:01:00  {told}  g   {arrival}       {verdict}
    """
}

test "a warning is sent as soon as it can be, and the offers wait" with scenarios {
  (options, warned, offered) = each(
    ("--loss 0", "10:01:08", "10:01:09 10:01:10 10:01:11 10:01:12 10:01:13 10:01:14 10:01:15"),
    // With this range, v can be reached for two seconds before entering the warning's area.
    ("--loss 0 --range 100", "10:01:02", "10:01:00 10:01:01 10:01:03"),
  )
  times = offered.words().list()
  var sections = warning_section(warned)
  for index, told in times { sections.add("\n\n{offer_section(index + 1, told)}") }
  expect_report(short_street, passing, warning_and_offers(times.size), options, sections)
}

// The times depend on the seed. But v is in range for 14 seconds before the home point, and as long
// again after it, which is plenty for eight copies.
test "with a short delay, a passer-by is warned in time, and told of every offer" with scenarios {
  people = passing.replace("speed 5", "speed 1.4")
  options = "--loss 0 --delay 5 --seed {each(1..=10)}"
  output = run_on(short_street, people, warning_and_offers(7), options).stdout
  rows = output.lines().filter(line => line.starts_with("v "))
  expect rows.size == 8 and rows[0].ends_with("in time")
  expect rows.count(row => row.ends_with("never told")) == 0
}

test "a party who walk at nearly one speed are all told in time" with scenarios {
  map = "place a 0 0\nplace b 100 0\nplace c -200 0\nstreet b a c\n"
  var people = "walk g at 10:00 speed 1 route a wait 1h\n"
  for n in 0..24 {
    people.add("walk v{n} at 10:05:0{n % 3} speed 1.{38 + n % 8} route b c\n")
  }

  notices = "notice door by g at 10:00 home a radius 100 lifetime 1h says Closed\n"
  sections = """
    door: Closed
    Posted by g at 10:00:00, for 100 m around a, until 11:00:00.
    Died out at 11:00:00, when its lifetime ended.
    24 visitors: 24 in time, 0 too late, 0 never told.

    walker  entered   told      by   at home point  result
    v0      10:05:00  10:06:06  v3   10:06:13       in time
    v3      10:05:00  10:06:04  v21  10:06:11       in time
    v6      10:05:00  10:06:08  v1   10:06:10       in time
    v9      10:05:00  10:06:06  v11  10:06:12       in time
    v12     10:05:00  10:06:04  g    10:06:11       in time
    v15     10:05:00  10:06:09  g    10:06:09       in time
    v18     10:05:00  10:06:05  g    10:06:12       in time
    v21     10:05:00  10:06:03  g    10:06:10       in time
    v1      10:05:01  10:06:06  g    10:06:13       in time
    v4      10:05:01  10:06:08  g    10:06:12       in time
    v7      10:05:01  10:06:09  v12  10:06:10       in time
    v10     10:05:01  10:06:07  v18  10:06:13       in time
    v13     10:05:01  10:06:06  v12  10:06:11       in time
    v16     10:05:01  10:06:06  v18  10:06:14       in time
    v19     10:05:01  10:06:07  v3   10:06:12       in time
    v22     10:05:01  10:06:06  v21  10:06:11       in time
    v2      10:05:02  10:06:08  v3   10:06:14       in time
    v5      10:05:02  10:06:05  v12  10:06:12       in time
    v8      10:05:02  10:06:08  v0   10:06:15       in time
    v11     10:05:02  10:06:05  v3   10:06:13       in time
    v14     10:05:02  10:06:05  v21  10:06:12       in time
    v17     10:05:02  10:06:07  g    10:06:14       in time
    v20     10:05:02  10:06:07  v14  10:06:13       in time
    v23     10:05:02  10:06:07  v0   10:06:11       in time
    """
  expect_report(map, people, notices, "--loss 0 --range 10", sections)
}

test "a stay of just nine tenths of the longest is tied with it" with scenarios {
  map = "place a 0 0\nplace b 700 0\nstreet a b\n"
  people = """
    walk g at 10:00 speed 1 route a wait 1h
    walk near at 10:00:01 speed 1 route a b
    walk far at 10:00 speed 1 route a b
    walk sits at 10:00 speed 1 route a wait 1h
    """
  notices = "notice door by g at 10:01:02 home a radius 600 lifetime 30m says Closed\n"
  sections = """
    door: Closed
    Posted by g at 10:01:02, for 600 m around a, until 10:31:02.
    Died out at 10:31:02, when its lifetime ended.
    3 visitors: 3 in time, 0 too late, 0 never told.

    walker  entered   told      by  at home point  result
    far     10:01:02  10:01:04  g   -              in time
    sits    10:01:02  10:01:03  g   -              in time
    near    10:01:02  10:01:02  g   -              in time
    """
  expect_report(map, people, notices, "--loss 0 --range 100", sections)
}

test "an update keeps its notice's place as the one held longest, and is sent first"
    with scenarios {
  people = """
    walk g at 10:00 speed 1 route a wait 2h
    walk v at 10:10 speed 1 route b a
    """
  notices = """
    notice sale by g at 10:01 home a radius 50 lifetime 1h says Sale
    notice door by g at 10:00 home a radius 50 lifetime 1h says Closed
    update door by g at 10:02 says Open
    """
  sections = """
    sale: Sale
    Posted by g at 10:01:00, for 50 m around a, until 11:01:00.
    Died out at 11:01:00, when its lifetime ended.
    1 visitor: 1 in time, 0 too late, 0 never told.

    walker  entered   told      by  at home point  result
    v       10:10:10  10:10:41  g   10:11:00       in time

    door: Closed
    Posted by g at 10:00:00, for 50 m around a, until 11:00:00.
    Replaced at 10:02:00.
    Nobody else was in its area.

    door, version 2: Open
    Posted by g at 10:02:00, for 50 m around a, until 11:00:00.
    Died out at 11:00:00, when its lifetime ended.
    1 visitor: 1 in time, 0 too late, 0 never told, 0 misled.

    walker  entered   told      by  at home point  result
    v       10:10:10  10:10:40  g   10:11:00       in time
    """
  expect_report(short_street, people, notices, "--loss 0", sections)
}

test "if every message is lost, nobody is told, but the poster keeps the notice" with scenarios {
  people = """
    walk g at 10:00 speed 1 route a wait 1h
    walk v at 10:10 speed 1 route b a
    """
  notices = "notice flood by g at 10:00 home a radius 50 lifetime 1h urgent says Flood"
  sections = """
    flood: Flood
    Posted as urgent by g at 10:00:00, for 50 m around a, until 11:00:00.
    Died out at 11:00:00, when its lifetime ended.
    1 visitor: 0 in time, 0 too late, 1 never told.

    walker  entered   told  by  at home point  result
    v       10:10:10  -     -   10:11:00       never told
    """
  expect_report(short_street, people, notices, "--loss 100", sections)
}
