// Line endings, and mistakes in the files.
import server/scenarios
import ../main { expect_mistake, expect_report, run_on }
import ./common { museum_street, offer, passing, short_street, warning }

test "notices on lines that end in bare carriage returns are posted" with scenarios {
  notices = "# Today's notices\r{warning}\r{offer(1)}\r"
  sections = """
    flood: Flood
    Posted as urgent by g at 10:00:00, for 50 m around a, until 11:00:00.
    Died out at 11:00:00, when its lifetime ended.
    1 visitor: 1 in time, 0 too late, 0 never told.

    walker  entered   told      by  at home point  result
    v       10:01:02  10:01:08  g   10:01:12       in time

    o1: Sale
    Posted by g at 10:00:00, for 500 m around a, until 11:00:00.
    Died out at 11:00:00, when its lifetime ended.
    1 visitor: 1 in time, 0 too late, 0 never told.

    walker  entered   told      by  at home point  result
    v       10:01:00  10:01:09  g   10:01:12       in time
    """
  expect_report(short_street, passing, notices, "--loss 0", sections)
}

test "all three files can have carriage returns, and a mistake is given its own line"
    with scenarios {
  (map, people) = (short_street.replace("\n", "\r"), passing.replace("\n", "\r"))
  notices = "# Today's notices\r\n{warning}\r\r{offer(1)}\nnotice broken\r"
  ended = run_on(map, people, notices, "--loss 0")
  expect ended.exit_code == 1 and ended.stdout == ""
  expect ended.stderr.starts_with("notices: notices:5: expected `notice NAME")
}

test "a change that can't be posted is reported with its line" with scenarios {
  people = """
    walk guard at 10:00 speed 1 route museum wait 15m
    walk ana at 10:00 speed 1 route west museum
    """
  original =
    "notice door by guard at 10:00 home museum radius 100 lifetime 10m says Use the garden door."
  (changes, mistake) = each(
    (
      "withdraw door by guard at 10:01\nupdate door by guard at 10:02 says Use the side door.",
      "3: door has already been withdrawn",
    ),
    (
      "update door by guard at 10:10 says Use the side door.",
      "2: this has to be before door expires, at 10:10:00",
    ),
    (
      "update door by guard at 10:01 says Use the side door.\nwithdraw door by ana at 10:01:39",
      "3: ana is outside the notice's area at 10:01:39",
    ),
  )
  expect_mistake(museum_street, people, "{original}\n{changes}", "notices:{mistake}")
}

test "an update that's marked urgent is reported with its line" with scenarios {
  people = "walk ana at 10:00 speed 1 route museum wait 20m"
  notices = """
    notice flood by ana at 10:00 home museum radius 100 lifetime 5m urgent says The cellar is flooded.
    notice door by ana at 10:00 home museum radius 100 lifetime 5m says Use the garden door.
    update door by ana at 10:01 urgent says Keep away.
    """
  mistake = "3: an update or a withdrawal is as urgent as its notice, and can't be marked"
  expect_mistake(museum_street, people, notices, "notices:{mistake}")
}

test "a route that no street leads along is reported with its line" with scenarios {
  map = "{short_street}place island 0 500"
  people = """
    walk g at 10:00 speed 1 route a wait 1h

    walk v at 10:10 speed 1 route b island
    """
  notices = "notice flood by g at 10:00 home a radius 50 lifetime 1h urgent says Flood"
  expect_mistake(map, people, notices, "walks:3: no streets lead from b to island")
}
