// These tests run the real main on a simulated machine.
import server/scenarios { CommandResult, run_command, start_command, write_file }
import ./towns { numbered_places, straight_street }

const map_text = "place museum 0 0\nplace cafe 20 0\nstreet museum cafe\n"

const walks_text = """
  walk ann at 9:00 speed 1 route museum wait 1m
  walk bo at 9:00 speed 1.5 route cafe wait 10s museum
  """

const notices_text = "notice door by ann at 9:00 home museum radius 50 lifetime 1m says Go round."

fn with_tool(scene: fn()) {
  files = [("map", map_text), ("walks", walks_text), ("notices", notices_text)]
  scenarios.run(main, autostart: false, files: files.map(x => (x.0, x.1.bytes)), scene)
}

// Runs the command once, on these three files.
fn run_on(map: Str, people: Str, notices: Str, options: Str) -> CommandResult {
  var ended = CommandResult {}
  with_tool(() => {
    write_file("map", map)
    write_file("walks", people)
    write_file("notices", notices)
    ended = run_command("map walks notices {options}")
  })

  ended
}

// Expects the whole report, which is given without its last line feed.
fn expect_report(map: Str, people: Str, notices: Str, options: Str, sections: Str) {
  expect run_on(map, people, notices, options) == CommandResult { stdout: "{sections}\n" }
}

// The mistake is given as "FILE:LINE: reason".
fn expect_mistake(map: Str, people: Str, notices: Str, mistake: Str) {
  expect run_on(map, people, notices, "")
    == CommandResult { exit_code: 1, stderr: "notices: {mistake}\n" }
}

fn printed(options: Str) -> Text { run_command("map walks notices {options}").stdout }

test "the command prints the report" with scenarios {
  stdout = """
    door: Go round.
    Posted by ann at 9:00:00, for 50 m around museum, until 9:01:00.
    Died out at 9:01:00, when its lifetime ended.
    1 visitor: 1 in time, 0 too late, 0 never told.

    walker  entered  told     by   at home point  result
    bo      9:00:00  9:00:00  ann  9:00:24        in time

    """
  with_tool(() => {
    expect run_command("map walks notices --loss 0") == CommandResult { stdout }
  })
}

test "each option reaches the simulation" with scenarios {
  with_tool(() => {
    expect printed("--loss 0 --range 19.99").contains("9:00:11  ann")
    expect printed("--loss 100").contains("1 never told")
    expect printed("--loss 0 --delay 100000").contains("1 never told")
    expect printed("--loss 60 --seed 1") == printed("--loss 60 --seed 1")
    expect printed("--loss 60 --seed 1") != printed("--loss 60 --seed 2")

    write_file("notices", "{notices_text}\n{notices_text.replace("door", "other")}")
    expect printed("--capacity 1").contains("full phone")
    expect not printed("--capacity 2").contains("full phone")
  })
}

test "the defaults are those in README.md" with scenarios {
  with_tool(() => {
    help = run_command("--help").stdout.lines().map(line => "{line.trim()}")
    defaults = [
      ("range", "20.00"),
      ("capacity", "8"),
      ("loss", "10"),
      ("delay", "0"),
      ("seed", "1"),
    ]
    for (option, value) in defaults {
      expect help.any(
        line => line.starts_with("--{option} ") and line.ends_with("({value} by default)")
      )
    }
  })
}

test "a mistake in a file exits with 1, and one on the command line with 2" with scenarios {
  with_tool(() => {
    write_file("bad", "\nwalk cy at 9:00 speed 1 route zoo")
    expect run_command("map bad notices")
      == CommandResult { exit_code: 1, stderr: "notices: bad:2: there's no place called zoo\n" }
    expect run_command("map walks x")
      == CommandResult { exit_code: 2, stderr: "notices: \"x\": no such file or folder\n" }
    for option in ["--range 0", "--capacity 0", "--loss 101", "--delay -1"] {
      expect run_command("map walks notices {option}").exit_code == 2
    }
  })
}

// Changes one byte of one file, or cuts the file short there.
test "a damaged file is run or refused, and never crashes the program" (
  position: u16,
  new_byte: u8?,
) with scenarios {
  (name, text) = each(
    ("map", map_text),
    ("walks", walks_text),
    ("notices", notices_text),
    ("notices", notices_text.replace("says", "urgent says")),
    (
      "notices",
      "{notices_text}\nupdate door by bo at 9:00:05 says No\nwithdraw door by ann at 9:00:09",
    ),
  )
  var damaged = copy text.bytes
  index = Int(position) % damaged.size
  if new_byte is some(byte) { damaged[index] = byte } else { damaged.truncate(index) }
  with_tool(() => {
    write_file(name, damaged)
    code = run_command("map walks notices").exit_code
    expect if damaged.utf8() is none { code == 2 } else { code is 0 | 1 }
  })
}

test "a reader that goes away ends the tool with 141" with scenarios {
  with_tool(() => {
    process = start_command("map walks notices")
    process.close_output()
    expect process.wait_for_exit(1m) == 141
  })
}

test "a cyclist is told in time, however finely the street is drawn" with scenarios {
  map = each(straight_street(100, step: 100), "place p0 0 0\nplace p100 100 0\nstreet p0 p100")
  people = """
    walk guard at 10:00 speed 1 route p100 wait 30s
    walk cyclist at 10:00 speed 5 route p0 p100
    """
  notices =
    "notice door by guard at 10:00 home p100 radius 50 lifetime 1h says Use the garden door."
  expect_report(
    map,
    people,
    notices,
    "--loss 0 --range 20",
    """
      door: Use the garden door.
      Posted by guard at 10:00:00, for 50 m around p100, until 11:00:00.
      Died out early at 10:00:31, when guard finished walking with the last copy in the area.
      1 visitor: 1 in time, 0 too late, 0 never told.

      walker   entered   told      by     at home point  result
      cyclist  10:00:10  10:00:16  guard  10:00:20       in time
      """,
  )
}

test "naming the places on the way doesn't slow a walker" with scenarios {
  people = """
    walk guard at 10:00 speed 1 route p10 wait 2m
    walk ana at 10:00 speed 2 route p0 p10
    walk bo at 10:01 speed 2 route {numbered_places(10)}
    """
  notices = "notice door by guard at 10:00 home p10 radius 70 lifetime 1h says Use the garden door."
  expect_report(
    straight_street(10, step: 700),
    people,
    notices,
    "--loss 0 --range 0.5",
    """
      door: Use the garden door.
      Posted by guard at 10:00:00, for 70 m around p10, until 11:00:00.
      Died out early at 10:02:01, when guard finished walking with the last copy in the area.
      2 visitors: 2 in time, 0 too late, 0 never told.

      walker  entered   told      by     at home point  result
      ana     10:00:00  10:00:35  guard  10:00:35       in time
      bo      10:01:00  10:01:35  guard  10:01:35       in time
      """,
  )
}

test "the distance is taken from the end of the last wait" with scenarios {
  people = """
    walk guard at 10:00 speed 1 route p3 wait 1m
    walk ana at 10:00 speed 2 route p0 p1 wait 10s p2 p3
    """
  notices = "notice door by guard at 10:00 home p3 radius 7 lifetime 1h says Use the garden door."
  expect_report(
    straight_street(3, step: 700),
    people,
    notices,
    "--loss 0 --range 0.5",
    """
      door: Use the garden door.
      Posted by guard at 10:00:00, for 7 m around p3, until 11:00:00.
      Died out early at 10:01:01, when guard finished walking with the last copy in the area.
      1 visitor: 1 in time, 0 too late, 0 never told.

      walker  entered   told      by     at home point  result
      ana     10:00:18  10:00:21  guard  10:00:21       in time
      """,
  )
}

test "a home point that's passed within a second makes a walker late" with scenarios {
  people = """
    walk guard at 10:00 speed 1 route p20 wait 1m
    walk ana at 10:00 speed 1 route p0 p20
    """
  notices = "notice door by guard at 10:00 home p6 radius 4 lifetime 1h says Use the garden door."
  expect_report(
    straight_street(20, step: 25),
    people,
    notices,
    "--loss 0 --range 1",
    """
      door: Use the garden door.
      Posted by guard at 10:00:00, for 4 m around p6, until 11:00:00.
      Died out early at 10:01:01, when guard finished walking with the last copy in the area.
      1 visitor: 0 in time, 1 too late, 0 never told.

      walker  entered   told      by     at home point  result
      ana     10:00:00  10:00:04  guard  10:00:02       too late
      """,
  )
}

test "a walker who reaches several places in a second is at the last of them" with scenarios {
  map = """
    place west 0 0
    place corner 19 0
    place kerb 19 0.5
    place door 19 1
    place north 19 21
    street west corner kerb door north
    """
  people = """
    walk guard at 10:00 speed 1 route door wait 1m
    walk ana at 10:00 speed 2 route west north
    """
  notices =
    "notice door by guard at 10:00 home door radius 0.25 lifetime 1h says Use the garden door."
  expect_report(
    map,
    people,
    notices,
    "--loss 0 --range 20",
    """
      door: Use the garden door.
      Posted by guard at 10:00:00, for 0.25 m around door, until 11:00:00.
      Died out early at 10:01:01, when guard finished walking with the last copy in the area.
      1 visitor: 1 in time, 0 too late, 0 never told.

      walker  entered   told      by     at home point  result
      ana     10:00:10  10:00:10  guard  10:00:10       in time
      """,
  )
}

test "nobody is late for a home that their walk only passes near" with scenarios {
  map = "place west 0 0\nplace east 200 0\nplace museum 100 3\nstreet west east"
  people = """
    walk guard at 10:00 speed 1 route east wait 1h
    walk ana at 10:00 speed 1 route west east
    """
  notices =
    "notice door by guard at 10:00 home museum radius 150 lifetime 1h says Use the garden door."
  expect_report(
    map,
    people,
    notices,
    "--loss 0 --range 20",
    """
      door: Use the garden door.
      Posted by guard at 10:00:00, for 150 m around museum, until 11:00:00.
      Died out at 11:00:00, when its lifetime ended.
      1 visitor: 1 in time, 0 too late, 0 never told.

      walker  entered   told      by     at home point  result
      ana     10:00:00  10:03:00  guard  -              in time
      """,
  )
}

// One street, with the museum in the middle.
const museum_street = """
  place west -200 0
  place gate -100 0
  place cafe -50 0
  place museum 0 0
  place shop 50 0
  place east 200 0
  street west gate cafe museum shop east
  """

test "an update has its own section, and spreads like a notice" with scenarios {
  people = """
    walk guard at 10:00 speed 1 route museum wait 15m
    walk ana at 10:00 speed 1 route cafe museum wait 5m
    walk bo at 10:03 speed 1 route gate museum
    """
  notices = """
    notice door by guard at 10:00 home museum radius 100 lifetime 10m says Use the garden door.
    update door by guard at 10:02 says The main door is open again.
    """
  sections = """
    door: Use the garden door.
    Posted by guard at 10:00:00, for 100 m around museum, until 10:10:00.
    Replaced at 10:02:00.
    1 visitor: 1 in time, 0 too late, 0 never told.

    walker  entered   told      by     at home point  result
    ana     10:00:00  10:00:30  guard  10:00:50       in time

    door, version 2: The main door is open again.
    Posted by guard at 10:02:00, for 100 m around museum, until 10:10:00.
    Died out at 10:10:00, when its lifetime ended.
    2 visitors: 2 in time, 0 too late, 0 never told, 0 misled.

    walker  entered   told      by     at home point  result
    ana     10:02:00  10:02:00  guard  -              in time
    bo      10:03:00  10:04:20  guard  10:04:40       in time
    """
  expect_report(museum_street, people, notices, "--loss 0", sections)
}

test "visitors are misled by a phone that missed the update" with scenarios {
  people = """
    walk guard at 10:00 speed 1 route cafe wait 5m
    walk clerk at 10:01 speed 1 route shop wait 9m
    walk ana at 10:02 speed 1 route gate museum
    walk bo at 10:03 speed 1 route gate shop
    walk chen at 10:06 speed 1 route gate shop
    walk dara at 10:07 speed 1 route gate museum
    walk emil at 10:09 speed 1 route shop museum
    """
  notices = """
    notice door by guard at 10:00 home museum radius 100 lifetime 10m says Use the garden door.
    update door by clerk at 10:01 says The main door is open again.
    """
  sections = """
    door: Use the garden door.
    Posted by guard at 10:00:00, for 100 m around museum, until 10:10:00.
    Replaced at 10:01:00.
    Nobody else was in its area.

    door, version 2: The main door is open again.
    Posted by clerk at 10:01:00, for 100 m around museum, until 10:10:00.
    Died out at 10:10:00, when its lifetime ended.
    An older version was last held in the area at 10:05:09.
    6 visitors: 1 in time, 1 too late, 2 never told, 2 misled.

    walker  entered   told      by     at home point  result
    guard   10:01:00  -         -      -              never told
    ana     10:02:00  -         -      10:03:40       misled
    bo      10:03:00  10:05:10  clerk  10:04:40       misled
    chen    10:06:00  10:08:10  clerk  10:07:40       too late
    dara    10:07:00  -         -      10:08:40       never told
    emil    10:09:00  10:09:00  clerk  10:09:50       in time
    """
  expect_report(museum_street, people, notices, "--loss 0", sections)
}

test "a notice that died out can be updated, and then withdrawn" with scenarios {
  people = """
    walk guard at 10:00 speed 1 route museum wait 10s
    walk ana at 10:00 speed 2 route museum west wait 2m museum
    walk clerk at 10:02 speed 1 route museum wait 5m
    """
  notices = """
    notice door by guard at 10:00 home museum radius 100 lifetime 10m says Use the garden door.
    update door by clerk at 10:02 says Use the side door.
    withdraw door by clerk at 10:04
    """
  sections = """
    door: Use the garden door.
    Posted by guard at 10:00:00, for 100 m around museum, until 10:10:00.
    Died out early at 10:00:51, when ana carried the last copy out of the area.
    1 visitor: 1 in time, 0 too late, 0 never told.

    walker  entered   told      by     at home point  result
    ana     10:00:00  10:00:00  guard  10:00:00       in time

    door, version 2: Use the side door.
    Posted by clerk at 10:02:00, for 100 m around museum, until 10:10:00.
    Replaced at 10:04:00.
    Nobody else was in its area.

    door, withdrawn.
    Posted by clerk at 10:04:00, for 100 m around museum, until 10:10:00.
    Died out early at 10:07:01, when clerk finished walking with the last copy in the area.
    An older version was last held in the area at 10:05:09.
    1 visitor: 1 in time, 0 too late, 0 never told, 0 misled.

    walker  entered   told      by     at home point  result
    ana     10:04:30  10:05:10  clerk  10:05:20       in time
    """
  expect_report(museum_street, people, notices, "--loss 0", sections)
}

test "a full phone swaps in an update, and keeps its other notice" with scenarios {
  people = """
    walk guard at 10:00 speed 1 route museum wait 90s
    walk ana at 10:00:10 speed 1 route museum wait 10m
    walk bo at 10:03 speed 1 route cafe museum
    """
  notices = """
    notice door by guard at 10:00 home museum radius 100 lifetime 10m says Use the garden door.
    notice tour by guard at 10:00 home museum radius 10 lifetime 5m says The tour is full.
    update door by guard at 10:01 says Use the side door.
    """
  sections = """
    door: Use the garden door.
    Posted by guard at 10:00:00, for 100 m around museum, until 10:10:00.
    Replaced at 10:01:00.
    1 visitor: 1 in time, 0 too late, 0 never told.

    walker  entered   told      by     at home point  result
    ana     10:00:10  10:00:10  guard  10:00:10       in time

    door, version 2: Use the side door.
    Posted by guard at 10:01:00, for 100 m around museum, until 10:10:00.
    Died out at 10:10:00, when its lifetime ended.
    2 visitors: 2 in time, 0 too late, 0 never told, 0 misled.

    walker  entered   told      by     at home point  result
    ana     10:01:00  10:01:00  guard  -              in time
    bo      10:03:00  10:03:30  ana    10:03:50       in time

    tour: The tour is full.
    Posted by guard at 10:00:00, for 10 m around museum, until 10:05:00.
    Died out at 10:05:00, when its lifetime ended.
    2 visitors: 1 in time, 1 too late, 0 never told.

    walker  entered   told      by     at home point  result
    ana     10:00:10  10:00:11  guard  10:00:10       too late
    bo      10:03:40  10:03:40  ana    10:03:50       in time
    """
  expect_report(museum_street, people, notices, "--loss 0 --capacity 2", sections)
}

test "a phone that dropped a withdrawal doesn't take the notice back" with scenarios {
  people = """
    walk guard at 10:00 speed 1 route cafe wait 4m
    walk ana at 10:00 speed 1 route museum wait 2m cafe wait 5m
    walk bo at 10:05 speed 1 route gate museum
    """
  notices = """
    notice door by guard at 10:00 home museum radius 100 lifetime 10m says Use the garden door.
    withdraw door by ana at 10:01
    notice tour by ana at 10:01:30 home museum radius 100 lifetime 20s says The tour is full.
    """
  sections = """
    door: Use the garden door.
    Posted by guard at 10:00:00, for 100 m around museum, until 10:10:00.
    Replaced at 10:01:00.
    1 visitor: 0 in time, 0 too late, 1 never told.

    walker  entered   told  by  at home point  result
    ana     10:00:00  -     -   10:00:00       never told

    door, withdrawn.
    Posted by ana at 10:01:00, for 100 m around museum, until 10:10:00.
    Died out early at 10:01:30, when ana had a full phone, which dropped the last copy in the area.
    An older version was last held in the area at 10:04:00.
    2 visitors: 0 in time, 0 too late, 2 never told, 0 misled.

    walker  entered   told  by  at home point  result
    guard   10:01:00  -     -   -              never told
    bo      10:05:00  -     -   10:06:40       never told

    tour: The tour is full.
    Posted by ana at 10:01:30, for 100 m around museum, until 10:01:50.
    Died out at 10:01:50, when its lifetime ended.
    1 visitor: 0 in time, 0 too late, 1 never told.

    walker  entered   told  by  at home point  result
    guard   10:01:30  -     -   -              never told
    """
  expect_report(museum_street, people, notices, "--loss 0 --capacity 1", sections)
}

test "a change that can't be posted is reported with its line" with scenarios {
  people = """
    walk guard at 10:00 speed 1 route museum wait 15m
    walk ana at 10:00 speed 1 route west museum
    """
  original =
    "notice door by guard at 10:00 home museum radius 100 lifetime 10m says Use the garden door."
  (changes, mistake) = each(
    (
      "withdraw door by guard at 10:01\nupdate door by guard at 10:02 says Use the side door.",
      "3: door has already been withdrawn",
    ),
    (
      "update door by guard at 10:10 says Use the side door.",
      "2: this has to be before door expires, at 10:10:00",
    ),
    (
      "update door by guard at 10:01 says Use the side door.\nwithdraw door by ana at 10:01:39",
      "3: ana is outside the notice's area at 10:01:39",
    ),
  )
  expect_mistake(museum_street, people, "{original}\n{changes}", "notices:{mistake}")
}

test "a notice that's only called urgent is ordinary" with scenarios {
  people = """
    walk guard at 10:00 speed 1 route museum wait 10s
    walk ana at 10:00 speed 1 route museum wait 20m
    walk ben at 10:01 speed 1 route gate museum
    """
  notices = """
    notice urgent by guard at 10:00 home museum radius 100 lifetime 5m says urgent says nothing here.
    notice sale by ana at 10:00 home museum radius 100 lifetime 15m says Half price.
    """
  sections = """
    urgent: urgent says nothing here.
    Posted by guard at 10:00:00, for 100 m around museum, until 10:05:00.
    Died out early at 10:00:11, when guard finished walking with the last copy in the area.
    2 visitors: 1 in time, 0 too late, 1 never told.

    walker  entered   told      by     at home point  result
    ana     10:00:00  10:00:00  guard  10:00:00       in time
    ben     10:01:00  -         -      10:02:40       never told

    sale: Half price.
    Posted by ana at 10:00:00, for 100 m around museum, until 10:15:00.
    Died out at 10:15:00, when its lifetime ended.
    2 visitors: 2 in time, 0 too late, 0 never told.

    walker  entered   told      by   at home point  result
    guard   10:00:00  10:00:00  ana  10:00:00       in time
    ben     10:01:00  10:02:20  ana  10:02:40       in time
    """
  expect_report(museum_street, people, notices, "--loss 0 --capacity 1", sections)
}

test "an update that's marked urgent is reported with its line" with scenarios {
  people = "walk ana at 10:00 speed 1 route museum wait 20m"
  notices = """
    notice flood by ana at 10:00 home museum radius 100 lifetime 5m urgent says The cellar is flooded.
    notice door by ana at 10:00 home museum radius 100 lifetime 5m says Use the garden door.
    update door by ana at 10:01 urgent says Keep away.
    """
  mistake = "3: an update or a withdrawal is as urgent as its notice, and can't be marked"
  expect_mistake(museum_street, people, notices, "notices:{mistake}")
}

test "an urgent copy pushes out an ordinary notice that's worth more" with scenarios {
  people = """
    walk guard at 10:00 speed 1 route museum wait 10s
    walk ana at 10:00 speed 1 route museum wait 20m
    walk ben at 10:01 speed 1 route gate museum
    """
  notices = """
    notice flood by guard at 10:00 home museum radius 100 lifetime 5m urgent says The cellar is flooded.
    notice sale by ana at 10:00 home museum radius 100 lifetime 15m says Half price.
    """
  sections = """
    flood: The cellar is flooded.
    Posted as urgent by guard at 10:00:00, for 100 m around museum, until 10:05:00.
    Died out at 10:05:00, when its lifetime ended.
    2 visitors: 2 in time, 0 too late, 0 never told.

    walker  entered   told      by     at home point  result
    ana     10:00:00  10:00:00  guard  10:00:00       in time
    ben     10:01:00  10:02:20  ana    10:02:40       in time

    sale: Half price.
    Posted by ana at 10:00:00, for 100 m around museum, until 10:15:00.
    Died out early at 10:00:00, when ana had a full phone, which dropped the last copy in the area.
    2 visitors: 1 in time, 0 too late, 1 never told.

    walker  entered   told      by   at home point  result
    guard   10:00:00  10:00:00  ana  10:00:00       in time
    ben     10:01:00  -         -    10:02:40       never told
    """
  expect_report(museum_street, people, notices, "--loss 0 --capacity 1", sections)
}

test "a phone that's full of urgent news turns down an ordinary copy, but tells its owner"
    with scenarios {
  people = """
    walk seller at 10:00 speed 1 route museum wait 10s
    walk ana at 10:00 speed 1 route museum wait 20m
    walk ben at 10:01 speed 1 route gate museum
    """
  notices = """
    notice flood by ana at 10:00 home museum radius 100 lifetime 4m urgent says The cellar is flooded.
    notice sale by seller at 10:00 home museum radius 100 lifetime 15m says Half price.
    """
  sections = """
    flood: The cellar is flooded.
    Posted as urgent by ana at 10:00:00, for 100 m around museum, until 10:04:00.
    Died out at 10:04:00, when its lifetime ended.
    2 visitors: 2 in time, 0 too late, 0 never told.

    walker  entered   told      by   at home point  result
    seller  10:00:00  10:00:00  ana  10:00:00       in time
    ben     10:01:00  10:02:20  ana  10:02:40       in time

    sale: Half price.
    Posted by seller at 10:00:00, for 100 m around museum, until 10:15:00.
    Died out early at 10:00:00, when seller had a full phone, which dropped the last copy in the area.
    2 visitors: 1 in time, 0 too late, 1 never told.

    walker  entered   told      by      at home point  result
    ana     10:00:00  10:00:00  seller  10:00:00       in time
    ben     10:01:00  -         -       10:02:40       never told
    """
  expect_report(museum_street, people, notices, "--loss 0 --capacity 1", sections)
}

test "of two urgent notices, the one that's worth more lasts" with scenarios {
  people = """
    walk guard at 10:00 speed 1 route museum wait 10s
    walk ana at 10:00 speed 1 route museum wait 20m
    walk ben at 10:01 speed 1 route gate museum
    """
  notices = """
    notice flood by ana at 10:00 home museum radius 100 lifetime 4m urgent says The cellar is flooded.
    notice ice by guard at 10:00 home museum radius 100 lifetime 15m urgent says Ice on the steps.
    """
  sections = """
    flood: The cellar is flooded.
    Posted as urgent by ana at 10:00:00, for 100 m around museum, until 10:04:00.
    Died out early at 10:00:00, when ana had a full phone, which dropped the last copy in the area.
    2 visitors: 1 in time, 0 too late, 1 never told.

    walker  entered   told      by   at home point  result
    guard   10:00:00  10:00:00  ana  10:00:00       in time
    ben     10:01:00  -         -    10:02:40       never told

    ice: Ice on the steps.
    Posted as urgent by guard at 10:00:00, for 100 m around museum, until 10:15:00.
    Died out at 10:15:00, when its lifetime ended.
    2 visitors: 2 in time, 0 too late, 0 never told.

    walker  entered   told      by     at home point  result
    ana     10:00:00  10:00:00  guard  10:00:00       in time
    ben     10:01:00  10:02:20  ana    10:02:40       in time
    """
  expect_report(museum_street, people, notices, "--loss 0 --capacity 1", sections)
}

test "ordinary notices push each other out, and leave an urgent one alone" with scenarios {
  people = """
    walk ana at 10:00 speed 1 route museum wait 20m
    walk baker at 10:00:10 speed 1 route museum wait 5s
    walk seller at 10:01 speed 1 route museum wait 5s
    """
  notices = """
    notice flood by ana at 10:00 home museum radius 100 lifetime 90s urgent says The cellar is flooded.
    notice tour by ana at 10:00 home museum radius 100 lifetime 4m says A tour starts soon.
    notice buns by baker at 10:00:10 home museum radius 100 lifetime 5m says Fresh buns.
    notice sale by seller at 10:01 home museum radius 100 lifetime 15m says Half price.
    """
  sections = """
    flood: The cellar is flooded.
    Posted as urgent by ana at 10:00:00, for 100 m around museum, until 10:01:30.
    Died out at 10:01:30, when its lifetime ended.
    2 visitors: 2 in time, 0 too late, 0 never told.

    walker  entered   told      by   at home point  result
    baker   10:00:10  10:00:10  ana  10:00:10       in time
    seller  10:01:00  10:01:00  ana  10:01:00       in time

    tour: A tour starts soon.
    Posted by ana at 10:00:00, for 100 m around museum, until 10:04:00.
    Died out early at 10:01:00, when ana had a full phone, which dropped the last copy in the area.
    2 visitors: 0 in time, 1 too late, 1 never told.

    walker  entered   told      by   at home point  result
    baker   10:00:10  10:00:11  ana  10:00:10       too late
    seller  10:01:00  -         -    10:01:00       never told

    buns: Fresh buns.
    Posted by baker at 10:00:10, for 100 m around museum, until 10:05:10.
    Died out early at 10:00:16, when baker finished walking with the last copy in the area.
    2 visitors: 1 in time, 0 too late, 1 never told.

    walker  entered   told      by     at home point  result
    ana     10:00:10  10:00:10  baker  -              in time
    seller  10:01:00  -         -      10:01:00       never told

    sale: Half price.
    Posted by seller at 10:01:00, for 100 m around museum, until 10:16:00.
    Died out at 10:16:00, when its lifetime ended.
    1 visitor: 1 in time, 0 too late, 0 never told.

    walker  entered   told      by      at home point  result
    ana     10:01:00  10:01:00  seller  -              in time
    """
  expect_report(museum_street, people, notices, "--loss 0 --capacity 2", sections)
}

test "the owner's ordinary notice is kept, even in place of an urgent one" with scenarios {
  people = """
    walk ana at 10:00 speed 1 route museum wait 20m
    """
  notices = """
    notice flood by ana at 10:00 home museum radius 100 lifetime 15m urgent says The cellar is flooded.
    notice sale by ana at 10:01 home museum radius 100 lifetime 5m says Half price.
    """
  sections = """
    flood: The cellar is flooded.
    Posted as urgent by ana at 10:00:00, for 100 m around museum, until 10:15:00.
    Died out early at 10:01:00, when ana had a full phone, which dropped the last copy in the area.
    Nobody else was in its area.

    sale: Half price.
    Posted by ana at 10:01:00, for 100 m around museum, until 10:06:00.
    Died out at 10:06:00, when its lifetime ended.
    Nobody else was in its area.
    """
  expect_report(museum_street, people, notices, "--loss 0 --capacity 1", sections)
}

test "an urgent notice's update and withdrawal are urgent too" with scenarios {
  people = """
    walk guard at 10:00 speed 1 route gate wait 1m museum
    walk ana at 10:00 speed 1 route museum wait 20m
    """
  notices = """
    notice flood by guard at 10:00 home museum radius 100 lifetime 5m urgent says The cellar is flooded.
    notice sale by ana at 10:00 home museum radius 100 lifetime 15m says Half price.
    update flood by guard at 10:00:20 says The water is falling.
    withdraw flood by guard at 10:00:40
    """
  sections = """
    flood: The cellar is flooded.
    Posted as urgent by guard at 10:00:00, for 100 m around museum, until 10:05:00.
    Replaced at 10:00:20.
    1 visitor: 0 in time, 0 too late, 1 never told.

    walker  entered   told  by  at home point  result
    ana     10:00:00  -     -   10:00:00       never told

    flood, version 2: The water is falling.
    Posted as urgent by guard at 10:00:20, for 100 m around museum, until 10:05:00.
    Replaced at 10:00:40.
    1 visitor: 0 in time, 0 too late, 1 never told, 0 misled.

    walker  entered   told  by  at home point  result
    ana     10:00:20  -     -   -              never told

    flood, withdrawn.
    Posted as urgent by guard at 10:00:40, for 100 m around museum, until 10:05:00.
    Died out at 10:05:00, when its lifetime ended.
    1 visitor: 1 in time, 0 too late, 0 never told, 0 misled.

    walker  entered   told      by     at home point  result
    ana     10:00:40  10:02:20  guard  -              in time

    sale: Half price.
    Posted by ana at 10:00:00, for 100 m around museum, until 10:15:00.
    Died out early at 10:02:20, when ana had a full phone, which dropped the last copy in the area.
    1 visitor: 1 in time, 0 too late, 0 never told.

    walker  entered   told      by   at home point  result
    guard   10:00:00  10:02:20  ana  10:02:40       in time
    """
  expect_report(museum_street, people, notices, "--loss 0 --capacity 1", sections)
}

// g carries the door notice out at 10:00:51, and back in beside s at 10:31:10.
const round_trip_map = "place a 0 0\nplace b 60 0\nplace c 40 0\nstreet a c b\n"
const door = "notice door by g at 10:00 home a radius 50 lifetime 1h says Closed"
const round_trip = """
  walk g at 10:00 speed 1 route a b wait 30m a
  walk s at 10:10 speed 1 route c wait 1h
  """

test "a notice that's carried back in, handed on and dropped in one second dies then"
    with scenarios {
  flood = "notice flood by s at 10:10 home a radius 50 lifetime 1h urgent says Flood"
  expect_report(
    round_trip_map,
    round_trip,
    "{door}\n{flood}",
    "--loss 0 --capacity 1",
    """
      door: Closed
      Posted by g at 10:00:00, for 50 m around a, until 11:00:00.
      Missing from its area for 1819s in all, but came back.
      Died out early at 10:31:10, when g had a full phone, which dropped the last copy in the area.
      1 visitor: 1 in time, 0 too late, 0 never told.

      walker  entered   told      by  at home point  result
      s       10:10:00  10:31:10  g   -              in time

      flood: Flood
      Posted as urgent by s at 10:10:00, for 50 m around a, until 11:10:00.
      Died out at 11:10:00, when its lifetime ended.
      1 visitor: 1 in time, 0 too late, 0 never told.

      walker  entered   told      by  at home point  result
      g       10:31:10  10:31:10  s   10:32:00       in time
      """,
  )
}

test "a notice that's carried back in and dropped for its owner's post dies then" with scenarios {
  sale = "notice sale by g at 10:31:10 home a radius 50 lifetime 5m says Sale"
  expect_report(
    round_trip_map,
    round_trip,
    "{door}\n{sale}",
    "--loss 0 --capacity 1",
    """
      door: Closed
      Posted by g at 10:00:00, for 50 m around a, until 11:00:00.
      Missing from its area for 1819s in all, but came back.
      Died out early at 10:31:10, when g had a full phone, which dropped the last copy in the area.
      1 visitor: 0 in time, 0 too late, 1 never told.

      walker  entered   told  by  at home point  result
      s       10:10:00  -     -   -              never told

      sale: Sale
      Posted by g at 10:31:10, for 50 m around a, until 10:36:10.
      Died out at 10:36:10, when its lifetime ended.
      1 visitor: 1 in time, 0 too late, 0 never told.

      walker  entered   told      by  at home point  result
      s       10:31:10  10:31:10  g   -              in time
      """,
  )
}

const short_street = "place a 0 0\nplace b 60 0\nstreet a b\n"
const passing = "walk g at 10:00 speed 1 route a wait 1h\nwalk v at 10:01 speed 5 route b a b\n"
const arrival = "10:01:12"  // when v, who is passing, reaches the home point
const warning = "notice flood by g at 10:00 home a radius 50 lifetime 1h urgent says Flood"

fn offer(n: Int) -> Text {
  "notice o{n} by g at 10:00 home a radius 500 lifetime 1h says Sale"
}

test "notices on lines that end in bare carriage returns are posted" with scenarios {
  notices = "# Today's notices\r{warning}\r{offer(1)}\r"
  sections = """
    flood: Flood
    Posted as urgent by g at 10:00:00, for 50 m around a, until 11:00:00.
    Died out at 11:00:00, when its lifetime ended.
    1 visitor: 1 in time, 0 too late, 0 never told.

    walker  entered   told      by  at home point  result
    v       10:01:02  10:01:08  g   10:01:12       in time

    o1: Sale
    Posted by g at 10:00:00, for 500 m around a, until 11:00:00.
    Died out at 11:00:00, when its lifetime ended.
    1 visitor: 1 in time, 0 too late, 0 never told.

    walker  entered   told      by  at home point  result
    v       10:01:00  10:01:09  g   10:01:12       in time
    """
  expect_report(short_street, passing, notices, "--loss 0", sections)
}

test "all three files can have carriage returns, and a mistake is given its own line"
    with scenarios {
  (map, people) = (short_street.replace("\n", "\r"), passing.replace("\n", "\r"))
  notices = "# Today's notices\r\n{warning}\r\r{offer(1)}\nnotice broken\r"
  ended = run_on(map, people, notices, "--loss 0")
  expect ended.exit_code == 1 and ended.stdout == ""
  expect ended.stderr.starts_with("notices: notices:5: expected `notice NAME")
}

// The warning, and then the offers o1, o2 and so on.
fn warning_and_offers(count: Size) -> Text {
  "{warning}\n{List.filled_by(count, n => offer(n + 1)).join("\n")}\n"
}

fn warning_section(told: Str) -> Text {
  """
    flood: Flood
    Posted as urgent by g at 10:00:00, for 50 m around a, until 11:00:00.
    Died out at 11:00:00, when its lifetime ended.
    1 visitor: 1 in time, 0 too late, 0 never told.

    walker  entered   told      by  at home point  result
    v       10:01:02  {told}  g   {arrival}       in time
    """
}

fn offer_section(n: Int, told: Str) -> Text {
  (totals, verdict) = if told <= arrival {
    ("1 in time, 0 too late", "in time")
  } else {
    ("0 in time, 1 too late", "too late")
  }

  """
    o{n}: Sale
    Posted by g at 10:00:00, for 500 m around a, until 11:00:00.
    Died out at 11:00:00, when its lifetime ended.
    1 visitor: {totals}, 0 never told.

    walker  entered   told      by  at home point  result
    v       10:01:00  {told}  g   {arrival}       {verdict}
    """
}

test "a warning is sent as soon as it can be, and the offers wait" with scenarios {
  (options, warned, offered) = each(
    ("--loss 0", "10:01:08", "10:01:09 10:01:10 10:01:11 10:01:12 10:01:13 10:01:14 10:01:15"),
    // With this range, v can be reached for two seconds before entering the warning's area.
    ("--loss 0 --range 100", "10:01:02", "10:01:00 10:01:01 10:01:03"),
  )
  times = offered.words().list()
  var sections = warning_section(warned)
  for index, told in times { sections.add("\n\n{offer_section(index + 1, told)}") }
  expect_report(short_street, passing, warning_and_offers(times.size), options, sections)
}

// The times depend on the seed. But v is in range for 14 seconds before the home point, and as long
// again after it, which is plenty for eight copies.
test "with a short delay, a passer-by is warned in time, and told of every offer" with scenarios {
  people = passing.replace("speed 5", "speed 1.4")
  options = "--loss 0 --delay 5 --seed {each(1..=10)}"
  output = run_on(short_street, people, warning_and_offers(7), options).stdout
  rows = output.lines().filter(line => line.starts_with("v "))
  expect rows.size == 8 and rows[0].ends_with("in time")
  expect rows.count(row => row.ends_with("never told")) == 0
}

test "a party who walk at nearly one speed are all told in time" with scenarios {
  map = "place a 0 0\nplace b 100 0\nplace c -200 0\nstreet b a c\n"
  var people = "walk g at 10:00 speed 1 route a wait 1h\n"
  for n in 0..24 {
    people.add("walk v{n} at 10:05:0{n % 3} speed 1.{38 + n % 8} route b c\n")
  }

  notices = "notice door by g at 10:00 home a radius 100 lifetime 1h says Closed\n"
  sections = """
    door: Closed
    Posted by g at 10:00:00, for 100 m around a, until 11:00:00.
    Died out at 11:00:00, when its lifetime ended.
    24 visitors: 24 in time, 0 too late, 0 never told.

    walker  entered   told      by   at home point  result
    v0      10:05:00  10:06:06  v3   10:06:13       in time
    v3      10:05:00  10:06:04  v21  10:06:11       in time
    v6      10:05:00  10:06:08  v1   10:06:10       in time
    v9      10:05:00  10:06:06  v11  10:06:12       in time
    v12     10:05:00  10:06:04  g    10:06:11       in time
    v15     10:05:00  10:06:09  g    10:06:09       in time
    v18     10:05:00  10:06:05  g    10:06:12       in time
    v21     10:05:00  10:06:03  g    10:06:10       in time
    v1      10:05:01  10:06:06  g    10:06:13       in time
    v4      10:05:01  10:06:08  g    10:06:12       in time
    v7      10:05:01  10:06:09  v12  10:06:10       in time
    v10     10:05:01  10:06:07  v18  10:06:13       in time
    v13     10:05:01  10:06:06  v12  10:06:11       in time
    v16     10:05:01  10:06:06  v18  10:06:14       in time
    v19     10:05:01  10:06:07  v3   10:06:12       in time
    v22     10:05:01  10:06:06  v21  10:06:11       in time
    v2      10:05:02  10:06:08  v3   10:06:14       in time
    v5      10:05:02  10:06:05  v12  10:06:12       in time
    v8      10:05:02  10:06:08  v0   10:06:15       in time
    v11     10:05:02  10:06:05  v3   10:06:13       in time
    v14     10:05:02  10:06:05  v21  10:06:12       in time
    v17     10:05:02  10:06:07  g    10:06:14       in time
    v20     10:05:02  10:06:07  v14  10:06:13       in time
    v23     10:05:02  10:06:07  v0   10:06:11       in time
    """
  expect_report(map, people, notices, "--loss 0 --range 10", sections)
}

test "a stay of just nine tenths of the longest is tied with it" with scenarios {
  map = "place a 0 0\nplace b 700 0\nstreet a b\n"
  people = """
    walk g at 10:00 speed 1 route a wait 1h
    walk near at 10:00:01 speed 1 route a b
    walk far at 10:00 speed 1 route a b
    walk sits at 10:00 speed 1 route a wait 1h
    """
  notices = "notice door by g at 10:01:02 home a radius 600 lifetime 30m says Closed\n"
  sections = """
    door: Closed
    Posted by g at 10:01:02, for 600 m around a, until 10:31:02.
    Died out at 10:31:02, when its lifetime ended.
    3 visitors: 3 in time, 0 too late, 0 never told.

    walker  entered   told      by  at home point  result
    far     10:01:02  10:01:04  g   -              in time
    sits    10:01:02  10:01:03  g   -              in time
    near    10:01:02  10:01:02  g   -              in time
    """
  expect_report(map, people, notices, "--loss 0 --range 100", sections)
}
