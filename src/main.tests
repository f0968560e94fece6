// These tests run the real main on a simulated machine. They try the options and the exit codes,
// and those in cases/ check whole reports.
import server/scenarios { CommandResult, run_command, start_command, write_file }

const map_text = "place museum 0 0\nplace cafe 20 0\nstreet museum cafe\n"

const walks_text = """
  walk ann at 9:00 speed 1 route museum wait 1m
  walk bo at 9:00 speed 1.5 route cafe wait 10s museum
  """

const notices_text = "notice door by ann at 9:00 home museum radius 50 lifetime 1m says Go round."

fn with_tool(scene: fn()) {
  files = [("map", map_text), ("walks", walks_text), ("notices", notices_text)]
  scenarios.run(main, autostart: false, files: files.map(x => (x.0, x.1.bytes)), scene)
}

// Runs the command once, on these three files.
pub fn run_on(map: Str, people: Str, notices: Str, options: Str) -> CommandResult {
  var ended = CommandResult {}
  with_tool(() => {
    write_file("map", map)
    write_file("walks", people)
    write_file("notices", notices)
    ended = run_command("map walks notices {options}")
  })

  ended
}

// Expects the whole report, which is given without its last line feed.
pub fn expect_report(map: Str, people: Str, notices: Str, options: Str, sections: Str) {
  expect run_on(map, people, notices, options) == CommandResult { stdout: "{sections}\n" }
}

// The mistake is given as "FILE:LINE: reason".
pub fn expect_mistake(map: Str, people: Str, notices: Str, mistake: Str) {
  expect run_on(map, people, notices, "")
    == CommandResult { exit_code: 1, stderr: "notices: {mistake}\n" }
}

fn printed(options: Str) -> Text { run_command("map walks notices {options}").stdout }

test "the command prints the report" with scenarios {
  stdout = """
    door: Go round.
    Posted by ann at 9:00:00, for 50 m around museum, until 9:01:00.
    Died out at 9:01:00, when its lifetime ended.
    1 visitor: 1 in time, 0 too late, 0 never told.

    walker  entered  told     by   at home point  result
    bo      9:00:00  9:00:00  ann  9:00:24        in time

    """
  with_tool(() => {
    expect run_command("map walks notices --loss 0") == CommandResult { stdout }
  })
}

test "each option reaches the simulation" with scenarios {
  with_tool(() => {
    expect printed("--loss 0 --range 19.99").contains("9:00:11  ann")
    expect printed("--loss 100").contains("1 never told")
    expect printed("--loss 0 --delay 100000").contains("1 never told")
    expect printed("--loss 60 --seed 1") == printed("--loss 60 --seed 1")
    expect printed("--loss 60 --seed 1") != printed("--loss 60 --seed 2")

    write_file("notices", "{notices_text}\n{notices_text.replace("door", "other")}")
    expect printed("--capacity 1").contains("full phone")
    expect not printed("--capacity 2").contains("full phone")
  })
}

test "the defaults are those in README.md" with scenarios {
  with_tool(() => {
    help = run_command("--help").stdout.lines().map(line => "{line.trim()}")
    defaults = [
      ("range", "20.00"),
      ("capacity", "8"),
      ("loss", "10"),
      ("delay", "0"),
      ("seed", "1"),
    ]
    for (option, value) in defaults {
      expect help.any(
        line => line.starts_with("--{option} ") and line.ends_with("({value} by default)")
      )
    }
  })
}

test "a mistake in a file exits with 1, and one on the command line with 2" with scenarios {
  with_tool(() => {
    write_file("bad", "\nwalk cy at 9:00 speed 1 route zoo")
    expect run_command("map bad notices")
      == CommandResult { exit_code: 1, stderr: "notices: bad:2: there's no place called zoo\n" }
    expect run_command("map walks x")
      == CommandResult { exit_code: 2, stderr: "notices: \"x\": no such file or folder\n" }
    for option in ["--range 0", "--capacity 0", "--loss 101", "--delay -1"] {
      expect run_command("map walks notices {option}").exit_code == 2
    }
  })
}

// Changes one byte of one file, or cuts the file short there.
test "a damaged file is run or refused, and never crashes the program" (
  position: u16,
  new_byte: u8?,
) with scenarios {
  (name, text) = each(
    ("map", map_text),
    ("walks", walks_text),
    ("notices", notices_text),
    ("notices", notices_text.replace("says", "urgent says")),
    (
      "notices",
      "{notices_text}\nupdate door by bo at 9:00:05 says No\nwithdraw door by ann at 9:00:09",
    ),
  )
  var damaged = copy text.bytes
  index = Int(position) % damaged.size
  if new_byte is some(byte) { damaged[index] = byte } else { damaged.truncate(index) }
  with_tool(() => {
    write_file(name, damaged)
    code = run_command("map walks notices").exit_code
    expect if damaged.utf8() is none { code == 2 } else { code is 0 | 1 }
  })
}

test "a reader that goes away ends the tool with 141" with scenarios {
  with_tool(() => {
    process = start_command("map walks notices")
    process.close_output()
    expect process.wait_for_exit(1m) == 141
  })
}
