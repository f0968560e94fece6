// The command, which reads the three files and prints the report. No other module uses a port.
import cli
import io
import system
import ./input { InvalidLine, Meters }
import ./memory { Capacity }
import ./notice { Second }
import ./outcomes
import ./postings
import ./radio { Conditions, Percent }
import ./report
import ./simulation { Scenario }
import ./streets
import ./walks

type RangeInMeters = Meters where 0.01 <= it <= 10_000_000, "has to be from 0.01 to 10000000"

// Simulates phones that keep notices alive around a place, and shows who was told in time and when
// each notice died out.
data Options {
  map: cli.File,
  walks: cli.File,
  notices: cli.File,
  range: RangeInMeters = 20,  // how far a phone's radio reaches
  capacity: Capacity = 8,     // how many notices a phone holds
  loss: Percent = 10,         // how many messages are lost
  delay: Second = 0,          // the longest that a message is held up
  seed: Int = 1,              // chooses which messages are lost or held up
}

Options is cli.Cli {
  map as "MAP",
  walks as "WALKS",
  notices as "NOTICES",
  range as "--range METERS",
  loss as "--loss PERCENT",
  delay as "--delay SECONDS"
}

data BadFile { name: Text, line: InvalidLine }

fn load<T: Owned>(file: cli.File, parse: fn(Str) -> T fails InvalidLine) -> T {
  text = io.read_text(file.path())
  parse(text) catch line { fail BadFile { name: file.text(), line } }
}

fn load_scenario(options: Options) -> Scenario {
  map = load(options.map, streets.parse)
  people = load(options.walks, text => walks.parse(text, map))
  notices = load(options.notices, text => postings.parse(text, map, people))
  Scenario { walks: people, postings: notices }
}

// Prints the message on standard error, with any control characters escaped, and returns the code.
fn report_error(exit_code: u8, message: Str) -> u8 {
  io.report(exit_code, "notices: {system.unquoted_line(message)}")
}

fn main() -> u8 {
  options = cli.read<Options>("notices") catch e { return cli.report(e) }
  scenario = load_scenario(options) catch e {
    return match e {
      BadFile(bad) => report_error(1, "{bad.name}:{bad.line.number}: {bad.line.reason}")
      io.Error(reason) => report_error(2, "{reason}")
    }
  }

  conditions = Conditions {
    range: options.range.units,
    loss: options.loss,
    max_delay: options.delay,
    seed: options.seed,
  }

  text = report.text(scenario, outcomes.simulate(scenario, options.capacity, conditions))
  io.with_stdout(printer => printer(text)) catch e {
    return report_error(3, "the output is incomplete: {e.text()}")
  }

  0
}
