// What the three input files have in common: lines of words, lengths, times and durations.
import time
import ./geometry { Coordinate, Length }
import ./notice { Second }

pub data Invalid { reason: Text }
pub data InvalidLine { number: Int, reason: Text }

pub fn invalid(take reason: Text) -> Invalid { Invalid { reason } }

// Passes on the words of each line that isn't blank or a comment.
pub fn each_statement(text: Str, handle: fn([Str]) fails Invalid) {
  // `lines` doesn't take a bare carriage return as an ending.
  with_line_feeds = text.replace("\r\n", "\n").replace("\r", "\n")
  for index, line in with_line_feeds.lines() {
    if line.is_blank() or line.trim().starts_with("#") { continue }
    handle(line.words().list()) catch e { fail InvalidLine { number: index + 1, reason: e.reason } }
  }
}

pub type Meters = Decimal(2)

fn centimeters(word: Str) -> Int? { Meters.read(word)?.units }

pub fn coordinate(word: Str) -> Coordinate {
  if centimeters(word) is some(n) and Coordinate.of(n) is some(value) { return value }
  fail invalid("expected meters from -10000000 to 10000000, with at most two decimals, not {word}")
}

// Reads a radius in meters, or a speed in meters a second, and gives it in centimeters.
pub fn positive_length(word: Str) -> Length {
  claim if succeeds { result >= 1 }

  if centimeters(word) is some(n) and n > 0 and Length.of(n) is some(value) { return value }
  fail invalid("expected meters from 0.01 to 10000000, with at most two decimals, not {word}")
}

// Reads 9:30 or 9:30:15. The hours go on past 24, for later days.
pub fn clock_time(word: Str) -> Second {
  seconds = match word.split(':').list() {
    [hours, minutes] => seconds_of(hours, minutes, "00")
    [hours, minutes, rest] => seconds_of(hours, minutes, rest)
    else => none
  }

  seconds else fail invalid("expected a time such as 9:30 or 9:30:15, not {word}")
}

fn seconds_of(hours: Str, minutes: Str, seconds: Str) -> Second? {
  whole_hours = try Second.of(try hours.parse_digits(10))
  Second.of(whole_hours * 3600 + (try sixtieths(minutes)) * 60 + (try sixtieths(seconds)))
}

fn sixtieths(digits: Str) -> Int? {
  if digits.size == 2 and digits.parse_digits(10) is some(n) and n < 60 { n } else { none }
}

pub fn clock_text(second: Second) -> Text {
  "{second / 3600}:{(second / 60 % 60).zero_pad(2)}:{(second % 60).zero_pad(2)}"
}

pub fn whole_seconds(word: Str) -> Second {
  if time.parse_duration(word) is some(span) and span.micros() % 1_000_000 == 0 {
    if Second.of(span.seconds()) is some(seconds) { return seconds }
  }

  fail invalid("expected whole seconds such as 45s, 5m or 1h30m, up to 31 years, not {word}")
}

pub fn later(start: Second, seconds: Size) -> Second {
  claim if succeeds { result == start + seconds }

  Second.of(start + seconds) else fail invalid("this runs past the end of the clock, at 31 years")
}
