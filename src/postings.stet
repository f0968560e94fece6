// Who posts each version of each notice, and when.
import ./geometry { Area }
import ./input { invalid }
import ./neighbors { PhoneId }
import ./notice { Notice, NoticeId, Second }
import ./streets { StreetMap }
import ./walks { Walk }

pub data Posting {
  name: Text,
  home_name: Text,
  poster: PhoneId,
  time: Second,
  notice: Notice,
  replaced: Second? = none,  // when the next version is posted
}

// The first second in which this is no longer the notice's current version.
pub fn Posting.end(self) -> Second { @replaced else @notice.expires }

const usage =
  "notice NAME by WALKER at TIME home PLACE radius METERS lifetime DURATION [urgent] says TEXT"

const update_usage = "update NAME by WALKER at TIME says TEXT"
const withdraw_usage = "withdraw NAME by WALKER at TIME"

// There's a posting for each statement, in order. A notice's id is the index of its first version.
pub fn parse(text: Str, map: StreetMap, walks: [Walk]) -> List<Posting> {
  var postings = List<Posting>(), latest = Map<Text, Size>()
  input.each_statement(text, words => {
    posting = if read_change(words) is some(change) {
      index = latest.get(change.name)
        else fail invalid("there's no notice called {change.name} on an earlier line")
      postings[index].replaced = change.time
      postings[index].followed_by(change, walks)
    } else {
      read_original(words, NoticeId(postings.size), latest, map, walks)
    }

    latest[posting.name] = postings.size
    postings.push(posting)
  })

  postings
}

fn read_original(
  words: [Str],
  id: NoticeId,
  taken: Map<Text, Size>,
  map: StreetMap,
  walks: [Walk],
) -> Posting {
  ["notice", name, "by", walker, "at", at, ..] = words else fail invalid("expected `{usage}`")
  ["home", home, "radius", radius, "lifetime", lifetime, ..] =
    words[6..] else fail invalid("expected `{usage}`")
  (is_urgent, text) = match words[12..] {
    ["says", _, ..] => (false, words[13..].join(" "))
    ["urgent", "says", _, ..] => (true, words[14..].join(" "))
    else => fail invalid("expected `{usage}`")
  }

  if taken.has(name) { fail invalid("there's already a notice called {name}") }

  time = input.clock_time(at)
  notice = Notice {
    id,
    area: Area { home: map.point(home), radius: input.positive_length(radius) },
    expires: input.later(time, input.whole_seconds(lifetime)),
    is_urgent,
    text,
  }

  if not notice.is_live(time) { fail invalid("a lifetime has to be at least a second") }

  poster = find_poster(walks, walker, time, notice.area)
  Posting { name, home_name: home, poster, time, notice }
}

// An update, or if it has no text, a withdrawal.
data Change { name: Text, walker: Text, time: Second, text: Text? }

// It's none for any other kind of statement.
fn read_change(words: [Str]) -> Change? {
  match words {
    ["update", name, "by", walker, "at", at, "says", _, ..] => {
      Change { name, walker, time: input.clock_time(at), text: words[7..].join(" ") }
    }
    ["withdraw", name, "by", walker, "at", at] => {
      Change { name, walker, time: input.clock_time(at), text: none }
    }
    ["update" | "withdraw", _, "by", _, "at", _, "urgent", ..] => {
      fail invalid("an update or a withdrawal is as urgent as its notice, and can't be marked")
    }
    ["update", ..] => fail invalid("expected `{update_usage}`")
    ["withdraw", ..] => fail invalid("expected `{withdraw_usage}`")
    else => none
  }
}

fn Posting.followed_by(self, change: Change, walks: [Walk]) -> Posting {
  claim if succeeds {
    @notice.text is not none and @time < result.time < @notice.expires
  }

  claim if succeeds {
    result.notice.id == @notice.id
      and result.notice.version == @notice.version + 1
      and result.notice.area == @notice.area
      and result.notice.expires == @notice.expires
      and result.notice.is_urgent == @notice.is_urgent
  }

  if @notice.text is none { fail invalid("{@name} has already been withdrawn") }
  if change.time <= @time {
    fail invalid("this has to be after the previous version, at {input.clock_text(@time)}")
  }

  if not @notice.is_live(change.time) {
    fail invalid("this has to be before {@name} expires, at {input.clock_text(@notice.expires)}")
  }

  Posting {
    name: @name,
    home_name: @home_name,
    poster: find_poster(walks, change.walker, change.time, @notice.area),
    time: change.time,
    notice: @notice.next_version(change.text),
  }
}

fn find_poster(walks: [Walk], name: Str, time: Second, area: Area) -> PhoneId {
  index =
    walks.find_where(walk => walk.name == name) else fail invalid("there's no walker called {name}")
  position = walks[index].position(time)
    else fail invalid("{name} isn't out walking at {input.clock_text(time)}")
  if not area.contains(position) {
    fail invalid("{name} is outside the notice's area at {input.clock_text(time)}")
  }

  PhoneId(index)
}
