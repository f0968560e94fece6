// Who posts each notice, and when.
import ./geometry { Area }
import ./input { invalid }
import ./notice { Notice, NoticeId, Second }
import ./streets { StreetMap }
import ./walks { Walk }

pub data Posting {
  name: Text,
  home_name: Text,
  poster: Size,  // an index into the walks
  time: Second,
  notice: Notice,
}

const usage = "notice NAME by WALKER at TIME home PLACE radius METERS lifetime DURATION says TEXT"

// A notice's id is its index in the result.
pub fn parse(text: Str, map: StreetMap, walks: [Walk]) -> List<Posting> {
  var postings = List<Posting>(), names = Set<Text>()
  input.each_statement(text, words => {
    ["notice", name, "by", walker, "at", at, ..] = words else fail invalid("expected `{usage}`")
    ["home", home, "radius", radius, "lifetime", lifetime, "says", _, ..] =
      words[6..] else fail invalid("expected `{usage}`")
    if names.has(name) { fail invalid("there's already a notice called {name}") }
    names.add(name)

    time = input.clock_time(at)
    notice = Notice {
      id: NoticeId(postings.size),
      area: Area { home: map.point(home), radius: input.positive_length(radius) },
      expires: input.later(time, input.whole_seconds(lifetime)),
      text: words[13..].join(" "),
    }

    if not notice.is_live(time) { fail invalid("a lifetime has to be at least a second") }

    poster = find_poster(walks, walker, time, notice.area)
    postings.push(Posting { name, home_name: home, poster, time, notice })
  })

  postings
}

fn find_poster(walks: [Walk], name: Str, time: Second, area: Area) -> Size {
  index =
    walks.find_where(walk => walk.name == name) else fail invalid("there's no walker called {name}")
  position = walks[index].position(time)
    else fail invalid("{name} isn't out walking at {input.clock_text(time)}")
  if not area.contains(position) {
    fail invalid("{name} is outside the notice's area at {input.clock_text(time)}")
  }

  index
}
