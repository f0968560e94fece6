// The street map: named places, joined by straight streets that can be walked either way.
import graph
import ./geometry { Point }
import ./input { invalid }

// The word that begins a pause in a route, so no place can have it as a name.
pub const wait_word = "wait"

data Place { index: Size, point: Point }

pub type StreetMap {
  places: Map<Text, Place>,
  points: List<Point>,
  network: graph.Network,
  lengths: List<u32>,
}

pub fn parse(text: Str) -> StreetMap {
  var places = Map<Text, Place>(), streets = List<(Int, Int)>(), lengths = List<u32>()
  input.each_statement(text, words => match words {
    ["place", name, x, y] => {
      if name == wait_word { fail invalid("a place can't be called {wait_word}") }
      if places.has(name) { fail invalid("there's already a place called {name}") }
      point = Point { x: input.coordinate(x), y: input.coordinate(y) }
      places[name] = Place { index: places.size, point }
    }
    ["street", _, _, ..] => for at in 2..words.size {
      (from, to) = (find(places, words[at - 1]), find(places, words[at]))
      streets.push((from.index, to.index))
      lengths.push(u32(from.point.distance(to.point)))
    }
    else => fail invalid("expected `place NAME X Y` or `street PLACE PLACE...`")
  })

  network = graph.Network.undirected(places.size, streets) else panic("streets join known places")
  StreetMap { places, points: places.values().map(place => place.point), network, lengths }
}

fn find(places: Map<Text, Place>, name: Str) -> Place {
  places.get(name) else fail invalid("there's no place called {name}")
}

pub fn StreetMap.point(self, name: Str) -> Point { find(@places, name).point }

// The places on the shortest way between two others, after `from` and up to `to`.
pub fn StreetMap.way(self, from: Str, to: Str) -> List<Point> {
  path = @network.shortest_path(find(@places, from).index, find(@places, to).index, @lengths)
    else fail invalid("no streets lead from {from} to {to}")
  path.nodes[1..].map(node => @points[node])
}
