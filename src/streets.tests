import ./input { Invalid, InvalidLine }
import ./samples { at }

const town = """
  place a 0 0
  place b 10 0
  place c 20 0
  place d 30 0
  place hill 15 90
  place island 50 50
  street a hill d
  street a b c d
  """

test "the way is the shortest, and not the one with the fewest turns" {
  expect parse(town).way("a", "d") == [at(10), at(20), at(30)]
  expect parse(town).way("d", "b") == [at(20), at(10)]
  expect parse(town).way("a", "a").is_empty()
}

test "there's no way to a place that's cut off or unknown" {
  expect parse(town).way("a", "island") fails Invalid { reason: "no streets lead from a to island" }
  expect parse(town).way("a", "z") fails Invalid { reason: "there's no place called z" }
}

test "a mistake in a map is reported with its line" {
  line = each("place a 1 1", "place wait 1 1", "place b 1", "street a", "street a z", "road a a")
  expect parse("place a 0 0\n{line}") fails InvalidLine { number: 2, .. }
}
