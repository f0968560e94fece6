const home = Point { x: 0, y: 0 }
const moved = Notice { id: NoticeId(0), area: Area { home, radius: 5000 }, expires: 1000, text: "" }

test "a notice may be copied up to its last second, and up to its edge" {
  expect moved.may_be_copied(Point { x: 5000, y: 0 }, 999)
  expect not moved.may_be_copied(Point { x: 5001, y: 0 }, 999)
  expect not moved.may_be_copied(home, 1000)
}

test "a copy's worth is its useful stay, shared among the holders" {
  expect moved.worth(Motion.standing(home), now: 0, holders: 0) == 600_000_000
  expect moved.worth(Motion.standing(home), now: 0, holders: 2) == 200_000_000
  expect moved.worth(Motion.standing(home), now: 990, holders: 0) == 10_000_000
  expect moved.worth(Motion.standing(home), now: 1001, holders: 0) == 0
  expect moved.worth(Motion.standing(Point { x: 5001, y: 0 }), now: 0, holders: 0) == 0
}
