import ./radio { Conditions }
import ./towns { on_the_road }

const moved =
  "notice moved by ann at 0:00 home museum radius 100.5 lifetime 5m says Use the side door."

fn report_of(people: Str, notices: Str = moved) -> Text {
  scenario = on_the_road(people, notices)
  text(scenario, outcomes.simulate(scenario, 1, Conditions { range: 1000 }))
}

test "the report lists each visitor in the order that they entered" {
  people = """
    walk ann at 0:00 speed 1 route cafe wait 10m
    walk bo  at 0:01 speed 1 route west cafe
    walk cy  at 0:00 speed 2 route east west
    walk di  at 0:02 speed 2 route east museum
    """
  expect report_of(people) == """
    moved: Use the side door.
    Posted by ann at 0:00:00, for 100.5 m around museum, until 0:05:00.
    Died out at 0:05:00, when its lifetime ended.
    3 visitors: 1 in time, 1 too late, 1 never told.

    walker  entered  told     by   at home point  result
    cy      0:00:50  0:02:00  ann  0:01:40        too late
    bo      0:02:40  0:03:20  ann  -              in time
    di      0:02:50  -        -    0:03:40        never told

    """
}

test "the report says how a notice died early, and if it had been missing before" {
  expect report_of("walk ann at 0:00 speed 2 route museum east museum west") == """
    moved: Use the side door.
    Posted by ann at 0:00:00, for 100.5 m around museum, until 0:05:00.
    Missing from its area for 99s in all, but came back.
    Died out early at 0:04:11, when ann carried the last copy out of the area.
    Nobody else was in its area.

    """

  both =
    report_of("walk ann at 0:00 speed 1 route museum", "{moved}\n{moved.replace("moved", "b")}")
  expect both.contains("at 0:00:00, when ann had a full phone, which dropped the last copy")
  expect both.contains("at 0:00:01, when ann finished walking with the last copy")
}

test "a name or a text can't send control codes to the terminal" {
  people = "walk ann at 0:00 speed 1 route museum\nwalk \u{1b}[2J at 0:00 speed 1 route museum"
  expect not report_of(people, "{moved}\u{1b}[2J").contains("\u{1b}")
}

expect report_of("", "") == "No notices were posted.\n"
