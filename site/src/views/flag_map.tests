import test_tabs { css }
import ../practice {
  all_paces, course_of, drag, open_course, open_practice, point_to, position, today,
}
import ../rules/fixtures { at, level, oblong_green, with_flag }

with test_tabs

test "the flag and its pace lines are drawn where the paces say" {
  tab = open_practice()
  expect tab.attribute(css(".flag"), "transform") == "translate(325 675)"
  expect tab.attribute(css(".paces path:not(.ends)"), "d") == "M325 875V675H200"
  dot = css(".thumbnail:first-child circle")
  expect tab.attribute(dot, "cx") == "281.3" and tab.attribute(dot, "cy") == "718.8"

  tab.click("Green 2")
  expect tab.attribute(css(".paces path:not(.ends)"), "d") == "M650 875V275H800"
}

test "a dragged flag is judged as it moves, and lands on whole paces" {
  tab = open_practice()
  point_to(tab, 5, 8)
  tab.pointer_down()
  point_to(tab, 2.2, 12)
  expect position(tab) == "12 on, 2 from the left" and tab.count(css(".flag.unfair")) == 1
  expect all_paces(tab)[0] == "8 · 5L"

  point_to(tab, 17.3, 19.8)
  tab.pointer_up()
  expect all_paces(tab)[0] == "20 · 7R" and tab.count(css(".flag.unfair")) == 0
  tab.click("Undo")
  expect all_paces(tab)[0] == "8 · 5L" and tab.is_disabled("Undo")
}

test "a flag that's held by its cloth doesn't jump, and can't leave the green" {
  tab = open_practice()
  drag(tab, (6.5, 11.0), (7.5, 11.0))
  expect all_paces(tab)[0] == "8 · 6L"
  drag(tab, (6.0, 8.0), (-20.0, 8.0))
  expect all_paces(tab)[0] == "8 · 1L"
}

test "another day's marker can be picked or dragged, which chooses that day" {
  flagged = with_flag(with_flag(oblong_green(level()), today, at(5, 8)), today + 3, at(18, 10))
  tab = open_course(course_of([flagged]))
  drag(tab, (18.0, 10.0), (18.2, 10.0))
  expect tab.is_visible("Thursday · Middle right") and tab.is_disabled("Undo")

  drag(tab, (5.0, 8.0), (6.0, 25.0))
  expect tab.is_visible("Monday · Back left") and position(tab) == "25 on, 6 from the left"
}

test "a press on the green brings the flag there, and one off it does nothing" {
  tab = open_practice()
  drag(tab, (27.0, 15.0), (12.0, 15.0))
  expect tab.is_disabled("Undo")
  drag(tab, (22.0, 2.0), (22.0, 2.0))
  expect all_paces(tab)[0] == "2 · 2R"
}

test "Escape, or a touch that's cut short, leaves the flag where it was" {
  tab = open_practice()
  point_to(tab, 5, 8)
  tab.pointer_down()
  point_to(tab, 12, 12)
  tab.press("escape")
  point_to(tab, 13, 13)
  tab.pointer_up()
  expect position(tab) == "8 on, 5 from the left"

  tab.finger_down(css("#map"), 325, 675)
  tab.finger_move(css("#map"), 500, 500)
  expect position(tab) == "15 on, 12 from the left"
  tab.cancel_touch()
  expect position(tab) == "8 on, 5 from the left" and tab.is_disabled("Undo")
}

test "a second finger doesn't take the flag from the first" {
  tab = open_practice()
  tab.finger_down(css("#map"), 325, 675)
  tab.finger_move(css("#map"), 350, 675)
  tab.finger_down(css("#map"), 750, 200, finger: 2)
  tab.finger_up(finger: 2)
  tab.finger_up()
  expect all_paces(tab)[0] == "8 · 6L"
}

test "the arrow keys move the flag a pace at a time, as far as the edge" {
  tab = open_practice()
  for key in ["up", "up", "right", "down"] { tab.press_in(css("#map"), key) }
  expect all_paces(tab)[0] == "9 · 6L"
  for _ in 0..7 { tab.press("left") }
  expect all_paces(tab)[0] == "9 · 1L"
}
