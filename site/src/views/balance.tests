import test_tabs { css, open_tab }
import ../practice { all_paces, course_of, open_course, today, type_paces }
import ../rules/fixtures { at, level, oblong_green, with_flag }

with test_tabs

test "the balance counts each third, and notices when one has too many" {
  spots = [at(5, 5), at(6, 6), at(12, 7), at(19, 25)]
  tab = open_course(course_of(spots.map(spot => with_flag(oblong_green(level()), today, spot))))
  expect tab.texts(css(".depth")) == ["Back 1", "Middle 0", "Front 3"]
  expect tab.texts(css(".side")) == ["Left 2", "Center 1", "Right 1"]
  expect tab.name_of(css(".zone.current")) == "Front left: 2"
    and tab.count(css(".zone.current i")) == 2
  expect tab.is_visible("Uneven")

  type_paces(tab, "15", "5", "left")
  expect tab.texts(css(".depth")) == ["Back 1", "Middle 1", "Front 2"]
    and tab.is_visible("Balanced")
}

test "suggesting a day again evens it up round the flags that were placed by hand" {
  tab = open_tab("/")
  for green in [1, 3, 7, 12] {
    tab.click("Green {green}")
    type_paces(tab, "6", "5", "left")
  }

  expect tab.is_visible("Uneven")
  tab.click("Suggest this day again")
  expect tab.texts(css(".depth")) == ["Back 6", "Middle 6", "Front 6"]
  expect [0, 2, 6, 11].all(index => all_paces(tab)[index] == "6 · 5L")
}
