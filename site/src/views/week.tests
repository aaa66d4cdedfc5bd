import test_tabs { BrowserTab, css, open_tab }
import ../practice { all_paces, course_of, open_course, open_practice, position, today, type_paces }
import ../rules/fixtures { at, level, oblong_green, with_flag }

with test_tabs

fn column(tab: BrowserTab, day: Int) -> List<Text> {
  tab.texts(css("td:nth-child({day + 2}) .hole"))
}

test "the week has the same holes as each day, and a press opens one" {
  tab = open_practice()
  tab.click("Friday")
  type_paces(tab, "2", "9", "right")
  friday = all_paces(tab)

  tab.click("Week")
  expect tab.texts(css("thead th"))[..3] == ["Green", "Mon, Mar 1", "Tue, Mar 2"]
  expect column(tab, 0) == ["8 · 5L", "24 · 6R"] and column(tab, 4) == friday
  expect tab.texts(css(".hole.unfair")) == ["2 · 9R"]

  // The second green's flag is at the back right.
  dot = css(".hole:has([aria-label='Placed by hand']) circle[cx='15'][cy='5']")
  expect tab.count(dot) == 1
  tab.click(css(".hole", text: "24 · 6R"))
  expect position(tab) == "24 on, 6 from the right" and tab.is_visible("Monday · Back right")
}

test "an uneven day is named" {
  tab = open_course(
    course_of(List.filled(3, with_flag(oblong_green(level()), today + 2, at(5, 5))))
  )
  tab.click("Week")
  expect tab.texts(css("#week-balance")) == ["Uneven on Wednesday."]
}

test "suggesting the week again leaves today alone" {
  tab = open_tab("/")
  tab.click("Week")
  (monday, sunday) = (column(tab, 0), column(tab, 6))
  tab.click("Suggest again from tomorrow")
  expect monday.size == 18 and column(tab, 0) == monday and column(tab, 6) != sunday
  expect tab.is_visible("Every day is balanced over the course.")
}
