import test_tabs { css, open_tab, role }
import ./practice {
  all_paces, course_of, open_course, open_practice, point_to, position, today, type_paces,
}
import ./rules/fixtures { at, level, oblong_green, repair_area, with_flag }
import ./rules/green { Green }
import ./screens { Screen }

with test_tabs

test "the first visit shows a sample course, with a hole on every green" {
  tab = open_tab("/")
  expect tab.texts(css("h1")) == ["Larchwood Country Club"]
  expect tab.count(css(".thumbnail circle")) == 18
  expect tab.count(css(".flag")) == 1 and tab.count(css(".other-day")) == 6
}

test "the map follows the green and the day that are chosen" {
  tab = open_tab("/")
  tab.click("Green 12")
  tab.click("Friday")
  expect tab.texts(css(".flag text")) == ["12"]
  expect not tab.texts(css(".other-day")).has("Fri")
  paces = tab.texts(css(".paces text")).join(" · ").replace(" on", "")
  expect tab.texts(css(".thumbnail[aria-pressed=true] small")) == [paces]
}

test "every screen marks a stopgap and an unfair flag, on their day alone" {
  set_time_limit(120s)
  (flat, wednesday) = (oblong_green(level()), today + 2)
  whole = repair_area(at(12, 15), 15, today)
  tab = open_course(course_of([
    flat,
    Green { ..flat, areas: [whole] },
    with_flag(flat, today, at(12, 15)),
    with_flag(flat, wednesday, at(2, 15)),
    oblong_green([]),
  ]))

  expect tab.texts(css(".days .warning-mark")) == ["2", "1", "2", "1", "1", "1", "1"]
  for (i, day, unfair_green) in [(0, "Monday", "2"), (2, "Wednesday", "4")] {
    marked: List<Text> = [unfair_green, "5"]
    tab.click(day)
    expect tab.texts(css(".thumbnail:has(.warning-mark) b")) == marked
    for number in ["1", "2", "3", "4", "5"] {
      tab.click("Green {number}")
      expect tab.is_visible(css(".flag.unfair")) == marked.has(number)
      expect tab.is_visible(css("#verdict.unfair")) == marked.has(number)
    }

    // That was the last green, which has a stopgap on its other six days too.
    expect tab.count(css(".other-day.unfair")) == 6

    tab.click("Week")
    expect tab.texts(css("tr:has(td:nth-child({i + 2}) [aria-label='Not fair']) .green b"))
      == marked

    tab.click("Sheet")
    expect tab.texts(css(".paper li:has(strong) h3")) == marked
    expect tab.texts(css(".paper strong")) == ["Not fair", "Not fair"]
    expect tab.texts(role(:alert)) == ["The holes on greens {unfair_green} and 5 aren't fair."]
    tab.click("Flags")
  }
}

test "the sample invites you to start your own course, and your own doesn't" {
  tab = open_tab("/", browser: "first visit")
  tab.click("start your own")
  expect tab.is_visible("New course's name")
  expect not open_practice().is_visible("start your own")
}

test "the keys go through the greens and the days, and undo" {
  tab = open_practice()
  tab.press("p")
  expect position(tab) == "24 on, 6 from the right"
  for key in ["n", ",", ",", "."] { tab.press(key) }
  expect tab.attribute("Tuesday", "aria-pressed") == "true"

  tab.press(",")
  type_paces(tab, "10", "6", "left")
  tab.press("ctrl+z")
  expect all_paces(tab)[0] == "8 · 5L"
  tab.press("ctrl+shift+z")
  expect all_paces(tab)[0] == "10 · 6L"

  tab.press("ctrl+p")
  expect tab.is_visible(css(".paper"))
  tab.press("?")
  expect tab.is_visible("How it works")
}

test "going to another green in the middle of a drag moves no flag" {
  tab = open_practice()
  point_to(tab, 5, 8)
  tab.pointer_down()
  point_to(tab, 12, 12)
  tab.press("n")
  tab.pointer_up()
  expect all_paces(tab) == ["8 · 5L", "24 · 6R"] and position(tab) == "24 on, 6 from the right"
}

test "every screen fits a phone" {
  set_time_limit(120s)
  tab = open_tab("/")
  if each(false, true) {
    practice.plan_tournament(tab, "Championship".repeat(6), "2027-03-02", "4")
    tab.press(".")
  }

  tab.resize(360, 740)
  for screen in Screen.all {
    tab.click(screen.label)
    expect not tab.overflows_horizontally(css("html"))
      and not tab.overflows_horizontally(css("[role=tablist]"))
  }
}

test "clicking and typing at random breaks nothing" {
  set_time_limit(5m)
  open_practice().run_random_steps(300)
}
