import test_tabs { css, open_tab }
import ./practice { all_paces, open_practice, point_to, position, type_paces }
import ./screens { Screen }

with test_tabs

test "the first visit shows a sample course, with a hole on every green" {
  tab = open_tab("/")
  expect tab.texts(css("h1")) == ["Larchwood Country Club"]
  expect tab.count(css(".thumbnail circle")) == 18
  expect tab.count(css(".flag")) == 1 and tab.count(css(".other-day")) == 6
}

test "the map follows the green and the day that are chosen" {
  tab = open_tab("/")
  tab.click("Green 12")
  tab.click("Friday")
  expect tab.texts(css(".flag text")) == ["12"]
  expect not tab.texts(css(".other-day")).has("Fri")
  paces = tab.texts(css(".paces text")).join(" · ").replace(" on", "")
  expect tab.texts(css(".thumbnail[aria-pressed=true] small")) == [paces]
}

test "the sample invites you to start your own course, and your own doesn't" {
  tab = open_tab("/", browser: "first visit")
  tab.click("start your own")
  expect tab.is_visible("New course's name")
  expect not open_practice().is_visible("start your own")
}

test "the keys go through the greens and the days, and undo" {
  tab = open_practice()
  tab.press("p")
  expect position(tab) == "24 on, 6 from the right"
  for key in ["n", ",", ",", "."] { tab.press(key) }
  expect tab.attribute("Tuesday", "aria-pressed") == "true"

  tab.press(",")
  type_paces(tab, "10", "6", "left")
  tab.press("ctrl+z")
  expect all_paces(tab)[0] == "8 · 5L"
  tab.press("ctrl+shift+z")
  expect all_paces(tab)[0] == "10 · 6L"

  tab.press("ctrl+p")
  expect tab.is_visible(css(".paper"))
  tab.press("?")
  expect tab.is_visible("How it works")
}

test "going to another green in the middle of a drag moves no flag" {
  tab = open_practice()
  point_to(tab, 5, 8)
  tab.pointer_down()
  point_to(tab, 12, 12)
  tab.press("n")
  tab.pointer_up()
  expect all_paces(tab) == ["8 · 5L", "24 · 6R"] and position(tab) == "24 on, 6 from the right"
}

test "every screen fits a phone" {
  tab = open_tab("/")
  tab.resize(360, 740)
  for screen in Screen.all {
    tab.click(screen.label)
    expect not tab.overflows_horizontally(css("html"))
  }
}

test "clicking and typing at random breaks nothing" {
  set_time_limit(5m)
  open_practice().run_random_steps(300)
}
