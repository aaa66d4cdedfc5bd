// Worked examples, down to the very places that are chosen. A change to what the planner prefers
// shows up here first.
import test_tabs { BrowserTab, css, open_tab }
import ./practice {
  all_paces, heights_field, outline_field, plan_tournament, start_new_course, type_paces, verdict,
}

with test_tabs

test "the README's first green goes as it says" {
  set_time_limit(120s)
  tab = open_tab("/")
  start_new_course(tab)
  tab.click("Type or paste figures")
  tab.type(css(outline_field), "0, 0\n24, 0\n24, 30\n0, 30")
  tab.type(
    css(heights_field),
    "2, 5, 0\n12, 5, 0\n22, 5, 0\n2, 15, 15\n12, 15, 15\n22, 15, 15\n2, 25, 30\n12, 25, 30\n22, 25, 30",
  )

  expect tab.is_checked("Curve the edge through the points")
  for target in ["Curve the edge through the points", "Save", "Flags"] { tab.click(target) }
  expect verdict(tab) == "Suggested, and fair" and tab.count(css(".warning-mark")) == 0

  type_paces(tab, "18", "6", "left")
  expect verdict(tab) == "Placed by hand, and fair" and all_paces(tab) == ["18 · 6L"]
  expect tab.is_visible("1.7% at most, and the limit is 3.0%")

  for target in ["Sheet", "Print"] { tab.click(target) }
  expect tab.texts(css(".paper .figures > *")) == ["18 on", "6 L", "30 deep"]
}

fn first_six(tab: BrowserTab) -> Text { all_paces(tab)[..6].join(", ") }

test "the sample's holes for a first visit on March 1" {
  expect first_six(open_tab("/")) == "12 · 9R, 28 · 5R, 6 · 6L, 23 · 7L, 22 · 7R, 5 · 7L"
}

test "the sample's holes for Saturday, when they're suggested again with Sunday printed" {
  set_time_limit(120s)
  tab = open_tab("/")
  tab.click("Sunday")
  tab.press("ctrl+p")
  for target in ["Week", "Suggest again from tomorrow", "Flags", "Saturday"] { tab.click(target) }
  expect first_six(tab) == "7 · 5R, 21 · 5L, 22 · 7L, 16 · 13L, 5 · 5L, 7 · 5R"
}

test "the sample's pins for a tournament at the weekend" {
  set_time_limit(120s)
  tab = open_tab("/")
  plan_tournament(tab, "Cup", "2027-03-06", "2")
  expect tab.texts(css(".balance .badge")) == ["Balanced", "Balanced"]
  expect tab.texts(css(".pins")) == ["All fair", "All fair"]
  tab.click("Pins for round 2 of Cup")
  expect first_six(tab) == "14 · 4L, 32 · 7L, 10 · 7R, 20 · 5R, 13 · 8L, 7 · 5L"
}
