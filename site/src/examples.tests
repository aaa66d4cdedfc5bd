// Worked examples, down to the very places that are chosen. A change to what the planner prefers
// shows up here first.
import test_tabs { BrowserTab, css, open_tab }
import ./practice { all_paces, plan_tournament }

with test_tabs

fn first_six(tab: BrowserTab) -> Text { all_paces(tab)[..6].join(", ") }

test "the sample's holes for a first visit on March 1" {
  expect first_six(open_tab("/")) == "12 · 9R, 28 · 5R, 6 · 6L, 23 · 7L, 22 · 7R, 5 · 7L"
}

test "the sample's holes for Saturday, when they're suggested again with Sunday printed" {
  set_time_limit(120s)
  tab = open_tab("/")
  tab.click("Sunday")
  tab.press("ctrl+p")
  for target in ["Week", "Suggest again from tomorrow", "Flags", "Saturday"] { tab.click(target) }
  expect first_six(tab) == "7 · 5R, 21 · 5L, 22 · 7L, 16 · 13L, 5 · 5L, 7 · 5R"
}

test "the sample's pins for a tournament at the weekend" {
  set_time_limit(120s)
  tab = open_tab("/")
  plan_tournament(tab, "Cup", "2027-03-06", "2")
  expect tab.texts(css(".balance .badge")) == ["Balanced", "Balanced"]
  expect tab.texts(css(".pins")) == ["All fair", "All fair"]
  tab.click("Pins for round 2 of Cup")
  expect first_six(tab) == "14 · 4L, 32 · 7L, 10 · 7R, 20 · 5R, 13 · 8L, 7 · 5L"
}
