import test_tabs { css, open_tab }

with test_tabs

test "the first visit shows a sample course, with a hole on every green" {
  tab = open_tab("/")
  expect tab.texts(css("h1")) == ["Larchwood Country Club"]
  expect tab.count(css(".thumbnail circle")) == 18
  expect tab.count(css(".flag")) == 1 and tab.count(css(".other-day")) == 6
}

test "the map follows the green and the day that are chosen" {
  tab = open_tab("/")
  tab.click("Green 12")
  tab.click("Friday")
  expect tab.texts(css(".flag text")) == ["12"]
  expect not tab.texts(css(".other-day")).has("Fri")
  paces = tab.texts(css(".paces text")).join(" · ").replace(" on", "")
  expect tab.texts(css(".thumbnail[aria-pressed=true] small")) == [paces]
}
