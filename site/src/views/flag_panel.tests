import test_tabs { BrowserTab, css }
import ../practice { course_of, open_course, open_practice, saved_course, today, type_paces }
import ../rules/fixtures { at, heights_on, level, oblong_green, with_flag }

with test_tabs

fn details(tab: BrowserTab) -> List<Text> { tab.texts(css(".checks span")) }

fn problems(tab: BrowserTab) -> List<Text> { tab.texts(css(".checks .problem b")) }

test "a fair flag's figures are shown, with no warnings" {
  tab = open_practice()
  tab.click("Green 2")
  expect tab.texts(css("#position")) == ["24 on, 6 from the right"]
  expect tab.is_visible("Monday · Back right") and tab.is_visible("Placed by hand, and fair")
  expect details(tab) == [
    "6.0 paces away, and needs 4",
    "2.2% at most, and the limit is 3.0%",
    "Clear of them",
    "None recovering within 3 paces",
    "0% of the wear limit",
  ]
  expect problems(tab).is_empty() and tab.count(css(".warning-mark")) == 0
}

test "an unfair flag says why, and marks its green and its day" {
  after_sunday = with_flag(oblong_green(level()), today - 1, at(5, 8))
  tab = open_course(course_of([with_flag(after_sunday, today, at(3, 8)), oblong_green(level())]))
  expect tab.is_visible("Placed by hand, but not fair")
  expect problems(tab) == ["Edge", "Old cups", "Foot traffic"]
  expect details(tab)[3] == "Near the cup of Feb 28, which is still recovering"

  // That's three quarters of Sunday's 170 rounds.
  expect details(tab)[4] == "127% of the wear limit"
  expect tab.texts(css(".days .warning-mark")) == ["1"]
  expect tab.texts(css(".thumbnail:has(.warning-mark) b")) == ["1"]

  tab.click("Tuesday")
  expect tab.is_visible("Suggested, and fair") and tab.count(css(".rail .warning-mark")) == 0
}

test "a green with no heights gets a stopgap, and says so" {
  tab = open_course(course_of([oblong_green([])]))
  expect tab.has_text(css("#verdict"), "only a stopgap") and problems(tab) == ["Slope"]
  expect details(tab)[1] == "Unknown, with too few spot heights here"
  expect tab.count(css(".days .warning-mark")) == 7
}

test "no hole is suggested, and no flag is fair, past where the readings stop" {
  tab = open_course(course_of([oblong_green(heights_on([0.0, 5.0, 10.0, 15.0], _ => 0))]))
  holes = saved_course(tab).greens[0].holes
  expect holes.count(hole => hole.origin == :suggested and hole.place.paces.on <= 15) == 7

  type_paces(tab, "15", "12", "left")
  expect tab.is_visible("Placed by hand, and fair")
  type_paces(tab, "16", "12", "left")
  expect problems(tab) == ["Slope"] and details(tab)[1] == "Unknown, with too few spot heights here"
}
