// What the page says about the turf that a pin holds.
import test_tabs { BrowserTab, css, open_blank_tab, wait }
import ./practice { open_course, saved_course, spring_open, today, type_paces, verdict }
import ./rules/fixtures { at, days_marked, plain_green, with_pin }

with test_tabs

fn problems(tab: BrowserTab) -> List<Text> { tab.texts(css(".checks .problem span")) }

test "a flag that's too near a pin isn't fair, names the tournament, and marks the pin" {
  (days_ahead, across) = (each(10, 11), each("9", "8"))
  day = today + days_ahead
  tab = open_course(spring_open([with_pin(plain_green(), day, at(12, 15))], day, 1))
  type_paces(tab, "15", across, "left")
  if days_ahead == 10 and across == "9" {
    expect verdict(tab) == "Placed by hand, but not fair. It spoils a pin for Spring Open."
    expect problems(tab) == ["Within 3 paces of the Spring Open pin of Mar 11"]
    expect days_marked(saved_course(tab).greens[0]).has(day)
  } else {
    expect verdict(tab) == "Placed by hand, and fair"
    expect not days_marked(saved_course(tab).greens[0]).has(day)
  }

  expect tab.is_visible("Held turf") == (days_ahead == 10)
}

test "the flag whose walk brings a pin to the wear limit isn't fair, and the one before it is" {
  set_time_limit(120s)
  open_blank_tab().close()
  wait(5 * 24h)
  tab = open_course(spring_open([with_pin(plain_green(), today + 7, at(12, 5))], today + 7, 1))
  type_paces(tab, "20", "12", "left")
  tab.click("Sunday")
  expect verdict(tab) == "Suggested, and fair" and tab.count(css(".warning-mark")) == 0

  type_paces(tab, "10", "12", "left")
  expect verdict(tab) == "Placed by hand, but not fair. It spoils a pin for Spring Open."
  expect problems(tab) == ["Brings the Spring Open pin of Mar 8 to 119% of the wear limit"]
  expect days_marked(saved_course(tab).greens[0]).sorted() == [today + 6, today + 7]

  type_paces(tab, "10", "5", "left")
  expect tab.count(css(".warning-mark")) == 0
  tab.click("Suggest a spot instead")
  expect verdict(tab) == "Suggested, and fair" and tab.count(css(".warning-mark")) == 0
}
