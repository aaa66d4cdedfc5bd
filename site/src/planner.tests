import test_tabs { css, open_blank_tab, open_tab, role, wait }
import ./practice { all_paces, open_practice, practice_course, saved_text }

with test_tabs

test "a saved course is shown in place of the sample" {
  tab = open_practice()
  expect tab.texts(css("h1")) == ["Practice"] and all_paces(tab) == ["8 · 5L", "24 · 6R"]
}

test "left open overnight, the page moves on a day and keeps the holes that it planned" {
  tab = open_practice()
  tab.click("Tuesday")
  planned = all_paces(tab)
  tab.click("Monday")

  wait(16h)
  days = tab.texts(css(".days button"))
  expect days.size == 7 and days[0] == "Today Mar 2" and days[6] == "Mon Mar 8"
  expect all_paces(tab) == planned
}

test "the sample's holes are remembered from one day's visit to the next" {
  first_visit = open_tab("/")
  first_visit.click("Wednesday")
  planned = all_paces(first_visit)
  first_visit.close()

  wait(48h)
  expect all_paces(open_tab("/")) == planned
}

test "today is the day where the course is, and not in UTC" {
  tab = open_blank_tab()
  tab.set_time_zone("Pacific/Honolulu")
  tab.visit("/")
  expect tab.texts(css(".days button"))[0] == "Today Feb 28"
}

test "the page follows what another tab saves" {
  tab = open_tab("/")
  tab.click("Green 18")
  tab.store(:local, "course", saved_text(practice_course()))
  expect all_paces(tab) == ["8 · 5L", "24 · 6R"] and tab.texts(css(".flag text")) == ["2"]
}

test "a save that can't be read is reported, and left alone" {
  tab = open_blank_tab()
  tab.store(:local, "course", "\{\"course\": 7}")
  tab.visit("/")
  expect tab.has_text(role(:alert), "couldn't be read")
  expect tab.stored(:local, "course") == "\{\"course\": 7}"
}
