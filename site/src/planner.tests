import test_tabs { BrowserTab, css, open_blank_tab, open_tab, role, wait }
import ./practice {
  all_paces, course_of, open_course, open_practice, practice_course, saved_course, saved_text,
  today, type_paces,
}
import ./rules/fixtures { at, heights_on, level, oblong_green, with_hole }
import ./wording { short_paces }

with test_tabs

test "a saved course is shown in place of the sample" {
  tab = open_practice()
  expect tab.texts(css("h1")) == ["Practice"] and all_paces(tab) == ["8 · 5L", "24 · 6R"]
}

test "if a saved suggestion is past the readings, it moves on opening, with a notice" {
  half = oblong_green(heights_on([0.0, 5.0, 10.0, 15.0], _ => 0))
  tab = open_course(course_of([with_hole(half, today, at(12, 21), :suggested)]))
  expect all_paces(tab) != ["21 · 12L"]
  expect tab.has_text(css(".toasts"), "1 hole changed position. Today's sheet has changed.")
  tab.reload()
  expect tab.count(css(".toast")) == 0
}

test "left open overnight, the page moves on a day and keeps the holes that it planned" {
  tab = open_practice()
  tab.click("Tuesday")
  planned = all_paces(tab)
  tab.click("Monday")

  wait(16h)
  days = tab.texts(css(".days button"))
  expect days.size == 7 and days[0] == "Today Mar 2" and days[6] == "Mon Mar 8"
  expect all_paces(tab) == planned
}

test "the sample's holes are remembered from one day's visit to the next" {
  first_visit = open_tab("/")
  first_visit.click("Wednesday")
  planned = all_paces(first_visit)
  first_visit.close()

  wait(48h)
  expect all_paces(open_tab("/")) == planned
}

test "today is the day where the course is, and not in UTC" {
  tab = open_blank_tab()
  tab.set_time_zone("Pacific/Honolulu")
  tab.visit("/")
  expect tab.texts(css(".days button"))[0] == "Today Feb 28"
}

test "the page follows what another tab saves" {
  tab = open_tab("/")
  tab.click("Green 18")
  tab.store(:local, "course", saved_text(practice_course()))
  expect all_paces(tab) == ["8 · 5L", "24 · 6R"] and tab.texts(css(".flag text")) == ["2"]
}

test "a save that can't be read is reported, and left alone" {
  tab = open_blank_tab()
  tab.store(:local, "course", "\{\"course\": 7}")
  tab.visit("/")
  expect tab.has_text(role(:alert), "couldn't be read")
  expect tab.stored(:local, "course") == "\{\"course\": 7}"
}

test "changes are saved, and can be undone and redone in order" {
  tab = open_practice()
  expect tab.is_disabled("Undo")
  type_paces(tab, "10", "6", "left")
  type_paces(tab, "11", "7", "right")
  type_paces(tab, "11", "7", "right")
  tab.click("Undo")
  expect all_paces(tab)[0] == "10 · 6L"
  tab.click("Undo")
  expect all_paces(tab)[0] == "8 · 5L" and tab.is_disabled("Undo")
  tab.click("Redo")
  tab.reload()
  expect all_paces(tab)[0] == "10 · 6L"
}

test "two tabs that both make changes keep each other's, and can't undo them" {
  (first, second) = (open_practice(), open_tab("/"))
  type_paces(first, "10", "6", "left")
  second.click("Green 2")
  type_paces(second, "20", "9", "left")
  expect all_paces(first) == ["10 · 6L", "20 · 9L"] and all_paces(second) == all_paces(first)
  expect first.is_disabled("Undo") and second.is_enabled("Undo")
}

test "a tab that slept through another's save doesn't overwrite it" {
  tab = open_practice()
  tab.store(
    :local,
    "course",
    saved_text(Course { ..practice_course(), name: "Renamed" }),
    is_heard: false,
  )
  type_paces(tab, "10", "6", "left")
  tab.reload()
  expect tab.texts(css("h1")) == ["Renamed"] and all_paces(tab)[0] == "10 · 6L"
}

test "yesterday's changes can't be undone, since that hole has been cut" {
  tab = open_practice()
  type_paces(tab, "10", "6", "left")
  wait(16h)
  expect tab.is_disabled("Undo")
}

// Takes some steps on Monday, and waits until ten seconds past midnight. The page only looks at the
// date on the half minute, so it's as if it had been asleep.
fn open_unaware_of_midnight(steps: fn(BrowserTab)) -> BrowserTab {
  tab = open_course(course_of([oblong_green(level())]))
  wait(30s)
  tab.reload()
  steps(tab)
  wait(15h - 20s)
  expect tab.texts(css(".days button"))[0] == "Today Mar 1"
  tab
}

test "coming back to the page moves it on to the new day, and saves the new week" {
  tab = open_unaware_of_midnight(it => it.hide())
  tab.show()
  expect tab.texts(css(".days button"))[0] == "Today Mar 2"
  expect saved_course(tab).greens[0].hole_on(today + 7) is not none
}

type Waking = shown | timer | reloaded | undone
type OtherSave = missing | heard | unheard

test "however the page learns of a new day, the holes that it shows are saved" {
  set_time_limit(120s)
  (waking, other_save) = (each(Waking.all), each(OtherSave.all))
  tab = open_unaware_of_midnight(it => if waking == :shown { it.hide() })
  if other_save != :missing {
    renamed = Course { ..saved_course(tab), name: "Renamed" }
    tab.store(:local, "course", saved_text(renamed), is_heard: other_save == :heard)
  }

  match waking {
    :shown => tab.show()
    :timer => wait(1m)
    :reloaded => tab.reload()
    :undone => tab.press("ctrl+z")
  }

  expect tab.texts(css(".days button"))[0] == "Today Mar 2"
  tab.click("Monday")
  saved = saved_course(tab)
  expect saved.greens[0].hole_on(today + 7) is some(hole)
    and all_paces(tab) == [short_paces(hole.place.paces)]
  expect saved.name == if other_save == :missing { "Practice" } else { "Renamed" }
}

test "an undo or a redo just after midnight can't change the hole that was cut" {
  set_time_limit(120s)
  command = each("Undo", "Redo")
  tab = open_unaware_of_midnight(it => {
    type_paces(it, "10", "6", "left")
    type_paces(it, "20", "6", "left")
    if command == "Redo" { it.click("Undo") }
  })

  cut = saved_course(tab).greens[0].hole_on(today)
  tab.click(command)
  expect cut is not none and saved_course(tab).greens[0].hole_on(today) == cut
}

test "suggesting a day again just as it ends doesn't forget its cups" {
  tab = open_unaware_of_midnight(_ => {})
  cut = saved_course(tab).greens[0].hole_on(today)
  tab.click("Suggest this day again")
  expect tab.texts(css(".days button"))[0] == "Today Mar 2"
  expect cut is not none and saved_course(tab).greens[0].hole_on(today) == cut
}

test "keeping Monday's hole just as Monday ends doesn't move Tuesday's flag" {
  tab = open_unaware_of_midnight(it => {
    it.click("Tuesday")
    type_paces(it, "15", "12", "left")
    it.click("Monday")
  })

  tab.click("Keep it here")
  expect all_paces(tab) == ["15 · 12L"] and tab.texts(css(".days button"))[0] == "Today Mar 2"
}

test "a flag isn't lost when the device's date goes back" {
  tab = open_practice()
  tab.click("Sunday")
  type_paces(tab, "21", "4", "left")
  tab.close()

  away = open_blank_tab()
  away.set_time_zone("Pacific/Honolulu")
  away.visit("/")
  expect away.texts(css(".days button"))[0] == "Today Feb 28" and away.count(css(".other-day")) == 6
  away.click("Areas")
  expect away.count(css(".other-day")) == 7
  away.close()

  home = open_blank_tab()
  home.set_time_zone("UTC")
  home.visit("/")
  home.click("Sunday")
  expect all_paces(home)[0] == "21 · 4L" and home.has_text(css("#verdict"), "Placed by hand")
}

test "when the browser can't save, the page says so and keeps the change on the screen" {
  tab = open_practice()
  tab.set_storage_full(true)
  type_paces(tab, "10", "6", "left")
  expect tab.has_text(role(:alert), "couldn't be saved")
  wait(5m)
  expect all_paces(tab)[0] == "10 · 6L"
}
