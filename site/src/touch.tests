// A finger on the maps, on a phone's screen.
import test_tabs { BrowserTab, css, open_blank_tab }
import ./practice { all_paces, course_of, saved_course, saved_text, today }
import ./rules/fixtures { at, plain_green, with_flag }
import ./rules/green { Area, Green }

with test_tabs

// Today's flag is at "8 · 5L" and Thursday's at "10 · 6R", with the other days' along the back.
// There's an area round "14 · 6L".
fn open_on_phone() -> BrowserTab {
  area = Area { name: "Final", purpose: :repair, center: at(6, 14), radius: 2, last_day: today }
  var green = with_flag(Green { ..plain_green(), areas: [area] }, today, at(5, 8))
  for days in 1..7 {
    spot = if days == 3 { at(18, 10) } else { at(F64(4 * days - 2), 27) }
    green = with_flag(green, today + days, spot)
  }

  tab = open_blank_tab()
  tab.add_touch_screen()
  tab.resize(390, 800)
  tab.store(:local, "course", saved_text(course_of([green])))
  tab.visit("/")
  tab
}

// On this map a pace is 25 units of 1,000, and the front left corner is at (200, 875).
fn touch(tab: BrowserTab, across: F64, on_paces: F64) -> (F64, F64) {
  (x, y) = (200.0 + 25.0 * across, 875.0 - 25.0 * on_paces)
  tab.finger_down(css("#map"), x, y)
  (x, y)
}

// The swipe is in pixels. It returns how far the page scrolled.
fn swipe(tab: BrowserTab, from: (F64, F64), right: F64 = 0.0, up: F64 = 150.0) -> F64 {
  map = tab.bounding_box(css("#map"))
  (x, y) = touch(tab, from.0, from.1)
  tab.finger_move(css("#map"), x + right * 1000.0 / map.width, y - up * 1000.0 / map.width)
  tab.finger_up()
  map.y - tab.bounding_box(css("#map")).y
}

test "a swipe over bare turf scrolls the page and changes nothing" {
  set_time_limit(120s)
  tab = open_on_phone()
  before = saved_course(tab)
  tab.click(each("Flags", "Areas", "Survey"))
  expect swipe(tab, (15.0, 3.0)) > 50.0 and saved_course(tab) == before
}

test "a finger drags the flag without scrolling, and a tap on bare turf brings it there" {
  set_time_limit(120s)
  tab = open_on_phone()
  expect swipe(tab, (5.0, 8.0)) == 0.0 and all_paces(tab) == ["24 · 5L"]

  _ = touch(tab, 15, 3)
  tab.finger_up()
  expect all_paces(tab) == ["3 · 9R"]
}
