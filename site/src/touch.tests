// A finger on the maps, on a phone's screen.
import test_tabs { BrowserTab, css, open_blank_tab }
import ./practice { all_paces, course_of, saved_course, saved_text, today }
import ./rules/fixtures { at, plain_green, repair_area, with_flag }
import ./rules/green { Green }

with test_tabs

// Today's flag is at "8 · 5L" and Thursday's at "10 · 6R", with the other days' along the back.
// There's an area round "14 · 6L".
fn open_on_phone() -> BrowserTab {
  area = repair_area(at(6, 14), 2, today)
  var green = with_flag(Green { ..plain_green(), areas: [area] }, today, at(5, 8))
  for days in 1..7 {
    spot = if days == 3 { at(18, 10) } else { at(F64(4 * days - 2), 27) }
    green = with_flag(green, today + days, spot)
  }

  tab = open_blank_tab()
  tab.add_touch_screen()
  tab.resize(390, 800)
  tab.store(:local, "course", saved_text(course_of([green])))
  tab.visit("/")
  tab
}

// On this map a pace is 25 units of 1,000, and the front left corner is at (200, 875).
fn touch(tab: BrowserTab, across: F64, on_paces: F64) -> (F64, F64) {
  (x, y) = (200.0 + 25.0 * across, 875.0 - 25.0 * on_paces)
  tab.finger_down(css("#map"), x, y)
  (x, y)
}

// The swipe is in pixels. It returns how far the page scrolled.
fn swipe(tab: BrowserTab, from: (F64, F64), right: F64 = 0.0, up: F64 = 150.0) -> F64 {
  map = tab.bounding_box(css("#map"))
  (x, y) = touch(tab, from.0, from.1)
  tab.finger_move(css("#map"), x + right * 1000.0 / map.width, y - up * 1000.0 / map.width)
  tab.finger_up()
  map.y - tab.bounding_box(css("#map")).y
}

test "a swipe over bare turf scrolls the page and changes nothing" {
  set_time_limit(120s)
  tab = open_on_phone()
  before = saved_course(tab)
  tab.click(each("Flags", "Areas", "Survey"))
  expect swipe(tab, (15.0, 3.0)) > 50.0 and saved_course(tab) == before
}

test "a finger drags the flag without scrolling, and a tap on bare turf brings it there" {
  set_time_limit(120s)
  tab = open_on_phone()
  expect swipe(tab, (5.0, 8.0)) == 0.0 and all_paces(tab) == ["24 · 5L"]

  _ = touch(tab, 15, 3)
  tab.finger_up()
  expect all_paces(tab) == ["3 · 9R"]
}

fn open_screen(screen: Str) -> BrowserTab {
  tab = open_on_phone()
  tab.click(if screen == "Spot heights" { "Survey" } else { screen })
  if screen == "Spot heights" { tab.click(screen) }
  tab
}

test "no swipe that starts away from what can be dragged changes anything, even for a moment" {
  set_time_limit(5m)

  // After the turf and the rough come the marks that are only shown on that screen.
  (screen, starts) = each(
    ("Flags", [(15.0, 3.0), (27.0, 9.0), (5.0, 15.0), (12.0, -2.0)]),
    ("Areas", [(15.0, 3.0), (27.0, 9.0), (5.0, 8.0), (18.0, 10.0)]),
    ("Survey", [(15.0, 3.0), (27.0, 9.0), (6.0, 12.0), (0.0, 6.0)]),
    ("Spot heights", [(15.0, 3.0), (27.0, 9.0), (0.0, 15.0), (12.0, -2.0)]),
  )

  tab = open_screen(screen)
  (before, shown) = (saved_course(tab), tab.screen())
  for start in starts {
    _ = touch(tab, start.0, start.1)
    expect tab.screen() == shown
    tab.cancel_touch()

    // The page has nowhere to go sideways or from its top, and those swipes aren't taps either.
    expect swipe(tab, start, right: -60.0, up: 0.0) == 0.0 and swipe(tab, start, up: -60.0) == 0.0
    expect swipe(tab, start, up: 80.0) > 30.0 and swipe(tab, start, up: -120.0) < -30.0
    expect saved_course(tab) == before and tab.screen() == shown
  }
}

test "whatever can be dragged, a finger drags it just as the mouse does, and doesn't scroll" {
  set_time_limit(5m)
  (screen, start) = each(
    ("Flags", (5.0, 8.0)),  // The cup, its cloth, Thursday's mark, and just beside that.
    ("Flags", (6.5, 11.0)),
    ("Flags", (18.0, 10.0)),
    ("Flags", (18.0, 8.6)),
    ("Areas", (7.0, 15.0)),
    ("Survey", (24.0, 0.0)),  // A corner, the dot between two, and the exit.
    ("Survey", (24.0, 15.0)),
    ("Survey", (12.0, -2.0)),
    ("Spot heights", (12.0, 12.0)),
  )

  tab = open_screen(screen)
  before = saved_course(tab)
  pace_pixels = tab.bounding_box(css("#map")).width / 40.0
  expect swipe(tab, start, right: 2.0 * pace_pixels, up: 4.0 * pace_pixels) == 0.0
  by_finger = saved_course(tab)

  tab.click("Undo")
  expect by_finger != before and saved_course(tab) == before
  practice.drag(tab, start, (start.0 + 2.0, start.1 + 4.0))
  expect saved_course(tab) == by_finger
}

test "a finger just beside an earlier day's mark drags it, though the old cup that it's on goes" {
  set_time_limit(120s)
  tab = open_on_phone()
  tab.click("Friday")
  expect swipe(tab, (18.0, 8.6)) == 0.0 and all_paces(tab) == ["26 · 6R"]
  expect tab.attribute("Thursday", "aria-pressed") == "true"
}

test "a tap on Survey starts a reading there, or chooses one" {
  set_time_limit(120s)
  tab = open_screen("Spot heights")
  for (across, on_paces) in [(15, 3), (12, 6)] {
    _ = touch(tab, F64(across), F64(on_paces))
    tab.finger_up()
    expect (tab.value("Across"), tab.value("On")) == ("{across}", "{on_paces}")
    tab.scroll_by(css("#map"), 0, -800)
  }
}
