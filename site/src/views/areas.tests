import test_tabs { BrowserTab, css, role, wait }
import ../practice {
  course_of, drag, open_course, open_practice, point_to, saved_course, today, type_paces,
}
import ../rules/fixtures { at, level, oblong_green, with_hole }
import ../rules/geometry { Point }

with test_tabs

fn save_area(tab: BrowserTab, name: Str, radius: Str, date: Str) {
  tab.click("Save for a tournament")
  tab.type("Name", name)
  tab.type("Radius in paces", radius)
  tab.type("Day of the tournament", date)
  tab.click("Save")
}

fn open_areas() -> BrowserTab {
  tab = open_practice()
  tab.click("Areas")
  tab
}

test "suggestions leave a saved area until its day has passed" {
  tab = open_areas()
  expect tab.is_visible("This green has none.")
  save_area(tab, "Open", "10", "2027-03-04")
  expect tab.texts(css(".panel li small")) == ["Through Mar 4, radius 10 paces"]
  expect tab.attribute(css(".area"), "transform") == "translate(500 500)"
  expect tab.attribute(css(".area circle"), "r") == "250"

  tab.click("Flags")
  for day in ["Tuesday", "Wednesday", "Thursday"] {
    tab.click(day)
    (some(on_paces), some(across)) =
      (tab.value("On").to_float(), tab.value("Across").to_float()) else panic("no paces")
    expect (on_paces - 15.0).hypot(across - 12.0) > 10.0 and tab.count(css(".area")) == 1
  }

  tab.click("Friday")
  expect tab.count(css(".area")) == 0
}

test "a flag in a tournament's area is only fair on the day" {
  tab = open_areas()
  save_area(tab, "Open", "4", "2027-03-04")
  tab.click("Flags")
  tab.click("Wednesday")
  type_paces(tab, "15", "12", "left")
  expect tab.texts(css(".checks .problem span")) == ["Inside Open"]

  tab.click("Undo")
  tab.click("Thursday")
  type_paces(tab, "15", "12", "left")
  expect tab.is_visible("Inside Open") and tab.is_visible("Placed by hand, and fair")
}

test "an area is dragged, stepped, changed and removed" {
  tab = open_areas()
  save_area(tab, "Open", "3", "2027-03-20")
  drag(tab, (13.0, 16.0), (7.0, 24.0))
  tab.press("right")
  expect tab.attribute(css(".area"), "transform") == "translate(375 300)"

  point_to(tab, 7, 23)
  tab.pointer_down()
  point_to(tab, 20, 5)
  tab.press("escape")
  tab.pointer_up()
  tab.click("Edit Open")
  tab.type("Name", "Final")
  tab.click("Save")
  expect tab.texts(css(".area")) == ["Final, to Mar 20"]
  expect tab.attribute(css(".area"), "transform") == "translate(375 300)"

  tab.click("Remove Final")
  expect tab.count(css(".area")) == 0 and tab.is_visible("This green has none.")
}

test "an area that makes no sense is refused, and Cancel leaves nothing behind" {
  tab = open_areas()
  for (name, radius, date, message) in [
    (" ", "3", "2027-03-04", "Give the area a name."),
    ("Open", "16", "2027-03-04", "The radius has to be from 1 to 15 paces."),
    ("Open", "3", "", "Choose a date."),
    ("Open", "3", "1927-03-04", "Check the year."),
    ("Open", "3", "2027-02-28", "That day has already passed."),
  ] {
    save_area(tab, name, radius, date)
    expect tab.texts(css("dialog [role=alert]")) == [message]
    tab.click("Cancel")
  }

  // The field itself stops a year that's only half typed.
  save_area(tab, "Open", "3", "0027-03-04")
  expect tab.count(css("dialog input:invalid")) == 1
  tab.click("Cancel")
  expect tab.is_disabled("Undo") and tab.count(role(:dialog)) == 0
}

test "an area that has ended is still listed, but not drawn" {
  tab = open_areas()
  save_area(tab, "Open", "3", "2027-03-01")
  wait(16h)
  expect tab.is_visible("Ended on Mar 1") and tab.count(css(".area")) == 0
}

test "of two areas that are just alike, the arrow keys keep moving the same one" {
  tab = open_areas()
  for _ in 0..2 { save_area(tab, "Open", "3", "2027-03-20") }
  for _ in 0..2 { tab.press_in(css("#map"), "right") }
  expect tab.attribute(css(".area.chosen"), "transform") == "translate(550 500)"
  expect tab.attribute(css(".area:not(.chosen)"), "transform") == "translate(500 500)"
}

fn open_with_suggestion(spot: Point) -> BrowserTab {
  tab = open_course(course_of([with_hole(oblong_green(level()), today, spot, :suggested)]))
  tab.click("Areas")
  tab
}

test "closing the ground under today's suggestion warns that the sheet has changed" {
  tab = open_with_suggestion(at(6, 8))
  tab.click("Close for repair")
  expect tab.is_visible("Close an area for repair")
  tab.type("Last day of rest", "2027-03-01")
  tab.click("Save")
  expect not tab.has_text(css(".toasts"), "Today's sheet")

  drag(tab, (12.0, 15.0), (6.0, 8.0))
  expect tab.has_text(css(".toasts"), "changed position. Today's sheet has changed.")
}

test "a new area of any size starts clear of today's hole, wherever that is" {
  set_time_limit(120s)
  (spot, radius) = (each(at(12, 15), at(11, 14), at(12, 18), at(5, 5)), each("1", "3", "15"))
  tab = open_with_suggestion(spot)
  save_area(tab, "Open", radius, "2027-03-20")

  green = saved_course(tab).greens[0]
  expect green.hole_on(today)?.place.spot == spot
  expect green.areas.size == 1 and green.ground.outline.contains(green.areas[0].center)
}
