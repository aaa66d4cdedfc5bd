import test_tabs { BrowserTab, css, open_tab, role }
import ../practice {
  all_paces, course_of, heights_field, open_course, open_figures, open_practice, outline_field,
  save_figures, saved_course, today, type_paces,
}
import ../rules/fixtures { at, final_area, level, oblong_green, plain_green, with_hole }
import ../rules/green { Green }

with test_tabs

fn open_notebook() -> BrowserTab {
  tab = open_practice()
  open_figures(tab)
  tab
}

test "typed figures become the green, and its flag keeps its spot" {
  tab = open_notebook()
  expect tab.value(css(outline_field)) == "0, 0\n24, 0\n24, 30\n0, 30"
  tab.type(css(outline_field), "-2, -3\n20, -3\n20, 22\n-2, 22")
  tab.type(css(heights_field), "0, 0, 10\n10, 0, 10\n0, 10, 35\n10, 10, 35")
  tab.click("Save")
  expect tab.texts(css("#extent")) == ["4 points on the outline, and 4 spot heights."]

  // The exit has come in to the new right edge, at (20, 15).
  expect tab.attribute(css(".exit"), "transform") == "translate(859.1 320.6)"
  tab.click("Spot heights")
  expect tab.texts(css(".height")) == ["10", "10", "35", "35"]
  expect all_paces(tab)[0] == "11 · 7L"

  // The green climbs 25 cm in ten paces, which is 2.73%.
  tab.click("Flags")
  expect tab.is_visible("2.8% at most, and the limit is 3.0%")
}

test "correcting a height leaves a saved area and a resting cup closed" {
  set_time_limit(120s)
  area = final_area(at(18, 24), 3, today + 9)
  green = Green { ..oblong_green(level()), areas: [area] }
  tab = open_course(course_of([with_hole(green, today - 9, at(6, 6), :suggested)]))
  open_figures(tab)
  tab.type(css(heights_field), tab.value(css(heights_field)).replace("24, 30, 0", "24, 30, 0.5"))
  tab.click("Save")
  expect tab.is_enabled("Undo")

  tab.click("Flags")
  tab.click("Suggest this day again")
  tab.reload()
  type_paces(tab, "24", "6", "right")
  expect tab.texts(css(".checks .problem span")) == ["Inside Final"]
  type_paces(tab, "6", "6", "left")
  expect tab.texts(css(".checks .problem span"))
    == ["Near the cup of Feb 20, which is still recovering"]
}

test "figures that make no sense are refused, and stay to be corrected" {
  tab = open_notebook()
  tab.type(css(outline_field), "0, 0\n24\n0, 30")
  tab.click("Save")
  expect tab.is_visible("Line 2 of the outline should be two figures from -60 to 60.")

  tab.type(css(outline_field), "0, 0\n24, 0\n0, 30\n24, 30")
  tab.click("Save")
  expect tab.is_visible("The outline can't cross or touch itself.")
  expect tab.value(css(outline_field)) == "0, 0\n24, 0\n0, 30\n24, 30"
  tab.click("Cancel")
  expect tab.is_disabled("Undo") and tab.count(role(:dialog)) == 0
}

test "a blank line counts when a line of the spot heights is named" {
  tab = open_course(course_of([plain_green()]))
  before = saved_course(tab)
  save_figures(tab, heights_field, "0,0,0\n\n24,0")
  expect tab.texts(css("dialog [role=alert]"))
    == ["Line 3 of the spot heights should be two figures from -60 to 60, and then a height."]

  expect saved_course(tab) == before
}

test "saving the figures as they are changes nothing" {
  tab = open_notebook()
  tab.click("Save")
  expect tab.is_disabled("Undo")
}

test "without heights, the suggestions become stopgaps" {
  tab = open_notebook()
  tab.type(css(heights_field), "")
  tab.click("Save")
  expect tab.has_text(css(".panel"), "No hole can be suggested until the slope is known.")
  tab.click("Flags")
  tab.click("Friday")
  expect tab.has_text(css("#verdict"), "only a stopgap")
}

test "the figures of a green that another tab has removed don't replace the next green's" {
  tab = open_notebook()
  second = saved_course(tab).greens[1]
  other = open_tab("/")
  other.click("Survey")
  other.click("Remove this green")

  tab.click("Save")
  expect saved_course(tab).greens == [second]
}

test "an outline that gives today's flag new paces warns that the sheet has changed" {
  tab = open_notebook()
  tab.type(css(outline_field), "-1, 0\n24, 0\n24, 30\n-1, 30")
  tab.click("Save")
  expect all_paces(tab)[0] == "8 · 6L"
    and tab.has_text(css(".toasts"), "Today's sheet has changed.")
}

test "Escape asks before it discards what was typed" {
  tab = open_notebook()
  tab.type(css(heights_field), "1, 1, 1")
  tab.press("escape")
  tab.click("Go back")
  expect tab.value(css(heights_field)) == "1, 1, 1"
}
