import test_tabs { BrowserTab, css, role }
import ../practice {
  all_paces, course_of, drag, heights_field, open_course, open_practice, outline_field,
}
import ../rules/fixtures { at, ground_of, oblong, oblong_green }
import ../rules/green { Green }

with test_tabs

fn open_survey() -> BrowserTab {
  tab = open_practice()
  tab.click("Survey")
  tab
}

// The outline and the heights, as the notebook has them.
fn figures(tab: BrowserTab) -> (Text, Text) {
  tab.click("Type or paste figures")
  found = (tab.value(css(outline_field)), tab.value(css(heights_field)))
  tab.click("Cancel")
  found
}

test "dragging a corner reshapes the green, and the paces follow its new edge" {
  tab = open_survey()
  drag(tab, (0.0, 30.0), (-3.75, 30.0))
  expect all_paces(tab)[0] == "8 · 6L" and tab.value("On") == "30"

  tab.type("Across", "-7.5")
  tab.click("Update")
  tab.press_in(css("#map"), "up")
  expect figures(tab).0 == "0, 0\n24, 0\n24, 30\n-7.5, 30.5"
}

test "a shaky click chooses a corner without moving it" {
  tab = open_survey()
  drag(tab, (24.0, 0.0), (24.12, 0.0))
  expect tab.value("Across") == "24" and tab.is_disabled("Undo")
}

test "a point is added between two others, and can be removed down to the last three" {
  tab = open_survey()
  drag(tab, (12.0, 0.0), (12.0, -3.0))
  expect figures(tab).0 == "0, 0\n12, -3\n24, 0\n24, 30\n0, 30"
  tab.click("Remove")
  drag(tab, (24.0, 30.0), (24.0, 30.0))
  tab.click("Remove")
  drag(tab, (0.0, 0.0), (0.0, 0.0))
  tab.click("Remove")
  expect tab.texts(css("form [role=alert]")) == ["An outline needs at least three points."]
  expect figures(tab).0 == "0, 0\n24, 0\n0, 30"
}

test "a drag that would tangle the outline is refused" {
  tab = open_survey()
  drag(tab, (0.0, 0.0), (28.0, 15.0))
  expect tab.has_text(css(".toast"), "can't cross or touch itself") and tab.is_disabled("Undo")
}

test "the exit slides along the edge" {
  tab = open_survey()
  expect tab.attribute(css(".exit"), "transform") == "translate(850 500)"
  drag(tab, (26.0, 15.0), (-2.0, 15.0))
  expect tab.attribute(css(".exit"), "transform") == "translate(150 500)"
}

test "the exit can be typed, and goes to the nearest part of the edge" {
  tab = open_survey()
  expect (tab.value("Exit, across"), tab.value("Exit, on")) == ("24", "15")
  tab.type("Exit, across", "-1.5")
  tab.press("enter")
  expect tab.attribute(css(".exit"), "transform") == "translate(150 500)"
  expect (tab.value("Exit, across"), tab.value("Exit, on")) == ("0", "15")

  tab.type("Exit, on", "61")
  tab.press("enter")
  expect tab.texts(role(:alert)) == ["Give both positions, from -60 to 60 paces."]
}

test "a height is added with a press, then moved, changed and removed" {
  tab = open_course(course_of([oblong_green([])]))
  tab.click("Survey")
  tab.click("Spot heights")
  drag(tab, (6.0, 9.0), (6.0, 9.0))
  expect tab.is_focused("Height, cm")
  tab.type("Height, cm", "12.5")
  tab.press("enter")
  expect figures(tab).1 == "6, 9, 12.5" and tab.value("Height, cm") == ""

  drag(tab, (6.0, 9.0), (8.0, 10.0))
  tab.type("Height, cm", "-3")
  tab.click("Update")
  expect figures(tab).1 == "8, 10, -3"

  drag(tab, (8.0, 10.0), (8.0, 10.0))
  tab.click("Remove")
  expect figures(tab).1 == ""
}

test "a height that's incomplete, or on top of another, is refused" {
  tab = open_survey()
  tab.click("Spot heights")
  tab.click("Add height")
  expect tab.texts(role(:alert)) == ["Give both positions, from -60 to 60 paces."]
  tab.type("Across", "3.5")
  tab.type("On", "3")
  tab.click("Add height")
  expect tab.texts(role(:alert)) == ["Give a height in centimeters."]
  tab.type("Height, cm", "4")
  tab.click("Add height")
  expect tab.texts(role(:alert)) == ["Spot heights have to be at least a pace apart."]
  expect tab.is_disabled("Undo")
}

test "the dot between two close corners can still be picked up" {
  ground = Frozen.of(ground_of(oblong() + [at(0, 2)], []))
  tab = open_course(course_of([Green { ground, exit: at(24, 15) }]))
  tab.click("Survey")
  drag(tab, (0.0, 1.0), (-2.0, 1.0))
  expect figures(tab).0 == "0, 0\n24, 0\n24, 30\n0, 30\n0, 2\n-2, 1"
}

test "nudging a corner out and back leaves the holes where they were" {
  tab = open_survey()
  drag(tab, (0.0, 0.0), (0.0, 0.0))
  for key in ["down", "up", "down", "up", "down", "up"] { tab.press_in(css("#map"), key) }
  expect figures(tab).0 == "0, 0\n24, 0\n24, 30\n0, 30" and all_paces(tab)[0] == "8 · 5L"
}
