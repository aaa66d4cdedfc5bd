import test_tabs { BrowserTab, css }
import ../practice { all_paces, apply_edge_distance, course_of, open_course, open_practice }
import ../rules/fixtures { oblong_green }

with test_tabs

// A field's label has its hint in it too.
fn field(section: Int, label: Int) -> Text {
  css(".rules section:nth-child({section}) label:nth-of-type({label}) input")
}

fn open_rules() -> BrowserTab {
  tab = open_practice()
  tab.click("Rules")
  tab
}

test "stricter rules move the suggestions, and mark the flags that break them" {
  tab = open_rules()
  tab.type(field(1, 1), "9")
  expect tab.is_visible("These changes aren't applied yet.")
  tab.click("Apply")
  expect tab.is_visible("These are the rules in force.")

  tab.click("Flags")
  expect tab.texts(css(".checks .problem span")) == ["5.0 paces away, and needs 9"]
  tab.click("Tuesday")
  expect tab.value("Across").to_int() is some(across) and across >= 9
  expect tab.is_visible("Suggested, and fair")
}

test "each field sets its own rule" {
  tab = open_rules()
  for (section, label, text) in [
    (1, 2, "2.1"), (1, 3, "2"), (2, 1, "14"), (2, 2, "4"), (2, 3, "80"),
  ] {
    tab.type(field(section, label), text)
  }

  tab.type("Sunday", "0")
  tab.click("Apply")
  expect (tab.stored(:local, "course") else "").contains(
    `"edge_margin":4,"max_slope":21,"gentle_radius":2,"rest_days":14,"rest_radius":4,"wear_limit":80,"rounds":[70,110,120,110,140,190,0]`
  )

  tab.click("Undo")
  expect tab.value(field(1, 2)) == "3" and tab.value("Sunday") == "170"
}

test "a figure that's out of range or missing stops the form" {
  for text in ["11", "0", "", "4.5"] {
    tab = open_rules()
    tab.type("Monday", "5")
    tab.type(field(1, 1), text)
    tab.click("Apply")
    expect tab.is_disabled("Undo") and tab.count(css("input:invalid")) == 1
    tab.close()
  }
}

test "moving today's stopgap warns that the sheet has changed" {
  tab = open_course(course_of([oblong_green([])]))
  printed = all_paces(tab)
  apply_edge_distance(tab, "6")
  tab.click("Flags")
  expect all_paces(tab) != printed and tab.has_text(css(".toasts"), "Today's sheet has changed.")
}

test "leaving before Apply asks, and discarding keeps the old rules" {
  tab = open_rules()
  tab.type(field(1, 1), "5")
  tab.click("Sheet")
  expect not tab.is_visible(css(".paper"))
  tab.click("Discard")
  expect tab.is_visible(css(".paper"))
  tab.click("Rules")
  expect tab.value(field(1, 1)) == "4"
}
