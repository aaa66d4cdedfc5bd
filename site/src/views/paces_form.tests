import test_tabs { css }
import ../practice { open_practice, position, type_paces }

with test_tabs

test "typed paces move the flag, and are turned round to start from the nearer side" {
  tab = open_practice()
  type_paces(tab, "14", "19", "left")
  expect position(tab) == "14 on, 5 from the right"
  expect (tab.value("On"), tab.value("Across"), tab.value("From")) == ("14", "5", "right")
}

test "paces that are missing or lead off the green are refused" {
  tab = open_practice()
  type_paces(tab, "31", "5", "left")
  expect tab.is_visible("Those paces lead off the green.")
  type_paces(tab, "", "5", "left")
  expect tab.is_visible("Give both numbers of paces.")
  expect position(tab) == "8 on, 5 from the left" and tab.is_disabled("Undo")
}

test "half-typed paces don't follow to another green" {
  tab = open_practice()
  tab.type("On", "99")
  tab.click("Green 2")
  expect tab.value("On") == "24"
}

test "a flag on a later suggestion moves that one away" {
  tab = open_practice()
  tab.click("Wednesday")
  (taken, on_paces, across, edge) =
    (position(tab), tab.value("On"), tab.value("Across"), tab.value("From"))
  tab.click("Tuesday")
  type_paces(tab, on_paces, across, edge)
  expect position(tab) == taken and tab.has_text(css(".toast"), "changed position.")
  expect not tab.has_text(css(".toast"), "Today's sheet")

  tab.click("Wednesday")
  expect position(tab) != taken and tab.is_visible("Suggested, and fair")
}

test "a flag can be handed back to the planner, and a suggestion kept" {
  tab = open_practice()
  type_paces(tab, "1", "1", "left")
  tab.click("Suggest a spot instead")
  expect tab.is_visible("Suggested, and fair")
  suggested = position(tab)
  tab.click("Keep it here")
  expect tab.is_visible("Placed by hand, and fair") and position(tab) == suggested
}
