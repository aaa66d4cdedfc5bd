// Changes that are overtaken between being shown and being made: by another tab, by midnight or by
// the first half of a double click.
import test_tabs { BrowserTab, css, open_tab, wait }
import ./practice {
  course_of, heights_field, open_course, pins_on, plan_tournament, saved_course, saved_text,
  spring_open, today, type_paces,
}
import ./rules/fixtures {
  at, final_area, ground_of, level, oblong, oblong_green, plain_green, with_flag,
}
import ./rules/green { Area, Green }
import ./rules/plan { Course, Plan }
import ./rules/policy { Policy }
import ./rules/tournament_drafts

with test_tabs

// Each way of changing one green. A dialog stays open while the page changes behind it.
table Gesture | screen: Str | is_in_dialog: Bool {
  move_flag   | "Flags"     | false
  lift_flag   | "Flags"     | false
  add_area    | "Areas"     | true
  edit_area   | "Areas"     | true
  remove_area | "Areas"     | false
  type_survey | "Survey"    | true
  add_height  | "Survey"    | false
  rename      | "Survey"    | false
  remove      | "Survey"    | false
}

fn Gesture.begin(self, tab: BrowserTab) {
  tab.click(@screen)
  match self {
    :add_area => tab.click("Close for repair")
    :edit_area => {
      tab.click("Edit Final")
      tab.type("Name", "Open")
    }
    :type_survey => {
      tab.click("Type or paste figures")
      tab.type(css(heights_field), "1, 1, 1")
    }
    :add_height => {
      tab.click("Spot heights")
      for field in ["Across", "On", "Height, cm"] { tab.type(field, "1") }
    }
    :rename => tab.type("Name of green 1", "Alps")
    else => {}
  }
}

fn Gesture.finish(self, tab: BrowserTab) {
  match self {
    :move_flag => type_paces(tab, "10", "6", "left")
    :lift_flag => tab.click("Suggest a spot instead")
    :add_area | :edit_area | :type_survey => tab.click("Save")
    :remove_area => tab.click("Remove Final")
    :add_height => tab.click("Add height")
    :rename => tab.press("enter")
    :remove => tab.click("Remove this green")
  }
}

// They're alike but for their names, so a change that's meant for one would work on the next.
fn three_greens() -> Course {
  area = final_area(at(18, 6), 2, today + 9)
  flagged = with_flag(with_flag(oblong_green(level()), today, at(5, 8)), today + 1, at(12, 22))
  Plan.of(
    course_of(["A", "B", "C"].map(name => Green { ..flagged, name, areas: [area] })),
    today,
  ).course
}

const before = three_greens()

type OtherTab = removes_the_green | surveys_the_green

fn OtherTab.course(self) -> Course {
  var course = copy before
  match self {
    :removes_the_green => _ = course.greens.remove(0)
    :surveys_the_green => course.greens[0].set_ground(ground_of(oblong(), level()[1..]))
  }

  course
}

test "a change isn't made to a green that another tab has changed since it was shown" {
  set_time_limit(120s)
  (gesture, theirs) = (each(Gesture.all), each(OtherTab.all).course())
  is_heard = gesture.is_in_dialog and each(false, true)
  tab = open_course(before)
  gesture.begin(tab)
  tab.store(:local, "course", saved_text(theirs), is_heard: is_heard)
  gesture.finish(tab)
  expect saved_course(tab) == theirs and tab.screen().contains("Another tab has changed")

  // What was typed is still there, and having been told, they can go ahead.
  if gesture.is_in_dialog {
    expect tab.texts(css("dialog [role=alert]")) == [
      "Another tab has changed this green since you opened this. Save again to go ahead anyway.",
    ]
    gesture.finish(tab)
    expect saved_course(tab).greens[0] != theirs.greens[0]
  }
}

test "a change is still made if another tab has only changed another green" {
  set_time_limit(120s)
  gesture = each(Gesture.all)
  var theirs = copy before
  theirs.greens[2].name = "Theirs"

  tab = open_course(before)
  gesture.begin(tab)
  tab.store(:local, "course", saved_text(theirs), is_heard: false)
  gesture.finish(tab)
  greens = saved_course(tab).greens
  expect greens[0] != before.greens[0] and greens.last()?.name == "Theirs"
}

test "rules that another tab has set aren't put back by a form that hadn't heard" {
  theirs = Course { ..before, policy: Policy { max_slope: 20 } }
  tab = open_course(before)
  tab.click("Rules")
  tab.type("Monday", "5")
  tab.store(:local, "course", saved_text(theirs), is_heard: false)
  tab.click("Apply")
  expect saved_course(tab) == theirs and not tab.screen().contains("follows the new rules")
}

test "a change that's made as Monday ends moves neither Monday's flag nor Tuesday's" {
  set_time_limit(120s)
  gesture = each(Gesture.all)
  tab = open_course(before)

  // The page looks at the date on the half minute, so ten seconds past midnight it hasn't noticed.
  wait(30s)
  tab.reload()
  gesture.begin(tab)
  wait(15h - 20s)
  gesture.finish(tab)

  green = saved_course(tab).greens[0]
  expect green.hole_on(today + 7) is not none
  expect [today, today + 1].all(day => green.hole_on(day) == before.greens[0].hole_on(day))
  expect tab.screen().contains("That day is over") == (gesture.screen == "Flags")
}

test "a double click does no more than a click, where another button takes the first one's place" {
  set_time_limit(120s)
  (place, button) = each(
    ("Areas", "Remove Final"),
    ("Survey", "Remove this green"),
    ("Monday", "Suggest a spot instead"),
    ("Friday", "Keep it here"),
  )

  var course = copy before
  course.greens[0].areas.push(Area { ..before.greens[0].areas[0], name: "Open" })
  tab = open_course(course)
  tab.click(place)
  tab.click(button)
  clicked = saved_course(tab)

  tab.click("Undo")
  tab.double_click(button)
  expect clicked != course and saved_course(tab) == clicked
}

fn with_a_tournament() -> Course {
  Plan.of(spring_open([plain_green()], today + 1, 2), today).course
}

test "a pin isn't changed or printed if another tab has removed its tournament" {
  set_time_limit(120s)
  ours = with_a_tournament()
  theirs = Plan.of(Course { ..ours, tournaments: [] }, today).course
  tab = open_course(ours)
  tab.click("Tuesday")
  tab.store(:local, "course", saved_text(theirs), is_heard: false)
  match each("Move", "Propose this pin again", "Propose this round again", "Print") {
    "Print" => tab.press("ctrl+p")
    button => tab.click(button)
  }

  expect saved_course(tab) == theirs and tab.screen().contains("Another tab has changed")
}

test "two tabs can't both plan a round for one day" {
  set_time_limit(120s)
  (theirs, is_heard) = (with_a_tournament(), each(false, true))
  tab = open_course(course_of([plain_green()]))
  tab.click("Tournaments")
  tab.click("Plan a tournament")
  tab.type("Name", "Cup")
  tab.type("First day", "2027-03-03")
  tab.store(:local, "course", saved_text(theirs), is_heard: is_heard)
  if not is_heard {
    tab.click("Save")
    expect tab.texts(css("dialog [role=alert]"))
      == ["Another tab has changed the plan. Save again to go ahead anyway."]
  }

  tab.click("Save")
  expect tab.is_visible("Wednesday, Mar 3 has a round already.") and saved_course(tab) == theirs
}

test "a rename waits to be asked again if another tab has renamed the tournament" {
  set_time_limit(120s)
  var theirs = with_a_tournament()
  tab = open_course(theirs)
  tab.click("Tournaments")
  tab.click("Rename Spring Open")
  tab.type("Name", "Ours")
  theirs.tournaments[0].name = "Theirs"
  tab.store(:local, "course", saved_text(theirs), is_heard: each(false, true))
  tab.click("Save")
  expect saved_course(tab) == theirs and tab.has_text(css("dialog"), "Another tab has")
  tab.click("Save")
  expect tab.texts(css(".tournaments h3")) == ["Ours"]
}

fn put_off_elsewhere(course: Course, first_day: Int) -> Course {
  plan = Plan.of(course, today)
  Plan.of(
    tournament_drafts.with_tournament_put_off(plan, course.tournaments[0], first_day),
    today,
  ).course
}

test "if another tab has put the tournament off, a change to it waits to be asked again" {
  set_time_limit(120s)
  theirs = put_off_elsewhere(with_a_tournament(), today + 4)
  (tab, is_renaming) = (open_course(with_a_tournament()), each(false, true))
  tab.click("Tournaments")
  if is_renaming {
    tab.click("Rename Spring Open")
    tab.type("Name", "Ours")
  } else {
    tab.click("Put off Spring Open")
    tab.type("New first day", "2027-03-10")
  }

  tab.store(:local, "course", saved_text(theirs), is_heard: each(false, true))
  tab.click("Save")
  expect saved_course(tab) == theirs and tab.has_text(css("dialog"), "Another tab has")
  expect is_renaming or tab.has_text(css("dialog"), "is to start on Friday, Mar 5.")

  tab.click("Save")
  first_day = if is_renaming { today + 4 } else { today + 9 }
  expect tab.texts(css(".tournaments h3")) == [if is_renaming { "Ours" } else { "Spring Open" }]
  expect pins_on(tab, first_day)[0].place == theirs.greens[0].hole_on(today + 4)?.place
}

test "a round that another tab prints, or a midnight, stops a tournament from being put off" {
  set_time_limit(120s)
  (first, second) = (open_course(spring_open([plain_green()], today, 2)), open_tab("/"))
  first.click("Tournaments")
  first.click("Put off Spring Open")
  is_printed = each(false, true)
  if is_printed { second.press("ctrl+p") } else { wait(16h) }
  saved = saved_course(first)
  first.click("Save")
  expect saved_course(first) == saved
  expect first.has_text(css("dialog"), if is_printed { "is printed." } else { "has been played." })
}

test "a round that another tab prints while the question is up stops the removal" {
  set_time_limit(120s)
  (first, second) = (open_course(with_a_tournament()), open_tab("/"))
  first.click("Tournaments")
  first.click("Remove Spring Open")
  second.click("Wednesday")
  second.press("ctrl+p")
  first.click("Remove")
  expect first.has_text(css(".toasts"), "wasn't removed") and pins_on(first, today + 2).size == 1
}

test "a tournament isn't planned for a day that has just begun" {
  set_time_limit(120s)
  tab = open_course(with_a_tournament())
  wait(30s)
  tab.reload()
  wait(15h - 20s)
  plan_tournament(tab, "Cup", "2027-03-02", "1")
  expect tab.is_visible("The first day has to be tomorrow or later.")
}
