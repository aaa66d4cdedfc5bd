import test_tabs { BrowserTab, css, open_tab, role }
import ../practice {
  all_paces, apply_edge_distance, choose_backup, course_of, open_course, open_practice,
  saved_course, start_new_course, today, type_paces,
}
import ../rules/fixtures { level_green, oblong_green, plain_green }
import ../rules/green { Green, Hole }

with test_tabs

test "a new course starts with blank greens to survey, and can be undone" {
  tab = open_practice()
  tab.click("Course")
  expect tab.is_disabled("Start")
  tab.type("New course's name", " Dunes ")
  tab.type("Greens", "3")
  tab.click("Start")
  tab.click("Replace")
  expect tab.texts(css("h1")) == ["Dunes"] and all_paces(tab).size == 3
  expect tab.is_visible("8 points on the outline, and 0 spot heights.")
  tab.click("Undo")
  expect all_paces(tab) == ["8 · 5L", "24 · 6R"]
}

fn step_flag(tab: BrowserTab, times: Int) {
  tab.click("Flags")
  for i in 0..times {
    tab.press_in(css("#map"), if i % 2 == 0 { "up" } else { "down" })
  }
}

test "Undo brings back a course that was replaced 300 changes ago" {
  set_time_limit(5m)
  tab = open_tab("/")
  sample = saved_course(tab)
  start_new_course(tab)
  step_flag(tab, 300)
  while tab.is_enabled("Undo") { tab.click("Undo") }
  expect saved_course(tab).name == sample.name
  expect saved_course(tab) == sample
}

type Loss = new_course | sample_course | green | tournament

// A history that's given no limit of its own keeps 1,000 steps.
test "whatever Undo is promised to bring back, it does, however many changes follow" {
  set_time_limit(15m)
  (loss, changes) =
    each((Loss.new_course, 1100), (:sample_course, 101), (:green, 101), (:tournament, 101))
  tab = open_course(practice.spring_open([level_green(12, 12), level_green(10, 10)], today + 20, 1))
  before = saved_course(tab)
  match loss {
    :new_course => start_new_course(tab)
    :sample_course => for target in ["Course", "Load the sample course", "Replace"] {
      tab.click(target)
    }
    :green => for target in ["Survey", "Remove this green"] { tab.click(target) }
    :tournament => for target in ["Tournaments", "Remove Spring Open", "Remove"] {
      tab.click(target)
    }
  }

  step_flag(tab, changes)
  for _ in 0..=changes { tab.press("ctrl+z") }
  expect tab.is_disabled("Undo") and saved_course(tab) == before
}

test "nothing is replaced unless that's confirmed" {
  tab = open_practice()
  tab.click("Course")
  tab.click("Load the sample course")
  tab.click("Cancel")
  tab.type("Name", "Practice Ground")
  tab.click("Rename")
  tab.click("Close")
  expect tab.texts(css("h1")) == ["Practice Ground"] and all_paces(tab).size == 2
}

test "renaming the course leaves its rules and every survey as they were" {
  tab = open_practice()
  apply_edge_distance(tab, "5")
  before = saved_course(tab)

  tab.click("Course")
  tab.type("Name", "Practice Ground")
  tab.click("Rename")
  expect before.policy.edge_margin == 5
  expect saved_course(tab) == Course { ..before, name: "Practice Ground" }
}

test "a backup brings the whole week to another browser" {
  tab = open_practice()
  tab.click("Saturday")
  type_paces(tab, "21", "4", "left")
  tab.click("Course")
  tab.click("Download a backup")
  [backup] = tab.downloads() else panic("there should be one download")
  expect backup.name == "hole-plan-2027-03-01.json"

  other = open_tab("/", browser: "office")
  other.click("Saturday")
  choose_backup(other, backup.body)
  other.click("Replace")
  expect all_paces(other) == all_paces(tab) and all_paces(other)[0] == "21 · 4L"
}

test "a file that isn't a backup is refused" {
  tab = open_practice()
  choose_backup(tab, `{"name": "None", "greens": []}`.bytes)
  expect tab.texts(role(:alert)) == ["That file isn't a backup from this planner."]
  expect tab.texts(css("h1")) == ["Practice"]
}

// Chooses the backup of a green that has a hole on each of these days.
fn choose_backup_with_holes(tab: BrowserTab, days: [Int]) {
  green = oblong_green([])
  holes = days.map(day => Hole { day, place: green.ground.places[0], origin: :suggested })
  backup = Course { name: "Edited", greens: [Green { ..green, holes }] }
  choose_backup(tab, json.encode(backup).bytes)
}

test "a backup is either refused, or opens with at most one hole on any day" {
  set_time_limit(120s)
  (count, first, step) = (each(2, 100, 500, 994, 1000), each(today - 3, today + 7), each(-1, 0, 1))
  tab = open_course(course_of([oblong_green([])]))
  choose_backup_with_holes(tab, List.filled_by(count, i => first + step * i))

  // The planner could have written these itself.
  if count <= 100 and step != 0 { expect tab.is_visible("Replace") }

  if tab.is_visible("Replace") {
    tab.click("Replace")
    days = saved_course(tab).greens[0].holes.map(hole => hole.day)
    expect tab.texts(css("h1")) == ["Edited"] and Set.of(days).size == days.size
  } else {
    expect tab.texts(role(:alert)) == ["That file isn't a backup from this planner."]
  }
}

test "greens are named, added and removed, down to the last" {
  tab = open_practice()
  tab.click("Survey")
  tab.click("Green 2")
  tab.type("Name of green 2", "Alps")
  tab.click("Green 1")
  expect tab.value("Name of green 1") == ""
  tab.click("Remove this green")
  expect all_paces(tab) == ["24 · 6R"] and tab.is_disabled("Remove this green")

  tab.click("Add a green")
  expect tab.value("Name of green 2") == ""
  tab.click("Sheet")
  expect tab.texts(css(".paper h3")) == ["1 Alps", "2"]
}

test "a thirty-sixth green is chosen when it's added, and is the last that can be" {
  set_time_limit(120s)
  tab = open_course(course_of(List.filled(35, plain_green())))
  for target in ["Survey", "Add a green"] { tab.click(target) }
  expect tab.attribute("Green 36", "aria-pressed") == "true" and tab.is_disabled("Add a green")
}

test "a backup brings a tournament to another browser, with its pins and its printed round" {
  tab = open_course(practice.spring_open([oblong_green([])], today + 40, 2))
  for _ in 0..8 { tab.press(".") }
  type_paces(tab, "21", "4", "left")
  tab.press("ctrl+p")
  tab.click("Course")
  tab.click("Download a backup")
  [backup] = tab.downloads() else panic("there should be one download")

  other = open_tab("/", browser: "office")
  choose_backup(other, backup.body)
  other.click("Replace")
  expect saved_course(other) == saved_course(tab)
  expect saved_course(other).printed_paces(today + 41, 0)?.on == 21
}

test "a backup is refused if two rounds share a day, or there's no room for their pins" {
  set_time_limit(120s)
  (count, apart, is_opened) = each((2, 3, false), (75, 4, true), (300, 4, false))
  tournaments = List.filled_by(count, i => tournament.Tournament {
    name: "Cup",
    first_day: today + i * apart,
    rounds: 4,
  })

  backup = Course { name: "Edited", greens: [level_green(4, 4)], tournaments }
  tab = open_practice()
  choose_backup(tab, json.encode(backup).bytes)
  expect tab.is_visible("Replace") == is_opened
  if is_opened {
    tab.click("Replace")
    expect saved_course(tab).greens[0].holes.size == 300
  }
}
