// A small course for the page tests, whose figures can be worked out by hand, and the steps that
// they share.
import json
import test_tabs { BrowserTab, css, open_blank_tab }
import ./rules/fixtures { at, heights_of, level, oblong_green, with_flag }
import ./rules/green { Green, Hole }
import ./rules/plan { Course }
import ./rules/policy { Day }
import ./rules/tournament { RoundCount, Tournament }

// The page's clock starts on Monday, 1 March 2027.
pub const today = 20_878

// Both greens are 24 paces wide and 30 deep. The first is level, and the second climbs 2.2% toward
// the back. Today's flags are at "8 · 5L" and "24 · 6R".
pub fn practice_course() -> Course {
  Course {
    name: "Practice",
    greens: [
      with_flag(oblong_green(level()), today, at(5, 8)),
      with_flag(oblong_green(heights_of((_, y) => 20.0 * y)), today, at(18, 24)),
    ],
  }
}

pub fn course_of(greens: List<Green>) -> Course { Course { name: "Practice", greens } }

// A course whose "Spring Open" starts on this day.
pub fn spring_open(greens: List<Green>, first_day: Day, rounds: RoundCount) -> Course {
  Course {
    ..course_of(greens),
    tournaments: [Tournament { name: "Spring Open", first_day, rounds }],
  }
}

pub fn saved_text(course: Course) -> Text { "\{\"course\":{json.encode(course)}}" }

pub fn saved_course(tab: BrowserTab) -> Course {
  json.parse(tab.stored(:local, "course") else "").at("course").decode<Course>()
}

pub fn open_course(course: Course) -> BrowserTab {
  tab = open_blank_tab()
  tab.store(:local, "course", saved_text(course))
  tab.visit("/")
  tab
}

pub fn open_practice() -> BrowserTab { open_course(practice_course()) }

// Each green's paces for the chosen day.
pub fn all_paces(tab: BrowserTab) -> List<Text> { tab.texts(css(".thumbnail small")) }

pub fn type_paces(tab: BrowserTab, on_paces: Str, across: Str, edge: Str) {
  tab.type("On", on_paces)
  tab.type("Across", across)
  tab.type("From", edge)
  tab.click("Move")
}

pub const edge_distance_field = ".rules [name=edge_margin]"

pub fn apply_edge_distance(tab: BrowserTab, paces: Str) {
  tab.click("Rules")
  tab.type(css(edge_distance_field), paces)
  tab.click("Apply")
}

pub const outline_field = "textarea[name=corners]"
pub const heights_field = "textarea[name=heights]"

pub fn open_figures(tab: BrowserTab) {
  tab.click("Survey")
  tab.click("Type or paste figures")
}

// Replaces one of those two fields for the chosen green.
pub fn save_figures(tab: BrowserTab, field: Str, figures: Str) {
  open_figures(tab)
  tab.type(css(field), figures)
  tab.click("Save")
}

// It's called Dunes, and has one green.
pub fn start_new_course(tab: BrowserTab) {
  tab.click("Course")
  tab.type("New course's name", "Dunes")
  tab.type("Greens", "1")
  tab.click("Start")
  tab.click("Replace")
}

// This stops short of answering "Replace".
pub fn choose_backup(tab: BrowserTab, backup: [u8]) {
  tab.click("Course")
  tab.add_file("backup.json", "application/json", backup)
  tab.type(css("input[type=file]"), "backup.json")
}

pub fn plan_tournament(tab: BrowserTab, name: Str, first_date: Str, rounds: Str) {
  tab.click("Tournaments")
  tab.click("Plan a tournament")
  tab.type("Name", name)
  tab.type("First day", first_date)
  tab.type("Rounds", rounds)
  tab.click("Save")
}

pub fn put_off(tab: BrowserTab, first_date: Str) {
  tab.click("Tournaments")
  tab.click("Put off Spring Open")
  tab.type("New first day", first_date)
  tab.click("Save")
}

// The pins that are saved for a day, in playing order.
pub fn pins_on(tab: BrowserTab, day: Day) -> List<Hole> {
  saved_course(tab).greens.filter_map(green => green.hole_on(day)).filter(it => it.origin == :pin)
}

pub fn verdict(tab: BrowserTab) -> Text { tab.texts(css("#verdict")).join("") }

pub fn position(tab: BrowserTab) -> Text { tab.texts(css("#position")).join("") }

// On a practice green's map a pace is 25 units, and the front left corner is at (200, 875).
pub fn point_to(tab: BrowserTab, across: F64, on_paces: F64) {
  tab.point_at(css("#map"), 200.0 + 25.0 * across, 875.0 - 25.0 * on_paces)
}

pub fn drag(tab: BrowserTab, from: (F64, F64), to: (F64, F64)) {
  point_to(tab, from.0, from.1)
  tab.pointer_down()
  point_to(tab, to.0, to.1)
  tab.pointer_up()
}
