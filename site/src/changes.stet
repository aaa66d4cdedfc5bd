// Every change that the screens can make. Each has a draft of the course made by a function in
// rules/, whose claims say what it leaves alone, and then has that planned and saved.
import widgets/toasts
import ./catching_up { catch_up }
import ./notices
import ./planner
import ./rules/drafts
import ./rules/geometry { Point }
import ./rules/green { Area, Green }
import ./rules/ground { Ground }
import ./rules/plan { Course, Plan }
import ./rules/policy { Day, Policy }
import ./rules/tournament { Tournament }
import ./rules/tournament_drafts
import ./selection
import ./undoing
import ./wording

// This is for changes that leave the holes, the rules, the surveys and the tournaments alone, and
// take away no green and no area.
pub fn change(make_change: fn(edit Course)) -> ignorable Bool {
  adopt(now => drafts.amended(now, make_change))
}

pub fn change_green(make_change: fn(edit Green)) {
  change(course => make_change(edit course.greens[selection.index]))
}

pub fn set_policy(policy: Policy) -> Bool { adopt(now => drafts.with_policy(now, policy)) }

pub fn set_ground(ground: Ground) {
  adopt(now => drafts.with_ground(now, selection.index, ground))
}

pub fn set_exit(exit: Point) { adopt(now => drafts.with_exit(now, selection.index, exit)) }

// Puts the chosen day's flag or pin on the place that's nearest to a spot.
pub fn place_flag(spot: Point) { set_flag(selection.day, spot) }

pub fn lift_flag() { set_flag(selection.day, none) }

fn set_flag(shown_day: Day, spot: Point?) {
  change_day(
    shown_day,
    "its flag wasn't changed",
    now => drafts.with_flag(now, selection.index, shown_day, spot),
  )
}

pub fn propose_pin_again() { propose_again(selection.day, selection.index) }

pub fn propose_round_again(day: Day) { propose_again(day, none) }

fn propose_again(day: Day, only: Size?) {
  change_day(
    day,
    "no pin was proposed",
    now => tournament_drafts.with_pins_proposed(now, day, only),
  ) catch reason {
    toasts.show(wording.refusal(reason), kind: :warning)
  }
}

// Fixes the chosen day's holes for its sheet. If this returns false, the sheet shouldn't be
// printed.
pub fn fix_day() -> Bool {
  shown_day = selection.day
  change_day(shown_day, "its sheet wasn't printed", now => drafts.with_day_printed(now, shown_day))
}

pub fn release_day() {
  shown_day = selection.day
  change_day(shown_day, "it wasn't released", now => drafts.with_day_released(now, shown_day))
}

// `shown_day` is read before catching up, since midnight moves the choice on to the next day.
fn change_day<E>(
  shown_day: Day,
  if_over: Str,
  draft_from: fn(Plan) -> Course fails E,
) -> ignorable Bool {
  is_adopted = adopt(now => {
    if now.has_day(shown_day) { return draft_from(now) }
    toasts.show("That day is over, so {if_over}.", kind: :warning)
    copy now.course
  })

  is_adopted and planner.plan.has_day(shown_day)
}

// Replaces the suggestions for these days. Pins, printed holes and hand-placed flags stay.
pub fn suggest_again(first: Day, last: Day) {
  adopt(now => drafts.without_suggestions(now, first, last))
}

pub fn replace_area(area: Area, replacement: Area?) {
  adopt(now => drafts.with_area_replaced(now, selection.index, area, replacement))
}

pub fn remove_green() -> Bool { adopt(now => drafts.without_green(now, selection.index)) }

// Each of these four fails with a Refusal, and changes nothing, if it isn't allowed.
pub fn add_tournament(name: Str, first_day: Day, rounds: Int) -> Bool {
  adopt(now => tournament_drafts.with_tournament(now, name, first_day, rounds))
}

pub fn rename_tournament(renamed: Tournament, name: Str) -> Bool {
  adopt(now => tournament_drafts.with_tournament_renamed(now, renamed, name))
}

pub fn put_off_tournament(tournament: Tournament, first_day: Day) -> Bool {
  adopt(now => tournament_drafts.with_tournament_put_off(now, tournament, first_day))
}

pub fn remove_tournament(removed: Tournament) -> Bool {
  adopt(now => tournament_drafts.without_tournament(now, removed))
}

pub fn replace_course(course: Course) {
  // It replaces whatever is there, so there's no need to have seen that first.
  catch_up()
  adopt(_ => copy course)
}

// Makes a change as one step that can be undone, and says if other holes had to give way.
// It's private, so that the screens have to go through the drafts' claims. It changes nothing, and
// returns false, if the green, the rules or the tournaments that were shown are out of date.
fn adopt<E>(draft_from: fn(Plan) -> Course fails E) -> ignorable Bool {
  shown = (selection.green.as_entered(), planner.policy, planner.tournaments)
  catch_up()
  if (selection.green.as_entered(), planner.policy, planner.tournaments) != shown {
    toasts.show("Another tab has changed the plan. Check it, and try again.", kind: :warning)
    return false
  }

  draft = draft_from(planner.plan)
  before = planner.show_and_save(draft)
  if planner.plan.course != before.course { undoing.record(before.course) }
  notices.after_change(before, draft, planner.plan)
  true
}
