// All that a greenkeeper can do to a plan, for tests to take in a random order. Their figures are
// drawn freely, and brought into range here.
import ./drafts
import ./fixtures { at, level_course, level_green, repair_area, with_flag }
import ./geometry { Point }
import ./green { AreaRadius }
import ./plan { Course, Plan }
import ./policy { Day, Policy }
import ./tournament { RoundCount, rounds_from }
import ./tournament_drafts {
  with_pins_proposed, with_tournament, with_tournament_put_off, without_tournament,
}

// One that names no green is about the first.
pub type Step =
  | flag(day: u8, x: u8, y: u8)
  | give_up(day: u8, green: u8)
  | suggest_again(first: u8)
  | area(x: u8, y: u8, radius: AreaRadius)
  | rules(Policy)
  | add_green
  | remove_green(u8)
  | wait(days: u8)
  | print(day: u8)
  | release(day: u8)
  | tournament(day: u8, rounds: RoundCount)
  | pin(day: u8, x: u8, y: u8)
  | propose(day: u8, is_whole_round: Bool)
  | put_off(days: u8)
  | remove_tournament

pub const level_pair = level_course(2)

// This is the green that a step adds.
pub const small_green = level_green(14, 20, columns: 3, rows: 4)

pub fn somewhere(x: u8, y: u8) -> Point { at(F64(x % 25), F64(y % 31)) }

// A step that's refused, or that has nothing to work on, changes nothing.
pub fn after_step(plan: Plan, step: Step) -> Plan {
  draft = (draft_for(plan, step) catch _ { return copy plan }) else return copy plan
  Plan.of(draft, if step is :wait(days) { plan.today + days % 12 } else { plan.today })
}

fn draft_for(plan: Plan, step: Step) -> Course? {
  (today, count) = (plan.today, plan.course.greens.size)
  match step {
    :flag(day, x, y) => {
      var course = copy plan.course
      course.greens[0] = with_flag(course.greens[0], today + day % 7, somewhere(x, y))
      course
    }
    :give_up(day, green) => drafts.with_flag(plan, green % count, today + day % 7, none)
    :suggest_again(first) => drafts.without_suggestions(plan, today + first % 7, plan.last_day())
    :area(x, y, radius) => drafts.amended(plan, course => {
      course.greens[0].areas.push(repair_area(somewhere(x, y), radius, today + 3))
    })
    :rules(policy) => drafts.with_policy(plan, policy)
    :add_green => drafts.amended(plan, course => course.greens.push(small_green))
    :remove_green(green) => drafts.without_green(plan, green % count)
    :wait(_) => plan.course
    :print(day) => drafts.with_day_printed(plan, today + day % 7)
    :release(day) => drafts.with_day_released(plan, today + day % 7)
    :tournament(day, rounds) => with_tournament(plan, "Open", today + day % 14, rounds)
    :pin(day, x, y) => drafts.with_flag(plan, 0, try some_round(plan, day), somewhere(x, y))
    :propose(day, is_whole_round) =>
      with_pins_proposed(plan, try some_round(plan, day), if is_whole_round { none } else { 0 })
    :put_off(days) => {
      last = try plan.course.tournaments.last()
      with_tournament_put_off(plan, last, last.first_day + 1 + days % 8)
    }
    :remove_tournament => without_tournament(plan, try plan.course.tournaments.last())
  }
}

fn some_round(plan: Plan, choice: u8) -> Day? {
  rounds = rounds_from(plan.course.tournaments, plan.today)
  if rounds.is_empty() { none } else { rounds[choice % rounds.size] }
}
