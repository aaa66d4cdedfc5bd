// Planning a whole course, whatever has been done to it.
import math { tau }
import ./fixtures { at, level_course, monday, repair_area, with_flag }
import ./ground { Ground }
import ./steps { Step, after_step, level_pair }
import ./surface { SpotHeight }
import ./survey { Survey }
import ./wear { wear_from }

test "suggesting a day again changes that day's suggestions, and keeps its flags" {
  var course = level_course(4)
  course.greens[2] = with_flag(course.greens[2], monday + 1, at(12, 15))
  before = Plan.of(course, monday)

  course = copy before.course
  course.clear_suggestions(monday + 1, monday + 1)
  after = Plan.of(course, monday)
  expect after.holes_on(monday + 1) != before.holes_on(monday + 1)
  expect after.holes_on(monday + 1)[2].place.spot == at(12, 15)
  expect before.days().all(day => day == monday + 1 or after.holes_on(day) == before.holes_on(day))
}

test "each suggestion that has to move is counted, on whichever green" {
  before = Plan.of(level_course(3), monday)
  var course = copy before.course
  for (index, day) in [(1, monday), (2, monday + 1)] {
    center = before.holes_on(day)[index].place.spot
    area = repair_area(center, 1, day)
    course.greens[index].areas.push(area)
  }

  expect before.days_displaced_from(before.course).is_empty()
  expect Plan.of(course, monday).days_displaced_from(course) == [monday, monday + 1]
}

// The page plans again whenever it opens or hears from another tab, and no hole should move then.
test "whatever has been done, planning again changes nothing" (steps: [Step; 6]) {
  set_time_limit(120s)
  var plan = Plan.of(level_pair, monday)
  for step in steps { plan = after_step(plan, step) }
  expect Plan.of(plan.course, plan.today) == plan
}

// The day that a round has gone to, if its tournament has been put off.
fn same_round(before: Plan, after: Plan, day: Day) -> Day {
  index = before.course.tournaments.find_where(it => it.has_round_on(day)) else return day
  day + after.course.tournaments[index].first_day - before.course.tournaments[index].first_day
}

// Both are measured here without the planner's own checks.
test "whatever is done, no suggestion harms a pin, and no pin moves unless it's asked to" (
  steps: [Step; 6],
  first: u8,
) {
  set_time_limit(120s)
  var plan = after_step(Plan.of(level_pair, monday), :tournament(1 + first % 13, 3))
  for step in steps {
    before = copy plan
    plan = after_step(plan, step)
    rules = plan.course.policy
    if step is not (:flag(..) | :give_up(..) | :pin(..) | :propose(..) | :remove_tournament) {
      var kept = copy before.course.greens
      if step is :remove_green(green) and kept.size > 1 { _ = kept.remove(green % kept.size) }
      for i, green in kept {
        for pin in green.holes.filter(it => it.origin == :pin and it.day >= plan.today - 28) {
          expect plan.course.greens[i].hole_on(same_round(before, plan, pin.day)) is some(now)
            and now.origin == :pin
            and now.place == pin.place
        }
      }
    }

    for green in plan.course.greens {
      for pin in green.holes.filter(it => it.origin == :pin) {
        var worn = green.holes
          .filter(it => it.origin == :pin)
          .sum(it => wear_from(it, green.exit, rules, pin.day, pin.place.spot))
        for hole in green.holes.filter(it => it.origin != :pin).sorted_by(it => it.day) {
          added = wear_from(hole, green.exit, rules, pin.day, pin.place.spot)
          worn += added
          if hole.origin == :suggested
              and plan.today <= hole.day < pin.day <= hole.day + rules.rest_days {
            expect not hole.place.spot.is_within(100 * rules.rest_radius, pin.place.spot)
            expect added == 0 or worn < 100 * rules.wear_limit
          }
        }
      }
    }
  }
}

test "the largest survey can be planned" {
  corners = List.filled_by(
    100,
    i => at(60.0 * (F64(i) * tau / 100.0).sin(), 60.0 * (F64(i) * tau / 100.0).cos()),
  )
  heights = List.filled_by(200, i => {
    SpotHeight { spot: at(F64(i % 15 * 8 - 56), F64(i / 15 * 9 - 60)), height: 9_999_000 + i }
  })

  ground = Ground.of(Survey { corners, is_rounded: true, heights })
  course = Course { name: "Vast", greens: [Green { ground: Frozen.of(ground), exit: at(60, 0) }] }
  expect Plan.of(course, monday).course.greens[0].holes.all(hole => hole.origin == :suggested)
}
