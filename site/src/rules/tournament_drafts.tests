// Putting a tournament off.
import ./drafts { with_day_printed, with_day_released }
import ./fixtures { at, final_area, ground_of, monday, plain_green, with_pin }
import ./tournament { open_from, pins_of, plan_with }

fn put_off(plan: Plan, first_day: Day) -> Plan {
  Plan.of(with_tournament_put_off(plan, plan.course.tournaments[0], first_day), plan.today)
}

fn three_rounds_from(day: Day) -> Plan {
  green = with_pin(with_pin(plain_green(), day, at(5, 6)), day + 1, at(19, 15))
  plan_with([plain_green(), with_pin(green, day + 2, at(6, 25))], open_from(day, 3))
}

test "each pin goes with its round, onto the tournament's own days or past them" {
  set_time_limit(120s)
  (day, delay) = (monday + each(0, 2, 6, 30), each(1, 2, 3, 40))
  before = three_rounds_from(day)
  after = put_off(before, day + delay)
  expect after.course.tournaments == [open_from(day + delay, 3)]
  for i, green in after.course.greens {
    expect pins_of(green)
      == pins_of(before.course.greens[i]).map(pin => Hole { ..pin, day: pin.day + delay })
    expect green.holes.all(hole => {
      hole.origin == :pin or (hole.origin == :suggested and hole.day <= after.last_day())
    })
  }
}

test "a pin that a new outline has shifted stays shifted, and remembers where it was put" {
  var course = three_rounds_from(monday + 9).course
  course.greens[1].set_ground(ground_of([at(0.3, 0), at(24, 0), at(24, 30), at(0.3, 30)], []))
  pin = put_off(Plan.of(course, monday), monday + 10).holes_on(monday + 10)[1]
  expect pin.place.spot == at(5.3, 6) and pin.shifted_from == at(5, 6)
}

test "the new first day is later, at most 120 days ahead, and chosen before round 1 is over" {
  plan = three_rounds_from(monday + 2)
  expect put_off(plan, monday + 2) fails Refusal.not_later_than(monday + 2)
  expect put_off(plan, monday + 1) fails Refusal.not_later_than(monday + 2)
  expect put_off(plan, monday + 121) fails Refusal.too_far_ahead
  expect put_off(plan, monday + 120).has_day(monday + 122)
  expect put_off(Plan.of(plan.course, monday + 2), monday + 122).has_day(monday + 124)
  expect put_off(Plan.of(plan.course, monday + 3), monday + 9) fails Refusal.under_way
  expect with_tournament_put_off(plan, open_from(monday + 2, 2), monday + 9) fails Refusal.gone
}

test "it can pass another tournament, whose pins stay, but can't share a day with it" {
  plan = Plan.of(with_tournament(three_rounds_from(monday + 2), "Cup", monday + 9, 1), monday)
  expect put_off(plan, monday + each(7, 8, 9)) fails Refusal.has_a_round(monday + 9)
  expect put_off(plan, monday + each(6, 10)).holes_on(monday + 9) == plan.holes_on(monday + 9)
}

test "a printed day stops it, among its old days or its new ones, until that's released" {
  day = monday + each(0, 2, 4, 6)
  plan = Plan.of(with_day_printed(three_rounds_from(monday), day), monday)
  expect put_off(plan, monday + 4) fails Refusal.printed(day)
  expect put_off(Plan.of(with_day_released(plan, day), monday), monday + 4).course.tournaments
    == [open_from(monday + 4, 3)]
}

test "a flag on a new day stops it, unless the pin is in the same place" {
  var course = three_rounds_from(monday + 1).course
  course.greens[1] = fixtures.with_flag(course.greens[1], monday + 5, at(19, 15))
  plan = Plan.of(course, monday)
  expect put_off(plan, monday + each(3, 5)) fails Refusal.has_a_flag(monday + 5, 1)
  expect put_off(plan, monday + 4).holes_on(monday + 5)[1] is Hole { origin: :pin, place, .. }
    and place.spot == at(19, 15)
}

test "a flag that's on a pin's new held turf stays, printed or not, and both are marked" {
  var course = three_rounds_from(monday + 1).course
  course.greens[1] = fixtures.with_flag(course.greens[1], monday + 5, at(5, 6))
  var plan = Plan.of(course, monday)
  if each(false, true) { plan = Plan.of(with_day_printed(plan, monday + 5), monday) }
  after = put_off(plan, monday + 12)
  expect after.holes_on(monday + 5)[1] == plan.holes_on(monday + 5)[1]
  expect after.unfair_greens(monday + 5) == [1] and after.unfair_greens(monday + 12) == [1]
}

test "a saved area keeps its date, and is only open to the pin on that day" {
  area = final_area(at(12, 15), 2, monday + 3)
  green = with_pin(Green { ..plain_green(), areas: [area] }, monday + 1, at(12, 15))
  day = monday + each(2, 3, 4)
  after = put_off(plan_with([green], open_from(monday + 1, 1)), day)
  expect after.course.greens[0].areas == [area]
  expect after.unfair_greens(day).is_empty() == (day >= monday + 3)
}
