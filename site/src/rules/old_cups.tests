// Which holes are remembered, even under a wrong date.
import ./fixtures { at, level_course, monday, with_flag }
import ./plan { Plan }

test "suggesting again forgets none of the last four weeks' cups" {
  var plan = Plan.of(level_course(1), monday)
  for week in 1..=4 { plan = Plan.of(plan.course, monday + 7 * week) }

  var course = copy plan.course
  course.clear_suggestions(plan.today, plan.last_day())
  expect course.greens[0].holes == plan.course.greens[0].holes[..28]
}

test "a clock that's wrongly set to years ago loses no cups and no flags" {
  var course = Plan.of(level_course(1), monday).course
  course.greens[0] = with_flag(course.greens[0], monday + 9, at(12, 15))
  before = Plan.of(course, monday + 7)

  mistaken = Plan.of(before.course, monday - 9000)
  var after = copy Plan.of(mistaken.course, monday + 7).course

  // The mistaken week is too long ago to wear anything, and goes when newer cups push it out.
  after.greens[0].holes.retain(hole => not mistaken.days().has(hole.day))
  expect after == before.course
}

test "a clock that's wrongly a year ahead loses no cups and no flags" {
  var course = Plan.of(level_course(1), monday).course
  course.greens[0] = with_flag(course.greens[0], monday + 9, at(12, 15))
  before = Plan.of(course, monday + 7)

  mistaken = Plan.of(before.course, monday + 372)
  holes = Plan.of(mistaken.course, monday + 7).course.greens[0].holes
  expect before.course.greens[0].holes.all(hole => holes.has(hole))
}
