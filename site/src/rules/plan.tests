import json
import ./fixtures { at, level, monday, oblong_green, with_flag }
import ./zone { Depth, Side }

fn level_course(size: Size) -> Course {
  Course { name: "Flats", greens: List.filled(size, oblong_green(level())) }
}

test "nine level greens have three holes in each third, every day" {
  plan = Plan.of(level_course(9), monday)
  for day in plan.days() {
    expect Depth.all.map(depth => plan.tally(day).at_depth(depth)) == [3, 3, 3]
    expect Side.all.map(side => plan.tally(day).on_side(side)) == [3, 3, 3]
  }
}

test "a green's hole moves to another depth and another side each day" {
  zones = Plan.of(level_course(1), monday).course.greens[0].holes.map(hole => hole.place.zone)
  for i in 1..zones.size {
    expect zones[i].depth != zones[i - 1].depth and zones[i].side != zones[i - 1].side
  }
}

test "suggestions make up for the flags that were placed by hand" {
  var course = level_course(6)
  for i in [0, 5] {
    course.greens[i] = with_flag(course.greens[i], monday, at(5, 5))
  }

  zones = Plan.of(course, monday).holes_on(monday)[1..5].map(hole => hole.place.zone)
  expect zones.all(zone => zone.depth != :front and zone.side != :left)
}

test "a suggestion leaves room for a flag that's been placed for later in the week" {
  wanted = Plan.of(level_course(1), monday).holes_on(monday)[0].place.spot
  var course = level_course(1)
  course.greens[0] = with_flag(course.greens[0], monday + 6, wanted)

  holes = Plan.of(course, monday).course.greens[0].holes
  expect holes.filter(hole => hole.place.spot.is_within(300, wanted)).map(hole => hole.day)
    == [monday + 6]
}

test "suggesting a day again changes that day's suggestions, and keeps its flags" {
  var course = level_course(4)
  course.greens[2] = with_flag(course.greens[2], monday + 1, at(12, 15))
  before = Plan.of(course, monday)

  course = copy before.course
  course.clear_suggestions(monday + 1, monday + 1)
  after = Plan.of(course, monday)
  expect after.holes_on(monday + 1) != before.holes_on(monday + 1)
  expect after.holes_on(monday + 1)[2].place.spot == at(12, 15)
  expect before.days().all(day => day == monday + 1 or after.holes_on(day) == before.holes_on(day))
}

test "a saved plan comes back the same" {
  plan = Plan.of(level_course(2), monday)
  expect Plan.of(json.decode<Course>(json.encode(plan.course)), monday) == plan
}
