// Balance over the course, and rotation on each green.
import ./fixtures { at, ground_of, level, level_course, monday, oblong, oblong_green, with_flag }
import ./plan { Course, Plan }

test "nine level greens have three holes in each third, every day" {
  plan = Plan.of(level_course(9), monday)
  for day in plan.days() {
    expect Depth.all.map(depth => plan.tally(day).at_depth(depth)) == [3, 3, 3]
    expect Side.all.map(side => plan.tally(day).on_side(side)) == [3, 3, 3]
  }
}

test "in whatever order nine level greens are surveyed, every day ends up balanced" {
  set_time_limit(120s)
  (stride, level_ground) = (each(1, 2, 4, 5, 7, 8), ground_of(oblong(), level()))
  var plan = Plan.of(Course { name: "New", greens: List.filled(9, oblong_green([])) }, monday)
  for i in 0..9 {
    var course = copy plan.course
    course.greens[i * stride % 9].set_ground(level_ground)
    plan = Plan.of(course, monday)
  }

  expect plan.days().filter(day => not plan.tally(day).is_balanced()) == []
}

test "a green's hole moves to another depth and another side each day" {
  zones = Plan.of(level_course(1), monday).course.greens[0].holes.map(hole => hole.place.zone)
  for i in 1..zones.size {
    expect zones[i].depth != zones[i - 1].depth and zones[i].side != zones[i - 1].side
  }
}

test "suggestions make up for the flags that were placed by hand" {
  var course = level_course(6)
  for i in [0, 5] {
    course.greens[i] = with_flag(course.greens[i], monday, at(5, 5))
  }

  zones = Plan.of(course, monday).holes_on(monday)[1..5].map(hole => hole.place.zone)
  expect zones.all(zone => zone.depth != :front and zone.side != :left)
}
