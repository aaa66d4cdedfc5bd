import ./fixtures { monday }

test "through a month on the sample course, every hole is fair and every day is balanced" {
  set_time_limit(120s)
  var plan = Plan.of(sample_course(monday), monday)
  for day in monday..monday + 30 {
    plan = Plan.of(plan.course, day)
    expect plan.holes_on(day).all(hole => hole.origin == :suggested)
    expect plan.tally(day).is_balanced()
    expect plan.tally(day).zones.all(zone => plan.tally(day).in_zone(zone) <= 4)

    // No green has its hole in the same zone two days running.
    for i, hole in plan.holes_on(day) {
      expect hole.place.zone != plan.holes_on(day + 1)[i].place.zone
    }
  }
}

test "a blank green has holes, but no suggestions until it's surveyed" {
  plan = Plan.of(Course { name: "New", greens: [blank_green()] }, monday)
  expect plan.days().all(day => plan.holes_on(day)[0].origin == :stopgap)
}

test "a new course is balanced in its first week, once its greens have been surveyed in turn" {
  set_time_limit(120s)
  var plan = Plan.of(Course { name: "New", greens: List.filled(18, blank_green()) }, monday)
  for i, design in Design.all {
    var course = copy plan.course
    course.greens[i].set_ground(design.green().ground)
    plan = Plan.of(course, monday)
  }

  expect plan.days().filter(day => not plan.tally(day).is_balanced()) == []
}

test "the sample's first week has no stopgap, and each of its days is balanced" {
  set_time_limit(120s)
  march_1 = monday + 56
  plan = Plan.of(sample_course(march_1), march_1)
  for day in plan.days() {
    expect plan.holes_on(day).all(hole => hole.origin == :suggested)
    expect plan.tally(day).is_balanced()
  }
}
