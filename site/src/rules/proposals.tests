import ./fixtures {
  at, faults_on, final_area, hole_of, level_green, monday, plain_green, with_flag, with_pin,
}
import ./geometry { Point }
import ./green { AreaRadius }
import ./plan { Plan }
import ./sample { sample_course }
import ./tournament { RoundCount }
import ./zone { Tally }

fn planned(course: Course, first_day: Day, rounds: RoundCount) -> Plan {
  Plan.of(
    Course { ..course, tournaments: [Tournament { name: "Open", first_day, rounds }] },
    monday,
  )
}

fn planned_on(greens: List<Green>, first_day: Day, rounds: RoundCount) -> List<Green> {
  planned(Course { name: "Open", greens }, first_day, rounds).course.greens
}

fn tally_of(greens: [Green], day: Day) -> Tally {
  Tally { zones: greens.map(green => hole_of(green, day).place.zone) }
}

fn saving(green: Green, day: Day, center: Point, radius: AreaRadius) -> Green {
  Green { ..green, areas: green.areas + [final_area(center, radius, day)] }
}

test "on the sample, every round is fair and balanced, and no green repeats a zone" {
  set_time_limit(120s)
  first_day = monday + each(1, 5, 25, 120)
  before = Plan.of(sample_course(monday), monday)
  plan = planned(before.course, first_day, 4)
  for day in first_day..first_day + 4 {
    expect tally_of(plan.course.greens, day).is_balanced()
    expect plan.course.greens.all(green => faults_on(green, day) == [])
  }

  for green in plan.course.greens {
    expect Set.of(List.filled_by(4, i => hole_of(green, first_day + i).place.zone)).size == 4
  }

  expect plan.holes_on(monday) == before.holes_on(monday)
  expect plan.days().all(day => plan.unfair_greens(day) == [])
}

test "the sample's championship is played in its areas, on pins that stay fair" {
  set_time_limit(120s)

  // The second of these is March 1.
  today = monday + each(0, 56)
  final = today + 15
  course = Plan.of(sample_course(today), today).course
  tournaments: List<Tournament> = [Tournament { name: "Championship", first_day: final, rounds: 1 }]
  var plan = Plan.of(Course { ..course, tournaments }, today)
  pins = plan.course.greens.map(green => hole_of(green, final))
  for i, green in plan.course.greens { expect green.areas[0].covers(final, pins[i].place.spot) }

  for day in today..=final {
    plan = Plan.of(plan.course, day)
    expect plan.unfair_greens(day) == []
  }

  expect plan.holes_on(final) == pins
}

test "a pin leaves a later flag fair, even if that keeps it out of its area" {
  day = monday + 2
  flagged = with_flag(saving(plain_green(), day, at(12, 15), 2), day + 1, at(12, 15))
  green = planned_on([flagged], day, 1)[0]
  expect not green.areas[0].covers(day, hole_of(green, day).place.spot)
  expect faults_on(green, day) == [] and faults_on(green, day + 1) == []
}

test "a pin in its area moves a suggestion out of the way, but not today's" {
  before = Plan.of(Course { name: "Open", greens: [plain_green()] }, monday).course.greens[0]
  (day, in_the_way) = (monday + 8, hole_of(before, monday + each(0, 3)))
  green = planned_on([saving(before, day, in_the_way.place.spot, 1)], day, 1)[0]
  expect green.areas[0].covers(day, hole_of(green, day).place.spot) == (in_the_way.day != monday)
  expect faults_on(green, day) == []
}

test "the other greens make up for those whose areas are all at the front left" {
  day = monday + 30
  cornered = saving(plain_green(), day, at(5, 5), 1)
  greens = planned_on(List.filled(5, plain_green()) + List.filled(4, cornered), day, 1)
  expect tally_of(greens, day).is_balanced()
  expect greens[5..].all(green => green.areas[0].covers(day, hole_of(green, day).place.spot))

  // The areas count for more than the balance does.
  expect not tally_of(planned_on(List.filled(3, cornered), day, 1), day).is_balanced()
}

test "a green only repeats a zone where the balance needs it to" {
  day = monday + 30
  others = each(2, 4)
  spots = [at(5, 5), at(12, 15), at(5, 15), at(12, 5)]
  var fixed = spots[..others].map(spot => with_pin(plain_green(), day, spot))
  if others == 4 {
    fixed += [at(5, 5), at(12, 15)].map(spot => with_pin(plain_green(), day, spot))
  }

  // With three in each of the other thirds, only the back right will do.
  greens = planned_on([with_pin(plain_green(), day + 1, at(20, 26))] + fixed, day, 2)
  expect tally_of(greens, day).is_balanced()
  expect (hole_of(greens[0], day).place.zone.label() == "Back right") == (others == 4)
}

type Tenths = Int where 0 <= it <= 140

// Every place is tried here, and ranked in that order.
test "a proposed pin is fair if it can be, then spoils nothing, and then is in its area" (
  flags: [(u8, Tenths, Tenths); 4],
  center: (Tenths, Tenths),
) {
  set_time_limit(120s)
  day = monday + 3
  var green = saving(level_green(14, 14), day, Point { x: 10 * center.0, y: 10 * center.1 }, 2)
  for (days, x, y) in flags {
    green = with_flag(green, monday - 2 + days % 9, Point { x: 10 * x, y: 10 * y })
  }

  green.clear_hole(day)
  fair_flags = green.holes.filter(it => it.day >= monday and faults_on(green, it.day) == [])
  ranks = Map.of(green.ground.places, place => {
    tried = with_pin(green, day, place.spot)
    spoils = fair_flags.any(it => faults_on(tried, it.day) != [])
    (place, (faults_on(tried, day) != [], spoils, not green.areas[0].covers(day, place.spot)))
  })

  course = Course {
    name: "Open",
    greens: [green],
    tournaments: [Tournament { name: "Open", first_day: day, rounds: 1 }],
  }

  chosen = ranks[propose_round(course, monday, day, [true])[0]]
  best = ranks.values().min() else panic("no places")
  expect chosen.0 == best.0
  if not best.0 { expect chosen.1 == best.1 }
  if not best.0 and not best.1 { expect chosen == best }
}

test "a pin keeps clear of the week's suggestions, if nothing that matters more is at stake" {
  course = Course { name: "Open", greens: [plain_green()], seed: u16(each(0..20)) }
  before = Plan.of(course, monday).course
  expect planned(before, monday + 8, 1).days_displaced_from(before) == []
}
