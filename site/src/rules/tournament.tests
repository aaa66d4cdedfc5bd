// How a plan keeps its pins.
import ./fixtures {
  at, faults_on, ground_of, hole_of, level_green, monday, plain_green, repair_area, with_flag,
  with_pin,
}
import ./green { Green, Hole, Origin }
import ./plan { Course, Plan }
import ./policy { Policy }

pub fn open_from(first_day: Day, rounds: RoundCount) -> Tournament {
  Tournament { name: "Spring Open", first_day, rounds }
}

pub fn plan_with(greens: List<Green>, tournament: Tournament, today: Day = monday) -> Plan {
  Plan.of(Course { name: "Open", greens, tournaments: [tournament] }, today)
}

pub fn pins_of(green: Green) -> List<Hole> { green.holes.filter(hole => hole.origin == :pin) }

test "each round has one pin, in the week or past it, and a flag that's there becomes it" {
  flagged = with_flag(plain_green(), monday + 6, at(2, 2))
  plan = plan_with([flagged, plain_green()], open_from(monday + 5, 4))
  for green in plan.course.greens {
    expect pins_of(green).map(pin => pin.day - monday) == [5, 6, 7, 8] and green.holes.size == 9
  }

  expect plan.holes_on(monday + 6)[0].place.spot == at(2, 2)
  expect plan.unfair_greens(monday + 5) == [] and plan.unfair_greens(monday + 6) == [0]
  expect Plan.of(plan.course, monday) == plan
}

test "with no fair place, a pin takes the least bad one" {
  green = plan_with([level_green(8, 8)], open_from(monday + 19, 2)).course.greens[0]
  [first, second] = pins_of(green) else panic("there should be two pins")
  expect first.place.spot == at(4, 4)
  expect green.ground.outline.distance_to(second.place.spot) == 300
}

test "a far pin stays through new rules, and a new outline shifts it to the nearest place" {
  var course =
    plan_with([with_pin(plain_green(), monday + 90, at(5, 9))], open_from(monday + 90, 1)).course
  course.policy = Policy { edge_margin: 10 }
  course.clear_suggestions(monday, monday + 100)
  course = Plan.of(course, monday).course
  expect pins_of(course.greens[0]).map(pin => pin.place.spot) == [at(5, 9)]

  course.greens[0].set_ground(ground_of([at(0.3, 0.2), at(24, 0.2), at(24, 30), at(0.3, 30)], []))
  expect pins_of(Plan.of(course, monday).course.greens[0]).map(pin => pin.place.spot)
    == [at(5.3, 9.2)]
}

test "a green that's added during a tournament has pins for the rounds that are left" {
  var course = plan_with([plain_green()], open_from(monday + 1, 3)).course
  course.greens.push(plain_green())
  greens = Plan.of(course, monday + 2).course.greens
  expect greens.map(green => pins_of(green).size) == [3, 2]
}

test "a pin with no tournament is a flag, even if the date has gone back to before it" {
  day = monday + each(0, 3, 30)
  course = Course { name: "Open", greens: [with_pin(plain_green(), day, at(5, 9))] }
  expect Plan.of(course, monday).course.greens[0].hole_on(day) is some(hole)
    and hole.origin == Origin.by_hand
    and hole.place.spot == at(5, 9)
}

test "a clock that's wrongly a year ahead loses no pin and no resting cup, however many pins" {
  var course = Plan.of(Course { name: "Busy", greens: [level_green(8, 8)] }, monday - 7).course
  course.tournaments = List.filled_by(30, i => open_from(monday + 4 + 4 * i, 4))
  before = Plan.of(course, monday)

  var mistaken = copy before
  for week in 0..3 { mistaken = Plan.of(mistaken.course, monday + 365 + 7 * week) }
  holes = Plan.of(mistaken.course, monday).course.greens[0].holes
  expect before.course.greens[0].holes.all(hole => holes.has(hole) or not hole.is_firm(monday - 1))
}

test "a pin holds its turf for the ten days before it, to the rim, and not against another pin" {
  pinned = with_pin(plain_green(), monday + 10, at(12, 15))
  expect faults_on(with_flag(pinned, monday, at(9, 15)), monday) == [:held]
  expect faults_on(with_flag(pinned, monday, at(8, 15)), monday) == []
  expect faults_on(with_flag(pinned, monday - 1, at(12, 15)), monday - 1) == []
  expect faults_on(with_pin(pinned, monday, at(9, 15)), monday) == []
}

test "a hole is judged with the earlier holes and all the pins, and only if it adds wear" {
  // Each of these walks leaves about 60 rounds of wear on Monday's pin.
  (saturday, sunday, pin_day) = (monday + 5, monday + 6, monday + 7)
  first = with_flag(with_pin(plain_green(), pin_day, at(12, 5)), saturday, at(12, 20))
  both = with_flag(first, sunday, at(12, 10))
  expect [saturday, sunday, pin_day].map(day => faults_on(both, day)) == [[], [:held], [:wear]]
  expect faults_on(with_pin(first, sunday, at(12, 10)), saturday) == [:held]

  worn_out = with_flag(
    with_flag(with_flag(first, saturday - 2, at(12, 14)), saturday - 1, at(12, 26)),
    sunday,
    at(5, 10),
  )
  expect faults_on(worn_out, pin_day) == [:wear] and faults_on(worn_out, sunday) == []
}

test "a new suggestion leaves a pin enough to spare for a later flag" {
  // Only the strip in line with the pin and the exit is open until Saturday, and one place beside.
  sides = [at(-4, 8), at(-4, 22), at(28, 22), at(28, 2)].map(
    center => repair_area(center, 15, monday + 5)
  )

  flagged = with_flag(Green { ..plain_green(), areas: sides }, monday + 6, at(12, 10))
  course = Course {
    name: "Open",
    greens: [with_pin(flagged, monday + 7, at(12, 5))],
    seed: each(0, 1, 2, 3, 4, 5),
    tournaments: [open_from(monday + 7, 1)],
  }

  green = Plan.of(course, monday + 5).course.greens[0]
  expect green.hole_on(monday + 5)?.origin == Origin.suggested
  expect [5, 6, 7].all(days => faults_on(green, monday + days) == [])
}

test "a stopgap keeps off held turf, as it would a saved area" {
  course = plan_with([level_green(8, 8)], open_from(monday + 19, 2)).course
  green = Plan.of(course, monday + 12).course.greens[0]
  hole = hole_of(green, monday + 18)
  expect hole.origin == :stopgap and pins_of(green).size == 2
  expect pins_of(green).all(pin => not pin.place.spot.is_within(300, hole.place.spot))
}

test "a tournament is found again by its name or its day, though another has one of those" {
  (ours, namesake) = (open_from(monday + 9, 2), open_from(monday + 30, 2))
  cup = Tournament { ..open_from(monday + 2, 2), name: "Cup" }
  (later, renamed) = (open_from(monday + 12, 2), Tournament { ..ours, name: "Easter" })
  (before, cup_on_our_day) = ([cup, namesake, ours], Tournament { ..cup, first_day: monday + 9 })
  expect ours.found_again(before, [cup, open_from(monday + 31, 2), ours]) == ours
  expect ours.found_again(before, [cup, namesake, renamed]) == renamed
  expect ours.found_again(before, [cup_on_our_day, namesake, later]) == later
  expect ours.found_again(before, [cup_on_our_day, namesake]) is none
}
