import json
import math { tau }
import ./drafts
import ./fixtures {
  at, days_marked, final_area, ground_of, level, level_course, level_green, monday, oblong_green,
  repair_area, with_flag,
}
import ./green { Area, Origin }
import ./ground { Ground }
import ./steps { Step, after_step, level_pair, small_green, somewhere }
import ./surface { SpotHeight }
import ./survey { Survey }
import ./wear { wear_from }
import ./zone { Depth, Side }

test "nine level greens have three holes in each third, every day" {
  plan = Plan.of(level_course(9), monday)
  for day in plan.days() {
    expect Depth.all.map(depth => plan.tally(day).at_depth(depth)) == [3, 3, 3]
    expect Side.all.map(side => plan.tally(day).on_side(side)) == [3, 3, 3]
  }
}

test "in whatever order nine level greens are surveyed, every day ends up balanced" {
  set_time_limit(120s)
  stride = each(1, 2, 4, 5, 7, 8)
  var plan = Plan.of(Course { name: "New", greens: List.filled(9, oblong_green([])) }, monday)
  for i in 0..9 {
    var course = copy plan.course
    course.greens[i * stride % 9].set_ground(level_pair.greens[0].ground)
    plan = Plan.of(course, monday)
  }

  expect plan.days().filter(day => not plan.tally(day).is_balanced()) == []
}

test "a green's hole moves to another depth and another side each day" {
  zones = Plan.of(level_course(1), monday).course.greens[0].holes.map(hole => hole.place.zone)
  for i in 1..zones.size {
    expect zones[i].depth != zones[i - 1].depth and zones[i].side != zones[i - 1].side
  }
}

test "suggestions make up for the flags that were placed by hand" {
  var course = level_course(6)
  for i in [0, 5] {
    course.greens[i] = with_flag(course.greens[i], monday, at(5, 5))
  }

  zones = Plan.of(course, monday).holes_on(monday)[1..5].map(hole => hole.place.zone)
  expect zones.all(zone => zone.depth != :front and zone.side != :left)
}

test "a suggestion leaves room for a flag that's been placed for later in the week" {
  wanted = Plan.of(level_course(1), monday).holes_on(monday)[0].place.spot
  var course = level_course(1)
  course.greens[0] = with_flag(course.greens[0], monday + 6, wanted)

  holes = Plan.of(course, monday).course.greens[0].holes
  expect holes.filter(hole => hole.place.spot.is_within(300, wanted)).map(hole => hole.day)
    == [monday + 6]
}

test "suggesting a day again changes that day's suggestions, and keeps its flags" {
  var course = level_course(4)
  course.greens[2] = with_flag(course.greens[2], monday + 1, at(12, 15))
  before = Plan.of(course, monday)

  course = copy before.course
  course.clear_suggestions(monday + 1, monday + 1)
  after = Plan.of(course, monday)
  expect after.holes_on(monday + 1) != before.holes_on(monday + 1)
  expect after.holes_on(monday + 1)[2].place.spot == at(12, 15)
  expect before.days().all(day => day == monday + 1 or after.holes_on(day) == before.holes_on(day))
}

test "each suggestion that has to move is counted, on whichever green" {
  before = Plan.of(level_course(3), monday)
  var course = copy before.course
  for (index, day) in [(1, monday), (2, monday + 1)] {
    center = before.holes_on(day)[index].place.spot
    area = repair_area(center, 1, day)
    course.greens[index].areas.push(area)
  }

  expect before.days_displaced_from(before.course).is_empty()
  expect Plan.of(course, monday).days_displaced_from(course) == [monday, monday + 1]
}

test "suggesting again forgets none of the last four weeks' cups" {
  var plan = Plan.of(level_course(1), monday)
  for week in 1..=4 { plan = Plan.of(plan.course, monday + 7 * week) }

  var course = copy plan.course
  course.clear_suggestions(plan.today, plan.last_day())
  expect course.greens[0].holes == plan.course.greens[0].holes[..28]
}

test "a clock that's wrongly set to years ago loses no cups and no flags" {
  var course = Plan.of(level_course(1), monday).course
  course.greens[0] = with_flag(course.greens[0], monday + 9, at(12, 15))
  before = Plan.of(course, monday + 7)

  mistaken = Plan.of(before.course, monday - 9000)
  var after = copy Plan.of(mistaken.course, monday + 7).course

  // The mistaken week is too long ago to wear anything, and goes when newer cups push it out.
  after.greens[0].holes.retain(hole => not mistaken.days().has(hole.day))
  expect after == before.course
}

test "a clock that's wrongly a year ahead loses no cups and no flags" {
  var course = Plan.of(level_course(1), monday).course
  course.greens[0] = with_flag(course.greens[0], monday + 9, at(12, 15))
  before = Plan.of(course, monday + 7)

  mistaken = Plan.of(before.course, monday + 372)
  holes = Plan.of(mistaken.course, monday + 7).course.greens[0].holes
  expect before.course.greens[0].holes.all(hole => holes.has(hole))
}

test "a saved plan comes back the same" {
  plan = Plan.of(level_course(2), monday)
  expect Plan.of(json.decode<Course>(json.encode(plan.course)), monday) == plan
}

// A version 1 backup, from before there were tournaments or printed days.
const first_backup = concat([
  `{"name":"A","greens":[{"name":"","ground":{"corners":[{"x":0,"y":0},{"x":2400,"y":0},`,
  `{"x":2400,"y":3000},{"x":0,"y":3000}],"is_rounded":false,"heights":[`,
  `{"spot":{"x":0,"y":0},"height":0},{"spot":{"x":300,"y":0},"height":0},`,
  `{"spot":{"x":0,"y":300},"height":0}]},"exit":{"x":2400,"y":1500},"areas":[{"name":"Final",`,
  `"purpose":"tournament","center":{"x":1800,"y":2000},"radius":3,"last_day":20836}],`,
  `"holes":[{"day":20822,"place":{"spot":{"x":500,"y":800},"paces":{"on":8,"across":5,`,
  `"edge":"left"},"zone":{"depth":"front","side":"left"}},"origin":"by_hand"}]}],`,
  `"policy":{"edge_margin":4,"max_slope":30,"gentle_radius":1,"rest_days":10,"rest_radius":3,`,
  `"wear_limit":100,"rounds":[70,110,120,110,140,190,170]},"seed":0}`,
])

test "a backup in the oldest form is read, with nothing lost" {
  course = json.decode<Course>(first_backup)
  expect json.encode(course)
      .replace(`"stet_version":2,`, "")
      .replace(`,"tournaments":[],"printouts":[]`, "").bytes
    == first_backup
  expect Plan.of(course, monday).holes_on(monday)[0].place.spot == at(5, 8)
}

// The page plans again whenever it opens or hears from another tab, and no hole should move then.
test "whatever has been done, planning again changes nothing" (steps: [Step; 6]) {
  set_time_limit(120s)
  var plan = Plan.of(level_pair, monday)
  for step in steps { plan = after_step(plan, step) }
  expect Plan.of(plan.course, plan.today) == plan
}

// The day that a round has gone to, if its tournament has been put off.
fn same_round(before: Plan, after: Plan, day: Day) -> Day {
  index = before.course.tournaments.find_where(it => it.has_round_on(day)) else return day
  day + after.course.tournaments[index].first_day - before.course.tournaments[index].first_day
}

// Both are measured here without the planner's own checks.
test "whatever is done, no suggestion harms a pin, and no pin moves unless it's asked to" (
  steps: [Step; 6],
  first: u8,
) {
  set_time_limit(120s)
  var plan = after_step(Plan.of(level_pair, monday), :tournament(1 + first % 13, 3))
  for step in steps {
    before = copy plan
    plan = after_step(plan, step)
    rules = plan.course.policy
    if step is not (:flag(..) | :give_up(..) | :pin(..) | :propose(..) | :remove_tournament) {
      var kept = copy before.course.greens
      if step is :remove_green(green) and kept.size > 1 { _ = kept.remove(green % kept.size) }
      for i, green in kept {
        for pin in green.holes.filter(it => it.origin == :pin and it.day >= plan.today - 28) {
          expect plan.course.greens[i].hole_on(same_round(before, plan, pin.day)) is some(now)
            and now.origin == :pin
            and now.place == pin.place
        }
      }
    }

    for green in plan.course.greens {
      for pin in green.holes.filter(it => it.origin == :pin) {
        var worn = green.holes
          .filter(it => it.origin == :pin)
          .sum(it => wear_from(it, green.exit, rules, pin.day, pin.place.spot))
        for hole in green.holes.filter(it => it.origin != :pin).sorted_by(it => it.day) {
          added = wear_from(hole, green.exit, rules, pin.day, pin.place.spot)
          worn += added
          if hole.origin == :suggested
              and plan.today <= hole.day < pin.day <= hole.day + rules.rest_days {
            expect not hole.place.spot.is_within(100 * rules.rest_radius, pin.place.spot)
            expect added == 0 or worn < 100 * rules.wear_limit
          }
        }
      }
    }
  }
}

// Each day's places, and which of them are marked as not fair.
fn sheets_of(plan: Plan) -> List<(List<Place>, List<Size>)> {
  plan.days().map(day => (plan.holes_on(day).map(hole => hole.place), plan.unfair_greens(day)))
}

test "whatever has been done, printing a day changes no position and no mark" (
  steps: [Step; 5],
  day: u8,
) {
  set_time_limit(120s)
  var plan = Plan.of(level_pair, monday)
  for step in steps { plan = after_step(plan, step) }
  expect sheets_of(after_step(plan, :print(day))) == sheets_of(plan)
}

test "on a tournament's day, printing leaves a flag in its area fair, and a stopgap there not" {
  area = final_area(at(12, 15), 15, monday)
  ends = [at(12, 0), at(12, 30)].map(center => Area { ..area, center })
  saved = Green { ..oblong_green(level()), areas: ends + [area] }
  plan =
    Plan.of(Course { name: "Open", greens: [with_flag(saved, monday, at(12, 15)), saved] }, monday)
  printed = after_step(plan, :print(0))
  expect printed.holes_on(monday).map(hole => hole.origin) == [Origin.by_hand, Origin.printed]
  expect printed.unfair_greens(monday) == [1]
  expect after_step(printed, :release(0)) == plan
}

fn with_left_edge_at(x: F64, plan: Plan) -> Plan {
  var course = copy plan.course
  course.greens[0].set_ground(ground_of([at(x, 0), at(24, 0), at(24, 30), at(x, 30)], []))
  Plan.of(course, plan.today)
}

test "a new outline shifts a hole from where it was printed, and only new paces need printing" {
  green = with_flag(oblong_green([]), monday, at(5, 8))
  shifted = with_left_edge_at(0.4, Plan.of(Course { name: "One", greens: [green] }, monday))
  printed = after_step(shifted, :print(0))

  // It was placed at 5, which is nearer to 4.7, but its cup was cut at 5.4.
  nudged = with_left_edge_at(0.7, printed)
  expect nudged.holes_on(monday)[0].place.spot == at(5.7, 8)
  expect nudged.days_to_print_again(printed).is_empty()
  expect with_left_edge_at(-1, printed).days_to_print_again(printed) == [monday]
  expect with_left_edge_at(-1, shifted).days_to_print_again(shifted).is_empty()
}

test "the largest survey can be planned" {
  corners = List.filled_by(
    100,
    i => at(60.0 * (F64(i) * tau / 100.0).sin(), 60.0 * (F64(i) * tau / 100.0).cos()),
  )
  heights = List.filled_by(200, i => {
    SpotHeight { spot: at(F64(i % 15 * 8 - 56), F64(i / 15 * 9 - 60)), height: 9_999_000 + i }
  })

  ground = Ground.of(Survey { corners, is_rounded: true, heights })
  course = Course { name: "Vast", greens: [Green { ground: Frozen.of(ground), exit: at(60, 0) }] }
  expect Plan.of(course, monday).course.greens[0].holes.all(hole => hole.origin == :suggested)
}

type Width = Int where 8 <= it <= 24
type Length = Int where 16 <= it <= 30

// Whether there's a plan that differs in just this hole, which takes the mark off a later fixed one
// and marks no other.
fn spoils_needlessly(plan: Plan, hole: Hole) -> Bool {
  (green, policy) = (plan.course.greens[0], plan.course.policy)
  marked = days_marked(green, policy: policy)
  spoiled = green.holes.filter(it => it.day > hole.day and it.is_fixed() and marked.has(it.day))
  not spoiled.is_empty() and green.ground.places.any(place => {
    other = Green {
      ..green,
      holes: green.holes.map(it => if it == hole { Hole { ..hole, place } } else { it }),
    }

    left = days_marked(other, policy: policy)
    course = Course { ..plan.course, greens: [other] }
    left.all(day => marked.has(day))
      and spoiled.any(it => not left.has(it.day))
      and Plan.of(course, plan.today).course == course
  })
}

test "no new suggestion spoils a flag, a printed hole or a pin that another place would spare" (
  width: Width,
  depth: Length,
  exit: (u8, u8),
  steps: [Step; 3],
  fixed: [(u8, Bool); 2],
  cleared: (u8, u8),
) {
  set_time_limit(120s)

  // On a narrow green, most paths cross a flag.
  green = level_green(F64(width), F64(depth), columns: 3, rows: 4, exit: somewhere(exit.0, exit.1))
  var plan = Plan.of(Course { name: "One", greens: [green] }, monday)
  for step in steps { plan = after_step(plan, step) }
  for (choice, is_printed) in fixed {
    day = plan.last_day() - choice % 4
    plan = Plan.of(
      if is_printed {
        drafts.with_day_printed(plan, day)
      } else {
        drafts.with_flag(plan, 0, day, plan.holes_on(day)[0].place.spot)
      },
      plan.today,
    )
  }

  draft =
    drafts.without_suggestions(plan, plan.today + cleared.0 % 4, plan.last_day() - cleared.1 % 4)
  after = Plan.of(draft, plan.today)
  for hole in after.course.greens[0].holes {
    if hole.origin == :suggested and not draft.greens[0].holes.has(hole) {
      expect not spoils_needlessly(after, hole)
    }
  }
}

test "on a narrow green, an early suggestion leaves a flag the wear that a later one has to add" {
  narrow = level_green(10, 30, columns: 3, rows: 4, exit: at(0, 0))
  var plan = Plan.of(Course { name: "One", greens: [narrow] }, monday)
  plan = Plan.of(drafts.with_day_printed(plan, monday + 6), monday)
  plan = Plan.of(drafts.without_suggestions(plan, monday, monday + 6), monday)
  expect plan.days().all(day => plan.unfair_greens(day).is_empty())
}

// These steps are the likeliest to lose track of the paper, so two in three are drawn from them.
type Upset = Step where it is :give_up(..) | :suggest_again(_) | :add_green | :remove_green(_)

test "whatever is done, a day stays printed until it's released, and its paper is remembered" (
  turns: [(Upset, Upset, Step); 3],
  has_two_greens: Bool,
) {
  set_time_limit(120s)
  var plan = Plan.of(
    Course { name: "Small", greens: List.filled(if has_two_greens { 2 } else { 1 }, small_green) },
    monday,
  )

  // Each green has a number that it keeps, and the paper has the paces for each number.
  var numbers = List.filled_by(plan.course.greens.size, i => i)
  var paper = Map<(Int, Int), Paces>()

  var steps: List<Step> = [:print(0), :print(1)]
  for (first, second, any_step) in turns { steps += [first, second, any_step] }
  for turn, step in steps {
    match step {
      :print(day) => for i, hole in plan.holes_on(plan.today + day % 7) {
        paper[(hole.day, numbers[i])] = hole.place.paces
      }
      :release(day) => paper.retain((key, _) => key.0 != plan.today + day % 7)
      :add_green => numbers.push(100 + turn)
      :remove_green(green) => if numbers.size > 1 { _ = numbers.remove(green % numbers.size) }
      else => {}
    }

    plan = after_step(plan, step)
    for day in plan.days() {
      expect plan.is_printed(day) == paper.any((key, _) => key.0 == day)
      named = plan.greens_not_as_printed(day)
      for i, hole in plan.holes_on(day) {
        expect named.has(Size(i)) == (paper.get((day, numbers[i])) != hole.place.paces)
      }
    }
  }
}

test "a sheet is forgotten once its cups are, and not before" {
  var plan = Plan.of(Course { name: "Small", greens: [small_green] }, monday)
  for day in monday..monday + 70 {
    plan = Plan.of(drafts.with_day_printed(Plan.of(plan.course, day), day), day)
  }

  expect plan.course.printouts.keys().sorted() == List.filled_by(57, i => monday + 13 + i)
}
