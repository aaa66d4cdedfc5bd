// New suggestions leave the later holes fair. proposals.tests has the same for pins.
import ./drafts
import ./fixtures { at, days_marked, level_course, level_green, monday, with_flag }
import ./plan { Course, Plan }
import ./steps { Step, after_step, somewhere }

test "a suggestion leaves room for a flag that's been placed for later in the week" {
  wanted = Plan.of(level_course(1), monday).holes_on(monday)[0].place.spot
  var course = level_course(1)
  course.greens[0] = with_flag(course.greens[0], monday + 6, wanted)

  holes = Plan.of(course, monday).course.greens[0].holes
  expect holes.filter(hole => hole.place.spot.is_within(300, wanted)).map(hole => hole.day)
    == [monday + 6]
}

type Width = Int where 8 <= it <= 24
type Length = Int where 16 <= it <= 30

// Whether there's a plan that differs in just this hole, which takes the mark off a later fixed one
// and marks no other.
fn spoils_needlessly(plan: Plan, hole: Hole) -> Bool {
  (green, policy) = (plan.course.greens[0], plan.course.policy)
  marked = days_marked(green, policy: policy)
  spoiled = green.holes.filter(it => it.day > hole.day and it.is_fixed() and marked.has(it.day))
  not spoiled.is_empty() and green.ground.places.any(place => {
    other = Green {
      ..green,
      holes: green.holes.map(it => if it == hole { Hole { ..hole, place } } else { it }),
    }

    left = days_marked(other, policy: policy)
    course = Course { ..plan.course, greens: [other] }
    left.all(day => marked.has(day))
      and spoiled.any(it => not left.has(it.day))
      and Plan.of(course, plan.today).course == course
  })
}

test "no new suggestion spoils a flag, a printed hole or a pin that another place would spare" (
  width: Width,
  depth: Length,
  exit: (u8, u8),
  steps: [Step; 3],
  fixed: [(u8, Bool); 2],
  cleared: (u8, u8),
) {
  set_time_limit(120s)

  // On a narrow green, most paths cross a flag.
  green = level_green(F64(width), F64(depth), columns: 3, rows: 4, exit: somewhere(exit.0, exit.1))
  var plan = Plan.of(Course { name: "One", greens: [green] }, monday)
  for step in steps { plan = after_step(plan, step) }
  for (choice, is_printed) in fixed {
    day = plan.last_day() - choice % 4
    plan = Plan.of(
      if is_printed {
        drafts.with_day_printed(plan, day)
      } else {
        drafts.with_flag(plan, 0, day, plan.holes_on(day)[0].place.spot)
      },
      plan.today,
    )
  }

  draft =
    drafts.without_suggestions(plan, plan.today + cleared.0 % 4, plan.last_day() - cleared.1 % 4)
  after = Plan.of(draft, plan.today)
  for hole in after.course.greens[0].holes {
    if hole.origin == :suggested and not draft.greens[0].holes.has(hole) {
      expect not spoils_needlessly(after, hole)
    }
  }
}

test "on a narrow green, an early suggestion leaves a flag the wear that a later one has to add" {
  narrow = level_green(10, 30, columns: 3, rows: 4, exit: at(0, 0))
  var plan = Plan.of(Course { name: "One", greens: [narrow] }, monday)
  plan = Plan.of(drafts.with_day_printed(plan, monday + 6), monday)
  plan = Plan.of(drafts.without_suggestions(plan, monday, monday + 6), monday)
  expect plan.days().all(day => plan.unfair_greens(day).is_empty())
}
