// The ways in which the page changes a course. A plan can only keep clear of the areas and the old
// cups that it's told of, so each of these claims that it loses nothing but what it's asked to.
// tournament_drafts.stet has the changes to tournaments.
import ./geometry { Point }
import ./green { Area, Green, Hole }
import ./ground { Ground }
import ./plan { Course, Plan }
import ./policy { Day, Policy }
import ./tournament { is_round }

// Every green still has its saved areas, and the holes that were cut before today.
pub spec fn forgets_nothing(plan: Plan, draft: Course) -> Bool {
  draft.greens.size >= plan.course.greens.size and every i, green in plan.course.greens {
    (every area in green.areas { draft.greens[i].areas.has(area) })
      and every hole in green.holes { hole.day >= plan.today or draft.greens[i].holes.has(hole) }
  }
}

// The club's rules are as they were, and so is all that was measured on each green.
spec fn keeps_rules_and_surveys(plan: Plan, draft: Course) -> Bool {
  draft.policy == plan.course.policy and every i, green in plan.course.greens {
    identical(draft.greens[i].ground, green.ground) and draft.greens[i].exit == green.exit
  }
}

spec fn changes_one_green(before: Course, after: Course, index: Size) -> Bool {
  identical(after, Course { ..before, greens: after.greens })
    and after.greens.size == before.greens.size
    and every i, green in before.greens { i == index or identical(after.greens[i], green) }
}

// Any change that takes away no green, no area and no hole, and alters no rule, survey,
// tournament or printout. That's proved of each closure that the page passes, so one that does any
// of those needs a function of its own below.
pub fn amended(plan: Plan, make_change: fn(edit Course)) -> Course {
  claim forgets_nothing(plan, result) and keeps_rules_and_surveys(plan, result)
  claim every i, green in plan.course.greens { result.greens[i].holes == green.holes }
  claim result.tournaments == plan.course.tournaments and result.printouts == plan.course.printouts

  var course = copy plan.course
  make_change(edit course)
  course
}

pub fn with_policy(plan: Plan, policy: Policy) -> Course {
  claim identical(result, Course { ..plan.course, policy })

  Course { ..plan.course, policy }
}

// The exit only moves if the outline does.
pub fn with_ground(plan: Plan, index: Size, ground: Ground) -> Course {
  require index < plan.course.greens.size
  claim changes_one_green(plan.course, result, index)

  spec before = plan.course.greens[index]
  spec after = result.greens[index]
  claim identical(after, Green { ..before, ground: Frozen.of(ground), exit: after.exit })
  claim if ground.outline == before.ground.outline { after.exit == before.exit }

  var course = copy plan.course
  course.greens[index].set_ground(ground)
  course
}

pub fn with_exit(plan: Plan, index: Size, exit: Point) -> Course {
  require index < plan.course.greens.size
  claim changes_one_green(plan.course, result, index)
  claim identical(result.greens[index], Green { ..plan.course.greens[index], exit })

  var course = copy plan.course
  course.greens[index].exit = exit
  course
}

// Puts a day's flag or pin on the place that's nearest to a spot. With none, the day is left to the
// planner.
pub fn with_flag(plan: Plan, index: Size, day: Day, spot: Point?) -> Course {
  require index < plan.course.greens.size and plan.has_day(day)
  claim forgets_nothing(plan, result) and changes_one_green(plan.course, result, index)

  spec before = plan.course.greens[index]
  claim identical(result.greens[index], Green { ..before, holes: result.greens[index].holes })
  claim every hole in before.holes { hole.day == day or result.greens[index].holes.has(hole) }
  claim every hole in result.greens[index].holes { hole.day == day or before.holes.has(hole) }
  claim result.greens[index].hole_on(day) == spot.map(it => Hole {
    day,
    place: before.ground.place_nearest(it),
    origin: if is_round(plan.course.tournaments, day) { :pin } else { :by_hand },
  })

  var course = copy plan.course
  edit green = course.greens[index]
  match spot {
    some(it) => green.set_hole(Hole {
      day,
      place: green.ground.place_nearest(it),
      origin: plan.origin_by_hand(day),
    })
    none => green.clear_hole(day)
  }

  course
}

// Nothing goes but the suggestions and stopgaps for these days, and nothing is added.
pub spec fn only_clears_suggestions(plan: Plan, draft: Course, first: Int, last: Int) -> Bool {
  identical(draft, Course { ..plan.course, greens: draft.greens, seed: draft.seed })
    and draft.greens.size == plan.course.greens.size
    and (every i, green in draft.greens {
      identical(green, Green { ..plan.course.greens[i], holes: green.holes })
        and every hole in green.holes { plan.course.greens[i].holes.has(hole) }
    })
    and every i, green in plan.course.greens {
      every hole in green.holes {
        if hole.origin is :by_hand | :printed | :pin or hole.day < first or hole.day > last {
          draft.greens[i].holes.has(hole)
        }
      }
    }
}

pub fn without_suggestions(plan: Plan, first: Day, last: Day) -> Course {
  claim forgets_nothing(plan, result) and only_clears_suggestions(plan, result, first, last)

  // Midnight may have passed since the button was drawn, and yesterday's holes have been cut.
  var course = copy plan.course
  course.clear_suggestions(max(first, plan.today), last)
  course
}

// Only that day's holes change. None of them moves, a flag that was placed by hand still is, and
// so is a pin.
spec fn moves_nothing(before: Course, after: Course, day: Day) -> Bool {
  identical(after, Course { ..before, greens: after.greens, printouts: after.printouts })
    and after.greens.size == before.greens.size
    and every i, green in before.greens {
      holes = after.greens[i].holes
      identical(after.greens[i], Green { ..green, holes })
        and holes.size == green.holes.size
        and every j, hole in green.holes {
          if hole.day == day {
            holes[j].day == day
              and holes[j].place == hole.place
              and (holes[j].origin == :by_hand) == (hole.origin == :by_hand)
              and (holes[j].origin == :pin) == (hole.origin == :pin)
          } else {
            holes[j] == hole
          }
        }
    }
}

// Every other day that's still to come is printed, or isn't, just as it was.
spec fn keeps_other_printouts(plan: Plan, draft: Course, day: Day) -> Bool {
  every other: Day {
    if other != day and other >= plan.today {
      draft.printouts.get(other) == plan.course.printouts.get(other)
    }
  }
}

pub fn with_day_printed(plan: Plan, day: Day) -> Course {
  require plan.has_day(day)
  claim forgets_nothing(plan, result) and moves_nothing(plan.course, result, day)
  claim result.printouts.has(day) and keeps_other_printouts(plan, result, day)
  claim every i, green in result.greens {
    every hole in green.holes {
      if hole.day == day {
        hole.origin is :by_hand | :printed | :pin
          and result.printed_paces(day, i) == hole.place.paces
          and hole.chosen_spot() == hole.place.spot
      }
    }
  }

  var course = with_holes_changed(plan.course, day, hole => hole.as_printed())

  // An old sheet is kept for as long as its cups are, since the date may be wrong.
  course.printouts.retain((other, _) => {
    other >= plan.today or plan.course.greens.any(green => green.hole_on(other) is not none)
  })

  course.printouts[day] = plan.holes_on(day).map(hole => some(hole.place.paces))
  course
}

pub fn with_day_released(plan: Plan, day: Day) -> Course {
  require plan.has_day(day)
  claim forgets_nothing(plan, result) and moves_nothing(plan.course, result, day)
  claim not result.printouts.has(day) and keeps_other_printouts(plan, result, day)
  claim every green in result.greens {
    every hole in green.holes {
      if hole.day == day { hole.origin != :printed }
    }
  }

  var course = with_holes_changed(plan.course, day, hole => hole.as_released())
  _ = course.printouts.swap_remove(day)
  course
}

fn with_holes_changed(course: Course, day: Day, changed: fn(Hole) -> Hole) -> Course {
  greens = course.greens.map(green => Green {
    ..green,
    holes: green.holes.map(hole => if hole.day == day { changed(hole) } else { hole }),
  })

  Course { ..course, greens }
}

// With no replacement, the area is removed.
pub fn with_area_replaced(plan: Plan, index: Size, area: Area, replacement: Area?) -> Course {
  require index < plan.course.greens.size
  claim changes_one_green(plan.course, result, index)

  spec before = plan.course.greens[index]
  claim identical(result.greens[index], Green { ..before, areas: result.greens[index].areas })
  claim every other in before.areas { other == area or result.greens[index].areas.has(other) }
  claim if before.areas.has(area) and replacement is some(changed) {
    result.greens[index].areas.has(changed)
  }

  var course = copy plan.course
  course.greens[index].replace_area(area, replacement)
  course
}

// The last green stays.
pub fn without_green(plan: Plan, index: Size) -> Course {
  require index < plan.course.greens.size

  spec greens = plan.course.greens
  claim identical(result, Course {
    ..plan.course,
    greens: result.greens,
    printouts: result.printouts,
  })

  claim identical(
    result.greens[..],
    if greens.size > 1 { greens.without(index) } else { greens[..] },
  )

  // Every day stays printed, and each of the other greens keeps its printed paces.
  claim every day: Day {
    result.printouts.has(day) == plan.is_printed(day) and every i in 0..result.greens.size {
      result.printed_paces(day, i)
        == plan.course.printed_paces(day, if greens.size > 1 and i >= index { i + 1 } else { i })
    }
  }

  var course = copy plan.course
  if course.greens.size == 1 { return course }

  _ = course.greens.remove(index)
  for _, edit paces in course.printouts {
    if index < paces.size { _ = paces.remove(index) }
  }

  course
}
