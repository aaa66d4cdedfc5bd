// The ways in which the page changes a course. A plan can only keep clear of the areas and the old
// cups that it's told of, so each of these claims that it loses nothing but what it's asked to.
import ./geometry { Point }
import ./green { Area, Green, Hole }
import ./ground { Ground }
import ./plan { Course, Plan }
import ./policy { Day, Policy }
import ./proposals
import ./standards { is_fit_for_a_pin }
import ./tournament { Refusal, RoundCount, Tournament, is_round, most_days_ahead }

// Every green still has its saved areas, and the holes that were cut before today.
pub spec fn forgets_nothing(plan: Plan, draft: Course) -> Bool {
  draft.greens.size >= plan.course.greens.size and every i, green in plan.course.greens {
    (every area in green.areas { draft.greens[i].areas.has(area) })
      and every hole in green.holes { hole.day >= plan.today or draft.greens[i].holes.has(hole) }
  }
}

// The club's rules are as they were, and so is all that was measured on each green.
spec fn keeps_rules_and_surveys(plan: Plan, draft: Course) -> Bool {
  draft.policy == plan.course.policy and every i, green in plan.course.greens {
    identical(draft.greens[i].ground, green.ground) and draft.greens[i].exit == green.exit
  }
}

spec fn changes_one_green(before: Course, after: Course, index: Size) -> Bool {
  identical(after, Course { ..before, greens: after.greens })
    and after.greens.size == before.greens.size
    and every i, green in before.greens { i == index or identical(after.greens[i], green) }
}

// Any change that takes away no green, no area and no hole, and alters no rule, survey,
// tournament or printout. That's proved of each closure that the page passes, so one that does any
// of those needs a function of its own below.
pub fn amended(plan: Plan, make_change: fn(edit Course)) -> Course {
  claim forgets_nothing(plan, result) and keeps_rules_and_surveys(plan, result)
  claim every i, green in plan.course.greens { result.greens[i].holes == green.holes }
  claim result.tournaments == plan.course.tournaments and result.printouts == plan.course.printouts

  var course = copy plan.course
  make_change(edit course)
  course
}

pub fn with_policy(plan: Plan, policy: Policy) -> Course {
  claim identical(result, Course { ..plan.course, policy })

  Course { ..plan.course, policy }
}

// The exit only moves if the outline does.
pub fn with_ground(plan: Plan, index: Size, ground: Ground) -> Course {
  require index < plan.course.greens.size
  claim changes_one_green(plan.course, result, index)

  spec before = plan.course.greens[index]
  spec after = result.greens[index]
  claim identical(after, Green { ..before, ground: Frozen.of(ground), exit: after.exit })
  claim if ground.outline == before.ground.outline { after.exit == before.exit }

  var course = copy plan.course
  course.greens[index].set_ground(ground)
  course
}

pub fn with_exit(plan: Plan, index: Size, exit: Point) -> Course {
  require index < plan.course.greens.size
  claim changes_one_green(plan.course, result, index)
  claim identical(result.greens[index], Green { ..plan.course.greens[index], exit })

  var course = copy plan.course
  course.greens[index].exit = exit
  course
}

// Puts a day's flag or pin on the place that's nearest to a spot. With none, the day is left to the
// planner.
pub fn with_flag(plan: Plan, index: Size, day: Day, spot: Point?) -> Course {
  require index < plan.course.greens.size and plan.has_day(day)
  claim forgets_nothing(plan, result) and changes_one_green(plan.course, result, index)

  spec before = plan.course.greens[index]
  claim identical(result.greens[index], Green { ..before, holes: result.greens[index].holes })
  claim every hole in before.holes { hole.day == day or result.greens[index].holes.has(hole) }
  claim every hole in result.greens[index].holes { hole.day == day or before.holes.has(hole) }
  claim result.greens[index].hole_on(day) == spot.map(it => Hole {
    day,
    place: before.ground.place_nearest(it),
    origin: if is_round(plan.course.tournaments, day) { :pin } else { :by_hand },
  })

  var course = copy plan.course
  edit green = course.greens[index]
  match spot {
    some(it) => green.set_hole(Hole {
      day,
      place: green.ground.place_nearest(it),
      origin: plan.origin_by_hand(day),
    })
    none => green.clear_hole(day)
  }

  course
}

// Proposes one green's pin again, or with none the whole round, which mustn't be printed.
pub fn with_pins_proposed(plan: Plan, day: Day, only: Size?) -> Course {
  require day >= plan.today and is_round(plan.course.tournaments, day)
  claim fails == (only is none and plan.is_printed(day))
  claim if succeeds {
    identical(result, Course { ..plan.course, greens: result.greens, seed: result.seed })
      and result.greens.size == plan.course.greens.size
      and every i, green in plan.course.greens {
        holes = result.greens[i].holes
        identical(result.greens[i], Green { ..green, holes })
          and holes.size == green.holes.size
          and every j, hole in green.holes {
            if hole.day == day and (only is none or only == i) {
              holes[j] == Hole { ..hole, place: holes[j].place, shifted_from: none }
                and is_fit_for_a_pin(
                  green.as_met_by_pin(plan.today, day),
                  plan.course.policy,
                  day,
                  holes[j].place,
                )
            } else {
              holes[j] == hole
            }
          }
      }
  }

  if only is none and plan.is_printed(day) { fail Refusal.printed(day) }
  course = Course { ..plan.course, seed: plan.course.seed +% 1 }
  is_wanted = List.filled_by(course.greens.size, i => only is none or only == i)
  places = proposals.propose_round(course, plan.today, day, is_wanted)
  greens = List.filled_by(course.greens.size, i => Green {
    ..course.greens[i],
    holes: course.greens[i].holes.map(hole => {
      if hole.day == day and is_wanted[i] {
        Hole { ..hole, place: places[i], shifted_from: none }
      } else {
        hole
      }
    }),
  })

  Course { ..course, greens }
}

// Nothing goes but the suggestions and stopgaps for these days, and nothing is added.
spec fn only_clears_suggestions(plan: Plan, draft: Course, first: Int, last: Int) -> Bool {
  identical(draft, Course { ..plan.course, greens: draft.greens, seed: draft.seed })
    and draft.greens.size == plan.course.greens.size
    and (every i, green in draft.greens {
      identical(green, Green { ..plan.course.greens[i], holes: green.holes })
        and every hole in green.holes { plan.course.greens[i].holes.has(hole) }
    })
    and every i, green in plan.course.greens {
      every hole in green.holes {
        if hole.origin is :by_hand | :printed | :pin or hole.day < first or hole.day > last {
          draft.greens[i].holes.has(hole)
        }
      }
    }
}

pub fn without_suggestions(plan: Plan, first: Day, last: Day) -> Course {
  claim forgets_nothing(plan, result) and only_clears_suggestions(plan, result, first, last)

  // Midnight may have passed since the button was drawn, and yesterday's holes have been cut.
  var course = copy plan.course
  course.clear_suggestions(max(first, plan.today), last)
  course
}

// Only that day's holes change. None of them moves, a flag that was placed by hand still is, and
// so is a pin.
spec fn moves_nothing(before: Course, after: Course, day: Day) -> Bool {
  identical(after, Course { ..before, greens: after.greens, printouts: after.printouts })
    and after.greens.size == before.greens.size
    and every i, green in before.greens {
      holes = after.greens[i].holes
      identical(after.greens[i], Green { ..green, holes })
        and holes.size == green.holes.size
        and every j, hole in green.holes {
          if hole.day == day {
            holes[j].day == day
              and holes[j].place == hole.place
              and (holes[j].origin == :by_hand) == (hole.origin == :by_hand)
              and (holes[j].origin == :pin) == (hole.origin == :pin)
          } else {
            holes[j] == hole
          }
        }
    }
}

// Every other day that's still to come is printed, or isn't, just as it was.
spec fn keeps_other_printouts(plan: Plan, draft: Course, day: Day) -> Bool {
  every other: Day {
    if other != day and other >= plan.today {
      draft.printouts.get(other) == plan.course.printouts.get(other)
    }
  }
}

pub fn with_day_printed(plan: Plan, day: Day) -> Course {
  require plan.has_day(day)
  claim forgets_nothing(plan, result) and moves_nothing(plan.course, result, day)
  claim result.printouts.has(day) and keeps_other_printouts(plan, result, day)
  claim every i, green in result.greens {
    every hole in green.holes {
      if hole.day == day {
        hole.origin is :by_hand | :printed | :pin
          and result.printed_paces(day, i) == hole.place.paces
          and hole.chosen_spot() == hole.place.spot
      }
    }
  }

  var course = with_holes_changed(plan.course, day, hole => hole.as_printed())

  // An old sheet is kept for as long as its cups are, since the date may be wrong.
  course.printouts.retain((other, _) => {
    other >= plan.today or plan.course.greens.any(green => green.hole_on(other) is not none)
  })

  course.printouts[day] = plan.holes_on(day).map(hole => some(hole.place.paces))
  course
}

pub fn with_day_released(plan: Plan, day: Day) -> Course {
  require plan.has_day(day)
  claim forgets_nothing(plan, result) and moves_nothing(plan.course, result, day)
  claim not result.printouts.has(day) and keeps_other_printouts(plan, result, day)
  claim every green in result.greens {
    every hole in green.holes {
      if hole.day == day { hole.origin != :printed }
    }
  }

  var course = with_holes_changed(plan.course, day, hole => hole.as_released())
  _ = course.printouts.swap_remove(day)
  course
}

fn with_holes_changed(course: Course, day: Day, changed: fn(Hole) -> Hole) -> Course {
  greens = course.greens.map(green => Green {
    ..green,
    holes: green.holes.map(hole => if hole.day == day { changed(hole) } else { hole }),
  })

  Course { ..course, greens }
}

// With no replacement, the area is removed.
pub fn with_area_replaced(plan: Plan, index: Size, area: Area, replacement: Area?) -> Course {
  require index < plan.course.greens.size
  claim changes_one_green(plan.course, result, index)

  spec before = plan.course.greens[index]
  claim identical(result.greens[index], Green { ..before, areas: result.greens[index].areas })
  claim every other in before.areas { other == area or result.greens[index].areas.has(other) }
  claim if before.areas.has(area) and replacement is some(changed) {
    result.greens[index].areas.has(changed)
  }

  var course = copy plan.course
  course.greens[index].replace_area(area, replacement)
  course
}

// The last green stays.
pub fn without_green(plan: Plan, index: Size) -> Course {
  require index < plan.course.greens.size

  spec greens = plan.course.greens
  claim identical(result, Course {
    ..plan.course,
    greens: result.greens,
    printouts: result.printouts,
  })

  claim identical(
    result.greens[..],
    if greens.size > 1 { greens.without(index) } else { greens[..] },
  )

  // Every day stays printed, and each of the other greens keeps its printed paces.
  claim every day: Day {
    result.printouts.has(day) == plan.is_printed(day) and every i in 0..result.greens.size {
      result.printed_paces(day, i)
        == plan.course.printed_paces(day, if greens.size > 1 and i >= index { i + 1 } else { i })
    }
  }

  var course = copy plan.course
  if course.greens.size == 1 { return course }

  _ = course.greens.remove(index)
  for _, edit paces in course.printouts {
    if index < paces.size { _ = paces.remove(index) }
  }

  course
}

// The next plan makes pins of the flags on those days, and proposes the rest.
pub fn with_tournament(plan: Plan, name: Str, first_day: Day, rounds: Int) -> Course {
  claim succeeds
    == (not name.is_blank()
      and plan.today < first_day <= plan.today + 120
      and 1 <= rounds <= 4
      and every day: Day {
        if first_day <= day < first_day + rounds {
          not is_round(plan.course.tournaments, day) and not plan.is_printed(day)
        }
      })

  claim if succeeds {
    only_clears_suggestions(
      plan,
      Course { ..result, tournaments: plan.course.tournaments },
      first_day,
      first_day + rounds - 1,
    )
      and result.tournaments.last() is some(added)
      and result.tournaments == plan.course.tournaments + [added]
      and added.first_day == first_day
      and added.rounds == rounds
  }

  if name.is_blank() { fail Refusal.no_name }
  if first_day <= plan.today { fail Refusal.too_soon }
  if first_day > plan.today + most_days_ahead { fail Refusal.too_far_ahead }
  count = RoundCount.of(rounds) else fail Refusal.round_count
  added = Tournament { name: name.trim(), first_day, rounds: count }
  days = added.days()
  if days.first_where(day => is_round(plan.course.tournaments, day)) is some(day) {
    fail Refusal.has_a_round(day)
  }

  if days.first_where(day => plan.is_printed(day)) is some(day) { fail Refusal.printed(day) }

  var course = without_suggestions(plan, first_day, added.last_day())
  course.tournaments.push(added)
  course
}

pub fn with_tournament_renamed(plan: Plan, renamed: Tournament, name: Str) -> Course {
  claim succeeds == (not name.is_blank() and plan.course.tournaments.has(renamed))
  claim if succeeds {
    identical(result, Course { ..plan.course, tournaments: result.tournaments })
      and result.tournaments.size == plan.course.tournaments.size
      and every i, before in plan.course.tournaments {
        result.tournaments[i]
          == if before == renamed {
            Tournament { ..before, name: result.tournaments[i].name }
          } else {
            before
          }
      }
  }

  if name.is_blank() { fail Refusal.no_name }
  if not plan.course.tournaments.has(renamed) { fail Refusal.gone }
  tournaments = plan.course.tournaments.map(it => if it == renamed {
    Tournament { ..it, name: name.trim() }
  } else {
    it
  })

  Course { ..plan.course, tournaments }
}

spec fn can_be_put_off(plan: Plan, tournament: Tournament) -> Bool {
  plan.course.tournaments.has(tournament)
    and tournament.first_day >= plan.today
    and every day: Day {
      if tournament.has_round_on(day) { not plan.is_printed(day) }
    }
}

// Whether a round can move to this day from another. A flag that's there has to be on its pin.
spec fn has_room_for_round(plan: Plan, day: Day, from: Int) -> Bool {
  not is_round(plan.course.tournaments, day)
    and not plan.is_printed(day)
    and every green in plan.course.greens {
      every flag in green.holes {
        if flag.day == day and flag.origin == :by_hand {
          any pin in green.holes { pin.day == from and pin.place == flag.place }
        }
      }
    }
}

// Every pin has moved on by `delay` days, and is all that its new day has. Nothing is left on the
// other old days, and the rest are as they were.
pub spec fn moves_the_pins(
  before: Green,
  after: Green,
  tournament: Tournament,
  delay: Int,
) -> Bool {
  identical(after, Green { ..before, holes: after.holes })
    and (every hole in before.holes {
      if tournament.has_round_on(hole.day) {
        after.holes.has(Hole { ..hole, day: hole.day + delay })
      } else {
        tournament.has_round_on(hole.day - delay) or after.holes.has(hole)
      }
    })
    and every hole in after.holes {
      if tournament.has_round_on(hole.day - delay) {
        before.holes.has(Hole { ..hole, day: hole.day - delay })
      } else {
        not tournament.has_round_on(hole.day) and before.holes.has(hole)
      }
    }
}

// Fails if the tournament can't be put off to any day. A printed round is fixed until it's
// released, even today's.
pub fn check_putting_off(plan: Plan, tournament: Tournament) {
  claim succeeds == can_be_put_off(plan, tournament)

  if not plan.course.tournaments.has(tournament) { fail Refusal.gone }
  if tournament.first_day < plan.today { fail Refusal.under_way }
  if tournament.days().first_where(day => plan.is_printed(day)) is some(day) {
    fail Refusal.printed(day)
  }
}

// Each pin goes with its round, in place of that day's suggestion. The next plan fills the days
// that are left empty.
pub fn with_tournament_put_off(plan: Plan, tournament: Tournament, first_day: Day) -> Course {
  spec days_later = first_day - tournament.first_day
  claim succeeds
    == (can_be_put_off(plan, tournament)
      and tournament.first_day < first_day <= plan.today + 120
      and every day: Day {
        if first_day <= day < first_day + tournament.rounds {
          tournament.has_round_on(day) or has_room_for_round(plan, day, day - days_later)
        }
      })

  claim if succeeds {
    identical(result, Course {
      ..plan.course,
      greens: result.greens,
      tournaments: result.tournaments,
    })
      and result.tournaments.size == plan.course.tournaments.size
      and (every i, before in plan.course.tournaments {
        result.tournaments[i]
          == if before == tournament { Tournament { ..before, first_day } } else { before }
      })
      and result.greens.size == plan.course.greens.size
      and every i, green in plan.course.greens {
        moves_the_pins(green, result.greens[i], tournament, days_later)
      }
  }

  claim if succeeds { forgets_nothing(plan, result) }

  check_putting_off(plan, tournament)
  if first_day <= tournament.first_day { fail Refusal.not_later_than(tournament.first_day) }
  if first_day > plan.today + most_days_ahead { fail Refusal.too_far_ahead }

  later = Tournament { ..tournament, first_day }
  delay = first_day - tournament.first_day
  for day in later.days() {
    if not tournament.has_round_on(day) { check_room_for_round(plan, day, day - delay) }
  }

  greens = plan.course.greens.map(green => with_pins_moved(green, tournament, delay))
  tournaments = plan.course.tournaments.map(it => if it == tournament { later } else { it })
  Course { ..plan.course, greens, tournaments }
}

// A green has one hole a day, and neither a flag nor a pin gives way, so they can only share a day
// if they're in the same place.
fn check_room_for_round(plan: Plan, day: Day, from: Int) {
  claim succeeds == has_room_for_round(plan, day, from)

  if is_round(plan.course.tournaments, day) { fail Refusal.has_a_round(day) }
  if plan.is_printed(day) { fail Refusal.printed(day) }
  for index, green in plan.course.greens {
    is_in_the_way = green.holes.any(flag => {
      flag.day == day
        and flag.origin == :by_hand
        and not green.holes.any(pin => pin.day == from and pin.place == flag.place)
    })

    if is_in_the_way { fail Refusal.has_a_flag(day, index) }
  }
}

fn with_pins_moved(green: Green, tournament: Tournament, delay: Int) -> Green {
  claim moves_the_pins(green, result, tournament, delay)

  holes = green.holes
    .filter(
      hole => tournament.has_round_on(hole.day) or not tournament.has_round_on(hole.day - delay)
    )
    .map(hole => if tournament.has_round_on(hole.day) {
      Hole { ..hole, day: hole.day + delay }
    } else {
      hole
    })

  Green { ..green, holes }
}

// Fails if the tournament can't be removed. Its committee may have a sheet for a later round.
pub fn check_removal(plan: Plan, removed: Tournament) {
  claim succeeds
    == (plan.course.tournaments.has(removed) and every day: Day {
      if day > plan.today and removed.has_round_on(day) { not plan.is_printed(day) }
    })

  if not plan.course.tournaments.has(removed) { fail Refusal.gone }
  if removed.days().first_where(day => day > plan.today and plan.is_printed(day)) is some(day) {
    fail Refusal.printed(day)
  }
}

// Only its pins for later days go. The next plan makes flags of today's.
pub fn without_tournament(plan: Plan, removed: Tournament) -> Course {
  claim if succeeds {
    identical(result, Course {
      ..plan.course,
      greens: result.greens,
      tournaments: result.tournaments,
    })
      and result.tournaments == plan.course.tournaments.filter(it => it != removed)
      and result.greens.size == plan.course.greens.size
      and every i, green in plan.course.greens {
        identical(result.greens[i], Green { ..green, holes: result.greens[i].holes })
          and every hole: Hole {
            result.greens[i].holes.has(hole)
              == (green.holes.has(hole)
                and (hole.day <= plan.today or not removed.has_round_on(hole.day)))
          }
      }
  }

  // No sheet for a later day is ever withdrawn.
  claim if succeeds {
    every i, green in plan.course.greens {
      every hole in green.holes {
        not plan.is_printed(hole.day) or result.greens[i].holes.has(hole)
      }
    }
  }

  check_removal(plan, removed)
  greens = plan.course.greens.map(green => Green {
    ..green,
    holes: green.holes.filter(hole => hole.day <= plan.today or not removed.has_round_on(hole.day)),
  })

  Course { ..plan.course, greens, tournaments: plan.course.tournaments.filter(it => it != removed) }
}
