// The ways in which the page changes a course's tournaments. Like those in drafts.stet, each claims
// what it leaves alone. One that isn't allowed fails with a Refusal.
import ./drafts { forgets_nothing, only_clears_suggestions, without_suggestions }
import ./green { Green, Hole }
import ./plan { Course, Plan }
import ./policy { Day }
import ./proposals
import ./standards { is_fit_for_a_pin }
import ./tournament { Refusal, RoundCount, Tournament, is_round, most_days_ahead }

// The next plan makes pins of the flags on those days, and proposes the rest.
pub fn with_tournament(plan: Plan, name: Str, first_day: Day, rounds: Int) -> Course {
  claim succeeds
    == (not name.is_blank()
      and plan.today < first_day <= plan.today + 120
      and 1 <= rounds <= 4
      and every day: Day {
        if first_day <= day < first_day + rounds {
          not is_round(plan.course.tournaments, day) and not plan.is_printed(day)
        }
      })

  claim if succeeds {
    only_clears_suggestions(
      plan,
      Course { ..result, tournaments: plan.course.tournaments },
      first_day,
      first_day + rounds - 1,
    )
      and result.tournaments.last() is some(added)
      and result.tournaments == plan.course.tournaments + [added]
      and added.first_day == first_day
      and added.rounds == rounds
  }

  if name.is_blank() { fail Refusal.no_name }
  if first_day <= plan.today { fail Refusal.too_soon }
  if first_day > plan.today + most_days_ahead { fail Refusal.too_far_ahead }
  count = RoundCount.of(rounds) else fail Refusal.round_count
  added = Tournament { name: name.trim(), first_day, rounds: count }
  days = added.days()
  if days.first_where(day => is_round(plan.course.tournaments, day)) is some(day) {
    fail Refusal.has_a_round(day)
  }

  if days.first_where(day => plan.is_printed(day)) is some(day) { fail Refusal.printed(day) }

  var course = without_suggestions(plan, first_day, added.last_day())
  course.tournaments.push(added)
  course
}

pub fn with_tournament_renamed(plan: Plan, renamed: Tournament, name: Str) -> Course {
  claim succeeds == (not name.is_blank() and plan.course.tournaments.has(renamed))
  claim if succeeds {
    identical(result, Course { ..plan.course, tournaments: result.tournaments })
      and result.tournaments.size == plan.course.tournaments.size
      and every i, before in plan.course.tournaments {
        result.tournaments[i]
          == if before == renamed {
            Tournament { ..before, name: result.tournaments[i].name }
          } else {
            before
          }
      }
  }

  if name.is_blank() { fail Refusal.no_name }
  if not plan.course.tournaments.has(renamed) { fail Refusal.gone }
  tournaments = plan.course.tournaments.map(it => if it == renamed {
    Tournament { ..it, name: name.trim() }
  } else {
    it
  })

  Course { ..plan.course, tournaments }
}

// Proposes one green's pin again, or with none the whole round, which mustn't be printed.
pub fn with_pins_proposed(plan: Plan, day: Day, only: Size?) -> Course {
  require day >= plan.today and is_round(plan.course.tournaments, day)
  claim fails == (only is none and plan.is_printed(day))
  claim if succeeds {
    identical(result, Course { ..plan.course, greens: result.greens, seed: result.seed })
      and result.greens.size == plan.course.greens.size
      and every i, green in plan.course.greens {
        holes = result.greens[i].holes
        identical(result.greens[i], Green { ..green, holes })
          and holes.size == green.holes.size
          and every j, hole in green.holes {
            if hole.day == day and (only is none or only == i) {
              holes[j] == Hole { ..hole, place: holes[j].place, shifted_from: none }
                and is_fit_for_a_pin(
                  green.as_met_by_pin(plan.today, day),
                  plan.course.policy,
                  day,
                  holes[j].place,
                )
            } else {
              holes[j] == hole
            }
          }
      }
  }

  if only is none and plan.is_printed(day) { fail Refusal.printed(day) }
  course = Course { ..plan.course, seed: plan.course.seed +% 1 }
  is_wanted = List.filled_by(course.greens.size, i => only is none or only == i)
  places = proposals.propose_round(course, plan.today, day, is_wanted)
  greens = List.filled_by(course.greens.size, i => Green {
    ..course.greens[i],
    holes: course.greens[i].holes.map(hole => {
      if hole.day == day and is_wanted[i] {
        Hole { ..hole, place: places[i], shifted_from: none }
      } else {
        hole
      }
    }),
  })

  Course { ..course, greens }
}

spec fn can_be_put_off(plan: Plan, tournament: Tournament) -> Bool {
  plan.course.tournaments.has(tournament)
    and tournament.first_day >= plan.today
    and every day: Day {
      if tournament.has_round_on(day) { not plan.is_printed(day) }
    }
}

// Whether a round can move to this day from another. A flag that's there has to be on its pin.
spec fn has_room_for_round(plan: Plan, day: Day, from: Int) -> Bool {
  not is_round(plan.course.tournaments, day)
    and not plan.is_printed(day)
    and every green in plan.course.greens {
      every flag in green.holes {
        if flag.day == day and flag.origin == :by_hand {
          any pin in green.holes { pin.day == from and pin.place == flag.place }
        }
      }
    }
}

// Every pin has moved on by `delay` days, and is all that its new day has. Nothing is left on the
// other old days, and the rest are as they were.
pub spec fn moves_the_pins(
  before: Green,
  after: Green,
  tournament: Tournament,
  delay: Int,
) -> Bool {
  identical(after, Green { ..before, holes: after.holes })
    and (every hole in before.holes {
      if tournament.has_round_on(hole.day) {
        after.holes.has(Hole { ..hole, day: hole.day + delay })
      } else {
        tournament.has_round_on(hole.day - delay) or after.holes.has(hole)
      }
    })
    and every hole in after.holes {
      if tournament.has_round_on(hole.day - delay) {
        before.holes.has(Hole { ..hole, day: hole.day - delay })
      } else {
        not tournament.has_round_on(hole.day) and before.holes.has(hole)
      }
    }
}

// Fails if the tournament can't be put off to any day. A printed round is fixed until it's
// released, even today's.
pub fn check_putting_off(plan: Plan, tournament: Tournament) {
  claim succeeds == can_be_put_off(plan, tournament)

  if not plan.course.tournaments.has(tournament) { fail Refusal.gone }
  if tournament.first_day < plan.today { fail Refusal.under_way }
  if tournament.days().first_where(day => plan.is_printed(day)) is some(day) {
    fail Refusal.printed(day)
  }
}

// Each pin goes with its round, in place of that day's suggestion. The next plan fills the days
// that are left empty.
pub fn with_tournament_put_off(plan: Plan, tournament: Tournament, first_day: Day) -> Course {
  spec days_later = first_day - tournament.first_day
  claim succeeds
    == (can_be_put_off(plan, tournament)
      and tournament.first_day < first_day <= plan.today + 120
      and every day: Day {
        if first_day <= day < first_day + tournament.rounds {
          tournament.has_round_on(day) or has_room_for_round(plan, day, day - days_later)
        }
      })

  claim if succeeds {
    identical(result, Course {
      ..plan.course,
      greens: result.greens,
      tournaments: result.tournaments,
    })
      and result.tournaments.size == plan.course.tournaments.size
      and (every i, before in plan.course.tournaments {
        result.tournaments[i]
          == if before == tournament { Tournament { ..before, first_day } } else { before }
      })
      and result.greens.size == plan.course.greens.size
      and every i, green in plan.course.greens {
        moves_the_pins(green, result.greens[i], tournament, days_later)
      }
  }

  claim if succeeds { forgets_nothing(plan, result) }

  check_putting_off(plan, tournament)
  if first_day <= tournament.first_day { fail Refusal.not_later_than(tournament.first_day) }
  if first_day > plan.today + most_days_ahead { fail Refusal.too_far_ahead }

  later = Tournament { ..tournament, first_day }
  delay = first_day - tournament.first_day
  for day in later.days() {
    if not tournament.has_round_on(day) { check_room_for_round(plan, day, day - delay) }
  }

  greens = plan.course.greens.map(green => with_pins_moved(green, tournament, delay))
  tournaments = plan.course.tournaments.map(it => if it == tournament { later } else { it })
  Course { ..plan.course, greens, tournaments }
}

// A green has one hole a day, and neither a flag nor a pin gives way, so they can only share a day
// if they're in the same place.
fn check_room_for_round(plan: Plan, day: Day, from: Int) {
  claim succeeds == has_room_for_round(plan, day, from)

  if is_round(plan.course.tournaments, day) { fail Refusal.has_a_round(day) }
  if plan.is_printed(day) { fail Refusal.printed(day) }
  for index, green in plan.course.greens {
    is_in_the_way = green.holes.any(flag => {
      flag.day == day
        and flag.origin == :by_hand
        and not green.holes.any(pin => pin.day == from and pin.place == flag.place)
    })

    if is_in_the_way { fail Refusal.has_a_flag(day, index) }
  }
}

fn with_pins_moved(green: Green, tournament: Tournament, delay: Int) -> Green {
  claim moves_the_pins(green, result, tournament, delay)

  holes = green.holes
    .filter(
      hole => tournament.has_round_on(hole.day) or not tournament.has_round_on(hole.day - delay)
    )
    .map(hole => if tournament.has_round_on(hole.day) {
      Hole { ..hole, day: hole.day + delay }
    } else {
      hole
    })

  Green { ..green, holes }
}

// Fails if the tournament can't be removed. Its committee may have a sheet for a later round.
pub fn check_removal(plan: Plan, removed: Tournament) {
  claim succeeds
    == (plan.course.tournaments.has(removed) and every day: Day {
      if day > plan.today and removed.has_round_on(day) { not plan.is_printed(day) }
    })

  if not plan.course.tournaments.has(removed) { fail Refusal.gone }
  if removed.days().first_where(day => day > plan.today and plan.is_printed(day)) is some(day) {
    fail Refusal.printed(day)
  }
}

// Only its pins for later days go. The next plan makes flags of today's.
pub fn without_tournament(plan: Plan, removed: Tournament) -> Course {
  claim if succeeds {
    identical(result, Course {
      ..plan.course,
      greens: result.greens,
      tournaments: result.tournaments,
    })
      and result.tournaments == plan.course.tournaments.filter(it => it != removed)
      and result.greens.size == plan.course.greens.size
      and every i, green in plan.course.greens {
        identical(result.greens[i], Green { ..green, holes: result.greens[i].holes })
          and every hole: Hole {
            result.greens[i].holes.has(hole)
              == (green.holes.has(hole)
                and (hole.day <= plan.today or not removed.has_round_on(hole.day)))
          }
      }
  }

  // No sheet for a later day is ever withdrawn.
  claim if succeeds {
    every i, green in plan.course.greens {
      every hole in green.holes {
        not plan.is_printed(hole.day) or result.greens[i].holes.has(hole)
      }
    }
  }

  check_removal(plan, removed)
  greens = plan.course.greens.map(green => Green {
    ..green,
    holes: green.holes.filter(hole => hole.day <= plan.today or not removed.has_round_on(hole.day)),
  })

  Course { ..plan.course, greens, tournaments: plan.course.tournaments.filter(it => it != removed) }
}
