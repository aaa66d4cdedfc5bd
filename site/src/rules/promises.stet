// The planner's promises in the greenkeeper's terms, for any plan that the page could ever hold.
// They follow from the claim on Plan, and don't go through the checks in fairness.stet.
import ./drafts { forgets_nothing }
import ./facets { Facet }
import ./geometry { Point, pace }
import ./green { Green, Hole }
import ./ground { Ground }
import ./paces { Paces, Place, is_whole_pace_place, leads_to }
import ./plan { Course, Plan }
import ./policy { Day, Policy, is_in_week }
import ./rota_standards { has_one_hole_on, is_settled, is_sound, keeps_fair_suggestions }
import ./second_look {
  does_less_harm, has_fair_suggestions, is_new_suggestion, spoils_nothing_needlessly,
}
import ./standards {
  breaks_a_rule, has_gentle_ground, is_in_a_plug, is_in_saved_area, is_left_by_room,
  is_saved_or_held, is_worn_out, wears_out, is_left_by_slope, is_no_worse, is_resting,
  keeps_its_distance, meets_every_rule,
}
import ./terrain { flat_slope }
import ./tournament { Tournament, is_round }
import ./tournament_drafts { with_tournament_put_off }
import ./wear

spec fn is_planned(plan: Plan, green: Green, hole: Hole) -> Bool {
  plan.course.greens.has(green)
    and green.holes.has(hole)
    and is_to_plan(plan.course, plan.today, hole.day)
}

// A day of the week, or a round that hasn't been played.
spec fn is_to_plan(course: Course, today: Day, day: Day) -> Bool {
  today <= day and (day < today + 7 or is_round(course.tournaments, day))
}

pub proof fn each_green_has_one_hole_a_day(plan: Plan) {
  claim every green in plan.course.greens {
    every day in plan.today..plan.today + 7 { green.holes.count(hole => hole.day == day) == 1 }
  }
}

// However far off the round is, its pin is the green's only hole that day.
pub proof fn each_green_has_one_pin_a_round(plan: Plan, green: Green, day: Day) {
  require plan.course.greens.has(green) and day >= plan.today
  claim if is_round(plan.course.tournaments, day) {
    green.holes.count(hole => hole.day == day) == 1
  }

  claim every hole in green.holes {
    if hole.day == day {
      (hole.origin == :pin) == is_round(plan.course.tournaments, day)
    }
  }
}

pub proof fn paces_lead_to_the_hole(plan: Plan, green: Green, hole: Hole) {
  require is_planned(plan, green, hole)
  claim green.ground.outline.contains(hole.place.spot)
  claim leads_to(green.ground.outline, hole.place.paces, hole.place.spot)
}

pub proof fn a_suggestion_is_clear_of_the_edge(plan: Plan, green: Green, hole: Hole) {
  require is_planned(plan, green, hole) and hole.origin == :suggested

  spec margin = plan.course.policy.edge_margin * pace
  claim every edge in green.ground.outline.edges {
    edge.distance_squared(hole.place.spot) >= margin * margin
  }
}

pub proof fn a_suggestion_has_gentle_ground_all_round(
  plan: Plan,
  green: Green,
  hole: Hole,
  near: Point,
) {
  require is_planned(plan, green, hole) and hole.origin == :suggested
  require near.is_within(plan.course.policy.gentle_radius * pace, hole.place.spot)
  claim green.ground.terrain is some(terrain)
    and terrain.slope_at(near) is some(slope)
    and slope <= plan.course.policy.max_slope

  prove has_gentle_ground(green, plan.course.policy, hole.place.spot)
}

// This one goes by the readings themselves, whatever the surface between them is taken to be.
pub proof fn a_suggestion_is_not_among_steep_readings(
  plan: Plan,
  green: Green,
  hole: Hole,
  near: Point,
  facet: Facet,
) {
  require is_planned(plan, green, hole) and hole.origin == :suggested
  require near.is_within(plan.course.policy.gentle_radius * pace, hole.place.spot)
  require facet.is_one_of(green.ground.survey.heights) and facet.holds(near)
  claim flat_slope(facet) <= plan.course.policy.max_slope

  a_suggestion_has_gentle_ground_all_round(plan, green, hole, near)
}

pub proof fn a_suggestion_keeps_out_of_saved_areas(plan: Plan, green: Green, hole: Hole) {
  require is_planned(plan, green, hole) and hole.origin == :suggested
  claim every area in green.areas {
    hole.day > area.last_day or not hole.place.spot.is_within(area.radius * pace, area.center)
  }
}

pub proof fn a_suggestion_leaves_turf_to_recover(plan: Plan, green: Green, hole: Hole) {
  require is_planned(plan, green, hole) and hole.origin == :suggested

  spec rules = plan.course.policy
  claim every cup in green.holes {
    if cup.day < hole.day <= cup.day + rules.rest_days {
      not hole.place.spot.is_within(rules.rest_radius * pace, cup.place.spot)
    }
  }

  claim wear.wear_at(green.holes, green.exit, rules, hole.day, hole.place.spot)
    < rules.wear_limit * 100
}

pub proof fn a_suggestion_keeps_a_pin_fresh(plan: Plan, green: Green, hole: Hole, pin: Hole) {
  require is_planned(plan, green, hole) and hole.origin == :suggested
  require green.holes.has(pin) and pin.origin == :pin

  spec rules = plan.course.policy
  claim if hole.day < pin.day <= hole.day + rules.rest_days {
    not hole.place.spot.is_within(rules.rest_radius * pace, pin.place.spot)
  }

  // If it's the last ordinary hole to wear the pin, then the pin is under the limit on its day.
  claim if wear_on(pin, hole, green, rules) > 0 and every other in green.holes {
    other.origin == :pin or other.day <= hole.day or wear_on(pin, other, green, rules) == 0
  } {
    not is_worn_out(green, rules, pin.day, pin.place.spot)
  }

  prove has_one_hole_on(green, hole.day)
  prove not wears_out(green, rules, hole.day, hole.place.spot, pin)
  wear_adds_up(green.holes, green, rules, hole, pin)

  // The hole is its day's only one, so its wear counts once.
  prove green.holes.count(it => it.day == hole.day) * wear_on(pin, hole, green, rules)
    == wear_on(pin, hole, green, rules)
  prove every other in green.holes { other.day != hole.day or other == hole }
}

// The wear on a pin is from the earlier holes and the pins, and from the last hole to wear it.
proof fn wear_adds_up(holes: [Hole], green: Green, policy: Policy, last: Hole, pin: Hole) {
  claim if every other in holes {
    other.origin == :pin
      or other.day < last.day
      or other == last
      or wear_on(pin, other, green, policy) == 0
  } {
    holes.sum(it => wear.wear_from(it, green.exit, policy, pin.day, pin.place.spot))
      <= holes
          .filter(it => it.day < last.day or it.origin == :pin)
          .sum(it => wear.wear_from(it, green.exit, policy, pin.day, pin.place.spot))
        + holes.count(it => it.day == last.day) * wear_on(pin, last, green, policy)
  }

  if holes.size > 0 {
    wear_adds_up(holes[..holes.size - 1], green, policy, last, pin)
  }
}

spec fn wear_on(pin: Hole, hole: Hole, green: Green, policy: Policy) -> Int {
  wear.wear_from(hole, green.exit, policy, pin.day, pin.place.spot)
}

// Try any other place for a suggestion that planning has just made. If a later flag, printed hole
// or pin would then be fair and isn't now, some other hole would pay for it: it would stop being
// fair, or be a fair suggestion that has lost its spot.
pub proof fn a_new_suggestion_spoils_no_hole_needlessly(
  course: Course,
  today: Day,
  index: Size,
  green: Green,
  at: Size,
  place: Place,
  flag: Hole,
) {
  require index < course.greens.size and at < green.holes.size and green.ground.places.has(place)
  require every hole in green.holes { hole.origin != :stopgap or hole.day < today }

  spec rules = course.policy
  spec day = green.holes[at].day

  require is_new_suggestion(course.greens[index], today, green.holes[at])
  require green.holes.has(flag) and flag.origin is :by_hand | :printed | :pin
  require day < flag.day <= day + rules.rest_days and breaks_a_rule(green, rules, flag)

  claim if Plan.of(course, today) returns plan
      and identical(plan.course.greens[index], green)
      and green.with_suggestion_at(at, place) returns moved
      and not breaks_a_rule(moved, rules, flag) {
    (any hole in green.holes {
      breaks_a_rule(moved, rules, hole) and not breaks_a_rule(green, rules, hole)
    })
      or (any hole in moved.holes {
        hole.origin == :suggested
          and is_in_week(hole.day, today)
          and breaks_a_rule(moved, rules, hole)
      })
      or not keeps_fair_suggestions(course.greens[index], moved, rules, today)
  }

  if Plan.of(course, today) returns plan and identical(plan.course.greens[index], green) {
    prove spoils_nothing_needlessly(course.greens[index], green, rules, today)
    if green.with_suggestion_at(at, place) returns moved {
      prove not (does_less_harm(moved, green, rules, day)
        and has_fair_suggestions(course.greens[index], moved, rules, today))
      prove every hole in moved.holes {
        if hole.origin == :suggested and not breaks_a_rule(moved, rules, hole) {
          meets_every_rule(moved, rules, hole.day, hole.place.spot)
        }
      }
    }
  }
}

// The promises above go by what a plan holds. This one goes by what the plan before it held, so
// it fails if an area or a cup is dropped on the way from one to the next.
pub proof fn a_change_opens_no_area_and_no_resting_turf(
  before: Plan,
  draft: Course,
  today: Day,
  index: Size,
  hole: Hole,
) {
  require forgets_nothing(before, draft) and today >= before.today
  require index < before.course.greens.size

  spec green = before.course.greens[index]
  spec spot = hole.place.spot
  claim if Plan.of(draft, today) returns after
      and after.course.greens[index].holes.has(hole)
      and today <= hole.day < today + 7
      and hole.origin == :suggested {
    not is_in_saved_area(green, hole.day, spot) and every cup in green.holes {
      if cup.day < before.today and hole.day <= cup.day + draft.policy.rest_days {
        not spot.is_within(draft.policy.rest_radius * pace, cup.place.spot)
      }
    }
  }
}

// A flag, a pin or a printed hole doesn't drift as its green is reshaped. Whatever outline the
// green had in between, it ends up where the last one alone would have put it.
pub proof fn a_flag_does_not_drift(
  first: Course,
  second: Course,
  direct: Course,
  today: Day,
  index: Size,
  flag: Hole,
) {
  require index < first.greens.size and index < second.greens.size and index < direct.greens.size
  require first.greens[index].hole_on(flag.day) == flag
  require direct.greens[index].hole_on(flag.day) == flag
  require identical(direct.greens[index].ground, second.greens[index].ground)
  require flag.origin is :by_hand | :printed | :pin
  require is_to_plan(first, today, flag.day)
    and is_to_plan(second, today, flag.day)
    and is_to_plan(direct, today, flag.day)
  claim if Plan.of(first, today) returns between
      and second.greens[index].holes == between.course.greens[index].holes
      and Plan.of(second, today) returns after_both
      and Plan.of(direct, today) returns after_one {
    after_both.course.greens[index].hole_on(flag.day)?.place
      == after_one.course.greens[index].hole_on(flag.day)?.place
  }

  // Each of the three plannings starts from the same chosen spot.
  planning_fits_the_flag(first, today, index, flag)
  planning_fits_the_flag(direct, today, index, flag)
  if second.greens[index].hole_on(flag.day) is some(moved)
      and moved.origin is :by_hand | :printed | :pin {
    planning_fits_the_flag(second, today, index, moved)
  }
}

// A printed hole stays where it is, whatever has become of the rules, the areas, the heights and
// the other holes, for as long as the outline gives the green that place.
pub proof fn a_printed_hole_stays_put(course: Course, today: Day, index: Size, hole: Hole) {
  require index < course.greens.size and is_to_plan(course, today, hole.day)
  require course.greens[index].hole_on(hole.day) == hole.as_printed()
  require course.greens[index].ground.places.has(hole.place)
  claim if Plan.of(course, today) returns plan {
    plan.course.greens[index].hole_on(hole.day) is some(now)
      and now.place.spot == hole.place.spot
      and now.place.paces == hole.place.paces
      and now.origin is :by_hand | :printed | :pin
  }

  planning_fits_the_flag(course, today, index, hole.as_printed())
  a_place_is_its_own_nearest(course.greens[index].ground, hole.place)
}

// So does a pin, printed or not, for as long as its tournament is there.
pub proof fn a_pin_stays_put(course: Course, today: Day, index: Size, pin: Hole) {
  require index < course.greens.size and course.greens[index].hole_on(pin.day) == pin
  require pin.origin == :pin and pin.day >= today and is_round(course.tournaments, pin.day)

  spec ground = course.greens[index].ground
  claim if Plan.of(course, today) returns plan {
    plan.course.greens[index].hole_on(pin.day) is some(now)
      and now.origin == :pin
      and now.chosen_spot() == pin.chosen_spot()
      and now.place == ground.place_nearest(pin.chosen_spot())
      and if ground.places.has(pin.place) and pin.shifted_from is none {
        now.place.spot == pin.place.spot and now.place.paces == pin.place.paces
      }
  }

  planning_fits_the_flag(course, today, index, pin)
  if ground.places.has(pin.place) { a_place_is_its_own_nearest(ground, pin.place) }
}

// Giving up a hole, suggesting again and the planning that follows leave the paper as it was.
pub proof fn a_printed_day_outlasts_its_holes(before: Plan, index: Size, day: Day, last: Day) {
  require index < before.course.greens.size and before.has_day(day)
  claim if drafts.with_flag(before, index, day, none) returns draft
      and Plan.of(draft, before.today) returns after {
    identical(after.course.printouts, before.course.printouts)
  }

  claim if drafts.without_suggestions(before, day, last) returns draft
      and Plan.of(draft, before.today) returns after {
    identical(after.course.printouts, before.course.printouts)
  }
}

// Once a tournament has been put off and the week planned again, each of its pins is on the same
// spot in the same round. The other tournaments' pins are on the same spots and days.
pub proof fn putting_off_moves_no_pin(
  before: Plan,
  tournament: Tournament,
  first_day: Day,
  index: Size,
  pin: Hole,
  day: Day,
) {
  require index < before.course.greens.size and before.course.greens[index].holes.has(pin)
  require pin.origin == :pin and pin.day >= before.today
  require day
    == if tournament.has_round_on(pin.day) {
      first_day + pin.day - tournament.first_day
    } else {
      pin.day
    }

  claim if with_tournament_put_off(before, tournament, first_day) returns draft
      and Plan.of(draft, before.today) returns after {
    after.course.greens[index].hole_on(day) is some(now)
      and now.origin == :pin
      and now.place.spot == pin.place.spot
      and now.place.paces == pin.place.paces
  }

  if with_tournament_put_off(before, tournament, first_day) returns draft {
    prove has_one_hole_on(before.course.greens[index], pin.day)
    prove draft.greens[index].hole_on(day) == Hole { ..pin, day }
    prove is_round(draft.tournaments, day)
    a_pin_stays_put(draft, before.today, index, Hole { ..pin, day })
  }
}

// All of its rounds move, on every green. A day that it leaves has no pin, unless another
// tournament has a round that day.
pub proof fn a_tournament_is_put_off_whole(
  before: Plan,
  tournament: Tournament,
  first_day: Day,
  green: Green,
  hole: Hole,
) {
  claim if with_tournament_put_off(before, tournament, first_day) returns draft
      and Plan.of(draft, before.today) returns after {
    after.course.tournaments.has(Tournament { ..tournament, first_day })
      and not after.course.tournaments.has(tournament)
      and if is_planned(after, green, hole) {
        (hole.origin == :pin)
          == (first_day <= hole.day < first_day + tournament.rounds
            or any other in before.course.tournaments {
              other != tournament and other.has_round_on(hole.day)
            })
      }
  }
}

// No printed sheet is made wrong, and each cup that was chosen by hand is still to be cut.
pub proof fn putting_off_loses_no_flag_and_no_sheet(
  before: Plan,
  tournament: Tournament,
  first_day: Day,
  index: Size,
  hole: Hole,
) {
  require index < before.course.greens.size and before.course.greens[index].holes.has(hole)
  claim if with_tournament_put_off(before, tournament, first_day) returns draft {
    (not before.is_printed(hole.day) or draft.greens[index].holes.has(hole))
      and (hole.origin != :by_hand or any now in draft.greens[index].holes {
        now.day == hole.day and now.place == hole.place and now.origin is :by_hand | :pin
      })
  }
}

proof fn a_place_is_its_own_nearest(ground: Ground, place: Place) {
  require ground.places.has(place)

  spec nearest = ground.place_nearest(place.spot)
  claim nearest.spot == place.spot and nearest.paces == place.paces

  prove nearest.spot.distance_squared(place.spot) == 0
  prove nearest.spot == place.spot
  prove is_whole_pace_place(ground.outline, nearest.paces, place.spot)
  prove is_whole_pace_place(ground.outline, place.paces, place.spot)
}

// Printing a hole makes it no more or less fair.
pub proof fn printing_changes_no_mark(green: Green, policy: Policy, hole: Hole) {
  claim breaks_a_rule(green, policy, hole.as_printed()) == breaks_a_rule(green, policy, hole)
}

proof fn planning_fits_the_flag(course: Course, today: Day, index: Size, flag: Hole) {
  require index < course.greens.size and course.greens[index].hole_on(flag.day) == flag
  require flag.origin is :by_hand | :printed | :pin and is_to_plan(course, today, flag.day)

  spec fitted = flag.fitted_to(course.greens[index].ground)
  spec kept = if is_round(course.tournaments, flag.day) {
    Hole { ..fitted, origin: :pin }
  } else {
    fitted.unpinned()
  }

  claim if Plan.of(course, today) returns plan {
    plan.course.greens[index].hole_on(flag.day) == kept
  }

  if Plan.of(course, today) returns plan {
    spec after = plan.course.greens[index]
    prove after.holes.has(kept)
    prove has_one_hole_on(after, flag.day)
  }
}

// A planner that found fault with every spot would keep the promises above, but not this one.
pub proof fn a_stopgap_means_that_nowhere_is_fair(
  plan: Plan,
  green: Green,
  hole: Hole,
  paces: Paces,
  spot: Point,
) {
  require is_planned(plan, green, hole) and hole.origin == :stopgap
  require is_whole_pace_place(green.ground.outline, paces, spot)
  claim not meets_every_rule(green, plan.course.policy, hole.day, spot)

  prove is_settled(green, plan.course.policy, plan.today)
  prove is_sound(green, plan.course.policy, hole)
}

// A stopgap never gives up more than it has to. `other` is any place that it could have had.
pub proof fn a_stopgap_does_no_needless_harm(plan: Plan, green: Green, hole: Hole, other: Place) {
  require is_planned(plan, green, hole) and hole.origin == :stopgap
  require green.ground.places.has(other)
    and not is_saved_or_held(green, plan.course.policy, hole.day, other.spot)

  spec rules = plan.course.policy
  spec spot = hole.place.spot
  claim not is_saved_or_held(green, rules, hole.day, spot)

  // It gives up no more than a pace of room from the edge.
  spec edge = green.ground.outline
  claim edge.distance_to(spot) + pace >= min(edge.distance_to(other.spot), rules.edge_margin * pace)

  // If there's a gentle place with about as much room, it's only in an old plug if that is too.
  claim if is_left_by_room(green, rules, hole.day, other.spot)
      and has_gentle_ground(green, rules, other.spot) {
    is_in_a_plug(green, rules, hole.day, other.spot)
      or not is_in_a_plug(green, rules, hole.day, spot)
  }

  // If that place has the edge distance and is no plug, then only tired turf is given up.
  claim if keeps_its_distance(green, rules, other.spot)
      and has_gentle_ground(green, rules, other.spot)
      and not is_in_a_plug(green, rules, hole.day, other.spot) {
    keeps_its_distance(green, rules, spot)
      and has_gentle_ground(green, rules, spot)
      and (is_resting(green, rules, hole.day, other.spot)
        or not is_resting(green, rules, hole.day, spot))
  }

  // The plan has compared the stopgap with every other place.
  prove is_settled(green, rules, plan.today)
  prove is_sound(green, rules, hole)
  if is_left_by_slope(green, rules, hole.day, other.spot) {
    prove is_no_worse(green, rules, hole.day, spot, other.spot)
  }
}

// This holds even if the areas cover the whole green.
pub proof fn a_stopgap_is_gentle_if_it_can_be(plan: Plan, green: Green, hole: Hole, other: Place) {
  require is_planned(plan, green, hole) and hole.origin == :stopgap
  require green.ground.places.has(other)

  spec rules = plan.course.policy
  claim if is_left_by_room(green, rules, hole.day, other.spot)
      and has_gentle_ground(green, rules, other.spot) {
    has_gentle_ground(green, rules, hole.place.spot)
  }

  prove is_settled(green, rules, plan.today)
  prove is_sound(green, rules, hole)
}

// The mark is all that tells a stopgap from a suggestion on the sheet.
pub proof fn a_stopgap_is_marked_and_a_suggestion_is_not(plan: Plan, index: Size, hole: Hole) {
  require index < plan.course.greens.size and is_to_plan(plan.course, plan.today, hole.day)
  require plan.course.greens[index].holes.has(hole)
  claim if plan.unfair_greens(hole.day) returns marked {
    match hole.origin {
      :suggested => not marked.has(index)
      :stopgap => marked.has(index)
      :by_hand | :printed | :pin =>
        marked.has(index) == breaks_a_rule(plan.course.greens[index], plan.course.policy, hole)
    }
  }
}
