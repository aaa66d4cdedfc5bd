// The planner's promises in the greenkeeper's terms, for any plan that the page could ever hold.
// They follow from the claim on Plan, and don't go through the checks in fairness.stet.
import ./drafts { forgets_nothing }
import ./geometry { Point, pace }
import ./green { Green, Hole }
import ./ground { Ground }
import ./paces { Paces, Place, is_whole_pace_place, leads_to }
import ./plan { Course, Plan }
import ./policy { Day, Policy }
import ./rota { has_one_hole_on, is_settled, is_sound }
import ./standards {
  breaks_a_rule, has_gentle_ground, is_in_a_plug, is_in_saved_area, is_left_by_room,
  is_saved_or_held, is_left_by_slope, is_no_worse, is_resting, keeps_its_distance, meets_every_rule,
}
import ./wear

spec fn is_planned(plan: Plan, green: Green, hole: Hole) -> Bool {
  plan.course.greens.has(green)
    and green.holes.has(hole)
    and plan.today <= hole.day < plan.today + 7
}

pub proof fn each_green_has_one_hole_a_day(plan: Plan) {
  claim every green in plan.course.greens {
    every day in plan.today..plan.today + 7 { green.holes.count(hole => hole.day == day) == 1 }
  }
}

pub proof fn paces_lead_to_the_hole(plan: Plan, green: Green, hole: Hole) {
  require is_planned(plan, green, hole)
  claim green.ground.outline.contains(hole.place.spot)
  claim leads_to(green.ground.outline, hole.place.paces, hole.place.spot)
}

pub proof fn a_suggestion_is_clear_of_the_edge(plan: Plan, green: Green, hole: Hole) {
  require is_planned(plan, green, hole) and hole.origin == :suggested

  spec margin = plan.course.policy.edge_margin * pace
  claim every edge in green.ground.outline.edges {
    edge.distance_squared(hole.place.spot) >= margin * margin
  }
}

pub proof fn a_suggestion_has_gentle_ground_all_round(
  plan: Plan,
  green: Green,
  hole: Hole,
  near: Point,
) {
  require is_planned(plan, green, hole) and hole.origin == :suggested
  require near.is_within(plan.course.policy.gentle_radius * pace, hole.place.spot)
  claim green.ground.terrain is some(terrain)
    and terrain.slope_at(near) is some(slope)
    and slope <= plan.course.policy.max_slope

  prove has_gentle_ground(green, plan.course.policy, hole.place.spot)
}

pub proof fn a_suggestion_keeps_out_of_saved_areas(plan: Plan, green: Green, hole: Hole) {
  require is_planned(plan, green, hole) and hole.origin == :suggested
  claim every area in green.areas {
    hole.day > area.last_day or not hole.place.spot.is_within(area.radius * pace, area.center)
  }
}

pub proof fn a_suggestion_leaves_turf_to_recover(plan: Plan, green: Green, hole: Hole) {
  require is_planned(plan, green, hole) and hole.origin == :suggested

  spec rules = plan.course.policy
  claim every cup in green.holes {
    if cup.day < hole.day <= cup.day + rules.rest_days {
      not hole.place.spot.is_within(rules.rest_radius * pace, cup.place.spot)
    }
  }

  claim wear.wear_at(green.holes, green.exit, rules, hole.day, hole.place.spot)
    < rules.wear_limit * 100
}

// The two promises above go by what a plan holds. This one goes by what the plan before it held, so
// it fails if an area or a cup is dropped on the way from one to the next.
pub proof fn a_change_opens_no_area_and_no_resting_turf(
  before: Plan,
  draft: Course,
  today: Day,
  index: Size,
  hole: Hole,
) {
  require forgets_nothing(before, draft) and today >= before.today
  require index < before.course.greens.size

  spec green = before.course.greens[index]
  spec spot = hole.place.spot
  claim if Plan.of(draft, today) returns after
      and after.course.greens[index].holes.has(hole)
      and today <= hole.day < today + 7
      and hole.origin == :suggested {
    not is_in_saved_area(green, hole.day, spot) and every cup in green.holes {
      if cup.day < before.today and hole.day <= cup.day + draft.policy.rest_days {
        not spot.is_within(draft.policy.rest_radius * pace, cup.place.spot)
      }
    }
  }
}

// A flag or a printed hole doesn't drift as its green is reshaped. Whatever outline the green had
// in between, it ends up where the last one alone would have put it.
pub proof fn a_flag_does_not_drift(
  first: Course,
  second: Course,
  direct: Course,
  today: Day,
  index: Size,
  flag: Hole,
) {
  require index < first.greens.size and index < second.greens.size and index < direct.greens.size
  require first.greens[index].hole_on(flag.day) == flag
  require direct.greens[index].hole_on(flag.day) == flag
  require identical(direct.greens[index].ground, second.greens[index].ground)
  require flag.origin is :by_hand | :printed | :pin and today <= flag.day < today + 7
  claim if Plan.of(first, today) returns between
      and second.greens[index].holes == between.course.greens[index].holes
      and Plan.of(second, today) returns after_both
      and Plan.of(direct, today) returns after_one {
    after_both.course.greens[index].hole_on(flag.day)?.place
      == after_one.course.greens[index].hole_on(flag.day)?.place
  }

  // Each of the three plannings starts from the same chosen spot.
  planning_fits_the_flag(first, today, index, flag)
  planning_fits_the_flag(direct, today, index, flag)
  if second.greens[index].hole_on(flag.day) is some(moved)
      and moved.origin is :by_hand | :printed | :pin {
    planning_fits_the_flag(second, today, index, moved)
  }
}

// A printed hole stays where it is, whatever has become of the rules, the areas, the heights and
// the other holes, for as long as the outline gives the green that place.
pub proof fn a_printed_hole_stays_put(course: Course, today: Day, index: Size, hole: Hole) {
  require index < course.greens.size and today <= hole.day < today + 7
  require course.greens[index].hole_on(hole.day) == hole.as_printed()
  require course.greens[index].ground.places.has(hole.place)
  claim if Plan.of(course, today) returns plan {
    plan.course.greens[index].hole_on(hole.day) is some(now)
      and now.place.spot == hole.place.spot
      and now.place.paces == hole.place.paces
      and now.origin is :by_hand | :printed | :pin
  }

  planning_fits_the_flag(course, today, index, hole.as_printed())
  a_place_is_its_own_nearest(course.greens[index].ground, hole.place)
}

proof fn a_place_is_its_own_nearest(ground: Ground, place: Place) {
  require ground.places.has(place)

  spec nearest = ground.place_nearest(place.spot)
  claim nearest.spot == place.spot and nearest.paces == place.paces

  prove nearest.spot.distance_squared(place.spot) == 0
  prove nearest.spot == place.spot
  prove is_whole_pace_place(ground.outline, nearest.paces, place.spot)
  prove is_whole_pace_place(ground.outline, place.paces, place.spot)
}

// Printing a hole makes it no more or less fair.
pub proof fn printing_changes_no_mark(green: Green, policy: Policy, hole: Hole) {
  claim breaks_a_rule(green, policy, hole.as_printed()) == breaks_a_rule(green, policy, hole)
}

proof fn planning_fits_the_flag(course: Course, today: Day, index: Size, flag: Hole) {
  require index < course.greens.size and course.greens[index].hole_on(flag.day) == flag
  require flag.origin is :by_hand | :printed | :pin and today <= flag.day < today + 7
  claim if Plan.of(course, today) returns plan {
    plan.course.greens[index].hole_on(flag.day) == flag.fitted_to(course.greens[index].ground)
  }

  if Plan.of(course, today) returns plan {
    spec (before, after) = (course.greens[index], plan.course.greens[index])
    prove after.holes.has(flag.fitted_to(before.ground))
    prove has_one_hole_on(after, flag.day)
  }
}

// A planner that found fault with every spot would keep the promises above, but not this one.
pub proof fn a_stopgap_means_that_nowhere_is_fair(
  plan: Plan,
  green: Green,
  hole: Hole,
  paces: Paces,
  spot: Point,
) {
  require is_planned(plan, green, hole) and hole.origin == :stopgap
  require is_whole_pace_place(green.ground.outline, paces, spot)
  claim not meets_every_rule(green, plan.course.policy, hole.day, spot)
}

// A stopgap never gives up more than it has to. `other` is any place that it could have had.
pub proof fn a_stopgap_does_no_needless_harm(plan: Plan, green: Green, hole: Hole, other: Place) {
  require is_planned(plan, green, hole) and hole.origin == :stopgap
  require green.ground.places.has(other)
    and not is_saved_or_held(green, plan.course.policy, hole.day, other.spot)

  spec rules = plan.course.policy
  spec spot = hole.place.spot
  claim not is_saved_or_held(green, rules, hole.day, spot)

  // It gives up no more than a pace of room from the edge.
  spec edge = green.ground.outline
  claim edge.distance_to(spot) + pace >= min(edge.distance_to(other.spot), rules.edge_margin * pace)

  // If there's a gentle place with about as much room, it's only in an old plug if that is too.
  claim if is_left_by_room(green, rules, hole.day, other.spot)
      and has_gentle_ground(green, rules, other.spot) {
    is_in_a_plug(green, rules, hole.day, other.spot)
      or not is_in_a_plug(green, rules, hole.day, spot)
  }

  // If that place has the edge distance and is no plug, then only tired turf is given up.
  claim if keeps_its_distance(green, rules, other.spot)
      and has_gentle_ground(green, rules, other.spot)
      and not is_in_a_plug(green, rules, hole.day, other.spot) {
    keeps_its_distance(green, rules, spot)
      and has_gentle_ground(green, rules, spot)
      and (is_resting(green, rules, hole.day, other.spot)
        or not is_resting(green, rules, hole.day, spot))
  }

  // The plan has compared the stopgap with every other place.
  prove is_settled(green, rules, plan.today)
  prove is_sound(green, rules, hole)
  if is_left_by_slope(green, rules, hole.day, other.spot) {
    prove is_no_worse(green, rules, hole.day, spot, other.spot)
  }
}

// This holds even if the areas cover the whole green.
pub proof fn a_stopgap_is_gentle_if_it_can_be(plan: Plan, green: Green, hole: Hole, other: Place) {
  require is_planned(plan, green, hole) and hole.origin == :stopgap
  require green.ground.places.has(other)

  spec rules = plan.course.policy
  claim if is_left_by_room(green, rules, hole.day, other.spot)
      and has_gentle_ground(green, rules, other.spot) {
    has_gentle_ground(green, rules, hole.place.spot)
  }

  prove is_settled(green, rules, plan.today)
  prove is_sound(green, rules, hole)
}

// The mark is all that tells a stopgap from a suggestion on the sheet.
pub proof fn a_stopgap_is_marked_and_a_suggestion_is_not(plan: Plan, index: Size, hole: Hole) {
  require index < plan.course.greens.size and plan.today <= hole.day < plan.today + 7
  require plan.course.greens[index].holes.has(hole)
  claim if plan.unfair_greens(hole.day) returns marked {
    match hole.origin {
      :suggested => not marked.has(index)
      :stopgap => marked.has(index)
      :by_hand | :printed | :pin =>
        marked.has(index) == breaks_a_rule(plan.course.greens[index], plan.course.policy, hole)
    }
  }
}
