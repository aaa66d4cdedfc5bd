// What "fair" and "least bad" mean, in the greenkeeper's terms. Only claims use this file. It
// mustn't call fairness.stet or stopgap.stet, since they're proved against it.
import ./geometry { Point, pace }
import ./green { Area, Green, Hole }
import ./paces { Place }
import ./policy { Day, Policy }
import ./terrain { Slope }
import ./wear

pub spec fn keeps_its_distance(green: Green, policy: Policy, spot: Point) -> Bool {
  margin = policy.edge_margin * pace
  every edge in green.ground.outline.edges { edge.distance_squared(spot) >= margin * margin }
}

pub spec fn has_gentle_ground(green: Green, policy: Policy, spot: Point) -> Bool {
  green.ground.terrain is some(terrain)
    and terrain.is_gentle_round(spot, policy.gentle_radius * pace, policy.max_slope)
}

pub spec fn is_saved_by(area: Area, day: Day, spot: Point) -> Bool {
  day <= area.last_day and spot.is_within(area.radius * pace, area.center)
}

pub spec fn is_in_saved_area(green: Green, day: Day, spot: Point) -> Bool {
  any area in green.areas { is_saved_by(area, day, spot) }
}

pub spec fn is_resting(green: Green, policy: Policy, day: Day, spot: Point) -> Bool {
  any cup in green.holes {
    cup.day < day <= cup.day + policy.rest_days
      and spot.is_within(policy.rest_radius * pace, cup.place.spot)
  }
}

pub spec fn is_worn_out(green: Green, policy: Policy, day: Day, spot: Point) -> Bool {
  wear.wear_at(green.holes, green.exit, policy, day, spot) >= policy.wear_limit * 100
}

// For the days of rest before its round, a pin holds the turf within the old-cup distance.
pub spec fn is_held(green: Green, policy: Policy, day: Day, spot: Point) -> Bool {
  any pin in green.holes {
    pin.origin == :pin
      and pin.day - policy.rest_days <= day < pin.day
      and spot.is_within(policy.rest_radius * pace, pin.place.spot)
  }
}

// Whether a hole here adds wear to a pin, and with the earlier holes and the other pins that
// brings it to the limit.
pub spec fn wears_out_a_pin(green: Green, policy: Policy, day: Day, spot: Point) -> Bool {
  any pin in green.holes {
    pin.origin == :pin and wears_out(green, policy, day, spot, pin)
  }
}

pub spec fn wears_out(green: Green, policy: Policy, day: Day, spot: Point, pin: Hole) -> Bool {
  added = wear.wear_from_cup(day, spot, green.exit, policy, pin.day, pin.place.spot)
  others = green.holes
    .filter(hole => hole.day < day or hole.origin == :pin)
    .sum(hole => wear.wear_from(hole, green.exit, policy, pin.day, pin.place.spot))
  added > 0 and added + others >= policy.wear_limit * 100
}

pub spec fn harms_a_pin(green: Green, policy: Policy, day: Day, spot: Point) -> Bool {
  is_held(green, policy, day, spot) or wears_out_a_pin(green, policy, day, spot)
}

pub spec fn meets_every_rule(green: Green, policy: Policy, day: Day, spot: Point) -> Bool {
  keeps_its_distance(green, policy, spot)
    and has_gentle_ground(green, policy, spot)
    and not is_in_saved_area(green, day, spot)
    and not is_resting(green, policy, day, spot)
    and not is_worn_out(green, policy, day, spot)
    and not harms_a_pin(green, policy, day, spot)
}

// A tournament's area is open on its own day, to a pin or a flag that's placed by hand.
pub spec fn trespasses(green: Green, hole: Hole) -> Bool {
  any area in green.areas {
    is_saved_by(area, hole.day, hole.place.spot)
      and not (hole.origin is :by_hand | :pin
        and area.purpose == :tournament
        and area.last_day == hole.day)
  }
}

pub spec fn breaks_a_rule(green: Green, policy: Policy, hole: Hole) -> Bool {
  spot = hole.place.spot
  not keeps_its_distance(green, policy, spot)
    or not has_gentle_ground(green, policy, spot)
    or trespasses(green, hole)
    or is_resting(green, policy, hole.day, spot)
    or is_worn_out(green, policy, hole.day, spot)
    or (hole.origin != :pin and harms_a_pin(green, policy, hole.day, spot))
}

// A pin is proposed in a fair place, or in the least bad one if there's none.
pub spec fn is_fit_for_a_pin(green: Green, policy: Policy, day: Day, place: Place) -> Bool {
  green.ground.places.has(place)
    and (meets_every_rule(green, policy, day, place.spot)
      or (is_least_bad(green, policy, day, place.spot) and every other in green.ground.places {
        not meets_every_rule(green, policy, day, other.spot)
      }))
}

// The least bad place is found in seven steps, each of which narrows the places that are left.
pub spec fn is_least_bad(green: Green, policy: Policy, day: Day, spot: Point) -> Bool {
  is_left_by_slope(green, policy, day, spot) and every other in green.ground.places {
    if is_left_by_slope(green, policy, day, other.spot) {
      is_no_worse(green, policy, day, spot, other.spot)
    }
  }
}

// Turf that's held for a pin counts as a saved area.
pub spec fn is_saved_or_held(green: Green, policy: Policy, day: Day, spot: Point) -> Bool {
  is_in_saved_area(green, day, spot) or is_held(green, policy, day, spot)
}

// Step 1: outside the saved areas, if any place is.
pub spec fn is_left_by_areas(green: Green, policy: Policy, day: Day, spot: Point) -> Bool {
  not is_saved_or_held(green, policy, day, spot)
    or every other in green.ground.places { is_saved_or_held(green, policy, day, other.spot) }
}

// Step 2: within a pace of the most room that any has.
pub spec fn is_left_by_room(green: Green, policy: Policy, day: Day, spot: Point) -> Bool {
  opaque

  is_left_by_areas(green, policy, day, spot) and every other in green.ground.places {
    if is_left_by_areas(green, policy, day, other.spot) {
      room_that_counts(green, policy, spot) >= room_that_counts(green, policy, other.spot) - pace
    }
  }
}

// Step 3: gentle, or failing that within half a percentage point of the gentlest known slope.
pub spec fn is_left_by_slope(green: Green, policy: Policy, day: Day, spot: Point) -> Bool {
  is_left_by_room(green, policy, day, spot) and every other in green.ground.places {
    if is_left_by_room(green, policy, day, other.spot)
        and slope_round(green, policy, other.spot) is some(other_slope) {
      slope_round(green, policy, spot) is some(slope)
        and slope
          <= if other_slope <= policy.max_slope { policy.max_slope } else { other_slope + 5 }
    }
  }
}

// Steps 4 to 7 allow no leeway, so the first of them that tells two spots apart decides.
pub spec fn is_no_worse(green: Green, policy: Policy, day: Day, one: Point, other: Point) -> Bool {
  opaque

  match (last_used(green, policy, day, one), last_used(green, policy, day, other)) {
    (some(used), some(other_used)) => if used != other_used { return used < other_used }
    (some(_), none) => return false
    (none, some(_)) => return true
    (none, none) => {}
  }

  is_clear = keeps_its_distance(green, policy, one)
  if is_clear != keeps_its_distance(green, policy, other) { return is_clear }

  is_other_resting = is_resting(green, policy, day, other)
  if is_resting(green, policy, day, one) != is_other_resting { return is_other_resting }

  (worn, other_worn) =
    (percent_worn(green, policy, day, one), percent_worn(green, policy, day, other))
  if worn != other_worn { return worn < other_worn }

  room_that_counts(green, policy, one) >= room_that_counts(green, policy, other)
}

pub spec fn is_in_a_plug(green: Green, policy: Policy, day: Day, spot: Point) -> Bool {
  any cup in green.holes {
    cup.day < day <= cup.day + policy.rest_days and spot.is_within(pace / 2, cup.place.spot)
  }
}

// The day of the latest resting cup that's within half a pace.
pub spec fn last_used(green: Green, policy: Policy, day: Day, spot: Point) -> Day? {
  claim (result is not none) == is_in_a_plug(green, policy, day, spot)

  green.holes
    .filter(
      cup => cup.day < day <= cup.day + policy.rest_days
        and spot.is_within(pace / 2, cup.place.spot)
    )
    .map(cup => cup.day)
    .max()
}

// More room than the rules ask for is no better.
pub spec fn room_that_counts(green: Green, policy: Policy, spot: Point) -> Int {
  claim (result == policy.edge_margin * pace) == keeps_its_distance(green, policy, spot)

  min(green.ground.outline.distance_to(spot), policy.edge_margin * pace)
}

// This is none if any of the ground round the spot is unknown.
pub spec fn slope_round(green: Green, policy: Policy, spot: Point) -> Slope? {
  opaque

  claim (result is some(slope) and slope <= policy.max_slope)
    == has_gentle_ground(green, policy, spot)

  some(terrain) = green.ground.terrain else return none
  terrain.steepest_near(spot, policy.gentle_radius * pace)
}

spec fn percent_worn(green: Green, policy: Policy, day: Day, spot: Point) -> Int {
  wear.wear_at(green.holes, green.exit, policy, day, spot) / policy.wear_limit
}
