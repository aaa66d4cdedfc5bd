// What "fair" and "least bad" mean, in the greenkeeper's terms. Only claims use this file. It
// mustn't call fairness.stet or stopgap.stet, since they're proved against it.
import ./geometry { Point, pace }
import ./green { Area, Green, Hole }
import ./policy { Day, Policy }
import ./terrain { Slope }
import ./wear

pub spec fn keeps_its_distance(green: Green, policy: Policy, spot: Point) -> Bool {
  margin = policy.edge_margin * pace
  every edge in green.ground.outline.edges { edge.distance_squared(spot) >= margin * margin }
}

pub spec fn has_gentle_ground(green: Green, policy: Policy, spot: Point) -> Bool {
  green.ground.terrain is some(terrain)
    and terrain.is_gentle_round(spot, policy.gentle_radius * pace, policy.max_slope)
}

pub spec fn is_saved_by(area: Area, day: Day, spot: Point) -> Bool {
  day <= area.last_day and spot.is_within(area.radius * pace, area.center)
}

pub spec fn is_in_saved_area(green: Green, day: Day, spot: Point) -> Bool {
  any area in green.areas { is_saved_by(area, day, spot) }
}

pub spec fn is_resting(green: Green, policy: Policy, day: Day, spot: Point) -> Bool {
  any cup in green.holes {
    cup.day < day <= cup.day + policy.rest_days
      and spot.is_within(policy.rest_radius * pace, cup.place.spot)
  }
}

pub spec fn is_worn_out(green: Green, policy: Policy, day: Day, spot: Point) -> Bool {
  wear.wear_at(green.holes, green.exit, policy, day, spot) >= policy.wear_limit * 100
}

pub spec fn meets_every_rule(green: Green, policy: Policy, day: Day, spot: Point) -> Bool {
  keeps_its_distance(green, policy, spot)
    and has_gentle_ground(green, policy, spot)
    and not is_in_saved_area(green, day, spot)
    and not is_resting(green, policy, day, spot)
    and not is_worn_out(green, policy, day, spot)
}

// A tournament's area is open on its own day, to a flag that's placed by hand.
pub spec fn trespasses(green: Green, hole: Hole) -> Bool {
  any area in green.areas {
    is_saved_by(area, hole.day, hole.place.spot)
      and not (hole.origin == :by_hand
        and area.purpose == :tournament
        and area.last_day == hole.day)
  }
}

pub spec fn breaks_a_rule(green: Green, policy: Policy, hole: Hole) -> Bool {
  spot = hole.place.spot
  not keeps_its_distance(green, policy, spot)
    or not has_gentle_ground(green, policy, spot)
    or trespasses(green, hole)
    or is_resting(green, policy, hole.day, spot)
    or is_worn_out(green, policy, hole.day, spot)
}

// Whether one spot is at least as good a stopgap as another. The first of these that tells them
// apart decides: a saved area, the edge, the slope, a resting cup, and the wear.
pub spec fn is_no_worse(green: Green, policy: Policy, day: Day, one: Point, other: Point) -> Bool {
  opaque

  is_other_saved = is_in_saved_area(green, day, other)
  if is_in_saved_area(green, day, one) != is_other_saved { return is_other_saved }

  (room, other_room) =
    (room_that_counts(green, policy, one), room_that_counts(green, policy, other))
  if room != other_room { return room > other_room }

  // An unknown slope is worse than any that's known.
  match (slope_that_counts(green, policy, one), slope_that_counts(green, policy, other)) {
    (some(slope), some(other_slope)) => if slope != other_slope { return slope < other_slope }
    (some(_), none) => return true
    (none, some(_)) => return false
    (none, none) => {}
  }

  is_other_resting = is_resting(green, policy, day, other)
  if is_resting(green, policy, day, one) != is_other_resting { return is_other_resting }

  percent_worn(green, policy, day, one) <= percent_worn(green, policy, day, other)
}

// More room than the rules ask for is no better.
spec fn room_that_counts(green: Green, policy: Policy, spot: Point) -> Int {
  claim (result == policy.edge_margin * pace) == keeps_its_distance(green, policy, spot)

  min(green.ground.outline.distance_to(spot), policy.edge_margin * pace)
}

// Nor is less slope than they allow.
spec fn slope_that_counts(green: Green, policy: Policy, spot: Point) -> Slope? {
  claim if result is some(slope) { slope >= policy.max_slope }
  claim (result == policy.max_slope) == has_gentle_ground(green, policy, spot)

  some(terrain) = green.ground.terrain else return none
  max(try terrain.steepest_near(spot, policy.gentle_radius * pace), policy.max_slope)
}

spec fn percent_worn(green: Green, policy: Policy, day: Day, spot: Point) -> Int {
  wear.wear_at(green.holes, green.exit, policy, day, spot) / policy.wear_limit
}
