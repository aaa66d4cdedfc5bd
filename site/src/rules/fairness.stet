// The checks that a spot has to pass to be a fair place for a day's hole.
import ./geometry { Point, pace }
import ./green { Area, Green, Hole }
import ./policy { Day, Policy }
import ./standards
import ./terrain { Slope }
import ./wear

pub type Check = edge | slope | area | rest | wear | held

pub fn is_fair(green: Green, policy: Policy, day: Day, spot: Point) -> Bool {
  claim result == failed_checks(green, policy, day, spot).is_empty()
  claim result == standards.meets_every_rule(green, policy, day, spot)

  // The quick checks come first, since the planner asks this of thousands of spots.
  area_over(green, day, spot) is none
    and resting_cup_near(green, policy, day, spot) is none
    and is_gentle(green, policy, spot)
    and is_clear_of_edge(green, policy, spot)
    and not is_worn(green, policy, day, spot)
    and pin_harmed(green, policy, day, spot) is none
}

pub fn failed_checks(green: Green, policy: Policy, day: Day, spot: Point) -> List<Check> {
  claim result.has(:edge) == not standards.keeps_its_distance(green, policy, spot)
  claim result.has(:slope) == not standards.has_gentle_ground(green, policy, spot)
  claim result.has(:area) == standards.is_in_saved_area(green, day, spot)
  claim result.has(:rest) == standards.is_resting(green, policy, day, spot)
  claim result.has(:wear) == standards.is_worn_out(green, policy, day, spot)
  claim result.has(:held) == standards.harms_a_pin(green, policy, day, spot)

  var failed = List<Check>()
  if not is_clear_of_edge(green, policy, spot) { failed.push(:edge) }
  if not is_gentle(green, policy, spot) { failed.push(:slope) }
  if area_over(green, day, spot) is not none { failed.push(:area) }
  if resting_cup_near(green, policy, day, spot) is not none { failed.push(:rest) }
  if is_worn(green, policy, day, spot) { failed.push(:wear) }
  if pin_harmed(green, policy, day, spot) is not none { failed.push(:held) }
  failed
}

fn is_clear_of_edge(green: Green, policy: Policy, spot: Point) -> Bool {
  green.ground.outline.is_clear_by(policy.edge_margin * pace, spot)
}

fn is_gentle(green: Green, policy: Policy, spot: Point) -> Bool {
  claim result == standards.has_gentle_ground(green, policy, spot)

  slope_around(green, policy, spot) is some(slope) and slope <= policy.max_slope
}

// This is none if any of the ground round the spot is unsurveyed.
pub fn slope_around(green: Green, policy: Policy, spot: Point) -> Slope? {
  claim result == standards.slope_round(green, policy, spot)

  some(terrain) = green.ground.terrain else return none
  terrain.steepest_near(spot, policy.gentle_radius * pace)
}

pub fn area_over(green: Green, day: Day, spot: Point) -> Area? {
  green.areas.first_where(area => area.covers(day, spot))
}

// The latest of the old cups whose resting turf reaches this spot.
pub fn resting_cup_near(green: Green, policy: Policy, day: Day, spot: Point) -> Hole? {
  claim (result is not none) == standards.is_resting(green, policy, day, spot)

  var latest: Hole? = none
  for cup in green.holes {
    if wear.is_recent(cup, policy, day)
        and spot.is_within(policy.rest_radius * pace, cup.place.spot)
        and cup.day >= (latest?.day else 0) {
      latest = cup
    }
  }

  latest
}

fn is_worn(green: Green, policy: Policy, day: Day, spot: Point) -> Bool {
  wear_percent(green, policy, day, spot) >= 100
}

// The wear at a spot, as a percentage of the limit.
pub fn wear_percent(green: Green, policy: Policy, day: Day, spot: Point) -> Int {
  wear.wear_at(green.holes, green.exit, policy, day, spot) / policy.wear_limit
}

// Whether this hole is a pin that holds its turf on this day.
pub fn is_holding(hole: Hole, policy: Policy, day: Day) -> Bool {
  hole.origin == :pin and 1 <= hole.day - day <= policy.rest_days
}

// A pin whose held turf reaches this spot.
pub fn pin_near(green: Green, policy: Policy, day: Day, spot: Point) -> Hole? {
  claim (result is not none) == standards.is_held(green, policy, day, spot)

  green.holes.first_where(pin => {
    is_holding(pin, policy, day) and spot.is_within(policy.rest_radius * pace, pin.place.spot)
  })
}

// A pin that a hole here would be too near to, or would wear out.
pub fn pin_harmed(green: Green, policy: Policy, day: Day, spot: Point) -> Hole? {
  claim (result is not none) == standards.harms_a_pin(green, policy, day, spot)

  if pin_near(green, policy, day, spot) is some(pin) { return pin }
  green.holes.first_where(pin => {
    is_holding(pin, policy, day)
      and wear_on_pin(green, policy, day, spot, pin) is some(total)
      and total >= policy.wear_limit * 100
  })
}

// The wear that a hole here brings a pin to, with the earlier holes and the other pins. It's none
// if the hole adds nothing.
pub fn wear_on_pin(green: Green, policy: Policy, day: Day, spot: Point, pin: Hole) -> Int? {
  claim (result is some(total) and total >= policy.wear_limit * 100)
    == standards.wears_out(green, policy, day, spot, pin)

  added = wear.wear_from_cup(day, spot, green.exit, policy, pin.day, pin.place.spot)
  if added == 0 { return none }
  others = green.holes.filter(hole => hole.day < day or hole.origin == :pin)
  added + wear.wear_at(others, green.exit, policy, pin.day, pin.place.spot)
}

// Whether a hole is shown and printed as "Not fair". `is_fair` asks if a spot could be suggested,
// which is stricter for a flag or a pin.
pub fn is_marked(green: Green, policy: Policy, hole: Hole) -> Bool {
  claim result == standards.breaks_a_rule(green, policy, hole)

  not problems_with(green, policy, hole).is_empty()
}

// The checks to warn about. A tournament's area was saved for its own day, so a pin or a flag
// that's put there on that day is no mistake. Nor is turf held against a pin.
pub fn problems_with(green: Green, policy: Policy, hole: Hole) -> List<Check> {
  spec spot = hole.place.spot
  claim result.has(:edge) == not standards.keeps_its_distance(green, policy, spot)
  claim result.has(:slope) == not standards.has_gentle_ground(green, policy, spot)
  claim result.has(:area) == standards.trespasses(green, hole)
  claim result.has(:rest) == standards.is_resting(green, policy, hole.day, spot)
  claim result.has(:wear) == standards.is_worn_out(green, policy, hole.day, spot)
  claim result.has(:held)
    == (hole.origin != :pin and standards.harms_a_pin(green, policy, hole.day, spot))
  claim result.is_empty() == not standards.breaks_a_rule(green, policy, hole)

  is_area_due = hole.origin is :by_hand | :pin and green.areas.all(area => {
    not area.covers(hole.day, hole.place.spot) or area.is_for_round_on(hole.day)
  })

  failed_checks(green, policy, hole.day, hole.place.spot).filter(
    check => not (check == :area and is_area_due) and not (check == :held and hole.origin == :pin)
  )
}
