// Where a hole goes on a day when no place on its green is fair.
import ./fairness
import ./geometry { Point, pace }
import ./green { Green }
import ./paces { Place }
import ./policy { Day, Policy }
import ./standards { is_no_worse }

// This depends on nothing but the green, so a stopgap stays put while other greens are changed.
pub fn least_unfair_place(green: Green, policy: Policy, day: Day) -> Place {
  claim green.ground.places.has(result)
  claim every place in green.ground.places {
    is_no_worse(green, policy, day, result.spot, place.spot)
  }

  green.ground.places.min_by(place => harm(green, policy, day, place.spot))
    else panic("a green has places")
}

// The earlier parts count for more: tired turf is a smaller harm than a hole that can't be putted.
fn harm(green: Green, policy: Policy, day: Day, spot: Point) -> (Bool, Int, Int, Bool, Int) {
  is_in_area = fairness.area_over(green, day, spot) is not none
  too_steep_by = match fairness.slope_around(green, policy, spot) {
    some(slope) => max(0, slope - policy.max_slope)
    none => Int.max_value()
  }

  too_near_by = max(0, policy.edge_margin * pace - green.ground.outline.distance_to(spot))
  is_resting = fairness.resting_cup_near(green, policy, day, spot) is not none
  (
    is_in_area,
    too_near_by,
    too_steep_by,
    is_resting,
    fairness.wear_percent(green, policy, day, spot),
  )
}
