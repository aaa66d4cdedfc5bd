// Where a hole goes on a day when no place on its green is fair.
import ./fairness
import ./geometry { Point, pace }
import ./green { Green }
import ./paces { Place }
import ./policy { Day, Policy }
import ./standards
import ./terrain { Slope }
import ./wear

// A stopgap may give up this much room from the edge. If no ground is gentle, it may also be this
// much steeper than the gentlest, in tenths of a percent.
const room_leeway = pace
const slope_leeway = 5

// A hole that's this near to an old cup would be cut in its plug.
const plug_radius = pace / 2

// This depends on nothing but the green, so a stopgap stays put while other greens are changed.
pub fn least_unfair_place(green: Green, policy: Policy, day: Day) -> Place {
  claim green.ground.places.has(result)
  claim standards.is_least_bad(green, policy, day, result.spot)

  places = gentlest_places(green, policy, day)
  best = places.min_by(place => harm(green, policy, day, place.spot))
    else panic("each step leaves a place")
  prove every other in places {
    standards.is_no_worse(green, policy, day, best.spot, other.spot)
  } by {
    less_harm_is_no_worse(green, policy, day, best.spot, other.spot)
  }

  best
}

fn open_places(green: Green, day: Day) -> List<Place> {
  claim every place: Place {
    result.has(place)
      == (green.ground.places.has(place) and standards.is_left_by_areas(green, day, place.spot))
  }

  open = green.ground.places.filter(place => fairness.area_over(green, day, place.spot) is none)
  if open.is_empty() { return copy green.ground.places }
  prove green.ground.places.has(open[0])
    and not standards.is_in_saved_area(green, day, open[0].spot)
  open
}

fn roomiest_places(green: Green, policy: Policy, day: Day) -> List<Place> {
  claim every place: Place {
    result.has(place)
      == (green.ground.places.has(place)
        and standards.is_left_by_room(green, policy, day, place.spot))
  }

  places = open_places(green, day)
  most = places.map(place => room(green, policy, place.spot)).max()
    else panic("each step leaves a place")
  places.filter(place => room(green, policy, place.spot) >= most - room_leeway)
}

fn gentlest_places(green: Green, policy: Policy, day: Day) -> List<Place> {
  claim every place: Place {
    result.has(place)
      == (green.ground.places.has(place)
        and standards.is_left_by_slope(green, policy, day, place.spot))
  }

  places = roomiest_places(green, policy, day)
  least = gentlest_slope(green, policy, places)
  prove every other in green.ground.places {
    if standards.is_left_by_room(green, policy, day, other.spot)
        and standards.slope_round(green, policy, other.spot) is some(slope) {
      least is some(it) and it <= slope
    }
  } by {
    prove places.has(other)
  }

  gentlest = least else return places
  limit = if gentlest <= policy.max_slope { Int(policy.max_slope) } else { gentlest + slope_leeway }
  prove every place in places {
    standards.is_left_by_slope(green, policy, day, place.spot)
      == (standards.slope_round(green, policy, place.spot) is some(slope) and slope <= limit)
  }

  places.filter(
    place => fairness.slope_around(green, policy, place.spot) is some(slope) and slope <= limit
  )
}

fn gentlest_slope(green: Green, policy: Policy, places: [Place]) -> Slope? {
  claim every place in places {
    if standards.slope_round(green, policy, place.spot) is some(slope) {
      result is some(gentlest) and gentlest <= slope
    }
  }

  claim result is none
    or any place in places { standards.slope_round(green, policy, place.spot) == result }

  places.filter_map(place => fairness.slope_around(green, policy, place.spot)).min()
}

fn room(green: Green, policy: Policy, spot: Point) -> Int {
  claim result == standards.room_that_counts(green, policy, spot)

  min(green.ground.outline.distance_to(spot), policy.edge_margin * pace)
}

// The earlier parts count for more. The first is how much of its rest a plug here has yet to have.
fn harm(green: Green, policy: Policy, day: Day, spot: Point) -> (Int, Bool, Bool, Int, Int) {
  claim match standards.last_used(green, policy, day, spot) {
    some(cut) => result.0 == cut + policy.rest_days + 1 - day and result.0 > 0
    none => result.0 == 0
  }

  plugs = green.holes.filter(
    cup => wear.is_recent(cup, policy, day) and spot.is_within(plug_radius, cup.place.spot)
  )
  rest_left = match plugs.map(cup => cup.day).max() {
    some(cut) => cut + policy.rest_days + 1 - day
    none => 0
  }

  too_near_by = policy.edge_margin * pace - room(green, policy, spot)
  is_resting = fairness.resting_cup_near(green, policy, day, spot) is not none
  (
    rest_left,
    too_near_by > 0,
    is_resting,
    fairness.wear_percent(green, policy, day, spot),
    too_near_by,
  )
}

proof fn less_harm_is_no_worse(green: Green, policy: Policy, day: Day, one: Point, other: Point) {
  require harm(green, policy, day, one) <= harm(green, policy, day, other)
  claim standards.is_no_worse(green, policy, day, one, other)
}
