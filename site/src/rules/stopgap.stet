// Where a hole goes on a day when no place on its green is fair.
import ./fairness
import ./geometry { pace }
import ./green { Green }
import ./paces { Place }
import ./policy { Day, Policy }
import ./standards
import ./terrain { Slope }
import ./wear

// A stopgap may give up this much room from the edge. If no ground is gentle, it may also be this
// much steeper than the gentlest, in tenths of a percent.
const room_leeway = pace
const slope_leeway = 5

// A hole that's this near to an old cup would be cut in its plug.
const plug_radius = pace / 2

// Measuring is slow, so it's done once for each place. Room beyond the edge distance doesn't count.
data Candidate { place: Place, room: Int, slope: Slope? }

fn measured(green: Green, policy: Policy, place: Place) -> Candidate {
  claim is_measured(green, policy, result) and result.place == place

  Candidate {
    place,
    room: min(green.ground.outline.distance_to(place.spot), policy.edge_margin * pace),
    slope: fairness.slope_around(green, policy, place.spot),
  }
}

spec fn is_measured(green: Green, policy: Policy, it: Candidate) -> Bool {
  it.room == standards.room_that_counts(green, policy, it.place.spot)
    and it.slope == standards.slope_round(green, policy, it.place.spot)
}

// This depends on nothing but the green, so a stopgap stays put while other greens are changed.
pub fn least_unfair_place(green: Green, policy: Policy, day: Day) -> Place {
  claim green.ground.places.has(result)
  claim standards.is_least_bad(green, policy, day, result.spot)

  least_unfair_places(green, policy, day).first() else panic("each step leaves a place")
}

// The places that are left after the last step, since there may be a tie.
pub fn least_unfair_places(green: Green, policy: Policy, day: Day) -> List<Place> {
  claim every place in result {
    green.ground.places.has(place) and standards.is_least_bad(green, policy, day, place.spot)
  }

  left = gentlest_places(green, policy, day)
  harms = left.map(it => (it.place, harm(green, policy, day, it)))
  least = harms.min_by(it => it.1)?.1 else panic("each step leaves a place")
  prove every best in left {
    if harm(green, policy, day, best) == least {
      every other in left {
        standards.is_no_worse(green, policy, day, best.place.spot, other.place.spot)
      }
    }
  } by {
    prove every other in left {
      standards.is_no_worse(green, policy, day, best.place.spot, other.place.spot)
    } by {
      less_harm_is_no_worse(green, policy, day, best, other)
    }
  }

  harms.filter(it => it.1 == least).map(it => it.0)
}

fn open_places(green: Green, policy: Policy, day: Day) -> List<Place> {
  claim every place: Place {
    result.has(place)
      == (green.ground.places.has(place)
        and standards.is_left_by_areas(green, policy, day, place.spot))
  }

  open = green.ground.places.filter(place => {
    fairness.area_over(green, day, place.spot) is none
      and fairness.pin_near(green, policy, day, place.spot) is none
  })

  if open.is_empty() { return copy green.ground.places }
  prove green.ground.places.has(open[0])
    and not standards.is_saved_or_held(green, policy, day, open[0].spot)
  open
}

fn roomiest_places(green: Green, policy: Policy, day: Day) -> List<Candidate> {
  claim every it in result {
    green.ground.places.has(it.place)
      and is_measured(green, policy, it)
      and standards.is_left_by_room(green, policy, day, it.place.spot)
  }

  claim every place in green.ground.places {
    if standards.is_left_by_room(green, policy, day, place.spot) {
      any it in result { it.place == place }
    }
  }

  places = open_places(green, policy, day)
  left = places.map(place => measured(green, policy, place))
  prove every place in green.ground.places {
    if standards.is_left_by_areas(green, policy, day, place.spot) {
      any it in left { it.place == place }
    }
  } by {
    prove places.has(place)
  }

  most = left.max_by(it => it.room)?.room else panic("each step leaves a place")
  left.filter(it => it.room >= most - room_leeway)
}

fn gentlest_places(green: Green, policy: Policy, day: Day) -> List<Candidate> {
  claim every it in result {
    green.ground.places.has(it.place)
      and is_measured(green, policy, it)
      and standards.is_left_by_slope(green, policy, day, it.place.spot)
  }

  claim every place in green.ground.places {
    if standards.is_left_by_slope(green, policy, day, place.spot) {
      any it in result { it.place == place }
    }
  }

  left = roomiest_places(green, policy, day)
  gentlest = gentlest_slope(left) else return left
  limit = if gentlest <= policy.max_slope { Int(policy.max_slope) } else { gentlest + slope_leeway }
  left.filter(it => it.slope is some(slope) and slope <= limit)
}

fn gentlest_slope(candidates: [Candidate]) -> Slope? {
  claim every it in candidates {
    if it.slope is some(slope) { result is some(gentlest) and gentlest <= slope }
  }

  claim result is none or any it in candidates { it.slope == result }

  candidates.filter_map(it => it.slope).min()
}

// The earlier parts count for more. The first is how much of its rest a plug here has yet to have.
fn harm(green: Green, policy: Policy, day: Day, it: Candidate) -> (Int, Bool, Bool, Int, Int) {
  claim match standards.last_used(green, policy, day, it.place.spot) {
    some(cut) => result.0 == cut + policy.rest_days + 1 - day and result.0 > 0
    none => result.0 == 0
  }

  spot = it.place.spot
  plugs = green.holes.filter(
    cup => wear.is_recent(cup, policy, day) and spot.is_within(plug_radius, cup.place.spot)
  )
  rest_left = match plugs.map(cup => cup.day).max() {
    some(cut) => cut + policy.rest_days + 1 - day
    none => 0
  }

  is_near_edge = it.room < policy.edge_margin * pace
  is_resting = fairness.resting_cup_near(green, policy, day, spot) is not none
  (rest_left, is_near_edge, is_resting, fairness.wear_percent(green, policy, day, spot), -it.room)
}

proof fn less_harm_is_no_worse(
  green: Green,
  policy: Policy,
  day: Day,
  one: Candidate,
  other: Candidate,
) {
  require is_measured(green, policy, one) and is_measured(green, policy, other)
  require harm(green, policy, day, one) <= harm(green, policy, day, other)
  claim standards.is_no_worse(green, policy, day, one.place.spot, other.place.spot)
}
