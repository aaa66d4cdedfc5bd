// Gives a green its hole for each day of the week. What's preferred comes from the caller, and can
// only choose among the fair places that spoil the fewest later holes. It also keeps one pin for
// each round, however far off. rota_standards.stet says what all this promises.
import ./fairness { is_fair }
import ./geometry { Point }
import ./green { Green, Hole, Origin }
import ./old_cups
import ./paces { Place }
import ./policy { Day, Policy, days_planned, is_in_week }
import ./rota_standards {
  has_its_pins, has_one_hole_on, invents_nothing, is_on_its_place, is_planned_from, is_settled,
  is_sound, keeps_fair_suggestions, keeps_the_cups, keeps_the_flag, keeps_the_pin, keeps_the_pins,
  keeps_the_record, stays_if_fair,
}
import ./second_look { reconsidered, spoils_nothing_needlessly }
import ./sparing { Outlook }
import ./standards {
  is_left_by_areas, is_left_by_room, is_left_by_slope, is_no_worse, is_resting, last_used,
  meets_every_rule,
}
import ./stopgap
import ./tournament { Tournament, is_round, rounds_from }
import ./wear { wear_at }

// Fills the week a day at a time, and then takes a second look at the new suggestions. `proposal`
// gives the spot for a round that has neither a pin nor a flag.
pub fn with_week_planned(
  green: Green,
  tournaments: [Tournament],
  policy: Policy,
  today: Day,
  proposal: fn(Day) -> Point,
  cost: fn(Green, Day, Place) -> Int,
) -> Green {
  claim is_planned_from(green, result, tournaments, policy, today)
  claim spoils_nothing_needlessly(green, result, policy, today)

  week = settle(green, tournaments, policy, today, proposal, cost)
  reconsidered(green, week, tournaments, policy, today, cost)
}

// Fills the days that have no hole, and replaces each suggestion that's no longer fair. Days are
// taken in order, since a hole only wears the turf for those that come after it.
fn settle(
  green: Green,
  tournaments: [Tournament],
  policy: Policy,
  today: Day,
  proposal: fn(Day) -> Point,
  cost: fn(Green, Day, Place) -> Int,
) -> Green {
  claim is_settled(result, policy, today) and has_its_pins(result, tournaments, today)
  claim identical(result, Green { ..green, holes: result.holes })
  claim keeps_the_record(green, result, tournaments, today)
  claim invents_nothing(green, result, today)
  claim keeps_fair_suggestions(green, result, policy, today)

  coming = week_as_planned(green, tournaments, today)
  var settled = record_and_pins(green, tournaments, today, proposal)
  for day in today..today + days_planned {
    invariant every hole in settled.holes {
      not is_in_week(hole.day, today)
        or ((hole.day < day or hole.origin == :pin) and is_sound(settled, policy, hole))
    }

    // The flags for the days so far have been kept.
    invariant every earlier in today..day {
      is_round(tournaments, earlier) or keeps_the_flag(green, settled, earlier)
    }

    invariant every earlier in today..day { has_one_hole_on(settled, earlier) }
    invariant has_its_pins(settled, tournaments, today)
    invariant keeps_fair_suggestions(green, settled, policy, today)

    if is_round(tournaments, day) { continue }
    later = coming.filter(hole => hole.day > day)
    next =
      hole_for(settled, policy, day, green.hole_on(day), later, place => cost(settled, day, place))
    spec before = settled
    settled.holes.push(next)
    prove every hole in settled.holes {
      if is_in_week(hole.day, today) { is_sound(settled, policy, hole) }
    } by {
      if hole.origin != :pin { stays_sound(before, settled, next, policy, hole) }
    }

    prove every hole in settled.holes {
      if is_in_week(hole.day, today) and hole.origin != :pin {
        stays_if_fair(settled, policy, green.hole_on(hole.day), hole)
      }
    } by {
      if green.hole_on(hole.day) is some(was) {
        stays_as_fair(
          before,
          settled,
          next,
          policy,
          hole.day,
          green.ground.place_nearest(was.chosen_spot()).spot,
        )
      }
    }
  }

  settled
}

// The holes that the week has so far, apart from its rounds, in order and on the green's places.
fn week_as_planned(green: Green, tournaments: [Tournament], today: Day) -> List<Hole> {
  green.holes
    .filter(hole => is_in_week(hole.day, today) and not is_round(tournaments, hole.day))
    .sorted_by(hole => hole.day)
    .map(hole => hole.fitted_to(green.ground).unpinned())
}

// All that the week is planned round: the holes outside it that are remembered, and the pins.
fn record_and_pins(
  green: Green,
  tournaments: [Tournament],
  today: Day,
  proposal: fn(Day) -> Point,
) -> Green {
  claim identical(result, Green { ..green, holes: result.holes })
  claim has_its_pins(result, tournaments, today)
  claim every hole in result.holes { not is_in_week(hole.day, today) or hole.origin == :pin }
  claim keeps_the_cups(green, result, tournaments, today)
  claim keeps_the_pins(green, result, tournaments, today)
  claim invents_nothing(green, result, today)

  remembered = green.holes.filter(hole => old_cups.is_remembered(hole, green, today))
  var settled = Green {
    ..green,
    holes: remembered.map(hole => if hole.day < today { hole } else { hole.unpinned() }),
  }

  rounds = rounds_from(tournaments, today)
  for done, day in rounds {
    invariant every earlier in rounds[..done] {
      has_one_hole_on(settled, earlier) and keeps_the_pin(green, settled, earlier)
    }

    invariant every hole in settled.holes {
      if hole.day >= today {
        (hole.origin == :pin) == rounds[..done].has(hole.day)
          and if hole.origin == :pin {
            is_on_its_place(green, hole)
          } else {
            not is_in_week(hole.day, today)
          }
      }
    }

    invariant keeps_the_cups(green, settled, tournaments, today)
    invariant invents_nothing(green, settled, today)

    settled.set_hole(pin_for(green, day, proposal))
  }

  settled
}

fn pin_for(green: Green, day: Day, proposal: fn(Day) -> Point) -> Hole {
  claim result.day == day and result.origin == :pin and is_on_its_place(green, result)
  claim if green.hole_on(day) is some(hole) and hole.is_fixed() {
    result == Hole { ..hole.fitted_to(green.ground), origin: :pin }
  }

  if green.hole_on(day) is some(hole) and hole.is_fixed() {
    return Hole { ..hole.fitted_to(green.ground), origin: :pin }
  }

  Hole { day, place: green.ground.place_nearest(proposal(day)), origin: :pin }
}

// A hole that's already planned stays put if it can. It only shifts when the outline has changed,
// and then to the nearest place that's a whole number of paces from the new edges.
fn hole_for(
  green: Green,
  policy: Policy,
  day: Day,
  planned: Hole?,
  later: [Hole],
  cost: fn(Place) -> Int,
) -> Hole {
  claim result.day == day and is_sound(green, policy, result)
  claim (result.origin == :by_hand) == (planned?.origin is some(:by_hand | :pin))
  claim result.origin != :pin
  claim (result.origin == :printed) == (planned?.origin == Origin.printed)
  claim stays_if_fair(green, policy, planned, result)

  if planned is some(hole) {
    kept = Hole { ..hole.fitted_to(green.ground).unpinned(), day }
    if kept.is_fixed() { return kept }
    if kept.origin == :suggested and is_fair(green, policy, day, kept.place.spot) { return kept }
  }

  outlook = Outlook.for_suggestion(green, policy, day, later)
  match best_fair_place(green, policy, day, outlook, cost) {
    some(place) => Hole { day, place, origin: :suggested }
    none => Hole { day, place: stopgap.least_unfair_place(green, policy, day), origin: :stopgap }
  }
}

fn best_fair_place(
  green: Green,
  policy: Policy,
  day: Day,
  outlook: Outlook,
  cost: fn(Place) -> Int,
) -> Place? {
  claim match result {
    some(place) =>
      green.ground.places.has(place) and meets_every_rule(green, policy, day, place.spot)
    none => every place in green.ground.places {
      not meets_every_rule(green, policy, day, place.spot)
    }
  }

  claim every other in green.ground.places {
    if result is some(place) and meets_every_rule(green, policy, day, other.spot) {
      outlook.spoiled_by(place) <= outlook.spoiled_by(other)
    }
  }

  var best: Place? = none, fewest_spoiled = 0, lowest_cost = 0
  for done, place in green.ground.places {
    invariant if best is some(it) { outlook.spoiled_by(it) == fewest_spoiled }
    invariant every other in green.ground.places[..done] {
      if meets_every_rule(green, policy, day, other.spot) {
        best is not none and fewest_spoiled <= outlook.spoiled_by(other)
      }
    }

    // A cost is quicker to work out than the checks, so only a possible improvement is checked.
    its_cost = cost(place)
    if best is not none and fewest_spoiled == 0 and its_cost >= lowest_cost { continue }
    if not is_fair(green, policy, day, place.spot) { continue }

    spoiled = outlook.spoiled_by(place)
    if best is none or (spoiled, its_cost) < (fewest_spoiled, lowest_cost) {
      (best, fewest_spoiled, lowest_cost) = (place, spoiled, its_cost)
    }
  }

  best
}

// Adding a hole that isn't a pin changes nothing for its own day, or for those before.
proof fn stays_sound(before: Green, after: Green, added: Hole, policy: Policy, hole: Hole) {
  require identical(after, Green { ..before, holes: after.holes })
  require after.holes == before.holes + [added] and hole.day <= added.day and added.origin != :pin
  claim if is_sound(before, policy, hole) { is_sound(after, policy, hole) }

  prove every spot: Point {
    meets_every_rule(after, policy, hole.day, spot)
      == meets_every_rule(before, policy, hole.day, spot)
  } by {
    stays_as_fair(before, after, added, policy, hole.day, spot)
  }

  // The first three steps to the least bad place look at no holes but the pins.
  prove every spot: Point {
    is_left_by_areas(after, policy, hole.day, spot)
      == is_left_by_areas(before, policy, hole.day, spot)
  }

  prove every spot: Point {
    is_left_by_room(after, policy, hole.day, spot)
      == is_left_by_room(before, policy, hole.day, spot)
  }

  prove every spot: Point {
    is_left_by_slope(after, policy, hole.day, spot)
      == is_left_by_slope(before, policy, hole.day, spot)
  }

  prove every spot: Point {
    is_no_worse(after, policy, hole.day, hole.place.spot, spot)
      == is_no_worse(before, policy, hole.day, hole.place.spot, spot)
  } by {
    // Neither of the two spots has changed, so they compare as they did.
    stays_as_fair(before, after, added, policy, hole.day, spot)
    stays_as_fair(before, after, added, policy, hole.day, hole.place.spot)
  }
}

proof fn stays_as_fair(
  before: Green,
  after: Green,
  added: Hole,
  policy: Policy,
  day: Day,
  spot: Point,
) {
  require identical(after, Green { ..before, holes: after.holes })
  require after.holes == before.holes + [added] and day <= added.day and added.origin != :pin
  claim is_resting(after, policy, day, spot) == is_resting(before, policy, day, spot)
  claim last_used(after, policy, day, spot) == last_used(before, policy, day, spot)
  claim wear_at(after.holes, after.exit, policy, day, spot)
    == wear_at(before.holes, before.exit, policy, day, spot)
  claim meets_every_rule(after, policy, day, spot) == meets_every_rule(before, policy, day, spot)
}
