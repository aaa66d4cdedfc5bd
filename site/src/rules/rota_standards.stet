// What planning promises of one green. Only claims use this file. It mustn't call rota.stet or
// old_cups.stet, since they're proved against it.
import ./green { Green, Hole }
import ./policy { Day, Policy, days_planned, is_in_week }
import ./standards { is_least_bad, meets_every_rule }
import ./tournament { Tournament, is_round }

// `after` is a sound plan for `before`, which loses nothing and moves nothing without cause.
pub spec fn is_planned_from(
  before: Green,
  after: Green,
  tournaments: [Tournament],
  policy: Policy,
  today: Day,
) -> Bool {
  is_settled(after, policy, today)
    and has_its_pins(after, tournaments, today)
    and identical(after, Green { ..before, holes: after.holes })
    and keeps_the_record(before, after, tournaments, today)
    and invents_nothing(before, after, today)
    and keeps_fair_suggestions(before, after, policy, today)
}

// What has to be true of a hole in the week that's planned.
pub spec fn is_sound(green: Green, policy: Policy, hole: Hole) -> Bool {
  green.ground.places.has(hole.place) and match hole.origin {
    :suggested => meets_every_rule(green, policy, hole.day, hole.place.spot)
    :stopgap => is_least_bad(green, policy, hole.day, hole.place.spot)
      and every place in green.ground.places {
        not meets_every_rule(green, policy, hole.day, place.spot)
      }
    :by_hand | :printed | :pin => true
  }
}

pub spec fn has_one_hole_on(green: Green, day: Int) -> Bool {
  green.holes.count(hole => hole.day == day) == 1
}

pub spec fn is_settled(green: Green, policy: Policy, today: Day) -> Bool {
  (every day in today..today + days_planned { has_one_hole_on(green, day) })
    and every hole in green.holes {
      not is_in_week(hole.day, today) or is_sound(green, policy, hole)
    }
}

// From today on, each round has one pin on the green's own places, and no other day has any.
pub spec fn has_its_pins(green: Green, tournaments: [Tournament], today: Day) -> Bool {
  (every day: Day {
    if day >= today and is_round(tournaments, day) { has_one_hole_on(green, day) }
  })
    and every hole in green.holes {
      if hole.day >= today {
        (hole.origin == :pin) == is_round(tournaments, hole.day)
          and (hole.origin != :pin or is_on_its_place(green, hole))
      }
    }
}

// If the outline has shifted the pin, it has gone no farther than it had to.
pub spec fn is_on_its_place(green: Green, pin: Hole) -> Bool {
  green.ground.places.has(pin.place)
    and if pin.shifted_from is some(spot) { pin.place == green.ground.place_nearest(spot) }
}

// No hole is forgotten while its turf could still be recovering, and no hole that was placed by
// hand or printed is overruled, nor any pin. The date may be wrong, so a cup also stays until 56
// more have been cut, not counting up to 124 pins.
pub spec fn keeps_the_record(
  before: Green,
  after: Green,
  tournaments: [Tournament],
  today: Day,
) -> Bool {
  keeps_the_cups(before, after, tournaments, today)
    and keeps_the_pins(before, after, tournaments, today)
    and every day in today..today + days_planned {
      is_round(tournaments, day) or keeps_the_flag(before, after, day)
    }
}

pub spec fn keeps_the_cups(
  before: Green,
  after: Green,
  tournaments: [Tournament],
  today: Day,
) -> Bool {
  every hole in before.holes {
    if hole.day < today {
      if hole.day >= today - 28 or is_among_the_latest(hole, before, today) {
        after.holes.has(hole)
      }
    } else if hole.day >= today + 7 and not is_round(tournaments, hole.day) {
      after.holes.has(hole.unpinned())
    }
  }
}

pub spec fn keeps_the_pins(
  before: Green,
  after: Green,
  tournaments: [Tournament],
  today: Day,
) -> Bool {
  every day: Day {
    if day >= today and is_round(tournaments, day) { keeps_the_pin(before, after, day) }
  }
}

spec fn is_among_the_latest(cup: Hole, green: Green, today: Day) -> Bool {
  green.holes.count(other => cup.day < other.day < today and other.origin != :pin) < 56
    and green.holes.count(other => cup.day < other.day < today) < 56 + 124
}

pub spec fn keeps_the_flag(before: Green, after: Green, day: Day) -> Bool {
  flag = before.hole_on(day) else return true
  flag.origin is :suggested | :stopgap or after.holes.has(flag.fitted_to(before.ground).unpinned())
}

// A flag that's there already becomes the pin.
pub spec fn keeps_the_pin(before: Green, after: Green, day: Day) -> Bool {
  pin = before.hole_on(day) else return true
  pin.origin is :suggested | :stopgap
    or after.holes.has(Hole { ..pin.fitted_to(before.ground), origin: :pin })
}

// Planning makes up no old cups, and passes off none of its own choices as a flag or a printed
// hole, which would be free of the rules. `has_its_pins` says which days have a pin.
pub spec fn invents_nothing(before: Green, after: Green, today: Day) -> Bool {
  every hole in after.holes {
    if hole.day < today {
      before.holes.has(hole)
    } else if not is_in_week(hole.day, today) {
      hole.origin == :pin or any other in before.holes { other.unpinned() == hole }
    } else {
      hole.origin is :suggested | :stopgap | :pin
        or before.hole_on(hole.day)?.unpinned().origin == hole.origin
    }
  }
}

// A suggestion only gives way if it's no longer fair, or to its day's pin.
pub spec fn keeps_fair_suggestions(
  before: Green,
  after: Green,
  policy: Policy,
  today: Day,
) -> Bool {
  every hole in after.holes {
    if is_in_week(hole.day, today) and hole.origin != :pin {
      stays_if_fair(after, policy, before.hole_on(hole.day), hole)
    }
  }
}

pub spec fn stays_if_fair(green: Green, policy: Policy, planned: Hole?, hole: Hole) -> Bool {
  some(was) = planned else return true
  place = green.ground.place_nearest(was.chosen_spot())
  if was.origin != :suggested or not meets_every_rule(green, policy, hole.day, place.spot) {
    return true
  }

  hole.place == place and hole.origin == :suggested and hole.chosen_spot() == was.chosen_spot()
}
