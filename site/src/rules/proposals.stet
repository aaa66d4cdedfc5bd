// Where the page proposes to put a round's pins.
import ./fairness { is_fair }
import ./green { Green, Hole }
import ./paces { Place }
import ./plan { Course }
import ./policy { Day, Policy }
import ./preference { Preference }
import ./standards
import ./stopgap
import ./tournament { rounds_from }

// The course's greens, with a pin proposed for each round that has neither a pin nor a flag.
pub fn with_missing_pins(course: Course, today: Day) -> List<Green> {
  var draft = copy course
  for day in rounds_from(course.tournaments, today) {
    is_missing = draft.greens.map(green => not (green.hole_on(day)?.is_fixed() else false))
    if not is_missing.has(true) { continue }
    for i, place in propose_round(draft, today, day, is_missing) {
      if is_missing[i] { draft.greens[i].set_hole(Hole { day, place, origin: :pin }) }
    }
  }

  take draft.greens
}

// A place for each green. Those that aren't wanted keep the hole that they have.
pub fn propose_round(course: Course, today: Day, day: Day, is_wanted: [Bool]) -> List<Place> {
  require is_wanted.size == course.greens.size
  claim result.size == course.greens.size
  claim every i, green in course.greens {
    if is_wanted[i] {
      standards.is_fit_for_a_pin(green.as_met_by_pin(today, day), course.policy, day, result[i])
    }
  }

  var greens = copy course.greens
  for i, edit green in greens {
    if is_wanted[i] { green.clear_hole(day) }
  }

  var places = List<Place>()
  for i, green in course.greens {
    if not is_wanted[i] {
      places.push(green.hole_on(day)?.place else panic("this green has no pin to keep"))
      continue
    }

    preference = Preference(greens, i, course.policy, day, course.seed)
    fit = fit_places(green.as_met_by_pin(today, day), course.policy, day)
    place = fit.min_by(it => preference.cost(green, it)) else panic("some place is least bad")
    greens[i].set_hole(Hole { day, place, origin: :pin })
    places.push(place)
  }

  places
}

fn fit_places(green: Green, policy: Policy, day: Day) -> List<Place> {
  claim every place in result { standards.is_fit_for_a_pin(green, policy, day, place) }

  fair = green.ground.places.filter(place => is_fair(green, policy, day, place.spot))
  if fair.is_empty() { stopgap.least_unfair_places(green, policy, day) } else { fair }
}
