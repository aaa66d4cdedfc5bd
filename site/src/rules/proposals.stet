// Where the page proposes to put a round's pins.
import ./balancing { Choice }
import ./fairness { is_fair }
import ./green { Green, Hole }
import ./paces { Place }
import ./plan { Course }
import ./policy { Day, Policy }
import ./preference { Preference }
import ./sparing { Outlook }
import ./standards
import ./stopgap
import ./tournament { Tournament, rounds_from, tournament_on }
import ./zone { Zone }

// The course's greens, with a pin proposed for each round that has neither a pin nor a flag.
pub fn with_missing_pins(course: Course, today: Day) -> List<Green> {
  var draft = copy course
  for day in rounds_from(course.tournaments, today) {
    is_missing = draft.greens.map(green => not (green.hole_on(day)?.is_fixed() else false))
    if not is_missing.has(true) { continue }
    for i, place in propose_round(draft, today, day, is_missing) {
      if is_missing[i] { draft.greens[i].set_hole(Hole { day, place, origin: :pin }) }
    }
  }

  take draft.greens
}

// A place for each green. Those that aren't wanted keep the hole that they have.
pub fn propose_round(course: Course, today: Day, day: Day, is_wanted: [Bool]) -> List<Place> {
  require is_wanted.size == course.greens.size
  claim result.size == course.greens.size
  claim every i, green in course.greens {
    if is_wanted[i] {
      standards.is_fit_for_a_pin(green.as_met_by_pin(today, day), course.policy, day, result[i])
    } else {
      green.hole_on(day)?.place == result[i]
    }
  }

  var greens = copy course.greens
  for i, edit green in greens {
    if is_wanted[i] { green.clear_hole(day) }
  }

  var shortlists = List<List<Place>>(), choices = List<List<Choice>>()
  for i, green in course.greens {
    invariant shortlists.size == i and every j, places in shortlists {
      if is_wanted[j] {
        every place in places {
          standards.is_fit_for_a_pin(
            course.greens[j].as_met_by_pin(today, day),
            course.policy,
            day,
            place,
          )
        }
      } else {
        every place in places { course.greens[j].hole_on(day)?.place == place }
      }
    }

    if not is_wanted[i] {
      place = green.hole_on(day)?.place else panic("this green has no pin to keep")
      shortlists.push([place])
      choices.push([Choice { zone: place.zone, cost: 0 }])
      continue
    }

    // Each green's first choice makes up for those before it, which nearly always balances the
    // round.
    preference = Preference(greens, i, course.policy, day, course.seed)
    taken = zones_of_other_rounds(green, course.tournaments, day)
    places = shortlist(green, course.policy, today, day, preference)
      .sorted_by(place => (taken.has(place.zone), preference.cost(green, place)))
    greens[i].set_hole(Hole { day, place: places[0], origin: :pin })
    choices.push(List.filled_by(places.size, rank => Choice {
      zone: places[rank].zone,
      cost: if taken.has(places[rank].zone) { repeated_zone_cost + rank } else { rank },
    }))

    shortlists.push(places)
  }

  picks = balancing.picks_from(choices)
  List.filled_by(shortlists.size, i => shortlists[i][picks[i]])
}

// This is more than it costs for every green to take its last choice.
const repeated_zone_cost = 1000

fn zones_of_other_rounds(green: Green, tournaments: [Tournament], day: Day) -> List<Zone> {
  tournament = tournament_on(tournaments, day) else panic("this day isn't a round")
  green.holes
    .filter(hole => hole.day != day and hole.is_fixed() and tournament.has_round_on(hole.day))
    .map(hole => hole.place.zone)
}

// The earlier parts count for more: how many holes a pin here spoils, whether it's outside the
// day's areas, and what's preferred.
data Ranked { place: Place, rank: (Int, Bool, Int) }

// Of the places that spoil the fewest holes, and lie in the day's area if any of those does, the
// one that's preferred in each zone.
fn shortlist(
  green: Green,
  policy: Policy,
  today: Day,
  day: Day,
  preference: Preference,
) -> List<Place> {
  claim every place in result {
    standards.is_fit_for_a_pin(green.as_met_by_pin(today, day), policy, day, place)
  }

  var rest = copy green
  rest.clear_hole(day)
  outlook = Outlook.for_pin(rest, policy, today, day)

  var best = Map<Zone, Ranked>()
  fit = fit_places(green.as_met_by_pin(today, day), policy, day)
  for place in fit {
    invariant every _, known in best { fit.has(known.place) }

    is_outside = not green.areas.any(it => it.is_for_round_on(day) and it.covers(day, place.spot))
    cost = preference.cost(rest, place)

    // Trying the pin out is slow, so that's only done where it could be an improvement.
    if best.get(place.zone) is some(known) and known.rank <= (0, is_outside, cost) { continue }
    spoiled = outlook.spoiled_by(place)
    if best.get(place.zone) is some(known) and known.rank <= (spoiled, is_outside, cost) {
      continue
    }

    best[place.zone] = Ranked { place, rank: (spoiled, is_outside, cost) }
  }

  leaders = best.values()
  top = leaders.min_by(it => it.rank)?.rank else panic("some place is least bad")
  leaders.filter(it => it.rank.0 == top.0 and it.rank.1 == top.1).map(it => it.place)
}

fn fit_places(green: Green, policy: Policy, day: Day) -> List<Place> {
  claim every place in result { standards.is_fit_for_a_pin(green, policy, day, place) }

  fair = green.ground.places.filter(place => is_fair(green, policy, day, place.spot))
  if fair.is_empty() { stopgap.least_unfair_places(green, policy, day) } else { fair }
}
