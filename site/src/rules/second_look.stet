// A second look at the suggestions that planning has just made. An early one can use up the wear
// that a flag has to spare, where a later one can't help adding some, and then the early one moves.
// This is the last of the three steps that sparing.stet lists, and the one that's proved to leave
// no hole spoiled needlessly.
import ./fairness { is_fair, is_marked }
import ./green { Green, Hole }
import ./paces { Place }
import ./policy { Day, Policy, is_in_week }
import ./rota_standards {
  has_its_pins, has_one_hole_on, invents_nothing, is_planned_from, is_settled,
  keeps_fair_suggestions, keeps_the_record, stays_if_fair,
}
import ./sparing { is_at_stake }
import ./standards { breaks_a_rule, is_held, is_resting, is_worn_out, meets_every_rule, wears_out }
import ./stopgap
import ./tournament { Tournament }

// No new suggestion could go elsewhere, and so leave a later flag, printed hole or pin fair,
// without another hole having to move or being marked.
pub spec fn spoils_nothing_needlessly(
  before: Green,
  after: Green,
  policy: Policy,
  today: Day,
) -> Bool {
  every index in 0..after.holes.size { is_best_left(before, after, policy, today, index) }
}

spec fn is_best_left(before: Green, after: Green, policy: Policy, today: Day, index: Size) -> Bool {
  hole = after.holes[index]
  if not is_new_suggestion(before, today, hole) { return true }
  every place in after.ground.places {
    if after.with_suggestion_at(index, place) returns moved {
      not (does_less_harm(moved, after, policy, hole.day)
        and has_fair_suggestions(before, moved, policy, today))
    }
  }
}

// Whether moving a day's hole has made a later fixed hole fair, and no later hole unfair.
pub spec fn does_less_harm(moved: Green, week: Green, policy: Policy, day: Day) -> Bool {
  (any hole in week.holes {
    is_at_stake(hole, policy, day)
      and breaks_a_rule(week, policy, hole)
      and not breaks_a_rule(moved, policy, hole)
  })
    and every hole in week.holes {
      if hole.day > day and breaks_a_rule(moved, policy, hole) { breaks_a_rule(week, policy, hole) }
    }
}

// The week has no stopgap, its suggestions are fair, and none has given way without cause.
pub spec fn has_fair_suggestions(before: Green, week: Green, policy: Policy, today: Day) -> Bool {
  keeps_fair_suggestions(before, week, policy, today) and every hole in week.holes {
    if is_in_week(hole.day, today) and hole.origin is :suggested | :stopgap {
      hole.origin == :suggested and meets_every_rule(week, policy, hole.day, hole.place.spot)
    }
  }
}

pub fn is_new_suggestion(before: Green, today: Day, hole: Hole) -> Bool {
  if hole.origin != :suggested or not is_in_week(hole.day, today) { return false }
  was = before.hole_on(hole.day) else return true
  was.origin != :suggested or was.chosen_spot() != hole.chosen_spot()
}

// `week` is what was planned from `before`.
pub fn reconsidered(
  before: Green,
  week: Green,
  tournaments: [Tournament],
  policy: Policy,
  today: Day,
  cost: fn(Green, Day, Place) -> Int,
) -> Green {
  proved require is_planned_from(before, week, tournaments, policy, today)
  claim is_planned_from(before, result, tournaments, policy, today)
  claim spoils_nothing_needlessly(before, result, policy, today)

  // Each move takes the mark off a hole, so this ends.
  var best = copy week
  loop {
    best = with_one_moved(before, best, tournaments, policy, today, cost) else return best
  }
}

fn with_one_moved(
  before: Green,
  week: Green,
  tournaments: [Tournament],
  policy: Policy,
  today: Day,
  cost: fn(Green, Day, Place) -> Int,
) -> Green? {
  proved require is_planned_from(before, week, tournaments, policy, today)
  claim match result {
    some(moved) => is_planned_from(before, moved, tournaments, policy, today)
    none => spoils_nothing_needlessly(before, week, policy, today)
  }

  for index, hole in week.holes {
    invariant every earlier in 0..index { is_best_left(before, week, policy, today, earlier) }

    if not is_new_suggestion(before, today, hole) { continue }

    place = better_places(before, week, policy, today, index).min_by(it => cost(week, hole.day, it))
      else continue
    moved = week.with_suggestion_at(index, place)
    proof moving_keeps_the_plan(before, week, moved, tournaments, policy, today, index, place)
    return moved
  }

  none
}

fn better_places(
  before: Green,
  week: Green,
  policy: Policy,
  today: Day,
  index: Size,
) -> List<Place> {
  require index < week.holes.size and week.holes[index].origin == :suggested
  claim if result.is_empty() { is_best_left(before, week, policy, today, index) }
  claim every place in result {
    week.ground.places.has(place)
      and can_stand(before, week.with_suggestion_at(index, place), policy, today)
  }

  if not spoils_a_hole(week, policy, index) { return [] }

  day = week.holes[index].day
  week.ground.places.filter(place => {
    moved = week.with_suggestion_at(index, place)
    is_kinder(moved, week, policy, day) and can_stand(before, moved, policy, today)
  })
}

fn is_kinder(moved: Green, week: Green, policy: Policy, day: Day) -> Bool {
  claim result == does_less_harm(moved, week, policy, day)

  week.holes.any(
    hole => is_at_stake(hole, policy, day)
      and is_marked(week, policy, hole)
      and not is_marked(moved, policy, hole)
  )
    and week.holes.all(
      hole => hole.day <= day or not is_marked(moved, policy, hole) or is_marked(week, policy, hole)
    )
}

// Whether a later fixed hole would be fair without this one. If not, moving it is no help.
fn spoils_a_hole(week: Green, policy: Policy, index: Size) -> Bool {
  require index < week.holes.size and week.holes[index].origin == :suggested
  claim every place: Place {
    if week.with_suggestion_at(index, place) returns moved
        and does_less_harm(moved, week, policy, week.holes[index].day) {
      result
    }
  }

  day = week.holes[index].day
  marked =
    week.holes.filter(hole => is_at_stake(hole, policy, day) and is_marked(week, policy, hole))
  if marked.is_empty() { return false }

  var rest = copy week
  _ = rest.holes.remove(index)
  prove every place: Place {
    if week.with_suggestion_at(index, place) returns moved {
      every hole: Hole {
        if breaks_a_rule(rest, policy, hole) { breaks_a_rule(moved, policy, hole) }
      }
    }
  } by {
    if week.with_suggestion_at(index, place) returns moved {
      prove every hole: Hole {
        if breaks_a_rule(rest, policy, hole) { breaks_a_rule(moved, policy, hole) }
      } by {
        one_more_hole_mends_nothing(rest, moved, index, policy, hole)
      }
    }
  }

  marked.any(hole => not is_marked(rest, policy, hole))
}

fn has_stayed_if_fair(green: Green, policy: Policy, planned: Hole?, hole: Hole) -> Bool {
  claim result == stays_if_fair(green, policy, planned, hole)

  some(was) = planned else return true
  kept = was.fitted_to(green.ground)
  was.origin != :suggested
    or not is_fair(green, policy, hole.day, kept.place.spot)
    or (hole.origin == :suggested
      and hole.place == kept.place
      and hole.chosen_spot() == was.chosen_spot())
}

// Whether planning would have no reason to move any of the week's suggestions and stopgaps.
fn can_stand(before: Green, week: Green, policy: Policy, today: Day) -> Bool {
  claim if has_fair_suggestions(before, week, policy, today) { result }

  week.holes.all(hole => {
    if not is_in_week(hole.day, today) or hole.origin == :pin { return true }
    has_stayed_if_fair(week, policy, before.hole_on(hole.day), hole) and match hole.origin {
      :suggested => is_fair(week, policy, hole.day, hole.place.spot)
      :stopgap => hole.place == stopgap.least_unfair_place(week, policy, hole.day)
        and not week.ground.places.any(place => is_fair(week, policy, hole.day, place.spot))
      :by_hand | :printed | :pin => true
    }
  })
}

proof fn moving_keeps_the_plan(
  before: Green,
  week: Green,
  moved: Green,
  tournaments: [Tournament],
  policy: Policy,
  today: Day,
  index: Size,
  place: Place,
) {
  require is_planned_from(before, week, tournaments, policy, today)
  require index < week.holes.size and is_new_suggestion(before, today, week.holes[index])
  require week.ground.places.has(place) and identical(moved, week.with_suggestion_at(index, place))
  require can_stand(before, moved, policy, today)
  claim is_planned_from(before, moved, tournaments, policy, today)

  // Only a suggestion's place has changed, and `can_stand` has checked all that depends on it.
  prove every hole in week.holes { hole == week.holes[index] or moved.holes.has(hole) }
  prove every day: Int { has_one_hole_on(moved, day) == has_one_hole_on(week, day) }
  prove is_settled(moved, policy, today)
  prove has_its_pins(moved, tournaments, today)
  prove keeps_the_record(before, moved, tournaments, today)
  prove keeps_fair_suggestions(before, moved, policy, today)
}

proof fn one_more_hole_mends_nothing(
  rest: Green,
  green: Green,
  index: Size,
  policy: Policy,
  hole: Hole,
) {
  require index < green.holes.size and rest.holes[..] == green.holes.without(index)
  require identical(rest, Green { ..green, holes: rest.holes })
  claim if breaks_a_rule(rest, policy, hole) { breaks_a_rule(green, policy, hole) }

  spec spot = hole.place.spot
  prove every other in rest.holes { green.holes.has(other) }
  prove if is_resting(rest, policy, hole.day, spot) { is_resting(green, policy, hole.day, spot) }
  prove if is_held(rest, policy, hole.day, spot) { is_held(green, policy, hole.day, spot) }
  prove if is_worn_out(rest, policy, hole.day, spot) { is_worn_out(green, policy, hole.day, spot) }
  prove every pin: Hole {
    if wears_out(rest, policy, hole.day, spot, pin) {
      wears_out(green, policy, hole.day, spot, pin)
    }
  }
}
