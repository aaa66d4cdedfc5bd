// What a suggestion does to the flags, the printed holes and the pins that come after it.
import ./fairness { is_fair, is_marked }
import ./green { Green, Hole, Origin }
import ./paces { Place }
import ./policy { Day, Policy }
import ./standards { breaks_a_rule, is_held, is_resting, is_worn_out, wears_out }

// A day's hole, to be tried out at each place. `green` has the holes that are taken as given.
// `others` are added after the new one, in order, and each stays if it's fixed or still fair.
// `at_risk` are the holes that won't give way, and that are fair without the new one.
pub type Outlook {
  green: Green,
  others: List<Hole>,
  at_risk: List<Hole>,
  policy: Policy,
  day: Day,
  origin: Origin,
}

// A suggestion answers for the fixed holes in its days of rest. `green` has the holes before `day`,
// and the pins. `later` has those that the other days had, in order.
pub fn Outlook.for_suggestion(green: Green, policy: Policy, day: Day, later: [Hole]) -> Outlook {
  // A stopgap is chosen afresh each time, so there's no telling where it will be.
  others = later.filter(hole => hole.origin != :stopgap)
  week = with_those_that_stay(green, policy, others)
  at_risk =
    week.holes.filter(hole => is_at_stake(hole, policy, day) and not is_marked(week, policy, hole))
  Outlook { green, others, at_risk, policy, day, origin: :suggested }
}

// A pin holds its turf beforehand, so it answers for the firm holes on both sides of its day.
// `green` has every hole but that day's.
pub fn Outlook.for_pin(green: Green, policy: Policy, today: Day, day: Day) -> Outlook {
  firm = green.holes.filter(hole => hole.is_firm(today))
  at_risk = firm.filter(hole => {
    hole.day >= today
      and (hole.day - day).abs() <= policy.rest_days
      and not is_marked(green, policy, hole)
  })

  others = green.holes.filter(hole => not hole.is_firm(today))
  Outlook { green: Green { ..green, holes: firm }, others, at_risk, policy, day, origin: :pin }
}

// How many of the holes at risk would be marked, if the day's hole were here.
pub fn Outlook.spoiled_by(self, place: Place) -> Int {
  claim result >= 0

  if @at_risk.is_empty() { return 0 }
  tried = Green { ..@green, holes: @green.holes + [Hole { day: @day, place, origin: @origin }] }
  week = with_those_that_stay(tried, @policy, @others)
  @at_risk.count(hole => is_marked(week, @policy, hole))
}

fn with_those_that_stay(take green: Green, policy: Policy, others: [Hole]) -> Green {
  var week = green
  for hole in others {
    if hole.is_fixed() or is_fair(week, policy, hole.day, hole.place.spot) { week.holes.push(hole) }
  }

  week
}

// Whether moving a day's hole has made a later fixed hole fair, and no later hole unfair.
pub spec fn does_less_harm(moved: Green, week: Green, policy: Policy, day: Day) -> Bool {
  (any hole in week.holes {
    is_at_stake(hole, policy, day)
      and breaks_a_rule(week, policy, hole)
      and not breaks_a_rule(moved, policy, hole)
  })
    and every hole in week.holes {
      if hole.day > day and breaks_a_rule(moved, policy, hole) { breaks_a_rule(week, policy, hole) }
    }
}

pub fn is_kinder(moved: Green, week: Green, policy: Policy, day: Day) -> Bool {
  claim result == does_less_harm(moved, week, policy, day)

  week.holes.any(
    hole => is_at_stake(hole, policy, day)
      and is_marked(week, policy, hole)
      and not is_marked(moved, policy, hole)
  )
    and week.holes.all(
      hole => hole.day <= day or not is_marked(moved, policy, hole) or is_marked(week, policy, hole)
    )
}

// Whether a later fixed hole would be fair without this one. If not, moving it is no help.
pub fn spoils_a_hole(week: Green, policy: Policy, index: Size) -> Bool {
  require index < week.holes.size and week.holes[index].origin == :suggested
  claim every place: Place {
    if week.with_suggestion_at(index, place) returns moved
        and does_less_harm(moved, week, policy, week.holes[index].day) {
      result
    }
  }

  day = week.holes[index].day
  marked =
    week.holes.filter(hole => is_at_stake(hole, policy, day) and is_marked(week, policy, hole))
  if marked.is_empty() { return false }

  var rest = copy week
  _ = rest.holes.remove(index)
  prove every place: Place {
    if week.with_suggestion_at(index, place) returns moved {
      every hole: Hole {
        if breaks_a_rule(rest, policy, hole) { breaks_a_rule(moved, policy, hole) }
      }
    }
  } by {
    if week.with_suggestion_at(index, place) returns moved {
      prove every hole: Hole {
        if breaks_a_rule(rest, policy, hole) { breaks_a_rule(moved, policy, hole) }
      } by {
        one_more_hole_mends_nothing(rest, moved, index, policy, hole)
      }
    }
  }

  marked.any(hole => not is_marked(rest, policy, hole))
}

// A cup makes no difference to the days after its rest.
fn is_at_stake(hole: Hole, policy: Policy, day: Day) -> Bool {
  hole.is_fixed() and 0 < hole.day - day <= policy.rest_days
}

proof fn one_more_hole_mends_nothing(
  rest: Green,
  green: Green,
  index: Size,
  policy: Policy,
  hole: Hole,
) {
  require index < green.holes.size and rest.holes[..] == green.holes.without(index)
  require identical(rest, Green { ..green, holes: rest.holes })
  claim if breaks_a_rule(rest, policy, hole) { breaks_a_rule(green, policy, hole) }

  spec spot = hole.place.spot
  prove every other in rest.holes { green.holes.has(other) }
  prove if is_resting(rest, policy, hole.day, spot) { is_resting(green, policy, hole.day, spot) }
  prove if is_held(rest, policy, hole.day, spot) { is_held(green, policy, hole.day, spot) }
  prove if is_worn_out(rest, policy, hole.day, spot) { is_worn_out(green, policy, hole.day, spot) }
  prove every pin: Hole {
    if wears_out(rest, policy, hole.day, spot, pin) {
      wears_out(green, policy, hole.day, spot, pin)
    }
  }
}
