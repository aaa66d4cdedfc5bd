// How a new suggestion or pin spares a green's other holes. Only fair places are in the running,
// and three things choose among them:
//
// 1. `Outlook` counts the holes that a place would spoil, of those that won't give way. The fewest
//    wins, before any preference.
// 2. `Crowding` only breaks a tie, as one of Preference's costs. It covers what the count can't
//    see: a later suggestion that would have to move, and a later hole that's marked already.
// 3. second_look.stet goes over the week's new suggestions once they're all in. The first two take
//    a day at a time, so they don't know what the days that are still empty will add.
import ./fairness { is_fair, is_holding, is_marked, wear_on_pin }
import ./geometry { pace }
import ./green { Green, Hole, Holes, Origin }
import ./paces { Place }
import ./policy { Day, Policy }
import ./wear { wear_at }

// A day's hole, to be tried out at each place. `green` has the holes that are taken as given.
// `others` are added after the new one, in order, and each stays if it's fixed or still fair.
// `at_risk` are the holes that won't give way, and that are fair without the new one.
pub type Outlook {
  green: Green,
  others: List<Hole>,
  at_risk: List<Hole>,
  policy: Policy,
  day: Day,
  origin: Origin,
}

// A suggestion answers for the fixed holes in its days of rest. `green` has the holes before `day`,
// and the pins. `later` has those that the other days had, in order.
pub fn Outlook.for_suggestion(green: Green, policy: Policy, day: Day, later: [Hole]) -> Outlook {
  // A stopgap is chosen afresh each time, so there's no telling where it will be.
  others = later.filter(hole => hole.origin != :stopgap)
  week = with_those_that_stay(green, policy, others)
  at_risk =
    week.holes.filter(hole => is_at_stake(hole, policy, day) and not is_marked(week, policy, hole))
  Outlook { green, others, at_risk, policy, day, origin: :suggested }
}

// A pin holds its turf beforehand, so it answers for the firm holes on both sides of its day.
// `green` has every hole but that day's.
pub fn Outlook.for_pin(green: Green, policy: Policy, today: Day, day: Day) -> Outlook {
  firm = green.holes.filter(hole => hole.is_firm(today))
  at_risk = firm.filter(hole => {
    hole.day >= today
      and (hole.day - day).abs() <= policy.rest_days
      and not is_marked(green, policy, hole)
  })

  others = green.holes.filter(hole => not hole.is_firm(today))
  Outlook { green: Green { ..green, holes: firm }, others, at_risk, policy, day, origin: :pin }
}

// How many of the holes at risk would be marked, if the day's hole were here.
pub fn Outlook.spoiled_by(self, place: Place) -> Int {
  claim result >= 0

  if @at_risk.is_empty() { return 0 }
  tried = Green { ..@green, holes: @green.holes + [Hole { day: @day, place, origin: @origin }] }
  week = with_those_that_stay(tried, @policy, @others)
  @at_risk.count(hole => is_marked(week, @policy, hole))
}

fn with_those_that_stay(take green: Green, policy: Policy, others: [Hole]) -> Green {
  var week = green
  for hole in others {
    if hole.is_fixed() or is_fair(week, policy, hole.day, hole.place.spot) { week.holes.push(hole) }
  }

  week
}

// A cup makes no difference to the days after its rest.
pub fn is_at_stake(hole: Hole, policy: Policy, day: Day) -> Bool {
  hole.is_fixed() and 0 < hole.day - day <= policy.rest_days
}

// The turf that the holes after a day need, whatever their kind, and whether or not they're fair.
pub type Crowding {
  later: List<Place>,
  // Each pin that later flags and printed holes will wear, with how much.
  wear_to_come: List<(Hole, Int)>,
  policy: Policy,
  day: Day,
}

pub fn Crowding.new(green: Green, policy: Policy, day: Day) -> Crowding {
  later = green.holes.filter(hole => 0 < hole.day - day <= policy.rest_days).map(hole => hole.place)

  // A hole is only judged with those before it. So a fair one could leave a pin with too little to
  // spare for a later flag, which can't give way.
  flags: Holes = green.holes.filter(hole => hole.day > day and hole.origin is :by_hand | :printed)
  wear_to_come = green.holes
    .filter(pin => is_holding(pin, policy, day))
    .map(pin => (pin, wear_at(flags, green.exit, policy, pin.day, pin.place.spot)))
    .filter(it => it.1 > 0)

  Crowding { later, wear_to_come, policy, day }
}

// `green` has the holes of the days before.
pub fn Crowding.is_caused_by(self, green: Green, place: Place) -> Bool {
  @later.any(other => other.spot.is_within(@policy.rest_radius * pace, place.spot))
    or @wear_to_come.any(((pin, more)) => {
      wear_on_pin(green, @policy, @day, place.spot, pin) is some(total)
        and total + more >= @policy.wear_limit * 100
    })
}
