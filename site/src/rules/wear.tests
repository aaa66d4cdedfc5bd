import ./green { Origin }
import ./paces { Paces, Place }
import ./zone { Zone }

// Everything is within a few paces and five weeks, so that the marks overlap.
type Near = Int where -500 <= it <= 500
type Days = Int where 0 <= it <= 35
data Spot { x: Near, y: Near }
data Cup { day: Days, spot: Spot, origin: Origin }
type Cups = List<Cup> where it.size <= 6

fn Spot.point(self) -> Point { Point { x: @x, y: @y } }

fn Cup.hole(self) -> Hole {
  paces = Paces { on: 0, across: 0, edge: :left }
  place = Place { spot: @spot.point(), paces, zone: Zone { depth: :front, side: :left } }
  Hole { day: @day, place, origin: @origin }
}

// The wear from one cup, in rounds. It finds the path's nearest part by walking along it.
fn plain_wear(cup: Cup, exit: Spot, policy: Policy, day: Days, spot: Spot) -> F64 {
  days_rested = day - cup.day - 1
  if days_rested < 0 or days_rested >= policy.rest_days { return 0.0 }

  var share = 1.0 - paces_apart(F64(cup.spot.x), F64(cup.spot.y), spot).pow(2.0) / 16.0
  for step in 0..=500 {
    x = F64(cup.spot.x) + F64((exit.x - cup.spot.x) * step) / 500.0
    y = F64(cup.spot.y) + F64((exit.y - cup.spot.y) * step) / 500.0
    share = max(share, 0.35 * (1.0 - paces_apart(x, y, spot).pow(2.0) / 4.0))
  }

  // Day 4 was a Monday.
  rounds = policy.rounds[(cup.day - 4).floor_mod(7)]
  F64(rounds) * max(share, 0.0) * (1.0 - F64(days_rested) / F64(policy.rest_days))
}

fn paces_apart(x: F64, y: F64, spot: Spot) -> F64 {
  (x - F64(spot.x)).hypot(y - F64(spot.y)) / 100.0
}

test "wear agrees with a plain version, apart from rounding" (
  cups: Cups,
  exit: Spot,
  policy: Policy,
  spot: Spot,
) {
  holes: Holes = cups.map(cup => cup.hole())
  for day in 0..=35 {
    var plain = 0.0, rounding = 0.0
    for cup in cups {
      wear = plain_wear(cup, exit, policy, day, spot)
      plain += wear

      // A cup's share is rounded down to a whole percent, and its wear to a hundredth of a round.
      if wear > 0.0 { rounding += F64(policy.rounds_on(cup.day)) / 100.0 + 0.01 }
    }

    // The tenth of a round is for the plain version's steps along the path.
    found = F64(wear_at(holes, exit.point(), policy, day, spot.point())) / 100.0
    expect plain - rounding - 0.1 <= found <= plain + 0.1
  }
}
