// Which of the fair places is best. Nothing here can make an unfair place into a suggestion, so
// these weights are free to be a matter of taste.
import ./geometry { pace }
import ./green { Green }
import ./paces { Place }
import ./policy { Day, Policy }
import ./sparing { Crowding }
import ./wear
import ./zone { Depth, Side, Tally, Zone }

// For each hole that the course already has in the same third that day, and for each in the very
// same zone.
const imbalance_cost = 600
const same_zone_cost = 160

// For each third that isn't the next in this green's rotation, and for staying in yesterday's zone.
const off_rotation_cost = 200
const repeat_cost = 2500

// For being in the same third as the hole on the green before or after.
const neighbor_cost = 70

// For taking turf that a later day's hole needs. It outweighs balance and rotation, but not a hole
// that would be spoiled, which sparing.stet counts first.
const crowding_cost = 50_000

// For being in a recent cup's resting turf. That's only fair for a pin, to which a suggestion will
// give way.
const displacing_cost = 500

// For the turf that's right beside a recent cup, dwindling to nothing at `elbow_room`.
const nearness_cost = 120
const elbow_room = 8 * pace

// The most that chance adds, so that equal places take turns.
const chance_cost = 60

// What one green's hole for one day has to fit in with.
pub type Preference {
  zone_costs: [[Int; 3]; 3],
  crowding: Crowding,
  policy: Policy,
  day: Day,
  seed: Int,
}

pub fn Preference.new(
  greens: [Green],
  index: Size,
  policy: Policy,
  day: Day,
  seed: u16,
) -> Preference {
  var others = Tally { zones: [] }, neighbors = Tally { zones: [] }
  for i, green in greens {
    hole = green.hole_on(day) else continue

    // This one will move when its green is surveyed, so making up for it would tip the balance.
    if hole.origin == :stopgap and green.ground.terrain is none { continue }
    if i != index { others.zones.push(hole.place.zone) }
    if (i - index).abs() == 1 { neighbors.zones.push(hole.place.zone) }
  }

  var zone_costs = [[0; 3]; 3]
  for depth in Depth.all {
    for side in Side.all {
      zone = Zone { depth, side }
      zone_costs[Int(depth)][Int(side)] = imbalance_cost * others.thirds_shared_with(zone)
        + same_zone_cost * others.in_zone(zone)
        + neighbor_cost * neighbors.thirds_shared_with(zone)
    }
  }

  Preference {
    zone_costs,
    crowding: Crowding(greens[index], policy, day),
    policy,
    day,
    seed: (Int(seed) * 37 + index) * 11 + day,
  }
}

// The lower the better. `green` has the holes of the days before.
pub fn Preference.cost(self, green: Green, place: Place) -> Int {
  var cost = @zone_costs[Int(place.zone.depth)][Int(place.zone.side)] + @chance(place)
  for hole in green.holes {
    if hole.day == @day - 1 { cost += rotation_cost(hole.place.zone, place.zone, @day) }
    if wear.is_recent(hole, @policy, @day) { cost += nearness(hole.place, place, @policy) }
  }

  if @crowding.is_caused_by(green, place) { cost + crowding_cost } else { cost }
}

// Every green steps on by the same thirds, so a balanced day leads to another. The side takes an
// extra step every third day, which brings a green round all nine zones in nine days.
fn rotation_cost(yesterday: Zone, zone: Zone, day: Day) -> Int {
  if zone == yesterday { return repeat_cost }

  side_steps = if day % 3 == 0 { 2 } else { 1 }
  var cost = 0
  if Int(zone.depth) != (Int(yesterday.depth) + 1) % 3 { cost += off_rotation_cost }
  if Int(zone.side) != (Int(yesterday.side) + side_steps) % 3 { cost += off_rotation_cost }
  cost
}

fn nearness(one: Place, other: Place, policy: Policy) -> Int {
  room_left = elbow_room * elbow_room - one.spot.distance_squared(other.spot)

  // No club rests its turf farther out than `elbow_room`.
  if room_left < 0 { return 0 }
  cost = nearness_cost * room_left / (elbow_room * elbow_room)
  if one.spot.is_within(policy.rest_radius * pace, other.spot) {
    cost + displacing_cost
  } else {
    cost
  }
}

// This looks random, but is the same each time, so two tabs make the same plan.
fn Preference.chance(self, place: Place) -> Int {
  mixed = (place.spot.x * 7919 + place.spot.y * 1009 + @seed * 3571).floor_mod(65_521)
  mixed * mixed % 65_521 % chance_cost
}
