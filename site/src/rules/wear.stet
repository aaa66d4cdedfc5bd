// The wear that players' feet leave. Everyone who plays walks up to the hole, and from there to the
// exit. The marks fade evenly over the days of rest.
import ./geometry { Length, Point, Segment, pace }
import ./green { Hole, Holes }
import ./policy { Day, Policy }

// Players gather within this distance of the hole.
const gathering_radius = 4 * pace

// They spread this far to each side on the way off, so the middle of that path takes only a part of
// the wear that the hole does.
const path_spread = 2 * pace
const path_percent = 35

// The wear at a spot on the morning of a day. One round leaves 100 at the hole itself.
pub fn wear_at(holes: Holes, exit: Point, policy: Policy, day: Day, spot: Point) -> Int {
  claim never panics
  claim every hole in holes { result >= wear_from(hole, exit, policy, day, spot) }
  claim if every hole in holes { day > hole.day + policy.rest_days } { result == 0 }

  holes.sum(hole => wear_from(hole, exit, policy, day, spot))
}

pub fn wear_from(hole: Hole, exit: Point, policy: Policy, day: Day, spot: Point) -> Int {
  claim 0 <= result <= 100 * policy.rounds_on(hole.day)
  claim if not is_recent(hole, policy, day) { result == 0 }

  // On the next morning, a cup has the wear of all of its rounds, however it came to be there.
  claim if day == hole.day + 1 and spot == hole.place.spot {
    result == 100 * policy.rounds_on(hole.day)
  }

  wear_from_cup(hole.day, hole.place.spot, exit, policy, day, spot)
}

// The same, for a cup that's cut on the day `cut`, and may not be a hole yet.
pub fn wear_from_cup(
  cut: Day,
  cup: Point,
  exit: Point,
  policy: Policy,
  day: Day,
  spot: Point,
) -> Int {
  claim 0 <= result <= 100 * policy.rounds_on(cut)

  if not (1 <= day - cut <= policy.rest_days) { return 0 }
  days_left = policy.rest_days - (day - cut - 1)
  policy.rounds_on(cut) * footfall(cup, exit, spot) * days_left / policy.rest_days
}

// Whether a hole was cut before this day, and its rest isn't over.
pub fn is_recent(hole: Hole, policy: Policy, day: Day) -> Bool {
  1 <= day - hole.day <= policy.rest_days
}

// How heavily a spot is trodden, as a percentage of the ground at the hole.
fn footfall(hole: Point, exit: Point, spot: Point) -> Int {
  claim 0 <= result <= 100

  near_hole = fade(100, spot.distance_squared(hole), gathering_radius)
  on_path = fade(path_percent, Segment { from: hole, to: exit }.distance_squared(spot), path_spread)
  max(near_hole, on_path)
}

fn fade(peak: u8, distance_squared: Int, radius: Length) -> Int {
  require distance_squared >= 0
  claim 0 <= result <= peak

  if distance_squared >= radius * radius { return 0 }
  peak * (radius * radius - distance_squared) / (radius * radius)
}
