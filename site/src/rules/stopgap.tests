// Ties go to the front left, so each of these has its best place somewhere else.
import ./fixtures {
  at, ground_of, heights_of, heights_on, level, level_green, monday, oblong_green, rectangle,
  repair_area, with_flag, with_pin,
}
import ./geometry { Point }
import ./green { AreaRadius, Hole }
import ./plan { Course, Plan }
import ./surface { SpotHeight }

fn stopgap_on(green: Green, policy: Policy = Policy {}) -> Point {
  least_unfair_place(green, policy, monday).spot
}

// It's too steep everywhere, and eases toward the back.
fn steep_green() -> Green { oblong_green(heights_of((_, y) => 100.0 * y - y * y)) }

test "a stopgap takes the gentlest ground that keeps the edge distance" {
  // The rows from 24 to 27 paces on rise 5.4%, and those before them 6.1%, which is too much more.
  expect stopgap_on(steep_green()).y == 2500
}

test "steeper ground is better than a saved area" {
  area = repair_area(at(12, 30), 15, monday)

  // Four paces from the sides, the area reaches down to 17.3 paces on. The rows from 15 to 18 rise
  // 7.4%, and those before them 8.0%, so only one more pace is within half a point.
  expect stopgap_on(Green { ..steep_green(), areas: [area] }).y == 1600
}

test "steep ground is better than ground that nobody has surveyed" {
  // The heights start 18 paces on, so the slope is known from 16.
  heights = heights_of((_, y) => 70.0 * y).filter(it => it.spot.y >= 1800)
  expect stopgap_on(oblong_green(heights)).y == 1700
}

test "resting turf is better than steep ground" {
  // Only the back is gentle, and three cups have all of that resting.
  var green = oblong_green(heights_of((_, y) => if y < 21.0 { 60.0 * (21.0 - y) } else { 0.0 }))
  for i in 0..3 {
    green = with_flag(green, monday - 1 - i, at(F64(6 + 6 * i), 24))
  }

  policy = Policy { rest_radius: 8 }
  expect fairness.failed_checks(green, policy, monday, stopgap_on(green, policy: policy)) == [:rest]
}

test "if it's all resting, a stopgap takes turf that nobody has walked on" {
  // This leaves the places from (10, 10) to (14, 20), and the first of them is by yesterday's cup.
  policy = Policy { edge_margin: 10, rest_radius: 8 }
  green = with_flag(oblong_green(level()), monday - 1, at(11, 13))
  spot = stopgap_on(green, policy: policy)
  expect fairness.failed_checks(green, policy, monday, spot) == [:rest]
  expect fairness.wear_percent(green, policy, monday, spot) == 0
}

fn green_of(corners: [Point], heights: [SpotHeight]) -> Green {
  Green { ground: Frozen.of(ground_of(corners, heights)), exit: corners[1] }
}

fn week_on(green: Green) -> List<Hole> {
  Plan.of(Course { name: "One", greens: [green] }, monday).course.greens[0].holes
}

fn count_places(holes: [Hole]) -> Int { Set.of(holes.map(hole => hole.place.spot)).size }

test "level ground that's a step short of the edge distance is better than a bank" {
  rows = [0.0, 5.0, 10.0, 15.0, 19.0, 21.0, 22.0, 23.0, 24.0, 25.0, 27.0, 29.0]
  heights = heights_on(rows, y => (55.0 * min(y, 23.0)).to_int_clamped(0, 1265))
  green = green_of(rectangle(24, 27.9), heights)
  holes = week_on(green)
  expect count_places(holes) == 7
  for hole in holes {
    expect hole.origin == :stopgap and hole.place.paces.on == 24
    expect fairness.failed_checks(green, Policy {}, hole.day, hole.place.spot) == [:edge]
  }
}

test "on a green with one fair place, the stopgaps give up a pace to stay out of old plugs" {
  green = level_green(8, 8, exit: at(8, 0))
  holes = week_on(green)
  expect holes[0].origin == :suggested and holes[0].place.spot == at(4, 4)
  expect count_places(holes) == 7
  for hole in holes[1..] {
    expect hole.origin == :stopgap and green.ground.outline.distance_to(hole.place.spot) == 300
  }
}

test "when every place that's left is a plug, a stopgap takes the one last used longest ago" {
  // The nine places were used in turn, and then the first of them again.
  var green = level_green(8, 8, exit: at(8, 0))
  for i in 0..10 {
    green = with_flag(green, monday - 10 + i, at(F64(5 - i % 3), F64(5 - i % 9 / 3)))
  }

  expect stopgap_on(green) == at(4, 5)
}

// A step that would leave no places is skipped.
fn narrow(edit places: List<Point>, is_kept: fn(Point) -> Bool) {
  if places.any(is_kept) { places.retain(is_kept) }
}

fn narrow_to_least(edit places: List<Point>, measure: fn(Point) -> Int) {
  least = places.map(measure).min()
  narrow(edit places, spot => measure(spot) == least)
}

// The README's seven steps, one at a time.
fn plain_least_bad(green: Green, policy: Policy) -> List<Point> {
  var places = green.ground.places.map(place => place.spot)
  passes = Map.of(places, spot => {
    failed = fairness.failed_checks(green, policy, monday, spot)
    (spot, fairness.Check.all.filter(check => not failed.has(check)))
  })

  rooms =
    Map.of(places, it => (it, min(green.ground.outline.distance_to(it), policy.edge_margin * 100)))
  resting = green.holes.filter(cup => 1 <= monday - cup.day <= policy.rest_days)

  pins = green.holes.filter(pin => pin.origin == :pin and 1 <= pin.day - monday <= policy.rest_days)
  narrow(edit places, it => {
    passes[it].has(:area)
      and pins.all(pin => not it.is_within(policy.rest_radius * 100, pin.place.spot))
  })

  most = places.map(it => rooms[it]).max() else 0
  narrow(edit places, it => most - rooms[it] <= 100)
  narrow(edit places, it => passes[it].has(:slope))
  if not passes[places[0]].has(:slope)
      and places.filter_map(it => fairness.slope_around(green, policy, it)).min() is some(least) {
    narrow(
      edit places,
      it => fairness.slope_around(green, policy, it) is some(slope) and slope - least <= 5,
    )
  }

  narrow(edit places, it => resting.all(cup => not it.is_within(50, cup.place.spot)))
  narrow_to_least(edit places, it => {
    resting.filter(cup => it.is_within(50, cup.place.spot)).map(cup => Int(cup.day)).max() else 0
  })

  narrow(edit places, it => passes[it].has(:edge))
  narrow(edit places, it => passes[it].has(:rest))
  narrow_to_least(edit places, it => fairness.wear_percent(green, policy, monday, it))
  narrow_to_least(edit places, it => -rooms[it])
  places
}

type Tenths = Int where 0 <= it <= 100

fn somewhere(tenths: (Tenths, Tenths)) -> Point { Point { x: tenths.0 * 10, y: tenths.1 * 10 } }

test "a stopgap is in one of the places that the seven steps leave" (
  policy: Policy,
  back_right: (Tenths, Tenths),
  surveyed_depth: Tenths,
  levels: [u8; 4],
  cups: [(Tenths, Tenths); 8],
  area_center: (Tenths, Tenths),
  area_radius: AreaRadius,
  pin: (u8, (Tenths, Tenths))?,
) {
  corner = Point { x: 600 + 4 * back_right.0, y: 600 + 4 * back_right.1 }
  readings = rectangle(10, 1.0 + F64(surveyed_depth) / 10.0)
  var small = green_of([at(0, 0), at(9, 0), corner, at(0, 9)], List.filled_by(4, i => SpotHeight {
    spot: readings[i],
    height: levels[i],
  }))

  center = somewhere(area_center)
  small.areas.push(repair_area(center, area_radius, monday))

  for i, cup in cups {
    // An old outline may have left a cup between today's places.
    place = Place { ..small.ground.places[0], spot: somewhere(cup) }
    small.set_hole(Hole { day: monday - i, place, origin: :suggested })
  }

  if pin is some((days, spot)) {
    small = with_pin(small, monday + 1 + days % 30, somewhere(spot))
  }

  expect plain_least_bad(small, policy).has(stopgap_on(small, policy: policy))
}
