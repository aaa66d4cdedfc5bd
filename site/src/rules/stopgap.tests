// Ties go to the front left, so each of these has its best place somewhere else.
import ./fixtures { at, heights_of, level, monday, oblong_green, with_flag }
import ./green { Area }

fn stopgap_on(green: Green, policy: Policy = Policy {}) -> Point {
  least_unfair_place(green, policy, monday).spot
}

// It's too steep everywhere, and eases toward the back.
fn steep_green() -> Green { oblong_green(heights_of((_, y) => 100.0 * y - y * y)) }

test "a stopgap takes the gentlest ground that keeps the edge distance" {
  expect stopgap_on(steep_green()).y == 2600
}

test "steeper ground is better than a saved area" {
  area = Area { name: "Back", purpose: :repair, center: at(12, 30), radius: 15, last_day: monday }

  // Four paces from the sides, the area reaches down to 17.3 paces on.
  expect stopgap_on(Green { ..steep_green(), areas: [area] }).y == 1700
}

test "steep ground is better than ground that nobody has surveyed" {
  // The heights start 18 paces on, so the slope is known from 16.
  heights = heights_of((_, y) => 70.0 * y).filter(it => it.spot.y >= 1800)
  expect stopgap_on(oblong_green(heights)).y == 1700
}

test "resting turf is better than steep ground" {
  // Only the back is gentle, and three cups have all of that resting.
  var green = oblong_green(heights_of((_, y) => if y < 21.0 { 60.0 * (21.0 - y) } else { 0.0 }))
  for i in 0..3 {
    green = with_flag(green, monday - 1 - i, at(F64(6 + 6 * i), 24))
  }

  policy = Policy { rest_radius: 8 }
  expect fairness.failed_checks(green, policy, monday, stopgap_on(green, policy: policy)) == [:rest]
}

test "if it's all resting, a stopgap takes turf that nobody has walked on" {
  // This leaves the places from (10, 10) to (14, 20), and the first of them is by yesterday's cup.
  policy = Policy { edge_margin: 10, rest_radius: 8 }
  green = with_flag(oblong_green(level()), monday - 1, at(11, 13))
  spot = stopgap_on(green, policy: policy)
  expect fairness.failed_checks(green, policy, monday, spot) == [:rest]
  expect fairness.wear_percent(green, policy, monday, spot) == 0
}
