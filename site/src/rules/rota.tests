import ./fixtures {
  at, days_marked, final_area, ground_of, heights_of, level, monday, oblong_green, with_flag,
}
import ./geometry { Point }
import ./green { Origin }
import ./plan { Course, Plan }

// Settles the week for someone who'd like every hole as near to one spot as it can be.
fn settle_near(
  wish: Point,
  green: Green,
  policy: Policy = Policy {},
  today: Day = monday,
) -> Green {
  settle(green, [], policy, today, _ => wish, (_, _, place) => place.spot.distance_squared(wish))
}

fn spot_on(green: Green, day: Day) -> Point? { green.hole_on(day)?.place.spot }

fn origins(green: Green) -> List<Origin> { green.holes.map(hole => hole.origin) }

test "a wish for one corner is granted only as far as is fair" {
  green = settle_near(at(0, 1), oblong_green(level()))
  expect origins(green) == [Origin.suggested; 7]
  expect spot_on(green, monday) == at(4, 4)
  expect spot_on(green, monday + 1) == at(5, 7)
  for i, hole in green.holes {
    expect green.holes[..i].all(other => not other.place.spot.is_within(300, hole.place.spot))
  }
}

test "a settled week stays as it is, whatever is wished for next" {
  green = settle_near(at(0, 0), oblong_green(level()))
  expect settle_near(at(24, 30), green) == green
}

test "a flag placed by hand stays, and moves a later suggestion out of its way" {
  before = settle_near(at(0, 1), oblong_green(level()))
  after = settle_near(at(24, 30), with_flag(before, monday, at(3, 7)))
  expect after.hole_on(monday)?.origin == Origin.by_hand and spot_on(after, monday) == at(3, 7)
  expect spot_on(after, monday + 1) == at(20, 26)
}

test "however much it's wished for, no new suggestion wears out a later flag" {
  flagged = with_flag(oblong_green(level()), monday + 6, at(12, 15))
  green = settle_near(at(12, 15), flagged)
  expect origins(green)[..6] == [Origin.suggested; 6]
  expect days_marked(green) == []
}

test "a fair suggestion stays where it is, though it spoils a flag that's placed after it" {
  before = settle_near(at(12, 15), oblong_green(level()))
  flagged = with_flag(before, monday + 6, at(12, 15))
  after = Plan.of(Course { name: "One", greens: [flagged] }, monday)
  expect after.course.greens == [flagged] and after.unfair_greens(monday + 6) == [0]
}

test "a new outline moves a flag to the nearest whole paces" {
  corners = [at(0.3, 0.2), at(24, 0.2), at(24, 30), at(0.3, 30)]
  flagged = with_flag(oblong_green(level()), monday, at(5, 9))
  green = settle_near(at(0, 0), Green { ..flagged, ground: Frozen.of(ground_of(corners, level())) })
  expect spot_on(green, monday) == at(5.3, 9.2)
}

type Nudge = Int where -60 <= it <= 60

test "after any small changes to the outline, a hole is as near as it can be to its first spot" (
  nudges: [(Nudge, Nudge); 3],
  is_by_hand: Bool,
) {
  (spot, heights) =
    (at(12, 15), level().filter(it => it.spot.x % 600 == 0 and it.spot.y % 600 == 0))
  var green = oblong_green(heights)
  green = settle_near(spot, if is_by_hand { with_flag(green, monday, spot) } else { green })
  for (x, y) in nudges {
    green.set_ground(ground_of([Point { x, y }, at(24, 0), at(24, 30), at(0, 30)], heights))
    green = settle_near(at(0, 0), green)
    expect green.hole_on(monday)?.place == green.ground.place_nearest(spot)
  }
}

test "with no fair place there's still a hole each day, but it isn't a suggestion" {
  steep = oblong_green(heights_of((_, y) => 40.0 * y + y * y))
  green = settle_near(at(24, 30), steep)
  expect origins(green) == [Origin.stopgap; 7]

  // It takes the gentlest ground that's clear of the edge.
  expect spot_on(green, monday)?.y == 400
  expect origins(settle_near(at(0, 0), green, policy: Policy { max_slope: 80 }))
    == [Origin.suggested; 7]
}

test "a stopgap keeps out of a saved area if it can" {
  area = final_area(at(12, 15), 14, monday)
  green = settle_near(at(12, 15), Green { ..oblong_green(level()), areas: [area] })
  expect green.hole_on(monday) is some(hole)
    and hole.origin == :stopgap
    and not area.covers(monday, hole.place.spot)
  expect spot_on(green, monday + 1) == at(12, 15)
}

test "as days pass, the week moves on and holes are remembered for eight weeks" {
  first_week = settle_near(at(0, 0), oblong_green(level()))
  next_day = settle_near(at(0, 0), first_week, today: monday + 1)
  expect next_day.holes[..7] == first_week.holes and next_day.holes.size == 8

  var green = copy first_week
  for week in 1..=9 {
    green = settle_near(at(0, 0), green, today: monday + 7 * week)
  }

  expect green.holes.map(hole => hole.day - monday) == List.filled_by(56 + 7, i => 7 + i)
}
