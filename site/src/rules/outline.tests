import ./fixtures { at, diamond, horseshoe, oblong, outline_of }

test "an outline has to enclose one piece of ground" {
  expect Outline.through([at(0, 0), at(9, 0), at(0, 9)]) is not none
  expect Outline.through([at(0, 0), at(9, 0)]) is none
  expect Outline.through([at(0, 0), at(4, 4), at(9, 9)]) is none
  expect Outline.through([at(0, 0), at(9, 0), at(0, 9), at(9, 9)]) is none
  expect Outline.through([at(0, 0), at(9, 0), at(9, 0), at(0, 9)]) is none
}

test "the bay of a horseshoe isn't part of the green, whichever way round it's drawn" {
  for corners in [horseshoe(), horseshoe().reversed()] {
    outline = outline_of(corners)
    expect [at(4, 20), at(20, 20), at(12, 6), at(4, 12)].all(point => outline.contains(point))
    expect not [at(12, 20), at(-1, 12), at(25, 5), at(-3, 30)].any(point => outline.contains(point))
  }
}

test "a diamond contains just the points that its formula says" (x: i8, y: u8) {
  point = at(F64(x) / 10.0, F64(y) / 7.0)
  beyond_edge = 3 * point.x.abs() + 2 * (point.y - 1750).abs() - 3000
  if beyond_edge != 0 {
    expect outline_of(diamond()).contains(point) == (beyond_edge < 0)
  }
}

test "the margin is measured to the nearest edge, in any direction" {
  outline = outline_of(horseshoe())
  expect outline.distance_to(at(5.6, 10.2)) == 300
  expect outline.is_clear_by(300, at(5.6, 10.2)) and not outline.is_clear_by(301, at(5.6, 10.2))
}

test "a span runs between the outermost edges" {
  expect outline_of(horseshoe()).span_at(2000) == Span { left: 0, right: 2400 }
  expect outline_of(diamond()).span_at(1000) == Span { left: -500, right: 500 }
  expect outline_of(oblong()).span_at(3001) is none
}

test "the nearest point of the edge is along a side, or at a corner" {
  expect outline_of(oblong()).edge_point_nearest(at(20, 11)) == at(24, 11)
  expect outline_of(oblong()).edge_point_nearest(at(-5, 40)) == at(0, 30)
}

// On so small a grid, corners are often level with each other, or in line.
type Small = Int where -4 <= it <= 4

// The angle that the edge sweeps out as seen from a point: a whole turn from inside, and none from
// outside.
fn angle_round(corners: [Point], point: Point) -> F64 {
  var angle = 0.0
  for i, from in corners {
    to = corners[(i + 1) % corners.size]
    (ax, ay) = (F64(from.x - point.x), F64(from.y - point.y))
    (bx, by) = (F64(to.x - point.x), F64(to.y - point.y))
    angle += (ax * by - ay * bx).atan2(ax * bx + ay * by)
  }

  angle.abs()
}

test "an outline contains just the points that it goes round" (
  figures: [(Small, Small); 6],
  is_reversed: Bool,
) {
  // Taking the corners in order round a point makes most of these outlines valid.
  var corners = figures.map(((x, y)) => Point { x: 3 * x, y: 3 * y })
  corners.sort_with((a, b) => bearing(a) < bearing(b))
  if is_reversed { corners.reverse() }

  outline = Outline.through(corners) else return
  for x in -13..=13 {
    for y in -13..=13 {
      point = Point { x, y }
      if outline.edges.any(edge => edge.turn_to(point) == 0 and edge.distance_squared(point) == 0) {
        continue
      }

      expect outline.contains(point) == (angle_round(corners, point) > 3.0)
    }
  }
}

fn bearing(point: Point) -> F64 { (F64(point.y) - 0.3).atan2(F64(point.x) - 0.7) }
