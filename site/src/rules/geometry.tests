fn point(x: Coordinate, y: Coordinate) -> Point { Point { x, y } }

fn line(from: Point, to: Point) -> Segment { Segment { from, to } }

test "the distance to a segment is to its middle or to its nearer end" {
  segment = line(point(0, 0), point(400, 300))
  expect segment.distance_squared(point(170, 190)) == 50 * 50
  expect segment.distance_squared(point(-30, -40)) == 50 * 50
  expect segment.distance_squared(point(400, 370)) == 70 * 70
  expect line(point(5, 5), point(5, 5)).distance_squared(point(8, 9)) == 25
}

test "segments meet when they cross, touch or overlap" {
  level = line(point(0, 0), point(100, 0))
  expect level.meets(line(point(50, -10), point(50, 10)))
  expect level.meets(line(point(50, 0), point(50, 10)))
  expect level.meets(line(point(90, 0), point(200, 0)))
  expect not level.meets(line(point(101, 0), point(200, 0)))
  expect not level.meets(line(point(50, 1), point(50, 10)))
}

test "it doesn't matter which end of a segment comes first" (a: Point, b: Point, other: Point) {
  expect line(a, b).distance_squared(other) == line(b, a).distance_squared(other)
}
