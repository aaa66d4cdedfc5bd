import ../rules/grid { Extent }

const extent = Extent { first_column: -10, last_column: 10, first_row: -10, last_row: 10 }

fn area_of(polygon: [Position]) -> F64 {
  var twice = 0.0
  for i, (x, y) in polygon {
    next = polygon[(i + 1) % polygon.size]
    twice += x * next.1 - next.0 * y
  }

  twice / 2.0
}

test "a ramp's contour is a straight line across it" {
  lines = lines_at(Grid.of(extent, (_, row) => 4.0 * F64(row)), 9.0)
  expect lines.size == 20 and lines.all(line => line.all(((_, y)) => y == 2.25))
}

test "the top of a cone is a circle" {
  cone = Grid.of(extent, (column, row) => -F64(column).hypot(F64(row)))
  expect (region_above(cone, -6.5).sum(polygon => area_of(polygon)) - 132.7).abs() < 1.0
  expect lines_at(cone, -6.5).all(line => line.all(((x, y)) => (x.hypot(y) - 6.5).abs() < 0.03))
  expect region_above(cone, 1.0).is_empty()
}
