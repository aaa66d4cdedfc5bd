import ./fixtures { at }

// The curve's own definition: from one corner to the next, leaving each in the direction that joins
// its two neighbors.
fn hermite(before: Int, from: Int, to: Int, after: Int, t: F64) -> F64 {
  (leaving, arriving) = (F64(to - before) / 2.0, F64(after - from) / 2.0)
  u = 1.0 - t
  u * u * (F64(from) * (1.0 + 2.0 * t) + leaving * t)
    + t * t * (F64(to) * (1.0 + 2.0 * u) - arriving * u)
}

test "a rounded edge is within a twentieth of a pace of the true curve" {
  corners = [at(0, 0), at(11, 4), at(8, 15), at(13, 27), at(-2, 33), at(-12, 22), at(-10, 6)]
  outline = fixtures.outline_of(Survey { corners, is_rounded: true, heights: [] }.edge_points())
  for i in 0..7 {
    [a, b, c, d] = List.filled_by(4, k => corners[(i + k) % 7]) else panic("there are four")
    for step in 0..100 {
      t = F64(step) / 100.0
      point = Point.nearest_to(hermite(a.x, b.x, c.x, d.x, t), hermite(a.y, b.y, c.y, d.y, t))
      expect outline.distance_to(point) <= 5
    }
  }
}
