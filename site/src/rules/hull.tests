import ./fixtures { at }

test "the string runs straight past a dent, and its corners are round" {
  hull = Hull.around([at(0, 0), at(5, 1), at(10, 0), at(10, 10), at(5, 10), at(0, 10)])
  expect [at(5, 5), at(5, -2), at(11.2, 11.6)].all(point => hull.reaches(point, 200))
  expect not [at(5, -2.01), at(11.5, 11.5), at(-2.01, 5)].any(point => hull.reaches(point, 200))
}

test "a string round nothing reaches nowhere" { expect not Hull.around([]).reaches(at(0, 0), 200) }

// Whatever is inside the string is in a triangle of the points, and its edges each join two.
fn plainly_reaches(points: [Point], point: Point, distance: Length) -> Bool {
  points.any(a => points.any(b => {
    Segment { from: a, to: b }.distance_squared(point) <= distance * distance or points.any(c => {
      [(a, b), (b, c), (c, a)].all(((from, to)) => Segment { from, to }.turn_to(point) > 0)
    })
  }))
}

// With so few positions, points are often in a line or at one spot.
type Near = Int where -5 <= it <= 5

test "the string reaches just as far as its points' triangles do" (spots: [(Near, Near); 7]) {
  points = spots.map(((x, y)) => at(F64(x), F64(y)))
  hull = Hull.around(points)
  for x in -8..=8 {
    for y in -8..=8 {
      point = at(F64(x), F64(y) + 0.5)
      expect hull.reaches(point, 200) == plainly_reaches(points, point, 200)
    }
  }
}
