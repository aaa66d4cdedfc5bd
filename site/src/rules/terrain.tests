import ./fixtures { at, heights_of, level, oblong, outline_of, tiered }

fn terrain_of(heights: [SpotHeight]) -> Terrain {
  Terrain.over(outline_of(oblong()).bounds, heights) else panic("no terrain")
}

test "a plane has one slope, which counts the fall both ways" {
  // It rises 15 mm and 20 mm a pace, which is 25 mm in 914.4, or 2.73%.
  terrain = terrain_of(heights_of((x, y) => 15.0 * x - 20.0 * y))
  expect terrain.slope_at(at(3.2, 27.9)) == 28
  expect terrain.steepest_near(at(12, 15), 200) == 28
  expect terrain_of(heights_of((_, _) => 500.0)).steepest_near(at(12, 15), 200) == 0
}

test "a level spot is steep if there's a bank within the radius" {
  terrain = terrain_of(tiered())
  expect terrain.steepest_near(at(12, 13.5), 100) is some(near) and near < 25
  expect terrain.steepest_near(at(12, 13.5), 300) is some(far) and far > 54
}

test "ground far from every height has no slope, even with heights all round it" {
  terrain = terrain_of(level().filter(it => it.spot.y <= 900 or it.spot.y == 3000))
  expect terrain.slope_at(at(12, 16.9)) == 0
  expect terrain.slope_at(at(12, 17)) is none
  expect terrain.steepest_near(at(12, 15.5), 100) == 0
  expect terrain.steepest_near(at(12, 15.5), 200) is none
}

test "a square has no slope if its middle is more than two paces outside the heights" {
  corners = [at(5, 5.5), at(18.49, 5.5), at(18.49, 15), at(5, 15)]
  terrain = terrain_of(corners.map(spot => SpotHeight { spot, height: 0 }))

  // The middle of the square in front is just 2 paces out, and of that to the right 2.01.
  expect [at(3, 10), at(12, 3), at(19.9, 10), at(12, 16.9)].all(it => terrain.slope_at(it) == 0)
  expect [at(2.9, 10), at(12, 2.9), at(20, 10), at(12, 17), at(3, 16)].all(
    it => terrain.slope_at(it) is none
  )
}

test "the steepest slope is one that's really within the radius" {
  terrain = terrain_of(heights_of((x, y) => x * x + y * y))
  (spot, radius) = (at(10.3, 12.6), 150)
  var steepest = 0
  for x in 880..=1180 by 5 {
    for y in 1110..=1410 by 5 {
      point = Point { x, y }
      if point.is_within(radius, spot) and terrain.slope_at(point) is some(slope) {
        steepest = max(steepest, slope)
      }
    }
  }

  expect terrain.steepest_near(spot, radius) == steepest
}

test "on rolling ground, the slope from a survey is close to the true one, or to its readings'" {
  heights = heights_of((x, y) => 90.0 * (x / 4.0).sin() + 120.0 * (y / 5.0).cos())
  terrain = terrain_of(heights)
  for column in 2..22 {
    for row in 2..28 {
      (x, y) = (F64(column) + 0.5, F64(row) + 0.5)
      truth = (22.5 * (x / 4.0).cos()).hypot(24.0 * (y / 5.0).sin()) / 0.9144
      cell = heights.filter(
        it => it.spot.is_within(300, at(F64(column / 3 * 3) + 1.5, F64(row / 3 * 3) + 1.5))
      )
      flat = plain_facets(cell).map(it => it.1).max() else panic("a cell has four corners")
      expect terrain.slope_at(at(x, y)) is some(slope)
        and truth - 3.0 < F64(slope) < max(truth + 3.0, flat + 1.0)
    }
  }
}

test "a mound at a reading in the middle of a square is as steep as the readings say" {
  // There's a reading every pace, and one stands 46 mm above the rest, which is just over 5%.
  heights = List.filled_by(9 * 9, i => SpotHeight {
    spot: at(8.5 + F64(i % 9), 11.5 + F64(i / 9)),
    height: if i == 40 { 46 } else { 0 },
  })

  expect terrain_of(heights).steepest_near(at(12, 15.5), 100) is some(slope) and slope > 50
}

test "two close readings make the ground by both as steep as they show" {
  // The first two are a pace apart, and differ by 30 mm, which is 3.3%. The second only borders
  // the square that's tried, where the surface and the neighbors give 1.3%.
  heights = [(3.5, 1.0, 0), (3.5, 2.0, 30), (0.0, 0.0, 30), (1.5, 4.0, 0)].map(
    ((x, y, height)) => SpotHeight { spot: at(x, y), height }
  )
  expect terrain_of(heights).slope_at(at(3.5, 2.5)) == 33
}

fn square_from(left: Int, front: Int, side: Int) -> List<Point> {
  [(0, 0), (side, 0), (side, side), (0, side)].map(((x, y)) => at(F64(left + x), F64(front + y)))
}

type Spacing = Int where 100 <= it <= 400
type Hundredths = Int where 0 <= it < 100

test "the ground round a spot is at least as steep as any two readings there show it to be" (
  spacing: Spacing,
  left: Hundredths,
  front: Hundredths,
  levels: [u8; 9],
) {
  heights = List.filled_by(9, i => SpotHeight {
    spot: Point { x: left + (i % 3 - 1) * spacing, y: front + (i / 3 - 1) * spacing },
    height: levels[i],
  })

  bounds = Bounds { left: -400, right: 400, front: -400, back: 400 }
  around = square_from(-8, -8, 16).map(spot => SpotHeight { spot, height: 0 })
  terrain = Terrain.over(bounds, heights + around) else panic("no terrain")
  for i, one in heights {
    for other in heights[..i] {
      run = F64(one.spot.distance_squared(other.spot)).sqrt()
      middle = Point { x: (one.spot.x + other.spot.x) / 2, y: (one.spot.y + other.spot.y) / 2 }
      radius = (run / 2.0 + 2.0).to_int_clamped(0, 1000)
      if radius > 3 * pace { continue }

      // A rise of one millimeter in a hundredth of a pace is 109.36 tenths of a percent.
      truth = F64((one.height - other.height).abs()) / run * 109.36
      expect terrain.steepest_near(middle, radius) is some(slope) and F64(slope) >= truth
    }
  }
}

type Rise = Int where -80 <= it <= 80
type Offset = Int where -30 <= it <= 10

test "anywhere on the plan, a plane's slope is rounded up, and known for three paces off the green" (
  across: Rise,
  on: Rise,
  left: Offset,
  front: Offset,
) {
  corners = square_from(left, front, 6)
  heights = square_from(left - 2, front - 2, 10)
    .map(spot => SpotHeight { spot, height: (across * spot.x + on * spot.y) / pace })
  terrain = Terrain.over(outline_of(corners).bounds, heights) else panic("no terrain")

  truth = F64(across).hypot(F64(on)) / 0.9144
  for corner in corners {
    expect terrain.steepest_near(corner, 3 * pace) is some(slope)
      and truth <= F64(slope) < truth + 1.0
  }
}

test "a square's slope is that of its steepest corner, on every side of the origin" {
  // This saddle rises 8 mm across for each pace on, and 8 mm on for each pace across.
  heights = List.filled_by(9 * 9, i => {
    (x, y) = (i % 9 - 4, i / 9 - 4)
    SpotHeight { spot: at(F64(x), F64(y)), height: 8 * (x - 1) * y }
  })

  bounds = Bounds { left: -400, right: 400, front: -400, back: 400 }
  terrain = Terrain.over(bounds, heights) else panic("no terrain")

  // From the saddle's middle at (1, 0), those corners are (2, 3), (4, 3), (2, 2) and (4, 2) away.
  expect [at(2.5, 2.5), at(-2.5, 2.5), at(2.5, -1.5), at(-2.5, -1.5)].map(
    it => terrain.slope_at(it) else 0
  ) == [32, 44, 25, 40]
}

// With so few positions, readings are often in a line, or on one circle.
type Step = Int where -3 <= it <= 3

// The middle of the circle through three readings, and the slope of the plane through them, in
// tenths of a percent. It's none if they're in a line.
fn circle_and_plane(a: SpotHeight, b: SpotHeight, c: SpotHeight) -> (F64, F64, F64)? {
  [(bx, by, bz), (cx, cy, cz)] = [b, c].map(it => {
    (F64(it.spot.x - a.spot.x), F64(it.spot.y - a.spot.y), F64(it.height - a.height))
  }) else return none

  upright = bx * cy - by * cx
  if upright == 0.0 { return none }
  (b2, c2) = (bx * bx + by * by, cx * cx + cy * cy)
  (
    F64(a.spot.x) + (cy * b2 - by * c2) / upright / 2.0,
    F64(a.spot.y) + (bx * c2 - cx * b2) / upright / 2.0,
    (by * cz - bz * cy).hypot(bz * cx - bx * cz) / upright.abs() * 109.36,
  )
}

// Each three readings whose circle has no other inside it, and the flat slope through them.
fn plain_facets(heights: [SpotHeight]) -> List<([Point; 3], F64)> {
  var found = List<([Point; 3], F64)>()
  for i, a in heights {
    for j, b in heights[..i] {
      for c in heights[..j] {
        (x, y, slope) = circle_and_plane(a, b, c) else continue
        radius = (F64(a.spot.x) - x).hypot(F64(a.spot.y) - y)
        if heights.all(it => (F64(it.spot.x) - x).hypot(F64(it.spot.y) - y) > radius - 1e-6) {
          found.push(([a.spot, b.spot, c.spot], slope))
        }
      }
    }
  }

  found
}

// Points all over the inside of a triangle.
fn points_among(corners: [Point; 3]) -> List<Point> {
  var points = List<Point>()
  for one in 1..10 {
    for two in 1..10 - one {
      weights = [one, two, 10 - one - two]
      points.push(Point {
        x: [0, 1, 2].sum(i => weights[i] * corners[i].x) / 10,
        y: [0, 1, 2].sum(i => weights[i] * corners[i].y) / 10,
      })
    }
  }

  points
}

test "no ground among three neighboring readings is gentler than the flat slope through them" (
  readings: [(Step, Step, u8); 10],
  spacing: Spacing,
  left: Hundredths,
  front: Hundredths,
) {
  // The readings are on tens of hundredths, so that `points_among` has nothing to round.
  var heights = List<SpotHeight>()
  for (x, y, height) in readings {
    spot = Point { x: 10 * (left + x * (spacing / 10)), y: 10 * (front + y * (spacing / 10)) }
    if heights.all(it => it.spot != spot) { heights.push(SpotHeight { spot, height }) }
  }

  bounds = Bounds { left: -1200, right: 2200, front: -1200, back: 2200 }
  terrain = Terrain.over(bounds, heights) else return
  for (corners, flat) in plain_facets(heights) {
    for point in points_among(corners) {
      if terrain.slope_at(point) is some(slope) { expect F64(slope) >= flat }
    }
  }
}
