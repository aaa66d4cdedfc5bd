// The flat slopes between neighboring spot heights. Three readings are neighbors if no other is
// inside the circle through them. One that's on the circle doesn't count, so any three corners of a
// grid's cell are neighbors.
import ./geometry { Point, Segment, pace }
import ./surface { SpotHeight }

// The flat triangle between three readings.
pub data Facet { a: SpotHeight, b: SpotHeight, c: SpotHeight }

// Whether these are three of the readings, latest first, and are neighbors.
pub spec fn Facet.is_one_of(self, heights: [SpotHeight]) -> Bool {
  @is_of_neighbors(heights) and any i in 0..heights.size {
    heights[i] == @a and any j in 0..i { heights[j] == @b and heights[..j].has(@c) }
  }
}

// Ground that's exactly on a side isn't among the three.
pub spec fn Facet.holds(self, point: Point) -> Bool {
  (a, b, c) = (@a.spot, @b.spot, @c.spot)
  if @turn() > 0 {
    turn(a, b, point) > 0 and turn(b, c, point) > 0 and turn(c, a, point) > 0
  } else {
    turn(a, c, point) > 0 and turn(c, b, point) > 0 and turn(b, a, point) > 0
  }
}

fn Facet.is_of_neighbors(self, heights: [SpotHeight]) -> Bool {
  @turn() != 0 and heights.all(it => not @encircles(it.spot))
}

// This is twice the area, and is negative if the corners run clockwise.
fn Facet.turn(self) -> Int { turn(@a.spot, @b.spot, @c.spot) }

fn turn(from: Point, to: Point, point: Point) -> Int { Segment { from, to }.turn_to(point) }

// This is negative for a point that's inside the circle whose diameter joins `a` and `b`.
fn power(a: Point, b: Point, point: Point) -> Int {
  (point.x - a.x) * (point.x - b.x) + (point.y - a.y) * (point.y - b.y)
}

// Along any circle through two points, `power` keeps the same ratio to `turn`.
fn Facet.encircles(self, point: Point) -> Bool {
  beyond = power(@a.spot, @b.spot, point) * @turn()
    - power(@a.spot, @b.spot, @c.spot) * turn(@a.spot, @b.spot, point)
  if @turn() > 0 { beyond < 0 } else { beyond > 0 }
}

pub fn facets_of(heights: [SpotHeight]) -> List<Facet> {
  claim every facet: Facet {
    if facet.is_one_of(heights) { result.has(facet) }
  }

  var facets = List<Facet>()
  for i, a in heights {
    invariant every earlier in 0..i {
      every j in 0..earlier { lists_all(facets, heights, heights[earlier], j) }
    }

    // Nearly every search for a reading that's in the way ends at one of the nearest.
    nearest = heights.sorted_by(it => it.spot.distance_squared(a.spot))
    prove every facet: Facet {
      if facet.is_of_neighbors(heights) { facet.is_of_neighbors(nearest) }
    }

    for j in 0..i {
      invariant every earlier in 0..i {
        every k in 0..earlier { lists_all(facets, heights, heights[earlier], k) }
      }

      invariant every k in 0..j { lists_all(facets, heights, a, k) }

      facets += facets_beside(a, heights[j], heights[..j], nearest)
    }
  }

  facets
}

spec fn lists_all(facets: [Facet], heights: [SpotHeight], a: SpotHeight, j: Size) -> Bool {
  every c in heights[..j] {
    facet = Facet { a, b: heights[j], c }
    if facet.is_of_neighbors(heights) { facets.has(facet) }
  }
}

// The facets that join `a` and `b` to one of `thirds`.
fn facets_beside(
  a: SpotHeight,
  b: SpotHeight,
  thirds: [SpotHeight],
  heights: [SpotHeight],
) -> List<Facet> {
  claim every c in thirds {
    if Facet { a, b, c }.is_of_neighbors(heights) { result.has(Facet { a, b, c }) }
  }

  if are_parted(heights, a, b) { return [] }
  thirds.map(c => Facet { a, b, c }).filter(it => it.is_of_neighbors(heights))
}

// With a reading between these two on each side, no circle through them is empty. That's so of
// most pairs, which saves trying every third.
fn are_parted(heights: [SpotHeight], a: SpotHeight, b: SpotHeight) -> Bool {
  claim if result {
    every c: SpotHeight { not Facet { a, b, c }.is_of_neighbors(heights) }
  }

  (from, to) = (a.spot, b.spot)
  left = heights.first_where(it => power(from, to, it.spot) < 0 and turn(from, to, it.spot) >= 0)
    else return false
  right = heights.first_where(it => power(from, to, it.spot) < 0 and turn(from, to, it.spot) <= 0)
    else return false
  prove every c: SpotHeight {
    facet = Facet { a, b, c }
    facet.turn() == 0 or facet.encircles(left.spot) or facet.encircles(right.spot)
  } by {
    one_is_encircled(
      power(from, to, left.spot),
      turn(from, to, left.spot),
      power(from, to, right.spot),
      turn(from, to, right.spot),
      power(from, to, c.spot),
      turn(from, to, c.spot),
    )
  }

  true
}

// The rise in millimeters for each pace, straight uphill.
pub fn Facet.rise(self) -> F64 {
  (to_b, to_c) = (@b.height - @a.height, @c.height - @a.height)
  across = to_b * (@c.spot.y - @a.spot.y) - to_c * (@b.spot.y - @a.spot.y)
  on = to_c * (@b.spot.x - @a.spot.x) - to_b * (@c.spot.x - @a.spot.x)
  F64(across).hypot(F64(on)) * F64(pace) / F64(@turn().abs())
}

// The column and the row of each square pace that overlaps the triangle.
pub fn Facet.squares(self) -> List<(Int, Int)> {
  claim every point: Point {
    if @holds(point) {
      result.has((point.x.floor_div(pace), point.y.floor_div(pace)))
    }
  }

  (a, b, c) = (@a.spot, @b.spot, @c.spot)
  (left, right) = (min(a.x, min(b.x, c.x)), max(a.x, max(b.x, c.x)))
  (front, back) = (min(a.y, min(b.y, c.y)), max(a.y, max(b.y, c.y)))

  // The triangle is within the box round its corners.
  prove every point: Point {
    if @holds(point) { left < point.x < right and front < point.y < back }
  }

  var squares = List<(Int, Int)>()
  for row in front.floor_div(pace)..back.ceil_div(pace) {
    for column in left.floor_div(pace)..right.ceil_div(pace) {
      invariant every point: Point {
        if @holds(point) and (point.y.floor_div(pace), point.x.floor_div(pace)) < (row, column) {
          squares.has((point.x.floor_div(pace), point.y.floor_div(pace)))
        }
      }

      if @touches(column, row) { squares.push((column, row)) }
    }
  }

  squares
}

fn Facet.touches(self, column: Int, row: Int) -> Bool {
  claim every point: Point {
    if @holds(point) and point.x.floor_div(pace) == column and point.y.floor_div(pace) == row {
      result
    }
  }

  (a, b, c) = if @turn() > 0 { (@a.spot, @b.spot, @c.spot) } else { (@a.spot, @c.spot, @b.spot) }
  reaches_left_of(a, b, column, row)
    and reaches_left_of(b, c, column, row)
    and reaches_left_of(c, a, column, row)
}

// Whether any of a square is to the left of a line.
fn reaches_left_of(from: Point, to: Point, column: Int, row: Int) -> Bool {
  claim every point: Point {
    if turn(from, to, point) > 0
        and point.x.floor_div(pace) == column
        and point.y.floor_div(pace) == row {
      result
    }
  }

  x = column * pace + if to.y < from.y { pace } else { 0 }
  y = row * pace + if to.x > from.x { pace } else { 0 }
  (to.x - from.x) * (y - from.y) > (to.y - from.y) * (x - from.x)
}

// Each point is given by its power and its turn. The circle goes through the third.
proof fn one_is_encircled(
  left: Int,
  left_turn: Int,
  right: Int,
  right_turn: Int,
  third: Int,
  third_turn: Int,
) {
  require left < 0 and left_turn >= 0 and right < 0 and right_turn <= 0
  claim if third_turn > 0 {
    left * third_turn < third * left_turn or right * third_turn < third * right_turn
  }

  claim if third_turn < 0 {
    left * third_turn > third * left_turn or right * third_turn > third * right_turn
  }
}
