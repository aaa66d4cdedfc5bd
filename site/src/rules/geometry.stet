// Points and lines on the plan of a green, as a golfer sees it from the fairway: x runs to the
// right, and y toward the back. Lengths are whole hundredths of a pace, so comparisons are exact.
import json { Json }

pub const pace = 100

// A green's plan reaches this far from its origin each way.
pub const reach = 60 * pace

pub type Coordinate = Int where -reach <= it <= reach
pub type Length = Int where 0 <= it <= reach

pub data Point { x: Coordinate, y: Coordinate }
pub Point is Json

// Gives none for a point that's off the plan.
pub fn Point.at(x: Int, y: Int) -> Point? {
  Point { x: try Coordinate.of(x), y: try Coordinate.of(y) }
}

pub fn Point.nearest_to(x: F64, y: F64) -> Point {
  Point { x: x.round().to_int_clamped(-reach, reach), y: y.round().to_int_clamped(-reach, reach) }
}

// This stops at the end of the plan.
pub fn Point.shifted(self, right: Int, back: Int) -> Point {
  Point { x: (@x + right).clamp(-reach, reach), y: (@y + back).clamp(-reach, reach) }
}

pub fn Point.distance_squared(self, other: Point) -> Int {
  claim result >= 0

  (@x - other.x) * (@x - other.x) + (@y - other.y) * (@y - other.y)
}

// The rim counts as inside.
pub spec fn is_in_circle(spot: Point, radius: Int, x: Int, y: Int) -> Bool {
  (x - spot.x) * (x - spot.x) + (y - spot.y) * (y - spot.y) <= radius * radius
}

pub fn Point.is_within(self, distance: Length, other: Point) -> Bool {
  claim result == is_in_circle(other, distance, @x, @y)

  @distance_squared(other) <= distance * distance
}

pub data Segment { from: Point, to: Point }

// This is positive for a point to the left of the segment, and 0 for one in line with it.
pub fn Segment.turn_to(self, point: Point) -> Int {
  (@to.x - @from.x) * (point.y - @from.y) - (@to.y - @from.y) * (point.x - @from.x)
}

// The square of the distance to the segment's nearest point, rounded down.
pub fn Segment.distance_squared(self, point: Point) -> Int {
  claim result >= 0

  length_squared = @from.distance_squared(@to)
  along = (@to.x - @from.x) * (point.x - @from.x) + (@to.y - @from.y) * (point.y - @from.y)
  if along <= 0 { return @from.distance_squared(point) }
  if along >= length_squared { return @to.distance_squared(point) }
  turn = @turn_to(point).abs()
  turn * turn / length_squared
}

pub fn Segment.point_nearest(self, point: Point) -> Point {
  (across, on) = (@to.x - @from.x, @to.y - @from.y)
  length_squared = max(1, @from.distance_squared(@to))
  along = (across * (point.x - @from.x) + on * (point.y - @from.y)).clamp(0, length_squared)
  @from.shifted(across * along / length_squared, on * along / length_squared)
}

// Whether the segments cross or touch.
pub fn Segment.meets(self, other: Segment) -> Bool {
  (@straddles(other) and other.straddles(self))
    or @holds_an_end_of(other)
    or other.holds_an_end_of(self)
}

fn Segment.straddles(self, other: Segment) -> Bool {
  other.turn_to(@from).sign() * other.turn_to(@to).sign() < 0
}

fn Segment.holds_an_end_of(self, other: Segment) -> Bool {
  [other.from, other.to].any(end => @turn_to(end) == 0 and @distance_squared(end) == 0)
}

// Where the segment crosses the line that runs across the green at `y`. A level segment gives none,
// since its neighbors cross at its ends.
pub fn Segment.x_at(self, y: Coordinate) -> Int? {
  claim (result is none) == (@from.y == @to.y or y < min(@from.y, @to.y) or y > max(@from.y, @to.y))

  // The point is less than a hundredth of a pace to one side of the segment.
  claim if result is some(x) {
    ((@to.x - @from.x) * (y - @from.y) - (@to.y - @from.y) * (x - @from.x)).abs()
      < (@to.y - @from.y).abs()
  }

  if @from.y == @to.y or y < min(@from.y, @to.y) or y > max(@from.y, @to.y) { return none }
  @from.x + (@to.x - @from.x) * (y - @from.y) / (@to.y - @from.y)
}

spec fn square(n: Int) -> Int {
  claim result >= 0

  n * n
}

// The distance to a segment is never overstated: go `part / whole` of the way along it, and the
// point is still at least that far off. Both sides are multiplied by the square of `whole`.
pub proof fn no_part_is_nearer(segment: Segment, point: Point, part: Int, whole: Int) {
  require 0 <= part <= whole

  spec x = whole * (segment.from.x - point.x) + part * (segment.to.x - segment.from.x)
  spec y = whole * (segment.from.y - point.y) + part * (segment.to.y - segment.from.y)
  claim segment.distance_squared(point) * square(whole) <= square(x) + square(y)

  spec start = segment.from.distance_squared(point)
  spec length = segment.from.distance_squared(segment.to)
  spec along = (segment.to.x - segment.from.x) * (point.x - segment.from.x)
    + (segment.to.y - segment.from.y) * (point.y - segment.from.y)
  prove square(x) + square(y)
    == square(whole) * start - 2 * whole * part * along + square(part) * length
  prove segment.to.distance_squared(point) == start - 2 * along + length
  prove square(segment.turn_to(point)) == start * length - square(along)

  least_of_parabola(start, along, length, part, whole, segment.distance_squared(point))
}

// Nor is it understated, apart from the rounding: this part of the segment really is that near.
pub proof fn some_part_is_as_near(segment: Segment, point: Point) {
  spec whole = max(1, segment.from.distance_squared(segment.to))
  spec along = (segment.to.x - segment.from.x) * (point.x - segment.from.x)
    + (segment.to.y - segment.from.y) * (point.y - segment.from.y)
  spec part = max(0, min(along, whole))
  spec x = whole * (segment.from.x - point.x) + part * (segment.to.x - segment.from.x)
  spec y = whole * (segment.from.y - point.y) + part * (segment.to.y - segment.from.y)
  claim square(x) + square(y) < (segment.distance_squared(point) + 1) * square(whole)

  spec start = segment.from.distance_squared(point)
  spec length = segment.from.distance_squared(segment.to)
  prove square(x) + square(y)
    == square(whole) * start - 2 * whole * part * along + square(part) * length
  prove segment.to.distance_squared(point) == start - 2 * along + length
  prove square(segment.turn_to(point)) == start * length - square(along)

  spec found = segment.distance_squared(point)
  if 0 < along < length {
    prove square(x) + square(y) == length * (start * length - square(along))
    prove square(segment.turn_to(point)) < (found + 1) * length
  } else {
    prove square(x) + square(y) == found * square(whole)
  }
}

// The squared distance is a parabola in `part`, which is lowest at one end or at its vertex.
proof fn least_of_parabola(start: Int, along: Int, length: Int, part: Int, whole: Int, least: Int) {
  require 0 <= part <= whole and length >= 0
  require if along <= 0 {
    least == start
  } else if along >= length {
    least == start - 2 * along + length
  } else {
    least * length <= start * length - square(along)
  }

  spec height = square(whole) * start - 2 * whole * part * along + square(part) * length
  claim least * square(whole) <= height

  // At the vertex, complete the square.
  if 0 < along < length {
    prove height * length
      == square(whole) * (start * length - square(along)) + square(whole * along - part * length)
    prove square(whole) * (least * length) <= square(whole) * (start * length - square(along))
  }
}
