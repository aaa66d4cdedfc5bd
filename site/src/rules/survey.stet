// What the greenkeeper measures on a green.
import json { Json }
import ./geometry { Point, pace }
import ./surface { SpotHeight }

// These keep the page quick. A real survey needs far fewer.
pub const max_corners = 100
pub const max_heights = 200

// With `is_rounded`, the edge is a curve through the corners, and not straight lines between them.
pub data Survey { corners: List<Point>, is_rounded: Bool, heights: List<SpotHeight> }
pub Survey is Json

// Two readings at almost one spot would turn the smallest error into a cliff.
pub fn Survey.has_crowded_heights(self) -> Bool {
  for i, reading in @heights {
    if @heights[..i].any(it => it.spot.distance_squared(reading.spot) < pace * pace) { return true }
  }

  false
}

// Replaces the reading that's at `spot`, or adds this one if there's none.
pub fn Survey.set_height(edit self, spot: Point, reading: SpotHeight) {
  match @heights.find_where(it => it.spot == spot) {
    some(index) => @heights[index] = reading
    none => @heights.push(reading)
  }
}

// A curve is cut into about this many straight pieces, and those are what's drawn and measured.
const pieces_in_curve = 72

pub fn Survey.edge_points(self) -> List<Point> {
  claim if not @is_rounded { result == @corners }

  if not @is_rounded or @corners.size < 3 { return copy @corners }

  pieces = pieces_in_curve.ceil_div(@corners.size)
  var points = List<Point>()
  for corner in 0..@corners.size {
    for piece in 0..pieces {
      point = @point_after(corner, F64(piece) / F64(pieces))
      if points.last() != point { points.push(point) }
    }
  }

  points
}

// The point on the edge that's halfway from each corner to the next.
pub fn Survey.midpoints(self) -> List<Point> {
  List.filled_by(@corners.size, corner => @point_after(corner, 0.5))
}

// The point on the edge that's a fraction of the way from a corner to the next one.
fn Survey.point_after(self, corner: Size, fraction: F64) -> Point {
  around = List.filled_by(4, i => @corners[(corner + i - 1).floor_mod(@corners.size)])
  weights = if @is_rounded { catmull_rom(fraction) } else { [0.0, 1.0 - fraction, fraction, 0.0] }

  var x = 0.0, y = 0.0
  for i, point in around {
    x += weights[i] * F64(point.x)
    y += weights[i] * F64(point.y)
  }

  Point.nearest_to(x, y)
}

// How much each of four corners pulls on the curve between the middle two.
fn catmull_rom(t: F64) -> [F64; 4] {
  [
    t * (-1.0 + t * (2.0 - t)) / 2.0,
    (2.0 + t * t * (3.0 * t - 5.0)) / 2.0,
    t * (1.0 + t * (4.0 - 3.0 * t)) / 2.0,
    t * t * (t - 1.0) / 2.0,
  ]
}
