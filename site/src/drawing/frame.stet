// Fits a green into a square picture, with its front at the bottom.
import ../rules/geometry { Point, pace }
import ../rules/outline { Outline }

// The picture is this many units each way.
pub const side = 1000.0

pub data Frame { left: F64, back: F64, scale: F64 }

// `border` is the room to leave round the green, in paces.
pub fn Frame.around(outline: Outline, border: Int = 5) -> Frame {
  bounds = outline.bounds
  size = F64(max(bounds.right - bounds.left, bounds.back - bounds.front) + 2 * border * pace)
  Frame {
    left: (F64(bounds.left + bounds.right) - size) / 2.0,
    back: (F64(bounds.front + bounds.back) + size) / 2.0,
    scale: side / size,
  }
}

pub fn Frame.x(self, x: Int) -> F64 { ((F64(x) - @left) * @scale).round_to(1) }

pub fn Frame.y(self, y: Int) -> F64 { ((@back - F64(y)) * @scale).round_to(1) }

pub fn Frame.length(self, length: Int) -> F64 { (F64(length) * @scale).round_to(1) }

// The point at these fractions of the way across and down the picture, kept within its edges.
pub fn Frame.point_at(self, across: F64, down: F64) -> Point {
  size = side / @scale
  Point.nearest_to(@left + across.clamp(0.0, 1.0) * size, @back - down.clamp(0.0, 1.0) * size)
}

pub fn Frame.keep_inside(self, point: Point) -> Point {
  size = side / @scale
  Point.nearest_to(F64(point.x).clamp(@left, @left + size), F64(point.y).clamp(@back - size, @back))
}

// Whether a press is near enough to pick up the marker that's at a spot.
pub fn Frame.is_on(self, spot: Point, press: Point) -> Bool {
  F64(spot.distance_squared(press)).sqrt() * @scale <= 36.0
}

// A point as SVG's paths and transforms write it.
pub fn Frame.pair(self, point: Point) -> Text { "{@x(point.x)} {@y(point.y)}" }

pub fn Frame.polygon(self, corners: [Point]) -> Text {
  "M{corners.map(corner => @pair(corner)).join("L")}Z"
}

pub fn Frame.edge_of(self, outline: Outline) -> Text {
  @polygon(outline.edges.map(edge => edge.from))
}
