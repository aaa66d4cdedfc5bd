// How steep the ground is, worked out for each square pace.
import ./geometry { Length, Point, pace }
import ./grid { Extent, Grid }
import ./outline { Bounds }
import ./surface { SpotHeight, Surface }

// A pace is a yard.
const millimeters_per_pace = 914.4

// Ground that's farther than this from every spot height hasn't been surveyed, and its slope is
// unknown. Taking it to be flat could put a hole on a bank.
pub const survey_reach = 8 * pace

// The grid goes this many paces past the green, for the ground round a hole near its edge.
const border = 4

// A slope is in tenths of a percent, rounded up.
pub type Slope = Int

// `heights` has the corners of the squares. `slopes` has each square, by its front left corner.
pub type Terrain { pub readonly heights: Grid<F64>, pub readonly slopes: Grid<Slope?> }

pub fn Terrain.over(bounds: Bounds, spot_heights: [SpotHeight]) -> Terrain? {
  surface = try Surface.through(spot_heights)
  squares = Extent {
    first_column: square_of(bounds.left) - border,
    last_column: square_of(bounds.right) + border,
    first_row: square_of(bounds.front) - border,
    last_row: square_of(bounds.back) + border,
  }

  corners = Extent {
    ..squares,
    last_column: squares.last_column + 1,
    last_row: squares.last_row + 1,
  }

  heights = Grid.of(corners, (column, row) => surface.height_at(F64(column), F64(row)))
  slopes = Grid.of(squares, (column, row) => {
    if is_surveyed(spot_heights, column, row) {
      steepest_corner(heights, column, row)
    } else {
      none
    }
  })

  Terrain { heights, slopes }
}

fn square_of(coordinate: Int) -> Int { coordinate.floor_div(pace) }

fn is_surveyed(spot_heights: [SpotHeight], column: Int, row: Int) -> Bool {
  middle = Point.at(column * pace + pace / 2, row * pace + pace / 2) else return false
  spot_heights.any(it => it.spot.is_within(survey_reach, middle))
}

// A square's slope is that of its steepest corner.
fn steepest_corner(heights: Grid<F64>, column: Int, row: Int) -> Slope? {
  (front_left, front_right) = (try heights.get(column, row), try heights.get(column + 1, row))
  (back_left, back_right) = (try heights.get(column, row + 1), try heights.get(column + 1, row + 1))
  across = max((front_right - front_left).abs(), (back_right - back_left).abs())
  on = max((back_left - front_left).abs(), (back_right - front_right).abs())
  tenths = across.hypot(on) / millimeters_per_pace * 1000.0

  // The allowance keeps rounding errors from turning exactly 2.0% into 2.1%.
  (tenths - 1e-6).ceil().to_int()
}

pub fn Terrain.slope_at(self, point: Point) -> Slope? {
  try @slopes.get(square_of(point.x), square_of(point.y))
}

// The slope of the steepest square within `radius` of the spot, or none if any is unsurveyed.
pub fn Terrain.steepest_near(self, spot: Point, radius: Length) -> Slope? {
  claim if result is some(steepest) {
    every point: Point {
      if point.is_within(radius, spot) { @slope_at(point) is some(slope) and slope <= steepest }
    }
  }

  prove every point: Point {
    if point.is_within(radius, spot) { is_searched(spot, radius, point) }
  } by {
    circle_is_searched(spot, radius, point)
  }

  var steepest = 0
  for row in square_of(spot.y - radius)..=square_of(spot.y + radius) {
    // Every point of the circle in the rows so far has been allowed for.
    invariant every point: Point {
      if point.is_within(radius, spot) and square_of(point.y) < row {
        @slope_at(point) is some(slope) and slope <= steepest
      }
    }

    for column in square_of(spot.x - radius)..=square_of(spot.x + radius) {
      invariant every point: Point {
        if point.is_within(radius, spot)
            and (square_of(point.y), square_of(point.x)) < (row, column) {
          @slope_at(point) is some(slope) and slope <= steepest
        }
      }

      if touches_square(spot, radius, column, row) {
        steepest = max(steepest, try try @slopes.get(column, row))
      }
    }
  }

  steepest
}

fn touches_square(spot: Point, radius: Length, column: Int, row: Int) -> Bool {
  (across, on) = (gap_to_square(spot.x, column), gap_to_square(spot.y, row))
  across * across + on * on <= radius * radius
}

// How far it is along one axis to the nearest part of a square.
fn gap_to_square(coordinate: Int, square: Int) -> Int {
  (coordinate.clamp(square * pace, (square + 1) * pace - 1) - coordinate).abs()
}

spec fn is_searched(spot: Point, radius: Length, point: Point) -> Bool {
  (point.x - spot.x).abs() <= radius
    and (point.y - spot.y).abs() <= radius
    and touches_square(spot, radius, square_of(point.x), square_of(point.y))
}

proof fn circle_is_searched(spot: Point, radius: Length, point: Point) {
  claim if point.is_within(radius, spot) { is_searched(spot, radius, point) }

  spec across = gap_to_square(spot.x, square_of(point.x))
  spec on = gap_to_square(spot.y, square_of(point.y))
  prove across * across <= (point.x - spot.x) * (point.x - spot.x)
  prove on * on <= (point.y - spot.y) * (point.y - spot.y)
}
