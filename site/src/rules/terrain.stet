// How steep the ground is. Each square pace takes the steepest of three estimates:
//
// 1. The smooth surface through the readings. It alone says which squares are known.
// 2. The flat slope through three neighboring readings, for the ground among them.
// 3. The slope from one reading to another that's close by, for the ground on the way.
import ./facets { Facet, facets_of }
import ./geometry { Length, Point, is_in_circle, pace }
import ./grid { Extent, Grid }
import ./hull { Hull }
import ./outline { Bounds }
import ./surface { SpotHeight, Surface, in_paces }

// A pace is a yard.
const millimeters_per_pace = 914.4

// Ground that's farther than this from every spot height hasn't been surveyed, and its slope is
// unknown. Taking it to be flat could put a hole on a bank.
pub const survey_reach = 8 * pace

// Nor has ground that's farther than this outside the spot heights, where nobody looked for a bank.
const reach_past_readings = 2 * pace

// The grid goes this many paces past the green, for the ground round a hole near its edge.
const border = 4

// A slope is in tenths of a percent, rounded up.
pub type Slope = Int

// `heights` has the corners of the squares. `slopes` has each square, by its front left corner.
pub type Terrain { pub readonly heights: Grid<F64>, pub readonly slopes: Grid<Slope?> }

pub fn Terrain.over(bounds: Bounds, spot_heights: [SpotHeight]) -> Terrain? {
  // No ground among three neighboring readings is gentler than the flat slope through them.
  claim if result is some(terrain) {
    every facet: Facet {
      every point: Point {
        if facet.is_one_of(spot_heights)
            and facet.holds(point)
            and terrain.slope_under(point.x, point.y) is some(slope) {
          slope >= flat_slope(facet)
        }
      }
    }
  }

  surface = try Surface.through(spot_heights)
  squares = Extent {
    first_column: square_of(bounds.left) - border,
    last_column: square_of(bounds.right) + border,
    first_row: square_of(bounds.front) - border,
    last_row: square_of(bounds.back) + border,
  }

  corners = Extent {
    ..squares,
    last_column: squares.last_column + 1,
    last_row: squares.last_row + 1,
  }

  heights = Grid.of(corners, (column, row) => surface.height_at(F64(column), F64(row)))
  on_surface = surface_slopes(spot_heights, heights, squares)
  among_neighbors = neighbor_slopes(spot_heights)
  between_pairs = pair_slopes(spot_heights, on_surface)
  slopes = Grid.of(squares, (column, row) => {
    square = (column, row)
    from_readings = max(among_neighbors.get(square) else 0, between_pairs.get(square) else 0)
    slope = on_surface.get(column, row) else panic("the two grids have the same squares")
    slope.map(it => max(it, from_readings))
  })

  Terrain { heights, slopes }
}

fn surface_slopes(spot_heights: [SpotHeight], heights: Grid<F64>, squares: Extent) -> Grid<Slope?> {
  hull = Hull.around(spot_heights.map(it => it.spot))
  Grid.of(squares, (column, row) => {
    if is_surveyed(spot_heights, hull, column, row) {
      steepest_corner(heights, column, row)
    } else {
      none
    }
  })
}

// The smooth surface overshoots at a tier, and is then too flat beside it. So each square gets the
// steepest flat slope of the neighboring readings that it lies among.
fn neighbor_slopes(spot_heights: [SpotHeight]) -> Map<(Int, Int), Slope> {
  claim every facet: Facet {
    if facet.is_one_of(spot_heights) { allows_for(result, facet) }
  }

  var slopes = Map<(Int, Int), Slope>()
  facets = facets_of(spot_heights)
  for done, facet in facets {
    invariant every earlier in facets[..done] { allows_for(slopes, earlier) }

    (slope, squares) = (flat_slope(facet), facet.squares())
    for i, square in squares {
      invariant every earlier in facets[..done] { allows_for(slopes, earlier) }
      invariant every earlier in squares[..i] { (slopes.get(earlier) else 0) >= slope }

      slopes[square] = max(slope, slopes.get(square) else 0)
    }
  }

  slopes
}

spec fn allows_for(slopes: Map<(Int, Int), Slope>, facet: Facet) -> Bool {
  every point: Point {
    if facet.holds(point) {
      (slopes.get((square_of(point.x), square_of(point.y))) else 0) >= flat_slope(facet)
    }
  }
}

pub fn flat_slope(facet: Facet) -> Slope {
  slope_of(facet.rise()) else panic("neighbors aren't in a line")
}

// Two readings that are farther apart than this can't both be in the ground round one hole.
const widest_circle = 6 * pace

// A step or a mound at close readings can fall between the squares' corners. So if the surface is
// gentler than two readings show in every square on the way between them, all of those squares get
// the readings' slope. The neighbors' slopes don't make this needless: they leave out a square that
// a reading only borders, and may be steep on just part of the way.
fn pair_slopes(spot_heights: [SpotHeight], on_surface: Grid<Slope?>) -> Map<(Int, Int), Slope> {
  var slopes = Map<(Int, Int), Slope>()
  for i, one in spot_heights {
    for other in spot_heights[..i] {
      if not one.spot.is_within(widest_circle, other.spot) { continue }
      paces = in_paces(one.spot.x - other.spot.x).hypot(in_paces(one.spot.y - other.spot.y))
      shown = slope_of(F64((one.height - other.height).abs()) / paces) else continue
      squares = squares_between(one.spot, other.spot)
      if squares.all(it => on_surface.get(it.0, it.1) is some(some(slope)) and slope < shown) {
        for square in squares { slopes[square] = max(shown, slopes.get(square) else 0) }
      }
    }
  }

  slopes
}

// The squares under each end, and under points at most half a pace apart in between.
fn squares_between(from: Point, to: Point) -> List<(Int, Int)> {
  steps = 2 * widest_circle / pace
  List.filled_by(steps + 1, i => {
    (
      square_of(from.x + (to.x - from.x) * i / steps),
      square_of(from.y + (to.y - from.y) * i / steps),
    )
  })
}

fn square_of(coordinate: Int) -> Int { coordinate.floor_div(pace) }

fn is_surveyed(spot_heights: [SpotHeight], hull: Hull, column: Int, row: Int) -> Bool {
  middle = Point.at(column * pace + pace / 2, row * pace + pace / 2) else return false
  spot_heights.any(it => it.spot.is_within(survey_reach, middle))
    and hull.reaches(middle, reach_past_readings)
}

// A square's slope is that of its steepest corner.
fn steepest_corner(heights: Grid<F64>, column: Int, row: Int) -> Slope? {
  (front_left, front_right) = (try heights.get(column, row), try heights.get(column + 1, row))
  (back_left, back_right) = (try heights.get(column, row + 1), try heights.get(column + 1, row + 1))
  across = max((front_right - front_left).abs(), (back_right - back_left).abs())
  on = max((back_left - front_left).abs(), (back_right - front_right).abs())
  slope_of(across.hypot(on))
}

// The rise is in millimeters for each pace.
fn slope_of(rise: F64) -> Slope? {
  tenths = rise / millimeters_per_pace * 1000.0

  // The allowance keeps rounding errors from turning exactly 2.0% into 2.1%.
  (tenths - 1e-6).ceil().to_int()
}

pub fn Terrain.slope_at(self, point: Point) -> Slope? {
  claim result == @slope_under(point.x, point.y)

  try @slopes.get(square_of(point.x), square_of(point.y))
}

// This takes plain numbers, since the ground round a spot can reach past the end of the plan.
pub spec fn Terrain.slope_under(self, x: Int, y: Int) -> Slope? {
  try @slopes.get(x.floor_div(pace), y.floor_div(pace))
}

// Whether all of the ground in a circle is known to be within a limit.
pub spec fn Terrain.is_gentle_round(self, spot: Point, radius: Length, limit: Slope) -> Bool {
  every x: Int {
    every y: Int {
      if is_in_circle(spot, radius, x, y) { @slope_under(x, y) is some(slope) and slope <= limit }
    }
  }
}

spec fn Terrain.has_slope_round(self, spot: Point, radius: Length, slope: Slope?) -> Bool {
  any x: Int {
    any y: Int {
      is_in_circle(spot, radius, x, y) and @slope_under(x, y) == slope
    }
  }
}

// The slope of the steepest square within `radius` of the spot, or none if any is unsurveyed.
pub fn Terrain.steepest_near(self, spot: Point, radius: Length) -> Slope? {
  claim never panics
  claim if result is some(steepest) { steepest >= 0 and @is_gentle_round(spot, radius, steepest) }

  // It never makes the ground out to be worse than it is.
  claim result == 0 or @has_slope_round(spot, radius, result)

  prove every x: Int {
    every y: Int {
      if is_in_circle(spot, radius, x, y) { is_searched(spot, radius, x, y) }
    }
  } by {
    circle_is_searched(spot, radius, x, y)
  }

  var steepest = 0
  for row in square_of(spot.y - radius)..=square_of(spot.y + radius) {
    invariant steepest == 0 or @has_slope_round(spot, radius, steepest)

    // Every point of the circle in the rows so far has been allowed for.
    invariant every x: Int {
      every y: Int {
        if is_in_circle(spot, radius, x, y) and y.floor_div(pace) < row {
          @slope_under(x, y) is some(slope) and slope <= steepest
        }
      }
    }

    for column in square_of(spot.x - radius)..=square_of(spot.x + radius) {
      invariant steepest == 0 or @has_slope_round(spot, radius, steepest)
      invariant every x: Int {
        every y: Int {
          if is_in_circle(spot, radius, x, y)
              and (y.floor_div(pace), x.floor_div(pace)) < (row, column) {
            @slope_under(x, y) is some(slope) and slope <= steepest
          }
        }
      }

      if touches_square(spot, radius, column, row) {
        proof square_is_in_circle(self, spot, radius, column, row)
        steepest = max(steepest, try try @slopes.get(column, row))
      }
    }
  }

  steepest
}

fn touches_square(spot: Point, radius: Length, column: Int, row: Int) -> Bool {
  (across, on) = (gap_to_square(spot.x, column), gap_to_square(spot.y, row))
  across * across + on * on <= radius * radius
}

// How far it is along one axis to the nearest part of a square.
fn gap_to_square(coordinate: Int, square: Int) -> Int {
  (coordinate.clamp(square * pace, (square + 1) * pace - 1) - coordinate).abs()
}

spec fn is_searched(spot: Point, radius: Length, x: Int, y: Int) -> Bool {
  (x - spot.x).abs() <= radius
    and (y - spot.y).abs() <= radius
    and touches_square(spot, radius, x.floor_div(pace), y.floor_div(pace))
}

proof fn circle_is_searched(spot: Point, radius: Length, x: Int, y: Int) {
  claim if is_in_circle(spot, radius, x, y) { is_searched(spot, radius, x, y) }

  // Along each axis, the point's square is no farther off than the point is.
  if is_in_circle(spot, radius, x, y) {
    spec across = gap_to_square(spot.x, x.floor_div(pace))
    spec on = gap_to_square(spot.y, y.floor_div(pace))
    prove across * across <= (x - spot.x) * (x - spot.x)
    prove on * on <= (y - spot.y) * (y - spot.y)
  }
}

// The part of the square that's nearest to the spot is in the circle.
proof fn square_is_in_circle(terrain: Terrain, spot: Point, radius: Length, column: Int, row: Int) {
  require -200 <= column <= 200 and -200 <= row <= 200
  require touches_square(spot, radius, column, row)
  claim terrain.has_slope_round(spot, radius, terrain.slopes.get(column, row) else none)

  spec x = Int(spot.x).clamp(column * pace, (column + 1) * pace - 1)
  spec y = Int(spot.y).clamp(row * pace, (row + 1) * pace - 1)
  prove is_in_circle(spot, radius, x, y)
}
