// The SVG paths that show a green's heights, slope, wear and fair places.
import ../rules/fairness
import ../rules/geometry { Point, pace }
import ../rules/green { Green }
import ../rules/grid { Extent, Grid }
import ../rules/ground { Ground }
import ../rules/policy { Day, Policy }
import ../rules/terrain { Slope }
import ./contours { Position, lines_at, region_above }
import ./frame { Frame }

// Contours are this many millimeters apart, unless there would be more than `max_contours`.
const contour_step = 50.0
const max_contours = 30.0

pub fn height_contours(ground: Ground, frame: Frame) -> Text {
  some(terrain) = ground.terrain else return ""
  heights = ground.survey.heights.map(it => F64(it.height))
  (lowest, highest) = (heights.min() else return "", heights.max() else return "")
  step = contour_step * max(1.0, ((highest - lowest) / contour_step / max_contours).ceil())

  var path = "", level = (lowest / step).floor() * step + step / 2.0
  while level < highest + step {
    path.add(path_of(lines_at(terrain.heights, level), frame))
    level += step
  }

  path
}

// An arrow every three paces, pointing the way that a ball would roll. Level ground has none.
pub fn fall_arrows(ground: Ground, frame: Frame) -> Text {
  some(terrain) = ground.terrain else return ""
  extent = terrain.slopes.extent
  var path = ""
  for row in extent.first_row + 1..extent.last_row by 3 {
    for column in extent.first_column + 1..extent.last_column by 3 {
      if terrain.slopes.get(column, row) is not some(some(_)) { continue }
      (across, on) = fall_at(terrain.heights, column, row) else continue
      path.add(path_of(arrow((F64(column), F64(row)), across, on), frame))
    }
  }

  path
}

// The direction downhill, with a length of 1.
fn fall_at(heights: Grid<F64>, column: Int, row: Int) -> Position? {
  across = (try heights.get(column - 1, row)) - (try heights.get(column + 1, row))
  on = (try heights.get(column, row - 1)) - (try heights.get(column, row + 1))
  length = across.hypot(on)
  if length < 5.0 { none } else { (across / length, on / length) }
}

fn arrow(middle: Position, across: F64, on: F64) -> List<List<Position>> {
  (x, y) = middle
  tip = (x + 0.5 * across, y + 0.5 * on)
  left_barb = (x + 0.15 * across - 0.22 * on, y + 0.15 * on + 0.22 * across)
  right_barb = (x + 0.15 * across + 0.22 * on, y + 0.15 * on - 0.22 * across)
  [[(x - 0.5 * across, y - 0.5 * on), tip], [left_barb, tip, right_barb]]
}

pub fn steeper_than(limit: Slope, ground: Ground, frame: Frame) -> Text {
  slopes = square_values(ground, slope => F64(slope else 0))
  path_of(region_above(slopes, F64(limit) + 0.5), frame, shift: 0.5)
}

pub fn unsurveyed(ground: Ground, frame: Frame) -> Text {
  unknown = square_values(ground, slope => if slope is none { 1.0 } else { 0.0 })
  path_of(region_above(unknown, 0.5), frame, shift: 0.5)
}

// Each value stands for the middle of its square, so it's drawn with a shift of half a pace.
fn square_values(ground: Ground, value_of: fn(Slope?) -> F64) -> Grid<F64> {
  Grid.of(extent_of(ground), (column, row) => {
    value_of(ground.terrain?.slope_at(point_at(column, row)))
  })
}

// The regions where the wear is at least each of these percentages of the limit.
pub fn worn_regions(
  percents: [Int],
  green: Green,
  policy: Policy,
  day: Day,
  frame: Frame,
) -> List<Text> {
  wear = Grid.of(extent_of(green.ground), (column, row) => {
    F64(fairness.wear_percent(green, policy, day, point_at(column, row)))
  })

  percents.map(percent => path_of(region_above(wear, F64(percent)), frame))
}

// A dot for each fair place, when it's stroked with round ends.
pub fn fair_dots(green: Green, policy: Policy, day: Day, frame: Frame) -> Text {
  fair = green.ground.places.filter(place => fairness.is_fair(green, policy, day, place.spot))
  fair.map(place => "M{frame.pair(place.spot)}h0").join("")
}

fn extent_of(ground: Ground) -> Extent {
  bounds = ground.outline.bounds
  Extent {
    first_column: bounds.left / pace - 2,
    last_column: bounds.right / pace + 2,
    first_row: bounds.front / pace - 2,
    last_row: bounds.back / pace + 2,
  }
}

fn point_at(column: Int, row: Int) -> Point {
  Point.nearest_to(F64(column * pace), F64(row * pace))
}

fn path_of(lines: [List<Position>], frame: Frame, shift: F64 = 0.0) -> Text {
  var path = ""
  for line in lines {
    for i, (x, y) in line {
      point = Point.nearest_to((x + shift) * F64(pace), (y + shift) * F64(pace))
      path.add("{if i == 0 { "M" } else { "L" }}{frame.pair(point)}")
    }
  }

  path
}
