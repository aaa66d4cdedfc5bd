// A survey as lines of figures, which can be typed or pasted from a spreadsheet. Positions are in
// paces, and heights in centimeters.
import ./geometry { Point, pace }
import ./surface { Height, SpotHeight }

// Lines are numbered from 1.
pub data BadLine { number: Int }

pub fn read_corners(text: Str) -> List<Point> {
  var corners = read_lines(text, figures => {
    [across, on] = figures else return none
    point_of(across, on)
  })

  // A surveyor may close the loop by giving the first point again.
  if corners.size > 1 and corners.first() == corners.last() { corners.pop() }
  corners
}

pub fn read_heights(text: Str) -> List<SpotHeight> {
  read_lines(text, figures => {
    [across, on, centimeters] = figures else return none
    SpotHeight { spot: try point_of(across, on), height: try height_of(centimeters) }
  })
}

fn read_lines<T: Owned>(text: Str, read_line: fn([F64]) -> T?) -> List<T> {
  var items = List<T>()
  for index, line in text.lines() {
    if line.is_blank() { continue }
    figures = figures_in(line) else fail BadLine { number: index + 1 }
    items.push(read_line(figures) else fail BadLine { number: index + 1 })
  }

  items
}

fn figures_in(line: Str) -> List<F64>? {
  var figures = List<F64>()
  for word in line.replace(",", " ").replace(";", " ").words() { figures.push(try word.to_float()) }
  figures
}

// These two give none for a figure that's out of range.
pub fn point_of(across: F64, on: F64) -> Point? {
  Point.at(try (across * F64(pace)).round().to_int(), try (on * F64(pace)).round().to_int())
}

pub fn height_of(centimeters: F64) -> Height? {
  Height.of(try (centimeters * 10.0).round().to_int())
}

pub fn in_centimeters(height: Height) -> F64 { F64(height) / 10.0 }

pub fn write_corners(corners: [Point]) -> Text {
  corners.map(corner => write_point(corner)).join("\n")
}

pub fn write_heights(heights: [SpotHeight]) -> Text {
  heights.map(it => "{write_point(it.spot)}, {write_figure(it.height, 1)}").join("\n")
}

fn write_point(point: Point) -> Text { "{write_figure(point.x, 2)}, {write_figure(point.y, 2)}" }

// Writes a count of tenths or hundredths, with no more decimal places than it needs.
pub fn write_figure(count: Int, places: u8) -> Text {
  if places > 0 and count % 10 == 0 { return write_figure(count / 10, places - 1) }
  (F64(count) / F64(10.pow(places))).to_fixed(places)
}
