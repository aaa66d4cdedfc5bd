// The shape of the ground between the spot heights. It's a thin plate spline: the surface that a
// sheet of springy metal would take if it were held at each height, so it bends no more than the
// survey makes it.
import json { Json }
import ./geometry { Point, pace }

// Heights are in millimeters, above any datum.
pub type Height = Int where -10_000_000 <= it <= 10_000_000

pub data SpotHeight { spot: Point, height: Height }
pub SpotHeight is Json

// Each anchor bends the sheet by its weight, on top of a plane. Positions here are in paces.
type Anchor { x: F64, y: F64, weight: F64 }
pub type Surface { anchors: List<Anchor>, level: F64, rise_across: F64, rise_on: F64 }

// Gives none unless there are three heights that aren't in a line.
pub fn Surface.through(heights: [SpotHeight]) -> Surface? {
  if are_in_line(heights) { return none }

  var anchors =
    heights.map(it => Anchor { x: in_paces(it.spot.x), y: in_paces(it.spot.y), weight: 0.0 })
  answers = try solve(equations(anchors, heights))
  for i in 0..anchors.size { anchors[i].weight = answers[i] }

  [level, rise_across, rise_on] = answers[anchors.size..] else panic("a plane has three unknowns")
  Surface { anchors, level, rise_across, rise_on }
}

// The height in millimeters, at a position in paces.
pub fn Surface.height_at(self, x: F64, y: F64) -> F64 {
  var height = @level + @rise_across * x + @rise_on * y
  for anchor in @anchors { height += anchor.weight * anchor.bend_at(x, y) }
  height
}

pub fn in_paces(length: Int) -> F64 { F64(length) / F64(pace) }

fn Anchor.bend_at(self, x: F64, y: F64) -> F64 {
  squared = (x - @x) * (x - @x) + (y - @y) * (y - @y)
  if squared == 0.0 { 0.0 } else { squared * squared.ln() }
}

// Heights that stray less than a pace from one line say too little about the fall across it.
fn are_in_line(heights: [SpotHeight]) -> Bool {
  first = heights.first()?.spot else return true
  from = heights.max_by(it => it.spot.distance_squared(first))?.spot else return true
  to = heights.max_by(it => it.spot.distance_squared(from))?.spot else return true
  line = geometry.Segment { from, to }
  heights.all(it => line.distance_squared(it.spot) < pace * pace)
}

// The sheet passes through each height, and the anchors' weights neither lift it nor tilt it. Each
// row has a factor for every unknown, and then its total.
fn equations(anchors: [Anchor], heights: [SpotHeight]) -> List<List<F64>> {
  var rows = List<List<F64>>()
  for i, anchor in anchors {
    bends = anchors.map(other => other.bend_at(anchor.x, anchor.y))
    rows.push(bends + [1.0, anchor.x, anchor.y, F64(heights[i].height)])
  }

  rows.push(anchors.map(_ => 1.0) + [0.0; 4])
  rows.push(anchors.map(anchor => anchor.x) + [0.0; 4])
  rows.push(anchors.map(anchor => anchor.y) + [0.0; 4])
  rows
}

// Gauss-Jordan elimination, taking the largest pivot each time. It gives none if the equations have
// no single answer.
fn solve(take equations: List<List<F64>>) -> List<F64>? {
  var rows = equations
  size = rows.size
  for column in 0..size {
    for row in column + 1..size {
      if rows[row][column].abs() > rows[column][column].abs() { rows.swap(row, column) }
    }

    pivot = copy rows[column]
    if pivot[column].abs() < 1e-12 { return none }
    for row in 0..size {
      if row == column { continue }
      edit factors = rows[row]
      scale = factors[column] / pivot[column]
      for i in column..=size { factors[i] -= scale * pivot[i] }
    }
  }

  List.filled_by(size, i => rows[i][size] / rows[i][i])
}
