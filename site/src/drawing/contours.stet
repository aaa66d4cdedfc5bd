// Lines and regions at one level of a grid, found by marching squares. Positions are in paces.
import ../rules/grid { Grid }

pub type Position = (F64, F64)

// A corner of the part of a square that's above the level.
type Vertex { position: Position, is_on_level: Bool }

// The pieces of the line along which the values equal `level`.
pub fn lines_at(grid: Grid<F64>, level: F64) -> List<List<Position>> {
  var lines = List<List<Position>>()
  for part in parts_above(grid, level) {
    for i, vertex in part {
      next = part[(i + 1) % part.size]
      if vertex.is_on_level and next.is_on_level { lines.push([vertex.position, next.position]) }
    }
  }

  lines
}

// Polygons that together cover wherever the values are at `level` or above it.
pub fn region_above(grid: Grid<F64>, level: F64) -> List<List<Position>> {
  parts_above(grid, level).map(part => part.map(vertex => vertex.position))
}

fn parts_above(grid: Grid<F64>, level: F64) -> List<List<Vertex>> {
  var parts = List<List<Vertex>>()
  for row in grid.extent.first_row..grid.extent.last_row {
    for column in grid.extent.first_column..grid.extent.last_column {
      part = part_of_square(grid, column, row, level)
      if not part.is_empty() { parts.push(part) }
    }
  }

  parts
}

const corners = [(0, 0), (1, 0), (1, 1), (0, 1)]

// Goes round a square, keeping its high corners and the points where its sides pass the level.
fn part_of_square(grid: Grid<F64>, column: Int, row: Int, level: F64) -> List<Vertex> {
  var part = List<Vertex>()
  for i in 0..4 {
    (from, to) = (corners[i], corners[(i + 1) % 4])
    here = grid.get(column + from.0, row + from.1) else panic("the square is in the grid")
    there = grid.get(column + to.0, row + to.1) else panic("the square is in the grid")
    (x, y) = (F64(column + from.0), F64(row + from.1))

    if here >= level { part.push(Vertex { position: (x, y), is_on_level: false }) }
    if (here >= level) != (there >= level) {
      along = (level - here) / (there - here)
      position = (x + along * F64(to.0 - from.0), y + along * F64(to.1 - from.1))
      part.push(Vertex { position, is_on_level: true })
    }
  }

  part
}
