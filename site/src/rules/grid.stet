// A value for each whole pace over a part of the plan.

// Columns and rows are counted in paces from the plan's origin, and the last of each is included.
pub data Extent { first_column: Line, last_column: Line, first_row: Line, last_row: Line }
pub type Line = Int where -100 <= it <= 100

pub type Grid<T: Copy + Owned> { pub readonly extent: Extent, values: List<T> }

pub fn Grid.of<T: Copy + Owned>(extent: Extent, value_at: fn(Int, Int) -> T) -> Grid<T> {
  claim every column: Int {
    every row: Int {
      if result.get(column, row) is some(value) { identical(value, value_at(column, row)) }
    }
  }

  width = max(0, extent.last_column - extent.first_column + 1)
  depth = max(0, extent.last_row - extent.first_row + 1)
  values = List.filled_by(
    width * depth,
    i => value_at(extent.first_column + i % width, extent.first_row + i / width),
  )
  Grid { extent, values }
}

pub fn Grid.get(self, column: Int, row: Int) -> T? {
  Extent { first_column, last_column, first_row, last_row } = @extent
  if not (first_column <= column <= last_column and first_row <= row <= last_row) { return none }
  @values.get((row - first_row) * (last_column - first_column + 1) + column - first_column)
}
