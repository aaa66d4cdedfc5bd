// A value for each whole pace over a part of the plan.

// Columns and rows are counted in paces from the plan's origin, and the last of each is included.
pub data Extent { first_column: Line, last_column: Line, first_row: Line, last_row: Line }
pub type Line = Int where -100 <= it <= 100

pub type Grid<T: Copy + Owned> { pub readonly extent: Extent, values: List<T> }

pub fn Grid.of<T: Copy + Owned>(extent: Extent, value_at: fn(Int, Int) -> T) -> Grid<T> {
  var values = List<T>()
  for row in extent.first_row..=extent.last_row {
    for column in extent.first_column..=extent.last_column { values.push(value_at(column, row)) }
  }

  Grid { extent, values }
}

pub fn Grid.get(self, column: Int, row: Int) -> T? {
  Extent { first_column, last_column, first_row, last_row } = @extent
  if not (first_column <= column <= last_column and first_row <= row <= last_row) { return none }
  @values.get((row - first_row) * (last_column - first_column + 1) + column - first_column)
}
