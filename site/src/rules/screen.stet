// The inside of a screen. A picture has one cell for each grain, and grains move in much finer
// steps, so that their motion can be kept in whole numbers.

pub const columns = 64
pub const rows = 48
pub const cell_count = columns * rows
pub const cell = 256
pub const width = columns * cell
pub const height = rows * cell

pub type Column = Int where 0 <= it < columns
pub type Row = Int where 0 <= it < rows
pub type X = Int where 0 <= it < width
pub type Y = Int where 0 <= it < height

// No Point is outside the screen. Rows and y both count up from the bottom.
pub data Point { x: X, y: Y }

pub fn nearest_point(x: Int, y: Int) -> Point {
  Point { x: x.clamp(0, width - 1), y: y.clamp(0, height - 1) }
}

pub fn middle_of(column: Column, row: Row) -> Point {
  Point { x: column * cell + cell / 2, y: row * cell + cell / 2 }
}

pub fn Point.column(self) -> Column { @x / cell }

pub fn Point.is_within(self, reach: Int, other: Point) -> Bool {
  (@x - other.x).abs() <= reach and (@y - other.y).abs() <= reach
}

// Where something that was headed for (x, y) ends up, after bouncing off the sides and the top.
pub fn rebound(x: Int, y: Int) -> Point {
  nearest_point(min(x.abs(), 2 * width - x.abs()), min(y, 2 * height - y))
}

expect rebound(-300, height + 500) == Point { x: 300, y: height - 500 }
expect rebound(width + 300, -500) == Point { x: width - 300, y: 0 }
