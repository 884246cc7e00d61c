// The inside of a screen. A picture has one cell for each grain, and grains move in much finer
// steps, so that their motion can be kept in whole numbers.

pub const columns = 64
pub const rows = 48
pub const cell_count = columns * rows
pub const cell = 256
pub const width = columns * cell
pub const height = rows * cell

pub type Column = Int where 0 <= it < columns
pub type Row = Int where 0 <= it < rows
pub type X = Int where 0 <= it < width
pub type Y = Int where 0 <= it < height

// No Point is outside the screen. Rows and y both count up from the bottom.
pub data Point { x: X, y: Y }

pub fn nearest_point(x: Int, y: Int) -> Point {
  Point { x: x.clamp(0, width - 1), y: y.clamp(0, height - 1) }
}

pub fn middle_of(column: Column, row: Row) -> Point {
  Point { x: column * cell + cell / 2, y: row * cell + cell / 2 }
}

pub fn Point.column(self) -> Column { @x / cell }

pub fn Point.is_within(self, reach: Int, other: Point) -> Bool {
  (@x - other.x).abs() <= reach and (@y - other.y).abs() <= reach
}

// Whether any place on the straight way between two points is within reach of a goal.
pub spec fn comes_within(from: Point, to: Point, reach: Int, goal: Point) -> Bool {
  opaque
  any share: Share { is_within_after(share, from, to, reach, goal) }
}

// A fraction from 0 to 1.
data Share { part: Int, whole: Int } where 0 <= part <= whole and whole > 0

spec fn is_within_after(share: Share, from: Point, to: Point, reach: Int, goal: Point) -> Bool {
  (part, whole) = (share.part, share.whole)
  ((from.x - goal.x) * whole + (to.x - from.x) * part).abs() <= reach * whole
    and ((from.y - goal.y) * whole + (to.y - from.y) * part).abs() <= reach * whole
}

// Where something that was headed for (x, y) ends up, after bouncing off the sides and the top.
pub fn rebound(x: Int, y: Int) -> Point {
  nearest_point(min(x.abs(), 2 * width - x.abs()), min(y, 2 * height - y))
}

expect rebound(-300, height + 500) == Point { x: 300, y: height - 500 }
expect rebound(width + 300, -500) == Point { x: width - 300, y: 0 }
