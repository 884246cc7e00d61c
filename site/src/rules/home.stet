// A grain's proper place, which is one cell of one set's picture.
import ./screen { Column, Point, Row }
import ./sets { SetId }

pub const grain_count = sets.count * screen.cell_count

pub type GrainId = Int where 0 <= it < grain_count

pub data Home { set: SetId, column: Column, row: Row }

pub fn home_of(id: GrainId) -> Home {
  Home {
    set: id / screen.cell_count,
    column: id % screen.columns,
    row: id % screen.cell_count / screen.columns,
  }
}

pub fn Home.owner(self) -> GrainId { @set * screen.cell_count + @row * screen.columns + @column }

pub fn Home.point(self) -> Point { screen.middle_of(@column, @row) }

// A picture tears into ragged scraps, each about seven cells wide. This numbers them.
pub fn Home.scrap(self) -> Int {
  across = (@column + zigzag(@row, 4)) / 7
  up = (@row + zigzag(@column, 3) + across * 2) / 6
  (@set * 16 + across) * 16 + up
}

fn zigzag(n: Int, height: Int) -> Int { (n % (2 * height) - height).abs() }

// Every cell of every picture is home to one grain, and to no other.
pub proof fn has_one_owner(home: Home, id: GrainId) {
  claim (home_of(id) == home) == (id == home.owner())
}
