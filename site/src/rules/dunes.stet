// The shape of the heap at the bottom of each screen.
import ./screen { Column, Point }
import ./sets { SetId }

// A heap is several grains thick from front to back, so a whole picture fills 3/8 of its screen.
const grain_height = screen.cell * 3 / 8

// A grain rolls off a column that's this many grains deeper than the next.
const steepest_drop = 2
const longest_roll = 16

pub const column_count = sets.count * screen.columns

pub type Dunes { depths: List<Size> } where depths.size == column_count

pub fn Dunes.new() -> Dunes { Dunes { depths: List.filled(column_count, 0) } }

// Numbers all the columns of all the screens.
pub fn index_of(set: SetId, column: Column) -> Int { set * screen.columns + column }

// How many grains lie in a column.
pub fn Dunes.depth(self, set: SetId, column: Column) -> Size { @depths[index_of(set, column)] }

pub fn Dunes.surface(self, set: SetId, column: Column) -> Int { @depth(set, column) * grain_height }

// Drops a grain on a column, lets it roll downhill, and returns where it stops.
pub fn Dunes.add(edit self, set: SetId, landing: Column) -> Point {
  claim every other: SetId {
    every place: Column {
      @depth(other, place)
        == (old self).depth(other, place) + Int(other == set and place == result.column())
    }
  }

  var column = landing
  for _ in 0..longest_roll { column = @downhill_from(set, column) else break }

  y = @surface(set, column) + grain_height / 2
  @depths[index_of(set, column)] += 1
  screen.nearest_point(screen.middle_of(column, 0).x, y)
}

fn Dunes.downhill_from(self, set: SetId, column: Column) -> Column? {
  (left, right) = (max(column - 1, 0), min(column + 1, screen.columns - 1))
  lower = if @depth(set, left) < @depth(set, right) { left } else { right }
  if @depth(set, column) - @depth(set, lower) >= steepest_drop { lower } else { none }
}

// Records that every grain in some columns has left the ground. `lifted` says so for each column.
pub fn Dunes.clear(edit self, lifted: [Bool]) {
  require lifted.size == column_count
  claim every index, is_lifted in lifted {
    @depths[index] == if is_lifted { 0 } else { (old @depths)[index] }
  }

  for index, is_lifted in lifted {
    if is_lifted { @depths[index] = 0 }
  }
}

test "grains poured on one spot spread into a cone, and stay in their screen" {
  var dunes = Dunes.new()
  for _ in 0..18 { _ = dunes.add(1, 10) }
  for _ in 0..12 { _ = dunes.add(1, 0) }

  expect List.filled_by(14, column => dunes.depth(1, column))
    == [6, 4, 2, 0, 0, 0, 0, 0, 2, 4, 6, 4, 2, 0]
  expect dunes.depth(0, 63) == 0
}
