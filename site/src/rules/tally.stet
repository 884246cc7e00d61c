// How each set is getting on.
import ./screen
import ./sets
import ./wall { Wall }

// These count the grains that are in a set now, wherever their homes are. A stray is also
// counted as heaped or as moving.
pub data Tally { held: Int = 0, heaped: Int = 0, moving: Int = 0, strays: Int = 0 }

pub fn Tally.is_whole(self) -> Bool { @held == screen.cell_count }

pub fn Tally.loose(self) -> Int { @heaped + @moving }

pub fn tally_sets(wall: Wall) -> List<Tally> {
  var tallies = List.filled(sets.count, Tally {})
  for grain in wall.grains {
    edit tally = tallies[grain.set]
    if grain.is_stray() { tally.strays += 1 }
    match grain.state {
      :held(_) => tally.held += 1
      :heaped(_) => tally.heaped += 1
      else => tally.moving += 1
    }
  }

  tallies
}
