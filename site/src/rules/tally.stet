// How each set is getting on.
import ./grain { Grain }
import ./home { grain_count }
import ./screen
import ./sets
import ./wall { Wall }

// These count the grains that are in a set now, wherever their homes are. A stray is also
// counted as heaped or as moving.
pub data Tally { held: Int = 0, heaped: Int = 0, moving: Int = 0, strays: Int = 0 }

pub fn Tally.is_whole(self) -> Bool { @held == screen.cell_count }

// This takes in the strays, which a Score counts apart from the loose grains.
pub fn Tally.unheld(self) -> Int { @heaped + @moving }

pub spec fn is_tally_of(tally: Tally, set: Int, grains: [Grain]) -> Bool {
  tally.held == grains.count(grain => grain.set == set and grain.is_held())
    and tally.heaped == grains.count(grain => grain.set == set and grain.state is :heaped(_))
    and tally.moving == grains.count(grain => grain.set == set and grain.is_moving())
    and tally.strays == grains.count(grain => grain.set == set and grain.home.set != set)
}

pub fn tally_sets(wall: Wall) -> List<Tally> {
  claim result.size == sets.count
  claim every set, tally in result { is_tally_of(tally, set, wall.grains) }

  // The score counts each grain once.
  claim result.sum(tally => tally.held) == wall.grains.count(grain => grain.is_held())
  claim result.sum(tally => tally.strays) == wall.grains.count(grain => grain.set != grain.home.set)
  claim result.sum(tally => tally.held + tally.heaped + tally.moving) == grain_count

  var tallies = List.filled(sets.count, Tally {})
  for done, grain in wall.grains {
    invariant tallies.sum(other => other.held + other.heaped + other.moving) == done

    edit tally = tallies[grain.set]
    if grain.is_stray() { tally.strays += 1 }
    match grain.state {
      :held(_) => tally.held += 1
      :heaped(_) => tally.heaped += 1
      else => tally.moving += 1
    }
  }

  tallies
}

// How many pictures are whole, and then how many grains are held, loose in their own set, or in
// another.
pub data Score { whole: Int = 0, held: Int = 0, loose: Int = 0, strays: Int = 0 }

pub fn score_of(tallies: [Tally]) -> Score {
  claim result.held + result.loose + result.strays
    == tallies.sum(tally => tally.held + tally.heaped + tally.moving)

  Score {
    whole: tallies.count(tally => tally.is_whole()),
    held: tallies.sum(tally => tally.held),
    loose: tallies.sum(tally => tally.unheld() - tally.strays),
    strays: tallies.sum(tally => tally.strays),
  }
}

test "a stray is counted once, and doesn't stop a picture from being whole" {
  tallies = [Tally { held: 3072, heaped: 5, strays: 5 }, Tally { held: 3060, heaped: 4, moving: 3 }]
  expect score_of(tallies) == Score { whole: 1, held: 6132, loose: 7, strays: 5 }
}
