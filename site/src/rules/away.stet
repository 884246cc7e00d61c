// Where a set's own grains have got to.
import ./grain { Grain }
import ./screen
import ./sets { SetId }
import ./wall { Wall }

// `count` of a set's grains are in other sets, of which `most_in` has most.
pub data Away { count: Int, most_in: SetId }

// How many of `home`'s grains are astray in `host`, or on their way there.
spec fn lodgers(grains: [Grain], home: SetId, host: Int) -> Int {
  grains.count(grain => grain.home.set == home and grain.set != home and grain.set == host)
}

pub fn away_from(wall: Wall, home: SetId) -> Away? {
  spec total = wall.grains.count(grain => grain.home.set == home and grain.set != home)
  claim (result is none) == (total == 0)
  claim if result is some(away) { away.count == total }

  // No set has more than the one that's named, and none before it has as many.
  claim if result is some(away) {
    every other: SetId {
      lodgers(wall.grains, home, other) + Int(other < away.most_in)
        <= lodgers(wall.grains, home, away.most_in)
    }
  }

  // A set's grains are numbered in one run, so there's no need to go through the rest.
  var counts = List.filled(sets.count, 0)
  for id in home * screen.cell_count..(home + 1) * screen.cell_count {
    invariant every host: SetId { counts[host] == lodgers(wall.grains[..id], home, host) }
    invariant counts.sum()
      == wall.grains[..id].count(other => other.home.set == home and other.set != home)

    grain = wall.grains[id]
    if grain.is_stray() { counts[grain.set] += 1 }
  }

  count = counts.sum()
  if count == 0 { return none }
  Away { count, most_in: first_of_most(counts) }
}

fn first_of_most(counts: [Int]) -> SetId {
  require counts.size == sets.count
  claim every set, count in counts { count + Int(set < result) <= counts[result] }

  var most: SetId = 0
  for set, count in counts {
    if count > counts[most] { most = set }
  }

  most
}

expect first_of_most([0, 3, 0, 0, 7, 0, 7, 0, 0, 0, 0, 7]) == 4
