// What he does unasked, on his own wall and on a person's.
import ../rules/settings { Settings }
import ../rules/shock { Heft, heft_of }
import ../rules/tally { score_of }
import ../world { World }

const second = 60
const minute = 60 * second
const news = 5

// The blows that land in some ticks.
fn watch(edit world: World, ticks: Int) -> List<Heft> {
  var landed = List<Heft>()
  for _ in 0..ticks {
    world.tick(Settings {})
    for happening in world.happenings {
      if happening is :blow(force) { landed.push(heft_of(force)) }
    }
  }

  landed
}

fn is_mended(world: World) -> Bool { score_of(world.tallies).whole == 12 }

test "a picture that a person has mended keeps every grain, while he taps the rest back" {
  set_time_limit(400s)
  var world = World.new()
  while not world.tallies[news].is_whole() {
    world.obey(:strike(24))
    expect watch(edit world, 90) == [:tap]
  }

  for _ in 0..10 * minute {
    landed = watch(edit world, 1)
    expect world.tallies[news].held == 3072
    expect landed.all(heft => heft == :tap)
    if is_mended(world) { break }
  }

  expect is_mended(world)
}
