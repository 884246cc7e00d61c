// The proof that a slip of the hand need cost nothing, however long a person takes to notice it.
import ./rules/settings { Settings }
import ./world { World }

// A person's last blow is about to land. Once it has, the shop runs on for a tick with each of the
// `later` sliders, whether or not he works alone, and they take it back. Returns false if the blow
// doesn't land in this tick.
pub fn slip_and_take_back(edit world: World, sliders: Settings, later: [Settings]) -> Bool {
  require world.asked_count() == 1 and world.repairman.blows.size == 1
  claim result or world.repairman.blows == old world.repairman.blows
  claim if result {
    identical(world.wall, old world.wall) and not world.can_take_back()
  }

  if world.tick(sliders) is none { return false }
  for settings in later {
    invariant world.asked_count() == 0
    invariant world.snapshot is some(earlier) and identical(earlier.wall, old world.wall)

    world.tick(settings)
  }

  world.obey(:take_back)
  true
}
