// A run of wallops, which is the most work that the shop is ever given.
import test_tabs { wait }
import ./engine
import ./rules/grain { Grain }
import ./rules/settings { Percent, Settings }
import ./rules/tally { Score, score_of }
import ./shop/spray { pane_of }
import ./world { World }
import ./test_helpers/tabs { counts, look, open_shop }

// The key 3 is pressed thirty times, once every 20 ticks. `look` sees the shop after each tick.
fn run_wallops(springiness: Percent, ticks: Int, look: fn(World)) -> Score {
  var world = World.new()
  world.obey(:work_alone(false))
  for tick in 0..ticks {
    if tick < 600 and tick % 20 == 0 { world.obey(:strike(100)) }
    world.tick(Settings { springiness })
    look(world)
  }

  score_of(world.tallies)
}

fn stir_in(edit hash: u32, grains: [Grain]) {
  for grain in grains {
    at = grain.at()
    for part in [grain.set, at.x, at.y, grain.aim, Int(grain.is_held())] {
      hash = (hash ^ u32(part)) *% 16_777_619
    }
  }
}

// The hash is of every grain at every tick. Making a tick cheaper must leave it as it is.
test "thirty wallops take each grain along the same path as ever" {
  set_time_limit(240s)
  (springiness, score, paths) = each(
    (50, Score { held: 5885, loose: 24_960, strays: 6019 }, 1_977_584_755),
    (100, Score { held: 876, loose: 22_427, strays: 13_561 }, 1_026_490_645),
  )
  var hash: u32 = 0
  expect run_wallops(springiness, 1500, world => stir_in(edit hash, world.wall.grains)) == score
  expect hash == paths
}

test "thirty wallops leave the same counts on the page, where the wall is in Wasm" with test_tabs {
  set_time_limit(240s)
  (springiness, expected) = each(("50", [5885, 24_960, 6019]), ("100", [876, 22_427, 13_561]))
  tab = open_shop()
  tab.type("Springiness", springiness)

  // Each frame then has five ticks, and there's a press at every fourth frame.
  tab.set_frame_rate(12)
  wait(1040ms)
  for _ in 0..10 {
    for gap in [333ms, 334ms, 333ms] {
      tab.press("3")
      wait(gap)
    }
  }

  wait(15s)
  expect counts(tab) == expected
}

// site/test/wallop_cost.mjs counts the work of this, and of `run_wallops`.
fn pack_for_gpu(world: World) { _ = engine.pack(world.wall, world.televisions.map(pane_of)) }
