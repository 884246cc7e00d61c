import ./rules/dice { Dice }
import ./rules/home { Home }
import ./rules/tally { score_of }
import ./test_helpers/ticking { run }

test "he's proud for a moment when a picture comes whole, and not before" {
  var world = World.new()
  world.obey(:work_alone(false))
  while score_of(world.tallies).whole == 0 {
    expect world.repairman.pride == 0
    world.repairman.strike(60, :himself)
    run(edit world, 90)
  }

  run(edit world, 30)
  expect world.repairman.pride > 0.9
  run(edit world, 200)
  expect world.repairman.pride < 0.1
}

fn World.seconds_to_mend(edit self, settings: Settings) -> Int {
  start = @ticks
  while score_of(@tallies).whole < sets.count and @ticks - start < 60 * 600 { @tick(settings) }
  (@ticks - start) / 60
}

test "left alone, he mends the whole wall in minutes, and then gives it one more for luck" {
  set_time_limit(240s)
  var world = World.new()
  expect world.seconds_to_mend(Settings {}) == 315
  run(edit world, 1100)
  expect score_of(world.tallies).whole == 12 and world.repairman.pride > 0.99
  run(edit world, 400)
  expect score_of(world.tallies).strays > 500
}

test "left alone, he stops to admire a picture before he moves on" {
  var world = World.new()
  while score_of(world.tallies).whole == 0 { run(edit world, 1) }
  run(edit world, 120)
  expect world.repairman.pride > 0.99 and world.repairman.target.set == 5
}

test "he drops his own wind-up when a person points, and waits for them" {
  var world = World.new()
  run(edit world, 140)
  expect world.repairman.force() is not none
  before = world.tallies
  world.obey(:point(vec2(100, 100)))
  run(edit world, 590)
  expect world.tallies == before and world.repairman.target.set == 0

  // After ten seconds he goes back to work.
  run(edit world, 20)
  expect world.repairman.is_busy()
}

test "a click is a tap, even if he was winding up for a thump of his own" {
  var world = World.new()
  run(edit world, 155)
  expect (world.repairman.force() else 0) > 30
  world.obey(:wind_up)
  world.obey(:let_fly)
  expect run(edit world, 60).happenings == [:blow(20)]
}

test "he never lets fly for a person who's still holding" {
  var world = World.new()
  before = world.tallies
  world.obey(:wind_up)
  run(edit world, 900)
  expect world.tallies == before and world.repairman.force() == 100
}

test "each wallop lands within a second and a half, while the last ones bounce the sets about" {
  set_time_limit(120s)
  lively = Settings { gravity: 0, springiness: 100 }
  var world = World.new(), dice = Dice.new(3, 0)
  for _ in 0..30 {
    world.obey(:point(vec2(F32(dice.between(0, 1640)), F32(dice.between(0, 900)))))
    world.obey(:strike(100))
    for _ in 0..90 {
      world.tick(lively)
      if world.happenings.has(:blow(100)) { break }
    }

    expect world.happenings.has(:blow(100))
  }
}

test "the close-up stays on the set that he's stepped to, as an earlier tap lands" {
  var world = World.new()
  for order in [Order.strike(24), :step(1, 0), :step(1, 0)] { world.obey(order) }
  run(edit world, 60)
  expect world.repairman.target.set == 7 and target_at(world.focus()).set == 7
}

test "the shop opens with thousands of grains heaped in every set" {
  expect World.new().tallies.all(tally => tally.heaped >= 2000 and tally.held > 0)
}

test "each blow and each mended picture is announced once" {
  var world = World.new(), heard = List<Happening>()
  world.obey(:work_alone(false))
  for _ in 0..9 {
    world.obey(:strike(60))
    heard += run(edit world, 100).happenings
  }

  expect heard.count(happening => happening == :blow(60)) == 9
  expect heard.filter(happening => happening is :mended(_)) == [:mended(5)]
}

test "each grain has the color of its home, in the program that's on its own set" {
  world = World.new()
  pictures = world.televisions.map(television => television.program.colors())
  for grain in world.wall.grains {
    Home { set, column, row } = grain.home
    expect grain.color == pictures[set][row * 64 + column]
  }
}

test "he lands all three blows that are waiting, while he's allowed to work alone" {
  var world = World.new()
  run(edit world, 140)
  for force in [30, 40, 50] { world.obey(:strike(force)) }
  world.obey(:work_alone(true))
  expect run(edit world, 50).happenings == [:blow(30), :blow(40), :blow(50)]
}
