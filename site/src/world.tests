import ./rules/tally { score_of }

fn World.run(edit self, ticks: Int) {
  for _ in 0..ticks { @tick(Settings {}) }
}

test "he's proud for a moment when a picture comes whole, and not before" {
  var world = World.new()
  while score_of(world.tallies).whole == 0 {
    expect world.repairman.pride == 0
    world.repairman.strike(60)
    world.run(90)
  }

  world.run(30)
  expect world.repairman.pride > 0.9
  world.run(200)
  expect world.repairman.pride < 0.1
}
