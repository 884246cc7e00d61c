import ./tally { tally_sets }

fn numbered_wall(is_held: fn(Home) -> Bool) -> Wall {
  Wall.new(List.filled_by(grain_count, id => u32(id)), is_held)
}

fn Wall.settle(edit self, settings: Settings) {
  while not @shocks.is_empty() or @grains.any(grain => grain.is_moving()) { @tick(settings) }
}

fn Wall.strike_and_settle(edit self, blow: Blow, settings: Settings = Settings {}) {
  @strike(blow, settings.springiness)
  @settle(settings)
}

fn Wall.percent_held(self, set: Int) -> Int { tally_sets(self)[set].held * 100 / screen.cell_count }

// How much of a heap some blows raise.
fn percent_raised(blows: Int, force: shock.Force, settings: Settings = Settings {}) -> Int {
  var wall = numbered_wall(home => home.set != 5)
  for _ in 0..blows { wall.strike_and_settle(Blow { set: 5, force }, settings) }
  wall.percent_held(5)
}

test "three good blows raise about half a picture, and three taps far less" {
  expect 40 <= percent_raised(3, 55) <= 65
  expect 1 <= percent_raised(3, 20) <= 20
}

test "light gravity and a tight cling each help a picture up" {
  usual = percent_raised(2, 40)
  expect percent_raised(2, 40, Settings { gravity: 100 }) < usual
  expect percent_raised(2, 40, Settings { gravity: 0 }) > usual
  expect percent_raised(2, 40, Settings { cling: 0 }) < usual
  expect percent_raised(2, 40, Settings { cling: 100 }) > usual
}
