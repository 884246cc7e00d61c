import ./patience { Tap, mend_by_tapping }
import ./tally { tally_sets }

fn numbered_wall(is_held: fn(Home) -> Bool) -> Wall {
  Wall.new(List.filled_by(grain_count, id => u32(id)), is_held)
}

fn Wall.settle(edit self, settings: Settings) {
  while not @shocks.is_empty() or @grains.any(grain => grain.is_moving()) { @tick(settings) }
}

fn Wall.strike_and_settle(edit self, blow: Blow, settings: Settings = Settings {}) {
  @strike(blow, settings.springiness)
  @settle(settings)
}

fn Wall.percent_held(self, set: Int) -> Int { tally_sets(self)[set].held * 100 / screen.cell_count }

// How much of a heap some blows raise.
fn percent_raised(blows: Int, force: shock.Force, settings: Settings = Settings {}) -> Int {
  var wall = numbered_wall(home => home.set != 5)
  for _ in 0..blows { wall.strike_and_settle(Blow { set: 5, force }, settings) }
  wall.percent_held(5)
}

test "three good blows raise about half a picture, and three taps far less" {
  expect 40 <= percent_raised(3, 55) <= 65
  expect 1 <= percent_raised(3, 20) <= 20
}

test "light gravity and a tight cling each help a picture up" {
  usual = percent_raised(2, 40)
  expect percent_raised(2, 40, Settings { gravity: 100 }) < usual
  expect percent_raised(2, 40, Settings { gravity: 0 }) > usual
  expect percent_raised(2, 40, Settings { cling: 0 }) < usual
  expect percent_raised(2, 40, Settings { cling: 100 }) > usual
}

fn whole_wall_after(blow: Blow, settings: Settings = Settings {}) -> Wall {
  var wall = numbered_wall(_ => true)
  wall.strike_and_settle(blow, settings)
  wall
}

test "a thump spares its own picture, and shakes near ones more than far ones" {
  wall = whole_wall_after(Blow { set: 4, force: 70 })
  expect wall.percent_held(4) == 100
  expect 30 < wall.percent_held(5) < wall.percent_held(6) < wall.percent_held(7)
  expect not wall.grains.any(grain => grain.is_stray())
}

test "stiff shelves and a tight cling each protect the neighbors" {
  thump = Blow { set: 4, force: 60 }
  usual = whole_wall_after(thump).percent_held(5)
  expect whole_wall_after(thump, Settings { springiness: 0 }).percent_held(5) > usual
  expect whole_wall_after(thump, Settings { springiness: 100 }).percent_held(5) < usual
  expect whole_wall_after(thump, Settings { cling: 100 }).percent_held(5) > usual
  expect whole_wall_after(thump, Settings { cling: 0 }).percent_held(5) < usual
}

test "a wallop throws grains into the next set, away from the fist" {
  wall = whole_wall_after(Blow { set: 5, offset: -120, force: 100 })
  thrown = wall.grains.filter(grain => grain.home.set == 5 and grain.is_stray())
  expect thrown.size > 500 and thrown.all(grain => grain.set == 6)
}

test "a tap sends most of a set's strays home" {
  var wall = whole_wall_after(Blow { set: 5, offset: -120, force: 100 })
  before = tally_sets(wall)[6].strays
  wall.strike_and_settle(Blow { set: 6, force: 20 })
  expect 0 < tally_sets(wall)[6].strays < before * 2 / 3
}

fn Wall.suffer_a_beating(edit self, settings: Settings) {
  var dice = Dice.new(7, 0)
  for _ in 0..40 {
    blow = Blow {
      set: dice.between(0, 11),
      offset: dice.between(-120, 120),
      force: dice.between(50, 100),
    }

    @strike(blow, settings.springiness)
    for _ in 0..dice.between(0, 25) { @tick(settings) }
  }

  @settle(settings)
}

test "after many overlapping blows, each dune is as deep as the grains that lie in it" {
  var wall = numbered_wall(home => home.row < 20)
  wall.suffer_a_beating(Settings {})
  var counts = List.filled(dunes.column_count, 0)
  for grain in wall.grains {
    if grain.state is :heaped(at) { counts[dunes.index_of(grain.set, at.column())] += 1 }
  }

  for index, count in counts {
    expect wall.dunes.depth(index / screen.columns, index % screen.columns) == count
  }
}

test "tapping mends a beaten wall, even with the sliders at their worst" {
  set_time_limit(120s)
  worst = Settings { gravity: 100, springiness: 100, cling: 0 }
  var wall = numbered_wall(home => home.row < 20)
  wall.suffer_a_beating(worst)
  expect wall.grains.count(grain => grain.is_stray()) > 5000
  mend_by_tapping(edit wall, Tap { offset: 120, force: 20 }, worst)
  expect tally_sets(wall).all(tally => tally.is_whole() and tally.unheld() == 0)
  expect wall.grains.all(grain => grain.color == grain.home.owner())
}

test "a heap that's shaken again and again still lies in dunes" {
  var wall = numbered_wall(home => home.set != 5)
  for blow in 0..8 {
    wall.strike_and_settle(Blow { set: 4 + blow % 2 * 2, force: 60 })
  }

  depths = List.filled_by(40, k => wall.dunes.depth(5, k + 12)).sorted()
  expect depths[39] > depths[0] + 15
}
