// Whether a grain of the first set catches on its way from here to the floor.
fn is_caught(column: Column, row: screen.Row, state: State, settings: Settings) -> Bool {
  var grain = Grain { home: Home { set: 0, column, row }, color: 0, set: 0, state }
  var heaps = Dunes.new()
  while grain.is_moving() { grain.advance(settings, edit heaps) }
  grain.is_held()
}

test "a fast leap catches, though it goes right through its home between two ticks" {
  heavy = Settings { gravity: 100, cling: 0 }
  leap = Leap.new(Point { x: 2688, y: 48 }, Point { x: 4500, y: 6200 }, pull_of(heavy.gravity))
  expect is_caught(10, 1, :leaping(leap), heavy)
  expect not is_caught(9, 2, :leaping(leap), heavy)
}

test "a slanting fall catches, though it's only within reach of its home between two ticks" {
  fall = Fall { at: Point { x: 2888, y: 3088 }, drift: 200, speed: 400 }
  expect is_caught(10, 10, :falling(fall), Settings {})
  expect not is_caught(10, 8, :falling(fall), Settings {})
}
