import ../controls { target_at }
import ../engine
import ../world { World }
import ../test_helpers/ticking { run }

test "each thrown grain is drawn in its color, from the set that it left to the one that it joins" {
  var world = World.new(), departures = 0, arrivals = 0
  world.obey(:strike(100))
  for _ in 0..120 {
    run(edit world, 1)
    thrown = world.wall.grains.filter(grain => grain.state is :crossing(_, _))
    (_, specks) = engine.pack(world.wall, world.televisions.map(pane_of))
    expect specks.colors == thrown.map(grain => grain.color)
    for k, grain in thrown {
      :crossing(from, leap) = grain.state else panic("it was thrown")
      if leap.ticks_left == leap.ticks - 1 {
        expect target_at(speck_at(specks.places, k)).set == from
        departures += 1
      } else if leap.ticks_left == 0 {
        expect target_at(speck_at(specks.places, k)).set == grain.set
        arrivals += 1
      }
    }
  }

  expect departures > 1000 and arrivals > 1000
}

test "a pane puts each point where its set does, while a wallop rocks them" {
  var world = World.new()
  world.obey(:strike(100))
  run(edit world, 20)
  for television in world.televisions {
    for point in [screen.middle_of(0, 47), screen.middle_of(63, 0), screen.middle_of(40, 30)] {
      expect (pane_of(television).place_of(point) - television.place_of(point)).length() < 0.01
    }
  }
}
