import ./settings { Settings }
import ./shock { Blow }

test "a grain that's between sets counts where it's going" {
  var wall = Wall.new(List.filled(36_864, 0), _ => true)
  expect away_from(wall, 6) is none
  wall.strike(Blow { set: 6, force: 100 }, 50)
  for _ in 0..20 { wall.tick(Settings {}) }
  expect wall.grains.all(grain => not grain.is_stray() or grain.state is :crossing(_, _))
  expect away_from(wall, 6) == Away { count: 1362, most_in: 5 }
  expect away_from(wall, 0) is none
}
