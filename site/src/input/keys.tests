import shading { vec2 }
import ../controls { target_at }
import ../repairman/repairman { Target }
import ../world { World }
import ../test_helpers/places { place_on }

// Every place that some run of keys aims him at, from the middle of the news.
fn reached_by_keys() -> List<Target> {
  var world = World.new(), done = 0
  var reached: List<Target> = [Target { set: 5 }]
  while done < reached.size {
    Target { set, offset } = reached[done]
    for command in commands {
      world.obey(:point(place_on(set, offset: offset)))
      world.obey(command.id)
      if not reached.has(world.repairman.target) { reached.push(world.repairman.target) }
    }

    done += 1
  }

  reached
}

test "the keys can aim him within half a fist of anywhere that a pointer can" {
  reached = reached_by_keys()
  for y in [200, 480, 760] {
    for x in 0..=1640 {
      wanted = target_at(vec2(F32(x), F32(y)))
      expect reached.any(aim => aim.set == wanted.set and (aim.offset - wanted.offset).abs() <= 15)
    }
  }
}
