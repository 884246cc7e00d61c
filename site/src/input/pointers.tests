import ../rules/dice { Dice }
import ../rules/shock { Blow }
import ../world { World }
import ./input { while_paused }
import ../test_helpers/ticking { run }
import ../test_helpers/places { place_on }

data Press { pointer: Int, set: Int, ticks: Int = 0 }

fn Press.blow(self) -> Blow {
  Blow { set: @set, force: (10 + @ticks * 5 / 6).clamp(20, 100) }
}

// The gestures come in any order, so some presses overlap, and some are never heard to end.
test "a blow lands just when the latest press ends, where it is, and as hard as it was held" {
  set_time_limit(180s)
  var world = World.new(), pointers = Pointers.new(), dice = Dice.new(1, 0)
  var latest: Press? = none
  var blow_count = 0
  world.obey(:work_alone(false))
  for _ in 0..600 {
    (pointer, set, is_paused) = (dice.between(1, 2), dice.between(0, 11), dice.chance(20))
    place = place_on(set)
    gestures: List<Gesture> = [
      :down(place),
      :down(place),
      :move(place),
      :move(place),
      :up,
      :up,
      :cancel,
    ]
    gesture = gestures[dice.between(0, 6)]
    orders = pointers.hear(pointer, gesture)
    heeded = if is_paused { orders.filter_map(while_paused) } else { orders }
    for order in heeded { world.obey(order) }

    var due = List<Blow>()
    if gesture is :down(_) {
      latest = Press { pointer, set }
    } else if latest is some(press) and press.pointer == pointer {
      if gesture is :up and not is_paused { due.push(press.blow()) }
      latest = if gesture is :move(_) { Press { ..press, set } } else { none }
    }

    ticks = if due.is_empty() { dice.between(0, 30) } else { 90 }
    expect run(edit world, ticks).blows == due
    if edit latest is some(press) { press.ticks += ticks }
    blow_count += due.size
  }

  expect blow_count > 30
}
