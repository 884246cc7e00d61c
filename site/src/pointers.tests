import shading { vec2 }
import ./controls { while_paused }
import ./rules/dice { Dice }
import ./rules/shock { Blow }
import ./world { World }
import ./test_helpers/ticking { run }
import ./test_helpers/places { place_on }

data Press { pointer: Int, set: Int, ticks: Int = 0 }

fn Press.blow(self) -> Blow {
  Blow { set: @set, force: (10 + @ticks * 5 / 6).clamp(20, 100) }
}

// The gestures come in any order, so some presses overlap, and some are never heard to end.
test "a blow lands just when the latest press ends, where it is, and as hard as it was held" {
  set_time_limit(180s)
  var world = World.new(), pointers = Pointers.new(), dice = Dice.new(1, 0)
  var latest: Press? = none
  var blow_count = 0
  world.obey(:work_alone(false))
  for _ in 0..600 {
    (pointer, set, is_paused) = (dice.between(1, 2), dice.between(0, 11), dice.chance(20))
    place = place_on(set)
    gestures: List<Gesture> = [
      :down(place),
      :down(place),
      :move(place),
      :move(place),
      :up,
      :up,
      :cancel,
    ]
    gesture = gestures[dice.between(0, 6)]
    orders = pointers.hear(pointer, gesture, 0)
    heeded = if is_paused { orders.filter_map(while_paused) } else { orders }
    for order in heeded { world.obey(order) }

    var due = List<Blow>()
    if gesture is :down(_) {
      latest = Press { pointer, set }
    } else if latest is some(press) and press.pointer == pointer {
      if gesture is :up and not is_paused { due.push(press.blow()) }
      latest = if gesture is :move(_) { Press { ..press, set } } else { none }
    }

    ticks = if due.is_empty() { dice.between(0, 30) } else { 90 }
    expect run(edit world, ticks).blows == due
    if edit latest is some(press) { press.ticks += ticks }
    blow_count += due.size
  }

  expect blow_count > 30
}

type Step = down | move | up | cancel | click_a_button

// Each step comes up to a quarter of a second after the last, and is by one of two pointers.
test "presses in the half second after a click might as well not have been made" (
  steps: List<(Step, Bool, u8)>,
) {
  var pointers = Pointers.new(), spared = Pointers.new(), is_early = [false, false]
  var now = 0.0, clicked_at = -500.0
  for (step, is_second, delay) in steps {
    (pointer, place) = (Int(is_second), vec2(F32(delay), 0))
    now += F64(delay)
    gesture: Gesture = match step {
      :down => :down(place)
      :move => :move(place)
      :up => :up
      :cancel => :cancel
      :click_a_button => {
        clicked_at = now
        pointers.ignore_until(now + 500)
        continue
      }
    }

    if step == :down { is_early[pointer] = now - clicked_at < 500 }
    due = if is_early[pointer] { [] } else { spared.hear(pointer, gesture, now) }
    expect pointers.hear(pointer, gesture, now) == due
    if step is :up | :cancel { is_early[pointer] = false }
  }
}
