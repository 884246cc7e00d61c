import shading { vec2 }

type Step = down | move | up | cancel | click_a_button

// Each step comes up to a quarter of a second after the last, and is by one of two pointers.
test "presses in the half second after a click might as well not have been made" (
  steps: List<(Step, Bool, u8)>,
) {
  var presses = PressFilter {}, pointers = Pointers.new(), spared = Pointers.new()
  var now = 0.0, clicked_at = -500.0, is_early = [false, false]
  for (step, is_second, delay) in steps {
    (pointer, place) = (Int(is_second), vec2(F32(delay), 0))
    now += F64(delay)
    gesture: Gesture = match step {
      :down => :down(place)
      :move => :move(place)
      :up => :up
      :cancel => :cancel
      :click_a_button => {
        clicked_at = now
        presses.ignore_until(now + 500)
        continue
      }
    }

    if step == :down { is_early[pointer] = now - clicked_at < 500 }
    due = if is_early[pointer] { [] } else { spared.hear(pointer, gesture) }
    expect presses.hear(edit pointers, pointer, gesture, now) == due
    if step is :up | :cancel { is_early[pointer] = false }
  }
}
