// Which orders a mouse, a pen or some fingers give the repairman.
import shading { Vec2 }
import ./controls { Order }

// A place is in the shop's units.
pub type Gesture = down(Vec2) | move(Vec2) | up | cancel

// He has one fist to wind up, so only the latest press counts. That way, one whose end is never
// reported can't lock the others out. A press that begins before `ignores_until` is `ignored`
// until it ends. Times are in milliseconds.
pub type Pointers {
  pub readonly pressing: Int? = none,
  ignored: Set<Int> = Set(),
  ignores_until: F64 = 0,
}

pub fn Pointers.new() -> Pointers { Pointers {} }

pub fn Pointers.ignore_until(edit self, time: F64) {
  if time > @ignores_until { @ignores_until = time }
}

pub fn Pointers.hear(edit self, pointer: Int, gesture: Gesture, time: F64) -> List<Order> {
  // Only a press that begins late enough winds him up.
  spec is_early = time < old @ignores_until
  claim result.any(order => order is :wind_up) == (gesture is :down(_) and not is_early)

  // One that begins too early gives no order until it ends, and leaves any other press alone.
  spec is_ignored = if gesture is :down(_) { is_early } else { (old @ignored).has(pointer) }
  claim if is_ignored { result.is_empty() and @pressing == old @pressing }
  claim @ignored.has(pointer) == (is_ignored and gesture is not :up | :cancel)
  claim every other: Int {
    other == pointer or @ignored.has(other) == (old @ignored).has(other)
  }

  if gesture is :down(_) {
    if time < @ignores_until { @ignored.add(pointer) } else { @ignored.swap_remove(pointer) }
  }

  if @ignored.has(pointer) {
    if gesture is :up | :cancel { @ignored.swap_remove(pointer) }
    return []
  }

  if gesture is :down(_) { @pressing = pointer }
  if @pressing is some(owner) and owner != pointer { return [] }
  if gesture is :up | :cancel { @pressing = none }
  match gesture {
    :down(place) => [:point(place), :wind_up]
    :move(place) => [:point(place)]
    :up => [:let_fly]
    :cancel => [:relax]
  }
}
