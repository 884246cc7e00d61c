// Which orders a mouse, a pen or some fingers give the repairman.
import shading { Vec2 }
import ../controls { Order }

// A place is in the shop's units.
pub type Gesture = down(Vec2) | move(Vec2) | up | cancel

// He has one fist to wind up, so only the latest press counts. That way, one whose end is never
// reported can't lock the others out.
pub type Pointers { pub readonly pressing: Int? = none }

pub fn Pointers.new() -> Pointers { Pointers {} }

pub fn Pointers.hear(edit self, pointer: Int, gesture: Gesture) -> List<Order> {
  if gesture is :down(_) { @pressing = pointer }
  if @pressing is some(owner) and owner != pointer { return [] }
  if gesture is :up | :cancel { @pressing = none }
  match gesture {
    :down(place) => [:point(place), :wind_up]
    :move(place) => [:point(place)]
    :up => [:let_fly]
    :cancel => [:relax]
  }
}
