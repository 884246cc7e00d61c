// Which orders a mouse, a pen or some fingers give the repairman.
import shading { Vec2 }
import ./controls { Order }

// A place is in the shop's units.
pub type Gesture = down(Vec2) | move(Vec2) | up | cancel

pub type Pointers {}

pub fn Pointers.new() -> Pointers { Pointers {} }

pub fn Pointers.hear(edit self, _pointer: Int, gesture: Gesture) -> List<Order> {
  match gesture {
    :down(place) => [:point(place), :wind_up]
    :move(place) => [:point(place)]
    :up => [:let_fly]
    :cancel => [:relax]
  }
}
