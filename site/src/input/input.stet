// The way from a person to the repairman. Every order waits here for the page's next frame.
import ../controls { Order }
import ./double_clicks
import ./keys
import ./order_button

var waiting: List<Order> = []

// The page's outermost element, which hears every key and every finger.
pub view Main(children: view(), ...main) {
  <main
    on.keydown={if keys.hear(event) is some(order) { give(order) }}
    on.pointerdown={order_button.note_finger(event)}
    ...
  >
    children()
  </main>
}

pub fn give(order: Order) {
  @waiting.push(order)
  keys.note_order(order)
}

// Hands the waiting orders to `play_frame`, which obeys them and draws what comes of them.
pub fn deliver(play_frame: fn([Order])) {
  orders = replace(edit @waiting, [])
  play_frame(orders)
  double_clicks.note_drawn(orders)
}

// While the shop is paused nothing is drawn, and only some orders get through.
pub fn take_while_paused() -> List<Order> { replace(edit @waiting, []).filter_map(while_paused) }

// What an order comes to while the shop is paused. No blow is saved up for later, but he has to
// keep up with the press, or it would land on the wrong set, and the switch has to mean what it
// shows.
pub fn while_paused(order: Order) -> Order? {
  match order {
    :let_fly | :relax => :relax
    :point(_) | :wind_up | :work_alone(_) | :open_job(_) | :back_to_shop => order
    :step(_, _) | :go_to(_) | :nudge(_) | :strike(_) | :take_back => none
  }
}
