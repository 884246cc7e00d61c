// A button that takes a blow back, or takes the repairman to another wall.
import ../controls { Order }
import ./presses

pub view OrderButton(order: Order, on.order: Order, children: view(), ...button) {
  fn give(event: PointerEvent) {
    if order.is_leaving() { presses.ignore_second_click(event) }
    on.order(order)
  }

  <button on.click={give(event)} ...>children()</button>
}
