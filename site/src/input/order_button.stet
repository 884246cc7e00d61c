// A button that takes a blow back, or takes the repairman to another wall. Either drops a press
// that's held, so it has to hear a second finger, for which a browser sends no click.
import browser
import ../controls { Order }
import ./double_clicks
import ./edges { is_inside }
import ./input
import ./picture

// Whether a second finger has come down on the page since the last time that one came down alone.
var is_multi_touch = false

pub fn note_finger(down: PointerEvent) {
  if not down.touch { return }
  @is_multi_touch = browser.event_of(down.handle)?.as<browser.PointerEvent>()?.is_primary == false
}

// What has become of the latest touch on the button.
type Touch = down(finger: Int) | counted

pub view OrderButton(order: Order, on.given, children: view(), ...button) {
  var touch: Touch? = none

  fn give(event: PointerEvent) {
    double_clicks.note_button(event, order)
    input.give(order)
    on.given()
  }

  fn count_touch(event: PointerEvent) {
    @touch = :counted
    give(event)
  }

  // While a press is held, a touch counts as it lands, since the other finger may lift first.
  fn hear_down(event: PointerEvent) {
    @touch = if event.touch { :down(event.id) } else { none }
    if event.touch and picture.is_pressed() { count_touch(event) }
  }

  fn hear_up(event: PointerEvent) {
    if @touch == :down(event.id) and @is_multi_touch and is_inside(event) { count_touch(event) }
  }

  // A key's click has no count, and isn't that touch's.
  fn hear_click(event: PointerEvent) {
    if @touch.take() != :counted or event.click_count == 0 { give(event) }
  }

  <button
    on.pointerdown={hear_down(event)}
    on.pointerup={hear_up(event)}
    on.click={hear_click(event)}
    ...
  >
    children()
  </button>
}
