// The presses on the picture, and the clicks on the buttons that come and go in front of it.
import browser
import ../controls { Order }
import ../pointers { Gesture, Pointers }

const double_click_ms = 500.0

var pointers = Pointers.new()

// Whether a second finger has come down on the page since the last time that one came down alone.
pub var is_multi_touch = false

pub fn note_finger(down: PointerEvent) {
  if not down.touch { return }
  @is_multi_touch = browser.event_of(down.handle)?.as<browser.PointerEvent>()?.is_primary == false
}

pub fn is_held() -> Bool { @pointers.pressing is not none }

// A press is timed by when it was made, since a busy page may not hear of it until much later.
pub fn hear(event: PointerEvent, gesture: Gesture) -> List<Order> {
  @pointers.hear(event.id, gesture, event.time_stamp)
}

// Call this for a click or a touch that may leave the picture where its button was. Enter and Space
// click a button too, but no second click follows them.
pub fn ignore_second_click(click: PointerEvent) {
  if click.click_count > 0 or click.touch {
    @pointers.ignore_until(click.time_stamp + double_click_ms)
  }
}

// While a job is opening, the page stands still and goes on showing the button that opened it.
pub fn ignore_until_now() { @pointers.ignore_until(window.performance.now()) }

// Whether the pointer is within the edges of the element that hears the event.
pub fn is_inside(event: PointerEvent) -> Bool {
  0 <= event.x <= event.width and 0 <= event.y <= event.height
}
