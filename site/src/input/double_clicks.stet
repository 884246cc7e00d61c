// A double click on a button never strikes. Some clicks leave the picture where their button was,
// so a press that begins on the picture soon afterward is ignored, however long it's held.
import browser
import widgets/dialog
import ../controls { Order }
import ./edges { is_inside }
import ./pointers { Gesture, Pointers }

const double_click_ms = 500.0

var filter = PressFilter {}

// ## When presses are ignored

// For half a second after a button takes him to another wall.
pub fn note_button(click: PointerEvent, order: Order) {
  if order.is_leaving() { ignore_second_click(click) }
}

// And until that wall is drawn, since meanwhile the page stands still and shows the same button.
pub fn note_drawn(orders: [Order]) {
  if orders.any(order => order.is_leaving()) { @filter.ignore_until(window.performance.now()) }
}

// For half a second after a dialog over the picture is closed, by its button or by a click outside.
pub view Overlay(title: Str, on.close, children: view(), ...dialog) {
  <dialog.Dialog
    aria-label={title}
    on.click={if event.target_is_self and not is_inside(event) { ignore_second_click(event) }}
    on.close={on.close()}
    ...
  >
    <header>
      <h2>{title}</h2>
      <button
        type="button"
        class="small"
        on.click={
          ignore_second_click(event)
          on.close()
        }
      >
        "Close"
      </button>
    </header>
    children()
  </dialog.Dialog>
}

// Enter and Space click a button too, but no second click follows them.
fn ignore_second_click(click: PointerEvent) {
  if click.click_count > 0 or click.touch {
    @filter.ignore_until(click.time_stamp + double_click_ms)
  }
}

// ## How they're ignored

// A press is timed by when it was made, since a busy page may not hear of it until much later.
pub fn pass_on(event: PointerEvent, gesture: Gesture, edit pointers: Pointers) -> List<Order> {
  @filter.hear(edit pointers, event.id, gesture, event.time_stamp)
}

// A press that begins before `ignores_until` is `ignored` until it ends. Times are in milliseconds.
type PressFilter { ignored: Set<Int> = Set(), ignores_until: F64 = 0 }

fn PressFilter.ignore_until(edit self, time: F64) {
  if time > @ignores_until { @ignores_until = time }
}

fn PressFilter.hear(
  edit self,
  edit pointers: Pointers,
  pointer: Int,
  gesture: Gesture,
  time: F64,
) -> List<Order> {
  // Only a press that begins late enough winds him up.
  spec is_early = time < old @ignores_until
  claim result.any(order => order is :wind_up) == (gesture is :down(_) and not is_early)

  // One that begins too early gives no order until it ends, and leaves any other press alone.
  spec is_ignored = if gesture is :down(_) { is_early } else { (old @ignored).has(pointer) }
  claim if is_ignored {
    result.is_empty() and pointers.pressing == old pointers.pressing
  }

  claim @ignored.has(pointer) == (is_ignored and gesture is not :up | :cancel)
  claim every other: Int {
    other == pointer or @ignored.has(other) == (old @ignored).has(other)
  }

  if gesture is :down(_) {
    if time < @ignores_until { @ignored.add(pointer) } else { @ignored.swap_remove(pointer) }
  }

  if not @ignored.has(pointer) { return pointers.hear(pointer, gesture) }
  if gesture is :up | :cancel { @ignored.swap_remove(pointer) }
  []
}
