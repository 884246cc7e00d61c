// Playing by the keyboard.
import widgets/shortcuts { Command }
import ../controls { Order }
import ../rules/shock { hardest_tap, most_force }

pub const commands: List<Command<Order>> = [
  Command { id: Order.step(-1, 0), label: "Go left", keys: "left" },
  Command { id: Order.step(1, 0), label: "Go right", keys: "right" },
  Command { id: Order.step(0, -1), label: "Go up", keys: "up" },
  Command { id: Order.step(0, 1), label: "Go down", keys: "down" },
  Command { id: Order.nudge(:left), label: "Aim farther left", keys: "shift+left" },
  Command { id: Order.nudge(:right), label: "Aim farther right", keys: "shift+right" },
  Command { id: Order.strike(hardest_tap), label: "Tap", keys: "1" },
  Command { id: Order.strike(58), label: "Thump", keys: "2" },
  Command { id: Order.strike(most_force), label: "Wallop", keys: "3" },
  Command { id: Order.take_back, label: "Take it back", keys: "z" },
]

var listener = shortcuts.Listener()

// A key that's held repeats, but not on a wall other than the one where it went down, or once a
// blow has been taken back. So a Z that calls off some blows can't go on to undo another.
var may_repeat = true

pub fn hear(event: KeyEvent) -> Order? {
  if not event.repeat { @may_repeat = true }
  order = try @listener.press(event, commands)
  if @may_repeat { order } else { none }
}

// This sees every order, whether it came from a key or a button.
pub fn note_order(order: Order) {
  if order.is_leaving() or order is :take_back { @may_repeat = false }
}

test "the keys 1, 2 and 3 give a tap, a thump and a wallop, and no other key strikes" {
  blows = commands.filter_map(command => {
    :strike(force) = command.id else return none
    "{command.keys} {shock.heft_of(force).name}"
  })

  expect blows == ["1 tap", "2 thump", "3 wallop"]
}
