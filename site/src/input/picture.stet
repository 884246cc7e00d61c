// The picture, which turns what a mouse, a pen or a finger does on it into orders.
import shading { Camera2d, Vec2, vec2 }
import ../camera { Camera }
import ./double_clicks
import ./input
import ./pointers { Gesture, Pointers }

var pointers = Pointers.new()

// The part of the shop that was last drawn, which is what a person is pointing at.
var shown: Camera2d = Camera.new().view(1)

pub fn note_shown(view: Camera2d) { @shown = view }

pub fn is_pressed() -> Bool { @pointers.pressing is not none }

pub view Picture(...canvas) {
  <canvas
    on.pointerdown={hear(event, if event.button == 0 { :down(place_of(event)) } else { :cancel })}
    on.pointermove={hear(event, :move(place_of(event)))}
    on.pointerup={hear(event, :up)}
    on.contextmenu={event.prevent_default()}
    on.pointercancel={hear(event, :cancel)}
    ...
  ></canvas>
}

fn hear(event: PointerEvent, gesture: Gesture) {
  for order in double_clicks.pass_on(event, gesture, edit @pointers) { input.give(order) }
}

fn place_of(event: PointerEvent) -> Vec2 {
  uv = vec2(F32(event.x / max(event.width, 1.0)), F32(event.y / max(event.height, 1.0)))
  @shown.top_left + uv * @shown.size
}
