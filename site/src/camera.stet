// The part of the shop that the window shows: all of it, or a close look at one set.
import shading { Camera2d, Vec2, clamp, mix, vec2 }

const shop_middle: Vec2 = vec2(820, 470)
const shop_size: Vec2 = vec2(1740, 990)

// This takes in enough of a set's neighbors for them to be pointed at.
const close_size: Vec2 = vec2(680, 540)

pub type Camera { focus: Vec2 = shop_middle, closeness: F32 = 0 }

pub fn Camera.new() -> Camera { Camera {} }

pub fn Camera.tick(edit self, focus: Vec2, is_close: Bool) {
  @focus = @focus.mix(focus, 0.07)
  @closeness = mix(@closeness, if is_close { 1 } else { 0 }, 0.07)
}

// `aspect` is the canvas's width over its height.
pub fn Camera.view(self, aspect: F32) -> Camera2d {
  wanted = shop_size.mix(close_size, @closeness)
  width = max(wanted.x, wanted.y * aspect)
  size = vec2(width, width / aspect)

  // It follows the focus only as far as the edges of the shop.
  slack = ((shop_size - size) / 2).map(part => max(part, 0))
  way = @focus - shop_middle
  middle = shop_middle + vec2(clamp(way.x, -slack.x, slack.x), clamp(way.y, -slack.y, slack.y))
  Camera2d { top_left: middle - size / 2, size }
}

test "a close look at a corner stays inside the shop" {
  var camera = Camera.new()
  for _ in 0..300 { camera.tick(vec2(235, 190), true) }
  expect (camera.view(2).top_left - vec2(-50, -25)).length() < 0.1
  expect (camera.view(2).size - vec2(1080, 540)).length() < 0.1
}
