// The part of the shop that the window shows.
import shading { Camera2d, vec2 }

const whole_shop = Camera2d { top_left: vec2(-50, -25), size: vec2(1740, 990) }

// `aspect` is the window's width over its height.
pub fn view_for(aspect: F32) -> Camera2d {
  width = max(whole_shop.size.x, whole_shop.size.y * aspect)
  size = vec2(width, width / aspect)
  Camera2d { top_left: whole_shop.top_left + (whole_shop.size - size) / 2, size }
}
