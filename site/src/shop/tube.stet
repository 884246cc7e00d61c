// The glass of a screen, with its grains and a faint snow behind it.
import graphics { Fragment, Texture }
import shading { Quad, Rgb, Rgba, Vec2, abs, clamp, fract, noise, rgb, smoothstep, vec2 }
import ../pictures { texture_uv }
import ../programs/sway { Sway }
import ../rules/screen

// `flicker` goes up when the set is jolted, and `playing` rises from 0 to 1 once it's whole.
pub data Tube {
  center: Vec2,
  size: Vec2,
  angle: F32,
  corner: F32,
  tile: Vec2,
  flicker: F32,
  playing: F32,
  sways: [Sway; 2],
}

pub fn Tube.quad(self) -> Quad { Quad.rectangle(@center, @size, @angle) }

pub fn Tube.color_at(self, pixel: Fragment, tiles: Texture, time: F32, pixel_size: F32) -> Rgba {
  uv = pixel.uv
  grains = pixel.sample_with_bias(tiles, texture_uv(@tile, @swayed(uv, time)), -0.4)
  bloom = tiles.sample(texture_uv(@tile, uv.mix(vec2(0.5, 0.5), 0.1)), 4).rgb()
  picture = grains.rgb() + (@snow(uv, time) + bloom * 0.2) * (1 - grains.a)

  inside = @depth_inside(uv)
  color = picture * (0.55 + 0.5 * smoothstep(0, 12, inside)) + reflection(uv) + @shine(uv)
  color.with_alpha(smoothstep(0, pixel_size, inside))
}

// The part of the picture that shows at a place. It keeps clear of the next tile.
fn Tube.swayed(self, uv: Vec2, time: F32) -> Vec2 {
  cells = vec2(screen.columns, screen.rows)
  offset = @sways[0].offset(uv * cells, time) + @sways[1].offset(uv * cells, time)
  (uv - offset / cells * @playing).map(part => clamp(part, 0.008, 0.992))
}

// A gleam crosses the glass as the picture starts to play.
fn Tube.shine(self, uv: Vec2) -> F32 {
  smoothstep(0.25, 0, abs(uv.x + uv.y * 0.5 + 0.25 - @playing * 2)) * 0.45
}

fn Tube.snow(self, uv: Vec2, time: F32) -> Rgb {
  jump = vec2(fract(time * 7.31), fract(time * 5.77)) * 400
  speckle = noise((uv + @tile) * vec2(110, 110) + jump).powi(2)
  hum_bar = smoothstep(
    0.25,
    0,
    abs(fract(uv.y * 0.7 - time * 0.13 + @tile.x * 0.37 + @tile.y * 0.21) - 0.5),
  )
  middle = 1.25 - (uv - 0.5).length() * 1.2
  rgb(0.011, 0.018, 0.022) * (middle * (0.7 + speckle * (1.5 + @flicker * 9) + hum_bar * 0.6))
}

// How far a point is from the rounded edge of the glass.
fn Tube.depth_inside(self, uv: Vec2) -> F32 {
  beyond = ((uv - 0.5).map(abs) - 0.5) * @size + @corner
  @corner - vec2(max(beyond.x, 0), max(beyond.y, 0)).length() - min(max(beyond.x, beyond.y), 0)
}

// The shop's lamps, caught in the top left of the glass.
fn reflection(uv: Vec2) -> F32 {
  smoothstep(0.98, 1, (uv - vec2(0.8, 1.05)).length()) * smoothstep(0.6, 0, uv.length()) * 0.07
}
