// A whole picture starts to play. Its grains stay at home, and the glass bends parts of it to and
// fro. Places are in the picture's cells, as its scenery's are.
import shading { Vec2, sin, smoothstep, vec2 }

pub data Sway { center: Vec2, radius: F32, rate: F32, shift: Vec2 = Vec2.zero(), turn: F32 = 0 }

pub fn bobbing(x: F32, y: F32, radius: F32, rate: F32, across: F32, down: F32) -> Sway {
  Sway { center: vec2(x, y), radius, rate, shift: vec2(across, down) }
}

pub fn rocking(x: F32, y: F32, radius: F32, rate: F32, turn: F32) -> Sway {
  Sway { center: vec2(x, y), radius, rate, turn }
}

// How far the picture has moved at a place.
pub fn Sway.offset(self, at: Vec2, time: F32) -> Vec2 {
  nearness = smoothstep(@radius, @radius * 0.55, (at - @center).length())
  (@shift + (at - @center).perpendicular() * @turn) * (nearness * sin(time * @rate))
}

test "a sway moves what's near it, and nothing else" {
  sway = bobbing(10, 10, 8, 1, 2, 0)
  expect sway.offset(vec2(11, 10), 1.57).x > 1.99
  expect sway.offset(vec2(19, 10), 1.57).x == 0
}
