// The planks, which sag under the sets and ripple as a shock runs along them. They only show what
// the shocks are doing, and have no say in it.
import gpu
import graphics { RenderPass }
import shading { Quad, Rgba, Vec2, mix, rgb, smoothstep, srgb, vec2 }
import ../art/shapes { wood_shade }
import ../rules/sets { Shelf, shelf_length }
import ../rules/settings { Percent }
import ../rules/shock { Shock, Spot }
import ./bounce { shudder_at }

const top_shelf_y = 300
const sag = 24
const thickness = 21
const shadow_depth = 46
const joint_spacing = 40
const span_count = shelf_length / joint_spacing
const oak = srgb(0xb0763c)

// A plank is a chain of joints on springs. `dip` is how far one is below its resting place.
data Joint { dip: F32 = 0, speed: F32 = 0, glow: F32 = 0 }

pub type Shelves { planks: List<List<Joint>> }

pub fn Shelves.new() -> Shelves {
  Shelves { planks: List.filled(sets.shelf_count, List.filled(span_count + 1, Joint {})) }
}

// The y of a shelf's top, when it's still.
pub fn resting_top(shelf: Shelf, x: F32) -> F32 {
  from_middle = x * 2 / shelf_length - 1
  F32(top_shelf_y + shelf * sets.shelf_spacing) + sag * (1 - from_middle * from_middle)
}

// The point on a shelf's top, as it is now.
pub fn Shelves.top(self, shelf: Shelf, x: F32) -> Vec2 {
  span = (x / joint_spacing).to_int_clamped(0, span_count - 1)
  (left, right) = (@planks[shelf][span], @planks[shelf][span + 1])
  vec2(x, resting_top(shelf, x) + mix(left.dip, right.dip, x / joint_spacing - F32(span)))
}

pub fn Shelves.tick(edit self, shocks: [Shock], springiness: Percent) {
  spring = F32(springiness) / 100
  for shelf in 0..sets.shelf_count {
    edit joints = @planks[shelf]
    for k in 1..span_count {
      felt = shudder_at(Spot { shelf, along: k * joint_spacing }, shocks)
      bend = joints[k - 1].dip + joints[k + 1].dip - 2 * joints[k].dip
      edit joint = joints[k]
      joint.speed += felt * mix(1.5, 3.2, spring) + bend * 0.5 - joint.dip * mix(0.3, 0.03, spring)
      joint.speed *= mix(0.75, 0.955, spring)
      joint.dip += bend * 0.2  // This irons out kinks.
      joint.glow = max(joint.glow * 0.88, felt)
    }

    for edit joint in joints { joint.dip += joint.speed }
  }
}

// The piece of a plank between two joints.
data Span { left: Vec2, right: Vec2, left_glow: F32, right_glow: F32, shelf: F32 }

pub fn Shelves.draw(self, edit pass: RenderPass, pixel_size: F32) {
  var spans = List<Span>()
  for shelf, joints in @planks {
    for k in 0..span_count {
      spans.push(Span {
        left: @top(shelf, F32(k * joint_spacing)),
        right: @top(shelf, F32((k + 1) * joint_spacing)),
        left_glow: joints[k].glow,
        right_glow: joints[k + 1].glow,
        shelf: F32(shelf),
      })
    }
  }

  pass.draw_quads(
    gpu.Buffer.of(spans),
    :alpha,
    span => span.quad(),
    (pixel, span) => span.color_at(pixel.uv, pixel_size),
  )
}

// The quad takes in the shadow under the plank.
fn Span.quad(self) -> Quad {
  down = vec2(0, thickness + shadow_depth) / 2
  Quad { center: @left.mix(@right, 0.5) + down, across: (@right - @left) / 2, down }
}

fn Span.color_at(self, uv: Vec2, pixel_size: F32) -> Rgba {
  depth = uv.y * (thickness + shadow_depth)
  light = mix(1, 0.45, depth / thickness) + smoothstep(4, 2, depth) * 0.5
  wood = oak * (wood_shade(vec2(mix(@left.x, @right.x, uv.x), depth + @shelf * 90)) * light)
    + rgb(1.6, 1.1, 0.4) * mix(@left_glow, @right_glow, uv.x)
  solid = smoothstep(thickness + pixel_size, thickness, depth)
  shadow = smoothstep(thickness + shadow_depth, 0, depth) * 0.6
  (wood * solid).with_alpha(max(solid, shadow) * smoothstep(0, pixel_size, depth))
}

test "a shelf sags, dips under a blow, and comes to rest" {
  var shelves = Shelves.new(), ripple = Shock.new(shock.Blow { set: 1, force: 70 }, 100, 0)
  still = shelves.top(0, 625).y
  expect still > shelves.top(0, 0).y + 20
  for tick in 0..600 {
    shelves.tick([ripple], 100)
    ripple = ripple.next()
    if tick == 6 { expect shelves.top(0, 625).y > still + 3 }
  }

  expect (shelves.top(0, 625).y - still).abs() < 0.01
}
