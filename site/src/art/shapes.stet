// The flat shapes that everything is painted with. The GPU draws the shop from them, and the CPU
// uses the same ones to color the grains. Places are of a shape's center, with y running down, and
// colors are written as in CSS.
import math { pi }
import shading { Rgb, Rgba, Vec2, abs, direction, mix, noise, saturate, smoothstep, srgb, vec2 }

pub type Outline = box | oval | dome

// `half` is half its size, and `axis` is the way that its own x points. Its top is `taper` times as
// wide as its bottom. With a `ring_width`, only a line around it is painted.
pub data Shape {
  outline: Outline,
  center: Vec2,
  half: Vec2,
  top_color: Rgb,
  bottom_color: Rgb,
  axis: Vec2 = vec2(1, 0),
  corner: F32 = 0,
  taper: F32 = 1,
  ring_width: F32 = 0,
  blur: F32 = 0,
  bevel: F32 = 0,
  wood_grain: F32 = 0,
  opacity: F32 = 1,
}

// ## Making shapes

pub fn box(x: F32, y: F32, width: F32, height: F32, color: u32) -> Shape {
  light = srgb(color)
  Shape {
    outline: :box,
    center: vec2(x, y),
    half: vec2(width, height) / 2,
    top_color: light,
    bottom_color: light,
  }
}

pub fn oval(x: F32, y: F32, width: F32, height: F32, color: u32) -> Shape {
  Shape { ..box(x, y, width, height, color), outline: :oval }
}

pub fn disc(x: F32, y: F32, width: F32, color: u32) -> Shape { oval(x, y, width, width, color) }

// The top half of an oval.
pub fn dome(x: F32, y: F32, width: F32, height: F32, color: u32) -> Shape {
  Shape { ..box(x, y, width, height, color), outline: :dome }
}

// The bottom half of an oval.
pub fn bowl(x: F32, y: F32, width: F32, height: F32, color: u32) -> Shape {
  dome(x, y, width, height, color).turned(pi)
}

// A triangle that points up.
pub fn peak(x: F32, y: F32, width: F32, height: F32, color: u32) -> Shape {
  box(x, y, width, height, color).tapered(0)
}

pub fn stroke(from: Vec2, to: Vec2, width: F32, color: u32) -> Shape {
  middle = from.mix(to, 0.5)
  bar = box(middle.x, middle.y, (to - from).length() + width, width, color)
  Shape { ..bar, axis: (to - from).normalize() else vec2(1, 0), corner: width / 2 }
}

pub fn line(x1: F32, y1: F32, x2: F32, y2: F32, width: F32, color: u32) -> Shape {
  stroke(vec2(x1, y1), vec2(x2, y2), width, color)
}

// ## Changing them

pub fn Shape.rounded(self, corner: F32) -> Shape { Shape { ..self, corner } }
pub fn Shape.tapered(self, taper: F32) -> Shape { Shape { ..self, taper } }

pub fn Shape.turned(self, angle: F32) -> Shape {
  Shape { ..self, axis: @axis.rotate(direction(angle)) }
}

pub fn Shape.ring(self, ring_width: F32) -> Shape { Shape { ..self, ring_width } }
pub fn Shape.blurred(self, blur: F32) -> Shape { Shape { ..self, blur } }
pub fn Shape.beveled(self, bevel: F32) -> Shape { Shape { ..self, bevel } }
pub fn Shape.wooden(self) -> Shape { Shape { ..self, wood_grain: 1 } }
pub fn Shape.faded(self, opacity: F32) -> Shape { Shape { ..self, opacity: @opacity * opacity } }

// Shades it from its own color at the top to this one at the bottom.
pub fn Shape.down_to(self, color: u32) -> Shape { Shape { ..self, bottom_color: srgb(color) } }

// Draws one dark line around a group of shapes.
pub fn outlined(figure: [Shape], width: F32 = 2) -> List<Shape> {
  ink = srgb(0x20120c)
  figure.map(shape => Shape { ..shape, top_color: ink, bottom_color: ink, ring_width: 2 * width })
    + figure
}

// Where a figure stands. A `facing` of -1 mirrors it.
pub data Pose { at: Vec2, angle: F32 = 0, scale: F32 = 1, facing: F32 = 1 }

pub fn Pose.point(self, local: Vec2) -> Vec2 {
  @at + (local * vec2(@facing, 1) * @scale).rotate(direction(@angle))
}

pub fn Pose.place(self, figure: [Shape]) -> List<Shape> {
  figure.map(shape => Shape {
    ..shape,
    center: @point(shape.center),
    axis: (shape.axis * vec2(1, @facing)).rotate(direction(@angle)),
    half: shape.half * @scale,
    corner: shape.corner * @scale,
    ring_width: shape.ring_width * @scale,
  })
}

pub fn placed(x: F32, y: F32, figure: [Shape]) -> List<Shape> {
  Pose { at: vec2(x, y) }.place(figure)
}

// ## Painting them

// How far its paint can spread beyond its outline.
pub fn Shape.margin(self) -> F32 { @ring_width / 2 + @blur }

// `pixel` is the size of a pixel, over which the edge is smoothed.
pub fn Shape.color_at(self, at: Vec2, pixel: F32) -> Rgba {
  local = (at - @center).rotate(@axis * vec2(1, -1))
  outside = @distance_to(local)
  var color = @top_color.mix(@bottom_color, saturate(local.y / (2 * @half.y) + 0.5))
  if @wood_grain > 0 { color = color * wood_shade(local + @half * 7) }
  if @bevel > 0 {
    toward_light = ((local / @half).rotate(@axis)).dot(vec2(-0.3, -0.7))
    color = color * (1 + smoothstep(-@bevel, -@bevel * 0.3, outside) * (toward_light * 0.8 - 0.1))
  }

  edge = pixel * 0.6 + @blur
  color.with_alpha(smoothstep(edge, -edge, outside) * @opacity)
}

// How light the wood is at a point, for a grain that runs along x.
pub fn wood_shade(at: Vec2) -> F32 {
  bend = noise(at * vec2(0.008, 0.03)) * 5
  0.68 + noise(vec2(at.x * 0.012, at.y * 0.33 + bend)) * 0.42 + bend * 0.05
}

// The distance to the edge of the paint, which is negative inside it.
fn Shape.distance_to(self, local: Vec2) -> F32 {
  solid = if @outline == :box { @distance_to_box(local) } else { @distance_to_oval(local) }
  whole = if @ring_width > 0 { abs(solid) - @ring_width / 2 } else { solid }
  if @outline == :dome { max(whole, local.y) } else { whole }
}

fn Shape.distance_to_box(self, local: Vec2) -> F32 {
  half_width = @half.x * mix(@taper, 1, local.y / (2 * @half.y) + 0.5)
  slant = vec2(@half.x * (1 - @taper) / (2 * @half.y), 1).length()
  beyond = vec2((abs(local.x) - half_width) / slant, abs(local.y) - @half.y) + @corner
  vec2(max(beyond.x, 0), max(beyond.y, 0)).length() + min(max(beyond.x, beyond.y), 0) - @corner
}

// This is an estimate, which is exact for a circle and good near any oval's edge.
fn Shape.distance_to_oval(self, local: Vec2) -> F32 {
  scaled = (local.map(abs) + 0.001) / @half
  scaled.length() * (scaled.length() - 1) / (scaled / @half).length()
}
