// The shop itself: its wall, its floor and its fittings. y runs down, and the shelves' left upright
// is at x = 0.
import shading { Rgb, Vec2, abs, floor, fract, mix, noise, rgb, smoothstep, srgb, vec2 }
import ../art/lettering { lettering }
import ../art/shapes { Shape, bowl, box, disc, dome, line, oval, placed, wood_shade }
import ../rules/sets { shelf_length }
import ./shelves { resting_top }

pub const floor_y = 925
const middle_x = shelf_length / 2

const paper = srgb(0x1f4f52)
const paper_print = srgb(0x35706a)
const skirting = srgb(0x3c2a20)
const boards = srgb(0x7a4e2e)

pub fn backdrop(at: Vec2) -> Rgb {
  if at.y > floor_y { return floorboards(at) }
  if at.y > floor_y - 26 { return skirting * wood_shade(at) }
  wallpaper(at)
}

// Stripes, with a row of diamonds between each two.
fn wallpaper(at: Vec2) -> Rgb {
  stripe = at.x / 64
  in_tile = vec2(abs(fract(stripe) - 0.5), abs(fract(at.y / 72 + floor(stripe) / 2) - 0.5))
  diamond = smoothstep(0.2, 0.17, in_tile.x * 1.5 + in_tile.y)
  rule = smoothstep(0.46, 0.485, in_tile.x)
  paper.mix(paper_print, max(diamond, rule * 0.6)) * (0.8 + noise(at * 0.008) * 0.35)
}

fn floorboards(at: Vec2) -> Rgb {
  depth = at.y - floor_y
  across = (at.x - middle_x) / (90 + depth * 0.3)
  seam = smoothstep(0.5, 0.47, abs(fract(across) - 0.5))
  boards * wood_shade(vec2(depth * 3 + floor(across) * 400, across * 50)) * mix(0.4, 1, seam)
    * smoothstep(-25, 40, depth)
}

// The light that falls on everything but the screens: warm in the middle, and cool in the corners.
pub fn light_at(at: Vec2) -> Rgb {
  from_middle = ((at - vec2(middle_x, 330)) / vec2(1350, 1000)).length()
  rgb(1, 0.97, 0.9).mix(rgb(0.2, 0.24, 0.34), smoothstep(0.25, 1.05, from_middle))
}

pub const fittings: List<Shape> = upright(0)
  + upright(shelf_length)
  + placed(middle_x, 32, sign())
  + placed(430, 26, lamp())
  + placed(1210, 26, lamp())
  + placed(-125, 250, calendar())
  + placed(1765, 300, cables())
  + placed(-130, floor_y + 14, crate("VALVES"))
  + placed(1770, floor_y + 14, crate("SPARES"))

fn upright(x: F32) -> List<Shape> {
  inward: F32 = if x == 0 { 1 } else { -1 }
  var parts: List<Shape> = [box(x, 520, 50, 820, 0).blurred(16).faded(0.5)]
  for shelf in 0..sets.shelf_count {
    y = resting_top(shelf, x)
    parts.push(line(x, y + 62, x + inward * 46, y + 18, 9, 0x5c3a20).beveled(3))
  }

  parts + [
    box(x - inward * 12, 520, 830, 30, 0x9a6434)
      .down_to(0x7c4c26)
      .turned(1.5708)
      .wooden()
      .beveled(4)
      .rounded(5),
  ]
}

fn sign() -> List<Shape> {
  [
    line(-200, -2000, -200, -30, 2, 0x151210),
    line(200, -2000, 200, -30, 2, 0x151210),
    box(0, 10, 540, 76, 0).blurred(14).faded(0.6),
    box(0, 0, 540, 80, 0x8c2420).down_to(0x5c1414).rounded(14).beveled(4),
    box(0, 0, 526, 67, 0xe8b858).rounded(9).ring(1.6),
  ]
    + lettering("ONE GOOD THUMP", 2, -6, 30, 6.5, 0x300808)
    + lettering("ONE GOOD THUMP", 0, -8, 30, 6, 0xffe2a0)
    + lettering("- PICTURES RAISED ON THE PREMISES -", 0, 22, 9, 1.7, 0xe8b858)
}

fn lamp() -> List<Shape> {
  [
    box(0, 150, 380, 300, 0xffd890).tapered(0.15).blurred(40).faded(0.08),
    line(0, -2000, 0, -30, 3, 0x151210),
    disc(0, 8, 70, 0xffd070).blurred(40).faded(0.5),
    bowl(0, 0, 30, 32, 0xfff8e0),
    box(0, -34, 15, 16, 0xc8983c).rounded(3).beveled(3),
    dome(0, 0, 92, 60, 0xe89838).down_to(0x701808).beveled(5),
  ]
}

fn calendar() -> List<Shape> {
  days = List.filled_by(
    20,
    k => box(
      F32(k % 5 * 16 - 32),
      F32(k / 5 * 13 + 18),
      9,
      7,
      if k == 13 { 0xc83028 } else { 0x8c8470 },
    ),
  )
  [
    box(4, 6, 100, 144, 0).blurred(8).faded(0.5),
    box(0, 0, 100, 144, 0xeadfc2),
    box(0, -30, 86, 66, 0x70b0d8).down_to(0xf8d8a0),
    disc(20, -42, 18, 0xfff0b0),
    box(-8, -16, 68, 38, 0x4c7058).tapered(0),
  ] + days
}

fn cables() -> List<Shape> {
  [
    oval(-5, 62, 62, 130, 0x14100e).ring(5).turned(0.1),
    oval(6, 70, 70, 146, 0xb83828).ring(5).turned(-0.1),
    oval(0, 54, 50, 114, 0xd8b048).ring(4),
    disc(0, 2, 13, 0xc8983c).beveled(4),
  ]
}

fn crate(label: Str) -> List<Shape> {
  [
    oval(0, 0, 170, 14, 0).blurred(8).faded(0.6),
    box(0, -50, 150, 100, 0xb88c54).down_to(0x8c6438).wooden().beveled(4),
    box(0, -50, 138, 88, 0x5c3c1c).ring(2),
  ] + lettering(label, 0, -50, 18, 3.4, 0x3c2410)
}
