// The odds and ends on the shelves, which jump when a shock reaches them. One of them is a cat.
import shading { fract, sin, vec2 }
import ../art/shapes { Pose, Shape, bowl, box, disc, dome, line, outlined, oval, peak }
import ../rules/settings { Settings }
import ../rules/shock { Shock, Spot }
import ./bounce { Bounce, shudder_at }
import ./shelves { Shelves }

type Kind = cat | mug | valve | plant

// `fright` is over 0 for a while after a hard shock.
pub type Thing { kind: Kind, spot: Spot, bounce: Bounce = Bounce.new(), fright: F32 = 0 }

pub fn clutter() -> List<Thing> {
  [
    Thing { kind: :plant, spot: Spot { shelf: 0, along: 42 } },
    Thing { kind: :valve, spot: Spot { shelf: 0, along: 822 } },
    Thing { kind: :mug, spot: Spot { shelf: 1, along: 820 } },
    Thing { kind: :valve, spot: Spot { shelf: 1, along: 1590 } },
    Thing { kind: :valve, spot: Spot { shelf: 1, along: 1618 } },
    Thing { kind: :cat, spot: Spot { shelf: 2, along: 1212 } },
    Thing { kind: :valve, spot: Spot { shelf: 2, along: 40 } },
  ]
}

pub fn Thing.tick(edit self, shocks: [Shock], settings: Settings) {
  shudder = shudder_at(@spot, shocks)
  @bounce.tick(shudder * 11, settings.gravity)
  @fright = if shudder > 0.24 { 1 } else { max(@fright - 0.008, 0) }
}

pub fn Thing.shapes(self, shelves: Shelves, time: F32) -> List<Shape> {
  at = shelves.top(@spot.shelf, F32(@spot.along)) + vec2(0, 1 - @bounce.lift)
  Pose { at, angle: sin(time * 9 + at.x) * @bounce.lift * 0.006 }.place(match @kind {
    :cat => cat(@fright, time)
    :mug => mug(time)
    :valve => valve
    :plant => plant
  })
}

const ginger: u32 = 0xf09838
const stripe: u32 = 0xb85c18

// She sleeps through taps, but a thump opens her eyes and puts her tail up.
fn cat(fright: F32, time: F32) -> List<Shape> {
  tail_tip = vec2(34 + sin(time * 1.7) * 5, -30 - fright * 44)
  body = outlined([
    line(22, -8, tail_tip.x, tail_tip.y, 10 + fright * 6, stripe),
    dome(0, -2, 60 + sin(time * 2) * 1.5, 128, ginger),
    peak(-17, -90, 20, 24, ginger).turned(-0.3),
    peak(15, -90, 20, 24, ginger).turned(0.3),
    oval(-1, -68, 54, 44, ginger),
  ])
  markings = [
    oval(-1, -28, 24, 38, 0xfff0d8),
    oval(-11, -5, 17, 11, 0xfff0d8),
    oval(9, -5, 17, 11, 0xfff0d8),
    oval(-1, -57, 22, 14, 0xfff0d8),
    bowl(-1, -63, 8, 10, 0xe06070),
  ]
  stripes = List.filled_by(3, k => box(F32(k * 7 - 8), -84, 3, 9, stripe))
  body + markings + stripes + cats_eye(-13, fright > 0) + cats_eye(11, fright > 0)
}

fn cats_eye(x: F32, is_open: Bool) -> List<Shape> {
  if not is_open { return [bowl(x, -71, 12, 8, 0x401c08).ring(2)] }
  [disc(x, -71, 17, 0xa8f868), oval(x, -71, 4, 12, 0x101008)]
}

fn mug(time: F32) -> List<Shape> {
  steam = List.filled_by(3, k => {
    height = fract(time * 0.3 + F32(k) / 3)
    disc(sin(height * 7) * 5 - 4, -42 - height * 40, 8, 0xffffff)
      .blurred(6)
      .faded(height * (1 - height))
  })

  steam + [
    oval(13, -19, 20, 20, 0xe8e0d0).ring(5),
    box(-4, -18, 32, 36, 0xf8f0e0).rounded(5).beveled(5),
    box(-4, -20, 32, 9, 0x3c6cb0),
  ]
}

const valve: List<Shape> = [
  box(0, -29, 21, 46, 0xc8e8f0).rounded(10).faded(0.3).beveled(4),
  box(0, -27, 9, 22, 0x485058),
  disc(0, -24, 9, 0xff9830).blurred(5),
  box(0, -6, 23, 12, 0x201612).rounded(2),
]

const plant: List<Shape> = List.filled_by(7, k => leaf(F32(k * 3 % 7 - 3))) + [
  box(0, -16, 28, 32, 0xc86038).tapered(1.35).beveled(4),
  box(0, -32, 44, 9, 0xd87448).rounded(2),
]

fn leaf(lean: F32) -> Shape {
  oval(lean * 5, -62, 12, 90 - lean.abs() * 9, 0x88d860).down_to(0x206830).turned(lean * 0.13)
}
