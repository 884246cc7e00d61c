// What shows where a blow will land and how hard: a mark, a gauge, and then a burst with a word.
import math { pi }
import shading { Vec2, direction, mix, smoothstep, vec2 }
import ../art/lettering { lettering }
import ../art/shapes { Pose, Shape, box, disc, dome, outlined, peak, stroke }
import ../rules/shock { Force, Heft, heft_of, least_force, most_force }
import ../shop/television { Television }
import ./repairman { Repairman }

table word_for(heft: Heft) -> Str {
  :tap    => "TAP"
  :thump  => "THUMP"
  :wallop => "WALLOP"
}

table color_of(heft: Heft) -> u32 {
  :tap    => 0x70e070
  :thump  => 0xffc828
  :wallop => 0xff4030
}

// The mark is always on the cabinet, and the gauge appears beside it while he winds up.
pub fn aim(man: Repairman, televisions: [Television]) -> List<Shape> {
  at = man.target.place(televisions)
  mark = outlined([peak(at.x, at.y - 5, 18, 14, 0xfff0c0).turned(pi)], 1.5)
  force = man.force() else return mark
  mark + Pose { at: at + vec2(man.facing() * 70, -26) }.place(gauge(force))
}

// It's a meter off the workbench, drawn around the foot of its needle.
fn gauge(force: Force) -> List<Shape> {
  heft = heft_of(force)
  case = outlined([dome(0, 0, 128, 120, 0x30241c), box(0, 11, 128, 28, 0x30241c).rounded(6)])
  scale = List.filled_by(17, k => {
    mark = least_force + k * 5
    stroke(needle(mark) * 42, needle(mark) * 52, 5.5, color_of(heft_of(mark)))
      .faded(if mark <= force { 1 } else { 0.14 })
  })

  case
    + scale
    + [stroke(vec2(0, -3), needle(force) * 46, 3, 0xffffff), disc(0, -3, 11, 0xe0b458)]
    + lettering(word_for(heft), 0, 13, 13, 2.6, color_of(heft))
}

fn needle(force: Force) -> Vec2 {
  direction(mix(-2.9, -0.24, F32(force - least_force) / (most_force - least_force)))
}

pub const burst_ticks = 45

// A blow that landed `age` ticks ago. Its word floats off to the side that `facing` gives.
pub data Burst { at: Vec2, force: Force, facing: F32, age: Int = 0 }

pub fn Burst.shapes(self) -> List<Shape> {
  (heft, size, done) = (heft_of(@force), 0.3 + F32(@force) / most_force, F32(@age) / burst_ticks)
  spread = 1 - (1 - done).powi(5)
  rays = List.filled_by(7, k => {
    way = direction(F32(k) * -0.46 - 0.19)
    stroke(way * (30 + spread * 55), way * (50 + spread * 42), 5, 0xfff0c0)
      .faded(smoothstep(0.45, 0.15, done))
  })

  word = outlined(lettering(word_for(heft), 0, 0, 28, 7.5, color_of(heft)), 3.5)
  float = Pose {
    at: @at + vec2(@facing * (30 + size * 85), -14 - spread * 22),
    angle: @facing * -0.12,
    scale: size * max((0.4 + spread * 0.6) * smoothstep(1, 0.8, done), 0.01),
  }

  Pose { at: @at, scale: size }.place(rays) + float.place(word)
}
