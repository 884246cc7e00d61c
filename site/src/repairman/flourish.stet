// The flourish for a finished job: rays and paper behind him, and the stars at his feet.
import math { tau }
import shading { Vec2, direction, random, sin, smoothstep, vec2 }
import ../art/lettering { lettering }
import ../art/shapes { Pose, Shape, box, outlined, peak }
import ../jobs/job { Stars }

pub const flourish_ticks = 300

const gold: u32 = 0xffc828
const paper_colors: [u32; 5] = [gold, 0xff4030, 0x70e070, 0x50b0ff, 0xfff0c0]

// The job was done `age` ticks ago.
pub data Flourish { stars: Stars, age: Int = 0 }

fn Flourish.seconds(self) -> F32 { F32(@age) / 60 }

// This rises to 1 soon after a moment, and falls to 0 as the flourish ends.
fn Flourish.swell_from(self, start: F32) -> F32 {
  smoothstep(start, start + 0.3, @seconds()) * smoothstep(1, 0.9, F32(@age) / flourish_ticks)
}

pub fn Flourish.behind(self, feet: Vec2) -> List<Shape> {
  ray = peak(0, 135, 56, 230, 0xffe890).blurred(3).faded(0.55 * @swell_from(0))
  angles = List.filled_by(14, k => F32(k) * tau / 14 + @seconds() * 0.35)
  angles.flat_map(angle => Pose { at: feet - vec2(0, 190), angle }.place([ray]))
    + List.filled_by(140, k => @paper(k, feet))
}

pub fn Flourish.in_front(self, feet: Vec2) -> List<Shape> {
  var shapes = List<Shape>()
  for k in 0..3 {
    at = feet + vec2(F32(k - 1) * 84, if k == 1 { -42 } else { -28 })
    scale = max(@swell_from(0.3 + F32(k) * 0.3), 0.01)
    shapes += Pose { at, scale }.place(star(if k < @stars { gold } else { 0x584838 }))
  }

  shapes + Pose { at: feet + vec2(0, 32), scale: max(@swell_from(0), 0.01) }.place(banner)
}

// A scrap is thrown out from him, slows, and flutters down.
fn Flourish.paper(self, k: Size, feet: Vec2) -> Shape {
  (time, phase) = (@seconds(), random(k + 1000) * tau)
  thrown = direction(random(k) * tau) * vec2(620, 380) * (0.2 + random(k + 2000) * 0.8)
  drift = vec2(sin(time * 3 + phase) * 14, time * time * 14 - 260)
  at = feet + thrown * (1 - 1 / (1 + time * 6)) + drift
  box(at.x, at.y, 16, 7 + sin(time * 9 + phase) * 4, paper_colors[k % 5])
    .turned(phase + time * 2)
    .faded(@swell_from(0))
}

fn star(color: u32) -> List<Shape> {
  point = peak(0, -21, 36, 42, color)
  angles = List.filled_by(5, k => F32(k) * tau / 5)
  outlined(angles.flat_map(angle => Pose { at: Vec2.zero(), angle }.place([point])), 3)
}

const banner: List<Shape> = outlined([box(0, 0, 250, 44, 0x9c2824).rounded(8).beveled(4)], 3)
  + lettering("WELL DONE", 0, 0, 23, 5, 0xffe2a0)
