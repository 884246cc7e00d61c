// How the repairman looks. His parts are drawn facing right, and mirrored when he turns.
import shading { Vec2, fract, mix, sin, smoothstep, sqrt, vec2 }
import ../art/shapes { Pose, Shape, bowl, box, disc, dome, line, outlined, oval, peak, stroke }
import ../shop/room { floor_y }
import ./repairman { Repairman }

const skin: u32 = 0xf8c8a0
const flush: u32 = 0xe8907c
const lips: u32 = 0x802828
const shirt: u32 = 0xf8f2e4
const apron: u32 = 0x3c6ca8
const whiskers: u32 = 0xf4f4f0
const ink: u32 = 0x281814
const bone_length = 58

pub fn figure(man: Repairman, time: F32) -> List<Shape> {
  facing = man.facing()
  stance = Pose { at: man.feet, facing }
  body = Pose {
    at: stance.point(vec2(0, -100 + sin(time * 2) * 1.2)),
    angle: man.lean * facing,
    scale: 1 + man.triumph * 0.08,
    facing,
  }

  head = Pose {
    at: body.point(vec2(4, -146)),
    angle: (man.lean * 0.5 - man.pride * 0.2 - man.triumph * 0.16) * facing,
    facing,
  }

  // One hand holds the ladder, until he puts both on his hips.
  spare_hand = stance.point(vec2(-33, -112).mix(vec2(-36, -122), man.pride))
  ladder(man.feet.x)
    + stance.place(legs)
    + body.place(torso + medal(man.triumph))
    + arm(body.point(vec2(-28, -94)), spare_hand, facing, 22)
    + head.place(skull + expression(man, time))
    + arm(
      body.point(vec2(24, -94)),
      man.fist,
      facing * (1 - 2 * man.pride),
      29 + man.effort * 9 - man.pride * 7,
    )
}

fn ladder(x: F32) -> List<Shape> {
  foot: F32 = floor_y + 18
  rungs = List.filled_by(16, k => box(x, foot - 34 - F32(k) * 46, 62, 6, 0xc8a068))
  rails = [
    line(x - 33, 170, x - 33, foot, 8, 0xe0bc80),
    line(x + 33, 170, x + 33, foot, 8, 0xe0bc80),
  ]
  wheels = [
    disc(x - 33, foot, 19, 0xc8983c).beveled(5),
    disc(x + 33, foot, 19, 0xc8983c).beveled(5),
  ]
  [oval(x, foot + 10, 110, 8, 0).blurred(6).faded(0.6)] + outlined(rungs + rails + wheels)
}

// His sleeves are rolled to the elbow, which bends as far as it has to.
fn arm(shoulder: Vec2, hand: Vec2, elbow_side: F32, fist_width: F32) -> List<Shape> {
  span = hand - shoulder
  bend = sqrt(max(bone_length * bone_length - span.length_squared() / 4, 0))
  elbow = shoulder + span / 2 + span.normalize_or_zero().perpendicular() * (bend * elbow_side * 0.7)
  outlined([
    stroke(elbow, hand, 16, skin),
    box(hand.x, hand.y, fist_width, fist_width * 0.9, skin).rounded(fist_width * 0.38).beveled(5),
  ]) + outlined([stroke(shoulder, elbow, 22, shirt), disc(elbow.x, elbow.y, 25, 0xe0d8c8)])
}

const legs: List<Shape> = outlined([
  line(-13, -100, -15, -16, 24, 0x4c4038),
  line(13, -100, 13, -16, 24, 0x5c4c40),
  dome(-12, 0, 36, 32, 0x70381c).beveled(4),
  dome(20, 0, 40, 32, 0x844424).beveled(4),
])

// This is drawn from his hips.
const torso: List<Shape> = outlined([
  box(0, -56, 70, 112, shirt).down_to(0xc8c0b0).rounded(28),
  oval(3, -32, 80, 74, apron),
  box(2, 6, 76, 70, apron).down_to(0x284878).rounded(10),
])
  + [
    line(-12, -106, -12, -76, 5, apron),
    line(18, -106, 18, -76, 5, apron),
    box(3, -66, 42, 32, apron).rounded(4),
    box(3, -22, 78, 4, 0x203860),
    line(-6, -14, -4, 6, 6, 0xe83828),
    line(6, -10, 6, 6, 6, 0xf8c830),
    line(17, -15, 15, 6, 3, 0xd0d8dc),
    box(5, 11, 40, 26, 0x5484c0).rounded(5).beveled(3),
    peak(-4, -103, 15, 17, 0xd82830).turned(1.57),
    peak(12, -103, 15, 17, 0xd82830).turned(-1.57),
    disc(4, -103, 7, 0xa01820),
  ]

// He wears it only when a job is done.
fn medal(triumph: F32) -> List<Shape> {
  if triumph < 0.01 { return [] }
  ribbon = [line(-8, -26, 0, -6, 7, 0xd82830), line(8, -26, 0, -6, 7, 0xd82830)]
  coin = [disc(0, 0, 30, 0xffc828), disc(0, 0, 20, 0xe09810).ring(2)]
  Pose { at: vec2(4, -62), scale: triumph }.place(outlined(ribbon[..] + coin, 1.5))
}

const skull: List<Shape> = outlined([
  oval(-27, -9, 20, 28, whiskers),
  oval(27, -10, 14, 22, whiskers),
  oval(0, 0, 62, 72, skin).down_to(0xe8ac88),
  oval(-30, 4, 13, 18, 0xf0b490),
])
  + [
    oval(-6, -26, 20, 8, 0xffffff).turned(-0.3).blurred(2).faded(0.5),
    line(-42, 2, -23, -12, 4, 0xf8b820),
  ]

// When he's proud he shuts his eyes, and a smile lifts the ends of his mustache. At his
// proudest he grins.
fn expression(man: Repairman, time: F32) -> List<Shape> {
  alarm = smoothstep(0, 0.3, man.wince)
  brow_y = -17 - alarm * 6 - man.pride * 4 - man.triumph * 4 + man.effort * 3
  frown = man.effort * 0.55 - max(alarm, man.pride) * 0.3
  droop = 0.3 - man.pride * 0.5 - man.triumph * 0.25
  is_shut = man.pride > 0.5 or fract(time * 0.27) > 0.965
  features = [
    oval(-6, brow_y, 19, 7, whiskers).turned(frown),
    oval(20, brow_y, 18, 7, whiskers).turned(-frown),
    disc(-15, 10, 12, flush).blurred(4).faded(0.5 + max(man.effort, man.pride) * 0.5),
    oval(9, 25, 11, 3 + alarm * 11, lips).faded(1 - man.pride),
    bowl(9, 20, 22, 16, lips).ring(2.6).faded(man.pride),
    bowl(9, 19, 32, 32, lips).faded(man.triumph),
    bowl(9, 19, 26, 18, 0xffffff).faded(man.triumph),
  ]
  mustache = [
    oval(-2, 16 + droop * 7, 25, 11, whiskers).turned(-droop),
    oval(20, 16 + droop * 7, 23, 11, whiskers).turned(droop),
  ]
  nose = oval(9, 8, 15, 14, flush).beveled(4)
  eye(-5, is_shut) + eye(19, is_shut) + features + outlined(mustache, 1) + [nose]
}

fn eye(x: F32, is_shut: Bool) -> List<Shape> {
  [
    disc(x, -3, 20, 0xffffff).faded(0.55),
    if is_shut { bowl(x, -4, 11, 8, ink).ring(2.2) } else { oval(x + 2.5, -2, 5.5, 7, ink) },
    disc(x, -3, 21, 0x604018).ring(2.2),
  ]
}
