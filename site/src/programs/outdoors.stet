// The outside broadcasts.
import shading { random, vec2 }
import ../art/lettering { lettering }
import ../art/shapes { Pose, Shape, box, disc, dome, line, oval, peak, placed }
import ./program { Program }
import ./sway { bobbing, rocking }

fn footballer(shirt: u32, skin: u32, kick: F32) -> List<Shape> {
  [
    oval(0, 11, 11, 2.4, 0x0c5018).faded(0.6),
    line(0, 4, -kick * 0.5, 10, 2, skin),
    line(0, 4, kick, 8, 2, skin),
    line(-5, 0, 5, -3, 1.6, skin),
    box(0, 3.5, 6, 4, 0xffffff),
    box(0, -1, 6, 7, shirt).rounded(1),
    disc(0, -7, 5, skin),
    dome(0, -7.6, 5.6, 5, 0x281408),
  ]
}

const scarves: [u32; 4] = [0xe83838, 0xffe8d0, 0x3868f0, 0xf8c838]

pub fn football() -> Program {
  stripes = List.filled_by(
    8,
    k => box(F32(k * 8 + 4), 24, 8, 48, if k % 2 == 0 { 0x38c040 } else { 0x1c9c30 }),
  )
  markings = [
    box(24.5, 30, 1, 36, 0xe8ffe8),
    oval(24.5, 31, 24, 16, 0xe8ffe8).ring(1),
    box(62, 31, 19, 25, 0xe8ffe8).ring(1),
    box(63, 30, 8, 14, 0xffffff).faded(0.5),
    box(32, 6, 64, 12, 0x202040),
    box(32, 13, 64, 2, 0xf8d838),
  ]
  crowd = List.filled_by(
    88,
    k => disc(
      F32(k % 22 * 3 + k / 22 % 2),
      F32(k / 22 * 3) + 1.5,
      2.2,
      scarves[(random(k) * 4).to_int_clamped(0, 3)],
    ),
  )
  Program {
    title: "the football",
    sways: [bobbing(30, 35, 13, 3.6, 3, -1.4), rocking(14, 31, 15, 3.6, -0.16)],
    scenery: stripes
      + markings
      + crowd
      + [box(11, 5.5, 18, 9, 0x101020)]
      + lettering("2-1", 11.5, 5.5, 6, 1, 0xffffff)
      + placed(15, 31, footballer(0xf01828, 0xffc898, 7))
      + placed(46, 28, footballer(0x2040f0, 0x8a5030, -5))
      + [disc(30, 36, 6.5, 0xffffff), disc(30, 36, 2.4, 0x101010)],
  }
}

fn clownfish() -> List<Shape> {
  [
    peak(-14, 0, 14, 11, 0xff6a10).turned(1.57),
    oval(-1, -7, 13, 7, 0xe85008),
    oval(0, 0, 27, 17, 0xff9418).down_to(0xf05808),
    oval(3, 0, 6, 16.4, 0x201018),
    oval(3, 0, 4, 16.4, 0xffffff),
    oval(-7, 0, 5, 14, 0x201018),
    oval(-7, 0, 3, 14, 0xffffff),
    disc(9, -2, 4, 0xffffff),
    disc(9.5, -2, 2.2, 0x101018),
  ]
}

pub fn reef() -> Program {
  water = [
    box(32, 24, 64, 48, 0x20d8d8).down_to(0x0838a0),
    peak(22, 14, 14, 44, 0xffffff).turned(-0.3).faded(0.15),
    peak(44, 12, 10, 40, 0xffffff).turned(-0.3).faded(0.12),
    oval(30, 50, 90, 17, 0xf4d890).down_to(0xb88850),
  ]
  coral = [
    line(55, 44, 55, 29, 3, 0xff58a0),
    line(55, 39, 49, 33, 2.6, 0xff58a0),
    line(55, 37, 61, 30, 2.6, 0xff80b8),
    dome(42, 46, 12, 12, 0xa858e8),
    oval(4, 32, 4, 30, 0x20b858).turned(-0.08),
    oval(9, 36, 4, 20, 0x68e060).turned(0.15),
  ]
  bubbles =
    List.filled_by(3, k => disc(F32(50 + k * 3), F32(17 - k * 6), F32(2 + k), 0xe8ffff).ring(0.9))
  Program {
    title: "the nature film",
    sways: [bobbing(31, 21, 28, 1.3, 2, 1.6), bobbing(18, 21, 10, 7, 0, 1.3)],
    scenery: water + bubbles + coral + placed(33, 21, clownfish()),
  }
}

pub fn moon_shot() -> Program {
  stars = List.filled_by(
    40,
    k => box(F32(k * 37 % 64) + 0.5, (random(k) * 44).floor() + 0.5, 1, 1, 0xfff8d8),
  )
  worlds = [
    disc(11, 11, 13, 0xffc060).down_to(0xe06838),
    oval(11, 11, 22, 5, 0xffe8c0).ring(1).turned(-0.35),
    disc(54, 56, 46, 0xf0ecf8).down_to(0x585078),
    oval(47, 41, 7, 4, 0x9890b8),
    oval(58, 38, 5, 3, 0x9890b8),
    oval(57, 45, 8, 4, 0x8880a8),
  ]
  rocket = [
    oval(0, 19, 8, 20, 0xff9018).down_to(0xf02848),
    oval(0, 15, 4, 12, 0xfff8a0),
    peak(0, 5, 20, 14, 0xf03040),
    oval(0, -3, 12, 30, 0xffffff).down_to(0xb0b8d8),
    peak(0, -15, 9.5, 9, 0xf03040),
    disc(0, -4, 7, 0x384068),
    disc(0, -4, 4.6, 0x58e0ff),
  ]
  flight = Pose { at: vec2(33, 20), angle: 0.75 }
  Program {
    title: "the moon shot",
    sways: [bobbing(31, 22, 28, 1.5, 1.4, -1.4), bobbing(18, 36, 10, 19, -0.9, 0.9)],
    scenery: [box(32, 24, 64, 48, 0x1c1458).down_to(0x682890)]
      + stars
      + worlds
      + flight.place(rocket),
  }
}

pub fn regatta() -> Program {
  day = [
    box(32, 24, 64, 48, 0x58b0f8).down_to(0xfff0d8),
    oval(10, 9, 16, 5, 0xffffff),
    oval(13, 6, 9, 6, 0xffffff),
    dome(56, 35, 22, 10, 0x48a048),
    box(56, 22, 7, 19, 0xffffff).tapered(0.6),
    box(56, 19, 5.4, 3, 0xe82830),
    box(56, 26, 6.4, 3, 0xe82830),
    box(56, 11, 4, 3, 0xffe040),
    peak(56, 8, 7, 4, 0xe82830),
    box(32, 41, 64, 14, 0x1890c8).down_to(0x084890),
  ]
  yacht = [
    peak(30, 19, 24, 30, 0xffe040).down_to(0xff5830),
    peak(22, 22, 15, 25, 0xffffff).turned(0.22),
    box(30, 20, 1.2, 34, 0x502810),
    peak(33, 3.5, 3, 6, 0xe82830).turned(1.57),
    box(28, 38.5, 22, 5, 0xc82030).tapered(1.45),
  ]
  waves = List.filled_by(9, k => dome(F32(k * 8), F32(42 + k % 2 * 4), 7, 3, 0xd8f8ff).ring(1))
  Program {
    title: "the regatta",
    sways: [rocking(28, 26, 30, 1.5, 0.09), bobbing(32, 78, 52, 2, 4, 0)],
    scenery: day[..] + yacht + waves,
  }
}
