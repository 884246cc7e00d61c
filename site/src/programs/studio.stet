// The programs that are made in a studio.
import ../art/lettering { lettering }
import ../art/shapes { Shape, bowl, box, disc, dome, line, oval, peak, placed }
import ./program { Program }
import ./sway { bobbing, rocking }

// A smiling face around (0, 0), 13 wide and 16 high.
fn face(skin: u32, shadow: u32) -> List<Shape> {
  [
    box(0, 8, 5, 6, shadow),
    oval(0, 0.5, 15, 4, shadow),
    oval(0, 0, 13, 16, skin),
    oval(0, 1.2, 2, 2, shadow),
    oval(-2.8, -1, 3.4, 2.2, 0xffffff),
    oval(2.8, -1, 3.4, 2.2, 0xffffff),
    box(-2.3, -1, 1.8, 2, 0x1c1420),
    box(2.3, -1, 1.8, 2, 0x1c1420),
    bowl(0, 3, 8, 6, 0x802430),
    bowl(0, 3, 6.4, 4, 0xffffff),
  ]
}

pub fn news() -> Program {
  globe = [
    disc(0, 0, 25, 0x7fd8ff).blurred(3).faded(0.6),
    disc(0, 0, 21, 0x38b4f0).down_to(0x1668c8),
    oval(-4, -4, 8, 7, 0x7ade6a),
    oval(-2, 3, 4, 9, 0x5cc860).turned(-0.3),
    oval(6, -2, 5, 9, 0x7ade6a).turned(-0.3),
    oval(0, 0, 27, 8, 0xffe38a).ring(0.8).turned(-0.4),
  ]
  newsreader = [
    oval(0, -0.5, 20, 22, 0x8a3a18).down_to(0x54200e),
    box(0, 19, 30, 19, 0xf03a48).down_to(0xa81830).tapered(0.75).rounded(5),
    peak(0, 15, 10, 11, 0xfff6ea).turned(3.14),
    disc(7, 14, 2.4, 0xffd84a),
  ]
    + face(0xffcfa4, 0xe0a078)
    + [oval(-2.5, -7, 12, 5.5, 0x94421c).turned(-0.35), oval(5, -6, 7, 4, 0x8a3a18).turned(0.8)]
  desk = [
    box(22, 35, 12, 5, 0xffffff).down_to(0xc8d4e8).turned(-0.08),
    disc(15, 36, 4, 0xffcfa4),
    disc(29, 35.5, 4, 0xffcfa4),
    box(32, 43, 64, 10, 0x101c50),
    box(32, 38.5, 64, 1, 0xffd84a),
    box(17, 44, 34, 10, 0xe02030),
    box(48, 41.5, 22, 1, 0xcfe0ff),
    box(45, 44.5, 16, 1, 0x7f9ce0),
  ]
  Program {
    title: "the news",
    sways: [rocking(22, 18, 17, 2.1, 0.1), bobbing(22, 21, 4, 13, 0, 0.7)],
    scenery: [box(32, 24, 64, 48, 0x142a86).down_to(0x3a86e0)]
      + placed(49, 17, globe)
      + placed(22, 15, newsreader)
      + desk
      + lettering("NEWS", 18.5, 43.5, 6, 1.1, 0xffffff),
  }
}

pub fn cooking() -> Program {
  tiles = List.filled_by(40, k => {
    color: u32 = if (k % 8 + k / 8) % 2 == 0 { 0xffb08a } else { 0xff8f70 }
    box(F32(k % 8 * 8 + 4), F32(k / 8 * 8 + 4), 8, 8, color)
  })

  chef = [
    box(0, 18, 24, 17, 0xffffff).down_to(0xc8cfdc).tapered(0.8).rounded(5),
    line(9, 13, 18, 9, 5, 0xf2f4fa),
    line(18, 3, 25, 15, 1.6, 0x7a4420),
    disc(20, 8, 4.5, 0xc98450),
    peak(0, 12, 10, 6, 0xd82030).turned(3.14),
  ]
    + face(0xc98450, 0xa46238)
    + [
      oval(-3, 3.2, 7, 2.6, 0x241410).turned(-0.2),
      oval(3, 3.2, 7, 2.6, 0x241410).turned(0.2),
      box(0, -8, 13, 6, 0xffffff).down_to(0xd4dae6),
      disc(-6, -13, 9, 0xffffff),
      disc(6, -13, 9, 0xf0f2f8),
      disc(0, -15, 10, 0xffffff),
    ]
  stove = [
    box(32, 44, 64, 8, 0x9a5528).down_to(0x5c2c14),
    oval(46, 40, 16, 4, 0xffd23a),
    line(33, 31, 59, 31, 2, 0x182848),
    box(46, 34, 21, 11, 0x2a7fd8).down_to(0x164a98).rounded(2),
    oval(46, 28.5, 21, 4, 0xe8401c),
    oval(49, 21, 8, 7, 0xffffff).blurred(1).faded(0.85),
    oval(53, 14, 10, 7, 0xffffff).blurred(1).faded(0.75),
    oval(49, 7, 12, 7, 0xffffff).blurred(1).faded(0.6),
    disc(6, 41, 6, 0xf02820),
    oval(6, 38, 4, 1.6, 0x2c9a38),
    peak(19, 43, 4, 14, 0xff9420).turned(1.5),
  ]
  Program {
    title: "the cooking show",
    sways: [bobbing(41, 29, 9, 6, 1.4, 0), bobbing(51, 11, 15, 1.7, 2.4, 1)],
    scenery: tiles + placed(19, 21, chef) + stove,
  }
}

pub fn weather() -> Program {
  land = [
    oval(25, 31, 36, 17, 0x8ad450).down_to(0x48b048).turned(-0.2),
    oval(16, 23, 17, 10, 0x8ad450).turned(0.4),
    oval(35, 38, 14, 7, 0x58b848).turned(0.6),
    oval(6, 43, 6, 4, 0x58b848),
  ]
  beaches = land.map(part => Shape {
    ..oval(0, 0, 1, 1, 0xf4e29a),
    center: part.center,
    half: part.half + 1.5,
    axis: part.axis,
  })

  map = [box(32, 24, 64, 48, 0x18a8e0).down_to(0x0c68c0)] + beaches + land
  sun = List.filled_by(4, k => box(0, 0, 19, 1.6, 0xffd020).turned(F32(k) * 0.785))
    + [disc(0, 0, 12, 0xfff060).down_to(0xffa818)]
  cloud = List.filled_by(4, k => line(F32(k * 4 - 5), 5, F32(k * 4 - 7), 11, 1, 0xd8f4ff)) + [
    disc(-3, -2, 8, 0xffffff),
    disc(3, -3, 9, 0xffffff),
    box(0, 1, 20, 7, 0xffffff).down_to(0x8894b0).rounded(3.5),
  ]
  forecaster = [
    line(-10, 9, -19, 3, 1, 0x301808),
    box(0, 16, 16, 20, 0x9038b8).down_to(0x582080).rounded(4),
    line(-5, 11, -10, 9, 3.6, 0x9038b8),
    box(0, 11, 2, 9, 0xffd020),
    disc(0, -7, 17, 0x1c1018),
  ] + placed(0, -3, face(0x9a5c34, 0x7c4626))
  Program {
    title: "the weather",
    sways: [rocking(11, 11, 16, 1.2, 0.25), bobbing(41, 9, 14, 1.6, 1.8, 0)],
    scenery: map
      + placed(11, 11, sun)
      + placed(41, 9, cloud)
      + placed(55, 26, forecaster)
      + lettering("21", 23.5, 34.5, 6, 1.3, 0xffffff),
  }
}

const bar_colors: [u32; 8] = [
  0xf4f4f4, 0xf8e020, 0x20e0e8, 0x28d038, 0xe830d8, 0xf02828, 0x2838e8, 0x282838,
]

pub fn test_card() -> Program {
  bars = List.filled_by(8, k => box(F32(k * 8 + 4), 19, 8, 38, bar_colors[k]))
  grays = List.filled_by(8, k => box(F32(k * 8 + 4), 43, 8, 10, u32(0x1f1f1f * (k + 1))))
  target = [
    disc(32, 22, 29, 0x181828),
    disc(32, 22, 29, 0xffffff).ring(1.6),
    disc(32, 22, 17, 0xffffff).ring(1),
    box(32, 22, 29, 1.4, 0xffffff),
    box(32, 22, 1.4, 29, 0xffffff),
    disc(32, 22, 7, 0xf02828),
  ]
  Program {
    title: "the test card",
    sways: [rocking(32, 22, 16, 1.4, 0.25), bobbing(32, 22, 7, 2.8, 0, 1)],
    scenery: bars + grays + target,
  }
}
