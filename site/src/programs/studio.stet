// The programs that are made in a studio.
import ../art/lettering { lettering }
import ../art/shapes { Shape, bowl, box, disc, dome, line, oval, peak, placed }
import ./program { Program }

// A smiling face around (0, 0), 13 wide and 16 high.
fn face(skin: u32, shadow: u32) -> List<Shape> {
  [
    box(0, 8, 5, 6, shadow),
    oval(0, 0.5, 15, 4, shadow),
    oval(0, 0, 13, 16, skin),
    oval(0, 1.8, 2, 2.6, shadow),
    oval(-2.8, -1, 3.4, 2.2, 0xffffff),
    oval(2.8, -1, 3.4, 2.2, 0xffffff),
    box(-2.5, -1, 1.2, 2, 0x1c1420),
    box(2.5, -1, 1.2, 2, 0x1c1420),
    bowl(0, 4, 6, 4.6, 0xb0283a),
    box(0, 4.5, 4, 1, 0xffffff),
  ]
}

pub fn news() -> Program {
  globe = [
    disc(0, 0, 25, 0x7fd8ff).blurred(3).faded(0.6),
    disc(0, 0, 21, 0x38b4f0).down_to(0x1668c8),
    oval(-4, -4, 8, 7, 0x7ade6a),
    oval(-2, 3, 4, 9, 0x5cc860).turned(-0.3),
    oval(6, -2, 5, 9, 0x7ade6a).turned(-0.3),
    oval(0, 0, 27, 8, 0xffe38a).ring(0.8).turned(-0.4),
  ]
  newsreader = [
    oval(0, -0.5, 20, 22, 0x8a3a18).down_to(0x54200e),
    box(0, 19, 30, 19, 0xf03a48).down_to(0xa81830).tapered(0.75).rounded(5),
    peak(0, 15, 10, 11, 0xfff6ea).turned(3.14),
    disc(7, 14, 2.4, 0xffd84a),
  ]
    + face(0xffcfa4, 0xe0a078)
    + [oval(-2.5, -7, 12, 5.5, 0x94421c).turned(-0.35), oval(5, -6, 7, 4, 0x8a3a18).turned(0.8)]
  desk = [
    box(22, 35, 12, 5, 0xffffff).down_to(0xc8d4e8).turned(-0.08),
    disc(15, 36, 4, 0xffcfa4),
    disc(29, 35.5, 4, 0xffcfa4),
    box(32, 43, 64, 10, 0x101c50),
    box(32, 38.5, 64, 1, 0xffd84a),
    box(17, 44, 34, 10, 0xe02030),
    box(48, 41.5, 22, 1, 0xcfe0ff),
    box(45, 44.5, 16, 1, 0x7f9ce0),
  ]
  Program {
    title: "the news",
    scenery: [box(32, 24, 64, 48, 0x142a86).down_to(0x3a86e0)]
      + placed(49, 17, globe)
      + placed(22, 15, newsreader)
      + desk
      + lettering("NEWS", 18.5, 43.5, 6, 1.1, 0xffffff),
  }
}
