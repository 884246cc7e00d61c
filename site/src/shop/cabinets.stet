// Twelve cabinets, in four styles. Each is drawn standing on (0, 0), so its parts have negative ys.
import shading { Vec2, direction, vec2 }
import ../art/shapes { Shape, box, disc, dome, line, stroke }

// `height` is to the top that the fist lands on, and `lamp` is where the pilot light goes.
pub data Cabinet { parts: List<Shape>, height: F32, glass: Glass, lamp: Vec2 }

pub data Glass { center: Vec2, width: F32, corner: F32 }

pub fn Glass.size(self) -> Vec2 { vec2(@width, @width * 0.75) }

pub fn cabinets() -> List<Cabinet> {
  [
    portable(0xf0e2c0, 0xb8a078),
    console(0x9a5a2c, 0x603418),
    space_age(0xf8882c, 0xb84810),
    wireless(0x8c98a0, 0x4c5860),
    space_age(0x88d8c8, 0x409488),
    console(0xc88c48, 0x8c5828),
    portable(0xe04838, 0x902020),
    console(0x743028, 0x441818),
    wireless(0x80502c, 0x40220f),
    portable(0xe8b838, 0xa87414),
    wireless(0x3c6cb0, 0x1c3468),
    space_age(0xf0c0c0, 0xb87884),
  ]
}

const brass: u32 = 0xe0b458
const chrome: u32 = 0xd0d8dc
const bakelite: u32 = 0x201612

// A wooden box on splayed legs, with a cloth over its speaker.
fn console(top: u32, bottom: u32) -> Cabinet {
  glass = Glass { center: vec2(-30, -118), width: 220, corner: 22 }
  body = [
    line(-112, -20, -122, -4, 10, bottom).beveled(3),
    line(112, -20, 122, -4, 10, bottom).beveled(3),
    box(0, -118, 314, 202, top).down_to(bottom).rounded(9).wooden().beveled(6),
    box(121, -118, 50, 178, 0xe0cc9c).down_to(0xb09460).rounded(5),
  ]
  controls = knob(121, -180, 34, -0.9) + knob(121, -140, 26, 3.8) + slats(121, -94, 38, 8, 0x5c4428)
  Cabinet {
    parts: body + bezel(glass, brass) + controls,
    height: 219,
    glass,
    lamp: vec2(121, -112),
  }
}

// A plastic one, with rabbit ears.
fn portable(top: u32, bottom: u32) -> Cabinet {
  glass = Glass { center: vec2(26, -106), width: 216, corner: 18 }
  body = [
    line(70, -208, 10, -246, 2.4, chrome),
    line(70, -208, 140, -240, 2.4, chrome),
    disc(10, -246, 7, chrome),
    disc(140, -240, 7, chrome),
    dome(70, -202, 36, 26, bakelite),
    box(-100, -5, 36, 10, bakelite).rounded(3),
    box(100, -5, 36, 10, bakelite).rounded(3),
    box(0, -106, 304, 198, top).down_to(bottom).rounded(28).beveled(8),
  ]
  controls = slats(-119, -180, 36, 7, bakelite) + knob(-119, -82, 32, 0.6) + knob(-119, -42, 24, -2)
  Cabinet {
    parts: body + bezel(glass, 0xf4ecd8) + controls,
    height: 205,
    glass,
    lamp: vec2(-119, -114),
  }
}

// A rounded shell on a pedestal.
fn space_age(top: u32, bottom: u32) -> Cabinet {
  glass = Glass { center: vec2(-12, -119), width: 216, corner: 30 }
  body = [
    dome(0, 1, 170, 26, chrome).down_to(0x202428),
    box(0, -14, 50, 14, 0x788084),
    box(0, -119, 304, 206, top).down_to(bottom).rounded(62).beveled(14),
  ]
  controls = knob(126, -126, 24, 2.2) + knob(126, -92, 20, -1.2)
  Cabinet {
    parts: body + bezel(glass, chrome) + controls,
    height: 220,
    glass,
    lamp: vec2(126, -156),
  }
}

// An old one, with stepped shoulders and its knobs along the bottom.
fn wireless(top: u32, bottom: u32) -> Cabinet {
  glass = Glass { center: vec2(0, -125), width: 216, corner: 26 }
  shoulders = [box(0, -88, 310, 168, top).down_to(bottom).rounded(18).beveled(7)]
    + slats(-141, -146, 16, 16, brass)
    + slats(141, -146, 16, 16, brass)
  body = [
    box(0, -100, 266, 190, 0).rounded(20).blurred(4).faded(0.5),
    box(0, -113, 256, 220, top).down_to(bottom).rounded(26).beveled(8),
    box(0, -4, 316, 9, bakelite).rounded(3),
  ]
  controls = knob(-80, -22, 21, 4.4) + knob(80, -22, 21, -0.4)
  Cabinet {
    parts: shoulders + body + bezel(glass, brass) + controls,
    height: 223,
    glass,
    lamp: vec2(0, -22),
  }
}

fn bezel(glass: Glass, trim: u32) -> List<Shape> {
  (at, size) = (glass.center, glass.size())
  [
    box(at.x, at.y, size.x + 16, size.y + 16, trim).rounded(glass.corner + 8).beveled(4),
    box(at.x, at.y, size.x + 9, size.y + 9, 0x0c0a0a).rounded(glass.corner + 4),
  ]
}

fn knob(x: F32, y: F32, width: F32, angle: F32) -> List<Shape> {
  pointer = direction(angle) * width * 0.3
  [
    disc(x, y + 1, width + 4, bakelite),
    disc(x, y, width, 0xf0e4c8).down_to(0x988868).beveled(4),
    stroke(vec2(x, y) - pointer * 0.4, vec2(x, y) + pointer, 3.5, bakelite),
  ]
}

fn slats(x: F32, top: F32, width: F32, count: Size, color: u32) -> List<Shape> {
  List.filled_by(count, k => box(x, top + F32(k) * 7.5, width, 3, color).rounded(1.5))
}
