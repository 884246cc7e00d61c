// The films, and the light entertainment.
import ../art/shapes { Shape, bowl, box, disc, line, oval, peak, placed }
import ./program { Program }
import ./sway { bobbing, rocking }

pub fn western() -> Program {
  ink: u32 = 0x2c0c20
  desert = [
    box(32, 19, 64, 38, 0xb02070).down_to(0xffa020),
    disc(30, 26, 32, 0xfff4a0).down_to(0xffc030),
    box(5, 32, 20, 14, 0x902848).tapered(0.6),
    box(32, 43, 64, 10, 0xc85020).down_to(0x701c28),
  ]
  cactus = [
    line(0, 12, 0, -11, 4, 0x1c4030),
    line(-5, 1, 0, 2, 2.6, 0x1c4030),
    line(-5, 1, -5, -5, 2.6, 0x1c4030),
    line(5, -2, 0, -1, 2.6, 0x1c4030),
    line(5, -2, 5, -8, 2.6, 0x1c4030),
  ]
  rider = [
    line(-6, 0, 5, 0, 7, ink),
    line(6, -1, 10, -7, 4, ink),
    line(10, -7.5, 14, -4.5, 3, ink),
    line(-7, 2, -9, 11, 2, ink),
    line(-5, 2, -3, 11, 2, ink),
    line(5, 2, 4, 11, 2, ink),
    line(6, 2, 11, 8, 2, ink),
    line(-9, -2, -13, 4, 2, ink),
    line(-1, -3, -1, -9, 4.6, ink),
    box(-1, -14, 4, 6, ink).rounded(1),
    bowl(-1, -15, 11, 3.6, ink),
  ]
  Program {
    title: "the western",
    sways: [rocking(29, 28, 23, 6.5, 0.07), bobbing(29, 42, 12, 13, 1, 0)],
    scenery: desert + placed(55, 31, cactus) + placed(29, 31, rider),
  }
}

fn tower(x: F32, floors: Int) -> List<Shape> {
  windows = List.filled_by(
    floors * 2,
    k => box(x + F32(k % 2 * 4 - 2), F32(46 - k / 2 * 3) + 0.5, 2, 1, 0xffd860),
  )
  [box(x, 48, 8, F32(floors * 6 + 2), 0x181438)] + windows
}

pub fn monster() -> Program {
  night = [box(32, 24, 64, 48, 0x401868).down_to(0xf04868), disc(54, 8, 11, 0xfff0c0)]
  spines =
    List.filled_by(5, k => peak(F32(13 - k * 2), F32(9 + k * 6), 6, 7, 0xffe040).turned(-1.1))
  beast = [
    oval(17, 36, 22, 40, 0x68d838).down_to(0x187830),
    oval(22, 36, 9, 24, 0xd8f080),
    line(20, 18, 31, 22, 4.4, 0x48b830),
    oval(47, 19, 30, 9, 0xff7818).turned(0.12),
    oval(41, 18, 20, 4, 0xfff080).turned(0.12),
    box(23, 11, 21, 10, 0x78e040).rounded(4).turned(-0.1),
    peak(26, 16.5, 3, 3, 0xffffff).turned(3.14),
    peak(30, 16, 3, 3, 0xffffff).turned(3.14),
    disc(21, 8, 5.4, 0xffffff),
    disc(22, 8, 2.4, 0xd01020),
    line(24, 28, 32, 29, 3, 0x48b830),
  ]
  city = List.filled_by(7, k => tower(F32(k * 9 + 5), 2 + k / 3 + k % 2)).flat_map(parts => parts)
  Program {
    title: "the monster movie",
    sways: [rocking(22, 16, 19, 2.4, 0.12), bobbing(52, 20, 12, 11, 1, 0.8)],
    scenery: night + spines + beast + city,
  }
}

pub fn cartoon() -> Program {
  rings = List.filled_by(
    6,
    k => disc(32, 24, F32(86 - k * 12), if k % 2 == 0 { 0xe82888 } else { 0xff80b8 }),
  )
  duck = [
    oval(30, 47, 30, 22, 0xffd820),
    line(29, 9, 26, 3, 2, 0xffe840),
    line(31, 9, 33, 3, 2, 0xffe840),
    disc(30, 21, 28, 0xfff050).down_to(0xffc018),
    oval(26, 17, 7, 11, 0xffffff),
    oval(35, 17, 7, 11, 0xffffff),
    oval(27.5, 18, 3.4, 6, 0x181838),
    oval(36, 18, 3.4, 6, 0x181838),
    bowl(34, 27, 18, 13, 0xe86008),
    bowl(34, 27, 13, 8, 0x801020),
    oval(35, 26, 25, 6, 0xff8c18),
    peak(26, 39, 8, 9, 0x2060f0).turned(1.57),
    peak(34, 39, 8, 9, 0x2060f0).turned(-1.57),
  ]
  Program {
    title: "the cartoon",
    sways: [rocking(32, 24, 28, 3.4, 0.16), bobbing(34, 32, 8, 10, 0, 1.1)],
    scenery: rings + duck,
  }
}

pub fn ballet() -> Program {
  skin: u32 = 0xffd0b0
  stage = [
    box(32, 24, 64, 48, 0x201858),
    box(32, 44, 64, 8, 0x784028),
    box(32, 21, 34, 44, 0x88a0ff).tapered(0.3).faded(0.35),
    oval(32, 43, 35, 7, 0xffdc98),
  ]
  curtains = List.filled_by(8, k => {
    fold = F32(k / 2)
    oval(
      if k % 2 == 0 { 10 - fold * 3 } else { 54 + fold * 3 },
      4,
      6,
      50 + fold * 18,
      if k / 2 % 2 == 0 { 0xa01028 } else { 0xe82838 },
    )
  })

  swags = List.filled_by(5, k => bowl(F32(k * 16), 0, 18, 9, 0xe82838).down_to(0xffc040))
  dancer = [
    line(0, 3, 0, 16, 2, skin),
    line(0, 3, -13, 7, 2, skin),
    oval(0, -13, 11, 13, skin).ring(1.4),
    box(0, -3, 4, 9, 0xff88c0).tapered(1.4),
    oval(0, 2, 22, 6, 0xffffff).down_to(0xff98d0).turned(0.12),
    disc(0, -12, 5, 0x602818),
    disc(0, -10.4, 4.6, skin),
  ]
  Program {
    title: "the ballet",
    sways: [bobbing(32, 22, 21, 3, 0, 1.3), bobbing(21, 33, 9, 1.5, 0, 2)],
    scenery: stage + curtains + swags + placed(32, 27, dancer),
  }
}
