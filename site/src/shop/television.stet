// A set on its shelf: how it jumps, and the light that it gives.
import shading { Rgb, Rgba, Vec2, black, vec2 }
import ../art/lettering { lettering }
import ../art/shapes { Pose, Shape, box, disc, outlined }
import ../pictures { tile_of }
import ../programs/program { Program }
import ../rules/jolt { spot_under }
import ../rules/screen { Point }
import ../rules/sets { SetId }
import ../rules/settings { Settings }
import ../rules/shock { Shock }
import ../rules/tally { Tally }
import ./bounce { Bounce, shudder_at }
import ./cabinets { Cabinet, Glass }
import ./shelves { Shelves }
import ./tube { Tube }

const foot_spread = 110

// The two feet hop separately, so a set rocks as a shock passes under it.
pub type Television {
  pub readonly set: SetId,
  pub readonly pose: Pose = Pose { at: Vec2.zero() },
  pub readonly program: Program,
  cabinet: Cabinet,
  glow: Rgb,
  left_foot: Bounce = Bounce.new(),
  right_foot: Bounce = Bounce.new(),
  flicker: F32 = 0,
  playing: F32 = 0,
}

pub fn Television.new(
  set: SetId,
  cabinet: Cabinet,
  program: Program,
  shelves: Shelves,
) -> Television {
  var sum = black
  for color in program.colors() { sum += Rgba.from_packed(color).rgb() }

  // The average color would be muddy, so it's brightened and then deepened.
  tint = sum / max(sum.r, max(sum.g, sum.b))
  var television = Television { set, program, cabinet, glow: tint * tint * tint }
  television.stand_on(shelves)
  television
}

pub fn Television.tick(edit self, shocks: [Shock], shelves: Shelves, settings: Settings) {
  left = shudder_at(spot_under(@set, 0), shocks)
  right = shudder_at(spot_under(@set, screen.columns - 1), shocks)
  @left_foot.tick(left * 3.6, settings.gravity)
  @right_foot.tick(right * 3.6, settings.gravity)
  @flicker = max(@flicker * 0.9, max(left, right))
  @stand_on(shelves)
}

pub fn Television.play(edit self, tally: Tally) {
  @playing = if tally.is_whole() { min(@playing + 0.02, 1) } else { 0 }
}

fn Television.stand_on(edit self, shelves: Shelves) {
  (shelf, x) = (sets.shelf_of(@set), F32(sets.middle_of(@set)))
  left = shelves.top(shelf, x - foot_spread) - vec2(0, @left_foot.lift)
  right = shelves.top(shelf, x + foot_spread) - vec2(0, @right_foot.lift)
  @pose = Pose {
    at: left.mix(right, 0.5) + vec2(0, 1),
    angle: (right.y - left.y) / (2 * foot_spread),
  }
}

// Where a point of its screen is in the shop.
pub fn Television.place_of(self, point: Point) -> Vec2 {
  from_middle = vec2(F32(point.x) / screen.width - 0.5, 0.5 - F32(point.y) / screen.height)
  @pose.point(@cabinet.glass.center + from_middle * @cabinet.glass.size())
}

// A point on its top, some way to the right of the middle.
pub fn Television.top(self, offset: F32) -> Vec2 { @pose.point(vec2(offset, -@cabinet.height)) }

// Its shadow on the wall, and a glow that grows as its picture comes back.
pub fn Television.halo(self, tally: Tally) -> List<Shape> {
  light = box(0, -120, 370, 250, 0)
    .rounded(80)
    .blurred(60)
    .faded(0.3 * F32(tally.held) / screen.cell_count)
  @pose.place([
    Shape { ..light, top_color: @glow, bottom_color: @glow },
    box(6, -98, 316, 206, 0).rounded(40).blurred(16).faded(0.65),
  ])
}

// The pilot light is red for a broken picture, amber once half is back, and green when it's whole.
pub fn Television.shapes(self, tally: Tally) -> List<Shape> {
  color: u32 = if tally.is_whole() {
    0x50ff70
  } else if tally.held * 2 >= screen.cell_count {
    0xffb020
  } else {
    0xff3020
  }

  at = @cabinet.lamp
  lamp = [
    disc(at.x, at.y, 16, 0x181010),
    disc(at.x, at.y, 18, color).blurred(9).faded(0.35),
    disc(at.x, at.y, 11, color),
  ]
  @pose.place(@cabinet.parts + lamp)
}

// What marks it as wanted for a job: a line around its screen, and a label on the shelf's edge.
pub fn Television.mark(self) -> List<Shape> {
  Glass { center, width, corner } = @cabinet.glass
  border = box(center.x, center.y, width + 16, width * 0.75 + 16, yellow).rounded(corner + 8)
  @pose.place(outlined([border.ring(6)], 5) + label)
}

const yellow: u32 = 0xffd820

const label: List<Shape> =
  outlined([box(0, 13, 100, 30, yellow).rounded(5)]) + lettering("MEND", 0, 13, 16, 4, 0x7c1c1c)

pub fn Television.tube(self) -> Tube {
  glass = @cabinet.glass
  Tube {
    center: @pose.point(glass.center),
    size: glass.size(),
    angle: @pose.angle,
    corner: glass.corner,
    tile: tile_of(@set),
    flicker: @flicker,
    playing: @playing,
    sways: @program.sways,
  }
}
