// The grains that are in the air between two sets.
import gpu
import graphics { RenderPass }
import shading { Vec2, vec2 }
import ../art/beads { corner_of_bead, round_bead }
import ../rules/grain { Grain }
import ../rules/screen { Point }
import ./television { Television }

// The width of a grain, in the shop's units.
const grain_width = 3.8

// Where a screen is in the shop, which is worked out once for all the grains that leave or join it.
// `across` and `up` are one step of a Point's x and y.
pub data Pane { corner: Vec2, across: Vec2, up: Vec2 }

pub fn pane_of(television: Television) -> Pane {
  (corner, step) = (television.place_of(Point { x: 0, y: 0 }), screen.height - 1)
  Pane {
    corner,
    across: (television.place_of(Point { x: step, y: 0 }) - corner) / F32(step),
    up: (television.place_of(Point { x: 0, y: step }) - corner) / F32(step),
  }
}

fn Pane.place_of(self, point: Point) -> Vec2 {
  @corner + @across * F32(point.x) + @up * F32(point.y)
}

// They're sent as plain numbers, so `places` has an x and then a y for each.
pub data Specks { places: List<F32> = [], colors: List<u32> = [] }

// Adds a grain, if it's between two sets.
pub fn Specks.add(edit self, grain: Grain, panes: [Pane]) {
  :crossing(from, leap) = grain.state else return
  (start, end) = (panes[from].place_of(leap.from), panes[grain.set].place_of(leap.to))
  left = F32(leap.ticks_left) / F32(leap.ticks)
  arc = left * (1 - left) * F32(leap.ticks) * 9
  at = end.mix(start, left) - vec2(0, arc)
  @places.extend([at.x, at.y])
  @colors.push(grain.color)
}

fn speck_at(places: [F32], index: Size) -> Vec2 { vec2(places[index * 2], places[index * 2 + 1]) }

pub fn draw(edit pass: RenderPass, specks: Specks) {
  (places, colors, view) = (gpu.Buffer.of(specks.places), gpu.Buffer.of(specks.colors), pass.camera)
  pass.draw(
    :triangles,
    colors.size * 3,
    1,
    :alpha,
    (corner, _) => {
      at = speck_at(places.items(), corner / 3)
      offset = corner_of_bead(corner)
      (view.project(at + offset * grain_width), (offset, colors.items()[corner / 3]))
    },
    (_, (offset, color), _) => round_bead(color, offset),
  )
}
