// The grains that are in the air between two sets.
import gpu
import graphics { RenderPass }
import shading { Vec2, vec2 }
import ../art/beads { corner_of_bead, round_bead }
import ../rules/grain { Grain }
import ./television { Television }

// The width of a grain, in the shop's units.
const grain_width = 3.8

data Speck { at: Vec2, color: u32 }

fn specks_of(grains: [Grain], televisions: [Television]) -> List<Speck> {
  var specks = List<Speck>()
  for grain in grains {
    :crossing(from, leap) = grain.state else continue
    (start, end) = (televisions[from].place_of(leap.from), televisions[grain.set].place_of(leap.to))
    left = F32(leap.ticks_left) / F32(leap.ticks)
    arc = left * (1 - left) * F32(leap.ticks) * 9
    specks.push(Speck { at: end.mix(start, left) - vec2(0, arc), color: grain.color })
  }

  specks
}

pub fn draw(edit pass: RenderPass, grains: [Grain], televisions: [Television]) {
  (specks, view) = (gpu.Buffer.of(specks_of(grains, televisions)), pass.camera)
  pass.draw(
    :triangles,
    specks.size * 3,
    1,
    :alpha,
    (corner, _) => {
      speck = specks.items()[corner / 3]
      offset = corner_of_bead(corner)
      (view.project(speck.at + offset * grain_width), (offset, speck.color))
    },
    (_, (offset, color), _) => round_bead(color, offset),
  )
}
