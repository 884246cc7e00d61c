// Draws the grains that are inside the sets, on one texture that has a tile for each screen.
import gpu
import graphics { Frame, RenderPass, Sampler, Texture }
import shading { Camera2d, Vec2, fract, transparent, vec2 }
import ./art/beads { bead, corner_of_bead, round_bead }
import ./rules/grain { Grain, glint_ticks }
import ./rules/screen
import ./rules/sets { SetId }

const pixels_per_cell = 4
const cells_across = sets.per_shelf * screen.columns
const cells_down = sets.shelf_count * screen.rows
const all_cells = Camera2d { top_left: Vec2.zero(), size: vec2(cells_across, cells_down) }

// A loose grain is drawn this far inside its tile at least, so that none of it is in the next.
const inset = screen.cell * 2 / 3

// The column and row of a set's tile.
pub fn tile_of(set: SetId) -> Vec2 { vec2(F32(sets.slot_of(set)), F32(sets.shelf_of(set))) }

// Where a place in a tile, from (0, 0) to (1, 1), is in the whole texture.
pub fn texture_uv(tile: Vec2, uv: Vec2) -> Vec2 {
  (tile + uv) / vec2(sets.per_shelf, sets.shelf_count)
}

// The grains are sent as plain words, which is far quicker than sending records. `cells` has the
// color of each cell's held grain, whose alpha is one more than its glint, or else 0.
pub data Words { cells: List<u32>, loose_places: List<u32> = [], loose_colors: List<u32> = [] }

pub fn Words.new() -> Words {
  Words { cells: List.filled(cells_across * cells_down, u32(0)) }
}

// Adds a grain, if it's inside a set.
pub fn Words.add(edit self, grain: Grain) {
  left = sets.slot_of(grain.set) * screen.columns
  bottom = (sets.shelf_of(grain.set) + 1) * screen.rows
  if grain.state is :held(glint) {
    cell = (bottom - 1 - grain.home.row) * cells_across + left + grain.home.column
    @cells[cell] = (grain.color & 0xffffff) | (u32(glint + 1) << 24)
  } else if grain.state is not :crossing(_, _) {
    at = grain.at()
    x = left * screen.cell + at.x.clamp(inset, screen.width - inset)
    y = bottom * screen.cell - at.y.clamp(inset, screen.height - inset)
    @loose_places.push((u32(x) << 16) | u32(y))
    @loose_colors.push(grain.color)
  }
}

pub fn render(edit frame: Frame, words: Words) -> Texture {
  (width, height) = (cells_across * pixels_per_cell, cells_down * pixels_per_cell)
  sampler = Sampler { repeats: false, most_mipmaps: 4 }
  frame.render_to_texture(width, height, transparent, sampler: sampler, (edit pass) => {
    pass.camera = all_cells
    draw_held(edit pass, gpu.Buffer.of(words.cells))
    draw_loose(edit pass, gpu.Buffer.of(words.loose_places), gpu.Buffer.of(words.loose_colors))
  })
}

fn draw_held(edit pass: RenderPass, cells: gpu.Buffer<u32>) {
  pass.fill_with_alpha(:replace, pixel => {
    word =
      cells.items()[pixel.row() / pixels_per_cell * cells_across + pixel.column() / pixels_per_cell]
    if word == 0 { return transparent }
    glint = (F32(word >> 24) - 1) / glint_ticks
    color = bead(word, pixel.position_2d().map(fract) - 0.5)
    (color * (1 + glint) + glint.powi(3) * 0.6).opaque()
  })
}

fn draw_loose(edit pass: RenderPass, places: gpu.Buffer<u32>, colors: gpu.Buffer<u32>) {
  pass.draw(
    :triangles,
    places.size * 3,
    1,
    :alpha,
    (corner, _) => {
      place = places.items()[corner / 3]
      offset = corner_of_bead(corner)
      at = vec2(F32(place >> 16), F32(place & 0xffff)) / screen.cell
      (all_cells.project(at + offset), (offset, colors.items()[corner / 3]))
    },
    (_, (offset, color), _) => round_bead(color, offset),
  )
}
