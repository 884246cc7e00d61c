// The repair shop. app.stet calls these methods.
import browser
import graphics { Frame }
import shading { Vec2, black }
import ./art/brush { paint }
import ./camera
import ./pictures
import ./programs/listings
import ./rules/settings { Settings }
import ./rules/shock { Blow }
import ./rules/wall { Wall }
import ./shop/room
import ./shop/shelves { Shelves }

pub type World { wall: Wall, shelves: Shelves = Shelves.new() }

pub fn World.new() -> World {
  World { wall: Wall.new(listings.programs().flat_map(program => program.colors()), _ => false) }
}

// `at` runs from (0, 0) to (1, 1) across the canvas.
pub fn World.press(edit self, at: Vec2, settings: Settings) {
  set = (at.y * 3).to_int_clamped(0, 2) * 4 + (at.x * 4).to_int_clamped(0, 3)
  @wall.strike(Blow { set, force: 55 }, settings.springiness)
}

pub fn World.tick(edit self, settings: Settings) {
  @shelves.tick(@wall.shocks, settings.springiness)
  @wall.tick(settings)
}

pub fn World.draw(self, canvas: HTMLCanvasElement) {
  var frame = Frame.new(canvas)
  tiles = pictures.render(edit frame, @wall.grains)
  view = camera.view_for(F32(frame.width) / F32(frame.height))
  pixel_size = view.size.y / F32(frame.height)
  frame.render_to_screen(black, (edit pass) => {
    pass.camera = view
    pass.fill(pixel => room.backdrop(pixel.position_2d()))
    paint(edit pass, room.fittings, pixel_size)
    @shelves.draw(edit pass, pixel_size)
    pass.fill_with_alpha(:multiply, pixel => room.light_at(pixel.position_2d()).opaque())
    pass.fill_with_alpha(:premultiplied, pixel => pixel.sample(tiles, pixel.uv))
  })
}
