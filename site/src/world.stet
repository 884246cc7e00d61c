// The repair shop. app.stet calls these methods.
import browser
import graphics { Frame }
import shading { Vec2, black }
import ./pictures
import ./programs/listings
import ./rules/settings { Settings }
import ./rules/shock { Blow }
import ./rules/wall { Wall }

pub type World { wall: Wall }

pub fn World.new() -> World {
  World { wall: Wall.new(listings.programs().flat_map(program => program.colors()), _ => false) }
}

// `at` runs from (0, 0) to (1, 1) across the canvas.
pub fn World.press(edit self, at: Vec2, settings: Settings) {
  set = (at.y * 3).to_int_clamped(0, 2) * 4 + (at.x * 4).to_int_clamped(0, 3)
  @wall.strike(Blow { set, force: 55 }, settings.springiness)
}

pub fn World.tick(edit self, settings: Settings) { @wall.tick(settings) }

pub fn World.draw(self, canvas: HTMLCanvasElement) {
  var frame = Frame.new(canvas)
  tiles = pictures.render(edit frame, @wall.grains)
  frame.render_to_screen(
    black,
    (edit pass) => pass.fill(pixel => pixel.sample(tiles, pixel.uv).rgb()),
  )
}
