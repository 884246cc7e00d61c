// Draws the world, from back to front.
import browser
import gpu
import graphics { Frame, RenderPass }
import shading { Camera2d, black }
import ./art/brush { paint }
import ./engine
import ./pictures
import ./repairman/figure { figure }
import ./repairman/signals
import ./rules/sets { SetId }
import ./shop/room
import ./shop/spray
import ./world { World }

pub fn draw(world: World, marked: [SetId], canvas: HTMLCanvasElement, view: Camera2d) {
  var frame = Frame.new(canvas)
  (pixel_size, time) = (view.size.y / F32(frame.height), world.time())
  (words, specks) = engine.pack(world.wall, world.televisions.map(spray.pane_of))
  tiles = pictures.render(edit frame, words)
  frame.render_to_screen(black, (edit pass) => {
    pass.camera = view
    draw_furniture(edit pass, world, pixel_size)
    pass.draw_quads(
      gpu.Buffer.of(world.televisions.map(television => television.tube())),
      :alpha,
      tube => tube.quad(),
      (pixel, tube) => tube.color_at(pixel, tiles, time, pixel_size),
    )
    marks = marked.flat_map(set => world.televisions[set].mark())
    rays = world.flourish?.behind(world.repairman.feet) else []
    paint(edit pass, marks + rays + figure(world.repairman, time), pixel_size)
    spray.draw(edit pass, specks)
    bursts = world.bursts.flat_map(burst => burst.shapes())
    prizes = world.flourish?.in_front(world.repairman.feet) else []
    paint(edit pass, bursts + prizes + signals.aim(world.repairman, world.televisions), pixel_size)
  })
}

fn draw_furniture(edit pass: RenderPass, world: World, pixel_size: F32) {
  halos = world.televisions.flat_map(television => television.halo(world.tallies[television.set]))
  cabinets =
    world.televisions.flat_map(television => television.shapes(world.tallies[television.set]))
  things = world.things.flat_map(thing => thing.shapes(world.shelves, world.time()))
  pass.fill(pixel => room.backdrop(pixel.position_2d()))
  paint(edit pass, halos + room.fittings, pixel_size)
  world.shelves.draw(edit pass, pixel_size)
  paint(edit pass, cabinets + things, pixel_size)
  pass.fill_with_alpha(:multiply, pixel => room.light_at(pixel.position_2d()).opaque())
}
