// Paints shapes on the GPU.
import gpu
import graphics { Blend, RenderPass }
import shading { Quad }
import ./shapes { Shape }

pub fn paint(edit pass: RenderPass, shapes: [Shape], pixel_size: F32, blend: Blend = :alpha) {
  pass.draw_quads(
    gpu.Buffer.of(shapes),
    blend,
    shape => quad_around(shape, pixel_size),
    (pixel, shape) => shape.color_at(pixel.position_2d(), pixel_size),
  )
}

fn quad_around(shape: Shape, pixel_size: F32) -> Quad {
  margin = shape.margin() + pixel_size
  Quad {
    center: shape.center,
    across: shape.axis * (shape.half.x * max(shape.taper, 1) + margin),
    down: shape.axis.perpendicular() * (shape.half.y + margin),
  }
}
