// What a set shows.
import shading { black, random, vec2 }
import ../art/shapes { Shape }
import ../rules/screen
import ./sway { Sway }

// The scenery is painted in order, on a picture that's 64 by 48 with y running down.
pub data Program { title: Text, sways: [Sway; 2], scenery: List<Shape> }

// The colors of its grains, in rows from the bottom up. Each is a little lighter or darker than the
// next, as sand is.
pub fn Program.colors(self) -> List<u32> {
  var picture = List.filled(screen.cell_count, black)
  for shape in @scenery {
    reach = shape.half.length() + shape.margin() + 1
    (low, high) = (shape.center - reach, shape.center + reach + 1)
    for y in low.y.to_int_clamped(0, screen.rows)..high.y.to_int_clamped(0, screen.rows) {
      for x in low.x.to_int_clamped(0, screen.columns)..high.x.to_int_clamped(0, screen.columns) {
        paint = shape.color_at(vec2(F32(x), F32(y)) + 0.5, 1)
        edit color = picture[(screen.rows - 1 - y) * screen.columns + x]
        color = color.mix(paint.rgb(), paint.a)
      }
    }
  }

  List.filled_by(
    picture.size,
    cell => (picture[cell] * (0.84 + random(cell) * 0.2)).opaque().to_packed(),
  )
}

test "the top left of the scenery colors the first grain of the last row" {
  colors = Program {
    title: "",
    sways: [sway.rocking(0, 0, 1, 0, 0); 2],
    scenery: [shapes.box(0, 0, 8, 8, 0xff0000)],
  }.colors()

  expect colors[47 * 64] & 0xffffff is 0xe0..=0xff
  expect colors[0] & 0xffffff == 0 and colors[47 * 64 + 63] & 0xffffff == 0
}
