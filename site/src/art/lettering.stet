// A sign writer's capitals, made of strokes.
import shading { Vec2, vec2 }
import ./shapes { Shape, stroke }

// A letter is 4 wide and 6 high. Each word here is one run of the brush, and each pair of digits in
// it is the x and y of a point.
table strokes_of(letter: u8) -> Str {
  'A'  => "062046 1434"
  'C'  => "4130100105163645"
  'D'  => "00304145360600"
  'E'  => "40000646 0333"
  'G'  => "41301001051636454323"
  'H'  => "0006 4046 0343"
  'I'  => "2026 1030 1636"
  'L'  => "000646"
  'M'  => "0600244046"
  'N'  => "06004640"
  'O'  => "103041453616050110"
  'P'  => "06003041423303"
  'R'  => "06003041423303 2346"
  'S'  => "413010010213334445361605"
  'T'  => "0040 2026"
  'U'  => "000516364540"
  'V'  => "002640"
  'W'  => "0016223640"
  '1'  => "112026"
  '2'  => "01103041420646"
  '-'  => "1333"
  else => ""
}

// A line of text that's centered on (x, y). `weight` is the width of the brush.
pub fn lettering(text: Str, x: F32, y: F32, height: F32, weight: F32, color: u32) -> List<Shape> {
  unit = height / 6
  var shapes = List<Shape>()
  for index, letter in text.bytes {
    corner = vec2(x, y) + vec2(F32(index * 6 - text.size * 3 + 1), -3) * unit
    for run in strokes_of(letter).bytes.words() {
      for at in 2..run.size by 2 {
        (from, to) = (point_in(run, at - 2), point_in(run, at))
        shapes.push(stroke(corner + from * unit, corner + to * unit, weight, color))
      }
    }
  }

  shapes
}

fn point_in(run: [u8], at: Int) -> Vec2 { vec2(F32(run[at] - '0'), F32(run[at + 1] - '0')) }

test "lettering is centered, and a space leaves a gap" {
  centers = lettering("T T", 100, 50, 6, 1, 0).map(shape => shape.center)
  expect centers == [vec2(94, 47), vec2(94, 50), vec2(106, 47), vec2(106, 50)]
}
