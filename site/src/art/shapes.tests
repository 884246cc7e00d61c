fn covers(shape: Shape, x: F32, y: F32) -> Bool { shape.color_at(vec2(x, y), 0.1).a > 0.5 }

test "each outline covers its inside and nothing else" {
  expect covers(box(10, 10, 8, 4, 0), 13.5, 11.5) and not covers(box(10, 10, 8, 4, 0), 10, 12.5)
  expect covers(oval(0, 0, 8, 4, 0), 0, 0) and not covers(oval(0, 0, 8, 4, 0), 3.5, 1.5)
  expect covers(dome(0, 0, 8, 4, 0), 0, -1) and not covers(dome(0, 0, 8, 4, 0), 0, 1)
  expect covers(bowl(0, 0, 8, 4, 0), 0, 1) and not covers(bowl(0, 0, 8, 4, 0), 0, -1)
  expect covers(peak(0, 0, 8, 8, 0), 3, 3.5) and not covers(peak(0, 0, 8, 8, 0), 3, -3.5)
  expect covers(line(0, 0, 9, 9, 1, 0), 6, 6) and not covers(line(0, 0, 9, 9, 1, 0), 6, 3)
  expect covers(disc(0, 0, 8, 0).ring(1), 4, 0) and not covers(disc(0, 0, 8, 0).ring(1), 2, 0)
}

test "a pose mirrors, scales and moves a figure" {
  figure = Pose { at: vec2(100, 0), scale: 2, facing: -1 }.place([line(0, 0, 9, 9, 1, 0)])
  expect covers(figure[0], 84, 16) and not covers(figure[0], 84, 2)
}
