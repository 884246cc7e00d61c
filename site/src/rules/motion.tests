const floor = Point { x: 4000, y: 0 }
const peak = Point { x: 4000, y: 8000 }

test "a leap has done three quarters of its climb in half of its time" {
  leap = Leap.new(floor, peak, 10)
  expect leap.ticks == 40 and leap.at() == floor
  expect Leap { ..leap, ticks_left: 20 }.at().y == 6000
  expect Leap { ..leap, ticks_left: 0 }.at() == peak
}

fn ticks_to_fall(gravity: Percent) -> Int {
  var fall = Fall { at: peak }, ticks = 0
  while fall.at.y > 0 {
    fall = fall.next(pull_of(gravity))
    ticks += 1
  }

  ticks
}

expect [0, 50, 100].map(gravity => ticks_to_fall(gravity)) == [73, 33, 22]

test "a falling grain bounces off the side of its screen" {
  expect Fall { at: Point { x: 10, y: 5000 }, drift: -50 }.next(10).at == Point { x: 60, y: 4990 }
}

test "a swirl goes right round the middle of the screen" {
  var swirl = Swirl { at: peak, ticks_left: 200 }, quarters = Set<(Bool, Bool)>()
  while swirl.ticks_left > 0 {
    swirl = swirl.next(true)
    quarters.add((swirl.at.x < screen.width / 2, swirl.at.y < screen.height / 2))
  }

  expect quarters.size == 4
}
