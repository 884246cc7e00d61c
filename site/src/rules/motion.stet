// The three ways in which a loose grain moves. Each of them comes to an end.
import ./screen { Point }
import ./settings { Percent }

// No grain falls farther than this in a tick.
pub const top_speed = 2 * screen.cell

pub const longest_leap = 120
pub const longest_swirl = 400

// The speed that a falling grain gains in each tick.
pub type Pull = Int where 1 <= it <= 50
pub type Drift = Int where -top_speed <= it <= top_speed
type Speed = Int where 0 <= it <= top_speed
type LeapTicks = Int where 0 <= it <= longest_leap
type SwirlTicks = Int where 0 <= it <= longest_swirl

pub fn pull_of(gravity: Percent) -> Pull { 3 + gravity * (gravity + 40) / 350 }

// The way up, which ends at the top of an arc.
pub data Leap { from: Point, to: Point, ticks: LeapTicks, ticks_left: LeapTicks }
  where 1 <= ticks and ticks_left <= ticks

pub fn Leap.lasting(ticks: Int, from: Point, to: Point) -> Leap {
  claim result.to == to

  allowed = ticks.clamp(4, longest_leap)
  Leap { from, to, ticks: allowed, ticks_left: allowed }
}

// A leap takes as long as a fall from its height would, and a little more if it goes far sideways.
pub fn Leap.new(from: Point, to: Point, pull: Pull) -> Leap {
  claim result.to == to

  span = (to.y - from.y).abs() + (to.x - from.x).abs() / 4
  Leap.lasting((2 * span / pull).isqrt(), from, to)
}

pub fn Leap.at(self) -> Point {
  screen.nearest_point(
    @to.x + (@from.x - @to.x) * @ticks_left / @ticks,
    @to.y + (@from.y - @to.y) * @ticks_left * @ticks_left / (@ticks * @ticks),
  )
}

// The leap one tick later, or none if it's at the top.
pub fn Leap.next(self) -> Leap? {
  if @ticks_left == 0 { none } else { Leap { ..self, ticks_left: @ticks_left - 1 } }
}

// The fall that follows, which keeps some of the leap's sideways speed.
pub fn Leap.fall(self) -> Fall {
  Fall { at: @to, drift: ((@to.x - @from.x) / (2 * @ticks)).clamp(-top_speed, top_speed) }
}

pub data Fall { at: Point, drift: Drift = 0, speed: Speed = 0 }

pub fn Fall.next(self, pull: Pull) -> Fall {
  claim result.at.y < @at.y or result.at.y == 0

  speed = min(@speed + pull, top_speed)
  drift = if 0 <= @at.x + @drift < screen.width { @drift } else { -@drift }
  Fall { at: screen.nearest_point(@at.x + drift, @at.y - speed), drift, speed }
}

// A stray is whirled round by a tube that isn't its own, until it tires and drops.
pub data Swirl { at: Point, ticks_left: SwirlTicks }

pub fn Swirl.next(self, is_clockwise: Bool) -> Swirl {
  require @ticks_left > 0
  claim result.ticks_left == @ticks_left - 1

  var x = @at.x - screen.width / 2, y = @at.y - screen.height / 2

  // The middle turns faster than the edge, which draws a scrap out into a spiral.
  slowness = 900 + (x * x + 2 * y * y) / 24_000
  turn = if is_clockwise { 1 } else { -1 }
  x += turn * y * 130 / slowness - x / 500
  y -= turn * x * 75 / slowness + y / 500
  at = screen.nearest_point(x + screen.width / 2, y + screen.height / 2)
  Swirl { at, ticks_left: @ticks_left - 1 }
}
