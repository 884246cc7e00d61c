// One grain: how it's jolted, how it moves, and when it catches.
import ./dice { Dice }
import ./dunes { Dunes }
import ./home { Home }
import ./jolt { Jolt }
import ./motion { Fall, Leap, Pull, pull_of }
import ./screen { Column, Point }
import ./sets { SetId }
import ./settings { Percent, Settings }

// Each direct jolt improves a loose grain's aim, and with a perfect one it leaps straight home.
pub const perfect_aim = 24

// A grain glints for this many ticks after it catches.
pub const glint_ticks = 30

type Aim = Int where 0 <= it <= perfect_aim
type Glint = Int where 0 <= it <= glint_ticks

pub type State = held(glint: Glint) | heaped(Point) | leaping(Leap) | falling(Fall)

// `set` is the set that it's in now. Other modules can't write any of these fields.
pub type Grain {
  pub readonly home: Home,
  pub readonly color: u32,
  pub readonly set: SetId,
  pub readonly state: State,
  pub readonly aim: Aim = 0,
}
  claim if @state is :held(_) { @set == @home.set }

pub fn Grain.held(home: Home, color: u32) -> Grain {
  Grain { home, color, set: home.set, state: :held(0) }
}

pub fn Grain.heaped(home: Home, color: u32, at: Point) -> Grain {
  Grain { home, color, set: home.set, state: :heaped(at) }
}

pub fn Grain.is_held(self) -> Bool { @state is :held(_) }

pub fn Grain.is_moving(self) -> Bool { @state is not :held(_) | :heaped(_) }

pub fn Grain.at(self) -> Point {
  match @state {
    :held(_) => @home.point()
    :heaped(at) => at
    :leaping(leap) => leap.at()
    :falling(fall) => fall.at
  }
}

// The column whose jolts it feels. In the air it feels none.
pub fn Grain.footing(self) -> Column? {
  match @state {
    :held(_) => @home.column
    :heaped(at) => at.column()
    else => none
  }
}

// How close to its home a grain has to pass, to catch.
pub fn reach_of(cling: Percent) -> Int { motion.top_speed / 2 + cling * cling / 25 }

// ## Jolts

pub fn Grain.feel(edit self, jolt: Jolt, settings: Settings) {
  claim @home == old @home and @color == old @color

  var dice = Dice.new(jolt.seed, @home.owner())
  if @state is :heaped(at) { @leap(at, jolt, pull_of(settings.gravity), edit dice) }
}

// A leap that's high enough to reach home does the most for a grain's aim, so pictures tend to rise
// from the bottom up.
fn Grain.leap(edit self, from: Point, jolt: Jolt, pull: Pull, edit dice: Dice) {
  var peak = jolt.blind_peak(from, pull, edit dice)
  if jolt.is_direct {
    gain = jolt.kick() / (if peak.y >= @home.point().y { 7000 } else { 15_000 })
    @aim = min(@aim + 1 + dice.between(gain / 2, gain + 1), perfect_aim)
    peak = steer(peak, @home.point(), @aim)
  }

  @state = :leaping(Leap.new(from, peak, pull))
}

fn steer(peak: Point, home: Point, aim: Aim) -> Point {
  claim if aim == perfect_aim { result == home }

  // The first few steps of aim count for little.
  worst_error = perfect_aim * perfect_aim
  error = worst_error - aim * aim
  screen.nearest_point(
    home.x + (peak.x - home.x) * error / worst_error,
    home.y + (peak.y - home.y) * error / worst_error,
  )
}

// ## Ticks

pub fn Grain.advance(edit self, settings: Settings, edit dunes: Dunes) {
  claim @home == old @home and @color == old @color and @set == old @set

  match @state {
    :held(glint) => if glint > 0 { @state = :held(glint - 1) }
    :heaped(_) => return
    :leaping(leap) => @rise(leap, settings)
    :falling(fall) => @drop(fall, settings, edit dunes)
  }
}

fn Grain.catches_at(self, at: Point, cling: Percent) -> Bool {
  @set == @home.set and at.is_within(reach_of(cling), @home.point())
}

fn Grain.rise(edit self, leap: Leap, settings: Settings) {
  @state = if @catches_at(leap.at(), settings.cling) {
    :held(glint_ticks)
  } else if leap.next() is some(next) {
    :leaping(next)
  } else {
    :falling(leap.fall())
  }
}

fn Grain.drop(edit self, fall: Fall, settings: Settings, edit dunes: Dunes) {
  @state = if @catches_at(fall.at, settings.cling) {
    :held(glint_ticks)
  } else if fall.at.y <= dunes.surface(@set, fall.at.column()) {
    :heaped(dunes.add(@set, fall.at.column()))
  } else {
    :falling(fall.next(pull_of(settings.gravity)))
  }
}
