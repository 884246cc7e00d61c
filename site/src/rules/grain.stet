// One grain: how it's jolted, how it moves, and when it catches.
import ./dice { Dice }
import ./dunes { Dunes }
import ./effects { catches_rightly }
import ./home { Home }
import ./jolt { Jolt, tap_strength, thump_strength }
import ./motion { Fall, Leap, Pull, Swirl, pull_of }
import ./passing { passes_within }
import ./progress { has_gained, is_no_worse, is_settling }
import ./screen { Column, Point }
import ./sets { SetId, Side }
import ./settings { Percent, Settings }

// Each direct jolt improves a loose grain's aim, and with a perfect one it leaps straight home.
pub const perfect_aim = 24

// A grain glints for this many ticks after it catches.
pub const glint_ticks = 30

type Aim = Int where 0 <= it <= perfect_aim
type Glint = Int where 0 <= it <= glint_ticks

// A shaken grain is leaping away from its home, and can't catch until it starts to fall. A crossing
// one is out in the shop, on a leap that began in the set `from`.
pub type State =
  | held(glint: Glint)
  | heaped(Point)
  | leaping(Leap)
  | shaken(Leap)
  | crossing(from: SetId, leap: Leap)
  | swirling(Swirl)
  | falling(Fall)

// `set` is the set that it's in now, or is crossing to. Other modules can't write any of these
// fields.
pub type Grain {
  pub readonly home: Home,
  pub readonly color: u32,
  pub readonly set: SetId,
  pub readonly state: State,
  pub readonly aim: Aim = 0,
}
  claim if @state is :held(_) { @set == @home.set }

pub fn Grain.held(home: Home, color: u32) -> Grain {
  Grain { home, color, set: home.set, state: :held(0) }
}

pub fn Grain.heaped(home: Home, color: u32, at: Point) -> Grain {
  Grain { home, color, set: home.set, state: :heaped(at) }
}

pub fn Grain.is_held(self) -> Bool { @state is :held(_) }

pub fn Grain.is_stray(self) -> Bool { @set != @home.set }

pub fn Grain.is_moving(self) -> Bool { @state is not :held(_) | :heaped(_) }

pub fn Grain.at(self) -> Point {
  match @state {
    :held(_) => @home.point()
    :heaped(at) => at
    :leaping(leap) | :shaken(leap) | :crossing(_, leap) => leap.at()
    :swirling(swirl) => swirl.at
    :falling(fall) => fall.at
  }
}

// The column whose jolts it feels. In the air it feels none.
pub fn Grain.footing(self) -> Column? {
  claim if @is_moving() { result is none } else { result == @at().x / screen.cell }

  match @state {
    :held(_) => @home.column
    :heaped(at) => at.column()
    else => none
  }
}

pub spec fn Grain.lies_in(self, set: SetId, column: Column) -> Bool {
  @set == set and @state is :heaped(at) and at.column() == column
}

// How close to its home a grain has to pass, to catch.
pub fn reach_of(cling: Percent) -> Int { screen.cell + cling * cling / 25 }

pub proof fn tighter_grains_catch_and_hold_better(
  loose: Percent,
  tight: Percent,
  jolt: Jolt,
  toughness: Percent,
) {
  require loose <= tight
  claim screen.cell <= reach_of(loose) <= reach_of(tight) < 3 * screen.cell
  claim if jolt.loosens(toughness, tight) { jolt.loosens(toughness, loose) }
}

// ## Jolts

pub fn Grain.feel(edit self, jolt: Jolt, settings: Settings) {
  proved require not @is_moving()
  claim @home == old @home and @color == old @color
  claim sets.hops_between(old @set, @set) <= 1
  claim @state is not :heaped(_)
  claim if jolt.strength <= tap_strength { is_no_worse(old self, self) }
  claim if jolt.strength <= thump_strength and jolt.is_direct and not old @is_held() {
    has_gained(old self, self)
  }

  // Only a wallop can take a grain farther from its own set.
  claim if jolt.strength <= thump_strength {
    sets.hops_between(@set, @home.set) <= sets.hops_between(old @set, @home.set)
  }

  var dice = Dice.new(jolt.seed, @home.owner())
  var scrap_dice = Dice.new(~jolt.seed, @home.scrap())
  toughness = scrap_dice.between(0, 90) + dice.between(0, 10)
  pull = pull_of(settings.gravity)
  if jolt.throws(toughness) {
    @throw(jolt.heading(), edit scrap_dice)
  } else if @is_held() {
    if jolt.loosens(toughness, settings.cling) { @let_go(jolt.heading(), pull, edit dice) }
  } else if @is_stray() and @is_ready_to_hop(jolt, edit scrap_dice) {
    @hop_homeward(edit dice)
  } else {
    @leap(jolt, pull, edit dice)
  }
}

// A scrap keeps its shape on the way, so it can be recognized when it arrives.
fn Grain.throw(edit self, side: Side, edit scrap_dice: Dice) {
  to = scatter(@home.point(), 8, edit scrap_dice)
  @cross(sets.next_on(side, @set), to, scrap_dice.between(45, 80))
}

// It's knocked well to one side, or it would fall straight back into place.
fn Grain.let_go(edit self, side: Side, pull: Pull, edit dice: Dice) {
  from = @home.point()
  aside = screen.rebound(from.x + side.sign() * 4 * screen.cell, from.y + 2 * screen.cell)
  @state = :shaken(Leap.new(from, scatter(aside, 1, edit dice), pull))
}

fn Grain.is_ready_to_hop(self, jolt: Jolt, edit scrap_dice: Dice) -> Bool {
  if jolt.is_direct { @aim == perfect_aim or scrap_dice.chance(60) } else { scrap_dice.chance(12) }
}

fn Grain.hop_homeward(edit self, edit dice: Dice) {
  to = scatter(@home.point(), 4, edit dice)
  @cross(sets.next_toward(@set, @home.set), to, dice.between(34, 60))
}

fn Grain.cross(edit self, set: SetId, to: Point, ticks: Int) {
  @state = :crossing(@set, Leap.lasting(ticks, @at(), to))
  @set = set
}

// A point that's up to some cells to either side of another, and up to as many above it.
fn scatter(at: Point, cells: Size, edit dice: Dice) -> Point {
  span = cells * screen.cell
  screen.rebound(at.x + dice.between(-span, span), at.y + dice.between(0, span))
}

// A leap that's high enough to reach home does the most for a grain's aim, so pictures tend to rise
// from the bottom up. A good aim improves faster, so that the last few grains don't dawdle.
fn Grain.leap(edit self, jolt: Jolt, pull: Pull, edit dice: Dice) {
  var peak = jolt.blind_peak(@set, @at(), pull, edit dice)
  if jolt.is_direct {
    gain = jolt.kick() / (if peak.y >= @home.point().y { 7000 } else { 15_000 })
    @aim = min(@aim + 1 + @aim / 8 * 2 + dice.between(gain / 2, gain + 1), perfect_aim)
    peak = steer(peak, @home.point(), @aim)
  }

  @state = :leaping(Leap.new(@at(), peak, pull))
}

fn steer(peak: Point, home: Point, aim: Aim) -> Point {
  claim if aim == perfect_aim { result == home }

  // The first few steps of aim count for little.
  worst_error = perfect_aim * perfect_aim
  error = worst_error - aim * aim
  screen.nearest_point(
    home.x + (peak.x - home.x) * error / worst_error,
    home.y + (peak.y - home.y) * error / worst_error,
  )
}

// ## Ticks

pub fn Grain.advance(edit self, settings: Settings, edit dunes: Dunes) {
  claim @home == old @home and @color == old @color and @set == old @set
  claim is_no_worse(old self, self) and is_settling(old self, self)
  claim if old @state is :heaped(_) { self == old self }

  // A column gets deeper just when the grain comes to lie in it.
  claim every set: SetId {
    every column: Column {
      dunes.depth(set, column) - (old dunes).depth(set, column)
        == Int(@lies_in(set, column)) - Int((old self).lies_in(set, column))
    }
  }

  claim catches_rightly(old self, self, settings)

  match @state {
    :held(glint) => if glint > 0 { @state = :held(glint - 1) }
    :heaped(_) => return
    :leaping(leap) => @rise(leap, settings)
    :shaken(leap) => @state = if leap.next() is some(next) {
      :shaken(next)
    } else {
      :falling(leap.fall())
    }
    :crossing(from, leap) => @fly(from, leap)
    :swirling(swirl) => @whirl(swirl)
    :falling(fall) => @drop(fall, settings, edit dunes)
  }
}

fn Grain.catches_between(self, from: Point, to: Point, cling: Percent) -> Bool {
  not @is_stray() and passes_within(from, to, reach_of(cling), @home.point())
}

// It remembers some of the way, in case it's shaken free again.
fn Grain.take_hold(edit self) {
  proved require not @is_stray()

  (@state, @aim) = (:held(glint_ticks), perfect_aim / 3)
}

fn Grain.rise(edit self, leap: Leap, settings: Settings) {
  @state = if leap.next() is some(next) { :leaping(next) } else { :falling(leap.fall()) }
  if @catches_between(leap.at(), @at(), settings.cling) { @take_hold() }
}

fn Grain.fly(edit self, from: SetId, leap: Leap) {
  @state = if leap.next() is some(next) {
    :crossing(from, next)
  } else if @is_stray() {
    :swirling(Swirl { at: leap.to, ticks_left: leap.ticks * 3 + @home.owner() * 7 % 41 })
  } else {
    :falling(Fall { at: leap.to })
  }
}

fn Grain.whirl(edit self, swirl: Swirl) {
  @state = if swirl.ticks_left > 0 {
    :swirling(swirl.next(is_clockwise: @home.set < @set))
  } else {
    :falling(Fall { at: swirl.at })
  }
}

fn Grain.drop(edit self, fall: Fall, settings: Settings, edit dunes: Dunes) {
  has_landed = fall.at.y <= dunes.surface(@set, fall.at.column())
  next = if has_landed { fall } else { fall.next(pull_of(settings.gravity)) }
  if @catches_between(fall.at, next.at, settings.cling) { return @take_hold() }
  @state = if has_landed { :heaped(dunes.add(@set, fall.at.column())) } else { :falling(next) }
}
