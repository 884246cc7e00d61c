// A blow, and the shock that spreads from it through the shelves and their uprights.
import ./sets { SetId, Shelf }
import ./settings { Percent }

pub const least_force = 20
pub const hardest_tap = 24
pub const hardest_thump = 70
pub const most_force = 100

// A shock starts with this much strength for each unit of its blow's force.
pub const strength_per_force = 1000

// How far from the middle of a cabinet's top the fist can land.
pub const widest_offset = 120

// How much wood a shock crosses in a tick, which is a sixtieth of a second.
pub const speed = 22

// Even the hardest shock in the springiest wood is spent by the time that it has run this far.
pub const farthest_front = 5000

pub type Force = Int where least_force <= it <= most_force
pub type Strength = Int where 0 <= it <= most_force * strength_per_force
pub type Offset = Int where -widest_offset <= it <= widest_offset
pub type Along = Int where 0 <= it <= sets.shelf_length
pub type Front = Int where 0 <= it <= farthest_front
type Loss = Int where 20 <= it <= 80

pub type Heft = tap | thump | wallop

pub fn heft_of(force: Force) -> Heft {
  if force <= hardest_tap { :tap } else if force <= hardest_thump { :thump } else { :wallop }
}

pub data Blow { set: SetId, offset: Offset = 0, force: Force }

// A place in the wood.
pub data Spot { shelf: Shelf, along: Along }

pub fn Blow.spot(self) -> Spot {
  Spot { shelf: sets.shelf_of(@set), along: sets.middle_of(@set) + @offset }
}

// The length of the shortest way through the wood. Between shelves, it goes by an upright.
pub fn wood_between(a: Spot, b: Spot) -> Size {
  if a.shelf == b.shelf { return (a.along - b.along).abs() }
  by_left = a.along + b.along
  by_right = 2 * sets.shelf_length - by_left
  min(by_left, by_right) + (a.shelf - b.shelf).abs() * sets.shelf_spacing
}

// The length of a straight piece of one plank or one upright, if such a piece joins two spots.
spec fn piece_between(a: Spot, b: Spot) -> Int? {
  if a.shelf == b.shelf { return (a.along - b.along).abs() }
  is_on_upright = a.along == b.along and (a.along == 0 or a.along == sets.shelf_length)
  if is_on_upright { (a.shelf - b.shelf).abs() * sets.shelf_spacing } else { none }
}

// The length of a way that turns at each of some spots, or none if it leaves the wood.
spec fn way_length(from: Spot, turns: [Spot], to: Spot) -> Int? {
  last = turns.last() else return piece_between(from, to)
  (try way_length(from, turns[..turns.size - 1], last)) + (try piece_between(last, to))
}

pub proof fn no_way_is_shorter(from: Spot, turns: [Spot], to: Spot) {
  claim if way_length(from, turns, to) is some(length) { wood_between(from, to) <= length }

  if turns.last() is some(last) { no_way_is_shorter(from, turns[..turns.size - 1], last) }
}

pub proof fn some_way_is_as_short(from: Spot, to: Spot) {
  claim any along in [from.along, 0, sets.shelf_length] {
    way_length(from, [Spot { ..from, along }, Spot { ..to, along }], to) == wood_between(from, to)
  }
}

// `loss` is the strength that each unit of wood soaks up, and `front` is how far the shock has run.
// `seed` decides which scraps of a picture it shakes free.
pub data Shock { blow: Blow, seed: u32, front: Front = 0, loss: Loss }

pub fn Shock.new(blow: Blow, springiness: Percent, seed: u32) -> Shock {
  claim result.blow == blow and result.front == 0

  Shock { blow, seed, loss: 80 - springiness * 3 / 5 }
}

pub fn Shock.strength_after(self, distance: Size) -> Strength {
  claim result <= @blow.force * strength_per_force
  claim if distance == 0 { result == @blow.force * strength_per_force }

  max(@blow.force * strength_per_force - distance * @loss, 0)
}

// What a spot feels in this tick, which is nothing unless the front is passing it.
pub fn Shock.felt_at(self, spot: Spot) -> Strength {
  distance = wood_between(@blow.spot(), spot)
  if @front <= distance < @front + speed { @strength_after(distance) } else { 0 }
}

// The shock one tick later.
pub fn Shock.next(self) -> Shock {
  claim are_one_shock(self, result)
  claim result.front == @front + speed or result.is_spent()

  Shock { ..self, front: min(@front + speed, farthest_front) }
}

// Whether these are the same shock, at any two moments.
pub spec fn are_one_shock(a: Shock, b: Shock) -> Bool { b == Shock { ..a, front: b.front } }

pub fn Shock.is_spent(self) -> Bool {
  // It's never dropped while a spot that it has yet to reach would feel it.
  claim if result {
    every distance: Size { distance < @front or @strength_after(distance) == 0 }
  }

  @strength_after(@front) == 0
}

// Of two spots, the one that's farther through the wood feels less, whenever the shock reaches it.
pub proof fn weakens_with_distance(shock: Shock, front: Front, near: Spot, far: Spot) {
  require wood_between(shock.blow.spot(), near) < wood_between(shock.blow.spot(), far)
  claim if shock.felt_at(near) > 0 { Shock { ..shock, front }.felt_at(far) < shock.felt_at(near) }
}

pub proof fn never_recovers(shock: Shock, near: Size, far: Size) {
  require near < far
  claim shock.strength_after(far) < shock.strength_after(near) or shock.strength_after(far) == 0
}

pub proof fn springier_wood_carries_more(
  blow: Blow,
  stiff: Percent,
  springy: Percent,
  distance: Size,
) {
  require stiff <= springy
  claim every seed: u32 {
    Shock.new(blow, stiff, seed).strength_after(distance)
      <= Shock.new(blow, springy, seed).strength_after(distance)
  }
}
