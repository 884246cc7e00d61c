// Where the twelve sets stand. They're numbered as a page is read, from the top left. Lengths are
// in the shop's units, in which a cabinet is about 300 wide.

pub const per_shelf = 4
pub const shelf_count = 3
pub const count = per_shelf * shelf_count

// Each shelf runs between two uprights, at 0 and at `shelf_length`.
pub const shelf_length = 1640
pub const shelf_spacing = 280
pub const spacing = 390

pub type SetId = Int where 0 <= it < count
pub type Shelf = Int where 0 <= it < shelf_count
pub type Side = left | right

// The sets that the code singles out, by what's on them in programs/listings.stet.
pub const test_card = 3
pub const cartoon = 4
pub const news = 5
pub const football = 6
pub const cooking_show = 7

pub fn Side.sign(self) -> Int {
  if self == :left { -1 } else { 1 }
}

pub fn shelf_of(set: SetId) -> Shelf { set / per_shelf }

// How many sets are to the left of this one.
pub fn slot_of(set: SetId) -> Int { set % per_shelf }

// How far along its shelf the middle of a set is.
pub fn middle_of(set: SetId) -> Int {
  (shelf_length - (per_shelf - 1) * spacing) / 2 + slot_of(set) * spacing
}

// A hop goes to the next set on the same shelf, or to the one just above or below.
pub fn hops_between(a: SetId, b: SetId) -> Int {
  claim 0 <= result <= 5
  claim (result == 0) == (a == b)

  (shelf_of(a) - shelf_of(b)).abs() + (slot_of(a) - slot_of(b)).abs()
}

pub fn next_toward(from: SetId, goal: SetId) -> SetId {
  require from != goal
  claim hops_between(from, result) == 1
  claim hops_between(result, goal) == hops_between(from, goal) - 1

  if slot_of(from) < slot_of(goal) { return from + 1 }
  if slot_of(from) > slot_of(goal) { return from - 1 }
  if from < goal { from + per_shelf } else { from - per_shelf }
}

// The next set on one side. At the end of a shelf it's the one below, or failing that, above.
pub fn next_on(side: Side, from: SetId) -> SetId {
  claim hops_between(from, result) == 1

  if 0 <= slot_of(from) + side.sign() < per_shelf { return from + side.sign() }
  if from + per_shelf < count { from + per_shelf } else { from - per_shelf }
}

expect next_on(:left, 5) == 4 and next_on(:right, 5) == 6
expect next_on(:right, 3) == 7 and next_on(:left, 8) == 4
