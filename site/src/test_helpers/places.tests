// Where the sets stand, in the shop's units. These figures are the tests' own, so a slip in
// rules/sets.stet can't change them too.
import shading { Vec2, vec2 }

// The middle of a set's cabinet.
pub fn middle_of_set(set: Int) -> (Int, Int) { (235 + set % 4 * 390, 200 + set / 4 * 280) }

// A place to point at, `offset` to the right of that.
pub fn place_on(set: Int, offset: Int = 0) -> Vec2 {
  (x, y) = middle_of_set(set)
  vec2(F32(x + offset), F32(y))
}
