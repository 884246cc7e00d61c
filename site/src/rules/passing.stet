// Whether a straight step passes near a goal. Its two ends can't tell, since a grain can go right
// through its home between one tick and the next.
import ./screen { Point }

// Whether any place on the way is within reach of the goal.
pub spec fn comes_within(from: Point, to: Point, reach: Int, goal: Point) -> Bool {
  opaque
  any share: Share { is_within_after(share, from, to, reach, goal) }
}

// A fraction from 0 to 1.
data Share { part: Int, whole: Int } where 0 <= part <= whole and whole > 0

spec fn is_within_after(share: Share, from: Point, to: Point, reach: Int, goal: Point) -> Bool {
  is_near(share, to.x - from.x, goal.x - from.x, reach)
    and is_near(share, to.y - from.y, goal.y - from.y, reach)
}

// Whether a share of a length is within reach of a number.
spec fn is_near(share: Share, length: Int, goal: Int, reach: Int) -> Bool {
  (length * share.part - goal * share.whole).abs() <= reach * share.whole
}

pub fn passes_within(from: Point, to: Point, reach: screen.X, goal: Point) -> Bool {
  claim result == comes_within(from, to, reach, goal)
  claim if from.is_within(reach, goal) { result }

  // Everything is mirrored so that the step runs up and to the right, from (0, 0).
  (across, up) = ((to.x - from.x).abs(), (to.y - from.y).abs())
  x = if to.x < from.x { from.x - goal.x } else { goal.x - from.x }
  y = if to.y < from.y { from.y - goal.y } else { goal.y - from.y }
  is_passing = is_beside(across, up, x, y, reach)

  prove every share: Share {
    if is_within_after(share, from, to, reach, goal) { is_passing }
  } by {
    near_is_beside(share, across, up, x, y, reach)
  }

  proof beside_is_near(across, up, x, y, reach)

  // The other way round, the step's nearest place is one that's within reach.
  prove if is_passing {
    is_within_after(nearest_share(across, up, x, y), from, to, reach, goal)
  }

  is_passing
}

// Whether (x, y) is near both the box around a step, and the line that the step is part of.
fn is_beside(across: Size, up: Size, x: Int, y: Int, reach: Size) -> Bool {
  -reach <= x <= across + reach
    and -reach <= y <= up + reach
    and (across * y - up * x).abs() <= reach * (across + up)
}

proof fn near_is_beside(
  share: Share,
  across: screen.X,
  up: screen.Y,
  x: Int,
  y: Int,
  reach: screen.X,
) {
  require is_near(share, across, x, reach) and is_near(share, up, y, reach)
  claim is_beside(across, up, x, y, reach)

  (part, whole) = (share.part, share.whole)
  (off_x, off_y) = (across * part - x * whole, up * part - y * whole)

  // The distance from the line is made of how far off that place is across, and how far up.
  prove (across * y - up * x) * whole == off_x * up - off_y * across
  mul_monotonic(off_x.abs(), reach * whole, up)
  prove (across * y - up * x).abs() * whole <= reach * (across + up) * whole
}

proof fn beside_is_near(across: screen.X, up: screen.Y, x: Int, y: Int, reach: screen.X) {
  spec share = nearest_share(across, up, x, y)
  claim if is_beside(across, up, x, y, reach) {
    is_near(share, across, x, reach) and is_near(share, up, y, reach)
  }
}

// How far along a step its nearest place to (x, y) is.
spec fn nearest_share(across: screen.X, up: screen.Y, x: Int, y: Int) -> Share {
  whole = max(across + up, 1)
  Share { part: (x + y).clamp(0, whole), whole }
}
