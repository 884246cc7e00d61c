// Two measures of how far a grain has to go. They're never run: the claims about patient tapping
// are written in terms of them.
import ./grain { Grain, perfect_aim }
import ./jolt { jolt_at }
import ./motion { longest_leap, longest_swirl }
import ./screen
import ./sets
import ./shock { Shock }

// That's one tap for each hop across the wall, one for each step of aim, and one to leap home.
pub const most_taps = 5 + perfect_aim + 1

// A fall is far quicker than this, but all that matters here is that it ends.
const longest_fall = screen.height + 1
pub const longest_flight = longest_leap + longest_swirl + longest_fall + 2

// The most direct taps that a grain can still need.
pub spec fn taps_left(grain: Grain) -> Int {
  is_bound_for_home =
    not grain.is_stray() and grain.state is :leaping(leap) and leap.to == grain.home.point()
  if grain.is_held() or is_bound_for_home { return 0 }
  sets.hops_between(grain.set, grain.home.set) + perfect_aim - grain.aim + 1
}

// The most ticks that can pass before a grain is held or heaped.
pub spec fn ticks_left(grain: Grain) -> Int {
  match grain.state {
    :held(_) | :heaped(_) => 0
    :falling(fall) => fall.at.y + 1
    :leaping(leap) | :shaken(leap) => leap.ticks_left + 1 + longest_fall
    :swirling(swirl) => swirl.ticks_left + 1 + longest_fall
    :crossing(_, leap) => leap.ticks_left + 2 + longest_swirl + longest_fall
  }
}

pub spec fn has_gained(before: Grain, after: Grain) -> Bool { taps_left(after) < taps_left(before) }

// A grain that's no worse off has either gained, or is still in the same set with as far to go.
pub spec fn is_no_worse(before: Grain, after: Grain) -> Bool {
  has_gained(before, after) or (taps_left(after) == taps_left(before) and after.set == before.set)
}

// A grain in the struck set's heap lies still until the shock arrives, and then it gains.
pub spec fn is_helped(shock: Shock, before: Grain, after: Grain) -> Bool {
  if before.set != shock.blow.set or before.state is not :heaped(_) { return true }
  if jolt_at(shock, before.set, before.at().column()) is none { return after == before }
  has_gained(before, after)
}

pub spec fn is_settling(before: Grain, after: Grain) -> Bool {
  ticks_left(after) <= max(ticks_left(before) - 1, 0)
}

// ## The same, for all the grains at once

pub spec fn are_same_grains(before: [Grain], after: [Grain]) -> Bool {
  after.size == before.size
    and every id, was in before { after[id].home == was.home and after[id].color == was.color }
}

pub spec fn are_unharmed(before: [Grain], after: [Grain]) -> Bool {
  after.size == before.size and every id, was in before {
    is_no_worse(was, after[id]) and (after[id].is_held() or not was.is_held())
  }
}

pub spec fn are_helped(shock: Shock, before: [Grain], after: [Grain]) -> Bool {
  after.size == before.size and every id, was in before { is_helped(shock, was, after[id]) }
}

pub spec fn are_settling(before: [Grain], after: [Grain]) -> Bool {
  after.size == before.size and every id, was in before { is_settling(was, after[id]) }
}
