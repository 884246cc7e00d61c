// What a tick does to one grain. These are never run: the wall's claims are written in terms of
// them.
import ./grain { Grain, reach_of }
import ./jolt { Jolt, is_jolted, jolt_at }
import ./motion { pull_of }
import ./passing { comes_within }
import ./progress { is_no_worse, is_settling }
import ./sets { SetId }
import ./settings { Settings }
import ./shock { Shock, heft_of }

// A grain after it has felt the jolt in its own column, if there is one.
pub spec fn jolted(grain: Grain, shock: Shock, settings: Settings) -> Grain {
  column = grain.footing() else return grain
  jolt = jolt_at(shock, grain.set, column) else return grain
  after_feeling(grain, jolt, settings)
}

pub spec fn after_feeling(grain: Grain, jolt: Jolt, settings: Settings) -> Grain {
  require not grain.is_moving()

  var after = grain
  after.feel(jolt, settings)
  after
}

pub spec fn jolted_by_all(grain: Grain, shocks: [Shock], settings: Settings) -> Grain {
  last = shocks.last() else return grain
  jolted(jolted_by_all(grain, shocks[..shocks.size - 1], settings), last, settings)
}

// What any number of shocks can do to a grain, in one tick.
pub proof fn shocks_shake_rightly(grain: Grain, shocks: [Shock], settings: Settings) {
  claim is_rightly_shaken(grain, jolted_by_all(grain, shocks, settings), shocks)

  if shocks.size > 0 {
    shocks_shake_rightly(grain, shocks[..shocks.size - 1], settings)
  }
}

pub spec fn is_rightly_shaken(before: Grain, after: Grain, shocks: [Shock]) -> Bool {
  if not (before.footing() is some(column) and is_jolted(shocks, before.set, column)) {
    return after == before
  }

  is_gentle = every shock in shocks { heft_of(shock.blow.force) == :tap }
  after.home == before.home
    and after.color == before.color
    and after.state is not :heaped(_)
    and (if before.is_held() and are_sparing(shocks, before.set) { after == before })
    and (if has_no_wallop(shocks) { hops_from_home(after) <= hops_from_home(before) })
    and (if is_gentle { is_no_worse(before, after) })
}

pub spec fn has_ticked(before: Grain, after: Grain, shocks: [Shock], settings: Settings) -> Bool {
  shaken = jolted_by_all(before, shocks, settings)
  has_moved_on(shaken, after, settings)
    and is_no_worse(shaken, after)
    and is_settling(shaken, after)
}

// Between jolts, a grain stays in its set, lies still if it's heaped, and holds if it's held.
pub spec fn has_moved_on(before: Grain, after: Grain, settings: Settings) -> Bool {
  after.set == before.set
    and (before.state is not :heaped(_) or after == before)
    and catches_rightly(before, after, settings)
}

// Only a grain that's leaping or falling in its own set can catch, and only if its step takes it
// within reach of home. It does if it starts within reach, and it never flies on past.
pub spec fn catches_rightly(before: Grain, after: Grain, settings: Settings) -> Bool {
  if before.set != before.home.set { return not after.is_held() }
  to = match before.state {
    :leaping(leap) => if leap.next() is some(next) { next.at() } else { leap.to }
    :falling(fall) => fall.next(pull_of(settings.gravity)).at
    else => return after.is_held() == before.is_held()
  }

  (from, home, reach) = (before.at(), before.home.point(), reach_of(settings.cling))
  is_near = max((from.x - home.x).abs(), (from.y - home.y).abs()) <= reach
  if after.is_held() { return is_near or comes_within(from, to, reach, home) }
  not is_near and not (after.is_moving() and comes_within(from, after.at(), reach, home))
}

pub spec fn hops_from_home(grain: Grain) -> Int { sets.hops_between(grain.set, grain.home.set) }

pub spec fn has_no_wallop(shocks: [Shock]) -> Bool {
  every shock in shocks { heft_of(shock.blow.force) != :wallop }
}

// Whether each shock is from a tap, or from a thump on this set.
pub spec fn are_sparing(shocks: [Shock], set: SetId) -> Bool {
  has_no_wallop(shocks)
    and every shock in shocks { heft_of(shock.blow.force) == :tap or shock.blow.set == set }
}
