// What a tick does to one grain. These are never run: the wall's claims are written in terms of
// them.
import ./grain { Grain, reach_of }
import ./jolt { Jolt, jolt_at }
import ./screen { Column }
import ./sets { SetId }
import ./settings { Settings }
import ./shock { Shock, heft_of }

// A grain after it has felt the jolt in its own column, if there is one.
pub spec fn jolted(grain: Grain, shock: Shock, settings: Settings) -> Grain {
  column = grain.footing() else return grain
  jolt = jolt_at(shock, grain.set, column) else return grain
  after_feeling(grain, jolt, settings)
}

pub spec fn after_feeling(grain: Grain, jolt: Jolt, settings: Settings) -> Grain {
  require not grain.is_moving()

  var after = grain
  after.feel(jolt, settings)
  after
}

pub spec fn jolted_by_all(grain: Grain, shocks: [Shock], settings: Settings) -> Grain {
  last = shocks.last() else return grain
  jolted(jolted_by_all(grain, shocks[..shocks.size - 1], settings), last, settings)
}

pub proof fn jolts_empty_their_columns(
  before: [Grain],
  after: [Grain],
  shock: Shock,
  settings: Settings,
  set: SetId,
  column: Column,
) {
  require after.size == before.size
  require every id, was in before { after[id] == jolted(was, shock, settings) }

  spec depth = before.count(grain => grain.lies_in(set, column))
  claim after.count(grain => grain.lies_in(set, column))
    == if jolt_at(shock, set, column) is none { depth } else { 0 }

  if before.size > 0 {
    jolts_empty_their_columns(before[1..], after[1..], shock, settings, set, column)
  }
}

// Between jolts, a grain stays in its set, lies still if it's heaped, and holds if it's held.
pub spec fn has_moved_on(before: Grain, after: Grain, settings: Settings) -> Bool {
  after.set == before.set
    and (before.state is not :heaped(_) or after == before)
    and after.is_held() == (before.is_held() or is_passing_home(before, settings))
    and not has_slipped_past(before, after, settings)
}

spec fn is_passing_home(grain: Grain, settings: Settings) -> Bool {
  (at, home) = (grain.at(), grain.home.point())
  grain.state is :leaping(_) | :falling(_)
    and grain.set == grain.home.set
    and max((at.x - home.x).abs(), (at.y - home.y).abs()) <= reach_of(settings.cling)
}

// Whether a grain has leaped or fallen past its home, within reach, and is still in the air.
pub spec fn has_slipped_past(before: Grain, after: Grain, settings: Settings) -> Bool {
  before.state is :leaping(_) | :falling(_)
    and before.set == before.home.set
    and after.is_moving()
    and screen.comes_within(before.at(), after.at(), reach_of(settings.cling), before.home.point())
}

pub spec fn hops_from_home(grain: Grain) -> Int { sets.hops_between(grain.set, grain.home.set) }

pub spec fn has_no_wallop(shocks: [Shock]) -> Bool {
  every shock in shocks { heft_of(shock.blow.force) != :wallop }
}

// Whether each shock is from a tap, or from a thump on this set.
pub spec fn are_sparing(shocks: [Shock], set: SetId) -> Bool {
  has_no_wallop(shocks)
    and every shock in shocks { heft_of(shock.blow.force) == :tap or shock.blow.set == set }
}
