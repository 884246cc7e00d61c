// The proof that patient tapping brings every picture back. It's a recipe that anyone can follow
// on the page: tap each set in turn, wait for the grains to settle each time, and go round again.
import ./dunes { Dunes }
import ./grain { Grain }
import ./home { Home, grain_count, home_of }
import ./jolt { spot_under }
import ./progress { has_gained, is_no_worse, longest_flight, most_taps, taps_left, ticks_left }
import ./screen { cell }
import ./sets { SetId }
import ./settings { Settings }
import ./shock { Blow, Offset, wood_between }
import ./wall { Wall }

const longest_shock = shock.farthest_front / shock.speed + 1

pub type TapForce = Int where shock.least_force <= it <= shock.hardest_tap

pub data Tap { offset: Offset, force: TapForce }

pub fn mend_by_tapping(edit wall: Wall, tap: Tap, settings: Settings) {
  claim every id in 0..grain_count { is_held_at(wall.grains[id], home_of(id)) }
  claim terminates
  claim tap_every_set.calls.size <= 30

  // It has no help: each blow is the one tap, and each tick has the sliders where they were.
  claim before Wall.strike(_, blow, springiness) {
    blow.force == tap.force and blow.offset == tap.offset and springiness == settings.springiness
  }

  claim before Wall.tick(_, sliders) { sliders == settings }

  // The exception is for a column's depth overflowing, which would take 2^56 grains.
  claim never panics except [Dunes.add]

  outwait_shocks(edit wall, settings)
  outwait_grains(edit wall, settings)
  for round in 0..most_taps {
    invariant every id in 0..grain_count { taps_left(wall.grains[id]) <= most_taps - round }

    if wall.grains.all(grain => grain.is_held()) { return }
    tap_every_set(edit wall, tap, settings)
  }
}

spec fn is_held_at(grain: Grain, home: Home) -> Bool {
  grain.state is :held(_)
    and grain.set == home.set
    and grain.at().x / cell == home.column
    and grain.at().y / cell == home.row
}

spec fn is_still(wall: Wall) -> Bool {
  wall.shocks.is_empty() and every id in 0..grain_count { not wall.grains[id].is_moving() }
}

fn tap_every_set(edit wall: Wall, tap: Tap, settings: Settings) {
  proved require is_still(wall)
  claim is_still(wall)
  claim every id in 0..grain_count {
    taps_left(wall.grains[id]) <= max(taps_left((old wall).grains[id]) - 1, 0)
  }

  spec before = wall.grains
  for set in 0..sets.count {
    invariant every id in 0..grain_count { is_no_worse(before[id], wall.grains[id]) }
    invariant every id in 0..grain_count {
      before[id].is_held() or before[id].set >= set or has_gained(before[id], wall.grains[id])
    }

    tap_one_set(edit wall, set, tap, settings)
    outwait_grains(edit wall, settings)
  }
}

fn tap_one_set(edit wall: Wall, set: SetId, tap: Tap, settings: Settings) {
  proved require is_still(wall)
  spec before = old wall.grains
  claim wall.shocks.is_empty()
  claim every id in 0..grain_count { is_no_worse(before[id], wall.grains[id]) }
  claim every id in 0..grain_count {
    before[id].is_held() or before[id].set != set or has_gained(before[id], wall.grains[id])
  }

  blow = Blow { set, offset: tap.offset, force: tap.force }
  wall.strike(blow, settings.springiness)
  while not wall.shocks.is_empty() {
    decreases if wall.shocks.is_empty() { 0 } else { shock.farthest_front - wall.shocks[0].front }
    invariant wall.shocks.size <= 1
    invariant every other in wall.shocks { other.blow == blow and not other.is_spent() }
    invariant every id in 0..grain_count { is_no_worse(before[id], wall.grains[id]) }

    // Each grain in this set's heap has gained, or is still lying ahead of the shock.
    invariant every id in 0..grain_count {
      before[id].is_held()
        or before[id].set != set
        or has_gained(before[id], wall.grains[id])
        or (wall.grains[id] == before[id]
          and wall.shocks.size == 1
          and wall.shocks[0].front
            <= wood_between(blow.spot(), spot_under(set, before[id].at().column())))
    }

    wall.tick(settings)
  }
}

fn outwait_shocks(edit wall: Wall, settings: Settings) {
  claim wall.shocks.is_empty()

  for waited in 0..longest_shock {
    invariant every ripple in wall.shocks {
      ripple.front >= waited * shock.speed and (waited == 0 or not ripple.is_spent())
    }

    if wall.shocks.is_empty() { return }
    wall.tick(settings)
  }
}

fn outwait_grains(edit wall: Wall, settings: Settings) {
  proved require wall.shocks.is_empty()
  spec before = old wall.grains
  claim is_still(wall)
  claim every id in 0..grain_count { is_no_worse(before[id], wall.grains[id]) }

  for waited in 0..longest_flight {
    invariant wall.shocks.is_empty()
    invariant every id in 0..grain_count { ticks_left(wall.grains[id]) <= longest_flight - waited }

    if not wall.grains.any(grain => grain.is_moving()) { return }
    wall.tick(settings)
  }
}
