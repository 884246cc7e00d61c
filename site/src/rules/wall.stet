// The whole wall: every grain, the heaps that they lie in, and the shocks that are on their way.
import ./dice { Dice }
import ./dunes { Dunes }
import ./effects {
  are_sparing, has_moved_on, has_no_wallop, has_ticked, hops_from_home, is_rightly_shaken,
  jolted_by_all, shocks_shake_rightly,
}
import ./grain { Grain }
import ./home { Home, grain_count, home_of }
import ./jolt { is_jolted, jolt_at }
import ./progress { are_helped, are_same_grains, are_settling, are_unharmed }
import ./screen { Column }
import ./sets { SetId }
import ./settings { Percent, Settings }
import ./shock { Blow, Shock, hardest_tap }

// It's unique so that the page can leave it in Wasm, and not copy it at each call.
pub unique type Wall {
  pub readonly grains: List<Grain>,
  pub readonly dunes: Dunes,
  pub readonly shocks: List<Shock> = [],
  blow_count: u32 = 0,
}
  // No grain is ever lost or added, and each keeps the home that goes with its number.
  claim @grains.size == grain_count and grain_count == 36_864
  claim every id in 0..grain_count { @grains[id].home == home_of(id) }
  claim are_as_deep_as(@dunes, @grains)

// Whether each column of each dune is as deep as the grains that lie in it.
spec fn are_as_deep_as(heaps: Dunes, grains: [Grain]) -> Bool {
  every set: SetId {
    every column: Column {
      heaps.depth(set, column) == grains.count(grain => grain.lies_in(set, column))
    }
  }
}

// `colors` has each grain's color. The grains that aren't held start in their own set's heap.
pub fn Wall.new(colors: [u32], is_held: fn(Home) -> Bool) -> Wall {
  require colors.size == grain_count
  claim every id in 0..grain_count { result.grains[id].color == colors[id] }

  var grains = List<Grain>(), dunes = Dunes.new()
  for id in 0..grain_count {
    home = home_of(id)
    grains.push(
      if is_held(home) {
        Grain.held(home, colors[id])
      } else {
        Grain.heaped(home, colors[id], dunes.add(home.set, first_landing(home)))
      }
    )
  }

  Wall { grains, dunes }
}

// Bunching the columns raises dunes, and shifting the rows folds the picture into strata.
fn first_landing(home: Home) -> Column {
  (column, row, phase) = (F64(home.column), F64(home.row), F64(home.set) * 2.4)
  bunch = (column * 0.17 + phase).sin() * 3.2 + (column * 0.07 + phase * 3.0).sin() * 4.0
  fold = (row * 0.4 + phase).sin() * 2.5
  var dice = Dice.new(0, home.owner())
  x = ((column + bunch + fold) * F64(screen.cell)).to_int_clamped(-screen.width, 2 * screen.width)
  screen.rebound(x + dice.between(-3 * screen.cell, 3 * screen.cell), 0).column()
}

// The copy goes on just as this wall would, even in the luck of its next blow.
pub fn Wall.duplicate(self) -> Wall {
  claim identical(result, self)

  Wall { grains: @grains, dunes: @dunes, shocks: @shocks, blow_count: @blow_count }
}

pub fn Wall.strike(edit self, blow: Blow, springiness: Percent) {
  claim @grains == old @grains
  claim @shocks == old @shocks + [Shock.new(blow, springiness, @blow_count)]

  @blow_count = @blow_count +% 1
  @shocks.push(Shock.new(blow, springiness, @blow_count))
}

// Whether a tick would change nothing, not even a glint.
pub fn Wall.is_at_rest(self) -> Bool {
  @shocks.is_empty() and @grains.all(grain => grain.state is :held(0) | :heaped(_))
}

// Moves everything on by a sixtieth of a second.
pub fn Wall.tick(edit self, settings: Settings) {
  spec before = old @grains
  claim every id in 0..grain_count { @grains[id].color == before[id].color }
  claim @shocks == (old @shocks).map(shock => shock.next()).filter(shock => not shock.is_spent())

  // Each grain feels the jolt of each shock that's passing its column, and nothing else. Then it
  // moves on.
  claim every id in 0..grain_count {
    has_moved_on(jolted_by_all(before[id], old @shocks, settings), @grains[id], settings)
  }

  // A held grain stays held through any taps, and through any thumps on its own set.
  claim every id in 0..grain_count {
    if before[id].is_held() and are_sparing(old @shocks, before[id].set) { @grains[id].is_held() }
  }

  // Only a wallop can take a grain farther from its own set.
  claim if has_no_wallop(old @shocks) {
    every id in 0..grain_count { hops_from_home(@grains[id]) <= hops_from_home(before[id]) }
  }

  // Taps do no harm, however many overlap, and a lone one helps. Left alone, grains come to rest.
  spec is_gentle = every shock in old @shocks { shock.blow.force <= hardest_tap }
  claim if is_gentle { are_unharmed(before, @grains) }
  claim if is_gentle and old @shocks.size == 1 { are_helped((old @shocks)[0], before, @grains) }
  claim if old @shocks.is_empty() { are_settling(before, @grains) }

  prove every id in 0..grain_count {
    is_rightly_shaken(before[id], jolted_by_all(before[id], @shocks, settings), @shocks)
  } by {
    shocks_shake_rightly(before[id], @shocks, settings)
  }

  lifted = lift_columns(edit @dunes, @shocks)
  move_grains(edit @grains, edit @dunes, lifted, @shocks, settings)
  @shocks = @shocks.map(shock => shock.next()).filter(shock => not shock.is_spent())
}

// Empties each column that a shock is jolting, whose grains all leap. Returns which those are.
fn lift_columns(edit heaps: Dunes, shocks: [Shock]) -> List<Bool> {
  claim are_jolted_columns(result, shocks)
  claim every set: SetId {
    every column: Column {
      heaps.depth(set, column)
        == if is_jolted(shocks, set, column) { 0 } else { (old heaps).depth(set, column) }
    }
  }

  lifted = List.filled_by(
    dunes.column_count,
    index => is_jolted(shocks, index / screen.columns, index % screen.columns),
  )
  heaps.clear(lifted)
  lifted
}

spec fn are_jolted_columns(lifted: [Bool], shocks: [Shock]) -> Bool {
  lifted.size == dunes.column_count and every set: SetId {
    every column: Column {
      lifted[dunes.index_of(set, column)] == is_jolted(shocks, set, column)
    }
  }
}

// Just fetching the grains is much of a tick's cost, so this goes through them once, however many
// shocks there are.
fn move_grains(
  edit grains: [Grain],
  edit heaps: Dunes,
  lifted: [Bool],
  shocks: [Shock],
  settings: Settings,
) {
  proved require are_jolted_columns(lifted, shocks)
  proved require every set: SetId {
    every column: Column {
      heaps.depth(set, column)
        == if is_jolted(shocks, set, column) {
          0
        } else {
          grains.count(grain => grain.lies_in(set, column))
        }
    }
  }

  claim are_as_deep_as(heaps, grains)
  claim are_same_grains(old grains, grains)
  claim every id, was in old grains { has_ticked(was, grains[id], shocks, settings) }

  for done, edit grain in grains {
    // The dunes have already let go of the grains that have yet to leap.
    invariant every set: SetId {
      every column: Column {
        heaps.depth(set, column)
          == grains.count(other => other.lies_in(set, column))
            - if is_jolted(shocks, set, column) {
              (old grains)[done..].count(other => other.lies_in(set, column))
            } else {
              0
            }
      }
    }

    proof shocks_shake_rightly(grain, shocks, settings)
    if grain.footing() is some(column) and lifted[dunes.index_of(grain.set, column)] {
      shake(edit grain, shocks, settings)
    }

    grain.advance(settings, edit heaps)
  }
}

// A grain that holds on through one jolt feels the next.
fn shake(edit grain: Grain, shocks: [Shock], settings: Settings) {
  claim grain == jolted_by_all(old grain, shocks, settings)

  for shock in shocks {
    column = grain.footing() else continue
    if jolt_at(shock, grain.set, column) is some(jolt) { grain.feel(jolt, settings) }
  }
}
