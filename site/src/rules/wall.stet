// The whole wall: every grain, the heaps that they lie in, and the shocks that are on their way.
import ./dice { Dice }
import ./dunes { Dunes }
import ./grain { Grain }
import ./home { Home, grain_count, home_of }
import ./jolt { Jolt, jolt_at }
import ./screen { Column }
import ./sets
import ./settings { Percent, Settings }
import ./shock { Blow, Shock }

pub type Wall {
  pub readonly grains: List<Grain>,
  pub readonly dunes: Dunes,
  pub readonly shocks: List<Shock> = [],
  blow_count: u32 = 0,
}
  // No grain is ever lost or added, and each keeps the home that goes with its number.
  claim @grains.size == grain_count
  claim every id in 0..grain_count { @grains[id].home == home_of(id) }

// `colors` has each grain's color. The grains that aren't held start in their own set's heap.
pub fn Wall.new(colors: [u32], is_held: fn(Home) -> Bool) -> Wall {
  require colors.size == grain_count
  claim every id in 0..grain_count { result.grains[id].color == colors[id] }

  var grains = List<Grain>(), dunes = Dunes.new()
  for id in 0..grain_count {
    home = home_of(id)
    grains.push(
      if is_held(home) {
        Grain.held(home, colors[id])
      } else {
        Grain.heaped(home, colors[id], dunes.add(home.set, first_landing(home)))
      }
    )
  }

  Wall { grains, dunes }
}

// Bunching the columns raises dunes, and shifting the rows folds the picture into strata.
fn first_landing(home: Home) -> Column {
  (column, row, phase) = (F64(home.column), F64(home.row), F64(home.set) * 2.4)
  bunch = (column * 0.17 + phase).sin() * 3.2 + (column * 0.07 + phase * 3.0).sin() * 4.0
  fold = (row * 0.4 + phase).sin() * 2.5
  var dice = Dice.new(0, home.owner())
  x = ((column + bunch + fold) * F64(screen.cell)).to_int_clamped(-screen.width, 2 * screen.width)
  screen.rebound(x + dice.between(-3 * screen.cell, 3 * screen.cell), 0).column()
}

pub fn Wall.strike(edit self, blow: Blow, springiness: Percent) {
  claim @grains == old @grains

  @blow_count = @blow_count +% 1
  @shocks.push(Shock.new(blow, springiness, @blow_count))
}

pub spec fn same_colors(before: [Grain], after: [Grain]) -> Bool {
  before.size == after.size and every id in 0..before.size { after[id].color == before[id].color }
}

// Moves everything on by a sixtieth of a second.
pub fn Wall.tick(edit self, settings: Settings) {
  claim same_colors(old @grains, @grains)

  for shock in @shocks { shake(edit @grains, edit @dunes, shock, settings) }
  for edit shock in @shocks { shock.spread() }
  @shocks.retain(shock => not shock.is_spent())
  for edit grain in @grains { grain.advance(settings, edit @dunes) }
}

// Jolts the grains in every column that the shock's front is passing.
fn shake(edit grains: [Grain], edit heaps: Dunes, shock: Shock, settings: Settings) {
  var jolts: List<Jolt?> = List.filled(dunes.column_count, none)
  for set in 0..sets.count {
    for column in 0..screen.columns {
      jolts[dunes.index_of(set, column)] = jolt_at(shock, set, column) else continue
      heaps.clear(set, column)
    }
  }

  for edit grain in grains {
    column = grain.footing() else continue
    if jolts[dunes.index_of(grain.set, column)] is some(jolt) { grain.feel(jolt, settings) }
  }
}
