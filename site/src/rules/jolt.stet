// What one column of one screen feels as a shock passes under it.
import ./dice { Dice }
import ./motion { Pull }
import ./screen { Column, Point }
import ./sets { SetId, Side }
import ./settings { Percent }
import ./shock { Shock, Spot, Strength, are_one_shock, speed, wood_between }

// No held grain lets go for a jolt as weak as this, however the sliders are set.
pub const tap_strength = shock.hardest_tap * shock.strength_per_force

// It takes more than this to throw a grain out of its set.
pub const thump_strength = shock.hardest_thump * shock.strength_per_force

type FromFist = Int where -sets.shelf_length <= it <= sets.shelf_length

// A jolt is direct in the set that was struck. `from_fist` is negative to the left of the blow.
pub data Jolt { strength: Strength, is_direct: Bool, from_fist: FromFist = 0, seed: u32 = 0 }

pub fn spot_under(set: SetId, column: Column) -> Spot {
  claim result.shelf == sets.shelf_of(set)
  claim (result.along - sets.middle_of(set)).abs() <= shock.widest_offset

  Spot {
    shelf: sets.shelf_of(set),
    along: sets.middle_of(set) + (column - screen.columns / 2) * 7 / 2,
  }
}

pub fn jolt_at(shock: Shock, set: SetId, column: Column) -> Jolt? {
  // A column is jolted just as the front passes it, by all that the wood has left of the shock.
  spec distance = wood_to(shock, set, column)
  spec remainder = shock.strength_after(distance)
  spec is_passing = shock.front <= distance < shock.front + speed
  claim (result is not none) == (is_passing and remainder > 0)
  claim if result is some(jolt) {
    jolt.strength == remainder and jolt.is_direct == (set == shock.blow.set)
  }

  spot = spot_under(set, column)
  strength = shock.felt_at(spot)
  if strength == 0 { return none }
  Jolt {
    strength,
    is_direct: set == shock.blow.set,
    from_fist: spot.along - shock.blow.spot().along,
    seed: shock.seed,
  }
}

pub fn is_jolted(shocks: [Shock], set: SetId, column: Column) -> Bool {
  shocks.any(shock => jolt_at(shock, set, column) is not none)
}

pub spec fn wood_to(shock: Shock, set: SetId, column: Column) -> Size {
  wood_between(shock.blow.spot(), spot_under(set, column))
}

// Of any two columns that one shock jolts, on any shelves, the farther gets the weaker jolt.
pub proof fn farther_jolts_are_weaker(
  earlier: Shock,
  later: Shock,
  near: (SetId, Column),
  far: (SetId, Column),
) {
  require are_one_shock(earlier, later)
  require wood_to(earlier, near.0, near.1) < wood_to(later, far.0, far.1)
  claim if jolt_at(earlier, near.0, near.1) is some(first)
      and jolt_at(later, far.0, far.1) is some(second) {
    second.strength < first.strength
  }
}

// Whether a held grain lets go. The repairman's hand steadies the set that he strikes.
pub fn Jolt.loosens(self, toughness: Percent, cling: Percent) -> Bool {
  not @is_direct and @strength > tap_strength + toughness * (100 + cling * 15)
}

pub fn Jolt.throws(self, toughness: Percent) -> Bool {
  @strength > thump_strength + toughness * 650
}

// A weaker jolt never does what a stronger one can't.
pub proof fn weaker_jolts_do_less(
  jolt: Jolt,
  strength: Strength,
  toughness: Percent,
  cling: Percent,
) {
  require strength <= jolt.strength

  spec weaker = Jolt { ..jolt, strength }
  claim if weaker.loosens(toughness, cling) { jolt.loosens(toughness, cling) }
  claim if weaker.throws(toughness) { jolt.throws(toughness) }
  claim weaker.kick() <= jolt.kick()
}

pub fn Jolt.heading(self) -> Side {
  if @from_fist < 0 { :left } else { :right }
}

// How hard loose grains are flung upward, which is hardest right under the fist.
pub fn Jolt.kick(self) -> Size {
  if @is_direct { @strength * max(135 - @from_fist.abs() / 3, 50) / 100 } else { @strength / 3 }
}

// The top of a leap that has no aim at all. It scatters, leans away from the blow, and drifts
// toward the still spots of the cabinet's floor.
pub fn Jolt.blind_peak(self, set: SetId, from: Point, pull: Pull, edit dice: Dice) -> Point {
  climb = min(@kick() * 2 / pull, screen.height * 5 / 4) * dice.between(5, 100) / 100
  lean = dice.between(-60, 60) + @from_fist.clamp(-60, 60) / 6 + drift(set, from.column())
  screen.rebound(from.x + climb * lean / 100, from.y + climb)
}

// Grains gather where a floor shakes least, as sand does on a drum, which keeps the dunes from
// being shaken flat. Each cabinet has its own still spots.
fn drift(set: SetId, column: Column) -> Int { 48 - ((column + set * 13) % 32 - 16).abs() * 6 }
