// What the repairman does when he's left alone. On his own wall he starts out heavy-handed, learns
// patience as he goes, and when all is mended can't resist one more for luck. On a person's, he
// only taps.
import ../rules/dice { Dice }
import ../rules/screen
import ../rules/sets { SetId }
import ../rules/shock { Force, hardest_tap, heft_of, most_force }
import ../rules/tally { Tally }
import ./repairman { Repairman, Target }

// These are in ticks.
const opening_wait = 120
const wait_for_person = 600
const wait_for_grains = 45
const wait_when_done = 1200

const route: [SetId; sets.count] = [5, 4, 0, 1, 2, 3, 7, 6, 10, 11, 9, 8]
const most_blows_per_turn = 12

// After this many hard blows he only taps, and tapping always works in the end. With a third of
// them left he loses his temper, which is usually as he gets to the football.
const full_temper = 36
const breaking_point = 12

// The wall is his until he takes a blow from a person. `planned` is the force that he's winding up
// to.
pub type Rounds {
  pub readonly is_his_wall: Bool = true,
  pub readonly planned: Force? = none,
  pub readonly wait_ticks: Int = opening_wait,
  temper: Int = full_temper,
  blows_here: Int = 0,
  is_done: Bool = false,
  dice: Dice = Dice.new(1, 0),
}
  claim if @planned is some(force) { @is_his_wall or heft_of(force) == :tap }

pub fn Rounds.new() -> Rounds { Rounds {} }

// A person has taken over, so he drops what he was about to do, and waits ten seconds for them.
pub fn Rounds.interrupt(edit self, edit man: Repairman) {
  if @planned.take() is not none { man.relax() }
  (@wait_ticks, @is_done) = (wait_for_person, false)
}

pub fn Rounds.give_up_wall(edit self) {
  proved require @planned is none

  @is_his_wall = false
}

pub fn Rounds.resume(edit self) { @wait_ticks = 0 }

pub fn Rounds.tick(edit self, edit man: Repairman, tallies: [Tally]) {
  if @planned is some(force) {
    if (man.force() else force) < force { return }
    man.strike(force, :himself)
    (@planned, @wait_ticks) = (none, wait_for_grains)
  } else if man.is_busy() {
    return
  } else if @wait_ticks > 0 {
    @wait_ticks -= 1
  } else {
    @plan_next_blow(edit man, tallies)
  }
}

fn Rounds.plan_next_blow(edit self, edit man: Repairman, tallies: [Tally]) {
  // Grains that are in the air may all catch before a tap could land. So on a person's wall, he has
  // nothing to mend unless some lie in a heap.
  if not @is_his_wall and tallies.all(tally => tally.heaped == 0) { return }
  if @next_set(man.target.set, tallies) is some(set) {
    if not man.is_admiring() { @plan(edit man, set, @choose_force(tallies[set])) }
  } else if @is_done and @is_his_wall {
    (@is_done, @temper) = (false, breaking_point)
    @plan(edit man, @dice.between(0, sets.count - 1), most_force)
  } else {
    (@is_done, @wait_ticks) = (true, wait_when_done)
  }
}

// He stays at a set until it's tidy or has had its turn, and then takes the next on his route.
fn Rounds.next_set(edit self, from: SetId, tallies: [Tally]) -> SetId? {
  @blows_here += 1
  if tallies[from].unheld() > 0 and @blows_here < most_blows_per_turn { return from }
  @blows_here = 0
  next = (route.find(from) else panic("the route takes in every set")) + 1
  (route[next..] + route[..next]).first_where(set => tallies[set].unheld() > 0)
}

// A set that's half mended only gets taps.
fn Rounds.choose_force(edit self, tally: Tally) -> Force {
  if not @is_his_wall or @temper == 0 or tally.unheld() < screen.cell_count / 2 {
    return hardest_tap
  }

  @temper -= 1
  if @temper == breaking_point { 92 } else { @dice.between(48, 60) }
}

// He keeps to one side of a set, so as not to ride back and forth in front of it.
fn Rounds.plan(edit self, edit man: Repairman, set: SetId, force: Force) {
  proved require @is_his_wall or heft_of(force) == :tap

  man.aim_at(Target { set, offset: man.side.sign() * @dice.between(-10, 60) })
  man.wind_up()
  @planned = force
}
