// The repair shop, and all that moves in it. scene.stet draws it.
import shading { Vec2, vec2 }
import ./controls { Order, nudge_from, step_from, target_at }
import ./engine
import ./jobs/job { Job, Stars, Start }
import ./programs/listings
import ./repairman/flourish { Flourish, flourish_ticks }
import ./repairman/repairman { OwnedBlow, Repairman, Target }
import ./repairman/rounds { Rounds }
import ./repairman/signals { Burst, burst_ticks }
import ./rules/progress { are_same_grains }
import ./rules/sets { SetId, news }
import ./rules/settings { Settings }
import ./rules/shock { Blow, Force, heft_of }
import ./rules/tally { Tally, is_tally_of }
import ./rules/wall { Wall }
import ./shop/cabinets { cabinets }
import ./shop/clutter { Thing, clutter }
import ./shop/shelves { Shelves, resting_top }
import ./shop/television { Television }

pub type Happening = blow(Force) | mended(SetId)

// The wall, and the furniture that shakes with it, as they were just before a blow landed.
pub data Snapshot {
  wall: Wall,
  shelves: Shelves,
  televisions: List<Television>,
  things: List<Thing>,
}

// `happenings` are those of the latest tick. `snapshot` is from before a person's latest blow,
// unless they've taken that back.
pub type World {
  pub readonly wall: Wall,
  pub readonly tallies: List<Tally>,
  pub readonly shelves: Shelves,
  pub readonly televisions: List<Television>,
  pub readonly things: List<Thing> = clutter(),
  pub readonly repairman: Repairman = Repairman.new(),
  pub readonly bursts: List<Burst> = [],
  pub readonly flourish: Flourish? = none,
  pub readonly happenings: List<Happening> = [],
  pub readonly works_alone: Bool = true,
  pub readonly rounds: Rounds = Rounds.new(),
  pub readonly snapshot: Snapshot? = none,
  watched: SetId = news,
  ticks: Int = 0,
}
  // The tallies are never out of date, and nothing in the shop can change a grain's color.
  claim @tallies.size == sets.count
  claim every set, tally in @tallies { is_tally_of(tally, set, @wall.grains) }
  claim every method { are_same_grains((old self).wall.grains, @wall.grains) }
  claim if @snapshot is some(earlier) { are_same_grains(earlier.wall.grains, @wall.grains) }
  // He plans nothing while a blow is waiting, so none of his own gets behind a person's.
  claim if not @repairman.blows.is_empty() { @rounds.planned is none }
  claim every k in 1..@repairman.blows.size { @repairman.blows[k].owner == :person }
  // Only an order can change whose wall it is. On a person's, all that he strikes unasked is taps.
  claim every pub method except [obey] { @rounds.is_his_wall == old @rounds.is_his_wall }
  claim every pub method except [obey] {
    before Repairman.strike(_, force, _) { old @rounds.is_his_wall or heft_of(force) == :tap }
  }
  // Only these methods can change the waiting blows or the snapshot, and each claims just how.
  claim every pub method except [obey, stand_down, tick] {
    @repairman.blows == old @repairman.blows
  }
  claim every pub method except [obey, tick] { identical(@snapshot, old @snapshot) }

pub fn World.new() -> World {
  claim result.rounds.is_his_wall and not result.can_take_back()

  World.with_wall(:opening)
}

pub fn World.for_job(job: Job) -> World {
  claim not result.works_alone and result.repairman.blows.is_empty()
  claim not result.can_take_back()

  var world = World.with_wall(job.start)
  world.repairman.aim_at(Target { set: news })
  world.works_alone = false
  world
}

fn World.with_wall(start: Start) -> World {
  programs = listings.programs()
  wall = engine.new_wall(programs.flat_map(program => program.colors()), start)
  (shelves, models) = (Shelves.new(), cabinets())
  televisions =
    List.filled_by(sets.count, set => Television.new(set, models[set], programs[set], shelves))
  World { tallies: engine.tallies(wall), wall, shelves, televisions }
}

// The time in seconds. It starts again each hour, since a shader's numbers have few digits.
pub fn World.time(self) -> F32 { F32(@ticks % 216_000) / 60 }

// The middle of the set that a close look shows. That follows steps and blows, and not the pointer,
// which it would chase across the shop.
pub fn World.focus(self) -> Vec2 {
  x = F32(sets.middle_of(@watched))
  vec2(x, resting_top(sets.shelf_of(@watched), x) - 130)
}

pub fn World.celebrate(edit self, stars: Stars) {
  @flourish = Flourish { stars }
  @repairman.exult()
}

// ## Orders

// Leaving this wall for another is up to the Visit.
pub fn World.obey(edit self, order: Order) {
  require not order.is_leaving()

  // Taking back calls off a person's waiting blows. If there are none, it puts the wall back, once.
  spec is_calling_off = order is :take_back and old @asked_count() > 0
  spec is_going_back = order is :take_back and not is_calling_off and old @snapshot is not none
  claim if is_going_back {
    old @snapshot is some(earlier) and identical(@wall, earlier.wall) and @snapshot is none
  } else {
    identical(@wall, old @wall) and identical(@snapshot, old @snapshot)
  }

  claim if is_calling_off or is_going_back {
    @repairman.target == old @repairman.target
      and @works_alone == old @works_alone
      and @rounds.planned is none
      and @rounds.wait_ticks == 600
  } else if order is :take_back {
    identical(self, old self)
  }

  claim @watched
    == if order is :step(_, _) | :go_to(_) { @repairman.target.set } else { old @watched }
  claim if order is :go_to(set) { @watched == set }

  // The wall is a person's for good, from the first blow that he takes from them. A wind-up that
  // he began himself isn't theirs to let fly.
  spec is_pressing = old @repairman.force() is not none and old @rounds.planned is none
  spec is_blow = order is :strike(_) or (order is :let_fly and is_pressing)
  spec is_taken = is_blow and old @repairman.blows.size < 3
  claim @rounds.is_his_wall == (old @rounds.is_his_wall and not is_taken)

  // Only taking back makes him forget a blow.
  claim if is_calling_off or is_going_back {
    @repairman.blows.is_empty() and @repairman.force() is none
  } else {
    are_still_waiting(old @repairman.blows, @repairman.blows)
      and @repairman.blows.size == old @repairman.blows.size + Int(is_taken)
      and @asked_count() == old @asked_count() + Int(is_taken)
  }

  if order is :take_back { return @take_back() }
  @rounds.interrupt(edit @repairman)
  match order {
    :point(place) => @repairman.aim_at(target_at(place))
    :wind_up => @repairman.wind_up()
    :let_fly => if @repairman.let_fly() { @rounds.give_up_wall() }
    :relax => @repairman.relax()
    :step(across, down) => @turn_to(step_from(@repairman.target, across, down))
    :go_to(set) => @turn_to(Target { set })
    :nudge(side) => @repairman.aim_at(nudge_from(@repairman.target, side))
    :strike(force) => if @repairman.strike(force, :person) { @rounds.give_up_wall() }
    :work_alone(is_allowed) => {
      @works_alone = is_allowed
      @rounds.resume()
    }
    :take_back | :open_job(_) | :back_to_shop => never
  }
}

// He aims at a set, and the close-up turns to it.
fn World.turn_to(edit self, target: Target) {
  @repairman.aim_at(target)
  @watched = target.set
}

// He drops any press and every waiting blow, and starts his ten seconds' wait again.
pub fn World.stand_down(edit self) {
  claim @is_idle_for(600) and @repairman.force() is none
  claim identical(@wall, old @wall) and @watched == old @watched

  @rounds.interrupt(edit @repairman)
  @repairman.down_tools()
}

// ## Taking back

// How many of a person's blows are waiting.
pub fn World.asked_count(self) -> Int {
  @repairman.blows.count(waiting => waiting.owner == :person)
}

// Whether a person has a blow to call off, or one to take back.
pub fn World.can_take_back(self) -> Bool { @asked_count() > 0 or @snapshot is not none }

fn World.take_back(edit self) {
  if not @can_take_back() { return }
  if @asked_count() == 0 { @put_wall_back() }
  @stand_down()
}

fn World.take_snapshot(edit self) {
  if @snapshot.take() is some(stale) { engine.discard(stale.wall) }
  wall = engine.duplicate(@wall)
  @snapshot = Snapshot { wall, shelves: @shelves, televisions: @televisions, things: @things }
}

fn World.put_wall_back(edit self) {
  Snapshot { wall, shelves, televisions, things } =
    @snapshot.take() else panic("there's a blow to take back")
  engine.discard(replace(edit @wall, wall))
  (@shelves, @televisions, @things) = (shelves, televisions, things)
  @tallies = engine.tallies(@wall)
}

// ## Ticking

// Returns the blow that lands in this tick, if one does.
pub fn World.tick(edit self, settings: Settings) -> ignorable OwnedBlow? {
  // The wall is ticked once, and struck by the blow that the repairman lands, and by no other.
  claim Wall.tick.calls.size == 1
  claim before Wall.tick(_, sliders) { sliders == settings }
  claim before Wall.strike(_, blow, springiness) {
    last Repairman.tick returned landed
      and landed?.blow == blow
      and springiness == settings.springiness
  }

  claim after Repairman.tick(_, _) returned some(_) { Wall.strike called }
  claim Wall.strike.calls.size == Int(result is not none)

  // Whether or not he works alone, he forgets no blow that's waiting.
  claim are_landed_or_waiting(old @repairman.blows, result, @repairman.blows)

  // The snapshot is of the wall just before a person's blow lands. No blow of his own replaces it.
  spec is_asked_for = result?.owner == :person
  claim if is_asked_for {
    @snapshot is some(earlier) and identical(earlier.wall, old @wall)
  } else {
    identical(@snapshot, old @snapshot)
  }

  claim @asked_count() == old @asked_count() - Int(is_asked_for)

  // He adds a blow of his own only while he works alone, and none of a person's is waiting.
  claim @works_alone == old @works_alone
  claim if not @works_alone or old @asked_count() > 0 {
    if result is some(blow) {
      old @repairman.blows == [blow] + @repairman.blows
    } else {
      @repairman.blows == old @repairman.blows
    }
  }

  // He lands nothing while he's waiting for a person, and that wait goes down by a tick at most.
  spec wait = old @rounds.wait_ticks
  claim if wait > 0 and (old self).is_idle_for(wait) { result is none and @is_idle_for(wait - 1) }

  // The close-up never leaves the set that he's aimed at.
  claim if old @watched == @repairman.target.set { @watched == old @watched }

  @ticks += 1
  @happenings.clear()
  if @works_alone { @rounds.tick(edit @repairman, @tallies) }
  landing = @repairman.tick(@televisions)
  if landing is some(owned) { @land(owned, settings) }
  @age_effects()
  @shake_furniture(settings)
  @move_grains(settings)
  landing
}

fn World.land(edit self, landing: OwnedBlow, settings: Settings) {
  OwnedBlow { blow, owner } = landing
  if owner == :person { @take_snapshot() }
  engine.strike(edit @wall, blow, settings.springiness)
  @happenings.push(:blow(blow.force))
  if @watched != @repairman.target.set { @watched = blow.set }
  at = Target { set: blow.set, offset: blow.offset }.place(@televisions)
  @bursts.push(Burst { at, force: blow.force, facing: @repairman.facing() })
}

fn World.age_effects(edit self) {
  for edit burst in @bursts { burst.age += 1 }
  @bursts.retain(burst => burst.age < burst_ticks)
  if edit @flourish is some(show) { show.age += 1 }
  if @flourish?.age == flourish_ticks { @flourish = none }
}

fn World.shake_furniture(edit self, settings: Settings) {
  shocks = engine.shocks(@wall)
  @shelves.tick(shocks, settings.springiness)
  for edit television in @televisions { television.tick(shocks, @shelves, settings) }
  for edit thing in @things { thing.tick(shocks, settings) }
}

fn World.move_grains(edit self, settings: Settings) {
  engine.tick(edit @wall, settings)
  before = replace(edit @tallies, engine.tallies(@wall))
  @take_stock(before)
}

fn World.take_stock(edit self, before: [Tally]) {
  for set, tally in @tallies {
    @televisions[set].play(tally)
    if tally.is_whole() and not before[set].is_whole() {
      @happenings.push(:mended(set))
      @repairman.admire()
    }
  }

  if @tallies.all(tally => tally.is_whole()) { @repairman.admire() }
}

// ## Words for the claims

// Whether he has no blow in hand, and at least this many ticks to wait before he plans one.
pub spec fn World.is_idle_for(self, ticks: Int) -> Bool {
  @repairman.blows.is_empty() and @rounds.planned is none and @rounds.wait_ticks >= ticks
}

// Whether the blows that were waiting still are, in the same order, and ahead of any new ones.
pub spec fn are_still_waiting(before: [OwnedBlow], after: [OwnedBlow]) -> Bool {
  after.size >= before.size and after[..before.size] == before
}

// The same, except that the first may have landed.
pub spec fn are_landed_or_waiting(
  before: [OwnedBlow],
  landed: OwnedBlow?,
  after: [OwnedBlow],
) -> Bool {
  are_still_waiting(before, if landed is some(blow) { [blow] + after } else { after })
}
