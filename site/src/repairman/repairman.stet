// The repairman, who rides a rolling ladder to wherever he's pointed, winds up, and thumps.
import shading { Vec2, mix, vec2 }
import ../rules/sets { SetId, Side, news }
import ../rules/shock { Blow, Force, Offset, heft_of, least_force, most_force }
import ../shop/television { Television }

// A click is over within this many ticks, and counts as the lightest tap.
const click_ticks = 12
const swing_ticks = 4
const recoil_ticks = 9
const shoulder_height = 200

// He ignores any more blows than this, so that he stops soon after the clicking does.
const most_waiting = 3

pub data Target { set: SetId, offset: Offset = 0 }

pub fn Target.place(self, televisions: [Television]) -> Vec2 { televisions[@set].top(F32(@offset)) }

// A blow is a person's if they asked for it, and his own if it comes from his rounds.
pub type Owner = person | himself
pub data OwnedBlow { blow: Blow, owner: Owner }

type Arm = free | swinging(ticks_left: Int) | recoiling(on: Target, ticks_left: Int)

// `blows` are those that he has taken on and hasn't yet landed. He stands on `side` of a set.
// `effort`, `wince`, `pride` and `triumph` run from 0 to 1.
pub type Repairman {
  pub readonly target: Target = Target { set: news, offset: -70 },
  pub readonly side: Side = :left,
  pub readonly feet: Vec2 = vec2(440, 580),
  pub readonly fist: Vec2 = vec2(540, 350),
  pub readonly lean: F32 = 0,
  pub readonly effort: F32 = 0,
  pub readonly wince: F32 = 0,
  pub readonly pride: F32 = 0,
  pub readonly triumph: F32 = 0,
  pub readonly blows: List<OwnedBlow> = [],
  admiring_ticks: Int = 0,
  exulting_ticks: Int = 0,
  wound_ticks: Int? = none,
  arm: Arm = :free,
}
  claim if @arm is :swinging(_) { not @blows.is_empty() }
  // Only asking for a blow, landing one, or downing tools changes those that are waiting.
  claim every method except [strike, let_fly, tick, swing, down_tools] {
    @blows == (old self).blows
  }

pub fn Repairman.new() -> Repairman { Repairman {} }

// This is 1 when he faces right, and -1 when he faces left.
pub fn Repairman.facing(self) -> F32 { F32(-@side.sign()) }

// ## Orders

pub fn Repairman.aim_at(edit self, target: Target) { @target = target }

pub fn Repairman.wind_up(edit self) {
  // Each press is timed from its own start.
  claim @wound_ticks == 0

  @wound_ticks = 0
}

// How hard he'd hit now, if he's winding up.
pub fn Repairman.force(self) -> Force? {
  // A press of up to a fifth of a second is a tap, and none of up to a second is a wallop.
  claim (result is none) == (@wound_ticks is none)
  claim if @wound_ticks is some(held) and result is some(force) {
    (held > 12 or heft_of(force) == :tap) and (held > 60 or heft_of(force) != :wallop)
  }

  ticks = try @wound_ticks
  (least_force + (ticks - click_ticks) * 5 / 6).clamp(least_force, most_force)
}

// A person ends their press. Returns whether he takes on a blow.
pub fn Repairman.let_fly(edit self) -> ignorable Bool {
  claim if old @force() is some(force) {
    has_taken_on(old self, force, :person, self)
  } else {
    @blows == old @blows
  }

  claim result == (@blows.size > old @blows.size)

  if @force() is some(force) { @strike(force, :person) } else { false }
}

// Returns whether he takes the blow on.
pub fn Repairman.strike(edit self, force: Force, owner: Owner) -> ignorable Bool {
  claim has_taken_on(old self, force, owner, self)
  claim result == (@blows.size > old @blows.size)

  @relax()
  if @blows.size >= most_waiting { return false }
  @blows.push(OwnedBlow { blow: Blow { set: @target.set, offset: @target.offset, force }, owner })
  true
}

// A blow goes to the back of the line, aimed where he's pointed, unless three are waiting already.
spec fn has_taken_on(before: Repairman, force: Force, owner: Owner, after: Repairman) -> Bool {
  blow = Blow { set: before.target.set, offset: before.target.offset, force }
  after.force() is none
    and if before.blows.size < 3 {
      after.blows == before.blows + [OwnedBlow { blow, owner }]
    } else {
      after.blows == before.blows
    }
}

pub fn Repairman.relax(edit self) {
  claim @force() is none

  @wound_ticks = none
}

// He drops his wind-up and every blow that's waiting, even one that he's swinging for.
pub fn Repairman.down_tools(edit self) {
  claim @force() is none and @blows.is_empty()

  (@wound_ticks, @arm) = (none, :free)
  @blows.clear()
}

// He takes a moment to enjoy his work, unless he's given more.
pub fn Repairman.admire(edit self) { @admiring_ticks = 150 }

// A finished job gets his proudest look, for longer, and even if he was wincing.
pub fn Repairman.exult(edit self) { (@exulting_ticks, @wince) = (420, 0) }

pub fn Repairman.is_admiring(self) -> Bool { @admiring_ticks > 0 }

pub fn Repairman.is_busy(self) -> Bool {
  @wound_ticks is not none or not @blows.is_empty() or @arm != :free
}

// ## Moving

// Returns the blow that lands in this tick, if one does.
pub fn Repairman.tick(edit self, televisions: [Television]) -> OwnedBlow? {
  // He only lands the blow that has waited longest, and it stops waiting just when it lands.
  claim if result is some(blow) { old @blows == [blow] + @blows } else { @blows == old @blows }
  claim @wound_ticks == (old @wound_ticks).map(ticks => ticks + 1)

  @wound_ticks = @wound_ticks.map(ticks => ticks + 1)
  destination = @destination()
  has_arrived = @ride_to(destination, destination.place(televisions))
  @move_fist(destination.place(televisions))
  @change_mood()
  @swing(has_arrived)
}

fn Repairman.change_mood(edit self) {
  @effort = mix(@effort, F32(@force() else 0) / most_force, 0.25)
  @wince = max(@wince - 0.008, 0)
  @admiring_ticks = max(@admiring_ticks - 1, 0)
  @exulting_ticks = max(@exulting_ticks - 1, 0)
  is_proud = max(@admiring_ticks, @exulting_ticks) > 0 and @wince == 0 and not @is_busy()
  @triumph = mix(@triumph, if is_proud and @exulting_ticks > 0 { 1 } else { 0 }, 0.12)
  @pride = mix(@pride, if is_proud { 1 } else { 0 }, 0.12)
}

// He finishes the blows that he's been asked for before he follows the pointer again.
fn Repairman.destination(self) -> Target {
  if @arm is :recoiling(on, _) { return on }
  blow = @blows.first()?.blow else return @target
  Target { set: blow.set, offset: blow.offset }
}

// He keeps to the gaps between the sets, and leans in to reach. Returns whether he's there.
fn Repairman.ride_to(edit self, destination: Target, place: Vec2) -> Bool {
  if destination.offset.abs() > 20 {
    @side = if destination.offset < 0 { :left } else { :right }
  }

  reach = 165 - F32(destination.offset * @side.sign()) * 0.62
  way = place + vec2(-@facing() * reach, shoulder_height - 14) - @feet
  @feet += way.normalize_or_zero() * min(way.length() * 0.17, 42)
  @lean = mix(@lean, mix((reach - 90) * 0.0042 - @effort * 0.25, -0.09, @pride), 0.3)
  way.length() < 40
}

fn Repairman.move_fist(edit self, place: Vec2) {
  landed = place - vec2(0, 14)
  raised = vec2(80 + @lean * 130, -240).mix(vec2(58, -312), @effort).mix(vec2(36, -126), @pride)
  @fist = match @arm {
    :free => @fist.mix(@feet + raised * vec2(@facing(), 1), 0.55)
    :swinging(ticks_left) => @fist.mix(landed, 1 / F32(ticks_left + 1))
    :recoiling(_, _) => landed
  }
}

fn Repairman.swing(edit self, has_arrived: Bool) -> OwnedBlow? {
  match @arm {
    :free => if has_arrived and not @blows.is_empty() { @arm = :swinging(swing_ticks) }
    :swinging(0) => {
      @arm = :recoiling(@destination(), recoil_ticks)
      if heft_of(@blows[0].blow.force) == :wallop { (@wince, @admiring_ticks) = (1, 0) }
      return @blows.remove(0)
    }
    :swinging(ticks_left) => @arm = :swinging(ticks_left - 1)
    :recoiling(_, 0) => @arm = :free
    :recoiling(on, ticks_left) => @arm = :recoiling(on, ticks_left - 1)
  }

  none
}
