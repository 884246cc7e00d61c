// How the furniture takes a shock. None of this has any effect on the grains.
import ../rules/settings { Percent }
import ../rules/shock { Shock, Spot, most_force, strength_per_force }

// What a spot feels in this tick, where the hardest wallop comes to 1.
pub fn shudder_at(spot: Spot, shocks: [Shock]) -> F32 {
  F32(shocks.sum(shock => shock.felt_at(spot))) / (most_force * strength_per_force)
}

// `lift` is how far something is off its shelf.
pub type Bounce { pub readonly lift: F32 = 0, speed: F32 = 0 }

pub fn Bounce.new() -> Bounce { Bounce {} }

// Only what's on the shelf feels a kick.
pub fn Bounce.tick(edit self, kick: F32, gravity: Percent) {
  if @lift == 0 { @speed = kick }
  @speed -= 0.3 + F32(gravity) * 0.005
  @lift = max(@lift + @speed, 0)
}
