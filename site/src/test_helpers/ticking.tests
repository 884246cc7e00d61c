// Ticking a world or a visit with no page, and collecting the blows that land.
import ../controls { Order }
import ../rules/settings { Settings }
import ../rules/shock { Blow, Force, Heft, heft_of }
import ../visit { Visit }
import ../world { Happening, World }

pub const second = 60
pub const minute = 60 * second

// The blows that struck the wall in some ticks, and all that the world announced.
pub data Landed { blows: List<Blow> = [], happenings: List<Happening> = [] }

pub fn Landed.is_empty(self) -> Bool { @blows.is_empty() }

pub fn Landed.forces(self) -> List<Force> { @blows.map(blow => blow.force) }

pub fn Landed.hefts(self) -> List<Heft> { @blows.map(blow => heft_of(blow.force)) }

// A blow of the latest tick is known by its shock, which has run just one step. The world has to
// have announced the same blows.
fn Landed.add_latest_tick(edit self, world: World) {
  blows = world.wall.shocks.filter(ripple => ripple.front == shock.speed).map(ripple => ripple.blow)
  announced = world.happenings.filter(happening => happening is :blow(_))
  expect announced == blows.map(blow => Happening.blow(blow.force))
  @blows += blows
  @happenings += world.happenings
}

pub fn run(edit world: World, ticks: Int, sliders: Settings = Settings {}) -> ignorable Landed {
  var landed = Landed {}
  for _ in 0..ticks {
    world.tick(sliders)
    landed.add_latest_tick(world)
  }

  landed
}

// Gives a visit some orders, and then ticks it.
pub fn play(
  edit visit: Visit,
  orders: [Order],
  ticks: Int,
  sliders: Settings = Settings {},
) -> ignorable Landed {
  var landed = Landed {}
  for order in orders { visit.obey(order) }
  for _ in 0..ticks {
    visit.tick(sliders)
    landed.add_latest_tick(visit.world())
  }

  landed
}
