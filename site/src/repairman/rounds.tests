// What he does unasked, on his own wall and on a person's.
import ../controls { Order }
import ../input/input { while_paused }
import ../rules/sets { football, news }
import ../rules/shock { Heft }
import ../rules/tally { score_of }
import ../world { World }
import ../test_helpers/ticking { minute, run, second }
import ../test_helpers/places { place_on }

fn is_mended(world: World) -> Bool { score_of(world.tallies).whole == 12 }

test "a picture that a person has mended keeps every grain, while he taps the rest back" {
  set_time_limit(400s)
  var world = World.new()
  while not world.tallies[news].is_whole() {
    world.obey(:strike(24))
    expect run(edit world, 90).hefts() == [:tap]
  }

  for _ in 0..10 * minute {
    landed = run(edit world, 1).hefts()
    expect world.tallies[news].held == 3072
    expect landed.all(heft => heft == :tap)
    if is_mended(world) { break }
  }

  expect is_mended(world)
}

fn mend_by_hand(edit world: World) {
  for set in 0..12 {
    world.obey(:point(place_on(set)))
    while not world.tallies[set].is_whole() {
      if world.tallies[set].heaped > 0 and not world.repairman.is_busy() { world.obey(:strike(24)) }
      run(edit world, 30)
    }
  }
}

fn are_taps(landed: [Heft]) -> Bool { not landed.is_empty() and landed.all(heft => heft == :tap) }

fn check_that_he_only_admires(edit world: World) {
  for _ in 0..2 * minute {
    expect run(edit world, 1).is_empty() and score_of(world.tallies).held == 36_864
  }

  expect world.repairman.pride > 0.99
}

test "he admires a wall that a person has mended, and taps it back when they wallop it" {
  set_time_limit(600s)
  var world = World.new()
  mend_by_hand(edit world)
  check_that_he_only_admires(edit world)
  for is_on in [false, true] { world.obey(:work_alone(is_on)) }
  check_that_he_only_admires(edit world)

  world.obey(:point(place_on(football)))
  world.obey(:strike(100))
  while run(edit world, 1).is_empty() {}
  expect world.happenings == [:blow(100)]
  expect run(edit world, 10 * second).is_empty() and score_of(world.tallies).strays > 500
  expect run(edit world, second).hefts() == [:tap]
  for _ in 0..10 * minute {
    expect run(edit world, 1).hefts().all(heft => heft == :tap)
    if is_mended(world) { break }
  }

  check_that_he_only_admires(edit world)
}

// The orders that land no blow, each of which leaves the wall his.
fn idle_orders() -> List<Order> {
  paused = [Order.strike(100), :wind_up, :let_fly].filter_map(while_paused)
  [
    Order.point(place_on(2)), :step(0, 1), :go_to(6), :nudge(:left), :let_fly, :wind_up, :relax,
    :let_fly,
  ]
    + [Order.work_alone(false), :work_alone(true)]
    + paused
}

test "he still thumps, and gives one more for luck, for a person who hasn't struck" {
  set_time_limit(400s)
  var world = World.new(), landed = List<Heft>()
  for order in idle_orders() { world.obey(order) }
  while not is_mended(world) { landed += run(edit world, second).hefts() }
  expect landed[0] == :thump and landed.count(heft => heft == :wallop) == 1
  expect run(edit world, 25 * second).hefts().has(:wallop)
}

test "a click calls off the thump that he's winding up for, and then he only taps" {
  set_time_limit(120s)
  var world = World.new()
  expect run(edit world, 155).is_empty() and (world.repairman.force() else 0) > 30
  world.obey(:wind_up)
  world.obey(:let_fly)
  expect run(edit world, 10 * second).hefts() == [:tap]
  expect are_taps(run(edit world, 30 * second).hefts())
}

test "a thump that he has already let fly lands before a person's first blow, and is his last" {
  set_time_limit(120s)
  var world = World.new()
  while world.repairman.blows.is_empty() { expect run(edit world, 1).is_empty() }
  world.obey(:strike(24))
  expect run(edit world, 10 * second).hefts() == [:thump, :tap]
  expect are_taps(run(edit world, 30 * second).hefts())
}

test "a blow makes the wall a person's, even while he's not allowed to work alone" {
  set_time_limit(120s)
  var world = World.new()
  for order in [Order.work_alone(false), :strike(58), :work_alone(true)] { world.obey(order) }
  landed = run(edit world, 30 * second).hefts()
  expect landed[0] == :thump and are_taps(landed[1..])
}
