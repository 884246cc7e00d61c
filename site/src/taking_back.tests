// Taking a blow back, or calling it off, tick by tick.
import ./controls { Order }
import ./jobs/attempt { Standing }
import ./repairman/repairman { Target }
import ./rules/sets { football, news }
import ./rules/tally { score_of }
import ./rules/wall { Wall }
import ./visit { Visit }
import ./test_helpers/ticking { play, second }

const tap = Order.strike(24)
const thump = Order.strike(58)
const wallop = Order.strike(100)

fn quiet_shop() -> Visit {
  var visit = Visit.new()
  for order in [Order.work_alone(false), :go_to(news)] { visit.obey(order) }
  visit
}

// Lands a blow, and returns the wall as it was just before.
fn land(edit visit: Visit, order: Order) -> Wall {
  visit.obey(order)
  loop {
    before = visit.world().wall.duplicate()
    if not play(edit visit, [], 1).is_empty() { return before }
  }
}

fn are_alike(a: Wall, b: Wall) -> Bool {
  a.grains == b.grains and a.dunes == b.dunes and a.shocks == b.shocks
}

fn home(visit: Visit) -> Int { score_of(visit.world().tallies).held }

test "flying grains and a running shock carry on, as though the blow had never landed" {
  set_time_limit(120s)
  var visit = quiet_shop(), spared = quiet_shop()
  _ = land(edit visit, wallop)
  before = land(edit visit, thump)
  expect not before.shocks.is_empty() and before.grains.any(grain => grain.state is :crossing(_, _))
  play(edit visit, [], each(0, 20, 5 * second))
  visit.obey(:take_back)
  expect are_alike(visit.shop.wall, before) and not visit.shop.can_take_back()

  _ = land(edit spared, wallop)
  while spared.shop.wall.shocks != before.shocks { play(edit spared, [], 1) }
  for _ in 0..5 * second {
    expect are_alike(visit.shop.wall, spared.shop.wall)
      and visit.shop.tallies == spared.shop.tallies
    expect visit.shop.televisions.map(set => set.tube())
      == spared.shop.televisions.map(set => set.tube())
    expect play(edit visit, [], 1).is_empty() and play(edit spared, [], 1).is_empty()
  }

  // The next blow has the same luck, too.
  expect play(edit visit, [thump], 3 * second) == play(edit spared, [thump], 3 * second)
  expect are_alike(visit.shop.wall, spared.shop.wall)
}

test "waiting blows are called off, even in mid-swing, and the last to land can still go back" {
  var visit = quiet_shop()
  expect play(edit visit, [thump], 3 * second).forces() == [58] and home(visit) == 6302
  expect play(edit visit, [wallop, wallop, wallop, :wind_up], each(0, 3)).is_empty()
  expect play(edit visit, [:take_back, :let_fly], 2 * second).is_empty() and home(visit) == 6302
  expect play(edit visit, [:wind_up, :take_back, :let_fly], 2 * second).is_empty()
  expect home(visit) == 5315 and not visit.shop.can_take_back()
}

test "with nothing to take back, it doesn't stop his work or drop a press" {
  set_time_limit(120s)
  var visit = Visit.new(), unbroken = Visit.new()
  for _ in 0..10 * second {
    expect play(edit visit, [:take_back], 1) == play(edit unbroken, [], 1)
    expect not visit.shop.can_take_back()
  }

  expect home(visit) > 6000 and are_alike(visit.shop.wall, unbroken.shop.wall)
  var quiet = quiet_shop()
  expect play(edit quiet, [:wind_up, :take_back, :let_fly], second).forces() == [20]
}

test "his taps go too, with the one that he's about to land, and he waits ten seconds" {
  set_time_limit(120s)
  var visit = Visit.new()
  expect play(edit visit, [wallop], 15 * second).blows.size > 3
  while visit.shop.repairman.blows.is_empty() { play(edit visit, [], 1) }
  visit.obey(:step(1, 1))
  aim = visit.shop.repairman.target
  expect play(edit visit, [:take_back], 10 * second).is_empty()
  expect are_alike(visit.shop.wall, Visit.new().shop.wall) and visit.shop.repairman.target == aim

  // The wall is still a person's, and his own taps can't be taken back.
  expect play(edit visit, [], second).forces() == [24] and not visit.shop.can_take_back()
}

test "a thump of his that's ahead of a person's blow isn't theirs to take back" {
  var visit = Visit.new()
  while visit.shop.repairman.blows.is_empty() { play(edit visit, [], 1) }
  _ = land(edit visit, tap)
  expect visit.shop.snapshot is none
  before = land(edit visit, :relax)
  visit.obey(:take_back)
  expect are_alike(visit.shop.wall, before) and before.shocks.size == 1
}

test "calling a blow off drops one of his that's ahead of it, and he waits ten seconds" {
  var visit = Visit.new()
  while visit.shop.repairman.blows.is_empty() { play(edit visit, [], 1) }
  expect play(edit visit, [tap, :take_back], 10 * second).is_empty()
  expect not visit.shop.can_take_back() and play(edit visit, [], second).forces() == [24]
}

test "a blow that's taken back in a job still counts, and a job that's done stays done" {
  set_time_limit(120s)
  var visit = Visit.new()
  play(edit visit, [:open_job(:six_o_clock_news), wallop], second)
  play(edit visit, [:take_back, wallop, :take_back], second)
  expect home(visit) == 5315 and visit.attempt?.standing.blows == 1
  for _ in 0..7 { play(edit visit, [thump], 3 * second) }
  done = Standing { job: :six_o_clock_news, blows: 8, is_done: true }
  expect visit.attempt?.standing == done and visit.marked().is_empty()
  play(edit visit, [:take_back], second)
  expect visit.attempt?.standing == done and visit.marked() == [news]
}

test "the shop keeps its blow to take back through a job, and each attempt starts with none" {
  set_time_limit(120s)
  var visit = quiet_shop()
  play(edit visit, [thump], 3 * second)
  play(edit visit, [wallop, :open_job(:away_match), :take_back], 1)
  expect home(visit) == 29_134 and not visit.world().can_take_back()
  expect play(edit visit, [:go_to(football), tap], second).forces() == [24]
  expect visit.world().can_take_back()
  visit.obey(:open_job(:away_match))
  expect not visit.world().can_take_back()
  expect play(edit visit, [tap], second).forces() == [24]
  visit.obey(:back_to_shop)
  expect home(visit) == 6302
  visit.obey(:take_back)
  expect home(visit) == 5315 and visit.shop.repairman.target == Target { set: news }
}
