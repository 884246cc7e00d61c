import shading { vec2 }
import ./input/input { while_paused }
import ./jobs/attempt { Standing }
import ./jobs/job { Job }
import ./rules/dice { Dice }
import ./test_helpers/ticking { play }

test "the shop's grains carry on from mid-air, as if there had been no job" {
  set_time_limit(120s)
  heavy = Settings { gravity: 80 }
  var visit = Visit.new(), unbroken = Visit.new()
  expect play(edit visit, [:strike(100)], 30, sliders: heavy).forces() == [100]
  expect play(edit unbroken, [:strike(100)], 30, sliders: heavy).forces() == [100]
  expect visit.shop.wall.grains.any(grain => grain.state is :crossing(_, _))

  visit.obey(:open_job(:mind_next_door))
  expect play(edit visit, [:work_alone(true)], 120 * 60, sliders: heavy).is_empty()
  expect play(edit visit, [:strike(100)], 60, sliders: heavy).forces() == [100]
  visit.obey(:back_to_shop)
  expect not visit.shop.rounds.is_his_wall
  visit.obey(:work_alone(false))
  for _ in 0..100 {
    expect visit.shop.wall.grains == unbroken.shop.wall.grains
    expect play(edit visit, [], 1, sliders: heavy).is_empty()
    expect play(edit unbroken, [], 1, sliders: heavy).is_empty()
  }
}

test "leaving a wall drops the press that's held and the blows that are waiting, even in mid-swing" {
  set_time_limit(120s)
  (from, leaving) = each(
    (Order.back_to_shop, Order.open_job(:neighbors)),
    (Order.open_job(:neighbors), Order.open_job(:neighbors)),
    (Order.open_job(:neighbors), Order.open_job(:both_ends)),
    (Order.open_job(:neighbors), Order.back_to_shop),
  )
  var visit = Visit.new()
  expect play(edit visit, [from, :strike(30), :strike(40), :strike(50), :wind_up], each(0, 3))
    .is_empty()
  for order in [leaving, :back_to_shop] {
    expect play(edit visit, [order, :let_fly], 120).is_empty()
    expect (visit.attempt?.standing.blows else 0) == 0
  }
}

test "blows in a job leave the shop's wall his, and he thumps there once he's left alone" {
  var visit = Visit.new()
  expect play(edit visit, [], 155).is_empty() and visit.shop.repairman.force() is not none
  expect play(edit visit, [:open_job(:closing_time), :strike(24)], 60).forces() == [24]
  expect play(edit visit, [:back_to_shop], 600).is_empty()
  expect play(edit visit, [], 120).hefts()[0] == :thump
}

test "the switch for working alone counts in the shop, though it's flipped in a job" {
  var visit = Visit.new()
  expect play(edit visit, [:open_job(:neighbors), :work_alone(false), :back_to_shop], 900)
    .is_empty()
}

test "he leaves a wall even while the shop is paused" {
  leaving = each(Order.open_job(:away_match), Order.back_to_shop)
  expect while_paused(leaving) == leaving
}

test "in any run of orders, the count is the blows that have landed since the job was opened" {
  set_time_limit(120s)
  var visit = Visit.new(), dice = Dice.new(7, 0)
  var expected: Standing? = none
  var counted = 0
  for _ in 0..400 {
    place = vec2(F32(dice.between(0, 1640)), F32(dice.between(0, 900)))
    orders: List<Order> = [
      :point(place),
      :wind_up,
      :let_fly,
      :relax,
      :strike(dice.between(20, 100)),
      :work_alone(dice.chance(70)),
    ]
    job = Job.all[dice.between(0, 5)]
    leaving: Order = if dice.chance(75) { :open_job(job) } else { :back_to_shop }
    order = if dice.chance(5) { leaving } else { orders[dice.between(0, 5)] }
    visit.obey(order)
    if order is :open_job(_) { expected = Standing { job } }
    if order is :back_to_shop { expected = none }
    landed = play(edit visit, [], dice.between(0, 15)).blows.size
    if edit expected is some(standing) {
      standing.blows += landed
      counted += landed
    }

    expect visit.attempt?.standing == expected
  }

  expect counted > 30
}
