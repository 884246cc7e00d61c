// The tick and the strength of everything that a spot feels from one blow.
fn feel(blow: Blow, springiness: Percent, spot: Spot) -> List<(Int, Int)> {
  var shock = Shock.new(blow, springiness, 0), felt = List<(Int, Int)>(), tick = 0
  while not shock.is_spent() {
    if shock.felt_at(spot) > 0 { felt.push((tick, shock.felt_at(spot))) }
    shock = shock.next()
    tick += 1
  }

  felt
}

fn under(set: SetId) -> Spot { Blow { set, force: least_force }.spot() }

test "a shock reaches each set along the shelf later and weaker" {
  blow = Blow { set: 0, force: 50 }
  expect feel(blow, 50, under(0)) == [(0, 50_000)]
  expect feel(blow, 50, under(1)) == [(17, 30_500)]
  expect feel(blow, 50, under(2)) == [(35, 11_000)]
  expect feel(blow, 50, under(3)).is_empty()
}

test "springy shelves carry more of a shock than stiff ones" {
  blow = Blow { set: 0, force: 50 }
  expect feel(blow, 0, under(1)) == [(17, 18_800)]
  expect feel(blow, 100, under(1)) == [(17, 42_200)]
}

test "the way to another shelf is by the nearer upright" {
  expect wood_between(under(0), under(4)) == 235 + 280 + 235
  expect wood_between(under(11), under(2)) == 235 + 560 + 625
}

test "no spot feels a shock twice" (blow: Blow, springiness: Percent, spot: Spot) {
  expect feel(blow, springiness, spot).size <= 1
}

expect [20, 24, 25, 70, 71].map(force => heft_of(force)) == [:tap, :tap, :thump, :thump, :wallop]
