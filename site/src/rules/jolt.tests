// Every jolt that a column gets from one blow.
fn jolts_from(blow: shock.Blow, springiness: Percent, set: SetId, column: Column) -> List<Jolt> {
  var ripple = Shock.new(blow, springiness, 0), jolts = List<Jolt>()
  while not ripple.is_spent() {
    if jolt_at(ripple, set, column) is some(jolt) { jolts.push(jolt) }
    ripple = ripple.next()
  }

  jolts
}

test "a wallop on springy shelves jolts each set once, and the farther ones less" {
  wallop = shock.Blow { set: 0, force: 100 }
  strengths = List.filled_by(12, set => jolts_from(wallop, 100, set, 32).map(jolt => jolt.strength))

  // Each unit of wood soaks up 20. Sets are 390 apart, and the one below is 750 away.
  expect strengths[..4] == [[100_000], [92_200], [84_400], [76_600]]
  expect strengths[4..8] == [[85_000], [77_200], [69_400], [61_600]]
  expect strengths[8..] == [[79_400], [71_600], [63_800], [56_000]]
}

test "a jolt is strongest under the fist, and heads away from it" {
  thump = shock.Blow { set: 9, offset: -70, force: 50 }
  jolts = [0, 12, 63].flat_map(column => jolts_from(thump, 50, 9, column))
  expect jolts.map(jolt => jolt.strength) == [47_900, 50_000, 41_100]
  expect jolts[0].heading() == :left and jolts[2].heading() == :right
  expect jolts[1].kick() > jolts[0].kick() > jolts[2].kick()
}
