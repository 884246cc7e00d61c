import ../programs/studio { test_card }
import ../shop/cabinets { cabinets }
import ../shop/shelves { Shelves }

// The blows that he lands in some ticks.
fn Repairman.work(edit self, ticks: Int) -> List<Blow> {
  models = cabinets()
  televisions =
    List.filled_by(12, set => Television.new(set, models[set], test_card(), Shelves.new()))
  var landed = List<Blow>()
  for _ in 0..ticks {
    if @tick(televisions) is some(blow) { landed.push(blow) }
  }

  landed
}

fn force_after(ticks: Int) -> Int {
  var man = Repairman.new()
  man.wind_up()
  _ = man.work(ticks)
  man.let_fly()
  man.work(60)[0].force
}

test "the longer he winds up, the harder he hits" {
  expect [0, 12, 54, 108, 600].map(ticks => force_after(ticks)) == [20, 20, 55, 100, 100]
}

test "each blow lands where it was aimed, though the pointer has moved on" {
  var man = Repairman.new()
  man.aim_at(Target { set: 3, offset: 100 })
  man.strike(30)
  man.aim_at(Target { set: 8, offset: -5 })
  man.strike(90)
  man.aim_at(Target { set: 1 })
  expect man.work(200)
    == [Blow { set: 3, offset: 100, force: 30 }, Blow { set: 8, offset: -5, force: 90 }]
}

test "a wind-up that's called off lands nothing" {
  var man = Repairman.new()
  man.wind_up()
  man.relax()
  man.let_fly()
  expect man.work(60).is_empty() and not man.is_busy()
}
