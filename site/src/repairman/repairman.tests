import ../programs/program { Program }
import ../programs/studio { test_card }
import ../shop/cabinets { cabinets }
import ../shop/shelves { Shelves }

// The blows that he lands in some ticks.
fn Repairman.work(edit self, ticks: Int) -> List<Blow> {
  (models, blank) = (cabinets(), Program { ..test_card(), scenery: [] })
  televisions = List.filled_by(12, set => Television.new(set, models[set], blank, Shelves.new()))
  var landed = List<Blow>()
  for _ in 0..ticks {
    if @tick(televisions) is some(landing) { landed.push(landing.blow) }
  }

  landed
}

fn force_after(ticks: Int) -> Int {
  var man = Repairman.new()
  man.wind_up()
  _ = man.work(ticks)
  man.let_fly()
  man.work(60)[0].force
}

test "the longer he winds up, the harder he hits" {
  expect [0, 12, 54, 108, 600].map(ticks => force_after(ticks)) == [20, 20, 55, 100, 100]
}

test "each blow lands where it was aimed, though the pointer has moved on" {
  var man = Repairman.new()
  man.aim_at(Target { set: 3, offset: 100 })
  man.strike(30, :person)
  man.aim_at(Target { set: 8, offset: -5 })
  man.strike(90, :person)
  man.aim_at(Target { set: 1 })
  expect man.work(200)
    == [Blow { set: 3, offset: 100, force: 30 }, Blow { set: 8, offset: -5, force: 90 }]
}

test "a wind-up that's called off lands nothing" {
  var man = Repairman.new()
  man.wind_up()
  man.relax()
  man.let_fly()
  expect man.work(60).is_empty() and not man.is_busy()
}

// Asks for twenty blows, of forces 21 to 40, and returns the forces of those that land.
fn forces_landed(ticks_apart: Int) -> List<Int> {
  var man = Repairman.new(), landed = List<Blow>()
  for force in 21..=40 {
    man.strike(force, :person)
    landed += man.work(ticks_apart)
  }

  // He's finished within a second of the last.
  landed += man.work(60 - ticks_apart)
  expect not man.is_busy()
  landed.map(blow => Int(blow.force))
}

test "he keeps up with a blow every 16 ticks, which is nearly four a second" {
  expect forces_landed(each(16, 20, 60)) == List.filled_by(20, k => 21 + k)
}

test "asked for more than he can land, he skips those that come while three are waiting" {
  expect forces_landed(0) == [21, 22, 23]

  // At six a second, he lands 15 of 20.
  expect forces_landed(10) == [21, 22, 23, 24, 25, 26, 27, 28, 30, 32, 33, 35, 36, 38, 40]
}

test "he lands a blow within a second and a half, however far he has to ride" {
  var man = Repairman.new()
  man.aim_at(Target { set: each(0, 3, 8, 11), offset: each(-120, 120) })
  _ = man.work(90)
  for set in 0..12 {
    for offset in [-120, 0, 120] {
      var rider = copy man
      rider.aim_at(Target { set, offset })
      rider.strike(20, :person)
      expect rider.work(90) == [Blow { set, offset, force: 20 }]
    }
  }
}
