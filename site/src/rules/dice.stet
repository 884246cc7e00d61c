// Random numbers that are cheap enough to start afresh for every grain. Dice that start from the
// same two numbers roll alike, which is how the grains of one scrap come to move together.

pub type Dice { state: u32 }

pub fn Dice.new(seed: u32, subject: Int) -> Dice {
  Dice { state: scramble(scramble(seed) +% u32.wrap(subject)) }
}

fn scramble(bits: u32) -> u32 {
  once = (bits ^ (bits >> 16)) *% 0x7feb352d
  twice = (once ^ (once >> 15)) *% 0x846ca68b
  twice ^ (twice >> 16)
}

pub fn Dice.between(edit self, low: Int, high: Int) -> Int {
  require low <= high
  claim low <= result <= high

  @state = @state +% 0x9e3779b9
  low + Int(scramble(@state) >> 2) % (high - low + 1)
}

pub fn Dice.chance(edit self, percent: Int) -> Bool { @between(0, 99) < percent }

test "neighboring subjects roll evenly" {
  var counts = [0; 6]
  for subject in 0..6000 {
    var dice = Dice.new(1, subject)
    counts[dice.between(0, 5)] += 1
  }

  expect counts.all(count => 900 < count < 1100)
}
