// Turns the browser's frames, which come at any rate, into 60 ticks a second.

const tick_seconds = 1.0 / 60.0

// A hidden tab gets no frames, and a paused shop spends none, so only this much is saved up.
const most_unspent = 6.25 * tick_seconds

// Frame times are in milliseconds, and `unspent` is in seconds. It starts with a quarter of a tick
// to spare, so that a frame which comes a little early still gets its tick.
pub type Pacer { last_frame: F64, unspent: F64 = tick_seconds / 4.0 }

pub fn Pacer.new(first_frame: F64) -> Pacer { Pacer { last_frame: first_frame } }

pub fn Pacer.note_frame(edit self, now: F64) {
  @unspent = min(@unspent + (now - @last_frame) / 1000.0, most_unspent)
  @last_frame = now
}

pub fn Pacer.is_tick_due(self) -> Bool { @unspent >= tick_seconds }

// Returns how many ticks were due.
pub fn Pacer.take_ticks(edit self) -> Int {
  var ticks = 0
  while @is_tick_due() {
    @unspent -= tick_seconds
    ticks += 1
  }

  ticks
}

test "a second has 60 ticks at any rate from 10 frames, and a long gap has only six" {
  rate = each(10, 30, 50, 60, 144)
  var pacer = Pacer.new(0), ticks = 0
  for frame in 1..=rate {
    pacer.note_frame(F64(frame) * 1000.0 / F64(rate))
    ticks += pacer.take_ticks()
  }

  expect ticks == 60 and not pacer.is_tick_due()
  pacer.note_frame(60_000)
  expect pacer.take_ticks() == 6
}
