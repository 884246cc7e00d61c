import ../input/keys
import ../repairman/repairman { Target }
import ../rules/sets { cartoon, cooking_show, football, news, test_card }
import ../rules/tally { Score, score_of }

const western = 1
const moon_shot = 2
const monster_movie = 9

fn Attempt.press(edit self, key: Str) {
  command = keys.commands.first_where(other => other.keys == key) else panic("no such key")
  if command.id is not :work_alone(_) { @obey(command.id) }
}

fn Attempt.go_to(edit self, set: SetId) {
  for key in ["up", "up", "left", "left", "left"] { @press(key) }
  for _ in 0..set / 4 { @press("down") }
  for _ in 0..set % 4 { @press("right") }
}

// Blows are five seconds apart, but there's no need to tick a wall that has come to rest.
fn Attempt.wait(edit self) {
  for _ in 0..300 {
    @tick()
    if not @world.repairman.is_busy() and @world.wall.is_at_rest() { return }
  }
}

fn Attempt.strike(edit self, set: SetId, key: Str, times: Int = 1) {
  @go_to(set)
  for _ in 0..times {
    @press(key)
    @wait()
  }
}

// Taps in turn each set that has loose grains of a wanted picture, until the job is done.
fn Attempt.tap_in_rounds(edit self) {
  job = @standing.job
  for _ in 0..30 {
    for set in 0..12 {
      if @standing.is_done { return }
      if @world.wall.grains.any(grain => {
        grain.set == set and not grain.is_held() and job.wants(grain.home.set)
      }) {
        @strike(set, "1")
      }
    }
  }
}

fn Attempt.to_go(self, set: SetId) -> Int { 3072 - @world.tallies[set].held }

test "each job starts at rest, with its own wall, and with him at the middle of the news" {
  opening = Score { held: 5315, loose: 31_549 }
  everything: List<SetId> = [0, 1, 2, 3, 4, 5, 6, 7, 8, 9, 10, 11]
  starts: List<(Job, Score, List<SetId>)> = [
    (:six_o_clock_news, opening, [5]),
    (:both_ends, opening, [4, 7]),
    (:neighbors, opening, [5, 6]),
    (:mind_next_door, Score { whole: 11, held: 34_304, loose: 2560 }, [3]),
    (:away_match, Score { whole: 2, held: 29_134, loose: 5478, strays: 2252 }, [6]),
    (:closing_time, opening, everything),
  ]
  colors = World.new().wall.grains.map(grain => grain.color)
  for (job, score, unmended) in starts {
    attempt = Attempt.new(job)
    expect score_of(attempt.world.tallies) == score and attempt.unmended() == unmended
    expect attempt.world.wall.is_at_rest() and attempt.world.repairman.target == Target { set: 5 }
    expect attempt.world.wall.grains.map(grain => grain.color) == colors
  }
}

test "seven thumps do the news, and an eighth isn't counted" {
  var attempt = Attempt.new(:six_o_clock_news)
  for count, to_go in [1760, 1424, 810, 434, 89, 3, 0] {
    expect attempt.standing.blows == count and not attempt.standing.is_done
    attempt.strike(news, "2")
    expect attempt.to_go(news) == to_go
  }

  attempt.strike(news, "3")
  expect attempt.to_go(news) > 0
  expect attempt.standing == Standing { job: :six_o_clock_news, blows: 7, is_done: true }
}

test "a whole picture doesn't finish the job while a blow is waiting or a shock is running" {
  var attempt = Attempt.new(:six_o_clock_news)
  attempt.strike(news, "2", times: 6)
  attempt.press("2")
  attempt.go_to(11)
  attempt.press("1")
  attempt.go_to(0)
  attempt.press("1")
  var (saw_blow, saw_shock) = (false, false)
  while not attempt.standing.is_done {
    if attempt.unmended().is_empty() {
      is_waiting = not attempt.world.repairman.blows.is_empty()
      expect is_waiting or not attempt.world.wall.shocks.is_empty()
      if is_waiting { saw_blow = true } else { saw_shock = true }
    }

    attempt.tick()
  }

  expect saw_blow and saw_shock and attempt.standing.blows == 9
}

test "a thump on the test card harms the moon shot, which Mind next door wants too" {
  var attempt = Attempt.new(:mind_next_door)
  attempt.strike(test_card, "2")
  attempt.strike(test_card, "1", times: 12)
  expect attempt.unmended() == [moon_shot] and attempt.to_go(moon_shot) == 48
  expect attempt.standing == Standing { job: :mind_next_door, blows: 13 }
}

test "every par can be met by keyboard" {
  set_time_limit(400s)
  (job, blows) = each(
    (Job.six_o_clock_news, 7),
    (Job.both_ends, 14),
    (Job.neighbors, 19),
    (Job.mind_next_door, 12),
    (Job.away_match, 18),
    (Job.closing_time, 125),
  )
  var attempt = Attempt.new(job)
  match job {
    :six_o_clock_news => attempt.strike(news, "2", times: 7)
    :both_ends => for set in [cartoon, cooking_show] { attempt.strike(set, "2", times: 7) }
    :neighbors => attempt.strike(news, "2", times: 5)
    :mind_next_door | :away_match => {}
    :closing_time => for set in [news, monster_movie, western] {
      attempt.strike(set, "2", times: 4)
    }
  }

  attempt.tap_in_rounds()
  expect attempt.standing == Standing { job, blows, is_done: true } and blows <= job.par
}

test "patient tapping finishes every job, even after a wallop" {
  set_time_limit(400s)
  var attempt = Attempt.new(each(Job.all))
  attempt.strike(football, "3")
  attempt.tap_in_rounds()
  expect attempt.standing.is_done
}

test "a job is finished just once, and only that gets his proudest look" {
  var attempt = Attempt.new(:both_ends), finishes = List<Finish>()
  attempt.strike(cartoon, "2", times: 7)
  for _ in 0..30 { attempt.tick() }
  expect attempt.world.repairman.pride > 0.9 and attempt.world.repairman.triumph == 0
  attempt.strike(cooking_show, "2", times: 6)
  expect attempt.world.flourish is none
  for _ in 0..2 {
    attempt.press("2")
    for _ in 0..180 {
      if attempt.tick() is some(finish) { finishes.push(finish) }
    }

    expect attempt.world.repairman.triumph > 0.9
  }

  expect finishes == [Finish { job: :both_ends, blows: 14 }]
}
