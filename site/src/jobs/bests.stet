// The fewest blows that each job has been done in.
import json { Json }
import ./job { Job }

// A finished attempt. No job starts out done, so it took at least one blow.
pub data Finish { job: Job, blows: Int } where blows >= 1
Finish is Json

pub fn best_of(finishes: [Finish], job: Job) -> Int? {
  claim (result is none) == finishes.all(finish => finish.job != job)
  claim if result is some(best) {
    finishes.any(finish => finish.job == job and finish.blows == best)
      and finishes.all(finish => finish.job != job or finish.blows >= best)
  }

  finishes.filter(finish => finish.job == job).map(finish => finish.blows).min()
}

// Matching a best isn't beating it.
pub fn Finish.beats(self, finishes: [Finish]) -> Bool {
  claim result == finishes.all(other => other.job != @job or @blows < other.blows)

  best = best_of(finishes, @job) else return true
  @blows < best
}

// Each finish is saved under a key of its own, so no tab can write over another's better one.
pub fn Finish.key(self) -> Text { "{@job.name}-{@blows}" }

expect Finish { job: :both_ends, blows: 14 }.key() == "both_ends-14"

// Whatever else is saved, in whatever order, a best can only get better.
pub proof fn never_gets_worse(before: [Finish], after: [Finish], job: Job) {
  require every finish in before { after.has(finish) }
  claim if best_of(before, job) is some(was) { best_of(after, job) is some(now) and now <= was }
}

test "a best is the lowest count of its own job, and a tie doesn't beat it" {
  finishes = [12, 9, 10].map(blows => Finish { job: :neighbors, blows })
    + [Finish { job: :both_ends, blows: 3 }]
  expect best_of(finishes, :neighbors) == 9 and best_of(finishes, :away_match) is none
  expect [8, 9, 10].map(blows => Finish { job: :neighbors, blows }.beats(finishes))
    == [true, false, false]
}
