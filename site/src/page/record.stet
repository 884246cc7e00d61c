// The bests, as the browser keeps them for all its tabs.
import storage
import ../jobs/bests { Finish, best_of }
import ../jobs/job { Job }

live saved = storage.records<Finish>("bests", shows_notice: false)

// Whether the latest job to be done was a new best.
pub var is_new_best = false

// Whether the bests will be there on another visit.
pub fn are_bests_safe() -> Bool {
  if @saved.has_failed { return false }

  // Storage that was refused as the page opened stays `is_unavailable`, even once it works. So it's
  // trusted only when there are bests, and it has taken them all.
  if @saved.is_unavailable { return @saved.all.size > 0 and @saved.is_saved }
  true
}

pub fn best(job: Job) -> Int? { best_of(@saved.all.values(), job) }

pub fn enter(finish: Finish) {
  if not @saved.is_saved { save_bests_again() }
  @is_new_best = finish.beats(@saved.all.values())
  if @is_new_best { @saved.set(finish.key(), finish) }
}

// A save that has failed isn't tried again by itself.
fn save_bests_again() {
  for job in Job.all {
    blows = best(job) else continue
    finish = Finish { job, blows }
    @saved.set(finish.key(), finish)
  }
}
