// The bests, as the browser keeps them for all its tabs.
import storage
import ../jobs/bests { Finish, best_of }
import ../jobs/job { Job }

live saved = storage.records<Finish>("bests", shows_notice: false)

// Whether the latest job to be done was a new best.
pub var is_new_best = false

pub live is_unsaved = @saved.has_failed or @saved.is_unavailable

pub fn best(job: Job) -> Int? { best_of(@saved.all.values(), job) }

pub fn enter(finish: Finish) {
  @is_new_best = finish.beats(@saved.all.values())
  if @is_new_best { @saved.set(finish.key(), finish) }
}
