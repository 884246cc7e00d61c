// One try at a job, which has a wall and a repairman of its own.
import ../controls { Order }
import ../engine
import ../rules/sets { SetId }
import ../rules/wall { Wall }
import ../world { World }
import ./bests { Finish }
import ./job { Job }

// `blows` is the count, which stops once the job is done.
pub data Standing { job: Job, blows: Int = 0, is_done: Bool = false }

pub type Attempt { pub readonly world: World, pub readonly standing: Standing }
  // He never works alone, so every blow that lands is a person's.
  claim not @world.works_alone
  claim every method { @standing.job == old @standing.job }
  claim every method {
    if old @standing.is_done { @standing == old @standing }
  }
  claim every method except [tick] { @standing == old @standing }

pub fn Attempt.new(job: Job) -> Attempt {
  claim result.standing == Standing { job, blows: 0, is_done: false }
  claim result.world.repairman.blows.is_empty() and result.world.repairman.force() is none
  claim not result.world.can_take_back()

  Attempt { world: World.for_job(job), standing: Standing { job } }
}

pub fn Attempt.unmended(self) -> List<SetId> { @standing.job.unmended(@world.tallies) }

pub fn Attempt.obey(edit self, order: Order) {
  proved require order is not :work_alone(_)

  @world.obey(order)
}

// Returns a finish in the one tick in which the job is done.
pub fn Attempt.tick(edit self) -> ignorable Finish? {
  claim (result is not none) == (@standing.is_done and not old @standing.is_done)
  claim if result is some(finish) {
    finish.job == @standing.job and finish.blows == @standing.blows
  }

  // Until the job is done, the count goes up just when the wall is struck.
  claim if not old @standing.is_done {
    @standing.blows == old @standing.blows + Wall.strike.calls.size
  }

  claim @standing.is_done == (old @standing.is_done or is_finished(@standing.job, @world))

  // The sliders are locked.
  claim before World.tick(_, sliders) {
    sliders.gravity == 50
      and sliders.cling == 50
      and sliders.springiness == if old @standing.job == :mind_next_door { 0 } else { 50 }
  }

  landed = @world.tick(@standing.job.settings())
  if @standing.is_done { return none }
  if landed is not none { @standing.blows += 1 }
  @standing.is_done = @unmended().is_empty()
    and @world.repairman.blows.is_empty()
    and engine.shocks(@world.wall).is_empty()
  if not @standing.is_done { return none }
  @world.celebrate(@standing.job.stars_for(@standing.blows))
  Finish { job: @standing.job, blows: @standing.blows }
}

pub spec fn is_finished(job: Job, world: World) -> Bool {
  world.repairman.blows.is_empty() and world.wall.shocks.is_empty() and every set: SetId {
    if job.wants(set) {
      world.wall.grains.count(grain => grain.set == set and grain.is_held()) == 3072
    }
  }
}
