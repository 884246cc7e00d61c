// Patient tapping finishes every job. rules/patience.stet proves that it leaves every grain held,
// from any wall, and this proves that no job asks for more.
import ../rules/home { grain_count }
import ../rules/sets { SetId }
import ../rules/wall { Wall }
import ../world { World }
import ./attempt { is_finished }
import ./job { Job }

pub proof fn a_mended_wall_finishes_any_job(job: Job, world: World) {
  require every id in 0..grain_count { world.wall.grains[id].is_held() }
  require world.wall.shocks.is_empty() and world.repairman.blows.is_empty()
  claim is_finished(job, world)

  prove every set: SetId {
    world.wall.grains.count(grain => grain.set == set and grain.is_held()) == 3072
  } by {
    count_held(world.wall, set, grain_count)
  }
}

// A set's 3,072 grains are numbered in one run.
proof fn count_held(wall: Wall, set: SetId, end: Int) {
  require 0 <= end <= grain_count
  require every id in 0..grain_count { wall.grains[id].is_held() }
  claim wall.grains[..end].count(grain => grain.set == set and grain.is_held())
    == (end - set * 3072).clamp(0, 3072)

  if end > 0 { count_held(wall, set, end - 1) }
}
