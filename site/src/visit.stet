// All that's going on in the page: the shop, and the job that's open, if one is.
import ./controls { Order }
import ./jobs/attempt { Attempt }
import ./jobs/bests { Finish }
import ./rules/sets { SetId }
import ./rules/settings { Settings }
import ./world { World, are_landed_or_waiting, are_still_waiting }

pub type Visit { pub readonly shop: World, pub readonly attempt: Attempt? = none }
  // Nothing done in a job changes the shop's wall, whose it is, or what can be taken back there.
  claim every method {
    if old @attempt is not none {
      identical(@shop.wall, old @shop.wall)
        and identical(@shop.snapshot, old @shop.snapshot)
        and @shop.rounds.is_his_wall == old @shop.rounds.is_his_wall
    }
  }
  // No press or blow is left waiting in the shop, to land when the job is over.
  claim if @attempt is not none {
    @shop.repairman.blows.is_empty() and @shop.repairman.force() is none
  }

pub fn Visit.new() -> Visit { Visit { shop: World.new() } }

// The one that's shown.
pub fn Visit.world(self) -> read World {
  if @attempt is some(attempt) { attempt.world } else { @shop }
}

// The sets that the job in hand is still waiting for.
pub fn Visit.marked(self) -> List<SetId> { @attempt?.unmended() else [] }

pub fn Visit.obey(edit self, order: Order) {
  // Nothing done before an attempt has any part in it.
  claim match order {
    :open_job(job) => @attempt is some(fresh) and identical(fresh, Attempt.new(job))
    :back_to_shop => @attempt is none
    else => @attempt?.standing == old @attempt?.standing
  }

  // Whatever was done in a job, his ten seconds in the shop are all still to come.
  claim if order is :back_to_shop { @shop.is_idle_for(600) and @shop.repairman.force() is none }

  // Only leaving the wall, or taking back, makes him forget a blow.
  spec was = (old self).world()
  claim if not order.is_leaving() and order is not :take_back {
    are_still_waiting(was.repairman.blows, @world().repairman.blows)
  }

  // The blow that's taken back is on the wall that's shown.
  claim if order is :take_back and was.asked_count() == 0 and was.snapshot is some(earlier) {
    identical(@world().wall, earlier.wall)
  } else if not order.is_leaving() {
    identical(@world().wall, was.wall) and identical(@world().snapshot, was.snapshot)
  }

  match order {
    :open_job(job) => @change_wall(Attempt.new(job))
    :back_to_shop => @change_wall(none)
    :work_alone(_) => @shop.obey(order)  // This switch is the shop's, wherever it's flipped.
    else => if edit @attempt is some(attempt) { attempt.obey(order) } else { @shop.obey(order) }
  }
}

// Any attempt that was in hand is thrown away, with its blows.
fn Visit.change_wall(edit self, take attempt: Attempt?) {
  @shop.stand_down()
  @attempt = attempt
}

// The sliders are the shop's. Returns a finish in the one tick in which a job is done.
pub fn Visit.tick(edit self, sliders: Settings) -> ignorable Finish? {
  claim if old @attempt is not none {
    last Attempt.tick returned finish and result == finish
  } else {
    result is none
  }

  claim if old @attempt is not none { identical(@shop, old @shop) }

  // In the shop or in a job, nothing is taken back unasked, and a blow waits until it lands.
  claim World.obey never called
  claim last World.tick returned landed
    and are_landed_or_waiting((old self).world().repairman.blows, landed, @world().repairman.blows)

  if edit @attempt is some(attempt) { return attempt.tick() }
  @shop.tick(sliders)
  none
}
