// What a person can tell the repairman to do.
import shading { Vec2, vec2 }
import ./jobs/job { Job }
import ./repairman/repairman { Target }
import ./rules/sets { SetId, Side }
import ./rules/shock { Force, widest_offset }
import ./shop/shelves { resting_top }

// A place that's pointed at is in the shop's units.
pub type Order =
  | point(Vec2)
  | wind_up
  | let_fly
  | relax
  | step(across: Int, down: Int)
  | go_to(SetId)
  | nudge(Side)
  | strike(Force)
  | take_back
  | work_alone(Bool)
  | open_job(Job)
  | back_to_shop

// Whether it takes him away from the wall that he's at. Opening the same job starts it again.
pub fn Order.is_leaving(self) -> Bool { self is :open_job(_) | :back_to_shop }

// The set that a place belongs to. A plank goes with the sets that stand on it.
pub fn target_at(place: Vec2) -> Target {
  var shelf = 0
  while shelf < sets.shelf_count - 1 and place.y > resting_top(shelf, place.x) + 30 { shelf += 1 }

  x = place.x.to_int_clamped(0, sets.shelf_length)
  slot = ((x - sets.middle_of(0) + sets.spacing / 2) / sets.spacing).clamp(0, sets.per_shelf - 1)
  set = shelf * sets.per_shelf + slot
  Target { set, offset: (x - sets.middle_of(set)).clamp(-widest_offset, widest_offset) }
}

expect target_at(vec2(600, 480)) == Target { set: 5, offset: -25 }
expect target_at(vec2(830, 335)) == Target { set: 2, offset: -120 }
expect target_at(vec2(-900, -900)) == Target { set: 0, offset: -120 }
expect target_at(vec2(9000, 9000)) == Target { set: 11, offset: 120 }

// A step stops at the edge of the wall.
pub fn step_from(target: Target, across: Int, down: Int) -> Target {
  shelf = (sets.shelf_of(target.set) + down).clamp(0, sets.shelf_count - 1)
  slot = (sets.slot_of(target.set) + across).clamp(0, sets.per_shelf - 1)
  Target { set: shelf * sets.per_shelf + slot }
}

expect step_from(Target { set: 5 }, 0, 1).set == 9 and step_from(Target { set: 7 }, 1, 0).set == 7

// A nudge moves his fist by about its own width, and stops at the edge of the set.
pub fn nudge_from(target: Target, side: Side) -> Target {
  Target {
    ..target,
    offset: (target.offset + side.sign() * 30).clamp(-widest_offset, widest_offset),
  }
}

expect nudge_from(Target { set: 5, offset: -100 }, :left) == Target { set: 5, offset: -120 }
