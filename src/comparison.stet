// The C module and the two solvers aren't proved, so their plans are checked here.
import ./bound
import ./flow
import ./plans { Plan }
import ./survey
import ./terms { is_valid, sends_to_nearest, total_cost, wastes_the_truck }
import ./winters { Winter }

pub type Comparison {
  pub readonly winter: Winter,
  pub readonly old_plans: List<Plan>,
  pub readonly new_plans: List<Plan>,
  pub readonly new_rooms: List<List<Int>>,
}
  // For each pile, `new_rooms` has its room at each fall under the new plan, after the thaw.
  claim @new_rooms.size == @winter.piles.size
  claim every at, rooms in @new_rooms { terms.are_rooms(@winter, @new_plans, at, rooms) }
  // Both plans account for all of each fall's snow, and never overfill a pile.
  claim is_valid(@winter, @old_plans) and is_valid(@winter, @new_plans)
  // The saving is measured against the nearest-pile rule, and no other plan.
  claim sends_to_nearest(@winter, @old_plans)
  // Over the whole winter, the new plan never costs more than the old one, or than any other.
  claim total_cost(@winter, @new_plans) <= total_cost(@winter, @old_plans)
  claim every others: List<Plan> {
    if is_valid(@winter, others) {
      total_cost(@winter, @new_plans) <= total_cost(@winter, others)
    }
  }
  // The new plan hauls nothing that a pile would take for the same cost or less, without
  // overfilling then or later.
  claim not wastes_the_truck(@winter, @new_plans)

pub fn Comparison.new(take winter: Winter) -> Comparison {
  claim result.winter == old winter

  old_plans = survey.nearest_plans(winter)
  new_plans = flow.solve(winter)
  checked(winter, old_plans, new_plans)
}

fn checked(
  take winter: Winter,
  take old_plans: List<Plan>,
  take new_plans: List<Plan>,
) -> Comparison {
  if not winter.is_valid(old_plans) { panic("the old plan breaks the rules") }
  if not winter.sends_to_nearest(old_plans) { panic("the old plan passes over a pile with room") }
  if not winter.is_valid(new_plans) { panic("the new plan breaks the rules") }
  if winter.cost(new_plans) > bound.least_cost(winter, new_plans) {
    panic("the new plan isn't the cheapest")
  }

  // The cost can't show this, since a tie between a pile and the truck costs the same either way.
  if winter.wastes_the_truck(new_plans) { panic("the new plan hauls snow that a pile would take") }

  new_rooms = List.filled_by(winter.piles.size, pile => winter.rooms(new_plans, pile))
  Comparison { winter, old_plans, new_plans, new_rooms }
}
