// Works out the figures for the report's tables.
import ./comparison { Comparison }
import ./plans { Job, Plan }
import ./winters { Winter }

// What a plan comes to, for one fall or for several. `piled` has the units for each pile.
pub data Totals {
  piled: List<Int>,
  hauled: Int = 0,
  snow: Int = 0,
  hauling_cost: i128 = 0,
  cost: i128 = 0,
}

pub fn Totals.pushing_cost(self) -> i128 { @cost - @hauling_cost }

pub fn of_fall(winter: Winter, plans: [Plan], fall: Size) -> Totals {
  var totals = Totals { piled: List.filled(winter.piles.size, 0) }
  totals.add(winter.jobs[fall], plans[fall])
  totals
}

pub fn of_all_falls(winter: Winter, plans: [Plan]) -> Totals {
  var totals = Totals { piled: List.filled(winter.piles.size, 0) }
  for fall, job in winter.jobs { totals.add(job, plans[fall]) }

  totals
}

fn Totals.add(edit self, job: Job, plan: Plan) {
  for pile, edit units in @piled { units += plan.load(pile) }

  hauled = plan.hauled()
  @hauled += hauled
  @snow += job.patches.sum(patch => Int(patch.snow))
  @hauling_cost += i128(hauled) * job.truck_price
  @cost += plan.cost(job)
}

// Each pile's room under the new plan, once a fall has been cleared.
pub fn left_after(both: Comparison, fall: Size) -> List<Int> {
  List.filled_by(both.new_rooms.size, pile => {
    both.new_rooms[pile][fall] - both.new_plans[fall].load(pile)
  })
}

// What each pile loses to all the thaws under the new plan, which is the room that they give it.
pub fn melted(both: Comparison) -> List<Int> {
  var lost = List.filled(both.winter.piles.size, 0)
  var before_thaw = both.winter.piles.map(pile => Int(pile.room))
  for fall in 0..both.winter.jobs.size {
    for pile, rooms in both.new_rooms { lost[pile] += rooms[fall] - before_thaw[pile] }
    before_thaw = left_after(both, fall)
  }

  lost
}
