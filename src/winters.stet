// Falls that share their piles, and the rules that span them. `plans` has a plan for each fall.
import ./melting
import ./plans { Job, Plan }
import ./terms
import ./yard { Amount, Pile }

// Each fall has a job, and a thaw that comes before it. Today's snow is fall 0.
pub data Winter { piles: List<Pile>, thaws: List<Amount>, jobs: List<Job> }
  where thaws.size == jobs.size,
    jobs.all(job => job.patches.all(patch => patch.distances.size == piles.size))

// The units that a pile gets from each fall.
pub fn loads_on(plans: [Plan], pile: Size) -> List<Int> {
  claim result == terms.loads_on(plans, pile)

  plans.map(plan => plan.load(pile))
}

// A pile's room at each fall, after its thaw.
pub fn Winter.rooms(self, plans: [Plan], pile: Size) -> List<Int> {
  claim terms.are_rooms(self, plans, pile, result)

  melting.rooms(@piles[pile], @thaws, loads_on(plans, pile))
}

pub fn Winter.is_valid(self, plans: [Plan]) -> Bool {
  claim result == terms.is_valid(self, plans)

  if plans.size != @jobs.size { return false }
  for fall, plan in plans {
    if not plan.clears_all(@jobs[fall]) { return false }
  }

  for number, pile in @piles {
    if not melting.fits(pile, @thaws, loads_on(plans, number)) { return false }
  }

  true
}

pub fn Winter.wastes_the_truck(self, plans: [Plan]) -> Bool {
  require plans.size == @jobs.size
  claim result == terms.wastes_the_truck(self, plans)

  for number, pile in @piles {
    loads = loads_on(plans, number)
    for fall, job in @jobs {
      if melting.fits_one_more(pile, @thaws, loads, fall) and plans[fall].hauls_past(job, number) {
        return true
      }
    }
  }

  false
}

pub fn Winter.sends_to_nearest(self, plans: [Plan]) -> Bool {
  require plans.size == @jobs.size
  claim result == terms.sends_to_nearest(self, plans)

  for pile in 0..@piles.size {
    for fall, room in @rooms(plans, pile) {
      if not plans[fall].fills_first(@jobs[fall], pile, room) { return false }
    }
  }

  true
}

pub fn Winter.cost(self, plans: [Plan]) -> i128 {
  require plans.size == @jobs.size
  claim result == terms.total_cost(self, plans)

  var total = i128(0)
  for fall, plan in plans { total += plan.cost(@jobs[fall]) }

  total
}
