// What a yard's job is, what makes a plan valid, and what it costs. Claims are stated in these
// terms, which call none of the code that they judge.
import ./cover { Cover }
import ./grid { Grid }
import ./plans { Job, Patch, Plan, Split }
import ./routes { Route, is_cut_off, is_shortest }
import ./winters { Winter }
import ./yard { Amount, Pile }
import ./yard_file { YardFile }

// The winter has the file's piles, and each fall's own thaw, snow and price.
pub spec fn is_winter_for(file: YardFile, winter: Winter) -> Bool {
  winter.piles == file.yard.piles
    and winter.jobs.size == file.falls.size
    and every at, fall in file.falls {
      winter.thaws[at] == fall.thaw
        and is_job_for(file.yard.piles, fall.cover, fall.truck_price, winter.jobs[at])
    }
}

// The job has a patch for each square that has snow, in reading order.
pub spec fn is_job_for(piles: [Pile], cover: Cover, truck_price: Int, job: Job) -> Bool {
  squares = snowy_squares(cover)
  job.truck_price == truck_price
    and job.patches.size == squares.size
    and every at, patch in job.patches { is_patch_on(piles, cover, squares[at], patch) }
}

pub spec fn snowy_squares(cover: Cover) -> [Int] {
  range_list(0, cover.snow.size).filter(square => (cover.snow.get(square) else 0) > 0)
}

// The patch has this square's snow, and its true distance to each pile.
pub spec fn is_patch_on(piles: [Pile], cover: Cover, square: Int, patch: Patch) -> Bool {
  cover.snow.get(square) == patch.snow
    and patch.distances.size == piles.size
    and every at, pile in piles {
      is_distance(cover.grid, square, pile.square, patch.distances[at])
    }
}

pub spec fn is_distance(grid: Grid, from: Int, to: Int, distance: Amount?) -> Bool {
  opaque

  match distance {
    some(count) => is_shortest(grid, from, to, count)
    none => is_cut_off(grid, from, to)
  }
}

// Every fall is cleared, and no pile is ever overfilled. `plans` has a plan for each fall.
pub spec fn is_valid(winter: Winter, plans: [Plan]) -> Bool {
  plans.size == winter.jobs.size
    and every fall, plan in plans { clears_all(winter.jobs[fall], plan) }
    and every number, pile in winter.piles { fits(pile, winter.thaws, loads_on(plans, number)) }
}

pub spec fn clears_all(job: Job, plan: Plan) -> Bool {
  plan.splits.size == job.patches.size
    and every at, split in plan.splits { clears(job.patches[at], split) }
}

// The snow in a pile before a fall's thaw. `loads` has the units that it gets from each fall.
pub spec fn held(pile: Pile, thaws: [Amount], loads: [Int], fall: Int) -> Int {
  if fall <= 0 { return pile.holds }
  after_thaw(held(pile, thaws, loads, fall - 1), thaws, fall - 1) + (loads.get(fall - 1) else 0)
}

// A pile loses the thaw's units, or all that it holds if that's less.
pub spec fn after_thaw(snow: Int, thaws: [Amount], fall: Int) -> Int {
  snow - min(snow, thaws.get(fall) else 0)
}

pub spec fn room_at(pile: Pile, thaws: [Amount], loads: [Int], fall: Int) -> Int {
  pile.room + pile.holds - after_thaw(held(pile, thaws, loads, fall), thaws, fall)
}

pub spec fn are_rooms(winter: Winter, plans: [Plan], number: Int, rooms: [Int]) -> Bool {
  pile = winter.piles.get(number) else return false
  rooms.size == winter.jobs.size and every fall, room in rooms {
    room == room_at(pile, winter.thaws, loads_on(plans, number), fall)
  }
}

// At no time does the pile get more than it then has room for.
pub spec fn fits(pile: Pile, thaws: [Amount], loads: [Int]) -> Bool {
  every fall, units in loads { units <= room_at(pile, thaws, loads, fall) }
}

// Every unit is piled or hauled, and none goes to a pile that's out of reach.
pub spec fn clears(patch: Patch, split: Split) -> Bool {
  split.piled.size == patch.distances.size
    and split.piled.sum() + split.hauled == patch.snow
    and every pile, units in split.piled { units == 0 or patch.distances[pile] is not none }
}

// Some snow is hauled, though a pile would take a unit of it for the same cost or less, without
// overfilling then or later.
pub spec fn wastes_the_truck(winter: Winter, plans: [Plan]) -> Bool {
  any number, pile in winter.piles {
    any fall, job in winter.jobs {
      fall < plans.size
        and hauls_past(job, plans[fall], number)
        and fits_one_more(pile, winter.thaws, loads_on(plans, number), fall)
    }
  }
}

// Some snow is hauled that would cost no more to push to the pile.
pub spec fn hauls_past(job: Job, plan: Plan, pile: Int) -> Bool {
  any at, patch in job.patches {
    plan.splits.get(at) is some(split)
      and split.hauled > 0
      and 0 <= pile < patch.distances.size
      and patch.distances[pile] is some(push)
      and push <= job.truck_price
  }
}

pub spec fn fits_one_more(pile: Pile, thaws: [Amount], loads: [Int], fall: Int) -> Bool {
  0 <= fall < loads.size and fits(pile, thaws, loads.with_item_at(fall, loads[fall] + 1))
}

// Each fall follows the old rule, with the room that these plans and the thaws have left it.
pub spec fn sends_to_nearest(winter: Winter, plans: [Plan]) -> Bool {
  plans.size == winter.jobs.size and every number, pile in winter.piles {
    every fall, job in winter.jobs {
      fills_first(
        job,
        plans[fall],
        number,
        room_at(pile, winter.thaws, loads_on(plans, number), fall),
      )
    }
  }
}

// The old rule: once a patch has had its turn, a pile that it passed over has no room left.
pub spec fn fills_first(job: Job, plan: Plan, pile: Int, room: Int) -> Bool {
  plan.splits.size == job.patches.size and every at, patch in job.patches {
    if passes_over(patch, plan.splits[at], pile) {
      plan.splits[..at + 1].sum(split => sent(split, pile)) >= room
    }
  }
}

// The pile is in reach, but some snow is hauled, or goes to one that's farther, or as far and
// later.
pub spec fn passes_over(patch: Patch, split: Split, pile: Int) -> Bool {
  0 <= pile < patch.distances.size
    and patch.distances[pile] is some(push)
    and (split.hauled > 0 or any other, units in split.piled {
      units > 0 and (steps(patch, other) > push or (steps(patch, other) == push and other > pile))
    })
}

pub spec fn load(plan: Plan, pile: Int) -> Int { plan.splits.sum(split => sent(split, pile)) }

pub spec fn loads_on(plans: [Plan], pile: Int) -> [Int] { plans.map(plan => load(plan, pile)) }

pub spec fn hauled(plan: Plan) -> Int { plan.splits.sum(split => Int(split.hauled)) }

pub spec fn total_cost(winter: Winter, plans: [Plan]) -> Int {
  range_list(0, winter.jobs.size).sum(fall => fall_cost(winter, plans, fall))
}

pub spec fn fall_cost(winter: Winter, plans: [Plan], fall: Int) -> Int {
  job = winter.jobs.get(fall) else return 0
  plan = plans.get(fall) else return 0
  cost(job, plan)
}

pub spec fn cost(job: Job, plan: Plan) -> Int {
  range_list(0, job.patches.size).sum(at => cost_at(job, plan, at))
}

pub spec fn cost_at(job: Job, plan: Plan, at: Int) -> Int {
  patch = job.patches.get(at) else return 0
  split = plan.splits.get(at) else return 0
  split_cost(patch, split, job.truck_price)
}

pub spec fn split_cost(patch: Patch, split: Split, truck_price: Int) -> Int {
  range_list(0, split.piled.size).sum(pile => sent(split, pile) * steps(patch, pile))
    + split.hauled * truck_price
}

pub spec fn sent(split: Split, pile: Int) -> Int { split.piled.get(pile) else 0 }

pub spec fn steps(patch: Patch, pile: Int) -> Int {
  if 0 <= pile < patch.distances.size { patch.distances[pile] else 0 } else { 0 }
}

// The piles' totals and the truck's add up to all the snow in the job.
pub proof fn totals_account_for_all_snow(job: Job, plan: Plan, pile_count: Size) {
  require clears_all(job, plan), every patch in job.patches { patch.distances.size == pile_count }
  claim range_list(0, pile_count).sum(pile => load(plan, pile)) + hauled(plan)
    == job.patches.sum(patch => Int(patch.snow))

  piles = range_list(0, pile_count)

  sum_by_rows_or_columns(
    plan.splits,
    piles,
    (split, pile) => sent(split, pile),
    split => split.piled.sum(),
    pile => load(plan, pile),
  )
}

// A pile never holds less than nothing or more than its capacity. A thaw adds no snow, and melts no
// more than its own units or than is there.
pub proof fn only_piled_snow_melts(winter: Winter, plans: [Plan], number: Size, fall: Size) {
  require is_valid(winter, plans), number < winter.piles.size, fall <= plans.size

  spec pile = winter.piles[number]
  spec before = held(pile, winter.thaws, loads_on(plans, number), fall)
  spec after = after_thaw(before, winter.thaws, fall)
  claim 0 <= after <= before <= pile.room + pile.holds
  claim before - after <= (winter.thaws.get(fall) else 0)

  if fall > 0 { only_piled_snow_melts(winter, plans, number, fall - 1) }
}

// However warm it was earlier, a run of falls gets only one pileful and what thaws during that run.
pub proof fn thaw_is_not_saved_up(
  pile: Pile,
  thaws: [Amount],
  loads: [Int],
  first: Size,
  last: Size,
) {
  require fits(pile, thaws, loads), first <= last < loads.size, thaws.size == loads.size
  claim loads[first..last + 1].sum() <= pile.room + pile.holds + thaws[first + 1..last + 1].sum()

  snow_stays_until_it_melts(pile, thaws, loads, first, last)
}

proof fn snow_stays_until_it_melts(
  pile: Pile,
  thaws: [Amount],
  loads: [Int],
  first: Size,
  last: Size,
) {
  require first <= last < loads.size, thaws.size == loads.size
  claim loads[first..last + 1].sum() - thaws[first + 1..last + 1].sum()
    <= held(pile, thaws, loads, last + 1)

  if last > first {
    snow_stays_until_it_melts(pile, thaws, loads, first, last - 1)
  }
}

// Whatever a plan pushes has a way to its pile around the obstacles, of the length that's paid for.
pub proof fn no_push_crosses_an_obstacle(piles: [Pile], cover: Cover, job: Job, plan: Plan) {
  require is_job_for(piles, cover, job.truck_price, job), clears_all(job, plan)
  claim every at, square in snowy_squares(cover) {
    every number, pile in piles {
      sent(plan.splits[at], number) == 0 or any route: Route {
        route.leads(cover.grid, square, pile.square)
          and route.steps() == steps(job.patches[at], number)
      }
    }
  }
}
