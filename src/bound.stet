// A cost that no valid plan can beat. A plan that meets it is a cheapest one, however it was found.
//
// Suppose that the piles had no limits, and each charged a toll on every unit instead. Each patch
// would then pay its own lowest fare. A valid plan pays at least those fares, and at most the tolls
// for full piles, so it costs at least the difference.
import ./plans { Job, Patch, Plan, Split }
import ./terms { cost, cost_at, is_valid, load, sent, steps, total_cost }
import ./winters { Winter }
import ./yard { Amount }

// The bound is always sound. It equals `hint`'s cost if that's a cheapest plan.
pub fn least_cost(winter: Winter, hint: [Plan]) -> i128 {
  require winter.thaws == [0]
  claim every plans: List<Plan> {
    if is_valid(winter, plans) { result <= total_cost(winter, plans) }
  }

  [job] = winter.jobs else panic("only one fall can be planned so far")
  tolls = tolls_for(job, hint[0], winter.piles.size)
  prove every plans: List<Plan> {
    if is_valid(winter, plans) {
      all_fares(job, tolls) - full_tolls(winter, tolls) <= total_cost(winter, plans)
    }
  } by {
    no_plan_beats_the_tolls(winter, job, plans[0], tolls)
  }

  var fares = i128(0), full = i128(0)
  for at, patch in job.patches {
    invariant fares == range_list(0, at).sum(each => fares_at(job, tolls, each))

    fares += patch.snow * lowest_fare(patch, tolls, job.truck_price)
  }

  for pile in 0..winter.piles.size {
    invariant full == range_list(0, pile).sum(each => toll(tolls, each) * room_in(winter, each))

    full += tolls[pile] * winter.piles[pile].room
  }

  fares - full
}

// Raises the tolls until no patch would rather send its snow elsewhere. This is Bellman-Ford on the
// piles and the truck, so for a cheapest plan it settles within one round for each pile.
fn tolls_for(job: Job, plan: Plan, pile_count: Size) -> List<Size> {
  claim result.size == pile_count

  var tolls: List<Size> = List.filled(pile_count, 0)
  for _ in 0..pile_count {
    for at, patch in job.patches {
      paid = highest_fare_paid(patch, plan.splits[at], tolls, job.truck_price)
      for pile, distance in patch.distances {
        if distance is some(push) { tolls[pile] = max(tolls[pile], paid - push) }
      }
    }
  }

  tolls
}

fn highest_fare_paid(patch: Patch, split: Split, tolls: [Size], truck_price: Amount) -> Int {
  var highest: Int = if split.hauled > 0 { truck_price } else { 0 }
  for pile, distance in patch.distances {
    if split.piled[pile] > 0 and distance is some(push) {
      highest = max(highest, push + tolls[pile])
    }
  }

  highest
}

fn lowest_fare(patch: Patch, tolls: [Size], truck_price: Amount) -> Int {
  claim result == fare(patch, tolls, truck_price, patch.distances.size)

  var lowest: Int = truck_price
  for pile, distance in patch.distances {
    if distance is some(push) { lowest = min(lowest, push + tolls[pile]) }
  }

  lowest
}

spec fn toll(tolls: [Size], pile: Int) -> Int { tolls.get(pile) else 0 }

spec fn room_in(winter: Winter, pile: Int) -> Int { winter.piles.get(pile)?.room else 0 }

// The least that a unit pays, by truck or at one of the first `count` piles.
spec fn fare(patch: Patch, tolls: [Size], truck_price: Int, count: Int) -> Int {
  claim result <= truck_price
  claim every pile in 0..count {
    if reaches(patch, pile) { result <= steps(patch, pile) + toll(tolls, pile) }
  }

  if count <= 0 { return truck_price }
  last = count - 1
  before = fare(patch, tolls, truck_price, last)
  if reaches(patch, last) { min(before, steps(patch, last) + toll(tolls, last)) } else { before }
}

spec fn reaches(patch: Patch, pile: Int) -> Bool {
  0 <= pile < patch.distances.size and patch.distances[pile] is not none
}

spec fn fares_at(job: Job, tolls: [Size], at: Int) -> Int {
  patch = job.patches.get(at) else return 0
  patch.snow * fare(patch, tolls, job.truck_price, patch.distances.size)
}

spec fn all_fares(job: Job, tolls: [Size]) -> Int {
  range_list(0, job.patches.size).sum(at => fares_at(job, tolls, at))
}

spec fn full_tolls(winter: Winter, tolls: [Size]) -> Int {
  range_list(0, winter.piles.size).sum(pile => toll(tolls, pile) * room_in(winter, pile))
}

spec fn tolls_paid(split: Split, tolls: [Size], count: Int) -> Int {
  range_list(0, count).sum(pile => toll(tolls, pile) * sent(split, pile))
}

proof fn no_plan_beats_the_tolls(winter: Winter, job: Job, plan: Plan, tolls: [Size]) {
  require winter.jobs == [job], winter.thaws == [0], is_valid(winter, [plan])
  claim all_fares(job, tolls) - full_tolls(winter, tolls) <= cost(job, plan)

  patches_pay_their_fares(winter, job, plan, tolls, job.patches.size)

  // What the patches pay in tolls is what the piles collect, and a full pile collects the most.
  piles = range_list(0, winter.piles.size)

  sum_by_rows_or_columns(
    plan.splits,
    piles,
    (split, pile) => toll(tolls, pile) * sent(split, pile),
    split => tolls_paid(split, tolls, winter.piles.size),
    pile => toll(tolls, pile) * load(plan, pile),
  )
  sum_le(
    piles,
    pile => toll(tolls, pile) * load(plan, pile),
    pile => toll(tolls, pile) * room_in(winter, pile),
  )
}

proof fn patches_pay_their_fares(winter: Winter, job: Job, plan: Plan, tolls: [Size], count: Int) {
  require winter.jobs == [job],
    winter.thaws == [0],
    is_valid(winter, [plan]),
    0 <= count <= job.patches.size
  claim range_list(0, count).sum(at => fares_at(job, tolls, at))
    <= range_list(0, count).sum(at => cost_at(job, plan, at))
      + plan.splits[..count].sum(split => tolls_paid(split, tolls, winter.piles.size))

  if count > 0 {
    patches_pay_their_fares(winter, job, plan, tolls, count - 1)
    patch_pays_its_fare(job.patches[count - 1], plan.splits[count - 1], tolls, job.truck_price)
  }
}

proof fn patch_pays_its_fare(patch: Patch, split: Split, tolls: [Size], truck_price: Int) {
  require terms.clears(patch, split)
  claim patch.snow * fare(patch, tolls, truck_price, patch.distances.size)
    <= terms.split_cost(patch, split, truck_price) + tolls_paid(split, tolls, patch.distances.size)

  lowest = fare(patch, tolls, truck_price, patch.distances.size)
  pushes_pay_the_fare(patch, split, tolls, lowest, split.piled.size)
}

proof fn pushes_pay_the_fare(patch: Patch, split: Split, tolls: [Size], lowest: Int, count: Int) {
  require 0 <= count <= split.piled.size
  require every pile in 0..count {
    sent(split, pile) == 0 or lowest <= steps(patch, pile) + toll(tolls, pile)
  }

  claim split.piled[..count].sum() * lowest
    <= range_list(0, count).sum(pile => sent(split, pile) * steps(patch, pile))
      + tolls_paid(split, tolls, count)

  if count > 0 {
    last = count - 1
    pushes_pay_the_fare(patch, split, tolls, lowest, last)
    prove sent(split, last) * lowest
      <= sent(split, last) * steps(patch, last) + toll(tolls, last) * sent(split, last)
  }
}
