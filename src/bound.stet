// A cost that no valid plan can beat. A plan that meets it is a cheapest one, however it was found.
//
// Suppose that the piles had no limits, and at each fall each charged a toll on every unit instead.
// Each patch would then pay its own lowest fare. A valid plan pays at least those fares, and at
// most the tolls that the piles can collect without overfilling, so it costs at least the
// difference.
import ./melting
import ./plans { Job, Patch, Plan, Split }
import ./terms { cost, cost_at, is_valid, load, loads_on, room_at, sent, steps, total_cost }
import ./winters { Winter }
import ./yard { Amount, Pile }

// The bound is always sound. It equals `hint`'s cost if that's a cheapest plan.
pub fn least_cost(winter: Winter, hint: [Plan]) -> i128 {
  claim every plans: List<Plan> {
    if is_valid(winter, plans) { result <= total_cost(winter, plans) }
  }

  tolls = tolls_for(winter, hint)
  prove every plans: List<Plan> {
    if is_valid(winter, plans) {
      winter_fares(winter, tolls) - full_tolls(winter, tolls) <= total_cost(winter, plans)
    }
  } by {
    no_plan_beats_the_tolls(winter, plans, tolls)
  }

  var fares = i128(0), full = i128(0)
  for fall, job in winter.jobs {
    invariant fares == range_list(0, fall).sum(each => fall_fares(winter, tolls, each))

    fares += lowest_fares(job, tolls[fall])
  }

  for at, pile in winter.piles {
    invariant full == range_list(0, at).sum(each => pile_limit(winter, tolls, each))

    full += most_collected(pile, winter.thaws, tolls, at)
  }

  fares - full
}

// Raises the tolls until no patch would rather send its snow elsewhere, and no pile would rather
// use its room at another fall. The result has a row for each fall, with a toll for each pile. This
// is Bellman-Ford, so for a cheapest plan it settles within one round for each toll.
fn tolls_for(winter: Winter, plans: [Plan]) -> List<List<Size>> {
  pile_count = winter.piles.size
  spare_rooms = spare_rooms_in(winter, plans)

  var tolls: List<List<Size>> = List.filled(winter.jobs.size, List.filled(pile_count, 0))
  for _ in 0..winter.jobs.size * pile_count {
    before = copy tolls
    for fall, job in winter.jobs { raise_tolls(job, plans[fall], edit tolls[fall]) }
    for spare in spare_rooms {
      tolls[spare.to][spare.pile] = max(tolls[spare.to][spare.pile], tolls[spare.from][spare.pile])
    }

    if tolls == before { break }
  }

  tolls
}

// Room that a pile didn't use at the fall `to` could be used at the fall `from`, so its toll at
// `to` has to be at least as high.
type SpareRoom { pile: Size, from: Size, to: Size }

// They're in an order that carries a toll along a whole run of falls in one round.
fn spare_rooms_in(winter: Winter, plans: [Plan]) -> List<SpareRoom> {
  var spare_rooms = List<SpareRoom>()
  for pile in 0..winter.piles.size {
    rooms = winter.rooms(plans, pile)
    for fall in 1..plans.size {
      had_room_left = plans[fall - 1].load(pile) < rooms[fall - 1]
      if had_room_left {
        spare_rooms.push(SpareRoom { pile, from: fall - 1, to: fall })
      }
    }

    for fall in reverse 1..plans.size {
      has_snow_left = rooms[fall] < winter.piles[pile].capacity()
      if has_snow_left {
        spare_rooms.push(SpareRoom { pile, from: fall, to: fall - 1 })
      }
    }
  }

  spare_rooms
}

fn raise_tolls(job: Job, plan: Plan, edit tolls: List<Size>) {
  for at, patch in job.patches {
    paid = highest_fare_paid(patch, plan.splits[at], tolls, job.truck_price)
    for pile, distance in patch.distances {
      if distance is some(push) { tolls[pile] = max(tolls[pile], paid - push) }
    }
  }
}

fn highest_fare_paid(patch: Patch, split: Split, tolls: [Size], truck_price: Amount) -> Int {
  var highest: Int = if split.hauled > 0 { truck_price } else { 0 }
  for pile, distance in patch.distances {
    if split.piled[pile] > 0 and distance is some(push) {
      highest = max(highest, push + tolls[pile])
    }
  }

  highest
}

fn lowest_fares(job: Job, tolls: [Size]) -> i128 {
  claim result == all_fares(job, tolls)

  var fares = i128(0)
  for patch in job.patches {
    fares += patch.snow * lowest_fare(patch, tolls, job.truck_price)
  }

  fares
}

fn lowest_fare(patch: Patch, tolls: [Size], truck_price: Amount) -> Int {
  claim result == fare(patch, tolls, truck_price, patch.distances.size)

  var lowest: Int = truck_price
  for pile, distance in patch.distances {
    if distance is some(push) { lowest = min(lowest, push + tolls[pile]) }
  }

  lowest
}

// Today's room earns today's toll. After that, a thaw lets what it melts be charged for again, and
// a rise in the toll can be charged on no more than a whole pile.
fn most_collected(pile: Pile, thaws: [Amount], tolls: [List<Size>], number: Size) -> i128 {
  claim result == toll_limit(pile, thaws, tolls, number, thaws.size)

  var most = i128(0)
  for fall, thaw in thaws {
    now = tolls[fall][number]
    if fall == 0 {
      most += now * melting.room_after_thaw(pile, pile.room, thaw)
    } else {
      kept = min(now, tolls[fall - 1][number])
      most += kept * min(thaw, pile.capacity()) + (now - kept) * pile.capacity()
    }
  }

  most
}

spec fn tolls_at(tolls: [List<Size>], fall: Int) -> [Size] {
  if 0 <= fall < tolls.size { tolls[fall] } else { [] }
}

spec fn toll(tolls: [Size], pile: Int) -> Int { tolls.get(pile) else 0 }

// The most that a pile collects from the first `count` falls.
spec fn toll_limit(
  pile: Pile,
  thaws: [Amount],
  tolls: [List<Size>],
  number: Int,
  count: Int,
) -> Int {
  if count <= 0 { return 0 }
  fall = count - 1
  capacity = pile.room + pile.holds
  thaw: Int = thaws.get(fall) else 0
  now = toll(tolls_at(tolls, fall), number)
  if fall == 0 { return now * min(pile.room + thaw, capacity) }

  kept = min(now, toll(tolls_at(tolls, fall - 1), number))
  toll_limit(pile, thaws, tolls, number, fall)
    + kept * min(thaw, capacity)
    + (now - kept) * capacity
}

// The least that a unit pays, by truck or at one of the first `count` piles.
spec fn fare(patch: Patch, tolls: [Size], truck_price: Int, count: Int) -> Int {
  claim result <= truck_price
  claim every pile in 0..count {
    if reaches(patch, pile) { result <= steps(patch, pile) + toll(tolls, pile) }
  }

  if count <= 0 { return truck_price }
  last = count - 1
  before = fare(patch, tolls, truck_price, last)
  if reaches(patch, last) { min(before, steps(patch, last) + toll(tolls, last)) } else { before }
}

spec fn reaches(patch: Patch, pile: Int) -> Bool {
  0 <= pile < patch.distances.size and patch.distances[pile] is not none
}

spec fn fares_at(job: Job, tolls: [Size], at: Int) -> Int {
  patch = job.patches.get(at) else return 0
  patch.snow * fare(patch, tolls, job.truck_price, patch.distances.size)
}

spec fn all_fares(job: Job, tolls: [Size]) -> Int {
  range_list(0, job.patches.size).sum(at => fares_at(job, tolls, at))
}

spec fn fall_fares(winter: Winter, tolls: [List<Size>], fall: Int) -> Int {
  job = winter.jobs.get(fall) else return 0
  all_fares(job, tolls_at(tolls, fall))
}

spec fn winter_fares(winter: Winter, tolls: [List<Size>]) -> Int {
  range_list(0, winter.jobs.size).sum(fall => fall_fares(winter, tolls, fall))
}

spec fn pile_limit(winter: Winter, tolls: [List<Size>], number: Int) -> Int {
  pile = winter.piles.get(number) else return 0
  toll_limit(pile, winter.thaws, tolls, number, winter.thaws.size)
}

spec fn full_tolls(winter: Winter, tolls: [List<Size>]) -> Int {
  range_list(0, winter.piles.size).sum(pile => pile_limit(winter, tolls, pile))
}

spec fn tolls_paid(split: Split, tolls: [Size], count: Int) -> Int {
  range_list(0, count).sum(pile => toll(tolls, pile) * sent(split, pile))
}

spec fn takings(plans: [Plan], tolls: [List<Size>], fall: Int, pile: Int) -> Int {
  plan = plans.get(fall) else return 0
  toll(tolls_at(tolls, fall), pile) * load(plan, pile)
}

spec fn paid_at(plans: [Plan], tolls: [List<Size>], fall: Int, pile_count: Int) -> Int {
  range_list(0, pile_count).sum(pile => takings(plans, tolls, fall, pile))
}

spec fn collected_by(plans: [Plan], tolls: [List<Size>], pile: Int, fall_count: Int) -> Int {
  range_list(0, fall_count).sum(fall => takings(plans, tolls, fall, pile))
}

proof fn no_plan_beats_the_tolls(winter: Winter, plans: [Plan], tolls: [List<Size>]) {
  require is_valid(winter, plans)
  claim winter_fares(winter, tolls) - full_tolls(winter, tolls) <= total_cost(winter, plans)

  falls = range_list(0, winter.jobs.size)
  piles = range_list(0, winter.piles.size)
  falls_pay_their_fares(winter, plans, tolls, winter.jobs.size)

  // What the falls pay in tolls is what the piles collect, and no pile collects more than its
  // limit.
  sum_by_rows_or_columns(
    falls,
    piles,
    (fall, pile) => takings(plans, tolls, fall, pile),
    fall => paid_at(plans, tolls, fall, winter.piles.size),
    pile => collected_by(plans, tolls, pile, winter.jobs.size),
  )
  prove every pile in 0..winter.piles.size {
    collected_by(plans, tolls, pile, winter.jobs.size) <= pile_limit(winter, tolls, pile)
  } by {
    pile_keeps_its_limit(winter.piles[pile], winter.thaws, plans, tolls, pile)
  }

  sum_le(
    piles,
    pile => collected_by(plans, tolls, pile, winter.jobs.size),
    pile => pile_limit(winter, tolls, pile),
  )
}

proof fn pile_keeps_its_limit(
  pile: Pile,
  thaws: [Amount],
  plans: [Plan],
  tolls: [List<Size>],
  number: Int,
) {
  require terms.fits(pile, thaws, loads_on(plans, number))
  claim collected_by(plans, tolls, number, plans.size)
    <= toll_limit(pile, thaws, tolls, number, plans.size)

  if plans.size > 0 {
    last = plans.size - 1
    limit_covers_the_room(pile, thaws, plans, tolls, number, last)
    prove takings(plans, tolls, last, number)
      <= toll(tolls_at(tolls, last), number) * room_at(pile, thaws, loads_on(plans, number), last)
  }
}

// The limit covers what a pile has collected before a fall, and a toll on all the room that it has
// then.
proof fn limit_covers_the_room(
  pile: Pile,
  thaws: [Amount],
  plans: [Plan],
  tolls: [List<Size>],
  number: Int,
  fall: Int,
) {
  require terms.fits(pile, thaws, loads_on(plans, number)), 0 <= fall < plans.size
  claim collected_by(plans, tolls, number, fall)
      + toll(tolls_at(tolls, fall), number) * room_at(pile, thaws, loads_on(plans, number), fall)
    <= toll_limit(pile, thaws, tolls, number, fall + 1)

  if fall > 0 {
    limit_covers_the_room(pile, thaws, plans, tolls, number, fall - 1)
    loads = loads_on(plans, number)
    room_is_left_or_freed(
      before: toll(tolls_at(tolls, fall - 1), number),
      now: toll(tolls_at(tolls, fall), number),
      left: room_at(pile, thaws, loads, fall - 1) - loads[fall - 1],
      room: room_at(pile, thaws, loads, fall),
      thaw: thaws.get(fall) else 0,
      capacity: pile.room + pile.holds,
    )
  }
}

// `before` and `now` are the tolls on each side of a thaw.
proof fn room_is_left_or_freed(
  before: Int,
  now: Int,
  left: Int,
  room: Int,
  thaw: Int,
  capacity: Int,
) {
  require before >= 0, now >= 0, left >= 0, room == min(left + thaw, capacity)
  claim now * room
    <= before * left + min(now, before) * min(thaw, capacity) + (now - min(now, before)) * capacity

  // The part of the toll that isn't a rise is charged on the room that was left, or freed.
  kept = min(now, before)
  prove kept * room <= kept * (left + min(thaw, capacity))
}

proof fn falls_pay_their_fares(winter: Winter, plans: [Plan], tolls: [List<Size>], count: Int) {
  require is_valid(winter, plans), 0 <= count <= winter.jobs.size
  claim range_list(0, count).sum(fall => fall_fares(winter, tolls, fall))
    <= range_list(0, count).sum(fall => terms.fall_cost(winter, plans, fall))
      + range_list(0, count).sum(fall => paid_at(plans, tolls, fall, winter.piles.size))

  if count > 0 {
    last = count - 1
    falls_pay_their_fares(winter, plans, tolls, last)
    fall_pays_its_fares(winter.jobs[last], plans[last], tolls_at(tolls, last), winter.piles.size)
  }
}

proof fn fall_pays_its_fares(job: Job, plan: Plan, tolls: [Size], pile_count: Size) {
  require terms.clears_all(job, plan),
    every patch in job.patches { patch.distances.size == pile_count }
  claim all_fares(job, tolls)
    <= cost(job, plan) + range_list(0, pile_count).sum(pile => toll(tolls, pile) * load(plan, pile))

  patches_pay_their_fares(job, plan, tolls, pile_count, job.patches.size)

  // What the patches pay in tolls is what the piles collect.
  sum_by_rows_or_columns(
    plan.splits,
    range_list(0, pile_count),
    (split, pile) => toll(tolls, pile) * sent(split, pile),
    split => tolls_paid(split, tolls, pile_count),
    pile => toll(tolls, pile) * load(plan, pile),
  )
}

proof fn patches_pay_their_fares(
  job: Job,
  plan: Plan,
  tolls: [Size],
  pile_count: Size,
  count: Int,
) {
  require terms.clears_all(job, plan), 0 <= count <= job.patches.size
  require every patch in job.patches { patch.distances.size == pile_count }
  claim range_list(0, count).sum(at => fares_at(job, tolls, at))
    <= range_list(0, count).sum(at => cost_at(job, plan, at))
      + plan.splits[..count].sum(split => tolls_paid(split, tolls, pile_count))

  if count > 0 {
    patches_pay_their_fares(job, plan, tolls, pile_count, count - 1)
    patch_pays_its_fare(job.patches[count - 1], plan.splits[count - 1], tolls, job.truck_price)
  }
}

proof fn patch_pays_its_fare(patch: Patch, split: Split, tolls: [Size], truck_price: Int) {
  require terms.clears(patch, split)
  claim patch.snow * fare(patch, tolls, truck_price, patch.distances.size)
    <= terms.split_cost(patch, split, truck_price) + tolls_paid(split, tolls, patch.distances.size)

  lowest = fare(patch, tolls, truck_price, patch.distances.size)
  pushes_pay_the_fare(patch, split, tolls, lowest, split.piled.size)
}

proof fn pushes_pay_the_fare(patch: Patch, split: Split, tolls: [Size], lowest: Int, count: Int) {
  require 0 <= count <= split.piled.size
  require every pile in 0..count {
    sent(split, pile) == 0 or lowest <= steps(patch, pile) + toll(tolls, pile)
  }

  claim split.piled[..count].sum() * lowest
    <= range_list(0, count).sum(pile => sent(split, pile) * steps(patch, pile))
      + tolls_paid(split, tolls, count)

  if count > 0 {
    last = count - 1
    pushes_pay_the_fare(patch, split, tolls, lowest, last)
    prove sent(split, last) * lowest
      <= sent(split, last) * steps(patch, last) + toll(tolls, last) * sent(split, last)
  }
}
