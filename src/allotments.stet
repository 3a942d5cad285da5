// Where one fall's snow is going, while a winter is being planned. A place is a pile's number, or
// the number after the last pile for the truck. Nothing here knows how much room a pile has.
import ./plans { Job, Plan, Split }
import ./unit_costs { push_cost, truck_cost }
import ./yard { Amount }

// This is dearer than any truck, so a cheapest plan never uses a pile that's out of reach.
const out_of_reach = u32.max_value()

pub type Allotment {
  // A row for each patch, with a unit's cost at each place. The lowest `rough_bits` are ignored.
  costs: List<u32>,
  rough_bits: Bits = 0,
  places: List<Place>,
}

pub type Bits = Int where 0 <= it < 32

// `shares` has the units from each patch that sends any. `detours` has, for each place, the least
// extra cost of sending one of those units there instead.
type Place { shares: Map<Int, Int> = Map(), detours: List<Int> }

pub fn truck_place(pile_count: Size) -> Size { pile_count }

// All the snow starts on the truck.
pub fn Allotment.new(job: Job, pile_count: Size) -> Allotment {
  var costs = List<u32>()
  for patch in job.patches {
    for distance in patch.distances { costs.push(distance.map(push_cost) else out_of_reach) }
    costs.push(truck_cost(job.truck_price))
  }

  places = List.filled(pile_count + 1, Place { detours: List.filled(pile_count + 1, 0) })
  var allotment = Allotment { costs, places }
  truck = truck_place(pile_count)
  for at, patch in job.patches {
    if patch.snow > 0 { allotment.places[truck].shares[at] = patch.snow }
  }

  allotment.find_detours(truck)
  allotment
}

fn Allotment.cost(self, patch: Int, place: Int) -> Int {
  @costs[patch * @places.size + place] >> @rough_bits
}

pub fn Allotment.load(self, place: Size) -> Int { @places[place].shares.values().sum() }

// The least that it adds to the cost to divert a unit, or none if `from` has no snow.
pub fn Allotment.detour(self, from: Size, to: Size) -> Int? {
  if @places[from].shares.size == 0 { none } else { @places[from].detours[to] }
}

fn Allotment.find_detours(edit self, from: Size) {
  count = @places.size
  edit place = @places[from]
  place.detours.fill(Int.max_value())
  for patch, _ in place.shares {
    lower_detours(edit place.detours, @costs[patch * count..(patch + 1) * count], from, @rough_bits)
  }
}

simd fn lower_detours(edit detours: [Int], costs: [u32], from: Size, rough_bits: Bits) {
  require costs.size == detours.size

  paid = Int(costs[from] >> rough_bits)
  for to in 0..detours.size {
    detours[to] = min(detours[to], Int(costs[to] >> rough_bits) - paid)
  }
}

// Moves up to `most` of the units that have the least detour, and returns how many that was.
pub fn Allotment.divert(edit self, from: Size, to: Size, most: Int) -> Int {
  least = @detour(from, to)
  var moves = List<(Int, Int)>(), left = most
  for patch, units in @places[from].shares {
    if left == 0 { break }
    if @cost(patch, to) - @cost(patch, from) != least { continue }
    moves.push((patch, min(units, left)))
    left -= min(units, left)
  }

  for (patch, units) in moves { @move(patch, from, to, units) }
  @find_detours(from)
  @find_detours(to)
  most - left
}

fn Allotment.move(edit self, patch: Int, from: Size, to: Size, units: Int) {
  @places[to].shares.get_or_insert(patch, 0) += units
  edit shares = @places[from].shares
  if shares.get(patch) == units {
    _ = shares.swap_remove(patch)
  } else {
    shares.get_or_insert(patch, 0) -= units
  }
}

// Changes how rough the costs are, and moves any unit that then has a cheaper place, counting
// each place's toll.
pub fn Allotment.reprice(edit self, rough_bits: Bits, tolls: [Int]) {
  @rough_bits = rough_bits
  for from in 0..@places.size {
    for patch, units in copy @places[from].shares {
      var best = from, lowest = @cost(patch, from) + tolls[from]
      for to, toll in tolls {
        fare = @cost(patch, to) + toll
        if fare < lowest { (best, lowest) = (to, fare) }
      }

      if best != from { @move(patch, from, best, units) }
    }
  }

  for place in 0..@places.size { @find_detours(place) }
}

pub fn Allotment.plan(self) -> Plan {
  pile_count = @places.size - 1
  var splits =
    List.filled(@costs.size / @places.size, Split { piled: List.filled(pile_count, 0), hauled: 0 })
  for at, place in @places {
    for patch, units in place.shares {
      if at == truck_place(pile_count) {
        splits[patch].hauled = Amount(units)
      } else {
        splits[patch].piled[at] = Amount(units)
      }
    }
  }

  Plan { splits }
}
