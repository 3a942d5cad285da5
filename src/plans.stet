// The snow that has to be cleared, and plans for clearing it.
import ./terms
import ./yard { Amount }

// `distances` has the steps to each pile, or none where there's no way through.
pub data Patch { snow: Amount, distances: List<Amount?> }

// One fall's snow. Pushing a unit costs 1 a step, and hauling one costs `truck_price`.
pub data Job { patches: List<Patch>, truck_price: Amount }

// Where one patch's snow goes. `piled` has the units for each pile.
pub data Split { piled: List<Amount>, hauled: Amount }

// A split for each of a job's patches.
pub data Plan { splits: List<Split> }

pub fn Plan.load(self, pile: Size) -> Int {
  claim result == terms.load(self, pile)

  var total = 0
  for split in @splits { total += split.piled[pile] }

  total
}

pub fn Plan.hauled(self) -> Int {
  claim result == terms.hauled(self)

  @splits.sum(split => Int(split.hauled))
}

pub fn Plan.clears_all(self, job: Job) -> Bool {
  claim result == terms.clears_all(job, self)

  if @splits.size != job.patches.size { return false }
  for at, split in @splits {
    if not split.clears(job.patches[at]) { return false }
  }

  true
}

fn Split.clears(self, patch: Patch) -> Bool {
  claim result == terms.clears(patch, self)

  if @piled.size != patch.distances.size { return false }
  for pile, units in @piled {
    if units > 0 and patch.distances[pile] is none { return false }
  }

  @piled.sum() + @hauled == patch.snow
}

pub fn Plan.hauls_past(self, job: Job, pile: Size) -> Bool {
  require @splits.size == job.patches.size
  claim result == terms.hauls_past(job, self, pile)

  for at, patch in job.patches {
    if @splits[at].hauled > 0 and patch.distances[pile] is some(push) and push <= job.truck_price {
      return true
    }
  }

  false
}

pub fn Plan.fills_first(self, job: Job, pile: Size, room: Int) -> Bool {
  require @splits.size == job.patches.size
  claim result == terms.fills_first(job, self, pile, room)

  var filled = 0
  for at, split in @splits {
    filled += split.piled[pile]
    if filled < room and split.passes_over(job.patches[at], pile) { return false }
  }

  true
}

fn Split.passes_over(self, patch: Patch, pile: Size) -> Bool {
  claim result == terms.passes_over(patch, self, pile)

  push = patch.distances[pile] else return false
  for other, units in @piled {
    if units == 0 { continue }
    steps = patch.distances[other] else panic("a valid plan only uses piles within reach")
    if (steps, other) > (push, pile) { return true }
  }

  @hauled > 0
}

pub fn Plan.cost(self, job: Job) -> i128 {
  require @splits.size == job.patches.size
  claim result == terms.cost(job, self)

  var total = i128(0)
  for at, split in @splits { total += split.cost(job.patches[at], job.truck_price) }

  total
}

fn Split.cost(self, patch: Patch, truck_price: Amount) -> i128 {
  claim result == terms.split_cost(patch, self, truck_price)

  var pushing = i128(0)
  for pile, units in @piled {
    if units == 0 { continue }
    steps = patch.distances[pile] else panic("a valid plan only uses piles within reach")
    pushing += units * steps
  }

  pushing + @hauled * truck_price
}
