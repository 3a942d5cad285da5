// Yards, jobs and plans that several modules' tests share.
import random
import ./grid { Grid }
import ./plans { Job, Patch, Plan, Split }
import ./winters { Winter }
import ./yard { Amount, Pile, Yard }

// ..#
// =@.
pub fn small_yard() -> Yard {
  Yard(Grid(3, [:paving, :paving, :obstacle, :exit, :drain, :paving]))
}

pub fn pile_on(letter: Char, square: Size) -> Pile { Pile { letter, square, room: 5 } }

pub fn job_of(patches: [(Amount, List<Amount?>)], truck_price: Amount) -> Job {
  Job { patches: patches.map(((snow, distances)) => Patch { snow, distances }), truck_price }
}

// Planning doesn't look at a pile's letter or square.
pub fn pile_with(room: Amount, holds: Amount) -> Pile {
  Pile { letter: 'A', square: 0, room, holds }
}

// A winter that has only today's snow.
pub fn day_with(patches: [Patch], room: [Amount], truck_price: Amount) -> Winter {
  Winter {
    piles: room.map(units => pile_with(units, 0)),
    thaws: [0],
    jobs: [Job { patches, truck_price }],
  }
}

pub fn day_of(patches: [(Amount, List<Amount?>)], room: [Amount], truck_price: Amount) -> Winter {
  day_with(job_of(patches, truck_price).patches, room, truck_price)
}

// Each row has the units for each pile, and then for the truck.
pub fn plan_of(rows: [List<Amount>]) -> Plan {
  Plan { splits: rows.map(row => Split { piled: row[..row.size - 1], hauled: row[row.size - 1] }) }
}

// A day with up to `most_patches` patches and `most_piles` piles, some of them out of reach.
pub fn random_day(seed: u64, most_patches: Size, most_piles: Size, most_snow: Size) -> Winter {
  var rng = random.new(seed)
  pile_count = rng.below(most_piles + 1)
  patches = random_patches(edit rng, most_patches, pile_count, most_snow)
  fair_share = patches.size * most_snow / (pile_count + 1)
  room = List.filled_by(pile_count, _ => Amount(rng.below(fair_share + 2)))
  day_with(patches, room, rng.below(12))
}

// Today and up to `most_falls` more. A thaw may be nothing, or more than any pile can hold.
pub fn random_winter(
  seed: u64,
  most_falls: Size,
  most_patches: Size,
  most_piles: Size,
  most_snow: Size,
) -> Winter {
  var rng = random.new(seed)
  pile_count = rng.below(most_piles + 1)
  jobs = List.filled_by(1 + rng.below(most_falls + 1), _ => Job {
    patches: random_patches(edit rng, most_patches, pile_count, most_snow),
    truck_price: rng.below(16),
  })

  share = most_patches * most_snow / (4 * pile_count + 1) + 2
  piles = List.filled_by(pile_count, _ => pile_with(rng.below(2 * share), rng.below(share)))
  thaws = List.filled_by(jobs.size - 1, _ => Amount(rng.below([1, share, 4 * share][rng.below(3)])))
  Winter { piles, thaws: [0] + thaws, jobs }
}

fn random_patches(
  edit rng: random.Rng,
  most: Size,
  pile_count: Size,
  most_snow: Size,
) -> List<Patch> {
  List.filled_by(rng.below(most + 1), _ => Patch {
    snow: rng.below(most_snow + 1),
    distances: List.filled_by(pile_count, _ => Amount.of(rng.below(9) - 1)),
  })
}
