// Jobs and plans that several modules' tests share.
import random
import ./plans { Job, Patch, Plan, Split }
import ./yard { Amount }

pub fn job_of(patches: [(Amount, List<Amount?>)], room: [Amount], truck_price: Amount) -> Job {
  Job { patches: patches.map(((snow, distances)) => Patch { snow, distances }), room, truck_price }
}

// Each row has the units for each pile, and then for the truck.
pub fn plan_of(rows: [List<Amount>]) -> Plan {
  Plan { splits: rows.map(row => Split { piled: row[..row.size - 1], hauled: row[row.size - 1] }) }
}

// A job with up to `most_patches` patches and `most_piles` piles, some of them out of reach.
pub fn random_job(seed: u64, most_patches: Size, most_piles: Size, most_snow: Size) -> Job {
  var rng = random.new(seed)
  pile_count = rng.below(most_piles + 1)
  patches = List.filled_by(rng.below(most_patches + 1), _ => Patch {
    snow: rng.below(most_snow + 1),
    distances: List.filled_by(pile_count, _ => Amount.of(rng.below(9) - 1)),
  })

  fair_share = patches.size * most_snow / (pile_count + 1)
  room = List.filled_by(pile_count, _ => Amount(rng.below(fair_share + 2)))
  Job { patches, room, truck_price: rng.below(12) }
}
