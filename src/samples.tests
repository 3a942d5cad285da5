// Jobs and plans that several modules' tests share.
import ./plans { Job, Patch, Plan, Split }
import ./yard { Amount }

pub fn job_of(patches: [(Amount, List<Amount?>)], room: [Amount], truck_price: Amount) -> Job {
  Job { patches: patches.map(((snow, distances)) => Patch { snow, distances }), room, truck_price }
}

// Each row has the units for each pile, and then for the truck.
pub fn plan_of(rows: [List<Amount>]) -> Plan {
  Plan { splits: rows.map(row => Split { piled: row[..row.size - 1], hauled: row[row.size - 1] }) }
}
