// The report's pile totals and costs.
import unicode
import ./comparison { Comparison }
import ./plans { Job, Plan }
import ./yard { Pile }

pub fn units_table(piles: [Pile], both: Comparison) -> Text {
  var rows: List<List<Text>> = [["Units", "Room", "Old", "New", "Left"]]
  for at, pile in piles {
    load = both.new_plan.load(at)
    rows.push([
      "Pile {pile.letter}",
      "{pile.room}",
      "{both.old_plan.load(at)}",
      "{load}",
      "{pile.room - load}",
    ])
  }

  snow = both.job.patches.sum(patch => Int(patch.snow))
  rows.push(["Hauled", "", "{both.old_plan.hauled()}", "{both.new_plan.hauled()}"])
  rows.push(["All snow", "", "{snow}", "{snow}"])
  unicode.format_table(rows, [:left, :right, :right, :right, :right])
}

type Bill { pushing: i128, hauling: i128, total: i128 }

fn Bill.new(job: Job, plan: Plan) -> Bill {
  total = plan.cost(job)
  hauling = i128(plan.hauled()) * job.truck_price
  Bill { pushing: total - hauling, hauling, total }
}

pub fn cost_table(both: Comparison) -> Text {
  before = Bill(both.job, both.old_plan)
  after = Bill(both.job, both.new_plan)
  rows: List<List<Text>> = [
    ["Cost", "Old", "New"],
    ["Pushing", "{before.pushing}", "{after.pushing}"],
    ["Hauling", "{before.hauling}", "{after.hauling}"],
    ["Total", "{before.total}", "{after.total}"],
    ["Saved", "", "{before.total - after.total}"],
  ]
  unicode.format_table(rows, [:left, :right, :right])
}
