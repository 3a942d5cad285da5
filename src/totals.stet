// The report's pile totals and costs.
import unicode
import ./comparison { Comparison }
import ./plans { Job, Plan }
import ./winters { loads_on }
import ./yard { Pile }

pub fn units_table(piles: [Pile], both: Comparison) -> Text {
  var rows: List<List<Text>> = [["Units", "Room", "Old", "New", "Left"]]
  for at, pile in piles {
    load = loads_on(both.new_plans, at).sum()
    rows.push([
      "Pile {pile.letter}",
      "{pile.room}",
      "{loads_on(both.old_plans, at).sum()}",
      "{load}",
      "{pile.room - load}",
    ])
  }

  snow = both.winter.jobs.sum(snow_in)
  rows.push(["Hauled", "", "{hauled_by(both.old_plans)}", "{hauled_by(both.new_plans)}"])
  rows.push(["All snow", "", "{snow}", "{snow}"])
  unicode.format_table(rows, [:left, :right, :right, :right, :right])
}

fn snow_in(job: Job) -> Int { job.patches.sum(patch => Int(patch.snow)) }

fn hauled_by(plans: [Plan]) -> Int { plans.sum(plan => plan.hauled()) }

type Bill { pushing: i128, hauling: i128, total: i128 }

fn Bill.new(jobs: [Job], plans: [Plan]) -> Bill {
  var total = i128(0), hauling = i128(0)
  for fall, job in jobs {
    total += plans[fall].cost(job)
    hauling += i128(plans[fall].hauled()) * job.truck_price
  }

  Bill { pushing: total - hauling, hauling, total }
}

pub fn cost_table(both: Comparison) -> Text {
  before = Bill(both.winter.jobs, both.old_plans)
  after = Bill(both.winter.jobs, both.new_plans)
  rows: List<List<Text>> = [
    ["Cost", "Old", "New"],
    ["Pushing", "{before.pushing}", "{after.pushing}"],
    ["Hauling", "{before.hauling}", "{after.hauling}"],
    ["Total", "{before.total}", "{after.total}"],
    ["Saved", "", "{before.total - after.total}"],
  ]
  unicode.format_table(rows, [:left, :right, :right])
}
