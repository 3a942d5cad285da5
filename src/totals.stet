// The report's pile totals and costs.
import unicode
import ./comparison { Comparison }
import ./plans { Job, Plan }
import ./winters { loads_on }

// This and `cost_table` are summed over all the falls.
pub fn units_table(both: Comparison) -> Text {
  last = both.winter.jobs.size - 1
  var rows: List<List<Text>> = [["Units", "Room", "Old", "New", "Melted", "Left"]]
  for at, pile in both.winter.piles {
    loads = loads_on(both.new_plans, at)
    left = both.new_rooms[at][last] - loads[last]
    melted = left + loads.sum() - pile.room
    rows.push([
      "Pile {pile.letter}",
      "{pile.room}",
      "{loads_on(both.old_plans, at).sum()}",
      "{loads.sum()}",
      "{melted}",
      "{left}",
    ])
  }

  // Only a winter has the column Melted.
  if last == 0 {
    for edit row in rows { row.remove(row.size - 2) }
  }

  snow = both.winter.jobs.sum(snow_in)
  rows.push(["Hauled", "", "{hauled_by(both.old_plans)}", "{hauled_by(both.new_plans)}"])
  rows.push(["All snow", "", "{snow}", "{snow}"])
  lined_up(rows)
}

pub fn fall_units_table(both: Comparison, fall: Size) -> Text {
  plan = both.new_plans[fall]
  var rows: List<List<Text>> = [["Units", "Room", "New", "Left"]]
  for at, pile in both.winter.piles {
    room = both.new_rooms[at][fall]
    load = plan.load(at)
    rows.push(["Pile {pile.letter}", "{room}", "{load}", "{room - load}"])
  }

  rows.push(["Hauled", "", "{plan.hauled()}"])
  rows.push(["All snow", "", "{snow_in(both.winter.jobs[fall])}"])
  lined_up(rows)
}

fn lined_up(rows: [List<Text>]) -> Text {
  unicode.format_table(rows, [:left, :right, :right, :right, :right, :right])
}

fn snow_in(job: Job) -> Int { job.patches.sum(patch => Int(patch.snow)) }

fn hauled_by(plans: [Plan]) -> Int { plans.sum(plan => plan.hauled()) }

type Bill { pushing: i128, hauling: i128, total: i128 }

fn Bill.new(jobs: [Job], plans: [Plan]) -> Bill {
  var total = i128(0), hauling = i128(0)
  for fall, job in jobs {
    total += plans[fall].cost(job)
    hauling += i128(plans[fall].hauled()) * job.truck_price
  }

  Bill { pushing: total - hauling, hauling, total }
}

pub fn cost_table(both: Comparison) -> Text {
  before = Bill(both.winter.jobs, both.old_plans)
  after = Bill(both.winter.jobs, both.new_plans)
  rows: List<List<Text>> = [
    ["Cost", "Old", "New"],
    ["Pushing", "{before.pushing}", "{after.pushing}"],
    ["Hauling", "{before.hauling}", "{after.hauling}"],
    ["Total", "{before.total}", "{after.total}"],
    ["Saved", "", "{before.total - after.total}"],
  ]
  lined_up(rows)
}

pub fn fall_cost_table(both: Comparison, fall: Size) -> Text {
  bill = Bill(both.winter.jobs[fall..fall + 1], both.new_plans[fall..fall + 1])
  rows: List<List<Text>> = [
    ["Cost", "New"],
    ["Pushing", "{bill.pushing}"],
    ["Hauling", "{bill.hauling}"],
    ["Total", "{bill.total}"],
  ]
  lined_up(rows)
}
