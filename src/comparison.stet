// Neither the C module nor the flow solver is proved, so their plans are checked here.
import ./bound
import ./flow
import ./plans { Job, Plan }
import ./survey
import ./terms { cost, is_valid, sends_to_nearest, wastes_the_truck }

pub type Comparison {
  pub readonly job: Job,
  pub readonly old_plan: Plan,
  pub readonly new_plan: Plan,
}
  // Both plans account for all the snow, and overfill no pile.
  claim is_valid(@job, @old_plan) and is_valid(@job, @new_plan)
  // The saving is measured against the nearest-pile rule, and no other plan.
  claim sends_to_nearest(@job, @old_plan)
  // The new plan never costs more than the old one, or than any other.
  claim cost(@job, @new_plan) <= cost(@job, @old_plan)
  claim every other: Plan {
    if is_valid(@job, other) { cost(@job, @new_plan) <= cost(@job, other) }
  }
  // The new plan hauls nothing that a pile with room would take for the same cost or less.
  claim not wastes_the_truck(@job, @new_plan)

pub fn Comparison.new(take job: Job) -> Comparison {
  claim result.job == old job

  old_plan = survey.nearest_plan(job)
  new_plan = flow.solve(job)
  checked(job, old_plan, new_plan)
}

fn checked(take job: Job, take old_plan: Plan, take new_plan: Plan) -> Comparison {
  if not old_plan.is_valid(job) { panic("the old plan breaks the rules") }
  if not old_plan.sends_to_nearest(job) { panic("the old plan passes over a pile with room") }
  if not new_plan.is_valid(job) { panic("the new plan breaks the rules") }
  if new_plan.cost(job) > bound.least_cost(job, new_plan) {
    panic("the new plan isn't the cheapest")
  }

  // The cost can't show this, since a tie between a pile and the truck costs the same either way.
  if new_plan.wastes_the_truck(job) { panic("the new plan hauls snow that a pile would take") }

  Comparison { job, old_plan, new_plan }
}
