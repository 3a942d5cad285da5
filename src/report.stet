// Lays out the report: its sections, and the tables below each map.
import unicode
import ./comparison { Comparison }
import ./survey
import ./terms
import ./totals { Totals }
import ./yard { Pile }
import ./yard_file { YardFile }
import ./yard_map

pub fn write(file: YardFile) -> Text {
  // There's one comparison, for this file's winter, and each fall is drawn with its own new plan.
  claim Comparison.new.calls.size == 1
  claim before Comparison.new(winter) { terms.is_winter_for(file, winter) }
  claim before yard_map.draw(piles, cover, plan) {
    last Comparison.new returned both
      and piles == file.yard.piles
      and any at, fall in file.falls { cover == fall.cover and plan == both.new_plans[at] }
  }

  // The totals go beside the letters and the room of their own piles.
  claim before day_tables(both) { both.winter.piles == file.yard.piles }
  claim before fall_tables(both, _) { both.winter.piles == file.yard.piles }
  claim before winter_tables(both) { both.winter.piles == file.yard.piles }

  both = Comparison(survey.measure_winter(file))
  if file.falls is [today] {
    return yard_map.draw(file.yard.piles, today.cover, both.new_plans[0]) + "\n" + day_tables(both)
  }

  var sections = ""
  for at, fall in file.falls {
    sections.add(if at == 0 { "Today\n" } else { "Fall {at}\n" })
    sections.add(yard_map.draw(file.yard.piles, fall.cover, both.new_plans[at]) + "\n")
    sections.add(fall_tables(both, at) + "\n")
  }

  sections + "Winter\n" + winter_tables(both)
}

// A column with a figure for each pile.
type PileColumn { heading: Str, figures: List<Int> }

// A column that's in both tables.
type PlanColumn { heading: Str, totals: Totals }

fn day_tables(both: Comparison) -> Text {
  left = PileColumn { heading: "Left", figures: totals.left_after(both, 0) }
  tables(both.winter.piles, starting_room(both), old_and_new(both), [left])
}

fn fall_tables(both: Comparison, fall: Size) -> Text {
  room = both.new_rooms.map(rooms => rooms[fall])
  plan = PlanColumn { heading: "New", totals: totals.of_fall(both.winter, both.new_plans, fall) }
  left = PileColumn { heading: "Left", figures: totals.left_after(both, fall) }
  tables(both.winter.piles, room, [plan], [left])
}

fn winter_tables(both: Comparison) -> Text {
  melted = PileColumn { heading: "Melted", figures: totals.melted(both) }
  left = PileColumn { heading: "Left", figures: totals.left_after(both, both.winter.jobs.size - 1) }
  tables(both.winter.piles, starting_room(both), old_and_new(both), [melted, left])
}

fn starting_room(both: Comparison) -> List<Int> { both.winter.piles.map(pile => Int(pile.room)) }

fn old_and_new(both: Comparison) -> List<PlanColumn> {
  [
    PlanColumn { heading: "Old", totals: totals.of_all_falls(both.winter, both.old_plans) },
    PlanColumn { heading: "New", totals: totals.of_all_falls(both.winter, both.new_plans) },
  ]
}

// `outcomes` are the columns to the right of the plans.
fn tables(piles: [Pile], room: [Int], plans: [PlanColumn], outcomes: [PileColumn]) -> Text {
  units_table(piles, room, plans, outcomes) + "\n" + cost_table(plans)
}

fn units_table(piles: [Pile], room: [Int], plans: [PlanColumn], outcomes: [PileColumn]) -> Text {
  headings = plans.map(plan => "{plan.heading}") + outcomes.map(column => "{column.heading}")
  var rows: List<List<Text>> = [["Units", "Room"] + headings]
  for at, pile in piles {
    figures = plans.map(plan => plan.totals.piled[at]) + outcomes.map(column => column.figures[at])
    rows.push(["Pile {pile.letter}", "{room[at]}"] + figures.map(units => "{units}"))
  }

  rows.push(["Hauled", ""] + plans.map(plan => "{plan.totals.hauled}"))
  rows.push(["All snow", ""] + plans.map(plan => "{plan.totals.snow}"))
  lined_up(rows)
}

fn cost_table(plans: [PlanColumn]) -> Text {
  var rows: List<List<Text>> = [
    ["Cost"] + plans.map(plan => "{plan.heading}"),
    ["Pushing"] + plans.map(plan => "{plan.totals.pushing_cost()}"),
    ["Hauling"] + plans.map(plan => "{plan.totals.hauling_cost}"),
    ["Total"] + plans.map(plan => "{plan.totals.cost}"),
  ]
  if plans is [before, after] {
    rows.push(["Saved", "", "{before.totals.cost - after.totals.cost}"])
  }

  lined_up(rows)
}

fn lined_up(rows: [List<Text>]) -> Text {
  unicode.format_table(rows, [:left, :right, :right, :right, :right, :right])
}
