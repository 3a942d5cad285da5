// snow [YARD]
//
// Plans where a courtyard's snow goes, and compares that with the old nearest-pile rule.
import cli
import io
import system
import ./comparison { Comparison }
import ./survey
import ./terms
import ./totals
import ./yard_file { YardFile }
import ./yard_map

// Assigns a courtyard's snow to piles or the truck, at the least cost.
data Options {
  yard: cli.File?,  // the yard file, or standard input if there's none
}

Options is cli.Cli { yard as "YARD" }

fn report(file: YardFile) -> Text {
  // There's one comparison, for this file's winter, and each fall is drawn with its own new plan.
  claim Comparison.new.calls.size == 1
  claim before Comparison.new(winter) { terms.is_winter_for(file, winter) }
  claim before yard_map.draw(courtyard, plan) {
    last Comparison.new returned both
      and any at, fall in file.falls { courtyard == fall.yard and plan == both.new_plans[at] }
  }

  // The totals go beside the letters and the room of their own piles.
  claim before totals.units_table(both) { both.winter.piles == file.today().yard.piles }
  claim before totals.fall_units_table(both, _) { both.winter.piles == file.today().yard.piles }

  both = Comparison(survey.measure_winter(file))
  tables = totals.units_table(both) + "\n" + totals.cost_table(both)
  if file.falls is [today] {
    return yard_map.draw(today.yard, both.new_plans[0]) + "\n" + tables
  }

  var sections = ""
  for at, fall in file.falls {
    sections.add(if at == 0 { "Today\n" } else { "Fall {at}\n" })
    sections.add(yard_map.draw(fall.yard, both.new_plans[at]) + "\n")
    sections.add(totals.fall_units_table(both, at) + "\n")
    sections.add(totals.fall_cost_table(both, at) + "\n")
  }

  sections + "Winter\n" + tables
}

fn main() -> u8 {
  // The report is for the file as it was read, and it's printed unchanged.
  claim before report(file) { last yard_file.parse returned parsed and file == parsed }
  claim before io.write_stdout(output) { last report returned text and output == text.bytes }

  options = cli.read<Options>("snow") catch e { return cli.report(e) }
  bytes = io.reader_or_stdin(options.yard?.path()).read_all() catch e {
    return io.report(2, "snow: {e}")
  }

  // A comment may be in any encoding. Anywhere else, a stray byte is reported with its line.
  file = yard_file.parse(bytes.utf8_lossy()) catch mistake {
    return io.report(1, "snow: {system.unquoted_line(mistake.message)}")
  }

  io.write_stdout(report(file)) catch e {
    return io.report(3, "snow: the output is incomplete: {e}")
  }

  0
}
