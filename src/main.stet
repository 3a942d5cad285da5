// snow [YARD]
//
// Plans where a courtyard's snow goes, and compares that with the old nearest-pile rule.
import cli
import io
import system
import ./report
import ./yard_file

// Assigns a courtyard's snow to piles or the truck, at the least cost.
data Options {
  yard: cli.File?,  // the yard file, or standard input if there's none
}

Options is cli.Cli { yard as "YARD" }

fn main() -> u8 {
  // The report is for the file as it was read, and it's printed unchanged.
  claim before report.write(file) { last yard_file.parse returned parsed and file == parsed }
  claim before io.write_stdout(output) { last report.write returned text and output == text.bytes }

  options = cli.read<Options>("snow") catch e { return cli.report(e) }
  bytes = io.reader_or_stdin(options.yard?.path()).read_all() catch e {
    return io.report(2, "snow: {e}")
  }

  // A comment may be in any encoding. Anywhere else, a stray byte is reported with its line.
  file = yard_file.parse(bytes.utf8_lossy()) catch mistake {
    return io.report(1, "snow: {system.unquoted_line(mistake.message)}")
  }

  io.write_stdout(report.write(file)) catch e {
    return io.report(3, "snow: the output is incomplete: {e}")
  }

  0
}
