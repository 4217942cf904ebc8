// The command. It's the only module that reads or prints anything.
import cli
import io
import system
import ./findings
import ./geometry { Metres }
import ./map_file
import ./report

const exit_findings = 1
const exit_bad_input = 2
const exit_output_lost = 3

type Distance = Metres where 0 <= it <= 20_000_000  // The whole grid is that wide.

// Finds the places on a street map that cars can't reach or leave.
data Options {
  map: cli.FileOrDash,      // the map to check, or - for standard input
  gap: Distance = 5,        // roads this close almost join
  near: Distance = 150,     // pickup points this close are nearby
  detour: Distance = 1500,  // a longer drive between nearby points is a detour
}

Options is cli.Cli {
  map as "MAP", gap as "--gap METRES", near as "--near METRES", detour as "--detour METRES"
}

fn Options.limits(self) -> findings.Limits {
  findings.Limits { max_gap: @gap.units, max_distance: @near.units, max_drive: @detour.units }
}

fn report_error(exit_code: u8, message: Str) -> u8 {
  io.report(exit_code, "trapfinder: {system.unquoted_line(message)}")
}

fn main() -> u8 {
  // It exits with 0 or 1 only after printing the whole report on the map that it read, and with 0
  // only if nothing was found.
  claim if result <= exit_findings {
    any map_file.read_map(_) returned map {
      any findings.check(checked, _) returned found {
        identical(checked, map)
          and io.printed() == report.describe(map, found).bytes
          and (result == 0) == (found.pockets.is_empty() and found.detours.is_empty())
      }
    }
  }

  options = cli.read<Options>("trapfinder") catch e { return cli.report(e) }
  bytes = io.reader_or_stdin(options.map.path()).read_all() catch e {
    return report_error(exit_bad_input, "{e}")
  }

  map = map_file.read_map(bytes) catch e {
    line = if e.line is some(number) { ":{number}" } else { "" }
    return report_error(exit_bad_input, "{options.map.text()}{line}: {e.message}")
  }

  found = findings.check(map, options.limits())
  io.with_stdout(add => add(report.describe(map, found))) catch e {
    return report_error(exit_output_lost, "the report is incomplete: {e}")
  }

  if found.is_empty() { 0 } else { exit_findings }
}
