// The command. It's the only module that reads or prints anything.
import cli
import io
import system
import ./findings
import ./geometry { Metres }
import ./map_file
import ./report
import ./review
import ./review_report
import ./street_map { StreetMap }

const exit_findings = 1
const exit_bad_input = 2
const exit_output_lost = 3

type Distance = Metres where 0 <= it <= 20_000_000  // The whole grid is that wide.

type BadMap { message: Text }

// Finds the places on a street map that cars can't reach or leave.
data Options {
  map: cli.FileOrDash,      // the map to check, or - for standard input
  before: cli.FileOrDash?,  // an earlier map to compare it with, to see what's new
  gap: Distance = 5,        // roads this close almost join
  reach: Distance = 25,     // how far to look for a join if a pocket meets nothing
  near: Distance = 150,     // pickup points this close are nearby
  detour: Distance = 1500,  // a longer drive between nearby points is a detour
} where map.text() != "-" or before?.text() != "-", "MAP and EARLIER can't both be -"

Options is cli.Cli {
  map as "MAP",
  before as "--before EARLIER",
  gap as "--gap METRES",
  reach as "--reach METRES",
  near as "--near METRES",
  detour as "--detour METRES"
}

fn Options.limits(self) -> findings.Limits {
  findings.Limits {
    max_gap: @gap.units,
    max_reach: @reach.units,
    max_distance: @near.units,
    max_drive: @detour.units,
  }
}

fn report_error(exit_code: u8, message: Str) -> u8 {
  io.report(exit_code, "trapfinder: {system.unquoted_line(message)}")
}

fn main() -> u8 {
  // It exits with 0 or 1 only after printing the whole report on the map that it read, and with 0
  // only if nothing was found.
  claim if result <= exit_findings and review.review never called {
    any map_file.read_map(_) returned map {
      any findings.check(checked, _) returned found {
        identical(checked, map)
          and io.printed() == report.describe(map, found).bytes
          and (result == 0) == (found.pockets.is_empty() and found.detours.is_empty())
      }
    }
  }

  // With --before, it's the report on both maps, and 0 means that nothing is new.
  claim result > exit_findings
    or review.review never called
    or any review.review(map, earlier, _) returned reviewed {
      (any map_file.read_map(_) returned given { identical(given, map) })
        and (any map_file.read_map(_) returned given { identical(given, earlier) })
        and io.printed() == review_report.describe(map, earlier, reviewed).bytes
        and (result == 0) == not reviewed.comparison.has_new()
    }

  options = cli.read<Options>("trapfinder") catch e { return cli.report(e) }
  map = load(options.map) catch e { return report_error(exit_bad_input, e.message) }
  earlier_file = options.before else {
    found = findings.check(map, options.limits())
    return finish(report.describe(map, found), not found.is_empty())
  }

  earlier = load(earlier_file) catch e { return report_error(exit_bad_input, e.message) }
  reviewed = review.review(map, earlier, options.limits())
  finish(review_report.describe(map, earlier, reviewed), reviewed.comparison.has_new())
}

fn load(file: cli.FileOrDash) -> StreetMap {
  bytes = io.reader_or_stdin(file.path()).read_all() catch e { fail BadMap { message: "{e}" } }
  map_file.read_map(bytes) catch e {
    line = if e.line is some(number) { ":{number}" } else { "" }
    fail BadMap { message: "{file.text()}{line}: {e.message}" }
  }
}

// Prints the report, and returns the exit code.
fn finish(text: Str, needs_attention: Bool) -> u8 {
  io.with_stdout(add => add(text)) catch e {
    return report_error(exit_output_lost, "the report is incomplete: {e}")
  }

  if needs_attention { exit_findings } else { 0 }
}
