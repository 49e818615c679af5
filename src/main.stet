import cli
import io
import json
import system
import ./report
import ./signals/effort { SearchTooLarge }
import ./signals/intersection { Intersection, PositiveSeconds }
import ./signals/plan { CycleTooLong, CycleTooShort }
import ./signals/priority

// Shares a signal's cycle among the movements in FILE, which is JSON, or - for standard input.
data Options {
  file: cli.FileOrDash,
  cycle: PositiveSeconds?,       // try this cycle in place of the file's
  extend: PositiveSeconds = 10,  // show who would pay for this much more green for each bus
}

Options is cli.Cli {
  file as "FILE", cycle as "--cycle SECONDS", extend as "--extend SECONDS"
}

fn answer(options: Options) -> Text {
  var site = json.decode_strict<Intersection>(io.reader_or_stdin(options.file.path()).read_all())
  if options.cycle is some(cycle) { site.cycle = cycle }

  base = plan.draft(site)
  var sections: List<Text> = [report.timings(base)]
  for movement in site.movements {
    if movement is :bus(bus) {
      sections.push(report.cost(base, priority.extend(base, bus.name, options.extend)))
    }
  }

  sections.join("\n")
}

fn complain(code: u8, message: Str) -> u8 {
  io.report(code, "greens: {system.unquoted_line(message)}")
}

fn main() -> u8 {
  options = cli.read<Options>("greens") catch e { return cli.report(e) }
  io.write_stdout(answer(options)) catch e {
    code: u8 = match e {
      CycleTooShort(_) | CycleTooLong(_) => 1
      SearchTooLarge(_) => 3
      else => 2
    }

    return complain(code, "{e}")
  }

  0
}
