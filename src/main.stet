// The command: it reads an exhibit, and prints the plan of its zoom.
import cli
import io
import system
import ./exhibit { Exhibit, ExhibitError }
import ./gaps { MaxRatio }
import ./report

// Plans one continuous zoom past objects of very different sizes.
data Options {
  exhibit: cli.File,
  gap: MaxRatio = 10.0,  // list neighbors that differ in size by more than this many times
}

Options is cli.Cli { exhibit as "EXHIBIT", gap as "--gap RATIO" }

fn run(options: Options) {
  exhibit = Exhibit.parse(io.read(options.exhibit.path()))
  io.with_stdout(
    print => print("{report.running_order(exhibit)}\n{report.gap_list(exhibit, options.gap)}")
  )
}

fn report_error(exit_code: u8, message: Str) -> u8 {
  io.report(exit_code, "krill: {system.unquoted_line(message)}")
}

fn main() -> u8 {
  options = cli.read<Options>("krill") catch e { return cli.report(e) }
  run(options) catch failure {
    return match failure {
      ExhibitError(e) => report_error(2, "{options.exhibit.text()}: {e.message}")
      io.Error(e) => report_error(3, "{e}")
    }
  }

  0
}
