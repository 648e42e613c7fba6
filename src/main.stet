// The command: it reads the tally files, and prints the report.
import cli
import io
import printf
import ./dates { Date, Days }
import ./periods { Period }
import ./reconcile { Tolerance }
import ./report
import ./tally { Tally }
import ./totals

// Totals seaweed harvest tallies by rope, boat and date. With no FILE, it reads standard input.
// A tally names a boat, may give a date, and then has a line for each span that was cut:
//
//   boat Sea Otter
//   date 2027-04-12
//   rope A1 0-50m wet 400kg drained 340kg loss 15% of wet spoiled 4% of drained
data Options {
  files: List<cli.File>,
  tolerance: Tolerance = 0.5,  // how many percentage points a stated loss may be off by
  regrowth: Days?,             // how many days after a cut the same span may be cut again
  first_day: Date?,            // total only the entries of this day and later, such as 2027-04-12
  last_day: Date?,             // total only the entries of this day and earlier
  pay: Bool,                   // end with the weight to pay each boat for, less spoilage
}
  where not (first_day is some(first) and last_day is some(last) and first > last),
    "--from is after --to"

Options is cli.Cli {
  files as "FILE",
  tolerance as "-t --tolerance POINTS",
  regrowth as "--regrowth DAYS",
  first_day as "--from DATE",
  last_day as "--to DATE"
}

fn Options.period(self) -> Period? {
  if @first_day is none and @last_day is none { return none }
  Period { first: @first_day, last: @last_day }
}

const entries_left_out: u8 = 1
const no_report: u8 = 2
const output_lost: u8 = 3

fn read_tallies(options: Options) -> Tally {
  var all = Tally {}
  if options.files.is_empty() { all.add_file("stdin", io.read_stdin(), options.tolerance) }
  for file in options.files {
    contents = io.reader(file.path()).read_all()
    all.add_file(printf.replace_control_chars(file.text()), contents, options.tolerance)
  }

  all
}

fn main() -> u8 {
  options = cli.read<Options>("longline") catch e { return cli.report(e) }
  all = read_tallies(options) catch e { return io.report(no_report, "longline: {e}") }

  period = options.period()
  outcome = periods.settle(all, options.regrowth, period)
  settings = report.Settings {
    tolerance: options.tolerance,
    regrowth: options.regrowth,
    period,
    shows_pay: options.pay,
  }

  text = report.write(outcome, settings) catch totals.TooLarge(_) {
    return io.report(no_report, "longline: the figures are too large to add up")
  }

  io.with_stdout(add => add(text)) catch e {
    return io.report(output_lost, "longline: the report is incomplete: {e}")
  }

  if outcome.refusals.is_empty() and outcome.held_out.is_empty() { return 0 }
  io.print_error("longline: some entries were left out: {report.summary(outcome, period)}")
  entries_left_out
}
