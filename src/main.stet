// avgcost [--trace] [--months [--close N]] [FILE]
//
// Reads a list of movements from the file, or from standard input, and prints both valuations.
import cli
import csv
import io
import system
import ./comparison { Comparison }
import ./csv_rows
import ./ledger { ClosingDay }
import ./movement { Entry }
import ./movement_list
import ./report
import ./valuation

// Values stock at average cost, by the old routine and the new, and shows where they diverge.
//
// --months adds each month's cost, a journal of late corrections and the sales still unsettled. It
// needs a date column, from 1970 to 2099, in which one item's dates never go backwards. A late
// delivery's or freight bill's cost is posted to the months in which its goods left. With --close,
// a cost for a month that had closed by its row's date goes to the earliest month still open.
data Options {
  file: cli.File?,     // CSV with the columns item, kind, quantity, amount and reference
  trace: Bool,         // follow each item that diverges through all of its movements
  months: Bool,        // show each month's cost; needs a date column, written like 2026-01-31
  close: ClosingDay?,  // close each month after day N of the next (0 to 28; 0 is its own end)
} where months or close is none, "--close needs --months"

Options is cli.Cli { file as "FILE", close as "--close N" }

data Failure { exit_code: u8, message: Text }

fn read_input(file: cli.File?) -> List<u8> {
  io.reader_or_stdin(file?.path()).read_all() catch e {
    fail Failure { exit_code: 2, message: "{e}" }
  }
}

// Fails with the mistake on the earliest line.
fn compare_items(list: [u8], is_dated: Bool = false) -> List<Comparison> {
  var items = Map<Text, List<Entry>>()
  {
    movement_list.read_into(edit items, list, is_dated)
    items.map((name, entries) => Comparison(name, entries))
  } catch e {
    // Any item may be refused on a line above this mistake.
    if valuation.earliest_refusal(items.values()) is some(refused) { fail refused }
    fail e
  }
}

fn run(options: Options) {
  list = read_input(options.file)
  items = compare_items(list, is_dated: options.months) catch e {
    message = match e {
      csv.ParseError(bad) => "{bad}"
      csv.RecordError(bad) => "{bad}"
      csv_rows.BadLine(bad) => "{bad.message}, on line {bad.line}"
      valuation.Refused(bad) => "{bad.reason.message}, on line {bad.line}"
    }

    fail Failure { exit_code: 1, message }
  }

  io.with_stdout(print => {
    print(report.summary(items))
    if options.months { print("\n{report.by_month(items, options.close)}") }
    if not options.trace { return }
    for item in items {
      if report.trace_of(item) is some(text) { print("\n{text}") }
    }
  }) catch e {
    fail Failure { exit_code: 3, message: "the output is incomplete: {e}" }
  }
}

fn main() -> u8 {
  options = cli.read<Options>("avgcost") catch e { return cli.report(e) }
  run(options) catch failure {
    return io.report(failure.exit_code, "avgcost: {system.unquoted_line(failure.message)}")
  }

  0
}
