// bridge [FILE] [options]: explains a change in a charity's online income.
import cli
import io
import system
import time { Date }
import zone
import ./bridge
import ./export
import ./large_gifts
import ./ledger { Ledger, TooMuchMoney }
import ./period { Comparison, Grace, Period, date_of, day_of }
import ./reading
import ./report
import ./source

// Explains the change in donation income since the same dates a year earlier.
data Options {
  file: cli.FileOrDash?,  // a CSV file with date, donor and amount columns (or standard input)
  period: Period?,  // 2025, 2025-Q4, 2025-11 or 2025-04..2026-03 (default: the year of --as-of)
  as_of: Date?,  // the last day that the file covers (default: its last date before today)
  grace: Grace = 30,  // how late a gift may be before its donor has lapsed
  large: Size = 5,  // how many of the largest donors to set aside at most
}

Options is cli.Cli {
  file as "FILE", period as "--period PERIOD", as_of as "--as-of DATE", grace as "--grace DAYS"
}

data Failure { exit_code: u8, message: Text }

const bad_data: u8 = 1
const bad_usage: u8 = 2
const lost_output: u8 = 3

fn read_ledger(file: cli.FileOrDash?) -> Ledger {
  reading.read(source.open(file?.path())) catch e {
    fail match e {
      io.Error(error) => Failure { exit_code: bad_usage, message: "{error}" }
      export.BadLine(bad) => Failure {
        exit_code: bad_data,
        message: "line {bad.line}: {bad.problem.message()}",
      }
      TooMuchMoney(_) => Failure {
        exit_code: bad_data,
        message: "the gifts and refunds come to more than ten trillion",
      }
    }
  }
}

fn local_date() -> Date {
  here = zone.local(system.time_zone()) catch e {
    fail Failure { exit_code: bad_usage, message: "{e}" }
  }

  here.to_local(Clock.now()).date
}

// By default the file decides how far the period has got, as an old export says nothing of the days
// since. Today isn't over, and a later date is a mistake or a pledge, so neither can decide it.
fn choose_as_of(chosen: Date?, ledger: Ledger, today: Date) -> Date {
  if chosen is some(date) {
    if date > today {
      fail Failure { exit_code: bad_usage, message: "--as-of {date} is in the future" }
    }

    return date
  }

  last = ledger.last_day_before(day_of(today))
    else fail Failure { exit_code: bad_data, message: "there are no gifts or refunds before today" }
  date_of(last)
}

fn choose_comparison(options: Options, as_of: Date) -> Comparison {
  months = (options.period else Period.calendar_year(as_of.year))
    else fail Failure { exit_code: bad_usage, message: "there's no year before {as_of}" }
  period.compare(months, as_of, options.grace) else fail Failure {
    exit_code: bad_usage,
    message: "the period {months} hadn't begun by {as_of}",
  }
}

fn run(options: Options) {
  ledger = read_ledger(options.file)
  comparison = choose_comparison(options, choose_as_of(options.as_of, ledger, local_date()))
  built = bridge.build(ledger, comparison)
  output = report.text(ledger, comparison, built, large_gifts.find(ledger, built, options.large))
  io.with_stdout(add => add(output)) catch e {
    fail Failure { exit_code: lost_output, message: "the output is incomplete: {e}" }
  }
}

fn main() -> u8 {
  options = cli.read<Options>("bridge") catch e { return cli.report(e) }
  run(options) catch failure {
    return io.report(failure.exit_code, "bridge: {system.unquoted_line(failure.message)}")
  }

  0
}
