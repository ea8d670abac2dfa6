// bridge [FILE] [options]: explains a change in a charity's online income.
import cli
import cores
import io
import system
import time { Date }
import unix { Stderr }
import zone
import ./analysis { Analysis }
import ./books { Books }
import ./bridge { Bridge }
import ./calendar { Calendar }
import ./category { Category }
import ./export { Export }
import ./large_gifts
import ./listing { Listing }
import ./members { steps_named }
import ./money { TooMuchMoney }
import ./period { Comparison, Day, Grace, Period, date_of, day_of }
import ./plain_reader
import ./report
import ./second_reading
import ./source

// Explains the change in donation income since the same dates a year earlier.
data Options {
  file: cli.FileOrDash?,  // a CSV file with date, donor and amount columns (or standard input)
  period: Period?,  // 2025, 2025-Q4, 2025-11 or 2025-04..2026-03 (default: the year of --as-of)
  as_of: Date?,  // the last day that the file covers (default: its last date before today)
  grace: Grace = 30,  // how late a gift may be before its donor has lapsed
  large: Size = 5,  // how many large donors to set aside at most
  campaign: cli.AnyText?,  // report on just this campaign ('' for the rows that have none)
  // list these steps' donors as CSV, in place of the report: all, or some of new,
  // returning, gave-more, gave-the-same, gave-less, lapsed, not-overdue-yet,
  // refunded-later, refunds-only and anonymous, joined by commas
  donors: Text?,
}

Options is cli.Cli {
  file as "FILE",
  period as "--period PERIOD",
  as_of as "--as-of DATE",
  grace as "--grace DAYS",
  campaign as "--campaign NAME",
  donors as "--donors STEPS"
}

data Failure { exit_code: u8, message: Text } where exit_code != 0

const bad_data: u8 = 1
const bad_usage: u8 = 2
const lost_output: u8 = 3
const closed_pipe: u8 = 141  // This is also what a closed standard output ends the program with.

fn with_export<T>(work: fn() -> T fails io.Error | plain_reader.BadLine | TooMuchMoney) -> T {
  work() catch e {
    fail match e {
      io.Error(error) => Failure { exit_code: bad_usage, message: "{error}" }
      plain_reader.BadLine(bad) => Failure {
        exit_code: bad_data,
        message: "line {bad.line}: {bad.problem.message()}",
      }
      TooMuchMoney(_) => Failure {
        exit_code: bad_data,
        message: "the gifts and refunds come to more than ten trillion",
      }
    }
  }
}

fn local_date() -> Date {
  here = zone.local(system.time_zone()) catch e {
    fail Failure { exit_code: bad_usage, message: "{e}" }
  }

  here.to_local(Clock.now()).date
}

// By default the file decides how far the period has got, as an old export says nothing of the days
// since. Today isn't over, and a later date is a mistake or a pledge, so neither can decide it.
fn choose_as_of(chosen: Date?, last_before_today: Day?, today: Date) -> Date {
  if chosen is some(date) {
    if date > today {
      fail Failure { exit_code: bad_usage, message: "--as-of {date} is in the future" }
    }

    return date
  }

  last = last_before_today
    else fail Failure { exit_code: bad_data, message: "there are no gifts or refunds before today" }
  date_of(last)
}

fn choose_comparison(options: Options, last_before_today: Day?, today: Date) -> Comparison {
  as_of = choose_as_of(options.as_of, last_before_today, today)
  months = (options.period else Period.calendar_year(as_of.year))
    else fail Failure { exit_code: bad_usage, message: "there's no year before {as_of}" }
  period.compare(months, as_of, today, options.grace) else fail Failure {
    exit_code: bad_usage,
    message: "the period {months} hadn't begun by {as_of}",
  }
}

// Each row is put in its span as it's read, but the spans may depend on the file's last date. So
// this guesses that date from a sample, and reads the file again if it turns out to be wrong.
fn read_books(options: Options) -> (Export, Books, Comparison) {
  var file = with_export(() => Export.of(source.open(options.file?.path())))
  if file.is_small() { cores.at_most(1) }
  today = local_date() catch failure {
    _ = with_export(() => file.read(Calendar.empty(), 0))  // Bad data is reported first.
    fail failure
  }

  likely_last = likely_last_day(file.sample_days(), today)
  guess = Calendar.of(choose_comparison(options, likely_last, today)) catch _ { Calendar.empty() }

  books = with_export(() => file.read(guess, day_of(today)))
  comparison = choose_comparison(options, books.coverage.last_day_before_today(), today)
  if Calendar.of(comparison) == guess { return (file, books, comparison) }

  drop(books)
  corrected = with_export(() => file.read(Calendar.of(comparison), day_of(today)))
  (file, corrected, comparison)
}

// A file that reaches today probably has something from yesterday.
fn likely_last_day(sample: [Day], today: Date) -> Day? {
  if sample.has(day_of(today)) { return day_of(try today.plus_days(-1)) }
  sample.filter(day => day < day_of(today)).max()
}

fn analyze(take books: Books, comparison: Comparison, options: Options) -> Analysis {
  built = build_bridge(books, options.campaign)
  Analysis { books, comparison, bridge: built, is_as_of_given: options.as_of is not none }
}

fn build_bridge(books: Books, campaign: cli.AnyText?) -> Bridge {
  name = campaign?.text() else return bridge.build(books)
  bridge.build_for_campaign(books, name) else fail Failure {
    exit_code: bad_usage,
    message: "the report's table of campaigns doesn't list '{name}'",
  }
}

fn run(options: Options) {
  words = options.donors else return print_report(options)
  steps = steps_named(words) catch unknown {
    fail Failure {
      exit_code: bad_usage,
      message: "--donors has no step called '{unknown.word}' (see --help)",
    }
  }

  print_donors(options, steps)
}

fn print_report(options: Options) {
  (file, books, comparison) = read_books(options)
  drop(file)  // It may hold all that came through a pipe.
  analysis = analyze(books, comparison, options)
  large = large_gifts.find(analysis.books.ledgers, analysis.bridge, options.large)
  output = report.text(analysis, large)
  io.with_stdout(add => add(output)) catch e { fail incomplete(e) }
}

fn print_donors(options: Options, steps: [Category]) {
  // Nothing of the list is written until its dates and all of its notes have been.
  claim before io.with_stdout(_) {
    any report.scope(_) returned dates {
      any report.notes(_) returned sentences {
        any Stderr.write(bytes) returned answer {
          answer == :done and bytes == (dates + sentences).bytes
        }
      }
    }
  }

  claim if succeeds { io.with_stdout called }
  claim never uses Stdout except [io.with_stdout]

  (file, books, comparison) = read_books(options)
  analysis = analyze(books, comparison, options)
  found = with_export(() => second_reading.find_lifetimes(file, analysis, steps))
  drop(file)
  list = Listing.of(analysis.books, analysis.bridge, steps, found)

  // The notes go first, so that they aren't lost if the list's reader stops early.
  write_stderr(report.scope(analysis) + report.notes(analysis))
  io.with_stdout(add => list.write(add)) catch e { fail incomplete(e) }
}

// Unlike `io.print_error`, this fails if the text is lost.
fn write_stderr(text: Str) {
  :failed(reason) = Stderr.write(text) else return
  failure = incomplete(io.Error { path: "standard error", reason })
  fail if reason == :closed { Failure { ..failure, exit_code: closed_pipe } } else { failure }
}

fn incomplete(error: io.Error) -> Failure {
  Failure { exit_code: lost_output, message: "the output is incomplete: {error}" }
}

fn main() -> u8 {
  // An exit code of 0 means that nothing was lost from standard error, and that a list went well.
  claim if result == 0 {
    every Stderr.write(_) returned answer { answer == :done }
  }

  claim if result == 0 { print_donors never failed }

  options = cli.read<Options>("bridge") catch e { return cli.report(e) }
  run(options) catch failure {
    if failure.exit_code == closed_pipe { return closed_pipe }
    return io.report(failure.exit_code, "bridge: {system.unquoted_line(failure.message)}")
  }

  0
}
