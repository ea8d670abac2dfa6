// Runs the command for this folder's tests, and reads what it prints. Today is 2027-03-01.
import server/scenarios { CommandResult, run_command, write_file }
import ../model { Question, Row }

// Returns what's printed for these rows, with single spaces between the columns.
pub fn printed(arguments: Str, rows: Str) -> Text {
  result = run_command(arguments, input: "date,donor,amount\n{rows}")
  expect result.exit_code == 0 and result.stderr == ""
  result.stdout.lines().map(line => line.words().list().join(" ")).join("\n")
}

pub fn refusal(exit_code: Int, message: Str) -> CommandResult {
  CommandResult { exit_code, stderr: "bridge: {message}\n" }
}

// `report` lacks only its last line break.
pub fn expect_report(options: Str, file: Str, report: Str) {
  write_file("gifts.csv", file)
  expect run_command("gifts.csv {options}") == CommandResult { stdout: "{report}\n" }
}

pub const list_header = "donor,step,earlier,current,change,large,lifetime,first_gift,last_gift,last_amount,last_campaign\n"

// Tries a file and a pipe, and expects the report's own dates and notes on standard error. `rows`
// lacks the header and its last line break.
pub fn expect_list(options: Str, file: Str, rows: Str) {
  report = run_command(options.cut_text("--donors").0, input: file).stdout
  paragraphs = report.split_text("\n\n").map(paragraph => Text(paragraph))
  expected = CommandResult {
    stdout: if rows.is_empty() { list_header } else { "{list_header}{rows}\n" },
    stderr: "{paragraphs[1]}\n{paragraphs[paragraphs.size - 1]}",
  }

  write_file("gifts.csv", file)
  expect run_command("gifts.csv {options}") == expected
  expect run_command(options, input: file) == expected
}

// Returns the report's paragraphs, with single spaces between the columns, and without the chart.
pub fn paragraphs_for(rows: [Row], question: Question, more_options: Str = "") -> List<List<Text>> {
  result = run_command("{question.options()} {more_options}", input: model.export_of(rows))
  expect result.exit_code == 0 and result.stderr == ""
  result.stdout.split_text("\n\n").map(paragraph => {
    paragraph.lines().map(line => line.words().filter(word => not is_bar(word)).join(" "))
  })
}

fn is_bar(word: Str) -> Bool { word.bytes.all(byte => byte is '+' | '-') }

pub fn listed_for(
  rows: [Row],
  question: Question,
  steps: Str,
  more_options: Str = "",
) -> List<Text> {
  result = run_command(
    "{question.options()} {more_options} --donors {steps}",
    input: model.export_of(rows),
  )
  expect result.exit_code == 0 and result.stdout.starts_with(list_header)
  result.stdout.lines()[1..].map(line => Text(line))
}
