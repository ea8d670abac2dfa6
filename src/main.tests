// Tests the command's input, refusals and streams. The tests of what it prints are in command/,
// with a file for each subject.
import unix { Stderr }
import server/scenarios { CommandResult, run_command, start_command, write_file }
import ./command/tool { expect_report, refusal }

const sample: [u8] = embed "../sample/gifts.csv"
const sample_report: [u8] = embed "../sample/report.txt"

// Runs the real main on a simulated machine, where today is 2027-03-01.
pub fn with_tool(scene: fn()) {
  scenarios.run(main, autostart: false, files: [("gifts.csv", sample)], scene)
}

test "the sample's report, from a file or standard input" with scenarios {
  with_tool(() => {
    expected = CommandResult { stdout: sample_report.utf8_lossy() }
    expect run_command("gifts.csv") == expected
    expect run_command("", input: sample) == expected
    expect run_command("- --period 2025 --as-of 2025-06-15", input: sample) == expected
  })
}

test "a spreadsheet's export may have a byte-order mark, blank rows, times and any case"
    with scenarios {
  input = "\u{feff}Amount,Donor,Date,Currency,Type\r\n"
    + "60,Ann@Example.org,2024-01-01 09:00,gbp,Donation\r\n"
    + ",,,,\r\n"
    + ",Anonymous,,,\r\n"
    + "\r\n"
    + "\" 90.5 \",ann@example.org,2025-12-31T23:30:00-08:00,GBP,\r\n"
    + "0.50,ANN@example.org,2025-12-31,Gbp,REFUND\r\n"
  report = """
    Online income rose by 30.00 (+50.0%).

    Earlier: 2024-01-01 to 2024-12-31
    Current: 2025-01-01 to 2025-12-31

                    Donors  Change  Total
    Earlier income                  60.00
      New                0    0.00  60.00
      Returning          0    0.00  60.00
      Gave more          1  +30.00  90.00  ++++++++++++++++++++++++
      Gave less          0    0.00  90.00
      Lapsed             0    0.00  90.00
    Current income          +30.00  90.00

    - New means no earlier gift in the file, which begins on 2024-01-01.
    """
  with_tool(() => {
    expect run_command("--as-of 2025-12-31", input: input) == CommandResult { stdout: "{report}\n" }
  })
}

test "a message may end in a line break, and a row inside one doesn't count" with scenarios {
  file = """
    date,donor,amount,note
    2024-01-01,ann,50,\"In memory of my mother
    \"
    2024-03-01,bo,30,\"
    \"
    2025-01-01,ann,60,\"For Jo
    2025-02-01,bo,500,
    \"
    2025-12-31,cy,20,
    """
  with_tool(() => {
    expect_report("--as-of 2025-12-31", file, """
      Online income didn't change.

      Earlier: 2024-01-01 to 2024-12-31
      Current: 2025-01-01 to 2025-12-31

                      Donors  Change   Total
      Earlier income                   80.00
        New                1  +20.00  100.00  ++++++++++++++++
        Returning          0    0.00  100.00
        Gave more          1  +10.00  110.00                  ++++++++
        Gave less          0    0.00  110.00
        Lapsed             1  -30.00   80.00  ------------------------
      Current income            0.00   80.00

      - New means no earlier gift in the file, which begins on 2024-01-01.
      """)
  })
}

test "each refusal has a message and an exit code" with scenarios {
  with_tool(() => {
    expect run_command("x") == refusal(2, "\"x\": no such file or folder")
    expect run_command("gifts.csv --as-of 2027-03-02")
      == refusal(2, "--as-of 2027-03-02 is in the future")
    expect run_command("gifts.csv --period 2025-Q3")
      == refusal(2, "the period 2025-07..2025-09 hadn't begun by 2025-06-15")
    expect run_command("gifts.csv --as-of 0000-05-05")
      == refusal(2, "there's no year before 0000-05-05")
    expect run_command("gifts.csv --grace 366").exit_code == 2
    expect run_command("", input: "date,donor,amount\n")
      == refusal(1, "there are no gifts or refunds before today")
    expect run_command("", input: "date,donor,amount\n" + "2025-01-01,a,9999999999999\n".repeat(2))
      == refusal(1, "the gifts and refunds come to more than ten trillion")
    expect run_command("", input: "date,donor,amount\n1/2/25,ann,5\n")
      == refusal(1, "line 2: '1/2/25' isn't a date like 2025-03-31")
  })
}

test "another currency is refused, even in a row from before both periods" with scenarios {
  file = """
    date,donor,amount,currency
    2024-01-01,ann,50,GBP
    2025-01-01,ann,50,GBP
    2019-01-01,bo,5,EUR
    """
  with_tool(() => {
    expect run_command("--as-of 2025-12-31", input: file)
      == refusal(1, "line 4: the currency is 'EUR', but earlier rows have 'GBP'")
  })
}

test "a bad row far into a file stops the report, whatever its date" with scenarios {
  date = each("2020-01-01", "2025-01-01", "2062-01-01")
  with_tool(() => {
    filler = "{date},ann,1\n".repeat(300)
    write_file("gifts.csv", "date,donor,amount\n{filler}{date},bo,1.000\n{filler}")
    expect run_command("gifts.csv --as-of 2025-06-15")
      == refusal(1, "line 302: '1.000' isn't an amount like 1250.00, of at most ten trillion")
  })
}

test "text from the file can't control the terminal" with scenarios {
  with_tool(() => {
    report = run_command("", input: "date,donor,amount,campaign\n2025-01-01,a,5,x\u{1b}[2J").stdout
    expect report.contains("x\u{fffd}[2J") and not report.has(0x1b)
    expect not run_command("", input: "date,donor,amount\n\u{1b}[2J,a,5").stderr.has(0x1b)
  })
}

test "a reader that goes away ends the tool with 141" with scenarios {
  with_tool(() => {
    process = start_command(each("gifts.csv", "gifts.csv --donors all"))
    process.close_output()
    expect process.wait_for_exit(1m) == 141
  })
}

data BrokenStderr { reason: system.FsError }

BrokenStderr is Stderr {
  fn write(self, _bytes: [u8]) -> Stderr.write { :failed(@reason) }
}

// Lists the lapsed donors of a file that ends early, when standard error can't be written.
fn expect_without_stderr(reason: system.FsError, expected: CommandResult) {
  input = "date,donor,amount\n2024-12-01,ann,100\n2025-06-01,bo,5\n"
  scenarios.run(() => with Stderr = BrokenStderr { reason } { main() }, autostart: false, () => {
    expect run_command("--as-of 2025-12-31 --donors lapsed", input: input) == expected
  })
}

// A scene's log is apart from its Stderr, so the message still shows.
test "there's no list if its warnings can't be written" with scenarios {
  expect_without_stderr(
    :full,
    refusal(3, "the output is incomplete: \"standard error\": the disk is full"),
  )
}

test "a closed pipe for the list's notes ends the tool quietly with 141" with scenarios {
  expect_without_stderr(:closed, CommandResult { exit_code: 141 })
}
