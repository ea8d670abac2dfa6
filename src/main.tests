// These tests run the real main on a simulated machine, where today is 2027-03-01.
import unix { Stderr }
import server/scenarios { CommandResult, run_command, start_command, write_file }
import ./model { Question, Row }
import ./command/tool { expect_report, paragraphs_for, printed, refusal }

const sample: [u8] = embed "../sample/gifts.csv"
const sample_report: [u8] = embed "../sample/report.txt"

pub fn with_tool(scene: fn()) {
  scenarios.run(main, autostart: false, files: [("gifts.csv", sample)], scene)
}

test "the sample's report, from a file or standard input" with scenarios {
  with_tool(() => {
    expected = CommandResult { stdout: sample_report.utf8_lossy() }
    expect run_command("gifts.csv") == expected
    expect run_command("", input: sample) == expected
    expect run_command("- --period 2025 --as-of 2025-06-15", input: sample) == expected
  })
}

test "the grace can be changed" with scenarios {
  with_tool(() => {
    rows = "2024-06-10,ann,50\n2025-06-15,bo,10\n"
    expect printed("--grace 6", rows).contains("Not overdue yet 1 -50.00")
    expect printed("--grace 5", rows).contains("Lapsed 1 -50.00")
  })
}

test "totals of zero or less have no percentage" with scenarios {
  with_tool(() => {
    expect printed("--as-of 2025-01-01", "").starts_with("Online income didn't change.\n")
    expect printed("", "2025-01-01,ann,5").starts_with("Online income rose by 5.00.\n")
    output = printed("", "2024-01-01,ann,-5\n2025-01-01,bo,-7")
    expect output.starts_with("Online income fell by 2.00.\n")
    expect output.contains("Refunds only 2 -2.00 -7.00")
  })
}

test "each refusal has a message and an exit code" with scenarios {
  with_tool(() => {
    expect run_command("x") == refusal(2, "\"x\": no such file or folder")
    expect run_command("gifts.csv --as-of 2027-03-02")
      == refusal(2, "--as-of 2027-03-02 is in the future")
    expect run_command("gifts.csv --period 2025-Q3")
      == refusal(2, "the period 2025-07..2025-09 hadn't begun by 2025-06-15")
    expect run_command("gifts.csv --as-of 0000-05-05")
      == refusal(2, "there's no year before 0000-05-05")
    expect run_command("gifts.csv --grace 366").exit_code == 2
    expect run_command("", input: "date,donor,amount\n")
      == refusal(1, "there are no gifts or refunds before today")
    expect run_command("", input: "date,donor,amount\n" + "2025-01-01,a,9999999999999\n".repeat(2))
      == refusal(1, "the gifts and refunds come to more than ten trillion")
    expect run_command("", input: "date,donor,amount\n1/2/25,ann,5\n")
      == refusal(1, "line 2: '1/2/25' isn't a date like 2025-03-31")
  })
}

test "a reader that goes away ends the tool with 141" with scenarios {
  with_tool(() => {
    process = start_command(each("gifts.csv", "gifts.csv --donors all"))
    process.close_output()
    expect process.wait_for_exit(1m) == 141
  })
}

test "text from the file can't control the terminal" with scenarios {
  with_tool(() => {
    report = run_command("", input: "date,donor,amount,campaign\n2025-01-01,a,5,x\u{1b}[2J").stdout
    expect report.contains("x\u{fffd}[2J") and not report.has(0x1b)
    expect not run_command("", input: "date,donor,amount\n\u{1b}[2J,a,5").stderr.has(0x1b)
  })
}

test "the printed steps and campaigns are those of the plain version" (
  rows: List<Row>,
  question: Question,
) with scenarios {
  with_tool(() => {
    paragraphs = paragraphs_for(rows, question)
    expect paragraphs[2] == question.steps_table(rows)
    expect paragraphs.first_where(lines => lines[0].starts_with("By campaign"))
      == question.campaigns_table(rows)
  })
}

test "a bad row far into a file stops the report, whatever its date" with scenarios {
  date = each("2020-01-01", "2025-01-01", "2062-01-01")
  with_tool(() => {
    filler = "{date},ann,1\n".repeat(300)
    write_file("gifts.csv", "date,donor,amount\n{filler}{date},bo,1.000\n{filler}")
    expect run_command("gifts.csv --as-of 2025-06-15")
      == refusal(1, "line 302: '1.000' isn't an amount like 1250.00, of at most ten trillion")
  })
}

test "a gift that was paid back after the cut-off doesn't make its donor lapse" with scenarios {
  file = """
    date,donor,amount,campaign
    2024-01-01,bo,50,Food
    2024-04-01,cy,80,Food
    2024-04-02,di,60,Roof
    2024-05-10,ann,100,Roof
    2024-06-10,ed,40,Food
    2024-06-16,ed,-40,Food
    2024-06-20,ann,-100,Roof
    2024-07-01,cy,-79.99,Food
    2024-11-01,di,60,Roof
    2024-11-05,di,-60,Roof
    2025-06-15,bo,50,Food
    """
  with_tool(() => {
    expect_report("--as-of 2025-06-15", file, """
      Online income fell by 280.00 (-84.8%).

      Earlier: 2024-01-01 to 2024-06-15
      Current: 2025-01-01 to 2025-06-15 (unfinished)

                        Donors   Change   Total
      Earlier income                     330.00
        New                  0     0.00  330.00
        Returning            0     0.00  330.00
        Gave more            0     0.00  330.00
        Gave the same        1     0.00  330.00
        Gave less            0     0.00  330.00
        Lapsed               2  -140.00  190.00              ------------
        Refunded later       2  -140.00   50.00  ------------
      Current income            -280.00   50.00

      By campaign       Earlier  Current   Change
      Roof               160.00     0.00  -160.00
        Lapsed            60.00     0.00   -60.00
        Refunded later   100.00     0.00  -100.00
      Food               170.00    50.00  -120.00
        Gave the same     50.00    50.00     0.00
        Lapsed            80.00     0.00   -80.00
        Refunded later    40.00     0.00   -40.00

      - Both years stop at the same date. The rest of the earlier period brought in -219.99.
      - Refunded later: last year's gift was paid back in the rest of the earlier period.
      - New means no earlier gift in the file, which begins on 2024-01-01.
      """)
  })
}

test "a large gift that was refunded later has its label, and its place among the steps and notes"
    with scenarios {
  rows = "2024-01-01,oak,900\n2024-12-31,oak,-900\n2024-06-10,ann,5\n2025-06-15,bo,-1\n"
  with_tool(() => {
    output = printed("--as-of 2025-06-15", rows)
    expect output.contains("\noak 900.00 0.00 -900.00 Refunded later\n")
    expect output.contains("""
      Not overdue yet 1 -5.00 900.00 -
      Refunded later 1 -900.00 0.00 ------------------------
      Refunds only 1 -1.00 -1.00 -
      """)
    expect output.contains("is under 30 days late.\n- Refunded later: ")
  })
}

data BrokenStderr { reason: system.FsError }

BrokenStderr is Stderr {
  fn write(self, _bytes: [u8]) -> Stderr.write { :failed(@reason) }
}

// Lists the lapsed donors of a file that ends early, when standard error can't be written.
fn expect_without_stderr(reason: system.FsError, expected: CommandResult) {
  input = "date,donor,amount\n2024-12-01,ann,100\n2025-06-01,bo,5\n"
  scenarios.run(() => with Stderr = BrokenStderr { reason } { main() }, autostart: false, () => {
    expect run_command("--as-of 2025-12-31 --donors lapsed", input: input) == expected
  })
}

// A scene's log is apart from its Stderr, so the message still shows.
test "there's no list if its warnings can't be written" with scenarios {
  expect_without_stderr(
    :full,
    refusal(3, "the output is incomplete: \"standard error\": the disk is full"),
  )
}

test "a closed pipe for the list's notes ends the tool quietly with 141" with scenarios {
  expect_without_stderr(:closed, CommandResult { exit_code: 141 })
}

test "a message may end in a line break, and a row inside one doesn't count" with scenarios {
  file = """
    date,donor,amount,note
    2024-01-01,ann,50,\"In memory of my mother
    \"
    2024-03-01,bo,30,\"
    \"
    2025-01-01,ann,60,\"For Jo
    2025-02-01,bo,500,
    \"
    2025-12-31,cy,20,
    """
  with_tool(() => {
    expect_report("--as-of 2025-12-31", file, """
      Online income didn't change.

      Earlier: 2024-01-01 to 2024-12-31
      Current: 2025-01-01 to 2025-12-31

                      Donors  Change   Total
      Earlier income                   80.00
        New                1  +20.00  100.00  ++++++++++++++++
        Returning          0    0.00  100.00
        Gave more          1  +10.00  110.00                  ++++++++
        Gave less          0    0.00  110.00
        Lapsed             1  -30.00   80.00  ------------------------
      Current income            0.00   80.00

      - New means no earlier gift in the file, which begins on 2024-01-01.
      """)
  })
}
