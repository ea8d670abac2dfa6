// Which dates are compared.
import server/scenarios { run_command }
import ../main { with_tool }
import ../model { Question, Row }
import ./tool { expect_report, printed }

test "an old export doesn't finish the period, and nor does a date that's still to come"
    with scenarios {
  with_tool(() => {
    rows =
      "2025-11-05,ann,50\n2026-06-15,bo,10\n" + each("", "2027-03-01,cy,5\n", "2062-01-01,cy,5\n")
    output = printed("--period 2026", rows)
    expect output.contains("Current: 2026-01-01 to 2026-06-15 (unfinished)\n")
    expect output.contains("Lapsed 0 0.00 10.00\n")
    expect printed("--as-of 2026-12-31", rows).contains("Lapsed 1 -50.00 10.00")
  })
}

test "today is the local date" with scenarios {
  with_tool(() => {
    rows = "2027-02-27,ann,5\n2027-02-28,ann,5\n"
    expect printed("TZ=UTC", rows).contains("to 2027-02-28")
    expect printed("TZ=HST10", rows).contains("to 2027-02-27")
  })
}

test "a period isn't finished while its last day is still going on" with scenarios {
  with_tool(() => {
    rows = "2026-02-28,ann,50\n2027-02-28,bo,10\n"
    options = "--period 2027-02 --as-of 2027-02-28 --grace {each(0, 30)}"
    that_day = printed("TZ=HST10 {options}", rows)
    expect that_day.contains("Lapsed 0 0.00 60.00\n")
    expect that_day.contains("Current: 2027-02-01 to 2027-02-28 (unfinished)\n")
    expect printed("TZ=UTC {options}", rows).contains("Lapsed 1 -50.00 10.00")
  })
}

test "a short February is compared with all of a long one" with scenarios {
  file = """
    date,donor,amount
    2024-02-01,ann,10
    2024-02-29,bo,30
    2024-03-01,cy,20
    2025-02-28,ann,10
    2025-02-28,cy,15
    """
  with_tool(() => {
    expect_report("--period 2025-02 --as-of 2025-02-28", file, """
      Online income fell by 15.00 (-37.5%).

      Earlier: 2024-02-01 to 2024-02-29
      Current: 2025-02-01 to 2025-02-28

                       Donors  Change  Total
      Earlier income                   40.00
        New                 0    0.00  40.00
        Returning           1  +15.00  55.00              ++++++++++++
        Gave more           0    0.00  55.00
        Gave the same       1    0.00  55.00
        Gave less           0    0.00  55.00
        Lapsed              1  -30.00  25.00  ------------------------
      Current income           -15.00  25.00

      - New means no earlier gift in the file, which begins on 2024-02-01.
      """)
  })
}

test "an unfinished period may cross the new year, with its own grace" with scenarios {
  file = """
    date,donor,amount
    2023-03-31,di,5
    2023-04-01,cy,30
    2024-01-08,ann,40
    2024-01-09,bo,20
    2024-01-16,ed,70
    2024-04-01,cy,60
    2025-01-15,di,30
    """
  with_tool(() => {
    expect_report("--period 2024-04..2025-03 --as-of 2025-01-15 --grace 7", file, """
      Online income didn't change.

      Earlier: 2023-04-01 to 2024-01-15
      Current: 2024-04-01 to 2025-01-15 (unfinished)

                         Donors  Change   Total
      Earlier income                      90.00
        New                   0    0.00   90.00
        Returning             1  +30.00  120.00  ++++++++++++
        Gave more             1  +30.00  150.00              ++++++++++++
        Gave less             0    0.00  150.00
        Lapsed                1  -40.00  110.00          ----------------
        Not overdue yet       1  -20.00   90.00  --------
      Current income               0.00   90.00

      - Both years stop at the same date. The rest of the earlier period brought in 70.00.
      - Not overdue yet: last year's gift hasn't been repeated, but is under 7 days late.
      - New means no earlier gift in the file, which begins on 2023-03-31.
      """)
  })
}

test "the last date is found wherever it is in the file" with scenarios {
  with_tool(() => {
    filler = "2025-03-01,ann,1\n".repeat(300)
    output = printed("", "{filler}2024-06-15,bo,7\n2025-06-15,bo,9\n{filler}")
    expect output.contains("Current: 2025-01-01 to 2025-06-15 (unfinished)\n")
    expect output.contains("Gave more 1 +2.00 609.00 +\n")
  })
}

test "a row that's dated after today changes nothing but the count of rows left out" (
  first: Row,
  more: List<Row>,
  question: Question,
  who: model.Who,
) with scenarios {
  input = model.export_of([first] + more)

  // Quotes send a row to the plain reader.
  future = "{each("2027-03-02", "\"2062-01-01\"")},{who.cell},,5\n"
  with_tool(() => {
    reports = [input, input + future].map(text => {
      result = run_command(question.options(), input: text)
      expect result.exit_code == 0
      result.stdout.lines().filter(line => not line.starts_with("- This leaves out")).join("\n")
    })

    expect reports[0] == reports[1]
  })
}
