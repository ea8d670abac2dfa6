// Which dates are compared.
import server/scenarios { run_command }
import ../main { with_tool }
import ../model { Question, Row }
import ./tool { printed }

test "an old export doesn't finish the period, and nor does a date that's still to come"
    with scenarios {
  with_tool(() => {
    rows =
      "2025-11-05,ann,50\n2026-06-15,bo,10\n" + each("", "2027-03-01,cy,5\n", "2062-01-01,cy,5\n")
    output = printed("--period 2026", rows)
    expect output.contains("Current: 2026-01-01 to 2026-06-15 (unfinished)\n")
    expect output.contains("Lapsed 0 0.00 10.00\n")
    expect printed("--as-of 2026-12-31", rows).contains("Lapsed 1 -50.00 10.00")
  })
}

test "today is the local date" with scenarios {
  with_tool(() => {
    rows = "2027-02-27,ann,5\n2027-02-28,ann,5\n"
    expect printed("TZ=UTC", rows).contains("to 2027-02-28")
    expect printed("TZ=HST10", rows).contains("to 2027-02-27")
  })
}

test "a period isn't finished while its last day is still going on" with scenarios {
  with_tool(() => {
    rows = "2026-02-28,ann,50\n2027-02-28,bo,10\n"
    options = "--period 2027-02 --as-of 2027-02-28 --grace {each(0, 30)}"
    that_day = printed("TZ=HST10 {options}", rows)
    expect that_day.contains("Lapsed 0 0.00 60.00\n")
    expect that_day.contains("Current: 2027-02-01 to 2027-02-28 (unfinished)\n")
    expect printed("TZ=UTC {options}", rows).contains("Lapsed 1 -50.00 10.00")
  })
}

test "the last date is found wherever it is in the file" with scenarios {
  with_tool(() => {
    filler = "2025-03-01,ann,1\n".repeat(300)
    output = printed("", "{filler}2024-06-15,bo,7\n2025-06-15,bo,9\n{filler}")
    expect output.contains("Current: 2025-01-01 to 2025-06-15 (unfinished)\n")
    expect output.contains("Gave more 1 +2.00 609.00 +\n")
  })
}

test "a row that's dated after today changes nothing but the count of rows left out" (
  first: Row,
  more: List<Row>,
  question: Question,
  who: model.Who,
) with scenarios {
  input = model.export_of([first] + more)

  // Quotes send a row to the plain reader.
  future = "{each("2027-03-02", "\"2062-01-01\"")},{who.cell},,5\n"
  with_tool(() => {
    reports = [input, input + future].map(text => {
      result = run_command(question.options(), input: text)
      expect result.exit_code == 0
      result.stdout.lines().filter(line => not line.starts_with("- This leaves out")).join("\n")
    })

    expect reports[0] == reports[1]
  })
}
