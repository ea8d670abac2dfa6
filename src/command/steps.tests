// The report's headline and steps.
import server/scenarios
import ../main { with_tool }
import ../model { Question, Row }
import ./tool { expect_report, paragraphs_for, printed }

test "totals of zero or less have no percentage" with scenarios {
  with_tool(() => {
    expect printed("--as-of 2025-01-01", "").starts_with("Online income didn't change.\n")
    expect printed("", "2025-01-01,ann,5").starts_with("Online income rose by 5.00.\n")
    output = printed("", "2024-01-01,ann,-5\n2025-01-01,bo,-7")
    expect output.starts_with("Online income fell by 2.00.\n")
    expect output.contains("Refunds only 2 -2.00 -7.00")
  })
}

test "the grace can be changed" with scenarios {
  with_tool(() => {
    rows = "2024-06-10,ann,50\n2025-06-15,bo,10\n"
    expect printed("--grace 6", rows).contains("Not overdue yet 1 -50.00")
    expect printed("--grace 5", rows).contains("Lapsed 1 -50.00")
  })
}

test "a gift that was paid back after the cut-off doesn't make its donor lapse" with scenarios {
  file = """
    date,donor,amount,campaign
    2024-01-01,bo,50,Food
    2024-04-01,cy,80,Food
    2024-04-02,di,60,Roof
    2024-05-10,ann,100,Roof
    2024-06-10,ed,40,Food
    2024-06-16,ed,-40,Food
    2024-06-20,ann,-100,Roof
    2024-07-01,cy,-79.99,Food
    2024-11-01,di,60,Roof
    2024-11-05,di,-60,Roof
    2025-06-15,bo,50,Food
    """
  with_tool(() => {
    expect_report("--as-of 2025-06-15", file, """
      Online income fell by 280.00 (-84.8%).

      Earlier: 2024-01-01 to 2024-06-15
      Current: 2025-01-01 to 2025-06-15 (unfinished)

                        Donors   Change   Total
      Earlier income                     330.00
        New                  0     0.00  330.00
        Returning            0     0.00  330.00
        Gave more            0     0.00  330.00
        Gave the same        1     0.00  330.00
        Gave less            0     0.00  330.00
        Lapsed               2  -140.00  190.00              ------------
        Refunded later       2  -140.00   50.00  ------------
      Current income            -280.00   50.00

      By campaign       Earlier  Current   Change
      Roof               160.00     0.00  -160.00
        Lapsed            60.00     0.00   -60.00
        Refunded later   100.00     0.00  -100.00
      Food               170.00    50.00  -120.00
        Gave the same     50.00    50.00     0.00
        Lapsed            80.00     0.00   -80.00
        Refunded later    40.00     0.00   -40.00

      - Both years stop at the same date. The rest of the earlier period brought in -219.99.
      - Refunded later: last year's gift was paid back in the rest of the earlier period.
      - New means no earlier gift in the file, which begins on 2024-01-01.
      """)
  })
}

test "a large gift that was refunded later has its label, and its place among the steps and notes"
    with scenarios {
  rows = "2024-01-01,oak,900\n2024-12-31,oak,-900\n2024-06-10,ann,5\n2025-06-15,bo,-1\n"
  with_tool(() => {
    output = printed("--as-of 2025-06-15", rows)
    expect output.contains("\noak 900.00 0.00 -900.00 Refunded later\n")
    expect output.contains("""
      Not overdue yet 1 -5.00 900.00 -
      Refunded later 1 -900.00 0.00 ------------------------
      Refunds only 1 -1.00 -1.00 -
      """)
    expect output.contains("is under 30 days late.\n- Refunded later: ")
  })
}

test "the printed steps and campaigns are those of the plain version" (
  rows: List<Row>,
  question: Question,
) with scenarios {
  with_tool(() => {
    paragraphs = paragraphs_for(rows, question)
    expect paragraphs[2] == question.steps_table(rows)
    expect paragraphs.first_where(lines => lines[0].starts_with("By campaign"))
      == question.campaigns_table(rows)
  })
}
