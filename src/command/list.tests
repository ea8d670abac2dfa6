// The list that `--donors` prints.
import server/scenarios { run_command }
import ../category { Category }
import ../main { with_tool }
import ../model { Question, Row }
import ./exports { Few, ten_donors_and, up_to_mid_june, with_crowd }
import ./tool { expect_list, listed_for, refusal }

const every_step = """
  date,donor,amount,campaign
  2022-11-30,bo,15,Food
  2024-01-10,cy,20,Food
  2024-02-01,di,30,Food
  2024-02-02,al,10,Food
  2024-03-01,ed,90,Roof
  2024-03-05,Flo@Example.org,40,Roof
  2024-04-01,gus,1200,Roof
  2024-05-10,ivy,35,Roof
  2024-06-10,hal,25,Food
  2024-06-20,ivy,-35,Roof
  2024-09-09,flo@example.org,5,Food
  2024-12-30,jo,45,Food
  2025-01-02,jo,-45,Food
  2025-01-10,cy,32.5,Roof
  2025-02-01,di,30,Food
  2025-02-02,al,10,Food
  2025-03-01,ed,60,Roof
  2025-04-04,bo,18,
  2025-05-05,,7,Food
  2025-06-15,ann,50,Food
  2025-06-16,gus,1200,Roof
  """

test "the list has a row for each donor of each step" with scenarios {
  with_tool(() => {
    expect_list("--as-of 2025-06-15 --donors all", every_step, """
      ann,New,0.00,50.00,50.00,no,50.00,2025-06-15,2025-06-15,50.00,Food
      bo,Returning,0.00,18.00,18.00,no,33.00,2022-11-30,2025-04-04,18.00,
      cy,Gave more,20.00,32.50,12.50,no,52.50,2024-01-10,2025-01-10,32.50,Roof
      di,Gave the same,30.00,30.00,0.00,no,60.00,2024-02-01,2025-02-01,30.00,Food
      al,Gave the same,10.00,10.00,0.00,no,20.00,2024-02-02,2025-02-02,10.00,Food
      ed,Gave less,90.00,60.00,-30.00,no,150.00,2024-03-01,2025-03-01,60.00,Roof
      gus,Lapsed,1200.00,0.00,-1200.00,yes,1200.00,2024-04-01,2024-04-01,1200.00,Roof
      flo@example.org,Lapsed,40.00,0.00,-40.00,no,45.00,2024-03-05,2024-09-09,5.00,Food
      hal,Not overdue yet,25.00,0.00,-25.00,no,25.00,2024-06-10,2024-06-10,25.00,Food
      ivy,Refunded later,35.00,0.00,-35.00,no,0.00,2024-05-10,2024-05-10,35.00,Roof
      jo,Refunds only,0.00,-45.00,-45.00,no,0.00,2024-12-30,2024-12-30,45.00,Food
      ,Anonymous,0.00,7.00,7.00,no,7.00,2025-05-05,2025-05-05,7.00,Food
      """)
    expect run_command("gifts.csv --as-of 2025-06-15 --donors all").stderr.contains("unfinished")
  })
}

test "the list has just the chosen steps, in the report's order, whatever --large is"
    with scenarios {
  with_tool(() => {
    expect_list("--as-of 2025-06-15 --large 0 --donors lapsed,new,lapsed", every_step, """
      ann,New,0.00,50.00,50.00,no,50.00,2025-06-15,2025-06-15,50.00,Food
      gus,Lapsed,1200.00,0.00,-1200.00,yes,1200.00,2024-04-01,2024-04-01,1200.00,Roof
      flo@example.org,Lapsed,40.00,0.00,-40.00,no,45.00,2024-03-05,2024-09-09,5.00,Food
      """)
  })
}

test "a list of nobody still has its header" with scenarios {
  with_tool(() => {
    expect_list("--donors lapsed,not-overdue-yet", up_to_mid_june, "")
  })
}

test "a donor's history goes on after a finished period, up to the chosen as-of date"
    with scenarios {
  file = """
    date,donor,amount,campaign
    2025-04-02,ann,110,Spring
    2021-03-20,ann,80,Spring
    2024-03-28,ann,100,Spring
    2024-03-03,bo,100,Spring
    2024-10-01,cy,20,Autumn
    2025-03-09,cy,25,Spring
    2025-04-01,di,70,Spring
    2099-01-01,bo,500,Pledge
    """
  with_tool(() => {
    expect_list("--period 2025-03 --donors all", file, """
      cy,Returning,0.00,25.00,25.00,no,45.00,2024-10-01,2025-03-09,25.00,Spring
      ann,Lapsed,100.00,0.00,-100.00,no,290.00,2021-03-20,2025-04-02,110.00,Spring
      bo,Lapsed,100.00,0.00,-100.00,no,100.00,2024-03-03,2024-03-03,100.00,Spring
      """)
  })
}

test "the last gift is one gift, and never a refund or a zero" with scenarios {
  file = """
    date,donor,amount,campaign,type
    2025-05-01T23:00,ann,20,Art,gift
    2025-05-01T08:00,ann,30,Roof,gift
    2025-05-01T09:00,ann,30,Food,gift
    2025-05-01T10:00,ann,20,Art,gift
    2024-02-01,bo,60,Food,gift
    2025-02-01,bo,65,Roof,gift
    2025-02-03,bo,65,Roof,refund
    2025-07-01,bo,0,Art,gift
    2025-01-05,cy,12,Food,refund
    2025-03-01,di,9,Food,gift
    2025-03-02,di,9,Food,refund
    """
  with_tool(() => {
    expect_list("--as-of 2025-12-31 --donors all", file, """
      ann,New,0.00,100.00,100.00,no,100.00,2025-05-01,2025-05-01,30.00,Food
      bo,Lapsed,60.00,0.00,-60.00,no,60.00,2024-02-01,2025-02-01,65.00,Roof
      cy,Refunds only,0.00,-12.00,-12.00,no,-12.00,,,,
      """)
  })
}

test "the list is safe in a spreadsheet, and has each anonymous row" with scenarios {
  file = """
    date,donor,amount,campaign
    2025-03-01,\"Lee, Ann\",10,\"The \"\"big\"\" one\"
    2025-03-01,=1+1,10,@home
    2025-03-01,'=1+1,10,Café
    2025-03-01,+4420,10,\"-5, or less\"
    2024-03-01,,10,Food
    2025-03-02,,10,Food
    2025-03-01,,10,Food
    2025-03-01,,10,Food
    2025-03-03,,-10,Food
    """
  with_tool(() => {
    expect_list("--as-of 2025-12-31 --donors all", file, """
      \"Lee, Ann\",New,0.00,10.00,10.00,no,10.00,2025-03-01,2025-03-01,10.00,\"The \"\"big\"\" one\"
      ''=1+1,New,0.00,10.00,10.00,no,10.00,2025-03-01,2025-03-01,10.00,Café
      '+4420,New,0.00,10.00,10.00,no,10.00,2025-03-01,2025-03-01,10.00,\"'-5, or less\"
      '=1+1,New,0.00,10.00,10.00,no,10.00,2025-03-01,2025-03-01,10.00,'@home
      ,Anonymous,0.00,10.00,10.00,no,10.00,2025-03-01,2025-03-01,10.00,Food
      ,Anonymous,0.00,10.00,10.00,no,10.00,2025-03-01,2025-03-01,10.00,Food
      ,Anonymous,0.00,10.00,10.00,no,10.00,2025-03-02,2025-03-02,10.00,Food
      ,Anonymous,10.00,0.00,-10.00,no,10.00,2024-03-01,2024-03-01,10.00,Food
      ,Anonymous,0.00,-10.00,-10.00,no,-10.00,,,,
      """)
  })
}

test "a listed donor is large from just ten times the median of all the steps" with scenarios {
  file = ten_donors_and(100, [("oak", 0, 1000), ("elm", 0, 999), ("ash", 0, -1000)])
  with_tool(() => {
    expect_list("--donors new,refunds-only", file, """
      oak,New,0.00,1000.00,1000.00,yes,1000.00,2025-12-31,2025-12-31,1000.00,
      elm,New,0.00,999.00,999.00,no,999.00,2025-12-31,2025-12-31,999.00,
      ash,Refunds only,0.00,-1000.00,-1000.00,yes,-1000.00,,,,
      """)
  })
}

test "a word that isn't a step is a bad option, before the file is read" with scenarios {
  (steps, word) = each(("lapsed,lost", "lost"), ("all,new", "all"), ("new,", ""), ("''", ""))
  with_tool(() => {
    expect run_command("{each("gifts.csv", "missing.csv")} --donors {steps}")
      == refusal(2, "--donors has no step called '{word}' (see --help)")
  })
}

test "bad data gives no list, and no header" with scenarios {
  with_tool(() => {
    expect run_command("--donors all", input: "{up_to_mid_june}1/2/25,ann,5\n")
      == refusal(1, "line 5: '1/2/25' isn't a date like 2025-03-31")
  })
}

test "the printed list is that of the plain version" (
  gifts: List<Row>,
  question: Question,
  crowd: Few,
  steps: List<Category>,
) with scenarios {
  rows = with_crowd(gifts, question, crowd)
  labels =
    steps.filter(step => step is not :inactive | :canceled_elsewhere).map(step => Text(step.label))
  words = labels.join(",").lower_ascii().replace(" ", "-")
  everyone = question.donor_list(rows)
  with_tool(() => {
    expect listed_for(rows, question, "all") == everyone
    if labels.is_empty() { return }
    expect listed_for(rows, question, words)
      == everyone.filter(line => labels.any(label => line.contains(",{label},")))
  })
}
