// The table of campaigns, and one campaign's report and list.
import server/scenarios { CommandResult, run_command }
import ../main { with_tool }
import ../model { Question, Row }
import ./exports { Few, up_to_mid_june, with_crowd }
import ./tool { expect_list, expect_report, listed_for, paragraphs_for, refusal }

test "a donor who moves to another campaign is neither lapsed nor new" with scenarios {
  with_tool(() => {
    input = "date,donor,amount,campaign\n2020-01-01,bo,9,Old\n2024-01-05,ann,50,Roof\n2025-06-01,ann,50,\n"
    expect run_command("", input: input).stdout.contains("""
      By campaign      Earlier  Current  Change
      Roof               50.00     0.00  -50.00
        Gave the same    50.00     0.00  -50.00
      (no campaign)       0.00    50.00  +50.00
        Gave the same     0.00    50.00  +50.00
      """)
  })
}

const two_appeals = """
  date,donor,amount,campaign
  2022-11-30,zed,15,Roof
  2023-05-01,bo,15,Food
  2024-01-10,cy,20,Food
  2024-02-01,di,30,Food
  2024-03-01,ed,90,Roof
  2024-03-05,flo,40,Food
  2024-04-01,gus,55,Roof
  2024-04-09,kit,8,
  2024-06-10,hal,25,Food
  2024-09-09,ivy,70,Food
  2024-12-30,jo,45,Roof
  2025-01-10,cy,32.5,Food
  2025-02-01,di,12,Food
  2025-03-01,ed,60,Roof
  2025-04-04,bo,18,Food
  2025-04-09,kit,11,
  2025-05-05,,7,Food
  2025-05-06,,9,Roof
  2025-05-20,ann,50,Food
  2025-06-15,lou,35,Roof
  """

test "a campaign has a report of its own" with scenarios {
  with_tool(() => {
    expect_report("--campaign Food", two_appeals, """
      Online income rose by 4.50 (+3.9%).

      Campaign: Food
      Earlier: 2024-01-01 to 2024-06-15
      Current: 2025-01-01 to 2025-06-15 (unfinished)

                         Donors  Change   Total
      Earlier income                     115.00
        New                   1  +50.00  165.00   ++++++++++++++
        Returning             1  +18.00  183.00                 +++++
        Gave more             1  +12.50  195.50                      ++++
        Gave less             1  -18.00  177.50                     -----
        Lapsed                1  -40.00  137.50         ------------
        Not overdue yet       1  -25.00  112.50  -------
        Anonymous             1   +7.00  119.50  ++
      Current income              +4.50  119.50

      - A donor's step goes by all their giving, and the amounts by this campaign alone.
      - Both years stop at the same date. The rest of the earlier period brought in 70.00.
      - Not overdue yet: last year's gift hasn't been repeated, but is under 30 days late.
      - New means no earlier gift in the file, which begins on 2022-11-30.
      """)
  })
}

test "a campaign's report takes a pipe, and counts every campaign's rows after the as-of date"
    with scenarios {
  report = """
    Online income fell by 41.00 (-28.3%).

    Campaign: Roof
    Earlier: 2024-01-01 to 2024-06-15
    Current: 2025-01-01 to 2025-06-15 (unfinished)

                    Donors  Change   Total
    Earlier income                  145.00
      New                1  +35.00  180.00                ++++++++++
      Returning          0    0.00  180.00
      Gave more          0    0.00  180.00
      Gave less          1  -30.00  150.00                  --------
      Lapsed             1  -55.00   95.00  ----------------
      Anonymous          1   +9.00  104.00  +++
    Current income          -41.00  104.00

    - A donor's step goes by all their giving, and the amounts by this campaign alone.
    - Both years stop at the same date. The rest of the earlier period brought in 45.00.
    - This leaves out 1 row dated after 2025-06-15.
    - New means no earlier gift in the file, which begins on 2022-11-30.
    """
  with_tool(() => {
    expect run_command(
      "--as-of 2025-06-15 --campaign Roof",
      input: "{two_appeals}\n2025-06-20,max,5,Food\n",
    ) == CommandResult { stdout: "{report}\n" }
  })
}

test "an empty name means the rows with no campaign" with scenarios {
  with_tool(() => {
    expect_report("--period 2025-04 --campaign ''", two_appeals, """
      Online income rose by 3.00 (+37.5%).

      Campaign: (no campaign)
      Earlier: 2024-04-01 to 2024-04-30
      Current: 2025-04-01 to 2025-04-30

                      Donors  Change  Total
      Earlier income                   8.00
        New                0    0.00   8.00
        Returning          0    0.00   8.00
        Gave more          1   +3.00  11.00  ++++++++++++++++++++++++
        Gave less          0    0.00  11.00
        Lapsed             0    0.00  11.00
      Current income           +3.00  11.00

      - A donor's step goes by all their giving, and the amounts by this campaign alone.
      - New means no earlier gift in the file, which begins on 2022-11-30.
      """)
  })
}

test "a campaign's large donors go by its own median" with scenarios {
  file = """
    date,donor,amount,campaign
    2024-03-01,al,10,\"Run, walk\"
    2024-03-02,bo,10,\"Run, walk\"
    2024-03-03,cy,10,\"Run, walk\"
    2025-03-01,al,5,\"Run, walk\"
    2025-03-02,bo,10,\"Run, walk\"
    2025-03-04,di,150,\"Run, walk\"
    2025-03-09,di,-30,\"Run, walk\"
    2024-01-01,trust0,900,Gala
    2024-01-01,trust1,900,Gala
    2024-01-01,trust2,900,Gala
    2024-01-01,trust3,900,Gala
    2024-01-01,trust4,900,Gala
    """
  with_tool(() => {
    expect_report("--as-of 2025-12-31 --campaign 'Run, walk'", file, """
      Online income rose by 105.00 (+350.0%).
      Large gifts hide the broader trend.
      Without the largest donor, income fell by 15.00 (-50.0%).

      Campaign: Run, walk
      Earlier: 2024-01-01 to 2024-12-31
      Current: 2025-01-01 to 2025-12-31

                       Donors   Change   Total
      Earlier income                     30.00
        New                 1  +120.00  150.00  ++++++++++++++++++++++++
        Returning           0     0.00  150.00
        Gave more           0     0.00  150.00
        Gave the same       1     0.00  150.00
        Gave less           1    -5.00  145.00                         -
        Lapsed              1   -10.00  135.00                       --
      Current income           +105.00  135.00

      Large gifts    Earlier  Current   Change
        di              0.00   120.00  +120.00  New
      Everyone else    30.00    15.00   -15.00

      - A donor's step goes by all their giving, and the amounts by this campaign alone.
      - New means no earlier gift in the file, which begins on 2024-01-01.
      - The file ends on 2025-03-09. If it's missing later gifts, donors may only seem lapsed.
      """)
  })
}

fn unlisted(name: Str) -> CommandResult {
  refusal(2, "the report's table of campaigns doesn't list '{name}'")
}

test "a campaign that the table wouldn't list is a bad option" with scenarios {
  name = each("food", " Food", "Foo", "(no campaign)", "Flood", "Autumn", "Even")
  input = """
    {two_appeals}
    2022-12-01,ned,30,Flood
    2024-10-01,ned,30,Autumn
    2025-03-01,,30,Even
    2025-03-02,,-30,Even
    """
  with_tool(() => {
    expect run_command("--campaign '{name}'", input: input) == unlisted(name)
    expect run_command("--campaign ''", input: up_to_mid_june) == unlisted("")
    expect run_command("--campaign '{name}'", input: "{up_to_mid_june}1/2/25,ann,5\n").exit_code
      == 1
  })
}

test "a campaign's name is shown as its table shows it" with scenarios {
  name = each(
    "x\u{1b}[2J",
    "a\nb\tc",
    "a\u{200f}b\u{202e}c",
    "-5 off",
    "-north",
    "--large",
    "(no campaign)",
  )
  input = "date,donor,amount,campaign\n2025-01-01,a,5,\" {name} \"\n"
  with_tool(() => {
    table = run_command("", input: input).stdout.split_text("\n\n").list()[3]
    shown = table.lines()[1].cut_text("  ").0
    expect run_command("--campaign '{name}'", input: input).stdout
      .contains("\n\nCampaign: {shown}\nEarlier: ")
  })
}

// Ann moves to Roof, Bo comes from it, Cy's refund is under it, and Di and Ed only gave to it.
const crossing_donors = """
  date,donor,amount,campaign
  2024-01-01,ann,50,Food
  2025-01-05,ann,50,Roof
  2023-01-01,bo,10,Roof
  2025-02-01,bo,20,Food
  2025-03-01,cy,40,Food
  2025-03-02,cy,-40,Roof
  2024-06-10,di,30,Roof
  2024-02-01,ed,15,Roof
  2024-09-01,ed,-15,Roof
  2024-09-01,,6,Food
  2025-06-15,flo,5,Roof
  """

test "a campaign's donors keep the steps of all their giving, and only its steps have notes"
    with scenarios {
  with_tool(() => {
    expect_report("--as-of 2025-06-15 --campaign Food", crossing_donors, """
      Online income rose by 10.00 (+20.0%).

      Campaign: Food
      Earlier: 2024-01-01 to 2024-06-15
      Current: 2025-01-01 to 2025-06-15 (unfinished)

                           Donors  Change  Total
      Earlier income                       50.00
        New                     0    0.00  50.00
        Returning               1  +20.00  70.00                ++++++++++
        Gave more               0    0.00  70.00
        Gave the same           1  -50.00  20.00  ------------------------
        Gave less               0    0.00  20.00
        Lapsed                  0    0.00  20.00
        Nothing in either       1  +40.00  60.00  +++++++++++++++++++
      Current income               +10.00  60.00

      - A donor's step goes by all their giving, and the amounts by this campaign alone.
      - Both years stop at the same date. The rest of the earlier period brought in 6.00.
      - New means no earlier gift in the file, which begins on 2023-01-01.
      """)
    roof = run_command("gifts.csv --campaign Roof").stdout
    expect roof.contains("\n- Not overdue yet: ") and roof.contains("\n- Refunded later: ")
  })
}

test "a campaign's list has its own amounts, and all of each donor's history" with scenarios {
  with_tool(() => {
    expect_list(
      "--period 2025-Q1 --campaign Food --donors all",
      "{two_appeals}\n2025-04-20,flo,60,Roof\n",
      """
        cy,Gave more,20.00,32.50,12.50,no,52.50,2024-01-10,2025-01-10,32.50,Food
        di,Gave less,30.00,12.00,-18.00,no,42.00,2024-02-01,2025-02-01,12.00,Food
        flo,Lapsed,40.00,0.00,-40.00,no,100.00,2024-03-05,2025-04-20,60.00,Roof
        """,
    )
    expect run_command("gifts.csv --campaign Food --donors all").stderr
      .starts_with("Campaign: Food\nEarlier: ")
    expect run_command("gifts.csv --campaign food --donors all") == unlisted("food")
  })
}

test "a campaign's list has everyone whom its report counts, under the same step" with scenarios {
  with_tool(() => {
    expect_list("--campaign Food --donors all", crossing_donors, """
      bo,Returning,0.00,20.00,20.00,no,30.00,2023-01-01,2025-02-01,20.00,Food
      ann,Gave the same,50.00,0.00,-50.00,no,100.00,2024-01-01,2025-01-05,50.00,Roof
      cy,Nothing in either,0.00,40.00,40.00,no,0.00,2025-03-01,2025-03-01,40.00,Food
      """)
    expect_list("--campaign Food --donors new,lapsed", crossing_donors, "")
  })
}

test "a gift that's refunded under another campaign is Nothing in either, in the table and the list"
    with scenarios {
  file = """
    date,donor,amount,campaign
    2024-01-01,ann,50,Food
    2025-03-01,bo,40,Food
    2025-03-02,bo,-40,Roof
    2025-12-31,ann,70,Food
    """
  with_tool(() => {
    expect_report("--as-of 2025-12-31", file, """
      Online income rose by 20.00 (+40.0%).

      Earlier: 2024-01-01 to 2024-12-31
      Current: 2025-01-01 to 2025-12-31

                      Donors  Change  Total
      Earlier income                  50.00
        New                0    0.00  50.00
        Returning          0    0.00  50.00
        Gave more          1  +20.00  70.00  ++++++++++++++++++++++++
        Gave less          0    0.00  70.00
        Lapsed             0    0.00  70.00
      Current income          +20.00  70.00

      By campaign          Earlier  Current  Change
      Roof                    0.00   -40.00  -40.00
        Nothing in either     0.00   -40.00  -40.00
      Food                   50.00   110.00  +60.00
        Gave more            50.00    70.00  +20.00
        Nothing in either     0.00    40.00  +40.00

      - New means no earlier gift in the file, which begins on 2024-01-01.
      """)
    expect_list("--campaign Food --as-of 2025-12-31 --donors all", file, """
      ann,Gave more,50.00,70.00,20.00,no,120.00,2024-01-01,2025-12-31,70.00,Food
      bo,Nothing in either,0.00,40.00,40.00,no,0.00,2025-03-01,2025-03-01,40.00,Food
      """)
  })
}

test "a campaign's anonymous gift isn't taken for another's of the same amount" with scenarios {
  file = """
    date,donor,amount,campaign
    2025-03-01,,10,Roof
    2025-03-02,,10," Food "
    2025-03-03,,10,
    2025-03-04,,10,Roof
    """
  with_tool(() => {
    expect_list("--campaign Food --donors anonymous", file, """
      ,Anonymous,0.00,10.00,10.00,no,10.00,2025-03-02,2025-03-02,10.00,Food
      """)
    expect_list("--campaign '' --donors anonymous", file, """
      ,Anonymous,0.00,10.00,10.00,no,10.00,2025-03-03,2025-03-03,10.00,
      """)
  })
}

test "a campaign's printed report and list are those of the plain version" (
  gifts: List<Row>,
  question: Question,
  appeal: model.Appeal,
  crowd: Few,
  most: Few,
) with scenarios {
  rows = with_crowd(gifts, question, crowd, appeal)
  option = "--campaign '{appeal.title}'"
  with_tool(() => {
    if not question.lists(rows, appeal) {
      expect run_command("{question.options()} {option}", input: model.export_of(rows))
        == unlisted(appeal.title)
      return
    }

    paragraphs = paragraphs_for(rows, question, "{option} --large {most}")
    large = question.large_gifts(rows, most, appeal)
    expect paragraphs[0].get(1) == large?.verdict and paragraphs[0].get(3) == large?.without_all
    expect paragraphs[1] == ["Campaign: {appeal.shown()}"] + paragraphs_for(rows, question)[1]
    expect paragraphs[2] == question.steps_table(rows, appeal)
    expect paragraphs[3..paragraphs.size - 1].first() == large?.lines
    expect paragraphs.size == 4 + Int(large is not none)
    expect listed_for(rows, question, "all", option) == question.donor_list(rows, appeal)
  })
}
