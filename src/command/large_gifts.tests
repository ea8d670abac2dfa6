// The report's verdict on large gifts, and its table of them.
import server/scenarios { run_command }
import ../main { with_tool }
import ../model { Question, Row }
import ./exports { Few, ten_donors_and, with_crowd }
import ./tool { expect_report, paragraphs_for, printed }

test "the verdict on large gifts is under the headline" with scenarios {
  with_tool(() => {
    small = "2024-01-01,ann,10\n2025-01-01,ann,5\n2024-01-01,bo,10\n2025-01-01,bo,5\n"
    expect printed("", small + "2024-01-01,oak,980\n2025-01-01,oak,980").starts_with("""
      Online income fell by 10.00 (-1.0%).
      Large gifts distort the broader trend.
      Without the largest donor, income fell by 10.00 (-50.0%).
      """)
    expect printed("", small + "2024-01-01,oak,980\n2025-01-01,,490").starts_with("""
      Online income fell by 500.00 (-50.0%).
      Large gifts don't change the picture.
      Without the 2 largest donors, income fell by 10.00 (-50.0%).
      """)
    expect printed(
      "--large 1",
      small + "2024-01-01,oak,980\n2025-01-01,oak,980\n2025-01-01,elm,100",
    )
      .starts_with("""
        Online income rose by 90.00 (+9.0%).
        Large gifts hide the broader trend.
        Without 1 large donor, income fell by 10.00 (-1.0%).
        """)
    expect not run_command("gifts.csv --large 0").stdout.contains("Large gifts")
  })
}

test "large donors who replace others don't hide a rise that everyone shares" with scenarios {
  file = ten_donors_and(110, [
    ("old1", 5000, 0),
    ("old2", 5000, 0),
    ("old3", 5000, 0),
    ("new1", 0, 5001),
    ("new2", 0, 5001),
    ("new3", 0, 5001),
  ])
  with_tool(() => {
    expect_report("--as-of 2025-12-31", file, """
      Online income rose by 103.00 (+0.6%).
      Large gifts distort the broader trend.
      Without the 5 largest donors, income fell by 4,900.00 (-81.7%).
      Without all 6 large donors, income rose by 100.00 (+10.0%).

      Earlier: 2024-01-01 to 2024-12-31
      Current: 2025-01-01 to 2025-12-31

                      Donors      Change      Total
      Earlier income                      16,000.00
        New                3  +15,003.00  31,003.00  ++++++++++++++++++++++++
        Returning          0        0.00  31,003.00
        Gave more         10     +100.00  31,103.00                         +
        Gave less          0        0.00  31,103.00
        Lapsed             3  -15,000.00  16,103.00  ------------------------
      Current income             +103.00  16,103.00

      Large gifts          Earlier   Current     Change
        new1                  0.00  5,001.00  +5,001.00  New
        new2                  0.00  5,001.00  +5,001.00  New
        new3                  0.00  5,001.00  +5,001.00  New
        old1              5,000.00      0.00  -5,000.00  Lapsed
        old2              5,000.00      0.00  -5,000.00  Lapsed
      Other large donors  5,000.00      0.00  -5,000.00
      Everyone else       1,000.00  1,100.00    +100.00

      - New means no earlier gift in the file, which begins on 2024-01-01.
      """)
  })
}

test "a large anonymous gift isn't everyone else's when its refund is set aside" with scenarios {
  file = ten_donors_and(110, [("trust1", 10_000, 10_000)]) + "2025-03-01,,5000\n2025-03-02,,-5000\n"
  with_tool(() => {
    expect_report("--as-of 2025-12-31 --large 2", file, """
      Online income rose by 100.00 (+0.9%).
      Large gifts distort the broader trend.
      Without the 2 largest donors, income rose by 5,100.00 (+510.0%).
      Without all 3 large donors, income rose by 100.00 (+10.0%).

      Earlier: 2024-01-01 to 2024-12-31
      Current: 2025-01-01 to 2025-12-31

                       Donors   Change      Total
      Earlier income                    11,000.00
        New                 0     0.00  11,000.00
        Returning           0     0.00  11,000.00
        Gave more          10  +100.00  11,100.00  ++++++++++++++++++++++++
        Gave the same       1     0.00  11,100.00
        Gave less           0     0.00  11,100.00
        Lapsed              0     0.00  11,100.00
        Anonymous           2     0.00  11,100.00
      Current income           +100.00  11,100.00

      Large gifts           Earlier    Current     Change
        trust1            10,000.00  10,000.00       0.00  Gave the same
        (no name)              0.00  -5,000.00  -5,000.00  Anonymous
      Other large donors       0.00   5,000.00  +5,000.00
      Everyone else        1,000.00   1,100.00    +100.00

      - New means no earlier gift in the file, which begins on 2024-01-01.
      """)
  })
}

fn four_large_donors_give_more(usual: Int) -> Text {
  ten_donors_and(usual, [
    ("trust1", 10_000, 11_000),
    ("firm1", 5000, 5500),
    ("firm2", 5000, 5500),
    ("firm3", 5000, 5500),
  ])
}

test "more large donors than are set aside can hide a fall" with scenarios {
  with_tool(() => {
    expect_report("--as-of 2025-12-31 --large 1", four_large_donors_give_more(90), """
      Online income rose by 2,400.00 (+9.2%).
      Large gifts hide the broader trend.
      Without the largest donor, income rose by 1,400.00 (+8.8%).
      Without all 4 large donors, income fell by 100.00 (-10.0%).

      Earlier: 2024-01-01 to 2024-12-31
      Current: 2025-01-01 to 2025-12-31

                      Donors     Change      Total
      Earlier income                     26,000.00
        New                0       0.00  26,000.00
        Returning          0       0.00  26,000.00
        Gave more          4  +2,500.00  28,500.00  ++++++++++++++++++++++++
        Gave less         10    -100.00  28,400.00                         -
        Lapsed             0       0.00  28,400.00
      Current income          +2,400.00  28,400.00

      Large gifts           Earlier    Current     Change
        trust1            10,000.00  11,000.00  +1,000.00  Gave more
      Other large donors  15,000.00  16,500.00  +1,500.00
      Everyone else        1,000.00     900.00    -100.00

      - New means no earlier gift in the file, which begins on 2024-01-01.
      """)
  })
}

test "large gifts don't change the picture if both lines agree with income" with scenarios {
  with_tool(() => {
    expect_report("--as-of 2025-12-31 --large 1", four_large_donors_give_more(110), """
      Online income rose by 2,600.00 (+10.0%).
      Large gifts don't change the picture.
      Without the largest donor, income rose by 1,600.00 (+10.0%).
      Without all 4 large donors, income rose by 100.00 (+10.0%).

      Earlier: 2024-01-01 to 2024-12-31
      Current: 2025-01-01 to 2025-12-31

                      Donors     Change      Total
      Earlier income                     26,000.00
        New                0       0.00  26,000.00
        Returning          0       0.00  26,000.00
        Gave more         14  +2,600.00  28,600.00  ++++++++++++++++++++++++
        Gave less          0       0.00  28,600.00
        Lapsed             0       0.00  28,600.00
      Current income          +2,600.00  28,600.00

      Large gifts           Earlier    Current     Change
        trust1            10,000.00  11,000.00  +1,000.00  Gave more
      Other large donors  15,000.00  16,500.00  +1,500.00
      Everyone else        1,000.00   1,100.00    +100.00

      - New means no earlier gift in the file, which begins on 2024-01-01.
      """)
  })
}

test "the donor who hides a fall is set aside in place of a larger one who's steady"
    with scenarios {
  file = """
    date,donor,amount
    2024-01-01,al,10
    2025-12-31,al,5
    2024-01-01,bo,10
    2025-12-31,bo,5
    2024-01-01,cy,10
    2025-12-31,cy,5
    2024-01-01,oak,970
    2025-12-31,oak,970
    2024-01-01,elm,0
    2025-12-31,elm,100
    """
  with_tool(() => {
    expect_report("--large 1 --as-of 2025-12-31", file, """
      Online income rose by 85.00 (+8.5%).
      Large gifts hide the broader trend.
      Without 1 large donor, income fell by 15.00 (-1.5%).
      Without all 2 large donors, income fell by 15.00 (-50.0%).

      Earlier: 2024-01-01 to 2024-12-31
      Current: 2025-01-01 to 2025-12-31

                       Donors   Change     Total
      Earlier income                    1,000.00
        New                 1  +100.00  1,100.00  ++++++++++++++++++++++++
        Returning           0     0.00  1,100.00
        Gave more           0     0.00  1,100.00
        Gave the same       1     0.00  1,100.00
        Gave less           3   -15.00  1,085.00                      ----
        Lapsed              0     0.00  1,085.00
      Current income            +85.00  1,085.00

      Large gifts         Earlier  Current   Change
        elm                  0.00   100.00  +100.00  New
      Other large donors   970.00   970.00     0.00
      Everyone else         30.00    15.00   -15.00

      - New means no earlier gift in the file, which begins on 2024-01-01.
      """)
  })
}

test "the large donors are counted with separators, even if they're steady" with scenarios {
  var rows = ""
  for n in 0..2001 {
    amount = if n < 1000 { 10 } else { 1 }
    rows.add("2024-01-01,d{n},{amount}\n2025-01-01,d{n},{amount}\n")
  }

  with_tool(() => {
    output = printed("", rows)
    expect output.contains("\nWithout all 1,000 large donors, income didn't change.\n")
    expect output.contains("\nOther large donors 9,950.00 9,950.00 0.00\nEveryone else 1,001.00 ")
  })
}

test "the printed large gifts are those of the plain version" (
  gifts: List<Row>,
  question: Question,
  crowd: Few,
  most: Few,
) with scenarios {
  rows = with_crowd(gifts, question, crowd)
  with_tool(() => {
    paragraphs = paragraphs_for(rows, question, "--large {most}")
    expected = question.large_gifts(rows, most)
    expect paragraphs[0].get(1) == expected?.verdict
    expect paragraphs[0].get(3) == expected?.without_all
    expect paragraphs.first_where(lines => lines[0].starts_with("Large gifts")) == expected?.lines
  })
}
