// The notes under the report, which also come with a list.
import time { Date }
import server/scenarios { run_command }
import ../main { with_tool }
import ../model { Question, Row }
import ./exports { up_to_mid_june }
import ./tool { expect_list, expect_report, paragraphs_for, printed }

test "the notes say what's left out, and where the file may be short" with scenarios {
  with_tool(() => {
    rows = "2024-03-01,ann,5\n2024-06-16,bo,7\n2025-06-15,cy,1\n2062-01-01,cy,1\n"
    expect printed("", rows).ends_with("""

      - Both years stop at the same date. The rest of the earlier period brought in 7.00.
      - This leaves out 1 row dated after 2025-06-15.
      - The file begins on 2024-03-01, after the earlier period does, so it may be missing gifts.
      - The file has nothing between 2024-06-16 and 2025-06-15. If the later date is a mistake, give --as-of.
      """)
    expect printed("--as-of 2025-12-31", "2024-01-01,ann,5\n2025-12-30,ann,5\n").ends_with("""

      - New means no earlier gift in the file, which begins on 2024-01-01.
      - The file ends on 2025-12-30. If it's missing later gifts, donors may only seem lapsed.
      """)
    expect printed("--as-of 2025-01-01", "").ends_with("\n- The file has no gifts or refunds.")
  })
}

test "a date that's still to come doesn't hide that the file ends early" with scenarios {
  with_tool(() => {
    rows = "2024-11-10,ann,50\n2025-06-15,bo,1\n2062-01-01,cy,1\n"
    expect printed("--as-of 2025-12-31", rows).contains("The file ends on 2025-06-15.")
    expect not printed("--as-of 2025-12-31", rows + "2027-03-01,bo,1\n").contains("The file ends")
  })
}

test "one stray date doesn't finish the year in silence" with scenarios {
  with_tool(() => {
    expect_report(
      "--period 2025",
      "{up_to_mid_june}2026-03-04,cy,10\n",
      """
        Online income fell by 190.00 (-76.0%).

        Earlier: 2024-01-01 to 2024-12-31
        Current: 2025-01-01 to 2025-12-31

                        Donors   Change   Total
        Earlier income                   250.00
          New                0     0.00  250.00
          Returning          0     0.00  250.00
          Gave more          1   +10.00  260.00                         +
          Gave less          0     0.00  260.00
          Lapsed             1  -200.00   60.00  ------------------------
        Current income          -190.00   60.00

        - New means no earlier gift in the file, which begins on 2024-01-01.
        - The file has nothing between 2025-06-15 and 2026-03-04. If the later date is a mistake, give --as-of.
        """,
    )
  })
}

test "30 days before the last date are no gap" with scenarios {
  with_tool(() => {
    expect_report(
      "",
      "{up_to_mid_june}2025-07-15,cy,10\n",
      """
        Online income rose by 20.00 (+40.0%).

        Earlier: 2024-01-01 to 2024-07-15
        Current: 2025-01-01 to 2025-07-15 (unfinished)

                        Donors  Change  Total
        Earlier income                  50.00
          New                1  +10.00  60.00  ++++++++++++
          Returning          0    0.00  60.00
          Gave more          1  +10.00  70.00              ++++++++++++
          Gave less          0    0.00  70.00
          Lapsed             0    0.00  70.00
        Current income          +20.00  70.00

        - Both years stop at the same date. The rest of the earlier period brought in 200.00.
        - New means no earlier gift in the file, which begins on 2024-01-01.
        """,
    )
  })
}

test "31 days are a gap, however many rows have the last date" with scenarios {
  with_tool(() => {
    expect_report(
      "",
      "{up_to_mid_june}2025-07-16,cy,10\n2025-07-16,di,20\n",
      """
        Online income rose by 40.00 (+80.0%).

        Earlier: 2024-01-01 to 2024-07-16
        Current: 2025-01-01 to 2025-07-16 (unfinished)

                        Donors  Change  Total
        Earlier income                  50.00
          New                2  +30.00  80.00  ++++++++++++++++++
          Returning          0    0.00  80.00
          Gave more          1  +10.00  90.00                    ++++++
          Gave less          0    0.00  90.00
          Lapsed             0    0.00  90.00
        Current income          +40.00  90.00

        - Both years stop at the same date. The rest of the earlier period brought in 200.00.
        - New means no earlier gift in the file, which begins on 2024-01-01.
        - The file has nothing between 2025-06-15 and 2025-07-16. If the later date is a mistake, give --as-of.
        """,
    )
  })
}

test "a gap that starts on the period's last day doesn't matter, even in a short month"
    with scenarios {
  with_tool(() => {
    expect not printed("--period 2025-Q2", "2025-06-30,ann,5\n2026-03-04,bo,5\n")
      .contains("between")
    expect printed("--period 2025-Q2", "2025-06-29,ann,5\n2026-03-04,bo,5\n").contains("between")
  })
}

// Days after the end of June 2025. Several pairs are just 30 or 31 apart.
table Offset   | days: Int {
  month_before | -31
  eve          | -1
  quarter_end  | 0
  next         | 1
  thirty       | 30
  month_after  | 31
  next_year    | 247
  today        | 609
  future       | 700
}

fn Offset.date(self) -> Date {
  Date { year: 2025, month: 6, day: 30 }.plus_days(@days) else panic("a date")
}

// Quotes send a row to the plain reader.
data DatedRow { offset: Offset, amount: Sign, is_quoted: Bool }
type Sign = Int where -1 <= it <= 1

test "the notes end with a warning just if the date that was chosen comes after a gap" (
  rows: [DatedRow; 4],
  grace: u8,
) with scenarios {
  dates = rows
    .filter(row => row.amount != 0 and row.offset.days < Offset.today.days)
    .map(row => row.offset.date())
  chosen = dates.max() else return
  options = "--grace {grace} {each("", "--period 2025-Q2", "--period 2025")}"
  input = rows
    .map(row => {
      quote = if row.is_quoted { "\"" } else { "" }
      "{quote}{row.offset.date()}{quote},ann,{row.amount}\n"
    })
    .join("")

  with_tool(() => {
    trusting = printed("{options} --as-of {chosen}", input)
    expect not trusting.contains("nothing between")
    current =
      trusting.lines().first_where(line => line.starts_with("Current:")) else panic("a line")
    end = Date.parse(current.words().list()[3]) else panic("a date")
    warning = if dates.filter(date => date < chosen).max() is some(before)
        and time.days_between(before, chosen) > 30
        and before < end {
      "\n- The file has nothing between {before} and {chosen}. If the later date is a mistake, give --as-of."
    } else {
      ""
    }

    expect printed(options, input) == trusting + warning
  })
}

test "the list comes with the warning of a stray date" with scenarios {
  file = "{up_to_mid_june}2026-03-04,cy,10\n"
  with_tool(() => {
    expect_list("--period 2025 --donors lapsed", file, """
      bo,Lapsed,200.00,0.00,-200.00,no,200.00,2024-12-20,2024-12-20,200.00,
      """)
    expect run_command("gifts.csv --period 2025 --donors lapsed").stderr.contains("mistake")
  })
}

const refund_of_100 =
  "2024-01-01,ann,100,gift\n2025-01-01,ann,100,gift\n2025-02-01,ann,100,refund\n"

test "a type column with another name isn't ignored in silence" with scenarios {
  with_tool(() => {
    expect_report(
      "--as-of 2025-12-31",
      "date,donor,amount,Transaction type\n{refund_of_100}",
      """
        Online income rose by 100.00 (+100.0%).

        Earlier: 2024-01-01 to 2024-12-31
        Current: 2025-01-01 to 2025-12-31

                        Donors   Change   Total
        Earlier income                   100.00
          New                0     0.00  100.00
          Returning          0     0.00  100.00
          Gave more          1  +100.00  200.00  ++++++++++++++++++++++++
          Gave less          0     0.00  200.00
          Lapsed             0     0.00  200.00
        Current income          +100.00  200.00

        - New means no earlier gift in the file, which begins on 2024-01-01.
        - The file ends on 2025-02-01. If it's missing later gifts, donors may only seem lapsed.
        - No column is called just 'type', so only negative amounts count as refunds.
        """,
    )
  })
}

test "beside a column called type, others with that word need no note" with scenarios {
  file = "date,donor,amount, Type ,Card type\n" + refund_of_100.replace("\n", ",visa\n")
  with_tool(() => {
    expect_report("--as-of 2025-12-31", file, """
      Online income fell by 100.00 (-100.0%).

      Earlier: 2024-01-01 to 2024-12-31
      Current: 2025-01-01 to 2025-12-31

                      Donors   Change   Total
      Earlier income                   100.00
        New                0     0.00  100.00
        Returning          0     0.00  100.00
        Gave more          0     0.00  100.00
        Gave less          0     0.00  100.00
        Lapsed             1  -100.00    0.00  ------------------------
      Current income          -100.00    0.00

      - New means no earlier gift in the file, which begins on 2024-01-01.
      - The file ends on 2025-02-01. If it's missing later gifts, donors may only seem lapsed.
      """)
  })
}

table Heading | cell: Str          | has_the_word: Bool {
  last        | "Transaction type" | true
  first       | "TYPE_OF_PAYMENT"  | true
  inside      | "\"a,\nsubTyPes\"" | true
  plural      | " types "          | true
  split       | "ty pe"            | false
  cut         | "typ"              | false
  other       | "kind"             | false
}

// The dates decide which other notes there are.
test "the last note is on types just if a column that may have them is ignored" (
  headings: [Heading; 2],
  has_type: Bool,
  rows: List<DatedRow>,
) with scenarios {
  options = "--as-of 2025-12-31 {each("", "--donors all")}"
  start = "date,donor,amount,{if has_type { "\" tYPE\"" } else { "note" }}"
  lines = rows.map(row => "{row.offset.date()},type,{row.amount},,refund,refund\n").join("")
  is_due = not has_type
    and headings.any(heading => heading.has_the_word)
    and rows.any(row => row.amount != 0)
  note = "- No column is called just 'type', so only negative amounts count as refunds.\n"
  with_tool(() => {
    var expected = run_command(options, input: "{start},a,b\n{lines}")
    expect expected.exit_code == 0
    if is_due and options.contains("--donors") {
      expected.stderr.add(note)
    } else if is_due {
      expected.stdout.add(note)
    }

    expect run_command(options, input: "{start},{headings[0].cell},{headings[1].cell}\n{lines}")
      == expected
  })
}

test "a file with no gifts or refunds has no note on types" with scenarios {
  file = """
    date,donor,amount,Card type
    2025-01-01,ann,0,visa
    """
  with_tool(() => {
    expect_report("--as-of 2025-12-31", file, """
      Online income didn't change.

      Earlier: 2024-01-01 to 2024-12-31
      Current: 2025-01-01 to 2025-12-31

                      Donors  Change  Total
      Earlier income                   0.00
        New                0    0.00   0.00
        Returning          0    0.00   0.00
        Gave more          0    0.00   0.00
        Gave less          0    0.00   0.00
        Lapsed             0    0.00   0.00
      Current income            0.00   0.00

      - The file has no gifts or refunds.
      """)
  })
}

test "the note on types is there even if all of the file is still to come" with scenarios {
  with_tool(() => {
    input = "date,donor,amount,Card type\n2062-01-01,ann,5,visa\n"
    expect run_command("--as-of 2025-12-31", input: input).stdout.ends_with("count as refunds.\n")
  })
}

test "a campaign's report says why a fall can be under Gave more" with scenarios {
  file = "date,donor,amount,campaign\n2024-01-01,ann,500,Food\n2025-01-01,ann,600,Roof\n"
  with_tool(() => {
    expect_report("--campaign Food --as-of 2025-12-31", file, """
      Online income fell by 500.00 (-100.0%).

      Campaign: Food
      Earlier: 2024-01-01 to 2024-12-31
      Current: 2025-01-01 to 2025-12-31

                      Donors   Change   Total
      Earlier income                   500.00
        New                0     0.00  500.00
        Returning          0     0.00  500.00
        Gave more          1  -500.00    0.00  ------------------------
        Gave less          0     0.00    0.00
        Lapsed             0     0.00    0.00
      Current income          -500.00    0.00

      - A donor's step goes by all their giving, and the amounts by this campaign alone.
      - New means no earlier gift in the file, which begins on 2024-01-01.
      - The file ends on 2025-01-01. If it's missing later gifts, donors may only seem lapsed.
      """)
  })
}

test "the first note says what steps go by in any campaign's report or list, and in no other" (
  rows: List<Row>,
  question: Question,
) with scenarios {
  note = "A donor's step goes by all their giving, and the amounts by this campaign alone."
  with_tool(() => {
    expect not paragraphs_for(rows, question).flatten().has(note)
    for appeal in model.Appeal.all.filter(appeal => question.lists(rows, appeal)) {
      option = "--campaign '{appeal.title}'"
      expect paragraphs_for(rows, question, option).last()?.first() == note
      list = run_command("{question.options()} {option} --donors new", input: model.export_of(rows))
      expect list.stderr.lines().first_where(line => line.starts_with("- ")) == "- {note}"
    }
  })
}

test "the notes on the campaign and on types go around the others, in the report and the list"
    with scenarios {
  file = """
    date,donor,amount,campaign,PAYMENT_TYPE
    2024-01-01,ann,40,Food,card
    2024-02-01,Anonymous,30,Food,cash
    2024-09-01,bo,25,Food,card
    2025-01-10,ann,45,Roof,card
    2025-03-01,anonymous,20,Food,cash
    2025-06-15,cy,35,Food,card
    """
  with_tool(() => {
    expect_report("--campaign Food", file, """
      Online income fell by 15.00 (-21.4%).

      Campaign: Food
      Earlier: 2024-01-01 to 2024-06-15
      Current: 2025-01-01 to 2025-06-15 (unfinished)

                      Donors  Change   Total
      Earlier income                   70.00
        New                1  +35.00  105.00         +++++++++++++++++
        Returning          0    0.00  105.00
        Gave more          1  -40.00   65.00       -------------------
        Gave less          0    0.00   65.00
        Lapsed             0    0.00   65.00
        Anonymous          2  -10.00   55.00  -----
      Current income          -15.00   55.00

      - A donor's step goes by all their giving, and the amounts by this campaign alone.
      - Both years stop at the same date. The rest of the earlier period brought in 25.00.
      - New means no earlier gift in the file, which begins on 2024-01-01.
      - The file has nothing between 2025-03-01 and 2025-06-15. If the later date is a mistake, give --as-of.
      - No column is called just 'type', so only negative amounts count as refunds.
      """)
    expect_list("--campaign Food --donors anonymous,gave-more", file, """
      ann,Gave more,40.00,0.00,-40.00,no,85.00,2024-01-01,2025-01-10,45.00,Roof
      ,Anonymous,30.00,0.00,-30.00,no,30.00,2024-02-01,2024-02-01,30.00,Food
      ,Anonymous,0.00,20.00,20.00,no,20.00,2025-03-01,2025-03-01,20.00,Food
      """)
  })
}
