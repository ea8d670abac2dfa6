// Gifts whose donor is the word "anonymous".
import server/scenarios { run_command }
import ../main { with_tool }
import ../model { Question, Row }
import ./tool { expect_list, expect_report }

test "gifts marked Anonymous aren't one large donor" with scenarios {
  file = "date,donor,amount\n2024-01-01,al,20\n2024-01-01,bo,20\n2024-01-01,cy,20\n"
    + "2025-01-01,al,10\n2025-01-01,bo,10\n"
    + "2025-12-31,Anonymous,10\n".repeat(30)
  with_tool(() => {
    expect_report("--as-of 2025-12-31", file, """
      Online income rose by 260.00 (+433.3%).

      Earlier: 2024-01-01 to 2024-12-31
      Current: 2025-01-01 to 2025-12-31

                      Donors   Change   Total
      Earlier income                    60.00
        New                0     0.00   60.00
        Returning          0     0.00   60.00
        Gave more          0     0.00   60.00
        Gave less          2   -20.00   40.00    -
        Lapsed             1   -20.00   20.00  --
        Anonymous         30  +300.00  320.00  ++++++++++++++++++++++++
      Current income          +260.00  320.00

      - New means no earlier gift in the file, which begins on 2024-01-01.
      """)
  })
}

test "just the word anonymous is no name, however it's written" with scenarios {
  file = """
    date,donor,amount
    2023-05-01,Anonymous,99
    2024-01-01,ANONYMOUS,12
    2024-02-01,Anonymous donor,20
    2025-01-05, anonymous ,11
    2025-02-05,\"Anonymous\",14
    2025-02-06,Anonymous,-14
    2025-03-01,,9
    2025-04-01,Anonymous donor,25
    2025-05-01,Anonymous@example.org,8
    2025-12-31,anon,7
    """
  with_tool(() => {
    expect_list("--as-of 2025-12-31 --donors all", file, """
      anonymous@example.org,New,0.00,8.00,8.00,no,8.00,2025-05-01,2025-05-01,8.00,
      anon,New,0.00,7.00,7.00,no,7.00,2025-12-31,2025-12-31,7.00,
      Anonymous donor,Gave more,20.00,25.00,5.00,no,45.00,2024-02-01,2025-04-01,25.00,
      ,Anonymous,0.00,14.00,14.00,no,14.00,2025-02-05,2025-02-05,14.00,
      ,Anonymous,0.00,-14.00,-14.00,no,-14.00,,,,
      ,Anonymous,12.00,0.00,-12.00,no,12.00,2024-01-01,2024-01-01,12.00,
      ,Anonymous,0.00,11.00,11.00,no,11.00,2025-01-05,2025-01-05,11.00,
      ,Anonymous,0.00,9.00,9.00,no,9.00,2025-03-01,2025-03-01,9.00,
      """)
  })
}

// Quotes and spaces send a row to the plain reader.
table Wrapping | before: Str | after: Str {
  bare         | ""          | ""
  spaced       | " "         | "\t"
  quoted       | "\""        | "\""
  both         | "\" "       | " \""
}

data Spelling { capitals: [Bool; 9], wrapping: Wrapping }

fn Spelling.cell(self) -> Text {
  var word = ""
  for at, letter in "anonymous".bytes {
    word.push(if @capitals[at] { letter.upper_ascii() } else { letter })
  }

  "{@wrapping.before}{word}{@wrapping.after}"
}

// A row with no donor, which may be sound, blank or bad.
table Unnamed | before: Str   | after: Str {
  gift        | "2025-12-31," | ",Food,5"
  old_gift    | "2020-01-01," | ",Food,5"
  blank       | ","           | ",,"
  short_blank | " ,"          | ""
  no_date     | ","           | ",Food,5"
  short       | "2025-12-31," | ""
}

test "writing Anonymous in place of an empty donor never changes an answer" (
  rows: List<Row>,
  question: Question,
  spellings: [Spelling; 2],
) with scenarios {
  last = each(Unnamed.all)
  empty = model.export_of(rows) + "{last.before}{last.after}\n"
  var marked = ""
  for at, line in empty.lines() {
    var cells = line.split(',').map(cell => Text(cell))
    if cells[1].is_empty() { cells[1] = spellings[at % 2].cell() }
    marked.add(cells.join(",") + "\n")
  }

  with_tool(() => {
    for more in ["", "--donors all", "--campaign Food", "--campaign Food --donors all"] {
      options = "{question.options()} {more}"
      expect run_command(options, input: marked) == run_command(options, input: empty)
    }
  })
}

test "a donor that's a byte away from anonymous is still a name" with scenarios {
  word = "anonymous"
  names = List.filled_by(word.size + 1, at => at).flat_map(at => {
    (start, rest) = (word[..at], word[min(at + 1, word.size)..])
    [start + "x" + rest, start + "é" + rest, start + "." + word[at..]]
  })

  all_names = names + ["anonymou", "nonymous", "anonymou3", "anonymouſ"]
  wrapping = each(Wrapping.all)
  rows = all_names.map(name => "2025-01-01,{wrapping.before}{name}{wrapping.after},5\n").join("")
  with_tool(() => {
    list = run_command("--donors new", input: "date,donor,amount\n{rows}").stdout
    expect list.lines()[1..].map(line => Text(line.cut(',').0)).sorted() == all_names.sorted()
  })
}
