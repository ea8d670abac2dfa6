# Donation Income Bridge

This command explains why a charity's online income changed. It reads the gifts and refunds that a
donation page exports, and compares a period with the same dates a year earlier. It then prints a
*bridge*, which leads from the earlier income to the current one by a step for each kind of donor, such
as new or lapsed. The steps add up to the change, exactly to the cent.

To build it and report on the sample, run these two commands in this folder:

    stet build -o tmp/bridge
    tmp/bridge sample/gifts.csv

```
Online income rose by 1,520.50 (+77.6%).
Large gifts hide the broader trend.
Without the largest donor, income fell by 979.50 (-50.0%).

Earlier: 2024-01-01 to 2024-06-15
Current: 2025-01-01 to 2025-06-15 (unfinished)

                   Donors     Change     Total
Earlier income                        1,960.00
  New                   2  +2,540.00  4,500.00  +++++++++++++++++++++++
  Returning             1     +75.50  4,575.50                         +
  Gave more             1     +60.00  4,635.50                         +
  Gave the same         1       0.00  4,635.50
  Gave less             2    -350.00  4,285.50                       ---
  Lapsed                2    -700.00  3,585.50                 ------
  Not overdue yet       1    -120.00  3,465.50                -
  Anonymous             2     +15.00  3,480.50                +
Current income             +1,520.50  3,480.50

By campaign         Earlier   Current     Change
Winter shelter     1,000.00    175.50    -824.50
  Returning            0.00     75.50     +75.50
  Gave less          300.00    100.00    -200.00
  Lapsed             700.00      0.00    -700.00
Food bank            960.00  3,305.00  +2,345.00
  New                  0.00  2,540.00  +2,540.00
  Gave more          200.00    260.00     +60.00
  Gave the same      120.00    120.00       0.00
  Gave less          500.00    350.00    -150.00
  Not overdue yet    120.00      0.00    -120.00
  Anonymous           20.00     35.00     +15.00

Large gifts     Earlier   Current     Change
  oak-trust        0.00  2,500.00  +2,500.00  New
Everyone else  1,960.00    980.50    -979.50

- Both years stop at the same date. The rest of the earlier period brought in 400.00.
- Not overdue yet: last year's gift hasn't been repeated, but is under 30 days late.
- New means no earlier gift in the file, which begins on 2022-11-28.
```

For your own figures, give it [a CSV file](#the-file) with each gift's date, donor and amount. The
report names the largest donors, so mind who sees it.

## Options

    tmp/bridge sample/gifts.csv --period 2025-Q1
    tmp/bridge --period 2024 --as-of 2024-12-31 --large 0 < sample/gifts.csv

| Option | Meaning | Default |
|-|-|-|
| `--period` | `2025`, `2025-Q4`, `2025-11`, or up to twelve months, as in `2025-04..2026-03` | The calendar year of `--as-of` |
| `--as-of` | The last day that the file covers. If the period isn't over by then, both years stop at that date | The file's last date before today |
| `--grace` | How many days late last year's gift may be before its donor has lapsed | 30 |
| `--large` | How many large donors to set aside at most | 5 |
| `--campaign` | Report on just [one campaign](#one-campaign) | All the giving |
| `--donors` | [List the donors](#the-list-of-donors) behind these steps, in place of the report | |

It exits with 1 for bad data, 2 for a bad option or a file that can't be read, and 3 if output was
lost. A closed pipe ends it quietly with 141.

## The file

A UTF-8 CSV file with a header, and a row for each payment that went through, in any order. Other
columns are ignored, so take out failed or pending payments first. Include all the history that you
have, since that's what tells a returning donor from a new one.

| Column | Holds |
|-|-|
| `date` | `2025-03-31`, which a time may follow |
| `donor` | An id or an e-mail address. For an anonymous gift, nothing or the word `anonymous`, in any case |
| `amount` | `25`, `25.50` or `-25.50`, with no currency sign or thousands separator |
| `type` (optional) | `gift`, `donation` or `refund`. Without one, a negative amount is a refund |
| `campaign` (optional) | Any name |
| `currency` (optional) | The same in every row |

Cells are trimmed. Column names, types, currencies and donors that contain `@` ignore the case of A to
Z, while other donors and campaigns have to match exactly. Blank rows below the header, and amounts of
zero, are ignored.

Only the word `anonymous` counts as no donor. Any other, such as `anon` or `Anonymous donor`, is a
name, so all of its gifts are one donor's.

If no column is called just `type`, but one has that in its name, as `Transaction type` does, the last
note warns that only negative amounts count as refunds. Rename the column to have it used. One with any
other name, such as `Kind`, gets no warning, and its refunds count as gifts unless they're negative.

A row that can't be understood stops the run, with its line number. Gifts and refunds together may
come to at most ten trillion.

## The dates

A period is only ever compared with the year before, since giving is seasonal. If it's unfinished, the
earlier one stops at the same date, which is its *cut-off*. The last day of February is compared with
the last day of February, leap year or not.

A date counts as it's written, so a time or a time zone after a `T` or a space is ignored. A refund
counts on the day that it was paid, and not on its gift's, so that both totals match the bank.

`--as-of` can't be later than today, which is the machine's local date. A past day is taken to be
complete, so for an export that was made partway through one, give the day before. If you give today,
its rows count, but it can't finish the period or make a gift overdue.

Without `--as-of`, the file's last date before today is taken on trust, so one that's mistyped can
finish the period. A note warns of that if the file's latest date before it is over 30 days
earlier, and is before the last date on the `Current:` line.

## The steps

A donor's total for a period is their gifts less their refunds in it. Here, "gave" means that the total
is above zero, so the refund of an older gift can outweigh a new one.

| Step | Who is in it |
|-|-|
| New | Gave now, and has no row before this period |
| Returning | Gave now and not in the earlier period, but has a row before this period |
| Gave more, the same, less | Gave in both |
| Lapsed | Gave in the earlier period and not now, and either the period is over, or their gifts that are overdue by the grace come to more than their refunds in the earlier period, up to the cut-off |
| Not overdue yet | The same, but not overdue. It only appears in an unfinished period |
| Refunded later | Would be in one of those two, but their gifts less refunds come to zero or less over the whole earlier period, including the part after the cut-off. Their figures still stop at the cut-off |
| Refunds only | Gave in neither, but was refunded more than they gave |
| Anonymous | Rows with no donor, or with just `anonymous`. Each counts as one donor |
| Nothing in either | Has a total of zero in both periods. It only appears [within a campaign](#campaigns) |

## Large gifts

A donor is *large* if their total in either period is at least ten times the median donor's. The
report sets the largest few aside, and says how income moved without them. If there are other large
donors, they share a row, and another line says how it moved without them all. "Everyone else" has
only the donors who aren't large. Since each anonymous row is a donor, a large anonymous gift and its
refund are two large donors.

Large gifts *hide* the trend if everyone else moved in another direction than income did. Otherwise
they *distort* it if either "Without" line differs from income in its direction, or by five percentage
points or more.

The largest may be steady, or cancel out. So if the trend is hidden, but income keeps its direction
without them, the report looks for the fewest large donors without whom that changes. If `--large`
allows that many, they're set aside instead.

## Campaigns

If the file names any campaigns, the report has a table that divides each step among them. Both there
and in a report on one campaign, **a donor's step comes from all their giving,** and only the amounts
are the campaign's. That has three effects:

- Somebody who moved their gift to another campaign is neither Lapsed nor New. So a campaign's "Gave
  the same" can show a change, and its "Gave more" can show a fall.
- A campaign can show someone as Lapsed whose gift to it isn't overdue yet, or was refunded later,
  because a gift to another is overdue. If it was refunded, they can be gone from the campaign's report
  once the period is over.
- If a gift to one campaign was refunded under another, its donor may have nothing on the whole in
  either period. The whole bridge then has no step for them. Both campaigns show them under *Nothing in
  either*, so that their own steps add up.

### One campaign

`--campaign` gives a campaign a report of its own.

    tmp/bridge sample/gifts.csv --campaign 'Winter shelter'

```
Online income fell by 824.50 (-82.5%).

Campaign: Winter shelter
Earlier: 2024-01-01 to 2024-06-15
Current: 2025-01-01 to 2025-06-15 (unfinished)

                Donors   Change     Total
Earlier income                   1,000.00
  New                0     0.00  1,000.00
  Returning          1   +75.50  1,075.50                        ++
  Gave more          0     0.00  1,075.50
  Gave less          1  -200.00    875.50                     -----
  Lapsed             2  -700.00    175.50  -------------------
Current income          -824.50    175.50

- A donor's step goes by all their giving, and the amounts by this campaign alone.
- Both years stop at the same date. The rest of the earlier period brought in 400.00.
- New means no earlier gift in the file, which begins on 2022-11-28.
```

The name has to match exactly, and `--campaign ''` means the rows with no campaign. It's a bad option
if the whole report's table of campaigns wouldn't list it.

Only the campaign's gifts and refunds count in the amounts, and a donor whose total for it is zero in
both periods isn't counted. Large donors and the median go by those totals too. The dates, and the
notes on them, are still the whole file's.

## The list of donors

`--donors` lists the people behind some steps as CSV, in place of the report.

    tmp/bridge sample/gifts.csv --donors lapsed,not-overdue-yet > tmp/donors.csv

```
donor,step,earlier,current,change,large,lifetime,first_gift,last_gift,last_amount,last_campaign
cyrus@example.org,Lapsed,450.00,0.00,-450.00,no,450.00,2024-01-22,2024-01-22,450.00,Winter shelter
emil@example.org,Lapsed,250.00,0.00,-250.00,no,250.00,2024-02-17,2024-02-17,250.00,Winter shelter
ines@example.org,Not overdue yet,120.00,0.00,-120.00,no,120.00,2024-06-08,2024-06-08,120.00,Food bank
```

**The list names people, and says what each of them gave.** Keep it as safe as the export itself.

`--donors` takes `all`, or some of `new`, `returning`, `gave-more`, `gave-the-same`, `gave-less`,
`lapsed`, `not-overdue-yet`, `refunded-later`, `refunds-only` and `anonymous`, joined by commas. The
report's `Earlier:` and `Current:` lines and its notes go to standard error first. If they can't be
written, there's no list, and the exit code is 3, or 141 for a closed pipe.

| Column | Holds |
|-|-|
| `donor` | The whole name, with an e-mail address's A to Z in lower case. It's empty for each anonymous row |
| `step`, `earlier`, `current`, `change` | Their step, and their part of it |
| `large` | `yes` or `no`, by the median of all the steps, whatever `--large` is |
| `lifetime` | Gifts less refunds |
| `first_gift`, `last_gift` | The dates of their earliest and latest gift, even if it was refunded |
| `last_amount`, `last_campaign` | Those of that latest gift. Of several on one date, it's the largest, and then the campaign that's first by its bytes |

The last five go by all of the donor's rows up to the as-of date, even after a finished period. So
look at `last_gift` before you write to someone who has lapsed. A donor who has only refunds has the
last four empty.

With `--campaign`, the list has the donors of that report, and its `Campaign:` line goes to standard
error too. `earlier`, `current`, `change` and `large` are for the campaign, while the last five still
cover all of the donor's giving. Only `all` includes those in Nothing in either.

Rows go by step, then from the largest change down, whatever its sign, then from the highest
`current` down, and then by their bytes.

A donor or campaign that begins with `=`, `+`, `-`, `@` or `'` gets a `'` before it, so that a
spreadsheet won't run it. Apart from CSV's quotes, nothing else in a name is changed. Unlike the
report, the list keeps any control characters, so send it to a file and not to a terminal.

## Limits

None of these gets a warning. The limits on [time and memory](#time-and-memory) are in the next section.

**In the file**
- A failed or pending payment counts as a gift, since no column for its status is read.
- Rows that are pasted twice count twice, and a file that's cut inside its last cell can read 250.00 as 25.
- Two stray quotes can make one cell of all the rows between them, which are then left out.
- A `refund` is money paid back whatever its sign, so one that reverses another counts as a second.
- Invisible characters count in names, so a no-break space makes another donor or campaign. The table
  of campaigns leaves some of them out, so `--campaign` can refuse a name that it seems to show.
- One stray date, such as 1970-01-01, silences the warning that the file begins or ends too soon, even
  if the earlier period has no rows at all.
- Two stray dates that are close together can finish the period, without the note that one would get.
- A finished period leaves out a gift whose year is mistyped as one in the future.

**In the steps and the list**
- Somebody who made January's gift early, in December, can be Lapsed. Partway through a year, somebody
  who began after last year's cut-off is Returning, even if they've given every month since.
- `last_gift` misses a gift made today, unless `--as-of` is today.
- If the file is overwritten during `--donors`, the last five columns may come from its new rows.
- A repeated option keeps only its last value, so write `--donors new,lapsed`.

## Time and memory

This command makes five years of gifts in date order, with 20.7 million rows (1.85 GB) from two million
donors:

    python3 bench/make_export.py > tmp/export.csv

These runs on it were all timed on one machine, with four cores and AVX-512, and with the file in the
system's cache:

| Options | Output | Time | Memory |
|-|-|-|-|
| `--period 2025` | The report | 0.38 s | 123 MB |
| `--as-of 2025-06-30` | The report | 0.32 s | 105 MB |
| `--period 2025 --campaign General` | One campaign's report | 0.38 s | 136 MB |
| `--period 2025 --donors lapsed` | A list of 310,000 donors | 1.2 s | 264 MB |
| `--period 2025 --donors all` | A list of 1.3 million donors | 1.7 s | 490 MB |

For a file on disk in date order, memory goes by the donors and gifts of the two periods, and not by
the length of the history. That includes the earlier period after its cut-off. It holds for `--donors`
too, which reads the file once more, and only keeps a summary for each donor on the list.

Some input costs more. The figures below come from several machines, so take them as rough.

**More memory**
- The whole file is held in memory if it comes through a pipe, if it has a bad row, or if its header and
  first row come to more than 4 KB.
- With rows of over about 500 bytes, memory grows with the history too. Fifteen years of 540-byte rows
  (1.4 GB) take about 150 MB, or 340 MB for a list.
- The list is sorted in memory. If each of 20 million rows is a donor on it, that takes 5.6 GB and 16 s.
- Names are never shortened, so one very long campaign name widens every line of its table.

**More time**
- A report takes about a third longer with AVX2 than with AVX-512.
- Rows with quotes or spaces around their date, donor, amount, type or currency take about three times
  as long, and so do those near a blank line.
- Without `--as-of`, a file that's out of order may be read twice. One whose quoted cells run over
  several kilobytes and many lines may be read three times, in the same memory.
- Ids that differ only in case share a hash, so 130,000 spellings of one id take 20 s.
- A million tied large donors take about 6 s, which `--large 0` avoids.

## What's proved and what's only tested

A proof covers every input, in any run that finishes, while a test covers the cases that it tries.
`stet prove` checks the proofs, and `stet test --scripts` runs the tests.

These promises are proved of the gifts and refunds that the program has read:

1. **The steps add up to the change in income, to the cent.** Each income is the gifts less the refunds,
   and each step is what a plain sum over its own donors gives. The running totals lead from one income
   to the other, and a step that's left out has no money.
2. **Each donor is counted in just one step,** by [the table of steps](#the-steps), unless they have
   nothing in either period.
3. **Nobody is called lapsed merely because the period is unfinished.** The two periods cover the same
   dates a year apart. Whoever is Lapsed made a gift that's overdue, and has totals that would still be
   a lapse at the period's end, if they had no more rows. This is about all of a donor's giving, and
   [not their gifts to one campaign](#campaigns).
4. **The campaigns add up to the whole, step by step.** Each one's share of a step is the sum of its own
   gifts and refunds. A report on one campaign has the same incomes and amounts as its lines in the whole
   report.
5. **A trend that large gifts hide is never missed, or made up.** Unless `--large` is 0, the verdict is
   *hide* just if the donors who aren't large moved in another direction than income.
6. **The list has just the donors whom the report counts** in the chosen steps, once each, with their own
   step and totals. A step's rows add up to its change, to the cent.

### Where the proofs stop

No proof goes all the way from the file's bytes to the printed page. The promises begin once the rows
have been filed under their donors, and end with the figures, before those are turned into text. Some
stages of reading are proved too, as the next section says, but each by itself. These jobs are only
tested:

| Part | What's only tested |
|-|-|
| The options | Reading them, choosing the as-of date, and warning of a gap before it |
| The file's text | Dividing it into sections, rows and cells, finding the columns, and trimming and unquoting. That a quoted cell's line breaks never bring a sound file into memory, past its first row |
| A row | Matching it to its campaign by name, checking its currency, and making each anonymous row a donor of its own. That the word `anonymous` gives the same whole answer as an empty cell |
| Joining the stages of reading, on all cores | That every row goes through them once, that the plain reader gets each row that's left to it and passes on what it read, and that a bad row stops the run. That older rows are kept for everyone who still seems new once both periods have been read |
| Lapsing | That promise 3 holds between two runs on one file, one during a period and one after it |
| Large gifts | That the fewest who hide the trend are found, when they aren't the largest. Their names and the ties between them. The row for the other large donors, and when it and the second "Without" line are shown |
| The report | Turning the figures into text, which lines the table of campaigns shows and in what order, and the notes |
| One campaign | That its report, its list and the note on the rest of the earlier period are given its figures, and that the table of campaigns is left out |
| The list | Finding each donor's name and rows, the `large` column, the order of the rows, and writing them out. Which exit code it has if its notes are lost |

The tests compare the printed steps, campaigns, large gifts and list with a plain version's on generated
gifts, the vector reader with the plain one on generated files, and the built program with another on
500,000 rows. One campaign's report and list are compared with both plain versions too.

A few rules are checked on every run instead, and stop it if they fail. They are the limit of ten
trillion, that the largest donors are only passed over for some who hide the trend, that a name hasn't
the byte that ends a stored one, and that the filing is closed just once, before anything is added up.
So is each index and sum that isn't proved safe.

### What else is proved

**Overdue gifts**
- While the period is unfinished, a gift is overdue just if its anniversary has come in that period, and
  the days of grace have passed. No gift is overdue until the day of its anniversary is over.
- Every refund in the earlier period, up to the cut-off, counts against the overdue gifts.
- The rows behind the totals in promise 3 are the ones that the finished period would count.

**Large gifts**
- The donors who are set aside have at least ten times the median, and each is there once. They're
  the largest, as many as `--large` allows, or else up to that many who rose most or who fell most.
  Income without them is the whole less theirs.
- Every large donor is counted, and "Everyone else" is the plain sum over the rest. The verdict is
  *distort* just as it's [defined above](#large-gifts).

**One campaign**
- A campaign has a report just if one of its lines in the whole report has money. The rows with no
  campaign only have one if some other row names a campaign.
- A donor is counted just if one of their totals for it isn't zero, with those totals, and in the step
  that all their giving puts them in.
- Its rest of the earlier period, like the whole report's, is its own gifts less refunds there.
- What's proved of the steps' sums, the large donors and the list holds for its totals too.

**The list**
- Of the rows that are found for a donor, in any order, the lifetime is the sum, and the first and last
  gift are real gifts, [chosen as above](#the-list-of-donors).
- The cell that's made of a name never begins with `=`, `+`, `-` or `@`, even inside its quotes.
- Nothing of the list is written until its dates and all its notes have been, and the exit code isn't 0
  if they weren't.

**The stages of reading**
- A date, an amount and its sign are taken as they're written. There are two readers. The fast vector
  one marks any that it can't read for the plain one, and the plain one refuses any that isn't valid.
- Both readers empty a donor's cell just if it's the word `anonymous`.
- A row that has been read is filed under its own date. It's only dropped if it's after the period, or
  if it's outside both periods and isn't from one of the donors whose history is being looked for. The
  list of donors who still seem new, which that search is meant to be given, misses nobody.
- Each name is filed as just one donor, whichever reader reads it, and in whichever case an e-mail
  address is written.
- At each stage of filing, an amount is counted once, and keeps its donor, period and campaign.
- A donor is Returning, and not New, just if a row of theirs from before the period was filed.

## Finding your way in the code

| Job | Where it starts, in src/ |
|-|-|
| The command and its options | main.stet |
| Reading the file on all cores, a section at a time | export.stet and sections.stet |
| Choosing a reader for each row | scanner.stet |
| The vector reader, which finds the cells and reads them a column at a time | marks.stet, columns.stet and block.stet |
| The plain reader, which takes the odd rows and alone says what's wrong with a bad file | plain_reader.stet |
| Filing each gift under its donor, in one of several *ledgers* | intake.stet and ledger.stet |
| Putting each donor in a step, and adding the steps up with masked sums | category.stet, steps.stet and bridge.stet |
| Writing the report and its notes | report.stet and caveats.stet |
| Reading the file again for the list, and writing that | second_reading.stet and listing.stet |

The sections with the two periods are read first. Older rows are all checked, but only looked up if
their donor may still seem new. About a quarter of a report's time is the system copying the file, and
up to a quarter is looking up donors.

A module's tests are beside it. Those of the whole command are in src/main.tests and, by subject, in
src/command/. The plain version that they're compared with is src/model.tests.
