# Reviews

Each review describes the program as it was then. The second one's two bugs have since been fixed, as
have its points 1 and 6 and the first one's point 2. The owner asks for no change on the rest, which
README.md gives as limits.

## 2027-01-08, at 99d566e

No wrong total and no panic was found. There are two small bugs, both about memory.

### What was tried
- About 100,000 runs on 25,000 generated files of up to 300,000 rows, against a new plain version of
  the report (but for its bars), the notes and the list, with and without `--campaign`. They had leap
  days, today, each edge of the grace, ties, refunds across campaigns, odd and very long names, cells
  that look like rows, several orders of rows, and pipes. All agreed.
- About 85,000 files with a byte or two damaged, or cut short. Each was refused or read just as a plain
  reader would.
- A 2.3 GB export, from disk, through a pipe and with a bad last row. It was also replaced, added to,
  cut short and overwritten while in use. Three million donors, in eight styles of id.
- Links, a full disk, the list piped back in, an export twice over, time zones, and the years 0 and 9999.

### Bugs
README.md says that for a file in date order, "memory goes by the donors and gifts of the two periods,
and not by its size". The ticket for `--donors` asks that it not go by the length of the history. So
adding older years should cost no memory. With both inputs below it does, though the answers stay right.

This makes them, as `python3 make.py FIRST_YEAR NOTE_BYTES EXTRA_COLUMNS > export.csv`:

```python
import sys, datetime as t
first, note, extra = map(int, sys.argv[1:])
print("date,donor,amount,note" + "".join(f",Answer to question {i:03} on the donation form" for i in range(extra)))
for d in range(t.date(first, 1, 1).toordinal(), t.date(2026, 1, 1).toordinal()):
    for i in range(500): print(f"{t.date.fromordinal(d)},d{d}.{i}@example.org,10,{'x' * note}{',' * extra}")
```

1. **An export with a long header takes more memory than its whole size.** README.md only allows that
   for a pipe or a file with a bad row.
2. **With rows of about 540 bytes, memory grows with the history.**

| Input | Arguments | File | `--period 2025` | With `--donors lapsed` too |
|-|-|-|-|-|
| A 3.8 KB header, for comparison | `2011 0 85` | 324 MB | 34 MB | 87 MB |
| Bug 1: a 4.3 KB header | `2024 0 95` | 47 MB | 77 MB | 120 MB |
| | `2011 0 95` | 350 MB | **386 MB** | **431 MB** |
| 440-byte rows, for comparison | `2011 400 1` | 1,149 MB | 35 MB | 85 MB |
| Bug 2: 540-byte rows | `2024 500 1` | 189 MB | 37 MB | 84 MB |
| | `2011 500 1` | 1,411 MB | **149 MB** | **336 MB** |

### For the owner to decide
Each of these was seen. They may be what's wanted, but could mislead a user. Rows are
`date,donor,amount,campaign`.

1. **Should rule 4 hold within one campaign?** Take `2024-01-01,ann,5,Roof`, `2024-03-15,ann,500,Food`,
   `2024-08-15,ann,-500,Food`, `2025-06-14,bo,5,Food` and `2025-06-15,bo,5,Food`. `--campaign Food` has
   ann as Lapsed, at -500.00. With `--as-of 2025-12-31` too, it has nobody Lapsed. So that report only
   calls her lapsed while the year is unfinished, which "Refunded later" was added to prevent. She's
   Lapsed both times in the whole report. Likewise, if her Food gift is on 2024-06-15 and isn't refunded,
   Food's report calls her Lapsed on its anniversary, with no grace. Both follow from NOTES.md's first
   open question.
2. **A campaign's step can contradict its name.** With `2024-01-01,ann,500,Food` and
   `2025-01-01,ann,600,Roof`, `--campaign Food --as-of 2025-12-31` explains the whole fall as
   "Gave more, -500.00". That's the same open question. Only README.md explains it, and the printed
   report has no note.
3. **The list can miss a gift made today.** If a lapsed donor has a row dated today, `last_gift` still
   shows her old gift, as the default as-of date is earlier. For a finished period, no note says that a
   row was left out, so she could get a "we miss you" letter.
4. **A file that's overwritten in place during `--donors` can go unnoticed.** A donor's only gift was
   changed from 100 to 900 during the run. Their row had `current` 100.00 and `lifetime` 900.00, and the
   exit code was 0.
5. **Invisible characters count in names.** `ann@x.org` with a no-break space after it is another donor,
   so she's both Lapsed and New. A campaign `Food` that ends in U+200F shows as `Food` in the table, yet
   `--campaign Food` says that the table doesn't list it.
6. **Some faulty exports get no warning.** One that's cut inside its last cell reads 250.00 as 25.
   The other three are named in README.md or NOTES.md: rows that are pasted twice double the income,
   a payment whose `status` is `failed` counts, and two stray dates (2025-12-30 and 2025-12-31, in an
   export that ends in June) finish the year, so that December's donor lapses.
7. **`--donors new --donors lapsed` lists only the lapsed,** without saying so. A repeated `--campaign`
   keeps just the last one too.
8. **Many tied large donors are slow.** With 1.2 million of three million donors tied as the largest, the
   report takes about 6 s, against 0.15 s with `--large 0`.

## 2027-01-08, second review, at c88f19c

No wrong total and no panic was found. There are two more small bugs. The code is the same as above.

### What was tried
- About 1,200 generated files, against another plain version of the steps, the table of campaigns and
  the list, with and without `--campaign`. Each went through the AVX-512, AVX2 and development builds,
  with `STET_CORES` from 1 to 64. All agreed. They aimed at the program's inner limits: quotes, CR LF and
  cells that look like rows at the 4 MB cuts, amounts around 5,242.88, 254 to 1,500 campaigns, names
  around 32, 56, 64 and 32,768 bytes, 70,000 columns or blank rows, and files that are nearly in order.
- Ten million donors with a known answer, and 300,000 campaigns against the plain version.
- The benchmark's export newest first, with every cell quoted, and with pledges at its end. The report
  and the list of lapsed donors stayed the same, and so did the memory.
- Standard streams that are closed, full, non-blocking or partly read, odd options, a file name that
  isn't UTF-8, and exports with UTF-16, semicolons or bare CRs, which are all refused.

### Bugs
1. **`--donors` can lose its warnings, and still exit with 0.** Take this file:

   ```
   date,donor,amount
   2024-12-01,ann,100
   2025-06-01,bo,5
   ```

   Run it with `--as-of 2025-12-31 --donors lapsed 2>/dev/full`, as when a log's disk is full. It should
   exit with 3: README.md says so "if output was lost", and the ticket for `--donors` sends the notes to
   standard error "so that its warnings aren't lost". It lists ann as Lapsed and exits with 0, and "The
   file ends on 2025-06-01. If it's missing later gifts, donors may only seem lapsed" is gone. A report
   that can't be written does exit with 3.

2. **A donor's message that ends in a line break can make a sound export take more memory than its whole
   size.** The header and the rows are short, unlike those in the first review. The file is on disk and in
   date order, so by README.md its memory should go by the two periods, and be about 19 MB. The answers
   stay right. This makes it, as `python3 make.py FIRST_YEAR break > export.csv`:

   ```python
   import sys, datetime as t
   first, end = int(sys.argv[1]), {"break": "\n", "stop": "."}[sys.argv[2]]
   note = f'"In memory of my mother, who was so well looked after by all of your volunteers last winter{end}"'
   print("date,donor,amount,note")
   for d in range(t.date(first, 1, 1).toordinal(), t.date(2026, 1, 1).toordinal()):
       for i in range(2000): print(f"{t.date.fromordinal(d)},d{d % 30}.{i}@example.org,10,{'' if i % 200 else note}")
   ```

   | Messages end in | Arguments | File | `--period 2025` | With `--donors lapsed` too |
   |-|-|-|-|-|
   | A full stop, for comparison | `2011 stop` | 390 MB | 19 MB | 72 MB |
   | A line break | `2021 break` | 130 MB | 19 MB | 70 MB |
   | | `2011 break` | 390 MB | **411 MB** | **467 MB** |

### For the owner to decide
Each of these was seen, and exits with 0. None breaks a written rule. Rows are `date,donor,amount`.

1. **Refunds can count as gifts.** If the column is called `Transaction type` and not `type`, it's
   ignored, so a `refund` of `100` adds 100.00 to income. No note says which columns were used.
2. **One stray date silences the warning that an export is too short.** A file that begins on 2024-11-01
   warns that it may be missing gifts for 2024. Add `1970-01-01,cy,5`, as some systems write for a missing
   date, and it doesn't. A file with no row at all in the earlier year can go without a warning too.
   Likewise, add `2026-03-04,cy,5` to the file in bug 1, and `--as-of 2025-12-31` calls ann Lapsed with no
   note on where the file ends, and none on the gap.
3. **A gift with a mistyped year can vanish.** A finished period leaves out `2205-03-01,bo,900`, and no
   note says that the file has a date in the future.
4. **Two stray quotes swallow the rows between them.** In a last column of notes, one row has `"For Joe`,
   and a later one has `Sponsored haircut 12"`. That's valid CSV for one long note. Gifts of 510.00 were
   left out, and one of their donors was called Lapsed.
5. **Somebody who gave early is Lapsed, and somebody who never left is Returning.** As of 2025-06-01,
   a donor who gave 100 on 2024-01-02 and again on 2024-12-30 is Lapsed. One who has given every month
   since July 2024 is Returning. So a mid-year report overstates both those lost and those won back.
6. **A donor called `Anonymous` is one person.** Thirty such gifts of 10 became one large New donor, and
   the headline said that large gifts hide the trend. Only an empty cell is anonymous.
7. **A reversed refund counts as a second refund.** A `gift` of `100`, a `refund` of `-100` and a `refund`
   of `100` come to -100.00. Nothing warns that one file's refunds have both signs.
