# Reviews

## 2027-01-08, at 99d566e

No wrong total and no panic was found. There are two small bugs, both about memory.

### What was tried
- About 100,000 runs on 25,000 generated files of up to 300,000 rows, against a new plain version of
  the report (but for its bars), the notes and the list, with and without `--campaign`. They had leap
  days, today, each edge of the grace, ties, refunds across campaigns, odd and very long names, cells
  that look like rows, several orders of rows, and pipes. All agreed.
- About 85,000 files with a byte or two damaged, or cut short. Each was refused or read just as a plain
  reader would.
- A 2.3 GB export, from disk, through a pipe and with a bad last row. It was also replaced, added to,
  cut short and overwritten while in use. Three million donors, in eight styles of id.
- Links, a full disk, the list piped back in, an export twice over, time zones, and the years 0 and 9999.

### Bugs
README.md says that for a file in date order, "memory goes by the donors and gifts of the two periods,
and not by its size". The ticket for `--donors` asks that it not go by the length of the history. So
adding older years should cost no memory. With both inputs below it does, though the answers stay right.

This makes them, as `python3 make.py FIRST_YEAR NOTE_BYTES EXTRA_COLUMNS > export.csv`:

```python
import sys, datetime as t
first, note, extra = map(int, sys.argv[1:])
print("date,donor,amount,note" + "".join(f",Answer to question {i:03} on the donation form" for i in range(extra)))
for d in range(t.date(first, 1, 1).toordinal(), t.date(2026, 1, 1).toordinal()):
    for i in range(500): print(f"{t.date.fromordinal(d)},d{d}.{i}@example.org,10,{'x' * note}{',' * extra}")
```

1. **An export with a long header takes more memory than its whole size.** README.md only allows that
   for a pipe or a file with a bad row.
2. **With rows of about 540 bytes, memory grows with the history.**

| Input | Arguments | File | `--period 2025` | With `--donors lapsed` too |
|-|-|-|-|-|
| A 3.8 KB header, for comparison | `2011 0 85` | 324 MB | 34 MB | 87 MB |
| Bug 1: a 4.3 KB header | `2024 0 95` | 47 MB | 77 MB | 120 MB |
| | `2011 0 95` | 350 MB | **386 MB** | **431 MB** |
| 440-byte rows, for comparison | `2011 400 1` | 1,149 MB | 35 MB | 85 MB |
| Bug 2: 540-byte rows | `2024 500 1` | 189 MB | 37 MB | 84 MB |
| | `2011 500 1` | 1,411 MB | **149 MB** | **336 MB** |

### For the owner to decide
Each of these was seen. They may be what's wanted, but could mislead a user. Rows are
`date,donor,amount,campaign`.

1. **Should rule 4 hold within one campaign?** Take `2024-01-01,ann,5,Roof`, `2024-03-15,ann,500,Food`,
   `2024-08-15,ann,-500,Food`, `2025-06-14,bo,5,Food` and `2025-06-15,bo,5,Food`. `--campaign Food` has
   ann as Lapsed, at -500.00. With `--as-of 2025-12-31` too, it has nobody Lapsed. So that report only
   calls her lapsed while the year is unfinished, which "Refunded later" was added to prevent. She's
   Lapsed both times in the whole report. Likewise, if her Food gift is on 2024-06-15 and isn't refunded,
   Food's report calls her Lapsed on its anniversary, with no grace. Both follow from NOTES.md's first
   open question.
2. **A campaign's step can contradict its name.** With `2024-01-01,ann,500,Food` and
   `2025-01-01,ann,600,Roof`, `--campaign Food --as-of 2025-12-31` explains the whole fall as
   "Gave more, -500.00". That's the same open question. Only README.md explains it, and the printed
   report has no note.
3. **The list can miss a gift made today.** If a lapsed donor has a row dated today, `last_gift` still
   shows her old gift, as the default as-of date is earlier. For a finished period, no note says that a
   row was left out, so she could get a "we miss you" letter.
4. **A file that's overwritten in place during `--donors` can go unnoticed.** A donor's only gift was
   changed from 100 to 900 during the run. Their row had `current` 100.00 and `lifetime` 900.00, and the
   exit code was 0.
5. **Invisible characters count in names.** `ann@x.org` with a no-break space after it is another donor,
   so she's both Lapsed and New. A campaign `Food` that ends in U+200F shows as `Food` in the table, yet
   `--campaign Food` says that the table doesn't list it.
6. **Some faulty exports get no warning.** One that's cut inside its last cell reads 250.00 as 25.
   The other three are named in README.md or NOTES.md: rows that are pasted twice double the income,
   a payment whose `status` is `failed` counts, and two stray dates (2025-12-30 and 2025-12-31, in an
   export that ends in June) finish the year, so that December's donor lapses.
7. **`--donors new --donors lapsed` lists only the lapsed,** without saying so. A repeated `--campaign`
   keeps just the last one too.
8. **Many tied large donors are slow.** With 1.2 million of three million donors tied as the largest, the
   report takes about 6 s, against 0.15 s with `--large 0`.
