# Notes

## Rules that must always hold
1. The steps add up to the change in income, to the cent.
2. Each step is what a plain, one-donor-at-a-time sum would give.
3. Each donor is in exactly one category in a comparison. It comes from all their giving, and is the
   same under every campaign.
4. Nobody is called lapsed merely because the current period is unfinished. Whoever is Lapsed in an
   unfinished period would still be Lapsed at its end, if they had no more rows. This is about all of
   a donor's giving, even with `--campaign`.
5. The campaigns add up to the whole bridge, step by step. With `--campaign`, the two incomes are
   exactly that campaign's Earlier and Current in the whole report.
6. A row that can't be understood stops the report. It's never skipped or guessed at.
7. Unless `--large` is 0, the report says "hide" just when the donors who aren't large moved in
   another direction than income.
8. For each step that `--donors` chooses, the list has exactly the donors whom the report counts
   there, once each, and their changes add up to that step, to the cent.
9. Writing `Anonymous` in place of an empty donor never changes an answer.
10. If a list's exit code is 0, its dates and all its notes were written too.

## Other rules that a user would notice
**The file**
- A row that has nothing but the donor `Anonymous` is a blank row.

**The report's notes**
- Rows dated today or later play no part in the warning of a gap, and a file with just one earlier
  date gets none.
- The note on a column with `type` in its name is left out if the file has no gifts or refunds.
- With `--campaign`, the note on the rest of the earlier period has all of the campaign's rows there,
  even from donors who aren't counted.

**Campaigns**
- Campaigns are listed from the largest fall to the largest rise. Those with no money in either
  period are left out, and so is the whole table if no row has a campaign.
- `--campaign` takes a name as the file has it, once its cell is trimmed, and not as the table shows
  it. The name is always the next argument, even if that starts with a dash.
- The table doesn't list a campaign whose gifts and refunds cancel out within every step, so
  `--campaign` refuses it. Bad data is reported before a name is refused.

**Large gifts and percentages**
- A large refund counts as a large gift does. The median leaves out donors with nothing in either
  period, and ties for the last large place go by name.
- A change from a total of zero or less has no percentage. If income has one and a "Without" line
  doesn't, or the reverse, large gifts that don't hide the trend count as distorting it.

**The list of donors**
- The words of `--donors` have to match exactly, in case and spaces too. `all` has to stand alone.
- With `--donors`, a standard error that's closed, as by `2>&-`, is one that can't be written. To do
  without the notes, send them to /dev/null.
- A tie between a donor's latest gifts goes by the campaign's own name, before any `'` or quotes are
  added, so no campaign comes first. A tie between the list's rows goes by all that's printed,
  including the line feed.
- The list takes a second reading of the file. If that meets a bad row or misses one of the list's
  donors, the file has been rewritten meanwhile, and counts as one that can't be read.
