# Notes

## Open questions about the spec
- **Which period does a refund belong to?** The one in which it was paid, so that both totals
  match the bank. It isn't moved back to its gift. A donor with nothing but refunds fits none of
  the spec's five kinds, so those have a step of their own.
- **When has a donor lapsed in an unfinished period?** Only when the date on which they gave last
  year has come round again, and 30 more days have passed (`--grace`). Until then, what's missing
  from them has a step of its own, "Not overdue yet".
- **Which gift does a refund cancel?** The file doesn't say, so the donor gets the benefit of the
  doubt: every refund in the earlier period counts against their overdue gifts. If it was really for
  a recent gift, they show as "Not overdue yet" until that one is overdue too.
- **Which periods are comparable?** The same dates a year apart, since giving is seasonal. A month
  is never compared with the month before it.
- **What is "a few large gifts"?** Gifts are judged by donor, after refunds, so that a gift paid in
  parts counts and a refunded one doesn't. README.md has the thresholds, which are our choice.
  Anonymous rows can't be matched, so a large anonymous gift and its refund are two large donors.

## Rules that must always hold
1. The steps add up to the change in income, to the cent.
2. Each step is what a plain, one-donor-at-a-time sum would give.
3. Each donor is in exactly one category in a comparison, whichever campaigns they gave to.
4. Nobody is called lapsed merely because the current period is unfinished. Whoever is Lapsed in an
   unfinished period would still be Lapsed at its end, if they had no more rows.
5. The campaigns add up to the whole bridge, step by step.
6. A row that can't be understood stops the report. It's never skipped or guessed at.
7. Unless `--large` is 0, the report says "hide" just when the donors who aren't large moved in
   another direction than income.

## Other rules that a user would notice
- A date counts as it's written. Whatever follows it after a `T` or a space is ignored, with any
  time zone. "Today" is the machine's local date, and `--as-of` can't be later than that.
- A past as-of day is taken to be complete. For an export made partway through one, pass the day
  before as `--as-of`. If it's today, its rows count, but it can't finish the period or make a gift
  overdue.
- The last day of February is compared with the last day of February, leap year or not.
- Cells are trimmed. Column names, types, currencies and donors that contain `@` ignore the case of
  A to Z. Other donors and campaigns have to match exactly.
- Blank rows below the header, and amounts of zero, are ignored. Two identical rows are two gifts.
- A refund of an older gift can outweigh a donor's new gifts. They then count as not having given.
- A donor's category comes from all their giving, and is the same under every campaign. So a
  campaign's "Gave the same" can show a change, when somebody moved their gift to another.
- Campaigns are listed from the largest fall to the largest rise. Those with no money in either
  period are left out, and so is the whole table if no row has a campaign.
- A large refund counts as a large gift does. The median leaves out donors with nothing in either
  period, and ties for the last large place go by name.
- A change from a total of zero or less has no percentage. If income has one and a "Without" line
  doesn't, or the reverse, large gifts that don't hide the trend count as distorting it.
