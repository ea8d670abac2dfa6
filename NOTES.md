# Notes

## Open questions about the spec
- **Which period does a refund belong to?** The one in which it was paid, so that both totals
  match the bank. It isn't moved back to its gift. A donor with nothing but refunds fits none of
  the spec's five kinds, so those have a step of their own.
- **When has a donor lapsed in an unfinished period?** Only when the date on which they gave last
  year has come round again, and 30 more days have passed (`--grace`). Until then, what's missing
  from them has a step of its own, "Not overdue yet".
- **Which periods are comparable?** The same dates a year apart, since giving is seasonal. A month
  is never compared with the month before it.
- **What is "a few large gifts"?** Gifts are judged by donor, after refunds, so that a gift paid in
  parts counts and a refunded one doesn't. README.md has the thresholds, which are our choice.

## Rules that must always hold
1. The steps add up to the change in income, to the cent.
2. Each step is what a plain, one-donor-at-a-time sum would give.
3. Each donor is in exactly one category in a comparison, whichever campaigns they gave to.
4. Nobody is called lapsed merely because the current period is unfinished.
5. The campaigns add up to the whole bridge, step by step.
6. A row that can't be understood stops the report. It's never skipped or guessed at.
7. If a few large gifts hide what everyone else did, the report says so.
