Online income rose by 1,520.50 (+77.6%).
Large gifts hide the broader trend.
Without the largest donor, income fell by 979.50 (-50.0%).

Earlier: 2024-01-01 to 2024-06-15
Current: 2025-01-01 to 2025-06-15 (unfinished)

                   Donors     Change     Total
Earlier income                        1,960.00
  New                   2  +2,540.00  4,500.00  +++++++++++++++++++++++
  Returning             1     +75.50  4,575.50                         +
  Gave more             1     +60.00  4,635.50                         +
  Gave the same         1       0.00  4,635.50
  Gave less             2    -350.00  4,285.50                       ---
  Lapsed                2    -700.00  3,585.50                 ------
  Not overdue yet       1    -120.00  3,465.50                -
  Anonymous             2     +15.00  3,480.50                +
Current income             +1,520.50  3,480.50

By campaign         Earlier   Current     Change
Winter shelter     1,000.00    175.50    -824.50
  Returning            0.00     75.50     +75.50
  Gave less          300.00    100.00    -200.00
  Lapsed             700.00      0.00    -700.00
Food bank            960.00  3,305.00  +2,345.00
  New                  0.00  2,540.00  +2,540.00
  Gave more          200.00    260.00     +60.00
  Gave the same      120.00    120.00       0.00
  Gave less          500.00    350.00    -150.00
  Not overdue yet    120.00      0.00    -120.00
  Anonymous           20.00     35.00     +15.00

Large gifts     Earlier   Current     Change
  oak-trust        0.00  2,500.00  +2,500.00  New
Everyone else  1,960.00    980.50    -979.50

- Both years stop at the same date. The rest of the earlier period brought in 400.00.
- Not overdue yet: last year's gift hasn't been repeated, but is under 30 days late.
- New means no earlier gift in the file, which begins on 2022-11-28.
