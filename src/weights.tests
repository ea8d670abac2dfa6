import ./category { Category }
import ./money { Cents }

test "the median is that of one sorted list, however the donors are dealt" (
  ledgers: List<List<(i8, i8)>>,
) {
  tallies = ledgers.map(totals => Donors {
    categories: totals.map(_ => Category.inactive),
    earlier: totals.map(total => Cents(total.0)),
    current: totals.map(total => Cents(total.1)),
  })

  weights = ledgers.flatten()
    .map(total => max(Int(total.0).abs(), Int(total.1).abs()))
    .filter(each_weight => each_weight > 0)
    .sorted()
  expect median_weight(tallies) == weights.get((weights.size - 1) / 2)
}
