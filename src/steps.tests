import ./money { max_cents }

fn one_at_a_time(categories: [Category], earlier: [Cents], current: [Cents]) -> Steps {
  var steps = [Step {}; category_count]
  for donor, category in categories {
    edit step = steps[Int(category)]
    step.donors += 1
    step.earlier += earlier[donor]
    step.current += current[donor]
  }

  steps
}

test "the masked sums match a plain loop" (donors: List<(Category, Cents, Cents)>) {
  categories = donors.map(donor => donor.0)
  earlier = donors.map(donor => donor.1)
  current = donors.map(donor => donor.2)
  expect sum_by_category(categories, earlier, current)
    == one_at_a_time(categories, earlier, current)
}

test "no donor is lost at the edge of a block, even with the largest totals" {
  size = each(0, 1, block_size - 1, block_size, block_size + 1, 3 * block_size + 37)
  kinds = each(1, category_count)
  categories = List.filled_by(size, i => Category.all[i % kinds])
  earlier = List.filled_by(size, i => Cents(max_cents - i))
  current = List.filled_by(size, i => Cents(i * i - max_cents))
  expect sum_by_category(categories, earlier, current)
    == one_at_a_time(categories, earlier, current)
}
