// Divides the donors' totals among the categories, with masked vector sums.
import ./category { Category }
import ./money { Cents }

// What some donors gave in the two spans, less refunds.
pub data Step { donors: Int = 0, earlier: Int = 0, current: Int = 0 }

pub fn Step.change(self) -> Int { @current - @earlier }

pub fn Step.plus(self, more: Step) -> Step {
  Step {
    donors: @donors + more.donors,
    earlier: @earlier + more.earlier,
    current: @current + more.current,
  }
}

pub const category_count = Category.all.size

// A Step for each category, in their order.
pub type Steps = [Step; category_count]

// Each category has a pass over a block, so a block's 17 KB has to stay in the first-level cache.
// It's also small enough that a sum of its Cents can't overflow.
const block_size = 1024

// The plain version, over the donors in `from..to`.
pub spec fn plain_sum(
  categories: [Category],
  cents: [Cents],
  wanted: Category,
  from: Int,
  to: Int,
) -> Int {
  range_list(from, to).sum(i => if categories.get(i) == wanted { cents.get(i) else 0 } else { 0 })
}

// The three slices are columns, with an item for each donor.
pub fn sum_by_category(categories: [Category], earlier: [Cents], current: [Cents]) -> Steps {
  require earlier.size == categories.size, current.size == categories.size
  claim every at, wanted in Category.all {
    result[at].donors == categories.count(category => category == wanted)
      and result[at].earlier == plain_sum(categories, earlier, wanted, 0, categories.size)
      and result[at].current == plain_sum(categories, current, wanted, 0, categories.size)
  }

  // Each donor, and each cent, is in exactly one step.
  claim result.sum(step => step.donors) == categories.size
  claim result.sum(step => step.earlier) == earlier.sum()
  claim result.sum(step => step.current) == current.sum()

  var steps = [Step {}; category_count], start: Size = 0
  while start < categories.size {
    invariant start <= categories.size
    invariant every at, wanted in Category.all {
      steps[at].donors == categories[..start].count(category => category == wanted)
        and steps[at].earlier == plain_sum(categories, earlier, wanted, 0, start)
        and steps[at].current == plain_sum(categories, current, wanted, 0, start)
    }

    end = min(start + block_size, categories.size)
    for at, wanted in Category.all {
      part = masked_sum(categories, earlier, current, wanted, start, end)
      steps[at].donors += part.donors
      steps[at].earlier += part.earlier
      steps[at].current += part.current
    }

    start = end
  }

  proof categories_share_out(categories, earlier, categories.size)
  proof categories_share_out(categories, current, categories.size)
  prove steps.map(step => step.earlier)
    == Category.all.map(wanted => plain_sum(categories, earlier, wanted, 0, categories.size))
  prove steps.map(step => step.current)
    == Category.all.map(wanted => plain_sum(categories, current, wanted, 0, categories.size))
  steps
}

proof fn categories_share_out(categories: [Category], cents: [Cents], size: Int) {
  require 0 <= size <= categories.size, cents.size == categories.size
  decreases size
  claim Category.all.sum(wanted => plain_sum(categories, cents, wanted, 0, size))
    == cents[..size].sum()
  claim Category.all.sum(wanted => categories[..size].count(category => category == wanted)) == size

  if size > 0 {
    last = size - 1
    categories_share_out(categories, cents, last)
    sum_differs_at(
      Category.all,
      Int(categories[last]),
      wanted => plain_sum(categories, cents, wanted, 0, size),
      wanted => plain_sum(categories, cents, wanted, 0, last),
    )
  }
}

// Comparing a vector of categories with `wanted` gives a mask, which picks the lanes to add.
simd fn masked_sum(
  categories: [Category],
  earlier: [Cents],
  current: [Cents],
  wanted: Category,
  start: Size,
  end: Size,
) -> Step {
  require start <= end <= categories.size, end - start <= block_size
  require earlier.size == categories.size, current.size == categories.size
  claim result.donors == categories[start..end].count(category => category == wanted)
  claim result.earlier == plain_sum(categories, earlier, wanted, start, end)
  claim result.current == plain_sum(categories, current, wanted, start, end)

  var donors = 0, earlier_sum = 0, current_sum = 0
  for i in start..end {
    is_wanted = categories[i] == wanted
    donors += Int(is_wanted)
    earlier_sum += if is_wanted { earlier[i] } else { 0 }
    current_sum += if is_wanted { current[i] } else { 0 }
  }

  Step { donors, earlier: earlier_sum, current: current_sum }
}
