// Says how large each donor is, decides from the median who counts as large, and adds up the rest.
import parallel
import sorted/numbers
import ./donors { Donors }
import ./money { Cents, max_cents }
import ./sums { same_terms }

// This goes by the larger of the two totals and not by the change, since a large gift that's the
// same in both years still waters down everyone else's rise or fall. A large refund counts too.
pub fn weight(donors: Donors, donor: Int) -> Int {
  max(donors.earlier[donor].abs(), donors.current[donor].abs())
}

pub spec fn weights_of(donors: Donors) -> [Int] {
  opaque

  claim result.size == donors.categories.size
  claim every donor, own in result {
    own == max(donors.earlier[donor].abs(), donors.current[donor].abs())
  }

  range_list(0, donors.categories.size)
    .map(donor => max(donors.earlier[donor].abs(), donors.current[donor].abs()))
}

// Returns the donors whose weight is from `low` to `high`.
pub simd fn donors_between(donors: Donors, low: Int, high: Int) -> List<Size> {
  spec weights = weights_of(donors)
  claim every donor: Size {
    result.count_of(donor) == Int(donor < weights.size and low <= weights[donor] <= high)
  }

  claim result.map(donor => weights.get(donor) else 0) == weights.filter(own => low <= own <= high)

  var found = List<Size>()
  for donor in 0..donors.categories.size {
    invariant every other: Size {
      found.count_of(other) == Int(other < donor and low <= weights[other] <= high)
    }

    if (low <= weight(donors, donor)) & (weight(donors, donor) <= high) { found.push(donor) }
  }

  found
}

pub spec fn count_from(tallies: [Donors], limit: Int) -> Int {
  tallies.sum(donors => weights_of(donors).count(own => own >= limit))
}

// What the donors whose weight is below `limit` gave in each span, less refunds.
pub spec fn earlier_below(tallies: [Donors], limit: Int) -> Int {
  tallies.sum(donors => sum_below(donors, donors.earlier, limit))
}

pub spec fn current_below(tallies: [Donors], limit: Int) -> Int {
  tallies.sum(donors => sum_below(donors, donors.current, limit))
}

spec fn sum_below(donors: Donors, cents: [Cents], limit: Int) -> Int {
  range_list(0, cents.size).sum(donor => part_below(donors, cents, limit, donor))
}

spec fn part_below(donors: Donors, cents: [Cents], limit: Int, donor: Int) -> Int {
  if weights_of(donors).get(donor) is some(own) and own < limit {
    cents.get(donor) else 0
  } else {
    0
  }
}

pub proof fn all_are_below(tallies: [Donors], limit: Int) {
  require every donors in tallies {
    every own in weights_of(donors) { own < limit }
  }

  decreases tallies.size
  claim earlier_below(tallies, limit) == tallies.sum(donors => donors.earlier.sum())
  claim current_below(tallies, limit) == tallies.sum(donors => donors.current.sum())

  if tallies.last() is some(last) {
    all_are_below(tallies[..tallies.size - 1], limit)
    prove sum_below(last, last.earlier, limit) == last.earlier.sum()
    prove sum_below(last, last.current, limit) == last.current.sum()
  }
}

// A large donor gave at least this many times as much as the median donor.
const large_multiple = 10

// Returns the least weight that makes a donor large, or none if nobody has any.
pub fn large_limit(tallies: [Donors]) -> Int? { large_multiple * try median_weight(tallies) }

pub inline fn is_large(donors: Donors, donor: Int, limit: Int) -> Bool {
  weight(donors, donor) >= limit
}

// How many donors are large, and what all the others gave.
pub data Split { large_count: Int = 0, earlier: Int = 0, current: Int = 0 }

pub fn split_at(tallies: [Donors], limit: Int) -> Split {
  claim result.large_count == count_from(tallies, limit)
  claim result.earlier == earlier_below(tallies, limit)
  claim result.current == current_below(tallies, limit)

  parts = parallel.map(tallies, donors => split_ledger(donors, limit))
  Split {
    large_count: parts.sum(part => part.large_count),
    earlier: parts.sum(part => part.earlier),
    current: parts.sum(part => part.current),
  }
}

fn split_ledger(donors: Donors, limit: Int) -> Split {
  claim result.large_count == weights_of(donors).count(own => own >= limit)
  claim result.earlier == sum_below(donors, donors.earlier, limit)
  claim result.current == sum_below(donors, donors.current, limit)

  var split = Split {}
  for donor in 0..donors.categories.size {
    if is_large(donors, donor, limit) {
      split.large_count += 1
    } else {
      split.earlier += donors.earlier[donor]
      split.current += donors.current[donor]
    }
  }

  split
}

// Counts the donors whose weight is above zero, and at most `high`.
simd fn count_up_to(donors: Donors, high: Int) -> Int {
  claim result == weights_of(donors).count(own => 0 < own <= high)

  var count = 0
  for donor in 0..donors.categories.size {
    count += Int((0 < weight(donors, donor)) & (weight(donors, donor) <= high))
  }

  count
}

// The same for all the ledgers.
pub spec fn rank(tallies: [Donors], high: Int) -> Int {
  tallies.sum(donors => weights_of(donors).count(own => 0 < own <= high))
}

// It leaves out the inactive, and is the lower of two middle values.
pub spec fn is_median(tallies: [Donors], median: Int) -> Bool {
  2 * rank(tallies, median - 1) < rank(tallies, max_cents) <= 2 * rank(tallies, median)
}

// Each ledger has a fair sample of the donors, so the median is nearly always close to the first
// ledger's. Then only the weights around there have to be sorted.
pub fn median_weight(tallies: [Donors]) -> Int? {
  claim if result is some(median) {
    is_median(tallies, median)
  } else {
    rank(tallies, max_cents) == 0
  }

  sample = sorted_weights(tallies.first_items(1), 1, max_cents)
  (some(low), some(high)) = (sample.get(sample.size * 49 / 100), sample.get(sample.size * 51 / 100))
    else return median_between(tallies, 1, max_cents)
  median_between(tallies, low, high) else median_between(tallies, 1, max_cents)
}

// Returns the median if it's from `low` to `high`.
fn median_between(tallies: [Donors], low: Int, high: Int) -> Int? {
  require low > 0
  claim if result is some(median) { is_median(tallies, median) }
  claim if result is none and low == 1 and high == max_cents { rank(tallies, max_cents) == 0 }

  counts =
    parallel.map(tallies, donors => (count_up_to(donors, low - 1), count_up_to(donors, max_cents)))
  (below, active) = (counts.sum(count => count.0), counts.sum(count => count.1))
  prove below == rank(tallies, low - 1) and active == rank(tallies, max_cents)
  if active == 0 { return none }

  weights = sorted_weights(tallies, low, high)
  at = (active - 1) / 2 - below
  median = try weights.get(at)
  proof ranks_in_sorted(weights, at)
  median
}

proof fn ranks_in_sorted(weights: [Int], at: Int) {
  spec middle = weights[at]

  require 0 <= at < weights.size, every i in 1..weights.size { weights[i - 1] <= weights[i] }

  claim weights.count(own => own <= middle - 1) <= at < weights.count(own => own <= middle)
}

fn sorted_weights(tallies: [Donors], low: Int, high: Int) -> List<Int> {
  require low > 0
  claim every i in 1..result.size { result[i - 1] <= result[i] }
  claim every own in result { low <= own <= high }
  claim every limit in low - 1..=high {
    result.count(own => own <= limit) == rank(tallies, limit) - rank(tallies, low - 1)
  }

  parts = parallel.map(tallies, donors => weights_between(donors, low, high))
  var weights = parts.flatten()
  prove every limit in low - 1..=high {
    weights.count(own => own <= limit) == rank(tallies, limit) - rank(tallies, low - 1)
  } by {
    counts_add_up(tallies, parts, low, high, limit)
  }

  numbers.sort_ints(edit weights)
  weights
}

fn weights_between(donors: Donors, low: Int, high: Int) -> List<Int> {
  claim result == weights_of(donors).filter(own => low <= own <= high)

  donors_between(donors, low, high).map(donor => weight(donors, donor))
}

proof fn counts_add_up(tallies: [Donors], parts: [List<Int>], low: Int, high: Int, limit: Int) {
  require 0 <= low - 1 <= limit <= high, parts.size == tallies.size
  require every at, part in parts {
    part == weights_of(tallies[at]).filter(own => low <= own <= high)
  }

  decreases parts.size
  claim parts.flat_map(part => part).count(own => own <= limit)
    == rank(tallies, limit) - rank(tallies, low - 1)

  if parts.size > 0 {
    last = parts.size - 1
    counts_add_up(tallies[..last], parts[..last], low, high, limit)
  }
}
