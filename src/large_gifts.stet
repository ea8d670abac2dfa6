// Finds the few donors whose gifts are far above the usual, and says whether they hide what
// everyone else did.
import parallel
import sorted/numbers
import ./bridge { Bridge }
import ./category { Category }
import ./donors { Donors }
import ./ledger { Ledger }
import ./money { max_cents }

// A large donor gave at least this many times as much as the median donor.
const large_multiple = 10

// Two changes that are this many percentage points apart tell different stories.
const distorting_points = 5

pub data Trend { earlier: Int, current: Int }

fn Trend.direction(self) -> Int { (@current - @earlier).sign() }

// What the large gifts do to the trend that everyone else shows.
pub type Effect = hide | distort | agree

// An anonymous donor's name is empty.
pub data LargeDonor { name: Text, earlier: Int, current: Int, category: Category }

// The largest donor comes first.
pub data LargeGifts { donors: List<LargeDonor>, everyone_else: Trend, effect: Effect }

// Returns none if no donor stands out.
pub fn find(ledgers: [Ledger], bridge: Bridge, max_donors: Size) -> LargeGifts? {
  large = largest_donors(ledgers, bridge.donors, max_donors)
  if large.is_empty() { return none }

  everyone_else = Trend {
    earlier: bridge.earlier - large.sum(donor => donor.earlier),
    current: bridge.current - large.sum(donor => donor.current),
  }

  whole = Trend { earlier: bridge.earlier, current: bridge.current }
  LargeGifts { donors: large, everyone_else, effect: effect_on(everyone_else, whole) }
}

// This goes by the larger of the two totals and not by the change, since a large gift that's the
// same in both years still waters down everyone else's rise or fall. A large refund counts too.
fn weight(donors: Donors, donor: Int) -> Int {
  max(donors.earlier[donor].abs(), donors.current[donor].abs())
}

// Where a donor is in the books.
data Candidate { weight: Int, ledger: Size, donor: Size }

fn largest_donors(ledgers: [Ledger], tallies: [Donors], max_donors: Size) -> List<LargeDonor> {
  if max_donors == 0 { return [] }
  median = median_weight(tallies) else return []
  var candidates = parallel
    .filled_by(tallies.size, ledger => {
      donors_between(tallies[ledger], large_multiple * median, max_cents)
        .map(donor => Candidate { weight: weight(tallies[ledger], donor), ledger, donor })
    })
    .flatten()

  // It takes a search to find a name, so that's only done for those who could get a place.
  candidates.sort_by_int(candidate => -candidate.weight)
  least = candidates.first_items(max_donors).last()?.weight else return []
  candidates.retain(candidate => candidate.weight >= least)
  var large = candidates.map(candidate => {
    donors = tallies[candidate.ledger]
    LargeDonor {
      name: ledgers[candidate.ledger].donor_name(candidate.donor),
      earlier: donors.earlier[candidate.donor],
      current: donors.current[candidate.donor],
      category: donors.categories[candidate.donor],
    }
  })

  // Ties are settled so that the order of the file's rows doesn't matter.
  large.sort_by(donor => {
    (-max(donor.earlier.abs(), donor.current.abs()), donor.name[..], donor.earlier, donor.current)
  })

  large.truncate(max_donors)
  large
}

// Returns the donors whose weight is from `low` to `high`.
simd fn donors_between(donors: Donors, low: Int, high: Int) -> List<Size> {
  var found = List<Size>()
  for donor in 0..donors.categories.size {
    if (low <= weight(donors, donor)) & (weight(donors, donor) <= high) { found.push(donor) }
  }

  found
}

// Counts the donors whose weight is above zero, and at most `high`.
simd fn count_up_to(donors: Donors, high: Int) -> Int {
  var count = 0
  for donor in 0..donors.categories.size {
    count += Int((0 < weight(donors, donor)) & (weight(donors, donor) <= high))
  }

  count
}

// Leaves out the inactive, and takes the lower of two middle values.
//
// Each ledger has a fair sample of the donors, so the median is nearly always close to the first
// ledger's. Then only the weights around there have to be sorted.
fn median_weight(tallies: [Donors]) -> Int? {
  sample = sorted_weights(tallies.first_items(1), 1, max_cents)
  (some(low), some(high)) = (sample.get(sample.size * 49 / 100), sample.get(sample.size * 51 / 100))
    else return median_between(tallies, 1, max_cents)
  median_between(tallies, low, high) else median_between(tallies, 1, max_cents)
}

// Returns the median if it's from `low` to `high`.
fn median_between(tallies: [Donors], low: Int, high: Int) -> Int? {
  counts =
    parallel.map(tallies, donors => (count_up_to(donors, low - 1), count_up_to(donors, max_cents)))
  middle = (counts.sum(count => count.1) - 1) / 2
  sorted_weights(tallies, low, high).get(middle - counts.sum(count => count.0))
}

fn sorted_weights(tallies: [Donors], low: Int, high: Int) -> List<Int> {
  var weights = parallel
    .map(tallies, donors => {
      donors_between(donors, low, high).map(donor => weight(donors, donor))
    })
    .flatten()

  numbers.sort_ints(edit weights)
  weights
}

fn effect_on(everyone_else: Trend, whole: Trend) -> Effect {
  // A fall among everyone else is never passed off as a rise or as no change, nor a rise as a fall.
  claim if everyone_else.current < everyone_else.earlier and whole.current >= whole.earlier {
    result == :hide
  }

  claim if everyone_else.current > everyone_else.earlier and whole.current <= whole.earlier {
    result == :hide
  }

  if everyone_else.direction() != whole.direction() { return :hide }
  if are_far_apart(everyone_else, whole) { :distort } else { :agree }
}

// Compares the two percentages exactly. If only one trend has a percentage, they're far apart.
fn are_far_apart(a: Trend, b: Trend) -> Bool {
  if a.earlier <= 0 or b.earlier <= 0 { return a.earlier > 0 or b.earlier > 0 }
  gap = i128(a.current) * b.earlier - i128(b.current) * a.earlier
  100 * max(gap, -gap) >= distorting_points * i128(a.earlier) * b.earlier
}
