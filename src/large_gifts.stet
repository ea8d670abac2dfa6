// Finds the few donors whose gifts are far above the usual, and says whether they hide what
// everyone else did.
import parallel
import ./bridge { Bridge }
import ./category { Category }
import ./donors { Donors }
import ./ledger { Ledger }
import ./money { max_cents }
import ./weights { donors_between, median_weight, weight }

// A large donor gave at least this many times as much as the median donor.
const large_multiple = 10

// Two changes that are this many percentage points apart tell different stories.
const distorting_points = 5

pub data Trend { earlier: Int, current: Int }

fn Trend.direction(self) -> Int { (@current - @earlier).sign() }

// What the large gifts do to the trend that everyone else shows.
pub type Effect = hide | distort | agree

// An anonymous donor's name is empty.
pub data LargeDonor { name: Text, earlier: Int, current: Int, category: Category }

// The largest donor comes first.
pub data LargeGifts { donors: List<LargeDonor>, everyone_else: Trend, effect: Effect }

// Returns none if no donor stands out.
pub fn find(ledgers: [Ledger], bridge: Bridge, max_donors: Size) -> LargeGifts? {
  large = largest_donors(ledgers, bridge.donors, max_donors)
  if large.is_empty() { return none }

  everyone_else = Trend {
    earlier: bridge.earlier - large.sum(donor => donor.earlier),
    current: bridge.current - large.sum(donor => donor.current),
  }

  whole = Trend { earlier: bridge.earlier, current: bridge.current }
  LargeGifts { donors: large, everyone_else, effect: effect_on(everyone_else, whole) }
}

// Where a donor is in the books.
data Candidate { weight: Int, ledger: Size, donor: Size }

fn largest_donors(ledgers: [Ledger], tallies: [Donors], max_donors: Size) -> List<LargeDonor> {
  if max_donors == 0 { return [] }
  median = median_weight(tallies) else return []
  var candidates = parallel
    .filled_by(tallies.size, ledger => {
      donors_between(tallies[ledger], large_multiple * median, max_cents)
        .map(donor => Candidate { weight: weight(tallies[ledger], donor), ledger, donor })
    })
    .flatten()

  // It takes a search to find a name, so that's only done for those who could get a place.
  candidates.sort_by_int(candidate => -candidate.weight)
  least = candidates.first_items(max_donors).last()?.weight else return []
  candidates.retain(candidate => candidate.weight >= least)
  var large = candidates.map(candidate => {
    donors = tallies[candidate.ledger]
    LargeDonor {
      name: ledgers[candidate.ledger].donor_name(candidate.donor),
      earlier: donors.earlier[candidate.donor],
      current: donors.current[candidate.donor],
      category: donors.categories[candidate.donor],
    }
  })

  // Ties are settled so that the order of the file's rows doesn't matter.
  large.sort_by(donor => {
    (-max(donor.earlier.abs(), donor.current.abs()), donor.name[..], donor.earlier, donor.current)
  })

  large.truncate(max_donors)
  large
}

fn effect_on(everyone_else: Trend, whole: Trend) -> Effect {
  // A fall among everyone else is never passed off as a rise or as no change, nor a rise as a fall.
  claim if everyone_else.current < everyone_else.earlier and whole.current >= whole.earlier {
    result == :hide
  }

  claim if everyone_else.current > everyone_else.earlier and whole.current <= whole.earlier {
    result == :hide
  }

  if everyone_else.direction() != whole.direction() { return :hide }
  if are_far_apart(everyone_else, whole) { :distort } else { :agree }
}

// Compares the two percentages exactly. If only one trend has a percentage, they're far apart.
fn are_far_apart(a: Trend, b: Trend) -> Bool {
  if a.earlier <= 0 or b.earlier <= 0 { return a.earlier > 0 or b.earlier > 0 }
  gap = i128(a.current) * b.earlier - i128(b.current) * a.earlier
  100 * max(gap, -gap) >= distorting_points * i128(a.earlier) * b.earlier
}
