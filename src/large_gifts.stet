// Finds the few donors whose gifts are far above the usual, and says whether they hide what
// everyone else did.
import sorted/numbers
import ./bridge { Bridge }
import ./donors { Donors }
import ./ledger { Ledger }

// A large donor gave at least this many times as much as the median donor.
const large_multiple = 10

// Two changes that are this many percentage points apart tell different stories.
const distorting_points = 5

pub data Trend { earlier: Int, current: Int }

fn Trend.direction(self) -> Int { (@current - @earlier).sign() }

// What the large gifts do to the trend that everyone else shows.
pub type Effect = hide | distort | agree

// `donors` has positions in the ledger, with the largest donor first.
pub data LargeGifts { donors: List<Size>, everyone_else: Trend, effect: Effect }

// Returns none if no donor stands out.
pub fn find(ledger: Ledger, bridge: Bridge, max_donors: Size) -> LargeGifts? {
  large = largest_donors(ledger, bridge.donors, max_donors)
  if large.is_empty() { return none }

  everyone_else = Trend {
    earlier: bridge.earlier - large.sum(donor => bridge.donors.earlier[donor]),
    current: bridge.current - large.sum(donor => bridge.donors.current[donor]),
  }

  whole = Trend { earlier: bridge.earlier, current: bridge.current }
  LargeGifts { donors: large, everyone_else, effect: effect_on(everyone_else, whole) }
}

// This goes by the larger of the two totals and not by the change, since a large gift that's the
// same in both years still waters down everyone else's rise or fall. A large refund counts too.
fn weight(donors: Donors, donor: Int) -> Int {
  max(donors.earlier[donor].abs(), donors.current[donor].abs())
}

fn largest_donors(ledger: Ledger, donors: Donors, max_donors: Size) -> List<Size> {
  median = median_weight(donors) else return []
  var large = List<Size>()
  for donor in 0..donors.categories.size {
    if weight(donors, donor) >= large_multiple * median { large.push(donor) }
  }

  // Ties are settled so that the order of the file's rows doesn't matter.
  large.sort_by(donor => {
    (-weight(donors, donor), ledger.donor_name(donor), donors.earlier[donor], donors.current[donor])
  })

  large.truncate(max_donors)
  large
}

// Leaves out the inactive, and takes the lower of two middle values.
fn median_weight(donors: Donors) -> Int? {
  var weights = List.filled_by(donors.categories.size, donor => weight(donors, donor))
  weights.retain(each_weight => each_weight > 0)
  if weights.is_empty() { return none }
  numbers.sort_ints(edit weights)
  weights[(weights.size - 1) / 2]
}

fn effect_on(everyone_else: Trend, whole: Trend) -> Effect {
  // A fall among everyone else is never passed off as a rise or as no change, nor a rise as a fall.
  claim if everyone_else.current < everyone_else.earlier and whole.current >= whole.earlier {
    result == :hide
  }

  claim if everyone_else.current > everyone_else.earlier and whole.current <= whole.earlier {
    result == :hide
  }

  if everyone_else.direction() != whole.direction() { return :hide }
  if are_far_apart(everyone_else, whole) { :distort } else { :agree }
}

// Compares the two percentages exactly. If only one trend has a percentage, they're far apart.
fn are_far_apart(a: Trend, b: Trend) -> Bool {
  if a.earlier <= 0 or b.earlier <= 0 { return a.earlier > 0 or b.earlier > 0 }
  gap = i128(a.current) * b.earlier - i128(b.current) * a.earlier
  100 * max(gap, -gap) >= distorting_points * i128(a.earlier) * b.earlier
}
