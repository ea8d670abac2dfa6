// Finds the few donors whose gifts are far above the usual, and says whether they hide what
// everyone else did.
import parallel
import ./bridge { Bridge }
import ./category { Category }
import ./donors { Donors }
import ./ledger { Ledger }
import ./money { max_cents }
import ./weights { donors_between, median_weight, weight, weights_of }

// A large donor gave at least this many times as much as the median donor.
const large_multiple = 10

// Two changes that are this many percentage points apart tell different stories.
const distorting_points = 5

pub data Trend { earlier: Int, current: Int }

fn Trend.direction(self) -> Int { (@current - @earlier).sign() }

// What the large gifts do to the trend that everyone else shows.
pub type Effect = hide | distort | agree

// Where a donor is in the books.
pub data Candidate { weight: Int, ledger: Size, donor: Size }

// An anonymous donor's name is empty.
pub data LargeDonor {
  name: Text,
  earlier: Int,
  current: Int,
  category: Category,
  candidate: Candidate,
}

// The largest donor comes first.
pub data LargeGifts { donors: List<LargeDonor>, everyone_else: Trend, effect: Effect }

// Returns none if no donor stands out.
pub fn find(ledgers: [Ledger], bridge: Bridge, max_donors: Size) -> LargeGifts? {
  claim if median_weight(bridge.donors) is some(median) {
    if result is some(gifts) {
      are_largest(gifts.donors, bridge.donors, 10 * median, max_donors)
    } else {
      are_largest([], bridge.donors, 10 * median, max_donors)
    }
  } else {
    result is none
  }

  claim if result is some(gifts) {
    gifts.everyone_else.earlier + gifts.donors.sum(donor => donor.earlier) == bridge.earlier
      and gifts.everyone_else.current + gifts.donors.sum(donor => donor.current) == bridge.current
      and gifts.effect == effect_on(gifts.everyone_else, Trend {
        earlier: bridge.earlier,
        current: bridge.current,
      })
  }

  if max_donors == 0 { return none }
  least = large_multiple * try median_weight(bridge.donors)
  large = largest_donors(ledgers, bridge.donors, least, max_donors)
  if large.is_empty() { return none }

  everyone_else = Trend {
    earlier: bridge.earlier - large.sum(donor => donor.earlier),
    current: bridge.current - large.sum(donor => donor.current),
  }

  whole = Trend { earlier: bridge.earlier, current: bridge.current }
  LargeGifts { donors: large, everyone_else, effect: effect_on(everyone_else, whole) }
}

// Each of these donors is large, and is there once, with their own figures. A large donor is only
// left out if there's no room, and all of these are at least as large.
spec fn are_largest(chosen: [LargeDonor], tallies: [Donors], least: Int, max_donors: Int) -> Bool {
  chosen.size <= max_donors
    and (every donor in chosen {
      donor.candidate.is_large(tallies, least) and donor.has_own_figures(tallies)
    })
    and every candidate: Candidate {
      times = chosen.count(donor => donor.candidate == candidate)
      times <= 1
        and if times == 0 and candidate.is_large(tallies, least) {
          chosen.size == max_donors
            and every donor in chosen { donor.candidate.weight >= candidate.weight }
        }
    }
}

spec fn Candidate.is_large(self, tallies: [Donors], least: Int) -> Bool {
  tallies.get(@ledger) is some(donors)
    and weights_of(donors).get(@donor) == @weight
    and @weight >= least
}

spec fn LargeDonor.has_own_figures(self, tallies: [Donors]) -> Bool {
  tallies.get(@candidate.ledger) is some(donors)
    and donors.earlier.get(@candidate.donor) is some(earlier)
    and earlier == @earlier
    and donors.current.get(@candidate.donor) is some(current)
    and current == @current
    and donors.categories.get(@candidate.donor) == @category
}

fn largest_donors(
  ledgers: [Ledger],
  tallies: [Donors],
  least: Int,
  max_donors: Size,
) -> List<LargeDonor> {
  require max_donors > 0
  claim are_largest(result, tallies, least, max_donors)

  // It takes a search to find a name, so that's only done for those who could get a place.
  var candidates = candidates_from(tallies, least)
  candidates.sort_by_int(candidate => -candidate.weight)
  cutoff = candidates.first_items(max_donors).last()?.weight else return []
  prove every candidate in candidates.first_items(max_donors) { candidate.weight >= cutoff }
  prove candidates.first_items(max_donors).count(candidate => candidate.weight >= cutoff)
    == min(max_donors, candidates.size)
  finalists = candidates.filter(candidate => candidate.weight >= cutoff)
  var large = ranked(finalists, ledgers, tallies)
  spec all = large
  large.truncate(max_donors)
  prove every candidate: Candidate {
    all.count(donor => donor.candidate == candidate)
      == Int(candidate.is_large(tallies, least) and candidate.weight >= cutoff)
  }

  prove every donor in all {
    donor.candidate.is_large(tallies, least) and donor.candidate.weight >= cutoff
  }

  prove every candidate: Candidate {
    if large.count(donor => donor.candidate == candidate)
        < all.count(donor => donor.candidate == candidate) {
      large.size == max_donors
        and every donor in large { donor.candidate.weight >= candidate.weight }
    }
  }

  large
}

fn candidates_from(tallies: [Donors], least: Int) -> List<Candidate> {
  claim every candidate: Candidate {
    result.count_of(candidate) == Int(candidate.is_large(tallies, least))
  }

  found = parallel.map(tallies, donors => donors_between(donors, least, max_cents))
  var candidates = List<Candidate>()
  for ledger, donors in found {
    invariant every candidate: Candidate {
      candidates.count_of(candidate)
        == Int(candidate.ledger < ledger and candidate.is_large(tallies, least))
    }

    for at, donor in donors {
      invariant every candidate: Candidate {
        candidates.count_of(candidate)
          == if not candidate.is_large(tallies, least) or candidate.ledger > ledger {
            0
          } else if candidate.ledger < ledger {
            1
          } else {
            donors[..at].count_of(candidate.donor)
          }
      }

      candidates.push(Candidate { weight: weight(tallies[ledger], donor), ledger, donor })
    }
  }

  candidates
}

// Ties are settled so that the order of the file's rows doesn't matter.
fn ranked(candidates: [Candidate], ledgers: [Ledger], tallies: [Donors]) -> List<LargeDonor> {
  claim result.size == candidates.size and every donor in result { donor.has_own_figures(tallies) }
  claim every candidate: Candidate {
    result.count(donor => donor.candidate == candidate) == candidates.count_of(candidate)
  }

  claim every j in 0..result.size {
    every i in 0..j { result[i].candidate.weight >= result[j].candidate.weight }
  }

  var large = candidates.map(candidate => {
    donors = tallies[candidate.ledger]
    LargeDonor {
      name: ledgers[candidate.ledger].donor_name(candidate.donor),
      earlier: donors.earlier[candidate.donor],
      current: donors.current[candidate.donor],
      category: donors.categories[candidate.donor],
      candidate,
    }
  })

  prove large.map(donor => donor.candidate) == candidates
  large.sort_by(donor => (-donor.candidate.weight, donor.name[..], donor.earlier, donor.current))
  large
}

fn effect_on(everyone_else: Trend, whole: Trend) -> Effect {
  spec rest_change = everyone_else.current - everyone_else.earlier
  spec whole_change = whole.current - whole.earlier

  // A fall among everyone else is never passed off as a rise or as no change, nor a rise as a fall.
  // Nor are large gifts blamed when both moved the same way.
  claim (result != :hide)
    == ((rest_change < 0) == (whole_change < 0) and (rest_change > 0) == (whole_change > 0))

  // They then distort it if the percentages are five points apart, or if there's only one.
  claim if result != :hide {
    (result == :distort)
      == if everyone_else.earlier > 0 and whole.earlier > 0 {
        100 * (rest_change * whole.earlier - whole_change * everyone_else.earlier).abs()
          >= 5 * everyone_else.earlier * whole.earlier
      } else {
        (everyone_else.earlier > 0) != (whole.earlier > 0)
      }
  }

  if everyone_else.direction() != whole.direction() { return :hide }
  if are_far_apart(everyone_else, whole) { :distort } else { :agree }
}

// Compares the two percentages exactly. If only one trend has a percentage, they're far apart.
fn are_far_apart(a: Trend, b: Trend) -> Bool {
  if a.earlier <= 0 or b.earlier <= 0 { return a.earlier > 0 or b.earlier > 0 }
  gap = i128(a.current) * b.earlier - i128(b.current) * a.earlier
  100 * max(gap, -gap) >= distorting_points * i128(a.earlier) * b.earlier
}
