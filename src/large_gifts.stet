// Finds the few donors whose gifts are far above the usual, and says whether they hide what
// everyone else did.
import parallel
import ./bridge { Bridge }
import ./category { Category }
import ./donors { Donors }
import ./ledger { Ledger }
import ./money { max_cents }
import ./weights { current_below, donors_between, earlier_below, median_weight, weight, weights_of }

// A large donor gave at least this many times as much as the median donor.
const large_multiple = 10

// Two changes that are this many percentage points apart tell different stories.
const distorting_points = 5

pub data Trend { earlier: Int, current: Int }

fn Trend.direction(self) -> Int { (@current - @earlier).sign() }

// What the large gifts do to the trend that everyone else shows.
pub type Effect = hide | distort | agree

// What the large donors are ranked by.
pub type Measure = size | rise | fall

fn Measure.score(self, donors: Donors, donor: Int) -> Int {
  match self {
    :size => weight(donors, donor)
    :rise => donors.current[donor] - donors.earlier[donor]
    :fall => donors.earlier[donor] - donors.current[donor]
  }
}

// Ranks the donors whose weight is at least `least`, and whose score is above zero.
data Ranking { least: Int, measure: Measure }

// Where a donor is in the books.
pub data Candidate { score: Int, ledger: Size, donor: Size }

// An anonymous donor's name is empty.
pub data LargeDonor {
  name: Text,
  earlier: Int,
  current: Int,
  category: Category,
  candidate: Candidate,
}

// The highest score comes first.
pub data LargeGifts {
  measure: Measure,
  donors: List<LargeDonor>,
  everyone_else: Trend,
  effect: Effect,
}

// Returns none if no donor stands out.
pub fn find(ledgers: [Ledger], bridge: Bridge, max_donors: Size) -> LargeGifts? {
  // Whoever is set aside, large gifts are said to hide the trend just if the donors who aren't
  // large moved in another direction than income did.
  claim if max_donors > 0 and median_weight(bridge.donors) is some(median) {
    earlier = earlier_below(bridge.donors, 10 * median)
    current = current_below(bridge.donors, 10 * median)
    (result?.effect != :hide)
      == ((current < earlier) == (bridge.current < bridge.earlier)
        and (current > earlier) == (bridge.current > bridge.earlier))
  }

  claim if median_weight(bridge.donors) is some(median) {
    if result is some(gifts) {
      ranking = Ranking { least: 10 * median, measure: gifts.measure }
      places = if gifts.measure == :size { max_donors } else { min(gifts.donors.size, max_donors) }
      are_largest(gifts.donors, bridge.donors, ranking, places)
    } else {
      are_largest([], bridge.donors, Ranking { least: 10 * median, measure: :size }, max_donors)
    }
  } else {
    result is none
  }

  claim if result is some(gifts) { gifts.adds_up_to(bridge) }

  // The largest are only passed over for others who hide the trend.
  claim if result is some(gifts) { gifts.measure == :size or gifts.effect == :hide }

  if max_donors == 0 { return none }
  least = large_multiple * try median_weight(bridge.donors)
  largest = set_aside(ledgers, bridge, Ranking { least, measure: :size }, max_donors)
  if largest.donors.is_empty() { return none }

  // The largest may be steady, or cancel out, while others hide the trend.
  if largest.effect != :hide
      and fewest_that_hide(bridge, least) is some((measure, count))
      and count <= max_donors {
    movers = set_aside(ledgers, bridge, Ranking { least, measure }, count)
    if movers.effect != :hide { panic("that many were found to hide the trend") }
    return movers
  }

  largest
}

// If the ordinary donors didn't move as income did, returns which way the large ones pulled it, and
// how few of them have to go to change its direction.
fn fewest_that_hide(bridge: Bridge, least: Int) -> (Measure, Size)? {
  rises = scores_in(bridge.donors, Ranking { least, measure: :rise })
  falls = scores_in(bridge.donors, Ranking { least, measure: :fall })
  ordinary_change = bridge.change() - rises.sum() + falls.sum()
  if ordinary_change.sign() == bridge.change().sign() { return none }

  (measure, scores) = if bridge.change() > ordinary_change {
    (Measure.rise, rises)
  } else {
    (Measure.fall, falls)
  }

  var pull = 0
  for at, score in scores.sorted().reversed() {
    pull += score
    if pull >= bridge.change().abs() { return (measure, at + 1) }
  }

  panic("everyone else pulled the other way, so these make up the whole change")
}

fn scores_in(tallies: [Donors], ranking: Ranking) -> List<Int> {
  candidates_from(tallies, ranking).map(candidate => candidate.score)
}

fn set_aside(ledgers: [Ledger], bridge: Bridge, ranking: Ranking, max_donors: Size) -> LargeGifts {
  require max_donors > 0
  claim are_largest(result.donors, bridge.donors, ranking, max_donors)
  claim result.measure == ranking.measure and result.adds_up_to(bridge)

  donors = largest_donors(ledgers, bridge.donors, ranking, max_donors)
  everyone_else = Trend {
    earlier: bridge.earlier - donors.sum(donor => donor.earlier),
    current: bridge.current - donors.sum(donor => donor.current),
  }

  whole = Trend { earlier: bridge.earlier, current: bridge.current }
  LargeGifts {
    measure: ranking.measure,
    donors,
    everyone_else,
    effect: effect_on(everyone_else, whole),
  }
}

spec fn LargeGifts.adds_up_to(self, bridge: Bridge) -> Bool {
  @everyone_else.earlier + @donors.sum(donor => donor.earlier) == bridge.earlier
    and @everyone_else.current + @donors.sum(donor => donor.current) == bridge.current
    and @effect
      == effect_on(@everyone_else, Trend { earlier: bridge.earlier, current: bridge.current })
}

// Each of these donors is large, and is there once, with their own figures. A large donor is only
// left out if there's no room, and all of these score at least as much.
spec fn are_largest(
  chosen: [LargeDonor],
  tallies: [Donors],
  ranking: Ranking,
  max_donors: Int,
) -> Bool {
  chosen.size <= max_donors
    and (every donor in chosen {
      donor.candidate.is_large(tallies, ranking) and donor.has_own_figures(tallies)
    })
    and every candidate: Candidate {
      times = chosen.count(donor => donor.candidate == candidate)
      times <= 1
        and if times == 0 and candidate.is_large(tallies, ranking) {
          chosen.size == max_donors
            and every donor in chosen { donor.candidate.score >= candidate.score }
        }
    }
}

spec fn Candidate.is_large(self, tallies: [Donors], ranking: Ranking) -> Bool {
  donors = tallies.get(@ledger) else return false
  own = weights_of(donors).get(@donor) else return false
  own >= ranking.least and @score > 0 and match ranking.measure {
    :size => @score == own
    :rise => donors.earlier[@donor] + @score == donors.current[@donor]
    :fall => donors.earlier[@donor] - @score == donors.current[@donor]
  }
}

spec fn LargeDonor.has_own_figures(self, tallies: [Donors]) -> Bool {
  tallies.get(@candidate.ledger) is some(donors)
    and donors.earlier.get(@candidate.donor) is some(earlier)
    and earlier == @earlier
    and donors.current.get(@candidate.donor) is some(current)
    and current == @current
    and donors.categories.get(@candidate.donor) == @category
}

fn largest_donors(
  ledgers: [Ledger],
  tallies: [Donors],
  ranking: Ranking,
  max_donors: Size,
) -> List<LargeDonor> {
  require max_donors > 0
  claim are_largest(result, tallies, ranking, max_donors)

  // It takes a search to find a name, so that's only done for those who could get a place.
  var candidates = candidates_from(tallies, ranking)
  candidates.sort_by_int(candidate => -candidate.score)
  cutoff = candidates.first_items(max_donors).last()?.score else return []
  prove every candidate in candidates.first_items(max_donors) { candidate.score >= cutoff }
  prove candidates.first_items(max_donors).count(candidate => candidate.score >= cutoff)
    == min(max_donors, candidates.size)
  finalists = candidates.filter(candidate => candidate.score >= cutoff)
  var large = ranked(finalists, ledgers, tallies)
  spec all = large
  large.truncate(max_donors)
  prove every candidate: Candidate {
    all.count(donor => donor.candidate == candidate)
      == Int(candidate.is_large(tallies, ranking) and candidate.score >= cutoff)
  }

  prove every donor in all {
    donor.candidate.is_large(tallies, ranking) and donor.candidate.score >= cutoff
  }

  prove every candidate: Candidate {
    if large.count(donor => donor.candidate == candidate)
        < all.count(donor => donor.candidate == candidate) {
      large.size == max_donors and every donor in large { donor.candidate.score >= candidate.score }
    }
  }

  large
}

fn candidates_from(tallies: [Donors], ranking: Ranking) -> List<Candidate> {
  claim every candidate: Candidate {
    result.count_of(candidate) == Int(candidate.is_large(tallies, ranking))
  }

  found = parallel.map(tallies, donors => donors_between(donors, ranking.least, max_cents))
  var candidates = List<Candidate>()
  for ledger, donors in found {
    invariant every candidate: Candidate {
      candidates.count_of(candidate)
        == Int(candidate.ledger < ledger and candidate.is_large(tallies, ranking))
    }

    for at, donor in donors {
      invariant every candidate: Candidate {
        candidates.count_of(candidate)
          == if not candidate.is_large(tallies, ranking) or candidate.ledger > ledger {
            0
          } else if candidate.ledger < ledger {
            1
          } else {
            donors[..at].count_of(candidate.donor)
          }
      }

      score = ranking.measure.score(tallies[ledger], donor)
      if score > 0 { candidates.push(Candidate { score, ledger, donor }) }
    }
  }

  candidates
}

// Ties are settled so that the order of the file's rows doesn't matter.
fn ranked(candidates: [Candidate], ledgers: [Ledger], tallies: [Donors]) -> List<LargeDonor> {
  claim result.size == candidates.size and every donor in result { donor.has_own_figures(tallies) }
  claim every candidate: Candidate {
    result.count(donor => donor.candidate == candidate) == candidates.count_of(candidate)
  }

  claim every j in 0..result.size {
    every i in 0..j { result[i].candidate.score >= result[j].candidate.score }
  }

  var large = candidates.map(candidate => {
    donors = tallies[candidate.ledger]
    LargeDonor {
      name: ledgers[candidate.ledger].donor_name(candidate.donor),
      earlier: donors.earlier[candidate.donor],
      current: donors.current[candidate.donor],
      category: donors.categories[candidate.donor],
      candidate,
    }
  })

  prove large.map(donor => donor.candidate) == candidates
  large.sort_by(donor => (-donor.candidate.score, donor.name[..], donor.earlier, donor.current))
  large
}

fn effect_on(everyone_else: Trend, whole: Trend) -> Effect {
  spec rest_change = everyone_else.current - everyone_else.earlier
  spec whole_change = whole.current - whole.earlier

  // A fall among everyone else is never passed off as a rise or as no change, nor a rise as a fall.
  // Nor are large gifts blamed when both moved the same way.
  claim (result != :hide)
    == ((rest_change < 0) == (whole_change < 0) and (rest_change > 0) == (whole_change > 0))

  // They then distort it if the percentages are five points apart, or if there's only one.
  claim if result != :hide {
    (result == :distort)
      == if everyone_else.earlier > 0 and whole.earlier > 0 {
        100 * (rest_change * whole.earlier - whole_change * everyone_else.earlier).abs()
          >= 5 * everyone_else.earlier * whole.earlier
      } else {
        (everyone_else.earlier > 0) != (whole.earlier > 0)
      }
  }

  if everyone_else.direction() != whole.direction() { return :hide }
  if are_far_apart(everyone_else, whole) { :distort } else { :agree }
}

// Compares the two percentages exactly. If only one trend has a percentage, they're far apart.
fn are_far_apart(a: Trend, b: Trend) -> Bool {
  if a.earlier <= 0 or b.earlier <= 0 { return a.earlier > 0 or b.earlier > 0 }
  gap = i128(a.current) * b.earlier - i128(b.current) * a.earlier
  100 * max(gap, -gap) >= distorting_points * i128(a.earlier) * b.earlier
}
