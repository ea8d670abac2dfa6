// Finds the few donors whose gifts are far above the usual, and says whether they hide what
// everyone else did.
import parallel
import ./bridge { Bridge }
import ./category { Category }
import ./donors { Donors }
import ./ledger { Ledger }
import ./money { max_cents }
import ./weights {
  count_from, current_below, donors_between, earlier_below, large_limit, median_weight, split_at,
  weight, weights_of,
}

// Two changes that are this many percentage points apart tell different stories.
const distorting_points = 5

pub data Trend { earlier: Int, current: Int }

fn Trend.change(self) -> Int { @current - @earlier }

fn Trend.direction(self) -> Int { @change().sign() }

// What the large gifts do to the trend that everyone else shows.
pub type Effect = hide | distort | agree

// What the large donors are ranked by.
pub type Measure = size | rise | fall

fn Measure.score(self, donors: Donors, donor: Int) -> Int {
  match self {
    :size => weight(donors, donor)
    :rise => donors.current[donor] - donors.earlier[donor]
    :fall => donors.earlier[donor] - donors.current[donor]
  }
}

// Ranks the donors whose weight is at least `least`, and whose score is above zero.
data Ranking { least: Int, measure: Measure }

// Where a donor is in the books.
pub data Candidate { score: Int, ledger: Size, donor: Size }

// An anonymous donor's name is empty.
pub data LargeDonor {
  name: Text,
  earlier: Int,
  current: Int,
  category: Category,
  candidate: Candidate,
}

// The few large donors that the report names, from the highest score down, and income without them.
pub data SetAside { measure: Measure, donors: List<LargeDonor>, remainder: Trend }

pub data LargeGifts {
  few: SetAside,
  large_count: Int,      // This includes those who aren't set aside.
  everyone_else: Trend,  // The donors who aren't large.
  effect: Effect,
}

// Returns what the large donors who aren't set aside gave, if there are any.
pub fn LargeGifts.other_large(self) -> Trend? {
  if @large_count == @few.donors.size { return none }
  Trend {
    earlier: @few.remainder.earlier - @everyone_else.earlier,
    current: @few.remainder.current - @everyone_else.current,
  }
}

// Returns none if no donor stands out.
pub fn find(ledgers: [Ledger], bridge: Bridge, max_donors: Size) -> LargeGifts? {
  spec income = Trend { earlier: bridge.earlier, current: bridge.current }

  // Whoever is set aside, large gifts are said to hide the trend just if the donors who aren't
  // large moved in another direction than income did.
  claim if max_donors > 0 and median_weight(bridge.donors) is some(median) {
    earlier = earlier_below(bridge.donors, 10 * median)
    current = current_below(bridge.donors, 10 * median)
    (result?.effect != :hide)
      == ((current < earlier) == (bridge.current < bridge.earlier)
        and (current > earlier) == (bridge.current > bridge.earlier))
  }

  claim if median_weight(bridge.donors) is some(median) {
    if result is some(gifts) {
      few = gifts.few
      places = if few.measure == :size { max_donors } else { min(few.donors.size, max_donors) }
      are_largest(
        few.donors,
        bridge.donors,
        Ranking { least: 10 * median, measure: few.measure },
        places,
      )
        and gifts.large_count == count_from(bridge.donors, 10 * median)
        and gifts.everyone_else.earlier == earlier_below(bridge.donors, 10 * median)
        and gifts.everyone_else.current == current_below(bridge.donors, 10 * median)
    } else {
      are_largest([], bridge.donors, Ranking { least: 10 * median, measure: :size }, max_donors)
    }
  } else {
    result is none
  }

  claim if result is some(gifts) { gifts.few.adds_up_to(bridge) }

  // The largest are only passed over for others who hide the trend.
  claim if result is some(gifts) and gifts.few.measure != :size {
    gifts.effect == :hide and effect_on(gifts.few.remainder, income) == :hide
  }

  // The picture is only said to be the same if it's so without the few, and without them all.
  claim if result is some(gifts) {
    (gifts.effect == :agree)
      == (effect_on(gifts.few.remainder, income) == :agree
        and effect_on(gifts.everyone_else, income) == :agree)
  }

  if max_donors == 0 { return none }
  least = try large_limit(bridge.donors)
  var few = set_aside(ledgers, bridge, Ranking { least, measure: :size }, max_donors)
  if few.donors.is_empty() {
    proof nobody_is_large(bridge.donors, least)
    proof weights.all_are_below(bridge.donors, least)
    return none
  }

  split = split_at(bridge.donors, least)
  everyone_else = Trend { earlier: split.earlier, current: split.current }
  whole = Trend { earlier: bridge.earlier, current: bridge.current }

  // The largest may be steady, or cancel out, while others hide the trend.
  if everyone_else.direction() != whole.direction()
      and few.remainder.direction() == whole.direction() {
    ranking = Ranking {
      least,
      measure: if whole.change() > everyone_else.change() { :rise } else { :fall },
    }

    count = fewest_that_hide(bridge, ranking)
    if count <= max_donors {
      few = set_aside(ledgers, bridge, ranking, count)
      if few.remainder.direction() == whole.direction() {
        panic("that many were found to hide the trend")
      }
    }
  }

  effect = verdict(effect_on(everyone_else, whole), effect_on(few.remainder, whole))
  LargeGifts { few, large_count: split.large_count, everyone_else, effect }
}

proof fn nobody_is_large(tallies: [Donors], least: Int) {
  require least > 0, are_largest([], tallies, Ranking { least, measure: :size }, 1)
  claim every donors in tallies {
    every own in weights_of(donors) { own < least }
  }

  prove every ledger in 0..tallies.size {
    every donor in 0..weights_of(tallies[ledger]).size {
      weights_of(tallies[ledger])[donor] < least
    }
  } by {
    candidate = Candidate { score: weights_of(tallies[ledger])[donor], ledger, donor }
    prove not candidate.is_large(tallies, Ranking { least, measure: :size })
  }
}

// What's left without a few may turn on the other large donors, so it can't show a hidden trend.
table verdict(of_all: Effect, of_few: Effect) -> Effect {
  :hide  | _      => :hide
  :agree | :agree => :agree
  _      | _      => :distort
}

// Returns how few of the large donors who pulled income away from everyone else's direction have to
// go to change it.
fn fewest_that_hide(bridge: Bridge, ranking: Ranking) -> Size {
  scores = candidates_from(bridge.donors, ranking).map(candidate => candidate.score)
  var pull = 0
  for at, score in scores.sorted().reversed() {
    pull += score
    if pull >= bridge.change().abs() { return at + 1 }
  }

  panic("everyone else pulled the other way, so these make up the whole change")
}

fn set_aside(ledgers: [Ledger], bridge: Bridge, ranking: Ranking, max_donors: Size) -> SetAside {
  require max_donors > 0
  claim are_largest(result.donors, bridge.donors, ranking, max_donors)
  claim result.measure == ranking.measure and result.adds_up_to(bridge)

  donors = largest_donors(ledgers, bridge.donors, ranking, max_donors)
  remainder = Trend {
    earlier: bridge.earlier - donors.sum(donor => donor.earlier),
    current: bridge.current - donors.sum(donor => donor.current),
  }

  SetAside { measure: ranking.measure, donors, remainder }
}

spec fn SetAside.adds_up_to(self, bridge: Bridge) -> Bool {
  @remainder.earlier + @donors.sum(donor => donor.earlier) == bridge.earlier
    and @remainder.current + @donors.sum(donor => donor.current) == bridge.current
}

// Each of these donors is large, and is there once, with their own figures. A large donor is only
// left out if there's no room, and all of these score at least as much.
spec fn are_largest(
  chosen: [LargeDonor],
  tallies: [Donors],
  ranking: Ranking,
  max_donors: Int,
) -> Bool {
  chosen.size <= max_donors
    and (every donor in chosen {
      donor.candidate.is_large(tallies, ranking) and donor.has_own_figures(tallies)
    })
    and every candidate: Candidate {
      times = chosen.count(donor => donor.candidate == candidate)
      times <= 1
        and if times == 0 and candidate.is_large(tallies, ranking) {
          chosen.size == max_donors
            and every donor in chosen { donor.candidate.score >= candidate.score }
        }
    }
}

spec fn Candidate.is_large(self, tallies: [Donors], ranking: Ranking) -> Bool {
  donors = tallies.get(@ledger) else return false
  own = weights_of(donors).get(@donor) else return false
  own >= ranking.least and @score > 0 and match ranking.measure {
    :size => @score == own
    :rise => donors.earlier[@donor] + @score == donors.current[@donor]
    :fall => donors.earlier[@donor] - @score == donors.current[@donor]
  }
}

spec fn LargeDonor.has_own_figures(self, tallies: [Donors]) -> Bool {
  tallies.get(@candidate.ledger) is some(donors)
    and donors.earlier.get(@candidate.donor) is some(earlier)
    and earlier == @earlier
    and donors.current.get(@candidate.donor) is some(current)
    and current == @current
    and donors.categories.get(@candidate.donor) == @category
}

fn largest_donors(
  ledgers: [Ledger],
  tallies: [Donors],
  ranking: Ranking,
  max_donors: Size,
) -> List<LargeDonor> {
  require max_donors > 0
  claim are_largest(result, tallies, ranking, max_donors)

  // It takes a search to find a name, so that's only done for those who could get a place.
  var candidates = candidates_from(tallies, ranking)
  candidates.sort_by_int(candidate => -candidate.score)
  cutoff = candidates.first_items(max_donors).last()?.score else return []
  prove every candidate in candidates.first_items(max_donors) { candidate.score >= cutoff }
  prove candidates.first_items(max_donors).count(candidate => candidate.score >= cutoff)
    == min(max_donors, candidates.size)
  finalists = candidates.filter(candidate => candidate.score >= cutoff)
  var large = ranked(finalists, ledgers, tallies)
  spec all = large
  large.truncate(max_donors)
  prove every candidate: Candidate {
    all.count(donor => donor.candidate == candidate)
      == Int(candidate.is_large(tallies, ranking) and candidate.score >= cutoff)
  }

  prove every donor in all {
    donor.candidate.is_large(tallies, ranking) and donor.candidate.score >= cutoff
  }

  prove every candidate: Candidate {
    if large.count(donor => donor.candidate == candidate)
        < all.count(donor => donor.candidate == candidate) {
      large.size == max_donors and every donor in large { donor.candidate.score >= candidate.score }
    }
  }

  large
}

fn candidates_from(tallies: [Donors], ranking: Ranking) -> List<Candidate> {
  claim every candidate: Candidate {
    result.count_of(candidate) == Int(candidate.is_large(tallies, ranking))
  }

  found = parallel.map(tallies, donors => donors_between(donors, ranking.least, max_cents))
  var candidates = List<Candidate>()
  for ledger, donors in found {
    // Each large donor of the ledgers so far is there once.
    invariant every candidate: Candidate {
      candidates.count_of(candidate)
        == Int(candidate.ledger < ledger and candidate.is_large(tallies, ranking))
    }

    for at, donor in donors {
      invariant every candidate: Candidate {
        candidates.count_of(candidate)
          == if not candidate.is_large(tallies, ranking) or candidate.ledger > ledger {
            0
          } else if candidate.ledger < ledger {
            1
          } else {
            donors[..at].count_of(candidate.donor)
          }
      }

      score = ranking.measure.score(tallies[ledger], donor)
      if score > 0 { candidates.push(Candidate { score, ledger, donor }) }
    }
  }

  candidates
}

// Ties are settled so that the order of the file's rows doesn't matter.
fn ranked(candidates: [Candidate], ledgers: [Ledger], tallies: [Donors]) -> List<LargeDonor> {
  claim result.size == candidates.size and every donor in result { donor.has_own_figures(tallies) }
  claim every candidate: Candidate {
    result.count(donor => donor.candidate == candidate) == candidates.count_of(candidate)
  }

  claim every j in 0..result.size {
    every i in 0..j { result[i].candidate.score >= result[j].candidate.score }
  }

  var large = candidates.map(candidate => {
    donors = tallies[candidate.ledger]
    LargeDonor {
      name: ledgers[candidate.ledger].donor_name(candidate.donor),
      earlier: donors.earlier[candidate.donor],
      current: donors.current[candidate.donor],
      category: donors.categories[candidate.donor],
      candidate,
    }
  })

  prove large.map(donor => donor.candidate) == candidates
  large.sort_by(donor => (-donor.candidate.score, donor.name[..], donor.earlier, donor.current))
  large
}

fn effect_on(rest: Trend, whole: Trend) -> Effect {
  spec rest_change = rest.current - rest.earlier
  spec whole_change = whole.current - whole.earlier

  // A fall among the rest is never passed off as a rise or as no change, nor a rise as a fall.
  // Nor are large gifts blamed when both moved the same way.
  claim (result != :hide)
    == ((rest_change < 0) == (whole_change < 0) and (rest_change > 0) == (whole_change > 0))

  // They then distort it if the percentages are five points apart, or if there's only one.
  claim if result != :hide {
    (result == :distort)
      == if rest.earlier > 0 and whole.earlier > 0 {
        100 * (rest_change * whole.earlier - whole_change * rest.earlier).abs()
          >= 5 * rest.earlier * whole.earlier
      } else {
        (rest.earlier > 0) != (whole.earlier > 0)
      }
  }

  if rest.direction() != whole.direction() { return :hide }
  if are_far_apart(rest, whole) { :distort } else { :agree }
}

// Compares the two percentages exactly. If only one trend has a percentage, they're far apart.
fn are_far_apart(a: Trend, b: Trend) -> Bool {
  if a.earlier <= 0 or b.earlier <= 0 { return a.earlier > 0 or b.earlier > 0 }
  gap = i128(a.current) * b.earlier - i128(b.current) * a.earlier
  100 * max(gap, -gap) >= distorting_points * i128(a.earlier) * b.earlier
}
