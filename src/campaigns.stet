// Breaks the bridge's steps down by campaign. A donor has the same category in every campaign, so
// somebody who moves from one appeal to another is neither lapsed nor new.
import parallel
import ./category { Category }
import ./donors { Donors }
import ./entries { Entry }
import ./ledger { Ledger, Side }
import ./steps { category_count }

// One campaign's gifts less refunds, for each category of donor.
pub type Shares = [Int; category_count]

// The Shares of each campaign, in each span.
pub data Breakdown { earlier: List<Shares>, current: List<Shares> }
  where earlier.size == current.size

// Returns the categories that have money in a campaign. The report only lists it if there are some.
pub fn Breakdown.categories_in(self, campaign: Int) -> List<Category> {
  claim (not result.is_empty()) == any category: Category {
    @earlier[campaign][Int(category)] != 0 or @current[campaign][Int(category)] != 0
  }

  Category.all.filter(category => {
    @earlier[campaign][Int(category)] != 0 or @current[campaign][Int(category)] != 0
  })
}

// A group of ledgers gets a Breakdown of its own if it has this many entries for each campaign.
const entries_per_campaign = 100

// `donors` has the tally of each ledger.
pub fn break_down(ledgers: [Ledger], donors: [Donors], campaign_count: Size) -> Breakdown {
  require donors.size == ledgers.size
  claim result.earlier.size == campaign_count and result.current.size == campaign_count
  claim result.has_shares(ledgers, donors, 0, ledgers.size)

  // No entry is left out, so the campaigns' shares of a step add up to all of its entries.
  claim result.has_totals(ledgers, donors, 0, ledgers.size)

  entry_count = ledgers.sum(ledger => ledger.entries.count())
  group_count = 1 + min(entry_count / (entries_per_campaign * campaign_count + 1), ledgers.size)
  starts = List.filled_by(group_count + 1, group => ledgers.size * group / group_count)
  groups = parallel.filled_by(group_count, group => {
    Breakdown.of(ledgers, donors, starts[group], starts[group + 1], campaign_count)
  })

  var breakdown = Breakdown.empty(campaign_count)
  for group, more in groups {
    invariant breakdown.earlier.size == campaign_count
    invariant breakdown.has_shares(ledgers, donors, 0, starts[group])
    invariant breakdown.has_totals(ledgers, donors, 0, starts[group])

    add_shares(edit breakdown.earlier, more.earlier)
    add_shares(edit breakdown.current, more.current)
  }

  breakdown
}

fn Breakdown.empty(campaign_count: Size) -> Breakdown {
  nothing = List.filled(campaign_count, [0; category_count])
  Breakdown { earlier: nothing, current: nothing }
}

// Breaks down the ledgers in `from..to`.
fn Breakdown.of(
  ledgers: [Ledger],
  donors: [Donors],
  from: Int,
  to: Int,
  campaign_count: Size,
) -> Breakdown {
  require 0 <= from <= to <= ledgers.size, donors.size == ledgers.size
  claim result.earlier.size == campaign_count
  claim result.has_shares(ledgers, donors, from, to)
  claim result.has_totals(ledgers, donors, from, to)

  var breakdown = Breakdown.empty(campaign_count)
  for at in from..to {
    invariant breakdown.earlier.size == campaign_count
    invariant breakdown.has_shares(ledgers, donors, from, at)
    invariant breakdown.has_totals(ledgers, donors, from, at)

    breakdown.add_ledger(ledgers[at], donors[at].categories)
  }

  breakdown
}

fn Breakdown.add_ledger(edit self, ledger: Ledger, categories: [Category]) {
  spec entries = ledger.entries.items()
  claim has_gained(old @earlier, @earlier, entries, categories, :earlier)
  claim has_gained(old @current, @current, entries, categories, :current)

  for at in 0..ledger.entries.count() {
    invariant has_gained(old @earlier, @earlier, entries[..at], categories, :earlier)
    invariant has_gained(old @current, @current, entries[..at], categories, :current)

    entry = ledger.entries.at(at)
    category = Int(categories[entry.donor])
    if entry.when == :current { @current[entry.campaign][category] += entry.cents }
    if entry.when.is_earlier() { @earlier[entry.campaign][category] += entry.cents }
  }
}

fn add_shares(edit totals: [Shares], more: [Shares]) {
  require totals.size == more.size
  claim every campaign, shares in totals {
    every at, cents in shares { cents == (old totals)[campaign][at] + more[campaign][at] }
  }

  claim every category: Category {
    total_of(totals, category) == total_of(old totals, category) + total_of(more, category)
  }

  for campaign, shares in more {
    for category, cents in shares { totals[campaign][category] += cents }
  }
}

// Each share, and each category's total, has grown by just what these entries add to it.
spec fn has_gained(
  before: [Shares],
  after: [Shares],
  entries: [Entry],
  categories: [Category],
  side: Side,
) -> Bool {
  after.size == before.size and every category: Category {
    total_of(after, category)
        == total_of(before, category)
          + entries.sum(entry => counted(entry, categories, category, side))
      and every campaign in 0..after.size {
        after[campaign][Int(category)]
          == before[campaign][Int(category)]
            + share_of(entries, categories, campaign, category, side)
      }
  }
}

// Each share is the sum of its own entries in the ledgers in `from..to`.
pub spec fn Breakdown.has_shares(
  self,
  ledgers: [Ledger],
  donors: [Donors],
  from: Int,
  to: Int,
) -> Bool {
  0 <= from <= to <= ledgers.size == donors.size and every campaign in 0..@earlier.size {
    every category: Category {
      @earlier[campaign][Int(category)] == range_list(from, to).sum(
        at => share_of(
          ledgers[at].entries.items(),
          donors[at].categories,
          campaign,
          category,
          :earlier,
        )
      )
        and @current[campaign][Int(category)] == range_list(from, to).sum(
          at => share_of(
            ledgers[at].entries.items(),
            donors[at].categories,
            campaign,
            category,
            :current,
          )
        )
    }
  }
}

// The shares of each category add up to all that it gave in the ledgers in `from..to`.
pub spec fn Breakdown.has_totals(
  self,
  ledgers: [Ledger],
  donors: [Donors],
  from: Int,
  to: Int,
) -> Bool {
  0 <= from <= to <= ledgers.size == donors.size and every category: Category {
    total_of(@earlier, category)
        == range_list(from, to).sum(at => given(ledgers[at], donors[at], category, :earlier))
      and total_of(@current, category)
        == range_list(from, to).sum(at => given(ledgers[at], donors[at], category, :current))
  }
}

pub spec fn total_of(campaigns: [Shares], category: Category) -> Int {
  campaigns.sum(shares => shares[Int(category)])
}

// What one category of a ledger's donors gave to all campaigns.
pub spec fn given(ledger: Ledger, donors: Donors, category: Category, side: Side) -> Int {
  ledger.entries.items().sum(entry => counted(entry, donors.categories, category, side))
}

// What one category of donor gave to one campaign.
pub spec fn share_of(
  entries: [Entry],
  categories: [Category],
  campaign: Int,
  category: Category,
  side: Side,
) -> Int {
  entries.sum(entry => if entry.campaign == campaign {
    counted(entry, categories, category, side)
  } else {
    0
  })
}

// What an entry adds to a category's total in a span.
pub spec fn counted(entry: Entry, categories: [Category], category: Category, side: Side) -> Int {
  if side.has(entry.when) and categories.get(entry.donor) == category { entry.cents } else { 0 }
}
