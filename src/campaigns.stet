// Breaks the bridge's steps down by campaign. A donor has the same category in every campaign, so
// somebody who moves from one appeal to another is neither lapsed nor new.
import parallel
import ./category { Category }
import ./donors { Donors }
import ./entries { Entry }
import ./ledger { Ledger, Side }
import ./steps { category_count }

// One campaign's gifts less refunds, for each category of donor.
pub type Shares = [Int; category_count]

// The Shares of each campaign, in each span.
pub data Breakdown { earlier: List<Shares>, current: List<Shares> }

// A group of ledgers gets a Breakdown of its own if it has this many entries for each campaign.
const entries_per_campaign = 100

// `donors` has the tally of each ledger.
pub fn break_down(ledgers: [Ledger], donors: [Donors], campaign_count: Size) -> Breakdown {
  require donors.size == ledgers.size
  tested claim result.earlier.size == campaign_count and result.current.size == campaign_count
  tested claim every campaign in 0..campaign_count {
    every category: Category {
      result.earlier[campaign][Int(category)]
          == share(ledgers, donors, campaign, category, :earlier)
        and result.current[campaign][Int(category)]
          == share(ledgers, donors, campaign, category, :current)
    }
  }

  nothing = List.filled(campaign_count, [0; category_count])
  entry_count = ledgers.sum(ledger => ledger.entries.count())
  parallel.fold(
    ledgers.size,
    1 + min(entry_count / (entries_per_campaign * campaign_count + 1), ledgers.size),
    Breakdown { earlier: nothing, current: nothing },
    (edit breakdown, at) => breakdown.add_ledger(ledgers[at], donors[at].categories),
    (edit breakdown, take more) => {
      add_shares(edit breakdown.earlier, more.earlier)
      add_shares(edit breakdown.current, more.current)
    },
  )
}

fn Breakdown.add_ledger(edit self, ledger: Ledger, categories: [Category]) {
  for at in 0..ledger.entries.count() {
    entry = ledger.entries.at(at)
    category = Int(categories[entry.donor])
    if entry.when == :current { @current[entry.campaign][category] += entry.cents }
    if entry.when.is_earlier() { @earlier[entry.campaign][category] += entry.cents }
  }
}

fn add_shares(edit totals: [Shares], more: [Shares]) {
  for campaign, shares in more {
    for category, cents in shares { totals[campaign][category] += cents }
  }
}

// What one category of donor gave to one campaign.
spec fn share(
  ledgers: [Ledger],
  donors: [Donors],
  campaign: Int,
  category: Category,
  side: Side,
) -> Int {
  require donors.size == ledgers.size

  range_list(0, ledgers.size).sum(at => ledgers[at].entries.items().sum(entry => {
    if entry.campaign == campaign {
      counted(entry, donors[at].categories, category, side)
    } else {
      0
    }
  }))
}

// What an entry adds to a category's total in a span.
pub spec fn counted(entry: Entry, categories: [Category], category: Category, side: Side) -> Int {
  if side.has(entry.when) and categories.get(entry.donor) == category { entry.cents } else { 0 }
}
