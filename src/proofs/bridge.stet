// Why the ledgers' tallies add up to a bridge, for all the giving or for one campaign.
part of bridge

// A donor is only in another category than `overall` says if they have no money, or are inactive
// there.
spec fn keeps_categories(overall: [Category], categories: [Category], cents: [Cents]) -> Bool {
  overall.size == categories.size == cents.size and every donor, category in categories {
    if category == :inactive {
      cents[donor] == 0
    } else {
      category
        == if overall[donor] == :inactive { Category.canceled_elsewhere } else { overall[donor] }
    }
  }
}

proof fn sum_is_share(
  entries: [Entry],
  side: Side,
  campaign: Int,
  overall: [Category],
  categories: [Category],
  cents: [Cents],
  wanted: Category,
) {
  require keeps_categories(overall, categories, cents)
  require every donor, total in cents {
    total == income_from(in_campaign(entries, campaign), donor, side)
  }

  claim plain_sum(categories, cents, wanted, 0, cents.size)
    == line_for(wanted, own => share_of(entries, overall, campaign, own, side))

  same_lines(overall, categories, cents, wanted, cents.size)
  prove every own: Category {
    plain_sum(overall, cents, own, 0, cents.size) == share_of(entries, overall, campaign, own, side)
  } by {
    sum_by_donor(in_campaign(entries, campaign), side, overall, cents, own, cents.size)
  }
}

proof fn same_lines(
  overall: [Category],
  categories: [Category],
  cents: [Cents],
  wanted: Category,
  size: Int,
) {
  require keeps_categories(overall, categories, cents), 0 <= size <= cents.size
  decreases size
  claim plain_sum(categories, cents, wanted, 0, size)
    == line_for(wanted, own => plain_sum(overall, cents, own, 0, size))

  if size > 0 { same_lines(overall, categories, cents, wanted, size - 1) }
}

// What `tally_campaign` says of its result.
spec fn is_campaign_tally(
  donors: Donors,
  ledger: Ledger,
  overall: [Category],
  campaign: Int,
) -> Bool {
  entries = in_campaign(ledger.entries.items(), campaign)
  keeps_categories(overall, donors.categories, donors.earlier)
    and keeps_categories(overall, donors.categories, donors.current)
    and (every donor, total in donors.earlier { total == income_from(entries, donor, :earlier) })
    and (every donor, total in donors.current { total == income_from(entries, donor, :current) })
    and donors.earlier_rest == income(entries, :earlier_rest)
}

// In the first `size` ledgers, each step of a campaign has what the donors in that line of the
// whole report gave to it.
proof fn shares_add_up(
  ledgers: [Ledger],
  overall: [Donors],
  campaign: Int,
  tallies: [Donors],
  size: Int,
) {
  require 0 <= size <= tallies.size, tallies.size == ledgers.size == overall.size
  require every at, donors in tallies {
    is_campaign_tally(donors, ledgers[at], overall[at].categories, campaign)
  }

  decreases size
  claim every category: Category {
    tallies[..size].sum(donors => donors.earlier_in(category)) == line_for(category, own => {
      range_list(0, size).sum(
        at => share_of(ledgers[at].entries.items(), overall[at].categories, campaign, own, :earlier)
      )
    })
  }

  claim every category: Category {
    tallies[..size].sum(donors => donors.current_in(category)) == line_for(category, own => {
      range_list(0, size).sum(
        at => share_of(ledgers[at].entries.items(), overall[at].categories, campaign, own, :current)
      )
    })
  }

  claim tallies[..size].sum(donors => donors.earlier_rest) == ledgers[..size].sum(
    ledger => income(in_campaign(ledger.entries.items(), campaign), :earlier_rest)
  )

  if size == 0 { return }
  shares_add_up(ledgers, overall, campaign, tallies, size - 1)
  (entries, whole, last) =
    (ledgers[size - 1].entries.items(), overall[size - 1].categories, tallies[size - 1])
  prove every category: Category {
    last.earlier_in(category)
        == line_for(category, own => share_of(entries, whole, campaign, own, :earlier))
      and last.current_in(category)
        == line_for(category, own => share_of(entries, whole, campaign, own, :current))
  } by {
    sum_is_share(entries, :earlier, campaign, whole, last.categories, last.earlier, category)
    sum_is_share(entries, :current, campaign, whole, last.categories, last.current, category)
  }
}

proof fn lines_add_up(steps: Steps, earlier: Shares, current: Shares) {
  require every category: Category { is_share(steps[Int(category)], category, earlier, current) }
  claim steps.sum(step => step.earlier) == earlier.sum()
  claim steps.sum(step => step.current) == current.sum()
}

proof fn totals_match(parts: [Steps], tallies: [Donors]) {
  require parts.size == tallies.size
  require every at, part in parts { are_steps_of(part, tallies[at]) }
  claim parts.sum(part => part.sum(step => step.earlier))
    == tallies.sum(donors => donors.earlier.sum())
  claim parts.sum(part => part.sum(step => step.current))
    == tallies.sum(donors => donors.current.sum())
  claim parts.sum(part => part.sum(step => step.donors))
    == tallies.sum(donors => donors.categories.size)
}

proof fn step_matches(step: Step, category: Category, parts: [Steps], tallies: [Donors]) {
  require parts.size == tallies.size
  require every at, part in parts { are_steps_of(part, tallies[at]) }
  require step.donors == parts.sum(part => part[Int(category)].donors)
  require step.earlier == parts.sum(part => part[Int(category)].earlier)
  require step.current == parts.sum(part => part[Int(category)].current)
  claim is_plain_step(step, category, tallies)

  prove every at, part in parts {
    own = part[Int(category)]
    own.donors == tallies[at].count_in(category)
      and own.earlier == tallies[at].earlier_in(category)
      and own.current == tallies[at].current_in(category)
      and has_no_stray_money(own, category)
  }

  same_terms(
    parts,
    tallies,
    part => part[Int(category)].donors,
    donors => donors.count_in(category),
  )
  same_terms(
    parts,
    tallies,
    part => part[Int(category)].earlier,
    donors => donors.earlier_in(category),
  )
  same_terms(
    parts,
    tallies,
    part => part[Int(category)].current,
    donors => donors.current_in(category),
  )
}

// What `tally` says of its totals.
spec fn is_tally(donors: Donors, ledger: Ledger) -> Bool {
  entries = ledger.entries.items()
  donors.categories.size == ledger.donor_count()
    and (every donor, total in donors.earlier { total == income_from(entries, donor, :earlier) })
    and (every donor, total in donors.current { total == income_from(entries, donor, :current) })
    and donors.earlier.sum() == income(entries, :earlier)
    and donors.current.sum() == income(entries, :current)
    and donors.earlier_rest == income(entries, :earlier_rest)
}

// In the first `size` ledgers, the donors' totals come to the same as the entries, in each category
// too.
proof fn tallies_add_up(ledgers: [Ledger], tallies: [Donors], size: Int) {
  require 0 <= size <= tallies.size, tallies.size == ledgers.size
  require every at, donors in tallies { is_tally(donors, ledgers[at]) }
  decreases size
  claim tallies[..size].sum(donors => donors.categories.size)
    == ledgers[..size].sum(ledger => ledger.donor_count())
  claim tallies[..size].sum(donors => donors.earlier.sum())
    == ledgers[..size].sum(ledger => income(ledger.entries.items(), :earlier))
  claim tallies[..size].sum(donors => donors.current.sum())
    == ledgers[..size].sum(ledger => income(ledger.entries.items(), :current))
  claim tallies[..size].sum(donors => donors.earlier_rest)
    == ledgers[..size].sum(ledger => income(ledger.entries.items(), :earlier_rest))
  claim every category: Category {
    tallies[..size].sum(donors => donors.earlier_in(category))
        == range_list(0, size).sum(at => given(ledgers[at], tallies[at], category, :earlier))
      and tallies[..size].sum(donors => donors.current_in(category))
        == range_list(0, size).sum(at => given(ledgers[at], tallies[at], category, :current))
  }

  if size == 0 { return }
  tallies_add_up(ledgers, tallies, size - 1)
  (ledger, last) = (ledgers[size - 1], tallies[size - 1])
  (entries, count) = (ledger.entries.items(), last.categories.size)
  prove every category: Category {
    last.earlier_in(category) == given(ledger, last, category, :earlier)
      and last.current_in(category) == given(ledger, last, category, :current)
  } by {
    sum_by_donor(entries, :earlier, last.categories, last.earlier, category, count)
    sum_by_donor(entries, :current, last.categories, last.current, category, count)
  }
}

proof fn sum_of_nothing(categories: [Category], cents: [Cents], wanted: Category, size: Int) {
  require 0 <= size <= categories.size, cents.size == categories.size
  require every i, category in categories {
    if category == wanted { cents[i] == 0 }
  }

  decreases size
  claim plain_sum(categories, cents, wanted, 0, size) == 0

  if size > 0 { sum_of_nothing(categories, cents, wanted, size - 1) }
}

// Adding up a category donor by donor gives the same as adding it up entry by entry.
proof fn sum_by_donor(
  entries: [Entry],
  side: Side,
  categories: [Category],
  cents: [Cents],
  wanted: Category,
  size: Int,
) {
  require 0 <= size <= categories.size, cents.size == categories.size
  require every donor, total in cents { total == income_from(entries, donor, side) }

  decreases size
  claim plain_sum(categories, cents, wanted, 0, size)
    == entries.sum(entry => if entry.donor < size {
      counted(entry, categories, wanted, side)
    } else {
      0
    })

  if size > 0 {
    sum_by_donor(entries, side, categories, cents, wanted, size - 1)
  }
}
