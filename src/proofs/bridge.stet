// Why the ledgers' parts add up to a bridge, for all the giving or for one campaign.
part of bridge

// A donor is only in another category than `overall` says if they have no money, or are offset.
spec fn keeps_categories(overall: [Category], categories: [Category], cents: [Cents]) -> Bool {
  overall.size == categories.size == cents.size and every donor, category in categories {
    if category == :inactive {
      cents[donor] == 0
    } else {
      category == if overall[donor] == :inactive { Category.offset } else { overall[donor] }
    }
  }
}

proof fn sum_is_share(
  entries: [Entry],
  side: Side,
  campaign: Int,
  overall: [Category],
  categories: [Category],
  cents: [Cents],
  wanted: Category,
) {
  require keeps_categories(overall, categories, cents)
  require every donor, total in cents {
    total == income_from(in_campaign(entries, campaign), donor, side)
  }

  claim plain_sum(categories, cents, wanted, 0, cents.size)
    == line_for(wanted, own => share_of(entries, overall, campaign, own, side))

  same_lines(overall, categories, cents, wanted, cents.size)
  prove every own: Category {
    plain_sum(overall, cents, own, 0, cents.size) == share_of(entries, overall, campaign, own, side)
  } by {
    sum_by_donor(in_campaign(entries, campaign), side, overall, cents, own, cents.size)
  }
}

proof fn same_lines(
  overall: [Category],
  categories: [Category],
  cents: [Cents],
  wanted: Category,
  size: Int,
) {
  require keeps_categories(overall, categories, cents), 0 <= size <= cents.size
  decreases size
  claim plain_sum(categories, cents, wanted, 0, size)
    == line_for(wanted, own => plain_sum(overall, cents, own, 0, size))

  if size > 0 { same_lines(overall, categories, cents, wanted, size - 1) }
}

proof fn step_is_share(
  step: Step,
  category: Category,
  parts: [Part],
  ledgers: [Ledger],
  overall: [Donors],
  breakdown: Breakdown,
  campaign: Int,
) {
  require parts.size == ledgers.size == overall.size, 0 <= campaign < breakdown.earlier.size
  require every at, part in parts {
    part.is_share_of(ledgers[at], overall[at].categories, campaign)
  }

  require breakdown.has_shares(ledgers, overall, 0, ledgers.size)
  require step.earlier == parts.sum(part => part.steps[Int(category)].earlier)
  require step.current == parts.sum(part => part.steps[Int(category)].current)
  claim is_share(step, category, breakdown.earlier[campaign], breakdown.current[campaign])

  shares_add_up(category, parts, ledgers, overall, campaign, parts.size)
}

proof fn shares_add_up(
  category: Category,
  parts: [Part],
  ledgers: [Ledger],
  overall: [Donors],
  campaign: Int,
  size: Int,
) {
  require 0 <= size <= parts.size, parts.size == ledgers.size == overall.size
  require every at, part in parts {
    part.is_share_of(ledgers[at], overall[at].categories, campaign)
  }

  decreases size
  claim parts[..size].sum(part => part.steps[Int(category)].earlier) == line_for(category, own => {
    range_list(0, size).sum(
      at => share_of(ledgers[at].entries.items(), overall[at].categories, campaign, own, :earlier)
    )
  })

  claim parts[..size].sum(part => part.steps[Int(category)].current) == line_for(category, own => {
    range_list(0, size).sum(
      at => share_of(ledgers[at].entries.items(), overall[at].categories, campaign, own, :current)
    )
  })

  if size > 0 {
    shares_add_up(category, parts, ledgers, overall, campaign, size - 1)
  }
}

proof fn lines_add_up(steps: Steps, earlier: Shares, current: Shares) {
  require every category: Category { is_share(steps[Int(category)], category, earlier, current) }
  claim steps.sum(step => step.earlier) == earlier.sum()
  claim steps.sum(step => step.current) == current.sum()
}

proof fn totals_match(parts: [Part], tallies: [Donors]) {
  require parts.size == tallies.size
  require every at, part in parts { part.adds_up() and part.donors == tallies[at] }
  claim parts.sum(part => part.steps.sum(step => step.earlier))
    == tallies.sum(donors => donors.earlier.sum())
  claim parts.sum(part => part.steps.sum(step => step.current))
    == tallies.sum(donors => donors.current.sum())
}

proof fn totals_add_up(parts: [Part], ledgers: [Ledger]) {
  require parts.size == ledgers.size, every at, part in parts { part.is_of(ledgers[at]) }
  claim parts.sum(part => part.steps.sum(step => step.earlier))
    == ledgers.sum(ledger => income(ledger.entries.items(), :earlier))
  claim parts.sum(part => part.steps.sum(step => step.current))
    == ledgers.sum(ledger => income(ledger.entries.items(), :current))
  claim parts.sum(part => part.steps.sum(step => step.donors))
    == ledgers.sum(ledger => ledger.donor_count())

  same_terms(
    parts,
    ledgers,
    part => part.steps.sum(step => step.earlier),
    ledger => income(ledger.entries.items(), :earlier),
  )
  same_terms(
    parts,
    ledgers,
    part => part.steps.sum(step => step.current),
    ledger => income(ledger.entries.items(), :current),
  )
}

proof fn step_matches(step: Step, category: Category, parts: [Part], tallies: [Donors]) {
  require parts.size == tallies.size
  require every at, part in parts { part.adds_up() and part.donors == tallies[at] }
  require step.donors == parts.sum(part => part.steps[Int(category)].donors)
  require step.earlier == parts.sum(part => part.steps[Int(category)].earlier)
  require step.current == parts.sum(part => part.steps[Int(category)].current)
  claim is_plain_step(step, category, tallies)

  prove every at, part in parts {
    own = part.steps[Int(category)]
    own.donors == tallies[at].count_in(category)
      and own.earlier == tallies[at].earlier_in(category)
      and own.current == tallies[at].current_in(category)
      and has_no_stray_money(own, category)
  }

  same_terms(
    parts,
    tallies,
    part => part.steps[Int(category)].donors,
    donors => donors.count_in(category),
  )
  same_terms(
    parts,
    tallies,
    part => part.steps[Int(category)].earlier,
    donors => donors.earlier_in(category),
  )
  same_terms(
    parts,
    tallies,
    part => part.steps[Int(category)].current,
    donors => donors.current_in(category),
  )
}

proof fn step_adds_up(
  step: Step,
  category: Category,
  parts: [Part],
  ledgers: [Ledger],
  tallies: [Donors],
) {
  require parts.size == ledgers.size == tallies.size
  require every at, part in parts { part.is_of(ledgers[at]) and part.donors == tallies[at] }
  require step.earlier == parts.sum(part => part.steps[Int(category)].earlier)
  require step.current == parts.sum(part => part.steps[Int(category)].current)
  claim is_step(step, category, ledgers, tallies)

  positions = range_list(0, ledgers.size)
  prove every at, part in parts {
    is_ledger_step(part.steps[Int(category)], category, ledgers[at], tallies[at])
  }

  prove parts.map(part => part.steps[Int(category)].earlier)
    == positions.map(at => given(ledgers[at], tallies[at], category, :earlier))
  prove parts.map(part => part.steps[Int(category)].current)
    == positions.map(at => given(ledgers[at], tallies[at], category, :current))
}

proof fn sum_of_nothing(categories: [Category], cents: [Cents], wanted: Category, size: Int) {
  require 0 <= size <= categories.size, cents.size == categories.size
  require every i, category in categories {
    if category == wanted { cents[i] == 0 }
  }

  decreases size
  claim plain_sum(categories, cents, wanted, 0, size) == 0

  if size > 0 { sum_of_nothing(categories, cents, wanted, size - 1) }
}

// Adding up a category donor by donor gives the same as adding it up entry by entry.
proof fn sum_by_donor(
  entries: [Entry],
  side: Side,
  categories: [Category],
  cents: [Cents],
  wanted: Category,
  size: Int,
) {
  require 0 <= size <= categories.size, cents.size == categories.size
  require every donor, total in cents { total == income_from(entries, donor, side) }

  decreases size
  claim plain_sum(categories, cents, wanted, 0, size)
    == entries.sum(entry => if entry.donor < size {
      counted(entry, categories, wanted, side)
    } else {
      0
    })

  if size > 0 {
    sum_by_donor(entries, side, categories, cents, wanted, size - 1)
  }
}
