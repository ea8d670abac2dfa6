// Explains the change between two totals as a step for each category of donor.
import parallel
import ./books { Books }
import ./campaigns { Breakdown, Shares, break_down, counted, earlier_rest_of, given, share_of }
import ./category { Category, category_in_campaign }
import ./donors { Donors, tally, tally_campaign }
import ./entries { Entry }
import ./ledger { Ledger, Side, in_campaign, income, income_from }
import ./money { Cents }
import ./steps { Step, Steps, category_count, plain_sum, sum_by_category }
import ./sums { same_terms }

part proofs/bridge

// The one campaign that a bridge is for, and its income in the rest of the earlier period.
pub data Campaign { name: Text, earlier_rest: Int }

pub type Bridge {
  pub readonly donors: List<Donors>,  // For each ledger.
  pub readonly steps: Steps,
  pub readonly earlier: Int,
  pub readonly current: Int,
  pub readonly by_campaign: Breakdown,  // That of all the giving, even if there's a `campaign`.
  pub readonly campaign: Campaign? = none,
}
  // The steps lead from one total to the other.
  claim @earlier + @steps.sum(step => step.current - step.earlier) == @current

  // The totals are those of the donors.
  claim @earlier == @donors.sum(donors => donors.earlier.sum())
  claim @current == @donors.sum(donors => donors.current.sum())

  // Each step is the plain sum over its own donors.
  claim every category: Category {
    @steps[Int(category)].donors == @donors.sum(donors => donors.count_in(category))
      and @steps[Int(category)].earlier == @donors.sum(donors => donors.earlier_in(category))
      and @steps[Int(category)].current == @donors.sum(donors => donors.current_in(category))
  }

  // The report may leave out the inactive, and any step that nobody is in, so those have no money.
  claim every category: Category { has_no_stray_money(@steps[Int(category)], category) }

spec fn has_no_stray_money(step: Step, category: Category) -> Bool {
  if category == :inactive or step.donors <= 0 { step.earlier == 0 and step.current == 0 }
}

pub fn Bridge.change(self) -> Int { @current - @earlier }

pub fn build(books: Books) -> Bridge {
  // The totals are those of the ledgers' entries.
  claim result.earlier == books.ledgers.sum(ledger => income(ledger.entries.items(), :earlier))
  claim result.current == books.ledgers.sum(ledger => income(ledger.entries.items(), :current))

  // Each donor is counted once.
  claim result.donors.size == books.ledgers.size
  claim every at, ledger in books.ledgers { result.donors[at] == tally(ledger) }
  claim result.steps.sum(step => step.donors) == books.ledgers.sum(ledger => ledger.donor_count())

  // The campaigns add up to the whole, step by step.
  claim every category: Category {
    result.by_campaign.earlier.sum(shares => shares[Int(category)])
        == result.steps[Int(category)].earlier
      and result.by_campaign.current.sum(shares => shares[Int(category)])
        == result.steps[Int(category)].current
  }

  // Each campaign's share of a step is the sum of its own entries.
  claim result.by_campaign.earlier.size == books.campaigns.size
  claim result.by_campaign.has_shares(books.ledgers, result.donors, 0, books.ledgers.size)

  // Whoever has lapsed made a gift that's overdue. `Calendar.of` says when a gift can be.
  claim every at, ledger in books.ledgers { has_no_early_lapse(result.donors[at], ledger) }

  parts = parallel.filled_by(books.ledgers.size, at => part_of(books.ledgers[at]))
  steps = total_steps(parts)
  spec all_parts = parts
  var donors = List<Donors>()
  for part in take parts { donors.push(take part.donors) }
  proof totals_match(all_parts, donors)
  proof totals_add_up(all_parts, books.ledgers)
  prove every category: Category {
    is_plain_step(steps[Int(category)], category, donors)
      and is_step(steps[Int(category)], category, books.ledgers, donors)
  } by {
    step_matches(steps[Int(category)], category, all_parts, donors)
    step_adds_up(steps[Int(category)], category, all_parts, books.ledgers, donors)
  }

  by_campaign = break_down(books.ledgers, donors, books.campaigns.size)
  Bridge {
    donors,
    steps,
    earlier: steps.sum(step => step.earlier),
    current: steps.sum(step => step.current),
    by_campaign,
  }
}

// Returns none unless the whole report's table of campaigns would list this one.
pub fn build_for_campaign(books: Books, name: Str) -> Bridge? {
  spec overall = build(books)
  spec found = books.campaigns.find_where(own => own == name)
  claim (result is not none)
    == (books.has_campaigns() and found is some(at) and any category: Category {
      overall.by_campaign.earlier[at][Int(category)] != 0
        or overall.by_campaign.current[at][Int(category)] != 0
    })

  // The incomes, and each step, are those of the campaign's lines in the whole report.
  claim if result is some(bridge) and found is some(at) {
    (earlier, current) = (overall.by_campaign.earlier[at], overall.by_campaign.current[at])
    bridge.earlier == earlier.sum()
      and bridge.current == current.sum()
      and every category: Category {
        is_share(bridge.steps[Int(category)], category, earlier, current)
      }
  }

  // Each donor has their totals for the campaign, and their category from the whole report.
  claim if result is some(bridge) and found is some(at) {
    bridge.donors.size == books.ledgers.size and every i, ledger in books.ledgers {
      bridge.donors[i] == tally_campaign(ledger, overall.donors[i].categories, at)
    }
  }

  claim if result is some(bridge) and found is some(at) {
    bridge.campaign is some(campaign)
      and campaign.name == name
      and campaign.earlier_rest == books.ledgers.sum(
        ledger => income(in_campaign(ledger.entries.items(), at), :earlier_rest)
      )
  }

  if not books.has_campaigns() { return none }
  number = try books.campaigns.find_where(own => own == name)
  whole = build(books)
  if whole.by_campaign.categories_in(number).is_empty() { return none }

  parts = parallel.filled_by(books.ledgers.size, at => {
    campaign_part_of(books.ledgers[at], whole.donors[at].categories, number)
  })

  steps = total_steps(parts)
  spec all_parts = parts
  var donors = List<Donors>()
  for part in take parts { donors.push(take part.donors) }
  proof totals_match(all_parts, donors)
  prove every category: Category { is_plain_step(steps[Int(category)], category, donors) } by {
    step_matches(steps[Int(category)], category, all_parts, donors)
  }

  prove every category: Category {
    is_share(
      steps[Int(category)],
      category,
      whole.by_campaign.earlier[number],
      whole.by_campaign.current[number],
    )
  } by {
    step_is_share(
      steps[Int(category)],
      category,
      all_parts,
      books.ledgers,
      whole.donors,
      whole.by_campaign,
      number,
    )
  }

  proof lines_add_up(steps, whole.by_campaign.earlier[number], whole.by_campaign.current[number])
  earlier_rest = earlier_rest_of(books.ledgers, number)
  Bridge {
    donors,
    steps,
    earlier: steps.sum(step => step.earlier),
    current: steps.sum(step => step.current),
    by_campaign: whole.by_campaign,
    campaign: Campaign { name, earlier_rest },
  }
}

// The whole report has one line for those who have nothing on the whole, which is `offset` here.
spec fn is_share(step: Step, category: Category, earlier: Shares, current: Shares) -> Bool {
  step.earlier == line_for(category, own => earlier[Int(own)])
    and step.current == line_for(category, own => current[Int(own)])
}

spec fn line_for(category: Category, share: fn(Category) -> Int) -> Int {
  match category {
    :inactive => 0
    :offset => share(:offset) + share(:inactive)
    else => share(category)
  }
}

spec fn has_no_early_lapse(donors: Donors, ledger: Ledger) -> Bool {
  every donor, category in donors.categories {
    if category == :lapsed {
      ledger.entries.items()
        .any(gift => gift.donor == donor and gift.cents > 0 and gift.when == :overdue)
    }
  }
}

fn total_steps(parts: [Part]) -> Steps {
  claim result.sum(step => step.earlier) == parts.sum(part => part.steps.sum(step => step.earlier))
  claim result.sum(step => step.current) == parts.sum(part => part.steps.sum(step => step.current))
  claim result.sum(step => step.donors) == parts.sum(part => part.steps.sum(step => step.donors))
  claim every at in 0..category_count {
    result[at].donors == parts.sum(part => part.steps[at].donors)
      and result[at].earlier == parts.sum(part => part.steps[at].earlier)
      and result[at].current == parts.sum(part => part.steps[at].current)
  }

  var steps = [Step {}; category_count]
  for done, part in parts {
    invariant every at in 0..category_count {
      steps[at].donors == parts[..done].sum(each => each.steps[at].donors)
        and steps[at].earlier == parts[..done].sum(each => each.steps[at].earlier)
        and steps[at].current == parts[..done].sum(each => each.steps[at].current)
    }

    steps = add_steps(steps, part.steps)
  }

  steps
}

fn add_steps(a: Steps, b: Steps) -> Steps {
  claim every at in 0..category_count { result[at] == a[at].plus(b[at]) }
  claim result.sum(step => step.earlier)
    == a.sum(step => step.earlier) + b.sum(step => step.earlier)
  claim result.sum(step => step.current)
    == a.sum(step => step.current) + b.sum(step => step.current)
  claim result.sum(step => step.donors) == a.sum(step => step.donors) + b.sum(step => step.donors)

  var sums = a
  for at in 0..category_count { sums[at] = a[at].plus(b[at]) }
  sums
}

// What one ledger adds to the bridge.
data Part { donors: Donors, steps: Steps }

// The steps are those of the part's own donors.
spec fn Part.adds_up(self) -> Bool {
  opaque

  @steps.sum(step => step.earlier) == @donors.earlier.sum()
    and @steps.sum(step => step.current) == @donors.current.sum()
    and every category: Category {
      step = @steps[Int(category)]
      step.donors == @donors.count_in(category)
        and step.earlier == @donors.earlier_in(category)
        and step.current == @donors.current_in(category)
        and has_no_stray_money(step, category)
    }
}

fn Part.of(take donors: Donors) -> Part {
  proved require every donor, category in donors.categories {
    if category == :inactive { donors.earlier[donor] == 0 and donors.current[donor] == 0 }
  }

  claim result.adds_up() and result.donors == donors
  claim result.steps == sum_by_category(donors.categories, donors.earlier, donors.current)

  steps = sum_by_category(donors.categories, donors.earlier, donors.current)
  prove every category: Category {
    if category == :inactive or not donors.categories.has(category) {
      donors.earlier_in(category) == 0 and donors.current_in(category) == 0
    }
  } by {
    sum_of_nothing(donors.categories, donors.earlier, category, donors.categories.size)

    // The same goes for the current totals.
    sum_of_nothing(donors.categories, donors.current, category, donors.categories.size)
  }

  Part { donors, steps }
}

spec fn Part.is_of(self, ledger: Ledger) -> Bool {
  opaque

  @steps.sum(step => step.earlier) == income(ledger.entries.items(), :earlier)
    and @steps.sum(step => step.current) == income(ledger.entries.items(), :current)
    and @steps.sum(step => step.donors) == ledger.donor_count()
    and every category: Category {
      is_ledger_step(@steps[Int(category)], category, ledger, @donors)
    }
}

// A step is also the sum of its donors' entries, as the campaigns are.
spec fn is_ledger_step(step: Step, category: Category, ledger: Ledger, donors: Donors) -> Bool {
  step.earlier == given(ledger, donors, category, :earlier)
    and step.current == given(ledger, donors, category, :current)
}

// The same for all the ledgers together.
spec fn is_step(step: Step, category: Category, ledgers: [Ledger], tallies: [Donors]) -> Bool {
  ledgers.size == tallies.size
    and step.earlier
      == range_list(0, ledgers.size).sum(at => given(ledgers[at], tallies[at], category, :earlier))
    and step.current
      == range_list(0, ledgers.size).sum(at => given(ledgers[at], tallies[at], category, :current))
}

spec fn is_plain_step(step: Step, category: Category, tallies: [Donors]) -> Bool {
  step.donors == tallies.sum(donors => donors.count_in(category))
    and step.earlier == tallies.sum(donors => donors.earlier_in(category))
    and step.current == tallies.sum(donors => donors.current_in(category))
    and has_no_stray_money(step, category)
}

fn part_of(ledger: Ledger) -> Part {
  claim result.adds_up() and result.is_of(ledger)

  // Each donor is counted once, in the step of their own category.
  claim result.donors == tally(ledger)
  claim result.steps
    == sum_by_category(result.donors.categories, result.donors.earlier, result.donors.current)

  claim has_no_early_lapse(result.donors, ledger)

  part = Part.of(tally(ledger))
  spec donors = part.donors
  spec steps = part.steps
  prove every category: Category {
    steps[Int(category)].earlier
      == ledger.entries.items().sum(entry => counted(entry, donors.categories, category, :earlier))
  } by {
    sum_by_donor(
      ledger.entries.items(),
      :earlier,
      donors.categories,
      donors.earlier,
      category,
      donors.categories.size,
    )
  }

  prove every category: Category {
    steps[Int(category)].current
      == ledger.entries.items().sum(entry => counted(entry, donors.categories, category, :current))
  } by {
    sum_by_donor(
      ledger.entries.items(),
      :current,
      donors.categories,
      donors.current,
      category,
      donors.categories.size,
    )
  }

  part
}

// Each step has what the ledger's donors in that line of the whole report gave to the campaign.
spec fn Part.is_share_of(self, ledger: Ledger, overall: [Category], campaign: Int) -> Bool {
  opaque

  entries = ledger.entries.items()
  every category: Category {
    @steps[Int(category)].earlier
        == line_for(category, own => share_of(entries, overall, campaign, own, :earlier))
      and @steps[Int(category)].current
        == line_for(category, own => share_of(entries, overall, campaign, own, :current))
  }
}

fn campaign_part_of(ledger: Ledger, overall: [Category], campaign: Int) -> Part {
  claim result.adds_up() and result.is_share_of(ledger, overall, campaign)
  claim result.donors == tally_campaign(ledger, overall, campaign)

  part = Part.of(tally_campaign(ledger, overall, campaign))
  spec entries = ledger.entries.items()
  spec donors = part.donors
  prove every category: Category {
    part.steps[Int(category)].earlier
        == line_for(category, own => share_of(entries, overall, campaign, own, :earlier))
      and part.steps[Int(category)].current
        == line_for(category, own => share_of(entries, overall, campaign, own, :current))
  } by {
    sum_is_share(entries, :earlier, campaign, overall, donors.categories, donors.earlier, category)
    sum_is_share(entries, :current, campaign, overall, donors.categories, donors.current, category)
  }

  part
}
