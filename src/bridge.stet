// Explains the change between two totals as a step for each category of donor.
import parallel
import ./books { Books }
import ./campaigns { Breakdown, Shares, break_down, counted, given, share_of }
import ./category { Category, category_in_campaign }
import ./donors { Donors, tally, tally_campaign }
import ./entries { Entry }
import ./ledger { Ledger, Side, in_campaign, income, income_from }
import ./money { Cents }
import ./steps { Step, Steps, category_count, plain_sum, sum_by_category }
import ./sums { same_terms }

part proofs/bridge

// Which gifts a bridge is about. One for all of them also has each campaign's share of its steps.
pub type Subject = all_giving(by_campaign: Breakdown) | campaign(name: Text)

pub type Bridge {
  pub readonly donors: List<Donors>,  // For each ledger.
  pub readonly steps: Steps,
  pub readonly earlier: Int,
  pub readonly current: Int,
  pub readonly subject: Subject,
}
  // The steps lead from one total to the other.
  claim @earlier + @steps.sum(step => step.current - step.earlier) == @current

  // The totals are those of the donors.
  claim @earlier == @donors.sum(donors => donors.earlier.sum())
  claim @current == @donors.sum(donors => donors.current.sum())

  // Each step is the plain sum over its own donors.
  claim every category: Category {
    @steps[Int(category)].donors == @donors.sum(donors => donors.count_in(category))
      and @steps[Int(category)].earlier == @donors.sum(donors => donors.earlier_in(category))
      and @steps[Int(category)].current == @donors.sum(donors => donors.current_in(category))
  }

  // The report may leave out the inactive, and any step that nobody is in, so those have no money.
  claim every category: Category { has_no_stray_money(@steps[Int(category)], category) }

spec fn has_no_stray_money(step: Step, category: Category) -> Bool {
  if category == :inactive or step.donors <= 0 { step.earlier == 0 and step.current == 0 }
}

pub fn Bridge.change(self) -> Int { @current - @earlier }

// Gifts less refunds in the earlier period after its cut-off, which neither total has.
pub fn Bridge.earlier_rest(self) -> Int { @donors.sum(donors => donors.earlier_rest) }

pub fn build(books: Books) -> Bridge {
  // The totals are those of the ledgers' entries.
  claim result.earlier == books.ledgers.sum(ledger => income(ledger.entries.items(), :earlier))
  claim result.current == books.ledgers.sum(ledger => income(ledger.entries.items(), :current))
  claim result.earlier_rest()
    == books.ledgers.sum(ledger => income(ledger.entries.items(), :earlier_rest))

  // Each donor is counted once.
  claim result.donors.size == books.ledgers.size
  claim every at, ledger in books.ledgers { result.donors[at] == tally(ledger) }
  claim result.steps.sum(step => step.donors) == books.ledgers.sum(ledger => ledger.donor_count())

  // The campaigns add up to the whole, step by step.
  claim result.subject is :all_giving(by_campaign) and every category: Category {
    by_campaign.earlier.sum(shares => shares[Int(category)]) == result.steps[Int(category)].earlier
      and by_campaign.current.sum(shares => shares[Int(category)])
        == result.steps[Int(category)].current
  }

  // Each campaign's share of a step is the sum of its own entries.
  claim result.subject is :all_giving(by_campaign)
    and by_campaign.earlier.size == books.campaigns.size
    and by_campaign.has_shares(books.ledgers, result.donors, 0, books.ledgers.size)

  // Whoever has lapsed made a gift that's overdue. `Calendar.of` says when a gift can be.
  claim every at, ledger in books.ledgers { has_no_early_lapse(result.donors[at], ledger) }

  donors = parallel.map(books.ledgers, ledger => tally(ledger))
  proof tallies_add_up(books.ledgers, donors, donors.size)
  by_campaign = break_down(books.ledgers, donors, books.campaigns.size)
  Bridge.of(donors, :all_giving(by_campaign))
}

// Returns none unless the whole report's table of campaigns would list this one.
pub fn build_for_campaign(books: Books, name: Str) -> Bridge? {
  spec overall = build(books)
  spec found = books.campaigns.find_where(own => own == name)
  claim (result is not none)
    == (books.has_campaigns()
      and found is some(at)
      and overall.subject is :all_giving(by_campaign)
      and any category: Category {
        by_campaign.earlier[at][Int(category)] != 0 or by_campaign.current[at][Int(category)] != 0
      })

  // The incomes, and each step, are those of the campaign's lines in the whole report.
  claim if result is some(bridge)
      and found is some(at)
      and overall.subject is :all_giving(by_campaign) {
    (earlier, current) = (by_campaign.earlier[at], by_campaign.current[at])
    bridge.earlier == earlier.sum()
      and bridge.current == current.sum()
      and every category: Category {
        is_share(bridge.steps[Int(category)], category, earlier, current)
      }
  }

  // Each donor has their totals for the campaign, and their category from the whole report.
  claim if result is some(bridge) and found is some(at) {
    bridge.donors.size == books.ledgers.size and every i, ledger in books.ledgers {
      bridge.donors[i] == tally_campaign(ledger, overall.donors[i].categories, at)
    }
  }

  claim if result is some(bridge) and found is some(at) {
    bridge.subject is :campaign(own)
      and own == name
      and bridge.earlier_rest() == books.ledgers.sum(
        ledger => income(in_campaign(ledger.entries.items(), at), :earlier_rest)
      )
  }

  if not books.has_campaigns() { return none }
  number = try books.campaigns.find_where(own => own == name)
  whole = build(books)
  :all_giving(by_campaign) = whole.subject else panic("it's the whole bridge")
  if by_campaign.categories_in(number).is_empty() { return none }

  donors = parallel.filled_by(books.ledgers.size, at => {
    tally_campaign(books.ledgers[at], whole.donors[at].categories, number)
  })

  proof shares_add_up(books.ledgers, whole.donors, number, donors, donors.size)
  bridge = Bridge.of(donors, :campaign(name))
  proof lines_add_up(bridge.steps, by_campaign.earlier[number], by_campaign.current[number])
  bridge
}

// `donors` has the tally of each ledger.
fn Bridge.of(take donors: List<Donors>, take subject: Subject) -> Bridge {
  proved require every own in donors { has_no_inactive_money(own) }
  claim result.donors == donors and result.subject == subject
  claim result.steps.sum(step => step.donors) == donors.sum(own => own.categories.size)

  parts = parallel.map(donors, own => steps_of(own))
  steps = total_steps(parts)
  proof totals_match(parts, donors)
  prove every category: Category { is_plain_step(steps[Int(category)], category, donors) } by {
    step_matches(steps[Int(category)], category, parts, donors)
  }

  Bridge {
    donors,
    steps,
    earlier: steps.sum(step => step.earlier),
    current: steps.sum(step => step.current),
    subject,
  }
}

// The whole bridge has the shares of those who are `canceled_elsewhere` under `inactive`.
spec fn is_share(step: Step, category: Category, earlier: Shares, current: Shares) -> Bool {
  step.earlier == line_for(category, own => earlier[Int(own)])
    and step.current == line_for(category, own => current[Int(own)])
}

spec fn line_for(category: Category, share: fn(Category) -> Int) -> Int {
  match category {
    :inactive => 0
    :canceled_elsewhere => share(:canceled_elsewhere) + share(:inactive)
    else => share(category)
  }
}

spec fn has_no_early_lapse(donors: Donors, ledger: Ledger) -> Bool {
  every donor, category in donors.categories {
    if category == :lapsed {
      ledger.entries.items()
        .any(gift => gift.donor == donor and gift.cents > 0 and gift.when == :overdue)
    }
  }
}

fn total_steps(parts: [Steps]) -> Steps {
  claim result.sum(step => step.earlier) == parts.sum(part => part.sum(step => step.earlier))
  claim result.sum(step => step.current) == parts.sum(part => part.sum(step => step.current))
  claim result.sum(step => step.donors) == parts.sum(part => part.sum(step => step.donors))
  claim every at in 0..category_count {
    result[at].donors == parts.sum(part => part[at].donors)
      and result[at].earlier == parts.sum(part => part[at].earlier)
      and result[at].current == parts.sum(part => part[at].current)
  }

  var steps = [Step {}; category_count]
  for done, part in parts {
    invariant every at in 0..category_count {
      steps[at].donors == parts[..done].sum(each => each[at].donors)
        and steps[at].earlier == parts[..done].sum(each => each[at].earlier)
        and steps[at].current == parts[..done].sum(each => each[at].current)
    }

    steps = add_steps(steps, part)
  }

  steps
}

fn add_steps(a: Steps, b: Steps) -> Steps {
  claim every at in 0..category_count { result[at] == a[at].plus(b[at]) }
  claim result.sum(step => step.earlier)
    == a.sum(step => step.earlier) + b.sum(step => step.earlier)
  claim result.sum(step => step.current)
    == a.sum(step => step.current) + b.sum(step => step.current)
  claim result.sum(step => step.donors) == a.sum(step => step.donors) + b.sum(step => step.donors)

  var sums = a
  for at in 0..category_count { sums[at] = a[at].plus(b[at]) }
  sums
}

spec fn has_no_inactive_money(donors: Donors) -> Bool {
  every donor, category in donors.categories {
    if category == :inactive { donors.earlier[donor] == 0 and donors.current[donor] == 0 }
  }
}

// What one ledger's donors add to the bridge.
fn steps_of(donors: Donors) -> Steps {
  proved require has_no_inactive_money(donors)
  claim are_steps_of(result, donors)
  claim result == sum_by_category(donors.categories, donors.earlier, donors.current)

  prove every category: Category {
    if category == :inactive or not donors.categories.has(category) {
      donors.earlier_in(category) == 0 and donors.current_in(category) == 0
    }
  } by {
    // Each earlier total in such a category is 0, so their sum is.
    sum_of_nothing(donors.categories, donors.earlier, category, donors.categories.size)

    // The same goes for the current totals.
    sum_of_nothing(donors.categories, donors.current, category, donors.categories.size)
  }

  sum_by_category(donors.categories, donors.earlier, donors.current)
}

spec fn are_steps_of(steps: Steps, donors: Donors) -> Bool {
  opaque

  steps.sum(step => step.earlier) == donors.earlier.sum()
    and steps.sum(step => step.current) == donors.current.sum()
    and steps.sum(step => step.donors) == donors.categories.size
    and every category: Category {
      step = steps[Int(category)]
      step.donors == donors.count_in(category)
        and step.earlier == donors.earlier_in(category)
        and step.current == donors.current_in(category)
        and has_no_stray_money(step, category)
    }
}

spec fn is_plain_step(step: Step, category: Category, tallies: [Donors]) -> Bool {
  step.donors == tallies.sum(donors => donors.count_in(category))
    and step.earlier == tallies.sum(donors => donors.earlier_in(category))
    and step.current == tallies.sum(donors => donors.current_in(category))
    and has_no_stray_money(step, category)
}
