// Explains the change between two totals as a step for each category of donor.
import parallel
import ./books { Books }
import ./campaigns { Breakdown, break_down, counted, earlier_rest_of, given }
import ./category { Category }
import ./donors { Donors, tally, tally_campaign }
import ./entries { Entry }
import ./ledger { Ledger, Side, income, income_from }
import ./money { Cents }
import ./steps { Step, Steps, category_count, plain_sum, sum_by_category }
import ./sums { same_terms }

// The one campaign that a bridge is for, and its income in the rest of the earlier period.
pub data Campaign { name: Text, earlier_rest: Int }

pub type Bridge {
  pub readonly donors: List<Donors>,  // For each ledger.
  pub readonly steps: Steps,
  pub readonly earlier: Int,
  pub readonly current: Int,
  pub readonly by_campaign: Breakdown,  // That of all the giving, even if there's a `campaign`.
  pub readonly campaign: Campaign? = none,
}
  // The steps lead from one total to the other.
  claim @earlier + @steps.sum(step => step.current - step.earlier) == @current

  // The totals are those of the donors.
  claim @earlier == @donors.sum(donors => donors.earlier.sum())
  claim @current == @donors.sum(donors => donors.current.sum())

  // Each step is the plain sum over its own donors.
  claim every category: Category {
    @steps[Int(category)].donors == @donors.sum(donors => donors.count_in(category))
      and @steps[Int(category)].earlier == @donors.sum(donors => donors.earlier_in(category))
      and @steps[Int(category)].current == @donors.sum(donors => donors.current_in(category))
  }

  // The report may leave out the inactive, and any step that nobody is in, so those have no money.
  claim every category: Category { has_no_stray_money(@steps[Int(category)], category) }

spec fn has_no_stray_money(step: Step, category: Category) -> Bool {
  if category == :inactive or step.donors <= 0 { step.earlier == 0 and step.current == 0 }
}

pub fn Bridge.change(self) -> Int { @current - @earlier }

pub fn build(books: Books) -> Bridge {
  // The totals are those of the ledgers' entries.
  claim result.earlier == books.ledgers.sum(ledger => income(ledger.entries.items(), :earlier))
  claim result.current == books.ledgers.sum(ledger => income(ledger.entries.items(), :current))

  // Each donor is counted once.
  claim result.donors.size == books.ledgers.size
  claim every at, ledger in books.ledgers { result.donors[at] == tally(ledger) }
  claim result.steps.sum(step => step.donors) == books.ledgers.sum(ledger => ledger.donor_count())

  // The campaigns add up to the whole, step by step.
  claim every category: Category {
    result.by_campaign.earlier.sum(shares => shares[Int(category)])
        == result.steps[Int(category)].earlier
      and result.by_campaign.current.sum(shares => shares[Int(category)])
        == result.steps[Int(category)].current
  }

  // Whoever has lapsed made a gift that's overdue. `Calendar.of` says when a gift can be.
  claim every at, ledger in books.ledgers { has_no_early_lapse(result.donors[at], ledger) }

  parts = parallel.filled_by(books.ledgers.size, at => part_of(books.ledgers[at]))
  steps = total_steps(parts)
  spec all_parts = parts
  var donors = List<Donors>()
  for part in take parts { donors.push(take part.donors) }
  proof totals_add_up(all_parts, books.ledgers, donors)
  prove every category: Category {
    is_step(steps[Int(category)], category, books.ledgers, donors)
  } by {
    step_adds_up(steps[Int(category)], category, all_parts, books.ledgers, donors)
  }

  by_campaign = break_down(books.ledgers, donors, books.campaigns.size)
  Bridge {
    donors,
    steps,
    earlier: steps.sum(step => step.earlier),
    current: steps.sum(step => step.current),
    by_campaign,
  }
}

// Returns none unless the whole report's table of campaigns would list this one.
pub fn build_for_campaign(books: Books, name: Str) -> Bridge? {
  if not books.has_campaigns() { return none }
  number = try books.campaigns.find_where(own => own == name)
  whole = build(books)
  if whole.by_campaign.categories_in(number).is_empty() { return none }

  parts = parallel.filled_by(books.ledgers.size, at => {
    donors = tally_campaign(books.ledgers[at], whole.donors[at].categories, number)
    Part { donors, steps: sum_by_category(donors.categories, donors.earlier, donors.current) }
  })

  steps = total_steps(parts)
  var donors = List<Donors>()
  for part in take parts { donors.push(take part.donors) }
  earlier_rest = parallel.map(books.ledgers, ledger => earlier_rest_of(ledger, number)).sum()
  Bridge {
    donors,
    steps,
    earlier: steps.sum(step => step.earlier),
    current: steps.sum(step => step.current),
    by_campaign: whole.by_campaign,
    campaign: Campaign { name, earlier_rest },
  }
}

spec fn has_no_early_lapse(donors: Donors, ledger: Ledger) -> Bool {
  every donor, category in donors.categories {
    if category == :lapsed {
      ledger.entries.items()
        .any(gift => gift.donor == donor and gift.cents > 0 and gift.when == :overdue)
    }
  }
}

fn total_steps(parts: [Part]) -> Steps {
  claim result.sum(step => step.earlier) == parts.sum(part => part.steps.sum(step => step.earlier))
  claim result.sum(step => step.current) == parts.sum(part => part.steps.sum(step => step.current))
  claim result.sum(step => step.donors) == parts.sum(part => part.steps.sum(step => step.donors))
  claim every at in 0..category_count {
    result[at].donors == parts.sum(part => part.steps[at].donors)
      and result[at].earlier == parts.sum(part => part.steps[at].earlier)
      and result[at].current == parts.sum(part => part.steps[at].current)
  }

  var steps = [Step {}; category_count]
  for done, part in parts {
    invariant every at in 0..category_count {
      steps[at].donors == parts[..done].sum(each => each.steps[at].donors)
        and steps[at].earlier == parts[..done].sum(each => each.steps[at].earlier)
        and steps[at].current == parts[..done].sum(each => each.steps[at].current)
    }

    steps = add_steps(steps, part.steps)
  }

  steps
}

fn add_steps(a: Steps, b: Steps) -> Steps {
  claim every at in 0..category_count { result[at] == a[at].plus(b[at]) }
  claim result.sum(step => step.earlier)
    == a.sum(step => step.earlier) + b.sum(step => step.earlier)
  claim result.sum(step => step.current)
    == a.sum(step => step.current) + b.sum(step => step.current)
  claim result.sum(step => step.donors) == a.sum(step => step.donors) + b.sum(step => step.donors)

  var sums = a
  for at in 0..category_count { sums[at] = a[at].plus(b[at]) }
  sums
}

// What one ledger adds to the bridge.
data Part { donors: Donors, steps: Steps }

spec fn Part.is_of(self, ledger: Ledger) -> Bool {
  opaque

  @steps.sum(step => step.earlier) == income(ledger.entries.items(), :earlier)
    and @steps.sum(step => step.current) == income(ledger.entries.items(), :current)
    and @steps.sum(step => step.earlier) == @donors.earlier.sum()
    and @steps.sum(step => step.current) == @donors.current.sum()
    and @steps.sum(step => step.donors) == ledger.donor_count()
    and every category: Category {
      is_ledger_step(@steps[Int(category)], category, ledger, @donors)
    }
}

// A step is the sum of its donors' totals, and also of their entries, as the campaigns are.
spec fn is_ledger_step(step: Step, category: Category, ledger: Ledger, donors: Donors) -> Bool {
  step.donors == donors.count_in(category)
    and step.earlier == donors.earlier_in(category) == given(ledger, donors, category, :earlier)
    and step.current == donors.current_in(category) == given(ledger, donors, category, :current)
    and has_no_stray_money(step, category)
}

// The same for all the ledgers together.
spec fn is_step(step: Step, category: Category, ledgers: [Ledger], tallies: [Donors]) -> Bool {
  ledgers.size == tallies.size
    and step.donors == tallies.sum(donors => donors.count_in(category))
    and step.earlier == tallies.sum(donors => donors.earlier_in(category))
    and step.current == tallies.sum(donors => donors.current_in(category))
    and step.earlier
      == range_list(0, ledgers.size).sum(at => given(ledgers[at], tallies[at], category, :earlier))
    and step.current
      == range_list(0, ledgers.size).sum(at => given(ledgers[at], tallies[at], category, :current))
    and has_no_stray_money(step, category)
}

fn part_of(ledger: Ledger) -> Part {
  claim result.is_of(ledger)

  // Each donor is counted once, in the step of their own category.
  claim result.donors == tally(ledger)
  claim result.steps
    == sum_by_category(result.donors.categories, result.donors.earlier, result.donors.current)

  claim has_no_early_lapse(result.donors, ledger)

  donors = tally(ledger)
  steps = sum_by_category(donors.categories, donors.earlier, donors.current)
  prove every category: Category {
    if category == :inactive or not donors.categories.has(category) {
      donors.earlier_in(category) == 0 and donors.current_in(category) == 0
    }
  } by {
    sum_of_nothing(donors.categories, donors.earlier, category, donors.categories.size)
    sum_of_nothing(donors.categories, donors.current, category, donors.categories.size)
  }

  prove every category: Category {
    steps[Int(category)].earlier
      == ledger.entries.items().sum(entry => counted(entry, donors.categories, category, :earlier))
  } by {
    sum_by_donor(
      ledger.entries.items(),
      :earlier,
      donors.categories,
      donors.earlier,
      category,
      donors.categories.size,
    )
  }

  prove every category: Category {
    steps[Int(category)].current
      == ledger.entries.items().sum(entry => counted(entry, donors.categories, category, :current))
  } by {
    sum_by_donor(
      ledger.entries.items(),
      :current,
      donors.categories,
      donors.current,
      category,
      donors.categories.size,
    )
  }

  Part { donors, steps }
}

proof fn totals_add_up(parts: [Part], ledgers: [Ledger], tallies: [Donors]) {
  require parts.size == ledgers.size == tallies.size
  require every at, part in parts { part.is_of(ledgers[at]) and part.donors == tallies[at] }
  claim parts.sum(part => part.steps.sum(step => step.earlier))
    == tallies.sum(donors => donors.earlier.sum())
  claim parts.sum(part => part.steps.sum(step => step.current))
    == tallies.sum(donors => donors.current.sum())
  claim parts.sum(part => part.steps.sum(step => step.earlier))
    == ledgers.sum(ledger => income(ledger.entries.items(), :earlier))
  claim parts.sum(part => part.steps.sum(step => step.current))
    == ledgers.sum(ledger => income(ledger.entries.items(), :current))
  claim parts.sum(part => part.steps.sum(step => step.donors))
    == ledgers.sum(ledger => ledger.donor_count())

  same_terms(
    parts,
    ledgers,
    part => part.steps.sum(step => step.earlier),
    ledger => income(ledger.entries.items(), :earlier),
  )
  same_terms(
    parts,
    ledgers,
    part => part.steps.sum(step => step.current),
    ledger => income(ledger.entries.items(), :current),
  )
  prove parts.map(part => part.steps.sum(step => step.earlier))
    == tallies.map(donors => donors.earlier.sum())
  prove parts.map(part => part.steps.sum(step => step.current))
    == tallies.map(donors => donors.current.sum())
}

proof fn step_adds_up(
  step: Step,
  category: Category,
  parts: [Part],
  ledgers: [Ledger],
  tallies: [Donors],
) {
  require parts.size == ledgers.size == tallies.size
  require every at, part in parts { part.is_of(ledgers[at]) and part.donors == tallies[at] }
  require step.donors == parts.sum(part => part.steps[Int(category)].donors)
  require step.earlier == parts.sum(part => part.steps[Int(category)].earlier)
  require step.current == parts.sum(part => part.steps[Int(category)].current)
  claim is_step(step, category, ledgers, tallies)

  positions = range_list(0, ledgers.size)
  prove every at, part in parts {
    is_ledger_step(part.steps[Int(category)], category, ledgers[at], tallies[at])
  }

  same_terms(
    parts,
    tallies,
    part => part.steps[Int(category)].donors,
    donors => donors.count_in(category),
  )
  same_terms(
    parts,
    tallies,
    part => part.steps[Int(category)].earlier,
    donors => donors.earlier_in(category),
  )
  same_terms(
    parts,
    tallies,
    part => part.steps[Int(category)].current,
    donors => donors.current_in(category),
  )
  prove parts.map(part => part.steps[Int(category)].earlier)
    == positions.map(at => given(ledgers[at], tallies[at], category, :earlier))
  prove parts.map(part => part.steps[Int(category)].current)
    == positions.map(at => given(ledgers[at], tallies[at], category, :current))
}

proof fn sum_of_nothing(categories: [Category], cents: [Cents], wanted: Category, size: Int) {
  require 0 <= size <= categories.size, cents.size == categories.size
  require every i, category in categories {
    if category == wanted { cents[i] == 0 }
  }

  decreases size
  claim plain_sum(categories, cents, wanted, 0, size) == 0

  if size > 0 { sum_of_nothing(categories, cents, wanted, size - 1) }
}

// Adding up a category donor by donor gives the same as adding it up entry by entry.
proof fn sum_by_donor(
  entries: [Entry],
  side: Side,
  categories: [Category],
  cents: [Cents],
  wanted: Category,
  size: Int,
) {
  require 0 <= size <= categories.size, cents.size == categories.size
  require every donor, total in cents { total == income_from(entries, donor, side) }

  decreases size
  claim plain_sum(categories, cents, wanted, 0, size)
    == entries.sum(entry => if entry.donor < size {
      counted(entry, categories, wanted, side)
    } else {
      0
    })

  if size > 0 {
    sum_by_donor(entries, side, categories, cents, wanted, size - 1)
  }
}
