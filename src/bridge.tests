import ./helpers { Gifts, today }
import ./model { Question, Row }
import ./period { Comparison, Period, compare, date_of, day_of }

fn books_of(rows: [Row], question: Question) -> Books {
  var gifts = Gifts()
  for row in rows {
    gifts.add(day_of(row.when.date()), row.who.id, row.appeal.title, row.sum.cents)
  }

  gifts.books(comparison_for(question))
}

fn comparison_for(question: Question) -> Comparison {
  months = Period.read("2025-{question.first_month.zero_pad(2)}..2025-12") else panic("a period")
  compare(months, question.as_of(), date_of(today), question.grace) else panic("it has begun")
}

test "the bridge matches the plain version" (rows: List<Row>, question: Question) {
  bridge = build(books_of(rows, question))
  expect bridge.earlier == question.earlier(rows) and bridge.current == question.current(rows)
  expect bridge.earlier_rest() == question.whole_earlier_period(rows) - bridge.earlier
  for category in Category.all {
    members = model.by_donor(rows).filter(own => question.category(own) == category.name)
    step = bridge.steps[Int(category)]

    // A ledger needn't keep the inactive, whom the report doesn't count.
    expect step == Step {
      donors: if category == :inactive { min(step.donors, members.size) } else { members.size },
      earlier: members.sum(own => question.earlier(own)),
      current: members.sum(own => question.current(own)),
    }
  }
}

test "each campaign matches the plain version" (rows: List<Row>, question: Question) {
  books = books_of(rows, question)
  :all_giving(by_campaign) = build(books).subject else panic("it's the whole bridge")
  for campaign, title in books.campaigns {
    for category in Category.all {
      counted_rows = model.by_donor(rows)
        .filter(own => question.category(own) == category.name)
        .flat_map(own => own.filter(row => row.appeal.title == title))
      expect by_campaign.earlier[campaign][Int(category)] == question.earlier(counted_rows)
      expect by_campaign.current[campaign][Int(category)] == question.current(counted_rows)
    }
  }
}

test "one campaign's bridge matches the plain version" (rows: List<Row>, question: Question) {
  appeal = each(model.Appeal.all)
  found = build_for_campaign(books_of(rows, question), appeal.title)
  expect (found is not none) == question.lists(rows, appeal)
  bridge = found else return
  own_rows = model.given_to(appeal, rows)
  expect bridge.earlier == question.earlier(own_rows)
    and bridge.current == question.current(own_rows)
  expect bridge.earlier_rest() == question.whole_earlier_period(own_rows) - bridge.earlier
  for category in Category.all.filter(category => category != :inactive) {
    overall = if category == :canceled_elsewhere { "inactive" } else { category.name }
    members = model.by_donor(rows)
      .filter(own => question.category(own) == overall)
      .map(own => model.given_to(appeal, own))
      .filter(own => question.earlier(own) != 0 or question.current(own) != 0)
    expect bridge.steps[Int(category)] == Step {
      donors: members.size,
      earlier: members.sum(own => question.earlier(own)),
      current: members.sum(own => question.current(own)),
    }
  }
}

test "a gift that's refunded under another campaign has a step in both" {
  var gifts = Gifts()
  gifts.add(2025_03_01, "ann", "Food", 500)
  gifts.add(2025_03_02, "ann", "", -500)
  (name, cents) = each(("Food", 500), ("", -500))
  bridge = build_for_campaign(gifts.books(helpers.whole_2025()), name) else panic("it's listed")
  expect bridge.steps[Int(Category.canceled_elsewhere)] == Step { donors: 1, current: cents }
}
