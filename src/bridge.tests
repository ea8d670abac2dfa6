import ./model { Question, Row }
import ./ledger { Batch }
import ./period { Period, compare }

fn ledger_of(rows: [Row]) -> Ledger {
  var batch = Batch()
  for row in rows {
    batch.add(day_of(row.when.date()), row.who.id, row.appeal.title, row.sum.cents)
  }

  Ledger.of(batch)
}

fn comparison_for(question: Question) -> Comparison {
  months = Period.read("2025-{question.first_month.zero_pad(2)}..2025-12") else panic("a period")
  compare(months, question.as_of(), question.grace) else panic("it has begun")
}

test "the bridge matches the plain version" (rows: List<Row>, question: Question) {
  bridge = build(ledger_of(rows), comparison_for(question))
  expect bridge.earlier == question.earlier(rows) and bridge.current == question.current(rows)
  for category in Category.all {
    members = model.by_donor(rows).filter(own => question.category(own) == category.name)
    expect bridge.steps[Int(category)] == Step {
      donors: members.size,
      earlier: members.sum(own => question.earlier(own)),
      current: members.sum(own => question.current(own)),
    }
  }
}

test "each campaign matches the plain version" (rows: List<Row>, question: Question) {
  ledger = ledger_of(rows)
  bridge = build(ledger, comparison_for(question))
  for campaign in 0..ledger.campaign_count() {
    title = ledger.campaign_name(campaign)
    for category in Category.all {
      counted_rows = model.by_donor(rows)
        .filter(own => question.category(own) == category.name)
        .flat_map(own => own.filter(row => row.appeal.title == title))
      expect bridge.earlier_by_campaign[campaign][Int(category)] == question.earlier(counted_rows)
      expect bridge.current_by_campaign[campaign][Int(category)] == question.current(counted_rows)
    }
  }
}
