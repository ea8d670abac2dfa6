// Chooses the steps that the report prints, and works out the figures on their lines.
import ./bridge { Bridge }
import ./category { Category }
import ./steps { Step }

// `total` is the earlier income, plus the changes up to and including this one.
pub data Line { category: Category, donors: Int, change: Int, total: Int }

pub fn lines(bridge: Bridge) -> List<Line> {
  // The printed steps add up to the printed change, though some steps are left out.
  claim result.sum(line => line.change) == bridge.current - bridge.earlier
  claim every at, line in result {
    line.total == line.change + if at == 0 { bridge.earlier } else { result[at - 1].total }
  }

  claim result.last() is some(last) and last.total == bridge.current

  // Each line has its own category's figures, and whoever had any money is on just one line.
  claim every line in result { line.is_from(bridge) }
  claim every category: Category {
    if category != :inactive and bridge.steps[Int(category)].donors > 0 {
      result.count(line => line.category == category) == 1
    }
  }

  var shown = List<Line>(), total = bridge.earlier
  for at, category in Category.all {
    invariant total == bridge.earlier + bridge.steps[..at].sum(step => step.current - step.earlier)
    invariant total == bridge.earlier + shown.sum(line => line.change)
    invariant total == (shown.last()?.total else bridge.earlier) and (at == 0 or shown.size > 0)

    invariant every other: Category {
      shown.count(line => line.category == other)
        == Int(Int(other) < at and is_shown(other, bridge.steps[Int(other)]))
    }

    step = bridge.steps[at]
    if not is_shown(category, step) { continue }
    total += step.change()
    shown.push(Line { category, donors: step.donors, change: step.change(), total })
  }

  shown
}

spec fn Line.is_from(self, bridge: Bridge) -> Bool {
  step = bridge.steps[Int(@category)]
  @donors == step.donors and @change == step.current - step.earlier
}

// The five main steps always appear, and the others if anyone is in them.
fn is_shown(category: Category, step: Step) -> Bool {
  match category {
    :new | :returning | :increased | :reduced | :lapsed => true
    :unchanged | :not_overdue | :refunded_later | :refunds_only | :anonymous
      | :canceled_elsewhere => step.donors > 0
    :inactive => false
  }
}
