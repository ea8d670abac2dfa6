// Decides what kind of donor somebody is in one comparison.
import ./money { Cents }

// In the order of the bridge's steps. The `inactive` have a total of zero in both spans, and aren't
// counted. Those who are `canceled_elsewhere` have money in one campaign, but their gifts and
// refunds in others cancel it out. So that category only appears within a campaign.
pub table Category   | label: Str {
  new                | "New"
  returning          | "Returning"
  increased          | "Gave more"
  unchanged          | "Gave the same"
  reduced            | "Gave less"
  lapsed             | "Lapsed"
  not_overdue        | "Not overdue yet"
  refunded_later     | "Refunded later"
  refunds_only       | "Refunds only"
  anonymous          | "Anonymous"
  canceled_elsewhere | "Nothing in either"
  inactive           | "(never shown)"
}

// The category that a campaign shows its money from such a donor under.
pub fn Category.within_campaign(self) -> Category {
  if self == :inactive { :canceled_elsewhere } else { self }
}

// What was known of a donor when the current period began.
pub type History = unseen | seen | anonymous

// `earlier` and `current` are the donor's gifts less refunds in the two spans, and `overdue` is the
// part of `earlier` that should surely have been repeated by now, whichever gifts were refunded.
// `earlier_rest` is their gifts less refunds in the rest of the earlier period.
pub inline fn category_of(
  earlier: Cents,
  current: Cents,
  overdue: Cents,
  earlier_rest: Cents,
  history: History,
) -> Category {
  spec is_named = history != :anonymous
  spec is_missing = is_named and current <= 0 < earlier
  claim (result == :new) == (is_named and earlier <= 0 < current and history == :unseen)
  claim (result == :returning) == (is_named and earlier <= 0 < current and history == :seen)
  claim (result == :increased) == (is_named and 0 < earlier < current)
  claim (result == :unchanged) == (is_named and 0 < earlier == current)
  claim (result == :reduced) == (is_named and 0 < current < earlier)
  claim (result == :lapsed) == (is_missing and earlier + earlier_rest > 0 and overdue > 0)
  claim (result == :not_overdue) == (is_missing and earlier + earlier_rest > 0 and overdue <= 0)
  claim (result == :refunded_later) == (is_missing and earlier + earlier_rest <= 0)
  claim (result == :refunds_only)
    == (is_named and max(earlier, current) <= 0 and earlier + current < 0)
  claim (result == :anonymous) == (not is_named and (earlier != 0 or current != 0))

  // The report has no step for the inactive, so no money may go there.
  claim (result == :inactive) == (earlier == 0 and current == 0)

  // A step never moves the opposite way from its name.
  claim if result is :new | :returning | :increased { current > earlier }
  claim if result is :reduced | :lapsed | :not_overdue | :refunded_later { current < earlier }

  if earlier == 0 and current == 0 {
    :inactive
  } else if history == :anonymous {
    :anonymous
  } else if earlier <= 0 {
    if current <= 0 { :refunds_only } else if history == :seen { :returning } else { :new }
  } else if current <= 0 {
    if earlier + earlier_rest <= 0 {
      :refunded_later
    } else if overdue > 0 {
      :lapsed
    } else {
      :not_overdue
    }
  } else {
    if current > earlier { :increased } else if current < earlier { :reduced } else { :unchanged }
  }
}

// Where a report on one campaign counts a donor, given their two totals for that campaign.
pub fn category_in_campaign(overall: Category, earlier: Cents, current: Cents) -> Category {
  // Just those with money in the campaign are counted. They keep the category that they have
  // overall, unless that has no step, since the campaign's steps have to add up.
  claim (result == :inactive) == (earlier == 0 and current == 0)
  claim result == :inactive
    or result == overall
    or (overall == :inactive and result == :canceled_elsewhere)

  if earlier == 0 and current == 0 { :inactive } else { overall.within_campaign() }
}

// Whoever has lapsed so far still has once the period is over, if they have no more rows. All of
// the earlier period is then in its span, and overdue, as `calendar.all_falls_due` says.
pub proof fn lapse_lasts(
  earlier: Cents,
  current: Cents,
  overdue: Cents,
  earlier_rest: Cents,
  history: History,
) {
  require category_of(earlier, current, overdue, earlier_rest, history) == :lapsed
  claim if Cents.of(earlier + earlier_rest) is some(whole) {
    category_of(whole, current, whole, 0, history) == :lapsed
  }
}

test "each kind of donor" {
  expect category_of(0, 500, 0, 0, :unseen) == :new
  expect category_of(0, 500, 0, 0, :seen) == :returning
  expect category_of(500, 501, 500, 0, :seen) == :increased
  expect category_of(500, 500, 500, 0, :seen) == :unchanged
  expect category_of(500, 499, 500, 0, :seen) == :reduced
  expect category_of(500, 0, 100, 0, :seen) == :lapsed
  expect category_of(500, 0, 0, 0, :seen) == :not_overdue
  expect category_of(500, 0, 500, 0, :anonymous) == :anonymous
  expect category_of(0, 0, 0, 0, :seen) == :inactive
}

test "a refund of an older gift doesn't look like giving" {
  expect category_of(500, -500, 500, 0, :seen) == :lapsed
  expect category_of(-500, 0, -500, 0, :seen) == :refunds_only
  expect category_of(-500, 100, -500, 0, :seen) == :returning
}

test "a later refund only matters if it leaves nothing, and the donor hasn't given again" {
  expect category_of(500, each(0, -1), each(0, 500), each(-500, -501), :seen) == :refunded_later
  expect category_of(500, 0, 500, -499, :seen) == :lapsed
  expect category_of(500, 0, 0, -499, :seen) == :not_overdue
  expect category_of(500, 500, 500, -500, :seen) == :unchanged
  expect category_of(0, 0, 0, -500, :seen) == :inactive
}
