// Writes the bridge out for people to read.
import unicode
import ./analysis { Analysis }
import ./bridge { Bridge }
import ./campaigns { Breakdown }
import ./caveats
import ./large_gifts { LargeGifts, Trend }
import ./money { amount_text, change_text, percent_text }
import ./waterfall

pub fn text(analysis: Analysis, large: LargeGifts?) -> Text {
  Analysis { books, bridge, .. } = analysis
  var sections: List<Text> = [headline(bridge, large), scope(analysis), steps_table(bridge)]
  if books.has_campaigns() and bridge.subject is :all_giving(by_campaign) {
    sections.push(campaigns_table(books.campaigns, by_campaign))
  }

  if large is some(gifts) { sections.push(large_gifts_table(gifts)) }
  sections.push(notes(analysis))
  sections.join("\n")
}

pub fn notes(analysis: Analysis) -> Text {
  caveats.list(analysis).map(note => "- {note}\n").join("")
}

fn headline(bridge: Bridge, large: LargeGifts?) -> Text {
  whole = "Online income {movement(bridge.earlier, bridge.current)}.\n"
  gifts = large else return whole
  verdict = match gifts.effect {
    :hide => "hide the broader trend"
    :distort => "distort the broader trend"
    :agree => "don't change the picture"
  }

  count = gifts.few.donors.size
  who = if gifts.few.measure != :size {
    count.with_noun("large donor", "large donors")
  } else if count == 1 {
    "the largest donor"
  } else {
    "the {count} largest donors"
  }

  var lines = "{whole}Large gifts {verdict}.\n{without(who, gifts.few.remainder)}"
  if gifts.other_large() is not none {
    lines.add(without("all {gifts.large_count.with_commas()} large donors", gifts.everyone_else))
  }

  lines
}

fn without(who: Str, rest: Trend) -> Text {
  "Without {who}, income {movement(rest.earlier, rest.current)}.\n"
}

// The lines that say which campaign and dates the figures are for.
pub fn scope(analysis: Analysis) -> Text {
  Analysis { comparison, bridge, .. } = analysis
  state = if comparison.is_finished { "" } else { " (unfinished)" }
  dates = "Earlier: {comparison.earlier}\nCurrent: {comparison.current}{state}\n"
  :campaign(name) = bridge.subject else return dates

  // A table makes the name safe to print, in the same way as in the table of campaigns.
  unicode.format_table([["Campaign: {campaign_label(name)}"]], []) + dates
}

fn campaign_label(name: Str) -> Str {
  if name.is_empty() { "(no campaign)" } else { name }
}

fn movement(earlier: Int, current: Int) -> Text {
  change = current - earlier
  if change == 0 { return "didn't change" }
  words = "{if change > 0 { "rose" } else { "fell" }} by {amount_text(change.abs())}"
  if percent_text(change, earlier) is some(percent) { "{words} ({percent})" } else { words }
}

fn steps_table(bridge: Bridge) -> Text {
  var rows: List<List<Text>> = [
    ["", "Donors", "Change", "Total"],
    ["Earlier income", "", "", amount_text(bridge.earlier)],
  ]

  scale = Scale.of(bridge)
  for line in waterfall.lines(bridge) {
    rows.push([
      "  {line.category.label}",
      line.donors.with_commas(),
      change_text(line.change),
      amount_text(line.total),
      scale.bar(line.total - line.change, line.total),
    ])
  }

  rows.push(["Current income", "", change_text(bridge.change()), amount_text(bridge.current)])
  unicode.format_table(rows, [:left, :right, :right, :right])
}

fn amounts_row(label: Str, earlier: Int, current: Int) -> List<Text> {
  [label, amount_text(earlier), amount_text(current), change_text(current - earlier)]
}

// The campaign that fell furthest comes first.
fn campaigns_table(names: [Text], breakdown: Breakdown) -> Text {
  order = List.filled_by(names.size, at => at).sorted_by(at => {
    (breakdown.current[at].sum() - breakdown.earlier[at].sum(), names[at][..])
  })

  var rows: List<List<Text>> = [["By campaign", "Earlier", "Current", "Change"]]
  for campaign in order {
    earlier = breakdown.earlier[campaign]
    current = breakdown.current[campaign]
    shown = breakdown.categories_in(campaign)
    if shown.is_empty() { continue }

    rows.push(amounts_row(campaign_label(names[campaign]), earlier.sum(), current.sum()))
    for category in shown {
      label = category.within_campaign().label
      rows.push(amounts_row("  {label}", earlier[Int(category)], current[Int(category)]))
    }
  }

  unicode.format_table(rows, [:left, :right, :right, :right])
}

fn large_gifts_table(gifts: LargeGifts) -> Text {
  var rows: List<List<Text>> = [["Large gifts", "Earlier", "Current", "Change"]]
  for donor in gifts.few.donors {
    name = if donor.name.is_empty() { "(no name)" } else { donor.name[..] }
    var row = amounts_row("  {name}", donor.earlier, donor.current)
    row.push(donor.category.label)
    rows.push(row)
  }

  if gifts.other_large() is some(others) {
    rows.push(amounts_row("Other large donors", others.earlier, others.current))
  }

  rows.push(amounts_row("Everyone else", gifts.everyone_else.earlier, gifts.everyone_else.current))
  unicode.format_table(rows, [:left, :right, :right, :right])
}

const chart_width = 24

// The lowest and highest running totals, which are the edges of the waterfall chart.
type Scale { low: Int, high: Int }

fn Scale.of(bridge: Bridge) -> Scale {
  var total = bridge.earlier, scale = Scale { low: total, high: total }
  for step in bridge.steps {
    total += step.change()
    scale = Scale { low: min(scale.low, total), high: max(scale.high, total) }
  }

  scale
}

// Every step that isn't zero gets at least one mark.
fn Scale.bar(self, from: Int, to: Int) -> Text {
  if from == to { return "" }
  left = min(@column(min(from, to)), chart_width - 1)
  width = max(@column(max(from, to)) - left, 1)
  " ".repeat(left) + (if to > from { "+" } else { "-" }).repeat(width)
}

fn Scale.column(self, total: Int) -> Int {
  (total - @low).mul_div(chart_width, @high - @low, :half_up) else panic("a step has some height")
}
