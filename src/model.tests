// A slow and obvious version of the rules, written from README.md, and inputs to compare it on.
// It calls nothing of the program's.
import time { Date }

// Few donors, campaigns and amounts, so that they often meet.
pub table Who | cell: Str   | id: Str {
  ann         | "ann"       | "ann"
  bo          | "bo"        | "bo"
  cy          | "cy"        | "cy"
  nobody      | ""          | ""
  marked      | "Anonymous" | ""
}

fn Who.is_anonymous(self) -> Bool { self is :nobody | :marked }

pub table Appeal | title: Str {
  food           | "Food"
  roof           | "Roof"
  general        | ""
}

pub table Sum | cents: Int {
  small       | 1
  usual       | 2500
  large       | 900_000
  refund      | -2500
}

type Year = Int where 2023 <= it <= 2025
type Month = Int where 1 <= it <= 12

pub table MonthDay | number: Int {
  first            | 1
  middle           | 15
  last             | 31
}

pub data When { year: Year, month: Month, day: MonthDay }

pub fn When.date(self) -> Date {
  Date { year: @year, month: @month, day: 1 }.with_day(@day.number)
}

pub data Row { who: Who, appeal: Appeal, sum: Sum, when: When }

// A report on the months from `first_month` to the end of 2025.
pub data Question { first_month: Month, month: Month, day: MonthDay, grace: u8 }

pub fn Question.as_of(self) -> Date {
  When { year: 2025, month: max(@month, @first_month), day: @day }.date()
}

fn Question.start(self) -> Date { Date { year: 2025, month: @first_month, day: 1 } }

fn Question.is_current(self, row: Row) -> Bool { @start() <= row.when.date() <= @as_of() }

fn Question.is_earlier(self, row: Row) -> Bool {
  @start() <= (row.when.date().plus_months(12) else panic("a date")) <= @as_of()
}

fn Question.is_overdue(self, row: Row) -> Bool {
  date = row.when.date()
  anniversary = Date.of(date.year + 1, date.month, date.day)
    else Date { year: 2025, month: 3, day: 1 }
  is_over = @as_of() == Date { year: 2025, month: 12, day: 31 }
  @is_earlier(row) and (is_over or time.days_between(anniversary, @as_of()) >= @grace)
}

pub fn Question.earlier(self, rows: [Row]) -> Int {
  rows.filter(row => @is_earlier(row)).sum(row => row.sum.cents)
}

pub fn Question.current(self, rows: [Row]) -> Int {
  rows.filter(row => @is_current(row)).sum(row => row.sum.cents)
}

pub fn Question.whole_earlier_period(self, rows: [Row]) -> Int {
  rows
    .filter(row => row.when.year == 2024 and row.when.month >= @first_month)
    .sum(row => row.sum.cents)
}

// Returns each donor's rows.
pub fn by_donor(rows: [Row]) -> List<List<Row>> {
  var donors = rows.filter(row => row.who.is_anonymous()).map(row => List.filled(1, row))
  for who, own in rows.group_by(row => row.who) {
    if not who.is_anonymous() { donors.push(own) }
  }

  donors
}

// Returns the name of the category of the donor who has these rows.
pub fn Question.category(self, own: [Row]) -> Str {
  then = @earlier(own)
  now = @current(own)
  if then == 0 and now == 0 { return "inactive" }
  if own[0].who.is_anonymous() { return "anonymous" }
  match (then > 0, now > 0) {
    (true, true) if now == then => "unchanged"
    (true, true) => if now > then { "increased" } else { "reduced" }
    (false, true) => if own.any(row => row.when.date() < @start()) { "returning" } else { "new" }
    (true, false) if @whole_earlier_period(own) <= 0 => "refunded_later"
    (true, false) => if @earlier(own.filter(row => @is_overdue(row) or row.sum == :refund)) > 0 {
      "lapsed"
    } else {
      "not_overdue"
    }
    (false, false) => "refunds_only"
  }
}

pub fn export_of(rows: [Row]) -> Text {
  lines = rows.map(row => {
    "{row.when.date()},{row.who.cell},{row.appeal.title},{amount(row.sum.cents).replace(",", "")}\n"
  })

  "date,donor,campaign,amount\n" + lines.join("")
}

pub fn Question.options(self) -> Text {
  "--period 2025-{@first_month.zero_pad(2)}..2025-12 --as-of {@as_of()} --grace {@grace}"
}

fn amount(cents: Int, plus: Str = "") -> Text {
  sign = if cents < 0 { "-" } else if cents > 0 { plus } else { "" }
  "{sign}{(cents.abs() / 100).with_commas()}.{(cents.abs() % 100).zero_pad(2)}"
}

table Kind       | label: Str          | is_always_shown: Bool {
  new            | "New"               | true
  returning      | "Returning"         | true
  increased      | "Gave more"         | true
  unchanged      | "Gave the same"     | false
  reduced        | "Gave less"         | true
  lapsed         | "Lapsed"            | true
  not_overdue    | "Not overdue yet"   | false
  refunded_later | "Refunded later"    | false
  refunds_only   | "Refunds only"      | false
  anonymous      | "Anonymous"         | false
  inactive       | "Nothing in either" | false
}

fn Question.members(self, rows: [Row], kind: Kind) -> List<List<Row>> {
  by_donor(rows).filter(own => @category(own) == kind.name)
}

fn Question.change(self, rows: [Row]) -> Int { @current(rows) - @earlier(rows) }

fn Question.amounts(self, rows: [Row]) -> Text {
  "{amount(@earlier(rows))} {amount(@current(rows))} {amount(@change(rows), "+")}"
}

// Returns the rows that count in the amounts, when `only` is the value of --campaign.
fn counted(rows: [Row], only: Appeal?) -> List<Row> {
  rows.filter(row => only is none or only == row.appeal)
}

pub fn Question.steps_table(self, all_rows: [Row], only: Appeal? = none) -> List<Text> {
  rows = counted(all_rows, only)
  var total = @earlier(rows)
  var lines: List<Text> = ["Donors Change Total", "Earlier income {amount(total)}"]
  for kind in Kind.all {
    members =
      @members(all_rows, kind).map(own => counted(own, only)).filter(own => @weight(own) > 0)
    if members.is_empty() and not kind.is_always_shown { continue }
    change = @change(members.flatten())
    total += change
    lines.push("{kind.label} {members.size.with_commas()} {amount(change, "+")} {amount(total)}")
  }

  lines.push("Current income {amount(@change(rows), "+")} {amount(@current(rows))}")
  lines
}

pub fn Question.campaigns_table(self, rows: [Row]) -> List<Text>? {
  if rows.all(row => row.appeal == :general) { return none }
  var lines: List<Text> = ["By campaign Earlier Current Change"]
  for appeal in Appeal.all.sorted_by(appeal => (@change(given_to(appeal, rows)), appeal.title)) {
    shares = Kind.all.filter_map(kind => {
      own = given_to(appeal, @members(rows, kind).flatten())
      if @earlier(own) == 0 and @current(own) == 0 { none } else { "{kind.label} {@amounts(own)}" }
    })

    if shares.is_empty() { continue }
    lines.push("{appeal.shown()} {@amounts(given_to(appeal, rows))}")
    lines.append(shares)
  }

  lines
}

pub fn given_to(appeal: Appeal, rows: [Row]) -> List<Row> {
  rows.filter(row => row.appeal == appeal)
}

// Says whether the whole report's table has a line for this campaign.
pub fn Question.lists(self, rows: [Row], appeal: Appeal) -> Bool {
  lines = @campaigns_table(rows) else return false
  lines.any(line => line.starts_with(appeal.shown()))
}

pub fn Appeal.shown(self) -> Str {
  if self == :general { "(no campaign)" } else { @title }
}

fn Question.weight(self, own: [Row]) -> Int { max(@earlier(own).abs(), @current(own).abs()) }

// `without_all` is the report's fourth line.
pub data LargeGifts { verdict: Text, without_all: Text?, lines: List<Text> }

// Returns none if no donor is large.
pub fn Question.large_gifts(self, all_rows: [Row], most: Int, only: Appeal? = none) -> LargeGifts? {
  rows = counted(all_rows, only)
  donors = by_donor(rows)
    .filter(own => @weight(own) > 0)
    .sorted_by(own => (-@weight(own), own[0].who.id, @earlier(own), @current(own)))
  median = @weight(try donors.get(donors.size / 2))
  large_count = donors.count(own => @weight(own) >= 10 * median)
  chosen = @set_aside(donors, large_count, most)
  if chosen.is_empty() { return none }

  var lines: List<Text> = ["Large gifts Earlier Current Change"]
  for at in chosen {
    own = donors[at]
    name = if own[0].who.is_anonymous() { "(no name)" } else { own[0].who.id }
    everything = if own[0].who.is_anonymous() {
      own
    } else {
      all_rows.filter(row => row.who == own[0].who)
    }

    kind = Kind.from_name(@category(everything)) else panic("a category")
    lines.push("{name} {@amounts(own)} {kind.label}")
  }

  ordinary = donors[large_count..].flatten()
  var without_all: Text? = none
  if chosen.size < large_count {
    without_all = "Without all {large_count} large donors, income {@movement(ordinary)}."
    lines.push("Other large donors {@amounts(without(donors[..large_count], chosen))}")
  }

  lines.push("Everyone else {@amounts(ordinary)}")
  verdict = "Large gifts {@verdict(rows, without(donors, chosen), ordinary)}."
  LargeGifts { verdict, without_all, lines }
}

fn Question.movement(self, rows: [Row]) -> Text {
  (earlier, change) = (@earlier(rows), @change(rows))
  if change == 0 { return "didn't change" }
  (verb, sign) = if change > 0 { ("rose", "+") } else { ("fell", "-") }
  if earlier <= 0 { return "{verb} by {amount(change.abs())}" }
  tenths = (2000 * change.abs() + earlier) / (2 * earlier)
  "{verb} by {amount(change.abs())} ({sign}{(tenths / 10).with_commas()}.{tenths % 10}%)"
}

// Returns positions in `donors`, of which the first `large_count` are large.
fn Question.set_aside(self, donors: [List<Row>], large_count: Int, most: Int) -> List<Int> {
  large = List.filled_by(large_count, at => at)
  largest = large.first_items(most).list()
  whole = @change(donors.flatten()).sign()
  ordinary = @change(without(donors, large)).sign()
  if ordinary == whole or @change(without(donors, largest)).sign() != whole { return largest }

  movers = large.sorted_by(at => {
    own = donors[at]
    ((ordinary - whole) * @change(own), own[0].who.id, @earlier(own), @current(own))
  })

  for count in 1..=largest.size {
    if @change(without(donors, movers[..count])).sign() != whole { return movers[..count] }
  }

  largest
}

fn without(donors: [List<Row>], positions: [Int]) -> List<Row> {
  var rows = List<Row>()
  for at, own in donors {
    if not positions.has(at) { rows.extend(own) }
  }

  rows
}

fn Question.verdict(self, rows: [Row], rest: [Row], ordinary: [Row]) -> Str {
  if @change(rows).sign() != @change(ordinary).sign() { return "hide the broader trend" }
  is_distorted = @differ(rows, rest) or @differ(rows, ordinary)
  if is_distorted { "distort the broader trend" } else { "don't change the picture" }
}

fn Question.differ(self, rows: [Row], rest: [Row]) -> Bool {
  if @change(rows).sign() != @change(rest).sign() { return true }
  match (@percent(rows), @percent(rest)) {
    (some(a), some(b)) => (a - b).abs() > 5.0 - 1e-11
    (none, none) => false
    else => true
  }
}

fn Question.percent(self, rows: [Row]) -> F64? {
  if @earlier(rows) > 0 { 100.0 * F64(@change(rows)) / F64(@earlier(rows)) } else { none }
}

// The rows of `--donors all`, without the header.
pub fn Question.donor_list(self, rows: [Row], only: Appeal? = none) -> List<Text> {
  weights =
    by_donor(counted(rows, only)).map(own => @weight(own)).filter(weight => weight > 0).sorted()
  var lines = List<Text>()
  for kind in Kind.all {
    members = @members(rows, kind).filter(everything => @weight(counted(everything, only)) > 0)
    ranked = members.map(everything => {
      own = counted(everything, only)
      large = if @weight(own) >= 10 * weights[(weights.size - 1) / 2] { "yes" } else { "no" }
      part = @amounts(own).replace(",", "").replace("+", "").replace(" ", ",")
      line = "{own[0].who.id},{kind.label},{part},{large},{@history(everything)}"
      (-@change(own).abs(), -@current(own), line)
    })

    for (_, _, line) in ranked.sorted() { lines.push(line) }
  }

  lines
}

fn Question.history(self, own: [Row]) -> Text {
  so_far = own.filter(row => row.when.date() <= @as_of())
  lifetime = amount(so_far.sum(row => row.sum.cents)).replace(",", "")
  gifts = so_far.filter(row => row.sum != :refund)
  dates = gifts.map(row => row.when.date())
  (some(first), some(last)) = (dates.min(), dates.max()) else return "{lifetime},,,,"
  latest = gifts
    .filter(row => row.when.date() == last)
    .sorted_by(row => (-row.sum.cents, row.appeal.title))
  last_amount = amount(latest[0].sum.cents).replace(",", "")
  "{lifetime},{first},{last},{last_amount},{latest[0].appeal.title}"
}
