// The plain reader of a donation page's CSV export, which decides what each row means.
import cores
import csv
import time
import csv/split
import ./money { Cents, TooMuchMoney, max_cents, parse_cents, signed_cents, spells, written_cents }
import ./period { Day, day_of, written_day }
import ./sections { Section, SectionBytes, first_row_end }

// A gift, or a refund if `cents` is negative. An empty `donor` is anonymous, and an e-mail address
// may still have capitals.
pub data Row { day: Day, donor: Str, campaign: Str, cents: Cents }

pub data BadLine { line: Int, problem: Problem }

pub type Problem =
  | not_utf8
  | not_csv(csv.ErrorKind)
  | missing_column(Text)
  | repeated_column(Text)
  | wrong_cell_count(found: Int, expected: Int)
  | bad_date(Text)
  | bad_amount(Text)
  | bad_type(Text)
  | negative_gift
  | other_currency(found: Text, expected: Text)

pub fn Problem.message(self) -> Text {
  match self {
    :not_utf8 => "the text isn't UTF-8"
    :not_csv(kind) => "{kind.message()}"
    :missing_column(name) => "there's no column called {name}"
    :repeated_column(name) => "more than one column is called {name}"
    :wrong_cell_count(found, expected) =>
      "the row has {found.with_noun("cell", "cells")}, but the header has {expected}"
    :bad_date(cell) => "'{cell}' isn't a date like 2025-03-31"
    :bad_amount(cell) => "'{cell}' isn't an amount like 1250.00, of at most ten trillion"
    :bad_type(cell) => "the type is '{cell}', and should be gift, donation or refund"
    :negative_gift => "a gift can't be negative, unless its type is refund"
    :other_currency(found, expected) =>
      "the currency is '{found}', but earlier rows have '{expected}'"
  }
}

// Reads every row, on all cores, and fails if the export can't be reported on. If several lines are
// bad, it reports the first, whatever `section_bytes` is.
pub fn check(bytes: [u8], section_bytes: SectionBytes = 1 << 19) -> Layout {
  text = bytes.utf8() else fail BadLine { line: first_line_not_utf8(bytes), problem: :not_utf8 }
  layout =
    with_rows(text, Section { start: 0, end: text.size }, (edit rows) => Layout.read(edit rows))
  _ = cores.fold(
    sections_of(text, section_bytes),
    :in_order,
    i128(0),
    section => turnover_in(text, section, layout),
    (edit turnover, take more) => {
      turnover += more
      if turnover > max_cents { fail TooMuchMoney {} }
    },
  )

  layout
}

const line_breaks = ascii_set("\r\n")

fn header_start(bytes: [u8]) -> Size {
  mark = "\u{feff}"
  bytes.skip(if bytes.starts_with(mark) { mark.size } else { 0 }, line_breaks)
}

pub fn header_end(bytes: [u8]) -> Size {
  start = header_start(bytes)
  start + (first_row_end(bytes[start..]) else (bytes.size - start))
}

// Cuts the rows after the header about every `section_bytes`, in a file that's all in memory.
pub fn sections_of(bytes: [u8], section_bytes: SectionBytes) -> List<Section> {
  sections.between(header_end(bytes), split.split_offsets(bytes, section_bytes), bytes.size)
}

fn turnover_in(text: Str, section: Section, layout: Layout) -> i128 {
  with_rows(text, section, (edit rows) => {
    var turnover: i128 = 0
    while rows.next() {
      layout.read_row(rows.row, row => { turnover += row.cents.abs() })
    }

    turnover
  })
}

// Gives `use` a reader of the section, and if that fails, works out the line in the whole text.
fn with_rows<T>(
  text: Str,
  section: Section,
  use: fn(edit csv.Reader) -> T fails csv.ParseError | Problem,
) -> T {
  var rows = csv.reader(text[section.start..section.end], ',')
  use(edit rows) catch e {
    lines_before = text.bytes[..section.start].count(byte => byte == '\n')
    fail match e {
      csv.ParseError(error) => BadLine {
        line: lines_before + error.line,
        problem: :not_csv(error.kind),
      }
      Problem(problem) => BadLine { line: lines_before + rows.line, problem }
    }
  }
}

fn first_line_not_utf8(bytes: [u8]) -> Int {
  lines = bytes.split('\n').list()
  1 + (lines.find_where(line => line.utf8() is none) else panic("one of them isn't"))
}

// Where each cell is in a row, and the currency that every row has to have.
pub data Layout {
  cell_count: Size,
  date: Size,
  donor: Size,
  amount: Size,
  kind: Size?,
  campaign: Size?,
  currency: Size?,
  may_miss_types: Bool,          // No column is called "type", but one has that in its name.
  first_currency: Text? = none,  // There's none if the file has no rows.
}

// Reads the header and the first row that isn't blank.
fn Layout.read(edit rows: csv.Reader) -> Layout {
  if not rows.next() { fail Problem.missing_column("date") }
  names = rows.row.map(name => name.trim().lower_ascii())
  var layout = Layout {
    cell_count: names.size,
    date: required_column(names, "date"),
    donor: required_column(names, "donor"),
    amount: required_column(names, "amount"),
    kind: find_column(names, "type"),
    campaign: find_column(names, "campaign"),
    currency: find_column(names, "currency"),
    may_miss_types: not names.has("type") and names.any(name => name.contains("type")),
  }

  while rows.next() {
    if not layout.has_entry(rows.row) { continue }
    layout.first_currency = cell_at(rows.row, layout.currency)
    break
  }

  layout
}

// Returns the layout if the start of a file has a sound header and first row.
pub fn Layout.guess(head: [u8], is_whole_file: Bool) -> Layout? {
  whole_lines = if is_whole_file { head } else { head[..1 + try head.find_last('\n')] }
  var rows = csv.reader(try whole_lines.utf8(), ',')
  layout = Layout.read(edit rows) catch _ { return none }
  if is_whole_file or layout.first_currency is not none { layout } else { none }
}

fn required_column(names: [Text], wanted: Str) -> Size {
  find_column(names, wanted) else fail Problem.missing_column(wanted)
}

fn find_column(names: [Text], wanted: Str) -> Size? {
  if names.count(name => name == wanted) > 1 { fail Problem.repeated_column(wanted) }
  names.find_where(name => name == wanted)
}

fn Layout.has_entry(self, cells: [Text]) -> Bool {
  if @is_blank(cells) { return false }
  if cells.size != @cell_count { fail Problem.wrong_cell_count(cells.size, @cell_count) }
  true
}

// Spreadsheets save a blank row as a line of commas.
fn Layout.is_blank(self, cells: [Text]) -> Bool {
  for column, cell in cells {
    meant = if column == @donor { read_donor(cell.trim()) } else { cell.trim() }
    if not meant.is_empty() { return false }
  }

  true
}

// Some rows couldn't be read. It takes `check` to say why.
pub data Misread {}

// Reads whole rows, from a line break on.
pub fn Layout.each_row<E>(self, bytes: [u8], use: fn(Row) fails E) {
  var rows = csv.reader(bytes.utf8() else fail Misread {}, ',')
  while rows.next() catch _ { fail Misread {} } {
    @read_row(rows.row, use) catch Problem(_) { fail Misread {} }
  }
}

// Returns the dates of as many rows as can be read, from a line break on.
pub fn Layout.days_in(self, bytes: [u8]) -> List<Day> {
  var days = List<Day>()
  @each_row(bytes.trim_partial_char(), row => days.push(row.day)) catch Misread(_) {}
  days
}

// Returns what a sound cell holds, without its quotes or the spaces around it.
pub fn cell_text(written: [u8]) -> Text {
  text = written.utf8() else panic("the cell is sound")
  inside = text.strip_prefix("\"")?.strip_suffix("\"") else return text.trim()
  inside.trim().replace("\"\"", "\"")
}

// Leaves out an amount of zero, which would make a later first gift look like a return.
fn Layout.read_row<E>(self, cells: [Text], use: fn(Row) fails E) {
  if not @has_entry(cells) { return }

  day = read_day(cell_at(cells, @date))
  cents = read_signed_amount(cell_at(cells, @amount), cell_at(cells, @kind))
  currency = cell_at(cells, @currency)
  expected = @first_currency else ""
  if not currency.equals_no_case_ascii(expected) { fail Problem.other_currency(currency, expected) }
  if cents == 0 { return }
  use(Row {
    day,
    donor: read_donor(cell_at(cells, @donor)),
    campaign: cell_at(cells, @campaign),
    cents,
  })
}

// A column that the file doesn't have is blank in every row.
fn cell_at(cells: [Text], column: Size?) -> Str {
  if column is some(at) { cells[at].trim() } else { "" }
}

fn read_donor(cell: Str) -> Str {
  claim result == if spells(cell, "anonymous") { "" } else { cell }

  if cell.equals_no_case_ascii("anonymous") { "" } else { cell }
}

fn read_day(cell: Str) -> Day {
  claim if written_day(cell) is some(day) { succeeds and result == day } else { fails }

  date = time.Date.parse(cell.bytes.first_items(10)) else fail Problem.bad_date(cell)
  if cell.size > 10 and cell[10] is not 'T' | ' ' { fail Problem.bad_date(cell) }
  day_of(date)
}

fn read_signed_amount(amount: Str, kind: Str) -> Cents {
  claim if succeeds {
    written_cents(amount) is some(cents) and signed_cents(cents, kind) == result
  }

  claim if written_cents(amount) is some(cents)
      and cents.abs() <= max_cents
      and signed_cents(cents, kind) is not none {
    succeeds
  }

  cents = parse_cents(amount) else fail Problem.bad_amount(amount)
  if kind.is_empty() { return cents }
  if kind.equals_no_case_ascii("refund") { return -cents.abs() }
  if not (kind.equals_no_case_ascii("gift") or kind.equals_no_case_ascii("donation")) {
    fail Problem.bad_type(kind)
  }

  if cents < 0 { fail Problem.negative_gift }
  cents
}
