// Reads a donation page's CSV export into a ledger.
import csv
import time
import ./ledger { Batch, Ledger }
import ./money { Cents, parse_cents }
import ./period { Day, day_of }

pub data BadLine { line: Int, problem: Problem }

pub type Problem =
  | not_utf8
  | not_csv(csv.ErrorKind)
  | missing_column(Text)
  | repeated_column(Text)
  | wrong_cell_count(found: Int, expected: Int)
  | bad_date(Text)
  | bad_amount(Text)
  | bad_type(Text)
  | negative_gift
  | other_currency(found: Text, expected: Text)

pub fn Problem.message(self) -> Text {
  match self {
    :not_utf8 => "the text isn't UTF-8"
    :not_csv(kind) => "{kind.message()}"
    :missing_column(name) => "there's no column called {name}"
    :repeated_column(name) => "more than one column is called {name}"
    :wrong_cell_count(found, expected) =>
      "the row has {found.with_noun("cell", "cells")}, but the header has {expected}"
    :bad_date(cell) => "'{cell}' isn't a date like 2025-03-31"
    :bad_amount(cell) => "'{cell}' isn't an amount like 1250.00, of at most ten trillion"
    :bad_type(cell) => "the type is '{cell}', and should be gift, donation or refund"
    :negative_gift => "a gift can't be negative, unless its type is refund"
    :other_currency(found, expected) =>
      "the currency is '{found}', but earlier rows have '{expected}'"
  }
}

pub fn read(bytes: [u8]) -> Ledger {
  text = bytes.utf8() else fail BadLine { line: first_line_not_utf8(bytes), problem: :not_utf8 }
  var rows = csv.reader(text, ',')
  batch = read_rows(edit rows) catch e {
    match e {
      csv.ParseError(error) => fail BadLine { line: error.line, problem: :not_csv(error.kind) }
      Problem(problem) => fail BadLine { line: rows.line, problem }
    }
  }

  Ledger.of(batch)
}

fn first_line_not_utf8(bytes: [u8]) -> Int {
  lines = bytes.split('\n').list()
  1 + (lines.find_where(line => line.utf8() is none) else panic("one of them isn't"))
}

fn read_rows(edit rows: csv.Reader) -> Batch {
  if not rows.next() { fail Problem.missing_column("date") }
  var importer = Importer { columns: Columns.named(rows.row) }
  while rows.next() { importer.add(rows.row) }
  take importer.batch
}

// Where each cell is in a row.
type Columns {
  count: Size,
  date: Size,
  donor: Size,
  amount: Size,
  kind: Size?,
  campaign: Size?,
  currency: Size?,
}

fn Columns.named(header: [Text]) -> Columns {
  names = header.map(name => name.trim().lower_ascii())
  Columns {
    count: names.size,
    date: required_column(names, "date"),
    donor: required_column(names, "donor"),
    amount: required_column(names, "amount"),
    kind: find_column(names, "type"),
    campaign: find_column(names, "campaign"),
    currency: find_column(names, "currency"),
  }
}

fn required_column(names: [Text], wanted: Str) -> Size {
  find_column(names, wanted) else fail Problem.missing_column(wanted)
}

fn find_column(names: [Text], wanted: Str) -> Size? {
  if names.count(name => name == wanted) > 1 { fail Problem.repeated_column(wanted) }
  names.find_where(name => name == wanted)
}

type Importer { columns: Columns, batch: Batch = Batch(), currency: Text? = none }

fn Importer.add(edit self, cells: [Text]) {
  if cells.all(cell => cell.is_empty()) { return }  // Spreadsheets save a blank row as commas.
  if cells.size != @columns.count { fail Problem.wrong_cell_count(cells.size, @columns.count) }

  day = read_day(cell_at(cells, @columns.date))
  cents = read_signed_amount(cell_at(cells, @columns.amount), cell_at(cells, @columns.kind))
  @check_currency(cell_at(cells, @columns.currency))

  // People type their e-mail address in either case, but the case of an id can matter.
  donor = cell_at(cells, @columns.donor)
  campaign = cell_at(cells, @columns.campaign)
  if donor.has('@') and donor.bytes.any(byte => byte is 'A'..='Z') {
    @batch.add(day, donor.lower_ascii(), campaign, cents)
  } else {
    @batch.add(day, donor, campaign, cents)
  }
}

// A column that the file doesn't have is blank in every row.
fn cell_at(cells: [Text], column: Size?) -> Str {
  if column is some(at) { cells[at].trim() } else { "" }
}

fn Importer.check_currency(edit self, currency: Str) {
  expected = @currency else {
    @currency = currency
    return
  }

  if not currency.equals_no_case_ascii(expected) { fail Problem.other_currency(currency, expected) }
}

// The date counts as it's written. A time may follow it, and is ignored along with its zone.
fn read_day(cell: Str) -> Day {
  date = time.Date.parse(cell.bytes.first_items(10)) else fail Problem.bad_date(cell)
  if cell.size > 10 and cell[10] is not 'T' | ' ' { fail Problem.bad_date(cell) }
  day_of(date)
}

// Exports differ on whether a refund has a minus sign, so its type decides if it has one.
fn read_signed_amount(amount: Str, kind: Str) -> Cents {
  cents = parse_cents(amount) else fail Problem.bad_amount(amount)
  if kind.is_empty() { return cents }
  if kind.equals_no_case_ascii("refund") { return -cents.abs() }
  if not (kind.equals_no_case_ascii("gift") or kind.equals_no_case_ascii("donation")) {
    fail Problem.bad_type(kind)
  }

  if cents < 0 { fail Problem.negative_gift }
  cents
}
