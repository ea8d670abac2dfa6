// Builds an export for a test, and reads it as the program would.
import io
import time { Date }
import ./books { Books }
import ./calendar { Calendar, When }
import ./category { History }
import ./export { Export }
import ./money { Cents, plain_amount_text }
import ./period { Comparison, Day, Grace, Period, date_of }
import ./plain_reader
import ./sections { SectionBytes }
import ./source { Source }

pub const today: Day = 2027_03_01

pub type Gifts { text: Text = "date,donor,campaign,amount\n" }

pub fn Gifts.new() -> Gifts { Gifts {} }

pub fn Gifts.add(edit self, day: Day, donor: Str, campaign: Str, cents: Int) {
  @text.add("{date_of(day)},{donor},{campaign},{plain_amount_text(cents)}\n")
}

pub fn Gifts.books(self, comparison: Comparison) -> Books {
  read_export(in_memory(@text), comparison).1
}

pub fn in_memory(text: [u8]) -> Source { :memory(copy text) }

// Saves the text as gifts.csv on the test's fake disk.
pub fn on_disk(text: [u8]) -> Source {
  io.save("gifts.csv", text)
  source.open("gifts.csv")
}

// Opens an export, and gives it its first reading.
pub fn read_export(
  take bytes: Source,
  comparison: Comparison,
  section_bytes: SectionBytes = 1 << 22,
) -> (Export, Books) {
  var file = Export.of(bytes, section_bytes)
  books = file.read(Calendar.of(comparison), today)
  (file, books)
}

// Each row's day, donor, campaign and amount, by the plain reader.
pub fn plain_rows(text: [u8]) -> List<(Day, Text, Text, Cents)> {
  var rows = List<(Day, Text, Text, Cents)>()
  plain_reader.check(text).each_row(concat(["\n", text[plain_reader.header_end(text)..]]), row => {
    rows.push((row.day, row.donor, row.campaign, row.cents))
  })

  rows
}

// A donor's total for one span and campaign, which doesn't depend on which rows were merged.
pub data Total { donor: Text, history: History, when: When, campaign: Text, cents: Int }

pub fn totals_in(books: Books) -> List<Total> {
  books.ledgers.flat_map(ledger => {
    groups = ledger.entries.list().group_by(entry => (entry.donor, Int(entry.when), entry.campaign))
    groups.map((_, entries) => Total {
      donor: ledger.donor_name(entries[0].donor),
      history: ledger.history[entries[0].donor],
      when: entries[0].when,
      campaign: books.campaigns[entries[0].campaign],
      cents: entries.sum(entry => entry.cents),
    })
  })
}

pub fn compare_2025(as_of: Date, grace: Grace = 30) -> Comparison {
  year = Period.calendar_year(2025) else panic("a period")
  period.compare(year, as_of, date_of(today), grace) else panic("not begun")
}

pub fn mid_june() -> Comparison { compare_2025(date_of(2025_06_15)) }

pub fn whole_2025() -> Comparison { compare_2025(Date { year: 2025, month: 12, day: 31 }) }
