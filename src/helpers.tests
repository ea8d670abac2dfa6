// Builds an export for a test, and reads it as the program would.
import time { Date }
import ./books { Books }
import ./calendar { Calendar, When }
import ./category { History }
import ./money { amount_text }
import ./period { Comparison, Day, Grace, Period, date_of }
import ./reading { Export }

pub const today: Day = 2027_03_01

pub type Gifts { text: Text = "date,donor,campaign,amount\n" }

pub fn Gifts.new() -> Gifts { Gifts {} }

pub fn Gifts.add(edit self, day: Day, donor: Str, campaign: Str, cents: Int) {
  @text.add("{date_of(day)},{donor},{campaign},{amount_text(cents).replace(",", "")}\n")
}

pub fn Gifts.books(self, comparison: Comparison) -> Books {
  var export = Export.of(:memory(copy @text.bytes))
  export.read(Calendar.of(comparison), today)
}

// A donor's total for one span and campaign, which doesn't depend on which rows were merged.
pub data Total { donor: Text, history: History, when: When, campaign: Text, cents: Int }

pub fn totals_in(books: Books) -> List<Total> {
  books.ledgers.flat_map(ledger => {
    groups = ledger.entries.list().group_by(entry => (entry.donor, Int(entry.when), entry.campaign))
    groups.map((_, entries) => Total {
      donor: ledger.donor_name(entries[0].donor),
      history: ledger.history[entries[0].donor],
      when: entries[0].when,
      campaign: books.campaigns[entries[0].campaign],
      cents: entries.sum(entry => entry.cents),
    })
  })
}

pub fn compare_2025(as_of: Date, grace: Grace = 30) -> Comparison {
  year = Period.calendar_year(2025) else panic("a period")
  period.compare(year, as_of, date_of(today), grace) else panic("not begun")
}

pub fn whole_2025() -> Comparison { compare_2025(Date { year: 2025, month: 12, day: 31 }) }
