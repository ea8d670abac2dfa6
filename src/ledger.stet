// Holds every gift and refund, with numbers in place of the names.
import ./money { Cents }
import ./names { Keys, Numbering }
import ./period { Day, Span }

// A gift, or a refund if `cents` is negative. `donor` and `campaign` are positions in the ledger.
pub data Entry { cents: Cents, day: Day, donor: u32, campaign: u32 }

// Entries on their way into a ledger. Their `donor` and `campaign` only count within the batch.
pub type Batch {
  entries: List<Entry> = [],
  donors: Keys = Keys(),
  campaigns: Map<Text, u32> = Map(),
}

pub fn Batch.new() -> Batch { Batch {} }

// An empty `donor` is anonymous. Nothing ties two such gifts together, so each gets its own number.
pub fn Batch.add(edit self, day: Day, donor: Str, campaign: Str, cents: Cents) {
  if cents == 0 { return }  // It would make a later first gift look like a return.
  @donors.push(donor)
  @entries.push(Entry {
    cents,
    day,
    donor: u32(@entries.size),
    campaign: number_in(edit @campaigns, campaign),
  })
}

fn number_in(edit numbers: Map<Text, u32>, name: Str) -> u32 {
  numbers.get_or_insert(name, u32(numbers.size))
}

pub type Ledger {
  pub readonly entries: List<Entry> = [],
  donors: Numbering = Numbering(),
  campaigns: Map<Text, u32> = Map(),
  turnover: Cents = 0,  // Gifts plus refunds. No total of any of the entries can be further from 0.
}

pub data TooMuchMoney {}

pub fn Ledger.new() -> Ledger { Ledger {} }

pub fn Ledger.of(batch: Batch) -> Ledger {
  var ledger = Ledger()
  ledger.append(batch)
  ledger
}

pub fn Ledger.append(edit self, batch: Batch) {
  for entry in batch.entries {
    @turnover = Cents.of(@turnover + entry.cents.abs()) else fail TooMuchMoney {}
  }

  donors = @donors.number_all(batch.donors)
  campaigns = batch.campaigns.map((name, _) => number_in(edit @campaigns, name))
  for entry in batch.entries {
    @entries.push(Entry {
      ..entry,
      donor: donors[entry.donor],
      campaign: campaigns[entry.campaign],
    })
  }
}

pub fn Ledger.donor_count(self) -> Size { @donors.names.count() }

pub fn Ledger.donor_name(self, donor: Int) -> Str { @donors.names.at(donor) }

pub fn Ledger.is_anonymous(self, donor: Int) -> Bool { @donors.names.is_blank(donor) }

pub fn Ledger.has_campaigns(self) -> Bool { @campaigns.any((name, _) => not name.is_empty()) }

pub fn Ledger.campaign_count(self) -> Size { @campaigns.size }

pub fn Ledger.campaign_name(self, campaign: Int) -> Str { @campaigns.key_at(campaign) }

// Returns the day of the last entry that's before `limit`.
pub fn Ledger.last_day_before(self, limit: Day) -> Day? {
  var last: Day? = none
  for entry in @entries {
    if entry.day < limit { last = max(entry.day, last else entry.day) }
  }

  last
}

// Gifts less refunds on the days of a span.
pub spec fn income(entries: [Entry], span: Span) -> Int {
  entries.sum(entry => if span.first <= entry.day <= span.last { entry.cents } else { 0 })
}

pub spec fn income_from(entries: [Entry], donor: Int, first: Int, last: Int) -> Int {
  entries.sum(entry => if entry.donor == donor and first <= entry.day <= last {
    entry.cents
  } else {
    0
  })
}

test "named donors keep their number, and each anonymous gift has its own" {
  var batch = Batch()
  for donor in ["ann", "", "bo", "", "ann"] { batch.add(2025_01_01, donor, "", 100) }
  ledger = Ledger.of(batch)
  expect ledger.entries.map(entry => entry.donor) == [0, 1, 2, 3, 0]
  expect ledger.is_anonymous(3) and not ledger.is_anonymous(2)
}

test "a later batch shares the numbers of an earlier one" {
  var first = Batch(), second = Batch()
  first.add(2025_01_01, "ann", "Food", 100)
  second.add(2025_01_01, "bo", "Roof", 100)
  second.add(2025_01_01, "ann", "Food", 100)
  var ledger = Ledger.of(first)
  ledger.append(second)
  expect ledger.entries.map(entry => (entry.donor, entry.campaign)) == [(0, 0), (1, 1), (0, 0)]
  expect ledger.donor_name(1) == "bo" and ledger.campaign_name(1) == "Roof"
}

test "refunds don't make room for more gifts" {
  var first = Batch(), second = Batch()
  first.add(2025_01_01, "ann", "", money.max_cents - 1)
  first.add(2025_01_01, "ann", "", -1)
  second.add(2025_01_01, "bo", "", 1)
  var ledger = Ledger.of(first)
  expect ledger.append(second) fails TooMuchMoney {}
}
