// Holds every gift and refund, with numbers in place of the names.
import ./money { Cents, max_cents }
import ./period { Day, Span }

// A gift, or a refund if `cents` is negative. `donor` and `campaign` are positions in the ledger.
pub data Entry { cents: Cents, day: Day, donor: u32, campaign: u32 }

pub type Ledger {
  pub readonly entries: List<Entry> = [],
  pub readonly donors: List<Text> = [],
  pub readonly campaigns: List<Text> = [],
  donor_numbers: Map<Text, u32> = Map(),
  campaign_numbers: Map<Text, u32> = Map(),
  turnover: Cents = 0,  // Gifts plus refunds. No total of any of the entries can be further from 0.
}

pub type TooMuchMoney {}

pub fn Ledger.new() -> Ledger { Ledger {} }

// An empty `donor` is anonymous. Nothing ties two such gifts together, so each gets its own number.
pub fn Ledger.add(edit self, day: Day, donor: Str, campaign: Str, cents: Cents) {
  if cents == 0 { return }  // It would make a later first gift look like a return.
  if cents.abs() > max_cents - @turnover { fail TooMuchMoney {} }
  @turnover += cents.abs()

  next_donor = u32(@donors.size)
  donor_number = if donor.is_empty() {
    next_donor
  } else {
    @donor_numbers.get_or_insert(donor, next_donor)
  }

  if donor_number == next_donor { @donors.push(donor) }

  next_campaign = u32(@campaigns.size)
  campaign_number = @campaign_numbers.get_or_insert(campaign, next_campaign)
  if campaign_number == next_campaign { @campaigns.push(campaign) }

  @entries.push(Entry { cents, day, donor: donor_number, campaign: campaign_number })
}

pub fn Ledger.is_anonymous(self, donor: Int) -> Bool { @donors[donor].is_empty() }

// Returns the day of the last entry that's before `limit`.
pub fn Ledger.last_day_before(self, limit: Day) -> Day? {
  var last: Day? = none
  for entry in @entries {
    if entry.day < limit { last = max(entry.day, last else entry.day) }
  }

  last
}

// Gifts less refunds on the days of a span.
pub spec fn income(entries: [Entry], span: Span) -> Int {
  entries.sum(entry => if span.first <= entry.day <= span.last { entry.cents } else { 0 })
}

pub spec fn income_from(entries: [Entry], donor: Int, first: Int, last: Int) -> Int {
  entries.sum(entry => if entry.donor == donor and first <= entry.day <= last {
    entry.cents
  } else {
    0
  })
}

test "named donors keep their number, and each anonymous gift has its own" {
  var ledger = Ledger()
  for donor in ["ann", "", "bo", "", "ann"] { ledger.add(2025_01_01, donor, "", 100) }
  expect ledger.entries.map(entry => entry.donor) == [0, 1, 2, 3, 0]
  expect ledger.is_anonymous(3) and not ledger.is_anonymous(2)
}

test "refunds don't make room for more gifts" {
  var ledger = Ledger()
  ledger.add(2025_01_01, "ann", "", max_cents - 1)
  ledger.add(2025_01_01, "ann", "", -1)
  expect ledger.add(2025_01_01, "bo", "", 1) fails TooMuchMoney {}
}
