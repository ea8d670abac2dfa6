// Holds the gifts and refunds of the two spans, with numbers in place of the names.
import ./calendar { When }
import ./category { History }
import ./money { Cents }
import ./names { Keys, Numbering }

// A gift, or a refund if `cents` is negative. `donor` and `campaign` are positions in the ledger.
pub data Entry { cents: Cents, when: When, donor: u32, campaign: u32 }

// Entries on their way into a ledger. Their `donor` and `campaign` only count within the batch.
pub type Batch {
  entries: List<Entry> = [],
  donors: Keys = Keys(),
  campaigns: Map<Text, u32> = Map(),
}

pub fn Batch.new() -> Batch { Batch {} }

// An empty `donor` is anonymous. Nothing ties two such gifts together, so each gets its own number.
pub fn Batch.add(edit self, when: When?, donor: Str, campaign: Str, cents: Cents) {
  number = number_in(edit @campaigns, campaign)
  counted = when else return
  @donors.push(donor)
  @entries.push(Entry { cents, when: counted, donor: u32(@entries.size), campaign: number })
}

fn number_in(edit numbers: Map<Text, u32>, name: Str) -> u32 {
  numbers.get_or_insert(name, u32(numbers.size))
}

pub type Ledger {
  pub readonly entries: List<Entry> = [],
  donors: Numbering = Numbering(),
  campaigns: Map<Text, u32> = Map(),
  pub readonly history: List<History> = [],  // An item for each donor.
}

pub fn Ledger.new() -> Ledger { Ledger {} }

pub fn Ledger.of(batch: Batch) -> Ledger {
  var ledger = Ledger()
  ledger.append(batch)
  ledger
}

pub fn Ledger.append(edit self, batch: Batch) {
  donors = @donors.number_all(batch.donors)
  campaigns = batch.campaigns.map((name, _) => number_in(edit @campaigns, name))
  for entry in batch.entries {
    donor = donors[entry.donor]
    if donor == @history.size {
      @history.push(if @donors.names.is_blank(donor) { :anonymous } else { :unseen })
    }

    if entry.when != :current and @history[donor] == :unseen { @history[donor] = :seen }
    if entry.when != :before {
      @entries.push(Entry { ..entry, donor, campaign: campaigns[entry.campaign] })
    }
  }
}

pub fn Ledger.donor_count(self) -> Size { @history.size }

pub fn Ledger.donor_name(self, donor: Int) -> Str { @donors.names.at(donor) }

pub fn Ledger.is_anonymous(self, donor: Int) -> Bool { @history[donor] == :anonymous }

pub fn Ledger.has_campaigns(self) -> Bool { @campaigns.any((name, _) => not name.is_empty()) }

pub fn Ledger.campaign_count(self) -> Size { @campaigns.size }

pub fn Ledger.campaign_name(self, campaign: Int) -> Str { @campaigns.key_at(campaign) }

// Which entries a total is about.
pub type Side = earlier | current | overdue

pub fn Side.has(self, when: When) -> Bool {
  match self {
    :earlier => when.is_earlier()
    :current => when == :current
    :overdue => when == :overdue
  }
}

// Gifts less refunds.
pub spec fn income(entries: [Entry], side: Side) -> Int {
  entries.sum(entry => if side.has(entry.when) { entry.cents } else { 0 })
}

pub spec fn income_from(entries: [Entry], donor: Int, side: Side) -> Int {
  entries.sum(entry => if entry.donor == donor and side.has(entry.when) { entry.cents } else { 0 })
}

test "named donors keep their number, and each anonymous gift has its own" {
  var batch = Batch()
  for donor in ["ann", "", "bo", "", "ann"] { batch.add(:current, donor, "", 100) }
  ledger = Ledger.of(batch)
  expect ledger.entries.map(entry => entry.donor) == [0, 1, 2, 3, 0]
  expect ledger.is_anonymous(3) and not ledger.is_anonymous(2)
}

test "a later batch shares the numbers of an earlier one" {
  var first = Batch(), second = Batch()
  first.add(:current, "ann", "Food", 100)
  second.add(:current, "bo", "Roof", 100)
  second.add(:current, "ann", "Food", 100)
  var ledger = Ledger.of(first)
  ledger.append(second)
  expect ledger.entries.map(entry => (entry.donor, entry.campaign)) == [(0, 0), (1, 1), (0, 0)]
  expect ledger.donor_name(1) == "bo" and ledger.campaign_name(1) == "Roof"
}
