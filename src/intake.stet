// Takes the rows that one core reads, and passes them in batches to the ledgers that all cores
// share.
import ./books { ledger_count, ledger_for }
import ./calendar { Calendar, When }
import ./coverage { Coverage }
import ./export { Row }
import ./hashing { hash_of }
import ./ledger { Batch, Ledger }
import ./period { Day }

// Each ledger has its own lock.
pub port Ledgers {
  append(ledger: Int, batch: Batch)
}

pub locked type LockedLedger { pub ledger: Ledger }

pub LockedLedger is Ledgers {
  fn append(edit self, _ledger: Int, batch: Batch) { @ledger.append(batch) }
}

pub port Campaigns {
  number(name: Str) -> u32
}

pub locked type CampaignNumbers { pub numbers: Map<Text, u32> }

pub CampaignNumbers is Campaigns {
  fn number(edit self, name: Str) -> u32 { @numbers.get_or_insert(name, u32(@numbers.size)) }
}

// Enough rows to be worth a lock, and few enough that all the batches stay in the core's cache.
const batch_rows = 256

pub type Intake {
  calendar: Calendar,
  today: Day,
  coverage: Coverage = Coverage {},
  batches: List<Batch> = List.filled(ledger_count, Batch()),
  campaigns: Map<Text, u32> = Map(),  // The numbers that this intake has asked for.
  anonymous_count: Size = 0,
}

pub fn Intake.new(calendar: Calendar, today: Day) -> Intake { Intake { calendar, today } }

pub fn Intake.add_row(edit self, row: Row) {
  @coverage.add(Coverage.of_row(row.day, row.cents, @calendar, @today))
  campaign = @campaigns.get_or_insert_by(row.campaign, () => Campaigns.number(row.campaign))
  when = @calendar.when(row.day) else return
  if row.donor.is_empty() and when == :before { return }

  hash = hash_of(row.donor)
  ledger = if row.donor.is_empty() { @next_anonymous_ledger() } else { ledger_for(hash) }
  @batches[ledger].add(row.donor, hash, when, campaign, row.cents)
  if @batches[ledger].size() >= batch_rows { @send(ledger) }
}

fn Intake.next_anonymous_ledger(edit self) -> Int {
  @anonymous_count += 1
  @anonymous_count % ledger_count
}

fn Intake.send(edit self, ledger: Int) {
  Ledgers.append(ledger, @batches[ledger])
  @batches[ledger].clear()
}

// Sends what's left, and returns the coverage of all the rows.
pub fn Intake.finish(edit self) -> Coverage {
  for ledger in 0..ledger_count {
    if @batches[ledger].size() > 0 { @send(ledger) }
  }

  @coverage
}
