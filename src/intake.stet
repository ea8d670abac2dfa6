// Takes the rows that one core reads, and passes them in batches to the ledgers that all cores
// share.
import hint
import cpu/simd512
import ./block { Block }
import ./books { ledger_count, ledger_for }
import ./calendar { Calendar, When }
import ./columns { Cell, Word, block_rows, size_of, start_of }
import ./coverage { Coverage }
import ./export { Layout }
import ./hashing { hash_of }
import ./ledger { Batch, Ledger }
import ./money { Cents }
import ./names { Numbering }
import ./period { Day }
import ./window { Window }

// Each ledger has its own lock.
pub port Ledgers {
  append(ledger: Int, batch: Batch)
}

pub locked type LockedLedger { pub ledger: Ledger }

pub LockedLedger is Ledgers {
  fn append(edit self, _ledger: Int, batch: Batch) { @ledger.append(batch) }
}

pub port Campaigns {
  number(name: Str) -> u32
}

pub locked type CampaignNumbers { pub numbers: Map<Text, u32> }

pub CampaignNumbers is Campaigns {
  fn number(edit self, name: Str) -> u32 { @numbers.get_or_insert(name, u32(@numbers.size)) }
}

// Enough rows to be worth a lock, and few enough that all the batches stay in the core's cache.
const batch_rows = 256

pub type Intake {
  currency: Word?,  // There's none if vector code can't check it.
  calendar: Calendar,
  today: Day,
  coverage: Coverage = Coverage {},
  batches: List<Batch> = List.filled(ledger_count, Batch()),
  campaigns: Map<Text, u32> = Map(),        // The numbers that this intake has asked for.
  campaign_cells: Numbering = Numbering(),  // The same, by how a cell spells the name.
  has_campaigns: Bool = false,
  anonymous_count: Size = 0,
}

pub fn Intake.new(layout: Layout, calendar: Calendar, today: Day) -> Intake {
  Intake { currency: Word.of(layout.first_currency else ""), calendar, today }
}

// Adds a window's whole rows. `block` is just room to work in.
pub fn Intake.add_window(edit self, window: Window, layout: Layout, edit block: Block) {
  (some(currency), true) = (@currency, window.is_regular(layout.cell_count))
    else return @add_plainly(window.text[..window.rows_end() + 1], layout)

  for first_row in 0..window.row_count() by block_rows {
    block.read(window, layout, currency, first_row)
    block.take_odd_rows(window, layout, rows => @add_plainly(rows, layout))
    coverage = block.coverage(@calendar, @today)
    @coverage.add(coverage)
    if coverage.first <= @calendar.current.last or not @has_campaigns {
      block.read_campaigns(window, layout)
      @add_block(window, block)
    }
  }
}

// Adds whole rows, from a line break on.
pub fn Intake.add_plainly(edit self, rows: [u8], layout: Layout) {
  layout.each_row(rows, row => {
    @coverage.add(Coverage.of_row(row.day, row.cents, @calendar, @today))
    campaign = @campaign_called(row.campaign)
    if @calendar.when(row.day) is some(when) {
      @add(row.donor, row.donor.size, hash_of(row.donor), when, campaign, row.cents)
    }
  })
}

simd fn Intake.add_block(edit self, window: Window, block: Block) {
  simd512.enable()
  for at in 0..block.count {
    if block.cents[at] == 0 { continue }
    campaign = @campaign_in(window, block.campaigns[at], block.campaign_hashes[at])
    when = @calendar.when(block.days[at]) else continue
    donor = block.donors[at]
    @add(
      window.text[start_of(donor)..],
      size_of(donor),
      block.donor_hashes[at],
      when,
      campaign,
      block.cents[at],
    )
  }
}

inline fn Intake.campaign_in(edit self, window: Window, cell: Cell, hash: u32) -> u32 {
  text = window.text[start_of(cell)..]
  @campaign_cells.find(text, size_of(cell), hash) else @new_spelling(text[..size_of(cell)], hash)
}

fn Intake.new_spelling(edit self, cell: [u8], hash: u32) -> u32 {
  hint.no_inline()
  number = @campaign_called(export.cell_text(cell))
  @campaign_cells.add(cell, hash, number)
  number
}

fn Intake.campaign_called(edit self, name: Str) -> u32 {
  if not name.is_empty() { @has_campaigns = true }
  @campaigns.get_or_insert_by(name, () => Campaigns.number(name))
}

// The donor's name is the first `size` bytes of `text`.
inline fn Intake.add(
  edit self,
  text: [u8],
  size: Size,
  hash: u32,
  when: When,
  campaign: u32,
  cents: Cents,
) {
  if size == 0 and when == :before { return }
  ledger = if size == 0 { @next_anonymous_ledger() } else { ledger_for(hash) }
  edit batch = @batches[ledger]
  batch.add(text, size, hash, when, campaign, cents)
  if batch.size() >= batch_rows { @send(ledger) }
}

fn Intake.next_anonymous_ledger(edit self) -> Int {
  @anonymous_count += 1
  @anonymous_count % ledger_count
}

fn Intake.send(edit self, ledger: Int) {
  Ledgers.append(ledger, @batches[ledger])
  @batches[ledger].clear()
}

// Sends what's left, and returns the coverage of all the rows.
pub fn Intake.finish(edit self) -> Coverage {
  for ledger in 0..ledger_count {
    if @batches[ledger].size() > 0 { @send(ledger) }
  }

  @coverage
}
