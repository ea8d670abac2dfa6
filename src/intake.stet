// Takes the rows that one core reads, and passes them in batches to the ledgers that all cores
// share.
import hint
import cpu/simd512
import ./block { Block }
import ./books { ledger_count, ledger_for }
import ./calendar { Calendar, When }
import ./columns { Cell, Word, block_rows, size_of, start_of }
import ./coverage { Coverage }
import ./export { Layout }
import ./filter { Filter }
import ./hashing { hash_of }
import ./ledger { Batch, Ledger }
import ./money { Cents }
import ./names { Numbering }
import ./period { Day, Span }
import ./window { Window }

// Each ledger has its own lock.
pub port Ledgers {
  append(ledger: Int, batch: Batch)
  unseen_hashes(ledger: Int) -> List<u32>
}

pub locked type LockedLedger { pub ledger: Ledger }

pub LockedLedger is Ledgers {
  fn append(edit self, _ledger: Int, batch: Batch) { @ledger.append(batch) }

  fn unseen_hashes(self, _ledger: Int) -> List<u32> { @ledger.unseen_hashes() }
}

pub port Campaigns {
  number(name: Str) -> u32
}

pub locked type CampaignNumbers { pub numbers: Map<Text, u32> }

pub CampaignNumbers is Campaigns {
  fn number(edit self, name: Str) -> u32 { @numbers.get_or_insert(name, u32(@numbers.size)) }
}

// Enough rows to be worth a lock, and few enough that all the batches stay in the core's cache.
const batch_rows = 256

// Rows outside the two spans only matter to the ledgers if they show that a donor isn't new. So
// once the spans have been read, a filter of the donors who still seem new can drop nearly all the
// rest.
pub type Pass = everything | history(Filter)

// A pass that's only for history met a row in one of the spans. It has added no entry.
pub data NotHistory {}

pub type Intake {
  layout: read Layout,
  pass: read Pass,
  currency: Word?,  // There's none if vector code can't check it.
  calendar: Calendar,
  today: Day,
  coverage: Coverage = Coverage {},
  batches: List<Batch> = List.filled(ledger_count, Batch()),
  campaigns: Map<Text, u32> = Map(),        // The numbers that this intake has asked for.
  campaign_cells: Numbering = Numbering(),  // The same, by how a cell spells the name.
  has_campaigns: Bool = false,
  anonymous_count: Size = 0,
}

pub fn Intake.new(layout: Layout, pass: Pass, calendar: Calendar, today: Day) -> Intake {
  Intake { layout, pass, currency: Word.of(layout.first_currency else ""), calendar, today }
}

// Adds a window's whole rows. `block` is just room to work in.
pub fn Intake.add_window(edit self, window: Window, edit block: Block) {
  layout = @layout
  (some(currency), true) = (@currency, window.is_regular(layout.cell_count))
    else return @add_plainly(window.text[..window.rows_end() + 1])

  for first_row in 0..window.row_count() by block_rows {
    block.read(window, layout, currency, first_row)
    block.take_odd_rows(window, layout, rows => @add_plainly(rows))
    coverage = block.coverage(@calendar, @today)
    @coverage.add(coverage)
    is_in_spans = @calendar.meets(Span { first: coverage.first, last: coverage.last })
      and block.meets(@calendar)
    if is_in_spans or not @has_campaigns { block.read_campaigns(window, layout) }
    if not @has_campaigns { @note_campaigns(window, block) }
    if @pass is :history(unseen) {
      if is_in_spans { fail NotHistory {} }
      unseen.sift(block.donor_hashes, block.count, edit block.cents)
    }

    if coverage.first <= @calendar.current.last { @add_block(window, block) }
  }
}

// Adds whole rows, from a line break on.
pub fn Intake.add_plainly(edit self, rows: [u8]) {
  layout = @layout
  layout.each_row(rows, row => {
    @coverage.add(Coverage.of_row(row.day, row.cents, @calendar, @today))
    campaign = @campaign_called(row.campaign)
    when = @calendar.when(row.day) else return
    hash = hash_of(row.donor)
    if @pass is :history(unseen) {
      if when != :before { fail NotHistory {} }
      if not unseen.may_have(hash) { return }
    }

    @add(row.donor, row.donor.size, hash, when, campaign, row.cents)
  })
}

simd fn Intake.add_block(edit self, window: Window, block: Block) {
  simd512.enable()
  block.each_row(at => {
    when = @calendar.when(block.days[at]) else return
    campaign = if when == :before {
      0
    } else {
      @campaign_in(window, block.campaigns[at], block.campaign_hashes[at])
    }

    donor = block.donors[at]
    @add(
      window.text[start_of(donor)..],
      size_of(donor),
      block.donor_hashes[at],
      when,
      campaign,
      block.cents[at],
    )
  })
}

// The report has a table of campaigns if any row names one, even outside the spans.
simd fn Intake.note_campaigns(edit self, window: Window, block: Block) {
  if block.campaigns[..block.count].count(cell => size_of(cell) > 0) == 0 { return }
  block.each_row(at => {
    if not @has_campaigns {
      _ = @campaign_in(window, block.campaigns[at], block.campaign_hashes[at])
    }
  })
}

inline fn Intake.campaign_in(edit self, window: Window, cell: Cell, hash: u32) -> u32 {
  text = window.text[start_of(cell)..]
  @campaign_cells.find(text, size_of(cell), hash) else @new_spelling(text[..size_of(cell)], hash)
}

fn Intake.new_spelling(edit self, cell: [u8], hash: u32) -> u32 {
  hint.no_inline()
  number = @campaign_called(export.cell_text(cell))
  @campaign_cells.add(cell, hash, number)
  number
}

fn Intake.campaign_called(edit self, name: Str) -> u32 {
  if not name.is_empty() { @has_campaigns = true }
  @campaigns.get_or_insert_by(name, () => Campaigns.number(name))
}

// The donor's name is the first `size` bytes of `text`.
inline fn Intake.add(
  edit self,
  text: [u8],
  size: Size,
  hash: u32,
  when: When,
  campaign: u32,
  cents: Cents,
) {
  if size == 0 and when == :before { return }
  ledger = if size == 0 { @next_anonymous_ledger() } else { ledger_for(hash) }
  edit batch = @batches[ledger]
  batch.add(text, size, hash, when, campaign, cents)
  if batch.size() >= batch_rows { @send(ledger) }
}

fn Intake.next_anonymous_ledger(edit self) -> Int {
  @anonymous_count += 1
  @anonymous_count % ledger_count
}

fn Intake.send(edit self, ledger: Int) {
  Ledgers.append(ledger, @batches[ledger])
  @batches[ledger].clear()
}

// Sends what's left, and returns the coverage of all the rows.
pub fn Intake.finish(edit self) -> Coverage {
  for ledger in 0..ledger_count {
    if @batches[ledger].size() > 0 { @send(ledger) }
  }

  @coverage
}
