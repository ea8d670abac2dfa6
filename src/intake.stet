// Takes the rows that one core reads, and passes them in batches to the ledgers that all cores
// share.
import cpu/simd512
import ./batch { Batch }
import ./block { Block, unusual }
import ./books { ledger_count, ledger_for }
import ./calendar { Calendar }
import ./columns { Word, block_rows, size_of, start_of }
import ./coverage { Coverage }
import ./entries { Entry }
import ./export { Layout }
import ./filter { Filter }
import ./hashing { hash_of }
import ./ledger { Ledger }
import ./period { Day, Span }
import ./spellings { Spellings }
import ./window { Window }

// Each ledger has its own lock.
pub port Ledgers {
  append(ledger: Int, batch: Batch)
  unseen_hashes(ledger: Int) -> List<u32>
}

pub locked type LockedLedger { pub ledger: Ledger }

pub LockedLedger is Ledgers {
  fn append(edit self, _ledger: Int, batch: Batch) { @ledger.append(batch) }

  fn unseen_hashes(self, _ledger: Int) -> List<u32> { @ledger.unseen_hashes() }
}

pub port Campaigns {
  number(name: Str) -> u32
}

pub locked type CampaignNumbers { pub numbers: Map<Text, u32> }

pub CampaignNumbers is Campaigns {
  fn number(edit self, name: Str) -> u32 { @numbers.get_or_insert(name, u32(@numbers.size)) }
}

// The more rows a ledger takes at once, the more of their lookups share a page of memory.
const batch_rows = 960

// Rows outside the two spans only matter to the ledgers if they show that a donor isn't new. So
// once the spans have been read, a filter of the donors who still seem new can drop nearly all the
// rest.
pub type Pass = everything | history(Filter)

// A pass that's only for history met a row in one of the spans. It has added no entry.
pub data NotHistory {}

pub type Intake {
  layout: read Layout,
  pass: read Pass,
  currency: Word?,  // There's none if vector code can't check it.
  calendar: Calendar,
  today: Day,
  coverage: Coverage = Coverage {},
  batches: [Batch; ledger_count] = [Batch(); ledger_count],
  campaigns: Map<Text, u32> = Map(),  // The numbers that the plain reader's rows have needed.
  spellings: Spellings = Spellings(),
  has_campaigns: Bool = false,
  anonymous_count: Size = 0,
}

pub fn Intake.new(layout: Layout, pass: Pass, calendar: Calendar, today: Day) -> Intake {
  Intake { layout, pass, currency: Word.of(layout.first_currency else ""), calendar, today }
}

// Adds a window's whole rows. `block` is just room to work in.
pub fn Intake.add_window(edit self, window: Window, edit block: Block) {
  layout = @layout
  (some(currency), true) = (@currency, window.is_regular(layout.cell_count))
    else return @add_plainly(window.text[..window.rows_end() + 1])

  for first_row in 0..window.row_count() by block_rows {
    block.read(window, layout, currency, first_row)
    block.take_odd_rows(window, layout, rows => @add_plainly(rows))
    coverage = block.coverage(@calendar, @today)
    @coverage.add(coverage)
    is_in_spans = @calendar.meets(Span { first: coverage.first, last: coverage.last })
      and block.meets(@calendar)
    if is_in_spans or not @has_campaigns { @number_campaigns(window, edit block) }
    if @pass is :history(unseen) {
      if is_in_spans { fail NotHistory {} }
      unseen.sift(block.donor_hashes, block.count, edit block.cents)
    }

    if coverage.first <= @calendar.current.last {
      block.pack_gifts(@calendar)
      @add_block(window, block)
    }
  }

  @send(batch_rows)
}

// Adds whole rows, from a line break on.
pub fn Intake.add_plainly(edit self, rows: [u8]) {
  layout = @layout
  layout.each_row(rows, row => {
    @coverage.add(Coverage.of_row(row.day, row.cents, @calendar, @today))
    campaign = @campaign_called(row.campaign)
    when = @calendar.when(row.day) else return
    hash = hash_of(row.donor)
    if @pass is :history(unseen) {
      if when != :before { fail NotHistory {} }
      if not unseen.may_have(hash) { return }
    }

    @add(row.donor, hash, Entry { cents: row.cents, when, donor: 0, campaign })
  })

  @send(batch_rows)
}

simd fn Intake.add_block(edit self, window: Window, block: Block) {
  simd512.enable()
  block.each_row(at => {
    (hash, gift) = (block.donor_hashes[at], block.gifts[at])
    (start, size) = (Int(start_of(block.donors[at])), Int(size_of(block.donors[at])))
    if gift != unusual {
      @batches[ledger_for(hash)].add_small(window.text[start..start + 64], size, hash, gift)
    } else {
      when = @calendar.when_so_far(block.days[at])
      entry = Entry { cents: block.cents[at], when, donor: 0, campaign: block.campaign_numbers[at] }
      @add(window.text[start..start + size], hash, entry)
    }
  })
}

simd fn Intake.number_campaigns(edit self, window: Window, edit block: Block) {
  block.find_campaigns(window, @layout)
  for at in 0..block.count {
    (start, size) = (Int(start_of(block.campaigns[at])), Int(size_of(block.campaigns[at])))
    if @spellings.recall(window.text[start..start + 64], size) is some(number) {
      block.campaign_numbers[at] = number
    } else if block.cents[at] != 0 {
      block.campaign_numbers[at] = @campaign_spelled(window.text[start..start + size])
    }
  }
}

fn Intake.campaign_spelled(edit self, cell: [u8]) -> u32 {
  @spellings.learn(cell, () => {
    name = export.cell_text(cell)
    if not name.is_empty() { @has_campaigns = true }
    Campaigns.number(name)
  })
}

fn Intake.campaign_called(edit self, name: Str) -> u32 {
  if not name.is_empty() { @has_campaigns = true }
  @campaigns.get_or_insert_by(name, () => Campaigns.number(name))
}

// Anonymous gifts go to each ledger in turn.
fn Intake.add(edit self, donor: [u8], hash: u32, entry: Entry) {
  if not donor.is_empty() { return @batches[ledger_for(hash)].add(donor, hash, entry) }
  if entry.when == :before { return }
  @anonymous_count += 1
  @batches[@anonymous_count % ledger_count].add(donor, hash, entry)
}

// Sends each batch that has at least this many rows.
pub fn Intake.send(edit self, least_rows: Size) {
  for ledger, edit batch in @batches {
    if batch.rows.size >= least_rows {
      Ledgers.append(ledger, batch)
      batch.clear()
    }
  }
}

// Returns the coverage of the rows since the last call.
pub fn Intake.take_coverage(edit self) -> Coverage { replace(edit @coverage, Coverage {}) }
