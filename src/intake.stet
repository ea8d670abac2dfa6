// Takes the rows that one core reads, and passes them in batches to the ledgers that all cores
// share.
import masks
import cpu/simd512
import ./accounts { Account }
import ./batch { Batch, Payment, payment_of }
import ./block { Block, unpacked }
import ./books { ledger_count, ledger_for }
import ./calendar { Calendar }
import ./columns { block_rows, size_of, start_of, text_of }
import ./coverage { Coverage }
import ./entries { Entry }
import ./filter { Filter }
import ./hashing { hash_of, hashed }
import ./ledger { Ledger }
import ./period { Day, Span }
import ./plain_reader { Layout, Row }
import ./scanner { Scanner }
import ./sections { Section }
import ./spellings { Spellings }
import ./window { Window }

// Each ledger has its own lock.
pub port Ledgers {
  append(ledger: Int, batch: Batch)
    proved require belongs_in(ledger, batch)

  unseen_hashes(ledger: Int) -> List<u32>
}

// All of a donor's rows go to the one ledger that their name picks.
pub spec fn belongs_in(ledger: Int, batch: Batch) -> Bool {
  every payment in batch.payments {
    payment.name.is_empty() or ledger_for(hashed(payment.name)) == ledger
  }
}

pub locked type LockedLedger { pub ledger: Ledger }

pub LockedLedger is Ledgers {
  fn append(edit self, _ledger: Int, batch: Batch) { @ledger.append(batch) }

  fn unseen_hashes(self, _ledger: Int) -> List<u32> { @ledger.unseen_hashes() }
}

pub port Campaigns {
  number(name: Str) -> u32
}

pub locked type CampaignNumbers { pub numbers: Map<Text, u32> }

pub CampaignNumbers is Campaigns {
  fn number(edit self, name: Str) -> u32 { @numbers.get_or_insert(name, u32(@numbers.size)) }
}

// The more rows a ledger takes at once, the more of their lookups share a page of memory.
const batch_rows = 960

// Rows outside the calendar's spans only matter to the ledgers if they show that a donor isn't new.
// So once the spans have been read, a filter of the donors who still seem new can drop nearly all
// the rest.
pub type Pass = everything | history(Filter)

// A pass that's only for history met a row in one of the spans. It has added no entry.
pub data NotHistory {}

pub type Intake {
  layout: read Layout,
  pass: read Pass,
  calendar: Calendar,
  today: Day,
  coverage: Coverage = Coverage {},
  batches: [Batch; ledger_count] = [Batch(); ledger_count],
  campaigns: Map<Text, u32> = Map(),  // The numbers that the plain reader's rows have needed.
  spellings: Spellings = Spellings(),
  has_campaigns: Bool = false,
  anonymous_count: Size = 0,
}
  claim every ledger, batch in @batches { belongs_in(ledger, batch) }

// What the batches have for an account.
spec fn Intake.waiting(self, account: Account) -> Int {
  @batches.sum(batch => account.paid(batch.payments))
}

// How many of their rows show that a donor isn't new.
spec fn Intake.history_rows(self, name: [u8]) -> Int {
  @batches.sum(batch => batch.payments.count(payment => payment.is_history_of(name)))
}

spec fn Intake.has_added(self, before: Intake, payments: [Payment]) -> Bool {
  (every account: Account {
    @waiting(account) == before.waiting(account) + account.paid(payments)
  })
    and every name: List<u8> {
      @history_rows(name)
        == before.history_rows(name) + payments.count(payment => payment.is_history_of(name))
    }
}

pub fn Intake.new(layout: Layout, pass: Pass, calendar: Calendar, today: Day) -> Intake {
  Intake { layout, pass, calendar, today }
}

pub fn Intake.add_section(edit self, section: Section, edit scanner: Scanner) {
  proved require scanner.layout == @layout

  scanner.scan(section, (rows, edit block) => {
    match rows {
      :in_block(window) => @add_usual_rows(window, edit block)
      :plain(bytes) => @add_plainly(bytes)
    }

    @send(batch_rows)
  })
}

// Sets the amount to 0 in each row that isn't needed, and adds the rest.
inline fn Intake.add_usual_rows(edit self, window: Window, edit block: Block) {
  proved require every at in 0..block.count {
    block.cents[at] == 0 or block.has_row(window, @layout, at)
  }

  claim if succeeds {
    every at in 0..block.count {
      block.cents[at] == (old block.cents)[at]
        or (block.cents[at] == 0 and not @needs(block.days[at], block.donor_hashes[at]))
    }
  }

  claim if succeeds {
    @has_added(old self, payments_in(window, block, @calendar, block.count))
  }

  coverage = block.coverage(@calendar, @today)
  @coverage.add(coverage)
  is_in_spans =
    @calendar.meets(Span { first: coverage.first, last: coverage.last }) and block.meets(@calendar)

  if is_in_spans or not @has_campaigns { @number_campaigns(window, edit block) }
  if @pass is :history(unseen) {
    if is_in_spans { fail NotHistory {} }
    unseen.sift(block.donor_hashes, block.count, edit block.cents)
  }

  if coverage.first <= @calendar.current.last {
    block.pack_gifts(@calendar)
    @add_block(window, block)
  } else {
    proof skips_nothing(window, block, @calendar, 0, block.count)
  }
}

// A row isn't needed if it's too late, or if it's outside the spans and its donor can't seem new.
spec fn Intake.needs(self, day: Int, hash: u32) -> Bool {
  may_seem_new = if @pass is :history(unseen) { unseen.may_have(hash) } else { true }
  @calendar.is_in_spans(day) or (day < @calendar.current.first and may_seem_new)
}

// Adds whole rows, from a line break on.
fn Intake.add_plainly(edit self, rows: [u8]) {
  layout = @layout
  layout.each_row(rows, row => @add_plain_row(row, @campaign_called(row.campaign)))
}

fn Intake.add_plain_row(edit self, row: Row, campaign: u32) {
  // A row that's needed is filed under its own date.
  claim if succeeds
      and @calendar.when(row.day, row.cents) is some(when)
      and @needs(row.day, hashed(row.donor)) {
    @has_added(old self, [
      payment_of(row.donor, hashed(row.donor), Entry {
        cents: row.cents,
        when,
        donor: 0,
        campaign,
      }),
    ])
  } else {
    @has_added(old self, [])
  }

  @coverage.add(Coverage.of_row(row.day, row.cents, @calendar, @today))
  when = @calendar.when(row.day, row.cents) else return
  hash = hash_of(row.donor)
  if @pass is :history(unseen) {
    if when != :before { fail NotHistory {} }
    if not unseen.may_have(hash) { return }
  }

  @add(row.donor, hash, Entry { cents: row.cents, when, donor: 0, campaign })
}

// The rows that count among a block's first few, each filed under its own date.
spec fn payments_in(window: Window, block: Block, calendar: Calendar, count: Int) -> [Payment] {
  opaque

  if count <= 0 or count > block_rows { return [] }
  payments_in(window, block, calendar, count - 1) + payment_at(window, block, calendar, count - 1)
}

spec fn payment_at(window: Window, block: Block, calendar: Calendar, at: Int) -> [Payment] {
  require 0 <= at < block_rows

  if block.cents[at] == 0 { return [] }
  day = Day.of(block.days[at]) else return []
  when = calendar.when(day, block.cents[at]) else return []
  entry = Entry { cents: block.cents[at], when, donor: 0, campaign: block.campaign_numbers[at] }
  [payment_of(text_of(window, block.donors[at]), block.donor_hashes[at], entry)]
}

simd fn Intake.add_block(edit self, window: Window, block: Block) {
  proved require every at in 0..block.count {
    block.cents[at] == 0 or (block.has_row(window, @layout, at) and block.is_packed(@calendar, at))
  }

  claim @has_added(old self, payments_in(window, block, @calendar, block.count))

  simd512.enable()
  for start in 0..block.count by 16 {
    invariant @has_added(old self, payments_in(window, block, @calendar, min(start, block.count)))

    var rows = block.rows_that_count(start)
    spec var done = start
    while rows != 0 {
      invariant start <= done <= min(start + 16, block.count)
      invariant every k in 0..64 {
        has_bit(rows, k)
          == (k < 16 and done <= start + k < block.count and block.cents[start + k] != 0)
      }

      invariant @has_added(old self, payments_in(window, block, @calendar, done))

      at = start + masks.first_set_bit(rows)
      proof skips_nothing(window, block, @calendar, done, at)
      @add_block_row(window, block, at)
      proof { unfold payments_in(window, block, @calendar, at + 1) }
      spec done = at + 1
      rows = masks.clear_first_set_bit(rows)
    }

    proof skips_nothing(window, block, @calendar, done, min(start + 16, block.count))
  }
}

proof fn skips_nothing(window: Window, block: Block, calendar: Calendar, from: Int, to: Int) {
  require 0 <= from <= to <= block_rows,
    every at in from..to { payment_at(window, block, calendar, at).is_empty() }
  decreases to
  claim payments_in(window, block, calendar, to) == payments_in(window, block, calendar, from)

  if from < to { skips_nothing(window, block, calendar, from, to - 1) }
}

inline fn Intake.add_block_row(edit self, window: Window, block: Block, at: Int) {
  proved require 0 <= at < block.count and block.cents[at] != 0
  proved require block.has_row(window, @layout, at) and block.is_packed(@calendar, at)
  claim @has_added(old self, payment_at(window, block, @calendar, at))

  (hash, gift) = (block.donor_hashes[at], block.gifts[at])
  (start, size) = (Int(start_of(block.donors[at])), Int(size_of(block.donors[at])))
  if gift != unpacked {
    @batches[ledger_for(hash)].add_small(window.text[start..start + 64], size, hash, gift)
  } else {
    when = @calendar.when_so_far(block.days[at], block.cents[at])
    entry = Entry { cents: block.cents[at], when, donor: 0, campaign: block.campaign_numbers[at] }
    @add(window.text[start..start + size], hash, entry)
  }
}

simd fn Intake.number_campaigns(edit self, window: Window, edit block: Block) {
  block.find_campaigns(window, @layout)
  for at in 0..block.count {
    (start, size) = (Int(start_of(block.campaigns[at])), Int(size_of(block.campaigns[at])))
    if @spellings.recall(window.text[start..start + 64], size) is some(number) {
      block.campaign_numbers[at] = number
    } else if block.cents[at] != 0 {
      block.campaign_numbers[at] = @campaign_spelled(window.text[start..start + size])
    }
  }
}

fn Intake.campaign_spelled(edit self, cell: [u8]) -> u32 {
  @spellings.learn(cell, () => {
    name = plain_reader.cell_text(cell)
    if not name.is_empty() { @has_campaigns = true }
    Campaigns.number(name)
  })
}

fn Intake.campaign_called(edit self, name: Str) -> u32 {
  if not name.is_empty() { @has_campaigns = true }
  @campaigns.get_or_insert_by(name, () => Campaigns.number(name))
}

// Anonymous gifts go to each ledger in turn.
fn Intake.add(edit self, donor: [u8], hash: u32, entry: Entry) {
  proved require hash == hashed(donor)
  claim @has_added(old self, [payment_of(donor, hash, entry)])

  if not donor.is_empty() { return @batches[ledger_for(hash)].add(donor, hash, entry) }
  if entry.when == :before { return }
  @anonymous_count += 1
  @batches[@anonymous_count % ledger_count].add(donor, hash, entry)
}

// Sends every row that's still waiting, however few its batch has.
pub fn Intake.flush(edit self) { @send(least_rows: 1) }

// Sends each batch that has at least this many rows.
fn Intake.send(edit self, least_rows: Size) {
  // No row is lost, or sent twice.
  claim every account: Account {
    @waiting(account) + sent(Ledgers.append.calls, account) == (old self).waiting(account)
  }

  claim every name: List<u8> {
    @history_rows(name) + history_sent(Ledgers.append.calls, name) == (old self).history_rows(name)
  }

  claim every batch in @batches { batch.rows.size < max(least_rows, 1) }

  for ledger in 0..ledger_count {
    edit batch = @batches[ledger]
    if batch.rows.size >= least_rows {
      Ledgers.append(ledger, batch)
      batch.clear()
    }
  }
}

spec fn sent(calls: [CallOf<Ledgers.append>], account: Account) -> Int {
  calls.sum(call => account.paid(call.args.batch.payments))
}

spec fn history_sent(calls: [CallOf<Ledgers.append>], name: [u8]) -> Int {
  calls.sum(call => call.args.batch.payments.count(payment => payment.is_history_of(name)))
}

// Returns the coverage of the rows since the last call.
pub fn Intake.take_coverage(edit self) -> Coverage { replace(edit @coverage, Coverage {}) }
