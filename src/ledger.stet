// Holds some donors' gifts and refunds in the two spans, with numbers in place of the names.
import cpu/simd512
import ./batch { Batch, Pending }
import ./calendar { When }
import ./category { History }
import ./entries { Entries, Entry, Gift, donor_limit, when_of }
import ./names { Numbering }

pub type Ledger {
  pub readonly entries: Entries = Entries(),
  pub readonly history: List<History> = [],  // An item for each donor.
  donors: Numbering = Numbering(),
  arrivals: List<Arrival> = [],
}

// A donor who was first met in the current span.
data Arrival { donor: u32, hash: u32 }

pub fn Ledger.new() -> Ledger { Ledger {} }

// How many rows are added to the entries together.
const run_size = 256

// How many lookups it takes for a prefetch to arrive.
const lead = 16

// With a million donors, each lookup waits for memory twice. So a row's bucket and then its record
// are fetched while the rows before it are compared.
pub simd fn Ledger.append(edit self, batch: Batch) {
  simd512.enable()
  var places = [u32(0); lead], donors = [u32(0); run_size], gifts = [Gift(0); run_size]
  var others = [u8(0); run_size]
  for row in batch.rows.first_items(2 * lead) { @donors.prefetch_bucket(row.hash) }
  for at, row in batch.rows.first_items(lead) {
    places[at] = @donors.prefetch_record(row.hash, row.name_size)
  }

  for start in 0..batch.rows.size by run_size {
    ahead = batch.rows[start..]
    rows = ahead.first_items(run_size)

    // Most rows are small gifts, from donors who are where the table would look first.
    var usual_count: Size = 0, other_count: Size = 0
    for at, row in rows {
      place = places[at % lead]
      if ahead.get(at + 2 * lead) is some(later) { @donors.prefetch_bucket(later.hash) }
      if ahead.get(at + lead) is some(later) {
        places[at % lead] = @donors.prefetch_record(later.hash, later.name_size)
      }

      batch.names.prefetch(Int(row.name_start) + 1024)
      if @donors.number_at(place, batch.names[row.name_start..], row.name_size) is some(donor)
          and @is_just_an_entry(row, donor) {
        (gifts[usual_count], donors[usual_count]) = (row.gift, donor)
        usual_count += 1
      } else {
        others[other_count] = u8(at)
        other_count += 1
      }
    }

    for at in others[..other_count] {
      row = rows[at]
      entry = batch.entry_of(row, 0)
      donor = @find_or_add(batch.names[row.name_start..], row.name_size, row.hash, entry.when)
      if entry.when != :current and @history[donor] == :unseen { @history[donor] = :seen }
      if @is_just_an_entry(row, donor) {
        (gifts[usual_count], donors[usual_count]) = (row.gift, donor)
        usual_count += 1
      } else if entry.when != :before {
        @entries.push(Entry { ..entry, donor })
      }
    }

    @entries.extend(gifts[..usual_count], donors[..usual_count])
  }
}

// Says whether a row makes a small entry, and tells nothing new of its donor's history.
inline fn Ledger.is_just_an_entry(self, row: Pending, donor: u32) -> Bool {
  if not row.is_small() or donor >= donor_limit { return false }
  when = when_of(row.gift)
  when == :current or (when != :before and (@arrivals.is_empty() or @history[donor] != :unseen))
}

// An empty name is anonymous. Nothing ties two such gifts together, so each gets its own number.
inline fn Ledger.find_or_add(edit self, text: [u8], size: Size, hash: u32, when: When) -> u32 {
  if @donors.find(text, size, hash) is some(known) { return known }
  number = u32(@history.size)
  if size == 0 {
    @history.push(:anonymous)
    return number
  }

  @donors.add(text[..size], hash, number)
  @history.push(if when == :current { :unseen } else { :seen })
  if when == :current { @arrivals.push(Arrival { donor: number, hash }) }
  number
}

// Returns the hash of each donor who has no row before the current span, so far.
pub fn Ledger.unseen_hashes(self) -> List<u32> {
  @arrivals.filter_map(arrival => if @history[arrival.donor] == :unseen {
    arrival.hash
  } else {
    none
  })
}

pub fn Ledger.donor_count(self) -> Size { @history.size }

pub fn Ledger.donor_name(self, donor: Int) -> Str {
  if @is_anonymous(donor) { "" } else { @donors.name_of(donor) }
}

pub fn Ledger.is_anonymous(self, donor: Int) -> Bool { @history[donor] == :anonymous }

// Which entries a total is about.
pub type Side = earlier | current | overdue

pub fn Side.has(self, when: When) -> Bool {
  match self {
    :earlier => when.is_earlier()
    :current => when == :current
    :overdue => when == :overdue
  }
}

// Gifts less refunds.
pub spec fn income(entries: [Entry], side: Side) -> Int {
  entries.sum(entry => if side.has(entry.when) { entry.cents } else { 0 })
}

pub spec fn income_from(entries: [Entry], donor: Int, side: Side) -> Int {
  entries.sum(entry => if entry.donor == donor and side.has(entry.when) { entry.cents } else { 0 })
}
