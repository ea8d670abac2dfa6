// Holds some donors' gifts and refunds in the two spans, with numbers in place of the names.
import masks
import ./calendar { When }
import ./category { History }
import ./entries { Entries, Entry }
import ./money { Cents }
import ./names { Numbering }

// A row on its way into a ledger. Its donor's name is in the batch.
data Pending {
  cents: Cents,
  name_start: Size,
  name_size: Size,
  hash: u32,
  campaign: u32,
  when: When,
}

pub type Batch {
  rows: List<Pending> = [],
  names: List<u8> = [],
  used: Size = 0,  // How much of `names` is taken.
}

pub fn Batch.new() -> Batch { Batch {} }

pub fn Batch.size(self) -> Size { @rows.size }

pub fn Batch.clear(edit self) {
  @rows.clear()
  @used = 0
}

// The donor's name is the first `size` bytes of `text`. If it's an e-mail address, it's put in
// small letters, which takes just a few instructions if there's a whole vector to read.
pub inline fn Batch.add(
  edit self,
  text: [u8],
  size: Size,
  hash: u32,
  when: When,
  campaign: u32,
  cents: Cents,
) {
  room = @used + size + 64
  if room > @names.size { @names.grow_to(2 * room, 0) }
  if size < 64 and text.size >= 64 {
    var name = [u8(0); 64]
    for k in 0..64 { name[k] = text[k] }
    is_address = masks.first_set_bit(masks.bitmask_x64(k => name[k] == '@')) < size
    case_bit = u8(is_address) << 5
    edit kept = @names[@used..@used + 64]
    for k in 0..64 {
      kept[k] = if name[k] -% 'A' < 26 { name[k] | case_bit } else { name[k] }
    }
  } else {
    @names[@used..@used + size].copy_from(text[..size])
    if text[..size].has('@') {
      for edit byte in @names[@used..@used + size] { byte = byte.lower_ascii() }
    }
  }

  @rows.push(Pending { cents, name_start: @used, name_size: size, hash, campaign, when })
  @used += size
}

pub type Ledger {
  pub readonly entries: Entries = Entries(),
  pub readonly history: List<History> = [],  // An item for each donor.
  donors: Numbering = Numbering(),
  arrivals: List<Arrival> = [],
}

// A donor who was first met in the current span.
data Arrival { donor: u32, hash: u32 }

pub fn Ledger.new() -> Ledger { Ledger {} }

// How many lookups it takes for a prefetch to arrive.
const lead = 16

// With a million donors, a lookup waits for memory twice. So each row's bucket and then its record
// are fetched while the rows before it are added.
pub simd fn Ledger.append(edit self, batch: Batch) {
  var places = [u32(0); 2 * lead]
  for at in 0..batch.rows.size + 2 * lead {
    if batch.rows.get(at) is some(row) { @donors.prefetch_bucket(row.hash) }
    if batch.rows.get(at - lead) is some(row) {
      places[(at + lead) % places.size] = @donors.prefetch_record(row.hash, row.name_size)
    }

    if batch.rows.get(at - 2 * lead) is some(row) {
      name = batch.names[row.name_start..]
      donor = @donors.number_at(places[at % places.size], name, row.name_size)
        else @find_or_add(name, row.name_size, row.hash, row.when)
      if (row.when != :current) & (@history[donor] == :unseen) { @history[donor] = :seen }
      if row.when != :before {
        @entries.push(Entry { cents: row.cents, when: row.when, donor, campaign: row.campaign })
      }
    }
  }
}

// An empty name is anonymous. Nothing ties two such gifts together, so each gets its own number.
simd fn Ledger.find_or_add(edit self, text: [u8], size: Size, hash: u32, when: When) -> u32 {
  if @donors.find(text, size, hash) is some(known) { return known }
  number = u32(@history.size)
  if size > 0 { @donors.add(text[..size], hash, number) }
  if size > 0 and when == :current { @arrivals.push(Arrival { donor: number, hash }) }
  @history.push(if size > 0 { :unseen } else { :anonymous })
  number
}

// Returns the hash of each donor who has no row before the current span, so far.
pub fn Ledger.unseen_hashes(self) -> List<u32> {
  @arrivals.filter_map(arrival => if @history[arrival.donor] == :unseen {
    arrival.hash
  } else {
    none
  })
}

pub fn Ledger.donor_count(self) -> Size { @history.size }

pub fn Ledger.donor_name(self, donor: Int) -> Str {
  if @is_anonymous(donor) { "" } else { @donors.name_of(donor) }
}

pub fn Ledger.is_anonymous(self, donor: Int) -> Bool { @history[donor] == :anonymous }

// Which entries a total is about.
pub type Side = earlier | current | overdue

pub fn Side.has(self, when: When) -> Bool {
  match self {
    :earlier => when.is_earlier()
    :current => when == :current
    :overdue => when == :overdue
  }
}

// Gifts less refunds.
pub spec fn income(entries: [Entry], side: Side) -> Int {
  entries.sum(entry => if side.has(entry.when) { entry.cents } else { 0 })
}

pub spec fn income_from(entries: [Entry], donor: Int, side: Side) -> Int {
  entries.sum(entry => if entry.donor == donor and side.has(entry.when) { entry.cents } else { 0 })
}
