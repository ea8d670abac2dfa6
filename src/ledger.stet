// Holds some donors' gifts and refunds in the two spans, with numbers in place of the names.
import cpu/simd512
import ./batch { Batch, Pending }
import ./calendar { When }
import ./category { History }
import ./entries { Entries, Entry, Gift, can_merge, donor_limit, merge, no_gift, when_of }
import ./names { Numbering }
import ./records { Place, vacant }

// Most donors give to the same campaign again. So a donor's latest entry is held back as the note
// on their name, where more can be added to it, and `entries` is only complete after `close`.
pub type Ledger {
  pub readonly entries: Entries = Entries(),
  pub readonly history: List<History> = [],  // An item for each donor.
  donors: Numbering = Numbering(),
  arrivals: List<Arrival> = [],
}

// A donor who was first met in the current span.
data Arrival { donor: u32, hash: u32 }

pub fn Ledger.new() -> Ledger { Ledger {} }

// How many entries are added together.
const run_size = 256

type Run { gifts: [Gift; run_size] = [0; run_size], donors: [u32; run_size] = [0; run_size] }

// How many lookups it takes for a prefetch to arrive.
const lead = 16

// With a million donors, each lookup waits for memory twice. So a row's bucket and then its record
// are fetched while the rows before it are compared.
pub simd fn Ledger.append(edit self, batch: Batch) {
  simd512.enable()
  var places = [Place(0); lead], run = Run {}, others = [u8(0); run_size]
  for row in batch.rows.first_items(2 * lead) { @donors.prefetch_bucket(row.hash) }
  for at, row in batch.rows.first_items(lead) {
    invariant every place in places { place == vacant or @donors.records.has(place) }

    places[at] = @donors.prefetch_record(row.hash, row.name_size)
  }

  for start in 0..batch.rows.size by run_size {
    invariant every place in places { place == vacant or @donors.records.has(place) }

    ahead = batch.rows[start..]
    rows = ahead.first_items(run_size)

    // Most rows are small gifts, from donors who are where the table would look first.
    var count: Size = 0, other_count: Size = 0
    for at, row in rows {
      invariant every place in places { place == vacant or @donors.records.has(place) }

      place = places[at % lead]
      if ahead.get(at + 2 * lead) is some(later) { @donors.prefetch_bucket(later.hash) }
      if ahead.get(at + lead) is some(later) {
        places[at % lead] = @donors.prefetch_record(later.hash, later.name_size)
      }

      batch.names.prefetch(Int(row.name_start) + 1024)
      if @donors.records.is_at(place, batch.names[row.name_start..], row.name_size)
          and @is_just_a_gift(row, @donors.records.number_at(place)) {
        count += @hold(place, row.gift, edit run, count)
      } else {
        others[other_count] = u8(at)
        other_count += 1
      }
    }

    for at in others[..other_count] {
      invariant every place in places { place == vacant or @donors.records.has(place) }

      count += @add_other(batch, rows[at], edit run, count)
    }

    @entries.extend(run.gifts[..count], run.donors[..count])
  }
}

// Adds a gift to the one that's held for a donor, or else swaps them, and puts the old one in the
// run at `at`. Returns how many it has put there. Which it is can't be predicted, so there's no
// branch.
inline fn Ledger.hold(edit self, place: Place, gift: Gift, edit run: Run, at: Size) -> Size {
  proved require @donors.records.has(place)
  claim @donors.records.has_places_of(old @donors.records)

  held = @donors.records.note_at(place)
  (run.gifts[at], run.donors[at]) = (held, @donors.records.number_at(place))
  @donors.set_note(place, if can_merge(held, gift) { merge(held, gift) } else { gift })
  Int((not can_merge(held, gift)) & (held != no_gift))
}

// Adds any row, and returns what `hold` does.
inline fn Ledger.add_other(edit self, batch: Batch, row: Pending, edit run: Run, at: Size) -> Size {
  claim @donors.records.has_places_of(old @donors.records)

  entry = batch.entry_of(row, donor: u32(@history.size))
  if row.name_size == 0 {
    // Nothing ties two anonymous gifts together, so each gets its own number.
    @history.push(:anonymous)
    @entries.push(entry)
    return 0
  }

  name = batch.names[row.name_start..]
  place = @donors.find(name, row.name_size, row.hash)
    else @add_donor(name[..row.name_size], row.hash, entry.when)
  donor = @donors.records.number_at(place)
  if entry.when != :current and @history[donor] == :unseen { @history[donor] = :seen }
  if @is_just_a_gift(row, donor) { return @hold(place, row.gift, edit run, at) }
  if entry.when != :before { @entries.push(Entry { ..entry, donor }) }
  0
}

// Says whether a row would make a small entry, and tells nothing new of its donor's history.
inline fn Ledger.is_just_a_gift(self, row: Pending, donor: u32) -> Bool {
  if not row.is_small() or donor >= donor_limit { return false }
  when = when_of(row.gift)
  when == :current or (when != :before and (@arrivals.is_empty() or @history[donor] != :unseen))
}

inline fn Ledger.add_donor(edit self, name: [u8], hash: u32, when: When) -> Place {
  donor = u32(@history.size)
  @history.push(if when == :current { :unseen } else { :seen })
  if when == :current { @arrivals.push(Arrival { donor, hash }) }
  @donors.add(name, hash, donor)
}

// Adds the entries that were held back, and frees what only `append` needs.
pub fn Ledger.close(edit self) {
  @arrivals = []
  @donors.close()
  (gifts, donors) = @donors.records.notes()
  @entries.extend(gifts, donors)
}

// Returns the hash of each donor who has no row before the current span, so far.
pub fn Ledger.unseen_hashes(self) -> List<u32> {
  @arrivals.filter_map(arrival => if @history[arrival.donor] == :unseen {
    arrival.hash
  } else {
    none
  })
}

pub fn Ledger.donor_count(self) -> Size { @history.size }

pub fn Ledger.donor_name(self, donor: Int) -> Str {
  if @is_anonymous(donor) { "" } else { @donors.records.name_of(donor) }
}

pub fn Ledger.is_anonymous(self, donor: Int) -> Bool { @history[donor] == :anonymous }

// Which entries a total is about.
pub type Side = earlier | current | overdue

pub fn Side.has(self, when: When) -> Bool {
  match self {
    :earlier => when.is_earlier()
    :current => when == :current
    :overdue => when == :overdue
  }
}

// Gifts less refunds.
pub spec fn income(entries: [Entry], side: Side) -> Int {
  entries.sum(entry => if side.has(entry.when) { entry.cents } else { 0 })
}

pub spec fn income_from(entries: [Entry], donor: Int, side: Side) -> Int {
  entries.sum(entry => if entry.donor == donor and side.has(entry.when) { entry.cents } else { 0 })
}
