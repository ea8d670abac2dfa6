// Keeps the lifetime giving of some of one ledger's donors, and looks them up a batch at a time.
import ./donor_name { copy_folded }
import ./hashing { hash_of }
import ./lifetime { Lifetime }
import ./money { Cents }
import ./names { Numbering }
import ./period { Day }
import ./records { slack }
import ./row_by_row { HashedRow }

// A row's donor and then its campaign are in the batch's text, from `start` to `end`.
data HeldRow { hash: u32, day: Day, cents: Cents, start: Size, name_size: Size, end: Size }

pub type RowBatch { rows: List<HeldRow> = [], text: List<u8> = [] }

pub fn RowBatch.new() -> RowBatch { RowBatch {} }

pub inline fn RowBatch.add(edit self, row: HashedRow) {
  (start, name_size) = (@rows.last()?.end else 0, row.donor.size)
  end = start + name_size + row.campaign.size
  if end + slack > @text.size { @text.grow_to(2 * end + slack, 0) }
  copy_folded(row.donor, edit @text[start..start + name_size])
  @text[start + name_size..end].copy_from(row.campaign)
  @rows.push(HeldRow { hash: row.hash, day: row.day, cents: row.cents, start, name_size, end })
}

pub type LifetimeTable { wanted: Numbering, lifetimes: List<Lifetime> }

// `names` has an item for each of the ledger's donors.
pub fn LifetimeTable.of(names: [Str], is_wanted: fn(Int) -> Bool) -> LifetimeTable {
  var wanted = Numbering(), text = List<u8>()
  for donor, name in names {
    if name.is_empty() or not is_wanted(donor) { continue }
    hash = hash_of(name)
    text.clear()
    text.extend(name)
    text.grow_by(slack, 0)
    if wanted.find(text, name.size, hash) is not none { panic("a ledger has each name once") }
    _ = wanted.add(name, hash, u32(donor))
  }

  LifetimeTable { wanted, lifetimes: List.filled(names.size, Lifetime()) }
}

// A lookup waits for memory three times, so each of its stages is done for this many rows at once.
const run_size = 32

// Rows of other donors are ignored.
pub simd fn LifetimeTable.add(edit self, batch: RowBatch) {
  for run in batch.rows.chunks(run_size) {
    for row in run { @wanted.prefetch_bucket(row.hash) }
    for row in run { _ = @wanted.prefetch_record(row.hash, row.name_size) }

    var donors: [u32?; run_size] = [none; run_size]
    for at, row in run {
      place = @wanted.find(batch.text[row.start..], row.name_size, row.hash) else continue
      donor = @wanted.records.number_at(place)
      @lifetimes.prefetch(donor)
      donors[at] = donor
    }

    for at, row in run {
      donor = donors[at] else continue
      @lifetimes[donor].add(row.day, row.cents, batch.text[row.start + row.name_size..row.end])
    }
  }
}

pub fn LifetimeTable.into_lifetimes(take self) -> List<Lifetime> { take @lifetimes }
