// Collects rows on their way into one ledger.
import masks
import ./entries { Entry, Gift, entry_of, gift_of, is_small }

// Its donor's name is in the batch. If the gift is odd, which a real one never is, then the rest of
// it is a position in the batch's `large`.
pub data Pending { hash: u32, gift: Gift, name_start: u32, name_size: u32 }

pub type Batch {
  pub readonly rows: List<Pending> = [],
  pub readonly names: List<u8> = [],  // There are always 64 bytes after a name's start, or its end.
  used: Size = 0,                     // How much of `names` is taken.
  large: List<Entry> = [],
}

pub fn Batch.new() -> Batch { Batch {} }

pub fn Batch.clear(edit self) {
  @rows.clear()
  @large.clear()
  @used = 0
}

// An empty name is anonymous. The entry's own `donor` is ignored.
pub fn Batch.add(edit self, name: [u8], hash: u32, entry: Entry) {
  @make_room(name.size)
  edit kept = @names[@used..@used + name.size]
  kept.copy_from(name)
  if name.has('@') {
    for edit byte in kept { byte = byte.lower_ascii() }
  }

  if is_small(entry.cents, entry.campaign) {
    @push(name.size, hash, gift_of(entry.cents, entry.when, entry.campaign))
  } else {
    @push(name.size, hash, u32(2 * @large.size + 1))
    @large.push(entry)
  }
}

// Does the same as `add` for a small gift, whose donor is the first `size` bytes of `text`.
pub inline fn Batch.add_small(edit self, text: [u8], size: Size, hash: u32, gift: Gift) {
  require size < 64, text.size == 64

  var name = [u8(0); 64]
  for k in 0..64 { name[k] = text[k] }
  is_address = masks.first_set_bit(masks.bitmask_x64(k => name[k] == '@')) < size
  case_bit = u8(is_address) << 5
  @make_room(64)
  edit kept = @names[@used..@used + 64]
  for k in 0..64 {
    kept[k] = if name[k] -% 'A' < 26 { name[k] | case_bit } else { name[k] }
  }

  @push(size, hash, gift)
}

inline fn Batch.make_room(edit self, size: Size) {
  if @used + size + 64 > @names.size { @names.grow_to((@used + size + 64) * 5 / 4, 0) }
}

inline fn Batch.push(edit self, name_size: Size, hash: u32, gift: Gift) {
  @rows.push(Pending { hash, gift, name_start: u32(@used), name_size: u32(name_size) })
  @used += name_size
}

pub inline fn Pending.is_small(self) -> Bool { (@gift & 1) == 0 }

pub fn Batch.entry_of(self, row: Pending, donor: u32) -> Entry {
  if row.is_small() { entry_of(row.gift, donor) } else { Entry { ..@large[row.gift >> 1], donor } }
}
