// Collects rows on their way into one ledger.
import masks
import ./calendar { When }
import ./donor_name { copy_folded }
import ./entries { Entry, Gift, entry_of, gift_of, is_gift_of, is_small }
import ./hashing { hashed }
import ./records { terminator }

// What a row of a batch means, for proofs. An empty name is anonymous.
pub spec data Payment { name: List<u8>, hash: u32, cents: Int, when: When, campaign: u32 }

// An e-mail address is put in small letters, and any other name is kept as it's written.
pub spec fn payment_of(written: [u8], hash: u32, entry: Entry) -> Payment {
  name = if written.has('@') { written.map(byte => byte.lower_ascii()) } else { written }
  Payment { name, hash, cents: entry.cents, when: entry.when, campaign: entry.campaign }
}

// Its donor's name is in the batch. A real Gift has its lowest bit clear. If `gift` has that set,
// its other bits are a position in the batch's `large`.
pub data Pending { hash: u32, gift: Gift, name_start: u32, name_size: u32 }

pub type Batch {
  pub readonly rows: List<Pending> = [],
  pub readonly names: List<u8> = [],  // There are always 64 bytes after a name's start, or its end.
  used: Size = 0,                     // How much of `names` is taken.
  large: List<Entry> = [],
  pub readonly payments: ProofOnly<List<Payment>> = proof_only([]),
}
  claim @payments.size == @rows.size and @used <= @names.size
  claim every at, row in @rows { row.has_name(@names[..@used], @payments[at].name) }
  claim every at, row in @rows { row.has_figures(@large, @payments[at]) }
  claim every payment in @payments { not payment.name.has(terminator) }
  claim every payment in @payments { payment.hash == hashed(payment.name) }

spec fn Pending.has_name(self, names: [u8], name: [u8]) -> Bool {
  @name_start + @name_size <= names.size and names[@name_start..@name_start + @name_size] == name
}

spec fn Pending.has_figures(self, large: [Entry], payment: Payment) -> Bool {
  @hash == payment.hash
    and if @is_small() {
      is_gift_of(@gift, payment.cents, payment.when, payment.campaign)
    } else {
      large.get(@gift >> 1) is some(entry) and payment.has_figures_of(entry)
    }
}

pub fn Batch.new() -> Batch { Batch {} }

pub fn Batch.clear(edit self) {
  claim @payments.is_empty()

  @payments = proof_only([])
  @rows.clear()
  @large.clear()
  @used = 0
}

// An empty name is anonymous. The entry's own `donor` is ignored.
pub fn Batch.add(edit self, name: [u8], hash: u32, entry: Entry) {
  spec payment = payment_of(name, hash, entry)
  require not name.has(terminator)
  proved require hash == hashed(name)
  claim @payments == old @payments + [payment]

  make_room(edit @names, @used + name.size)
  copy_folded(name, edit @names[@used..@used + name.size])
  proof hashing.case_is_ignored(name)
  gift = if is_small(entry.cents, entry.campaign) {
    gift_of(entry.cents, entry.when, entry.campaign)
  } else {
    @large.push(entry)
    u32(2 * @large.size - 1)
  }

  @push(name.size, hash, gift, proof_only(payment))
}

// Does the same as `add` for a small gift, whose donor is the first `size` bytes of `text`.
pub inline fn Batch.add_small(edit self, text: [u8], size: Size, hash: u32, gift: Gift) {
  spec payment = payment_of(text[..size], hash, entry_of(gift, 0))
  require size < 64, text.size == 64, (gift & 1) == 0
  proved require hash == hashed(text[..size])
  claim @payments == old @payments + [payment]

  make_room(edit @names, @used + 64)
  copy_name(text, size, edit @names[@used..@used + 64])
  proof hashing.case_is_ignored(text[..size])
  @push(size, hash, gift, proof_only(payment))
}

// The vector version of `copy_folded`, for a short name.
inline fn copy_name(text: [u8], size: Size, edit kept: [u8]) {
  require size < 64, text.size == 64, kept.size == 64
  claim every k in 0..size {
    kept[k] != terminator
      and kept[k] == if text[..size].has('@') { text[k].lower_ascii() } else { text[k] }
  }

  var name = [u8(0); 64]
  for k in 0..64 { name[k] = text[k] }
  if masks.first_set_bit(masks.bitmask_x64(k => name[k] == terminator)) < size {
    panic("a name is text")
  }

  is_address = masks.first_set_bit(masks.bitmask_x64(k => name[k] == '@')) < size
  prove is_address == text[..size].has('@')
  case_bit = u8(is_address) << 5
  for k in 0..64 {
    kept[k] = if name[k] -% 'A' < 26 { name[k] | case_bit } else { name[k] }
  }
}

inline fn make_room(edit names: List<u8>, end: Size) {
  claim names.size >= end and (old names).is_prefix_of(names)

  if end + 64 > names.size { names.grow_to((end + 64) * 5 / 4, 0) }
}

// Adds a row for the name that has just been written.
inline fn Batch.push(
  edit self,
  name_size: Size,
  hash: u32,
  gift: Gift,
  payment: ProofOnly<Payment>,
) {
  proved require @used + name_size <= @names.size
    and @names[@used..@used + name_size] == payment.name
  proved require not payment.name.has(terminator) and hash == hashed(payment.name)
  proved require Pending { hash, gift, name_start: 0, name_size: 0 }.has_figures(@large, payment)
  claim @payments == old @payments + [payment]

  @rows.push(Pending { hash, gift, name_start: u32(@used), name_size: u32(name_size) })
  @used += name_size
  @payments = proof_only(@payments + [payment])
}

pub inline fn Pending.is_small(self) -> Bool { (@gift & 1) == 0 }

pub fn Batch.entry_of(self, row: Pending, donor: u32) -> Entry {
  if row.is_small() { entry_of(row.gift, donor) } else { Entry { ..@large[row.gift >> 1], donor } }
}

pub spec fn Payment.has_figures_of(self, entry: Entry) -> Bool {
  @cents == entry.cents and @when == entry.when and @campaign == entry.campaign
}

// What a reader of one row finds.
pub proof fn Batch.has_row(self, at: Int) {
  spec row = @rows[at]
  spec payment = @payments[at]

  require 0 <= at < @rows.size

  claim row.has_name(@names, payment.name) and not payment.name.has(terminator)
  claim @names[row.name_start..][..row.name_size] == payment.name
    and row.hash == hashed(payment.name)
  claim if row.is_small() {
    is_gift_of(row.gift, payment.cents, payment.when, payment.campaign)
  }

  claim every donor: u32 { payment.has_figures_of(@entry_of(row, donor)) }
}

// A row before the current span shows that its donor isn't new.
pub spec fn Payment.is_history_of(self, name: [u8]) -> Bool {
  @name == name and not name.is_empty() and @when != :current
}
