// A Bloom filter of hashes, which sets three bits of one word for each. It wrongly says that it has
// about one hash in 200.
import cpu/simd
import cpu/simd512
import ./columns { Column, RowCount, ShortCents, block_rows }

pub type Filter { words: List<u32> } where 1 <= words.size <= 1 << 32

pub fn Filter.of(hashes: [u32]) -> Filter {
  claim every hash in hashes { result.may_have(hash) }

  var filter = Filter { words: List.filled(hashes.size + 1, 0) }
  for hash in hashes { filter.add(hash) }
  filter
}

inline fn Filter.add(edit self, hash: u32) {
  claim @may_have(hash)
  claim every other: u32 {
    if (old self).may_have(other) { @may_have(other) }
  }

  spec word = @words[@word_for(hash)]
  prove every other: u32 {
    if (bits_for(other) & ~word) == 0 { (bits_for(other) & ~(word | bits_for(hash))) == 0 }
  }

  @words[@word_for(hash)] |= bits_for(hash)
}

inline fn Filter.word_for(self, hash: u32) -> Int { Int((u64(hash) * u64(@words.size)) >> 32) }

inline fn bits_for(hash: u32) -> u32 {
  (u32(1) << Int(hash & 31))
    | (u32(1) << Int((hash >> 5) & 31))
    | (u32(1) << Int((hash >> 10) & 31))
}

pub inline fn Filter.may_have(self, hash: u32) -> Bool {
  (bits_for(hash) & ~@words[@word_for(hash)]) == 0
}

// Sets the amount to 0 in each row whose hash the filter doesn't have.
pub simd fn Filter.sift(
  self,
  hashes: Column<u32>,
  count: RowCount,
  edit cents: Column<ShortCents>,
) {
  claim every at in 0..count {
    cents[at] == if @may_have(hashes[at]) { (old cents)[at] } else { 0 }
  }

  simd512.enable()
  simd.enable_gathers()
  for group in 0..count.ceil_div(16) {
    at = 16 * group
    var found = [u32(0); 16]
    for k in 0..16 { found[k] = @words[@word_for(hashes[at + k])] }
    for k in 0..16 {
      cents[at + k] = if (bits_for(hashes[at + k]) & ~found[k]) == 0 { cents[at + k] } else { 0 }
    }
  }
}
