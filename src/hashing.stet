// A hash of names that's made of 32-bit products, so that vector code can work out eight at once.
//
// It ignores the bit that tells a capital from a small letter, so that an e-mail address needn't be
// put in small letters first. Names are always compared in full, so that only costs a little time.

pub const seed: u64 = 0x243f_6a88_85a3_08d3

// `word` is the next eight bytes. If fewer are left, they go at its top.
pub inline fn mix(state: u64, word: u64) -> u64 { scramble(state ^ (word | 0x2020_2020_2020_2020)) }

pub inline fn finish(state: u64) -> u32 { u32.wrap(scramble(state) >> 16) }

inline fn scramble(bits: u64) -> u64 {
  ((bits & 0xffff_ffff) * 0x9e37_79b1) ^ ((bits >> 32) * 0x85eb_ca77).rotate_left(32)
}

pub fn hash_of(name: [u8]) -> u32 {
  var state = seed
  for word in name.chunks(8) {
    state = mix(state, word.load_le64_padded() <<% (64 - 8 * word.size))
  }

  finish(state)
}

test "the case of a name doesn't change its hash" (name: List<u8>) {
  expect hash_of(name) == hash_of(name.upper_ascii())
}

test "similar names spread over both ends of the hash" {
  (before, after) = each(("", ""), ("donor.number", "@example.org"))
  hashes = List.filled_by(4096, n => hash_of("{before}{n}{after}"))
  expect Set.of(hashes).size == hashes.size
  expect Set.of(hashes.map(hash => hash & 0xfff)).size > 2500
  expect Set.of(hashes.map(hash => hash >> 20)).size > 2500
}
