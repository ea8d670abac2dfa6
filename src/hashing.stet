// A hash of names that's made of 32-bit products, so that vector code can work out eight at once.
//
// It ignores the bit that tells a capital from a small letter, so that an e-mail address needn't be
// put in small letters first. Names are always compared in full, so that only costs time.

pub const seed: u64 = 0x243f_6a88_85a3_08d3

// `word` is the next eight bytes. If fewer are left, they go at its top.
pub inline fn mix(state: u64, word: u64) -> u64 { scramble(state ^ (word | 0x2020_2020_2020_2020)) }

pub inline fn finish(state: u64) -> u32 { u32.wrap(scramble(state) >> 16) }

inline fn scramble(bits: u64) -> u64 {
  ((bits & 0xffff_ffff) * 0x9e37_79b1) ^ ((bits >> 32) * 0x85eb_ca77).rotate_left(32)
}

pub fn hash_of(name: [u8]) -> u32 {
  claim result == hashed(name)

  var state = seed
  for count in 0..name.size.ceil_div(8) {
    invariant state == state_after(name, count)

    bytes = name[8 * count..].first_items(8)
    proof mixes_in(name, count, bytes.load_le64_padded())
    state = mix(state, shift_to_top(bytes.load_le64_padded(), u64(bytes.size)))
  }

  finish(state)
}

// Moves the first `size` bytes of a word to its top, and drops the rest. It takes from 1 to 8.
pub inline fn shift_to_top(word: u64, size: u64) -> u64 { word <<% Int(((8 -% size) <<% 3) & 63) }

// The hash that both readers have to give a name, or its donor would be split in two.
pub spec fn hashed(name: [u8]) -> u32 {
  opaque

  finish(state_after(name, (name.size + 7) / 8))
}

pub spec fn state_after(name: [u8], words: Int) -> u64 {
  opaque

  if words <= 0 {
    seed
  } else {
    scramble(state_after(name, words - 1) ^ word_from(name, 8 * (words - 1)))
  }
}

spec fn word_from(name: [u8], start: Int) -> u64 {
  opaque

  claim every k in 0..8 { byte_of(result, k) == byte_from(name, start, k) }

  bytes = range_list(0, 8).map(k => byte_from(name, start, k))
  loaded_word_has_bytes(bytes, 0)
  bytes.load_le64(0)
}

spec fn byte_from(name: [u8], start: Int, k: Int) -> u8 {
  gap = max(start + 8 - name.size, 0)
  if k < gap { 0x20 } else { (name.get(start + k - gap) else 0) | 0x20 }
}

// `word` has the name's next bytes, after `count` whole words.
pub proof fn mixes_in(name: [u8], count: Int, word: u64) {
  spec size = min(name.size - 8 * count, 8)

  require 0 <= 8 * count < name.size
  require every k in 0..8 {
    8 * count + k >= name.size or byte_of(word, k) == name[8 * count + k]
  }

  claim mix(state_after(name, count), shift_to_top(word, u64(size))) == state_after(name, count + 1)

  moved = shift_to_top(word, u64(size))
  moves_bytes(word, u64(size))
  ignores_case(moved)
  same_bytes(moved | 0x2020_2020_2020_2020, word_from(name, 8 * count))
}

pub proof fn case_is_ignored(name: [u8]) {
  spec lower = name.map(byte => byte.lower_ascii())
  claim hashed(lower) == hashed(name)

  same_states(lower, name, (name.size + 7) / 8)
}

proof fn same_states(a: [u8], b: [u8], words: Int) {
  require a.size == b.size, every at, byte in b { (a[at] | 0x20) == (byte | 0x20) }
  claim state_after(a, words) == state_after(b, words)

  if words > 0 {
    same_states(a, b, words - 1)
    same_bytes(word_from(a, 8 * (words - 1)), word_from(b, 8 * (words - 1)))
  }
}

proof fn ignores_case(word: u64) {
  claim every k in 0..8 {
    byte_of(word | 0x2020_2020_2020_2020, k) == (byte_of(word, k) | 0x20)
  }
}

proof fn same_bytes(a: u64, b: u64) {
  require every k in 0..8 { byte_of(a, k) == byte_of(b, k) }
  claim a == b
}

pub proof fn moves_bytes(word: u64, size: u64) {
  require 1 <= size <= 8
  claim every k in 0..8 {
    byte_of(shift_to_top(word, size), k)
      == if k + size >= 8 { byte_of(word, k + size - 8) } else { 0 }
  }
}

test "the case of a name doesn't change its hash" (name: List<u8>) {
  expect hash_of(name) == hash_of(name.upper_ascii())
}

test "similar names spread over both ends of the hash" {
  (before, after) = each(("", ""), ("donor.number", "@example.org"))
  hashes = List.filled_by(4096, n => hash_of("{before}{n}{after}"))
  expect Set.of(hashes).size == hashes.size
  expect Set.of(hashes.map(hash => hash & 0xfff)).size > 2500
  expect Set.of(hashes.map(hash => hash >> 20)).size > 2500
}
