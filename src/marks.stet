// Finds where the cells of some CSV text end, and checks its quotes and line ends, with no branch
// that depends on them.
//
// A chunk of 64 bytes becomes a mask for each kind of byte that matters. Those are then worked on
// eight chunks at a time, with one in each lane of a vector.
import masks { bitmask_x64, clear_first_set_bit, first_set_bit }
import cpu/simd512

// A position in the text fits 16 bits, and so does the number of its cells.
pub const max_text_bytes = (1 << 16) - 1

pub type TextBytes = Int where 1 <= it <= max_text_bytes

// Vector code reads and writes past the end, so there's room for that after any position.
pub const text_room = (1 << 16) + 4096
pub const marks_room = 2 * text_room

// The text has to be followed by this many zeros.
pub const padding = 64 * lanes

pub data Counts { marks: Size = 0, line_breaks: Size = 0, has_returns: Bool = false }

const lanes = 8

// The masks of this many chunks are made at once.
const slab_chunks = 64

// How many groups of `lanes` chunks a slab has. Only the last slab isn't full.
type Groups = Int where 1 <= it <= slab_chunks / lanes

type Slab {
  // In these four, item 0 is for the last chunk of the slab before.
  commas: [u64; slab_chunks + 1] = [0; slab_chunks + 1],
  breaks: [u64; slab_chunks + 1] = [0; slab_chunks + 1],
  returns: [u64; slab_chunks + 1] = [0; slab_chunks + 1],
  quotes: [u64; slab_chunks + 1] = [0; slab_chunks + 1],
  high_bytes: [u64; slab_chunks] = [0; slab_chunks],
  ends: [u64; slab_chunks] = [0; slab_chunks],         // The commas and line breaks outside quotes.
  first_marks: [u64; slab_chunks] = [0; slab_chunks],  // A chunk's first four marks.
  next_marks: [u64; slab_chunks] = [0; slab_chunks],
}

// What has been found so far, mostly by lane.
type Findings {
  misplaced: [u64; lanes] = [0; lanes],
  returns: [u64; lanes] = [0; lanes],
  line_breaks: [u64; lanes] = [0; lanes],
  is_quoted: u64 = 0,
}

// A mark is the position of a comma or a line break that isn't inside quotes, as two bytes.
//
// Returns none unless the text is UTF-8, with each quote and each carriage return in a place where
// CSV allows one. It has to end with a line break, but that may be inside quotes.
pub simd fn find_marks(text: [u8], size: TextBytes, edit marks: [u8]) -> Counts? {
  require text.size == text_room, marks.size == marks_room

  simd512.enable()
  var slab = Slab {}
  var findings = Findings {}
  var count: Size = 0
  var not_ascii = Range { start: 0, end: 0 }
  for start in 0..size by 64 * slab_chunks {
    groups = Groups(min((size - start).ceil_div(64 * lanes), slab_chunks / lanes))
    slab.read(text[start..start + 64 * slab_chunks], groups)

    var unchecked: u64 = 0
    for group in 0..groups {
      first = lanes * group
      slab.find_ends(first, edit findings)
      slab.find_eight_marks(first, u16(start + 64 * first))
      unchecked |= lane_mask(k => slab.high_bytes[first + k] != 0) << first
    }

    count += slab.write(groups, u16(start), edit marks[2 * count..2 * (count + 64 * slab_chunks)])
    while unchecked != 0 {
      if not not_ascii.take_in(text, start + 64 * first_set_bit(unchecked)) { return none }
      unchecked = clear_first_set_bit(unchecked)
    }
  }

  if lane_mask(k => findings.misplaced[k] != 0) != 0 or not not_ascii.is_utf8(text) { return none }
  Counts {
    marks: count,
    line_breaks: Int(findings.line_breaks.sum()),
    has_returns: lane_mask(k => findings.returns[k] != 0) != 0,
  }
}

inline fn Slab.read(edit self, text: [u8], groups: Groups) {
  require text.size == 64 * slab_chunks

  (@commas[0], @breaks[0]) = (@commas[slab_chunks], @breaks[slab_chunks])
  (@returns[0], @quotes[0]) = (@returns[slab_chunks], @quotes[slab_chunks])
  for group in 0..groups {
    for lane in 0..lanes {
      chunk = lanes * group + lane
      @commas[chunk + 1] = bitmask_x64(k => text[64 * chunk + k] == ',')
      @breaks[chunk + 1] = bitmask_x64(k => text[64 * chunk + k] == '\n')
      @returns[chunk + 1] = bitmask_x64(k => text[64 * chunk + k] == '\r')
      @quotes[chunk + 1] = bitmask_x64(k => text[64 * chunk + k] == '"')
      @high_bytes[chunk] = bitmask_x64(k => text[64 * chunk + k] >= 0x80)
    }
  }
}

// Works on the group of chunks from `first` on.
inline fn Slab.find_ends(edit self, first: Size, edit findings: Findings) {
  require first + lanes <= slab_chunks

  // An opening quote counts as quoted, and a closing one doesn't. A doubled one does both.
  var quoted = [u64(0); lanes]
  for k in 0..lanes { quoted[k] = running_parity(@quotes[first + k + 1], 6) }
  flips = lane_mask(k => Int.wrap(quoted[k]) < 0)
  starts_quoted = running_parity((flips << 1) | findings.is_quoted, 4)
  findings.is_quoted = (starts_quoted >> lanes) & 1
  for k in 0..lanes {
    quoted[k] = if ((starts_quoted >> k) & 1) != 0 { ~quoted[k] } else { quoted[k] }
  }

  for k in 0..lanes {
    (at, before) = (first + k + 1, first + k)
    separators = @commas[at] | @breaks[at]
    after_quote = after(@quotes[at], @quotes[before])
    after_separator = after(separators, @commas[before] | @breaks[before])
    stray_quotes = @quotes[at] & ~(after_separator | after_quote)
    stray_text = after_quote & ~(separators | @quotes[at] | @returns[at])
    lone_returns = after(@returns[at], @returns[before]) & ~@breaks[at]
    findings.misplaced[k] |= ~(quoted[k] ^ @quotes[at]) & (stray_quotes | stray_text | lone_returns)
    findings.returns[k] |= @returns[at]
    findings.line_breaks[k] +%= u64((@breaks[at] & ~quoted[k]).count_ones())
    @ends[first + k] = separators & ~quoted[k]
  }
}

// Few chunks have more marks than this. `start` is the position of the chunk `first`.
inline fn Slab.find_eight_marks(edit self, first: Size, start: u16) {
  require first + lanes <= slab_chunks

  each_mark: u64 = 0x0001_0001_0001_0001
  var rest = [u64(0); lanes], fours = [[u64(0); lanes]; 2]
  for k in 0..lanes { rest[k] = @ends[first + k] }
  for nth in 0..8 {
    for k in 0..lanes {
      below = rest[k] -% 1
      fours[nth / 4][k] |= u64((below & ~rest[k]).count_ones()) << (16 * (nth % 4))
      rest[k] &= below
    }
  }

  for k in 0..lanes {
    starts = (u64(start) * each_mark) +% (u64(64 * k) * each_mark)
    @first_marks[first + k] = starts +% fours[0][k]
    @next_marks[first + k] = starts +% fours[1][k]
  }
}

// Returns the number of marks. It writes some spare ones too, which are overwritten later.
inline fn Slab.write(self, groups: Groups, start: u16, edit marks: [u8]) -> Size {
  require marks.size == 2 * 64 * slab_chunks

  var count: Size = 0
  for chunk in 0..lanes * groups {
    edit next = marks[2 * count..2 * count + 128]
    next.store_le64(0, @first_marks[chunk])
    next.store_le64(8, @next_marks[chunk])
    found = @ends[chunk].count_ones()
    if found > 8 {
      write_each_mark(@ends[chunk], start + u16(64 * chunk), edit next)
    }

    count += found
  }

  count
}

inline fn lane_mask(is_set: fn(Int) -> Bool) -> u64 {
  var mask: u32 = 0
  for k in 0..lanes {
    mask |= if is_set(k) { u32(1) << k } else { 0 }
  }

  mask
}

// Marks each byte that follows a marked one. `before` is the mask of the chunk before.
inline fn after(mask: u64, before: u64) -> u64 { (mask <<% 1) | (before >> 63) }

// Each of the result's first 2^steps bits is set if an odd number of the bits up to it are.
inline fn running_parity(bits: u64, steps: Int) -> u64 {
  var parity = bits
  for step in 0..steps { parity ^= parity <<% (1 << step) }
  parity
}

inline fn write_each_mark(ends: u64, at: u16, edit marks: [u8]) {
  require marks.size == 128

  var rest = ends
  for group in 0..16 {
    for k in 0..4 {
      marks.store_le16(8 * group + 2 * k, at +% u16(first_set_bit(rest)))
      rest = clear_first_set_bit(rest)
    }

    if rest == 0 { return }
  }
}

// Neighboring chunks that aren't ASCII. No character crosses the ends of such a range.
type Range { start: Size, end: Size }

fn Range.is_utf8(self, text: [u8]) -> Bool { text[@start..@end].utf8() is not none }

// Adds a chunk to the range, or else checks the range and starts another.
fn Range.take_in(edit self, text: [u8], at: Size) -> Bool {
  if at != @end {
    if not @is_utf8(text) { return false }
    @start = at
  }

  @end = at + 64
  true
}
