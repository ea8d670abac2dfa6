// Reads a window's cells a column at a time, with a row in each lane of a vector.
//
// It only knows the usual ways to write a cell. It marks any other row as odd, and that's left to
// the plain reader, so nothing here decides that a row is bad.
import time
import cpu/simd
import cpu/simd512
import ./hashing { shift_to_top, hashed, mixes_in, moves_bytes, state_after }
import ./marks { marks_room, text_room }
import ./money { signed_cents, spells, unsigned_cents, written_cents }
import ./period { written_day }
import ./window { Window }

part proofs/columns

const lanes = 8

// The text of this many rows stays in the first-level cache while each column is read.
pub const block_rows = 256

pub type RowCount = Int where 1 <= it <= block_rows

// A column has an item for each row of a block. Those after the last row mean nothing.
pub type Column<T> = [T; block_rows]

// A cell's position in the window, and then its size, in 16 bits each.
pub type Cell = u32

pub inline fn start_of(cell: Cell) -> u16 { u16.wrap(cell) }

pub inline fn size_of(cell: Cell) -> u16 { u16(cell >> 16) }

// Every real cell is, but the proofs assume nothing about the marks.
inline fn is_in_window(cell: Cell) -> Bool { (cell & 0xffff) + (cell >> 16) <= 1 << 16 }

pub spec fn text_of(window: Window, cell: Cell) -> [u8] {
  window.text[start_of(cell)..min(Int(start_of(cell)) + size_of(cell), text_room)]
}

// An amount that's read here has at most eight digits.
pub type ShortCents = i32

// The day of an odd row.
pub const odd: u32 = 0

// The cell between a mark and the next one.
pub spec fn cell_after(window: Window, mark: Int) -> Cell {
  opaque

  if 0 <= mark < 1 << 16 { cell_between(window.marks.load_le32(2 * mark)) } else { 0 }
}

inline fn cell_between(two_marks: u32) -> Cell {
  spec from = two_marks & 0xffff
  spec to = two_marks >> 16
  claim if from < to {
    start_of(result) == from + 1 and size_of(result) == to - from - 1
  }

  start = (two_marks & 0xffff) + 1
  start | (((two_marks >> 16) -% start) <<% 16)
}

// Finds a column's cells. The first one follows the mark `first`, and a row has `stride` marks.
pub simd fn find_cells(
  window: Window,
  first: u16,
  stride: u16,
  count: RowCount,
  edit cells: Column<Cell>,
) {
  claim every row in 0..count { cells[row] == cell_after(window, first + row * stride) }

  simd512.enable()
  simd.enable_gathers()
  marks = window.marks[..marks_room]
  last = u16(first + (count - 1) * stride)
  for group in 0..count.ceil_div(16) {
    var pairs = [u32(0); 16]
    for k in 0..16 {
      pairs[k] =
        marks.load_le32(2 * Int(min(u32(first) + u32(16 * group + k) * u32(stride), u32(last))))
    }

    for k in 0..16 { cells[16 * group + k] = cell_between(pairs[k]) }
  }
}

// The last cell of a row doesn't include the CR of a CR LF.
pub spec fn without_return(window: Window, cell: Cell) -> Cell {
  has_return =
    size_of(cell) > 0 and window.text.get(Int(start_of(cell)) + size_of(cell) - 1) == '\r'
  if has_return { cell - (1 << 16) } else { cell }
}

pub fn drop_returns(window: Window, count: RowCount, edit cells: Column<Cell>) {
  claim every row in 0..count { cells[row] == without_return(window, (old cells)[row]) }

  for edit cell in cells[..count] {
    cell -= u32(window.text[Int(start_of(cell)) + Int(size_of(cell)) - 1] == '\r') << 16
  }
}

// The bytes of a word are in the order of the text, from its low end.
inline fn word_at(text: [u8], cell: Cell, offset: u8) -> u64 {
  require text.size == text_room

  text.load_le64(Int(u32(start_of(cell)) + offset))
}

const zeros: u64 = 0x3030_3030_3030_3030

// `digits` has had `zeros` taken out, so a digit is a byte below 10.
inline fn non_digits(digits: u64) -> u64 {
  claim (result == 0) == every k in 0..8 { byte_of(digits, k) < 10 }

  ((digits +% 0x7676_7676_7676_7676) | digits) & 0x8080_8080_8080_8080
}

// Turns eight digits into four numbers below 100, in 16 bits each.
inline fn digit_pairs(digits: u64) -> u64 {
  ((digits <<% 3) +% (digits <<% 1) +% (digits >> 8)) & 0x00ff_00ff_00ff_00ff
}

// Turns those into two numbers below 10,000, in 32 bits each.
inline fn digit_fours(pairs: u64) -> u64 {
  (((pairs <<% 6) +% (pairs <<% 5) +% (pairs <<% 2)) +% (pairs >> 16)) & 0xffff_0000_ffff
}

inline fn pairs_value(pairs: u64) -> u64 {
  fours = digit_fours(pairs)
  (fours & 0xffff_ffff) * 10_000 + (fours >> 32)
}

// Two bits for each month say how many days it has after the 28th. February's are left at 0.
const extra_days: u64 = 0b11_10_11_10_11_11_10_11_10_11_00_11_00

// `year` is the last two digits, so February 29 is left out in the first year of a century.
inline fn days_in(year: u64, month: u64) -> u64 {
  is_leap_month = (month == 2) & ((year & 3) == 0) & (year != 0)
  28 + ((extra_days >> Int((month << 1) & 63)) & 3) + if is_leap_month { u64(1) } else { 0 }
}

inline fn without_dashes(head: u64, tail: u64) -> u64 {
  (head & 0xffff_ffff) | ((head >> 8) & 0xffff_0000_0000) | (tail <<% 48)
}

// All that `day_from` looks at in its last two arguments.
inline fn ending(tail: u64, size: u64) -> u64 { (tail <<% 40) | min(size, 11) }

// Reads a date such as 2025-03-31, which a time may follow, from its first 16 bytes.
inline fn day_from(head: u64, tail: u64, size: u64) -> u32 {
  digits = without_dashes(head, tail) ^ zeros
  pairs = digit_pairs(digits)
  (year, month, day) = ((pairs >> 16) & 0xff, (pairs >> 32) & 0xff, pairs >> 48)
  next = (tail >> 16) & 0xff
  is_usual = (non_digits(digits) == 0)
    & ((head & 0xff00_00ff_0000_0000) == 0x2d00_002d_0000_0000)
    & (month -% 1 < 12)
    & (day -% 1 < days_in(year, month))
    & ((size == 10) | ((size > 10) & ((next == 'T') | (next == ' '))))
  if is_usual { u32.wrap(pairs_value(pairs)) } else { odd }
}

pub simd fn read_days(
  window: Window,
  cells: Column<Cell>,
  count: RowCount,
  edit days: Column<u32>,
) {
  claim every row in 0..count {
    days[row] == odd or written_day(text_of(window, cells[row])) == days[row]
  }

  simd512.enable()
  simd.enable_gathers()
  text = window.text[..text_room]
  prove text == window.text
  var last_head: u64 = 0, last_ending: u64 = 0, last_day = odd
  spec var last_cell: Cell = 0
  for group in 0..count.ceil_div(lanes) {
    invariant every row in 0..lanes * group {
      days[row] == odd or days[row] == day_in(window, cells[row])
    }

    invariant last_day == odd
      or (last_day == day_in(window, last_cell)
        and (last_head, last_ending) == date_key(window, last_cell))

    at = lanes * group
    var heads = [u64(0); lanes], tails = [u64(0); lanes]
    for k in 0..lanes { heads[k] = word_at(text, cells[at + k], 0) }

    for k in 0..lanes {
      invariant every lane in 0..k { tails[lane] == word_at(window.text, cells[at + lane], 8) }

      tails[k] = word_at(text, cells[at + k], 8)
    }

    // In a file that's in order, nearly every row has the same date as the one before.
    var changes: u32 = 0
    for k in 0..lanes {
      invariant if changes == 0 and last_day != odd {
        every row in at..at + k { day_in(window, cells[row]) == last_day }
      }

      proof same_key_same_day(window, cells[at + k], last_cell)
      is_same =
        ((heads[k] ^ last_head) | (ending(tails[k], size_of(cells[at + k])) ^ last_ending)) == 0
      prove is_same == ((last_head, last_ending) == date_key(window, cells[at + k]))
      changes |= if is_same { 0 } else { u32(1) << k }
    }

    if changes == 0 {
      for k in 0..lanes { days[at + k] = last_day }
      continue
    }

    for k in 0..lanes {
      invariant every row in at..at + k { days[row] == day_in(window, cells[row]) }

      days[at + k] = day_from(heads[k], tails[k], size_of(cells[at + k]))
    }

    last = cells[at + lanes - 1]
    spec last_cell = last
    last_head = word_at(text, last, 0)
    last_ending = ending(word_at(text, last, 8), size_of(last))
    last_day = days[at + lanes - 1]
  }

  prove every cell in cells {
    day_in(window, cell) == odd or written_day(text_of(window, cell)) == day_in(window, cell)
  } by {
    day_is_as_written(window, cell)
  }
}

const point: u64 = 0x2e ^ 0x30

// Reads an amount such as 25, 25.5 or -25.50, of up to eight bytes and six digits before the point.
// Returns `not_cents` for anything else.
inline fn cents_from(word: u64, size: u64) -> Int {
  is_negative = (word & 0xff) == '-'
  length = if is_negative { size -% 1 } else { size }
  digits = eight_digits(if is_negative { word >> 8 } else { word }, length)
  cents = Int(pairs_value(digit_pairs(digits)))
  is_usual = (non_digits(digits) | (((length -% 1) | (size -% 1)) >> 3)) == 0
  if not is_usual { not_cents } else if is_negative { -cents } else { cents }
}

// Each form of an amount with no sign becomes eight digits, of which the last two are the cents.
inline fn eight_digits(word: u64, length: u64) -> u64 {
  without_point(shift_to_top(word ^ zeros, length), length)
}

inline fn without_point(written: u64, length: u64) -> u64 {
  has_two_places = (((written ^ (point << 40)) & (0xff << 40)) == 0) & (length > 3)
  has_one_place = (((written ^ (point << 48)) & (0xff << 48)) == 0) & (length > 2)
  if has_two_places {
    (written & 0xffff_0000_0000_0000) | ((written <<% 8) & 0xffff_ffff_ffff)
  } else if has_one_place {
    (written & 0xffff_ffff_ffff) | ((written >> 8) & 0xff_0000_0000_0000)
  } else if length <= 6 {
    written >> 16
  } else {
    0xff
  }
}

const not_cents = -(1 << 31)

pub simd fn read_amounts(
  window: Window,
  cells: Column<Cell>,
  count: RowCount,
  edit cents: Column<ShortCents>,
  edit days: Column<u32>,
) {
  claim every row in 0..count {
    days[row] == odd
      or (days[row] == (old days)[row] and written_cents(text_of(window, cells[row])) == cents[row])
  }

  simd512.enable()
  simd.enable_gathers()
  text = window.text[..text_room]
  for group in 0..count.ceil_div(lanes) {
    invariant every row in 0..block_rows { days[row] == odd or days[row] == (old days)[row] }

    at = lanes * group
    var words = [u64(0); lanes]
    for k in 0..lanes { words[k] = word_at(text, cells[at + k], 0) }
    spec before = cents
    for k in 0..lanes {
      invariant every row in 0..at { cents[row] == before[row] }
      invariant every row in at..at + k {
        cents[row] == not_cents or written_cents(text_of(window, cells[row])) == cents[row]
      }

      proof has_first_word(window, cells[at + k])
      proof amount_is_as_written(words[k], size_of(cells[at + k]), text_of(window, cells[at + k]))
      cents[at + k] = i32(cents_from(words[k], size_of(cells[at + k])))
    }

    for k in 0..lanes {
      days[at + k] = if cents[at + k] == not_cents { odd } else { days[at + k] }
    }
  }
}

// A text of up to eight bytes, which a cell may have in either case.
pub data Word { size: u64, mask: u64, case_bits: u64, lower: u64 }

// Returns none for a text that's too long, or that a cell can't have without quotes.
pub fn Word.of(text: [u8]) -> Word? {
  claim if result is some(word) { word.is_of(text) }

  if text.size > 8 or text.has('"') { return none }
  Word {
    size: u64(text.size),
    mask: text.map(_ => u8(0xff)).load_le64_padded(),
    case_bits: text.map(byte => if byte.is_letter() { u8(0x20) } else { 0 }).load_le64_padded(),
    lower: text.lower_ascii().load_le64_padded(),
  }
}

inline fn Word.matches(self, word: u64, size: u64) -> Bool {
  claim result == (size == @size and ((word & @mask) | @case_bits) == @lower)

  ((((word & @mask) | @case_bits) ^ @lower) | (size ^ @size)) == 0
}

pub spec fn Word.is_in(self, window: Window, cell: Cell) -> Bool {
  @matches(word_at(window.text, cell, 0), size_of(cell))
}

const gift = Word.of("gift") else panic("it's short")
const donation = Word.of("donation") else panic("it's short")
const refund = Word.of("refund") else panic("it's short")

// Makes each refund negative.
pub simd fn apply_types(
  window: Window,
  cells: Column<Cell>,
  count: RowCount,
  edit cents: Column<ShortCents>,
  edit days: Column<u32>,
) {
  claim every row in 0..count {
    days[row] == odd
      or (days[row] == (old days)[row]
        and signed_cents((old cents)[row], text_of(window, cells[row])) == cents[row])
  }

  simd512.enable()
  simd.enable_gathers()
  text = window.text[..text_room]
  for group in 0..count.ceil_div(lanes) {
    at = lanes * group
    var words = [u64(0); lanes]
    for k in 0..lanes { words[k] = word_at(text, cells[at + k], 0) }
    for k in 0..lanes {
      proof type_is_as_written(window, cells[at + k])
      (word, size, amount) = (words[k], u64(size_of(cells[at + k])), cents[at + k])
      is_refund = refund.matches(word, size)
      is_gift = (gift.matches(word, size) | donation.matches(word, size)) & (amount >= 0)
      cents[at + k] = if is_refund & (amount > 0) { -amount } else { amount }
      days[at + k] = if is_refund | is_gift | (size == 0) { days[at + k] } else { odd }
    }
  }
}

pub simd fn expect_word(
  window: Window,
  cells: Column<Cell>,
  count: RowCount,
  wanted: Word,
  edit days: Column<u32>,
) {
  claim every row in 0..count {
    days[row] == odd or (days[row] == (old days)[row] and wanted.is_in(window, cells[row]))
  }

  simd512.enable()
  simd.enable_gathers()
  text = window.text[..text_room]
  for group in 0..count.ceil_div(lanes) {
    at = lanes * group
    var words = [u64(0); lanes]
    for k in 0..lanes { words[k] = word_at(text, cells[at + k], 0) }
    for k in 0..lanes {
      days[at + k] = if wanted.matches(words[k], size_of(cells[at + k])) {
        days[at + k]
      } else {
        odd
      }
    }
  }
}

// A donor's cell that's just the word "anonymous" counts as empty.
pub spec fn as_donor(window: Window, cell: Cell) -> Cell {
  opaque

  if spells(text_of(window, cell), "anonymous") { start_of(cell) } else { cell }
}

// That's a byte longer than a Word, so it takes two that overlap.
const anonymous_head = Word.of("anonymou") else panic("it's short")
const anonymous_tail = Word.of("nonymous") else panic("it's short")

inline fn is_anonymous(head: u64, tail: u64, size: u64) -> Bool {
  anonymous_head.matches(head, size -% 1) & anonymous_tail.matches(tail, size -% 1)
}

pub simd fn empty_anonymous(window: Window, count: RowCount, edit cells: Column<Cell>) {
  claim every row in 0..count { cells[row] == as_donor(window, (old cells)[row]) }

  simd512.enable()
  simd.enable_gathers()
  text = window.text[..text_room]
  for group in 0..count.ceil_div(lanes) {
    invariant every row in 0..block_rows {
      cells[row]
        == if row < lanes * group { as_donor(window, (old cells)[row]) } else { (old cells)[row] }
    }

    at = lanes * group
    var heads = [u64(0); lanes], tails = [u64(0); lanes]
    for k in 0..lanes { heads[k] = word_at(text, cells[at + k], 0) }
    for k in 0..lanes { tails[k] = word_at(text, cells[at + k], 1) }

    for k in 0..lanes {
      invariant every row in 0..block_rows {
        cells[row]
          == if row < at + k { as_donor(window, (old cells)[row]) } else { (old cells)[row] }
      }

      cell = cells[at + k]
      proof donor_is_as_written(window, cell)
      cells[at + k] = if is_anonymous(heads[k], tails[k], size_of(cell)) {
        start_of(cell)
      } else {
        cell
      }
    }
  }
}

// Works out `hashing.hash_of` each cell. A row is odd if its cell may have quotes or spaces around
// it.
pub simd fn hash_cells(
  window: Window,
  cells: Column<Cell>,
  count: RowCount,
  edit hashes: Column<u32>,
  edit days: Column<u32>,
) {
  claim every row in 0..count {
    days[row] == odd
      or (days[row] == (old days)[row] and hashes[row] == hashed(text_of(window, cells[row])))
  }

  simd512.enable()
  simd.enable_gathers()
  text = window.text[..text_room]
  for group in 0..count.ceil_div(lanes) {
    at = lanes * group
    var next = [u32(0); lanes], left = [0; lanes], words = [u64(0); lanes]
    var states = [hashing.seed; lanes], firsts = [u64(0); lanes], lasts = [u64(0); lanes]
    for k in 0..lanes {
      next[k] = start_of(cells[at + k])
      left[k] = size_of(cells[at + k])
    }

    for k in 0..lanes { words[k] = word_at(text, next[k], 0) }
    for k in 0..lanes { firsts[k] = words[k] & 0xff }
    spec var done = 0
    loop {
      invariant every k in 0..lanes { words[k] == word_at(window.text, next[k], 0) }
      invariant done < 1 << 13

      var unfinished: u32 = 0
      for k in 0..lanes {
        invariant every lane in 0..lanes {
          has_hashed(
            window,
            cells[at + lane],
            done + Int(lane < k),
            states[lane],
            left[lane],
            next[lane],
          )
        }

        proof hashes_next_word(window, cells[at + k], done, states[k], left[k], next[k])
        word = shift_to_top(words[k], u64.wrap(min(left[k], 8)))
        states[k] = if left[k] > 0 { hashing.mix(states[k], word) } else { states[k] }
        lasts[k] = if left[k] > 0 { word } else { lasts[k] }
        left[k] -%= 8
        next[k] +%= 8
      }

      for k in 0..lanes {
        invariant (unfinished == 0) == every lane in 0..k { left[lane] <= 0 }

        unfinished |= if left[k] > 0 { u32(1) << k } else { 0 }
      }

      spec done += 1
      if unfinished == 0 { break }
      for k in 0..lanes { words[k] = word_at(text, next[k], 0) }
    }

    for k in 0..lanes {
      hashes[at + k] = hashing.finish(states[k])
      is_bare = (min(firsts[k], lasts[k] >> 56) > '"') | (u64(size_of(cells[at + k])) == 0)
      days[at + k] = if is_bare & is_in_window(cells[at + k]) { days[at + k] } else { odd }
    }
  }
}
