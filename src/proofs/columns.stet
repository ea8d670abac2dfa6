// Why the arithmetic on a cell's words gives what the cell says.
part of columns

// A word has the first eight bytes of a text of this size, or as many as there are.
spec fn is_start_of(word: u64, size: u64, text: [u8]) -> Bool {
  min(size, 16) == min(text.size, 16)
    and every k in 0..8 { k >= size or byte_of(word, k) == text[k] }
}

proof fn has_first_word(window: Window, cell: Cell) {
  claim is_start_of(word_at(window.text, cell, 0), size_of(cell), text_of(window, cell))
}

spec fn pair_at(digits: u64, k: Int) -> Int {
  require 0 <= k < 4

  10 * Int(byte_of(digits, 2 * k)) + byte_of(digits, 2 * k + 1)
}

proof fn has_value(digits: u64) {
  spec pairs = digit_pairs(digits)

  require non_digits(digits) == 0

  claim every k in 0..4 { ((pairs >> (16 * k)) & 0xffff) == pair_at(digits, k) }
  claim pairs_value(pairs)
    == 1_000_000 * pair_at(digits, 0)
      + 10_000 * pair_at(digits, 1)
      + 100 * pair_at(digits, 2)
      + pair_at(digits, 3)
}

proof fn amount_is_as_written(word: u64, size: u64, text: [u8]) {
  require is_start_of(word, size, text)
  claim cents_from(word, size) == not_cents or written_cents(text) == cents_from(word, size)

  if cents_from(word, size) == not_cents { return }
  if (word & 0xff) == '-' {
    prove 2 <= size <= 8 and non_digits(eight_digits(word >> 8, size - 1)) == 0
    digits_are_as_written(word >> 8, size - 1, text[1..])
  } else {
    digits_are_as_written(word, size, text)
  }
}

proof fn digits_are_as_written(word: u64, length: u64, text: [u8]) {
  spec digits = eight_digits(word, length)

  require 1 <= length <= 8,
    is_start_of(word, length, text),
    non_digits(eight_digits(word, length)) == 0

  claim unsigned_cents(text) == pairs_value(digit_pairs(digits))

  has_value(digits)
  lines_up(word, length)
  whole = whole_size(word, length)
  reads_as(digits, 6 - whole, text[..whole])
  if whole < length { reads_as(digits, 6, text[whole + 1..]) }
  prove pairs_value(digit_pairs(digits))
    == 100 * value_between(digits, 0, 6) + value_between(digits, 6, 8)

  prove value_between(digits, 6, 8) == 10 * value_between(digits, 6, 7) + byte_of(digits, 7)
  prove value_between(digits, 6, 7) == byte_of(digits, 6)
  prove money.number(text[..whole]) == value_between(digits, 0, 6)
  prove if whole != length - 3 {
    (text.get(text.size - 2) == '.') == (whole == length - 2) and byte_of(digits, 7) == 0
  }

  prove if whole == length { byte_of(digits, 6) == 0 }
}

// How many bytes come before the point.
spec fn whole_size(word: u64, length: Int) -> Int {
  require 1 <= length <= 8

  if length > 3 and byte_of(word, length - 3) == '.' { return length - 3 }
  if length > 2 and byte_of(word, length - 2) == '.' { length - 2 } else { length }
}

// The written digits are on either side of the sixth place, and the others are 0.
spec fn is_lined_up(digits: u64, word: u64, length: Int) -> Bool {
  require 1 <= length <= 8

  whole = whole_size(word, length)
  whole <= 6 and every k in 0..8 {
    from = whole - 6 + k + Int(k >= 6)
    byte_of(digits, k) == if 0 <= from < length { byte_of(word, from) - '0' } else { 0 }
  }
}

proof fn lines_up(word: u64, length: u64) {
  spec digits = eight_digits(word, length)

  require 1 <= length <= 8, non_digits(eight_digits(word, length)) == 0

  claim is_lined_up(digits, word, length)

  written = shift_to_top(word ^ zeros, length)
  moves_bytes(word ^ zeros, length)
  prove every k in 0..8 {
    (byte_of(word ^ zeros, k) == point) == (byte_of(word, k) == '.')
      and (byte_of(word ^ zeros, k) >= 10 or byte_of(word ^ zeros, k) == byte_of(word, k) - '0')
  }

  drops_point(written, length)
}

proof fn drops_point(written: u64, length: u64) {
  spec digits = without_point(written, length)
  claim if length > 3 and byte_of(written, 5) == point {
    every k in 0..8 {
      byte_of(digits, k)
        == if k == 0 { 0 } else if k < 6 { byte_of(written, k - 1) } else { byte_of(written, k) }
    }
  } else if length > 2 and byte_of(written, 6) == point {
    every k in 0..8 {
      byte_of(digits, k)
        == if k < 6 { byte_of(written, k) } else if k == 6 { byte_of(written, 7) } else { 0 }
    }
  } else if length <= 6 {
    every k in 0..8 {
      byte_of(digits, k) == if k < 6 { byte_of(written, k + 2) } else { 0 }
    }
  } else {
    byte_of(digits, 0) >= 10
  }

  prove (((written ^ (point << 40)) & (0xff << 40)) == 0) == (byte_of(written, 5) == point) by bits
  prove (((written ^ (point << 48)) & (0xff << 48)) == 0) == (byte_of(written, 6) == point) by bits
  tenths: u64 = (written & 0xffff_ffff_ffff) | ((written >> 8) & 0xff_0000_0000_0000)
  prove every k in 0..6 { byte_of(tenths, k) == byte_of(written, k) } by bits
  prove byte_of(tenths, 6) == byte_of(written, 7) and byte_of(tenths, 7) == 0 by bits
  moved: u64 = (written & 0xffff_0000_0000_0000) | ((written <<% 8) & 0xffff_ffff_ffff)
  prove byte_of(moved, 0) == 0 by bits
  prove every k in 1..6 { byte_of(moved, k) == byte_of(written, k - 1) } by bits
}

spec fn value_between(digits: u64, start: Int, end: Int) -> Int {
  if 0 <= start < end <= 8 {
    10 * value_between(digits, start, end - 1) + byte_of(digits, end - 1)
  } else {
    0
  }
}

proof fn reads_as(digits: u64, start: Int, text: [u8]) {
  require 0 <= start, start + text.size <= 8, every k in 0..8 { byte_of(digits, k) < 10 }
  require every at, byte in text { byte == '0' + byte_of(digits, start + at) }
  decreases text.size
  claim value_of_digits(text, 10) == value_between(digits, start, start + text.size)
  claim every byte in text { '0' <= byte <= '9' }

  if text.size > 0 { reads_as(digits, start, text[..text.size - 1]) }
}

spec fn Word.is_of(self, text: [u8]) -> Bool {
  @size == text.size <= 8 and every k in 0..8 {
    byte_of(@mask, k) == (if k < text.size { 0xff } else { 0 })
      and byte_of(@case_bits, k) == (if k < text.size and text[k].is_letter() { 0x20 } else { 0 })
      and byte_of(@lower, k) == (if k < text.size { text[k].lower_ascii() } else { 0 })
  }
}

proof fn matches_only_its_text(wanted: Word, text: [u8], window: Window, cell: Cell) {
  spec word = word_at(window.text, cell, 0)
  claim if wanted.is_of(text) and wanted.matches(word, size_of(cell)) {
    spells(text_of(window, cell), text)
  }

  if not (wanted.is_of(text) and wanted.matches(word, size_of(cell))) { return }
  has_first_word(window, cell)
  prove every k in 0..8 {
    k >= text.size or byte_of(word, k).lower_ascii() == text[k].lower_ascii()
  } by {
    if k < text.size { masks_each_byte(word, wanted.mask, wanted.case_bits, k) }
  }
}

proof fn masks_each_byte(word: u64, mask: u64, bits: u64, k: Int) {
  require 0 <= k < 8
  claim byte_of((word & mask) | bits, k)
    == ((byte_of(word, k) & byte_of(mask, k)) | byte_of(bits, k))
}

proof fn type_is_as_written(window: Window, cell: Cell) {
  spec word = word_at(window.text, cell, 0)
  claim if refund.matches(word, size_of(cell)) { spells(text_of(window, cell), "refund") }
  claim if gift.matches(word, size_of(cell)) { spells(text_of(window, cell), "gift") }
  claim if donation.matches(word, size_of(cell)) { spells(text_of(window, cell), "donation") }

  matches_only_its_text(refund, "refund", window, cell)
  matches_only_its_text(gift, "gift", window, cell)
  matches_only_its_text(donation, "donation", window, cell)
}

proof fn donor_is_as_written(window: Window, cell: Cell) {
  spec head = word_at(window.text, cell, 0)
  spec tail = word_at(window.text, cell, 1)
  claim as_donor(window, cell)
    == if is_anonymous(head, tail, size_of(cell)) { start_of(cell) } else { cell }

  loaded_word_has_bytes(window.text, start_of(cell))
  loaded_word_has_bytes(window.text, Int(start_of(cell)) + 1)
  matches_just_its_letters(anonymous_head, "anonymou", head)
  matches_just_its_letters(anonymous_tail, "nonymous", tail)
  prove is_anonymous(head, tail, size_of(cell)) == spells(text_of(window, cell), "anonymous")
}

proof fn matches_just_its_letters(wanted: Word, text: [u8], word: u64) {
  require wanted.is_of(text), text.size == 8
  claim wanted.matches(word, 8)
    == every k in 0..8 { byte_of(word, k).lower_ascii() == text[k].lower_ascii() }

  spec masked = (word & wanted.mask) | wanted.case_bits
  prove every k in 0..8 {
    (byte_of(masked, k) == byte_of(wanted.lower, k))
      == (byte_of(word, k).lower_ascii() == text[k].lower_ascii())
  }
}

spec fn day_in(window: Window, cell: Cell) -> u32 {
  day_from(word_at(window.text, cell, 0), word_at(window.text, cell, 8), size_of(cell))
}

spec fn date_key(window: Window, cell: Cell) -> (u64, u64) {
  (word_at(window.text, cell, 0), ending(word_at(window.text, cell, 8), size_of(cell)))
}

proof fn same_key_same_day(window: Window, a: Cell, b: Cell) {
  claim if date_key(window, a) == date_key(window, b) { day_in(window, a) == day_in(window, b) }

  same_ending_same_day(
    word_at(window.text, a, 0),
    word_at(window.text, a, 8),
    size_of(a),
    word_at(window.text, b, 8),
    size_of(b),
  )
}

proof fn same_ending_same_day(head: u64, a: u64, a_size: u64, b: u64, b_size: u64) {
  claim if ending(a, a_size) == ending(b, b_size) {
    day_from(head, a, a_size) == day_from(head, b, b_size)
  }

  if ending(a, a_size) != ending(b, b_size) { return }
  prove (a & 0xff_ffff) == (b & 0xff_ffff) and min(a_size, 11) == min(b_size, 11)
  prove without_dashes(head, a) == without_dashes(head, b)
  prove ((a >> 16) & 0xff) == ((b >> 16) & 0xff)
}

proof fn day_is_as_written(window: Window, cell: Cell) {
  claim day_in(window, cell) == odd or written_day(text_of(window, cell)) == day_in(window, cell)

  if day_in(window, cell) == odd { return }
  (head, tail) = (word_at(window.text, cell, 0), word_at(window.text, cell, 8))
  loaded_word_has_bytes(window.text, start_of(cell))
  loaded_word_has_bytes(window.text, Int(start_of(cell)) + 8)
  day_has_digits(head, tail, size_of(cell))
  drops_dashes(head, tail)
  is_date_of_digits(text_of(window, cell)[..10], without_dashes(head, tail) ^ zeros)
}

spec fn is_real_date(digits: u64) -> Bool {
  (year, month) = (100 * pair_at(digits, 0) + pair_at(digits, 1), pair_at(digits, 2))
  (every k in 0..8 { byte_of(digits, k) < 10 })
    and 1 <= month <= 12
    and 1 <= pair_at(digits, 3) <= time.month_length(year, month)
}

proof fn day_has_digits(head: u64, tail: u64, size: u64) {
  spec digits = without_dashes(head, tail) ^ zeros

  require day_from(head, tail, size) != odd

  claim is_real_date(digits) and byte_of(head, 4) == '-' and byte_of(head, 7) == '-'
  claim size == 10 or (size > 10 and byte_of(tail, 2) is 'T' | ' ')
  claim day_from(head, tail, size)
    == 1_000_000 * pair_at(digits, 0)
      + 10_000 * pair_at(digits, 1)
      + 100 * pair_at(digits, 2)
      + pair_at(digits, 3)

  has_value(digits)
  pairs = digit_pairs(digits)
  prove ((pairs >> 16) & 0xff) == pair_at(digits, 1)
  prove ((pairs >> 32) & 0xff) == pair_at(digits, 2)
  month_is_long_enough(pair_at(digits, 0), (pairs >> 16) & 0xff, (pairs >> 32) & 0xff)
  prove if (head & 0xff00_00ff_0000_0000) == 0x2d00_002d_0000_0000 {
    byte_of(head, 4) == '-' and byte_of(head, 7) == '-'
  } by bits
}

proof fn month_is_long_enough(century: Int, year: u64, month: u64) {
  require 0 <= century < 100, year < 100, 1 <= month <= 12
  claim days_in(year, month) <= time.month_length(100 * century + year, month)
}

proof fn drops_dashes(head: u64, tail: u64) {
  spec joined = without_dashes(head, tail)
  claim every k in 0..4 { byte_of(joined, k) == byte_of(head, k) }
  claim byte_of(joined, 4) == byte_of(head, 5) and byte_of(joined, 5) == byte_of(head, 6)
  claim byte_of(joined, 6) == byte_of(tail, 0) and byte_of(joined, 7) == byte_of(tail, 1)
  claim every k in 0..8 {
    byte_of(joined ^ zeros, k) >= 10 or byte_of(joined, k) == '0' + byte_of(joined ^ zeros, k)
  }
}

proof fn is_date_of_digits(text: [u8], digits: u64) {
  require is_real_date(digits), text.size == 10, text[4] == '-', text[7] == '-'
  require every k in 0..8 {
    text[k + Int(k >= 4) + Int(k >= 6)] == '0' + byte_of(digits, k)
  }

  claim time.parsed_date(text) is some(date)
    and date.year == 100 * pair_at(digits, 0) + pair_at(digits, 1)
    and date.month == pair_at(digits, 2)
    and date.day == pair_at(digits, 3)
}

// What a lane of `hash_cells` holds after some words.
spec fn has_hashed(
  window: Window,
  cell: Cell,
  words: Int,
  state: u64,
  left: Int,
  next: u32,
) -> Bool {
  left == size_of(cell) - 8 * words
    and next == start_of(cell) + 8 * words
    and if is_in_window(cell) {
      state == state_after(text_of(window, cell), min(words, (Int(size_of(cell)) + 7) / 8))
    }
}

proof fn hashes_next_word(
  window: Window,
  cell: Cell,
  words: Int,
  state: u64,
  left: Int,
  next: u32,
) {
  require words >= 0, has_hashed(window, cell, words, state, left, next)
  claim if left > 0 and is_in_window(cell) {
    hashing.mix(state, shift_to_top(word_at(window.text, next, 0), u64.wrap(min(left, 8))))
      == state_after(text_of(window, cell), words + 1)
  }

  if left > 0 and is_in_window(cell) {
    mixes_in(text_of(window, cell), words, word_at(window.text, next, 0))
  }
}
