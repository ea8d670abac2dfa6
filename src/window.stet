// Holds a stretch of the export, and finds where its cells end, 64 bytes at a time.
import masks { bitmask_x64, clear_first_set_bit, first_set_bit }
import cpu/simd512
import ./export { Misread }
import ./source { Source }

// A position in a window fits 16 bits, and so does the number of its cells.
pub const max_window_bytes = (1 << 16) - 64

// Vector code reads past the end of a cell, so there's room for that after any position.
pub const text_bytes = (1 << 16) + 256
pub const marks_bytes = 2 * (1 << 16) + 256

pub type WindowBytes = Int where 1 <= it <= max_window_bytes

// A mark is the position of a comma or a line break that isn't inside quotes.
pub type Window {
  pub readonly text: List<u8> = List.filled(text_bytes, 0),
  pub readonly marks: List<u8> = List.filled(marks_bytes, 0),  // As bytes, to read two at once.
  pub readonly counts: Counts = Counts {},
} where text.size == text_bytes, marks.size == marks_bytes

pub data Counts { marks: Size = 0, line_breaks: Size = 0, has_returns: Bool = false }

pub fn Window.new() -> Window { Window {} }

// Reads the whole lines among the bytes from `start`, where there has to be a line break.
pub fn Window.load(edit self, source: Source, start: Size, size: WindowBytes) {
  source.read_at(start, edit @text[..size])
  end = 1 + (@text[..size].find_last('\n') else fail Misread {})
  @text[end..end + 64].fill(0)
  @counts = find_marks(@text, end, edit @marks) else fail Misread {}
}

pub inline fn Window.mark(self, at: Int) -> u16 { @marks.load_le16(2 * at) }

// The line break at the start of the window doesn't end a row of its own.
pub fn Window.row_count(self) -> Size { @counts.line_breaks - 1 }

// Returns the position of the line break that ends the last whole row.
pub fn Window.rows_end(self) -> Size {
  var at = @counts.marks - 1
  while @text[@mark(at)] != '\n' { at -= 1 }
  @mark(at)
}

// Says whether every row has this many cells. A blank line has one.
pub fn Window.is_regular(self, cell_count: Size) -> Bool {
  if @row_count() * cell_count >= @counts.marks { return false }
  var stray: u8 = 0
  for row in 1..=@row_count() { stray |= @text[@mark(row * cell_count)] ^ '\n' }
  stray == 0
}

// Returns none unless the first `size` bytes are UTF-8, with each quote and each carriage return in
// a place where CSV allows one.
simd fn find_marks(text: [u8], size: WindowBytes, edit marks: [u8]) -> Counts? {
  require text.size == text_bytes, marks.size == marks_bytes

  simd512.enable()
  var count: Size = 0, line_breaks: Size = 0, has_returns = false
  var still_quoted: u64 = 0, misplaced: u64 = 0
  for at in 0..size by 64 {
    block = text[at..at + 65]
    var breaks = bitmask_x64(k => block[k] == '\n')
    var ends = bitmask_x64(k => block[k] == ',') | breaks
    var returns = bitmask_x64(k => block[k] == '\r')
    quotes = bitmask_x64(k => block[k] == '"')
    if (quotes | still_quoted) != 0 {
      // An opening quote counts as quoted, and a closing one doesn't. A doubled one does both.
      quoted = running_parity(quotes) ^ still_quoted
      still_quoted = u64.wrap(Int.wrap(quoted) >> 63)
      may_open = ((ends | quotes) <<% 1) | u64(at > 0 and text[at - 1] is ',' | '\n' | '"')
      may_close =
        ((ends | quotes | returns) >> 1) | (u64(block[64] is ',' | '\n' | '"' | '\r') << 63)
      misplaced |= quotes & ~((quoted & may_open) | (~quoted & may_close))
      (breaks, ends, returns) = (breaks & ~quoted, ends & ~quoted, returns & ~quoted)
    }

    if returns != 0 {
      has_returns = true
      misplaced |= returns & ~bitmask_x64(k => block[k + 1] == '\n')
    }

    line_breaks += breaks.count_ones()
    write_marks(ends, at, edit marks[2 * count..2 * count + 128])
    count += ends.count_ones()
  }

  if misplaced != 0 or text[..size].utf8() is none { return none }
  Counts { marks: count, line_breaks, has_returns }
}

// Bit k of the result is set if an odd number of the bits up to k are.
inline fn running_parity(bits: u64) -> u64 {
  var parity = bits
  for step in 0..6 { parity ^= parity <<% (1 << step) }
  parity
}

// Writes eight marks at a time, which saves a branch for each. Any spare ones are overwritten
// later.
inline fn write_marks(ends: u64, at: Size, edit marks: [u8]) {
  require at < max_window_bytes, marks.size == 128

  var rest = ends
  for group in 0..8 {
    for k in 0..8 {
      marks.store_le16(16 * group + 2 * k, u16(at + first_set_bit(rest)))
      rest = clear_first_set_bit(rest)
    }

    if rest == 0 { return }
  }
}
