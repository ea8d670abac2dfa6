// Divides an export into sections of whole rows, so that cores can read them independently.
import cores
import ./source { Source }

// A section starts on the line break that ends the row before it, and includes its own last one.
// That also keeps a reader from taking a row's first bytes for a byte-order mark.
pub data Section { start: Size, end: Size } where start <= end

pub type SectionBytes = Size where it > 0

// How much of the file is read to place one cut.
pub const glimpse_bytes = 4096

// Cuts the rows after the header about every `section_bytes`, without reading most of them.
//
// A cut may fall inside a quoted cell, if that's very long. The section before it then ends with an
// open quote. So if every section can be read, every cut was right.
pub fn guess(source: Source, header_end: Size, section_bytes: SectionBytes) -> List<Section> {
  ends = cores.map(cut_offsets(source, header_end, section_bytes), offset => {
    likely_row_end(source.bytes_at(offset, glimpse_bytes)).map(end => offset + end)
  })

  between(header_end, ends.filter_map(end => end), source.size())
}

// How much of the file a core holds at once while it counts quotes.
const piece_bytes = 1 << 16

// Cuts the rows as `guess` does, but counts all the quotes before each cut. So it reads the whole
// file, and is never wrong about a sound one.
pub fn by_counting(source: Source, header_end: Size, section_bytes: SectionBytes) -> List<Section> {
  offsets = cut_offsets(source, header_end, section_bytes)
  counts = cores.map(offsets, offset => quotes_in(source, offset - section_bytes, offset))
  var ends = List<Size>(), quotes = 0
  for at, offset in offsets {
    quotes += counts[at]
    ahead = source.bytes_at(offset, piece_bytes)
    if first_row_end(ahead, quotes % 2 == 1) is some(end) { ends.push(offset + end) }
  }

  between(header_end, ends, source.size())
}

fn cut_offsets(source: Source, header_end: Size, section_bytes: SectionBytes) -> List<Size> {
  List.filled_by(
    (source.size() - header_end) / section_bytes,
    count => header_end + (count + 1) * section_bytes,
  )
}

simd fn quotes_in(source: Source, start: Size, end: Size) -> Int {
  var quotes = 0
  for at in start..end by piece_bytes {
    quotes += source.bytes_at(at, min(end - at, piece_bytes)).count(byte => byte == '"')
  }

  quotes
}

// `row_ends` are where to cut. Each is just after a line break.
pub fn between(header_end: Size, row_ends: [Size], size: Size) -> List<Section> {
  var sections = List<Section>(), previous = header_end
  for end in row_ends + [size] {
    if end <= previous { continue }
    sections.push(Section { start: previous - 1, end })
    previous = end
  }

  sections
}

pub fn likely_row_end(glimpse: [u8]) -> Size? { first_row_end(glimpse, seems_quoted(glimpse)) }

// Says whether some bytes from the middle of a file start inside quotes. A quote that has text
// before it can only close a cell, and one with text after it can only open one. A doubled quote
// counts as doing both. With no such quote to go by, it guesses that most bytes aren't quoted.
fn seems_quoted(bytes: [u8]) -> Bool {
  var has_flipped = false, flipped_bytes = 0
  for at, byte in bytes {
    flipped_bytes += Int(has_flipped)
    if byte != '"' { continue }
    if is_text(bytes.get(at - 1)) { return not has_flipped }
    if is_text(bytes.get(at + 1)) { return has_flipped }
    has_flipped = not has_flipped
  }

  2 * flipped_bytes > bytes.size
}

fn is_text(byte: u8?) -> Bool { byte is some(known) and known is not ',' | '"' | '\r' | '\n' }

// Returns the position after the first line break that isn't inside quotes.
pub fn first_row_end(bytes: [u8], starts_quoted: Bool = false) -> Size? {
  var is_quoted = starts_quoted
  for at, byte in bytes {
    if byte == '"' { is_quoted = not is_quoted }
    if byte == '\n' and not is_quoted { return at + 1 }
  }

  none
}

test "the first telling quote says whether a glimpse starts inside a cell" {
  expect seems_quoted(each("a\nb\",c\n", "\n\"\"b\",", "\n\",\"b\"", "\n\",\"\",a\n\"b"))
  expect not seems_quoted(each("", "a\nb", "a,\"b\n\"", ",\"\",\"b", ",\"\nb\"\n"))
}

test "with no telling quote, the shorter side of a glimpse seems to be in a cell" {
  rows = "2025-01-01,ann,5,\n".repeat(2)
  expect seems_quoted("winter\n\"\n{rows}")
  expect not seems_quoted("{rows}2025-01-01,bo,5,\"\nFor")
}

test "cuts that repeat or come too early make no section" {
  expect between(5, [3, 5, 9, 9, 20], 20)
    == [Section { start: 4, end: 9 }, Section { start: 8, end: 20 }]
  expect between(5, [], 5).is_empty()
}
