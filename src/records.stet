// Stores names end to end in pages, each with a number and a note that are the caller's.
import masks

// Names are compared a vector at a time, so this many bytes have to be there after each one.
pub const slack = 32

// Where a record is: its page, and then its offset in 15 bits. No record is at 0.
pub type Place = u32

pub const vacant: Place = 0
const page_bits = 15
pub const page_bytes = 1 << page_bits

// A record is a number, a note, a name, and a byte that's never in UTF-8.
const header_bytes = 8
pub const terminator: u8 = 0xff

pub type Records {
  pages: List<List<u8>> = [[]],  // Pages, unlike one long list, have no spare room to speak of.
  used: Size = 0,                // How much of the last page is taken.
}

pub fn Records.new() -> Records { Records {} }

inline fn page_of(place: Place) -> Int { Int(place >> page_bits) }

inline fn offset_of(place: Place) -> Int { Int(place) % page_bytes }

// `size` is that of the name.
pub inline fn Records.prefetch(self, place: Place, size: Size) {
  page = @pages[page_of(place)]
  page.prefetch(offset_of(place))
  page.prefetch(offset_of(place) + header_bytes + max(size, slack))
}

// Says whether the name at a place is the first `size` bytes of `text`.
pub inline fn Records.is_at(self, place: Place, text: [u8], size: Size) -> Bool {
  page = @pages[page_of(place)]
  start = offset_of(place) + header_bytes
  start + size + slack <= page.size
    and page[start + size] == terminator
    and are_same(page[start..], text, size)
}

pub inline fn Records.number_at(self, place: Place) -> u32 {
  @pages[page_of(place)].load_le32(offset_of(place))
}

pub inline fn Records.note_at(self, place: Place) -> u32 {
  @pages[page_of(place)].load_le32(offset_of(place) + 4)
}

pub inline fn Records.set_note(edit self, place: Place, note: u32) {
  @pages[page_of(place)].store_le32(offset_of(place) + 4, note)
}

// Up to 64 bytes take two compares that may overlap, and no branch on the size.
inline fn are_same(a: [u8], b: [u8], size: Size) -> Bool {
  require size + slack <= a.size, size + slack <= b.size

  if size > 64 { return a[..size] == b[..size] }
  last = max(size - 32, 0)
  front = masks.bitmask_x32(k => a[k] != b[k])
  back = masks.bitmask_x32(k => a[last + k] != b[last + k])
  (u64(front | back) & ((u64(1) << min(size, 32)) - 1)) == 0
}

// Adds a record with a note of 0.
pub inline fn Records.add(edit self, name: [u8], number: u32) -> Place {
  size = header_bytes + name.size + 1
  room = @pages[@pages.size - 1].size
  if @used + size + slack > room or @used >= page_bytes {
    @pages.push(List.filled(max(min(2 * room, page_bytes), size + slack), u8(0)))
    @used = 0
  }

  edit record = @pages[@pages.size - 1][@used..@used + size]
  record.store_le32(0, number)
  record[header_bytes..size - 1].copy_from(name)
  record[size - 1] = terminator

  place = Place((@pages.size - 1) * page_bytes + @used)
  @used += size
  place
}

// Returns each note that isn't 0, and the number of its record.
pub simd fn Records.notes(self) -> (List<u32>, List<u32>) {
  var notes = List<u32>(), numbers = List<u32>()
  for page in @pages {
    var at: Size = 0
    while record_size(page, at) is some(size) {
      if page.load_le32(at + 4) != 0 {
        notes.push(page.load_le32(at + 4))
        numbers.push(page.load_le32(at))
      }

      at += size
    }
  }

  (notes, numbers)
}

// Returns none after a page's last record, where there are only zeros.
inline fn record_size(page: [u8], at: Size) -> Size? {
  name = try page.slice(at + header_bytes, page.size)
  if name.size >= 64 {
    ends = masks.bitmask_x64(k => name[k] == terminator)
    if ends != 0 { return header_bytes + masks.first_set_bit(ends) + 1 }
  }

  header_bytes + (try name.find(terminator)) + 1
}

// Returns the name that has a number, if the names were added in the order of their numbers.
pub fn Records.name_of(self, number: Int) -> Str {
  var rest = @pages[@pages[1..].partition_point(page => page.load_le32(0) <= number)][..]
  loop {
    (name, after) = rest[header_bytes..].cut(terminator)
    if rest.load_le32(0) == number { return name.utf8() else panic("only text is added") }
    rest = after else panic("the number has a name")
  }
}
