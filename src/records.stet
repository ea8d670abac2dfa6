// Stores names end to end in pages, each with a number and a note that are the caller's.
import masks

// Names are compared a vector at a time, so this many bytes have to be there after each one.
pub const slack = 32

// Where a record is: its page, and then its offset in 15 bits. No record is at 0.
pub type Place = u32

pub const vacant: Place = 0
const page_bits = 15
pub const page_bytes = 1 << page_bits

// A record is a number, a note, a name, and a byte that's never in UTF-8.
const header_bytes = 8
pub const terminator: u8 = 0xff

// What a record holds, for proofs.
pub spec data Record { place: Place, number: u32, note: u32, name: List<u8> }

pub type Records {
  pages: List<List<u8>> = [[]],  // Pages, unlike one long list, have no spare room to speak of.
  used: Size = 0,                // How much of the last page is taken.
  pub readonly list: ProofOnly<List<Record>> = proof_only([]),
}
  // The pages hold the list's records, in order, with no gaps or overlaps and nothing else.
  claim @pages.size > 0 and @pages[0].size == 0
  claim every record in @list {
    record.page() < @pages.size and record.is_in(@pages[record.page()])
  }
  claim every j in 0..@list.size {
    every i in 0..j { @list[i].is_before(@list[j]) }
  }
  claim every i, record in @list {
    (record.page() == page_before(@list, i) and record.start() == end_before(@list, i) and i > 0)
      or (record.page() == page_before(@list, i) + 1
        and record.start() == 0
        and is_blank(@pages[record.page() - 1], end_before(@list, i)))
  }
  claim page_before(@list, @list.size) == @pages.size - 1 and end_before(@list, @list.size) == @used
  claim is_blank(@pages[@pages.size - 1], @used)

spec fn Record.page(self) -> Int { page_of(@place) }

spec fn Record.start(self) -> Int { offset_of(@place) }

spec fn Record.end(self) -> Int { @start() + header_bytes + @name.size + 1 }

spec fn Record.is_in(self, page: [u8]) -> Bool {
  @end() + slack <= page.size
    and word_at(page, @start()) == @number
    and word_at(page, @start() + 4) == @note
    and page[@end() - 1] == terminator
    and every at in @start() + header_bytes..@end() - 1 {
      page[at] == @name[at - @start() - header_bytes] and page[at] != terminator
    }
}

spec fn word_at(page: [u8], at: Int) -> Int {
  require 0 <= at, at + 4 <= page.size

  Int(page[at])
    + 0x100 * Int(page[at + 1])
    + 0x1_0000 * Int(page[at + 2])
    + 0x100_0000 * Int(page[at + 3])
}

spec fn Record.is_before(self, later: Record) -> Bool {
  @page() < later.page() or (@page() == later.page() and @end() <= later.start())
}

// These two say where the records before position `i` end.
spec fn page_before(list: [Record], i: Int) -> Int {
  if 0 < i <= list.size { list[i - 1].page() } else { 0 }
}

spec fn end_before(list: [Record], i: Int) -> Int {
  if 0 < i <= list.size { list[i - 1].end() } else { 0 }
}

spec fn is_blank(page: [u8], from: Int) -> Bool {
  every at in 0..page.size { at < from or page[at] == 0 }
}

pub spec fn Records.has(self, place: Place) -> Bool {
  any record in @list { record.place == place }
}

pub spec fn Records.has_places_of(self, earlier: Records) -> Bool {
  every i, record in earlier.list { i < @list.size and @list[i].place == record.place }
}

// Where the record at a place is in the list.
pub spec fn Records.position(self, place: Place) -> Int {
  opaque

  claim if @has(place) {
    0 <= result < @list.size and @list[result].place == place and place != vacant
  }

  claim every i, record in @list {
    if record.place == place { result == i }
  }

  @list.find_where(record => record.place == place) else -1
}

pub fn Records.new() -> Records { Records {} }

inline fn page_of(place: Place) -> Int { Int(place >> page_bits) }

inline fn offset_of(place: Place) -> Int { Int(place) % page_bytes }

// `size` is that of the name.
pub inline fn Records.prefetch(self, place: Place, size: Size) {
  page = @pages[page_of(place)]
  page.prefetch(offset_of(place))
  page.prefetch(offset_of(place) + header_bytes + max(size, slack))
}

// Says whether the name at a place is the first `size` bytes of `text`.
pub inline fn Records.is_at(self, place: Place, text: [u8], size: Size) -> Bool {
  claim if place == vacant { not result }
  claim if @has(place) and size <= text.size and not text[..size].has(terminator) {
    result == (@list[@position(place)].name == text[..size])
  }

  page = @pages[page_of(place)]
  start = offset_of(place) + header_bytes
  start + size + slack <= page.size
    and page[start + size] == terminator
    and are_same(page[start..], text, size)
}

pub inline fn Records.number_at(self, place: Place) -> u32 {
  claim if @has(place) { result == @list[@position(place)].number }

  @pages[page_of(place)].load_le32(offset_of(place))
}

pub inline fn Records.note_at(self, place: Place) -> u32 {
  claim if @has(place) { result == @list[@position(place)].note }

  @pages[page_of(place)].load_le32(offset_of(place) + 4)
}

pub inline fn Records.set_note(edit self, place: Place, note: u32) {
  spec i = (old self).position(place)
  proved require @has(place)
  claim @list == (old @list).with_item_at(i, Record { ..(old @list)[i], note })

  @pages[page_of(place)].store_le32(offset_of(place) + 4, note)
  @list = proof_only(@list.with_item_at(i, Record { ..@list[i], note }))
}

// Up to 64 bytes take two compares that may overlap, and no branch on the size.
inline fn are_same(a: [u8], b: [u8], size: Size) -> Bool {
  require size + slack <= a.size, size + slack <= b.size
  claim result == (a[..size] == b[..size])

  if size > 64 { return a[..size] == b[..size] }
  last = max(size - 32, 0)
  front = masks.bitmask_x32(k => a[k] != b[k])
  back = masks.bitmask_x32(k => a[last + k] != b[last + k])
  (u64(front | back) & ((u64(1) << min(size, 32)) - 1)) == 0
}

// Adds a record with a note of 0.
pub inline fn Records.add(edit self, name: [u8], number: u32) -> Place {
  require not name.has(terminator)
  claim @list == old @list + [Record { place: result, number, note: 0, name }]

  size = header_bytes + name.size + 1
  room = @pages[@pages.size - 1].size
  if @used + size + slack > room or @used >= page_bytes {
    @pages.push(List.filled(max(min(2 * room, page_bytes), size + slack), u8(0)))
    @used = 0
  }

  edit record = @pages[@pages.size - 1][@used..@used + size]
  record.store_le32(0, number)
  record[header_bytes..size - 1].copy_from(name)
  record[size - 1] = terminator

  place = Place((@pages.size - 1) * page_bytes + @used)
  @used += size
  @list = proof_only(@list + [Record { place, number, note: 0, name }])
  place
}

// Returns each note that isn't 0, and the number of its record.
pub simd fn Records.notes(self) -> (List<u32>, List<u32>) {
  claim result.0 == @list.filter(record => record.note != 0).map(record => record.note)
  claim result.1 == @list.filter(record => record.note != 0).map(record => record.number)

  var notes = List<u32>(), numbers = List<u32>()
  spec var done = 0
  for page_number, page in @pages {
    invariant notes == @list[..done].filter(record => record.note != 0).map(record => record.note)
    invariant numbers
      == @list[..done].filter(record => record.note != 0).map(record => record.number)
    invariant page_before(@list, done) == max(page_number - 1, 0)
    invariant done == @list.size or @list[done].page() == max(page_number, 1)

    var at: Size = 0
    while record_size(page, at) is some(size) {
      invariant notes == @list[..done].filter(record => record.note != 0).map(record => record.note)
      invariant numbers
        == @list[..done].filter(record => record.note != 0).map(record => record.number)
      invariant if at == 0 and page_number > 0 {
        done < @list.size and @list[done].page() == page_number and @list[done].start() == 0
      } else {
        page_before(@list, done) == page_number and end_before(@list, done) == at
      }

      prove done < @list.size and @list[done].page() == page_number and @list[done].start() == at
      prove @list[done].end() == at + size
      if page.load_le32(at + 4) != 0 {
        notes.push(page.load_le32(at + 4))
        numbers.push(page.load_le32(at))
      }

      at += size
      spec done += 1
    }
  }

  (notes, numbers)
}

// Returns none after a page's last record, where there are only zeros.
inline fn record_size(page: [u8], at: Size) -> Size? {
  claim if result is some(size) {
    size > header_bytes and page.get(at + size - 1) == terminator
  }

  claim every i in at + header_bytes..page.size {
    if page[i] == terminator { result is some(size) and at + size - 1 <= i }
  }

  name = try page.slice(at + header_bytes, page.size)
  if name.size >= 64 {
    ends = masks.bitmask_x64(k => name[k] == terminator)
    if ends != 0 { return header_bytes + masks.first_set_bit(ends) + 1 }
  }

  header_bytes + (try name.find(terminator)) + 1
}

// Returns the name that has a number, if the names were added in the order of their numbers.
pub fn Records.name_of(self, number: Int) -> Str {
  var rest = @pages[@pages[1..].partition_point(page => page.load_le32(0) <= number)][..]
  loop {
    (name, after) = rest[header_bytes..].cut(terminator)
    if rest.load_le32(0) == number { return name.utf8() else panic("only text is added") }
    rest = after else panic("the number has a name")
  }
}

// Returns the name that has each number below `count`, or an empty one if there's none.
pub fn Records.names(self, count: Size) -> List<Str> {
  var names = List<Str>.filled(count, "")
  for page in @pages {
    var at: Size = 0
    while record_size(page, at) is some(size) {
      name = page[at + header_bytes..at + size - 1]
      names[page.load_le32(at)] = name.utf8() else panic("only text is added")
      at += size
    }
  }

  names
}
