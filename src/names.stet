// A hash table of donors' names, laid out so that a lookup reads memory just twice, and so that a
// caller with a batch of names can have both reads fetched ahead.
import masks

// Names are compared a vector at a time, so this many bytes have to be there after each one.
pub const slack = 32

// A bucket fills one cache line. It's used from the front, and overflows into the next.
const bucket_size = 8

data Bucket { hashes: [u32; bucket_size], places: [Place; bucket_size] }

// Where a record is: its page, and then its offset in 15 bits. No record is at 0.
pub type Place = u32

const vacant: Place = 0
const page_bits = 15
const page_bytes = 1 << page_bits

// A record is a number, a note, a name, and a byte that's never in UTF-8. The note is the caller's.
const header_bytes = 8
const terminator: u8 = 0xff

const empty_bucket = Bucket { hashes: [0; bucket_size], places: [vacant; bucket_size] }

pub type Numbering {
  buckets: List<Bucket> = [empty_bucket],  // At most three quarters full, so every search ends.
  count: Size = 0,
  pages: List<List<u8>> = [[]],  // Pages, unlike one long list, have no spare room to speak of.
  used: Size = 0,                // How much of the last page is taken.
}

pub fn Numbering.new() -> Numbering { Numbering {} }

inline fn Numbering.home(self, hash: u32) -> Int { Int(hash) & (@buckets.size - 1) }

inline fn Bucket.matches(self, hash: u32) -> u64 {
  var found: u32 = 0
  for k in 0..bucket_size {
    found |= if @hashes[k] == hash { u32(1) << k } else { 0 }
  }

  found
}

inline fn Bucket.is_full(self) -> Bool { @places[bucket_size - 1] != vacant }

inline fn page_of(place: Place) -> Int { Int(place >> page_bits) }

inline fn offset_of(place: Place) -> Int { Int(place) % page_bytes }

pub inline fn Numbering.prefetch_bucket(self, hash: u32) { @buckets.prefetch(@home(hash)) }

// Returns the place of the record that most likely has this hash, and starts to fetch it.
pub inline fn Numbering.prefetch_record(self, hash: u32, size: Size) -> Place {
  bucket = @buckets[@home(hash)]
  if bucket.matches(hash) == 0 {
    if bucket.is_full() { @buckets.prefetch(@home(hash) + 1) }
    return vacant
  }

  place = bucket.places[masks.first_set_bit(bucket.matches(hash))]
  page = @pages[page_of(place)]
  page.prefetch(offset_of(place))
  page.prefetch(offset_of(place) + header_bytes + max(size, slack))
  place
}

// Says whether the name at a place is the first `size` bytes of `text`.
pub inline fn Numbering.is_at(self, place: Place, text: [u8], size: Size) -> Bool {
  page = @pages[page_of(place)]
  start = offset_of(place) + header_bytes
  start + size + slack <= page.size
    and page[start + size] == terminator
    and are_same(page[start..], text, size)
}

pub inline fn Numbering.number_at(self, place: Place) -> u32 {
  @pages[page_of(place)].load_le32(offset_of(place))
}

pub inline fn Numbering.note_at(self, place: Place) -> u32 {
  @pages[page_of(place)].load_le32(offset_of(place) + 4)
}

pub inline fn Numbering.set_note(edit self, place: Place, note: u32) {
  @pages[page_of(place)].store_le32(offset_of(place) + 4, note)
}

// Up to 64 bytes take two compares that may overlap, and no branch on the size.
inline fn are_same(a: [u8], b: [u8], size: Size) -> Bool {
  require size + slack <= a.size, size + slack <= b.size

  if size > 64 { return a[..size] == b[..size] }
  last = max(size - 32, 0)
  front = masks.bitmask_x32(k => a[k] != b[k])
  back = masks.bitmask_x32(k => a[last + k] != b[last + k])
  (u64(front | back) & ((u64(1) << min(size, 32)) - 1)) == 0
}

// Returns the place of the name in the first `size` bytes of `text`.
pub inline fn Numbering.find(self, text: [u8], size: Size, hash: u32) -> Place? {
  var at = @home(hash)
  loop {
    bucket = @buckets[at]
    var matches = bucket.matches(hash)
    while matches != 0 {
      place = bucket.places[masks.first_set_bit(matches)]
      if @is_at(place, text, size) { return place }
      matches = masks.clear_first_set_bit(matches)
    }

    if not bucket.is_full() { return none }
    at = (at + 1) & (@buckets.size - 1)
  }
}

// Adds a name that isn't there yet, with a note of 0.
pub simd fn Numbering.add(edit self, name: [u8], hash: u32, number: u32) -> Place {
  size = header_bytes + name.size + 1
  room = @pages[@pages.size - 1].size
  if @used + size + slack > room or @used >= page_bytes {
    @pages.push(List.filled(max(min(2 * room, page_bytes), size + slack), u8(0)))
    @used = 0
  }

  edit record = @pages[@pages.size - 1][@used..@used + size]
  record.store_le32(0, number)
  record[header_bytes..size - 1].copy_from(name)
  record[size - 1] = terminator

  @count += 1
  if 4 * @count > 3 * bucket_size * @buckets.size { @grow() }
  place = Place((@pages.size - 1) * page_bytes + @used)
  @put(hash, place)
  @used += size
  place
}

inline fn Numbering.put(edit self, hash: u32, place: Place) {
  var at = @home(hash)
  while @buckets[at].is_full() { at = (at + 1) & (@buckets.size - 1) }

  edit bucket = @buckets[at]
  var taken: u32 = 0
  for k in 0..bucket_size {
    taken |= if bucket.places[k] != vacant { u32(1) << k } else { 0 }
  }

  bucket.hashes[taken.count_ones()] = hash
  bucket.places[taken.count_ones()] = place
}

simd fn Numbering.grow(edit self) {
  size = 2 * @buckets.size
  for bucket in replace(edit @buckets, List.filled(size, empty_bucket)) {
    for k, place in bucket.places {
      if place != vacant { @put(bucket.hashes[k], place) }
    }
  }
}

// Calls `visit` with each record's number and note. It then frees the table, so that nothing but
// `name_of` works.
pub inline fn Numbering.close(edit self, visit: fn(u32, u32)) {
  @buckets = [empty_bucket]
  for page in @pages {
    var at: Size = 0
    while record_size(page, at) is some(size) {
      visit(page.load_le32(at), page.load_le32(at + 4))
      at += size
    }
  }
}

// Returns none after a page's last record, where there are only zeros.
inline fn record_size(page: [u8], at: Size) -> Size? {
  name = try page.slice(at + header_bytes, page.size)
  if name.size >= 64 {
    ends = masks.bitmask_x64(k => name[k] == terminator)
    if ends != 0 { return header_bytes + masks.first_set_bit(ends) + 1 }
  }

  header_bytes + (try name.find(terminator)) + 1
}

// Returns the name that has a number, if the names were added in the order of their numbers.
pub fn Numbering.name_of(self, number: Int) -> Str {
  var rest = @pages[@pages[1..].partition_point(page => page.load_le32(0) <= number)][..]
  loop {
    (name, after) = rest[header_bytes..].cut(terminator)
    if rest.load_le32(0) == number { return name.utf8() else panic("only text is added") }
    rest = after else panic("the number has a name")
  }
}
