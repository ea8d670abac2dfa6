// A hash table of donors' names, laid out so that a lookup reads memory just twice, and so that a
// caller with a batch of names can have both reads fetched ahead.
import masks
import ./records { Place, Records, vacant }

// A bucket fills one cache line. It's used from the front, and overflows into the next.
const bucket_size = 8

data Bucket { hashes: [u32; bucket_size], places: [Place; bucket_size] }

const empty_bucket = Bucket { hashes: [0; bucket_size], places: [vacant; bucket_size] }

pub type Numbering {
  buckets: List<Bucket> = [empty_bucket],  // At most three quarters full, so every search ends.
  count: Size = 0,
  pub readonly records: Records = Records(),
}

pub fn Numbering.new() -> Numbering { Numbering {} }

inline fn Numbering.home(self, hash: u32) -> Int { Int(hash) & (@buckets.size - 1) }

inline fn Bucket.matches(self, hash: u32) -> u64 {
  var found: u32 = 0
  for k in 0..bucket_size {
    found |= if @hashes[k] == hash { u32(1) << k } else { 0 }
  }

  found
}

inline fn Bucket.is_full(self) -> Bool { @places[bucket_size - 1] != vacant }

pub inline fn Numbering.prefetch_bucket(self, hash: u32) { @buckets.prefetch(@home(hash)) }

// Returns the place of the record that most likely has this hash, and starts to fetch it.
pub inline fn Numbering.prefetch_record(self, hash: u32, size: Size) -> Place {
  bucket = @buckets[@home(hash)]
  if bucket.matches(hash) == 0 {
    if bucket.is_full() { @buckets.prefetch(@home(hash) + 1) }
    return vacant
  }

  place = bucket.places[masks.first_set_bit(bucket.matches(hash))]
  @records.prefetch(place, size)
  place
}

pub inline fn Numbering.set_note(edit self, place: Place, note: u32) {
  @records.set_note(place, note)
}

// Returns the place of the name in the first `size` bytes of `text`.
pub inline fn Numbering.find(self, text: [u8], size: Size, hash: u32) -> Place? {
  var at = @home(hash)
  loop {
    bucket = @buckets[at]
    var matches = bucket.matches(hash)
    while matches != 0 {
      place = bucket.places[masks.first_set_bit(matches)]
      if @records.is_at(place, text, size) { return place }
      matches = masks.clear_first_set_bit(matches)
    }

    if not bucket.is_full() { return none }
    at = (at + 1) & (@buckets.size - 1)
  }
}

// Adds a name that isn't there yet, with a note of 0.
pub simd fn Numbering.add(edit self, name: [u8], hash: u32, number: u32) -> Place {
  @count += 1
  if 4 * @count > 3 * bucket_size * @buckets.size { @grow() }
  place = @records.add(name, number)
  @put(hash, place)
  place
}

inline fn Numbering.put(edit self, hash: u32, place: Place) {
  var at = @home(hash)
  while @buckets[at].is_full() { at = (at + 1) & (@buckets.size - 1) }

  edit bucket = @buckets[at]
  var taken: u32 = 0
  for k in 0..bucket_size {
    taken |= if bucket.places[k] != vacant { u32(1) << k } else { 0 }
  }

  bucket.hashes[taken.count_ones()] = hash
  bucket.places[taken.count_ones()] = place
}

simd fn Numbering.grow(edit self) {
  size = 2 * @buckets.size
  for bucket in replace(edit @buckets, List.filled(size, empty_bucket)) {
    for k, place in bucket.places {
      if place != vacant { @put(bucket.hashes[k], place) }
    }
  }
}

// Frees the table, so that nothing more can be found or added. The records stay.
pub fn Numbering.close(edit self) { @buckets = [empty_bucket] }
