// A hash table of donors' names, laid out so that a lookup reads memory just twice, and so that a
// caller with a batch of names can have both reads fetched ahead.
import masks
import ./records { Place, Record, Records, terminator, vacant }

// A bucket fills one cache line. It's used from the front, and overflows into the next.
const bucket_size = 8

data Bucket { hashes: [u32; bucket_size], places: [Place; bucket_size] }

const empty_bucket = Bucket { hashes: [0; bucket_size], places: [vacant; bucket_size] }

pub type Numbering {
  buckets: List<Bucket> = [empty_bucket],  // At most three quarters full, so every search ends.
  count: Size = 0,
  pub readonly is_open: Bool = true,
  pub readonly records: Records = Records(),
  pub readonly hashes: ProofOnly<List<u32>> = proof_only([]),  // An item for each record.
}
  claim @hashes.size == @records.list.size

  // A name that always comes with the same hash has just one record.
  claim every j in 0..@hashes.size {
    every i in 0..j {
      @records.list[i].name != @records.list[j].name or @hashes[i] != @hashes[j]
    }
  }

  // The table leads to every record, and to nothing else.
  claim is_table(@buckets)
  claim every hash: u32 {
    every place: Place {
      if has_slot(@buckets, hash, place) { @records.has(place) }
    }
  }
  claim if @is_open {
    every i, record in @records.list { has_slot(@buckets, @hashes[i], record.place) }
  }

// Each bucket that a search passes on its way to a slot is full.
spec fn is_table(buckets: [Bucket]) -> Bool {
  is_power_of_two(buckets.size)
    and (every bucket in buckets { bucket.is_packed() })
    and every at, bucket in buckets {
      every k in 0..bucket_size {
        every passed in 0..buckets.size {
          if bucket.places[k] != vacant
              and is_between(home(buckets.size, bucket.hashes[k]), passed, at) {
            buckets[passed].is_full()
          }
        }
      }
    }
}

spec fn is_power_of_two(size: Int) -> Bool { 0 < size <= 1 << 56 and (size & (size - 1)) == 0 }

// A search wraps around the table's end.
spec fn is_between(from: Int, at: Int, to: Int) -> Bool {
  if from <= to { from <= at < to } else { at >= from or at < to }
}

spec fn Bucket.is_packed(self) -> Bool {
  every k in 1..bucket_size { @places[k] == vacant or @places[k - 1] != vacant }
}

spec fn Bucket.has_slot(self, hash: u32, place: Place) -> Bool {
  place != vacant and any k in 0..bucket_size { @hashes[k] == hash and @places[k] == place }
}

spec fn has_slot(buckets: [Bucket], hash: u32, place: Place) -> Bool {
  any bucket in buckets { bucket.has_slot(hash, place) }
}

pub spec fn Numbering.has(self, name: [u8], hash: u32) -> Bool {
  any i, record in @records.list { record.name == name and @hashes[i] == hash }
}

pub fn Numbering.new() -> Numbering { Numbering {} }

inline fn home(bucket_count: Size, hash: u32) -> Int { Int(hash) & (bucket_count - 1) }

inline fn following(bucket_count: Size, at: Int) -> Int {
  claim if is_power_of_two(bucket_count) and 0 <= at < bucket_count {
    result == if at + 1 == bucket_count { 0 } else { at + 1 }
  }

  (at + 1) & (bucket_count - 1)
}

inline fn Bucket.matches(self, hash: u32) -> u64 {
  claim every k in 0..64 {
    has_bit(result, k) == (k < bucket_size and @hashes[k] == hash)
  }

  var found: u32 = 0
  for k in 0..bucket_size {
    found |= if @hashes[k] == hash { u32(1) << k } else { 0 }
  }

  found
}

inline fn Bucket.is_full(self) -> Bool { @places[bucket_size - 1] != vacant }

pub inline fn Numbering.prefetch_bucket(self, hash: u32) {
  @buckets.prefetch(home(@buckets.size, hash))
}

// Returns the place of the record that most likely has this hash, and starts to fetch it.
pub inline fn Numbering.prefetch_record(self, hash: u32, size: Size) -> Place {
  claim result == vacant or @records.has(result)

  bucket = @buckets[home(@buckets.size, hash)]
  if bucket.matches(hash) == 0 {
    if bucket.is_full() { @buckets.prefetch(home(@buckets.size, hash) + 1) }
    return vacant
  }

  place = bucket.places[masks.first_set_bit(bucket.matches(hash))]
  prove place == vacant or has_slot(@buckets, hash, place)
  @records.prefetch(place, size)
  place
}

pub inline fn Numbering.set_note(edit self, place: Place, note: u32) {
  spec i = (old @records).position(place)
  proved require @records.has(place)
  claim @records.list
    == (old @records.list).with_item_at(i, Record { ..(old @records.list)[i], note })

  @records.set_note(place, note)
}

// Returns the place of the name in the first `size` bytes of `text`.
pub inline fn Numbering.find(self, text: [u8], size: Size, hash: u32) -> Place? {
  spec is_text = size <= text.size and not text[..size].has(terminator)
  claim if result is some(place) { @records.has(place) }
  claim if is_text and result is some(place) {
    @records.list[@records.position(place)].name == text[..size]
  }

  claim if is_text and @is_open and result is none { not @has(text[..size], hash) }

  var at = home(@buckets.size, hash)
  loop {
    invariant every passed, bucket in @buckets {
      if is_text and is_between(home(@buckets.size, hash), passed, at) {
        bucket.lacks(@records, text[..size], hash, bucket_size)
      }
    }

    bucket = @buckets[at]
    var matches = bucket.matches(hash)
    spec var tried = 0
    while matches != 0 {
      invariant every k in 0..64 {
        has_bit(matches, k) == (tried <= k < bucket_size and bucket.hashes[k] == hash)
      }

      invariant if is_text { bucket.lacks(@records, text[..size], hash, tried) }

      place = bucket.places[masks.first_set_bit(matches)]
      prove place == vacant or has_slot(@buckets, hash, place)
      if @records.is_at(place, text, size) { return place }
      spec tried = masks.first_set_bit(matches) + 1
      matches = masks.clear_first_set_bit(matches)
    }

    prove if is_text { bucket.lacks(@records, text[..size], hash, bucket_size) }
    if not bucket.is_full() { return none }
    at = following(@buckets.size, at)
  }
}

// None of the bucket's first `count` slots leads from this hash to this name.
spec fn Bucket.lacks(self, records: Records, name: [u8], hash: u32, count: Int) -> Bool {
  every k in 0..bucket_size {
    if k < count and @hashes[k] == hash and records.has(@places[k]) {
      records.list[records.position(@places[k])].name != name
    }
  }
}

// Adds a name that isn't there yet, with a note of 0.
pub simd fn Numbering.add(edit self, name: [u8], hash: u32, number: u32) -> Place {
  require @is_open
  proved require if @is_open and not name.has(terminator) { not @has(name, hash) }
  claim @records.list == old @records.list + [Record { place: result, number, note: 0, name }]
  claim @hashes == old @hashes + [hash]

  @count += 1
  if 4 * @count > 3 * bucket_size * @buckets.size { @buckets = doubled(@buckets) }
  place = @records.add(name, number)
  put(edit @buckets, hash, place)
  @hashes = proof_only(@hashes + [hash])
  place
}

inline fn put(edit buckets: [Bucket], hash: u32, place: Place) {
  proved require is_table(buckets), place != vacant
  claim is_table(buckets)
  claim every any_hash: u32 {
    every any_place: Place {
      has_slot(buckets, any_hash, any_place)
        == (has_slot(old buckets, any_hash, any_place) or (any_hash == hash and any_place == place))
    }
  }

  var at = home(buckets.size, hash)
  while buckets[at].is_full() {
    invariant every passed in 0..buckets.size {
      if is_between(home(buckets.size, hash), passed, at) { buckets[passed].is_full() }
    }

    at = following(buckets.size, at)
  }

  edit bucket = buckets[at]
  free = bucket.first_free()
  bucket.hashes[free] = hash
  bucket.places[free] = place
}

inline fn Bucket.first_free(self) -> Int {
  claim if @is_packed() {
    every k in 0..bucket_size { (@places[k] != vacant) == (k < result) }
  }

  var taken: u32 = 0
  for k in 0..bucket_size {
    taken |= if @places[k] != vacant { u32(1) << k } else { 0 }
  }

  taken.count_ones()
}

simd fn doubled(buckets: [Bucket]) -> List<Bucket> {
  proved require is_table(buckets)
  claim is_table(result)
  claim every hash: u32 {
    every place: Place {
      has_slot(result, hash, place) == has_slot(buckets, hash, place)
    }
  }

  var larger = List.filled(2 * buckets.size, empty_bucket)
  for at, bucket in buckets {
    for k, place in bucket.places {
      invariant every hash: u32 {
        every other: Place {
          has_slot(larger, hash, other)
            == (has_slot(buckets[..at], hash, other)
              or (other != vacant
                and any i in 0..k { bucket.hashes[i] == hash and bucket.places[i] == other }))
        }
      }

      if place != vacant { put(edit larger, bucket.hashes[k], place) }
    }
  }

  larger
}

// Frees the table, so that nothing more can be found or added. The records stay.
pub fn Numbering.close(edit self) {
  claim not @is_open

  (@buckets, @is_open) = ([empty_bucket], false)
}
