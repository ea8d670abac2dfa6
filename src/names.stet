// Gives each distinct name a number, in order of appearance.
//
// With a million donors, a Map spends most of the run waiting for memory. This table takes a batch
// of names at a time, so that it can fetch what a lookup needs while it does the ones before.
import xxh

// A list of names, packed end to end.
pub type Names { bytes: List<u8> = [], ends: List<Size> = [] }

pub fn Names.new() -> Names { Names {} }

pub fn Names.count(self) -> Size { @ends.size }

fn Names.start(self, at: Int) -> Size {
  if at == 0 { 0 } else { @ends[at - 1] }
}

fn Names.bytes_at(self, at: Int) -> [u8] { @bytes[@start(at)..@ends[at]] }

pub fn Names.at(self, at: Int) -> Str { @bytes_at(at).utf8() else panic("only text is pushed") }

pub fn Names.is_blank(self, at: Int) -> Bool { @start(at) == @ends[at] }

fn Names.push(edit self, name: [u8]) {
  @bytes.extend(name)
  @ends.push(@bytes.size)
}

// Names that are waiting for their numbers.
pub type Keys { names: Names = Names(), hashes: List<u32> = [] } where hashes.size == names.count()

pub fn Keys.new() -> Keys { Keys {} }

pub fn Keys.push(edit self, name: Str) {
  @names.push(name)
  @hashes.push(u32.wrap(xxh.xxh64(name)))
}

const vacant = u32.max_value()

data Slot { hash: u32 = 0, number: u32 = vacant }

// An open-addressed hash table, which is kept at most half full so that every search ends.
pub type Numbering { pub readonly names: Names = Names(), slots: List<Slot> = [Slot {}] }

pub fn Numbering.new() -> Numbering { Numbering {} }

// How many lookups it takes for a prefetch to arrive.
const lead = 8

// Returns each key's number, which is its position in `names`. A blank name is never the same as
// another, so it gets a new number each time.
pub fn Numbering.number_all(edit self, keys: Keys) -> List<u32> {
  @make_room(@names.count() + keys.hashes.size)
  var numbers = List<u32>()
  for at, hash in keys.hashes {
    // A lookup reads a slot, then where that slot's name starts, and then the name.
    if keys.hashes.get(at + 3 * lead) is some(coming) { @slots.prefetch(@home(coming)) }
    if @likely_number(keys, at + 2 * lead) is some(number) { @names.ends.prefetch(number) }
    if @likely_number(keys, at + lead) is some(number) {
      @names.bytes.prefetch(@names.start(number))
    }

    numbers.push(@number_one(keys.names.bytes_at(at), hash))
  }

  numbers
}

fn Numbering.home(self, hash: u32) -> Int { Int(hash) & (@slots.size - 1) }

fn Numbering.after(self, place: Int) -> Int { (place + 1) & (@slots.size - 1) }

// Returns the first place from `start` on that has this hash or is vacant.
fn Numbering.probe(self, start: Int, hash: u32) -> Int {
  var place = start
  while @slots[place].number != vacant and @slots[place].hash != hash { place = @after(place) }
  place
}

fn Numbering.likely_number(self, keys: Keys, at: Int) -> u32? {
  hash = try keys.hashes.get(at)
  number = @slots[@probe(@home(hash), hash)].number
  if number == vacant { none } else { number }
}

fn Numbering.number_one(edit self, name: [u8], hash: u32) -> u32 {
  var place = @probe(@home(hash), hash)
  while @slots[place].number != vacant {
    if @names.bytes_at(@slots[place].number) == name { return @slots[place].number }
    place = @probe(@after(place), hash)
  }

  number = u32(@names.count())
  @names.push(name)
  if not name.is_empty() { @slots[place] = Slot { hash, number } }
  number
}

fn Numbering.make_room(edit self, count: Size) {
  var size = @slots.size
  while size < 2 * count { size *= 2 }
  if size == @slots.size { return }

  for slot in replace(edit @slots, List.filled(size, Slot {})) {
    if slot.number == vacant { continue }
    var place = @home(slot.hash)
    while @slots[place].number != vacant { place = @after(place) }
    @slots[place] = slot
  }
}
