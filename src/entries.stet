// Stores a ledger's entries, nearly all of them in six bytes each.
import ./calendar { When }
import ./money { Cents }

// The sum of one or more of a donor's gifts and refunds. `donor` is a position in the ledger, and
// `campaign` is one in the books.
pub data Entry { cents: Cents, when: When, donor: u32, campaign: u32 }

// All of an entry but its donor. From the low end, it has a bit that's clear, 3 for `when`, 8 for
// the campaign and 20 for the amount.
pub type Gift = u32

// The first bit of `when` is set unless that's `before`, and the other two then say which it is. A
// page never has a gift from before, so it can use the two low bits for the donor.
const kept_bit: Gift = 2

const amount_limit = 1 << 19
const campaign_limit = 1 << 8
pub const donor_limit = 1 << 18

// Says whether a Gift has room for these.
pub inline fn is_small(cents: Int, campaign: u32) -> Bool {
  (-amount_limit <= cents) & (cents < amount_limit) & (campaign < campaign_limit)
}

// A Gift with these contents, and no bits of a donor's.
pub spec fn is_gift_of(gift: Gift, cents: Int, when: When, campaign: u32) -> Bool {
  (gift & 1) == 0
    and cents_of(gift) == cents
    and when_of(gift) == when
    and campaign_of(gift) == campaign
}

// The result means nothing unless `is_small`.
pub inline fn pack(cents: i32, when_number: u32, campaign: u32) -> Gift {
  claim if is_small(cents, campaign) and When.all.get(when_number) is some(when) {
    is_gift_of(result, cents, when, campaign)
  }

  when_bits = if when_number == Int(When.before) { 0 } else { ((when_number - 1) <<% 2) | kept_bit }
  (u32.wrap(cents) <<% 12) | (campaign <<% 4) | when_bits
}

pub fn gift_of(cents: Int, when: When, campaign: u32) -> Gift {
  require is_small(cents, campaign)
  claim is_gift_of(result, cents, when, campaign)

  pack(i32(cents), u32(Int(when)), campaign)
}

// A Gift that stands for none.
pub const no_gift: Gift = 0

// Says whether two gifts are for the same span and campaign, and a Gift has room for their sum.
pub inline fn can_merge(a: Gift, b: Gift) -> Bool {
  claim if result {
    when_of(a) == when_of(b) and campaign_of(a) == campaign_of(b)
  }

  (((a ^ b) & 0xfff) == 0) & is_small(Int(cents_of(a)) + Int(cents_of(b)), 0)
}

pub inline fn merge(a: Gift, b: Gift) -> Gift {
  claim if can_merge(a, b) and (b & 1) == 0 {
    is_gift_of(result, cents_of(a) + cents_of(b), when_of(b), campaign_of(b))
  }

  a +% (b & 0xffff_f000)
}

inline fn cents_of(gift: Gift) -> i32 { i32.wrap(gift) >> 12 }

pub inline fn when_of(gift: Gift) -> When {
  if (gift & kept_bit) == 0 { :before } else { When.all[1 + Int((gift >> 2) & 3)] }
}

inline fn campaign_of(gift: Gift) -> u32 { (gift >> 4) & 0xff }

pub inline fn entry_of(gift: Gift, donor: u32) -> Entry {
  Entry { cents: cents_of(gift), when: when_of(gift), donor, campaign: campaign_of(gift) }
}

const page_entries = 1024

// A donor's low 16 bits are in `donors`, and the other two are in the gift.
data Page { gifts: [Gift; page_entries], donors: [u16; page_entries] }

inline fn Page.at(self, at: Int) -> Entry {
  require 0 <= at < page_entries

  stored_entry(@gifts[at], @donors[at])
}

inline fn stored_entry(gift: Gift, donor: u16) -> Entry {
  entry_of(gift | kept_bit, ((gift & 3) << 16) | donor)
}

// The small entries come first. Pages, unlike one long list, are never copied as they grow.
pub type Entries { pages: List<Box<Page>> = [], small_count: Size = 0, large: List<Entry> = [] }
  where pages.size == (small_count + page_entries - 1) / page_entries

pub fn Entries.new() -> Entries { Entries {} }

pub fn Entries.count(self) -> Int { @small_count + @large.size }

pub inline fn Entries.at(self, at: Int) -> Entry {
  require 0 <= at < @count()
  claim never panics

  if at >= @small_count { return @large[at - @small_count] }
  @pages[at / page_entries].at(at % page_entries)
}

// All the entries, for proofs, which can't count on code having the memory to make a list.
pub spec fn Entries.items(self) -> [Entry] {
  opaque

  claim result.size == @count()
  claim every at, entry in result { entry == @at(at) }

  range_list(0, @count()).map(at => @at(at))
}

// Only tests call this. The program reads the entries in place with `at`, which takes no more
// memory.
pub fn Entries.list(self) -> List<Entry> {
  claim never panics
  claim result.size == @count()
  claim every at, entry in result { entry == @at(at) }

  List.filled_by(@count(), at => @at(at))
}

pub fn Entries.push(edit self, entry: Entry) {
  claim is_permutation(@items(), (old self).items() + [entry])

  if is_small(entry.cents, entry.campaign) and entry.donor < donor_limit and entry.when != :before {
    @extend([gift_of(entry.cents, entry.when, entry.campaign)], [entry.donor])
  } else {
    @large.push(entry)
  }
}

// Says whether a page has room for both a gift and its donor.
pub spec fn fits(gift: Gift, donor: u32) -> Bool { (gift & 3) == kept_bit and donor < donor_limit }

pub spec fn can_store(gifts: [Gift], donors: [u32]) -> Bool {
  donors.size == gifts.size and every at, gift in gifts { fits(gift, donors[at]) }
}

pub spec fn entries_of(gifts: [Gift], donors: [u32]) -> [Entry] {
  opaque

  claim result.size == gifts.size
  claim every at, entry in result { entry == entry_of(gifts[at], donors.get(at) else 0) }

  range_list(0, gifts.size).map(at => entry_of(gifts[at], donors.get(at) else 0))
}

// Adds an entry for each gift.
pub simd fn Entries.extend(edit self, gifts: [Gift], donors: [u32]) {
  require donors.size == gifts.size
  claim if can_store(gifts, donors) {
    is_permutation(@items(), (old self).items() + entries_of(gifts, donors))
  }

  spec before = self
  spec wanted = @items()[..@small_count] + entries_of(gifts, donors)
  var done: Size = 0
  while done < gifts.size {
    invariant done <= gifts.size and @small_count == before.small_count + done
    invariant if can_store(gifts, donors) {
      every at in 0..@small_count {
        @pages[at / page_entries].at(at % page_entries) == wanted[at]
      }
    }

    used = @small_count % page_entries
    count = min(gifts.size - done, page_entries - used)
    if used == 0 {
      @pages.push(Box.of(Page { gifts: [0; page_entries], donors: [0; page_entries] }))
    }

    @small_count += count

    edit page = @pages[@pages.size - 1]
    page.write(used, gifts[done..done + count], donors[done..done + count])
    done += count
  }

  prove if can_store(gifts, donors) { @items() == wanted + @large }
  prove before.items() == before.items()[..before.small_count] + @large
}

inline fn Page.write(edit self, start: Size, gifts: [Gift], donors: [u32]) {
  require donors.size == gifts.size, start + gifts.size <= page_entries
  claim every at in 0..start { @at(at) == (old self).at(at) }
  claim if can_store(gifts, donors) {
    every at in start..start + gifts.size {
      @at(at) == entry_of(gifts[at - start], donors[at - start])
    }
  }

  for k in 0..gifts.size {
    invariant if can_store(gifts, donors) {
      every at in start..start + k { @at(at) == entry_of(gifts[at - start], donors[at - start]) }
    }

    @gifts[start + k] = (gifts[k] & ~kept_bit) | (donors[k] >> 16)
    @donors[start + k] = u16.wrap(donors[k])
  }
}
