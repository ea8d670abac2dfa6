// Stores a ledger's entries, nearly all of them in six bytes each.
import ./calendar { When }
import ./money { Cents }

// The sum of one or more of a donor's gifts and refunds. `donor` is a position in the ledger, and
// `campaign` is one in the books.
pub data Entry { cents: Cents, when: When, donor: u32, campaign: u32 }

// All of an entry but its donor. From the low end, it has 2 bits that are left for the donor, 2 for
// `when`, 8 for the campaign and 20 for the amount.
pub type Gift = u32

const amount_limit = 1 << 19
const campaign_limit = 1 << 8
pub const donor_limit = 1 << 18

// Says whether a Gift has room for these.
pub inline fn is_small(cents: Int, campaign: u32) -> Bool {
  (-amount_limit <= cents) & (cents < amount_limit) & (campaign < campaign_limit)
}

// The result means nothing unless `is_small`.
pub inline fn pack(cents: i32, when_number: u32, campaign: u32) -> Gift {
  (u32.wrap(cents) <<% 12) | (campaign <<% 4) | (when_number <<% 2)
}

pub fn gift_of(cents: Int, when: When, campaign: u32) -> Gift {
  require is_small(cents, campaign)

  pack(i32(cents), u32(Int(when)), campaign)
}

// A Gift that stands for none.
pub const no_gift: Gift = 0

// Says whether two gifts are for the same span and campaign, and a Gift has room for their sum.
pub inline fn can_merge(a: Gift, b: Gift) -> Bool {
  (((a ^ b) & 0xfff) == 0) & is_small(Int(i32.wrap(a) >> 12) + Int(i32.wrap(b) >> 12), 0)
}

pub inline fn merge(a: Gift, b: Gift) -> Gift { a +% (b & 0xffff_f000) }

pub inline fn when_of(gift: Gift) -> When { When.all[Int((gift >> 2) & 3)] }

pub inline fn entry_of(gift: Gift, donor: u32) -> Entry {
  Entry { cents: i32.wrap(gift) >> 12, when: when_of(gift), donor, campaign: (gift >> 4) & 0xff }
}

const page_entries = 1024

// A donor's low 16 bits are in `donors`, and the other two are in the gift.
data Page { gifts: [Gift; page_entries], donors: [u16; page_entries] }

// The small entries come first. Pages, unlike one long list, are never copied as they grow.
pub type Entries { pages: List<Box<Page>> = [], small_count: Size = 0, large: List<Entry> = [] }
  where pages.size == (small_count + page_entries - 1) / page_entries

pub fn Entries.new() -> Entries { Entries {} }

pub fn Entries.count(self) -> Int { @small_count + @large.size }

pub inline fn Entries.at(self, at: Int) -> Entry {
  require 0 <= at < @count()
  claim never panics

  if at >= @small_count { return @large[at - @small_count] }
  page = @pages[at / page_entries]
  gift = page.gifts[at % page_entries]
  entry_of(gift, ((gift & 3) << 16) | page.donors[at % page_entries])
}

// The same as `list`, for proofs, which can't count on code having the memory to make a list.
pub spec fn Entries.items(self) -> [Entry] {
  opaque

  claim result.size == @count()
  claim every at, entry in result { entry == @at(at) }

  range_list(0, @count()).map(at => @at(at))
}

pub fn Entries.list(self) -> List<Entry> {
  claim never panics
  claim result.size == @count()
  claim every at, entry in result { entry == @at(at) }

  List.filled_by(@count(), at => @at(at))
}

pub fn Entries.push(edit self, entry: Entry) {
  if is_small(entry.cents, entry.campaign) and entry.donor < donor_limit {
    @extend([gift_of(entry.cents, entry.when, entry.campaign)], [entry.donor])
  } else {
    @large.push(entry)
  }
}

// Adds an entry for each gift. Each donor has to be below `donor_limit`.
pub simd fn Entries.extend(edit self, gifts: [Gift], donors: [u32]) {
  require donors.size == gifts.size

  var done: Size = 0
  while done < gifts.size {
    used = @small_count % page_entries
    count = min(gifts.size - done, page_entries - used)
    if used == 0 {
      @pages.push(Box.of(Page { gifts: [0; page_entries], donors: [0; page_entries] }))
    }

    @small_count += count

    edit page = @pages[@pages.size - 1]
    for k in 0..count {
      page.gifts[used + k] = gifts[done + k] | (donors[done + k] >> 16)
      page.donors[used + k] = u16.wrap(donors[done + k])
    }

    done += count
  }
}
