// Reads a few hundred of a window's rows into columns.
import masks
import cpu/simd512
import ./calendar { Calendar, When }
import ./columns { Cell, Column, RowCount, ShortCents, Word, block_rows, odd, text_of }
import ./coverage { Coverage, after_all }
import ./entries { Gift, is_gift_of, is_small, pack }
import ./hashing { hashed }
import ./money { signed_cents, written_cents }
import ./period { Day, written_day }
import ./plain_reader { Layout }
import ./window { Window }

// A row whose `cents` is 0 doesn't count. That includes the odd ones.
pub data Block {
  first_row: Size = 0,
  count: RowCount = 1,
  days: Column<u32> = [0; block_rows],
  cents: Column<ShortCents> = [0; block_rows],
  donors: Column<Cell> = [0; block_rows],
  donor_hashes: Column<u32> = [0; block_rows],
  campaigns: Column<Cell> = [0; block_rows],  // As they're written, with any quotes or spaces.
  campaign_numbers: Column<u32> = [0; block_rows],
  gifts: Column<Gift> = [0; block_rows],
  scratch: Column<Cell> = [0; block_rows],
}

// Where the marks say that one of a window's cells is.
spec fn cell_at(window: Window, layout: Layout, row: Int, column: Int) -> Cell {
  opaque

  cell = columns.cell_after(window, row * layout.cell_count + column)
  is_last = column == layout.cell_count - 1
  if is_last and window.counts.has_returns { columns.without_return(window, cell) } else { cell }
}

// A row's amount, with the sign that its type gives it.
spec fn cents_at(window: Window, layout: Layout, row: Int) -> Int? {
  cents = try written_cents(text_of(window, cell_at(window, layout, row, layout.amount)))
  column = layout.kind else return cents
  signed_cents(cents, text_of(window, cell_at(window, layout, row, column)))
}

// The date, amount and donor at a position are those that are written in one and the same row.
pub spec fn Block.has_row(self, window: Window, layout: Layout, at: Int) -> Bool {
  require 0 <= at < block_rows

  row = @first_row + at
  written_day(text_of(window, cell_at(window, layout, row, layout.date))) == @days[at]
    and cents_at(window, layout, row) == @cents[at]
    and columns.as_donor(window, cell_at(window, layout, row, layout.donor)) == @donors[at]
    and hashed(text_of(window, @donors[at])) == @donor_hashes[at]
}

// Reads all but the campaigns, of a regular window. `currency` is the layout's.
pub fn Block.read(edit self, window: Window, layout: Layout, currency: Word, first_row: Size) {
  claim @first_row == first_row and @count == min(window.row_count() - first_row, block_rows)
  claim every at in 0..@count { @days[at] == odd or @has_row(window, layout, at) }
  claim if layout.currency is some(column) {
    every at in 0..@count {
      @days[at] == odd or currency.is_in(window, cell_at(window, layout, first_row + at, column))
    }
  }

  @first_row = first_row
  @count = min(window.row_count() - first_row, block_rows)
  find(window, layout, layout.date, first_row, @count, edit @scratch)
  columns.read_days(window, @scratch, @count, edit @days)
  find(window, layout, layout.amount, first_row, @count, edit @scratch)
  columns.read_amounts(window, @scratch, @count, edit @cents, edit @days)
  if layout.kind is some(column) {
    find(window, layout, column, first_row, @count, edit @scratch)
    columns.apply_types(window, @scratch, @count, edit @cents, edit @days)
  }

  if layout.currency is some(column) {
    find(window, layout, column, first_row, @count, edit @scratch)
    columns.expect_word(window, @scratch, @count, currency, edit @days)
  }

  find(window, layout, layout.donor, first_row, @count, edit @donors)
  columns.empty_anonymous(window, @count, edit @donors)
  columns.hash_cells(window, @donors, @count, edit @donor_hashes, edit @days)
}

// Without a column for them, the campaigns stay empty.
pub fn Block.find_campaigns(edit self, window: Window, layout: Layout) {
  column = layout.campaign else return
  find(window, layout, column, @first_row, @count, edit @campaigns)
}

fn find(
  window: Window,
  layout: Layout,
  column: Size,
  first_row: Size,
  count: RowCount,
  edit cells: Column<Cell>,
) {
  claim every at in 0..count { cells[at] == cell_at(window, layout, first_row + at, column) }

  first = u16(first_row * layout.cell_count + column)
  columns.find_cells(window, first, u16(layout.cell_count), count, edit cells)
  if window.counts.has_returns and column == layout.cell_count - 1 {
    columns.drop_returns(window, count, edit cells)
  }
}

// Returns each run of odd rows, from the line break before it, and leaves them out of the block.
pub fn Block.take_odd_rows(edit self, window: Window, layout: Layout) -> List<[u8]> {
  from window
  claim every at in 0..@count {
    @cents[at] == if @days[at] == odd { 0 } else { (old @cents)[at] }
  }

  var runs = List<[u8]>(), end: Size = 0
  while find_odd(@days[end..@count]) is some(skipped) {
    invariant every at in 0..@count {
      @cents[at] == if at < end and @days[at] == odd { 0 } else { (old @cents)[at] }
    }

    start = end + skipped
    end = start + (@days[start..@count].find_where(day => day != odd) else (@count - start))
    @cents[start..end].fill(0)
    from = window.mark((@first_row + start) * layout.cell_count)
    to = window.mark((@first_row + end) * layout.cell_count)
    runs.push(window.text[from..Int(to) + 1])
  }

  runs
}

simd fn find_odd(days: [u32]) -> Int? {
  for at, day in days {
    if day == odd { return at }
  }

  none
}

// Says whether any row that counts is in one of the calendar's spans.
pub simd fn Block.meets(self, calendar: Calendar) -> Bool {
  claim result or every at in 0..@count { @cents[at] == 0 or not calendar.is_in_spans(@days[at]) }

  var found: u32 = 0
  for at in 0..@count {
    day = i32.wrap(@days[at])
    is_kept = (@cents[at] != 0) & (day <= i32(calendar.current.last))
    found |= if is_kept { calendar.when_number(day, @cents[at] < 0) } else { 0 }
  }

  found != Int(When.before)
}

// What `gifts` has for a row that isn't a small gift from a donor with a short name. That's
// one of 1 to 63 bytes, which `Batch.add_small` copies as a single vector.
pub const unpacked: Gift = 1

// A row's gift has its own amount and campaign, and is filed under its own date.
pub spec fn Block.is_packed(self, calendar: Calendar, at: Int) -> Bool {
  require 0 <= at < block_rows

  day = Day.of(@days[at]) else return false
  when = calendar.when(day, @cents[at]) else return false
  has_short_name = 0 < columns.size_of(@donors[at]) < 64
  @gifts[at] == unpacked
    or (has_short_name and is_gift_of(@gifts[at], @cents[at], when, @campaign_numbers[at]))
}

// Packs each row's gift, and leaves out the rows after the current span.
pub simd fn Block.pack_gifts(edit self, calendar: Calendar) {
  claim every at in 0..@count { @has_packed(calendar, at, (old @cents)[at]) }

  simd512.enable()
  for at in 0..@count {
    (day, cents, campaign) = (i32.wrap(@days[at]), @cents[at], @campaign_numbers[at])

    // This is `0 < size < 64` in one comparison, since a size of 0 wraps around. It takes the size
    // without `size_of`, so that every lane stays 32 bits wide.
    has_short_name = (@donors[at] >> 16) -% 1 < 63
    can_pack = is_small(cents, campaign) & has_short_name
    gift = pack(cents, calendar.when_number(day, cents < 0), campaign)
    @gifts[at] = if can_pack { gift } else { unpacked }
    @cents[at] = if day > i32(calendar.current.last) { 0 } else { cents }
  }
}

spec fn Block.has_packed(self, calendar: Calendar, at: Int, cents: Int) -> Bool {
  require 0 <= at < block_rows

  day = Day.of(@days[at]) else return cents != 0 or @cents[at] == 0
  if calendar.when(day, cents) is none {
    @cents[at] == 0
  } else {
    @cents[at] == cents and @is_packed(calendar, at)
  }
}

// Returns a bit for each of the 16 rows from `start` that counts.
pub inline fn Block.rows_that_count(self, start: Size) -> u64 {
  require start < @count
  claim every k in 0..64 {
    has_bit(result, k) == (k < 16 and start + k < @count and @cents[start + k] != 0)
  }

  u64(masks.bitmask_x16(k => @cents[start + k] != 0)) & ((u64(1) << min(@count - start, 16)) - 1)
}

// The same as adding up `Coverage.of_row` for each row that counts.
pub simd fn Block.coverage(self, calendar: Calendar, today: Day) -> Coverage {
  claim every at in 0..@count {
    @cents[at] == 0 or result.first <= i32.wrap(@days[at]) <= result.last
  }

  claim every at in 0..@count {
    @cents[at] == 0 or not result.previous < i32.wrap(@days[at]) < result.last_before_today
  }

  simd512.enable()
  (never_first, never_last) = (i32(after_all), i32(coverage.before_all))
  var first = never_first, last = never_last
  var last_so_far = never_last, last_before_today = never_last
  var turnover = 0, rows_after: i32 = 0
  for at in 0..@count {
    (day, cents) = (i32.wrap(@days[at]), @cents[at])
    counted_day = if cents != 0 { day } else { never_last }
    first = min(first, if cents != 0 { day } else { never_first })
    last = max(last, counted_day)
    last_so_far = max(last_so_far, if day <= i32(today) { counted_day } else { never_last })
    last_before_today =
      max(last_before_today, if day < i32(today) { counted_day } else { never_last })
    turnover += Int(cents).abs()
    rows_after += if counted_day > i32(calendar.current.last) { 1 } else { 0 }
  }

  var previous = never_last
  for at in 0..@count {
    day = i32.wrap(@days[at])
    previous =
      max(previous, if (@cents[at] != 0) & (day < last_before_today) { day } else { never_last })
  }

  Coverage { first, last, last_so_far, last_before_today, previous, turnover, rows_after }
}
