// Takes a section through the two readers. The vector one reads its rows a block at a time, and any
// that it can't read are left to the plain one.
import ./block { Block }
import ./columns { Word, block_rows }
import ./marks { max_text_bytes }
import ./plain_reader { Layout, Misread }
import ./sections { Section }
import ./source { Source }
import ./window { Window }

// `window` and `block` are just room to work in, which is kept from one section to the next.
pub type Scanner {
  source: read Source,
  pub readonly layout: read Layout,
  currency: Word?,  // There's none if vector code can't check it.
  window: Window = Window(),
  block: Block = Block {},
}

pub fn Scanner.new(source: Source, layout: Layout) -> Scanner {
  Scanner { source, layout, currency: Word.of(layout.first_currency else "") }
}

pub type Rows =
  | in_block(read Window)  // The vector reader has put them in the block, from this window.
  | plain([u8])            // These are whole rows for the plain reader, from a line break on.

// Passes on each of a section's rows once, in any order. One function takes both kinds, since two
// couldn't both edit the caller's state.
pub fn Scanner.scan<E>(edit self, section: Section, use: fn(Rows, edit Block) fails E | Misread) {
  var start = section.start
  while start + 1 < section.end {
    @window.load(@source, start, min(section.end - start, max_text_bytes))
    if @window.row_count() == 0 {
      // The next row is longer than a window, or it's the last one and has no line break.
      return use(:plain(@source.bytes_at(start, section.end - start)), edit @block)
    }

    if @currency is some(currency) and @window.is_regular(@layout.cell_count) {
      for first_row in 0..@window.row_count() by block_rows {
        @block.read(@window, @layout, currency, first_row)
        for rows in @block.take_odd_rows(@window, @layout) { use(:plain(rows), edit @block) }
        use(:in_block(@window), edit @block)
      }
    } else {
      use(:plain(@window.text[..@window.rows_end() + 1]), edit @block)
    }

    start += @window.rows_end()
  }
}
