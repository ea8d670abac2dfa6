// Passes on an export's rows one at a time, from the vector reader where it can read them.
import ./block { Block }
import ./columns { Cell, Word, block_rows, size_of, start_of }
import ./plain_reader { Layout }
import ./hashing { hash_of }
import ./money { Cents }
import ./period { Day }
import ./window { Window }

// `hash` is that of the donor, who is anonymous if empty. An e-mail address may still have
// capitals.
pub data HashedRow { day: Day, cents: Cents, donor: [u8], hash: u32, campaign: [u8] }

// Reads whole rows, from a line break on.
pub fn each_plainly(bytes: [u8], layout: Layout, use: fn(HashedRow)) {
  layout.each_row(bytes, row => {
    hash = hash_of(row.donor)
    use(HashedRow {
      day: row.day,
      cents: row.cents,
      donor: row.donor,
      hash,
      campaign: row.campaign,
    })
  })
}

// Reads a window's whole rows, in any order. `block` is just room to work in.
pub fn each_in(window: Window, layout: Layout, edit block: Block, use: fn(HashedRow)) {
  (some(currency), true) = (
    Word.of(layout.first_currency else ""),
    window.is_regular(layout.cell_count),
  ) else return each_plainly(window.text[..window.rows_end() + 1], layout, use)

  for first_row in 0..window.row_count() by block_rows {
    block.read(window, layout, currency, first_row)
    block.take_odd_rows(window, layout, rows => each_plainly(rows, layout, use))
    block.find_campaigns(window, layout)
    for at in 0..block.count {
      if block.cents[at] == 0 { continue }
      row = HashedRow {
        day: block.days[at],
        cents: block.cents[at],
        donor: written(window, block.donors[at]),
        hash: block.donor_hashes[at],
        campaign: written(window, block.campaigns[at]),
      }

      if is_bare(row.campaign) {
        use(row)
      } else {
        use(HashedRow { ..row, campaign: plain_reader.cell_text(row.campaign) })
      }
    }
  }
}

inline fn written(window: Window, cell: Cell) -> [u8] {
  window.text[start_of(cell)..][..size_of(cell)]
}

// Says whether a cell surely has no quotes or spaces around it.
inline fn is_bare(cell: [u8]) -> Bool { cell.is_empty() or min(cell[0], cell[cell.size - 1]) > '"' }
