// Passes on an export's rows one at a time, from the vector reader where it can read them.
import ./block { Block }
import ./columns { Cell, size_of, start_of }
import ./hashing { hash_of }
import ./money { Cents }
import ./period { Day }
import ./plain_reader { Layout }
import ./scanner { Scanner }
import ./sections { Section }
import ./source { Source }
import ./window { Window }

// `hash` is that of the donor, who is anonymous if empty. An e-mail address may still have
// capitals.
pub data HashedRow { day: Day, cents: Cents, donor: [u8], hash: u32, campaign: [u8] }

// Reads a section's rows, in any order.
pub fn each_in(source: Source, layout: Layout, section: Section, use: fn(HashedRow)) {
  var scanner = Scanner(source, layout)
  scanner.scan(section, (rows, edit block) => match rows {
    :in_block(window) => each_in_block(window, layout, edit block, use)
    :plain(bytes) => each_plainly(bytes, layout, use)
  })
}

// Reads whole rows, from a line break on.
fn each_plainly(bytes: [u8], layout: Layout, use: fn(HashedRow)) {
  layout.each_row(bytes, row => {
    hash = hash_of(row.donor)
    use(HashedRow {
      day: row.day,
      cents: row.cents,
      donor: row.donor,
      hash,
      campaign: row.campaign,
    })
  })
}

fn each_in_block(window: Window, layout: Layout, edit block: Block, use: fn(HashedRow)) {
  block.find_campaigns(window, layout)
  for at in 0..block.count {
    if block.cents[at] == 0 { continue }
    row = HashedRow {
      day: block.days[at],
      cents: block.cents[at],
      donor: written(window, block.donors[at]),
      hash: block.donor_hashes[at],
      campaign: written(window, block.campaigns[at]),
    }

    if is_bare(row.campaign) {
      use(row)
    } else {
      use(HashedRow { ..row, campaign: plain_reader.cell_text(row.campaign) })
    }
  }
}

inline fn written(window: Window, cell: Cell) -> [u8] {
  window.text[start_of(cell)..][..size_of(cell)]
}

// Says whether a cell surely has no quotes or spaces around it.
inline fn is_bare(cell: [u8]) -> Bool { cell.is_empty() or min(cell[0], cell[cell.size - 1]) > '"' }
