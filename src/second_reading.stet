// Reads an export a second time, for the lifetime giving of the donors in some steps.
//
// The books have no dates, and few rows from outside the two periods. They do say who's wanted, so
// nothing has to be kept here for anyone else, however long the history is.
import cores
import parallel
import ./analysis { Analysis }
import ./books { ledger_count, ledger_for }
import ./category { Category }
import ./export { Export }
import ./lifetime { Lifetime }
import ./lifetime_table { LifetimeTable, RowBatch }
import ./money { Cents }
import ./period { day_of }
import ./row_by_row { HashedRow }
import ./sections { Section }

// Returns a list for each ledger, with an item for each donor. It's empty for those in other steps.
pub fn find_lifetimes(file: Export, analysis: Analysis, steps: [Category]) -> List<List<Lifetime>> {
  Analysis { books, bridge, .. } = analysis
  var tables = parallel.filled_by(ledger_count, ledger => {
    names = books.ledgers[ledger].donor_names()
    categories = bridge.donors[ledger].categories
    LockedTable { lifetimes: LifetimeTable.of(names, donor => steps.has(categories[donor])) }
  })

  var anonymous = with Tables = edit tables {
    cores.fold(
      file.sections(),
      :any_order,
      Map<Totals, List<Lifetime>>(),
      section => read_section(file, section, analysis, steps.has(:anonymous)),
      (edit by_totals, take rows) => {
        for (totals, lifetime) in take rows { by_totals.get_or_insert(totals, []).push(lifetime) }
      },
    )
  }

  var lifetimes = List<List<Lifetime>>()
  for locked in take tables { lifetimes.push((take locked.lifetimes).into_lifetimes()) }
  for ledger, donors in bridge.donors {
    for donor, category in donors.categories {
      if not steps.has(category) { continue }
      edit lifetime = lifetimes[ledger][donor]
      if category == :anonymous {
        totals = (donors.earlier[donor], donors.current[donor])
        edit rows = anonymous.get(totals) else fail file.changed()
        lifetime = rows.pop() else fail file.changed()
      }

      if lifetime.is_empty() { fail file.changed() }
    }
  }

  lifetimes
}

// The earlier and current totals. They're all that tells one anonymous donor from another in the
// bridge, so each takes any of the rows that have theirs.
type Totals = (Cents, Cents)

// There's a table for each ledger, with its own lock.
port Tables {
  add(ledger: Int, batch: RowBatch)
}

locked type LockedTable { lifetimes: LifetimeTable }

LockedTable is Tables {
  fn add(edit self, _ledger: Int, batch: RowBatch) { @lifetimes.add(batch) }
}

// Sends the named rows to the tables, and returns the anonymous ones that are wanted.
fn read_section(
  file: Export,
  section: Section,
  analysis: Analysis,
  wants_anonymous: Bool,
) -> List<(Totals, Lifetime)> {
  as_of = day_of(analysis.comparison.as_of)
  var batches = [RowBatch(); ledger_count], anonymous = List<(Totals, Lifetime)>()
  file.reread(section, row => {
    if row.day > as_of { return }
    if not row.donor.is_empty() {
      batches[ledger_for(row.hash)].add(row)
    } else if wants_anonymous and totals_of(row, analysis) is some(totals) {
      var lifetime = Lifetime()
      lifetime.add(row.day, row.cents, row.campaign)
      anonymous.push((totals, lifetime))
    }
  })

  for ledger, batch in batches { Tables.add(ledger, batch) }
  anonymous
}

// Returns none for a row that's in neither of the bridge's totals.
fn totals_of(row: HashedRow, analysis: Analysis) -> Totals? {
  Analysis { comparison, bridge, .. } = analysis
  if bridge.subject is :campaign(name) and row.campaign != name.bytes { return none }
  if comparison.earlier.has(row.day) { return (row.cents, 0) }
  if comparison.current.has(row.day) { (0, row.cents) } else { none }
}
