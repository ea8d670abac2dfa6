// Compares the whole of reading with a plain version, on generated exports.
import sim
import ./calendar { When }
import ./category { History }
import ./helpers { in_memory, mid_june, plain_rows, read_export, today, totals_in }
import ./money { Cents }
import ./period { date_of }
import ./plain_reader { BadLine }

// Each column's usual cells, and then its odd ones.
const cells: List<(Text, List<Text>, List<Text>)> = [
  ("date", ["", "T10:00:00Z", " 10:00"], [" ", "\t"]),
  (
    "donor",
    [
      "ann@x.org",
      "Ann@X.org",
      "bo",
      "Bo",
      "",
      "anonymouS",
      "anonymoux",
      "Zoë.{"long".repeat(20)}@X.org",
    ],
    [
      " bo",
      "bo ",
      "\"bo\"",
      "\"b\"\"o,\"",
      "\"ANN@x.org\"",
      "\"\"",
      "\"Anonymous\"",
      "zoë.{"LONG".repeat(20)}@x.org ",
    ],
  ),
  ("amount", ["5", "12.5", "99999.99", "0", "0.00"], ["123456789.01", " 7", "\"8\"", "-0"]),
  ("type", ["gift", "Donation", "REFUND", ""], [" refund", "\"gift\""]),
  ("campaign", ["Food", "food", "", "\"Roof, 2\""], [" Food", "\"Food\"", "\"\"\"a\"\"\n\"", " "]),
  ("currency", ["usd", "USD"], ["usd ", "\"Usd\""]),
  ("note", ["", "é"], ["\"a,\r\n2025-01-01,b\""]),
]

const days: List<Day> = [
  2000_02_29, 2023_12_31, 2024_01_01, 2024_05_16, 2024_05_17, 2024_06_15, 2024_06_16, 2024_12_31,
  2025_01_01, 2025_06_15, 2025_06_16, 2027_03_01,
]

// `rarity` is about how many cells there are for each odd one.
fn any_export(rows: Int, rarity: Int) -> Text {
  var columns = cells[..3].list()
  for column in cells[3..] {
    if Sim.below(4) > 0 { columns.insert(Sim.below(columns.size + 1), column) }
  }

  var dates = List.filled_by(rows, _ => sim.one_of(days))
  if Sim.below(2) == 0 { dates.sort() }
  line_end = sim.one_of(["\n", "\r\n"])
  var text = columns.map(column => column.0).join(",")
  for day in dates {
    if Sim.below(20 * rarity) == 1 { text.add(sim.one_of(["\n", "\r\n", "\n,,,"])) }
    text.add(
      line_end
        + columns.map(((name, usual, odd)) => any_cell(name, usual, odd, day, rarity)).join(",")
    )
  }

  text + sim.one_of(["", line_end])
}

fn any_cell(column: Str, usual: [Text], odd: [Text], day: Day, rarity: Int) -> Text {
  cell = sim.one_of(if Sim.below(rarity) == 1 { odd } else { usual })
  match column {
    "date" => "{date_of(day)}{cell}"
    "donor" if Sim.below(2) == 1 => "donor {Sim.below(200)}"
    else => cell
  }
}

// Each donor's total for each span and campaign, with what's known of its donor's history.
data Seen { entries: List<Text>, coverage: Coverage, has_campaigns: Bool }

fn describe(donor: Str, history: History, when: When, campaign: Str) -> Text {
  "{donor} {history.name} {when.name} {campaign}"
}

fn folded(donor: Str) -> Text {
  if donor.has('@') { donor.lower_ascii() } else { donor }
}

fn read_plainly(text: [u8]) -> Seen {
  calendar = Calendar.of(mid_june())
  rows =
    plain_rows(text).map(((day, donor, campaign, cents)) => (day, folded(donor), campaign, cents))
  veterans = Set.of(rows.filter(row => row.0 < calendar.current.first).map(row => row.1))
  var entries = List<Text>(), totals = Map<Text, Int>(), coverage = Coverage {}
  for (day, donor, campaign, cents) in rows {
    coverage.add(Coverage.of_row(day, cents, calendar, today))
    history: History = if donor == "" {
      :anonymous
    } else if veterans.has(donor) {
      :seen
    } else {
      :unseen
    }

    if calendar.when(day, cents) is some(when) and when != :before {
      key = describe(donor, history, when, campaign)
      if donor == "" {
        entries.push("{key} {cents}")
      } else {
        totals.get_or_insert(key, 0) += cents
      }
    }
  }

  entries.append(totals.map((key, cents) => "{key} {cents}"))

  Seen { entries: entries.sorted(), coverage, has_campaigns: rows.any(row => row.2 != "") }
}

fn read_quickly(text: [u8], section_bytes: Size) -> Seen {
  (_, read) = read_export(in_memory(text), mid_june(), section_bytes)
  entries = totals_in(read).map(total => {
    "{describe(total.donor, total.history, total.when, total.campaign)} {total.cents}"
  })

  // No name has two numbers.
  named = read.ledgers
    .flat_map(ledger => {
      List.filled_by(ledger.donor_count(), donor => Text(ledger.donor_name(donor)))
    })
    .filter(name => name != "")
  expect Set.of(named).size == named.size

  Seen { entries: entries.sorted(), coverage: read.coverage, has_campaigns: read.has_campaigns() }
}

fn compare_readers(text: [u8], section_bytes: Size) {
  expected = read_plainly(text) catch BadLine(bad) {
    _ = read_quickly(text, section_bytes) catch BadLine(same) {
      expect same == bad
      return
    }

    expect false
    return
  }

  expect read_quickly(text, section_bytes) == expected
  expect reread(text, section_bytes).sorted() == plain_rows(text).sorted()
}

fn reread(text: [u8], section_bytes: Size) -> List<(Day, Text, Text, Cents)> {
  (file, _) = read_export(in_memory(text), mid_june(), section_bytes)
  var rows = List<(Day, Text, Text, Cents)>()
  for section in file.sections() {
    file.reread(section, row => {
      donor = row.donor.utf8_lossy()
      expect row.hash == hash_of(folded(donor))
      rows.push((row.day, donor, row.campaign.utf8_lossy(), row.cents))
    })
  }

  rows
}

test "a sound export is read as the plain reader would" (rows: u8, rarity: u8, section_bytes: u8) {
  text = any_export(Int(rows) + Sim.below(2) * block_rows, 2 + Int(rarity))
  expect plain_reader.check(text) succeeds
  compare_readers(text, 300 + 100 * Int(section_bytes))
}

test "an export with a byte changed is read or refused as the plain reader would" (rarity: u8) {
  var text = any_export(12, 2 + Int(rarity)).into_bytes()
  text[Sim.below(text.size)] = sim.one_of(concat(["\",\r\n -.0/:A", [0xff]]))
  compare_readers(text, 200)
}

test "an export of several windows is read as the plain reader would" (rarity: u8) {
  set_time_limit(120s)
  text = any_export(4000, 500 + Int(rarity))
  compare_readers(text, text.size)
}
