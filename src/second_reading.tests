import io
import system { FakeDisk }
import ./books { Books }
import ./bridge
import ./helpers { in_memory, mid_june, on_disk, read_export }
import ./members { steps_named }
import ./sections { SectionBytes, glimpse_bytes }

fn analysis_of(books: Books) -> Analysis {
  Analysis { books, comparison: mid_june(), bridge: bridge.build(books), is_as_of_given: true }
}

// Each lifetime that isn't empty, as "donor cents first last amount campaign", sorted.
fn found_in(rows: Str, steps: Str = "all", section_bytes: SectionBytes = 100) -> List<Text> {
  text = "date,donor,amount,campaign\n{rows}"
  (file, read) = read_export(in_memory(text), mid_june(), section_bytes)
  var lines = List<Text>()
  for ledger, lifetimes in find_lifetimes(file, analysis_of(read), steps_named(steps)) {
    for donor, lifetime in lifetimes {
      if lifetime.is_empty() { continue }
      gifts = lifetime.giving.map(giving => {
        campaign = giving.last_campaign.utf8_lossy()
        " {giving.first_day} {giving.last_day} {giving.last_cents} {campaign}"
      })

      lines.push("{read.ledgers[ledger].donor_name(donor)} {lifetime.cents}{gifts else ""}")
    }
  }

  lines.sorted()
}

test "only the chosen steps' donors are followed, up to the as-of date" {
  rows = """
    2019-01-01,Ann@X.org,1,Old
    2019-01-01,gone,1,Old
    2024-02-01,ann@x.org,2,Food
    2024-09-01, ANN@x.org ,4," Roof, 2 "
    2025-06-15,bo,8,
    2025-06-15,,8,
    2025-06-16,ann@x.org,16,Late
    """
  expect found_in(rows, "lapsed") == ["ann@x.org 700 20190101 20240901 400 Roof, 2"]
  expect found_in(rows, "new") == ["bo 800 20250615 20250615 800 "]
}

test "each anonymous row in either total is used once" {
  rows = """
    2023-12-31,,5,Before
    2024-06-15,,5,Earlier
    2024-06-16,,5,Rest
    2025-01-01,,5,Food
    2025-01-02,,5,Roof
    2025-01-03,,-5,Roof
    2025-06-16,,5,After
    """
  expect found_in(rows) == [
    " -500",
    " 500 20240615 20240615 500 Earlier",
    " 500 20250101 20250101 500 Food",
    " 500 20250102 20250102 500 Roof",
  ]
}

test "cores that meet the same donors at once lose none of their rows" {
  rows = List.filled_by(20, at => "{2006 + at}-01-01,donor {at % 2},1,appeal {at}\n").join("")
  simulate(() => {
    expect found_in(rows) == [
      "donor 0 1000 20060101 20240101 100 appeal 18",
      "donor 1 1000 20070101 20250101 100 appeal 19",
    ]
  })
}

test "a campaign that looks like rows for longer than a glimpse isn't cut" {
  campaign = "2025-01-01,ann,9,\n".repeat(glimpse_bytes / 8) + "end"
  expect found_in("2025-01-02,ann,1,\n2025-01-03,ann,2,\"{campaign}\"", section_bytes: 1000)
    == ["ann 300 20250102 20250103 200 {campaign}"]
}

test "a file that's rewritten between the two readings is refused"
    with Fs, Disk, FileInfo, FileControl = FakeDisk.new() {
  text = "date,donor,amount\n2025-01-01,ann,5\n2025-01-02,,7\n2025-01-03,,7\n"
  (file, read) = read_export(on_disk(text), mid_june())
  (before, after) = each(("ann,5", "ann,x"), ("ann", "bob"), (",7", ",8"), ("3,,7", "3,,8"))
  io.open_to_write("gifts.csv").write_at(0, text.replace(before, after))
  expect find_lifetimes(file, analysis_of(read), steps_named("all")) fails io.Error {
    reason: :changed,
    ..,
  }
}
