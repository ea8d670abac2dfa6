// Reads an export on all cores, a section at a time, so that it never has to be in memory whole.
//
// This assumes that the export is sound, and that the guesses about it are right. If it meets
// anything else, the plain reader goes through the whole file, and says what's wrong with it or
// else where its rows really end.
import cores
import io
import csv/split
import ./block { Block }
import ./books { Books, ledger_count }
import ./calendar { Calendar }
import ./coverage { Coverage }
import ./export { Layout }
import ./intake { CampaignNumbers, Campaigns, Intake, Ledgers, LockedLedger }
import ./ledger { Ledger }
import ./period { Day }
import ./sections { Section, SectionBytes, glimpse_bytes }
import ./source { Source }
import ./window { Window, max_window_bytes }

pub type Export {
  source: Source,
  section_bytes: SectionBytes,
  layout: Layout,
  sections: List<Section>,
}

pub fn Export.of(take source: Source, section_bytes: SectionBytes = 1 << 22) -> Export {
  head = source.bytes_at(0, glimpse_bytes)
  if Layout.guess(head, is_whole_file: head.size == source.size()) is some(layout) {
    guessed = sections.guess(source, export.header_end(head), section_bytes)
    return Export { source, section_bytes, layout, sections: guessed }
  }

  (layout, exact) = check(edit source, section_bytes)
  Export { source, section_bytes, layout, sections: exact }
}

fn check(edit source: Source, section_bytes: SectionBytes) -> (Layout, List<Section>) {
  source.load()
  :memory(bytes) = source else panic("it has been loaded")
  layout = export.check(bytes)
  row_ends = split.split_offsets(bytes, section_bytes)
  (layout, sections.between(export.header_end(bytes), row_ends, bytes.size))
}

// How much of each section's start is read for a sample of its dates.
const sample_bytes = 512

// Returns the dates of a few rows from all over the file, including the last ones.
pub fn Export.sample_days(self) -> List<Day> {
  var days = cores
    .map(@sections, section => {
      @layout.days_in(@source.bytes_at(section.start, sample_bytes))
    })
    .flatten()

  tail = @source.bytes_at(max(@source.size() - glimpse_bytes, 0), glimpse_bytes)
  if sections.likely_row_end(tail) is some(end) { days.append(@layout.days_in(tail[end - 1..])) }
  days
}

pub fn Export.read(edit self, calendar: Calendar, today: Day) -> Books {
  if @try_to_read(calendar, today) is some(books) { return books }
  (@layout, @sections) = check(edit @source, @section_bytes)
  @try_to_read(calendar, today) else panic("the export has been checked")
}

fn Export.try_to_read(self, calendar: Calendar, today: Day) -> Books? {
  var ledgers = List.filled_by(ledger_count, _ => LockedLedger { ledger: Ledger() })
  var campaigns = CampaignNumbers { numbers: Map() }, coverage = Coverage {}
  with Ledgers = edit ledgers, Campaigns = edit campaigns {
    {
      for part in cores.map(@sections, section => @read_section(section, calendar, today)) {
        coverage.add(part)
      }
    } catch e {
      if e is io.Error(error) { fail error }
      return none
    }
  }

  var unlocked = List<Ledger>()
  for locked in take ledgers { unlocked.push(take locked.ledger) }
  Books { ledgers: unlocked, campaigns: campaigns.numbers.keys(), coverage }
}

fn Export.read_section(self, section: Section, calendar: Calendar, today: Day) -> Coverage {
  var intake = Intake(@layout, calendar, today), window = Window(), block = Block {}
  var start = section.start
  while start + 1 < section.end {
    window.load(@source, start, min(section.end - start, max_window_bytes))
    if window.row_count() == 0 {
      // The next row is longer than a window, or it's the last one and has no line break.
      intake.add_plainly(@source.bytes_at(start, section.end - start), @layout)
      break
    }

    intake.add_window(window, @layout, edit block)
    start += window.rows_end()
  }

  intake.finish()
}
