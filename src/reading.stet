// Reads an export on all cores, a section at a time, so that it never has to be in memory whole.
import cores
import io
import csv/split
import ./export { Layout }
import ./ledger { Batch, Ledger }
import ./sections { Section, SectionBytes, glimpse_bytes }
import ./source { Source }

// The quick way assumes that the export is sound, and that its guesses are right. If it meets
// anything else, the plain reader goes through the whole file, and says what's wrong with it or
// else where its rows really end.
pub fn read(take source: Source, section_bytes: SectionBytes = 1 << 19) -> Ledger {
  if read_quickly(source, section_bytes) is some(ledger) { return ledger }

  source.load()
  :memory(bytes) = source else panic("it has been loaded")
  layout = export.check(bytes)
  row_ends = split.split_offsets(bytes, section_bytes)
  exact = sections.between(export.header_end(bytes), row_ends, bytes.size)
  read_sections(source, layout, exact) else panic("the export has been checked")
}

fn read_quickly(source: Source, section_bytes: SectionBytes) -> Ledger? {
  head = source.bytes_at(0, glimpse_bytes)
  layout = try Layout.guess(head, is_whole_file: head.size == source.size())
  read_sections(source, layout, sections.guess(source, export.header_end(head), section_bytes))
}

fn read_sections(source: Source, layout: Layout, sections: [Section]) -> Ledger? {
  cores.fold(
    sections,
    :in_order,
    Ledger(),
    section => {
      var batch = Batch()
      layout.each_row(
        source.bytes_at(section.start, section.end - section.start),
        row => batch.add(row.day, row.donor, row.campaign, row.cents),
      )
      batch
    },
    (edit ledger, take batch) => ledger.append(batch),
  ) catch e {
    if e is io.Error(error) { fail error }
    none
  }
}
