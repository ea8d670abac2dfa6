// Reads an export on all cores, a section at a time, so that it never has to be in memory whole.
//
// This assumes that the export is sound, and that the guesses about where its rows end are right.
// If it meets anything else, it counts the file's quotes in place of guessing. If that doesn't
// help, the plain reader goes through the whole file in memory, and says what's wrong with it.
import cores
import io
import ./books { Books, ledger_count }
import ./calendar { Calendar }
import ./coverage { Coverage }
import ./filter { Filter }
import ./intake { CampaignNumbers, Campaigns, Intake, Ledgers, LockedLedger, NotHistory, Pass }
import ./ledger { Ledger }
import ./period { Day, Span }
import ./plain_reader { Layout, Misread }
import ./row_by_row { HashedRow }
import ./scanner { Scanner }
import ./sections { Section, SectionBytes, glimpse_bytes }
import ./source { Source }

pub type Export { source: Source, section_bytes: SectionBytes, plan: Plan }

// `samples` has the dates of a few rows at the start of each section, and then of the last rows.
type Plan { layout: Layout, sections: List<Section>, samples: List<List<Day>> }
  where samples.size == sections.size + 1

pub fn Export.of(take source: Source, section_bytes: SectionBytes = 1 << 22) -> Export {
  head = source.bytes_at(0, glimpse_bytes)
  plan = if Layout.guess(head, is_whole_file: head.size == source.size()) is some(layout) {
    Plan.of(source, layout, sections.guess(source, plain_reader.header_end(head), section_bytes))
  } else {
    Plan.exact(edit source, section_bytes)
  }

  Export { source, section_bytes, plan }
}

const sample_bytes = 512

fn Plan.of(source: Source, take layout: Layout, take parts: List<Section>) -> Plan {
  var samples = cores.map(parts, part => layout.days_in(source.bytes_at(part.start, sample_bytes)))
  tail = source.bytes_at(max(source.size() - glimpse_bytes, 0), glimpse_bytes)
  samples.push(sections.likely_row_end(tail).map(end => layout.days_in(tail[end - 1..])) else [])
  Plan { layout, sections: parts, samples }
}

fn Plan.exact(edit source: Source, section_bytes: SectionBytes) -> Plan {
  source.load()
  :memory(bytes) = source else panic("it has been loaded")
  layout = plain_reader.check(bytes)
  Plan.of(source, layout, plain_reader.sections_of(bytes, section_bytes))
}

// Goes by the dates at both ends of a section, which is right if the file is in order either way.
fn Plan.seems_history(self, section: Int, calendar: Calendar) -> Bool {
  days = @samples[section] + @samples[section + 1]
  (some(first), some(last)) = (days.min(), days.max()) else return false
  not calendar.meets(Span { first, last })
}

// Starting threads for such a file would take longer than the work.
pub fn Export.is_small(self) -> Bool { @source.size() < 1 << 18 }

// Returns the dates of a few rows from all over the file, including the last ones.
pub fn Export.sample_days(self) -> List<Day> { @plan.samples.flatten() }

pub fn Export.read(edit self, calendar: Calendar, today: Day) -> Books {
  if @try_to_read(calendar, today) is some(books) { return books }
  if @correct_cuts() and @try_to_read(calendar, today) is some(books) { return books }
  @plan = Plan.exact(edit @source, @section_bytes)
  @try_to_read(calendar, today) else panic("the export has been checked")
}

// Returns false if they were right already.
fn Export.correct_cuts(edit self) -> Bool {
  first = @plan.sections.first() else return false
  counted = sections.by_counting(@source, first.start + 1, @section_bytes)
  if counted == @plan.sections { return false }
  @plan = Plan.of(@source, @plan.layout, counted)
  true
}

fn Export.try_to_read(self, calendar: Calendar, today: Day) -> Books? {
  var ledgers = List.filled_by(ledger_count, _ => LockedLedger { ledger: Ledger() })
  var campaigns = CampaignNumbers { numbers: Map() }
  coverage = with Ledgers = edit ledgers, Campaigns = edit campaigns {
    @read_sections(calendar, today) catch e {
      if e is io.Error(error) { fail error }
      return none
    }
  }

  var unlocked = List<Ledger>()
  for locked in take ledgers { unlocked.push(take locked.ledger) }
  unlocked.parallel_each((_, edit ledger) => ledger.close())
  Books {
    ledgers: unlocked,
    campaigns: campaigns.numbers.keys(),
    coverage,
    may_miss_types: @plan.layout.may_miss_types,
  }
}

// Reads the sections that have the two periods, and then the rest. If some of those turn out to
// have rows in the periods too, they may bring more donors who seem new, so it goes round again.
fn Export.read_sections(self, calendar: Calendar, today: Day) -> Coverage {
  var coverage = Coverage {}, recent = List<Section>(), rest = List<Section>()
  for at, section in @plan.sections {
    if @plan.seems_history(at, calendar) { rest.push(section) } else { recent.push(section) }
  }

  loop {
    for part in @read_pass(recent, :everything, calendar, today) {
      coverage.add(part else panic("this pass takes every row"))
    }

    if rest.is_empty() { return coverage }
    unseen = List.filled_by(ledger_count, ledger => Ledgers.unseen_hashes(ledger)).flatten()
    parts = @read_pass(rest, :history(Filter.of(unseen)), calendar, today)
    recent.clear()
    for at, section in rest.take() {
      if parts[at] is none { recent.push(section) } else { rest.push(section) }
    }

    if recent.is_empty() {
      for part in parts.filter_map(part => part) { coverage.add(part) }
      return coverage
    }
  }
}

// Deals out each number below `end`, once.
locked port Turns = Counter { next }

type Counter { end: Size, count: Size = 0 }

fn Counter.next(edit self) -> Size? {
  if @count == @end { return none }
  @count += 1
  @count - 1
}

// Returns the coverage of each section, or none for one that a pass for history had to give up on.
// Each core takes the next section when it's free, and keeps its batches from one to the next.
fn Export.read_pass(
  self,
  parts: [Section],
  pass: Pass,
  calendar: Calendar,
  today: Day,
) -> List<Coverage?> {
  by_core = with Turns = Counter { end: parts.size } {
    cores.map(List.filled(min(cores.count(), parts.size), 0), _ => {
      var intake = Intake(@plan.layout, pass, calendar, today), done = List<(Size, Coverage)>()
      var scanner = Scanner(@source, @plan.layout)
      while Turns.next() is some(at) {
        intake.add_section(parts[at], edit scanner) catch NotHistory(_) {
          _ = intake.take_coverage()
          continue
        }

        done.push((at, intake.take_coverage()))
      }

      intake.flush()
      done
    })
  }

  var coverages = List<Coverage?>.filled(parts.size, none)
  for (at, coverage) in by_core.flatten() { coverages[at] = coverage }
  coverages
}

// These are only sure to be cut between rows once `read` has succeeded.
pub fn Export.sections(self) -> [Section] { @plan.sections }

// Goes through a section again, for what the books don't keep.
pub fn Export.reread(self, section: Section, use: fn(HashedRow)) {
  row_by_row.each_in(@source, @plan.layout, section, use) catch Misread(_) { fail @changed() }
}

// The failure for when a second reading doesn't match the first.
pub fn Export.changed(self) -> io.Error {
  :file(file, _) = @source else panic("bytes in memory are read the same way each time")
  file.error(:changed)
}
