// Holds a stretch of the export, and the marks where its cells end.
import ./marks { Counts, TextBytes, find_marks, marks_room, padding, text_room }
import ./plain_reader { Misread }
import ./source { Source }

pub type Window {
  pub readonly text: List<u8> = List.filled(text_room, 0),
  pub readonly marks: List<u8> = List.filled(marks_room, 0),  // As bytes, to read two at once.
  pub readonly counts: Counts = Counts {},
} where text.size == text_room, marks.size == marks_room

pub fn Window.new() -> Window { Window {} }

// Reads the whole lines among the bytes from `start`, where there has to be a line break.
pub fn Window.load(edit self, source: Source, start: Size, size: TextBytes) {
  source.read_at(start, edit @text[..size])
  end = 1 + (@text[..size].find_last('\n') else fail Misread {})
  @text[end..end + padding].fill(0)
  @counts = find_marks(@text, end, edit @marks) else fail Misread {}
}

pub inline fn Window.mark(self, at: Int) -> u16 { @marks.load_le16(2 * at) }

// The line break at the start of the window doesn't end a row of its own.
pub fn Window.row_count(self) -> Size { @counts.line_breaks - 1 }

// Returns the position of the line break that ends the last whole row.
pub fn Window.rows_end(self) -> Size {
  var at = @counts.marks - 1
  while @text[@mark(at)] != '\n' { at -= 1 }
  @mark(at)
}

// Says whether every row has this many cells. A blank line has one.
pub fn Window.is_regular(self, cell_count: Size) -> Bool {
  if @row_count() * cell_count >= @counts.marks { return false }
  (text, marks) = (@text[..text_room], @marks[..marks_room])
  step = u16(min(cell_count, @counts.marks))
  var stray: u8 = 0, at: u16 = 0
  for _ in 0..@row_count() {
    at += step
    stray |= text[marks.load_le16(2 * Int(at))] ^ '\n'
  }

  stray == 0
}
