import csv
import ./marks { max_text_bytes }

table Piece | text: Str {
  letter    | "a"
  word      | "é and a longer run of text"
  comma     | ","
  quote     | "\""
  cell      | ",\"b,\"\"\r\n\r\","
  line      | "\n"
  crlf      | "\r\n"
  lone_cr   | "\r"
}

fn loaded(text: [u8]) -> Window? {
  var window = Window()
  window.load(:memory(copy text), 0, text.size) catch _ { return none }
  window
}

fn plain_marks(text: [u8]) -> List<Int> {
  var marks = List<Int>(), is_quoted = false
  for at, byte in text {
    if byte == '"' { is_quoted = not is_quoted }
    if byte is ',' | '\n' and not is_quoted { marks.push(at) }
  }

  marks
}

// Only an unclosed quote is allowed, since the next window may close it.
fn is_sound(text: Str) -> Bool {
  _ = csv.rows(text, ',') catch e { return e.kind == :unclosed_quote }
  true
}

fn check_marks(text: Str) {
  window = loaded(text)
  expect (window is not none) == is_sound(text)
  if window is some(found) {
    marks = plain_marks(text)
    expect List.filled_by(found.counts.marks, at => Int(found.mark(at))) == marks
    expect found.row_count() == marks.count(at => text[at] == '\n') - 1
    expect found.rows_end() == marks.last_where(at => text[at] == '\n')
  }
}

test "the marks are those of a plain loop, and only sound CSV has any" (
  lead: u8,
  pieces: List<Piece>,
) {
  check_marks("\n{"x".repeat(lead)},{pieces.map(piece => piece.text).join("")}\n")
}

test "any three pieces are judged rightly at the edge of a chunk, a group or a slab" {
  pieces = [each(Piece.all).text, each(Piece.all).text, each(Piece.all).text].join("")
  for edge in [64, 512, 4096] {
    for size in edge - 5..edge { check_marks("\n{"x".repeat(size)},{pieces}\n") }
  }
}

test "a window can be all marks" {
  check_marks("\n{each(",", "\n").repeat(max_text_bytes - 2)}\n")
}

test "text that isn't UTF-8 is refused, unless it's after the last line" {
  expect loaded(concat(["\na", [0xc3], "\n"])) is none
  expect loaded(concat(["\na\n", [0xc3]])) is not none
}

test "a character may cross from one chunk to the next, but may not be cut short there" {
  lead = "\né" + "x".repeat(each(56..64) + each(0, 64, 4032))
  expect loaded(lead + "€" + "x".repeat(200) + "é\n") is not none
  expect loaded(concat([lead, [0xe2, 0x82], "x".repeat(each(0, 200)), "é\n"])) is none
}

test "rows are regular only if each has the right number of cells" {
  expect loaded("\na,b\n\"c\n,\",d\r\ne,\"\n")?.is_regular(2) == true
  expect loaded(each("\na,b\n\n", "\na\nb,c,d\n", "\na\nb\n", "\na,b,c,d\n"))?.is_regular(2)
    == false
}
