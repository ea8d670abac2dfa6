import time { Date }
import ./money { parse_cents }
import ./period { day_of }

// Puts each text in a row of its own, after another cell.
fn column_of(texts: [Text], line_end: Str = "\n") -> (Window, Column<Cell>) {
  text = "\n" + texts.map(cell => "9,{cell}{line_end}").join("")
  var window = Window(), cells = [Cell(0); block_rows]
  window.load(:memory(copy text.bytes), 0, text.size)
  find_cells(window, 1, 2, texts.size, edit cells)
  drop_returns(window, texts.size, edit cells)
  (window, cells)
}

fn days_of(texts: [Text]) -> List<Int?> {
  (window, cells) = column_of(texts)
  var days = [odd; block_rows]
  read_days(window, cells, texts.size, edit days)
  days[..texts.size].map(day => if day == odd { none } else { Int(day) })
}

// `kind` is the type of every row.
fn amounts_of(texts: [Text], kind: Str = "") -> List<Int?> {
  var cents = [ShortCents(0); block_rows], days = [u32(1); block_rows]
  (window, cells) = column_of(texts)
  read_amounts(window, cells, texts.size, edit cents, edit days)
  (kinds_window, kinds) = column_of(texts.map(_ => Text(kind)))
  apply_types(kinds_window, kinds, texts.size, edit cents, edit days)
  List.filled_by(texts.size, at => if days[at] == odd { none } else { Int(cents[at]) })
}

// Every text that differs from this one in one byte, or stops short of it.
fn near(text: Str) -> List<Text> {
  List.filled_by(text.size, at => at).flat_map(at => {
    ["0", "9", "/", ":", "-", ".", " ", "T", "é"].map(other => text[..at] + other + text[at + 1..])
      + [Text(text[..at])]
  })
}

test "cells are found with either line end" {
  texts = List.filled_by(each(1, 17, block_rows), at => "x".repeat(at % 5))
  (window, cells) = column_of(texts, each("\n", "\r\n"))
  for at, text in texts {
    expect window.text[start_of(cells[at])..][..size_of(cells[at])] == text.bytes
  }
}

test "the days of each month are those of the calendar" {
  year = each("0004", "1900", "2023", "2024", "2100", "9999")
  for month in 0..14 {
    texts = List.filled_by(34, day => "{year}-{month.zero_pad(2)}-{day.zero_pad(2)}")
    expect days_of(texts) == texts.map(text => Date.parse(text).map(date => Int(day_of(date))))
  }

  expect days_of(["2000-02-29"]) == [none]  // It's left to the plain reader.
}

test "a date with any byte changed is read as the plain reader would" {
  texts = near("2025-10-21T1")
  expect days_of(texts) == texts.map(text => {
    if text.size > 10 and text[10] is not 'T' | ' ' { return none }
    Date.parse(text.bytes.first_items(10)).map(date => Int(day_of(date)))
  })
}

test "a date is read afresh if it differs from those before it" {
  usual = each("2025-10-21T1", "2025-10-21", "2025-02-30")
  for text in near("2025-10-21T1") {
    texts = List.filled(2 * lanes, Text(usual)) + [text] + List.filled(2 * lanes, Text(usual))
    expect days_of(texts) == texts.map(alone => days_of([alone])[0])
  }
}

test "a short amount is read as the plain reader would" {
  texts = near(
    each(
      "7",
      "-7",
      "1.5",
      "-0.05",
      "12.34",
      "12345678",
      "-999999",
      "999999.9",
      "-1234.56",
      "99999.99",
      "123456.78",
    )
  )
  expect amounts_of(texts) == texts.map(text => {
    is_short = text.size <= 8 and text.trim_prefix("-").cut('.').0.size <= 6
    if is_short { parse_cents(text).map(cents => Int(cents)) } else { none }
  })
}

test "the type decides an amount's sign" {
  expect amounts_of(["5", "-5"], each("refund", "REFUND")) == [-500, -500]
  expect amounts_of(["5", "-5", "-0"], each("gift", "Gift", "donatioN")) == [500, none, 0]
  expect amounts_of(["5"], each("gif", "gifts", "donations", " gift", "\"gift\"", "refunc"))
    == [none]
}

test "a word matches in either case, but only its letters have one" {
  (window, cells) = column_of(["us$", "US$", "us\u{4}", "us", "us$$", ""])
  var days = [u32(1); block_rows]
  expect_word(window, cells, 6, Word.of("Us$") else panic("it's short"), edit days)
  expect days[..6].list() == [1, 1, odd, odd, odd, odd]
  expect Word.of(each("nine long", "\"a\"")) is none
}

test "the hashes are those of the plain function" (sizes: List<u8>) {
  texts = (sizes.first_items(40) + [0]).map(size => Text("Ann.Lee@example.org".repeat(14)[..size]))
  (window, cells) = column_of(texts)
  var hashes = [u32(0); block_rows], days = [u32(1); block_rows]
  hash_cells(window, cells, texts.size, edit hashes, edit days)
  expect hashes[..texts.size].list() == texts.map(text => hashing.hash_of(text))
  expect not days[..texts.size].has(odd)
}

test "a cell that needs trimming or unquoting isn't bare" {
  (window, cells) = column_of([" a", "a\t", "12345678 ", "\"a\"", "\"\"", "a b", ""])
  var hashes = [u32(0); block_rows], days = [u32(1); block_rows]
  hash_cells(window, cells, 7, edit hashes, edit days)
  expect days[..7].list() == [odd, odd, odd, odd, odd, 1, 1]
}
