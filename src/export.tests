import system { FakeDisk }
import ./helpers {
  in_memory, mid_june, on_disk, plain_rows, read_export, today, totals_in, whole_2025,
}
import ./marks { max_text_bytes }
import ./money { TooMuchMoney }
import ./plain_reader { BadLine }

fn read_text(text: [u8], section_bytes: SectionBytes = 1000) -> Books {
  read_export(in_memory(text), whole_2025(), section_bytes).1
}

// Each total as "when donor campaign cents", sorted, since the cores add rows in any order.
fn entries_of(text: Str, section_bytes: SectionBytes = 1000) -> List<Text> {
  totals_in(read_text(text, section_bytes))
    .map(total => "{total.when.name} {total.donor} {total.campaign} {total.cents}")
    .sorted()
}

fn complaint(text: [u8]) -> Text {
  _ = read_text(text) catch BadLine(e) { return "{e.line}: {e.problem.message()}" }
  "accepted"
}

test "columns are found by name, in any order and case, among others" {
  text = "\u{feff}Amount,Note,Campaign, DONOR ,Date,Note\r\n"
    + "12.5,\"two\r\nlines\",\"Food, \"\"now\"\"\", ann ,2025-03-01T23:30:00-08:00,\r\n"
    + "\r\n,,,,,\r\n"
    + "-3,,,,2025-03-02 10:00,"
  expect plain_rows(text)
    == [(2025_03_01, "ann", "Food, \"now\"", 1250), (2025_03_02, "", "", -300)]
  expect entries_of(text) == ["current   -300", "current ann Food, \"now\" 1250"]
}

test "a row is blank if its cells are, once they're trimmed" {
  blank = each(" ", "\t", " , , ", "\" \",,")
  text = "date,donor,amount\n{blank}\n2025-01-01,ann,5\n{blank}"
  expect entries_of(text + each("", "\n")) == ["current ann  500"]
  expect complaint("{text}\n ,bo, \n") == "5: '' isn't a date like 2025-03-31"
}

test "a refund is negative however it's written" {
  row = each("5,refund", "-5,Refund", "-5,")
  expect entries_of("date,donor,amount,type\n2025-01-01,a,{row}") == ["current a  -500"]
}

test "the case of an e-mail address doesn't matter, but an id's does" {
  text = "date,donor,amount\n2025-01-01,Ann@X.org,1\n2025-01-01,ann@x.org,1\n2025-01-01,aB,1\n2025-01-01,Ab,1"
  expect entries_of(text) == ["current Ab  100", "current aB  100", "current ann@x.org  200"]
  expect read_text(text).ledgers.sum(ledger => ledger.donor_count()) == 3
}

test "a bad header is reported" {
  expect complaint("") == "1: there's no column called date"
  expect complaint("date,amount\n") == "1: there's no column called donor"
  expect complaint("date,donor,amount,Amount\n") == "1: more than one column is called amount"
}

test "a bad row is reported with its line" {
  start = "date,donor,amount,type,currency\n2025-01-01,\"a\nb\",5,Donation,usd\n"
  expect complaint(start + "2025-01-01,a,5,gift,USD") == "accepted"
  expect complaint(start + "2025-02-29,a,5,,usd") == "4: '2025-02-29' isn't a date like 2025-03-31"
  expect complaint(start + "2025-02-011,a,5,,usd")
    == "4: '2025-02-011' isn't a date like 2025-03-31"
  expect complaint(start + "2025-01-01,a,,,usd")
    == "4: '' isn't an amount like 1250.00, of at most ten trillion"
  expect complaint(start + "2025-01-01,a,1,000,,usd")
    == "4: the row has 6 cells, but the header has 5"
  expect complaint(start + "2025-01-01,a,5,payout,usd")
    == "4: the type is 'payout', and should be gift, donation or refund"
  expect complaint(start + "2025-01-01,a,-5,gift,usd")
    == "4: a gift can't be negative, unless its type is refund"
  expect complaint(start + "2025-01-01,a,5,,eur")
    == "4: the currency is 'eur', but earlier rows have 'usd'"
  expect read_text(start + "2025-01-01,a,9999999999999,,usd") fails TooMuchMoney {}
  expect complaint(concat([start, "2025-01-01,", [0xe9], ",5,,usd"])) == "4: the text isn't UTF-8"
  expect read_text(start + "2025-01-01,\"a,5,,usd\n") fails BadLine {
    line: 4,
    problem: :not_csv(:unclosed_quote),
  }
}

test "damaged input is read or refused, and never causes a panic" (position: u8, new_byte: u8?) {
  var input = copy "date,donor,amount,type\r\n2025-01-01 10:00,\"é\"\"\",5.25,refund\n".bytes
  at = Int(position) % input.size
  if new_byte is some(byte) { input[at] = byte } else { input.truncate(at) }
  _ = complaint(input)
}

table Line   | text: Str {
  gift       | "ann,2025-01-01,5,usd,Food\n"
  other_gift | "bo,2024-01-01,7,USD,Roof\r\n"
  anonymous  | ",2025-01-01,1,usd,\n"
  quoted     | "\"a\n\"\"b\",2025-01-01,-2,usd,\"\n\"\n"
  marked     | "\u{feff}ann,2025-01-01,5,usd,Food\n"
  blank      | "\n"
  commas     | ",,,,\n"
}

table Flaw    | text: Str {
  euros       | "ann,2025-01-01,5,eur,Food\n"
  short       | "ann,2025-01-01\n"
  stray_quote | "a\"nn,2025-01-01,5,usd,Food\n"
  open_quote  | "\"ann,2025-01-01,5,usd,Food\n"
}

fn outcome(text: Str, section_bytes: SectionBytes) -> List<Text> {
  entries_of(text, section_bytes) catch BadLine(e) { ["{e.line}: {e.problem.message()}"] }
}

test "the entries, or the first bad line, don't depend on where the sections are cut" (
  lines: List<Line>,
  flaws: (Flaw?, Flaw?),
  has_blank_start: Bool,
  section_bytes: u8,
) {
  rows = lines.map(line => line.text).join("")
  start = if has_blank_start { "\u{feff}\r\n\n\n" } else { "" }
  text = "{start}donor,date,amount,currency,campaign\n"
    + "{rows}{flaws.0?.text else ""}{rows}{flaws.1?.text else ""}"
  expect outcome(text, 1 + Int(section_bytes)) == outcome(text, text.size)
}

test "the first bad line doesn't depend on how the check is shared out" (
  lines: List<Line>,
  flaws: (Flaw, Flaw?),
  section_bytes: u8,
) {
  rows = lines.map(line => line.text).join("")
  text = "\u{feff}\ndonor,date,amount,currency,campaign\n"
    + "{Line.gift.text}{rows}{flaws.0.text}{rows}{flaws.1?.text else ""}"
  _ = plain_reader.check(text, 1 + Int(section_bytes)) catch BadLine(bad) {
    expect "{bad.line}: {bad.problem.message()}" == complaint(text)
    return
  }

  expect false
}

test "a cell that looks like rows for longer than a glimpse isn't cut" {
  note = "2025-01-01,bo,9,\n".repeat(glimpse_bytes / 8)
  text = "date,donor,amount,note\n2025-01-02,ann,1,\n2025-01-03,al,2,\"{note}\"\n2025-01-04,cy,3,"
  expect entries_of(text) == ["current al  200", "current ann  100", "current cy  300"]
}

test "the header and the first row may be far into the file" {
  gap = "\n".repeat(glimpse_bytes)
  (before, after) = each((gap, ""), ("", gap))
  expect entries_of("{before}date,donor,amount,currency\n{after}2025-01-02,ann,1,usd")
    == ["current ann  100"]
}

test "cores that meet the same donors and campaigns at once agree on their numbers" {
  rows = List.filled_by(24, at => "2025-01-01,donor {at % 3},{at + 1},appeal {at % 4}\n").join("")
  text = "date,donor,amount,campaign\n{rows}"
  expected = entries_of(text, text.size)
  simulate(() => {
    read = read_text(text, 100)
    expect read.ledgers.sum(ledger => ledger.donor_count()) == 3 and read.campaigns.size == 4
    expect entries_of(text, 100) == expected
  })
}

test "a row may be longer than a window" {
  note = "x".repeat(max_text_bytes)
  text = "date,donor,amount,note\n2025-01-02,ann,1,\n2025-01-03,bo,2,{note}\n2025-01-04,cy,3,\n"
  expect entries_of(text, text.size) == ["current ann  100", "current bo  200", "current cy  300"]
}

test "a row out of order among old ones is counted once, and its donor's history is found" {
  filler = "2020-01-01,old,1\n".repeat(200)
  stray = each("2025-02-02,ann,5\n", "2025-02-02, ann,5\n")
  text =
    "date,donor,amount\n2020-01-01,ann,1\n{filler}{filler}{stray}{filler}{filler}2025-03-03,bo,7\n"
  expect entries_of(text, 3000) == ["current ann  500", "current bo  700"]

  read = read_text(text, 3000)
  expect read.coverage.turnover == 81_300
  expect read.ledgers.sum(ledger => ledger.history.count(history => history == :unseen)) == 1
}

test "a currency that's too long for vector code is compared in full" {
  start = "date,donor,amount,currency\n2025-01-01,a,5,US Dollar\n"
  other = each("US Dolla", "US Dollars", "US Dollaz")
  expect complaint("{start}2025-01-01,a,5,us dollar\n") == "accepted"
  expect complaint("{start}2025-01-01,a,5,{other}\n")
    == "3: the currency is '{other}', but earlier rows have 'US Dollar'"
}

test "both readers accept just ten trillion, and not a cent more" {
  text = "date,donor,amount\n2025-01-01,a,9999999999999.99\n2025-01-01,a,0.01\n"
  expect plain_reader.check(text) succeeds
  expect entries_of(text) == ["current a  1000000000000000"]
  expect read_text(text + "2020-01-01,b,-0.01\n") fails TooMuchMoney {}
}

test "there may be more campaigns than a packed gift or the cache of spellings can number" {
  rows = List.filled_by(1100, at => "2025-01-01,ann,{at + 1},appeal {at}\n").join("")
  expect entries_of("date,donor,amount,campaign\n{rows}{rows}", 30_000)
    == List.filled_by(1100, at => "current ann appeal {at} {200 * (at + 1)}").sorted()
}

test "a file that's cut short while it's open is refused"
    with Fs, Disk, FileInfo, FileControl = FakeDisk.new() {
  start = "date,donor,amount\n2025-01-01,ann,5\n"
  var file = Export.of(on_disk(start + "2025-01-02,bo,7\n"))
  io.open_to_write("gifts.csv").resize(start.size)
  expect file.read(Calendar.of(whole_2025()), today) fails io.Error { reason: :busy, .. }
}

test "the rest of the earlier period is kept, even in a section of its own" {
  filler = "2024-09-01,bo,1\n".repeat(400)
  refund = each("2024-12-31,ann,-5\n", "2024-12-31, ann,-5\n")
  text = "date,donor,amount\n2024-05-01,ann,5\n{filler}{refund}{filler}2025-03-03,cy,7\n"
  (_, read) = read_export(in_memory(text), mid_june(), 3000)
  rest = totals_in(read).filter(total => total.when == :earlier_rest)
  expect rest.map(total => "{total.donor} {total.cents}").sorted() == ["ann -500", "bo 80000"]
}

test "a cut inside a message that ends in a line break doesn't bring the file into memory"
    with Fs, Disk, FileInfo, FileControl = FakeDisk.new() {
  message = "In memory of my mother, who was so well looked after last winter{each(".", "\n")}"
  rows =
    "2025-01-01,ann@example.org,10,\"{message}\"\n" + "2025-01-01,bo@example.org,10,\n".repeat(199)
  text = "date,donor,amount,note\n{rows.repeat(3)}"
  (file, read) = read_export(on_disk(text), whole_2025(), rows.size + 50)
  expect read.coverage.turnover == 600_000
  expect file.source is :file(_, _)
}

// Parts of a quoted message. Seen by themselves, most could as well be outside one.
table Phrase   | text: Str            | times: Size {
  line_break   | "\n"                 | 1
  crlf         | "\r\n"               | 1
  comma        | ","                  | 1
  quote        | "\"\""               | 1
  words        | "for Zoë "           | 20
  like_rows    | "2025-01-01,bo,9,\n" | 30
  past_glimpse | "2025-01-01,bo,9,\n" | 300
}

data Stretch { message: List<Phrase>, plain_rows: u8 }

fn Stretch.quoted_row(self) -> Text {
  message = @message.first_items(4).map(phrase => phrase.text.repeat(phrase.times)).join("")
  "2024-01-01,cy,2,\"{message}\"\n"
}

test "a sound export on disk is read a section at a time, whatever its messages are" (
  stretches: [Stretch; 5],
  size: u8,
) with Fs, Disk, FileInfo, FileControl = FakeDisk.new() {
  plain_row = "2025-01-01,ann@example.org,1,\n"
  rows = stretches.map(stretch => stretch.quoted_row() + plain_row.repeat(stretch.plain_rows))
  section_bytes = 500 + 10 * Int(size)
  text = "date,donor,amount,note\n{plain_row}{rows.join("")}"
  (file, read) = read_export(on_disk(text), whole_2025(), section_bytes)
  expect file.source is :file(_, _)
  longest = stretches.map(stretch => stretch.quoted_row().size).max() else panic("there are five")
  expect file.sections()
    .all(section => section.end - section.start <= section_bytes + longest + glimpse_bytes)

  // Both readings find each row once, and none inside a message.
  turnover = 1100 + 100 * stretches.sum(stretch => Int(stretch.plain_rows))
  var found = 0
  for section in file.sections() {
    file.reread(section, row => { found += row.cents })
  }

  expect read.coverage.turnover == turnover and found == turnover
}
