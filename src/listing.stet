// Writes the donors behind some steps as CSV, for a spreadsheet.
import parallel
import ./books { Books }
import ./bridge { Bridge }
import ./category { Category }
import ./large_gifts { large_multiple }
import ./lifetime { Lifetime }
import ./members { Member, members_of }
import ./money { plain_amount_text }
import ./period { date_of }
import ./weights { median_weight, weight }

pub const header = "donor,step,earlier,current,change,large,lifetime,first_gift,last_gift,last_amount,last_campaign\n"

pub data Line { member: Member, text: Text }

// `lifetimes` has a list for each ledger, with an item for each of its donors.
pub fn lines(
  books: Books,
  bridge: Bridge,
  steps: [Category],
  lifetimes: [List<Lifetime>],
) -> List<Line> {
  median = median_weight(bridge.donors)
  names = parallel.map(books.ledgers, ledger => ledger.donor_names())
  var listed = parallel.map(members_of(bridge, steps), member => {
    (ledger, donor) = (member.ledger, member.donor)
    large = is_large(weight(bridge.donors[ledger], donor), median)
    Line { member, text: row_text(member, names[ledger][donor], large, lifetimes[ledger][donor]) }
  })

  parallel.sort_owned(edit listed, (a, b) => a.place() < b.place())
  listed
}

fn is_large(own: Int, median: Int?) -> Bool {
  median is some(usual) and own >= large_multiple * usual
}

fn Line.place(self) -> (Int, Int, Int, Str) {
  (Int(@member.category), -@member.change().abs(), -@member.current, @text)
}

fn row_text(member: Member, name: Str, large: Bool, lifetime: Lifetime) -> Text {
  (earlier, current) = (plain_amount_text(member.earlier), plain_amount_text(member.current))
  part = "{member.category.label},{earlier},{current},{plain_amount_text(member.change())}"
  "{name_cell(name)},{part},{if large { "yes" } else { "no" }},{lifetime_cells(lifetime)}\n"
}

fn lifetime_cells(lifetime: Lifetime) -> Text {
  total = plain_amount_text(lifetime.cents)
  giving = lifetime.giving else return "{total},,,,"
  dates = "{date_of(giving.first_day)},{date_of(giving.last_day)}"
  campaign = giving.last_campaign.utf8() else panic("a campaign is text")
  "{total},{dates},{plain_amount_text(giving.last_cents)},{name_cell(campaign)}"
}

// A name that has its own `'` gets another, so that two donors never look the same.
fn name_cell(name: Str) -> Text {
  guard = if name.get(0) is some('=' | '+' | '-' | '@' | '\'') { "'" } else { "" }
  if name.bytes.any(byte => byte is ',' | '"' | '\r' | '\n') {
    "\"{guard}{name.replace("\"", "\"\"")}\""
  } else {
    "{guard}{name}"
  }
}

test "a name is guarded if it could be a formula, and then quoted if it has to be" {
  sign = each("=", "+", "-", "@", "'")
  expect name_cell("{sign}1") == "'{sign}1" and name_cell("{sign}1,2") == "\"'{sign}1,2\""
  expect name_cell("a\rb") == "\"a\rb\"" and name_cell("a\nb") == "\"a\nb\""
  expect name_cell("\"=a") == "\"\"\"=a\""
}

test "nothing else in a name is changed" {
  name = each("", "a=1", "O'Neil", "a;=b", "a\tb", "\u{feff}Zoë", "\u{1b}[2J", "007")
  expect name_cell(name) == name
}
