// Writes the donors behind some steps as CSV, for a spreadsheet.
import parallel
import ./books { Books }
import ./bridge { Bridge }
import ./category { Category }
import ./donors { Donors }
import ./lifetime { Lifetime }
import ./members { Member, members_of }
import ./money { plain_amount_text }
import ./period { date_of }
import ./weights { is_large, large_limit }

const header = "donor,step,earlier,current,change,large,lifetime,first_gift,last_gift,last_amount,last_campaign\n"

// A row's text is from `start` to `end` in its ledger's.
data Line { ledger: Size, member: Member, start: Size, end: Size }

pub type Listing { lines: List<Line>, texts: List<Text> }

// `lifetimes` has a list for each ledger, with an item for each of its donors.
pub fn Listing.of(
  books: Books,
  bridge: Bridge,
  steps: [Category],
  take lifetimes: List<List<Lifetime>>,
) -> Listing {
  // Each donor in a chosen step has one row, with their own figures, and nobody else has any.
  claim every line in result.lines {
    line.ledger < bridge.donors.size
      and line.member.is_from(bridge.donors[line.ledger])
      and steps.has(line.member.category)
  }

  claim every ledger, donors in bridge.donors {
    every donor, category in donors.categories {
      result.lines.count(line => line.ledger == ledger and line.member.donor == donor)
        == Int(steps.has(category))
    }
  }

  // Whoever counts a step's rows, or adds up their changes, gets the report's figure.
  claim every step in steps {
    result.lines.count(line => line.member.category == step) == bridge.steps[Int(step)].donors
      and result.lines.sum(line => line.member.change_in(step))
        == bridge.steps[Int(step)].current - bridge.steps[Int(step)].earlier
  }

  limit = large_limit(bridge.donors)
  sheets = parallel.filled_by(bridge.donors.size, ledger => {
    names = books.ledgers[ledger].donor_names()
    sheet_of(ledger, bridge.donors[ledger], steps, names, lifetimes[ledger], limit)
  })

  drop(lifetimes)
  var lines = List<Line>(), texts = List<Text>()
  for done, sheet in take sheets {
    invariant every line in lines {
      line.ledger < done
        and line.member.is_from(bridge.donors[line.ledger])
        and steps.has(line.member.category)
    }

    invariant every ledger, donors in bridge.donors {
      every donor, category in donors.categories {
        lines.count(line => line.ledger == ledger and line.member.donor == donor)
          == Int(ledger < done and steps.has(category))
      }
    }

    invariant every step in steps {
      lines.count(line => line.member.category == step)
          == bridge.donors[..done].sum(donors => donors.count_in(step))
        and lines.sum(line => line.member.change_in(step))
          == bridge.donors[..done].sum(donors => donors.current_in(step))
            - bridge.donors[..done].sum(donors => donors.earlier_in(step))
    }

    prove sheet.is_of(done, bridge.donors[done], steps)
    lines.extend(sheet.lines)
    texts.push(take sheet.text)
  }

  parallel.sort_with(edit lines, (a, b) => a.place(texts[a.ledger]) < b.place(texts[b.ledger]))
  Listing { lines, texts }
}

pub fn Listing.write<E>(self, add: fn([u8]) fails E) {
  add(header)
  for line in @lines { add(@texts[line.ledger].bytes[line.start..line.end]) }
}

// One ledger's rows.
data Sheet { lines: List<Line>, text: Text }

spec fn Sheet.is_of(self, ledger: Int, donors: Donors, steps: [Category]) -> Bool {
  (every line in @lines {
    line.ledger == ledger and line.member.is_from(donors) and steps.has(line.member.category)
  })
    and (every donor, category in donors.categories {
      @lines.count(line => line.member.donor == donor) == Int(steps.has(category))
    })
    and every step in steps {
      @lines.count(line => line.member.category == step) == donors.count_in(step)
        and @lines.sum(line => line.member.change_in(step))
          == donors.current_in(step) - donors.earlier_in(step)
    }
}

// Many rows tie on their figures, so sorting reads their text. That's put in order here, while it's
// in this core's cache, so that merging the sheets reads each from front to back.
fn sheet_of(
  ledger: Size,
  donors: Donors,
  steps: [Category],
  names: [Str],
  lifetimes: [Lifetime],
  limit: Int?,
) -> Sheet {
  claim result.is_of(ledger, donors, steps)

  chosen = members_of(donors, steps)
  var draft = "", lines = List<Line>()
  for member in chosen {
    start = draft.size
    large = limit is some(least) and is_large(donors, member.donor, least)
    add_row(edit draft, names[member.donor], member, large, lifetimes[member.donor])
    lines.push(Line { ledger, member, start, end: draft.size })
  }

  lines.sort_with((a, b) => a.place(draft) < b.place(draft))
  var text = ""
  text.reserve(draft.size)
  for edit line in lines {
    start = text.size
    text.add(draft[line.start..line.end])
    (line.start, line.end) = (start, text.size)
  }

  proof same_members(lines, chosen)
  Sheet { lines, text }
}

proof fn same_members(lines: [Line], chosen: [Member]) {
  require is_permutation(lines.map(line => line.member), chosen)
  claim every line in lines { chosen.has(line.member) }
  claim every donor: Int {
    lines.count(line => line.member.donor == donor) == chosen.count(member => member.donor == donor)
  }

  claim every step: Category {
    lines.count(line => line.member.category == step)
        == chosen.count(member => member.category == step)
      and lines.sum(line => line.member.change_in(step))
        == chosen.sum(member => member.change_in(step))
  }

  listed = lines.map(line => line.member)
  prove every donor: Int {
    listed.count(member => member.donor == donor) == chosen.count(member => member.donor == donor)
  }

  prove every step: Category {
    listed.count(member => member.category == step)
        == chosen.count(member => member.category == step)
      and listed.sum(member => member.change_in(step))
        == chosen.sum(member => member.change_in(step))
  }
}

inline fn Line.place(self, text: [u8]) -> (Int, Int, Int, [u8]) {
  (Int(@member.category), -@member.change().abs(), -@member.current, text[@start..@end])
}

fn add_row(edit text: Text, name: Str, member: Member, large: Bool, lifetime: Lifetime) {
  text.add("{name_cell(name)},{member.category.label},")
  text.add(
    "{plain_amount_text(member.earlier)},{plain_amount_text(member.current)},{plain_amount_text(member.change())},"
  )
  text.add("{if large { "yes" } else { "no" }},{plain_amount_text(lifetime.cents)},")
  giving = lifetime.giving else return text.add(",,,\n")
  campaign = giving.last_campaign.utf8() else panic("a campaign is text")
  text.add("{date_of(giving.first_day)},{date_of(giving.last_day)},")
  text.add("{plain_amount_text(giving.last_cents)},{name_cell(campaign)}\n")
}

// A name that has its own `'` gets another, so that two donors never look the same.
fn name_cell(name: Str) -> Text {
  // A spreadsheet never finds a formula's sign at the start, even once it has taken off the quotes.
  claim result.get(Int(result.get(0) == '"')) is not some('=' | '+' | '-' | '@')

  guard = if name.get(0) is some('=' | '+' | '-' | '@' | '\'') { "'" } else { "" }
  if name.bytes.any(byte => byte is ',' | '"' | '\r' | '\n') {
    "\"{guard}{name.replace("\"", "\"\"")}\""
  } else {
    "{guard}{name}"
  }
}

test "a name is guarded if it could be a formula, and then quoted if it has to be" {
  sign = each("=", "+", "-", "@", "'")
  expect name_cell("{sign}1") == "'{sign}1" and name_cell("{sign}1,2") == "\"'{sign}1,2\""
  expect name_cell("a\rb") == "\"a\rb\"" and name_cell("a\nb") == "\"a\nb\""
  expect name_cell("\"=a") == "\"\"\"=a\""
}

test "nothing else in a name is changed" {
  name = each("", "a=1", "O'Neil", "a;=b", "a\tb", "\u{feff}Zoë", "\u{1b}[2J", "007")
  expect name_cell(name) == name
}
