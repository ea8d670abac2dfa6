// Picks out the donors behind the steps that `--donors` names.
import ./category { Category }
import ./donors { Donors }
import ./money { Cents }

pub data UnknownStep { word: Text }

// Reads `all`, or some steps' words with commas between them.
pub fn steps_named(words: Str) -> List<Category> {
  if words == "all" {
    return Category.all.filter(category => category != :inactive)
  }

  words.split(',').map(word => step_called(word) else fail UnknownStep { word })
}

table step_called(word: Str) -> Category? {
  "new"             => :new
  "returning"       => :returning
  "gave-more"       => :increased
  "gave-the-same"   => :unchanged
  "gave-less"       => :reduced
  "lapsed"          => :lapsed
  "not-overdue-yet" => :not_overdue
  "refunded-later"  => :refunded_later
  "refunds-only"    => :refunds_only
  "anonymous"       => :anonymous
  else              => none
}

// A donor's number in their ledger, and their part of their step.
pub data Member { donor: u32, category: Category, earlier: Cents, current: Cents }

pub fn Member.change(self) -> Int { @current - @earlier }

pub fn members_of(donors: Donors, steps: [Category]) -> List<Member> {
  var members = List<Member>()
  for donor, category in donors.categories {
    if not steps.has(category) { continue }
    (earlier, current) = (donors.earlier[donor], donors.current[donor])
    members.push(Member { donor: u32(donor), category, earlier, current })
  }

  members
}
