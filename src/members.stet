// Picks out the donors behind the steps that `--donors` names.
import ./category { Category }
import ./donors { Donors }
import ./money { Cents }
import ./steps { plain_sum }

pub data UnknownStep { word: Text }

// Reads `all`, or some steps' words with commas between them.
pub fn steps_named(words: Str) -> List<Category> {
  if words == "all" {
    return Category.all.filter(category => category != :inactive)
  }

  words.split(',').map(word => step_called(word) else fail UnknownStep { word })
}

table step_called(word: Str) -> Category? {
  "new"             => :new
  "returning"       => :returning
  "gave-more"       => :increased
  "gave-the-same"   => :unchanged
  "gave-less"       => :reduced
  "lapsed"          => :lapsed
  "not-overdue-yet" => :not_overdue
  "refunded-later"  => :refunded_later
  "refunds-only"    => :refunds_only
  "anonymous"       => :anonymous
  else              => none
}

// A donor's number in their ledger, and their part of their step.
pub data Member { donor: u32, category: Category, earlier: Cents, current: Cents }

pub fn Member.change(self) -> Int { @current - @earlier }

pub spec fn Member.is_from(self, donors: Donors) -> Bool {
  @donor < donors.categories.size
    and @category == donors.categories[@donor]
    and @earlier == donors.earlier[@donor]
    and @current == donors.current[@donor]
}

pub spec fn Member.change_in(self, step: Category) -> Int {
  if @category == step { @current - @earlier } else { 0 }
}

pub fn members_of(donors: Donors, chosen: [Category]) -> List<Member> {
  claim every member in result { member.is_from(donors) and chosen.has(member.category) }
  claim every donor, category in donors.categories {
    result.count(member => member.donor == donor) == Int(chosen.has(category))
  }

  claim every step in chosen {
    result.count(member => member.category == step) == donors.count_in(step)
      and result.sum(member => member.change_in(step))
        == donors.current_in(step) - donors.earlier_in(step)
  }

  var members = List<Member>()
  for donor, category in donors.categories {
    invariant every other, own in donors.categories {
      members.count(member => member.donor == other) == Int(other < donor and chosen.has(own))
    }

    invariant every step in chosen {
      members.count(member => member.category == step)
          == donors.categories[..donor].count(own => own == step)
        and members.sum(member => member.change_in(step))
          == plain_sum(donors.categories, donors.current, step, 0, donor)
            - plain_sum(donors.categories, donors.earlier, step, 0, donor)
    }

    if not chosen.has(category) { continue }
    (earlier, current) = (donors.earlier[donor], donors.current[donor])
    members.push(Member { donor: u32(donor), category, earlier, current })
  }

  members
}
