import ./helpers { Gifts, whole_2025 }

test "a step's word is its label, and all is every step that the report has" {
  steps = steps_named("all")
  expect steps.size == 10 and not steps.has(:inactive)
  words = steps.map(step => step.label.lower_ascii().replace(" ", "-"))
  expect steps_named(words.join(",")) == steps
}

test "the first word that isn't a step is refused" {
  word = each("", "all", "New", " new", "increased", "inactive", "nothing-in-either")
  _ = steps_named("lapsed,{word},lost") catch unknown {
    expect unknown.word == word
    return
  }

  expect false
}

test "a step's donors are picked once, however often it's named" {
  var gifts = Gifts()
  gifts.add(2024_03_01, "ann", "", 500)
  gifts.add(2025_03_01, "ann", "", -100)
  gifts.add(2025_03_01, "bo", "", 700)
  books = gifts.books(whole_2025())
  [member] = members_of(bridge.build(books), [:lapsed, :reduced, :lapsed]) else panic("just one")
  expect books.ledgers[member.ledger].donor_name(member.donor) == "ann"
  expect member.category == :lapsed and member.earlier == 500 and member.change() == -600
}
