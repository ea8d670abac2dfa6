test "a step's word is its label, and all is every step that a report can have" {
  expect steps_named("all").has(:canceled_elsewhere)  // It has no word of its own.
  steps = steps_named("all").filter(step => step != :canceled_elsewhere)
  expect steps.size == 10 and not steps.has(:inactive)
  words = steps.map(step => step.label.lower_ascii().replace(" ", "-"))
  expect steps_named(words.join(",")) == steps
}

test "the first word that isn't a step is refused" {
  word = each("", "all", "New", " new", "increased", "inactive", "nothing-in-either")
  _ = steps_named("lapsed,{word},lost") catch unknown {
    expect unknown.word == word
    return
  }

  expect false
}

test "a step's donors are picked once, however often it's named" {
  three = Donors {
    categories: [:new, :lapsed, :inactive],
    earlier: [0, 500, 0],
    current: [700, -100, 0],
  }

  expect members_of(three, [:lapsed, :reduced, :lapsed])
    == [Member { donor: 1, category: :lapsed, earlier: 500, current: -100 }]
}
