fn batch_of(donors: [Str]) -> Batch {
  var batch = Batch()
  for donor in donors { batch.add(donor, donor.size, 0, :current, 0, 100) }
  batch
}

test "named donors keep their number, and each anonymous gift has its own" {
  var ledger = Ledger()
  ledger.append(batch_of(["ann", "", "bo", "", "ann"]))
  expect ledger.entries.list().map(entry => entry.donor) == [0, 1, 2, 3, 0]
  expect ledger.is_anonymous(3) and not ledger.is_anonymous(2)
}

test "a later batch shares the numbers of an earlier one" {
  var ledger = Ledger()
  ledger.append(batch_of(["ann"]))
  ledger.append(batch_of(["bo", "ann"]))
  expect ledger.entries.list().map(entry => entry.donor) == [0, 1, 0]
  expect ledger.donor_name(1) == "bo"
}

test "only an e-mail address is put in small letters, whatever its size and whatever follows it" {
  padding = "Z".repeat(each(0, 57, 58, 59, 100))
  after = each("", "@".repeat(64))
  var batch = Batch(), ledger = Ledger()
  for name in ["{padding}`AZ[_@", "{padding}`AZ[_?"] {
    batch.add(name + after, name.size, 0, :current, 0, 1)
  }

  ledger.append(batch)
  expect ledger.donor_name(0) == "{padding.lower_ascii()}`az[_@"
  expect ledger.donor_name(1) == "{padding}`AZ[_?"
}
