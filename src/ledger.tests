fn batch_of(donors: [Str]) -> Batch {
  var batch = Batch()
  for donor in donors { batch.add(donor, 0, :current, 0, 100) }
  batch
}

test "named donors keep their number, and each anonymous gift has its own" {
  var ledger = Ledger()
  ledger.append(batch_of(["ann", "", "bo", "", "ann"]))
  expect ledger.entries.map(entry => entry.donor) == [0, 1, 2, 3, 0]
  expect ledger.is_anonymous(3) and not ledger.is_anonymous(2)
}

test "a later batch shares the numbers of an earlier one" {
  var ledger = Ledger()
  ledger.append(batch_of(["ann"]))
  ledger.append(batch_of(["bo", "ann"]))
  expect ledger.entries.map(entry => entry.donor) == [0, 1, 0]
  expect ledger.donor_name(1) == "bo"
}
