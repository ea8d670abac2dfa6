import ./entries { gift_of }

const gift = Entry { cents: 100, when: :current, donor: 0, campaign: 0 }

fn batch_of(donors: [Str]) -> Batch {
  var batch = Batch()
  for at, donor in donors {
    batch.add(donor, 0, Entry { ..gift, cents: 1 + at, campaign: u32(at) })
  }

  batch
}

test "named donors keep their number, and each anonymous gift has its own" {
  var ledger = Ledger()
  ledger.append(batch_of(["ann", "", "bo", "", "ann"]))
  ledger.close()
  expect ledger.entries.list().sorted_by(entry => entry.cents).map(entry => entry.donor)
    == [0, 1, 2, 3, 0]
  expect ledger.is_anonymous(3) and not ledger.is_anonymous(2)
}

test "a later batch shares the numbers of an earlier one" {
  var ledger = Ledger()
  ledger.append(batch_of(["ann"]))
  ledger.append(batch_of(["bo", "ann"]))
  ledger.close()
  expect ledger.entries.list().map(entry => (entry.donor, entry.cents)).sorted()
    == [(0, 1), (0, 2), (1, 1)]
  expect ledger.donor_name(1) == "bo"
}

test "only an e-mail address is put in small letters, whatever its size and whatever follows it" {
  padding = "Z".repeat(each(0, 57, 58, 59, 100))
  is_quick = each(false, true)
  var batch = Batch(), ledger = Ledger()
  for name in ["{padding}`AZ[_@", "{padding}`AZ[_?"] {
    if is_quick and name.size < 64 {
      batch.add_small((name + "@".repeat(64)).bytes[..64], name.size, 0, gift_of(100, :current, 0))
    } else {
      batch.add(name, 0, gift)
    }
  }

  ledger.append(batch)
  expect ledger.donor_name(0) == "{padding.lower_ascii()}`az[_@"
  expect ledger.donor_name(1) == "{padding}`AZ[_?"
}

test "a ledger may have more donors than a small entry can number" {
  var ledger = Ledger()
  ledger.history = List.filled(donor_limit - 1, History.anonymous)
  for _ in 0..2 { ledger.append(batch_of(["ann", "bo"])) }
  ledger.close()
  expect ledger.entries.list().map(entry => (Text(ledger.donor_name(entry.donor)), entry.cents))
    == [("ann", 2), ("bo", 2), ("bo", 2)]
}

test "a donor's gifts in a row to one campaign make one entry, while their sum is small" {
  var batch = Batch(), ledger = Ledger()
  for (cents, campaign) in [(5, 0), (-2, 0), (7, 1), (500_000, 1), (500_000, 1)] {
    batch.add("ann", 0, Entry { ..gift, cents, campaign: u32(campaign) })
  }

  ledger.append(batch)
  ledger.close()
  expect ledger.entries.list().map(entry => Int(entry.cents)) == [3, 500_007, 500_000]
}
