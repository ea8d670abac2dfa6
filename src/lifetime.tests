import random

fn lifetime_of(rows: [(Day, Cents, Str)]) -> Lifetime {
  var lifetime = Lifetime()
  for (day, cents, campaign) in rows { lifetime.add(day, cents, campaign) }
  lifetime
}

test "the last gift goes by its date, its amount and its campaign, in any order of rows" (
  seed: u64,
) {
  var rows: List<(Day, Cents, Str)> = [
    (2020_01_01, -5, "Art"),
    (2021_01_01, 90, "Art"),
    (2025_05_01, 20, "Art"),
    (2025_05_01, 30, "Roof"),
    (2025_05_01, 30, "Roof 2"),
    (2025_05_01, 30, "food"),
    (2025_05_02, -30, "Roof"),
    (2025_05_03, 0, "Art"),
  ]

  var rng = random.new(seed)
  rng.shuffle(edit rows)
  lifetime = lifetime_of(rows)
  expect lifetime.cents == 165
  expect lifetime.giving == Giving {
    first_day: 2021_01_01,
    last_day: 2025_05_01,
    last_cents: 30,
    last_campaign: "Roof".bytes,
  }
}

test "a donor who has only refunds has a lifetime, but no gifts" {
  lifetime = lifetime_of([(2025_01_05, -12, "Food")])
  expect lifetime.cents == -12 and lifetime.giving is none
  expect Lifetime().is_empty() and not lifetime.is_empty()
}
