import ./helpers { Gifts, whole_2025 }

// Twenty ordinary donors give 100 in 2024 and `usual` in 2025, beside these others. Returns who is
// set aside, income without them, and the verdict.
fn large_among(
  usual: Int,
  others: [(Str, Int, Int)],
  max_donors: Size = 5,
) -> (List<Text>, Trend, Effect)? {
  var gifts = Gifts()
  for n in 0..20 {
    gifts.add(2024_05_01, "donor {n}", "", 100)
    gifts.add(2025_05_01, "donor {n}", "", usual)
    gifts.add(2019_05_01, "inactive {n}", "", 1_000_000)
    gifts.add(2019_05_01, "also inactive {n}", "", 1)
  }

  for (name, earlier, current) in others {
    gifts.add(2024_05_01, name, "", earlier)
    gifts.add(2025_05_01, name, "", current)
  }

  books = gifts.books(whole_2025())
  found = try find(books.ledgers, bridge.build(books), max_donors)
  (found.few.donors.map(donor => donor.name), found.few.remainder, found.effect)
}

fn trend(earlier: Int, current: Int) -> Trend { Trend { earlier, current } }

test "one new gift hides a fall, and one that wasn't repeated hides a rise" {
  expect large_among(80, [("oak", 0, 5000)]) == (["oak"], trend(2000, 1600), :hide)
  expect large_among(120, [("oak", 5000, 0)]) == (["oak"], trend(2000, 2400), :hide)
}

test "a steady large gift waters a fall down" {
  expect large_among(70, [("oak", 50_000, 50_000)]) == (["oak"], trend(2000, 1400), :distort)
}

test "a large donor who moves with the rest hides nothing" {
  expect large_among(80, [("oak", 5000, 4000)]) == (["oak"], trend(2000, 1600), :agree)
}

test "a large refund or anonymous gift counts, and a refunded gift doesn't" {
  expect large_among(120, [("oak", 0, -5000)]) == (["oak"], trend(2000, 2400), :hide)
  expect large_among(80, [("", 0, 5000)]) == ([""], trend(2000, 1600), :hide)
  expect large_among(80, [("oak", 0, 5000), ("oak", 0, -5000)]) is none
}

test "large means ten times the median" {
  expect large_among(80, [("oak", 0, 999)]) is none
  expect large_among(80, [("oak", 0, 1000)]) is not none
}

test "only the largest few are set aside, and ties go by name" {
  others = [("elm", 0, 2000), ("oak", 3000, 0), ("ash", 2000, 0)]
  expect large_among(100, others, 2) == (["oak", "ash"], trend(2000, 4000), :hide)
  expect large_among(100, others, 0) is none
}

test "steady large donors don't crowd out the gift that hides a fall" {
  others = [("ash", 10_000, 10_000), ("elm", 10_000, 10_000), ("oak", 0, 1000)]
  expect large_among(80, others, 2) == (["oak"], trend(22_000, 21_600), :hide)
}

test "if the largest cancel out, the fewest that hide a rise are set aside" {
  others = [
    ("ash", 0, 9000),
    ("elm", 0, 9000),
    ("fir", 8000, 0),
    ("oak", 7000, 0),
    ("yew", 6000, 0),
  ]
  expect large_among(120, others, 3) == (["fir"], trend(15_000, 20_400), :hide)
}

// Each of these but the first is large, whatever is usual.
table Sum | cents: Int {
  nothing | 0
  least   | 2000
  more    | 2500
  most    | 9000
  refund  | -3000
}

type Usual = Int where 0 <= it <= 200
type Few = Int where 1 <= it <= 3

test "the verdict is hide just if the ordinary donors moved in another direction than income" (
  usual: Usual,
  sums: [(Sum, Sum); 5],
  max_donors: Few,
) {
  names = ["ash", "elm", "fir", "oak", "yew"]
  others = List.filled_by(5, at => (names[at], sums[at].0.cents, sums[at].1.cents))
  ordinary = 20 * (usual - 100)
  whole = ordinary + others.sum(other => other.2 - other.1)
  says_hide = large_among(usual, others, max_donors)?.2 == :hide
  expect says_hide == (whole.sign() != ordinary.sign())
}

test "five points is the least that distorts" {
  expect effect_on(trend(1000, 900), trend(10_000, 9500)) == :distort
  expect effect_on(trend(1000, 900), trend(10_000, 9499)) == :agree
  expect effect_on(trend(1000, 900), trend(10_000, 8500)) == :distort
  expect effect_on(trend(0, 10), trend(1000, 1010)) == :distort
  expect effect_on(trend(0, 10), trend(0, 1010)) == :agree
  expect effect_on(trend(1, -max_cents), trend(max_cents, -max_cents)) == :distort
}
