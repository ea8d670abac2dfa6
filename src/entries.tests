fn round_trip(pushed: [Entry]) -> List<Entry> {
  var entries = Entries()
  for entry in pushed { entries.push(entry) }
  entries.list()
}

test "an entry comes back as it was, on either side of each limit" {
  entry = Entry {
    cents: each(1, -1, amount_limit - 1, amount_limit, -amount_limit, -amount_limit - 1, 1 << 40),
    when: each(When.all),
    donor: each(0, 1 << 16, donor_limit - 1, donor_limit),
    campaign: each(0, campaign_limit - 1, campaign_limit),
  }

  expect round_trip([entry]) == [entry]
}

test "no entry is lost or changed" (pushed: List<Entry>) {
  stored = round_trip(pushed)
  expect stored.size == pushed.size
  expect pushed.all(entry => stored.count(e => e == entry) == pushed.count(e => e == entry))
}

test "entries that are added together may cross pages" {
  size = each(page_entries - 1, page_entries, page_entries + 1, 2 * page_entries + 5)
  pushed = List.filled_by(size, at => {
    Entry { cents: at - 9, when: :current, donor: u32(100 * at), campaign: 3 }
  })

  var entries = Entries()
  for _ in 0..2 {
    entries.extend(
      pushed.map(entry => gift_of(entry.cents, entry.when, entry.campaign)),
      pushed.map(entry => entry.donor),
    )
  }

  expect entries.list() == pushed + pushed
}

type Small = Int where -amount_limit <= it < amount_limit

test "gifts merge just if they're alike and their sum fits" (
  a: Small,
  b: Small,
  is_same: (Bool, Bool),
) {
  first = gift_of(a, :current, 255)
  second =
    gift_of(b, if is_same.0 { :current } else { :overdue }, if is_same.1 { 255 } else { 127 })
  expect can_merge(first, second) == (is_same == (true, true) and is_small(a + b, 0))
  if can_merge(first, second) { expect merge(first, second) == gift_of(a + b, :current, 255) }
  expect not can_merge(no_gift, first)
}

test "a gift keeps each kind of date, beside any amount and campaign" (cents: Small, campaign: u8) {
  when = each(When.all)
  expect entry_of(gift_of(cents, when, campaign), 7) == Entry { cents, when, donor: 7, campaign }
  expect when == :before or not can_merge(no_gift, gift_of(cents, when, campaign))
}
