// Holds some donors' gifts and refunds in the two periods, with numbers in place of the names.
import cpu/simd512
import ./accounts { Account, Donor, show_history }
import ./batch { Batch, Payment, Pending }
import ./calendar { When }
import ./category { History }
import ./entries {
  Entries, Entry, Gift, can_merge, can_store, donor_limit, entries_of, entry_of, fits, is_gift_of,
  merge, no_gift, when_of,
}
import ./hashing { hashed }
import ./names { Numbering }
import ./records { Place, vacant }

// Most donors give to the same campaign again. So a donor's latest entry is held back as the note
// on their name, where more can be added to it, and `entries` is only complete after `close`.
pub type Ledger {
  pub readonly entries: Entries = Entries(),
  pub readonly history: List<History> = [],  // An item for each donor.
  donors: Numbering = Numbering(),
  arrivals: List<Arrival> = [],
  pub readonly known: ProofOnly<List<Donor>> = proof_only([]),  // An item for each donor.
}
  claim @known.size == @history.size
  claim every entry in @entries.items() { entry.donor < @known.size }
  claim every record in @donors.records.list {
    record.number < @known.size
      and @known[record.number].name == record.name
      and (record.note == no_gift or fits(record.note, record.number))
  }

  // A named donor has just one number.
  claim every at, donor in @known { (@history[at] == :anonymous) == donor.name.is_empty() }
  claim every donor in @known {
    donor.name.is_empty()
      or (donor.hash == hashed(donor.name) and @donors.has(donor.name, donor.hash))
  }
  claim every j in 0..@known.size {
    every i in 0..j {
      @known[i].name.is_empty() or @known[i].name != @known[j].name
    }
  }

  // Whoever still seems new is among the arrivals.
  claim every at, donor in @known {
    if @donors.is_open and @history[at] == :unseen {
      any arrival in @arrivals { arrival.donor == at and arrival.hash == donor.hash }
    }
  }

// Says whether a donor of this name would be returning, and not new.
pub spec fn Ledger.has_history(self, name: [u8]) -> Bool {
  any at, donor in @known { donor.name == name and @history[at] == :seen }
}

pub fn Ledger.is_open(self) -> Bool { @donors.is_open }

// All that the ledger has been given for an account.
pub spec fn Ledger.balance(self, account: Account) -> Int {
  account.stored(@entries.items(), @known)
    + if @is_open() { account.held(@donors.records.list) } else { 0 }
}

// A donor who was first met in the current span.
data Arrival { donor: u32, hash: u32 }

pub fn Ledger.new() -> Ledger {
  claim every account: Account { result.balance(account) == 0 }
  claim result.known.is_empty()

  Ledger {}
}

// How many entries are added together.
const run_size = 256

type Run { gifts: [Gift; run_size] = [0; run_size], donors: [u32; run_size] = [0; run_size] }

spec fn Run.entries(self, count: Int) -> [Entry] {
  require 0 <= count <= run_size

  entries_of(@gifts[..count], @donors[..count])
}

spec fn Run.is_sound(self, count: Int, donor_count: Int) -> Bool {
  0 <= count <= run_size
    and every k in 0..count { fits(@gifts[k], @donors[k]) and @donors[k] < donor_count }
}

// The balance, once the first `count` entries of a run have been added.
spec fn Ledger.balance_with(self, run: Run, count: Int, account: Account) -> Int {
  opaque

  require 0 <= count <= run_size

  @balance(account) + account.stored(run.entries(count), @known)
}

// How many lookups it takes for a prefetch to arrive.
const lead = 16

// With a million donors, each lookup waits for memory twice. So a row's bucket and then its record
// are fetched while the rows before it are compared.
pub simd fn Ledger.append(edit self, batch: Batch) {
  require @is_open()

  // Each row's amount is counted once, under its own donor, span and campaign.
  claim every account: Account {
    @balance(account) == (old self).balance(account) + account.paid(batch.payments)
  }

  // A donor isn't new just if one of their rows came before the current span.
  claim every name: List<u8> {
    @has_history(name) == ((old self).has_history(name) or show_history(batch.payments, name))
  }

  simd512.enable()
  var places = [Place(0); lead], run = Run {}, others = [u8(0); run_size]
  for row in batch.rows.first_items(2 * lead) { @donors.prefetch_bucket(row.hash) }
  for at, row in batch.rows.first_items(lead) {
    places[at] = @donors.prefetch_record(row.hash, row.name_size)
  }

  for start in 0..batch.rows.size by run_size {
    @add_run(batch, start, edit places, edit run, edit others)
  }
}

spec fn Ledger.has_places(self, places: [Place]) -> Bool {
  every place in places { place == vacant or @donors.records.has(place) }
}

// Adds up to `run_size` rows, from `start` on. `places` has a guess for each of the next rows.
inline fn Ledger.add_run(
  edit self,
  batch: Batch,
  start: Size,
  edit places: [Place; lead],
  edit run: Run,
  edit others: [u8; run_size],
) {
  spec payments = batch.payments[start..min(start + run_size, batch.rows.size)]
  require start <= batch.rows.size
  proved require @has_places(places), @is_open()
  claim @has_places(places), @is_open()
  claim every account: Account {
    @balance(account) == (old self).balance(account) + account.paid(payments)
  }

  claim every name: List<u8> {
    @has_history(name) == ((old self).has_history(name) or show_history(payments, name))
  }

  ahead = batch.rows[start..]
  rows = ahead.first_items(run_size)

  // Most rows are small gifts, from donors who are where the table would look first.
  var count: Size = 0, other_count: Size = 0
  spec var waiting = List<Payment>()
  for at, row in rows {
    invariant @has_places(places) and @is_open() and run.is_sound(count, @known.size)
    invariant waiting.size == other_count <= at
    invariant every k, payment in waiting { others[k] < at and payments[others[k]] == payment }
    invariant every account: Account {
      @balance_with(run, count, account) + account.paid(waiting)
        == (old self).balance(account) + account.paid(payments[..at])
    }

    invariant every name: List<u8> {
      (@has_history(name) or show_history(waiting, name))
        == ((old self).has_history(name) or show_history(payments[..at], name))
    }

    place = places[at % lead]
    if ahead.get(at + 2 * lead) is some(later) { @donors.prefetch_bucket(later.hash) }
    if ahead.get(at + lead) is some(later) {
      places[at % lead] = @donors.prefetch_record(later.hash, later.name_size)
    }

    batch.names.prefetch(Int(row.name_start) + 1024)
    proof batch.has_row(start + at)
    if @donors.records.is_at(place, batch.names[row.name_start..], row.name_size)
        and @is_just_a_gift(row, @donors.records.number_at(place)) {
      count += @hold(place, row.gift, edit run, count, proof_only(payments[at]))
    } else {
      others[other_count] = u8(at)
      other_count += 1
      spec waiting = waiting + [payments[at]]
    }
  }

  for k, at in others[..other_count] {
    invariant @has_places(places) and @is_open() and run.is_sound(count, @known.size)
    invariant every account: Account {
      @balance_with(run, count, account) + account.paid(waiting) - account.paid(waiting[..k])
        == (old self).balance(account) + account.paid(payments)
    }

    invariant every name: List<u8> {
      (@has_history(name) or show_history(waiting[k..], name))
        == ((old self).has_history(name) or show_history(payments, name))
    }

    prove batch.payments[start + at] == waiting[k]
    count += @add_other(batch, start + at, edit run, count)
  }

  @store(run, count)
}

inline fn Ledger.store(edit self, run: Run, count: Size) {
  proved require run.is_sound(count, @known.size)
  claim every account: Account {
    @balance(account) == (old self).balance_with(run, count, account)
  }

  @entries.extend(run.gifts[..count], run.donors[..count])
}

// Adds a gift to the one that's held for a donor, or else swaps them, and puts the old one in the
// run at `at`. Returns how many it has put there. Which it is can't be predicted, so there's no
// branch.
inline fn Ledger.hold(
  edit self,
  place: Place,
  gift: Gift,
  edit run: Run,
  at: Size,
  payment: ProofOnly<Payment>,
) -> Size {
  spec record = (old @donors.records.list)[(old @donors.records).position(place)]
  proved require @is_open(), run.is_sound(at, @known.size)
  proved require @donors.records.has(place)
    and record.name == payment.name
    and record.number < donor_limit
  proved require is_gift_of(gift, payment.cents, payment.when, payment.campaign)
  proved require payment.when != :before
  claim @donors.records.has_places_of(old @donors.records), @is_open()
  claim run.is_sound(at + result, @known.size) and every account: Account {
    @balance_with(run, at + result, account)
      == (old self).balance_with(old run, at, account) + account.part_of(payment)
  }

  held = @donors.records.note_at(place)
  (run.gifts[at], run.donors[at]) = (held, @donors.records.number_at(place))
  prove run.entries(at) == (old run).entries(at)
  prove run.entries(at + 1) == (old run).entries(at) + [entry_of(held, record.number)]
  @donors.set_note(place, if can_merge(held, gift) { merge(held, gift) } else { gift })
  Int((not can_merge(held, gift)) & (held != no_gift))
}

// Adds any row, and returns what `hold` does.
inline fn Ledger.add_other(
  edit self,
  batch: Batch,
  position: Size,
  edit run: Run,
  at: Size,
) -> Size {
  spec payment = batch.payments[position]
  require position < batch.rows.size
  proved require @is_open(), run.is_sound(at, @known.size)
  claim @donors.records.has_places_of(old @donors.records), @is_open()
  claim run.is_sound(at + result, @known.size) and every account: Account {
    @balance_with(run, at + result, account)
      == (old self).balance_with(old run, at, account) + account.part_of(payment)
  }

  claim every name: List<u8> {
    @has_history(name) == ((old self).has_history(name) or payment.is_history_of(name))
  }

  row = batch.rows[position]
  proof batch.has_row(position)
  entry = batch.entry_of(row, donor: u32(@history.size))
  if row.name_size == 0 {
    // Nothing ties two anonymous gifts together, so each gets its own number.
    @add_anonymous()
    proof more_donors_change_nothing(old self, self, run, at)
    @push(entry, proof_only(payment))
    return 0
  }

  name = batch.names[row.name_start..]
  place = @donors.find(name, row.name_size, row.hash)
    else @add_donor(name[..row.name_size], row.hash, entry.when)
  proof more_donors_change_nothing(old self, self, run, at)
  donor = @donors.records.number_at(place)
  prove @known[donor].name == payment.name
  if entry.when != :current and @history[donor] == :unseen { @history[donor] = :seen }
  if @is_just_a_gift(row, donor) {
    return @hold(place, row.gift, edit run, at, proof_only(payment))
  }

  if entry.when != :before { @push(Entry { ..entry, donor }, proof_only(payment)) }
  0
}

inline fn Ledger.push(edit self, entry: Entry, payment: ProofOnly<Payment>) {
  proved require entry.donor < @known.size
    and @known[entry.donor].name == payment.name
    and payment.has_figures_of(entry)
  claim every account: Account {
    @balance(account) == (old self).balance(account) + account.part_of(payment)
  }

  @entries.push(entry)
}

// The ledger has the same money as before, and perhaps more donors.
spec fn Ledger.has_just_added_donors(self, before: Ledger) -> Bool {
  before.known.is_prefix_of(@known)
    and @donors.records.has_places_of(before.donors.records)
    and @is_open() == before.is_open()
    and @entries.items() == before.entries.items()
    and every account: Account {
      account.held(@donors.records.list) == account.held(before.donors.records.list)
    }
}

proof fn more_donors_change_nothing(before: Ledger, after: Ledger, run: Run, count: Int) {
  require after.has_just_added_donors(before), run.is_sound(count, before.known.size)
  claim every account: Account {
    after.balance_with(run, count, account) == before.balance_with(run, count, account)
  }

  prove every account: Account {
    account.stored(run.entries(count), after.known)
      == account.stored(run.entries(count), before.known)
  }
}

// Says whether a row would make a small entry, and tells nothing new of its donor's history.
inline fn Ledger.is_just_a_gift(self, row: Pending, donor: u32) -> Bool {
  if not row.is_small() or donor >= donor_limit { return false }
  when = when_of(row.gift)
  when == :current or (when != :before and (@arrivals.is_empty() or @history[donor] != :unseen))
}

inline fn Ledger.add_anonymous(edit self) {
  claim @has_just_added_donors(old self)
  claim @known == old @known + [Donor { name: [], hash: 0 }]
  claim @history == old @history + [History.anonymous]

  @history.push(:anonymous)
  @known = proof_only(@known + [Donor { name: [], hash: 0 }])
}

inline fn Ledger.add_donor(edit self, name: [u8], hash: u32, when: When) -> Place {
  proved require not name.is_empty() and hash == hashed(name) and not @donors.has(name, hash)
  claim @known == old @known + [Donor { name, hash }]
  claim @history == old @history + [if when == :current { History.unseen } else { History.seen }]
  claim @has_just_added_donors(old self)
  claim @donors.records.has(result)
    and @donors.records.list[@donors.records.position(result)].name == name

  donor = u32(@history.size)
  @history.push(if when == :current { :unseen } else { :seen })
  @known = proof_only(@known + [Donor { name, hash }])
  if when == :current { @arrivals.push(Arrival { donor, hash }) }
  @donors.add(name, hash, donor)
}

// Adds the entries that were held back, and frees what only `append` needs.
pub fn Ledger.close(edit self) {
  require @is_open()

  // Each gift that was held is stored once, so the entries now have every balance.
  claim not @is_open() and @known == old @known and @history == old @history
  claim every account: Account {
    account.stored(@entries.items(), @known) == (old self).balance(account)
  }

  @arrivals = []
  @donors.close()
  (gifts, donors) = @donors.records.notes()
  spec holders = @donors.records.list.filter(record => record.note != 0)
  prove can_store(gifts, donors)
  prove entries_of(gifts, donors) == holders.map(record => entry_of(record.note, record.number))

  @entries.extend(gifts, donors)
}

// Returns the hash of each donor who has no row before the current span, so far.
pub fn Ledger.unseen_hashes(self) -> List<u32> {
  require @is_open()
  claim every at, donor in @known {
    if @history[at] == :unseen { result.has(donor.hash) }
  }

  @arrivals.filter_map(arrival => if @history[arrival.donor] == :unseen {
    arrival.hash
  } else {
    none
  })
}

pub fn Ledger.donor_count(self) -> Size { @history.size }

pub fn Ledger.donor_name(self, donor: Int) -> Str {
  if @is_anonymous(donor) { "" } else { @donors.records.name_of(donor) }
}

// The same for all the donors, without a search for each.
pub fn Ledger.donor_names(self) -> List<Str> { @donors.records.names(@donor_count()) }

pub fn Ledger.is_anonymous(self, donor: Int) -> Bool { @history[donor] == :anonymous }

// Which entries a total is about.
pub type Side = earlier | current | overdue | earlier_rest

pub fn Side.has(self, when: When) -> Bool {
  match self {
    :earlier => when.is_earlier()
    :current => when == :current
    :overdue => when == :overdue
    :earlier_rest => when == :earlier_rest
  }
}

// Gifts less refunds.
pub spec fn income(entries: [Entry], side: Side) -> Int {
  entries.sum(entry => if side.has(entry.when) { entry.cents } else { 0 })
}

pub spec fn income_from(entries: [Entry], donor: Int, side: Side) -> Int {
  entries.sum(entry => if entry.donor == donor and side.has(entry.when) { entry.cents } else { 0 })
}

pub spec fn in_campaign(entries: [Entry], campaign: Int) -> [Entry] {
  entries.filter(entry => entry.campaign == campaign)
}

// The bridge adds up entries by a donor's number, which gives what was paid in under their name.
pub proof fn Ledger.number_has_balance(self, donor: Int, account: Account) {
  require not @is_open(), 0 <= donor < @known.size, @history[donor] != :anonymous
  require @known[donor].name == account.name
  claim @balance(account) == @entries.items().sum(entry => {
    if entry.donor == donor { account.part_of_entry(account.name, entry) } else { 0 }
  })
}
