// Sums up one donor's rows, in whatever order they come.
import ./money { Cents }
import ./period { Day }

// The date of a donor's earliest gift, and their latest one. A gift that was refunded still counts.
pub data Giving { first_day: Day, last_day: Day, last_cents: Cents, last_campaign: List<u8> }

pub spec data DatedRow { day: Int, cents: Int, campaign: List<u8> }

pub type Lifetime {
  pub readonly cents: Int = 0,  // Gifts less refunds.
  pub readonly giving: Giving? = none,
  pub readonly rows: ProofOnly<List<DatedRow>> = proof_only([]),
}
  claim @cents == @rows.sum(row => row.cents)

  // What's shown comes from real gifts, and never from a refund or a sum.
  claim if @giving is some(giving) {
    (any row in @rows { row.cents > 0 and row.day == giving.first_day })
      and any row in @rows { row.cents > 0 and giving.ends_with(row) }
  }

  // No gift is earlier than the first, or ranks above the last.
  claim every row in @rows {
    if row.cents > 0 { @giving is some(giving) and giving.covers(row) }
  }

spec fn Giving.ends_with(self, row: DatedRow) -> Bool {
  row.day == @last_day and row.cents == @last_cents and row.campaign == @last_campaign
}

spec fn Giving.covers(self, row: DatedRow) -> Bool {
  @first_day <= row.day <= @last_day
    and (row.day < @last_day
      or row.cents < @last_cents
      or (row.cents == @last_cents and not row.campaign < @last_campaign))
}

pub fn Lifetime.new() -> Lifetime { Lifetime {} }

pub fn Lifetime.is_empty(self) -> Bool { @cents == 0 and @giving is none }

pub fn Lifetime.add(edit self, day: Day, cents: Cents, campaign: [u8]) {
  claim @rows == old @rows + [DatedRow { day, cents, campaign }]

  @rows = proof_only(@rows + [DatedRow { day, cents, campaign }])
  @cents += cents
  if cents <= 0 { return }
  edit giving = @giving else {
    @giving = Giving { first_day: day, last_day: day, last_cents: cents, last_campaign: campaign }
    return
  }

  giving.first_day = min(giving.first_day, day)
  if giving.gives_way_to(day, cents, campaign) {
    (giving.last_day, giving.last_cents) = (day, cents)
    giving.last_campaign.clear()
    giving.last_campaign.extend(campaign)
  }
}

// Of the gifts on the last date, the largest is shown, and then the campaign that's first.
fn Giving.gives_way_to(self, day: Day, cents: Cents, campaign: [u8]) -> Bool {
  if day != @last_day { return day > @last_day }
  if cents != @last_cents { return cents > @last_cents }
  campaign < @last_campaign
}
