// All that a report needs from an export.
import ./coverage { Coverage }
import ./ledger { Ledger }

// Donors are dealt among this many ledgers, by the top bits of their hash. Cores then seldom want
// the same ledger at once, and the totals of one ledger's donors fit in a core's own cache.
const ledger_bits = 5
pub const ledger_count = 1 << ledger_bits

pub inline fn ledger_for(hash: u32) -> Int { Int(hash >> (32 - ledger_bits)) }

// The order of the campaigns, and of a ledger's donors, differs from run to run.
pub data Books {
  ledgers: List<Ledger>,
  campaigns: List<Text>,
  coverage: Coverage,
  may_miss_types: Bool,
}

pub fn Books.has_campaigns(self) -> Bool { @campaigns.any(name => not name.is_empty()) }
