// The terms in which claims say that money stays with its donor, span and campaign.
import ./batch { Payment }
import ./calendar { When }
import ./entries { Entry, entry_of }
import ./records { Record }

// One donor's gifts and refunds in one span, to one campaign. The empty name has the anonymous
// ones.
pub spec data Account { name: List<u8>, when: When, campaign: u32 } where when != :before

// Who one of a ledger's numbers stands for.
pub spec data Donor { name: List<u8>, hash: u32 }

pub spec fn Account.part_of(self, payment: Payment) -> Int {
  is_own = payment.name == @name and payment.when == @when and payment.campaign == @campaign
  if is_own { payment.cents } else { 0 }
}

pub spec fn Account.paid(self, payments: [Payment]) -> Int {
  payments.sum(payment => @part_of(payment))
}

// `name` is that of the entry's donor.
pub spec fn Account.part_of_entry(self, name: [u8], entry: Entry) -> Int {
  if name == @name and entry.when == @when and entry.campaign == @campaign {
    entry.cents
  } else {
    0
  }
}

pub spec fn Account.stored(self, entries: [Entry], donors: [Donor]) -> Int {
  entries.sum(entry => if donors.get(entry.donor) is some(donor) {
    @part_of_entry(donor.name, entry)
  } else {
    0
  })
}

// A record's note is a Gift.
pub spec fn Account.held(self, records: [Record]) -> Int {
  records.sum(record => @part_of_entry(record.name, entry_of(record.note, record.number)))
}

pub spec fn show_history(payments: [Payment], name: [u8]) -> Bool {
  payments.count(payment => payment.is_history_of(name)) > 0
}
