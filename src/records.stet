// Invoices and the entries against them, and the order in which entries are taken.
import time
import ./money { Amount, Money, Rate }
import ./period { Period }

// What an invoice charges at one rate.
pub data Charge { rate: Rate, net: Amount, tax: Amount }

// The charges are in the order that breaks a tie for a leftover cent.
pub data Invoice { id: Text, date: time.Date, charges: List<Charge> }

// Returns the position of the charge at this rate.
pub fn Invoice.find_rate(self, rate: Rate) -> Int? {
  claim (result is not none) == @charges.any(charge => charge.rate == rate)
  claim if result is some(at) { 0 <= at < @charges.size and @charges[at].rate == rate }

  @charges.find_where(charge => charge.rate == rate)
}

// The entries of one day are taken by their turns. Credits come first, so that a credit and a
// payment of the same day never report tax on the credited part.
pub table Kind | noun: Str  | turn: Int {
  credit       | "credit"   | 0
  payment      | "payment"  | 1
  refund       | "refund"   | 2
  transfer_out | "transfer" | 3
  transfer_in  | "transfer" | 3
}

// A credit note, a payment, a refund or one side of a transfer.
pub data Entry {
  kind: Kind,
  id: Text,
  date: time.Date,
  invoice: Text,
  amount: Amount,
  rate: Rate? = none,  // the only rate that a credit is for
  line: Int,           // its place in its file
}

pub fn Entry.is_transfer(self) -> Bool { @kind is :transfer_out | :transfer_in }

// The ids and the rate settle what the date and the kind don't, so the order of a file's rows never
// matters. A transfer's two sides come together, with the one that it's from first.
pub fn Entry.order(self) -> (time.Date, Int, Str, Int, Str, Bool, Rate) {
  (@date, @kind.turn, @id[..], Int(@kind), @invoice[..], @rate is none, -(@rate else 0))
}

// The order again, for claims, from README.md.
pub spec fn comes_before(a: Entry, b: Entry) -> Bool {
  if a.date != b.date { return a.date < b.date }
  if a.is_transfer() != b.is_transfer() { return b.is_transfer() }
  if a.kind != b.kind and not a.is_transfer() { return a.kind == :credit or b.kind == :refund }
  if a.id != b.id { return a.id < b.id }
  if a.kind != b.kind { return a.kind == :transfer_out }
  if a.invoice != b.invoice { return a.invoice < b.invoice }
  a.rate is some(rate) and not (b.rate is some(other) and other >= rate)
}

pub spec fn is_in_order(entries: [Entry]) -> Bool { entries.sorted((a, b) => comes_before(a, b)) }

pub spec fn Entry.identity(self) -> (Kind, Text, Text, Rate?) { (@kind, @id, @invoice, @rate) }

// Whether no entry is there twice for one invoice and rate.
pub spec fn has_no_repeats(entries: [Entry]) -> Bool {
  entries.all_distinct(entry => entry.identity())
}

pub spec fn cash_received(entry: Entry) -> Money {
  match entry.kind {
    :credit => 0
    :payment | :transfer_in => entry.amount
    :refund | :transfer_out => -entry.amount
  }
}

pub spec fn credit_given(entry: Entry) -> Money {
  if entry.kind == :credit { entry.amount } else { 0 }
}

// Whether, over any run of days, transfers bring in just what they take out.
pub spec fn transfers_cancel_out(entries: [Entry]) -> Bool {
  every period: Period { entries.sum(entry => cash_transferred(entry, period)) == 0 }
}

pub spec fn cash_transferred(entry: Entry, period: Period) -> Money {
  if entry.is_transfer() and period.first <= entry.date <= period.last {
    cash_received(entry)
  } else {
    0
  }
}
