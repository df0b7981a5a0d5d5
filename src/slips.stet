// Finds what looks like a slip in the files, but may be right. It's flagged, and still counts.
import time { Date }
import ./ledger { Charge, Entry, Invoice, Kind }
import ./money { Money }
import ./period { Period }

const tax_tolerance: Money = 1

// A rate of 100% has this many units.
const whole_rate = 1_000_000

// In days. It's how early a payment can be without a flag, and how long the flag is shown.
const half_a_year = 183

pub data EarlyPayment { id: Text, date: Date, invoice: Text, invoice_date: Date }

// What a payment or a refund has in common with a copy of it under another id.
pub data Likeness { kind: Kind, invoice: Text, date: Date, amount: Money }

pub type Slip =
  | tax_off_rate(invoice: Text, charge: Charge)
  | early(EarlyPayment)
  | repeated(likeness: Likeness, count: Int)

fn is_off_its_rate(charge: Charge) -> Bool {
  // Both sides are scaled up, so that nothing is rounded.
  gap = i128(charge.tax.units) * whole_rate - i128(charge.net.units) * charge.rate.units
  max(gap, -gap) > tax_tolerance.units * whole_rate
}

fn taxes_off_rate(invoices: Map<Text, Invoice>, entries: [Entry], period: Period) -> Set<Slip> {
  var active = Set<Str>()
  for entry in entries {
    if period.has(entry.date) { active.add(entry.invoice) }
  }

  var slips = Set<Slip>()
  for id, invoice in invoices {
    for charge in invoice.charges {
      if is_off_its_rate(charge) and active.has(id) { slips.add(:tax_off_rate(id, charge)) }
    }
  }

  slips
}

fn days_between(from: Date, to: Date) -> Int { Int(to.day_number()) - from.day_number() }

// A mistyped year puts a payment in a period that's long filed, so it's flagged in those where it
// was more likely made.
fn early_payment(entry: Entry, invoices: Map<Text, Invoice>, period: Period) -> Slip? {
  if entry.kind != :payment or entry.amount == 0 { return none }
  invoice_date = invoices[entry.invoice].date
  if days_between(entry.date, invoice_date) <= half_a_year { return none }
  if invoice_date > period.last or days_between(invoice_date, period.first) > half_a_year {
    return none
  }

  :early(EarlyPayment { id: entry.id, date: entry.date, invoice: entry.invoice, invoice_date })
}

fn repeats(entries: [Entry], period: Period) -> List<Slip> {
  var counts = Map<Likeness, Int>()
  for entry in entries {
    Entry { kind, invoice, date, amount, .. } = entry
    if kind is :payment | :refund and amount != 0 and period.has(date) {
      counts.increment(Likeness { kind, invoice, date, amount })
    }
  }

  counts.filter_map((likeness, count) => if count > 1 { :repeated(likeness, count) } else { none })
}

// Returns the slips that the period's report flags.
pub fn find(invoices: Map<Text, Invoice>, entries: [Entry], period: Period) -> Set<Slip> {
  var slips = taxes_off_rate(invoices, entries, period)
  slips.extend(entries.filter_map(entry => early_payment(entry, invoices, period)))
  slips.extend(repeats(entries, period))
  slips
}
