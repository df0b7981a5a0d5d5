// Finds what looks like a slip in the files, but may be right. It's flagged, and still counts.
import ./ledger { Charge, Entry, Invoice }
import ./money { Money }
import ./period { Period }

const tax_tolerance: Money = 1

// A rate of 100% has this many units.
const whole_rate = 1_000_000

pub type Slip = tax_off_rate(invoice: Text, charge: Charge)

fn is_off_its_rate(charge: Charge) -> Bool {
  // Both sides are scaled up, so that nothing is rounded.
  gap = i128(charge.tax.units) * whole_rate - i128(charge.net.units) * charge.rate.units
  max(gap, -gap) > tax_tolerance.units * whole_rate
}

fn taxes_off_rate(invoices: Map<Text, Invoice>, entries: [Entry], period: Period) -> Set<Slip> {
  var active = Set<Str>()
  for entry in entries {
    if period.has(entry.date) { active.add(entry.invoice) }
  }

  var slips = Set<Slip>()
  for id, invoice in invoices {
    for charge in invoice.charges {
      if is_off_its_rate(charge) and active.has(id) { slips.add(:tax_off_rate(id, charge)) }
    }
  }

  slips
}

// Returns the slips that the period's report flags.
pub fn find(invoices: Map<Text, Invoice>, entries: [Entry], period: Period) -> Set<Slip> {
  taxes_off_rate(invoices, entries, period)
}
