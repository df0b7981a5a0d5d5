// Finds what looks like a slip in the files, but may be right. It's flagged, and still counts.
import time { Date }
import ./money { Money }
import ./period { Period }
import ./records { Charge, Entry, Invoice, Kind }

const tax_tolerance: Money = 1

// A rate of 100% has this many units.
const whole_rate = 1_000_000

// In days. It's how early a payment can be without a flag, and how long the flag is shown.
const half_a_year = 183

pub data EarlyPayment { id: Text, date: Date, invoice: Text, invoice_date: Date }

// What a payment or a refund has in common with a copy of it under another id.
pub data Likeness { kind: Kind, invoice: Text, date: Date, amount: Money }

pub type Slip =
  | tax_off_rate(invoice: Text, charge: Charge)
  | early(EarlyPayment)
  | repeated(likeness: Likeness, count: Int)

// The rules again, for claims, from README.md.
pub spec fn needs_a_flag(
  slip: Slip,
  invoices: Map<Text, Invoice>,
  entries: [Entry],
  period: Period,
) -> Bool {
  match slip {
    :tax_off_rate(id, charge) => invoices.get(id) is some(invoice)
      and invoice.charges.has(charge)
      and not is_near_its_rate(charge)
      and has_entry_in(period, id, entries)
    :early(payment) => invoices.get(payment.invoice)?.date == payment.invoice_date
      and payment.date.day_number() + 183 < payment.invoice_date.day_number()
      and payment.invoice_date <= period.last
      and period.first.day_number() <= payment.invoice_date.day_number() + 183
      and any entry in entries {
        entry.kind == :payment
          and entry.amount > 0
          and entry.id == payment.id
          and entry.date == payment.date
          and entry.invoice == payment.invoice
      }
    :repeated(likeness, count) => count >= 2 and count == count_like(likeness, entries, period)
  }
}

// Whether the tax is at most 1.00 from the net times the rate. Both are in millionths of a cent.
pub spec fn is_near_its_rate(charge: Charge) -> Bool {
  exact = charge.net.units * charge.rate.units
  (charge.tax.units - 100) * 1_000_000 <= exact <= (charge.tax.units + 100) * 1_000_000
}

spec fn has_entry_in(period: Period, invoice: Str, entries: [Entry]) -> Bool {
  any entry in entries {
    entry.invoice == invoice and period.first <= entry.date <= period.last
  }
}

// Counts just payments and refunds of the period, and none for 0.00.
pub spec fn count_like(likeness: Likeness, entries: [Entry], period: Period) -> Int {
  entries.count(
    entry => entry.kind is :payment | :refund
      and entry.amount > 0
      and period.first <= entry.date <= period.last
      and entry.kind == likeness.kind
      and entry.invoice == likeness.invoice
      and entry.date == likeness.date
      and entry.amount == likeness.amount
  )
}

fn is_off_its_rate(charge: Charge) -> Bool {
  claim never panics
  claim result == not is_near_its_rate(charge)

  // Both sides are scaled up, so that nothing is rounded.
  gap = i128(charge.tax.units) * whole_rate - i128(charge.net.units) * charge.rate.units
  max(gap, -gap) > tax_tolerance.units * whole_rate
}

fn taxes_off_rate(invoices: Map<Text, Invoice>, entries: [Entry], period: Period) -> Set<Slip> {
  claim every slip: Slip {
    result.has(slip)
      == (slip is :tax_off_rate(..) and needs_a_flag(slip, invoices, entries, period))
  }

  var active = Set<Str>()
  for done, entry in entries {
    invariant every id: Text { active.has(id) == has_entry_in(period, id, entries[..done]) }

    if period.has(entry.date) { active.add(entry.invoice) }
  }

  var slips = Set<Slip>()
  for id, invoice in invoices {
    invariant every slip: Slip {
      slips.has(slip)
        == (slip is :tax_off_rate(done, _)
          and not _rest.has(done)
          and needs_a_flag(slip, invoices, entries, period))
    }

    slips.extend(
      invoice.charges.filter_map(charge => if is_off_its_rate(charge) and active.has(id) {
        Slip.tax_off_rate(id, charge)
      } else {
        none
      })
    )
  }

  slips
}

fn days_between(from: Date, to: Date) -> Int { Int(to.day_number()) - from.day_number() }

// A mistyped year puts a payment in a period that's long filed, so it's flagged in those where it
// was more likely made.
fn early_payment(entry: Entry, invoices: Map<Text, Invoice>, period: Period) -> Slip? {
  if entry.kind != :payment or entry.amount == 0 { return none }
  invoice_date = invoices[entry.invoice].date
  if days_between(entry.date, invoice_date) <= half_a_year { return none }
  if invoice_date > period.last or days_between(invoice_date, period.first) > half_a_year {
    return none
  }

  :early(EarlyPayment { id: entry.id, date: entry.date, invoice: entry.invoice, invoice_date })
}

fn repeats(entries: [Entry], period: Period) -> List<Slip> {
  claim every slip: Slip {
    result.has(slip)
      == (slip is :repeated(likeness, count)
        and count >= 2
        and count == count_like(likeness, entries, period))
  }

  var counts = Map<Likeness, Int>()
  for done, entry in entries {
    invariant every likeness: Likeness {
      (counts.get(likeness) else 0) == count_like(likeness, entries[..done], period)
    }

    Entry { kind, invoice, date, amount, .. } = entry
    if kind is :payment | :refund and amount != 0 and period.has(date) {
      counts.increment(Likeness { kind, invoice, date, amount })
    }
  }

  counts.filter_map((likeness, count) => if count > 1 { :repeated(likeness, count) } else { none })
}

// Returns the slips that the period's report flags.
pub fn find(invoices: Map<Text, Invoice>, entries: [Entry], period: Period) -> Set<Slip> {
  claim every slip: Slip {
    result.has(slip) == needs_a_flag(slip, invoices, entries, period)
  }

  var slips = taxes_off_rate(invoices, entries, period)
  slips.extend(entries.filter_map(entry => early_payment(entry, invoices, period)))
  slips.extend(repeats(entries, period))
  slips
}
