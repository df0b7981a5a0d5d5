// Books that tests can have generated, and the files that stand for them.
import time
import ./files { Files, dollars }

// Few invoices, rates and days, and small amounts, so that ties and overpayments are common.
pub type InvoiceNumber = Int where 0 <= it <= 1
pub type RateNumber = Int where 0 <= it <= 2
pub type Day = Int where 0 <= it <= 6
pub type Cents = Int where 0 <= it <= 300
pub type Kind = credit | payment | refund | transfer
pub data Line { invoice: InvoiceNumber, rate: RateNumber, net: Cents, tax: Cents? }

pub data Step {
  day: Day,
  kind: Kind,
  invoice: InvoiceNumber,
  cents: Cents,
  rate: RateNumber?,  // of a credit
  to: InvoiceNumber,  // of a transfer
}

pub type Steps = List<Step> where it.size <= 12
pub type InvoiceDates = [Day; 2]
pub data Span { first: Day, last: Day } where first <= last

pub const rates = [20, 5, 0]

// A period starts and ends on one of these too, so entries fall on its ends and just beyond them.
// The first and the last are 183 days from one of the others, and 184 from another.
pub const days = [
  "2025-07-01", "2025-12-31", "2026-01-01", "2026-01-30", "2026-01-31", "2026-02-01", "2026-07-03",
]

pub fn day_number(day: Day) -> Int {
  (time.Date.parse(days[day]) else panic("that's a date")).day_number()
}

pub fn Span.text(self) -> Text { "{days[@first]}..{days[@last]}" }

// Invoices, kinds and rates share their ids, and E10 comes before E9 in text order.
pub fn id_of(steps: [Step], at: Int) -> Text {
  step = steps[at]
  earlier = steps[..at].count(
    other => other.kind == step.kind
      and (step.kind == :transfer or (other.invoice == step.invoice and other.rate == step.rate))
  )
  "E{9 + earlier}"
}

// A file can't hold a refund of nothing, since 0.00 is a payment. Only a credit has a rate.
pub fn as_read(steps: [Step]) -> List<Step> {
  steps.map(step => Step {
    ..step,
    kind: if step.kind == :refund and step.cents == 0 { :payment } else { step.kind },
    rate: if step.kind == :credit { step.rate } else { none },
  })
}

// Both invoices always exist, if only with a line for nothing.
fn invoice_rows(lines: [Line], dates: InvoiceDates) -> List<Text> {
  starts = List.filled_by(2, invoice => "I{invoice},{days[dates[invoice]]}")
  var rows = starts.map(start => "{start},0,0,0")
  for line in lines {
    tax = if line.tax is some(cents) { dollars(cents) } else { "" }
    rows.push("{starts[line.invoice]},{rates[line.rate]},{dollars(line.net)},{tax}")
  }

  rows
}

// Writes the books out, without the steps that come after `last_day`.
pub fn files_of(lines: [Line], dates: InvoiceDates, steps: [Step], last_day: Day = 6) -> Files {
  var files = Files { invoices: invoice_rows(lines, dates) }
  for at, step in steps {
    if step.day > last_day { continue }
    start = "{id_of(steps, at)},{days[step.day]},I{step.invoice}"
    rate = if step.rate is some(named) { "{rates[named]}" } else { "" }
    match step.kind {
      :payment => files.payments.push("{start},{dollars(step.cents)}")
      :refund => files.payments.push("{start},{dollars(-step.cents)}")
      :credit => files.credits.push("{start},{dollars(step.cents)},{rate}")
      :transfer => files.transfers.push("{start},I{step.to},{dollars(step.cents)}")
    }
  }

  files
}
