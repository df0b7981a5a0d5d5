// Turns the bookkeeper's files into invoices and entries, and refuses those that make no sense.
import time
import ./money { Amount, Money, Rate }
import ./records { Charge, Entry, Invoice, Kind, has_no_repeats, transfers_cancel_out }
import ./sheet { Mistake, Row }

// An invoice's lines at one rate. `net_without_tax` is the part of `net` whose tax was left blank.
data Subtotal { first_line: Int, net: Money = 0, tax: Money = 0, net_without_tax: Money = 0 }
data Draft { date: time.Date, subtotals: Map<Rate, Subtotal> = Map() }

// The sum of a file's amounts, ignoring their signs. If that fits in a Money, so does every total
// that is made from them.
type Turnover { total: Money = 0 }

fn Turnover.add(edit self, amount: Money, line: Int) {
  claim never panics

  // The most negative Money has no abs().
  total = if amount < 0 { @total.checked_sub(amount) } else { @total.checked_add(amount) }
  @total = total else fail too_large(line)
}

fn too_large(line: Int) -> Mistake {
  largest = Money.units(Int.max_value()).text().with_commas()
  Mistake { line, message: "the file's amounts add up to more than {largest}" }
}

// Reads a row for each line of each invoice.
pub fn read_invoices(text: Str) -> Map<Text, Invoice> {
  claim if succeeds {
    every id, invoice in result { invoice.id == id }
  }

  var drafts = Map<Text, Draft>(), turnover = Turnover {}
  sheet.each_row(text, ["invoice", "date", "rate", "net", "tax"], [], row => {
    id = row.id("invoice")
    date = row.date("date")
    edit draft = drafts.get_or_insert(id, Draft { date })

    // The date has no effect on the tax, but it shows up two invoices that share a number.
    if draft.date != date {
      fail row.mistake("invoice {id} is dated {draft.date} on an earlier line")
    }

    edit subtotal =
      draft.subtotals.get_or_insert(row.rate("rate"), Subtotal { first_line: row.line })
    net = row.money("net")
    turnover.add(net, row.line)
    subtotal.net += net
    if row.is_blank("tax") {
      subtotal.net_without_tax += net
    } else {
      tax = row.money("tax")
      turnover.add(tax, row.line)
      subtotal.tax += tax
    }
  })

  var invoices = Map<Text, Invoice>()
  for id, draft in drafts {
    var charges = List<Charge>()
    for rate, subtotal in draft.subtotals {
      charges.push(charge_for(id, rate, subtotal, edit turnover))
    }

    charges.sort_by(charge => -charge.rate)
    invoices[id] = Invoice { id, date: draft.date, charges }
  }

  invoices
}

fn charge_for(invoice: Str, rate: Rate, subtotal: Subtotal, edit turnover: Turnover) -> Charge {
  line = subtotal.first_line
  worked_out = money.tax_on(subtotal.net_without_tax, rate) else fail too_large(line)
  turnover.add(worked_out, line)
  (some(net), some(tax)) = (Amount.of(subtotal.net), Amount.of(subtotal.tax + worked_out)) else {
    message = "invoice {invoice} has a negative net or tax in total at {money.percent(rate)}"
    fail Mistake { line, message }
  }

  Charge { rate, net, tax }
}

// Keeps the line that `key` is on, and refuses the row if an earlier one had the same key.
fn note_line<K: Key + Copy>(edit lines: Map<K, Int>, take key: K, row: Row, name: fn() -> Text) {
  if lines.get(key) is some(earlier) { fail row.mistake("{name()} is already on line {earlier}") }
  lines[key] = row.line
}

fn find_invoice(row: Row, id: Str, invoices: Map<Text, Invoice>) -> read Invoice {
  invoices.get(id) else fail row.mistake("invoice {id} isn't in the invoices file")
}

// The entries so far of a payments or a credits file.
type EntryFile {
  entries: List<Entry> = [],
  lines: Map<(Kind, Text, Text, Rate?), Int> = Map(),
  turnover: Turnover = Turnover {},
}
  claim has_no_repeats(@entries) and every entry in @entries { @lines.has(entry.identity()) }

fn EntryFile.add(edit self, take entry: Entry, row: Row, invoices: Map<Text, Invoice>) {
  invoice = find_invoice(row, entry.invoice, invoices)
  if entry.rate is some(named) and invoice.find_rate(named) is none {
    fail row.mistake("invoice {invoice.id} has no line at {money.percent(named)}")
  }

  note_line(
    edit @lines,
    (entry.kind, entry.id, entry.invoice, entry.rate),
    row,
    () => "{entry.kind.noun} {entry.id} for invoice {invoice.id}{money.at_rate(entry.rate)}",
  )
  @turnover.add(entry.amount, row.line)
  @entries.push(entry)
}

// A negative payment is a refund.
pub fn read_payments(text: Str, invoices: Map<Text, Invoice>) -> List<Entry> {
  claim if succeeds {
    has_no_repeats(result) and every entry in result { entry.kind is :payment | :refund }
  }

  var file = EntryFile {}
  sheet.each_row(text, ["payment", "date", "invoice", "amount"], [], row => {
    invariant every entry in file.entries { entry.kind is :payment | :refund }

    id = row.id("payment")
    date = row.date("date")
    invoice = row.id("invoice")
    signed = row.money("amount")
    kind: Kind = if signed < 0 { :refund } else { :payment }
    entry = Entry { kind, id, date, invoice, amount: signed.abs(), line: row.line }
    file.add(entry, row, invoices)
  })

  file.entries
}

pub fn read_credits(text: Str, invoices: Map<Text, Invoice>) -> List<Entry> {
  claim if succeeds {
    has_no_repeats(result) and every entry in result { entry.kind == :credit }
  }

  var file = EntryFile {}
  sheet.each_row(text, ["credit", "date", "invoice", "amount"], ["rate"], row => {
    invariant every entry in file.entries { entry.kind == :credit }

    id = row.id("credit")
    date = row.date("date")
    invoice = row.id("invoice")
    signed = row.money("amount")
    rate: Rate? = if row.is_blank("rate") { none } else { row.rate("rate") }
    amount = Amount.of(signed) else fail row.mistake("a credit's amount can't be negative")
    entry = Entry { kind: :credit, id, date, invoice, amount, rate, line: row.line }
    file.add(entry, row, invoices)
  })

  file.entries
}

// Returns an entry for each side of each transfer.
pub fn read_transfers(text: Str, invoices: Map<Text, Invoice>) -> List<Entry> {
  claim if succeeds {
    has_no_repeats(result) and every entry in result { entry.is_transfer() }
  }

  claim if succeeds { transfers_cancel_out(result) }

  var entries = List<Entry>(), lines = Map<Text, Int>(), turnover = Turnover {}
  sheet.each_row(text, ["transfer", "date", "from", "to", "amount"], [], row => {
    invariant every entry in entries { entry.is_transfer() and lines.has(entry.id) }
    invariant has_no_repeats(entries) and transfers_cancel_out(entries)

    id = row.id("transfer")
    date = row.date("date")
    from = find_invoice(row, row.id("from"), invoices).id
    to = find_invoice(row, row.id("to"), invoices).id
    amount =
      Amount.of(row.money("amount")) else fail row.mistake("a transfer's amount can't be negative")
    note_line(edit lines, id, row, () => "transfer {id}")
    turnover.add(amount, row.line)
    entries.push(Entry { kind: :transfer_out, id, date, invoice: from, amount, line: row.line })
    entries.push(Entry { kind: :transfer_in, id, date, invoice: to, amount, line: row.line })
  })

  entries
}
