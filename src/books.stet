// Turns the bookkeeper's files into invoices and entries, and refuses those that make no sense.
import time
import ./money { Amount, Money, Rate }
import ./records { Charge, Entry, Invoice, Kind, has_no_repeats, transfers_cancel_out }
import ./sheet { Mistake }

// An invoice's lines at one rate. `net_without_tax` is the part of `net` whose tax was left blank.
data Subtotal { first_line: Int, net: Money = 0, tax: Money = 0, net_without_tax: Money = 0 }
data Draft { date: time.Date, subtotals: Map<Rate, Subtotal> = Map() }

// The sum of a file's amounts, ignoring their signs. If that fits in a Money, so does every total
// that is made from them.
type Turnover { total: Money = 0 }

fn Turnover.add(edit self, amount: Money, line: Int) {
  claim never panics

  // The most negative Money has no abs().
  total = if amount < 0 { @total.checked_sub(amount) } else { @total.checked_add(amount) }
  @total = total else fail too_large(line)
}

fn too_large(line: Int) -> Mistake {
  largest = Money.units(Int.max_value()).text().with_commas()
  Mistake { line, message: "the file's amounts add up to more than {largest}" }
}

// Reads a row for each line of each invoice.
pub fn read_invoices(text: Str) -> Map<Text, Invoice> {
  claim if succeeds {
    every id, invoice in result { invoice.id == id }
  }

  var drafts = Map<Text, Draft>(), turnover = Turnover {}
  sheet.each_row(text, ["invoice", "date", "rate", "net", "tax"], [], row => {
    id = row.id("invoice")
    date = row.date("date")
    edit draft = drafts.get_or_insert(id, Draft { date })

    // The date has no effect on the tax, but it shows up two invoices that share a number.
    if draft.date != date {
      fail row.mistake("invoice {id} is dated {draft.date} on an earlier line")
    }

    edit subtotal =
      draft.subtotals.get_or_insert(row.rate("rate"), Subtotal { first_line: row.line })
    net = row.money("net")
    turnover.add(net, row.line)
    subtotal.net += net
    if row.is_blank("tax") {
      subtotal.net_without_tax += net
    } else {
      tax = row.money("tax")
      turnover.add(tax, row.line)
      subtotal.tax += tax
    }
  })

  var invoices = Map<Text, Invoice>()
  for id, draft in drafts {
    var charges = List<Charge>()
    for rate, subtotal in draft.subtotals {
      charges.push(charge_for(id, rate, subtotal, edit turnover))
    }

    charges.sort_by(charge => -charge.rate)
    invoices[id] = Invoice { id, date: draft.date, charges }
  }

  invoices
}

fn charge_for(invoice: Str, rate: Rate, subtotal: Subtotal, edit turnover: Turnover) -> Charge {
  line = subtotal.first_line
  worked_out =
    subtotal.net_without_tax.mul_div_decimal(rate, Rate(100), :half_up) else fail too_large(line)
  turnover.add(worked_out, line)
  (some(net), some(tax)) = (Amount.of(subtotal.net), Amount.of(subtotal.tax + worked_out)) else {
    message = "invoice {invoice} has a negative net or tax in total at {money.percent(rate)}"
    fail Mistake { line, message }
  }

  Charge { rate, net, tax }
}

// A negative payment is a refund.
pub fn read_payments(text: Str, invoices: Map<Text, Invoice>) -> List<Entry> {
  claim if succeeds {
    has_no_repeats(result) and every entry in result { entry.kind is :payment | :refund }
  }

  read_entries(text, "payment", invoices, may_name_rate: false, kind_of: amount => if amount < 0 {
    :refund
  } else {
    :payment
  })
}

pub fn read_credits(text: Str, invoices: Map<Text, Invoice>) -> List<Entry> {
  claim if succeeds {
    has_no_repeats(result) and every entry in result { entry.kind == :credit }
  }

  read_entries(text, "credit", invoices, may_name_rate: true, kind_of: amount => if amount < 0 {
    none
  } else {
    :credit
  })
}

// Returns an entry for each side of each transfer.
pub fn read_transfers(text: Str, invoices: Map<Text, Invoice>) -> List<Entry> {
  claim if succeeds {
    has_no_repeats(result) and every entry in result { entry.is_transfer() }
  }

  claim if succeeds { transfers_cancel_out(result) }

  var entries = List<Entry>(), turnover = Turnover {}
  var lines_seen = Map<Text, Int>()
  sheet.each_row(text, ["transfer", "date", "from", "to", "amount"], [], row => {
    invariant every entry in entries { entry.is_transfer() and lines_seen.has(entry.id) }

    id = row.id("transfer")
    date = row.date("date")
    from = find_invoice(row, row.id("from"), invoices).id
    to = find_invoice(row, row.id("to"), invoices).id
    amount =
      Amount.of(row.money("amount")) else fail row.mistake("a transfer's amount can't be negative")
    if lines_seen.get(id) is some(first_line) {
      fail row.mistake("transfer {id} is already on line {first_line}")
    }

    lines_seen[id] = row.line
    turnover.add(amount, row.line)
    entries.push(Entry { kind: :transfer_out, id, date, invoice: from, amount, line: row.line })
    entries.push(Entry { kind: :transfer_in, id, date, invoice: to, amount, line: row.line })
  })

  entries
}

fn find_invoice(row: sheet.Row, id: Str, invoices: Map<Text, Invoice>) -> read Invoice {
  invoices.get(id) else fail row.mistake("invoice {id} isn't in the invoices file")
}

// `kind_of` returns none for an amount that this file can't have.
fn read_entries(
  text: Str,
  id_column: Str,
  invoices: Map<Text, Invoice>,
  may_name_rate: Bool,
  kind_of: fn(Money) -> Kind?,
) -> List<Entry> {
  claim if succeeds { has_no_repeats(result) }
  claim if succeeds {
    every entry in result {
      any amount: Money { kind_of(amount) == entry.kind }
    }
  }

  var entries = List<Entry>(), turnover = Turnover {}
  var lines_seen = Map<(Kind, Text, Text, Rate?), Int>()
  optional: List<Str> = if may_name_rate { ["rate"] } else { [] }
  sheet.each_row(text, [id_column, "date", "invoice", "amount"], optional, row => {
    // An entry that isn't in lines_seen is new, since every earlier one is in there.
    invariant has_no_repeats(entries)
    invariant every entry in entries { lines_seen.has(entry.identity()) }

    id = row.id(id_column)
    date = row.date("date")
    invoice = row.id("invoice")
    amount = row.money("amount")
    rate: Rate? = if may_name_rate and not row.is_blank("rate") { row.rate("rate") } else { none }
    kind = kind_of(amount) else fail row.mistake("a {id_column}'s amount can't be negative")
    known = find_invoice(row, invoice, invoices)
    if rate is some(named) and known.find_rate(named) is none {
      fail row.mistake("invoice {invoice} has no line at {money.percent(named)}")
    }

    if lines_seen.get((kind, id, invoice, rate)) is some(first_line) {
      name = "{kind.noun} {id} for invoice {invoice}{money.at_rate(rate)}"
      fail row.mistake("{name} is already on line {first_line}")
    }

    lines_seen[(kind, id, invoice, rate)] = row.line
    turnover.add(amount, row.line)
    entries.push(Entry { kind, id, date, invoice, amount: amount.abs(), rate, line: row.line })
  })

  entries
}
