// Lays a report out as plain text.
import printf
import unicode { Align }
import ./ledger { Posting, Share }
import ./money { Money, Taxed, percent }
import ./records { Entry }
import ./report { Report, Standing, TaxColumns, tax_columns }
import ./slips { Slip }

// The two tables of postings. In both, an entry's amount is its shares plus what it set aside.
table Trace | title: Str             | headings: [Str] {
  cash      | "Payments and refunds" | ["Received", "Rate", "Taxable sales", "Tax due", "Overpaid"]
  credit    | "Credit notes"         | ["Credited", "Rate", "Sales canceled", "Tax canceled", "Held"]
}

fn Trace.part_of(self, share: Share) -> Taxed {
  match self {
    :cash => share.reported
    :credit => share.canceled
  }
}

fn Trace.set_aside_by(self, posting: Posting) -> Money {
  match self {
    :cash => posting.overpaid
    :credit => posting.held_credit
  }
}

pub fn render(report: Report) -> Text {
  var text = "Cash-basis sales tax, {report.period.first} to {report.period.last}\n\n"
  text += totals_table(report)
  text += section("Flags", flags(report))
  for trace in Trace.all {
    text += section(trace.title, trace_table(trace, report.postings))
  }

  text + section("Tax by invoice, at {report.period.last}", standings_table(report.standings))
}

// A section with nothing in it is left out.
fn section(title: Str, body: Str) -> Text {
  if body.is_empty() { "" } else { "\n{title}\n{body}" }
}

fn figure(amount: Money) -> Text { amount.text().with_commas() }

fn totals_table(report: Report) -> Text {
  var rows: List<List<Text>> = [["Rate", "Taxable sales", "Tax due"]]
  var sum = Taxed {}
  for rate in report.totals.keys().sorted().reversed() {
    total = report.totals[rate]
    rows.push([percent(rate), figure(total.net), figure(total.tax)])
    sum = sum.plus(total)
  }

  rows.push(["Total", figure(sum.net), figure(sum.tax)])
  unicode.format_table(rows, [:left, :right, :right])
}

// Slips come last, in the text order of their lines as they're printed.
fn flags(report: Report) -> Text {
  slip_lines = report.slips.map(slip => flag_line(slip_sentence(slip))).sorted()
  (report.postings.filter_map(excess_flag) + slip_lines).join("")
}

fn flag_line(sentence: Str) -> Text { "{printf.replace_control_chars(sentence)}\n" }

fn slip_sentence(slip: Slip) -> Text {
  match slip {
    :tax_off_rate(invoice, charge) =>
      "CHECK TAX: invoice {invoice} has {figure(charge.tax)} of tax on {figure(charge.net)},"
        + " which isn't {percent(charge.rate)}."
    :early(payment) =>
      "CHECK DATE: payment {payment.id} on {payment.date} is long before invoice {payment.invoice},"
        + " dated {payment.invoice_date}."
    :repeated(group, count) =>
      "CHECK REPEAT: invoice {group.invoice} has {count} {group.kind.noun}s"
        + " of {figure(group.amount)} on {group.date}."
  }
}

fn excess_flag(posting: Posting) -> Text? {
  entry = posting.entry
  (label, excess, outcome) = if posting.overpaid > 0 {
    ("OVERPAYMENT", posting.overpaid, "which isn't a taxable sale")
  } else if posting.held_credit > 0 {
    (
      "EXCESS CREDIT",
      posting.held_credit,
      "which cancels no tax until it's refunded or transferred",
    )
  } else {
    return none
  }

  sentence = "{label}: {name(entry)} on {entry.date} exceeds invoice {entry.invoice}'s balance"
    + "{money.at_rate(entry.rate)} by {figure(excess)}, {outcome}."
  flag_line(sentence)
}

fn name(entry: Entry) -> Text { "{entry.kind.noun} {entry.id}" }

fn trace_table(trace: Trace, postings: [Posting]) -> Text {
  var header: List<Text> = ["Date", "Entry", "Invoice"]
  for heading in trace.headings { header.push(heading) }
  var rows: List<List<Text>> = [header]
  for posting in postings { rows.append(trace_rows(trace, posting)) }
  if rows.size == 1 { return "" }
  unicode.format_table(rows, [:left, :left, :left, :right, :right, :right, :right, :right])
}

// Returns a row for each rate that the posting touched, and one for anything that it set aside.
// Every row names its entry, so that a search for one finds them all.
fn trace_rows(trace: Trace, posting: Posting) -> List<List<Text>> {
  entry = posting.entry
  start: List<Text> = ["{entry.date}", name(entry), entry.invoice]
  set_aside = trace.set_aside_by(posting)
  var rows = List<List<Text>>(), amount = set_aside
  for share in posting.shares {
    part = trace.part_of(share)
    if part == Taxed {} { continue }
    rows.push(start + ["", percent(share.rate), figure(part.net), figure(part.tax)])
    amount += part.gross()
  }

  if set_aside != 0 { rows.push(start + ["", "", "", "", figure(set_aside)]) }
  if amount != 0 { rows[0][start.size] = figure(amount) }
  rows
}

fn standings_table(standings: [Standing]) -> Text {
  if standings.is_empty() { return "" }
  var rows: List<List<Text>> = [
    ["Invoice", "Charged", "Due earlier", "Due now", "Canceled", "Not yet due", "Status"],
  ]
  for standing in standings {
    rows.push(tax_row(standing.invoice, tax_columns([standing]), status(standing)))
  }

  rows.push(tax_row("Total", tax_columns(standings), ""))
  unicode.format_table(rows, [:left, :right, :right, :right, :right, :right, :left])
}

fn tax_row(label: Str, tax: TaxColumns, state: Str) -> List<Text> {
  [
    label,
    figure(tax.charged),
    figure(tax.due_earlier),
    figure(tax.due_now),
    figure(tax.canceled),
    figure(tax.not_yet_due),
    state,
  ]
}

fn status(standing: Standing) -> Text {
  owed = standing.unpaid().gross()
  var text = if standing.is_settled() { "settled" } else { "{figure(owed)} unpaid" }
  if standing.overpaid > 0 { text += ", {figure(standing.overpaid)} overpaid" }
  if standing.held_credit > 0 { text += ", {figure(standing.held_credit)} of credit held" }
  text
}
