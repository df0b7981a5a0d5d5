// These tests go from the files' text to the printed report, on generated books.
import random
import time
import ./ledger { ImpossibleEntry }
import ./sheet { Mistake }
import ./testing/files { Files, dollars }
import ./testing/reports { by_invoice, checks_in, listed, printed }

// Few invoices, rates and days, and small amounts, so that ties and overpayments are common.
type InvoiceNumber = Int where 0 <= it <= 1
type RateNumber = Int where 0 <= it <= 2
type Day = Int where 0 <= it <= 6
type Cents = Int where 0 <= it <= 300
type Kind = credit | payment | refund | transfer
data Line { invoice: InvoiceNumber, rate: RateNumber, net: Cents, tax: Cents? }

data Step {
  day: Day,
  kind: Kind,
  invoice: InvoiceNumber,
  cents: Cents,
  rate: RateNumber?,  // of a credit
  to: InvoiceNumber,  // of a transfer
}

type Steps = List<Step> where it.size <= 12
type InvoiceDates = [Day; 2]
data Span { first: Day, last: Day } where first <= last

const rates = [20, 5, 0]

// A period starts and ends on one of these too, so entries fall on its ends and just beyond them.
// The first and the last are 183 days from one of the others, and 184 from another.
const days = [
  "2025-07-01", "2025-12-31", "2026-01-01", "2026-01-30", "2026-01-31", "2026-02-01", "2026-07-03",
]

const day_numbers = [0, 183, 184, 213, 214, 215, 367]

fn Span.text(self) -> Text { "{days[@first]}..{days[@last]}" }

// Invoices, kinds and rates share their ids, and E10 comes before E9 in text order.
fn id_of(steps: [Step], at: Int) -> Text {
  step = steps[at]
  earlier = steps[..at].count(
    other => other.kind == step.kind
      and (step.kind == :transfer or (other.invoice == step.invoice and other.rate == step.rate))
  )
  "E{9 + earlier}"
}

fn shown(cents: Int) -> Text {
  "{if cents < 0 { "-" } else { "" }}{(cents.abs() / 100).with_commas()}.{(cents.abs() % 100).zero_pad(2)}"
}

// Both invoices always exist, if only with a line for nothing.
fn invoice_rows(lines: [Line], dates: InvoiceDates) -> List<Text> {
  starts = List.filled_by(2, invoice => "I{invoice},{days[dates[invoice]]}")
  var rows = starts.map(start => "{start},0,0,0")
  for line in lines {
    tax = if line.tax is some(cents) { dollars(cents) } else { "" }
    rows.push("{starts[line.invoice]},{rates[line.rate]},{dollars(line.net)},{tax}")
  }

  rows
}

// Writes the books out, without the steps that come after `last_day`.
fn files_of(lines: [Line], dates: InvoiceDates, steps: [Step], last_day: Day = 6) -> Files {
  var files = Files { invoices: invoice_rows(lines, dates) }
  for at, step in steps {
    if step.day > last_day { continue }
    start = "{id_of(steps, at)},{days[step.day]},I{step.invoice}"
    rate = if step.rate is some(named) { "{rates[named]}" } else { "" }
    match step.kind {
      :payment => files.payments.push("{start},{dollars(step.cents)}")
      :refund => files.payments.push("{start},{dollars(-step.cents)}")
      :credit => files.credits.push("{start},{dollars(step.cents)},{rate}")
      :transfer => files.transfers.push("{start},I{step.to},{dollars(step.cents)}")
    }
  }

  files
}

// The model is written from README.md, in whole cents, and calls none of the program's code.
data Pot { net: [Int; 3] = [0; 3], tax: [Int; 3] = [0; 3] }

data Customer {
  billed: Pot = Pot {},
  paid: Pot = Pot {},
  credited: Pot = Pot {},
  overpaid: Int = 0,
  held: Int = 0,        // of credit that named no rate
  named: Pot = Pot {},  // the credit that's held at each rate, all of it as net
}

data Change { reported: Pot, canceled: Pot, overpaid: Int, held: Int }

fn Pot.at(self, rate: Int) -> Int { @net[rate] + @tax[rate] }
fn Pot.total(self) -> Int { @at(0) + @at(1) + @at(2) }

fn Pot.add(edit self, other: Pot, sign: Int) {
  for rate in 0..3 {
    @net[rate] += sign * other.net[rate]
    @tax[rate] += sign * other.tax[rate]
  }
}

fn Pot.less(self, other: Pot) -> Pot {
  var rest = self
  rest.add(other, -1)
  rest
}

fn Pot.shares(self, cents: Int) -> List<Int> {
  if cents == 0 { return [0, 0, 0] }
  var shares = List.filled_by(3, rate => cents * @at(rate) / @total())
  while shares.sum() < cents {
    var neediest = 0
    for rate in 1..3 {
      if cents * @at(rate) - shares[rate] * @total()
          > cents * @at(neediest) - shares[neediest] * @total() {
        neediest = rate
      }
    }

    shares[neediest] += 1
  }

  shares
}

// Changes what's at each rate by its share, and works out the tax in that from the start.
fn Pot.shift(edit self, shares: [Int], sign: Int, billed: Pot, half_goes_up: Bool) {
  for rate, share in shares {
    whole = billed.at(rate)
    if whole == 0 { continue }
    cents = @at(rate) + sign * share
    twice_the_rest = 2 * (cents * billed.tax[rate] % whole)
    @tax[rate] = cents * billed.tax[rate] / whole
    if twice_the_rest > whole or (twice_the_rest == whole and half_goes_up) { @tax[rate] += 1 }
    @net[rate] = cents - @tax[rate]
  }
}

fn Customer.unpaid(self) -> Pot { @billed.less(@paid).less(@credited) }

fn Customer.give_back(edit self, cents: Int) {
  returned = min(cents, @overpaid)
  @overpaid -= returned

  released = @named.shares(min(cents - returned, @named.total()))
  for rate in 0..3 { @named.net[rate] -= released[rate] }
  @paid.shift(released, -1, @billed, half_goes_up: true)
  @credited.shift(released, 1, @billed, half_goes_up: false)

  @paid.shift(@paid.shares(cents - returned - released.sum()), -1, @billed, half_goes_up: true)
}

fn Customer.all_held(self) -> Int { @held + @named.total() }

fn Customer.is_open(self) -> Bool { @unpaid().total() + @overpaid + @all_held() != 0 }

// Returns none for a step of more than is allowed. Of a transfer, this is just the first side.
fn Customer.take_step(edit self, step: Step) -> Change? {
  before = self
  match step.kind {
    :payment => {
      shares = @unpaid().shares(min(step.cents, @unpaid().total()))
      @overpaid += step.cents - shares.sum()
      @paid.shift(shares, 1, @billed, half_goes_up: true)
    }
    :credit => {
      if step.rate is some(rate) {
        if step.cents > @billed.at(rate) - @credited.at(rate) - @named.at(rate) { return none }
        var shares = [0, 0, 0]
        shares[rate] = min(step.cents, @unpaid().at(rate))
        @named.net[rate] += step.cents - shares[rate]
        @credited.shift(shares, 1, @billed, half_goes_up: false)
      } else {
        @held += step.cents
      }
    }
    :refund => {
      if step.cents > @overpaid + @paid.total() { return none }
      @give_back(step.cents)
    }
    :transfer => {
      if step.cents > @overpaid + min(@all_held(), @paid.total()) { return none }
      @give_back(step.cents)
    }
  }

  used = @unpaid().shares(min(@held, @unpaid().total()))
  @held -= used.sum()
  @credited.shift(used, 1, @billed, half_goes_up: false)
  Change {
    reported: @paid.less(before.paid),
    canceled: @credited.less(before.credited),
    overpaid: @overpaid - before.overpaid,
    held: @all_held() - before.all_held(),
  }
}

// The second side of a transfer.
fn Step.arrival(self) -> Step { Step { ..self, kind: :payment, invoice: @to } }

fn Step.touches(self, invoice: Int) -> Bool {
  @invoice == invoice or (@kind == :transfer and @to == invoice)
}

fn Step.is_like(self, other: Step) -> Bool {
  (@kind, @invoice, @day, @cents) == (other.kind, other.invoice, other.day, other.cents)
}

fn customers_of(lines: [Line]) -> List<Customer> {
  var customers = List.filled(2, Customer {})
  for invoice in 0..2 {
    for rate in 0..3 {
      own = lines.filter(line => line.invoice == invoice and line.rate == rate)
      blank = own.filter(line => line.tax is none).sum(line => Int(line.net))
      edit billed = customers[invoice].billed
      billed.net[rate] = own.sum(line => Int(line.net))
      billed.tax[rate] = own.sum(line => Int(line.tax else 0)) + (blank * rates[rate] + 50) / 100
    }
  }

  customers
}

// Returns the positions of the steps, in the order in which they're taken and listed.
fn in_order(steps: [Step]) -> List<Int> {
  List.filled_by(steps.size, at => Int(at)).sorted_by(at => {
    step = steps[at]
    turn = match step.kind {
      :credit => 1
      :payment => 2
      :refund => 3
      :transfer => 4
    }

    "{days[step.day]} {turn} {id_of(steps, at)} {step.invoice} {step.rate else 3}"
  })
}

fn lacks_its_rate(lines: [Line], step: Step) -> Bool {
  step.rate is some(rate)
    and rates[rate] != 0
    and not lines.any(line => line.invoice == step.invoice and line.rate == rate)
}

// Most generated refunds, transfers and credits at a rate are impossible. Halving them until they
// fit gives books that get a report. That can change the ids, and so the order, so it's repeated.
fn made_possible(lines: [Line], steps: [Step]) -> List<Step> {
  var possible = as_read(steps)
  for edit step in possible {
    if lacks_its_rate(lines, step) { step.rate = none }
  }

  while model(lines, [0, 0], possible, Span { first: 0, last: 0 }) is none {
    var customers = customers_of(lines)
    for at in in_order(possible) {
      edit step = possible[at]
      while customers[step.invoice].take_step(step) is none { step.cents /= 2 }
      if step.kind == :transfer { _ = customers[step.to].take_step(step.arrival()) }
    }

    possible = as_read(possible)
  }

  possible
}

// A file can't hold a refund of nothing, since 0.00 is a payment. Only a credit has a rate.
fn as_read(steps: [Step]) -> List<Step> {
  steps.map(step => Step {
    ..step,
    kind: if step.kind == :refund and step.cents == 0 { :payment } else { step.kind },
    rate: if step.kind == :credit { step.rate } else { none },
  })
}

// A step of the period, and what it changed.
data Event { date: Text, name: Text, step: Step, change: Change }

// Rows have their cells between bars, and `sides` has an l or an r for each column.
fn columns(sides: Str, rows: [Text]) -> Text {
  var lines: List<Text> = List.filled(rows.size, "")
  for column, side in sides.bytes {
    cells = rows.map(row => "{row.split('|').get(column) else ""}")
    width = cells.map(cell => cell.size).max() else 0
    for at, cell in cells {
      lines[at] += "{if side == 'l' { cell.pad_end(width) } else { cell.pad_start(width) }}  "
    }
  }

  lines.map(line => "{line.trim_end()}\n").join("")
}

fn titled(title: Str, sides: Str, header: Text, rows: List<Text>) -> Text {
  if rows.is_empty() { "" } else { "\n{title}\n{columns(sides, [header] + rows)}" }
}

fn model_totals(events: [Event]) -> Text {
  var totals = Pot {}, rows: List<Text> = ["Rate|Taxable sales|Tax due"]
  for event in events { totals.add(event.change.reported, 1) }
  for rate in 0..3 {
    if events.any(event => event.change.reported.at(rate) != 0) {
      rows.push("{rates[rate]}%|{shown(totals.net[rate])}|{shown(totals.tax[rate])}")
    }
  }

  rows.push("Total|{shown(totals.net.sum())}|{shown(totals.tax.sum())}")
  columns("lrr", rows)
}

fn model_tax_checks(customers: [Customer], events: [Event]) -> List<Text> {
  var checks = List<Text>()
  for invoice, customer in customers {
    if not events.any(event => event.step.invoice == invoice) { continue }
    for rate in 0..3 {
      (net, tax) = (customer.billed.net[rate], customer.billed.tax[rate])
      if (100 * tax - rates[rate] * net).abs() > 100 * 100 {
        checks.push(
          "CHECK TAX: invoice I{invoice} has {shown(tax)} of tax on {shown(net)},"
            + " which isn't {rates[rate]}%."
        )
      }
    }
  }

  checks
}

fn model_date_checks(dates: InvoiceDates, steps: [Step], span: Span) -> List<Text> {
  var checks = List<Text>()
  for at, step in steps {
    dated = dates[step.invoice]
    start = day_numbers[dated]
    if step.kind != :payment or step.cents == 0 or day_numbers[step.day] >= start - 183 { continue }
    if max(start, day_numbers[span.first]) <= min(start + 183, day_numbers[span.last]) {
      checks.push(
        "CHECK DATE: payment {id_of(steps, at)} on {days[step.day]} is long before"
          + " invoice I{step.invoice}, dated {days[dated]}."
      )
    }
  }

  checks
}

fn model_repeat_checks(steps: [Step], span: Span) -> List<Text> {
  var checks = List<Text>()
  for at, step in steps {
    if step.kind is :credit | :transfer or step.cents == 0 { continue }
    if step.day < span.first or step.day > span.last { continue }
    count = steps.count(other => other.is_like(step))
    if count > 1 and not steps[..at].any(other => other.is_like(step)) {
      checks.push(
        "CHECK REPEAT: invoice I{step.invoice} has {count} {step.kind.name}s"
          + " of {shown(step.cents)} on {days[step.day]}."
      )
    }
  }

  checks
}

fn model_flags(events: [Event], checks: [Text]) -> Text {
  var flags = ""
  for event in events {
    balance = if event.step.rate is some(rate) { "balance at {rates[rate]}%" } else { "balance" }
    exceeds = "{event.name} on {event.date} exceeds invoice I{event.step.invoice}'s {balance} by"
    if event.change.overpaid > 0 {
      flags += "OVERPAYMENT: {exceeds} {shown(event.change.overpaid)},"
      flags += " which isn't a taxable sale.\n"
    }

    if event.change.held > 0 {
      flags += "EXCESS CREDIT: {exceeds} {shown(event.change.held)},"
      flags += " which cancels no tax until it's refunded or transferred.\n"
    }
  }

  for check in checks.sorted() { flags += "{check}\n" }
  if flags.is_empty() { "" } else { "\nFlags\n{flags}" }
}

// `cents` is the amount in the file, which only the first row shows.
fn Event.rows(self, cents: Int, parts: Pot, set_aside: Int) -> List<Text> {
  var ends = List<Text>()
  for rate in 0..3 {
    if parts.at(rate) != 0 {
      ends.push("{rates[rate]}%|{shown(parts.net[rate])}|{shown(parts.tax[rate])}")
    }
  }

  if set_aside != 0 { ends.push("|||{shown(set_aside)}") }
  List.filled_by(ends.size, at => {
    amount = if at == 0 and cents != 0 { shown(cents) } else { "" }
    "{@date}|{@name}|I{@step.invoice}|{amount}|{ends[at]}"
  })
}

fn model_traces(events: [Event]) -> Text {
  var cash_rows = List<Text>(), credit_rows = List<Text>()
  for event in events {
    (cash, credit) = match event.step.kind {
      :payment => (Int(event.step.cents), 0)
      :refund | :transfer => (-event.step.cents, 0)
      :credit => (0, Int(event.step.cents))
    }

    cash_rows.append(event.rows(cash, event.change.reported, event.change.overpaid))
    credit_rows.append(event.rows(credit, event.change.canceled, event.change.held))
  }

  cash_header = "Date|Entry|Invoice|Received|Rate|Taxable sales|Tax due|Overpaid"
  credit_header = "Date|Entry|Invoice|Credited|Rate|Sales canceled|Tax canceled|Held"
  titled("Payments and refunds", "lllrrrrr", cash_header, cash_rows)
    + titled("Credit notes", "lllrrrrr", credit_header, credit_rows)
}

data InvoiceRow { label: Text, figures: [Int; 5], state: Text }

// The program adds up postings. This row comes from the balances instead: those at first, and those
// at the start and the end of the period.
fn model_standing(
  invoice: Int,
  at_first: Customer,
  at_start: Customer,
  at_end: Customer,
) -> InvoiceRow {
  charged = at_first.billed.tax.sum()
  earlier = at_start.paid.tax.sum()
  paid = at_end.paid.tax.sum()
  unpaid = at_end.unpaid().tax.sum()
  owed = at_end.unpaid().total()
  var state = if owed == 0 { "settled" } else { "{shown(owed)} unpaid" }
  if at_end.overpaid != 0 { state += ", {shown(at_end.overpaid)} overpaid" }
  if at_end.all_held() != 0 { state += ", {shown(at_end.all_held())} of credit held" }
  figures = [charged, earlier, paid - earlier, charged - paid - unpaid, unpaid]
  InvoiceRow { label: "I{invoice}", figures, state }
}

fn with_total(rows: List<InvoiceRow>) -> List<Text> {
  if rows.is_empty() { return [] }
  var total = InvoiceRow { label: "Total", figures: [0; 5], state: "" }
  for column in 0..5 { total.figures[column] = rows.sum(row => row.figures[column]) }
  (rows + [total]).map(row => "{row.label}|{row.figures.map(shown).join("|")}|{row.state}")
}

// Returns the whole report, or none if a step is impossible.
fn model(lines: [Line], dates: InvoiceDates, steps: [Step], span: Span) -> Text? {
  at_first = customers_of(lines)
  var customers = at_first, at_start = at_first, at_end = at_first, events = List<Event>()
  for at in in_order(steps) {
    step = steps[at]
    name = "{step.kind.name} {id_of(steps, at)}"
    var sides: List<Step> = [step]
    if step.kind == :transfer { sides.push(step.arrival()) }
    for side in sides {
      change = try customers[side.invoice].take_step(side)
      if span.first <= step.day <= span.last {
        events.push(Event { date: days[step.day], name, step: side, change })
      }
    }

    if step.day < span.first { at_start = customers }
    if step.day <= span.last { at_end = customers }
  }

  var standings = List<InvoiceRow>()
  for invoice in 0..2 {
    had_entry = steps.any(step => step.day <= span.last and step.touches(invoice))
    is_open = (dates[invoice] <= span.last or had_entry) and at_end[invoice].is_open()
    if is_open or events.any(event => event.step.invoice == invoice) {
      standings.push(model_standing(invoice, at_first[invoice], at_start[invoice], at_end[invoice]))
    }
  }

  checks = model_tax_checks(at_first, events)
    + model_date_checks(dates, steps, span)
    + model_repeat_checks(steps, span)
  last_day = days[span.last]
  header = "Invoice|Charged|Due earlier|Due now|Canceled|Not yet due|Status"
  "Cash-basis sales tax, {days[span.first]} to {last_day}\n\n"
    + model_totals(events)
    + model_flags(events, checks)
    + model_traces(events)
    + titled("Tax by invoice, at {last_day}", "lrrrrrl", header, with_total(standings))
}

fn expect_as_modeled(lines: [Line], dates: InvoiceDates, steps: [Step], span: Span) {
  text = printed(files_of(lines, dates, steps), span.text()) catch failure {
    match failure {
      ImpossibleEntry(_) => expect model(lines, dates, steps, span) is none
      Mistake(_) => expect steps.any(step => lacks_its_rate(lines, step))
    }

    return
  }

  expect not steps.any(step => lacks_its_rate(lines, step))
  expect model(lines, dates, steps, span) == text
}

test "the whole report matches a plain model" (
  lines: List<Line>,
  dates: InvoiceDates,
  steps: Steps,
  span: Span,
) {
  expect_as_modeled(lines, dates, as_read(steps), span)
  expect_as_modeled(lines, dates, made_possible(lines, steps), span)
}

// Drawn lists are mostly too short for credit to be held at several rates and then released.
test "long books with every rate match the model too" (seed: u64, dates: InvoiceDates, span: Span) {
  var rng = random.new(seed)
  lines =
    List.filled_by(6, at => Line { invoice: at / 3, rate: at % 3, net: rng.below(200), tax: none })
  steps = List.filled_by(40, _ => Step {
    day: rng.below(days.size),
    kind: Kind.all[rng.below(Kind.all.size)],
    invoice: rng.below(2),
    cents: rng.below(301),
    rate: RateNumber.of(rng.below(4)),
    to: rng.below(2),
  })

  expect_as_modeled(lines, dates, made_possible(lines, steps), span)
}

// Drawn steps are seldom alike. In these books most are, or differ in just one way.
test "books with few amounts match the model too, in any order" (
  lines: List<Line>,
  dates: InvoiceDates,
  span: Span,
  seed: u64,
) {
  var rng = random.new(seed)
  drawn = List.filled_by(30, _ => Step {
    day: 1 + rng.below(2),
    kind: Kind.all[rng.below(Kind.all.size)],
    invoice: rng.below(2),
    cents: [0, 9, 10][rng.below(3)],
    rate: none,
    to: rng.below(2),
  })

  steps = made_possible(lines, drawn)
  files = shuffled(files_of(lines, dates, steps), seed)
  expect model(lines, dates, steps, span) == printed(files, span.text())
}

test "a flag gives just the amount beyond the balance" {
  credit_last = Files {
    invoices: ["A,2026-01-01,20,100,20"],
    payments: ["P,2026-01-02,A,60"],
    credits: ["C,2026-01-03,A,100,"],
  }

  payment_last = Files {
    ..credit_last,
    payments: ["P,2026-01-03,A,100"],
    credits: ["C,2026-01-02,A,60,"],
  }

  excess = "on 2026-01-03 exceeds invoice A's balance by 40.00,"
  expect printed(credit_last, "2026-01").contains("credit C {excess}")
  expect printed(payment_last, "2026-01").contains("payment P {excess}")
}

test "at any size and rate, tax is flagged just when it's more than 1.00 out, before rounding" (
  net: u32,
  below_full: u16,
) {
  // The rate is in millionths, and the exact tax is `whole` cents and perhaps a fraction.
  rate = 1_000_000 - 15 * Int(below_full)
  (whole, has_fraction) = (Int(net) * rate / 1_000_000, Int(net) * rate % 1_000_000 != 0)
  (gap, is_flagged) =
    each((-101, true), (-100, has_fraction), (-99, false), (0, false), (100, false), (101, true))
  if whole + gap < 0 { return }
  percentage = "{rate / 10_000}.{(rate % 10_000).zero_pad(4)}"
  invoice = "A,2026-01-01,{percentage},{dollars(net)},{dollars(whole + gap)}"
  files = Files { invoices: [invoice], payments: ["P,2026-01-02,A,{each("0", "5")}"] }
  expect checks_in(printed(files, "2026-01")).size == if is_flagged { 1 } else { 0 }
}

test "the largest net at the largest rate is flagged, and doesn't overflow" {
  invoices: List<Text> = ["A,2026-01-01,922337203685477.5807,92233720368547758.07,0"]
  files = Files { invoices, payments: ["P,2026-01-02,A,1"] }
  expect checks_in(printed(files, "2026-01")) == [
    "CHECK TAX: invoice A has 0.00 of tax on 92,233,720,368,547,758.07,"
      + " which isn't 922337203685477.5807%.",
  ]
}

fn day_after(date: time.Date, count: Int) -> time.Date {
  date.plus_days(count) else panic("that's within the calendar")
}

test "on any date, an early payment is flagged in just the periods that the rule gives" (
  days_on: u16,
  length: u8,
) {
  dated = day_after(time.Date.of(1970, 1, 1) else panic("that's a date"), days_on)
  early = each(-184, 0, 183, 184, 365, 700_000)
  start = each(-Int(length) - 1, -Int(length), 0, 183, 184)
  files = Files {
    invoices: ["A,{dated},20,100,"],
    payments: ["P,{day_after(dated, -early)},A,120"],
  }

  text = printed(files, "{day_after(dated, start)}..{day_after(dated, start + length)}")

  is_flagged = early >= 184 and start + length >= 0 and start <= 183
  expect checks_in(text).size == if is_flagged { 1 } else { 0 }
}

test "a payment is flagged for an invoice on the calendar's last day" {
  files = Files { invoices: ["A,9999-12-31,0,1,"], payments: ["P,0001-01-01,A,1"] }
  expect checks_in(printed(files, "9999"))
    == ["CHECK DATE: payment P on 0001-01-01 is long before invoice A, dated 9999-12-31."]
}

test "a repeat is flagged however its id and its amount are written" {
  (a, b) = each(("P-1", "P\u{2011}1"), ("\u{e9}", "e\u{301}"), ("P1", "P1\u{61c}"))
  payments: List<Text> = ["{a},2026-01-02,A,1200", "{b},2026-01-02,A\u{200b},1200.00"]
  expect checks_in(printed(Files { invoices: ["A,2026-01-01,20,5000,"], payments }, "2026-01"))
    == ["CHECK REPEAT: invoice A has 2 payments of 1,200.00 on 2026-01-02."]
}

test "an id can't forge a flag, and flags are in the order of what's printed" {
  invoices: List<Text> = ["\"A\nB\",2026-01-01,0,1,2", "AZ,2026-01-01,0,1,2"]
  payments: List<Text> = ["P,2026-01-02,\"A\nB\",1", "P,2026-01-02,AZ,1"]
  expect checks_in(printed(Files { invoices, payments }, "2026-01")) == [
    "CHECK TAX: invoice AZ has 2.00 of tax on 1.00, which isn't 0%.",
    "CHECK TAX: invoice A\u{fffd}B has 2.00 of tax on 1.00, which isn't 0%.",
  ]
}

test "a note for several invoices is listed by invoice, and then by rate" {
  invoices: List<Text> = ["A,2026-01-01,0,9,", "A,2026-01-01,5,9,", "B,2026-01-01,20,9,"]
  credits: List<Text> = ["C,2026-01-02,B,3,20", "C,2026-01-02,A,2,0", "C,2026-01-02,A,1,5"]
  text = printed(Files { invoices, credits }, "2026-01")
  rows = text.lines().filter(line => line.contains("credit C"))
  expect rows.map(row => row.words().list()[3..6].join(" ")).join(", ")
    == "A 1.00 5%, A 2.00 0%, B 3.00 20%"
}

test "the table by invoice counts the period's first and last days, and not the day after" {
  payments: List<Text> = [
    "P1,2025-12-31,A,6", "P2,2026-01-01,A,12", "P3,2026-01-31,A,24", "P4,2026-02-01,A,48",
  ]
  text = printed(Files { invoices: ["A,2025-12-01,20,100,20"], payments }, "2026-01")
  expect text.ends_with(
    "A          20.00         1.00     6.00      0.00        13.00  78.00 unpaid\n"
      + "Total      20.00         1.00     6.00      0.00        13.00\n"
  )
}

test "a payment that replaces one refunded on the same day is flagged, and adds no tax" {
  payments: List<Text> = ["P1,2026-01-02,A,120", "R,2026-02-10,A,-120", "P2,2026-02-10,A,120"]
  text = printed(Files { invoices: ["A,2026-01-01,20,100,20"], payments }, "2026-02")
  expect text.contains("payment P2 on 2026-02-10 exceeds invoice A's balance by 120.00,")
  expect text.contains("\nTotal           0.00     0.00\n")
  expect text.ends_with(
    "  settled\nTotal      20.00        20.00     0.00      0.00         0.00\n"
  )
}

test "a no-break space after an id neither splits an invoice nor hides a repeated payment" {
  invoices: List<Text> = ["A,2026-01-01,20,100,20", "A\u{a0},2026-01-01,5,100,5"]
  text = printed(Files { invoices, payments: ["P,2026-01-02,A,225"] }, "2026-01")
  expect text.contains("\nTotal         200.00    25.00\n")

  payments: List<Text> = ["P,2026-01-02,A,60", "P\u{a0},2026-01-02,A,60"]
  expect printed(Files { invoices, payments }, "2026-01") fails Mistake { line: 3, .. }
}

test "a large refund is printed with its sign and its commas" {
  payments: List<Text> = ["P,2025-12-31,A,720000", "R,2026-01-01,A,-720000"]
  text = printed(Files { invoices: ["A,2025-12-01,20,600000,"], payments }, "2026-01")
  expect text.contains("\nTotal    -600,000.00  -120,000.00\n")
}

test "an unpaid invoice is listed from its date, or from a deposit before that" {
  invoices: List<Text> = ["A,2026-03-31,20,100,", "B,2026-04-01,20,100,", "C,2026-04-01,20,100,"]
  payments: List<Text> = ["P1,2026-04-01,A,120", "P2,2026-04-01,B,12", "P3,2026-02-10,C,12"]
  expect listed(printed(Files { invoices, payments }, "2026-01")).is_empty()
  expect listed(printed(Files { invoices, payments }, "2026-03"))
    == ["A 20.00 0.00 0.00 0.00 20.00 120.00 unpaid", "C 20.00 2.00 0.00 0.00 18.00 108.00 unpaid"]
}

fn reordered(files: Files, reorder: fn(List<Text>) -> List<Text>) -> Files {
  Files {
    ..files,
    invoices: reorder(files.invoices),
    payments: reorder(files.payments),
    credits: reorder(files.credits),
    transfers: reorder(files.transfers),
  }
}

fn shuffled(files: Files, seed: u64) -> Files {
  reordered(files, rows => {
    var rng = random.new(seed), mixed = rows
    rng.shuffle(edit mixed)
    mixed
  })
}

test "a report doesn't depend on later invoices or entries, or on the order of rows" (
  lines: List<Line>,
  dates: InvoiceDates,
  drawn: Steps,
  span: Span,
  seed: u64,
) {
  steps = made_possible(lines, drawn)
  as_filed = printed(files_of(lines, dates, steps, span.last), span.text())
  var files = files_of(lines, dates, steps)
  expect as_filed == printed(reordered(files, rows => rows.reversed()), span.text())

  // A new invoice that's dated by the period's end adds its own row, and changes only the Total.
  dated = each(0..days.size)
  files.invoices.push("H,{days[dated]},10,100,")
  files.payments.push("E9,9999-12-31,H,150")
  files.transfers.push("A,9999-12-31,H,I0,40")
  again = printed(shuffled(files, seed), span.text())
  if dated > span.last {
    expect again == as_filed
  } else {
    new_row: List<Text> = ["H 10.00 0.00 0.00 0.00 10.00 110.00 unpaid"]
    expect again.cut_text(by_invoice).0 == as_filed.cut_text(by_invoice).0
    expect listed(again) == new_row + listed(as_filed)
  }
}

const invisible = "\u{ad}\u{200b}\u{200c}\u{200d}\u{200e}\u{200f}\u{202a}\u{202b}\u{202c}\u{202d}"
  + "\u{202e}\u{2060}\u{2061}\u{2062}\u{2063}\u{2064}\u{2065}\u{2066}\u{2067}\u{2068}\u{2069}"
  + "\u{feff}"

// In these columns, puts spaces around each cell, and then invisible characters anywhere in it.
fn disguised(rows: [Text], chosen: [Int], seed: u64) -> List<Text> {
  var rng = random.new(seed), changed = List<Text>()
  choices = invisible.char_list()
  for row in rows {
    var cells = row.split(',').map(cell => "{cell}")
    for column, cell in row.split(',').list() {
      if not chosen.has(column) { continue }
      var chars = " {cell} ".char_list()
      for _ in 0..rng.below(4) {
        chars.insert(rng.below(chars.size + 1), choices[rng.below(choices.size)])
      }

      cells[column] = Text.from_chars(chars)
    }

    changed.push(cells.join(","))
  }

  changed
}

test "invisible characters in ids and column names never change a report" (
  lines: List<Line>,
  dates: InvoiceDates,
  drawn: Steps,
  span: Span,
  seed: u64,
) {
  plain = files_of(lines, dates, made_possible(lines, drawn))
  headers = disguised(
    [plain.invoices_header, plain.payments_header, plain.credits_header, plain.transfers_header],
    [0, 1, 2, 3, 4],
    seed,
  )
  changed = Files {
    invoices: disguised(plain.invoices, [0], seed),
    payments: disguised(plain.payments, [0, 2], seed),
    credits: disguised(plain.credits, [0, 2], seed),
    transfers: disguised(plain.transfers, [0, 2, 3], seed),
    invoices_header: headers[0],
    payments_header: headers[1],
    credits_header: headers[2],
    transfers_header: headers[3],
  }

  expect printed(plain, span.text()) == printed(changed, span.text())
}

test "a damaged row gets a report or a refusal, and never a crash" (position: u8, new_text: Text) {
  var rows: List<Text> = [
    "A,2026-01-01,8.875%,100.00,", "P,2026-01-02,A,50.00", "C,2026-01-03,A,70,8.875",
    "T,2026-01-05,A,A,1",
  ]
  edit row = rows[position % 4]
  at = Int(position / 4) % row.size
  row = "{row[..at]}{new_text}{row[at + 1..]}"
  files = Files {
    invoices: [rows[0]],
    payments: [rows[1], "R,2026-01-04,A,-20"],
    credits: [rows[2]],
    transfers: [rows[3]],
  }

  _ = printed(files, "2026-01") catch _ { "refused" }
}

const most_cents = Int.max_value()
const huge_sizes = [1, most_cents / 4, most_cents / 2, most_cents / 2 + 1, most_cents]
type HugeSize = Int where 0 <= it <= 4

data HugeStep {
  day: Day,
  kind: Kind,
  invoice: InvoiceNumber,
  size: HugeSize,
  to: InvoiceNumber,
  is_rated: Bool,
}

type HugeSteps = List<HugeStep> where it.size <= 5

test "books up to the limit never overflow, and only those beyond it are refused for their size" (
  steps: HugeSteps,
  span: Span,
) {
  // These come to just the limit.
  quarter = dollars(most_cents / 4)
  invoices: List<Text> = [
    "I0,2026-01-01,100,{quarter},",
    "I0,2026-01-01,0,{quarter},",
    "I1,2026-01-01,5,{quarter},0.03",
  ]
  var payments = List<Text>(), credits = List<Text>(), cash: i128 = 0, credit: i128 = 0
  var transfers = List<Text>(), moved: i128 = 0
  for at, step in steps {
    cents = huge_sizes[step.size]
    amount = dollars(if step.kind == :refund { -cents } else { cents })
    row = "E{at},{days[step.day]},I{step.invoice},{amount}"
    if step.kind == :credit {
      credits.push("{row},{if step.is_rated { ["100", "5"][step.invoice] } else { "" }}")
      credit += cents
    } else if step.kind == :transfer {
      transfers.push("E{at},{days[step.day]},I{step.invoice},I{step.to},{amount}")
      moved += cents
    } else {
      payments.push(row)
      cash += cents
    }
  }

  is_refused_for_size = {
    _ = printed(Files { invoices, payments, credits, transfers }, span.text())
    false
  } catch failure {
    failure is not ImpossibleEntry(_)
  }

  expect is_refused_for_size == (max(max(cash, credit), moved) > most_cents)
}
