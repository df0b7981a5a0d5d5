// A slow, plain model of the whole report. It's written from README.md, in whole cents, and calls
// none of the program's code.
import ./drawn { InvoiceDates, Line, Span, Step, as_read, day_number, days, id_of, rates }

// An amount at each rate.
data Pot { net: [Int; 3] = [0; 3], tax: [Int; 3] = [0; 3] }

// Where one invoice stands.
data Balance {
  billed: Pot = Pot {},
  paid: Pot = Pot {},
  credited: Pot = Pot {},
  overpaid: Int = 0,
  held: Int = 0,        // of credit that named no rate
  named: Pot = Pot {},  // the credit that's held at each rate, all of it as net
}

data Change { reported: Pot, canceled: Pot, overpaid: Int, held: Int }

fn Pot.at(self, rate: Int) -> Int { @net[rate] + @tax[rate] }
fn Pot.total(self) -> Int { @at(0) + @at(1) + @at(2) }

fn Pot.add(edit self, other: Pot, sign: Int) {
  for rate in 0..3 {
    @net[rate] += sign * other.net[rate]
    @tax[rate] += sign * other.tax[rate]
  }
}

fn Pot.less(self, other: Pot) -> Pot {
  var rest = self
  rest.add(other, -1)
  rest
}

fn Pot.shares(self, cents: Int) -> List<Int> {
  if cents == 0 { return [0, 0, 0] }
  var shares = List.filled_by(3, rate => cents * @at(rate) / @total())
  while shares.sum() < cents {
    var neediest = 0
    for rate in 1..3 {
      if cents * @at(rate) - shares[rate] * @total()
          > cents * @at(neediest) - shares[neediest] * @total() {
        neediest = rate
      }
    }

    shares[neediest] += 1
  }

  shares
}

// Changes what's at each rate by its share, and works out the tax in that from the start.
fn Pot.shift(edit self, shares: [Int], sign: Int, billed: Pot, half_goes_up: Bool) {
  for rate, share in shares {
    whole = billed.at(rate)
    if whole == 0 { continue }
    cents = @at(rate) + sign * share
    twice_the_rest = 2 * (cents * billed.tax[rate] % whole)
    @tax[rate] = cents * billed.tax[rate] / whole
    if twice_the_rest > whole or (twice_the_rest == whole and half_goes_up) { @tax[rate] += 1 }
    @net[rate] = cents - @tax[rate]
  }
}

fn Balance.unpaid(self) -> Pot { @billed.less(@paid).less(@credited) }

fn Balance.give_back(edit self, cents: Int) {
  returned = min(cents, @overpaid)
  @overpaid -= returned

  released = @named.shares(min(cents - returned, @named.total()))
  for rate in 0..3 { @named.net[rate] -= released[rate] }
  @paid.shift(released, -1, @billed, half_goes_up: true)
  @credited.shift(released, 1, @billed, half_goes_up: false)

  @paid.shift(@paid.shares(cents - returned - released.sum()), -1, @billed, half_goes_up: true)
}

fn Balance.all_held(self) -> Int { @held + @named.total() }

fn Balance.is_open(self) -> Bool { @unpaid().total() + @overpaid + @all_held() != 0 }

// Returns none for a step of more than is allowed. Of a transfer, this is just the first side.
fn Balance.take_step(edit self, step: Step) -> Change? {
  before = self
  match step.kind {
    :payment => {
      shares = @unpaid().shares(min(step.cents, @unpaid().total()))
      @overpaid += step.cents - shares.sum()
      @paid.shift(shares, 1, @billed, half_goes_up: true)
    }
    :credit => {
      if step.rate is some(rate) {
        if step.cents > @billed.at(rate) - @credited.at(rate) - @named.at(rate) { return none }
        var shares = [0, 0, 0]
        shares[rate] = min(step.cents, @unpaid().at(rate))
        @named.net[rate] += step.cents - shares[rate]
        @credited.shift(shares, 1, @billed, half_goes_up: false)
      } else {
        @held += step.cents
      }
    }
    :refund => {
      if step.cents > @overpaid + @paid.total() { return none }
      @give_back(step.cents)
    }
    :transfer => {
      if step.cents > @overpaid + min(@all_held(), @paid.total()) { return none }
      @give_back(step.cents)
    }
  }

  used = @unpaid().shares(min(@held, @unpaid().total()))
  @held -= used.sum()
  @credited.shift(used, 1, @billed, half_goes_up: false)
  Change {
    reported: @paid.less(before.paid),
    canceled: @credited.less(before.credited),
    overpaid: @overpaid - before.overpaid,
    held: @all_held() - before.all_held(),
  }
}

// The second side of a transfer.
fn Step.arrival(self) -> Step { Step { ..self, kind: :payment, invoice: @to } }

fn Step.touches(self, invoice: Int) -> Bool {
  @invoice == invoice or (@kind == :transfer and @to == invoice)
}

fn Step.is_like(self, other: Step) -> Bool {
  (@kind, @invoice, @day, @cents) == (other.kind, other.invoice, other.day, other.cents)
}

fn opening_balances(lines: [Line]) -> List<Balance> {
  var balances = List.filled(2, Balance {})
  for invoice in 0..2 {
    for rate in 0..3 {
      own = lines.filter(line => line.invoice == invoice and line.rate == rate)
      blank = own.filter(line => line.tax is none).sum(line => Int(line.net))
      edit billed = balances[invoice].billed
      billed.net[rate] = own.sum(line => Int(line.net))
      billed.tax[rate] = own.sum(line => Int(line.tax else 0)) + (blank * rates[rate] + 50) / 100
    }
  }

  balances
}

// Returns the positions of the steps, in the order in which they're taken and listed.
fn in_order(steps: [Step]) -> List<Int> {
  List.filled_by(steps.size, at => Int(at)).sorted_by(at => {
    step = steps[at]
    turn = match step.kind {
      :credit => 1
      :payment => 2
      :refund => 3
      :transfer => 4
    }

    "{days[step.day]} {turn} {id_of(steps, at)} {step.invoice} {step.rate else 3}"
  })
}

pub fn lacks_its_rate(lines: [Line], step: Step) -> Bool {
  step.rate is some(rate)
    and rates[rate] != 0
    and not lines.any(line => line.invoice == step.invoice and line.rate == rate)
}

// A step of the period, and what it changed.
data Event { date: Text, name: Text, step: Step, change: Change }

// An amount as it's printed.
fn shown(cents: Int) -> Text {
  "{if cents < 0 { "-" } else { "" }}{(cents.abs() / 100).with_commas()}.{(cents.abs() % 100).zero_pad(2)}"
}

// Rows have their cells between bars, and `sides` has an l or an r for each column.
fn columns(sides: Str, rows: [Text]) -> Text {
  var lines: List<Text> = List.filled(rows.size, "")
  for column, side in sides.bytes {
    cells = rows.map(row => "{row.split('|').get(column) else ""}")
    width = cells.map(cell => cell.size).max() else 0
    for at, cell in cells {
      lines[at] += "{if side == 'l' { cell.pad_end(width) } else { cell.pad_start(width) }}  "
    }
  }

  lines.map(line => "{line.trim_end()}\n").join("")
}

fn titled(title: Str, sides: Str, header: Text, rows: List<Text>) -> Text {
  if rows.is_empty() { "" } else { "\n{title}\n{columns(sides, [header] + rows)}" }
}

fn model_totals(events: [Event]) -> Text {
  var totals = Pot {}, rows: List<Text> = ["Rate|Taxable sales|Tax due"]
  for event in events { totals.add(event.change.reported, 1) }
  for rate in 0..3 {
    if events.any(event => event.change.reported.at(rate) != 0) {
      rows.push("{rates[rate]}%|{shown(totals.net[rate])}|{shown(totals.tax[rate])}")
    }
  }

  rows.push("Total|{shown(totals.net.sum())}|{shown(totals.tax.sum())}")
  columns("lrr", rows)
}

fn model_tax_checks(balances: [Balance], events: [Event]) -> List<Text> {
  var checks = List<Text>()
  for invoice, balance in balances {
    if not events.any(event => event.step.invoice == invoice) { continue }
    for rate in 0..3 {
      (net, tax) = (balance.billed.net[rate], balance.billed.tax[rate])
      if (100 * tax - rates[rate] * net).abs() > 100 * 100 {
        checks.push(
          "CHECK TAX: invoice I{invoice} has {shown(tax)} of tax on {shown(net)},"
            + " which isn't {rates[rate]}%."
        )
      }
    }
  }

  checks
}

fn model_date_checks(dates: InvoiceDates, steps: [Step], span: Span) -> List<Text> {
  var checks = List<Text>()
  for at, step in steps {
    dated = dates[step.invoice]
    start = day_number(dated)
    if step.kind != :payment or step.cents == 0 or day_number(step.day) >= start - 183 { continue }
    if max(start, day_number(span.first)) <= min(start + 183, day_number(span.last)) {
      checks.push(
        "CHECK DATE: payment {id_of(steps, at)} on {days[step.day]} is long before"
          + " invoice I{step.invoice}, dated {days[dated]}."
      )
    }
  }

  checks
}

fn model_repeat_checks(steps: [Step], span: Span) -> List<Text> {
  var checks = List<Text>()
  for at, step in steps {
    if step.kind is :credit | :transfer or step.cents == 0 { continue }
    if step.day < span.first or step.day > span.last { continue }
    count = steps.count(other => other.is_like(step))
    if count > 1 and not steps[..at].any(other => other.is_like(step)) {
      checks.push(
        "CHECK REPEAT: invoice I{step.invoice} has {count} {step.kind.name}s"
          + " of {shown(step.cents)} on {days[step.day]}."
      )
    }
  }

  checks
}

fn model_flags(events: [Event], checks: [Text]) -> Text {
  var flags = ""
  for event in events {
    balance = if event.step.rate is some(rate) { "balance at {rates[rate]}%" } else { "balance" }
    exceeds = "{event.name} on {event.date} exceeds invoice I{event.step.invoice}'s {balance} by"
    if event.change.overpaid > 0 {
      flags += "OVERPAYMENT: {exceeds} {shown(event.change.overpaid)},"
      flags += " which isn't a taxable sale.\n"
    }

    if event.change.held > 0 {
      flags += "EXCESS CREDIT: {exceeds} {shown(event.change.held)},"
      flags += " which cancels no tax until it's refunded or transferred.\n"
    }
  }

  for check in checks.sorted() { flags += "{check}\n" }
  if flags.is_empty() { "" } else { "\nFlags\n{flags}" }
}

// `cents` is the amount in the file, which only the first row shows.
fn Event.rows(self, cents: Int, parts: Pot, set_aside: Int) -> List<Text> {
  var ends = List<Text>()
  for rate in 0..3 {
    if parts.at(rate) != 0 {
      ends.push("{rates[rate]}%|{shown(parts.net[rate])}|{shown(parts.tax[rate])}")
    }
  }

  if set_aside != 0 { ends.push("|||{shown(set_aside)}") }
  List.filled_by(ends.size, at => {
    amount = if at == 0 and cents != 0 { shown(cents) } else { "" }
    "{@date}|{@name}|I{@step.invoice}|{amount}|{ends[at]}"
  })
}

fn model_traces(events: [Event]) -> Text {
  var cash_rows = List<Text>(), credit_rows = List<Text>()
  for event in events {
    (cash, credit) = match event.step.kind {
      :payment => (Int(event.step.cents), 0)
      :refund | :transfer => (-event.step.cents, 0)
      :credit => (0, Int(event.step.cents))
    }

    cash_rows.append(event.rows(cash, event.change.reported, event.change.overpaid))
    credit_rows.append(event.rows(credit, event.change.canceled, event.change.held))
  }

  cash_header = "Date|Entry|Invoice|Received|Rate|Taxable sales|Tax due|Overpaid"
  credit_header = "Date|Entry|Invoice|Credited|Rate|Sales canceled|Tax canceled|Held"
  titled("Payments and refunds", "lllrrrrr", cash_header, cash_rows)
    + titled("Credit notes", "lllrrrrr", credit_header, credit_rows)
}

data InvoiceRow { label: Text, figures: [Int; 5], state: Text }

// The program adds up postings. This row comes from the balances instead: those at first, and those
// at the start and the end of the period.
fn model_standing(
  invoice: Int,
  at_first: Balance,
  at_start: Balance,
  at_end: Balance,
) -> InvoiceRow {
  charged = at_first.billed.tax.sum()
  earlier = at_start.paid.tax.sum()
  paid = at_end.paid.tax.sum()
  unpaid = at_end.unpaid().tax.sum()
  owed = at_end.unpaid().total()
  var state = if owed == 0 { "settled" } else { "{shown(owed)} unpaid" }
  if at_end.overpaid != 0 { state += ", {shown(at_end.overpaid)} overpaid" }
  if at_end.all_held() != 0 { state += ", {shown(at_end.all_held())} of credit held" }
  figures = [charged, earlier, paid - earlier, charged - paid - unpaid, unpaid]
  InvoiceRow { label: "I{invoice}", figures, state }
}

fn with_total(rows: List<InvoiceRow>) -> List<Text> {
  if rows.is_empty() { return [] }
  var total = InvoiceRow { label: "Total", figures: [0; 5], state: "" }
  for column in 0..5 { total.figures[column] = rows.sum(row => row.figures[column]) }
  (rows + [total]).map(row => "{row.label}|{row.figures.map(shown).join("|")}|{row.state}")
}

// Returns the whole report, or none if a step is impossible.
pub fn model(lines: [Line], dates: InvoiceDates, steps: [Step], span: Span) -> Text? {
  at_first = opening_balances(lines)
  var balances = at_first, at_start = at_first, at_end = at_first, events = List<Event>()
  for at in in_order(steps) {
    step = steps[at]
    name = "{step.kind.name} {id_of(steps, at)}"
    var sides: List<Step> = [step]
    if step.kind == :transfer { sides.push(step.arrival()) }
    for side in sides {
      change = try balances[side.invoice].take_step(side)
      if span.first <= step.day <= span.last {
        events.push(Event { date: days[step.day], name, step: side, change })
      }
    }

    if step.day < span.first { at_start = balances }
    if step.day <= span.last { at_end = balances }
  }

  var standings = List<InvoiceRow>()
  for invoice in 0..2 {
    had_entry = steps.any(step => step.day <= span.last and step.touches(invoice))
    is_open = (dates[invoice] <= span.last or had_entry) and at_end[invoice].is_open()
    if is_open or events.any(event => event.step.invoice == invoice) {
      standings.push(model_standing(invoice, at_first[invoice], at_start[invoice], at_end[invoice]))
    }
  }

  checks = model_tax_checks(at_first, events)
    + model_date_checks(dates, steps, span)
    + model_repeat_checks(steps, span)
  last_day = days[span.last]
  header = "Invoice|Charged|Due earlier|Due now|Canceled|Not yet due|Status"
  "Cash-basis sales tax, {days[span.first]} to {last_day}\n\n"
    + model_totals(events)
    + model_flags(events, checks)
    + model_traces(events)
    + titled("Tax by invoice, at {last_day}", "lrrrrrl", header, with_total(standings))
}

// Most generated refunds, transfers and credits at a rate are impossible. Halving them until they
// fit gives books that get a report. That can change the ids, and so the order, so it's repeated.
pub fn made_possible(lines: [Line], steps: [Step]) -> List<Step> {
  var possible = as_read(steps)
  for edit step in possible {
    if lacks_its_rate(lines, step) { step.rate = none }
  }

  while model(lines, [0, 0], possible, Span { first: 0, last: 0 }) is none {
    var balances = opening_balances(lines)
    for at in in_order(possible) {
      edit step = possible[at]
      while balances[step.invoice].take_step(step) is none { step.cents /= 2 }
      if step.kind == :transfer { _ = balances[step.to].take_step(step.arrival()) }
    }

    possible = as_read(possible)
  }

  possible
}
