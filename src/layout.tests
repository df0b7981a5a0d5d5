// These tests go from the files' text to the printed report, on generated books.
import tasks
import ./books
import ./ledger { ImpossibleRefund, Kind }
import ./period { Period }

// Few invoices, rates and days, and small amounts, so that ties and overpayments are common.
type InvoiceNumber = Int where 0 <= it <= 1
type RateNumber = Int where 0 <= it <= 2
type Month = Int where 1 <= it <= 3
type Cents = Int where 0 <= it <= 300
data Line { invoice: InvoiceNumber, rate: RateNumber, net: Cents, tax: Cents }
data Step { month: Month, kind: Kind, invoice: InvoiceNumber, cents: Cents }
type Steps = List<Step> where it.size <= 12

const rates = [20, 5, 0]

fn dollars(cents: Int) -> Text {
  "{if cents < 0 { "-" } else { "" }}{(cents.abs() / 100).with_commas()}.{(cents.abs() % 100).zero_pad(2)}"
}

// Both invoices always exist, if only with a line for nothing.
fn invoice_rows(lines: [Line]) -> List<Text> {
  var rows: List<Text> = ["I0,2026-02-01,0,0,0", "I1,2026-02-01,0,0,0"]
  for line in lines {
    rows.push(
      "I{line.invoice},2026-02-01,{rates[line.rate]},{dollars(line.net)},{dollars(line.tax)}"
    )
  }

  rows
}

// A step's id is its position. Returns the rows of the credits file, or else of the payments file.
fn entry_rows(steps: [Step], of_credits: Bool, last_month: Int = 3) -> List<Text> {
  var rows = List<Text>()
  for id, step in steps {
    if (step.kind == :credit) != of_credits or step.month > last_month { continue }
    amount = dollars(if step.kind == :refund { -step.cents } else { step.cents })
    rows.push("E{id.zero_pad(2)},2026-0{step.month}-01,I{step.invoice},{amount}")
  }

  rows
}

fn printed(invoices: [Text], payments: [Text], credits: [Text], month: Month) -> Text {
  known = books.read_invoices("invoice,date,rate,net,tax\n{invoices.join("\n")}")
  entries = books.read_payments("payment,date,invoice,amount\n{payments.join("\n")}", known)
    + books.read_credits("credit,date,invoice,amount\n{credits.join("\n")}", known)
  render(report.build(known, entries, Period.read("2026-0{month}") else panic("that's a month")))
}

// The model is written from README.md, in whole cents, and calls none of the program's code.
data Pot { net: [Int; 3] = [0; 3], tax: [Int; 3] = [0; 3] }
data Customer { unpaid: Pot = Pot {}, paid: Pot = Pot {}, overpaid: Int = 0, held: Int = 0 }

fn Pot.at(self, rate: Int) -> Int { @net[rate] + @tax[rate] }
fn Pot.total(self) -> Int { @at(0) + @at(1) + @at(2) }

fn Pot.add(edit self, other: Pot, sign: Int) {
  for rate in 0..3 {
    @net[rate] += sign * other.net[rate]
    @tax[rate] += sign * other.tax[rate]
  }
}

fn Pot.remove(edit self, cents: Int) -> Pot {
  var taken = Pot {}
  if cents == 0 { return taken }
  var shares = List.filled_by(3, rate => cents * @at(rate) / @total())
  while shares.sum() < cents {
    var neediest = 0
    for rate in 1..3 {
      if cents * @at(rate) - shares[rate] * @total()
          > cents * @at(neediest) - shares[neediest] * @total() {
        neediest = rate
      }
    }

    shares[neediest] += 1
  }

  for rate, share in shares {
    if share == 0 { continue }
    taken.tax[rate] = (2 * share * @tax[rate] + @at(rate)) / (2 * @at(rate))
    taken.net[rate] = share - taken.tax[rate]
  }

  @add(taken, -1)
  taken
}

// Returns what the step reports, or none if it's a refund of money that wasn't received.
fn Customer.take_step(edit self, step: Step) -> Pot? {
  var reported = Pot {}
  match step.kind {
    :payment => {
      reported = @unpaid.remove(min(step.cents, @unpaid.total()))
      @overpaid += step.cents - reported.total()
      @paid.add(reported, 1)
    }
    :credit => @held += step.cents
    :refund => {
      if step.cents > @overpaid + @paid.total() { return none }
      undone = @paid.remove(max(step.cents - @overpaid, 0))
      @overpaid -= step.cents - undone.total()
      @unpaid.add(undone, 1)
      reported.add(undone, -1)
    }
  }

  canceled = @unpaid.remove(min(@held, @unpaid.total()))
  @held -= canceled.total()
  reported
}

fn customers_of(lines: [Line]) -> List<Customer> {
  var customers = List.filled(2, Customer {})
  for line in lines {
    customers[line.invoice].unpaid.net[line.rate] += line.net
    customers[line.invoice].unpaid.tax[line.rate] += line.tax
  }

  customers
}

// Returns the positions of the steps, in the order in which they're taken.
fn in_order(steps: [Step]) -> List<Int> {
  var ids = List<Int>()
  for month in 1..=3 {
    for kind in [Kind.credit, Kind.payment, Kind.refund] {
      for id, step in steps {
        if step.month == month and step.kind == kind { ids.push(id) }
      }
    }
  }

  ids
}

// Most generated refunds are impossible. Halving them until they fit gives books that get a report.
fn with_possible_refunds(lines: [Line], steps: [Step]) -> List<Step> {
  var customers = customers_of(lines), possible = copy steps
  for id in in_order(steps) {
    edit step = possible[id]
    while customers[step.invoice].take_step(step) is none { step.cents /= 2 }
  }

  possible
}

// Returns the report's rate rows, its total and its number of overpayments.
fn model(lines: [Line], steps: [Step], month: Month) -> (List<Text>, Int)? {
  var customers = customers_of(lines), totals = Pot {}, is_touched = [false; 3], overpayments = 0
  for id in in_order(steps) {
    step = steps[id]
    reported = try customers[step.invoice].take_step(step)
    if step.month != month { continue }
    totals.add(reported, 1)
    if step.kind == :payment and reported.total() < step.cents { overpayments += 1 }
    for rate in 0..3 {
      is_touched[rate] = is_touched[rate] or reported.at(rate) != 0
    }
  }

  var rows = List<Text>()
  for rate in 0..3 {
    if is_touched[rate] {
      rows.push("{rates[rate]}% {dollars(totals.net[rate])} {dollars(totals.tax[rate])}")
    }
  }

  rows.push("Total {dollars(totals.net.sum())} {dollars(totals.tax.sum())}")
  (rows, overpayments)
}

fn expect_as_modeled(lines: [Line], steps: [Step], month: Month) {
  text = printed(
    invoice_rows(lines),
    entry_rows(steps, false),
    entry_rows(steps, true),
    month,
  ) catch ImpossibleRefund(_) {
    expect model(lines, steps, month) is none
    return
  }

  rows = text.split_text("\n\n").list()[1].lines()[1..].map(row => row.words().list().join(" "))
  expect model(lines, steps, month) == (rows, text.count("OVERPAYMENT"))
}

test "the printed totals match a plain model" (lines: List<Line>, steps: Steps, month: Month) {
  expect_as_modeled(lines, steps, month)
  expect_as_modeled(lines, with_possible_refunds(lines, steps), month)
}

test "a report doesn't depend on later entries or on the order of rows" (
  lines: List<Line>,
  drawn: Steps,
  month: Month,
) {
  steps = with_possible_refunds(lines, drawn)
  as_filed = printed(
    invoice_rows(lines),
    entry_rows(steps, false, month),
    entry_rows(steps, true, month),
    month,
  )
  expect as_filed == printed(
    invoice_rows(lines).reversed(),
    entry_rows(steps, false).reversed(),
    entry_rows(steps, true).reversed(),
    month,
  )
}

test "a damaged row gets a report or a refusal, and never a crash" (position: u8, new_text: Text) {
  var rows: List<Text> = [
    "A,2026-01-01,8.875%,100.00,", "P,2026-01-02,A,50.00", "C,2026-01-03,A,70",
  ]
  edit row = rows[position % 3]
  at = Int(position / 3) % row.size
  row = "{row[..at]}{new_text}{row[at + 1..]}"
  _ = printed([rows[0]], [rows[1], "R,2026-01-04,A,-20"], [rows[2]], 1) catch _ { "refused" }
}
