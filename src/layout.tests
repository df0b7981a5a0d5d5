// These tests go from the files' text to the printed report, on generated books.
import random
import time
import ./ledger { ImpossibleEntry }
import ./sheet { Mistake }
import ./testing/drawn {
  Day, InvoiceDates, InvoiceNumber, Kind, Line, RateNumber, Span, Step, Steps, as_read, days,
  files_of,
}
import ./testing/files { Files, dollars }
import ./testing/model { lacks_its_rate, made_possible, model }
import ./testing/reports { by_invoice, checks_in, listed, printed }

fn expect_as_modeled(lines: [Line], dates: InvoiceDates, steps: [Step], span: Span) {
  text = printed(files_of(lines, dates, steps), span.text()) catch failure {
    match failure {
      ImpossibleEntry(_) => expect model(lines, dates, steps, span) is none
      Mistake(_) => expect steps.any(step => lacks_its_rate(lines, step))
    }

    return
  }

  expect not steps.any(step => lacks_its_rate(lines, step))
  expect model(lines, dates, steps, span) == text
}

test "the whole report matches a plain model" (
  lines: List<Line>,
  dates: InvoiceDates,
  steps: Steps,
  span: Span,
) {
  expect_as_modeled(lines, dates, as_read(steps), span)
  expect_as_modeled(lines, dates, made_possible(lines, steps), span)
}

// Drawn lists are mostly too short for credit to be held at several rates and then released.
test "long books with every rate match the model too" (seed: u64, dates: InvoiceDates, span: Span) {
  var rng = random.new(seed)
  lines =
    List.filled_by(6, at => Line { invoice: at / 3, rate: at % 3, net: rng.below(200), tax: none })
  steps = List.filled_by(40, _ => Step {
    day: rng.below(days.size),
    kind: Kind.all[rng.below(Kind.all.size)],
    invoice: rng.below(2),
    cents: rng.below(301),
    rate: RateNumber.of(rng.below(4)),
    to: rng.below(2),
  })

  expect_as_modeled(lines, dates, made_possible(lines, steps), span)
}

// Drawn steps are seldom alike. In these books most are, or differ in just one way.
test "books with few amounts match the model too, in any order" (
  lines: List<Line>,
  dates: InvoiceDates,
  span: Span,
  seed: u64,
) {
  var rng = random.new(seed)
  drawn = List.filled_by(30, _ => Step {
    day: 1 + rng.below(2),
    kind: Kind.all[rng.below(Kind.all.size)],
    invoice: rng.below(2),
    cents: [0, 9, 10][rng.below(3)],
    rate: none,
    to: rng.below(2),
  })

  steps = made_possible(lines, drawn)
  files = shuffled(files_of(lines, dates, steps), seed)
  expect model(lines, dates, steps, span) == printed(files, span.text())
}

test "a flag gives just the amount beyond the balance" {
  credit_last = Files {
    invoices: ["A,2026-01-01,20,100,20"],
    payments: ["P,2026-01-02,A,60"],
    credits: ["C,2026-01-03,A,100,"],
  }

  payment_last = Files {
    ..credit_last,
    payments: ["P,2026-01-03,A,100"],
    credits: ["C,2026-01-02,A,60,"],
  }

  excess = "on 2026-01-03 exceeds invoice A's balance by 40.00,"
  expect printed(credit_last, "2026-01").contains("credit C {excess}")
  expect printed(payment_last, "2026-01").contains("payment P {excess}")
}

test "at any size and rate, tax is flagged just when it's more than 1.00 out, before rounding" (
  net: u32,
  below_full: u16,
) {
  // The rate is in millionths, and the exact tax is `whole` cents and perhaps a fraction.
  rate = 1_000_000 - 15 * Int(below_full)
  (whole, has_fraction) = (Int(net) * rate / 1_000_000, Int(net) * rate % 1_000_000 != 0)
  (gap, is_flagged) =
    each((-101, true), (-100, has_fraction), (-99, false), (0, false), (100, false), (101, true))
  if whole + gap < 0 { return }
  percentage = "{rate / 10_000}.{(rate % 10_000).zero_pad(4)}"
  invoice = "A,2026-01-01,{percentage},{dollars(net)},{dollars(whole + gap)}"
  files = Files { invoices: [invoice], payments: ["P,2026-01-02,A,{each("0", "5")}"] }
  expect checks_in(printed(files, "2026-01")).size == if is_flagged { 1 } else { 0 }
}

test "the largest net at the largest rate is flagged, and doesn't overflow" {
  invoices: List<Text> = ["A,2026-01-01,922337203685477.5807,92233720368547758.07,0"]
  files = Files { invoices, payments: ["P,2026-01-02,A,1"] }
  expect checks_in(printed(files, "2026-01")) == [
    "CHECK TAX: invoice A has 0.00 of tax on 92,233,720,368,547,758.07,"
      + " which isn't 922337203685477.5807%.",
  ]
}

fn day_after(date: time.Date, count: Int) -> time.Date {
  date.plus_days(count) else panic("that's within the calendar")
}

test "on any date, an early payment is flagged in just the periods that the rule gives" (
  days_on: u16,
  length: u8,
) {
  dated = day_after(time.Date.of(1970, 1, 1) else panic("that's a date"), days_on)
  early = each(-184, 0, 183, 184, 365, 700_000)
  start = each(-Int(length) - 1, -Int(length), 0, 183, 184)
  files = Files {
    invoices: ["A,{dated},20,100,"],
    payments: ["P,{day_after(dated, -early)},A,120"],
  }

  text = printed(files, "{day_after(dated, start)}..{day_after(dated, start + length)}")

  is_flagged = early >= 184 and start + length >= 0 and start <= 183
  expect checks_in(text).size == if is_flagged { 1 } else { 0 }
}

test "a payment is flagged for an invoice on the calendar's last day" {
  files = Files { invoices: ["A,9999-12-31,0,1,"], payments: ["P,0001-01-01,A,1"] }
  expect checks_in(printed(files, "9999"))
    == ["CHECK DATE: payment P on 0001-01-01 is long before invoice A, dated 9999-12-31."]
}

test "a repeat is flagged however its id and its amount are written" {
  (a, b) = each(("P-1", "P\u{2011}1"), ("\u{e9}", "e\u{301}"), ("P1", "P1\u{61c}"))
  payments: List<Text> = ["{a},2026-01-02,A,1200", "{b},2026-01-02,A\u{200b},1200.00"]
  expect checks_in(printed(Files { invoices: ["A,2026-01-01,20,5000,"], payments }, "2026-01"))
    == ["CHECK REPEAT: invoice A has 2 payments of 1,200.00 on 2026-01-02."]
}

test "an id can't forge a flag, and flags are in the order of what's printed" {
  invoices: List<Text> = ["\"A\nB\",2026-01-01,0,1,2", "AZ,2026-01-01,0,1,2"]
  payments: List<Text> = ["P,2026-01-02,\"A\nB\",1", "P,2026-01-02,AZ,1"]
  expect checks_in(printed(Files { invoices, payments }, "2026-01")) == [
    "CHECK TAX: invoice AZ has 2.00 of tax on 1.00, which isn't 0%.",
    "CHECK TAX: invoice A\u{fffd}B has 2.00 of tax on 1.00, which isn't 0%.",
  ]
}

test "a note for several invoices is listed by invoice, and then by rate" {
  invoices: List<Text> = ["A,2026-01-01,0,9,", "A,2026-01-01,5,9,", "B,2026-01-01,20,9,"]
  credits: List<Text> = ["C,2026-01-02,B,3,20", "C,2026-01-02,A,2,0", "C,2026-01-02,A,1,5"]
  text = printed(Files { invoices, credits }, "2026-01")
  rows = text.lines().filter(line => line.contains("credit C"))
  expect rows.map(row => row.words().list()[3..6].join(" ")).join(", ")
    == "A 1.00 5%, A 2.00 0%, B 3.00 20%"
}

test "the table by invoice counts the period's first and last days, and not the day after" {
  payments: List<Text> = [
    "P1,2025-12-31,A,6", "P2,2026-01-01,A,12", "P3,2026-01-31,A,24", "P4,2026-02-01,A,48",
  ]
  text = printed(Files { invoices: ["A,2025-12-01,20,100,20"], payments }, "2026-01")
  expect text.ends_with(
    "A          20.00         1.00     6.00      0.00        13.00  78.00 unpaid\n"
      + "Total      20.00         1.00     6.00      0.00        13.00\n"
  )
}

test "a payment that replaces one refunded on the same day is flagged, and adds no tax" {
  payments: List<Text> = ["P1,2026-01-02,A,120", "R,2026-02-10,A,-120", "P2,2026-02-10,A,120"]
  text = printed(Files { invoices: ["A,2026-01-01,20,100,20"], payments }, "2026-02")
  expect text.contains("payment P2 on 2026-02-10 exceeds invoice A's balance by 120.00,")
  expect text.contains("\nTotal           0.00     0.00\n")
  expect text.ends_with(
    "  settled\nTotal      20.00        20.00     0.00      0.00         0.00\n"
  )
}

test "a no-break space after an id neither splits an invoice nor hides a repeated payment" {
  invoices: List<Text> = ["A,2026-01-01,20,100,20", "A\u{a0},2026-01-01,5,100,5"]
  text = printed(Files { invoices, payments: ["P,2026-01-02,A,225"] }, "2026-01")
  expect text.contains("\nTotal         200.00    25.00\n")

  payments: List<Text> = ["P,2026-01-02,A,60", "P\u{a0},2026-01-02,A,60"]
  expect printed(Files { invoices, payments }, "2026-01") fails Mistake { line: 3, .. }
}

test "a large refund is printed with its sign and its commas" {
  payments: List<Text> = ["P,2025-12-31,A,720000", "R,2026-01-01,A,-720000"]
  text = printed(Files { invoices: ["A,2025-12-01,20,600000,"], payments }, "2026-01")
  expect text.contains("\nTotal    -600,000.00  -120,000.00\n")
}

test "an unpaid invoice is listed from its date, or from a deposit before that" {
  invoices: List<Text> = ["A,2026-03-31,20,100,", "B,2026-04-01,20,100,", "C,2026-04-01,20,100,"]
  payments: List<Text> = ["P1,2026-04-01,A,120", "P2,2026-04-01,B,12", "P3,2026-02-10,C,12"]
  expect listed(printed(Files { invoices, payments }, "2026-01")).is_empty()
  expect listed(printed(Files { invoices, payments }, "2026-03"))
    == ["A 20.00 0.00 0.00 0.00 20.00 120.00 unpaid", "C 20.00 2.00 0.00 0.00 18.00 108.00 unpaid"]
}

fn reordered(files: Files, reorder: fn(List<Text>) -> List<Text>) -> Files {
  Files {
    ..files,
    invoices: reorder(files.invoices),
    payments: reorder(files.payments),
    credits: reorder(files.credits),
    transfers: reorder(files.transfers),
  }
}

fn shuffled(files: Files, seed: u64) -> Files {
  reordered(files, rows => {
    var rng = random.new(seed), mixed = rows
    rng.shuffle(edit mixed)
    mixed
  })
}

test "a report doesn't depend on later invoices or entries, or on the order of rows" (
  lines: List<Line>,
  dates: InvoiceDates,
  drawn: Steps,
  span: Span,
  seed: u64,
) {
  steps = made_possible(lines, drawn)
  as_filed = printed(files_of(lines, dates, steps, span.last), span.text())
  var files = files_of(lines, dates, steps)
  expect as_filed == printed(reordered(files, rows => rows.reversed()), span.text())

  // A new invoice that's dated by the period's end adds its own row, and changes only the Total.
  dated = each(0..days.size)
  files.invoices.push("H,{days[dated]},10,100,")
  files.payments.push("E9,9999-12-31,H,150")
  files.transfers.push("A,9999-12-31,H,I0,40")
  again = printed(shuffled(files, seed), span.text())
  if dated > span.last {
    expect again == as_filed
  } else {
    new_row: List<Text> = ["H 10.00 0.00 0.00 0.00 10.00 110.00 unpaid"]
    expect again.cut_text(by_invoice).0 == as_filed.cut_text(by_invoice).0
    expect listed(again) == new_row + listed(as_filed)
  }
}

const invisible = "\u{ad}\u{200b}\u{200c}\u{200d}\u{200e}\u{200f}\u{202a}\u{202b}\u{202c}\u{202d}"
  + "\u{202e}\u{2060}\u{2061}\u{2062}\u{2063}\u{2064}\u{2065}\u{2066}\u{2067}\u{2068}\u{2069}"
  + "\u{feff}"

// In these columns, puts spaces around each cell, and then invisible characters anywhere in it.
fn disguised(rows: [Text], chosen: [Int], seed: u64) -> List<Text> {
  var rng = random.new(seed), changed = List<Text>()
  choices = invisible.char_list()
  for row in rows {
    var cells = row.split(',').map(cell => "{cell}")
    for column, cell in row.split(',').list() {
      if not chosen.has(column) { continue }
      var chars = " {cell} ".char_list()
      for _ in 0..rng.below(4) {
        chars.insert(rng.below(chars.size + 1), choices[rng.below(choices.size)])
      }

      cells[column] = Text.from_chars(chars)
    }

    changed.push(cells.join(","))
  }

  changed
}

test "invisible characters in ids and column names never change a report" (
  lines: List<Line>,
  dates: InvoiceDates,
  drawn: Steps,
  span: Span,
  seed: u64,
) {
  plain = files_of(lines, dates, made_possible(lines, drawn))
  headers = disguised(
    [plain.invoices_header, plain.payments_header, plain.credits_header, plain.transfers_header],
    [0, 1, 2, 3, 4],
    seed,
  )
  changed = Files {
    invoices: disguised(plain.invoices, [0], seed),
    payments: disguised(plain.payments, [0, 2], seed),
    credits: disguised(plain.credits, [0, 2], seed),
    transfers: disguised(plain.transfers, [0, 2, 3], seed),
    invoices_header: headers[0],
    payments_header: headers[1],
    credits_header: headers[2],
    transfers_header: headers[3],
  }

  expect printed(plain, span.text()) == printed(changed, span.text())
}

test "a damaged row gets a report or a refusal, and never a crash" (position: u8, new_text: Text) {
  var rows: List<Text> = [
    "A,2026-01-01,8.875%,100.00,", "P,2026-01-02,A,50.00", "C,2026-01-03,A,70,8.875",
    "T,2026-01-05,A,A,1",
  ]
  edit row = rows[position % 4]
  at = Int(position / 4) % row.size
  row = "{row[..at]}{new_text}{row[at + 1..]}"
  files = Files {
    invoices: [rows[0]],
    payments: [rows[1], "R,2026-01-04,A,-20"],
    credits: [rows[2]],
    transfers: [rows[3]],
  }

  _ = printed(files, "2026-01") catch _ { "refused" }
}

const most_cents = Int.max_value()
const huge_sizes = [1, most_cents / 4, most_cents / 2, most_cents / 2 + 1, most_cents]
type HugeSize = Int where 0 <= it <= 4

data HugeStep {
  day: Day,
  kind: Kind,
  invoice: InvoiceNumber,
  size: HugeSize,
  to: InvoiceNumber,
  is_rated: Bool,
}

type HugeSteps = List<HugeStep> where it.size <= 5

test "books up to the limit never overflow, and only those beyond it are refused for their size" (
  steps: HugeSteps,
  span: Span,
) {
  // These come to just the limit.
  quarter = dollars(most_cents / 4)
  invoices: List<Text> = [
    "I0,2026-01-01,100,{quarter},",
    "I0,2026-01-01,0,{quarter},",
    "I1,2026-01-01,5,{quarter},0.03",
  ]
  var payments = List<Text>(), credits = List<Text>(), cash: i128 = 0, credit: i128 = 0
  var transfers = List<Text>(), moved: i128 = 0
  for at, step in steps {
    cents = huge_sizes[step.size]
    amount = dollars(if step.kind == :refund { -cents } else { cents })
    row = "E{at},{days[step.day]},I{step.invoice},{amount}"
    if step.kind == :credit {
      credits.push("{row},{if step.is_rated { ["100", "5"][step.invoice] } else { "" }}")
      credit += cents
    } else if step.kind == :transfer {
      transfers.push("E{at},{days[step.day]},I{step.invoice},I{step.to},{amount}")
      moved += cents
    } else {
      payments.push(row)
      cash += cents
    }
  }

  is_refused_for_size = {
    _ = printed(Files { invoices, payments, credits, transfers }, span.text())
    false
  } catch failure {
    failure is not ImpossibleEntry(_)
  }

  expect is_refused_for_size == (max(max(cash, credit), moved) > most_cents)
}
