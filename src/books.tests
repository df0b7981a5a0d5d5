import random
import ./testing/drawn { InvoiceDates, Line, Span, Steps, files_of }
import ./testing/files { Files, dollars }
import ./testing/model { made_possible }
import ./testing/reports { printed }

fn invoices_from(rows: Str) -> Map<Text, Invoice> {
  read_invoices("invoice,date,rate,net,tax\n{rows}")
}

// Returns the charges of an invoice with these lines, each of which is "rate,net,tax".
fn charges(lines: [Str]) -> Text {
  invoices_from(lines.map(line => "A,2026-01-01,{line}\n").join(""))["A"].charges
    .map(charge => "{money.percent(charge.rate)} {charge.net} {charge.tax}")
    .join(", ")
}

fn two_invoices() -> Map<Text, Invoice> {
  invoices_from("A,2026-01-01,20,100,\nB,2026-01-01,5,100,\n")
}

fn payments(rows: Str) -> List<Entry> {
  read_payments("payment,date,invoice,amount\n{rows}", two_invoices())
}

fn credits(rows: Str) -> List<Entry> {
  read_credits("credit,date,invoice,amount\n{rows}", two_invoices())
}

test "lines are added up by rate, highest rate first" {
  expect charges(["5,10,0.50", "20,10,2", "0,7,0", "20.0%,5,1"])
    == "20% 15.00 3.00, 5% 10.00 0.50, 0% 7.00 0.00"
}

test "stated tax is kept, and blank tax is rounded once for each rate" {
  expect charges(["20,10,1.99"]) == "20% 10.00 1.99"
  expect charges(["5,0.10,", "5,0.10,", "5,0.10,"]) == "5% 0.30 0.02"
  expect charges(["8.875,100,", "8.875,100,8.87"]) == "8.875% 200.00 17.75"
}

test "a discount line may be negative, but a rate's total may not" {
  expect charges(["20,-10,", "20,100,"]) == "20% 90.00 18.00"
  expect charges(["5,100,", each("20,-10,0", "20,10,-1")]) fails Mistake {
    line: 3,
    message: "invoice A has a negative net or tax in total at 20%",
  }
}

test "two invoices can't share a number" {
  expect invoices_from("A,2026-01-01,20,1,\nA,2026-02-01,20,1,\n") fails Mistake {
    line: 3,
    message: "invoice A is dated 2026-01-01 on an earlier line",
  }

  expect invoices_from("A,2026-02-01,20,1,\nA,2026-01-01,5,1,\n") fails Mistake { line: 3, .. }
}

test "amounts that can't be added up are refused" {
  largest = "92233720368547758.07"
  message = "the file's amounts add up to more than 92,233,720,368,547,758.07"
  expect charges(["0,{largest},"]) == "0% {largest} 0.00"
  expect charges([each("0,{largest},0.01", "1,{largest},", "200,{largest},")]) fails Mistake {
    line: 2,
    message,
  }

  expect payments(
    "P,2026-01-01,A,{largest}\nP,2026-01-01,B,{each("0.01", "-0.01")}\n"
  ) fails Mistake { line: 3, message }
}

test "worked-out tax that's a cent too large is refused, even on a discount" {
  expect charges(["200,{each("", "-")}46116860184273879.04,"]) fails Mistake {
    line: 2,
    message: "the file's amounts add up to more than 92,233,720,368,547,758.07",
  }
}

const most_cents: i128 = 9_223_372_036_854_775_807

// These are on either side of the limit, of half of it, and of nothing.
const edge_sizes: [i128; 6] = [0, 1, most_cents / 2, most_cents / 2 + 1, most_cents - 1, most_cents]

fn any_edge() -> i128 { edge_sizes[each(0..6)] * each(1, -1) }

fn size_of(cents: i128) -> i128 { max(cents, -cents) }

test "an invoice at the edges of the limit is read exactly, or refused for the right reason" {
  (rate, net, tax, untaxed) = (each(0, 50, 100, 200), any_edge(), any_edge(), any_edge())
  worked_out = (untaxed * rate + if untaxed < 0 { -50 } else { 50 }) / 100
  expected = if size_of(net) + size_of(tax) + size_of(untaxed) + size_of(worked_out) > most_cents {
    "the file's amounts add up to more than 92,233,720,368,547,758.07"
  } else if net + untaxed < 0 or tax + worked_out < 0 {
    "invoice A has a negative net or tax in total at {rate}%"
  } else {
    "{rate}% {dollars(net + untaxed)} {dollars(tax + worked_out)}"
  }

  found = charges(["{rate},{dollars(net)},{dollars(tax)}", "{rate},{dollars(untaxed)},"]) catch e {
    e.message
  }

  expect found == expected
}

test "a negative payment is a refund, and a negative credit is a mistake" {
  expect payments("P,2026-01-02,A,5\nP,2026-01-03,A,-2\n")
      .map(entry => "{entry.kind} {entry.amount}")
      .join(", ")
    == "payment 5.00, refund 2.00"
  expect credits("C,2026-01-02,A,5\n")[0].kind == :credit
  expect credits("C,2026-01-02,A,-5\n") fails Mistake {
    line: 2,
    message: "a credit's amount can't be negative",
  }
}

test "a payment may cover several invoices, but each only once" {
  expect payments("P,2026-01-02,A,5\nP,2026-01-02,B,5\n").size == 2
  expect payments("P,2026-01-02,A,5\nP,2026-01-02,A,5\n") fails Mistake {
    line: 3,
    message: "payment P for invoice A is already on line 2",
  }
}

test "an entry needs a real date and a known invoice" {
  expect payments("P,2026-02-30,A,5\n") fails Mistake {
    line: 2,
    message: "date \"2026-02-30\" isn't a date like 2026-01-31",
  }

  expect credits("C,2026-01-02,a,5\n") fails Mistake {
    line: 2,
    message: "invoice a isn't in the invoices file",
  }
}

test "a refund or a credit can't be repeated either, even on another day" {
  expect payments("R,2026-01-02,A,-5\nR,2026-01-03,A,-1\n") fails Mistake {
    line: 3,
    message: "refund R for invoice A is already on line 2",
  }

  expect credits("C,2026-01-02,A,5\nC,2026-01-03,A,1\n") fails Mistake {
    line: 3,
    message: "credit C for invoice A is already on line 2",
  }
}

test "spaces around an id are ignored" {
  expect payments(" P 1 ,2026-01-02, A ,5\n").map(entry => "{entry.id}/{entry.invoice}").join("")
    == "P 1/A"
}

test "ids that differ in case, in leading zeros or in the spaces inside are kept apart" {
  (a, b) = each(("x1", "X1"), ("7", "07"), ("X 1", "X1"))
  expect invoices_from("{a},2026-01-01,20,1,\n{b},2026-01-01,20,1,\n").keys() == [a, b]
  expect payments("{a},2026-01-02,A,5\n{b},2026-01-02,A,5\n").map(entry => entry.id) == [a, b]
}

test "ids that only look alike are kept apart" {
  (a, b) = each(("A1", "\u{410}1"), ("X-1", "X\u{2011}1"), ("\u{e9}", "e\u{301}"))
  expect invoices_from("{a},2026-01-01,20,1,\n{b},2026-01-01,20,1,\n").keys() == [a, b]
}

test "an id with nothing visible is refused as blank, even in an otherwise empty row" {
  id = each("\u{200b}", "\u{feff} \u{ad}\u{a0}\u{2060}")
  expect invoices_from("{id},2026-01-01,20,1,\n") fails Mistake { message: "invoice is blank", .. }
  expect payments("P,2026-01-02,{id},5\n") fails Mistake { line: 2, message: "invoice is blank" }
  expect payments("{id},,,\n") fails Mistake { line: 2, message: "payment is blank" }
  expect credits("{id},2026-01-02,A,5\n") fails Mistake { line: 2, message: "credit is blank" }
}

test "a no-break space after an id neither splits an invoice nor hides a repeated payment" {
  invoices: List<Text> = ["A,2026-01-01,20,100,20", "A\u{a0},2026-01-01,5,100,5"]
  text = printed(Files { invoices, payments: ["P,2026-01-02,A,225"] }, "2026-01")
  expect text.contains("\nTotal         200.00    25.00\n")

  payments: List<Text> = ["P,2026-01-02,A,60", "P\u{a0},2026-01-02,A,60"]
  expect printed(Files { invoices, payments }, "2026-01") fails Mistake { line: 3, .. }
}

const invisible = "\u{ad}\u{200b}\u{200c}\u{200d}\u{200e}\u{200f}\u{202a}\u{202b}\u{202c}\u{202d}"
  + "\u{202e}\u{2060}\u{2061}\u{2062}\u{2063}\u{2064}\u{2065}\u{2066}\u{2067}\u{2068}\u{2069}"
  + "\u{feff}"

// In these columns, puts spaces around each cell, and then invisible characters anywhere in it.
fn disguised(rows: [Text], chosen: [Int], seed: u64) -> List<Text> {
  var rng = random.new(seed), changed = List<Text>()
  choices = invisible.char_list()
  for row in rows {
    var cells = row.split(',').map(cell => "{cell}")
    for column, cell in row.split(',').list() {
      if not chosen.has(column) { continue }
      var chars = " {cell} ".char_list()
      for _ in 0..rng.below(4) {
        chars.insert(rng.below(chars.size + 1), choices[rng.below(choices.size)])
      }

      cells[column] = Text.from_chars(chars)
    }

    changed.push(cells.join(","))
  }

  changed
}

test "invisible characters in ids and column names never change a report" (
  lines: List<Line>,
  dates: InvoiceDates,
  drawn: Steps,
  span: Span,
  seed: u64,
) {
  plain = files_of(lines, dates, made_possible(lines, drawn))
  headers = disguised(
    [plain.invoices_header, plain.payments_header, plain.credits_header, plain.transfers_header],
    [0, 1, 2, 3, 4],
    seed,
  )
  changed = Files {
    invoices: disguised(plain.invoices, [0], seed),
    payments: disguised(plain.payments, [0, 2], seed),
    credits: disguised(plain.credits, [0, 2], seed),
    transfers: disguised(plain.transfers, [0, 2, 3], seed),
    invoices_header: headers[0],
    payments_header: headers[1],
    credits_header: headers[2],
    transfers_header: headers[3],
  }

  expect printed(plain, span.text()) == printed(changed, span.text())
}

test "rates that differ in their last place are kept apart, and named in full" {
  expect charges(["7.0625,100,", "7.0626,100,", "100,1,"])
    == "100% 1.00 1.00, 7.0626% 100.00 7.06, 7.0625% 100.00 7.06"
}

fn blanked(row: Str, column: Int) -> Text {
  var cells = row.split(',').list()
  cells[column] = " "
  "{cells.join(",")}\n"
}

test "a row with a blank cell is refused, and never skipped" {
  column = each(0..4)
  expect invoices_from(blanked("A,2026-01-01,20,100,20", column)) fails Mistake {
    line: 2,
    message: "{["invoice", "date", "rate", "net"][column]} is blank",
  }

  expect payments(blanked("P,2026-01-02,A,5", column)) fails Mistake {
    line: 2,
    message: "{["payment", "date", "invoice", "amount"][column]} is blank",
  }

  expect credits(blanked("C,2026-01-02,A,5", column)) fails Mistake {
    line: 2,
    message: "{["credit", "date", "invoice", "amount"][column]} is blank",
  }
}

test "ditto marks are refused in each of the four files" {
  invoices = "invoice,date,rate,net,tax,note\nA,2026-01-01,20,1,,\"\nB,2026-01-01,20,1,,\"\n"
  entries = "date,invoice,amount,note\nX,2026-01-02,A,1,\"\nY,2026-01-02,B,1,\"\n"
  expect read_invoices(invoices) fails Mistake { line: 2, .. }
  expect read_payments("payment,{entries}", two_invoices()) fails Mistake { line: 2, .. }
  expect read_credits("credit,{entries}", two_invoices()) fails Mistake { line: 2, .. }
  moves = "transfer,date,from,to,amount,note\nX,2026-01-02,A,B,1,\"\nY,2026-01-02,B,A,1,\"\n"
  expect read_transfers(moves, two_invoices()) fails Mistake { line: 2, .. }
}

fn rated_credits(rows: Str) -> List<Entry> {
  read_credits("credit,date,invoice,amount,Rate\n{rows}", two_invoices())
}

test "a note may have one row for each rate of an invoice, and one blank row" {
  expect rated_credits("C,2026-01-02,A,5,20 %\nC,2026-01-02,A,5, \n").map(entry => entry.rate)
    == [some(20), none]
  expect rated_credits("C,2026-01-02,A,5,20\nC,2026-01-03,A,1,20.0%\n") fails Mistake {
    line: 3,
    message: "credit C for invoice A at 20% is already on line 2",
  }

  expect rated_credits("C,2026-01-02,A,5,\nC,2026-01-03,A,1,\n") fails Mistake {
    line: 3,
    message: "credit C for invoice A is already on line 2",
  }
}

test "a credit's rate must be one of its invoice's, even on a credit for nothing" {
  expect rated_credits("C,2026-01-02,A,{each("5", "0")},5\n") fails Mistake {
    line: 2,
    message: "invoice A has no line at 5%",
  }

  expect rated_credits("C,2026-01-02,A,5,{each("-20", "standard", "%")}\n") fails Mistake {
    line: 2,
    ..,
  }
}

type Affix = Int where 0 <= it <= 7
data Heading { before: Affix, capitals: [Bool; 4], after: Affix }

// The first four add nothing to a name.
const affixes: [Str] = ["", " ", "\u{200b}", "\u{feff} \u{ad}", "Tax ", "_", " %", "s"]

fn Heading.is_plain(self) -> Bool { @before < 4 and @after < 4 }

fn Heading.text(self) -> Text {
  letters = List.filled_by(4, at => "{(if @capitals[at] { "RATE" } else { "rate" })[at..at + 1]}")
  "{affixes[@before]}{letters.join(each("", "\u{2060}"))}{affixes[@after]}"
}

test "however its column is headed, a credit's rate is read or the header is refused" (
  heading: Heading,
) {
  text = "\ncredit,date,invoice,{heading.text()},amount\nC,2026-01-02,A,20,5\n"
  if heading.is_plain() {
    expect read_credits(text, two_invoices())[0].rate == 20
  } else {
    expect read_credits(text, two_invoices()) fails Mistake { line: 2, .. }
  }
}

test "such a column is ignored beside a rate column, and in the other files" (heading: Heading) {
  if heading.is_plain() { return }
  (name, known) = (heading.text(), two_invoices())
  row = "X,2026-01-02,A,5,5"
  expect read_credits("credit,date,invoice,amount,{name},rate\n{row},\n", known)[0].rate is none
  expect read_payments("payment,date,invoice,amount,{name}\n{row}\n", known)[0].rate is none
  expect read_transfers("transfer,date,from,amount,{name},to\n{row},B\n", known).size == 2
  expect read_invoices("invoice,date,{name},rate,net,tax\n{row},\n")["X"].charges[0].rate == 5
}

test "only the credits file has a rate column, and at most one" {
  rest = "date,invoice,amount,rate,rate\nX,2026-01-02,A,5,1.08,n/a\n"
  expect read_payments("payment,{rest}", two_invoices())[0].rate is none
  expect read_credits("credit,{rest}", two_invoices()) fails Mistake {
    line: 1,
    message: "there's more than one column named rate",
  }
}

fn transfers(rows: Str) -> List<Entry> {
  read_transfers("transfer,date,from,to,amount\n{rows}", two_invoices())
}

test "a transfer is read as an entry for each side" {
  expect transfers("T\u{200b}1,2026-01-02, B\u{ad},\u{feff}A,5\n")
      .map(entry => "{entry.kind} {entry.id} {entry.date} {entry.invoice} {entry.amount}")
      .join(", ")
    == "transfer_out T1 2026-01-02 B 5.00, transfer_in T1 2026-01-02 A 5.00"
}

test "a transfer needs known invoices, an amount that isn't negative, and an id of its own" {
  (row, message) = each(
    ("U,2026-01-02,X,B,5", "invoice X isn't in the invoices file"),
    ("U,2026-01-02,A,X,5", "invoice X isn't in the invoices file"),
    ("U,2026-01-02,A,B,-0.01", "a transfer's amount can't be negative"),
    ("T,2026-05-05,B,B,1", "transfer T is already on line 2"),
    (
      "U,2026-01-02,A,B,92233720368547758.07",
      "the file's amounts add up to more than 92,233,720,368,547,758.07",
    ),
  )
  expect transfers("T,2026-01-02,A,A,5\n{row}\n") fails Mistake { line: 3, message }
}

test "a transfer with a blank cell is refused, and never skipped" {
  column = each(0..5)
  expect transfers(blanked("T,2026-01-02,A,B,5", column)) fails Mistake {
    line: 2,
    message: "{["transfer", "date", "from", "to", "amount"][column]} is blank",
  }
}

test "a damaged row gets a report or a refusal, and never a crash" (position: u8, new_text: Text) {
  var rows: List<Text> = [
    "A,2026-01-01,8.875%,100.00,", "P,2026-01-02,A,50.00", "C,2026-01-03,A,70,8.875",
    "T,2026-01-05,A,A,1",
  ]
  edit row = rows[position % 4]
  at = Int(position / 4) % row.size
  row = "{row[..at]}{new_text}{row[at + 1..]}"
  files = Files {
    invoices: [rows[0]],
    payments: [rows[1], "R,2026-01-04,A,-20"],
    credits: [rows[2]],
    transfers: [rows[3]],
  }

  _ = printed(files, "2026-01") catch _ { "refused" }
}
