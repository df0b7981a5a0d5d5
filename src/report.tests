import ./books
import ./testing/files { Files }
import ./testing/reports { listed, printed }

const invoice_rows = """
  invoice,date,rate,net,tax
  A,2025-11-20,20,100,
  A,2025-11-20,5,100,
  B,2026-06-01,20,50,
  """

fn report_for(period: Str, payments: [Str], credits: [Str] = []) -> Report {
  invoices = books.read_invoices(invoice_rows)
  entries = books.read_payments("payment,date,invoice,amount\n{payments.join("\n")}", invoices)
    + books.read_credits("credit,date,invoice,amount\n{credits.join("\n")}", invoices)
  build(invoices, entries, Period.read(period) else panic("that's a period"))
}

fn totals(report: Report) -> Text {
  report.totals.map((rate, total) => "{money.percent(rate)} {total.net} {total.tax}").join(", ")
}

test "tax is due when the customer pays, whenever the invoice was written" {
  payments = ["P1,2026-03-31,A,45", "P2,2026-04-01,A,180", "P3,2026-01-01,B,60"]
  expect totals(report_for("2025", payments)) == ""
  expect totals(report_for("2026-Q1", payments)) == "20% 70.00 14.00, 5% 20.00 1.00"
  expect totals(report_for("2026-Q2", payments)) == "20% 80.00 16.00, 5% 80.00 4.00"
}

test "an earlier period's credit limits what a later payment can report" {
  payments = ["P1,2026-04-01,A,225"]
  credits = ["C1,2026-01-05,A,45"]
  expect totals(report_for("2026-Q1", payments, credits)) == ""
  expect totals(report_for("2026-Q2", payments, credits)) == "20% 80.00 16.00, 5% 80.00 4.00"
}

test "a refund lowers the tax of its own period" {
  payments = ["P1,2026-01-01,B,60", "R1,2026-04-01,B,-12"]
  expect totals(report_for("2026-Q1", payments)) == "20% 50.00 10.00"
  expect totals(report_for("2026-Q2", payments)) == "20% -10.00 -2.00"
}

test "postings are listed in date order across invoices" {
  report = report_for("2026", [
    "P3,2026-01-03,A,1", "P1,2026-01-01,B,1", "P1,2026-01-01,A,1", "P2,2026-01-02,B,1",
  ])
  expect report.postings.map(posting => "{posting.entry.id} {posting.entry.invoice}").join(", ")
    == "P1 A, P1 B, P2 B, P3 A"
}

test "an invoice's standing counts what came before the period, and nothing after it" {
  payments = ["P1,2026-01-01,A,45", "P2,2026-04-01,A,90", "P3,2026-07-01,A,99", "P4,2026-01-01,B,1"]
  standings = report_for("2026-Q2", payments, ["C1,2026-02-01,A,22.50"]).standings
  expect standings == [
    Standing {
      invoice: "A",
      billed: Taxed { net: 200, tax: 25 },
      reported_earlier: Taxed { net: 40, tax: 5 },
      reported_now: Taxed { net: 80, tax: 10 },
      canceled: Taxed { net: 20, tax: 2.50 },
    },
    Standing {
      invoice: "B",
      billed: Taxed { net: 50, tax: 10 },
      reported_earlier: Taxed { net: 0.83, tax: 0.17 },
    },
  ]
  expect standings[0].unpaid() == Taxed { net: 60, tax: 7.50 }
}

test "a note for several invoices is listed by invoice, and then by rate" {
  invoices: List<Text> = ["A,2026-01-01,0,9,", "A,2026-01-01,5,9,", "B,2026-01-01,20,9,"]
  credits: List<Text> = ["C,2026-01-02,B,3,20", "C,2026-01-02,A,2,0", "C,2026-01-02,A,1,5"]
  text = printed(Files { invoices, credits }, "2026-01")
  rows = text.lines().filter(line => line.contains("credit C"))
  expect rows.map(row => row.words().list()[3..6].join(" ")).join(", ")
    == "A 1.00 5%, A 2.00 0%, B 3.00 20%"
}

test "the table by invoice counts the period's first and last days, and not the day after" {
  payments: List<Text> = [
    "P1,2025-12-31,A,6", "P2,2026-01-01,A,12", "P3,2026-01-31,A,24", "P4,2026-02-01,A,48",
  ]
  text = printed(Files { invoices: ["A,2025-12-01,20,100,20"], payments }, "2026-01")
  expect text.ends_with(
    "A          20.00         1.00     6.00      0.00        13.00  78.00 unpaid\n"
      + "Total      20.00         1.00     6.00      0.00        13.00\n"
  )
}

test "an unpaid invoice is listed from its date, or from a deposit before that" {
  invoices: List<Text> = ["A,2026-03-31,20,100,", "B,2026-04-01,20,100,", "C,2026-04-01,20,100,"]
  payments: List<Text> = ["P1,2026-04-01,A,120", "P2,2026-04-01,B,12", "P3,2026-02-10,C,12"]
  expect listed(printed(Files { invoices, payments }, "2026-01")).is_empty()
  expect listed(printed(Files { invoices, payments }, "2026-03"))
    == ["A 20.00 0.00 0.00 0.00 20.00 120.00 unpaid", "C 20.00 2.00 0.00 0.00 18.00 108.00 unpaid"]
}

test "a payment that replaces one refunded on the same day is flagged, and adds no tax" {
  payments: List<Text> = ["P1,2026-01-02,A,120", "R,2026-02-10,A,-120", "P2,2026-02-10,A,120"]
  text = printed(Files { invoices: ["A,2026-01-01,20,100,20"], payments }, "2026-02")
  expect text.contains("payment P2 on 2026-02-10 exceeds invoice A's balance by 120.00,")
  expect text.contains("\nTotal           0.00     0.00\n")
  expect text.ends_with(
    "  settled\nTotal      20.00        20.00     0.00      0.00         0.00\n"
  )
}
