// The limit on each file's amounts has to be enough for every total that's made from them.
import ./ledger { ImpossibleEntry }
import ./testing/drawn { Day, InvoiceNumber, Kind, Span, days }
import ./testing/files { Files, dollars }
import ./testing/reports { printed }

const most_cents = Int.max_value()
const huge_sizes = [1, most_cents / 4, most_cents / 2, most_cents / 2 + 1, most_cents]
type HugeSize = Int where 0 <= it <= 4

data HugeStep {
  day: Day,
  kind: Kind,
  invoice: InvoiceNumber,
  size: HugeSize,
  to: InvoiceNumber,
  is_rated: Bool,
}

type HugeSteps = List<HugeStep> where it.size <= 5

test "books up to the limit never overflow, and only those beyond it are refused for their size" (
  steps: HugeSteps,
  span: Span,
) {
  // These come to just the limit.
  quarter = dollars(most_cents / 4)
  invoices: List<Text> = [
    "I0,2026-01-01,100,{quarter},",
    "I0,2026-01-01,0,{quarter},",
    "I1,2026-01-01,5,{quarter},0.03",
  ]
  var payments = List<Text>(), credits = List<Text>(), cash: i128 = 0, credit: i128 = 0
  var transfers = List<Text>(), moved: i128 = 0
  for at, step in steps {
    cents = huge_sizes[step.size]
    amount = dollars(if step.kind == :refund { -cents } else { cents })
    row = "E{at},{days[step.day]},I{step.invoice},{amount}"
    if step.kind == :credit {
      credits.push("{row},{if step.is_rated { ["100", "5"][step.invoice] } else { "" }}")
      credit += cents
    } else if step.kind == :transfer {
      transfers.push("E{at},{days[step.day]},I{step.invoice},I{step.to},{amount}")
      moved += cents
    } else {
      payments.push(row)
      cash += cents
    }
  }

  is_refused_for_size = {
    _ = printed(Files { invoices, payments, credits, transfers }, span.text())
    false
  } catch failure {
    failure is not ImpossibleEntry(_)
  }

  expect is_refused_for_size == (max(max(cash, credit), moved) > most_cents)
}
