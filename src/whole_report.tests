// These tests go from the files' text to the printed report, on generated books.
import random
import ./ledger { ImpossibleEntry }
import ./sheet { Mistake }
import ./testing/drawn {
  InvoiceDates, Kind, Line, RateNumber, Span, Step, Steps, as_read, days, files_of,
}
import ./testing/files { Files }
import ./testing/model { lacks_its_rate, made_possible, model }
import ./testing/reports { by_invoice, listed, printed }

fn expect_as_modeled(lines: [Line], dates: InvoiceDates, steps: [Step], span: Span) {
  text = printed(files_of(lines, dates, steps), span.text()) catch failure {
    match failure {
      ImpossibleEntry(_) => expect model(lines, dates, steps, span) is none
      Mistake(_) => expect steps.any(step => lacks_its_rate(lines, step))
    }

    return
  }

  expect not steps.any(step => lacks_its_rate(lines, step))
  expect model(lines, dates, steps, span) == text
}

fn reordered(files: Files, reorder: fn(List<Text>) -> List<Text>) -> Files {
  Files {
    ..files,
    invoices: reorder(files.invoices),
    payments: reorder(files.payments),
    credits: reorder(files.credits),
    transfers: reorder(files.transfers),
  }
}

fn shuffled(files: Files, seed: u64) -> Files {
  reordered(files, rows => {
    var rng = random.new(seed), mixed = rows
    rng.shuffle(edit mixed)
    mixed
  })
}

test "the whole report matches a plain model" (
  lines: List<Line>,
  dates: InvoiceDates,
  steps: Steps,
  span: Span,
) {
  expect_as_modeled(lines, dates, as_read(steps), span)
  expect_as_modeled(lines, dates, made_possible(lines, steps), span)
}

// Drawn lists are mostly too short for credit to be held at several rates and then released.
test "long books with every rate match the model too" (seed: u64, dates: InvoiceDates, span: Span) {
  var rng = random.new(seed)
  lines =
    List.filled_by(6, at => Line { invoice: at / 3, rate: at % 3, net: rng.below(200), tax: none })
  steps = List.filled_by(40, _ => Step {
    day: rng.below(days.size),
    kind: Kind.all[rng.below(Kind.all.size)],
    invoice: rng.below(2),
    cents: rng.below(301),
    rate: RateNumber.of(rng.below(4)),
    to: rng.below(2),
  })

  expect_as_modeled(lines, dates, made_possible(lines, steps), span)
}

// Drawn steps are seldom alike. In these books most are, or differ in just one way.
test "books with few amounts match the model too, in any order" (
  lines: List<Line>,
  dates: InvoiceDates,
  span: Span,
  seed: u64,
) {
  var rng = random.new(seed)
  drawn = List.filled_by(30, _ => Step {
    day: 1 + rng.below(2),
    kind: Kind.all[rng.below(Kind.all.size)],
    invoice: rng.below(2),
    cents: [0, 9, 10][rng.below(3)],
    rate: none,
    to: rng.below(2),
  })

  steps = made_possible(lines, drawn)
  files = shuffled(files_of(lines, dates, steps), seed)
  expect model(lines, dates, steps, span) == printed(files, span.text())
}

test "a report doesn't depend on later invoices or entries, or on the order of rows" (
  lines: List<Line>,
  dates: InvoiceDates,
  drawn: Steps,
  span: Span,
  seed: u64,
) {
  steps = made_possible(lines, drawn)
  as_filed = printed(files_of(lines, dates, steps, span.last), span.text())
  var files = files_of(lines, dates, steps)
  expect as_filed == printed(reordered(files, rows => rows.reversed()), span.text())

  // A new invoice that's dated by the period's end adds its own row, and changes only the Total.
  dated = each(0..days.size)
  files.invoices.push("H,{days[dated]},10,100,")
  files.payments.push("E9,9999-12-31,H,150")
  files.transfers.push("A,9999-12-31,H,I0,40")
  again = printed(shuffled(files, seed), span.text())
  if dated > span.last {
    expect again == as_filed
  } else {
    new_row: List<Text> = ["H 10.00 0.00 0.00 0.00 10.00 110.00 unpaid"]
    expect again.cut_text(by_invoice).0 == as_filed.cut_text(by_invoice).0
    expect listed(again) == new_row + listed(as_filed)
  }
}
