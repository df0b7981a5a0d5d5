fn january(day: Int) -> time.Date {
  time.Date.of(2026, 1, day) else panic("that's a day in January")
}

fn entry(kind: Kind, id: Str, day: Int, amount: Amount) -> Entry {
  Entry { kind, id, date: january(day), invoice: "A", amount, line: 2 }
}

fn invoice() -> Invoice {
  Invoice { id: "A", date: january(1), charges: [Charge { rate: 20, net: 100, tax: 20 }] }
}

// Returns each entry's id and the tax that it reported, in the order of posting.
fn taxes(entries: [Entry]) -> Text {
  replay(invoice(), entries).postings
    .map(posting => "{posting.entry.id} {posting.shares[0].reported.tax}")
    .join(", ")
}

test "entries are taken in date order, so the later payment is the overpayment" {
  expect taxes([entry(:payment, "P1", 9, 120), entry(:payment, "P2", 3, 90)]) == "P2 15.00, P1 5.00"
}

test "on one day, credits come first, then payments, then refunds" {
  expect taxes([entry(:refund, "A", 1, 6), entry(:payment, "B", 1, 90), entry(:credit, "C", 1, 60)])
    == "C 0.00, B 10.00, A 0.00"
}

test "payments of one day are taken by id" {
  expect taxes([entry(:payment, "P2", 1, 90), entry(:payment, "P1", 1, 90)]) == "P1 15.00, P2 5.00"
}

test "a refund can't come before the money that it returns" {
  refund = entry(:refund, "R", 1, 10)
  expect taxes([entry(:payment, "P", 2, 120), refund]) fails ImpossibleEntry { most: 0, .. }
}

test "transfers come last in a day, by id, and each is finished before the next" {
  expect taxes([
    entry(:transfer_in, "B", 1, 6),
    entry(:transfer_out, "B", 1, 6),
    entry(:transfer_in, "A", 1, 12),
    entry(:transfer_out, "A", 1, 12),
    entry(:refund, "R", 1, 6),
    entry(:payment, "P", 1, 138),
  ]) == "P 20.00, R 0.00, A 0.00, A 0.00, B 0.00, B 0.00"
}

test "a transfer can't bring in the money that it takes out" {
  expect taxes([
    entry(:transfer_in, "T", 1, 130),
    entry(:transfer_out, "T", 1, 10),
  ]) fails ImpossibleEntry { most: 0, .. }
}

test "what was transferred in can be refunded, and what was transferred out can't" {
  expect taxes([entry(:transfer_in, "T", 1, 12), entry(:refund, "R", 2, 12)]) == "T 2.00, R -2.00"
  expect taxes([
    entry(:payment, "P", 1, 130),
    entry(:transfer_out, "T", 1, 10),
    entry(:refund, "R", 2, 130),
  ]) fails ImpossibleEntry { most: 120, .. }
}
