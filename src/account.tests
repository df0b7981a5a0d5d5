fn taxed(net: Money, tax: Money) -> Taxed { Taxed { net, tax } }

// 100.00 at 5% and 100.00 at 20%, which come to 225.00.
fn two_rates() -> Account { Account.new([taxed(100, 5), taxed(100, 20)]) }

test "the last installment reports just the tax that's left" {
  var account = Account.new([taxed(100, 20), taxed(10, 0.70)])
  expect account.pay(43.57).reported == [taxed(33.33, 6.67), taxed(3.34, 0.23)]
  expect account.pay(43.57).reported == [taxed(33.34, 6.66), taxed(3.33, 0.24)]
  expect account.pay(43.56).reported == [taxed(33.33, 6.67), taxed(3.33, 0.23)]
  expect account.paid == account.billed
}

test "an invoice that's paid a cent at a time reports all of its tax" {
  var account = two_rates(), tax: Money = 0
  for _ in 0..22_500 { tax += account.pay(0.01).reported.sum(share => share.tax) }
  expect tax == 25 and account.overpaid == 0
}

test "a credit cancels tax, and reports none" {
  var account = two_rates()
  expect account.credit(45) == Effect { reported: zeros(2), canceled: [taxed(20, 1), taxed(20, 4)] }
  expect account.pay(180).reported == [taxed(80, 4), taxed(80, 16)]
}

test "a credit doesn't change the tax on what's paid" {
  var plain = Account.new([taxed(100, 20)]), credited = Account.new([taxed(100, 20)])
  expect credited.credit(0.02).canceled == [taxed(0.02, 0)]
  expect plain.pay(60.02).reported == [taxed(50.02, 10)]
  expect credited.pay(60.02).reported == [taxed(50.02, 10)]
  expect credited.pay(59.96).reported == [taxed(49.96, 10)]
}

test "rounding doesn't build up over many tiny credits" {
  var at_once = Account.new([taxed(100, 20)]), in_pieces = Account.new([taxed(100, 20)])
  _ = at_once.credit(20)
  for _ in 0..1_000 { _ = in_pieces.credit(0.02) }
  expect at_once.pay(100).reported == [taxed(83.33, 16.67)]
  expect in_pieces.pay(100).reported == [taxed(83.33, 16.67)]
}

test "rounding doesn't build up over many small payments" {
  var daily = Account.new([taxed(1_000, 200)])
  for _ in 0..90 { _ = daily.pay(3.02) }
  expect daily.paid == [taxed(226.50, 45.30)]
  expect daily.pay(928.20).reported == [taxed(773.50, 154.70)]
}

test "money beyond the balance is an overpayment" {
  var account = two_rates()
  expect account.pay(225.01)
    == Effect { reported: account.billed, canceled: zeros(2), overpaid: 0.01 }
  expect account.pay(10) == Effect { reported: zeros(2), canceled: zeros(2), overpaid: 10 }
  expect account.overpaid == 10.01
}

test "credit beyond the balance is held, and leaves the reported tax alone" {
  var account = two_rates()
  _ = account.pay(180)
  expect account.credit(50)
    == Effect { reported: zeros(2), canceled: [taxed(20, 1), taxed(20, 4)], held_credit: 5 }
}

test "a refund returns an overpayment before it undoes a sale" {
  var account = two_rates()
  _ = account.pay(235)
  expect account.refund(4) == Effect { reported: zeros(2), canceled: zeros(2), overpaid: -4 }
  expect account.refund(51)
    == Effect { reported: [taxed(-20, -1), taxed(-20, -4)], canceled: zeros(2), overpaid: -6 }
  expect account.unpaid == [taxed(20, 1), taxed(20, 4)]
}

test "held credit cancels what a refund undoes" {
  var account = two_rates()
  _ = account.pay(225)
  _ = account.credit(45)
  expect account.refund(90) == Effect {
    reported: [taxed(-40, -2), taxed(-40, -8)],
    canceled: [taxed(20, 1), taxed(20, 4)],
    held_credit: -45,
  }

  expect account.unpaid == [taxed(20, 1), taxed(20, 4)]
}

test "no more can be refunded than was received" {
  var account = two_rates()
  _ = account.pay(230)
  expect account.refund(230.01) fails TooLarge { most: 230 }
  _ = account.refund(230)
  expect account == two_rates()
}

test "a credit at a rate cancels only what's unpaid there, and the rest is held" {
  var account = two_rates()
  _ = account.pay(180)
  expect account.credit_at(0, 42)
    == Effect { reported: zeros(2), canceled: [taxed(20, 1), taxed(0, 0)], held_credit: 21 }
  expect account.unpaid == [taxed(0, 0), taxed(20, 4)] and account.held_at == [21, 0]
}

test "no more can be credited at a rate than isn't yet canceled or held there" {
  var account = two_rates()
  _ = account.pay(180)
  _ = account.credit_at(0, 42)
  _ = account.credit(500)  // What this leaves held isn't at any rate.
  expect account.credit_at(0, 63.01) fails TooLarge { most: 63 }
  expect account.credit_at(0, 63).held_credit == 63
}

test "a refund releases credit at named rates in proportion to what's held, after an overpayment" {
  var account = two_rates()
  _ = account.pay(230)
  _ = account.credit_at(0, 21)
  _ = account.credit_at(1, 96)
  _ = account.credit(45)
  expect account.refund(63.50) == Effect {
    reported: [taxed(-10, -0.50), taxed(-40, -8)],
    canceled: [taxed(10, 0.50), taxed(40, 8)],
    overpaid: -5,
    held_credit: -58.50,
  }

  expect account.held_at == [10.50, 48] and account.unpaid == zeros(2)
}

test "the rest of a refund is spread over what's still paid after that" {
  var account = two_rates()
  _ = account.pay(225)
  _ = account.credit_at(0, 105)
  _ = account.credit(12)
  expect account.refund(165) == Effect {
    reported: [taxed(-100, -5), taxed(-50, -10)],
    canceled: [taxed(100, 5), taxed(10, 2)],
    held_credit: -117,
  }

  expect account.unpaid == [taxed(0, 0), taxed(40, 8)]
}

test "a transfer takes at most the overpayment and the held credit, and leaves nothing more owed" {
  var account = two_rates()
  _ = account.pay(230)
  _ = account.credit_at(1, 24)
  _ = account.credit(6)
  expect account.transfer_out(35.01) fails TooLarge { most: 35 }
  expect account.transfer_out(35).held_credit == -30
  expect account.unpaid == zeros(2) and account.overpaid == 0
}

test "held credit can't move more money than was paid" {
  var account = two_rates()
  _ = account.pay(45)
  _ = account.credit(1_000)
  expect account.transfer_out(45.01) fails TooLarge { most: 45 }
}
