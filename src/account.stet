// One invoice's running balance, and what a payment, a credit note or a refund does to it.
part proofs/account

import ./money { Money, Taxed, is_in_proportion, is_part_of, is_taxed_like, spread, total_gross }

// Each list has an amount for each of the invoice's rates, in the same order.
pub type Account {
  pub readonly billed: List<Taxed>,
  pub readonly unpaid: List<Taxed>,
  pub readonly paid: List<Taxed>,
  pub readonly credited: List<Taxed>,
  pub readonly overpaid: Money = 0,     // money received beyond the balance
  pub readonly held_credit: Money = 0,  // credit given beyond the balance
}
  claim @unpaid.size == @billed.size
    and @paid.size == @billed.size
    and @credited.size == @billed.size
  claim are_not_negative(@unpaid) and are_not_negative(@paid) and are_not_negative(@credited)

  // At each rate, every cent that was billed is unpaid, paid or credited.
  claim every i in 0..@billed.size {
    @unpaid[i].net + @paid[i].net + @credited[i].net == @billed[i].net
      and @unpaid[i].tax + @paid[i].tax + @credited[i].tax == @billed[i].tax
  }

  // The tax on what's been paid and on what's been credited keeps to the invoice's own ratio,
  // whatever came before. Half a cent goes opposite ways, so that the two never both count it.
  claim are_portions(@paid, @billed, :half_up) and are_portions(@credited, @billed, :half_down)

  // Nothing is set aside while something is still owed.
  claim @overpaid >= 0 and @held_credit >= 0
  claim total_gross(@unpaid) == 0 or (@overpaid == 0 and @held_credit == 0)

// What one entry changed. The lists have an amount for each of the invoice's rates.
pub data Effect {
  reported: List<Taxed>,  // the taxable sales and the tax due
  canceled: List<Taxed>,  // the sales and the tax that a credit canceled
  overpaid: Money = 0,
  held_credit: Money = 0,
}

pub data RefundTooLarge { received: Money }

pub spec fn are_not_negative(amounts: [Taxed]) -> Bool {
  every amount in amounts { amount.net >= 0 and amount.tax >= 0 }
}

pub spec fn are_zero(amounts: [Taxed]) -> Bool {
  every amount in amounts { amount.net == 0 and amount.tax == 0 }
}

// Whether each amount is a part of what was billed at its rate, with the same proportion of tax.
spec fn are_portions(parts: [Taxed], billed: [Taxed], rounding: Round) -> Bool {
  parts.size == billed.size and every i in 0..billed.size {
    is_part_of(parts[i], billed[i]) and is_taxed_like(parts[i], billed[i], rounding)
  }
}

// Whether each amount in `after` is the one in `before` plus its change.
pub spec fn adds_up(before: [Taxed], changes: [Taxed], after: [Taxed]) -> Bool {
  changes.size == before.size and after.size == before.size and every i in 0..before.size {
    after[i].net == before[i].net + changes[i].net
      and after[i].tax == before[i].tax + changes[i].tax
  }
}

// Whether `shares` add up to `amount`, and each is within a cent of its balance's proportion. How
// much of a share is tax follows from Account's claims.
pub spec fn is_spread(shares: [Taxed], amount: Money, balances: [Taxed]) -> Bool {
  shares.size == balances.size and total_gross(shares) == amount and every i in 0..balances.size {
    is_part_of(shares[i], balances[i])
      and (amount == 0
        or is_in_proportion(
          shares[i].net + shares[i].tax,
          amount,
          balances[i].net + balances[i].tax,
          total_gross(balances),
        ))
  }
}

// Whether `effect` is exactly the difference between the two states of an account.
pub spec fn leads_to(before: Account, effect: Effect, after: Account) -> Bool {
  after.billed == before.billed
    and adds_up(before.paid, effect.reported, after.paid)
    and adds_up(before.credited, effect.canceled, after.credited)
    and after.overpaid == before.overpaid + effect.overpaid
    and after.held_credit == before.held_credit + effect.held_credit
}

spec fn takes_back_no_more_than(changes: [Taxed], paid: [Taxed]) -> Bool {
  changes.size == paid.size and every i, change in changes {
    -paid[i].net <= change.net <= 0 and -paid[i].tax <= change.tax <= 0
  }
}

spec fn negated(amounts: [Taxed]) -> [Taxed] {
  amounts.map(amount => Taxed { net: -amount.net, tax: -amount.tax })
}

// Just the money beyond the balance is an overpayment, and the rest is spread over what's unpaid.
pub spec fn is_payment(effect: Effect, amount: Money, before: Account) -> Bool {
  effect.overpaid == max(amount - total_gross(before.unpaid), 0)
    and is_spread(effect.reported, amount - effect.overpaid, before.unpaid)
    and are_zero(effect.canceled)
    and effect.held_credit == 0
}

// Just the credit beyond the balance is held, and the rest is spread over what's unpaid. A credit
// never creates tax due.
pub spec fn is_credit(effect: Effect, amount: Money, before: Account) -> Bool {
  effect.held_credit == max(amount - total_gross(before.unpaid), 0)
    and is_spread(effect.canceled, amount - effect.held_credit, before.unpaid)
    and are_zero(effect.reported)
    and effect.overpaid == 0
}

// An overpayment is returned first. The rest undoes sales in proportion to what was paid, and held
// credit is spread over just those.
pub spec fn is_refund(effect: Effect, amount: Money, before: Account) -> Bool {
  takes_back_no_more_than(effect.reported, before.paid)
    and effect.overpaid == -min(amount, before.overpaid)
    and is_spread(negated(effect.reported), amount + effect.overpaid, before.paid)
    and effect.held_credit == -min(amount + effect.overpaid, before.held_credit)
    and is_spread(effect.canceled, -effect.held_credit, negated(effect.reported))
}

fn zeros(count: Size) -> List<Taxed> { List.filled(count, Taxed {}) }

fn gross_of(amounts: [Taxed]) -> Money { amounts.sum(amount => amount.gross()) }

// Moves each rate's share from `unpaid` to `totals`, or back if it's negative, and returns the
// changes in `totals`. Each total's tax is worked out afresh from what was billed, since rounding
// the shares one by one would build up.
fn transfer(
  shares: [Money],
  edit unpaid: List<Taxed>,
  edit totals: List<Taxed>,
  billed: [Taxed],
  rounding: Round,
) -> List<Taxed> {
  proved require shares.size == billed.size, unpaid.size == billed.size
  proved require rounding is :half_up | :half_down, are_portions(totals, billed, rounding)
  proved require every i, share in shares {
    0 <= totals[i].net + totals[i].tax + share <= billed[i].net + billed[i].tax
  }

  claim adds_up(unpaid, result, old unpaid) and adds_up(old totals, result, totals)
  claim every i, share in shares { result[i].net + result[i].tax == share }
  claim every change in result {
    (change.net >= 0 and change.tax >= 0) or (change.net <= 0 and change.tax <= 0)
  }

  claim are_portions(totals, billed, rounding)
  claim total_gross(result) == shares.sum()
  claim total_gross(unpaid) == total_gross(old unpaid) - shares.sum()

  changes = List.filled_by(
    shares.size,
    i => billed[i].portion(totals[i].gross() + shares[i], rounding).minus(totals[i]),
  )
  unpaid = List.filled_by(shares.size, i => unpaid[i].minus(changes[i]))
  totals = List.filled_by(shares.size, i => totals[i].plus(changes[i]))
  changes
}

pub fn Account.new(billed: [Taxed]) -> Account {
  require every amount in billed { amount.net >= 0 and amount.tax >= 0 }
  claim result.billed == billed and are_zero(result.paid) and are_zero(result.credited)
  claim result.overpaid == 0 and result.held_credit == 0

  Account { billed, unpaid: billed, paid: zeros(billed.size), credited: zeros(billed.size) }
}

pub fn Account.pay(edit self, amount: Money) -> Effect {
  require amount >= 0
  claim leads_to(old self, result, self)
  claim is_payment(result, amount, old self)

  applied = min(amount, gross_of(@unpaid))
  reported = transfer(spread(applied, @unpaid), edit @unpaid, edit @paid, @billed, :half_up)
  proof parts_never_overlap(@paid, @credited, @billed)
  @overpaid += amount - applied
  Effect { reported, canceled: zeros(@billed.size), overpaid: amount - applied }
}

pub fn Account.credit(edit self, amount: Money) -> Effect {
  require amount >= 0
  claim leads_to(old self, result, self)
  claim is_credit(result, amount, old self)

  applied = min(amount, gross_of(@unpaid))
  canceled = transfer(spread(applied, @unpaid), edit @unpaid, edit @credited, @billed, :half_down)
  proof parts_never_overlap(@paid, @credited, @billed)
  @held_credit += amount - applied
  Effect { reported: zeros(@billed.size), canceled, held_credit: amount - applied }
}

// Money that goes back to the customer comes out of any overpayment first. The rest undoes paid
// sales, which are then owed again, unless held credit cancels them.
pub fn Account.refund(edit self, amount: Money) -> Effect {
  require amount >= 0
  claim fails == (amount > old @overpaid + total_gross(old @paid))
  claim if fails { identical(self, old self) }
  claim if succeeds { leads_to(old self, result, self) }
  claim if succeeds { is_refund(result, amount, old self) }
  claim if succeeds { total_gross(result.reported) + result.overpaid == -amount }
  claim if succeeds {
    every share in result.reported { share.net <= 0 and share.tax <= 0 }
  }

  claim if succeeds { total_gross(result.canceled) + result.held_credit == 0 }

  returned = min(amount, @overpaid)
  undone = amount - returned
  if undone > gross_of(@paid) {
    fail RefundTooLarge { received: gross_of(@paid) + @overpaid }
  }

  taken_back = spread(undone, @paid).map(share => -share)
  reported = transfer(taken_back, edit @unpaid, edit @paid, @billed, :half_up)
  released = min(undone, @held_credit)

  // Credit is only held while nothing is unpaid.
  prove if @held_credit > 0 { identical(@unpaid, negated(reported)) }

  canceled = transfer(spread(released, @unpaid), edit @unpaid, edit @credited, @billed, :half_down)
  proof parts_never_overlap(@paid, @credited, @billed)
  @overpaid -= returned
  @held_credit -= released
  Effect { reported, canceled, overpaid: -returned, held_credit: -released }
}
