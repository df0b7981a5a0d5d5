// One invoice's running balance, and what a payment, a credit note, a refund or a transfer does to
// it. A transfer into the invoice is just a payment.
part proofs/account

import ./money {
  Money, Taxed, is_in_proportion, is_part_of, is_split, is_taxed_like, split, spread, total_gross,
}

// Each list has an amount for each of the invoice's rates, in the same order.
pub type Account {
  pub readonly billed: List<Taxed>,
  pub readonly unpaid: List<Taxed>,
  pub readonly paid: List<Taxed>,
  pub readonly credited: List<Taxed>,
  pub readonly overpaid: Money = 0,      // money received beyond the balance
  pub readonly held_at: List<Money>,     // credit beyond the balance that released_at each rate
  pub readonly held_unrated: Money = 0,  // credit beyond the balance that released_at no rate
}
  claim @unpaid.size == @billed.size
    and @paid.size == @billed.size
    and @credited.size == @billed.size
    and @held_at.size == @billed.size
  claim are_not_negative(@unpaid) and are_not_negative(@paid) and are_not_negative(@credited)

  // At each rate, every cent that was billed is unpaid, paid or credited.
  claim every i in 0..@billed.size {
    @unpaid[i].net + @paid[i].net + @credited[i].net == @billed[i].net
      and @unpaid[i].tax + @paid[i].tax + @credited[i].tax == @billed[i].tax
  }

  // The tax on what's been paid and on what's been credited keeps to the invoice's own ratio,
  // whatever came before. Half a cent goes opposite ways, so that the two never both count it.
  claim are_portions(@paid, @billed, :half_up) and are_portions(@credited, @billed, :half_down)

  // While something is still owed, nothing is set aside but credit that named another rate.
  claim @overpaid >= 0 and @held_unrated >= 0
  claim total_gross(@unpaid) == 0 or (@overpaid == 0 and @held_unrated == 0)
  claim every i in 0..@billed.size { @held_at[i] == 0 or @unpaid[i].net + @unpaid[i].tax == 0 }

  // There are always paid sales for the credit that's held at a rate to undo.
  claim every i in 0..@billed.size { 0 <= @held_at[i] <= @paid[i].net + @paid[i].tax }

// What one entry changed. The lists have an amount for each of the invoice's rates.
pub data Effect {
  reported: List<Taxed>,  // the taxable sales and the tax due
  canceled: List<Taxed>,  // the sales and the tax that a credit canceled
  overpaid: Money = 0,
  held_credit: Money = 0,  // of both kinds together
}

// `most` is the largest amount that would have been accepted.
pub data TooLarge { most: Money }

pub spec fn total_held(account: Account) -> Money { account.held_at.sum() + account.held_unrated }

pub spec fn are_not_negative(amounts: [Taxed]) -> Bool {
  every amount in amounts { amount.net >= 0 and amount.tax >= 0 }
}

pub spec fn are_zero(amounts: [Taxed]) -> Bool {
  every amount in amounts { amount.net == 0 and amount.tax == 0 }
}

// Whether each amount is a part of what was billed at its rate, with the same proportion of tax.
spec fn are_portions(parts: [Taxed], billed: [Taxed], rounding: Round) -> Bool {
  parts.size == billed.size and every i in 0..billed.size {
    is_part_of(parts[i], billed[i]) and is_taxed_like(parts[i], billed[i], rounding)
  }
}

// Whether each amount in `after` is the one in `before` plus its change.
pub spec fn adds_up(before: [Taxed], changes: [Taxed], after: [Taxed]) -> Bool {
  changes.size == before.size and after.size == before.size and every i in 0..before.size {
    after[i].net == before[i].net + changes[i].net
      and after[i].tax == before[i].tax + changes[i].tax
  }
}

// Whether `shares` add up to `amount`, and each is within a cent of its balance's proportion. How
// much of a share is tax follows from Account's claims.
pub spec fn is_spread(shares: [Taxed], amount: Money, balances: [Taxed]) -> Bool {
  shares.size == balances.size and total_gross(shares) == amount and every i in 0..balances.size {
    is_part_of(shares[i], balances[i])
      and (amount == 0
        or is_in_proportion(
          shares[i].net + shares[i].tax,
          amount,
          balances[i].net + balances[i].tax,
          total_gross(balances),
        ))
  }
}

// Whether `effect` is exactly the difference between the two states of an account.
pub spec fn leads_to(before: Account, effect: Effect, after: Account) -> Bool {
  after.billed == before.billed
    and adds_up(before.paid, effect.reported, after.paid)
    and adds_up(before.credited, effect.canceled, after.credited)
    and after.overpaid == before.overpaid + effect.overpaid
    and total_held(after) == total_held(before) + effect.held_credit
}

spec fn takes_back_no_more_than(changes: [Taxed], paid: [Taxed]) -> Bool {
  changes.size == paid.size and every i, change in changes {
    -paid[i].net <= change.net <= 0 and -paid[i].tax <= change.tax <= 0
  }
}

spec fn negated(amounts: [Taxed]) -> [Taxed] {
  amounts.map(amount => Taxed { net: -amount.net, tax: -amount.tax })
}

// Just the money beyond the balance is an overpayment, and the rest is spread over what's unpaid.
pub spec fn is_payment(effect: Effect, amount: Money, before: Account, after: Account) -> Bool {
  effect.overpaid == max(amount - total_gross(before.unpaid), 0)
    and is_spread(effect.reported, amount - effect.overpaid, before.unpaid)
    and are_zero(effect.canceled)
    and effect.held_credit == 0
    and identical(after.held_at, before.held_at)
}

// Just the credit beyond the balance is held, and the rest is spread over what's unpaid. A credit
// never creates tax due.
pub spec fn is_credit(effect: Effect, amount: Money, before: Account, after: Account) -> Bool {
  effect.held_credit == max(amount - total_gross(before.unpaid), 0)
    and is_spread(effect.canceled, amount - effect.held_credit, before.unpaid)
    and are_zero(effect.reported)
    and effect.overpaid == 0
    and identical(after.held_at, before.held_at)
}

// A rate's net plus tax, less what's canceled or held there.
pub spec fn left_to_credit(account: Account, at: Int) -> Money {
  if not (0 <= at < account.billed.size) { return 0 }
  account.billed[at].net
    + account.billed[at].tax
    - (account.credited[at].net + account.credited[at].tax)
    - account.held_at[at]
}

// The credit cancels what's unpaid at its own rate, and the rest is held there. It touches no other
// rate, and never creates tax due.
pub spec fn is_credit_at(
  effect: Effect,
  at: Int,
  amount: Money,
  before: Account,
  after: Account,
) -> Bool {
  0 <= at < before.billed.size
    and effect.held_credit == max(amount - (before.unpaid[at].net + before.unpaid[at].tax), 0)
    and effect.canceled.size == before.billed.size
    and after.held_at.size == before.billed.size
    and (every i, share in effect.canceled {
      is_part_of(share, before.unpaid[i])
        and share.net + share.tax == (if i == at { amount - effect.held_credit } else { 0 })
        and after.held_at[i] == before.held_at[i] + if i == at { effect.held_credit } else { 0 }
    })
    and are_zero(effect.reported)
    and effect.overpaid == 0
}

// An overpayment is returned first. Next, credit that named a rate is released in proportion to
// what's held at each, and each share undoes and cancels sales at its own rate. The rest undoes
// sales in proportion to what's still paid, and other held credit is spread over just those.
pub spec fn is_refund(effect: Effect, amount: Money, before: Account, after: Account) -> Bool {
  size = before.billed.size
  if effect.reported.size != size or effect.canceled.size != size or after.held_at.size != size {
    return false
  }

  total_at_rates = min(amount + effect.overpaid, before.held_at.sum())
  rest = amount + effect.overpaid - total_at_rates
  total_unrated = min(rest, before.held_unrated)

  rates = range_list(0, size)
  released_at = rates.map(i => before.held_at[i] - after.held_at[i])
  still_paid = rates.map(i => before.paid[i].net + before.paid[i].tax - released_at[i])
  rest_undone = rates.map(i => -(effect.reported[i].net + effect.reported[i].tax) - released_at[i])
  released_unrated =
    rates.map(i => effect.canceled[i].net + effect.canceled[i].tax - released_at[i])

  takes_back_no_more_than(effect.reported, before.paid)
    and effect.overpaid == -min(amount, before.overpaid)
    and is_split(released_at, total_at_rates, before.held_at)
    and is_split(rest_undone, rest, still_paid)
    and is_split(released_unrated, total_unrated, rest_undone)
    and effect.held_credit == -(total_at_rates + total_unrated)
    and every i, share in effect.canceled { is_part_of(share, negated(effect.reported)[i]) }
}

fn zeros(count: Size) -> List<Taxed> { List.filled(count, Taxed {}) }

fn gross_of(amounts: [Taxed]) -> Money { amounts.sum(amount => amount.gross()) }

// Moves each rate's share from `unpaid` to `totals`, or back if it's negative, and returns the
// changes in `totals`. Each total's tax is worked out afresh from what was billed, since rounding
// the shares one by one would build up.
fn shift(
  shares: [Money],
  edit unpaid: List<Taxed>,
  edit totals: List<Taxed>,
  billed: [Taxed],
  rounding: Round,
) -> List<Taxed> {
  proved require shares.size == billed.size, unpaid.size == billed.size
  proved require rounding is :half_up | :half_down, are_portions(totals, billed, rounding)
  proved require every i, share in shares {
    0 <= totals[i].net + totals[i].tax + share <= billed[i].net + billed[i].tax
  }

  claim adds_up(unpaid, result, old unpaid) and adds_up(old totals, result, totals)
  claim every i, share in shares { result[i].net + result[i].tax == share }
  claim every change in result {
    (change.net >= 0 and change.tax >= 0) or (change.net <= 0 and change.tax <= 0)
  }

  claim are_portions(totals, billed, rounding)
  claim total_gross(result) == shares.sum()
  claim total_gross(unpaid) == total_gross(old unpaid) - shares.sum()

  changes = List.filled_by(
    shares.size,
    i => billed[i].portion(totals[i].gross() + shares[i], rounding).minus(totals[i]),
  )
  unpaid = List.filled_by(shares.size, i => unpaid[i].minus(changes[i]))
  totals = List.filled_by(shares.size, i => totals[i].plus(changes[i]))
  changes
}

pub fn Account.new(billed: [Taxed]) -> Account {
  require every amount in billed { amount.net >= 0 and amount.tax >= 0 }
  claim result.billed == billed and are_zero(result.paid) and are_zero(result.credited)
  claim result.overpaid == 0 and total_held(result) == 0

  Account {
    billed,
    unpaid: billed,
    paid: zeros(billed.size),
    credited: zeros(billed.size),
    held_at: List.filled(billed.size, Money(0)),
  }
}

pub fn Account.pay(edit self, amount: Money) -> Effect {
  require amount >= 0
  claim leads_to(old self, result, self)
  claim is_payment(result, amount, old self, self)

  applied = min(amount, gross_of(@unpaid))
  reported = shift(spread(applied, @unpaid), edit @unpaid, edit @paid, @billed, :half_up)
  proof parts_never_overlap(@paid, @credited, @billed)
  @overpaid += amount - applied
  Effect { reported, canceled: zeros(@billed.size), overpaid: amount - applied }
}

pub fn Account.credit(edit self, amount: Money) -> Effect {
  require amount >= 0
  claim leads_to(old self, result, self)
  claim is_credit(result, amount, old self, self)

  applied = min(amount, gross_of(@unpaid))
  canceled = shift(spread(applied, @unpaid), edit @unpaid, edit @credited, @billed, :half_down)
  proof parts_never_overlap(@paid, @credited, @billed)
  @held_unrated += amount - applied
  Effect { reported: zeros(@billed.size), canceled, held_credit: amount - applied }
}

// A credit at just one of the invoice's rates, which `at` names by its position.
pub fn Account.credit_at(edit self, at: Int, amount: Money) -> Effect {
  require 0 <= at < @billed.size, amount >= 0
  claim fails == (amount > left_to_credit(old self, at))
  claim if fails { identical(self, old self) }
  claim if succeeds { leads_to(old self, result, self) }
  claim if succeeds { is_credit_at(result, at, amount, old self, self) }
  claim if succeeds { total_gross(result.canceled) + result.held_credit == amount }

  most = @billed[at].gross() - @credited[at].gross() - @held_at[at]
  if amount > most { fail TooLarge { most } }

  applied = min(amount, @unpaid[at].gross())
  var shares = List.filled(@billed.size, Money(0))
  shares[at] = applied
  canceled = shift(shares, edit @unpaid, edit @credited, @billed, :half_down)
  proof parts_never_overlap(@paid, @credited, @billed)
  @held_at[at] += amount - applied
  Effect { reported: zeros(@billed.size), canceled, held_credit: amount - applied }
}

// The paid sales that a refund undoes, with an amount for each of the invoice's rates.
data Undoing {
  released_at: List<Money>,  // undone first, and canceled by the credit that's held at that rate
  rest_undone: List<Money>,  // undone after those
  released_unrated: List<Money>,  // the part of rest_undone that credit with no rate cancels
}

fn Account.plan_undoing(self, amount: Money) -> Undoing {
  proved require 0 <= amount <= total_gross(@paid)
  claim is_split(result.released_at, min(amount, @held_at.sum()), @held_at)
  claim is_split(
    result.rest_undone,
    amount - min(amount, @held_at.sum()),
    range_list(0, @billed.size).map(i => @paid[i].net + @paid[i].tax - result.released_at[i]),
  )
  claim is_split(
    result.released_unrated,
    min(result.rest_undone.sum(), @held_unrated),
    result.rest_undone,
  )

  // Other sales are only undone once all the credit that named a rate is released.
  claim result.rest_undone.sum() == 0
    or every i in 0..@billed.size { result.released_at[i] == @held_at[i] }

  released_at = split(min(amount, @held_at.sum()), @held_at)
  still_paid = List.filled_by(@billed.size, i => @paid[i].gross() - released_at[i])
  rest_undone = split(amount - released_at.sum(), still_paid)
  released_unrated = split(min(rest_undone.sum(), @held_unrated), rest_undone)
  proof {
    if rest_undone.sum() > 0 { all_of_each(released_at, @held_at) }
  }

  Undoing { released_at, rest_undone, released_unrated }
}

// Money that goes back to the customer comes out of any overpayment first. The rest undoes paid
// sales, starting with those that credit is held against at a named rate. They're then owed again,
// unless held credit cancels them.
pub fn Account.refund(edit self, amount: Money) -> Effect {
  require amount >= 0
  claim fails == (amount > old @overpaid + total_gross(old @paid))
  claim if fails { identical(self, old self) }
  claim if succeeds { leads_to(old self, result, self) }
  claim if succeeds { is_refund(result, amount, old self, self) }
  claim if succeeds { total_gross(result.reported) + result.overpaid == -amount }
  claim if succeeds {
    every share in result.reported { share.net <= 0 and share.tax <= 0 }
  }

  claim if succeeds { total_gross(result.canceled) + result.held_credit == 0 }

  returned = min(amount, @overpaid)
  undone = amount - returned
  if undone > gross_of(@paid) { fail TooLarge { most: gross_of(@paid) + @overpaid } }

  Undoing { released_at, rest_undone, released_unrated } = @plan_undoing(undone)
  size = @billed.size
  prove every i in 0..size { released_at[i] == @held_at[i] or rest_undone[i] == 0 }
  prove every i in 0..size {
    released_at[i] + released_unrated[i] == 0 or @unpaid[i].net + @unpaid[i].tax == 0
  }

  taken_back = List.filled_by(size, i => -(released_at[i] + rest_undone[i]))
  released = List.filled_by(size, i => released_at[i] + released_unrated[i])
  prove taken_back.sum() == -undone
  prove released.sum() == released_at.sum() + released_unrated.sum()

  reported = shift(taken_back, edit @unpaid, edit @paid, @billed, :half_up)
  prove every i in 0..size {
    released[i] == 0 or (@unpaid[i].net == -reported[i].net and @unpaid[i].tax == -reported[i].tax)
  }

  canceled = shift(released, edit @unpaid, edit @credited, @billed, :half_down)
  @overpaid -= returned
  @held_at = List.filled_by(size, i => @held_at[i] - released_at[i])
  @held_unrated -= released_unrated.sum()

  proof parts_never_overlap(@paid, @credited, @billed)
  prove @held_at.sum() == (old @held_at).sum() - released_at.sum()
  prove every i in 0..size { @held_at[i] == 0 or @unpaid[i].net + @unpaid[i].tax == 0 }
  prove every i, share in canceled { is_part_of(share, negated(reported)[i]) }

  // These are the lists that is_refund works out from the effect.
  spec rates = range_list(0, size)
  prove identical(rates.map(i => (old @held_at)[i] - @held_at[i]), released_at[..])
  prove identical(
    rates.map(i => -(reported[i].net + reported[i].tax) - released_at[i]),
    rest_undone[..],
  )
  prove identical(
    rates.map(i => canceled[i].net + canceled[i].tax - released_at[i]),
    released_unrated[..],
  )
  Effect { reported, canceled, overpaid: -returned, held_credit: -released.sum() }
}

// A refund of no more than what's set aside, so that nothing is owed again.
pub fn Account.transfer_out(edit self, amount: Money) -> Effect {
  require amount >= 0
  claim fails == (amount > old @overpaid + min(total_held(old self), total_gross(old @paid)))
  claim if fails { identical(self, old self) }
  claim if succeeds { leads_to(old self, result, self) }
  claim if succeeds { is_refund(result, amount, old self, self) }
  claim every at, owed in old @unpaid { @unpaid[at].net + @unpaid[at].tax == owed.net + owed.tax }

  most = @overpaid + min(@held_at.sum() + @held_unrated, gross_of(@paid))
  if amount > most { fail TooLarge { most } }
  effect = @refund(amount)
  proof nothing_is_owed_again(effect, amount, old self, self)
  effect
}
