// Lemmas for the claims in account.stet.
part of account

// What's paid and what's credited never take the same cent of tax or of sales.
proof fn parts_never_overlap(paid: [Taxed], credited: [Taxed], billed: [Taxed]) {
  require are_portions(paid, billed, :half_up), are_portions(credited, billed, :half_down)
  require every i in 0..billed.size {
    paid[i].net + paid[i].tax + credited[i].net + credited[i].tax <= billed[i].net + billed[i].tax
  }

  claim every i in 0..billed.size {
    paid[i].net + credited[i].net <= billed[i].net
      and paid[i].tax + credited[i].tax <= billed[i].tax
  }
}

// The credit that's canceled or held at a rate, and the held credit that could still go to any.
pub spec fn credit_in_reach(account: Account, at: Int) -> Money {
  if not (0 <= at < account.billed.size) { return 0 }
  account.credited[at].net + account.credited[at].tax + account.held_at[at] + account.held_unrated
}

pub proof fn credit_reaches_one_rate(
  effect: Effect,
  named: Int,
  amount: Money,
  before: Account,
  after: Account,
  at: Int,
) {
  require is_credit_at(effect, named, amount, before, after), leads_to(before, effect, after)
  require 0 <= at < before.billed.size
  claim credit_in_reach(after, at) - credit_in_reach(before, at)
    == if named == at { amount } else { 0 }
}

pub proof fn refund_adds_no_credit(
  effect: Effect,
  amount: Money,
  before: Account,
  after: Account,
  at: Int,
) {
  require is_refund(effect, amount, before, after), leads_to(before, effect, after)
  require 0 <= at < before.billed.size
  claim credit_in_reach(after, at) <= credit_in_reach(before, at)

  rates = range_list(0, before.billed.size)
  released_at = rates.map(i => before.held_at[i] - after.held_at[i])
  released_unrated =
    rates.map(i => effect.canceled[i].net + effect.canceled[i].tax - released_at[i])
  prove released_unrated[at] <= released_unrated.sum()
}

// If held credit covers all that a refund undoes, every rate has as much unpaid as before.
pub proof fn nothing_is_owed_again(effect: Effect, amount: Money, before: Account, after: Account) {
  require is_refund(effect, amount, before, after), leads_to(before, effect, after)
  require amount <= before.overpaid + total_held(before)
  claim every at, owed in before.unpaid {
    after.unpaid[at].net + after.unpaid[at].tax == owed.net + owed.tax
  }

  rates = range_list(0, before.billed.size)
  released_at = rates.map(i => before.held_at[i] - after.held_at[i])
  rest_undone = rates.map(i => -(effect.reported[i].net + effect.reported[i].tax) - released_at[i])
  released_unrated =
    rates.map(i => effect.canceled[i].net + effect.canceled[i].tax - released_at[i])
  all_of_each(released_unrated, rest_undone)
}

// Parts that add up to their wholes are those wholes.
proof fn all_of_each(parts: [Money], wholes: [Money]) {
  require parts.size == wholes.size, parts.sum() == wholes.sum()
  require every i in 0..parts.size { parts[i] <= wholes[i] }
  claim every i in 0..parts.size { parts[i] == wholes[i] }
}
