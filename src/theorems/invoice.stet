// What holds of an invoice at every point in its history, whatever its entries were.
part of ledger

// Whether the tax that was reported and the tax that was canceled come to the invoice's own tax, at
// every rate, and so do the sales.
pub spec fn add_up_to(postings: [Posting], invoice: Invoice) -> Bool {
  every at, charge in invoice.charges {
    reported_tax(postings, at) + canceled_tax(postings, at) == charge.tax
      and reported_net(postings, at) + canceled_net(postings, at) == charge.net
  }
}

// After any number of postings, they add up to the invoice just when nothing is unpaid.
pub proof fn settled_invoice_adds_up(history: History, count: Int) {
  require 0 <= count <= history.postings.size

  claim (total_gross(history.balances[count].unpaid) == 0)
    == add_up_to(history.postings[..count], history.invoice)
}

// Settled or not, and after any number of postings, the tax reported at a rate is never negative,
// and never more than was charged and not canceled. So a refund can't take back tax that will only
// be reported later.
pub proof fn reported_tax_stays_within_the_invoice(history: History, count: Int) {
  require 0 <= count <= history.postings.size

  spec so_far = history.postings[..count]
  claim every at, charge in history.invoice.charges {
    0 <= reported_tax(so_far, at) <= charge.tax - canceled_tax(so_far, at)
      and canceled_tax(so_far, at) >= 0
  }

  prove is_balance(history.balances[count], history.invoice, so_far)
}

// Whether `tax` is at most half a cent from the charge's proportion of tax in `net + tax`.
spec fn is_within_half_a_cent(net: Money, tax: Money, charge: Charge) -> Bool {
  size = (charge.net + charge.tax).units
  exact = (net + tax).units * charge.tax.units
  (2 * tax.units - 1) * size <= 2 * exact <= (2 * tax.units + 1) * size
}

// After any number of postings, the tax reported at a rate is within half a cent of the invoice's
// proportion of what's been paid there. The same goes for the tax in what credits canceled.
pub proof fn tax_never_drifts(history: History, count: Int) {
  require 0 <= count <= history.postings.size

  spec so_far = history.postings[..count]
  claim every at, charge in history.invoice.charges {
    is_within_half_a_cent(reported_net(so_far, at), reported_tax(so_far, at), charge)
      and is_within_half_a_cent(canceled_net(so_far, at), canceled_tax(so_far, at), charge)
  }

  prove is_balance(history.balances[count], history.invoice, so_far)
}

// The sum of the credits that name this rate, or that name none.
spec fn credit_naming(postings: [Posting], rate: Rate?) -> Money {
  postings.sum(posting => if posting.entry.rate == rate { credit_given(posting.entry) } else { 0 })
}

// After any number of postings, what's canceled at a rate is covered by the credits that named that
// rate or none. So one that names a rate never cancels anything at another, even once it's
// released.
pub proof fn credit_stays_at_its_rate(history: History, count: Int) {
  require 0 <= count <= history.postings.size

  spec so_far = history.postings[..count]
  claim every at, charge in history.invoice.charges {
    canceled_net(so_far, at) + canceled_tax(so_far, at)
      <= credit_naming(so_far, charge.rate) + credit_naming(so_far, none)
  }

  prove every at, charge in history.invoice.charges {
    account.credit_in_reach(history.balances[count], at)
      <= credit_naming(so_far, charge.rate) + credit_naming(so_far, none)
  } by {
    covered_by_credits(history, count, at)
  }
}

// At every rate, an invoice owes just as much after a transfer out of it as before.
pub proof fn transfer_leaves_no_more_owed(history: History, i: Int) {
  require 0 <= i < history.postings.size, history.postings[i].entry.kind == :transfer_out

  claim every at, before in history.balances[i].unpaid {
    after = history.balances[i + 1].unpaid[at]
    after.net + after.tax == before.net + before.tax
  }
}
