// Takes each invoice's entries in date order, and keeps what each did.
part theorems/invoice, proofs/ledger

import time
import ./account {
  Account, Effect, is_credit, is_credit_at, is_payment, is_refund, left_to_credit, total_held,
}
import ./money { Amount, Money, Rate, Taxed, total_gross }
import ./records { Charge, Entry, Invoice, Kind, cash_received, credit_given, is_in_order }

// What an entry did at one rate.
pub data Share { rate: Rate, reported: Taxed, canceled: Taxed }

// What an entry did. `overpaid` and `held_credit` are changes, which a refund or a transfer out can
// make negative.
pub data Posting { entry: Entry, shares: List<Share>, overpaid: Money, held_credit: Money }

// An entry that's more than its invoice allowed by then. `most` would have been accepted.
pub data ImpossibleEntry { entry: Entry, most: Money }

pub spec fn reported_gross(posting: Posting) -> Money {
  posting.shares.sum(share => share.reported.net + share.reported.tax)
}

// The rules that hold of each posting by itself.
pub spec fn is_sound(posting: Posting) -> Bool {
  // Every cent of cash is a sale, tax or an overpayment.
  reported_gross(posting) + posting.overpaid == cash_received(posting.entry)
    // Every cent of credit cancels a sale or tax, or is held.
    and posting.shares.sum(share => share.canceled.net + share.canceled.tax) + posting.held_credit
      == credit_given(posting.entry)
    and every share in posting.shares {
      match posting.entry.kind {
        :credit => share.reported.net == 0 and share.reported.tax == 0
        :payment | :transfer_in => share.reported.net >= 0 and share.reported.tax >= 0
        :refund | :transfer_out => share.reported.net <= 0 and share.reported.tax <= 0
      }
    }
}

// These add up the postings' shares of an invoice's charge, which `at` names by its position.
spec fn reported_net(postings: [Posting], at: Int) -> Money {
  postings.sum(posting => posting.shares.get(at)?.reported.net else 0)
}

spec fn reported_tax(postings: [Posting], at: Int) -> Money {
  postings.sum(posting => posting.shares.get(at)?.reported.tax else 0)
}

spec fn canceled_net(postings: [Posting], at: Int) -> Money {
  postings.sum(posting => posting.shares.get(at)?.canceled.net else 0)
}

spec fn canceled_tax(postings: [Posting], at: Int) -> Money {
  postings.sum(posting => posting.shares.get(at)?.canceled.tax else 0)
}

// Whether `account` is just what the invoice and the postings come to.
pub spec fn is_balance(account: Account, invoice: Invoice, postings: [Posting]) -> Bool {
  account.billed.size == invoice.charges.size
    and account.overpaid == postings.sum(posting => posting.overpaid)
    and total_held(account) == postings.sum(posting => posting.held_credit)
    and every at, charge in invoice.charges {
      account.billed[at].net == charge.net
        and account.billed[at].tax == charge.tax
        and account.paid[at].net == reported_net(postings, at)
        and account.paid[at].tax == reported_tax(postings, at)
        and account.credited[at].net == canceled_net(postings, at)
        and account.credited[at].tax == canceled_tax(postings, at)
    }
}

pub spec fn effect_of(posting: Posting) -> Effect {
  Effect {
    reported: posting.shares.map(share => share.reported),
    canceled: posting.shares.map(share => share.canceled),
    overpaid: posting.overpaid,
    held_credit: posting.held_credit,
  }
}

// Whether `effect` is what the rules say that the entry does to the invoice's account.
spec fn follows_the_rules(
  effect: Effect,
  entry: Entry,
  invoice: Invoice,
  before: Account,
  after: Account,
) -> Bool {
  opaque
  match entry.kind {
    :credit => match entry.rate {
      none => is_credit(effect, entry.amount, before, after)
      some(rate) => any at, charge in invoice.charges {
        charge.rate == rate and is_credit_at(effect, at, entry.amount, before, after)
      }
    }
    :payment | :transfer_in => is_payment(effect, entry.amount, before, after)
    :refund => is_refund(effect, entry.amount, before, after)
    :transfer_out => is_refund(effect, entry.amount, before, after)
      and entry.amount <= before.overpaid + min(total_held(before), total_gross(before.paid))
  }
}

// What an entry does, as a function that claims can call. It's none for an impossible one.
fn outcome(
  before: Account,
  invoice: Invoice,
  kind: Kind,
  amount: Amount,
  rate: Rate?,
) -> (Account, Effect)? {
  var after = copy before
  effect = match kind {
    :credit => credit(edit after, invoice, amount, rate)
    :payment | :transfer_in => after.pay(amount)
    :refund => after.refund(amount)
    :transfer_out => after.transfer_out(amount)
  } catch _ {
    return none
  }

  (after, effect)
}

fn credit(edit account: Account, invoice: Invoice, amount: Amount, rate: Rate?) -> Effect {
  named = rate else return account.credit(amount)
  at = invoice.find_rate(named) else panic("credits at unknown rates were refused")
  account.credit_at(at, amount)
}

// An invoice, and all that has happened to it.
pub type History {
  pub readonly invoice: Invoice,
  pub readonly postings: List<Posting> = [],
  account: Account,

  // The account as it was before each posting, and then as it is now.
  pub readonly balances: ProofOnly<List<Account>>,
}
  claim @balances.size == @postings.size + 1 and identical(@balances[@postings.size], @account)

  // At every point, the postings so far explain the whole of the account.
  claim every count, balance in @balances { is_balance(balance, @invoice, @postings[..count]) }

  // Each posting is spread over the balance that the earlier ones left.
  claim every i, posting in @postings {
    follows_the_rules(effect_of(posting), posting.entry, @invoice, @balances[i], @balances[i + 1])
  }

  // Nothing but that balance, the entry's kind, amount and rate has a say in it, even in a tie.
  claim every i, posting in @postings {
    outcome(@balances[i], @invoice, posting.entry.kind, posting.entry.amount, posting.entry.rate)
        is some((after, effect))
      and identical(after, @balances[i + 1])
      and identical(effect, effect_of(posting))
  }

  claim every posting in @postings {
    is_sound(posting)
      and posting.shares.size == @invoice.charges.size
      and every at, charge in @invoice.charges { posting.shares[at].rate == charge.rate }
  }

// These count the postings that were made by the start and by the end of a day.
pub spec fn History.count_before(self, day: time.Date) -> Int {
  @postings.count(posting => posting.entry.date < day)
}

pub spec fn History.count_through(self, day: time.Date) -> Int {
  @postings.count(posting => posting.entry.date <= day)
}

pub spec fn History.is_in_date_order(self) -> Bool {
  every j in 0..@postings.size {
    every i in 0..j { @postings[i].entry.date <= @postings[j].entry.date }
  }
}

fn History.new(invoice: Invoice) -> History {
  account = Account.new(invoice.charges.map(charge => Taxed { net: charge.net, tax: charge.tax }))
  History { invoice, balances: proof_only([account]), account }
}

fn apply(edit account: Account, invoice: Invoice, entry: Entry) -> Effect {
  claim if succeeds {
    outcome(old account, invoice, entry.kind, entry.amount, entry.rate) is some((after, effect))
      and identical(after, account)
      and identical(effect, result)
  }

  claim if succeeds {
    follows_the_rules(result, entry, invoice, old account, account)
  }

  claim if succeeds {
    total_gross(result.reported) + result.overpaid == cash_received(entry)
  }

  claim if succeeds {
    total_gross(result.canceled) + result.held_credit == credit_given(entry)
  }

  match entry.kind {
    :credit => credit(edit account, invoice, entry.amount, entry.rate)
    :payment | :transfer_in => account.pay(entry.amount)
    :refund => account.refund(entry.amount)
    :transfer_out => account.transfer_out(entry.amount)
  } catch e {
    fail ImpossibleEntry { entry, most: e.most }
  }
}

// Whether the entry is more than the rules allow after this history.
spec fn History.refuses(self, entry: Entry) -> Bool {
  match entry.kind {
    :credit => entry.rate is some(rate)
      and @invoice.find_rate(rate) is some(at)
      and entry.amount > left_to_credit(@account, at)
    :payment | :transfer_in => false
    :refund => entry.amount > @postings.sum(posting => cash_received(posting.entry))
    :transfer_out =>
      entry.amount > @account.overpaid + min(total_held(@account), total_gross(@account.paid))
  }
}

// Whether the history has taken the first of these entries, and refuses the next.
spec fn History.stops_within(self, in_order: [Entry]) -> Bool {
  @postings.size < in_order.size
    and @postings.map(posting => posting.entry) == in_order[..@postings.size]
    and @refuses(in_order[@postings.size])
}

// Whether an invoice's entries, taken in order, come to one that's more than the rules allow.
spec fn lead_to_a_refusal(entries: [Entry], invoice: Invoice) -> Bool {
  opaque
  any in_order: List<Entry> {
    is_permutation(in_order, entries) and is_in_order(in_order) and any history: History {
      history.invoice == invoice and history.stops_within(in_order)
    }
  }
}

pub spec fn has_impossible_entry(invoices: Map<Text, Invoice>, entries: [Entry]) -> Bool {
  any id, invoice in invoices {
    lead_to_a_refusal(entries.filter(entry => entry.invoice == id), invoice)
  }
}

fn History.record(edit self, entry: Entry) {
  claim @invoice == old @invoice
  claim if succeeds {
    @postings.map(posting => posting.entry)
      == (old @postings).map(posting => posting.entry) + [entry]
  }

  claim fails == (old self).refuses(entry)

  // What was posted before stays as it was.
  claim (old @postings).is_prefix_of(@postings)

  proof holds_what_was_received(self, @postings.size)
  effect = apply(edit @account, @invoice, entry)
  shares = List.filled_by(@invoice.charges.size, at => Share {
    rate: @invoice.charges[at].rate,
    reported: effect.reported[at],
    canceled: effect.canceled[at],
  })

  // The shares only repackage the effect. The prover is slow to find that by itself.
  prove shares.sum(share => share.reported.net + share.reported.tax) == total_gross(effect.reported)
  prove shares.sum(share => share.canceled.net + share.canceled.tax) == total_gross(effect.canceled)

  @postings.push(Posting {
    entry,
    shares,
    overpaid: effect.overpaid,
    held_credit: effect.held_credit,
  })

  // Taking the new balance apart from the earlier ones keeps the search short.
  prove is_balance(@account, @invoice, @postings)
  prove every count, balance in @balances { is_balance(balance, @invoice, @postings[..count]) }

  @balances = proof_only(@balances + [@account])
  prove identical(effect_of(@postings[@postings.size - 1]), effect)
}

// Posts each of the invoice's entries once, in date order.
pub fn replay(invoice: Invoice, entries: [Entry]) -> History {
  claim if succeeds { result.invoice == invoice }
  claim if succeeds {
    is_permutation(result.postings.map(posting => posting.entry), entries)
  }

  claim if succeeds { is_in_order(result.postings.map(posting => posting.entry)) }
  claim if fails { lead_to_a_refusal(entries, invoice) }

  var history = History.new(invoice)
  in_order = entries.sorted_by(entry => entry.order())
  for at, entry in in_order {
    invariant history.postings.map(posting => posting.entry) == in_order[..at]

    proof refusal_is_reached(history, in_order, entries)
    history.record(entry)
  }

  history
}

// Whether the history is that of one of the invoices, and has just that invoice's entries, in
// order.
pub spec fn is_replay_of(history: History, invoices: Map<Text, Invoice>, entries: [Entry]) -> Bool {
  posted = history.postings.map(posting => posting.entry)
  invoices.get(history.invoice.id) == history.invoice
    and is_permutation(posted, entries.filter(entry => entry.invoice == history.invoice.id))
    and is_in_order(posted)
}

pub spec fn all_postings(histories: [History]) -> [Posting] {
  histories.flat_map(history => history.postings)
}

// Whether there's one history for each invoice.
pub spec fn are_replays_of(
  histories: [History],
  invoices: Map<Text, Invoice>,
  entries: [Entry],
) -> Bool {
  (every history in histories { is_replay_of(history, invoices, entries) })
    and histories.all_distinct(history => history.invoice.id)
    and (every id, _ in invoices {
      any history in histories { history.invoice.id == id }
    })
    and (every entry in entries {
      any history in histories { history.invoice.id == entry.invoice }
    })
    // No entry is left out, and none is posted twice.
    and is_permutation(all_postings(histories).map(posting => posting.entry), entries)
}

spec fn are_some_replays_of(
  histories: Map<Text, History>,
  invoices: Map<Text, Invoice>,
  entries: [Entry],
) -> Bool {
  every id, history in histories {
    history.invoice.id == id and is_replay_of(history, invoices, entries)
  }
}

// An invoice takes a transfer into it on trust. So those that have transfers are replayed side by
// side, which refuses an impossible transfer before its money can mislead a later refusal, or
// overflow a balance.
fn replay_linked(invoices: Map<Text, Invoice>, entries: [Entry]) -> Map<Text, History> {
  proved require every id, invoice in invoices { invoice.id == id }
  claim if succeeds { are_some_replays_of(result, invoices, entries) }
  claim if fails { has_impossible_entry(invoices, entries) }

  var histories = Map<Text, History>()
  for entry in entries {
    invariant have_posted(histories, invoices, [])

    if entry.is_transfer() and not histories.has(entry.invoice) {
      histories[entry.invoice] = History.new(invoices[entry.invoice])
    }
  }

  var in_order = entries.filter(entry => histories.has(entry.invoice))
  in_order.sort_by(entry => entry.order())
  spec linked = histories
  prove every id, _ in linked {
    is_ordering_of(entries_for(id, in_order), entries_for(id, entries))
  } by {
    keeps_its_entries(id, linked, in_order, entries)
  }

  for at, entry in in_order {
    invariant every id: Text { histories.has(id) == linked.has(id) }
    invariant have_posted(histories, invoices, in_order[..at])

    proof linked_refusal_is_reached(histories[entry.invoice], in_order, at, entries)
    histories[entry.invoice].record(entry)
  }

  histories
}

// Returns the entries of each invoice that isn't among the linked ones.
fn group_unlinked(entries: [Entry], linked: Map<Text, History>) -> Map<Text, List<Entry>> {
  claim are_grouped(result, entries, linked)

  var groups = Map<Text, List<Entry>>()
  for done, entry in entries {
    invariant are_grouped(groups, entries[..done], linked)

    if not linked.has(entry.invoice) { groups.get_or_insert(entry.invoice, []).push(entry) }
  }

  groups
}

pub fn replay_all(invoices: Map<Text, Invoice>, entries: [Entry]) -> List<History> {
  proved require every id, invoice in invoices { invoice.id == id }
  claim if succeeds { are_replays_of(result, invoices, entries) }
  claim if fails { has_impossible_entry(invoices, entries) }

  var linked = replay_linked(invoices, entries), histories = List<History>()
  by_invoice = group_unlinked(entries, linked)
  for id, own_entries in by_invoice {
    invariant every history in histories { is_replay_of(history, invoices, entries) }
    invariant histories.all_distinct(history => history.invoice.id)
    invariant every other: Text {
      histories.any(history => history.invoice.id == other)
        == (by_invoice.has(other) and not _rest.has(other))
    }

    invoice = invoices.get(id) else panic("entries for unknown invoices were refused")
    histories.push(replay(invoice, own_entries))
  }

  prove every entry in entries { linked.has(entry.invoice) or by_invoice.has(entry.invoice) }
  prove every id, _ in by_invoice { invoices.has(id) }
  prove every entry in entries { invoices.has(entry.invoice) }

  // The rest of the invoices were replayed side by side, or have no entries.
  spec all_linked = linked
  for id, invoice in invoices {
    invariant are_some_replays_of(linked, invoices, entries)
    invariant every other, _ in all_linked { linked.has(other) or not _rest.has(other) }
    invariant every history in histories { is_replay_of(history, invoices, entries) }
    invariant histories.all_distinct(history => history.invoice.id)
    invariant every other, _ in invoices {
      histories.any(history => history.invoice.id == other)
        == (by_invoice.has(other) or not _rest.has(other))
    }

    if by_invoice.has(id) { continue }
    next = linked.swap_remove(id) else History.new(invoice)
    prove next.invoice.id == id and is_replay_of(next, invoices, entries)
    histories.push(next)
  }

  spec posted = all_postings(histories).map(posting => posting.entry)
  prove every entry in posted + entries { posted.count_of(entry) == entries.count_of(entry) } by {
    posted_once(histories, invoices, entries, entry)
  }

  histories
}
