// Lemmas for the claims in ledger.stet and theorems/invoice.stet.
part of ledger

proof fn refusal_is_reached(history: History, in_order: List<Entry>, entries: [Entry]) {
  require is_permutation(in_order, entries),
    is_in_order(in_order),
    in_order.size <= Size.max_items()
  claim if history.stops_within(in_order) { lead_to_a_refusal(entries, history.invoice) }
}

spec fn entries_for(invoice: Str, entries: [Entry]) -> [Entry] {
  entries.filter(entry => entry.invoice == invoice)
}

// Whether there's a group for just the invoices that have entries and aren't linked.
spec fn are_grouped(
  groups: Map<Text, List<Entry>>,
  entries: [Entry],
  linked: Map<Text, History>,
) -> Bool {
  every id: Text {
    match groups.get(id) {
      some(own) => not linked.has(id) and identical(own[..], entries_for(id, entries))
      none => linked.has(id) or every entry in entries { entry.invoice != id }
    }
  }
}

spec fn is_ordering_of(in_order: [Entry], entries: [Entry]) -> Bool {
  is_permutation(in_order, entries) and is_in_order(in_order)
}

// Whether each history has posted just its own invoice's part of these entries.
spec fn have_posted(
  histories: Map<Text, History>,
  invoices: Map<Text, Invoice>,
  done: [Entry],
) -> Bool {
  every id, history in histories {
    invoices.get(id) == history.invoice
      and history.postings.map(posting => posting.entry) == entries_for(id, done)
  }
}

// Sorting several invoices' entries together puts each one's own in order.
proof fn keeps_its_entries(
  id: Text,
  linked: Map<Text, History>,
  in_order: [Entry],
  entries: [Entry],
) {
  require linked.has(id)
  require is_ordering_of(in_order, entries.filter(entry => linked.has(entry.invoice)))
  claim is_ordering_of(entries_for(id, in_order), entries_for(id, entries))

  together = entries.filter(entry => linked.has(entry.invoice))
  permutation_filter(in_order, together, entry => entry.invoice == id)
}

proof fn linked_refusal_is_reached(
  history: History,
  in_order: List<Entry>,
  at: Int,
  entries: [Entry],
) {
  spec id = history.invoice.id

  require 0 <= at < in_order.size, in_order.size <= Size.max_items(), in_order[at].invoice == id
  require is_ordering_of(entries_for(id, in_order), entries_for(id, entries))
  require history.postings.map(posting => posting.entry) == entries_for(id, in_order[..at])

  claim if history.refuses(in_order[at]) {
    lead_to_a_refusal(entries_for(id, entries), history.invoice)
  }

  // The entry is the next of its invoice's own.
  prove entries_for(id, in_order[at..]).size > 0
    and entries_for(id, in_order[at..])[0] == in_order[at]

  // So a replay of that invoice alone would refuse it.
  refusal_is_reached(history, entries_for(id, in_order), entries_for(id, entries))
}

// If the histories are of different invoices, an entry is posted only by the one that it's for.
proof fn posted_once(
  histories: [History],
  invoices: Map<Text, Invoice>,
  entries: [Entry],
  entry: Entry,
) {
  require every history in histories { is_replay_of(history, invoices, entries) }
  require histories.all_distinct(history => history.invoice.id)
  decreases histories.size
  claim all_postings(histories).map(posting => posting.entry).count_of(entry)
    == if histories.any(history => history.invoice.id == entry.invoice) {
      entries.count_of(entry)
    } else {
      0
    }

  if histories.size == 0 { return }
  rest = histories[..histories.size - 1]
  posted_once(rest, invoices, entries, entry)
}

pub proof fn all_are_sound(histories: [History]) {
  claim every posting in all_postings(histories) { is_sound(posting) }
}

// In date order, the postings that were made by some time are the first ones.
pub proof fn counted_come_first(history: History, day: time.Date) {
  require history.is_in_date_order()
  claim every i, posting in history.postings {
    (posting.entry.date < day) == (i < history.count_before(day))
  }

  claim every i, posting in history.postings {
    (posting.entry.date <= day) == (i < history.count_through(day))
  }

  passing_come_first(history.postings, posting => posting.entry.date < day)
  passing_come_first(history.postings, posting => posting.entry.date <= day)
}

proof fn passing_come_first(postings: [Posting], passes: fn(Posting) -> Bool) {
  require every j in 0..postings.size {
    every i in 0..j { passes(postings[i]) or not passes(postings[j]) }
  }

  decreases postings.size
  claim every i, posting in postings { passes(posting) == (i < postings.count(passes)) }

  if postings.size > 0 { passing_come_first(postings[..postings.size - 1], passes) }
}

// A posting changes the account's totals by the sum of its shares.
pub proof fn moves_the_balance(history: History, i: Int) {
  require 0 <= i < history.postings.size

  spec before = history.balances[i]
  spec after = history.balances[i + 1]
  spec posting = history.postings[i]
  claim after.paid.sum(paid => paid.net)
    == before.paid.sum(paid => paid.net) + posting.shares.sum(share => share.reported.net)
  claim after.paid.sum(paid => paid.tax)
    == before.paid.sum(paid => paid.tax) + posting.shares.sum(share => share.reported.tax)
  claim after.credited.sum(credited => credited.net)
    == before.credited.sum(credited => credited.net)
      + posting.shares.sum(share => share.canceled.net)
  claim after.credited.sum(credited => credited.tax)
    == before.credited.sum(credited => credited.tax)
      + posting.shares.sum(share => share.canceled.tax)
  claim after.overpaid == before.overpaid + posting.overpaid
  claim total_held(after) == total_held(before) + posting.held_credit

  prove is_balance(before, history.invoice, history.postings[..i])
  prove is_balance(after, history.invoice, history.postings[..i + 1])
  prove every at, share in posting.shares {
    after.paid[at].net == before.paid[at].net + share.reported.net
      and after.paid[at].tax == before.paid[at].tax + share.reported.tax
      and after.credited[at].net == before.credited[at].net + share.canceled.net
      and after.credited[at].tax == before.credited[at].tax + share.canceled.tax
  }
}

proof fn holds_what_was_received(history: History, count: Int) {
  require 0 <= count <= history.postings.size
  decreases count

  spec balance = history.balances[count]
  claim total_gross(balance.paid) + balance.overpaid
    == history.postings[..count].sum(posting => cash_received(posting.entry))

  if count == 0 {
    prove is_balance(balance, history.invoice, [])
    return
  }

  holds_what_was_received(history, count - 1)
  moves_the_balance(history, count - 1)
  prove is_sound(history.postings[count - 1])
}

// Only a credit that names a rate, or none, adds to what can be canceled there.
proof fn only_its_credits_reach(
  effect: Effect,
  entry: Entry,
  invoice: Invoice,
  before: Account,
  after: Account,
  at: Int,
) {
  require follows_the_rules(effect, entry, invoice, before, after),
    account.leads_to(before, effect, after)
  require before.billed.size == invoice.charges.size, 0 <= at < invoice.charges.size
  claim account.credit_in_reach(after, at) - account.credit_in_reach(before, at)
    <= if entry.rate is none or entry.rate == invoice.charges[at].rate {
      credit_given(entry)
    } else {
      0
    }

  match entry.kind {
    :credit => if entry.rate is some(rate) {
      prove every named, charge in invoice.charges {
        if charge.rate == rate and is_credit_at(effect, named, entry.amount, before, after) {
          account.credit_in_reach(after, at) - account.credit_in_reach(before, at)
            == if named == at { entry.amount } else { 0 }
        }
      } by {
        account.credit_reaches_one_rate(effect, named, entry.amount, before, after, at)
      }
    } else {
      prove is_credit(effect, entry.amount, before, after)
    }
    :payment | :transfer_in => prove is_payment(effect, entry.amount, before, after)
    :refund | :transfer_out =>
      account.refund_adds_no_credit(effect, entry.amount, before, after, at)
  }
}

proof fn covered_by_credits(history: History, count: Int, at: Int) {
  require 0 <= count <= history.postings.size, 0 <= at < history.invoice.charges.size
  decreases count

  spec so_far = history.postings[..count]
  claim account.credit_in_reach(history.balances[count], at)
    <= credit_naming(so_far, history.invoice.charges[at].rate) + credit_naming(so_far, none)

  if count == 0 { return }

  covered_by_credits(history, count - 1, at)
  posting = history.postings[count - 1]
  only_its_credits_reach(
    effect_of(posting),
    posting.entry,
    history.invoice,
    history.balances[count - 1],
    history.balances[count],
    at,
  )
}
