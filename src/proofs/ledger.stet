// Lemmas for the claims in ledger.stet.
part of ledger

// If the histories are of different invoices, an entry is posted only by the one that it's for.
proof fn posted_once(
  histories: [History],
  invoices: Map<Text, Invoice>,
  entries: [Entry],
  entry: Entry,
) {
  require every history in histories { is_replay_of(history, invoices, entries) }
  require histories.all_distinct(history => history.invoice.id)
  decreases histories.size
  claim all_postings(histories).map(posting => posting.entry).count_of(entry)
    == if histories.any(history => history.invoice.id == entry.invoice) {
      entries.count_of(entry)
    } else {
      0
    }

  if histories.size == 0 { return }
  rest = histories[..histories.size - 1]
  last = histories[histories.size - 1]
  posted_once(rest, invoices, entries, entry)
  posted = last.postings.map(posting => posting.entry)
  own = entries.filter(each => each.invoice == last.invoice.id)
  permutation_count_of(posted, own, entry)
  prove own.count_of(entry)
    == if entry.invoice == last.invoice.id { entries.count_of(entry) } else { 0 }
  prove identical(all_postings(histories), all_postings(rest) + last.postings)
  prove identical(
    all_postings(histories).map(posting => posting.entry),
    all_postings(rest).map(posting => posting.entry) + posted,
  )
}

pub proof fn all_are_sound(histories: [History]) {
  claim every posting in all_postings(histories) { is_sound(posting) }
}

// In date order, the postings that were made by some time are the first ones.
pub proof fn counted_come_first(history: History, day: time.Date) {
  require history.is_in_date_order()
  claim every i, posting in history.postings {
    (posting.entry.date < day) == (i < history.count_before(day))
  }

  claim every i, posting in history.postings {
    (posting.entry.date <= day) == (i < history.count_through(day))
  }

  passing_come_first(history.postings, posting => posting.entry.date < day)
  passing_come_first(history.postings, posting => posting.entry.date <= day)
}

proof fn passing_come_first(postings: [Posting], passes: fn(Posting) -> Bool) {
  require every j in 0..postings.size {
    every i in 0..j { passes(postings[i]) or not passes(postings[j]) }
  }

  decreases postings.size
  claim every i, posting in postings { passes(posting) == (i < postings.count(passes)) }

  if postings.size > 0 { passing_come_first(postings[..postings.size - 1], passes) }
}

// A posting changes the account's totals by the sum of its shares.
pub proof fn moves_the_balance(history: History, i: Int) {
  require 0 <= i < history.postings.size

  spec before = history.balances[i]
  spec after = history.balances[i + 1]
  spec posting = history.postings[i]
  claim after.paid.sum(paid => paid.net)
    == before.paid.sum(paid => paid.net) + posting.shares.sum(share => share.reported.net)
  claim after.paid.sum(paid => paid.tax)
    == before.paid.sum(paid => paid.tax) + posting.shares.sum(share => share.reported.tax)
  claim after.credited.sum(credited => credited.net)
    == before.credited.sum(credited => credited.net)
      + posting.shares.sum(share => share.canceled.net)
  claim after.credited.sum(credited => credited.tax)
    == before.credited.sum(credited => credited.tax)
      + posting.shares.sum(share => share.canceled.tax)
  claim after.overpaid == before.overpaid + posting.overpaid
  claim after.held_credit == before.held_credit + posting.held_credit

  prove is_balance(before, history.invoice, history.postings[..i])
  prove is_balance(after, history.invoice, history.postings[..i + 1])
  prove every at, share in posting.shares {
    after.paid[at].net == before.paid[at].net + share.reported.net
      and after.paid[at].tax == before.paid[at].tax + share.reported.tax
      and after.credited[at].net == before.credited[at].net + share.canceled.net
      and after.credited[at].tax == before.credited[at].tax + share.canceled.tax
  }
}
