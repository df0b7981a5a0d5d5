// Lemmas for the claims in ledger.stet.
part of ledger

// If the histories are of different invoices, an entry is posted only by the one that it's for.
proof fn posted_once(
  histories: [History],
  invoices: Map<Text, Invoice>,
  entries: [Entry],
  entry: Entry,
) {
  require every history in histories { is_replay_of(history, invoices, entries) }
  require histories.all_distinct(history => history.invoice.id)
  decreases histories.size
  claim all_postings(histories).map(posting => posting.entry).count_of(entry)
    == if histories.any(history => history.invoice.id == entry.invoice) {
      entries.count_of(entry)
    } else {
      0
    }

  if histories.size == 0 { return }
  rest = histories[..histories.size - 1]
  last = histories[histories.size - 1]
  posted_once(rest, invoices, entries, entry)
  posted = last.postings.map(posting => posting.entry)
  own = entries.filter(each => each.invoice == last.invoice.id)
  permutation_count_of(posted, own, entry)
  prove own.count_of(entry)
    == if entry.invoice == last.invoice.id { entries.count_of(entry) } else { 0 }
  prove identical(all_postings(histories), all_postings(rest) + last.postings)
  prove identical(
    all_postings(histories).map(posting => posting.entry),
    all_postings(rest).map(posting => posting.entry) + posted,
  )
}

pub proof fn all_are_sound(histories: [History]) {
  claim every posting in all_postings(histories) { is_sound(posting) }
}
