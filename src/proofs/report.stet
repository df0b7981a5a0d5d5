// Lemmas for the claims in report.stet.
part of report

proof fn accounts_for_the_entries(
  report: Report,
  histories: [History],
  entries: [Entry],
  period: Period,
) {
  require is_permutation(ledger.all_postings(histories).map(posting => posting.entry), entries)
  require is_permutation(report.postings, postings_in(histories, period))

  spec dated = entries.filter(entry => period.first <= entry.date <= period.last)
  claim is_permutation(report.postings.map(posting => posting.entry), dated)
  claim report.postings.sum(posting => ledger.reported_gross(posting))
      + report.postings.sum(posting => posting.overpaid)
    == dated.sum(entry => cash_received(entry))

  prove is_permutation(postings_in(histories, period).map(posting => posting.entry), dated)
  ledger.all_are_sound(histories)
  prove every posting in report.postings {
    ledger.reported_gross(posting) + posting.overpaid == cash_received(posting.entry)
  }

  prove report.postings.sum(posting => ledger.reported_gross(posting))
      + report.postings.sum(posting => posting.overpaid)
    == report.postings.map(posting => posting.entry).sum(entry => cash_received(entry))
}

proof fn transfers_bring_nothing(entries: [Entry], period: Period) {
  require transfers_cancel_out(entries)

  spec dated = entries.filter(entry => period.first <= entry.date <= period.last)
  claim dated.sum(entry => cash_received(entry))
    == dated.sum(entry => if entry.is_transfer() { 0 } else { cash_received(entry) })

  cash_is_received_or_transferred(dated, period)
}

proof fn cash_is_received_or_transferred(dated: [Entry], period: Period) {
  require every entry in dated { period.first <= entry.date <= period.last }
  decreases dated.size
  claim dated.sum(entry => cash_received(entry))
    == dated.sum(entry => if entry.is_transfer() { 0 } else { cash_received(entry) })
      + dated.sum(entry => records.cash_transferred(entry, period))

  if dated.size > 0 {
    cash_is_received_or_transferred(dated[..dated.size - 1], period)
  }
}

proof fn tax_due_adds_up(histories: [History], period: Period) {
  decreases histories.size
  claim histories.sum(history => tax_due_in(history.postings, period))
    == tax_due_in(ledger.all_postings(histories), period)

  if histories.size > 0 { tax_due_adds_up(histories[..histories.size - 1], period) }
}
