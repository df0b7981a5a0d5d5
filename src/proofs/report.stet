// Lemmas for the claims in report.stet.
part of report

proof fn accounts_for_the_entries(
  report: Report,
  histories: [History],
  entries: [Entry],
  period: Period,
) {
  require is_permutation(ledger.all_postings(histories).map(posting => posting.entry), entries)
  require is_permutation(
    report.postings,
    ledger.all_postings(histories)
      .filter(posting => period.first <= posting.entry.date <= period.last),
  )

  spec dated = entries.filter(entry => period.first <= entry.date <= period.last)
  claim is_permutation(report.postings.map(posting => posting.entry), dated)
  claim report.postings.sum(posting => ledger.reported_gross(posting))
      + report.postings.sum(posting => posting.overpaid)
    == dated.sum(entry => cash_received(entry))

  ledger.all_are_sound(histories)
  prove every posting in report.postings {
    ledger.reported_gross(posting) + posting.overpaid == cash_received(posting.entry)
  }

  prove report.postings.sum(posting => ledger.reported_gross(posting))
      + report.postings.sum(posting => posting.overpaid)
    == report.postings.map(posting => posting.entry).sum(entry => cash_received(entry))
  prove is_permutation(report.postings.map(posting => posting.entry), dated)
}

proof fn transfers_bring_nothing(entries: [Entry], period: Period) {
  require transfers_cancel_out(entries)

  spec dated = entries.filter(entry => period.first <= entry.date <= period.last)
  claim dated.sum(entry => cash_received(entry))
    == dated.sum(entry => if entry.is_transfer() { 0 } else { cash_received(entry) })

  cash_is_received_or_transferred(dated, period)
}

proof fn cash_is_received_or_transferred(dated: [Entry], period: Period) {
  require every entry in dated { period.first <= entry.date <= period.last }
  decreases dated.size
  claim dated.sum(entry => cash_received(entry))
    == dated.sum(entry => if entry.is_transfer() { 0 } else { cash_received(entry) })
      + dated.sum(entry => records.cash_transferred(entry, period))

  if dated.size > 0 {
    cash_is_received_or_transferred(dated[..dated.size - 1], period)
  }
}

proof fn tax_due_adds_up(histories: [History], period: Period) {
  decreases histories.size
  claim histories.sum(history => tax_due_in(history.postings, period))
    == tax_due_in(ledger.all_postings(histories), period)

  if histories.size > 0 { tax_due_adds_up(histories[..histories.size - 1], period) }
}

// The rest of this file leads up to the claim that a filed report doesn't change.
spec fn unnumbered(postings: [Posting]) -> [Posting] {
  postings.map(posting => posting.unnumbered())
}

// Whether each history with a posting in the period has one in `others` that matches it until then.
spec fn are_matched(histories: [History], others: [History], period: Period) -> Bool {
  every history in histories {
    history.is_in_date_order()
      and (not is_active(history, period) or any other in others {
        other.is_in_date_order()
          and other.invoice.id == history.invoice.id
          and history.matches_through(other, period.last)
      })
  }
}

proof fn histories_match(
  a: [History],
  b: [History],
  our_invoices: Map<Text, Invoice>,
  their_invoices: Map<Text, Invoice>,
  ours: [Entry],
  theirs: [Entry],
  period: Period,
) {
  require ledger.are_replays_of(a, our_invoices, ours),
    ledger.are_replays_of(b, their_invoices, theirs)
  require has_no_repeats(ours), has_no_repeats(theirs), agree_through(ours, theirs, period.last)
  require ledger.agree_where_shared(our_invoices, their_invoices)
  claim are_matched(a, b, period)

  prove every history in a {
    history.is_in_date_order()
      and (not is_active(history, period)
        or any other in b { other.invoice.id == history.invoice.id })
  } by {
    ledger.has_its_own_entries(history, our_invoices, ours)
  }

  prove every other in b { other.is_in_date_order() } by {
    ledger.has_its_own_entries(other, their_invoices, theirs)
  }

  prove every history in a {
    every other in b {
      if other.invoice.id == history.invoice.id { history.matches_through(other, period.last) }
    }
  } by {
    ledger.the_past_stays_as_it_was(
      history, other, our_invoices, their_invoices, ours, theirs, period.last,
    )
  }
}

proof fn lists_just_the_period(report: Report, histories: [History], period: Period) {
  require is_report_of(report, histories, period)
  claim every posting in report.postings {
    period.first <= posting.entry.date <= period.last and any history in histories {
      any own in history.postings { identical(own, posting) }
    }
  }

  claim every history in histories {
    every own in history.postings {
      if period.first <= own.entry.date <= period.last {
        any posting in report.postings { identical(own, posting) }
      }
    }
  }

  permutation_has_same_items(
    report.postings,
    ledger.all_postings(histories)
      .filter(posting => period.first <= posting.entry.date <= period.last),
  )
}

proof fn posting_is_matched(posting: Posting, a: [History], b: [History], period: Period) {
  require are_matched(a, b, period), period.first <= posting.entry.date <= period.last
  require any history in a {
    any own in history.postings { identical(own, posting) }
  }

  claim any other in b {
    any own in other.postings { identical(own.unnumbered(), posting.unnumbered()) }
  }

  prove every history in a {
    every i, own in history.postings {
      own.entry.date > period.last or i < history.count_through(period.last)
    }
  } by {
    ledger.counted_come_first(history, period.last)
  }
}

proof fn postings_are_kept(
  filed: Report,
  again: Report,
  a: [History],
  b: [History],
  period: Period,
) {
  require is_report_of(filed, a, period), is_report_of(again, b, period), are_matched(a, b, period)
  claim every x in unnumbered(filed.postings) {
    any y in unnumbered(again.postings) { identical(x, y) }
  }

  lists_just_the_period(filed, a, period)
  lists_just_the_period(again, b, period)
  prove every posting in filed.postings {
    any other in again.postings { identical(other.unnumbered(), posting.unnumbered()) }
  } by {
    posting_is_matched(posting, a, b, period)
  }
}

proof fn no_postings_tie(report: Report, histories: [History], entries: [Entry], period: Period) {
  require is_report_of(report, histories, period), has_no_repeats(entries)
  require is_permutation(ledger.all_postings(histories).map(posting => posting.entry), entries)
  claim unnumbered(report.postings).strictly_sorted((x, y) => is_listed_before(x, y))

  every_one = ledger.all_postings(histories)
  listed = every_one.filter(posting => period.first <= posting.entry.date <= period.last)
  prove every_one.all_distinct(posting => posting.entry.identity())
  prove listed.all_distinct(posting => posting.entry.identity())
  prove every j in 0..report.postings.size {
    every i in 0..j { is_listed_before(report.postings[i], report.postings[j]) }
  }
}

proof fn same_postings_same_totals(filed: Report, again: Report) {
  require are_totals_of(filed.totals, filed.postings), are_totals_of(again.totals, again.postings)
  require identical(unnumbered(filed.postings), unnumbered(again.postings))
  claim filed.totals == again.totals

  prove every i, posting in filed.postings { identical(posting.shares, again.postings[i].shares) }

  prove every rate: Rate { filed.totals.get(rate) == again.totals.get(rate) }
}

proof fn same_past_same_start(history: History, other: History, period: Period) {
  require history.is_in_date_order(), other.is_in_date_order(), other.invoice == history.invoice
  require history.matches_through(other, period.last)
  claim is_listed(other, period) == is_listed(history, period)
  claim history.count_before(period.first) == other.count_before(period.first)

  ledger.counted_come_first(history, period.first)
  ledger.counted_come_first(other, period.first)
  ledger.counted_come_first(history, period.last)
  ledger.counted_come_first(other, period.last)
  prove every i in 0..history.count_through(period.last) {
    history.postings[i].entry.date == other.postings[i].entry.date
  }

  start = min(history.count_before(period.first), other.count_before(period.first))
  prove if start < history.count_through(period.last) {
    history.postings[start].entry.date >= period.first
      and other.postings[start].entry.date >= period.first
  }
}

proof fn same_past_same_standing(
  x: Standing,
  y: Standing,
  history: History,
  other: History,
  period: Period,
) {
  require is_standing_of(x, history, period), is_standing_of(y, other, period)
  require other.invoice.id == history.invoice.id, history.matches_through(other, period.last)
  require history.count_before(period.first) == other.count_before(period.first)
  claim identical(x, y)

  start = history.count_before(period.first)
  end = history.count_through(period.last)
  prove start <= end
}

proof fn standings_are_kept(
  filed: [Standing],
  again: [Standing],
  a: [History],
  b: [History],
  our_invoices: Map<Text, Invoice>,
  their_invoices: Map<Text, Invoice>,
  ours: [Entry],
  theirs: [Entry],
  period: Period,
) {
  require ledger.are_replays_of(a, our_invoices, ours),
    ledger.are_replays_of(b, their_invoices, theirs)
  require are_standings_of(filed, a, period), are_standings_of(again, b, period)
  require has_no_repeats(ours), has_no_repeats(theirs), agree_through(ours, theirs, period.last)
  require ledger.agree_where_shared(our_invoices, their_invoices)
  claim keeps_rows(filed, again, their_invoices)

  prove every x in filed {
    if their_invoices.has(x.invoice) {
      any y in again { identical(x, y) }
    }
  } by {
    if a.first_where(history => is_listed(history, period) and is_standing_of(x, history, period))
        is some(history) {
      prove x.invoice == history.invoice.id
      if b.first_where(other => other.invoice.id == history.invoice.id) is some(other) {
        ledger.has_its_own_entries(history, our_invoices, ours)
        ledger.has_its_own_entries(other, their_invoices, theirs)
        ledger.the_past_stays_as_it_was(
          history, other, our_invoices, their_invoices, ours, theirs, period.last,
        )
        same_past_same_start(history, other, period)
        prove any y in again { is_standing_of(y, other, period) }
        prove every y in again {
          if is_standing_of(y, other, period) { identical(x, y) }
        } by {
          same_past_same_standing(x, y, history, other, period)
        }
      }
    }
  }
}

// An invoice that's listed is in the other books too, by its date or by one of its entries.
proof fn listed_invoice_is_shared(
  history: History,
  b: [History],
  our_invoices: Map<Text, Invoice>,
  their_invoices: Map<Text, Invoice>,
  ours: [Entry],
  theirs: [Entry],
  period: Period,
) {
  require ledger.is_replay_of(history, our_invoices, ours), is_listed(history, period)
  require ledger.are_replays_of(b, their_invoices, theirs)
  require ledger.is_covered_through(ours, theirs, period.last)
  require ledger.are_kept_through(our_invoices, their_invoices, period.last)
  claim their_invoices.has(history.invoice.id)

  prove has_begun(history, period)

  if history.invoice.date <= period.last { return }
  ledger.has_its_own_entries(history, our_invoices, ours)
  prove history.postings[0].entry.date <= period.last
  prove any entry in theirs { entry.invoice == history.invoice.id }
}

proof fn same_entries_same_standings(
  filed: [Standing],
  again: [Standing],
  a: [History],
  b: [History],
  our_invoices: Map<Text, Invoice>,
  their_invoices: Map<Text, Invoice>,
  ours: [Entry],
  theirs: [Entry],
  period: Period,
) {
  require ledger.are_replays_of(a, our_invoices, ours),
    ledger.are_replays_of(b, their_invoices, theirs)
  require are_standings_of(filed, a, period), are_standings_of(again, b, period)
  require has_no_repeats(ours), has_no_repeats(theirs), agree_through(ours, theirs, period.last)
  require ledger.agree_where_shared(our_invoices, their_invoices)
  require filed.strictly_sorted((x, y) => x.invoice < y.invoice)
  require again.strictly_sorted((x, y) => x.invoice < y.invoice)

  spec are_same_invoices = ledger.are_kept_through(our_invoices, their_invoices, period.last)
    and ledger.are_kept_through(their_invoices, our_invoices, period.last)
  claim keeps_rows(filed, again, their_invoices) and keeps_rows(again, filed, our_invoices)
  claim if are_same_invoices { identical(filed, again) }

  standings_are_kept(filed, again, a, b, our_invoices, their_invoices, ours, theirs, period)
  standings_are_kept(again, filed, b, a, their_invoices, our_invoices, theirs, ours, period)
  if not are_same_invoices { return }

  prove every history in a {
    if is_listed(history, period) { their_invoices.has(history.invoice.id) }
  } by {
    listed_invoice_is_shared(history, b, our_invoices, their_invoices, ours, theirs, period)
  }

  prove every history in b {
    if is_listed(history, period) { our_invoices.has(history.invoice.id) }
  } by {
    listed_invoice_is_shared(history, a, their_invoices, our_invoices, theirs, ours, period)
  }

  same_members_sorted(filed, again, (x, y) => x.invoice < y.invoice)
}

proof fn same_entries_same_return(
  filed: Report,
  again: Report,
  a: [History],
  b: [History],
  our_invoices: Map<Text, Invoice>,
  their_invoices: Map<Text, Invoice>,
  ours: [Entry],
  theirs: [Entry],
  period: Period,
) {
  require ledger.are_replays_of(a, our_invoices, ours),
    ledger.are_replays_of(b, their_invoices, theirs)
  require is_report_of(filed, a, period), is_report_of(again, b, period)
  require has_no_repeats(ours), has_no_repeats(theirs), agree_through(ours, theirs, period.last)
  require ledger.agree_where_shared(our_invoices, their_invoices)
  claim is_same_return(filed, again)

  histories_match(a, b, our_invoices, their_invoices, ours, theirs, period)
  histories_match(b, a, their_invoices, our_invoices, theirs, ours, period)

  postings_are_kept(filed, again, a, b, period)
  postings_are_kept(again, filed, b, a, period)

  // Both list the same postings, and there's only one order to list them in.
  no_postings_tie(filed, a, ours, period)
  no_postings_tie(again, b, theirs, period)
  same_members_sorted(
    unnumbered(filed.postings),
    unnumbered(again.postings),
    (x, y) => is_listed_before(x, y),
  )
  same_postings_same_totals(filed, again)
}

proof fn same_entries_same_slips(
  filed: Report,
  again: Report,
  our_invoices: Map<Text, Invoice>,
  their_invoices: Map<Text, Invoice>,
  ours: [Entry],
  theirs: [Entry],
  period: Period,
) {
  require agree_through(ours, theirs, period.last)
  require ledger.agree_where_shared(our_invoices, their_invoices)
  require every entry in ours { our_invoices.has(entry.invoice) }
  require every entry in theirs { their_invoices.has(entry.invoice) }
  require is_same_return(filed, again)
  require is_permutation(
    filed.postings.map(posting => posting.entry),
    ours.filter(entry => period.first <= entry.date <= period.last),
  )
  require is_permutation(
    again.postings.map(posting => posting.entry),
    theirs.filter(entry => period.first <= entry.date <= period.last),
  )
  claim every slip: Slip {
    slips.needs_a_flag(slip, our_invoices, ours, period)
      == slips.needs_a_flag(slip, their_invoices, theirs, period)
  }

  prove every likeness: slips.Likeness {
    slips.count_like(likeness, ours, period) == slips.count_like(likeness, theirs, period)
  } by {
    // Each count is that of a report's postings, and the two reports have the same ones.
    listed_ones_are_counted(filed.postings, ours, likeness, period)
    listed_ones_are_counted(again.postings, theirs, likeness, period)
  }
}

proof fn listed_ones_are_counted(
  postings: [Posting],
  entries: [Entry],
  likeness: slips.Likeness,
  period: Period,
) {
  require is_permutation(
    postings.map(posting => posting.entry),
    entries.filter(entry => period.first <= entry.date <= period.last),
  )
  claim slips.count_like(likeness, entries, period)
    == slips.count_like(likeness, unnumbered(postings).map(posting => posting.entry), period)

  listed = postings.map(posting => posting.entry)
  prove slips.count_like(likeness, listed, period)
    == slips.count_like(likeness, unnumbered(postings).map(posting => posting.entry), period)
}
