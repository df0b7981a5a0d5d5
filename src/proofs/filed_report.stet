// Lemmas for the claim in theorems/filed_report.stet.
part of report

// Two histories of one invoice that begin with the same entries begin with the same figures.
proof fn same_entries_same_figures(a: History, b: History, count: Int) {
  require identical(a.invoice, b.invoice), 0 <= count <= a.postings.size, count <= b.postings.size
  require every i in 0..count {
    identical(without_line(a.postings[i].entry), without_line(b.postings[i].entry))
  }

  decreases count
  claim every i in 0..=count { identical(a.balances[i], b.balances[i]) }
  claim every i in 0..count {
    identical(unnumbered(a.postings[i]), unnumbered(b.postings[i]))
  }

  if count == 0 {
    prove ledger.is_balance(a.balances[0], a.invoice, [])
      and ledger.is_balance(b.balances[0], a.invoice, [])
    prove identical(a.balances[0].billed, b.balances[0].billed)
    prove identical(a.balances[0].paid, b.balances[0].paid)
    prove identical(a.balances[0].credited, b.balances[0].credited)
    prove identical(a.balances[0].unpaid, b.balances[0].unpaid)
    return
  }

  same_entries_same_figures(a, b, count - 1)
  ours = a.postings[count - 1]
  theirs = b.postings[count - 1]
  prove identical(without_line(ours.entry), without_line(theirs.entry))
  prove identical(ledger.effect_of(ours), ledger.effect_of(theirs))
  prove every at, share in ours.shares { identical(share, theirs.shares[at]) }
}

spec fn entries_through(history: History, day: time.Date) -> [Entry] {
  history.postings[..history.count_through(day)].map(posting => without_line(posting.entry))
}

// A history has each of its invoice's entries, and no other.
proof fn has_its_own_entries(history: History, invoices: Map<Text, Invoice>, entries: [Entry]) {
  require ledger.is_replay_of(history, invoices, entries)
  claim history.is_in_date_order()
  claim every posting in history.postings {
    posting.entry.invoice == history.invoice.id
      and any entry in entries { identical(entry, posting.entry) }
  }

  claim every entry in entries {
    entry.invoice != history.invoice.id
      or any posting in history.postings { identical(entry, posting.entry) }
  }
}

// Without repeats, no two of an invoice's entries tie.
proof fn no_entries_tie(
  history: History,
  invoices: Map<Text, Invoice>,
  entries: [Entry],
  day: time.Date,
) {
  require ledger.is_replay_of(history, invoices, entries), has_no_repeats(entries)
  claim entries_through(history, day).strictly_sorted((x, y) => comes_before(x, y))

  own = entries.filter(entry => entry.invoice == history.invoice.id)
  posted = history.postings.map(posting => posting.entry)
  prove has_no_repeats(own)
  permutation_distinct(posted, own, entry => entry.identity())
  has_its_own_entries(history, invoices, entries)
  prove every j in 0..posted.size {
    every i in 0..j { comes_before(posted[i], posted[j]) }
  }
}

proof fn covered_entries_are_posted(
  a: History,
  b: History,
  our_invoices: Map<Text, Invoice>,
  their_invoices: Map<Text, Invoice>,
  ours: [Entry],
  theirs: [Entry],
  day: time.Date,
) {
  require ledger.is_replay_of(a, our_invoices, ours),
    ledger.is_replay_of(b, their_invoices, theirs),
    a.invoice.id == b.invoice.id
  require is_covered_through(ours, theirs, day)
  claim every x in entries_through(a, day) {
    any y in entries_through(b, day) { identical(x, y) }
  }

  has_its_own_entries(a, our_invoices, ours)
  has_its_own_entries(b, their_invoices, theirs)
  ledger.counted_come_first(a, day)
  ledger.counted_come_first(b, day)
  prove every i in 0..a.count_through(day) {
    any j in 0..b.count_through(day) {
      identical(without_line(a.postings[i].entry), without_line(b.postings[j].entry))
    }
  }

  prove every j in 0..b.count_through(day) {
    identical(entries_through(b, day)[j], without_line(b.postings[j].entry))
  }
}

// Whether the two histories have the same postings and balances up to the end of `day`.
spec fn match_through(history: History, other: History, day: time.Date) -> Bool {
  count = history.count_through(day)
  other.count_through(day) == count
    and (every i in 0..=count { identical(history.balances[i], other.balances[i]) })
    and every i in 0..count {
      identical(unnumbered(history.postings[i]), unnumbered(other.postings[i]))
    }
}

// An invoice's history up to a day doesn't depend on later entries, or on the order of the rows.
proof fn the_past_stays_as_it_was(
  a: History,
  b: History,
  our_invoices: Map<Text, Invoice>,
  their_invoices: Map<Text, Invoice>,
  ours: [Entry],
  theirs: [Entry],
  day: time.Date,
) {
  require ledger.is_replay_of(a, our_invoices, ours),
    ledger.is_replay_of(b, their_invoices, theirs),
    a.invoice.id == b.invoice.id
  require has_no_repeats(ours), has_no_repeats(theirs), agree_through(ours, theirs, day)
  require agree_where_shared(our_invoices, their_invoices)
  claim match_through(a, b, day)

  // Both took the same entries, and there's only one order to take them in.
  no_entries_tie(a, our_invoices, ours, day)
  no_entries_tie(b, their_invoices, theirs, day)
  covered_entries_are_posted(a, b, our_invoices, their_invoices, ours, theirs, day)
  covered_entries_are_posted(b, a, their_invoices, our_invoices, theirs, ours, day)
  same_members_sorted(
    entries_through(a, day),
    entries_through(b, day),
    (x, y) => comes_before(x, y),
  )

  same_entries_same_figures(a, b, a.count_through(day))
}

spec fn all_unnumbered(postings: [Posting]) -> [Posting] {
  postings.map(posting => unnumbered(posting))
}

// Whether each history with a posting in the period has one in `others` that matches it until then.
spec fn are_matched(histories: [History], others: [History], period: Period) -> Bool {
  every history in histories {
    history.is_in_date_order()
      and (not is_active(history, period) or any other in others {
        other.is_in_date_order()
          and other.invoice.id == history.invoice.id
          and match_through(history, other, period.last)
      })
  }
}

proof fn histories_match(
  a: [History],
  b: [History],
  our_invoices: Map<Text, Invoice>,
  their_invoices: Map<Text, Invoice>,
  ours: [Entry],
  theirs: [Entry],
  period: Period,
) {
  require ledger.are_replays_of(a, our_invoices, ours),
    ledger.are_replays_of(b, their_invoices, theirs)
  require has_no_repeats(ours), has_no_repeats(theirs), agree_through(ours, theirs, period.last)
  require agree_where_shared(our_invoices, their_invoices)
  claim are_matched(a, b, period)

  prove every history in a {
    history.is_in_date_order()
      and (not is_active(history, period)
        or any other in b { other.invoice.id == history.invoice.id })
  } by {
    has_its_own_entries(history, our_invoices, ours)
  }

  prove every other in b { other.is_in_date_order() } by {
    has_its_own_entries(other, their_invoices, theirs)
  }

  prove every history in a {
    every other in b {
      if other.invoice.id == history.invoice.id { match_through(history, other, period.last) }
    }
  } by {
    the_past_stays_as_it_was(
      history, other, our_invoices, their_invoices, ours, theirs, period.last,
    )
  }
}

proof fn lists_just_the_period(report: Report, histories: [History], period: Period) {
  require is_report_of(report, histories, period)
  claim every posting in report.postings {
    period.first <= posting.entry.date <= period.last and any history in histories {
      any own in history.postings { identical(own, posting) }
    }
  }

  claim every history in histories {
    every own in history.postings {
      if period.first <= own.entry.date <= period.last {
        any posting in report.postings { identical(own, posting) }
      }
    }
  }

  permutation_has_same_items(
    report.postings,
    ledger.all_postings(histories)
      .filter(posting => period.first <= posting.entry.date <= period.last),
  )
}

proof fn posting_is_matched(posting: Posting, a: [History], b: [History], period: Period) {
  require are_matched(a, b, period), period.first <= posting.entry.date <= period.last
  require any history in a {
    any own in history.postings { identical(own, posting) }
  }

  claim any other in b {
    any own in other.postings { identical(unnumbered(own), unnumbered(posting)) }
  }

  prove every history in a {
    every i, own in history.postings {
      own.entry.date > period.last or i < history.count_through(period.last)
    }
  } by {
    ledger.counted_come_first(history, period.last)
  }
}

proof fn postings_are_kept(
  filed: Report,
  again: Report,
  a: [History],
  b: [History],
  period: Period,
) {
  require is_report_of(filed, a, period), is_report_of(again, b, period), are_matched(a, b, period)
  claim every x in all_unnumbered(filed.postings) {
    any y in all_unnumbered(again.postings) { identical(x, y) }
  }

  lists_just_the_period(filed, a, period)
  lists_just_the_period(again, b, period)
  prove every posting in filed.postings {
    any other in again.postings { identical(unnumbered(other), unnumbered(posting)) }
  } by {
    posting_is_matched(posting, a, b, period)
  }
}

proof fn no_postings_tie(report: Report, histories: [History], entries: [Entry], period: Period) {
  require is_report_of(report, histories, period), has_no_repeats(entries)
  require is_permutation(ledger.all_postings(histories).map(posting => posting.entry), entries)
  claim all_unnumbered(report.postings).strictly_sorted((x, y) => is_listed_before(x, y))

  every_one = ledger.all_postings(histories)
  listed = every_one.filter(posting => period.first <= posting.entry.date <= period.last)
  prove every_one.all_distinct(posting => posting.entry.identity())
  prove listed.all_distinct(posting => posting.entry.identity())
  prove every j in 0..report.postings.size {
    every i in 0..j { is_listed_before(report.postings[i], report.postings[j]) }
  }
}

proof fn same_postings_same_totals(filed: Report, again: Report) {
  require are_totals_of(filed.totals, filed.postings), are_totals_of(again.totals, again.postings)
  require identical(all_unnumbered(filed.postings), all_unnumbered(again.postings))
  claim filed.totals == again.totals

  prove every i, posting in filed.postings { identical(posting.shares, again.postings[i].shares) }

  prove every rate: Rate { filed.totals.get(rate) == again.totals.get(rate) }
}

proof fn same_past_same_start(history: History, other: History, period: Period) {
  require history.is_in_date_order(), other.is_in_date_order(), other.invoice == history.invoice
  require match_through(history, other, period.last)
  claim is_listed(other, period) == is_listed(history, period)
  claim history.count_before(period.first) == other.count_before(period.first)

  ledger.counted_come_first(history, period.first)
  ledger.counted_come_first(other, period.first)
  ledger.counted_come_first(history, period.last)
  ledger.counted_come_first(other, period.last)
  prove every i in 0..history.count_through(period.last) {
    history.postings[i].entry.date == other.postings[i].entry.date
  }

  start = min(history.count_before(period.first), other.count_before(period.first))
  prove if start < history.count_through(period.last) {
    history.postings[start].entry.date >= period.first
      and other.postings[start].entry.date >= period.first
  }
}

proof fn same_past_same_standing(
  x: Standing,
  y: Standing,
  history: History,
  other: History,
  period: Period,
) {
  require is_standing_of(x, history, period), is_standing_of(y, other, period)
  require other.invoice.id == history.invoice.id, match_through(history, other, period.last)
  require history.count_before(period.first) == other.count_before(period.first)
  claim identical(x, y)

  start = history.count_before(period.first)
  end = history.count_through(period.last)
  prove start <= end
}

proof fn standings_are_kept(
  filed: [Standing],
  again: [Standing],
  a: [History],
  b: [History],
  our_invoices: Map<Text, Invoice>,
  their_invoices: Map<Text, Invoice>,
  ours: [Entry],
  theirs: [Entry],
  period: Period,
) {
  require ledger.are_replays_of(a, our_invoices, ours),
    ledger.are_replays_of(b, their_invoices, theirs)
  require are_standings_of(filed, a, period), are_standings_of(again, b, period)
  require has_no_repeats(ours), has_no_repeats(theirs), agree_through(ours, theirs, period.last)
  require agree_where_shared(our_invoices, their_invoices)
  claim keeps_rows(filed, again, their_invoices)

  prove every x in filed {
    if their_invoices.has(x.invoice) {
      any y in again { identical(x, y) }
    }
  } by {
    if a.first_where(history => is_listed(history, period) and is_standing_of(x, history, period))
        is some(history) {
      prove x.invoice == history.invoice.id
      if b.first_where(other => other.invoice.id == history.invoice.id) is some(other) {
        has_its_own_entries(history, our_invoices, ours)
        has_its_own_entries(other, their_invoices, theirs)
        the_past_stays_as_it_was(
          history, other, our_invoices, their_invoices, ours, theirs, period.last,
        )
        same_past_same_start(history, other, period)
        prove any y in again { is_standing_of(y, other, period) }
        prove every y in again {
          if is_standing_of(y, other, period) { identical(x, y) }
        } by {
          same_past_same_standing(x, y, history, other, period)
        }
      }
    }
  }
}

// An invoice that's listed is in the other books too, by its date or by one of its entries.
proof fn listed_invoice_is_shared(
  history: History,
  b: [History],
  our_invoices: Map<Text, Invoice>,
  their_invoices: Map<Text, Invoice>,
  ours: [Entry],
  theirs: [Entry],
  period: Period,
) {
  require ledger.is_replay_of(history, our_invoices, ours), is_listed(history, period)
  require ledger.are_replays_of(b, their_invoices, theirs)
  require is_covered_through(ours, theirs, period.last)
  require are_kept_through(our_invoices, their_invoices, period.last)
  claim their_invoices.has(history.invoice.id)

  prove has_begun(history, period)

  if history.invoice.date <= period.last { return }
  has_its_own_entries(history, our_invoices, ours)
  prove history.postings[0].entry.date <= period.last
  prove any entry in theirs { entry.invoice == history.invoice.id }
}

proof fn same_entries_same_standings(
  filed: [Standing],
  again: [Standing],
  a: [History],
  b: [History],
  our_invoices: Map<Text, Invoice>,
  their_invoices: Map<Text, Invoice>,
  ours: [Entry],
  theirs: [Entry],
  period: Period,
) {
  require ledger.are_replays_of(a, our_invoices, ours),
    ledger.are_replays_of(b, their_invoices, theirs)
  require are_standings_of(filed, a, period), are_standings_of(again, b, period)
  require has_no_repeats(ours), has_no_repeats(theirs), agree_through(ours, theirs, period.last)
  require agree_where_shared(our_invoices, their_invoices)
  require filed.strictly_sorted((x, y) => x.invoice < y.invoice)
  require again.strictly_sorted((x, y) => x.invoice < y.invoice)

  spec are_same_invoices = are_kept_through(our_invoices, their_invoices, period.last)
    and are_kept_through(their_invoices, our_invoices, period.last)
  claim keeps_rows(filed, again, their_invoices) and keeps_rows(again, filed, our_invoices)
  claim if are_same_invoices { identical(filed, again) }

  standings_are_kept(filed, again, a, b, our_invoices, their_invoices, ours, theirs, period)
  standings_are_kept(again, filed, b, a, their_invoices, our_invoices, theirs, ours, period)
  if not are_same_invoices { return }

  prove every history in a {
    if is_listed(history, period) { their_invoices.has(history.invoice.id) }
  } by {
    listed_invoice_is_shared(history, b, our_invoices, their_invoices, ours, theirs, period)
  }

  prove every history in b {
    if is_listed(history, period) { our_invoices.has(history.invoice.id) }
  } by {
    listed_invoice_is_shared(history, a, their_invoices, our_invoices, theirs, ours, period)
  }

  same_members_sorted(filed, again, (x, y) => x.invoice < y.invoice)
}

proof fn same_entries_same_return(
  filed: Report,
  again: Report,
  a: [History],
  b: [History],
  our_invoices: Map<Text, Invoice>,
  their_invoices: Map<Text, Invoice>,
  ours: [Entry],
  theirs: [Entry],
  period: Period,
) {
  require ledger.are_replays_of(a, our_invoices, ours),
    ledger.are_replays_of(b, their_invoices, theirs)
  require is_report_of(filed, a, period), is_report_of(again, b, period)
  require has_no_repeats(ours), has_no_repeats(theirs), agree_through(ours, theirs, period.last)
  require agree_where_shared(our_invoices, their_invoices)
  claim is_same_return(filed, again)

  histories_match(a, b, our_invoices, their_invoices, ours, theirs, period)
  histories_match(b, a, their_invoices, our_invoices, theirs, ours, period)

  postings_are_kept(filed, again, a, b, period)
  postings_are_kept(again, filed, b, a, period)

  // Both list the same postings, and there's only one order to list them in.
  no_postings_tie(filed, a, ours, period)
  no_postings_tie(again, b, theirs, period)
  same_members_sorted(
    all_unnumbered(filed.postings),
    all_unnumbered(again.postings),
    (x, y) => is_listed_before(x, y),
  )
  same_postings_same_totals(filed, again)
}

proof fn same_entries_same_slips(
  filed: Report,
  again: Report,
  our_invoices: Map<Text, Invoice>,
  their_invoices: Map<Text, Invoice>,
  ours: [Entry],
  theirs: [Entry],
  period: Period,
) {
  require agree_through(ours, theirs, period.last)
  require agree_where_shared(our_invoices, their_invoices)
  require every entry in ours { our_invoices.has(entry.invoice) }
  require every entry in theirs { their_invoices.has(entry.invoice) }
  require is_same_return(filed, again)
  require is_permutation(
    filed.postings.map(posting => posting.entry),
    ours.filter(entry => period.first <= entry.date <= period.last),
  )
  require is_permutation(
    again.postings.map(posting => posting.entry),
    theirs.filter(entry => period.first <= entry.date <= period.last),
  )
  claim every slip: Slip {
    slips.needs_a_flag(slip, our_invoices, ours, period)
      == slips.needs_a_flag(slip, their_invoices, theirs, period)
  }

  prove every likeness: slips.Likeness {
    slips.count_like(likeness, ours, period) == slips.count_like(likeness, theirs, period)
  } by {
    // Each count is that of a report's postings, and the two reports have the same ones.
    listed_ones_are_counted(filed.postings, ours, likeness, period)
    listed_ones_are_counted(again.postings, theirs, likeness, period)
  }
}

proof fn listed_ones_are_counted(
  postings: [Posting],
  entries: [Entry],
  likeness: slips.Likeness,
  period: Period,
) {
  require is_permutation(
    postings.map(posting => posting.entry),
    entries.filter(entry => period.first <= entry.date <= period.last),
  )
  claim slips.count_like(likeness, entries, period)
    == slips.count_like(likeness, all_unnumbered(postings).map(posting => posting.entry), period)

  listed = postings.map(posting => posting.entry)
  prove slips.count_like(likeness, listed, period)
    == slips.count_like(likeness, all_unnumbered(postings).map(posting => posting.entry), period)
}
