// Lemmas for the claim in theorems/filed_report.stet. What they require of the two runs is the same
// either way around, so a lemma that goes from `filed` to `rerun` is also used with them swapped.
part of report

// One run of the command: what it was given, and what it made of that.
spec data Run {
  invoices: Map<Text, Invoice>,
  entries: List<Entry>,
  histories: List<History>,
  report: Report,
}

// What `build` requires and claims, as far as these lemmas need it.
spec fn Run.is_for(self, period: Period) -> Bool {
  has_no_repeats(@entries)
    and ledger.are_replays_of(@histories, @invoices, @entries)
    and is_report_of(@report, @histories, period)
}

spec fn Run.has(self, history: History) -> Bool {
  ledger.is_replay_of(history, @invoices, @entries)
}

// Whether both runs are for the period, on books that agree up to its end.
spec fn have_same_past(filed: Run, rerun: Run, period: Period) -> Bool {
  filed.is_for(period)
    and rerun.is_for(period)
    and agree_through(filed.entries, rerun.entries, period.last)
    and agree_where_shared(filed.invoices, rerun.invoices)
}

proof fn invoices_are_known(run: Run, period: Period) {
  require run.is_for(period)
  claim every entry in run.entries { run.invoices.has(entry.invoice) }
}

// ---- One invoice's history ----

spec fn entries_through(history: History, day: time.Date) -> [Entry] {
  history.postings[..history.count_through(day)].map(posting => without_line(posting.entry))
}

// Whether the two histories have the same postings and balances up to the end of `day`.
spec fn match_through(filed: History, rerun: History, day: time.Date) -> Bool {
  count = filed.count_through(day)
  rerun.count_through(day) == count
    and (every i in 0..=count { identical(filed.balances[i], rerun.balances[i]) })
    and every i in 0..count {
      identical(unnumbered(filed.postings[i]), unnumbered(rerun.postings[i]))
    }
}

// Two histories of one invoice that begin with the same entries begin with the same figures.
proof fn same_entries_same_figures(filed: History, rerun: History, count: Int) {
  require identical(filed.invoice, rerun.invoice)
  require 0 <= count <= filed.postings.size, count <= rerun.postings.size
  require every i in 0..count {
    identical(without_line(filed.postings[i].entry), without_line(rerun.postings[i].entry))
  }

  decreases count
  claim every i in 0..=count { identical(filed.balances[i], rerun.balances[i]) }
  claim every i in 0..count {
    identical(unnumbered(filed.postings[i]), unnumbered(rerun.postings[i]))
  }

  if count == 0 {
    prove ledger.is_balance(filed.balances[0], filed.invoice, [])
      and ledger.is_balance(rerun.balances[0], filed.invoice, [])
    prove identical(filed.balances[0].billed, rerun.balances[0].billed)
    prove identical(filed.balances[0].paid, rerun.balances[0].paid)
    prove identical(filed.balances[0].credited, rerun.balances[0].credited)
    prove identical(filed.balances[0].unpaid, rerun.balances[0].unpaid)
    return
  }

  same_entries_same_figures(filed, rerun, count - 1)
  filed_last = filed.postings[count - 1]
  rerun_last = rerun.postings[count - 1]
  prove identical(without_line(filed_last.entry), without_line(rerun_last.entry))
  prove identical(ledger.effect_of(filed_last), ledger.effect_of(rerun_last))
  prove every at, share in filed_last.shares { identical(share, rerun_last.shares[at]) }
}

// A history has each of its invoice's entries, and no other.
proof fn has_its_own_entries(run: Run, history: History) {
  require run.has(history)
  claim history.is_in_date_order()
  claim every posting in history.postings {
    posting.entry.invoice == history.invoice.id
      and any entry in run.entries { identical(entry, posting.entry) }
  }

  claim every entry in run.entries {
    entry.invoice != history.invoice.id
      or any posting in history.postings { identical(entry, posting.entry) }
  }
}

// Without repeats, no two of an invoice's entries tie.
proof fn no_entries_tie(run: Run, history: History, day: time.Date) {
  require run.has(history), has_no_repeats(run.entries)
  claim entries_through(history, day).strictly_sorted((x, y) => comes_before(x, y))

  own = run.entries.filter(entry => entry.invoice == history.invoice.id)
  posted = history.postings.map(posting => posting.entry)
  prove has_no_repeats(own)
  permutation_distinct(posted, own, entry => entry.identity())
  has_its_own_entries(run, history)
  prove every j in 0..posted.size {
    every i in 0..j { comes_before(posted[i], posted[j]) }
  }
}

proof fn entries_are_kept(
  filed: Run,
  rerun: Run,
  filed_history: History,
  rerun_history: History,
  day: time.Date,
) {
  require is_covered_through(filed.entries, rerun.entries, day)
  require filed.has(filed_history), rerun.has(rerun_history)
  require filed_history.invoice.id == rerun_history.invoice.id
  claim every x in entries_through(filed_history, day) {
    any y in entries_through(rerun_history, day) { identical(x, y) }
  }

  has_its_own_entries(filed, filed_history)
  has_its_own_entries(rerun, rerun_history)
  ledger.counted_come_first(filed_history, day)
  ledger.counted_come_first(rerun_history, day)
  prove every i in 0..filed_history.count_through(day) {
    any j in 0..rerun_history.count_through(day) {
      identical(
        without_line(filed_history.postings[i].entry),
        without_line(rerun_history.postings[j].entry),
      )
    }
  }

  prove every j in 0..rerun_history.count_through(day) {
    identical(entries_through(rerun_history, day)[j], without_line(rerun_history.postings[j].entry))
  }
}

// An invoice's history up to the period's end doesn't depend on later entries, or on the order of
// the rows.
proof fn same_history(
  filed: Run,
  rerun: Run,
  filed_history: History,
  rerun_history: History,
  period: Period,
) {
  require have_same_past(filed, rerun, period), filed.has(filed_history), rerun.has(rerun_history)
  require filed_history.invoice.id == rerun_history.invoice.id
  claim match_through(filed_history, rerun_history, period.last)

  // Both took the same entries, and there's only one order to take them in.
  no_entries_tie(filed, filed_history, period.last)
  no_entries_tie(rerun, rerun_history, period.last)
  entries_are_kept(filed, rerun, filed_history, rerun_history, period.last)
  entries_are_kept(rerun, filed, rerun_history, filed_history, period.last)
  same_members_sorted(
    entries_through(filed_history, period.last),
    entries_through(rerun_history, period.last),
    (x, y) => comes_before(x, y),
  )

  same_entries_same_figures(filed_history, rerun_history, filed_history.count_through(period.last))
}

// ---- The postings and the totals ----

// Whether each filed history with a posting in the period has a rerun one that matches until then.
spec fn are_matched(filed: [History], rerun: [History], period: Period) -> Bool {
  every history in filed {
    history.is_in_date_order()
      and (not is_active(history, period) or any other in rerun {
        other.is_in_date_order()
          and other.invoice.id == history.invoice.id
          and match_through(history, other, period.last)
      })
  }
}

proof fn histories_match(filed: Run, rerun: Run, period: Period) {
  require have_same_past(filed, rerun, period)
  claim are_matched(filed.histories, rerun.histories, period)

  prove every history in filed.histories {
    history.is_in_date_order()
      and (not is_active(history, period)
        or any other in rerun.histories { other.invoice.id == history.invoice.id })
  } by {
    has_its_own_entries(filed, history)
  }

  prove every history in rerun.histories { history.is_in_date_order() } by {
    has_its_own_entries(rerun, history)
  }

  prove every filed_history in filed.histories {
    every rerun_history in rerun.histories {
      if rerun_history.invoice.id == filed_history.invoice.id {
        match_through(filed_history, rerun_history, period.last)
      }
    }
  } by {
    same_history(filed, rerun, filed_history, rerun_history, period)
  }
}

proof fn lists_just_the_period(run: Run, period: Period) {
  require is_report_of(run.report, run.histories, period)
  claim every posting in run.report.postings {
    period.first <= posting.entry.date <= period.last and any history in run.histories {
      any own in history.postings { identical(own, posting) }
    }
  }

  claim every history in run.histories {
    every own in history.postings {
      if period.first <= own.entry.date <= period.last {
        any posting in run.report.postings { identical(own, posting) }
      }
    }
  }

  permutation_has_same_items(run.report.postings, postings_in(run.histories, period))
}

proof fn posting_is_matched(filed: [History], rerun: [History], posting: Posting, period: Period) {
  require are_matched(filed, rerun, period), period.first <= posting.entry.date <= period.last
  require any history in filed {
    any own in history.postings { identical(own, posting) }
  }

  claim any history in rerun {
    any own in history.postings { identical(unnumbered(own), unnumbered(posting)) }
  }

  prove every history in filed {
    every i, own in history.postings {
      own.entry.date > period.last or i < history.count_through(period.last)
    }
  } by {
    ledger.counted_come_first(history, period.last)
  }
}

proof fn postings_are_kept(filed: Run, rerun: Run, period: Period) {
  require have_same_past(filed, rerun, period)
  claim every x in all_unnumbered(filed.report.postings) {
    any y in all_unnumbered(rerun.report.postings) { identical(x, y) }
  }

  histories_match(filed, rerun, period)
  lists_just_the_period(filed, period)
  lists_just_the_period(rerun, period)
  prove every posting in filed.report.postings {
    any other in rerun.report.postings { identical(unnumbered(other), unnumbered(posting)) }
  } by {
    posting_is_matched(filed.histories, rerun.histories, posting, period)
  }
}

proof fn no_postings_repeat(histories: [History], entries: [Entry], period: Period) {
  require is_permutation(ledger.all_postings(histories).map(posting => posting.entry), entries)
  require has_no_repeats(entries)
  claim postings_in(histories, period).all_distinct(posting => posting.entry.identity())

  every_one = ledger.all_postings(histories)
  permutation_distinct(every_one.map(posting => posting.entry), entries, entry => entry.identity())
}

proof fn no_postings_tie(run: Run, period: Period) {
  require run.is_for(period)
  claim all_unnumbered(run.report.postings)
    .strictly_sorted((x, y) => comes_before(x.entry, y.entry))

  listed = run.report.postings
  no_postings_repeat(run.histories, run.entries, period)
  permutation_distinct(
    listed,
    postings_in(run.histories, period),
    posting => posting.entry.identity(),
  )
  prove every j in 0..listed.size {
    every i in 0..j { comes_before(listed[i].entry, listed[j].entry) }
  }
}

proof fn same_postings_same_totals(filed: Report, rerun: Report) {
  require are_totals_of(filed.totals, filed.postings), are_totals_of(rerun.totals, rerun.postings)
  require identical(all_unnumbered(filed.postings), all_unnumbered(rerun.postings))
  claim filed.totals == rerun.totals

  prove every i, posting in filed.postings { identical(posting.shares, rerun.postings[i].shares) }
  prove every rate: Rate { filed.totals.get(rate) == rerun.totals.get(rate) }
}

proof fn same_return(filed: Run, rerun: Run, period: Period) {
  require have_same_past(filed, rerun, period)
  claim is_same_return(filed.report, rerun.report)

  // Both list the same postings.
  postings_are_kept(filed, rerun, period)
  postings_are_kept(rerun, filed, period)

  // Neither has a tie, so there's only one order to list them in.
  no_postings_tie(filed, period)
  no_postings_tie(rerun, period)
  same_members_sorted(
    all_unnumbered(filed.report.postings),
    all_unnumbered(rerun.report.postings),
    (x, y) => comes_before(x.entry, y.entry),
  )
  same_postings_same_totals(filed.report, rerun.report)
}

// ---- The table by invoice ----

proof fn same_history_same_start(filed: History, rerun: History, period: Period) {
  require filed.is_in_date_order(), rerun.is_in_date_order(), rerun.invoice == filed.invoice
  require match_through(filed, rerun, period.last)
  claim is_listed(rerun, period) == is_listed(filed, period)
  claim filed.count_before(period.first) == rerun.count_before(period.first)

  ledger.counted_come_first(filed, period.first)
  ledger.counted_come_first(rerun, period.first)
  ledger.counted_come_first(filed, period.last)
  ledger.counted_come_first(rerun, period.last)
  prove every i in 0..filed.count_through(period.last) {
    filed.postings[i].entry.date == rerun.postings[i].entry.date
  }

  start = min(filed.count_before(period.first), rerun.count_before(period.first))
  prove if start < filed.count_through(period.last) {
    filed.postings[start].entry.date >= period.first
      and rerun.postings[start].entry.date >= period.first
  }
}

proof fn same_history_same_row(
  filed: History,
  rerun: History,
  filed_row: Standing,
  rerun_row: Standing,
  period: Period,
) {
  require is_standing_of(filed_row, filed, period), is_standing_of(rerun_row, rerun, period)
  require rerun.invoice.id == filed.invoice.id, match_through(filed, rerun, period.last)
  require filed.count_before(period.first) == rerun.count_before(period.first)
  claim identical(filed_row, rerun_row)

  prove filed.count_before(period.first) <= filed.count_through(period.last)
}

proof fn rows_are_kept(filed: Run, rerun: Run, period: Period) {
  require have_same_past(filed, rerun, period)
  claim keeps_rows(filed.report.standings, rerun.report.standings, rerun.invoices)

  prove every filed_row in filed.report.standings {
    if rerun.invoices.has(filed_row.invoice) {
      any rerun_row in rerun.report.standings { identical(filed_row, rerun_row) }
    }
  } by {
    if filed.histories.first_where(
      history => is_listed(history, period) and is_standing_of(filed_row, history, period)
    ) is some(filed_history) {
      prove filed_row.invoice == filed_history.invoice.id
      if rerun.histories.first_where(history => history.invoice.id == filed_history.invoice.id)
          is some(rerun_history) {
        has_its_own_entries(filed, filed_history)
        has_its_own_entries(rerun, rerun_history)
        same_history(filed, rerun, filed_history, rerun_history, period)
        same_history_same_start(filed_history, rerun_history, period)
        prove any row in rerun.report.standings { is_standing_of(row, rerun_history, period) }
        prove every rerun_row in rerun.report.standings {
          if is_standing_of(rerun_row, rerun_history, period) { identical(filed_row, rerun_row) }
        } by {
          same_history_same_row(filed_history, rerun_history, filed_row, rerun_row, period)
        }
      }
    }
  }
}

// An invoice that's listed is in the other books too, by its date or by one of its entries.
proof fn listed_invoice_is_kept(filed: Run, rerun: Run, history: History, period: Period) {
  require have_same_past(filed, rerun, period), filed.has(history), is_listed(history, period)
  require are_kept_through(filed.invoices, rerun.invoices, period.last)
  claim rerun.invoices.has(history.invoice.id)

  prove has_begun(history, period)

  if history.invoice.date <= period.last { return }
  has_its_own_entries(filed, history)
  prove history.postings[0].entry.date <= period.last
  invoices_are_known(rerun, period)
}

proof fn same_standings(filed: Run, rerun: Run, period: Period) {
  require have_same_past(filed, rerun, period)

  spec are_same_invoices = are_kept_through(filed.invoices, rerun.invoices, period.last)
    and are_kept_through(rerun.invoices, filed.invoices, period.last)
  claim keeps_rows(filed.report.standings, rerun.report.standings, rerun.invoices)
  claim keeps_rows(rerun.report.standings, filed.report.standings, filed.invoices)
  claim if are_same_invoices { identical(filed.report.standings, rerun.report.standings) }

  rows_are_kept(filed, rerun, period)
  rows_are_kept(rerun, filed, period)
  if not are_same_invoices { return }

  prove every history in filed.histories {
    if is_listed(history, period) { rerun.invoices.has(history.invoice.id) }
  } by {
    listed_invoice_is_kept(filed, rerun, history, period)
  }

  prove every history in rerun.histories {
    if is_listed(history, period) { filed.invoices.has(history.invoice.id) }
  } by {
    // The same goes the other way around.
    listed_invoice_is_kept(rerun, filed, history, period)
  }

  same_members_sorted(
    filed.report.standings,
    rerun.report.standings,
    (x, y) => x.invoice < y.invoice,
  )
}

// ---- The flags ----

proof fn listed_ones_are_counted(run: Run, likeness: slips.Likeness, period: Period) {
  require run.is_for(period)

  spec unnumbered_entries = all_unnumbered(run.report.postings).map(posting => posting.entry)
  claim slips.count_like(likeness, run.entries, period)
    == slips.count_like(likeness, unnumbered_entries, period)

  accounts_for_the_entries(run.report, run.histories, run.entries, period)
  listed = run.report.postings.map(posting => posting.entry)
  prove slips.count_like(likeness, listed, period)
    == slips.count_like(likeness, unnumbered_entries, period)
}

proof fn same_slips(filed: Run, rerun: Run, period: Period) {
  require have_same_past(filed, rerun, period), is_same_return(filed.report, rerun.report)
  claim every slip: Slip {
    slips.needs_a_flag(slip, filed.invoices, filed.entries, period)
      == slips.needs_a_flag(slip, rerun.invoices, rerun.entries, period)
  }

  invoices_are_known(filed, period)
  invoices_are_known(rerun, period)
  prove every likeness: slips.Likeness {
    slips.count_like(likeness, filed.entries, period)
      == slips.count_like(likeness, rerun.entries, period)
  } by {
    // Each count is that of a report's postings, and the two reports have the same ones.
    listed_ones_are_counted(filed, likeness, period)
    listed_ones_are_counted(rerun, likeness, period)
  }
}
