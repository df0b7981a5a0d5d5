// The claim that a filed report doesn't change, and the words that it's stated in. It compares two
// runs of the command for one period: the one that was `filed`, and a `rerun` on other files.
part of report

// These leave out an entry's place in its file, which isn't part of a report.
spec fn without_line(entry: Entry) -> Entry { Entry { ..entry, line: 0 } }

spec fn unnumbered(posting: Posting) -> Posting {
  Posting { ..posting, entry: without_line(posting.entry) }
}

spec fn all_unnumbered(postings: [Posting]) -> [Posting] {
  postings.map(posting => unnumbered(posting))
}

// Whether the two lists have the same entries up to the end of `day`, in any order and on any
// lines.
spec fn agree_through(filed: [Entry], rerun: [Entry], day: time.Date) -> Bool {
  is_covered_through(filed, rerun, day) and is_covered_through(rerun, filed, day)
}

spec fn is_covered_through(entries: [Entry], others: [Entry], day: time.Date) -> Bool {
  every entry in entries {
    entry.date > day or any other in others { identical(without_line(other), without_line(entry)) }
  }
}

// Whether each invoice that's in both is the same in both.
spec fn agree_where_shared(filed: Map<Text, Invoice>, rerun: Map<Text, Invoice>) -> Bool {
  every id, invoice in filed { not rerun.has(id) or rerun.get(id) == invoice }
}

// Whether each of the invoices that's dated by the end of `day` is among the others.
spec fn are_kept_through(
  invoices: Map<Text, Invoice>,
  others: Map<Text, Invoice>,
  day: time.Date,
) -> Bool {
  every id, invoice in invoices { invoice.date > day or others.has(id) }
}

// Whether the reports' totals and postings differ in nothing but the lines that their entries were
// read from.
spec fn is_same_return(filed: Report, rerun: Report) -> Bool {
  filed.period == rerun.period
    and filed.totals == rerun.totals
    and identical(all_unnumbered(filed.postings), all_unnumbered(rerun.postings))
}

// Whether each of the rows that's for one of these invoices is among the others.
spec fn keeps_rows(rows: [Standing], others: [Standing], invoices: Map<Text, Invoice>) -> Bool {
  every row in rows {
    not invoices.has(row.invoice) or any other in others { identical(row, other) }
  }
}

// A report and its flags don't change when invoices or entries after its period are added, or when
// either are put in another order. An invoice that's added with an earlier date can only add a row
// to the table by invoice.
pub proof fn filed_report_stays_the_same(
  filed_invoices: Map<Text, Invoice>,
  rerun_invoices: Map<Text, Invoice>,
  filed_entries: [Entry],
  rerun_entries: [Entry],
  period: Period,
) {
  require every id, invoice in filed_invoices { invoice.id == id }
  require every id, invoice in rerun_invoices { invoice.id == id }
  require has_no_repeats(filed_entries), has_no_repeats(rerun_entries)
  require transfers_cancel_out(filed_entries), transfers_cancel_out(rerun_entries)
  require agree_where_shared(filed_invoices, rerun_invoices)
  require agree_through(filed_entries, rerun_entries, period.last)

  claim if build(filed_invoices, filed_entries, period) returns filed
      and build(rerun_invoices, rerun_entries, period) returns rerun {
    is_same_return(filed, rerun)
      and filed.slips == rerun.slips
      and keeps_rows(filed.standings, rerun.standings, rerun_invoices)
      and keeps_rows(rerun.standings, filed.standings, filed_invoices)
      and if are_kept_through(filed_invoices, rerun_invoices, period.last)
          and are_kept_through(rerun_invoices, filed_invoices, period.last) {
            identical(filed.standings, rerun.standings)
          }
  }

  if build(filed_invoices, filed_entries, period) returns filed_report
      and build(rerun_invoices, rerun_entries, period) returns rerun_report
      and ledger.replay_all(filed_invoices, filed_entries) returns filed_histories
      and ledger.replay_all(rerun_invoices, rerun_entries) returns rerun_histories {
    filed = Run {
      invoices: filed_invoices,
      entries: filed_entries,
      histories: filed_histories,
      report: filed_report,
    }

    rerun = Run {
      invoices: rerun_invoices,
      entries: rerun_entries,
      histories: rerun_histories,
      report: rerun_report,
    }

    same_return(filed, rerun, period)
    same_standings(filed, rerun, period)
    same_slips(filed, rerun, period)
  }
}
