// The claim that a filed report doesn't change, and the words that it's stated in.
part of report

// Whether the two lists have the same entries up to the end of `day`, in any order and on any
// lines.
spec fn agree_through(a: [Entry], b: [Entry], day: time.Date) -> Bool {
  is_covered_through(a, b, day) and is_covered_through(b, a, day)
}

spec fn is_covered_through(some_entries: [Entry], others: [Entry], day: time.Date) -> Bool {
  every entry in some_entries {
    entry.date > day or any other in others { identical(without_line(other), without_line(entry)) }
  }
}

// Whether each invoice that's in both is the same in both.
spec fn agree_where_shared(a: Map<Text, Invoice>, b: Map<Text, Invoice>) -> Bool {
  every id, invoice in a { not b.has(id) or b.get(id) == invoice }
}

// Whether `b` has each of the invoices in `a` that's dated by the end of `day`.
spec fn are_kept_through(a: Map<Text, Invoice>, b: Map<Text, Invoice>, day: time.Date) -> Bool {
  every id, invoice in a { invoice.date > day or b.has(id) }
}

// These leave out an entry's place in its file, which isn't part of a report.
spec fn without_line(entry: Entry) -> Entry { Entry { ..entry, line: 0 } }

spec fn unnumbered(posting: Posting) -> Posting {
  Posting { ..posting, entry: without_line(posting.entry) }
}

// Whether the reports' totals and postings differ in nothing but the lines that their entries were
// read from.
spec fn is_same_return(a: Report, b: Report) -> Bool {
  a.period == b.period
    and a.totals == b.totals
    and identical(
      a.postings.map(posting => unnumbered(posting)),
      b.postings.map(posting => unnumbered(posting)),
    )
}

// Whether each row that was filed for one of these invoices is there again.
spec fn keeps_rows(filed: [Standing], again: [Standing], invoices: Map<Text, Invoice>) -> Bool {
  every row in filed {
    not invoices.has(row.invoice) or any other in again { identical(row, other) }
  }
}

// A report and its flags don't change when invoices or entries after its period are added, or when
// either are put in another order. An invoice that's added with an earlier date can only add a row
// to the table by invoice.
pub proof fn filed_report_stays_the_same(
  invoices_then: Map<Text, Invoice>,
  invoices_now: Map<Text, Invoice>,
  then: [Entry],
  now: [Entry],
  period: Period,
) {
  require every id, invoice in invoices_then { invoice.id == id }
  require every id, invoice in invoices_now { invoice.id == id }
  require agree_where_shared(invoices_then, invoices_now)
  require has_no_repeats(then), has_no_repeats(now), agree_through(then, now, period.last)
  require transfers_cancel_out(then), transfers_cancel_out(now)

  claim if build(invoices_then, then, period) returns filed
      and build(invoices_now, now, period) returns again {
    is_same_return(filed, again)
      and filed.slips == again.slips
      and keeps_rows(filed.standings, again.standings, invoices_now)
      and keeps_rows(again.standings, filed.standings, invoices_then)
      and if are_kept_through(invoices_then, invoices_now, period.last)
          and are_kept_through(invoices_now, invoices_then, period.last) {
            identical(filed.standings, again.standings)
          }
  }

  if build(invoices_then, then, period) returns filed
      and build(invoices_now, now, period) returns again {
    if ledger.replay_all(invoices_then, then) returns a
        and ledger.replay_all(invoices_now, now) returns b {
      same_entries_same_return(filed, again, a, b, invoices_then, invoices_now, then, now, period)
      same_entries_same_standings(
        filed.standings, again.standings, a, b, invoices_then, invoices_now, then, now, period,
      )
      same_entries_same_slips(filed, again, invoices_then, invoices_now, then, now, period)
    }
  }
}
