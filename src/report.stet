// Works out one period's figures from the whole history of every invoice.
import ./ledger { Entry, History, Invoice, Posting }
import ./money { Money, Rate, Taxed }
import ./period { Period }

// Where an invoice stood at the end of the period.
pub data Standing {
  invoice: Text,
  billed: Taxed,
  reported_earlier: Taxed = Taxed {},
  reported_now: Taxed = Taxed {},
  canceled: Taxed = Taxed {},
  overpaid: Money = 0,
  held_credit: Money = 0,
}

pub fn Standing.unpaid(self) -> Taxed {
  @billed.minus(@reported_earlier).minus(@reported_now).minus(@canceled)
}

pub data Report {
  period: Period,
  totals: Map<Rate, Taxed>,   // the taxable sales and the tax due
  postings: List<Posting>,    // those of the period, in date order
  standings: List<Standing>,  // of the invoices that those postings are for
}

spec fn net_at(posting: Posting, rate: Rate) -> Money {
  posting.shares.sum(share => if share.rate == rate { share.reported.net } else { 0 })
}

spec fn tax_at(posting: Posting, rate: Rate) -> Money {
  posting.shares.sum(share => if share.rate == rate { share.reported.tax } else { 0 })
}

// Whether each rate's totals are the sum of what the postings report at that rate.
spec fn are_totals_of(totals: Map<Rate, Taxed>, postings: [Posting]) -> Bool {
  every rate: Rate {
    (totals.get(rate)?.net else 0) == postings.sum(posting => net_at(posting, rate))
      and (totals.get(rate)?.tax else 0) == postings.sum(posting => tax_at(posting, rate))
  }
}

fn totals_by_rate(postings: [Posting]) -> Map<Rate, Taxed> {
  claim are_totals_of(result, postings)
  claim money.total_gross(result.values())
    == postings.sum(posting => ledger.reported_gross(posting))

  var totals = Map<Rate, Taxed>()
  for posting in postings {
    for share in posting.shares {
      if share.reported == Taxed {} { continue }
      totals[share.rate] = (totals.get(share.rate) else Taxed {}).plus(share.reported)
    }
  }

  totals
}

// Returns none if nothing happened to the invoice in the period.
fn standing_of(history: History, period: Period) -> Standing? {
  if not history.postings.any(posting => period.has(posting.entry.date)) { return none }

  charges = history.invoice.charges
  billed = Taxed { net: charges.sum(charge => charge.net), tax: charges.sum(charge => charge.tax) }
  var standing = Standing { invoice: history.invoice.id, billed }
  for posting in history.postings {
    if posting.entry.date > period.last { break }
    standing.overpaid += posting.overpaid
    standing.held_credit += posting.held_credit
    for share in posting.shares {
      standing.canceled = standing.canceled.plus(share.canceled)
      if period.has(posting.entry.date) {
        standing.reported_now = standing.reported_now.plus(share.reported)
      } else {
        standing.reported_earlier = standing.reported_earlier.plus(share.reported)
      }
    }
  }

  standing
}

spec fn is_report_of(report: Report, histories: [History], period: Period) -> Bool {
  report.period == period
    // It lists each posting of the period once, and no other.
    and is_permutation(
      report.postings,
      ledger.all_postings(histories)
        .filter(posting => period.first <= posting.entry.date <= period.last),
    )
    and are_totals_of(report.totals, report.postings)
    and money.total_gross(report.totals.values())
      == report.postings.sum(posting => ledger.reported_gross(posting))
}

fn summarize(histories: [History], period: Period) -> Report {
  claim is_report_of(result, histories, period)

  var postings = histories
    .flat_map(history => history.postings)
    .filter(posting => period.has(posting.entry.date))
  postings.sort_by(posting => (posting.entry.order(), posting.entry.invoice[..]))
  var standings = histories.filter_map(history => standing_of(history, period))
  standings.sort_by(standing => standing.invoice[..])
  Report { period, totals: totals_by_rate(postings), postings, standings }
}

// Entries outside the period are posted too. Earlier ones decide what was still unpaid, and a
// mistake in a later one is worth knowing about before a return is filed.
pub fn build(invoices: Map<Text, Invoice>, entries: [Entry], period: Period) -> Report {
  proved require every id, invoice in invoices { invoice.id == id }

  // Each entry that's dated in the period is listed once, and no other is.
  claim if succeeds {
    is_permutation(
      result.postings.map(posting => posting.entry),
      entries.filter(entry => period.first <= entry.date <= period.last),
    )
  }

  // The period's sales, tax and overpayments come to just the money that was received in it.
  claim if succeeds {
    money.total_gross(result.totals.values()) + result.postings.sum(posting => posting.overpaid)
      == entries
        .filter(entry => period.first <= entry.date <= period.last)
        .sum(entry => ledger.cash_received(entry))
  }

  // Its figures are those of each invoice's whole history.
  claim if succeeds {
    ledger.replay_all(invoices, entries) returns histories
      and is_report_of(result, histories, period)
  }

  histories = ledger.replay_all(invoices, entries)
  report = summarize(histories, period)
  proof ledger.all_are_sound(histories)
  prove every posting in report.postings {
    ledger.reported_gross(posting) + posting.overpaid == ledger.cash_received(posting.entry)
  }

  prove report.postings.sum(posting => ledger.reported_gross(posting))
      + report.postings.sum(posting => posting.overpaid)
    == report.postings.map(posting => posting.entry).sum(entry => ledger.cash_received(entry))
  prove is_permutation(
    report.postings.map(posting => posting.entry),
    entries.filter(entry => period.first <= entry.date <= period.last),
  )
  report
}
