// Works out one period's figures from the whole history of every invoice.
import ./ledger { Entry, History, Invoice, Posting }
import ./money { Money, Rate, Taxed }
import ./period { Period }

pub data Report {
  period: Period,
  totals: Map<Rate, Taxed>,  // the taxable sales and the tax due
  postings: List<Posting>,   // those of the period, in date order
}

spec fn net_at(posting: Posting, rate: Rate) -> Money {
  posting.shares.sum(share => if share.rate == rate { share.reported.net } else { 0 })
}

spec fn tax_at(posting: Posting, rate: Rate) -> Money {
  posting.shares.sum(share => if share.rate == rate { share.reported.tax } else { 0 })
}

fn totals_by_rate(postings: [Posting]) -> Map<Rate, Taxed> {
  claim every rate: Rate {
    (result.get(rate)?.net else 0) == postings.sum(posting => net_at(posting, rate))
      and (result.get(rate)?.tax else 0) == postings.sum(posting => tax_at(posting, rate))
  }

  var totals = Map<Rate, Taxed>()
  for posting in postings {
    for share in posting.shares {
      if share.reported == Taxed {} { continue }
      totals[share.rate] = (totals.get(share.rate) else Taxed {}).plus(share.reported)
    }
  }

  totals
}

fn summarize(histories: [History], period: Period) -> Report {
  // The report lists each posting of the period once, and no other.
  claim is_permutation(
    result.postings,
    histories
      .flat_map(history => history.postings)
      .filter(posting => period.first <= posting.entry.date <= period.last),
  )

  // Each rate's totals are those of the postings that are listed.
  claim every rate: Rate {
    (result.totals.get(rate)?.net else 0) == result.postings.sum(posting => net_at(posting, rate))
      and (result.totals.get(rate)?.tax else 0)
        == result.postings.sum(posting => tax_at(posting, rate))
  }

  var postings = histories
    .flat_map(history => history.postings)
    .filter(posting => period.has(posting.entry.date))
  postings.sort_by(posting => (posting.entry.order(), posting.entry.invoice[..]))
  Report { period, totals: totals_by_rate(postings), postings }
}

// Entries outside the period are posted too. Earlier ones decide what was still unpaid, and a
// mistake in a later one is worth knowing about before a return is filed.
pub fn build(invoices: Map<Text, Invoice>, entries: [Entry], period: Period) -> Report {
  var histories = List<History>()
  for id, own_entries in entries.group_by(entry => entry.invoice) {
    invoice = invoices.get(id) else panic("entries for unknown invoices were refused")
    histories.push(ledger.replay(invoice, own_entries))
  }

  summarize(histories, period)
}
