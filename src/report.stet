// Works out one period's figures from the whole history of every invoice.
part theorems/filed_report, proofs/report, proofs/filed_report

import time
import ./account { Account, total_held }
import ./ledger { History, Posting }
import ./money { Money, Rate, Taxed, is_total_of }
import ./period { Period }
import ./records {
  Entry, Invoice, cash_received, comes_before, has_no_repeats, transfers_cancel_out,
}
import ./slips { Slip }

// Where an invoice stood at the end of the period.
pub data Standing {
  invoice: Text,
  billed: Taxed,
  reported_earlier: Taxed = Taxed {},
  reported_now: Taxed = Taxed {},
  canceled: Taxed = Taxed {},
  overpaid: Money = 0,
  held_credit: Money = 0,
}

pub fn Standing.unpaid(self) -> Taxed {
  @billed.minus(@reported_earlier).minus(@reported_now).minus(@canceled)
}

pub fn Standing.is_settled(self) -> Bool { @unpaid().gross() == 0 }

fn Standing.is_open(self) -> Bool { not @is_settled() or @overpaid > 0 or @held_credit > 0 }

// The figures in one row of the table by invoice.
pub type TaxColumns {
  pub readonly charged: Money,
  pub readonly due_earlier: Money,
  pub readonly due_now: Money,
  pub readonly canceled: Money,
  pub readonly not_yet_due: Money,
}
  claim @charged == @due_earlier + @due_now + @canceled + @not_yet_due

// Adds up the tax of these standings: of one for its own row, or of all for the Total.
pub fn tax_columns(standings: [Standing]) -> TaxColumns {
  claim result.charged == standings.sum(standing => standing.billed.tax)
  claim result.due_earlier == standings.sum(standing => standing.reported_earlier.tax)
  claim result.due_now == standings.sum(standing => standing.reported_now.tax)
  claim result.canceled == standings.sum(standing => standing.canceled.tax)

  TaxColumns {
    charged: standings.sum(standing => standing.billed.tax),
    due_earlier: standings.sum(standing => standing.reported_earlier.tax),
    due_now: standings.sum(standing => standing.reported_now.tax),
    canceled: standings.sum(standing => standing.canceled.tax),
    not_yet_due: standings.sum(standing => standing.unpaid().tax),
  }
}

pub data Report {
  period: Period,
  totals: Map<Rate, Taxed>,   // the taxable sales and the tax due
  postings: List<Posting>,    // those of the period, in date order
  standings: List<Standing>,  // of the invoices that those postings are for, and the open ones
  slips: Set<Slip>,
}

spec fn net_at(posting: Posting, rate: Rate) -> Money {
  posting.shares.sum(share => if share.rate == rate { share.reported.net } else { 0 })
}

spec fn tax_at(posting: Posting, rate: Rate) -> Money {
  posting.shares.sum(share => if share.rate == rate { share.reported.tax } else { 0 })
}

spec fn tax_of(posting: Posting) -> Money { posting.shares.sum(share => share.reported.tax) }

spec fn tax_due_in(postings: [Posting], period: Period) -> Money {
  postings.sum(posting => if period.first <= posting.entry.date <= period.last {
    tax_of(posting)
  } else {
    0
  })
}

spec fn reports_at(shares: [ledger.Share], rate: Rate) -> Bool {
  any share in shares {
    share.rate == rate and (share.reported.net != 0 or share.reported.tax != 0)
  }
}

// Whether each rate's totals are the sum of what the postings report at that rate. A rate at which
// none of them reports anything is left out.
spec fn are_totals_of(totals: Map<Rate, Taxed>, postings: [Posting]) -> Bool {
  every rate: Rate {
    totals.has(rate) == postings.any(posting => reports_at(posting.shares, rate))
      and (totals.get(rate)?.net else 0) == postings.sum(posting => net_at(posting, rate))
      and (totals.get(rate)?.tax else 0) == postings.sum(posting => tax_at(posting, rate))
  }
}

fn totals_by_rate(postings: [Posting]) -> Map<Rate, Taxed> {
  claim are_totals_of(result, postings)
  claim result.values().sum(total => total.tax) == postings.sum(posting => tax_of(posting))
  claim money.total_gross(result.values())
    == postings.sum(posting => ledger.reported_gross(posting))

  var totals = Map<Rate, Taxed>()
  for done, posting in postings {
    invariant every rate: Rate {
      totals.has(rate) == postings[..done].any(earlier => reports_at(earlier.shares, rate))
    }

    for at, share in posting.shares {
      invariant every rate: Rate {
        totals.has(rate)
          == (postings[..done].any(earlier => reports_at(earlier.shares, rate))
            or reports_at(posting.shares[..at], rate))
      }

      if share.reported == Taxed {} { continue }
      totals[share.rate] = (totals.get(share.rate) else Taxed {}).plus(share.reported)
    }
  }

  totals
}

// Whether the standing's figures are those of an account, as it was at a period's start and end.
spec fn Standing.spans(self, at_start: Account, at_end: Account) -> Bool {
  is_total_of(@billed, at_end.billed)
    and is_total_of(@reported_earlier, at_start.paid)
    and @reported_earlier.net + @reported_now.net == at_end.paid.sum(paid => paid.net)
    and @reported_earlier.tax + @reported_now.tax == at_end.paid.sum(paid => paid.tax)
    and is_total_of(@canceled, at_end.credited)
    and @overpaid == at_end.overpaid
    and @held_credit == total_held(at_end)
}

spec fn is_standing_of(standing: Standing, history: History, period: Period) -> Bool {
  opaque
  standing.invoice == history.invoice.id
    and standing.spans(
      history.balances[history.count_before(period.first)],
      history.balances[history.count_through(period.last)],
    )
}

spec fn is_active(history: History, period: Period) -> Bool {
  any posting in history.postings { period.first <= posting.entry.date <= period.last }
}

// Whether the invoice had been written, or had had an entry, by the end of the period.
spec fn has_begun(history: History, period: Period) -> Bool {
  history.invoice.date <= period.last or history.count_through(period.last) > 0
}

// Whether the invoice belongs in the table by invoice.
spec fn is_listed(history: History, period: Period) -> Bool {
  opaque
  at_end = history.balances[history.count_through(period.last)]
  is_open = money.total_gross(at_end.unpaid) > 0 or at_end.overpaid > 0 or total_held(at_end) > 0
  is_active(history, period) or (is_open and has_begun(history, period))
}

// What a standing says is unpaid is what the account had unpaid at the end of the period. It's
// called settled just when the postings up to then add up to the invoice, at every rate.
pub proof fn standing_reconciles(standing: Standing, history: History, period: Period) {
  require is_standing_of(standing, history, period)

  spec count = history.count_through(period.last)
  claim is_total_of(standing.unpaid(), history.balances[count].unpaid)
  claim standing.is_settled() == ledger.add_up_to(history.postings[..count], history.invoice)

  ledger.settled_invoice_adds_up(history, count)
}

fn Standing.add(edit self, posting: Posting, is_in_period: Bool) {
  spec net = posting.shares.sum(share => share.reported.net)
  spec tax = posting.shares.sum(share => share.reported.tax)
  claim @invoice == old @invoice and @billed == old @billed
  claim @reported_now.net == old @reported_now.net + if is_in_period { net } else { 0 }
  claim @reported_now.tax == old @reported_now.tax + if is_in_period { tax } else { 0 }
  claim @reported_earlier.net == old @reported_earlier.net + if is_in_period { 0 } else { net }
  claim @reported_earlier.tax == old @reported_earlier.tax + if is_in_period { 0 } else { tax }
  claim @canceled.net == old @canceled.net + posting.shares.sum(share => share.canceled.net)
  claim @canceled.tax == old @canceled.tax + posting.shares.sum(share => share.canceled.tax)
  claim @overpaid == old @overpaid + posting.overpaid
  claim @held_credit == old @held_credit + posting.held_credit

  @overpaid += posting.overpaid
  @held_credit += posting.held_credit
  for share in posting.shares {
    @canceled = @canceled.plus(share.canceled)
    if is_in_period {
      @reported_now = @reported_now.plus(share.reported)
    } else {
      @reported_earlier = @reported_earlier.plus(share.reported)
    }
  }
}

// Returns none if nothing happened to the invoice in the period, and it wasn't open at the end. An
// invoice that's dated after the period doesn't count as open, unless it had had an entry by then.
fn standing_of(history: History, period: Period) -> Standing? {
  proved require history.is_in_date_order()
  claim (result is not none) == is_listed(history, period)
  claim if result is some(standing) { is_standing_of(standing, history, period) }
  claim (result?.reported_now.tax else 0) == tax_due_in(history.postings, period)

  // Listing a later invoice would change a report that was filed before it was written.
  if history.invoice.date > period.last
      and history.postings.all(posting => posting.entry.date > period.last) {
    return none
  }

  charges = history.invoice.charges
  billed = Taxed { net: charges.sum(charge => charge.net), tax: charges.sum(charge => charge.tax) }
  var standing = Standing { invoice: history.invoice.id, billed }
  proof ledger.counted_come_first(history, period.first)
  proof ledger.counted_come_first(history, period.last)
  prove ledger.is_balance(history.balances[0], history.invoice, [])
  for done, posting in history.postings {
    invariant done <= history.count_through(period.last)
    invariant standing.invoice == history.invoice.id
    invariant standing.reported_now.tax == tax_due_in(history.postings[..done], period)
    invariant standing.spans(
      history.balances[min(done, history.count_before(period.first))],
      history.balances[done],
    )

    if posting.entry.date > period.last { break }
    proof ledger.moves_the_balance(history, done)
    standing.add(posting, period.has(posting.entry.date))
  }

  proof standing_reconciles(standing, history, period)
  has_entry = history.postings.any(posting => period.has(posting.entry.date))
  if has_entry or standing.is_open() { standing } else { none }
}

// Whether there's a standing for each invoice that belongs in the table, and for no other.
spec fn are_standings_of(standings: [Standing], histories: [History], period: Period) -> Bool {
  opaque
  standings.size == histories.count(history => is_listed(history, period))
    and (every standing in standings {
      any history in histories {
        is_listed(history, period) and is_standing_of(standing, history, period)
      }
    })
    and every history in histories {
      not is_listed(history, period)
        or any standing in standings { is_standing_of(standing, history, period) }
    }
}

fn standings_of(histories: [History], period: Period) -> List<Standing> {
  proved require every history in histories { history.is_in_date_order() }
  proved require histories.all_distinct(history => history.invoice.id)
  claim are_standings_of(result, histories, period)
  claim result.sum(standing => standing.reported_now.tax)
    == histories.sum(history => tax_due_in(history.postings, period))
  claim result.strictly_sorted((a, b) => a.invoice < b.invoice)

  var standings = histories.filter_map(history => standing_of(history, period))
  prove are_standings_of(standings, histories, period)
  prove standings.all_distinct(standing => standing.invoice)
  standings.sort_by(standing => standing.invoice[..])
  standings
}

spec fn postings_in(histories: [History], period: Period) -> [Posting] {
  ledger.all_postings(histories)
    .filter(posting => period.first <= posting.entry.date <= period.last)
}

spec fn is_report_of(report: Report, histories: [History], period: Period) -> Bool {
  report.period == period
    // It lists each posting of the period once, and no other.
    and is_permutation(report.postings, postings_in(histories, period))
    and report.postings.sorted((a, b) => comes_before(a.entry, b.entry))
    and are_totals_of(report.totals, report.postings)
    and money.total_gross(report.totals.values())
      == report.postings.sum(posting => ledger.reported_gross(posting))
    and are_standings_of(report.standings, histories, period)
    and report.standings.strictly_sorted((a, b) => a.invoice < b.invoice)
}

fn list_postings(histories: [History], period: Period) -> List<Posting> {
  claim is_permutation(result, postings_in(histories, period))
  claim result.sorted((a, b) => comes_before(a.entry, b.entry))
  claim result.sum(posting => tax_of(posting))
    == histories.sum(history => tax_due_in(history.postings, period))

  var postings = histories
    .flat_map(history => history.postings)
    .filter(posting => period.has(posting.entry.date))
  postings.sort_by(posting => posting.entry.order())
  proof tax_due_adds_up(histories, period)
  prove postings.sum(posting => tax_of(posting))
    == tax_due_in(ledger.all_postings(histories), period)
  postings
}

// Entries outside the period are posted too. Earlier ones decide what was still unpaid, and a
// mistake in a later one is worth knowing about before a return is filed.
pub fn build(invoices: Map<Text, Invoice>, entries: [Entry], period: Period) -> Report {
  proved require every id, invoice in invoices { invoice.id == id }

  // Two entries that tie would be taken in the order of their rows.
  proved require has_no_repeats(entries)
  proved require transfers_cancel_out(entries)

  claim if fails { ledger.has_impossible_entry(invoices, entries) }

  // Each entry that's dated in the period is listed once, and no other is.
  claim if succeeds {
    is_permutation(
      result.postings.map(posting => posting.entry),
      entries.filter(entry => period.first <= entry.date <= period.last),
    )
  }

  // The period's sales, tax and overpayments come to just the money that was received in it.
  // Transfers add nothing to that.
  claim if succeeds {
    money.total_gross(result.totals.values()) + result.postings.sum(posting => posting.overpaid)
      == entries
        .filter(entry => period.first <= entry.date <= period.last)
        .sum(entry => if entry.is_transfer() { 0 } else { cash_received(entry) })
  }

  // The Total in the table by invoice has the same tax due as the rates have between them.
  claim if succeeds {
    tax_columns(result.standings).due_now == result.totals.values().sum(total => total.tax)
  }

  // It flags each slip that the rules call for, and no other.
  claim if succeeds {
    every slip: Slip {
      result.slips.has(slip) == slips.needs_a_flag(slip, invoices, entries, period)
    }
  }

  // Nothing is reported on an invoice that's off one of its rates without a flag for that rate.
  claim if succeeds {
    every posting in result.postings {
      invoices.get(posting.entry.invoice) is some(invoice) and every charge in invoice.charges {
        slips.is_near_its_rate(charge) or result.slips.has(:tax_off_rate(invoice.id, charge))
      }
    }
  }

  // Its figures are those of each invoice's whole history.
  claim if succeeds {
    ledger.replay_all(invoices, entries) returns histories
      and is_report_of(result, histories, period)
  }

  histories = ledger.replay_all(invoices, entries)
  found = slips.find(invoices, entries, period)
  postings = list_postings(histories, period)
  standings = standings_of(histories, period)
  report = Report { period, totals: totals_by_rate(postings), postings, standings, slips: found }
  proof accounts_for_the_entries(report, histories, entries, period)
  proof transfers_bring_nothing(entries, period)
  report
}
