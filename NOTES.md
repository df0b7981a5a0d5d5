# Notes

## Open questions
None.

## Rules that must always hold
1. Once an invoice is settled, the tax that I reported in all periods plus the tax that credits
   canceled is the invoice's tax, to the cent.
2. Every cent that I receive is reported once, in the period when I received it, as a sale, as tax
   or as an overpayment.
3. A payment, or a credit that names no rate, is spread over the rates in proportion to what is still
   unpaid.
4. A credit note never makes me owe tax: it reports none itself, and never changes the tax on what's
   paid at a rate.
5. Money beyond an invoice's balance is flagged, and is never a taxable sale.
6. A refund never takes back more tax than I reported.
7. A report that I've filed, its flags included, doesn't change when later invoices, entries or
   transfers are added, or when the rows of my files are put in another order.
8. At each rate of an invoice, the tax that I've reported so far is within half a cent of its
   proportion of what's been paid there, however many payments, credits and refunds there were.
9. Putting any of the invisible characters that README.md lists into an id or a column's name never
   changes my report.
10. A credit that names a rate never cancels sales or tax at any other rate, even when it's released
    later.
11. A transfer neither makes nor loses a cent: a period's sales, tax and overpayments still come to
    the money received in it.
12. A transfer never leaves the invoice that it's from owing more than before.
13. In the table by invoice, the Total's "Due now" is the total tax due at the top of the report, to
    the cent.
14. In every row of that table, the Total included, "Charged" is the sum of the other four figures.
15. A flag never changes a figure, a table or the exit code.
16. No tax is reported on an invoice that's more than 1.00 off one of its rates without a flag in that
    report.

## Other rules
- A credit on a paid invoice is held, and gives no tax back until the money is refunded or
  transferred.
- Sales at 0% have their own row, and count in the total.
- On one day, payments come before refunds, even where that flags a bounced payment's replacement as
  an overpayment. The refund then returns it, and neither changes the tax.
- Every row is checked, even one that's dated after the period, and the first mistake stops the run.
  Among invoices that have transfers, the earliest entry that's too large is the one that's named.
- These are mistakes: an entry for an invoice that isn't in the file, the same payment or refund twice
  for one invoice, a negative credit, a refund of more than the invoice had received by then, counting
  transfers in and out, and an invoice whose net or tax at a rate is negative in total.
- A credit note that covers several invoices is listed invoice by invoice, and then by rate.
- Two `rate` columns in the credits file are a mistake. One in the payments or the transfers file is
  ignored.
- If a credits file is refused for several columns like `Tax Rate`, the first is the one that's named.
- An invoice's date has no effect on the tax, so a deposit counts on the day that it's paid. Its
  lines must all have the same date, which catches two invoices that share a number.
- A payment that's long before its invoice is flagged even if it has been refunded, and once for each
  such invoice that it covers.
- Credits and transfers that are alike aren't flagged as repeats, and nor is a payment with a refund.
- An entry or a transfer for 0.00 is enough to get its invoice's tax checked in that period.
- Ids must match in case, and column names needn't. Invisible characters are dropped only from ids
  and column names, and a row that has one isn't blank.
- Blank rows are skipped, even above the header. Any other row must have a cell for each column.
- Quotes that aren't valid CSV, such as a single ditto mark, are refused as that, and not as joined
  rows.
- An amount with a fraction of a cent, a thousands separator, a currency sign or an exponent is
  refused. So is one with exactly three decimal places, since 1.500 may mean fifteen hundred.
- A rate has up to four decimal places, and rates that are equal are one rate.
- One file's amounts, ignoring their signs, may add up to 92,233,720,368,547,758.07 at most.
- An entry or a transfer for 0.00 is accepted, and gets no row among the payments or the credit notes.
- An overpayment or excess credit is flagged in the period when it arose, even if it was later
  refunded or transferred.
- The table by invoice lists each invoice that has an entry or a transfer in the period, even for
  0.00, and each that's open at the period's end, even if it has been settled since.
- Adding an invoice that's dated in or before a filed period can add its row to that period's table by
  invoice, and change that table's Total. It changes nothing else.
- Each option may be given only once.
