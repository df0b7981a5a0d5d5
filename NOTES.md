# Notes

## Open questions
None.

## Rules that must always hold
1. Once an invoice is settled, the tax that I reported in all periods plus the tax that credits
   canceled is the invoice's tax, to the cent.
2. Every cent that I receive is reported once, in the period when I received it, as a sale, as tax
   or as an overpayment. A transfer neither adds to a period's sum of those nor takes from it.
3. Money beyond an invoice's balance is flagged, and is never a taxable sale.
4. A payment, or a credit that names no rate, is spread over the rates in proportion to what is still
   unpaid.
5. At each rate of an invoice, the tax that I've reported so far is within half a cent of its
   proportion of what's been paid there, however many payments, credits and refunds there were.
6. A credit note never makes me owe tax: it reports none itself, and never changes the tax on what's
   paid at a rate.
7. A credit that names a rate never cancels sales or tax at any other rate, even when it's released
   later.
8. A refund never takes back more tax than I reported.
9. A transfer never leaves the invoice that it's from owing more than before.
10. A report that I've filed, its flags included, doesn't change when later invoices, entries or
    transfers are added, or when the rows of my files are put in another order. A new invoice that's
    dated by the period's end can only add its own row to the table by invoice, and change that
    table's Total.
11. Putting any of the invisible characters that README.md lists into an id or a column's name never
    changes my report.
12. The table by invoice adds up to the cent. In every row, the Total included, "Charged" is the sum
    of the other four figures, and the Total's "Due now" is the total tax due at the top of the report.
13. A flag never changes a figure, a table or the exit code.
14. No tax is reported on an invoice that's more than 1.00 off one of its rates without a flag in that
    report.

## Other rules
### Reading
- Each option may be given only once.
- Every row is checked, even one that's dated after the period, and the first mistake stops the run.
  Among invoices that have transfers, the earliest entry that's too large is the one that's named.
- Blank rows are skipped, even above the header, but a row with an invisible character isn't blank.
  Any other row must be valid CSV, with a cell for each column.
- Ids must match in case, and column names needn't.
- A column that the command reads can't be there twice. If a credits file is refused for several
  columns like `Tax Rate`, the first is the one that's named.
- An amount with a fraction of a cent, a thousands separator, a currency sign or an exponent is
  refused. So is one with exactly three decimal places, since 1.500 may mean fifteen hundred.
- One file's amounts, ignoring their signs, may add up to 92,233,720,368,547,758.07 at most.
- A rate has up to four decimal places, and rates that are equal are one rate.
- An invoice's lines must all have the same date, which catches two invoices that share a number. Its
  net and its tax at a rate can't be negative in total.
- An entry's invoice must be in the invoices file, and a credit can't be negative.

### The report
- Sales at 0% have their own row, and count in the total.
- A credit note that covers several invoices is listed invoice by invoice, and then by rate.
- An entry or a transfer for 0.00 gets no row among the payments or the credit notes. It still puts its
  invoice in the table by invoice, and gets that invoice's tax checked.
- An overpayment or excess credit is flagged in the period when it arose, even if it was later
  refunded or transferred.
- A payment that's long before its invoice is flagged even if it has been refunded, and once for each
  such invoice that it covers.
- If a payment bounces and is replaced on one day, the replacement is taken first, so some or all of
  it can be flagged as an overpayment. The refund returns that part, which changes no tax. The rest is
  spread over what's unpaid and undone from what's paid, which can change the period's tax if the
  invoice has several rates.
