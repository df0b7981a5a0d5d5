# Notes

## Open questions
- **May leftover cents build up across an invoice's rates?** For now they may, since each entry is
  spread over what's still unpaid, and a credit of 0.01 always goes to the largest balance. On 100.00
  at 0% and 50.00 plus 10.00 at 20%, paying 70.00 reports 4.38 of tax after one credit of 20.00, but
  5.00 after 2,000 of 0.01. So rule 4 is read as: a credit note reports no tax itself, and never
  changes the tax on what's paid at a rate.
- **Should any header of several lines be refused?** For now only README.md's rule on ditto marks
  applies. A lone quote in the header that's closed in an earlier column of a row makes the header
  wider, so that no line has enough commas. A row after that is refused for its length, but if there's
  none, the file is read as having no rows.

## Rules that must always hold
1. Once an invoice is settled, the tax that I reported in all periods plus the tax that credits
   canceled is the invoice's tax, to the cent.
2. Every cent that I receive is reported once, in the period when I received it, as a sale, as tax
   or as an overpayment.
3. A payment or a credit is spread over the rates in proportion to what is still unpaid.
4. A credit note never makes me owe tax.
5. Money beyond an invoice's balance is flagged, and is never a taxable sale.
6. A refund never takes back more tax than I reported.
7. A report that I've filed doesn't change when later payments are added, or when the rows of my
   files are put in another order.
8. At each rate of an invoice, the tax that I've reported so far is within half a cent of its
   proportion of what's been paid there, however many payments, credits and refunds there were.
9. Putting any of the invisible characters that README.md lists into an id never changes my report.

## Other rules
- A credit on a paid invoice is held, and gives no tax back until the money is refunded.
- Sales at 0% have their own row, and count in the total.
- On one day, payments come before refunds, even where that flags a bounced payment's replacement as
  an overpayment. The refund then returns it, and neither changes the tax.
- Every row is checked, even one that's dated after the period, and the first mistake stops the run.
- These are mistakes: an entry for an invoice that isn't in the file, the same payment, refund or
  credit twice for one invoice, a negative credit, a refund of more than the invoice had received by
  then, and an invoice whose net or tax at a rate is negative in total.
- An invoice's date has no effect on the tax, so a deposit counts on the day that it's paid. Its
  lines must all have the same date, which catches two invoices that share a number.
- Stated tax is taken as it is, and isn't compared with the rate.
- Ids must match in case, and column names needn't. Invisible characters are dropped only from ids,
  and a row that has one isn't blank.
- Blank rows are skipped, even above the header. Any other row must have a cell for each column.
- Quotes that aren't valid CSV, such as a single ditto mark, are refused as that, and not as joined
  rows.
- An amount with a fraction of a cent, a thousands separator, a currency sign or an exponent is
  refused. So is one with exactly three decimal places, since 1.500 may mean fifteen hundred.
- A rate has up to four decimal places, and rates that are equal are one rate.
- One file's amounts, ignoring their signs, may add up to 92,233,720,368,547,758.07 at most.
- An entry for 0.00 is accepted, and gets no row among the payments or the credit notes.
- An overpayment or excess credit is flagged in the period when it arose, even if it was later
  refunded. The table by invoice lists only invoices with an entry in the period.
- Each option may be given only once.
