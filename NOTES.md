# Notes

## Open questions
- **Should a credit note on a paid invoice give tax back before the money is refunded?** SPEC.md
  only speaks of crediting unpaid amounts. For now it doesn't: the credit is flagged and held, and
  the tax comes back in the period of the refund.
- **Do sales at 0% count as taxable sales?** For now they get a row of their own, and are part of
  the total.

## Rules that must always hold
1. Once an invoice is settled, the tax that I reported in all periods plus the tax that credits
   canceled is the invoice's tax, to the cent.
2. Every cent that I receive is reported once, in the period when I received it, as a sale, as tax
   or as an overpayment.
3. A payment or a credit is spread over the rates in proportion to what is still unpaid.
4. A credit note never makes me owe tax.
5. Money beyond an invoice's balance is flagged, and is never a taxable sale.
6. A refund never takes back more tax than I reported.
7. A report that I've filed doesn't change when later payments are added, or when the rows of my
   files are put in another order.
