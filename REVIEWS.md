# Reviews

## 2027-01-06, at 8219755: no bug found

### What was tried
All of it was run through the built program.
- **6,000 random books against a new model** of README.md's rules, with credits at a rate, refunds,
  transfers, deposits, ties, zeros, shuffled rows, and amounts from a cent to over 10^15. Every printed
  row matched, in the totals, the flags, both traces and the table by invoice.
- **Odd text:** amounts, rates, dates and periods at their edges, byte-order marks, other encodings and
  line endings, stray quotes, and ids with control characters or named "Total".
- **Odd files:** empty, cut short, the same content twice, a folder, and output that's full or closed.
- **Size:** the largest amount, paid, credited and transferred; 200,000 invoices; 600,000 rows for one
  invoice; 50,000 rates on one invoice; and 5,000 columns. None took over 3 seconds.

### For the owner to decide
Each of these follows the rules in README.md and NOTES.md, but could hurt a user. The worst come first.
Unless it says otherwise, invoices A and B are each 1,000.00 plus 200.00 at 20%, the period is 2026-Q1,
and the run exits 0 with no flag.

1. **A `rate` column under a slightly different name is ignored.** A also has 1,000.00 at 0%, which is
   credited at rate `0` before the other 1,200.00 is paid. That's 200.00 of tax. If the column is headed
   `tax rate` or `rate %`, or `rate` with a zero-width space after it, the report has 109.09 and calls A
   settled. Should a near miss be refused, and invisible characters be dropped from headers too?
2. **Ditto marks can still lose a payment, if the second row is a cell short.** Only one of these two
   lines has enough commas, so P2 vanishes, and the tax is 200.00 where 400.00 is owed. README.md doesn't
   name this limit of the rule. Should the rule be stricter?
   ```text
   payment,date,invoice,amount,ref,note
   P1,2026-02-01,A,1200.00,r,"
   P2,2026-02-01,B,1200.00,"
   ```
   The limit that README.md does name, a lone quote in the header, gives 0.00 of tax. So does a payments
   file whose last column is unused and whose lines end in U+0085 or U+2028. Should a file with no rows
   get a warning?
3. **An invoice that's exported twice is doubled.** With A's line there twice, paying 1,200.00 leaves it
   "1,200.00 unpaid". If the customer also pays twice, the tax is 400.00, and no overpayment is flagged.
   Two equal lines can be real, but should they be flagged?
4. **A rate of `0.2` that means 20% is taken as 0.2%.** With A's tax left blank, paying 600.00 reports
   1.20 of tax, and not 100.00.
5. **A payment with the wrong year passes as a deposit.** A is dated 2026-01-01, and its payment is typed
   as 2025-01-10. Its tax moves to a quarter that's long filed, and 2026-Q1 doesn't mention A at all.
   Even the year 0026 is accepted. Should an entry long before its invoice be flagged?
6. **An unpaid invoice that's dated after the period isn't listed,** although the ticket asks for every
   open invoice in the file. This is the open question in NOTES.md. It keeps filed reports steady, but an
   invoice mistyped as 2062 is missing from "Not yet due" with no warning.
7. **Look-alike ids count twice.** A payment of 600.00 that's there as `P-1`, and again with a no-break
   hyphen (U+2011), reports 200.00 of tax, and not 100.00.
8. **A file that's cut short in its last amount is accepted.** `1200.00` cut to `12` reports 2.00 of tax.
   The only sign is the missing line break, which CSV allows.
9. **A refund that's dated before its credit note lowers the tax at the wrong rate.** A also has 1,000.00
   at 0%, and is paid in full. The 0% goods are refunded, and credited at that rate a day later. The tax
   is 109.09, and not 200.00. The credit is flagged, and A stands as in README.md's customer who pays
   short, but the report doesn't say that it needs a transfer to itself.
10. **Credit beyond an invoice's total stays open for good.** A is credited 1,200.00 twice in 2025, and
    never paid. The report for 2030 still lists it with "1,200.00 of credit held", and a transfer is
    refused, since nothing was paid. Should such a credit be a mistake, as it is when it names a rate?

Leftover cents still build up across rates just as README.md shows, which the owner has accepted.
