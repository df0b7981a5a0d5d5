# Reviews

## 2027-01-06, at 8219755: no bug found

### What was tried
All of it was run through the built program.
- **6,000 random books against a new model** of README.md's rules, with credits at a rate, refunds,
  transfers, deposits, ties, zeros, shuffled rows, and amounts from a cent to over 10^15. Every printed
  row matched, in the totals, the flags, both traces and the table by invoice.
- **Odd text:** amounts, rates, dates and periods at their edges, byte-order marks, other encodings and
  line endings, stray quotes, and ids with control characters or named "Total".
- **Odd files:** empty, cut short, the same content twice, a folder, and output that's full or closed.
- **Size:** the largest amount, paid, credited and transferred; 200,000 invoices; 600,000 rows for one
  invoice; 50,000 rates on one invoice; and 5,000 columns. None took over 3 seconds.

### For the owner to decide
Each of these follows the rules in README.md and NOTES.md, but could hurt a user. The worst come first.
Unless it says otherwise, invoices A and B are each 1,000.00 plus 200.00 at 20%, the period is 2026-Q1,
and the run exits 0 with no flag.

1. **A `rate` column under a slightly different name is ignored.** A also has 1,000.00 at 0%, which is
   credited at rate `0` before the other 1,200.00 is paid. That's 200.00 of tax. If the column is headed
   `tax rate` or `rate %`, or `rate` with a zero-width space after it, the report has 109.09 and calls A
   settled. Should a near miss be refused, and invisible characters be dropped from headers too?
2. **Ditto marks can still lose a payment, if the second row is a cell short.** Only one of these two
   lines has enough commas, so P2 vanishes, and the tax is 200.00 where 400.00 is owed. README.md doesn't
   name this limit of the rule. Should the rule be stricter?
   ```text
   payment,date,invoice,amount,ref,note
   P1,2026-02-01,A,1200.00,r,"
   P2,2026-02-01,B,1200.00,"
   ```
   The limit that README.md does name, a lone quote in the header, gives 0.00 of tax. So does a payments
   file whose last column is unused and whose lines end in U+0085 or U+2028. Should a file with no rows
   get a warning?
3. **An invoice that's exported twice is doubled.** With A's line there twice, paying 1,200.00 leaves it
   "1,200.00 unpaid". If the customer also pays twice, the tax is 400.00, and no overpayment is flagged.
   Two equal lines can be real, but should they be flagged?
4. **A rate of `0.2` that means 20% is taken as 0.2%.** With A's tax left blank, paying 600.00 reports
   1.20 of tax, and not 100.00.
5. **A payment with the wrong year passes as a deposit.** A is dated 2026-01-01, and its payment is typed
   as 2025-01-10. Its tax moves to a quarter that's long filed, and 2026-Q1 doesn't mention A at all.
   Even the year 0026 is accepted. Should an entry long before its invoice be flagged?
6. **An unpaid invoice that's dated after the period isn't listed,** although the ticket asks for every
   open invoice in the file. This is the open question in NOTES.md. It keeps filed reports steady, but an
   invoice mistyped as 2062 is missing from "Not yet due" with no warning.
7. **Look-alike ids count twice.** A payment of 600.00 that's there as `P-1`, and again with a no-break
   hyphen (U+2011), reports 200.00 of tax, and not 100.00.
8. **A file that's cut short in its last amount is accepted.** `1200.00` cut to `12` reports 2.00 of tax.
   The only sign is the missing line break, which CSV allows.
9. **A refund that's dated before its credit note lowers the tax at the wrong rate.** A also has 1,000.00
   at 0%, and is paid in full. The 0% goods are refunded, and credited at that rate a day later. The tax
   is 109.09, and not 200.00. The credit is flagged, and A stands as in README.md's customer who pays
   short, but the report doesn't say that it needs a transfer to itself.
10. **Credit beyond an invoice's total stays open for good.** A is credited 1,200.00 twice in 2025, and
    never paid. The report for 2030 still lists it with "1,200.00 of credit held", and a transfer is
    refused, since nothing was paid. Should such a credit be a mistake, as it is when it names a rate?

Leftover cents still build up across rates just as README.md shows, which the owner has accepted.

## 2027-01-07, at 5a8f05b: no bug found

### What was tried
This looked where the review above didn't, and again used the built program.
- **Refusals:** 10,533 refunds, credits and transfers that were too large, in 3,000 random books. Each
  message had the right file and line, and its limit was exact: that amount passed, and a cent more
  didn't. Among invoices with transfers, the earliest was named first.
- **The limit on amounts in all four files at once,** in about half of those books. Nothing overflowed.
- **One period against another,** in the same books. Three months added up to their quarter at every
  rate, and each "Due earlier" was the sum of the earlier months' "Due now".
- **30,000 randomly damaged files.** None crashed it, and no refusal printed a report. In the 1,696 that
  were accepted, sales, tax and overpayments came to the payments as Python's CSV reader saw them.
- **Files and options:** links, broken and looping links, standard input, a pipe that stalls for 70
  seconds, a file replaced during a run, a slow reader, a limit on the output's size, and options that
  are empty, misspelled or followed by two files.
- **Size:** a million invoices took 5 seconds and 1.5 GB. 200,000 transfers from one invoice, 200,000
  flags, and 5,000 payments over 300 rates each took under 2 seconds.

### For the owner to decide
These are in addition to the ten above, and have the same defaults. The worst come first.

11. **Stated tax that's far from its rate is accepted.** A is written as two lines of 500.00 at 20%, and
    1,200.00 is paid, so 200.00 is owed. If the export repeats the invoice's 200.00 of tax on each line,
    the report has 342.86. If it's on the first line and the second is blank, the report has 276.92. On a
    single line with `net` and `tax` swapped, it has 1,000.00 of tax on 200.00 of sales "at 20%", and
    calls A settled. Should a large difference from the rate be flagged?
12. **A deposit that's entered late can miss every return.** 600.00 is paid on 2026-03-20, and A isn't
    written until 2026-04-10. Q1 is refused while A isn't in the file, so the bookkeeper leaves the row
    out and files. With both added, and the rest paid in May, Q2 has 100.00 due and 100.00 "Due earlier"
    that was never filed. README.md names this limit. Should it say how to enter such a deposit?
13. **A payments file with just the period's rows taxes an overpayment.** A is paid 600.00 in Q1 and
    1,200.00 in Q2. Without the Q1 row, Q2 has 200.00 of tax and no flag, where it should have 100.00 and
    a flag for 600.00. README.md warns of this, but `--help` doesn't.
14. **Three more ways for a payment to count twice,** as in item 7. A payment of 600.00 reports 200.00 of
    tax if it's there as `0017` and as `17`, as a spreadsheet would leave it; with `é` as one character
    and as two; or as `P1` with and without U+061C. That one is an invisible mark of text direction, like
    U+200E, but isn't dropped. In the last two cases, the report's two rows look the same. Should
    payments with the same date, invoice and amount be flagged?
15. **Columns that disown a row are ignored.** A payment of 1,200.00 whose `status` is `void`, or whose
    `currency` is `JPY`, reports 200.00 of tax. Should a file with such a column get a warning?
16. **A bounced payment and its replacement can change the tax.** A also has 1,000.00 at 0%. It's paid
    1,100.00, and then credited 500.00 at rate `0`, which gives 100.00 of tax. If the payment then bounces
    and is replaced on one day, the tax is 129.41, and 500.00 is flagged as overpaid. That follows
    README.md, and the invoice's whole tax is the same. But NOTES.md's "neither changes the tax" is only
    true of the part that's flagged. Should it say so?
17. **Ditto marks still lose a payment if the line between them ends in a lone CR,** and the others in
    LF. Two full rows of 1,200.00, for A and B, then report 200.00 and not 400.00. It takes an odd file,
    since a lone CR outside quotes is refused.
18. **Some true histories are refused for their order within a day,** with exit code 1. Transfer `T9`
    from A to B, and then `T10` from B onward, fails because `T10` sorts first. A refund from B on the day
    that 300.00 was transferred to it is "more than the 0.00 that invoice B had received" by that day.
    Should these messages mention the order?
