# cashtax

Some businesses owe sales tax when the customer pays, whenever the invoice was written. cashtax is a
command for their bookkeepers. It reads CSV files of invoices, payments and credit notes, and prints a
period's taxable sales and tax due at each rate, traced to each payment. It splits partial payments
across an invoice's rates without gaining or losing a cent.

Read [Limits](#limits) before you file a return, since some mistakes in the files go unnoticed.

## Running it
From the top of this project, these commands build the program and report on the first quarter of the
books in [example/](example).

```sh
stet build -o cashtax
./cashtax --invoices example/invoices.csv --payments example/payments.csv \
  --credits example/credits.csv --period 2026-Q1
```

```text
Cash-basis sales tax, 2026-01-01 to 2026-03-31

Rate   Taxable sales  Tax due
20%           558.64   111.73
5%            123.46     6.17
0%             50.00     0.00
Total         732.10   117.90

Flags
OVERPAYMENT: payment P-2 on 2026-02-02 exceeds invoice INV-2's balance by 10.00, which isn't a taxable sale.

Payments and refunds
Date        Entry        Invoice  Received  Rate  Taxable sales  Tax due  Overpaid
2026-01-15  payment P-1  INV-1      500.00   20%         308.64    61.73
2026-01-15  payment P-1  INV-1                5%         123.46     6.17
2026-02-02  payment P-2  INV-2      360.00   20%         250.00    50.00
2026-02-02  payment P-2  INV-2                0%          50.00     0.00
2026-02-02  payment P-2  INV-2                                               10.00

Credit notes
Date        Entry        Invoice  Credited  Rate  Sales canceled  Tax canceled  Held
2026-03-01  credit CN-1  INV-1      100.00   20%           61.73         12.34
2026-03-01  credit CN-1  INV-1                5%           24.70          1.23

Tax by invoice, at 2026-03-31
Invoice  Charged  Due earlier  Due now  Canceled  Not yet due  Status
INV-1     220.00         0.00    67.90     13.57       138.53  1,020.00 unpaid
INV-2      50.00         0.00    50.00      0.00         0.00  settled, 10.00 overpaid
Total     270.00         0.00   117.90     13.57       138.53
```

The first table has the figures for your return. The flags point out what needs a look, and the next
two tables show where each figure came from. The last one shows where each invoice stood at the end of
the period.

The period is a calendar year (`2026`), a quarter (`2026-Q1`), a month (`2026-03`) or a range that
includes both ends (`2026-01-15..2026-04-14`). You can leave out `--credits`, and you can add
`--transfers` with a file of money that was moved between invoices.

The exit code is 0 for a report, even one with flags, 1 for a mistake in a file, and 2 for a wrong
option or a file that can't be read. It's 3 if the report couldn't be written, or 141 if its pipe was
closed. A mistake is named by its file and line, and no report is printed.

## The files
Each file is UTF-8 CSV with a header row. Columns may be in any order, and others are ignored, with one
exception under "Likely slips". Dates are like `2026-01-31`, and amounts like `1234.50`, all in one
currency. **Give each invoice's whole history,** and not just the period's rows, since earlier entries
decide what was still unpaid.

| File | Columns | A row is |
|-|-|-|
| invoices | `invoice`, `date`, `rate`, `net`, `tax` | one line of an invoice. `rate` is a percentage, so `20` or `20%` and not `0.2`, and below 1% it needs its sign. A discount line is negative |
| payments | `payment`, `date`, `invoice`, `amount` | money received, tax included, or a refund if it's negative. A payment for several invoices has a row for each |
| credits | `credit`, `date`, `invoice`, `amount`, and optionally `rate` | a credit note, tax included, as a positive amount. With a `rate`, written as on invoices, it's for just that rate. A note may have a row for each rate of an invoice, and one where it's blank |
| transfers | `transfer`, `date`, `from`, `to`, `amount` | money that's held on the invoice `from`, moved to the invoice `to`, which may be the same one. The amount can't be negative, and an id can be used only once |

An *entry* is a payment, a refund, a credit or one side of a transfer.

Fill in `tax` as it was on the invoice. Where it's blank, it's worked out on the total of the
invoice's blank lines at that rate, with half a cent rounding up, or away from zero for a discount.

**Ids and column names.** These invisible characters are dropped from both in all four files, wherever
they stand: U+00AD, U+200B to U+200F, U+202A to U+202E, U+2060 to U+2069, and U+FEFF. Then the spaces
around them are trimmed. What remains is matched, ordered and printed, and if nothing remains of an id,
it's refused as blank.

**Ditto marks.** To CSV, a lone `"` in each of two rows makes one long cell, which would hide a row.
So a row that isn't blank, the header included, is a mistake if it runs over several lines and two or
more of those lines each have enough commas for a whole row. That's at least the header's number of
columns less one, counting commas inside quotes too. Other cells of several lines, such as addresses,
are accepted.

## How amounts are placed
- **Order.** Entries are taken by date. On one day, credits come first, then payments, then refunds,
  then transfers, each in the text order of their ids. A note's rows for an invoice are separate
  entries, taken highest rate first and blank last. Each transfer is finished before the next begins.
- **Across rates.** A payment, or a credit that names no rate, is spread in proportion to what's unpaid
  at each rate, tax included. Each share is rounded down, and the leftover cents go to the shares that
  lost most. In a tie, the higher rate gets the cent.
- **A credit at a rate** cancels only what's unpaid at that rate. The rest is held at that rate, even
  while others are unpaid. It's a mistake if the invoice lacks the rate, or if the credit is more than
  the rate's net plus tax, less what's canceled or held there by then.
- **Within a rate.** The ratio is the invoice's original tax at that rate, divided by its original net
  plus tax there. After every entry, the tax reported so far is what's been paid at that rate, less
  what refunds undid, times the ratio, to the nearest cent, with half a cent rounding up. The tax
  canceled so far is worked out the same way from what credits canceled, including held credit that a
  refund released, but half a cent rounds down, so that a settled invoice adds up. An entry's tax is
  the change in these figures, and the rest of its share is sales. A rate whose net and tax are both
  zero gets nothing.
- **Beyond the balance.** Extra money is flagged as an overpayment, and isn't a sale. Extra credit is
  flagged and held, and gives no tax back until the money is refunded or transferred. Neither moves to
  another invoice without a transfer.
- **Refunds.** A refund returns any overpayment first. Next it releases credit that's held at named
  rates, in proportion to what's held at each, and each share undoes paid sales at its own rate and
  cancels them. The rest undoes paid sales, in proportion to what's still paid. That much is then owed
  again, unless other held credit cancels it. Undoing a sale lowers the tax of the refund's own period.
  [example/2026-Q2.txt](example/2026-Q2.txt) shows one.
- **Transfers.** On its date, a transfer acts as a refund on `from`, and then as a payment on `to`,
  where any excess is an overpayment. It can take at most `from`'s overpayment, plus the lesser of all
  its held credit and what's been paid on its sales, tax included and less what was undone. More than
  that is a mistake, whose message gives the most that could move.

### A customer who pays short before the credit note is written
Invoice A is for 1,000.00 at 20% and 1,000.00 at 0%. The customer sends the 0% goods back and pays the
1,200.00 that's left, and you write the credit note afterward:

```text
payment,date,invoice,amount
P1,2026-02-10,A,1200.00

credit,date,invoice,amount,rate
C1,2026-03-20,A,1000.00,0
```

The payment came first, so it was spread over both rates, and Q1 has 109.09 of tax. The credit cancels
the 454.55 that's unpaid at 0%, and A stands at "545.45 unpaid, 545.45 of credit held". A transfer from
the invoice to itself settles it:

```text
transfer,date,from,to,amount
T1,2026-04-02,A,A,545.45
```

With `--transfers`, Q1 stays as it was, and Q2 has the rest of the 200.00:

```text
Payments and refunds
Date        Entry        Invoice  Received  Rate  Taxable sales  Tax due  Overpaid
2026-04-02  transfer T1  A         -545.45    0%        -545.45     0.00
2026-04-02  transfer T1  A          545.45   20%         454.54    90.91

Credit notes
Date        Entry        Invoice  Credited  Rate  Sales canceled  Tax canceled     Held
2026-04-02  transfer T1  A                    0%          545.45          0.00
2026-04-02  transfer T1  A                                                      -545.45

Tax by invoice, at 2026-06-30
Invoice  Charged  Due earlier  Due now  Canceled  Not yet due  Status
A         200.00       109.09    90.91      0.00         0.00  settled
Total     200.00       109.09    90.91      0.00         0.00
```

## The table by invoice
This table lists each invoice that has an entry or a transfer in the period, and each other one that's open at
the period's end, in the text order of their ids. An invoice is open if anything is unpaid on it, even
at 0%, or if it holds an overpayment or credit. What's held from an earlier period isn't flagged again.
With no invoice to list, the table is left out.

**An invoice that's dated after the period stays out,** unless it had an entry, such as a deposit, by
the period's end. So later sales don't change a report that you've filed.

The Total adds up the rows listed. Its "Due now" is the tax due at the top of the report, and in every
row "Charged" is the sum of the other four figures.

## Likely slips
The command also looks for five common slips. It refuses two of them as mistakes, and gives the others
a `CHECK` flag. Such a flag never changes a figure, a table or the exit code, so mend the file if it's
a slip. These flags go under "Flags", after overpayments and excess credit, in the text order of their
lines.

- **Tax that's far from its rate is flagged.** For each invoice with an entry or a transfer in the
  period, that's each rate whose total tax is more than 1.00 from its total net times the rate,
  unrounded. Stated tax still counts as it is.

  `CHECK TAX: invoice A has 400.00 of tax on 1,000.00, which isn't 20%.`
- **A payment that's more than 183 days before its invoice is flagged,** in each period that includes
  the invoice's date or any of the 183 days after it. It still counts on its own date, since it may be
  a deposit. Refunds, credits, transfers and payments of 0.00 don't get this flag.

  `CHECK DATE: payment P1 on 2025-01-10 is long before invoice A, dated 2026-01-01.`
- **Payments that share an invoice, a date and an amount other than 0.00 are flagged,** once for each
  group, in their own period. So are refunds, as "refunds" and with no minus sign. They all still count.

  `CHECK REPEAT: invoice A has 2 payments of 600.00 on 2026-02-01.`
- **A credit's rate under another name is a mistake.** If the credits file has no `rate` column, it
  can't have one with "rate" anywhere in its name, in any case, such as `Tax Rate`. Rename it, or add a
  `rate` column, even a blank one, beside which such columns are ignored.
- **A rate above 0 and below 1 is a mistake unless it's written with `%`,** on invoices and on credits,
  since a spreadsheet may write 20% as `0.2`. So a real rate of half a percent has to be `0.5%`.

## Limits
### Histories that need care
- **A deposit needs its invoice in the file,** even if that isn't written yet. Don't leave the deposit
  out to get a report. If you add it after its period is filed, later reports show its tax as "Due
  earlier", and it misses every return. Instead, enter the deposit on the day that it was paid, and
  enter the invoice with the number, date and lines that it will have. Its date has no effect on the
  tax, but changing its lines can change the filed period. If you don't know them yet, give the deposit
  an invoice of its own, and bill the rest on another.
- **A refund that's dated before its credit note is spread over all the rates,** even if the note names
  one. Suppose that 1,000.00 at 20% and 1,000.00 at 0% are paid in full, and the 0% goods are refunded
  a day before they're credited. The tax is then 109.09, and not 200.00. The credit is flagged, but the
  report doesn't say what to do. A transfer from the invoice to itself puts it right, as it does for
  the customer who pays short, above. A note that's dated by the day of its refund needs no transfer.
- **Credit beyond an invoice's total stays open for good,** if it names no rate. An invoice that's
  credited in full twice and never paid is listed with credit held in every later report. No transfer
  can clear that, since nothing was paid, so correct the credits file.
- **A true history can be refused for its order within a day.** A refund fails if it returns money that
  was transferred in on the same day, since refunds come first. Transfer `T10` fails if it passes on
  what `T9` brought that day, since `T10` is first in text order. The message doesn't mention the order.
  Use ids that sort as they happened, such as `T09`, or date the later entry a day later.
- **Leftover cents can build up across rates,** since a credit of 0.01 always goes to the largest
  balance. On 100.00 at 0% and 50.00 plus 10.00 at 20%, paying 70.00 reports 4.38 of tax after one
  credit of 20.00, but 5.00 after 2,000 credits of 0.01.

### Mistakes that go unnoticed
- **Ditto marks can still hide a row.** That happens if the second of the two rows is a cell short, or
  if the line between the marks ends in a lone CR. A lone quote in the header that's closed in an
  earlier column of a row hides rows too. Any row after that is refused for its length, but if there's
  none, the file is read as having no rows.
- **Odd line endings can hide every row.** If lines end in U+0085 or U+2028, and the last column is one
  that's ignored, the whole file is read as a header. A file with no rows gets no warning.
- **A file that's cut short in its last amount is accepted,** so `1200.00` that's cut to `12` counts as
  12.00.
- **Columns such as `status` or `currency` are ignored.** A payment that's marked `void` or `JPY` counts
  like any other, so take such rows out. A credits column like `VAT %` is ignored too, with its rates.
- **A missing row isn't caught.** Without an invoice's earlier payments, an overpayment can be taxed as
  a sale.
- **An invoice's line that's there twice counts twice,** since two equal lines can be real.
- **Ids that only look alike are different,** such as those with a Latin and a Cyrillic A, or with two
  kinds of hyphen. So are `0017` and `17`.
- **An unpaid invoice whose date is mistyped as a later one** is missing from the table by invoice
  until that date.

### Checks that are guesses
Each of these can object to something that's right, and miss something that's wrong.
- `CHECK TAX` can flag tax that was rightly rounded on each of hundreds of lines. It misses a slip of
  1.00 or less, and slips that cancel out within a rate.
- `CHECK DATE` can flag a real deposit. It misses a date that's too late, or at most 183 days early. So
  a payment that was really made more than 183 days after its invoice can have the wrong year and no
  flag.
- `CHECK REPEAT` can flag two real payments. It misses a copy with another date, amount or invoice.
- The rule on a credit's rate under another name also refuses `exchange rate` and `Corporate`.
- The rule on fractions takes a `1` that means 100% as 1%, and `0.2%` as what it says.
- The rule on ditto marks can refuse a real note with many commas. Take out its commas or its line
  breaks.

## What's proved
The proofs start from the invoices and entries as they were read, and end with the report's figures
before they're printed. "Reported" means worked out from the files that you give now, since the
command doesn't know what you filed. For any invoices, entries and period:
- **Every entry is applied once,** to its own invoice, in the order under "How amounts are placed". The
  report lists just those that are dated in the period, and a rate's figures are their sum.
- **No cent is gained or lost.** Every cent that's paid, refunded or transferred is a sale, tax or an
  overpayment. A period's sales, tax and overpayments come to its payments less its refunds, whatever
  was transferred.
- **Amounts are spread in proportion.** Each rate's share of a payment, or of a credit with no rate, is
  less than a cent from its exact proportion of what was then unpaid. A refund takes the steps under
  "Refunds", and each step is spread as closely. A transfer follows the rules for a refund and a payment.
- **An overpayment is exactly the money beyond the balance.**
- **A credit note reports no sale and no tax.** It cancels what's unpaid, and only the rest is held.
- **A credit that names a rate stays at that rate.** It cancels what's unpaid there, holds the rest
  there, and touches no other. Even after refunds and transfers, what's canceled at a rate is no more
  than the credits that named that rate or none.
- **A refund never takes back more than was reported.** At each rate of an invoice, the tax reported so
  far is never negative, and never more than was charged and not canceled.
- **A transfer never leaves `from` owing more** at any rate, and keeps to the limit under "Transfers".
- **Tax doesn't drift within a rate of an invoice.** After every entry, the tax reported there so far
  is within half a cent of what's been paid there times the ratio under "Within a rate". The same goes
  for the tax canceled and what's been credited, and exact halves round as that rule says. Rounding can
  still build up over many invoices, and so can leftover cents across one invoice's rates.
- **A settled invoice adds up.** An invoice counts as settled exactly when, at every rate, the tax
  reported plus the tax canceled is its original tax, and its sales add up in the same way.
- **The table by invoice has the right invoices and figures.** It has just those described under "The
  table by invoice", each once and in order, with figures from their balances at the period's start and
  end. The Total adds them up, and its "Due now" is the sum of the rates' tax due. In every row, the
  Total included, "Charged" is the sum of the other four figures.
- **The `CHECK` flags are just those under "Likely slips",** with the figures and dates that those
  rules give. No entry is reported on an invoice that's more than 1.00 off a rate without a flag for
  that rate. Everything else in this list holds whether or not there are flags.
- **Later rows don't change a filed report's figures or flags.** You can add invoices and entries that
  are dated after its period, and put the entries in another order, though a mistake in a new row stops
  the run. A new invoice that's dated by the period's end can only add its own row to the table by
  invoice, and change that table's Total. This doesn't cover editing an invoice, even by adding a line,
  or adding an entry that's dated by the period's end, such as a deposit on a later invoice.
- **Once the files are read, only three things are refused:** a refund of more than its invoice had
  received and kept by then, a credit of more than was left at its rate, and a transfer beyond its
  limit.

It's also proved that reading never lets through two entries of one kind with the same id, invoice and
rate. The same payment under another id is only flagged.

## What's only tested
- **Reading** the files and the period. That includes that no row is skipped, except as "Limits" says.
  It also includes refusing joined rows, a rate like `0.2` and a column like `Tax Rate`, dropping
  invisible characters, working out blank tax, and adding up an invoice's lines by rate in any order.
- **Passing on what was read.** It's only tested that the command gives `build` the entries of all
  the files and the period that was asked for, and that a mistake gets the right message and exit code.
  That includes which entry is named when several are too large, and the most that it could have been.
- **Which share gets a leftover cent.** It's only proved that the same balance and amount always give
  the same answer.
- **Printing,** including the flags' words, amounts and order, adding up the rates for the Total at the
  top, and which figure goes in which row and column. So it's only tested that every flag is printed,
  and that the same figures and flags are printed as the same text.

On generated books, with invoices and entries on and around a period's ends, the tests compare the
whole printed report with a separate model's, and with itself after rows are added and shuffled, or
invisible characters are put into its ids and column names. They also reconcile four printed quarters of
20,000 invoices to the cent, settle 20,000 more by transfers, and check the flags on 20,000 with slips.

## What's checked at run time
The proofs don't rule out a crash, and say nothing about a run that crashes. Each file's amounts are
limited as it's read so that totals don't overflow. Checking that limit is proved not to crash, but
that it's enough is only tested, and the arithmetic is checked as it runs. So is that each entry's
invoice exists, and has the rate that a credit names.

## If you filed with an older version
Figures for past periods may differ from those that you filed, and a later report won't make up the
difference, so run those periods again to find it. Older versions rounded each entry's tax by itself,
and ignored a `rate` column among credits. To keep such a column from counting, blank its old cells,
or give it a name without "rate" in it.

## Finding your way in the code
A run goes through these files in src/, from top to bottom.

| File | What it does |
|-|-|
| main.stet, period.stet | They read the options and the files, and choose the exit code. |
| sheet.stet, books.stet | They turn CSV into invoices and entries, and refuse mistakes. |
| records.stet | It defines invoices and entries, and the order in which entries are taken. |
| ledger.stet | It replays each invoice's entries, and keeps what each one did. |
| account.stet, money.stet | They apply one entry to one invoice's balance, and do all the rounding. |
| slips.stet, report.stet | They work out one period's flags and figures. |
| layout.stet | It lays the report out as text. |

The claims about the whole report are on `build` in report.stet. Those about one invoice are on
`History` in ledger.stet and `Account` in account.stet, and the rules for `CHECK` flags are
`needs_a_flag` in slips.stet. src/theorems/ has what follows for every invoice and for a filed report,
and src/proofs/ has the lemmas.

A module's tests are beside it, and those in main.tests run the whole command. whole_report.tests and
overflow.tests try generated books, and src/testing/ has the model, the generators and the shared
helpers. The scripts in test/ run the built program. Check a change with `stet prove --thorough` and
`stet test --thorough --scripts`. [NOTES.md](NOTES.md) lists the rules that must always hold.
