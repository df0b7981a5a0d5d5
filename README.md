# cashtax

Turns invoices, payments and credit notes into a cash-basis sales tax report: taxable sales and tax
due per rate, traced to each payment, without gaining or losing a cent.

```sh
stet build -o cashtax
./cashtax --invoices example/invoices.csv --payments example/payments.csv \
  --credits example/credits.csv --period 2026-Q1
```

```text
Cash-basis sales tax, 2026-01-01 to 2026-03-31

Rate   Taxable sales  Tax due
20%           558.64   111.73
5%            123.46     6.17
0%             50.00     0.00
Total         732.10   117.90

Flags
OVERPAYMENT: payment P-2 on 2026-02-02 exceeds invoice INV-2's balance by 10.00, which isn't a taxable sale.

Payments and refunds
Date        Entry        Invoice  Received  Rate  Taxable sales  Tax due  Overpaid
2026-01-15  payment P-1  INV-1      500.00   20%         308.64    61.73
2026-01-15  payment P-1  INV-1                5%         123.46     6.17
2026-02-02  payment P-2  INV-2      360.00   20%         250.00    50.00
2026-02-02  payment P-2  INV-2                0%          50.00     0.00
2026-02-02  payment P-2  INV-2                                               10.00

Credit notes
Date        Entry        Invoice  Credited  Rate  Sales canceled  Tax canceled  Held
2026-03-01  credit CN-1  INV-1      100.00   20%           61.73         12.34
2026-03-01  credit CN-1  INV-1                5%           24.69          1.24

Tax by invoice, at 2026-03-31
Invoice  Charged  Due earlier  Due now  Canceled  Not yet due  Status
INV-1     220.00         0.00    67.90     13.58       138.52  1,020.00 unpaid
INV-2      50.00         0.00    50.00      0.00         0.00  settled, 10.00 overpaid
```

The period is a calendar year (`2026`), a quarter (`2026-Q1`), a month (`2026-03`) or a range that
includes both ends (`2026-01-15..2026-04-14`). `--credits` is optional. The exit code is 0 for a
report, even one with flags, 1 for a mistake in a file, 2 for a wrong option or a file that can't be
read, and 3 if the report couldn't be written. A mistake is named by file and line, and no report is
printed.

## The files
They're UTF-8 CSV with a header row. Columns may be in any order, and others are ignored. Dates are
like `2026-01-31`, and amounts like `1234.50`, all in one currency. **Give each invoice's whole
history,** and not just the period's rows, since earlier entries decide what was still unpaid.

| File | Columns | A row is |
|-|-|-|
| invoices | `invoice`, `date`, `rate`, `net`, `tax` | one line of an invoice. `rate` is a percentage, so `20` or `20%` and not `0.2`. A discount line is negative |
| payments | `payment`, `date`, `invoice`, `amount` | money received, tax included, or a refund if it's negative. A payment for several invoices has a row for each |
| credits | `credit`, `date`, `invoice`, `amount` | a credit note, tax included, as a positive amount |

Fill in `tax` as it was on the invoice. Where it's blank, it's worked out on the total of the
invoice's blank lines at that rate, with half a cent rounding up.

## How amounts are placed
- **Order.** Entries are taken by date. On one day, credits come first, then payments, then refunds,
  each in the text order of their ids.
- **Across rates.** A payment or a credit is spread in proportion to what's unpaid at each rate, tax
  included. Each share is rounded down, and the leftover cents go to the shares that lost most. In a
  tie, the higher rate gets the cent.
- **Within a rate.** A share's tax is in proportion to the tax that's still unpaid at that rate, with
  half a cent rounding up. So the last installment takes exactly what's left.
- **Beyond the balance.** Extra money is flagged as an overpayment, and isn't a sale. Extra credit is
  flagged and held. Neither moves to another invoice.
- **Refunds.** A refund returns any overpayment first. The rest undoes paid sales, in proportion to
  what was paid, and lowers the tax of the refund's own period. That much is then owed again, unless
  held credit cancels it. [example/2026-Q2.txt](example/2026-Q2.txt) shows one.

## What's proved
For any invoice and any entries:
- Once an invoice is settled, the tax reported plus the tax canceled is its original tax, at every
  rate. Settled or not, the tax reported in total is never negative or more than was charged, even
  with refunds.
- Each of an invoice's entries is taken once, in date order, and every cent of a payment or a refund
  is a sale, tax or an overpayment.
- Each rate's share of a payment or a credit is less than a cent from its exact proportion.
- A credit note reports no sale and no tax.
- Just the money beyond the balance is an overpayment.
- The report's figures for a rate are the sum of the entries that are dated in the period.

## What's only tested
Reading the files and the period, working out blank tax, matching entries to their invoices, the
order within a day, and which share gets a leftover cent are only tested. So is all of the printing,
including the flags, the Total row and the table by invoice, and that a report doesn't depend on
later entries or on the order of rows. The tests compare the printed totals with a separate model on
generated books, and reconcile four printed quarters of 20,000 invoices to the cent.

The proofs don't rule out a crash. Totals can't overflow because each file's amounts are limited
as it's read, and the arithmetic is also checked at run time.
