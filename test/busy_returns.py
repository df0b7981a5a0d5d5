#!/usr/bin/env python3
"""Runs the built program on many customers who pay short and then return their 0% goods, and on one
long chain of transfers. It checks that moving what's held settles every invoice, leaves the filed
report alone and makes no money. An argument sets the number of customers."""
import random

from harness import cents, dollars, report, size, totals

CUSTOMERS = size(10_000)
rng = random.Random(1)
files = {"invoices": [], "payments": [], "credits": [], "transfers": []}

kept_net = kept_tax = 0
for number in range(CUSTOMERS):
    net, returned = rng.randint(100, 10**7), rng.randint(100, 10**7)
    tax = (net + 2) // 5
    files["invoices"] += [
        f"I{number},2026-01-01,20,{dollars(net)},",
        f"I{number},2026-01-01,0,{dollars(returned)},",
        f"K{number},2026-01-01,5,1.00,",
    ]
    files["payments"].append(f"P,2026-02-01,I{number},{dollars(net + tax)}")
    files["credits"].append(f"C,2026-03-01,I{number},{dollars(returned)},0")
    kept_net, kept_tax = kept_net + net, kept_tax + tax

# The first of the K invoices is paid for them all.
files["payments"].append(f"P,2026-02-01,K0,{dollars(105 * CUSTOMERS)}")
filed = report("2026-Q1", files, rng)

for words in map(str.split, filed.splitlines()):
    if words[:2] == ["EXCESS", "CREDIT:"]:
        invoice, held = words[8].removesuffix("'s"), cents(words[13])
        files["transfers"].append(f"S{invoice},2026-04-01,{invoice},{invoice},{dollars(held)}")
for number in range(1, CUSTOMERS):
    rest = dollars(105 * (CUSTOMERS - number))
    files["transfers"].append(f"T{number:09},2026-04-01,K{number - 1},K{number},{rest}")

assert report("2026-Q1", files, rng) == filed, "later transfers changed a filed report"

moved = sum(totals(report("2026-Q2", files, rng))["Total"])
assert moved == 105 * (CUSTOMERS - 1), "Q2's sales and tax aren't just the overpayment that was used"

year = report("2026", files, rng)
rates = totals(year)
assert rates["20%"] == (kept_net, kept_tax) and rates["0%"] == (0, 0), rates
assert rates["5%"] == (100 * CUSTOMERS, 5 * CUSTOMERS), rates
statuses = [row.split("  ")[-1] for row in year.split("\n\n")[-1].splitlines()[2:-1]]
assert statuses == ["settled"] * (2 * CUSTOMERS), "an invoice wasn't settled"
