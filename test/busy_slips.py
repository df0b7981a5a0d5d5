#!/usr/bin/env python3
"""Runs the built program on many invoices that each have all three slips that are flagged, and on one
payment that's there a great many times. It checks every flag, and that all the money still counts.
An argument sets the number of invoices."""
import random

from harness import report, size

INVOICES = size(20_000)
rng = random.Random(1)
files = {"invoices": [f"ALL,2026-01-01,0,{INVOICES},"], "payments": []}

flags = [f"CHECK REPEAT: invoice ALL has {INVOICES} payments of 1.00 on 2026-03-01."]
for number in range(INVOICES):
    invoice = f"I{number}"
    files["invoices"] += [f"{invoice},2026-01-01,20,500.00,200.00"] * 2
    files["payments"] += [
        f"P,2025-01-10,{invoice},140.00",
        f"0017,2026-02-01,{invoice},70.00",
        f"17,2026-02-01,{invoice},70.00",
        f"P{number},2026-03-01,ALL,1.00",
    ]
    flags += [
        f"CHECK TAX: invoice {invoice} has 400.00 of tax on 1,000.00, which isn't 20%.",
        f"CHECK DATE: payment P on 2025-01-10 is long before invoice {invoice}, dated 2026-01-01.",
        f"CHECK REPEAT: invoice {invoice} has 2 payments of 70.00 on 2026-02-01.",
    ]

_, totals, flagged, *_ = report("2026-Q1", files, rng).split("\n\n")

assert flagged.splitlines() == ["Flags", *sorted(flags)], "the flags aren't the slips, in text order"
total = totals.splitlines()[-1].split()
assert total == ["Total", f"{101 * INVOICES:,}.00", f"{40 * INVOICES:,}.00"], total
