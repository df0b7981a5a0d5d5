#!/usr/bin/env python3
"""Runs the built program on a busy year in which every invoice is settled, and checks that the
four printed reports add up to the files, that no invoice's tax drifts on the way, and that each
table by invoice ties to the tax that's left. An argument sets the number of invoices."""
import random
from collections import Counter

from harness import HEADERS, cents, dollars, report, size, totals

INVOICES = size(20_000)
RATES = {"20": 20_000, "9.975": 9_975, "8.875": 8_875, "5": 5_000, "0": 0}  # per 100,000
rng = random.Random(1)


def day_in(month):
    return f"2026-{month:02}-{rng.randint(1, 28):02}"


charged = Counter()  # by invoice, rate and "net" or "tax"
overpaid = 0
invoices, payments, credits = [], [], []
for number in range(INVOICES):
    invoice, owed = f"I{number}", 0
    for rate in rng.sample(list(RATES), rng.randint(1, 4)):
        net = rng.randint(1, 10 ** rng.randint(1, 8))
        tax = (net * RATES[rate] + 50_000) // 100_000
        invoices.append(f"{invoice},2025-12-01,{rate},{dollars(net)},")
        charged.update({(invoice, f"{rate}%", "net"): net, (invoice, f"{rate}%", "tax"): tax})
        owed += net + tax

    # The first invoice is paid in a great many installments.
    entries, balance = [], owed
    for part in range(INVOICES if number == 0 else rng.randint(0, 6)):
        amount = rng.randint(0, owed // (INVOICES if number == 0 else 2))
        kind = "credit" if rng.random() < 0.2 else "payment"
        entries.append((day_in(rng.randint(1, 8)), kind, f"E{part}", amount))
        if kind == "payment" and rng.random() < 0.1:
            entries.append((day_in(rng.randint(9, 11)), "refund", f"R{part}", -amount))
        else:
            owed -= amount
    entries.append((day_in(12), "payment", "LAST", owed + rng.choice([0, 0, 0, 1, 5_000])))

    # A payment that's refunded later may be an overpayment in the meantime.
    for date, kind, name, amount in sorted(entries):
        rows = credits if kind == "credit" else payments
        rows.append(f"{name},{date},{invoice},{dollars(amount)}")
        if kind == "payment":
            overpaid += max(amount - max(balance, 0), 0)
        balance -= amount

files = {"invoices": invoices, "payments": payments, "credits": credits}
headers = HEADERS | {"credits": "credit,date,invoice,amount"}

billed = charged.copy()
reported = Counter()  # so far, with the same keys
flagged = 0
for quarter in range(1, 5):
    text = report(f"2026-Q{quarter}", files, rng, headers)
    sections = text.split("\n\n")[2:]

    traced = Counter()
    for section in sections:
        title, *lines = section.splitlines()
        for words in map(str.split, lines):
            if words[0] == "OVERPAYMENT:":
                flagged += cents(words[words.index("by") + 1])
            elif title in ["Payments and refunds", "Credit notes"] and words[-3].endswith("%"):
                invoice, (rate, net, tax) = words[3], words[-3:]
                for part, figure in [("net", net), ("tax", tax)]:
                    charged[invoice, rate, part] -= cents(figure)
                    if title == "Payments and refunds":
                        reported[invoice, rate, part] += cents(figure)
                        traced.update({(rate, part): cents(figure), ("Total", part): cents(figure)})

    stated = {}
    for rate, (net, tax) in totals(text).items():
        stated |= {(rate, "net"): net, (rate, "tax"): tax}
    assert stated == dict(traced), f"Q{quarter}'s totals aren't the sum of its payments"

    rows = map(str.split, sections[-1].splitlines()[2:])
    table = {words[0]: [cents(figure) for figure in words[1:6]] for words in rows}
    assert all(row[0] == sum(row[1:]) for row in table.values()), "a row doesn't add up to Charged"
    total = table.pop("Total")
    assert total == [sum(column) for column in zip(*table.values())], "the Total isn't the rows' sum"
    _, _, due_now, _, not_yet_due = total
    assert due_now == stated["Total", "tax"], f"Q{quarter}'s two totals of tax due differ"
    assert not_yet_due == sum(amount for key, amount in charged.items() if key[2] == "tax")
    assert all(key[0] in table for key, amount in charged.items() if amount), "an invoice is missing"

    for invoice, rate in {key[:2] for key in billed}:
        net, tax = (invoice, rate, "net"), (invoice, rate, "tax")
        whole, paid = billed[net] + billed[tax], reported[net] + reported[tax]
        drift = abs(reported[tax] * whole - paid * billed[tax])
        assert 2 * drift <= whole, f"{invoice}'s tax at {rate} has drifted by the end of Q{quarter}"

left = {key: amount for key, amount in charged.items() if amount != 0}
assert not left, f"cents were gained or lost: {list(left.items())[:5]}"
assert flagged == overpaid, f"{flagged} cents were flagged, but {overpaid} were overpaid"
