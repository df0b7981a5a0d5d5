"""What the busy_*.py scripts share: writing the files, running the built program on them, and
reading figures from its report. Amounts are in whole cents."""
import os
import subprocess
import sys

HEADERS = {
    "invoices": "invoice,date,rate,net,tax",
    "payments": "payment,date,invoice,amount",
    "credits": "credit,date,invoice,amount,rate",
    "transfers": "transfer,date,from,to,amount",
}


def size(default):
    """How large the books should be, which the script's argument can set."""
    return int(sys.argv[1]) if len(sys.argv) > 1 else default


def dollars(cents):
    return f"{'-' if cents < 0 else ''}{abs(cents) // 100}.{abs(cents) % 100:02}"


def cents(figure):
    return int(figure.replace(",", "").replace(".", ""))


def report(period, files, rng, headers=HEADERS):
    """Runs the program on `files`, which has the rows of each file by its name. They're written in
    a new order each time."""
    command = [os.environ["PROGRAM"], "--period", period]
    for name, rows in files.items():
        with open(f"{name}.csv", "w") as file:
            file.write("\n".join([headers[name], *rng.sample(rows, len(rows)), ""]))
        command += [f"--{name}", f"{name}.csv"]
    return subprocess.check_output(command, text=True)


def totals(text):
    """The sales and the tax at the top of a report, by rate or "Total"."""
    rows = map(str.split, text.split("\n\n")[1].splitlines()[1:])
    return {rate: (cents(net), cents(tax)) for rate, net, tax in rows}
