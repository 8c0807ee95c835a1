#!/usr/bin/env python3
"""Pays 100,000 invoices in two runs, checks the files and notices against its own sums, and clears them."""
import csv
import os
import random
import subprocess
import time
from collections import Counter
from decimal import Decimal
from pathlib import Path

INVOICES, SUPPLIERS = 100_000, 2_000


def payrun(*arguments):
    start = time.monotonic()
    command = [os.environ["PROGRAM"], "books", *arguments]
    output = subprocess.run(command, check=True, capture_output=True, text=True).stdout
    print(f"{arguments[0]}: {time.monotonic() - start:.1f} s")
    return output


# Half of the invoices are from one supplier. No two have the same amount, so none is held.
rng = random.Random(1)
invoices = [
    (f"S{rng.choice([0, rng.randrange(SUPPLIERS)])}", f"I{n}", rng.choice(["01", "02"]), Decimal(cents) / 100)
    for n, cents in enumerate(rng.sample(range(1, 1_000_000), INVOICES))
]
credits = {f"S{n}": Decimal(rng.randrange(1, 15_000_000)) / 100 for n in range(SUPPLIERS)}
with open("in.csv", "w") as file:
    file.write("kind,supplier,number,date,due,amount\n")
    for supplier, number, month, amount in invoices:
        file.write(f"invoice,{supplier},{number},2026-01-01,2026-{month}-15,{amount}\n")
    for supplier, amount in credits.items():
        file.write(f"credit,{supplier},C1,2026-01-01,,{amount}\n")

payrun("init")
assert "held" not in payrun("add", "in.csv")

for run, month in [("run-000001", "01"), ("run-000002", "02")]:
    due = [invoice for invoice in invoices if invoice[2] == month]
    owed = Counter()
    for supplier, _, _, amount in due:
        owed[supplier] += amount
    expected = {name: total - credits[name] for name, total in owed.items() if total > credits[name]}
    for supplier, total in owed.items():
        credits[supplier] -= min(total, credits[supplier])

    payrun("pay", "--date", f"2026-{month}-20")
    rows = list(csv.DictReader(open(f"books/outbox/{run}.csv")))
    assert {row["supplier"]: Decimal(row["amount"]) for row in rows if row["record"] == "payment"} == expected
    listed = sorted(row["number"] for row in rows if row["record"] == "invoice")
    assert listed == sorted(number for supplier, number, _, _ in due if supplier in expected)

    notices = [path.read_text() for path in Path("books/notices", run).iterdir()]
    notified = sum(Decimal(notice.split("Amount paid")[1].split()[0]) for notice in notices)
    assert len(notices) == len(owed) > len(expected)
    assert Decimal(rows[-1]["amount"]) == notified == sum(expected.values())

assert payrun("add", "in.csv").startswith("added 0 invoices and 0 credits")
assert payrun("invoices").count(",settled,") == INVOICES
assert {row["supplier"]: Decimal(row["left"]) for row in csv.DictReader(payrun("credits").splitlines())} == credits

# Clear January's run, and then the rest. The same file still adds nothing, and nothing is paid again.
before = [payrun("suppliers"), payrun("status")]
january = sum(month == "01" for _, _, month, _ in invoices)
used_up = sum(left == 0 for left in credits.values())
assert payrun("clear", "2026-02-20") == f"cleared {january:,} invoices and {used_up:,} credits\n"
assert payrun("invoices").count(",run-000002\n") == INVOICES - january
assert payrun("clear", "2026-02-21") == f"cleared {INVOICES - january:,} invoices and 0 credits\n"
assert len(payrun("invoices").splitlines()) == 1
assert {row["supplier"] for row in csv.DictReader(payrun("credits").splitlines())} == {name for name in credits if credits[name]}
assert payrun("add", "in.csv").startswith("added 0 invoices and 0 credits")
assert payrun("pay", "--date", "2026-02-20") == "nothing is due\n"
assert [payrun("suppliers"), payrun("status")] == before
