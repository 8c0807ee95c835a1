#!/usr/bin/env python3
"""Joins two suppliers who were both paid the same 40,000 invoices, with 10,000 more still open."""
import os
import subprocess
import time
from pathlib import Path

SETTLED, OPEN = 40_000, 10_000


def payrun(*arguments):
    start = time.monotonic()
    command = [os.environ["PROGRAM"], "books", *arguments]
    output = subprocess.run(command, check=True, capture_output=True, text=True).stdout
    print(f"{arguments[0]}: {time.monotonic() - start:.1f} s")
    return output.splitlines()


# The two sides' dates differ, so `add` holds nothing. Only the settled numbers are just the same.
rows = ["kind,supplier,number,date,due,amount"]
for supplier, day, prefix in [("Cog Ltd", 1, "INV-"), ("Cog Limited", 2, "")]:
    for n in range(1, SETTLED + OPEN + 1):
        number, month = (n, 1) if n <= SETTLED else (f"{prefix}{n}", 2)
        rows.append(f"invoice,{supplier},{number},2026-01-0{day},2026-0{month}-15,{n}")
rows.append("credit,COG,C1,2026-01-01,,500")
Path("in.csv").write_text("\n".join(rows))

payrun("init")
assert payrun("add", "in.csv")[1:] == ["new supplier Cog Ltd", "new supplier Cog Limited", "new supplier COG"]
payrun("pay", "--date", "2026-01-20")

still_open = range(SETTLED + 1, SETTLED + OPEN + 1)
assert payrun("join", "Cog Limited", "Cog Ltd") == [
    "joined Cog Limited to Cog Ltd",
    *(f"both settled: {n} from Cog Limited, which looks like {n} from Cog Ltd" for n in range(1, SETTLED + 1)),
    *(f"held {n} from Cog Limited, which looks like INV-{n} from Cog Ltd" for n in still_open),
]
assert payrun("join", "COG", "Cog Limited") == ["joined COG to Cog Ltd"]
assert payrun("add", "in.csv") == [f"added 0 invoices and 0 credits, and skipped {len(rows) - 1} already known"]
assert len(payrun("invoices")) == 1 + 2 * (SETTLED + OPEN)

owed = sum(still_open)
payrun("stop", "COG")
assert payrun("suppliers")[1:] == [f"Cog Ltd,stopped,{owed}.00,{owed}.00,500.00,Cog Limited; COG"]
assert payrun("pay", "--date", "2026-02-20") == [f"left out {owed}.00 due to Cog Ltd, who is stopped"]
payrun("allow", "Cog Ltd")
assert payrun("pay", "--date", "2026-02-20") == [f"released run-000002: {owed - 500}.00 in 1 payment, 1 notice"]
