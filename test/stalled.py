#!/usr/bin/env python3
"""Leaves a long list unread, as a pager or a loop in a shell does, and meanwhile pays."""
import os
import subprocess

BOOKS = [os.environ["PROGRAM"], "books"]

# Each list is more than a pipe holds.
with open("in.csv", "w") as file:
    file.write("kind,supplier,number,date,due,amount\n")
    for n in range(1, 50_001):
        file.write(f"invoice,Acme,I{n},2027-01-01,2027-01-05,{n}\ncredit,Acme,C{n},2027-01-01,,0.01\n")

subprocess.run(BOOKS + ["init"], check=True)
subprocess.run(BOOKS + ["add", "in.csv"], check=True)

for command in ["invoices", "credits"]:
    with subprocess.Popen(BOOKS + [command], stdout=subprocess.PIPE) as lister:
        lister.stdout.readline()
        subprocess.run(BOOKS + ["pay", "--date", "2027-01-07"], check=True, timeout=20)
        assert len(lister.stdout.readlines()) == 50_000
    assert lister.returncode == 0
