#!/usr/bin/env python3
"""Kills the built program at each of a run's real renames and syncs, and then plays the collector.

It does that again with the staged notices deleted after each kill.
"""
import itertools
import os
import shutil
import subprocess
import sys
from pathlib import Path

PROGRAM = os.environ["PROGRAM"]
PAY = [PROGRAM, "books", "pay", "--date", "2027-01-07"]
STRACE = ["strace", "-f", "-o", "trace"]

if not shutil.which("strace") or subprocess.run(STRACE + ["true"]).returncode != 0:
    Path(os.environ["SKIP_FILE"]).write_text("it needs strace")
    sys.exit(0)


def run(command):
    return subprocess.run(command, check=True, capture_output=True, text=True).stdout


def start_books():
    shutil.rmtree("books", ignore_errors=True)
    run([PROGRAM, "books", "init"])
    run([PROGRAM, "books", "add", "in.csv"])


def collect():
    taken = []
    for path in Path("books/outbox").glob("*.csv"):
        taken.append(path.read_text())
        path.unlink()
    return taken


def check_agreement(collected):
    assert run([PROGRAM, "books", "invoices"]).count(",settled,") == 2 * len(collected)
    assert len(list(Path("books/notices").glob("run-*/*"))) == 2 * len(collected)


Path("in.csv").write_text(
    "kind,supplier,number,date,due,amount\n"
    "invoice,Acme,A-1,2027-01-01,2027-01-05,100.10\n"
    "credit,Acme,C-1,2027-01-02,,30.05\n"
    "invoice,Bolt,B-1,2027-01-01,2027-01-05,40\n"
)

# The released name comes from one rename, and from nothing else.
start_books()
run(STRACE + ["-e", "trace=/^(rename|link|open)"] + PAY)
calls = [line for line in Path("trace").read_text().splitlines() if "run-000001.csv" in line]
made = [call for call in calls if "ENOENT" not in call]
assert len(made) == 1 and "rename" in made[0], calls
expected = collect()

states = set()
for call, loses_notices in itertools.product(["renameat", "renameat2", "fsync", "fdatasync"], [False, True]):
    for count in itertools.count(1):
        start_books()
        inject = ["-e", f"inject={call}:signal=KILL:when={count}"]
        if subprocess.run(STRACE + inject + PAY, capture_output=True).returncode == 0:
            break

        assert count < 100, "the run never succeeds"
        collected = collect()
        states.add((Path("books/intent.json").exists(), len(collected)))
        if loses_notices:
            for staged in Path("books/notices").glob(".*.staged"):
                shutil.rmtree(staged)
        check_agreement(collected)

        run(PAY)
        collected += collect()
        assert collected == expected, (call, count, collected)
        check_agreement(collected)

# It was killed before its intent, before its release, and after the release.
assert states >= {(False, 0), (True, 0), (True, 1)}, states
