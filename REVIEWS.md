# Reviews

## 2027-01-07, at 054f407
Two bugs, both in what's only tested. Each input is the rows of one file, added to new books under the
header `kind,supplier,number,date,due,amount`, and followed by `pay` on 2027-01-07.

### 1. An invoice is paid twice when its copy has lost both its punctuation and its leading zeros
    invoice,Acme,001-0042,2027-01-01,2027-01-05,1200.00
    invoice,Acme,10042,2027-01-02,2027-01-05,1200.00

**Right:** 10042 is held, and 1200.00 is paid. NOTES.md says that numbers are compared "without their
case, punctuation and leading zeros", and without those both are 10042. It's what a spreadsheet makes of
0010042, which the program does hold as a copy of either.

**Seen:** nothing is held or said, and `released run-000001: 2400.00 in 1 payment, 1 notice`. So too for
INV-01-005 and INV1005. Two credits of 500.00, numbered 001-0042 and 10042, are both accepted and used,
so an invoice for 1200.00 is paid 200.00 and not 700.00.

### 2. A Turkish name in capitals is another supplier, who misses their credits and their stop
    invoice,Yılmaz Ltd,A1,2027-01-01,2027-01-05,1200.00
    credit,YILMAZ LTD,C1,2027-01-01,,5000.00

**Right:** no payment. NOTES.md says that names "match whatever their case", and YILMAZ is Yılmaz in
capitals. With "Yilmaz Ltd" in the first row, the run is settled by credits alone.

**Seen:** `released run-000001: 1200.00`, to a supplier who owes us money (rule 3). The only sign is that
`add` names two new suppliers. Çelik and ÇELİK are split too. After `stop "Yılmaz Ltd"`, an invoice from
YILMAZ LTD is accepted and paid (rule 11), and A1 under both spellings, a day apart, is paid twice.

### For the owner to decide
I saw each of these. The documents allow them, or don't rule them out, but each can cost money.
- **A stop can land on an emptied misspelling.** Add an invoice from "Bolt Ltd.", remove it, and add it
  from "Bolt Ltd". `stop "Bolt Ltd."` succeeds in silence, and `pay` pays Bolt Ltd. Should `stop` refuse
  or warn when a near spelling has the entries?
- **A join can take a near spelling past a stop.** With those books, stop "Bolt Ltd" and join "Bolt Ltd."
  to Cog. The join isn't refused, and a later row from "Bolt Ltd." is paid to Cog.
- **A join that has to wait makes us use a credit twice.** If both sides have partly used the same credit
  of 500.00, the join is refused until both are used up, and neither can be removed. Runs then take
  1000.00, and the join says nothing of it, though it has `both settled:` for invoices.
- **Credits CN-1001 and 1001,** with the same supplier, date and amount, are both used. As invoices, the
  second would be held.
- **A join doesn't compare every pair.** An open invoice of SUPPLIER's is paid though its copy on OTHER's
  side was rejected. One that's held already isn't reported as like a settled one of OTHER's, so it can
  be approved and paid again with no warning.
- **Names and numbers that only look alike stay apart.** O'Brien and OʼBrien (U+02BC, which Unicode calls
  a letter) are two suppliers, and so are Acme and Ａｃｍｅ, or Acme Ltd and Acme Limited. One invoice under
  both names, a day apart, is paid twice. Full-width ＩＮＶ－１００１ isn't taken for the number INV-1001.
- **A file that's cut short in its last amount is accepted.** 1200.00 cut to 12 is settled for 12.00, and
  the whole file is then refused for good. Should a file have to end with a line break?
- **Past dates aren't checked.** An invoice due before its own date, as with a mistyped year, is paid at
  once. A run dated a year back is released, and `clear` then counts it as last year's.
- **A cleared number stays taken** (the open question in NOTES.md). A supplier who starts again from 1 in
  the new year has the whole file refused, over an invoice that no list shows.
- Settled already, and as NOTES.md says: a staged file that's deleted after its receipt counts as paid,
  and restoring the whole folder or editing a status by hand pays again.

### Tried, with nothing wrong
- 966 kills and disk errors, one at each file call of `pay`, a resumed `pay`, `cancel`, `clear`, `join` and
  `stop`, with a collector. The lists, the notices and the files always agreed.
- 150 random histories of 70 steps, each with and without clears. Messages and payment files were the
  same, totals matched the notices, and the notices matched the lists.
- Odd amounts, dates, headers, quotes, line ends and encodings, the largest amount, names that look like
  options or formulas, the edges of `clear` and of the 31 days, and time zones.
- Eighteen commands at once, books and a ledger behind a link, a ledger cut short, books inside an
  outbox, and the program's own lists and payment file given to `add`.
- 200,000 entries for one supplier, 100,000 ties and 30,000 suppliers: under a second for each command,
  and 8 s to write 30,000 lost notices again.

I didn't try real mounts or power cuts.

## 2027-01-07, at d921ec3
A second look at the same code, so the two bugs above are still open. I found one more.

### 3. `status` on a copy of the books makes the real ones count an unreleased file as paid
Add this row to new books, and copy ledger.json and notices/ to a folder `copy`, as for a standby machine
that mounts the same outbox. I moved the outbox between them in place of a mount.

    invoice,Acme,A1,2027-01-01,2027-01-05,1200.00

    strace -f -o /dev/null -e inject=renameat:signal=KILL:when=2 payrun books pay
    payrun books status      # run-000001 2027-01-07 staged, not released
    mv books/outbox copy/; payrun copy status; mv copy/outbox books/
    payrun books status

**Right:** the run is still staged, or the command is refused. No file was released, so A1 isn't settled
and Acme has no notice (rule 6). Only payrun wrote to the outbox, as NOTES.md assumes, and nothing says
that an outbox is for one set of books.

**Seen:** the copy prints `no runs yet`, and the staged file has gone, though its receipt is still there.
The real books then say `run-000001 2027-01-07 released, 1200.00`. A1 is settled for good, Acme's notice
says `Amount paid  1200.00`, and `pay` says that nothing is due. The collector never gets a file.

It takes other books with the same next run number, and I saw it in three more ways:
- With no crash, when the copy's `status` comes while a slowed `pay` is between its receipt and its release.
- With `invoices` on unrelated new books that have the same outbox.
- With one folder and no mount. After the kill, move ledger.json and intent.json aside, put the backup of
  ledger.json there, run `status`, and put both back.

### For the owner to decide
I saw each of these too, and none is in the list above.
- **The cure for a lost ledger uses a run's name again.** After the steps in NOTES.md, the next run was a
  second run-000001.csv, with other payments under the same references. README.md lets the collector
  refuse a name that it has had, and those invoices would then be settled but never paid. Adding the old
  file again after those steps also brought back a used-up credit of 200.00, which was taken twice.
- **Two suppliers can be taken for one, in silence.** Invoices for 100.00 from Weiß GmbH and 900.00 from
  Weiss GmbH make one payment of 1000.00 to Weiß GmbH. Both are WEISS in capitals, but they're two surnames.
- **Capitals that drop their accents are another supplier.** That's how Greek is written, and often French.
  Παπαδόπουλος is paid despite a larger credit from ΠΑΠΑΔΟΠΟΥΛΟΣ, and A1 from both Société Morel and SOCIETE
  MOREL, a day apart, is paid twice. Only `new supplier` shows it. Should these be near spellings?
- **`remove` is forgotten.** When the same file is added again, a removed invoice comes back and is paid.
  A credit that was removed as CN-17 and entered again as CN-71 is used under both numbers.
- **A credit's copy with another amount is used too.** CN-7 for 200.00 and CN7 for 240.00 take 440.00.
  With the exact number it would be refused, and as an invoice it would be held.
- **Two real credits can refuse a file.** CN-2026-11-01 "looks like a copy of" CN-2026-01-11 if both are
  for 50.00, as a fixed rebate would be. There's no `approve` for a credit, so it needs a false number.
- **`pay` doesn't mention held invoices.** It says `nothing is due` when one is held and overdue. A join
  can hold the good invoice because it looks like its rejected copy, and then neither is paid.
- **Some slips in a file pass as valid CSV.** With a last column `note`, a lone `"` as a ditto mark on two
  rows swallows the second, so a credit was lost. An unquoted 1,200.00 on a row that leaves out its note is
  read as 1.00. A `currency` column is ignored, so 1200 JPY is added as 1200.00.
- **Nothing checks that notices/ is mounted.** With an empty folder in its place, the file is released,
  and its notices are left where the sender won't see them.
- **A name with a direction mark is refused,** as for "control characters", though NOTES.md says that names
  match whatever characters can't be seen. U+200E and U+200F are common in pasted Hebrew and Arabic.

### Tried, with nothing wrong
- 668 runs of `pay` with SIGINT, SIGTERM, SIGHUP or EINTR at a file call, limits on open files and file
  size, and closed or full output. With those last two, `pay` exits with 1 though it has released its file.
- `init` and `add` killed at each step, and 600 chains of `pay`, `cancel` and `status` with 970 kills among
  them, so that recovery was killed too. A third were runs that credits covered.
- Books from four earlier commits, built with today's toolchain and killed at each rename and sync of a
  run, then finished, cleared and given their file again by this build. Each file was released once.
- Every character from U+00A0 up in names and numbers, through the ledger, the file and the notices.
- Repeated columns, other ways to write 1.500, misspelled and empty options, a file from a pipe, paths and
  stray files that aren't UTF-8, the ledger's mode and group, and a lock that's held for 70 s.
- A name of 3 MB, 16,000 columns, and 2,000 runs and joins on one supplier: under a second for each command.

I didn't try real mounts, power cuts or a second user.
