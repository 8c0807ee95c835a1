# Reviews

## 2027-01-07, at 054f407
Two bugs, both in what's only tested. Each input is the rows of one file, added to new books under the
header `kind,supplier,number,date,due,amount`, and followed by `pay` on 2027-01-07.

### 1. An invoice is paid twice when its copy has lost both its punctuation and its leading zeros
    invoice,Acme,001-0042,2027-01-01,2027-01-05,1200.00
    invoice,Acme,10042,2027-01-02,2027-01-05,1200.00

**Right:** 10042 is held, and 1200.00 is paid. NOTES.md says that numbers are compared "without their
case, punctuation and leading zeros", and without those both are 10042. It's what a spreadsheet makes of
0010042, which the program does hold as a copy of either.

**Seen:** nothing is held or said, and `released run-000001: 2400.00 in 1 payment, 1 notice`. So too for
INV-01-005 and INV1005. Two credits of 500.00, numbered 001-0042 and 10042, are both accepted and used,
so an invoice for 1200.00 is paid 200.00 and not 700.00.

### 2. A Turkish name in capitals is another supplier, who misses their credits and their stop
    invoice,Yılmaz Ltd,A1,2027-01-01,2027-01-05,1200.00
    credit,YILMAZ LTD,C1,2027-01-01,,5000.00

**Right:** no payment. NOTES.md says that names "match whatever their case", and YILMAZ is Yılmaz in
capitals. With "Yilmaz Ltd" in the first row, the run is settled by credits alone.

**Seen:** `released run-000001: 1200.00`, to a supplier who owes us money (rule 3). The only sign is that
`add` names two new suppliers. Çelik and ÇELİK are split too. After `stop "Yılmaz Ltd"`, an invoice from
YILMAZ LTD is accepted and paid (rule 11), and A1 under both spellings, a day apart, is paid twice.

### For the owner to decide
I saw each of these. The documents allow them, or don't rule them out, but each can cost money.
- **A stop can land on an emptied misspelling.** Add an invoice from "Bolt Ltd.", remove it, and add it
  from "Bolt Ltd". `stop "Bolt Ltd."` succeeds in silence, and `pay` pays Bolt Ltd. Should `stop` refuse
  or warn when a near spelling has the entries?
- **A join can take a near spelling past a stop.** With those books, stop "Bolt Ltd" and join "Bolt Ltd."
  to Cog. The join isn't refused, and a later row from "Bolt Ltd." is paid to Cog.
- **A join that has to wait makes us use a credit twice.** If both sides have partly used the same credit
  of 500.00, the join is refused until both are used up, and neither can be removed. Runs then take
  1000.00, and the join says nothing of it, though it has `both settled:` for invoices.
- **Credits CN-1001 and 1001,** with the same supplier, date and amount, are both used. As invoices, the
  second would be held.
- **A join doesn't compare every pair.** An open invoice of SUPPLIER's is paid though its copy on OTHER's
  side was rejected. One that's held already isn't reported as like a settled one of OTHER's, so it can
  be approved and paid again with no warning.
- **Names and numbers that only look alike stay apart.** O'Brien and OʼBrien (U+02BC, which Unicode calls
  a letter) are two suppliers, and so are Acme and Ａｃｍｅ, or Acme Ltd and Acme Limited. One invoice under
  both names, a day apart, is paid twice. Full-width ＩＮＶ－１００１ isn't taken for the number INV-1001.
- **A file that's cut short in its last amount is accepted.** 1200.00 cut to 12 is settled for 12.00, and
  the whole file is then refused for good. Should a file have to end with a line break?
- **Past dates aren't checked.** An invoice due before its own date, as with a mistyped year, is paid at
  once. A run dated a year back is released, and `clear` then counts it as last year's.
- **A cleared number stays taken** (the open question in NOTES.md). A supplier who starts again from 1 in
  the new year has the whole file refused, over an invoice that no list shows.
- Settled already, and as NOTES.md says: a staged file that's deleted after its receipt counts as paid,
  and restoring the whole folder or editing a status by hand pays again.

### Tried, with nothing wrong
- 966 kills and disk errors, one at each file call of `pay`, a resumed `pay`, `cancel`, `clear`, `join` and
  `stop`, with a collector. The lists, the notices and the files always agreed.
- 150 random histories of 70 steps, each with and without clears. Messages and payment files were the
  same, totals matched the notices, and the notices matched the lists.
- Odd amounts, dates, headers, quotes, line ends and encodings, the largest amount, names that look like
  options or formulas, the edges of `clear` and of the 31 days, and time zones.
- Eighteen commands at once, books and a ledger behind a link, a ledger cut short, books inside an
  outbox, and the program's own lists and payment file given to `add`.
- 200,000 entries for one supplier, 100,000 ties and 30,000 suppliers: under a second for each command,
  and 8 s to write 30,000 lost notices again.

I didn't try real mounts or power cuts.
