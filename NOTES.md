# Notes

## Open questions
- **Should a join's hold ever name an invoice that it isn't held for?** We take it that it shouldn't. So
  it doesn't name one with a like number from the invoice's own side, or an unsettled one of OTHER's
  when it's held for a settled one. The second gets its own `held` line, if it's open.

## Rules that must always hold
1. No invoice appears in two released files.
2. No credit is used beyond its amount.
3. A supplier whose credits exceed their invoices gets no payment.
4. Each file's total equals the sum of its notices, to the cent.
5. An invoice isn't paid before it's due, or while it's held as a suspected duplicate.
6. After any crash, an invoice is listed as paid (until it's cleared), and its supplier has a notice,
   exactly if its file was released, even if the collector has taken the file away.
7. No new run starts in an outbox that lacks the receipt of the last file that we released.
8. Adding a file never splits a supplier in two over punctuation, spaces or the dot on an i.
9. No new run is dated more than 31 days ahead.
10. A join loses and doubles nothing. What's settled stays settled, used credit stays used, and no
    entry in the books can be added again under any of its supplier's names.
11. No run pays a stopped supplier or uses their credit.
12. Clearing never takes out an invoice that isn't settled, or a credit that has anything left.
13. Clearing never lifts a stop.
14. A run counts as released only if its file was, whatever is run on other books.
15. Numbers that match without their case, punctuation and then leading zeros are alike.
16. `stop` never succeeds on an empty account whose near spelling has entries.
17. The books never forget what `clear` takes out.

## Other rules
- The payment file is a CSV of our own. It has one currency, and names each supplier without bank
  details, which the collector has to know.
- We assume that the collector leaves hidden files alone. A file is staged in the outbox under a name
  that begins with a dot, since only a rename within one folder is atomic across a power cut on every
  disk. A collector that takes those also takes outbox/.payrun, and runs are then refused.
- We assume that the collector syncs the outbox before it acts. Otherwise a power cut can undo a
  release that it has passed on, and `pay` releases that run again, with the same name and bytes.
- We assume that only payrun and the collector write to the books. A staged file that's edited while
  `pay` is running is released as it is, and one that's deleted after its receipt counts as released.
- ledger.json isn't sealed, so an invoice whose status is changed or deleted by hand is paid again.
  Restoring the whole folder from a backup can't be noticed, and its later runs are made again.
- Suppliers' names match whatever their case, the spaces between their words, and any characters that
  can't be seen. The first spelling is the one shown. An account that was saved under a key with a
  no-break space or the like stays apart, and is found by the spelling that opened it.
- Wherever a near spelling is refused, i, ı, I and İ are one letter. That doesn't find an account, so
  YILMAZ is refused after Yılmaz, and is the same supplier as Yilmaz. Other accents set names apart.
- Symbols count as punctuation in a name, so "A+ Cars" is refused after "A Cars".
- The first row that names a supplier opens their account, and `add` says so. It doesn't for an
  account that was only emptied.
- A joined supplier is found by any of their names, and each counts when a near spelling is refused.
  If they have no entries, their first is refused if any of their names is near another supplier's.
- While a supplier is stopped, their names keep a near spelling out even if they have no entries, in
  a file and as a new name in `join`. Their own rows are checked only against other suppliers' names.
- Rule 16 goes by all the names of both suppliers, and applies even if the empty one is stopped already.
- A join checks OTHER's spelling only if it has no account, even an empty one.
- A join holds an open invoice of OTHER's that looks like any of SUPPLIER's, and one of SUPPLIER's
  that looks like a settled one of OTHER's, even if it was approved. Of several that it looks like,
  it names the one that `add` would, among those on the other side that it's held for.
- A join also reports an invoice on either side that's held already, if its number is like that of a
  settled one on the other side, and its hold then names that one. The same digits aren't enough.
- A join is refused if both sides have an invoice's exact number, unless both are settled, or a
  credit's number or its copy, unless both are used up. If both credits are partly used, neither can
  be removed, so the join has to wait.
- If either side of a join is stopped, the joined supplier is. A stopped supplier's entries can still
  be added and corrected.
- What `pay` says it left out goes by its own date, even if it also released a staged run.
- An invoice or a credit is known by its supplier and its exact number. Adding it again does nothing.
  Adding it with other dates or another amount is refused, until the first is taken out by `remove`.
  So a number that a supplier uses again in a later year has to be entered as another. Only a join
  leaves a supplier with a number twice, and a row that matches either is already known.
- A file needs a header with all six columns, even if it has no rows.
- One bad row refuses its whole file. Amounts are above zero, even for credits, and are never
  rounded. Other columns are ignored.
- Names and numbers may be any length, but can't be blank or have control characters.
- An invoice is held if an earlier one, even a settled or rejected one, has any of these. Numbers are
  compared without their case and punctuation, and with any script's digits as 0 to 9. Leading zeros
  may be kept or dropped before the punctuation goes, or dropped from both numbers after it. So
  001-0042 is like 0010042, 1/42 and 10042, but 01-05 isn't like 10-05.
  - The same supplier and number.
  - The same supplier and amount, with the same date or the same digits in its number.
  - The same number, date and amount, from any supplier.
- Of several invoices, a new hold names one of that supplier's with a like number, and a settled one
  first. Among equals, it names the first with its date and amount, if that's one of them.
- A credit with an earlier one's supplier and amount, and a number like its own, is refused.
- An invoice is due on its due date. Today is by the machine's time zone. If that zone is unknown,
  `pay` is refused even with `--date`, unless that's for a dry run.
- Credits are used in the order that they were added, whatever their dates, and only against invoices
  that are due.
- A rejected invoice can be approved later. A settled invoice or a used credit can't be changed.
- `clear DATE` takes out the invoices that were settled by a run dated before DATE, and the used-up
  credits whose own date is before it. It acts once: what's settled or used up later stays listed until
  the next `clear`, whatever its dates.
- Only `invoices` and `credits` leave out what's been cleared. Everywhere else it's still a settled
  invoice or a used credit: its row is already known, its copies are held or refused, a join compares
  it, and its supplier has entries. So a message may name an entry that's no longer listed.
- Invoices that credits cover in full are settled against them. The supplier gets a notice for 0.00,
  and the rest of the credit waits for a later run.
- A supplier who isn't paid has no rows in the file. A run that pays nobody has notices and no file.
  If nothing is due, there's no run.
- Only `pay` releases a file. It first releases a staged run, with that run's own date, and then pays
  whatever else is due. While a run is staged, changes to the ledger and dry runs are refused.
- An interrupted run's staged notices are mended before they or its file are released. Missing or
  changed ones are written again without a message, and anything else in their folder is removed.
- A notice may be written again after a crash, with the same name and bytes, if its run's folder was
  taken away. So whatever sends the notices should leave that folder.
- If intent.json isn't what its run makes of ledger.json, a staged run can only be canceled. If the
  run was released, or the intent isn't one run ahead, every command is refused until the file that
  was edited or replaced is put back.
- A canceled run's number goes to the next run.
- A run is refused if a receipt, a file or notices exist with its number or a later one, as after an
  old ledger is restored. Put the latest ledger back. If it's lost, reject the invoices that those
  runs settled, enter again just what's left of the credits that they used, and once their files have
  been collected, move their receipts and notices away.
- While outbox/.payrun is missing, no run starts, and a missing staged file isn't taken as released.
  Mend the collector or the mount, and make the file again.
- A staged file that has gone counts as released only if its receipt is there, and has that file's
  digest or is blank. Otherwise every command is refused until the right outbox is back. If it's lost,
  ask the collector: if it got the file, make the receipt, and if it didn't, delete intent.json and
  any receipt for that run. A run that was released by a build from before receipts, and not finished,
  needs its receipt made too.
- Books that find their next run's file staged with its receipt refuse every command but `init`, and
  change nothing, if they have no intent or it's for another file.
- A command locks outbox/.payrun while it makes a run, or deals with a staged or interrupted one, so
  its user has to be able to write that file. If other books have the lock, it's refused at once.
- Commands on the same books wait for each other, but never for another's output to be read. Each
  needs to write there, since it may recover.
- outbox/ and notices/ can't be symbolic links. Give the collector a link to the outbox, or mount it.
