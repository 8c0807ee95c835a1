# Notes

## Rules that must always hold
1. No invoice appears in two released files.
2. No credit is used beyond its amount.
3. A supplier whose credits exceed their invoices gets no payment.
4. Each file's total equals the sum of its notices, to the cent.
5. An invoice isn't paid before it's due, or while it's held as a suspected duplicate.
6. A run counts as released, with its invoices listed as paid (until they're cleared) and its notices
   in place, exactly if its file was released. That holds after any crash, once the collector has taken
   the file away, and whatever is run on other books.
7. No new run starts in an outbox that lacks the receipt of the last file that we released.
8. A near spelling never passes for another supplier. Adding a file never splits a supplier in two over
   one, and `stop` never succeeds on an empty account whose near spelling has entries.
9. No new run is dated more than 31 days ahead.
10. A join loses and doubles nothing. What's settled stays settled, used credit stays used, and no
    entry in the books can be added again under any of its supplier's names.
11. No run pays a stopped supplier or uses their credit.
12. Clearing takes out only settled invoices and used-up credits. The books never forget those, and no
    stop is lifted.
13. Numbers that match without their case, punctuation and then leading zeros are alike.

## Other rules
### Adding a file
- A file needs a header with all six columns, even if it has no rows. Other columns are ignored.
- One bad row refuses its whole file. Amounts are above zero, even for credits, and are never rounded.
  An amount can't have exactly three digits after the point, but 1.5 and 1.5000 are 1.50. Names and
  numbers may be any length, but can't be blank or have control characters, such as a direction mark.
- An invoice or a credit is known by its supplier and its exact number. Adding it again does nothing.
  Adding it with other dates or another amount is refused, until the first is taken out by `remove`.
  So a number that a supplier uses again in a later year has to be entered as another. Only a join
  leaves a supplier with a number twice, and a row that matches either is already known.

### Names
- Suppliers' names match whatever their case, the spaces between their words, and any characters that
  can't be seen. The first spelling is the one shown.
- The first row that names a supplier opens their account, and `add` says so. It doesn't for an account
  that was only emptied.
- Two names are near spellings if they differ only in case, punctuation, symbols, spaces and the dot on
  an i. That never finds an account, so YILMAZ is refused after Yılmaz, and is the same supplier as
  Yilmaz. A near spelling is refused in three places, each of which goes by all the names of both
  suppliers and gives the other spelling. Entries that were cleared count, and removed ones don't.
  - A row for a supplier with no entries, if another supplier is stopped or has entries, even from
    earlier in the file.
  - A name in `join` that doesn't have even an empty account, if a supplier other than the one that it
    joins is stopped or has entries.
  - A stop on a supplier with no entries, even one who's stopped already, if another has entries.

### Copies
- Numbers are compared without their case and punctuation, and with any script's digits as 0 to 9.
  Leading zeros may be kept or dropped before the punctuation goes, or dropped from both numbers after
  it. So 001-0042 is like 0010042, 1/42 and 10042, but 01-05 isn't like 10-05.
- An invoice is held if an earlier one, even a settled or rejected one, has any of these:
  - The same supplier and a like number.
  - The same supplier and amount, with the same date or the same digits in its number.
  - A like number with the same date and amount, from any supplier.
- Of several invoices, a new hold names one of that supplier's with a like number, and a settled one
  first. Among equals, it names the first with its date and amount, if that's one of them.
- A credit with an earlier one's supplier and amount, and a number like its own, is refused. There's no
  `approve` for a credit, so a real one has to be given another number.
- A rejected invoice can be approved later. A settled invoice or a used credit can't be changed.

### Joins, stops and clearing
- A joined supplier has SUPPLIER's name and place, and any of their names finds them. All their credits
  serve all their invoices, and they're stopped if either side was. OTHER may be a name with no account.
- A join holds an open invoice of OTHER's that looks like any of SUPPLIER's, and one of SUPPLIER's that
  looks like a settled one of OTHER's, even if it was approved. One that's held already is reported too
  if its number is like a settled one's on the other side, and then names that one.
- A join's hold names only an invoice on the other side that it's held for. Of several, it names the one
  that `add` would.
- A join is refused if both sides have an invoice's exact number, unless both are settled, or a credit's
  number or its copy, unless both are used up.
- A stopped supplier's entries can still be added and corrected. `pay` says how much it left out for
  them, which goes by its own date, even if it also released a staged run.
- `clear DATE` takes out the invoices that were settled by a run dated before DATE, and the used-up
  credits whose own date is before it. DATE may be any day. It acts once, so what's settled or used up
  later stays listed until the next `clear`, whatever its dates.
- Only `invoices` and `credits` leave out what's been cleared. Everywhere else it's still a settled
  invoice or a used credit, so its number stays taken, a message may name it, and ledger.json gets no
  smaller.

### Runs
- An invoice is due on its due date. Today is by the machine's time zone. If that zone is unknown,
  `pay` is refused even with `--date`, unless that's for a dry run.
- Credits are used in the order that they were added, whatever their dates, and only against invoices
  that are due. Invoices that they cover in full are settled, the supplier gets a notice for 0.00, and
  the rest of the credit waits for a later run.
- A supplier who isn't paid has no rows in the file. A run that pays nobody has notices and no file.
  If nothing is due, there's no run.
- The payment file has one currency and no bank details, which the collector has to know.
- A `--date` that's too far ahead is refused before anything is released, even a staged run.
- Rule 7 applies even to a run that pays nobody, but not to a dry run, "nothing is due" or finishing an
  interrupted run.
- `pay` first releases a staged run, with that run's own date, and then pays whatever else is due. While
  a run is staged, changes to the ledger and dry runs are refused. A canceled run's number goes to the
  next run.

### The disk
- An interrupted run's staged notices are mended without a message, and anything else in their folder is
  removed. A notice may be written again after a crash, with the same name and bytes, if its run's
  folder was taken away. So whatever sends the notices should leave that folder.
- If intent.json isn't one run ahead of ledger.json, or its run was released and it isn't what that run
  makes of the ledger, every command is refused.
- A run is refused if a receipt, a file or notices exist with its number or a later one.
- While outbox/.payrun is missing, no run starts, and a missing staged file isn't taken as released.
- A receipt holds its file's SHA-256. A staged file that has gone counts as released only if its receipt
  is there, and has that digest or is blank. Otherwise every command is refused.
- Books that find their next run's file staged with its receipt refuse every command but `init`, and
  change nothing, if they have no intent or it's for another file.
- A command locks outbox/.payrun while it makes a run, or deals with a staged or interrupted one, so
  its user has to be able to write that file. If other books have the lock, it's refused at once.
- Commands on the same books wait for each other, but never for another's output to be read. Each
  needs to write there, since it may recover.
- outbox/ and notices/ can't be symbolic links. Give the collector a link to the outbox, or mount it.
