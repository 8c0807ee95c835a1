# payrun
payrun builds payment files for an accounts payable team. It selects the invoices that are due,
subtracts each supplier's credits, holds back suspected duplicates, and drops one file in a folder for
another program, the collector, to take. After a crash it knows whether that file was released, even
if it has been collected since.

## Making a payment run
From the top of the project, this builds the program and makes a run:

    stet build
    mkdir tmp/demo && cp tmp/main tmp/demo/payrun && cd tmp/demo
    cat > january.csv <<END
    kind,supplier,number,date,due,amount
    invoice,Acme,A-1,2027-01-01,2027-01-05,100.10
    invoice,Acme,a1,2027-01-03,2027-01-05,100.10
    credit,Acme,C-1,2027-01-02,,30.05
    END
    ./payrun books init
    ./payrun books add january.csv        # This holds a1, which looks like A-1.
    ./payrun books reject Acme a1         # Or approve it, if it's no copy.
    ./payrun books pay --date 2027-01-07  # Without --date, it's today.

That leaves a notice for each supplier in books/notices/run-000001/, and this in
books/outbox/run-000001.csv. Only the `payment` rows are to be paid, and the others explain them.

    record,reference,date,supplier,number,amount
    payment,000001-0001,2027-01-07,Acme,,70.05
    invoice,000001-0001,,Acme,A-1,100.10
    credit,000001-0001,,Acme,C-1,-30.05
    total,run-000001,2027-01-07,,,70.05

`status`, `invoices`, `credits` and `suppliers` show what's in the books. An *entry* is an invoice or a
credit, and `remove` takes back one that no run has used. Three more commands keep the books in order:
- `join OTHER SUPPLIER` makes two suppliers one, and holds the invoices that both may have sent. A line
  that begins `both settled:` is an invoice that you may have paid twice.
- `stop SUPPLIER` keeps a supplier out of runs until `allow`.
- `clear DATE` takes what was finished before that date out of the lists. The books still know it.

A join or a clear can't be undone, so try it first with `--dry-run`, which `pay` has too. The exit code
is 1 for a refusal or a failure, and 2 for a wrong command line. NOTES.md has the rules in full.

## What the collector has to do
The collector takes `books/outbox/*.csv`, and has to leave names that begin with a dot alone. It should
sync that folder before it acts on a file, or a power cut could undo the release and it would get that
file again. Refusing a name that it has had before also works, but then ask it whether it has the file
before you `cancel` a run.

## After a crash
`pay` stages its file under a hidden name in the outbox, records its intent in intent.json, leaves a
receipt such as outbox/.run-000001.receipt, and releases the file with one rename. If the next command
finds the file still staged, it wasn't released, so `pay` releases it or `cancel` withdraws it. If it
has gone and its receipt is there, it was released, and that command finishes the run. So never delete
a staged file by hand, or a receipt except as below.

## The ways out of a refusal
- **A name is nearly another supplier's.** Use the spelling that the message gives, or `join` the new
  one to it. If they really are two suppliers, add a word to the new name.
- **An amount has three digits after the point,** since 1.500 can mean 1500. Write 1.50 or 1500.
- **A date is more than 31 days ahead.** Check its year. Only a dry run may go further.
- **Both sides of a join have the same entry.** `remove` one first. If it's a credit that both have
  partly used, the join has to wait until both are used up.
- **The last file's receipt is missing.** Mount the right outbox.
- **outbox/.payrun has gone.** Mend the collector or the mount, and make that file again.
- **The ledger may be an old copy.** Put the latest ledger.json back. If it's lost, reject the invoices
  that the later runs settled, and enter again just what's left of the credits that they used. Once
  their files have been collected, move their receipts and notices away.
- **A staged file or intent.json no longer matches the ledger.** `cancel` the run if it's still staged.
  Otherwise put back the file that was changed.
- **Other books are using the outbox.** Try again once their command has ended. An outbox is meant for
  one set of books, and a share has to carry file locks.
- **These books have no record of a staged file.** Run `pay` or `cancel` on the books that staged it,
  after putting back their ledger.json and intent.json if a backup is standing in. If those are lost,
  delete that run's receipt and leave the staged file. The next command discards it, or `cancel` does if
  these books have an intent.
- **The staged file has gone, with no receipt or another file's.** Mount the right outbox. If it's there
  already, other books discarded the file, so check that the collector never had it, and delete
  intent.json. If those books have released a run since, carry on with them, as only they know what it
  paid. If the outbox is lost, ask the collector. If it got the file, make the receipt as an empty file,
  and if it didn't, delete intent.json and any receipt for that run.

## Limits that can cost money
Nothing refuses or reports these:
- **Names.** "Acme Limited" isn't "Acme Ltd", and accents or letters that only look alike set names and
  numbers apart. So "SOCIETE MOREL" misses the credits and the stop of "Société Morel". Read the
  `new supplier` lines that `add` prints. Weiß and Weiss, though, are one supplier with one payment.
- **Copies of a credit** are both used if their amounts differ, or just their digits match, as with
  CN-1001 and 1001. So is a partly used credit that's on both sides while a join waits.
- **A join** leaves an invoice of SUPPLIER's open though its copy of OTHER's was rejected. Joining an
  emptied near spelling of a stopped supplier to someone else lets its rows past the stop.
- **`remove` is forgotten,** so the entry comes back if its file is added again. `reject` is remembered.
- **A file that's still valid CSV is believed.** It may be cut short in its last amount, have an
  unquoted 1,200.00 or a lone `"`, or have a 1.500 that a spreadsheet made 1.5. A currency column is
  ignored.
- **A wrong date** in the past or within 31 days is believed, and so is the machine's clock, so an
  invoice may be paid early. `pay` doesn't mention held invoices, however overdue.
- **A missing mount** goes unnoticed until the books have released a file, so delete the .payrun that
  `init` left beneath the outbox's mount. Nothing notices a copy of the outbox that has the receipt, a
  mount that goes during `pay`, or a missing one for notices/.
- **Changes by hand.** A staged file that's deleted after its receipt counts as paid, and one that's
  edited during `pay` is released as it is. Restoring the whole folder, or editing ledger.json, can pay
  invoices again.
- **Starting over after a lost ledger** uses runs' names again. A collector that refuses those leaves
  their invoices settled but unpaid, and adding an old file brings back its used credits.

## Earlier builds
This build opens their books, but don't go back. One from before `join` and `stop` would pay a stopped
supplier, and forget the stops and other names. One from before `clear` refuses cleared books as
damaged. Every set of books that shares an outbox needs this build, since one from before the
outbox's lock deletes another's staged file.

Books from before receipts need one for their last file, and for a released run that wasn't finished.
Check that the right outbox is there, and make it as an empty file. A blank receipt, which earlier
builds also wrote, is accepted for any file.

What an earlier build let in isn't checked again. So look for open pairs such as 001-0042 and 10042,
holds that name the wrong invoice, and a 1.500 that was read as 1.50, which you can `remove` and add
again if it isn't settled. Suppliers who were split by punctuation or a no-break space stay apart until
they're joined, and each is found by its own spelling.

## What's proved
The compiler proves these rules for every input, of a command that isn't refused:
- **Nothing is paid or used twice.** Over any number of runs, additions, corrections, joins and clears,
  no invoice is in two runs, and no more is taken from a credit than its amount.
- **A run pays just what's owed.** It settles exactly the open invoices that are due, of suppliers who
  aren't stopped. Each gets those less their unused credit, or nothing if that covers them, and the run's
  total is the sum of its payments.
- **The books lose nothing.** Adding a file changes no entry that's there. A join keeps each entry of
  both sides just once, and a clear only marks what was finished before its date. No run, addition,
  correction, join or clear lifts a stop.
- **A near spelling doesn't pass for another supplier.** No file gives a supplier their first entry if
  their name is near that of another who has entries or is stopped. No stop lands on an empty account
  whose near spelling has entries. What counts as near is only tested.
- **A run's steps come in a safe order.** Only `pay` releases a file, and never in a dry run. It does so
  by one rename, after the intent and the receipt. Notices appear and invoices are listed as settled only
  once the file has gone, unless the run pays nobody.
- **A new run is in the right place and time.** It starts only if the outbox has the last file's receipt,
  and it's dated at most 31 days after today.

The proofs stop at the disk. They cover the ledger in memory and the order of the steps, but not what a
step leaves on disk or a later command reads. They also know an entry by its account and exact number,
so they don't catch a copy under another number or name.

## What's only tested
- The payment file and the notices say what the run decided, and the notices add up to the file's total.
- No invoice is in two released files across kills, power cuts and disk errors, or when commands or other
  books act at the same time. That's tried on a simulated machine and by killing the real program, but
  not over a real share.
- A command that should succeed does, saves its change, and prints the right thing.
- CSV files are read correctly, each row finds its supplier, duplicates are spotted, and today's date is
  right. A join is refused or holds invoices when it should, and its names go on finding the joined
  supplier. Long histories are compared with a plain model, and audited.
- The program pays, clears and joins 100,000 invoices. By hand, with a million, `add` and `join` each took
  about 3 s and 1 GB, and `pay` 1 s.

Sums that overflow, a damaged or old ledger, and a staged file or intent that no longer matches the
ledger are checked for as the program runs, and refused.
