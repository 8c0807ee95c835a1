# payrun
Builds payment files for accounts payable. It selects the invoices that are due, subtracts each
supplier's credits, holds back suspected duplicates, and drops one file in a folder for another
program to collect. After a crash it knows whether that file was released, even if it has been
collected since.

## Running it
`stet build` writes the program to tmp/main. With that on your PATH as `payrun`:

    cat > january.csv <<END
    kind,supplier,number,date,due,amount
    invoice,Acme,A-1,2027-01-01,2027-01-05,100.10
    invoice,Acme,a1,2027-01-03,2027-01-05,100.10
    credit,Acme,C-1,2027-01-02,,30.05
    END
    payrun books init
    payrun books add january.csv                  # holds a1, which looks like A-1
    payrun books reject Acme a1                   # or approve it
    payrun books pay --date 2027-01-07 --dry-run
    payrun books pay --date 2027-01-07            # without --date, it's today
    payrun books status                           # also: invoices, credits, suppliers

That leaves a notice for each supplier in books/notices/run-000001/, and this in
books/outbox/run-000001.csv:

    record,reference,date,supplier,number,amount
    payment,000001-0001,2027-01-07,Acme,,70.05
    invoice,000001-0001,,Acme,A-1,100.10
    credit,000001-0001,,Acme,C-1,-30.05
    total,run-000001,2027-01-07,,,70.05

Only the `payment` rows are to be paid. The rows below each say what it's for. `payrun --help` lists
the other commands. The exit code is 1 for a refusal or a failure, and 2 for a wrong command line.

**The collector** takes `books/outbox/*.csv`, and has to leave names that begin with a dot alone. It
should sync that folder before it acts on a file. Otherwise a power cut could undo a release that it
has already passed on, and it would get that file again. Refusing a name that it has had before also
works, but then ask it whether it has the file before you `cancel` a run.

## Suppliers
`add` ends with `new supplier NAME` for each account that it opens. If that's one you have already:

    payrun books join "Cog Limited" "Cog Ltd" --dry-run
    payrun books join "Cog Limited" "Cog Ltd"     # this can't be undone
    payrun books stop "Cog Ltd"                   # until `allow`
    payrun books suppliers

**`join OTHER SUPPLIER`** makes them one, with SUPPLIER's name and place. Any of their names then
finds them, and all their credits serve all their invoices. OTHER may be a name that you haven't had
yet. An open invoice of OTHER's is held if it looks like any of SUPPLIER's, and one of SUPPLIER's if
it looks like a settled one of OTHER's, even if it was approved. One that's held already gets a `held`
line too if its number is like that of a settled one on the other side, and then names that one. A line
that begins `both settled:` is an invoice that you may have paid twice.

A join is refused if both sides have an invoice's number, unless both are settled, or a credit's
number or its copy, unless both are used up. `remove` one first. If both credits are partly used,
neither can be removed, and the join has to wait until they're used up.

**`stop SUPPLIER`** keeps them out of runs, and `pay` says how much it left out. A joined supplier is
stopped if either side was. A stop is on the account, so it doesn't catch an invoice under a name that
hasn't been joined to it. It's refused if the supplier has no entries, and any of their names is a near
spelling (see below) of another's who has some. The message gives that spelling, so stop that one.

Don't go back to a build from before `join` and `stop`. It opens the books, but would pay a stopped
supplier, and forget the stops and the other names.

## Closing a year
    payrun books clear 2027-01-01 --dry-run
    payrun books clear 2027-01-01                 # this can't be undone

**`clear DATE`** takes out of `invoices` each one that was settled by a run dated before DATE, and out
of `credits` each used-up one whose own date is before DATE. It says how many, and DATE may be any day.
All else stays as it was, including stops, runs, payment files, receipts and notices.

The books still know what's been cleared, so that it's never paid or used again. Its row is skipped as
already known, its copies are held or refused, and its number stays taken. So ledger.json gets no
smaller. Once anything is cleared, the build before `clear` refuses the books as damaged.

## After a crash
`pay` stages the file as outbox/.run-000001.staged, records its intent in intent.json, leaves the
file's SHA-256 as a receipt in outbox/.run-000001.receipt, and releases the file with one rename. The
next command, whichever it is, then finds one of these:

| intent.json | The staged file | So |
|-|-|-|
| missing | missing, or with no receipt | Nothing happened, and whatever was staged is cleared away. |
| missing | there, with its receipt | Other books staged it, so the command is refused. |
| there | there | It wasn't released. `pay` releases that same file, and `cancel` withdraws it. |
| there | missing | It was released. Its notices appear, and its invoices are listed as settled. |
| there | missing, with no receipt or another file's | The outbox may not be mounted, or other books have used it, so the command is refused. |

So never delete a staged file by hand, or a receipt except as below. Staged notices matter less: any
that were deleted or changed after the crash are written again.

**An outbox is for one set of books.** If a standby copy or a backup uses it too, neither counts a run
as released unless its file was, but either may be refused. The ways out are:
- *"other books are using the outbox".* Try again once their command has ended.
- *"these books have no record of" a staged file.* Run `pay` or `cancel` on the books that staged it,
  which means putting back their ledger.json and intent.json if a backup is standing in. If those are
  lost, delete that run's receipt, and leave the staged file. It wasn't released, and the next command
  clears it away, or `cancel` does if these books have an intent.
- *The staged file "has gone",* and the right outbox is mounted. Other books cleared or canceled it.
  Check that the collector never had that file, and delete intent.json. If the other books have
  released a run of their own since, carry on with those, as only they know what it paid.

This relies on a lock on outbox/.payrun, so a share has to carry file locks between its machines. Every
set of books needs this build, since an earlier one still deletes the staged file. The blank receipts
of an earlier build, or made by hand, are accepted for any file.

## Slips that are refused
Each of these refusals exits with 1, and changes nothing.

**A run in the wrong outbox,** as when a share isn't mounted. A new run, even one that credits cover,
needs the receipt of the latest run that released a file, and the message names it. Mount the outbox.
If the books are from before receipts, check that the right outbox is there, and make the receipt by
hand as an empty file. Dry runs, "nothing is due" and finishing an interrupted run don't need it.

This can't check books that have released no file, so if the outbox is a mount, delete the .payrun
that `init` left beneath it. Nor can it tell the outbox from a copy that has the receipt, or notice a
mount that goes while `pay` is running.

**A supplier who's spelled two ways.** A file is refused if a row's supplier has no invoices or
credits, and another who is stopped or has some, even from earlier in the file, has the same name apart
from case, punctuation, symbols, spaces and the dot on an i, so that i, ı, I and İ are one letter. Any
of a joined supplier's names counts. The message gives the line and the other spelling. Use that
spelling or `join` the new one to it, or if they really are two, add a word to the new name. Entries
that were cleared still count, and removed ones don't.

This can't tell that "Acme Limited" or "Acne Ltd" is "Acme Ltd", or that "and" is "&". Accents set
names apart, even where capitals drop them, so "SOCIETE MOREL" misses the credits and the stop of
"Société Morel". Suppliers who both have entries already stay apart until they're joined, and take
rows as before.

**A date that's too far ahead.** `--date` may be at most 31 days after today, or any day in the past.
A later one is refused before anything is released, even a staged run. A dry run may have any date,
and a run that's already staged keeps its own.

This can't catch a wrong date within the limit, which pays invoices up to 31 days early, or a wrong
clock on the machine.

**An amount such as 1.500,** which in some countries means 1500. A file is refused if an amount has
exactly three digits after the point, and the message gives its line. 1.5, 1.50 and 1.5000 are 1.50.

This can't catch a 1.500 that a spreadsheet has already shortened to 1.5, or mend one that was added
before. If that invoice isn't settled yet, `remove` it and add it again.

## Limits that can cost money
Besides those above, nothing refuses or reports these:
- **Names.** Weiß and Weiss are one supplier, and get one payment. Letters that only look alike, such
  as full-width ones or the ʼ in OʼBrien, set names and numbers apart. Read the `new supplier` lines.
- **Copies of a credit** are both used if their amounts differ, or just their digits match, as with
  CN-1001 and 1001. So is a partly used credit that's on both sides while a join waits.
- **Entries that are in the books already** aren't compared again, except by a join. So look for open
  pairs such as 001-0042 and 10042, and for holds that name the wrong invoice, from an earlier build.
- **A join** leaves an invoice of SUPPLIER's open though its copy of OTHER's was rejected. Joining an
  emptied near spelling of a stopped supplier to someone else lets its rows past the stop.
- **`remove` is forgotten,** so the entry comes back if its file is added again. `reject` is remembered.
- **A file that's still valid CSV is believed.** That includes one cut short in its last amount, an
  unquoted 1,200.00 that spills into a spare column, and a lone `"` that swallows a row. A currency
  column is ignored.
- **Past dates aren't checked,** so an invoice whose due date has the wrong year may be paid at once.
  `pay` doesn't mention held invoices, however overdue.
- **Changes by hand.** A staged file that's deleted after its receipt counts as paid. Restoring the
  whole folder from a backup, or editing a status, pays again.
- **Starting over after a lost ledger** (see NOTES.md) uses runs' names again. A collector that refuses
  those leaves their invoices settled but unpaid, and adding an old file brings back its used credits.

## What's proved
An entry is an invoice or a credit. These hold of the ledger in memory, for a command that isn't refused:
- A run settles exactly the invoices that are open and due by its date, of suppliers who aren't
  stopped, so none that's held, rejected or already settled. No run, addition, correction or join
  alters or removes a settled invoice.
- A run has no payment or notice for a stopped supplier, and leaves their invoices and credits as
  they were. No run, addition or correction lifts a stop.
- A run takes no more from a credit than it has left, and records just what it took. What's been
  used is never given back.
- So over any number of runs, with any additions, corrections, joins and clears between them, no
  invoice is in two runs, and all that they take from a credit adds up to no more than its amount.
- A supplier's payment is their due invoices less all their unused credit, or nothing if that covers
  them. A run's total is the sum of its payments.
- Adding a file changes no entry that's already there. A correction (`approve`, `reject` or `remove`)
  does what it says, and changes none of that supplier's other entries.
- A join keeps each invoice and credit of both sides just once, and changes none, except that it may
  hold an open invoice, or change what a hold names. It changes no other supplier, and is stopped
  exactly if either side was. Which invoices it holds, and what they name, is only tested.
- Straight after two accounts are joined, any name that found either finds the joined one. That it
  still does after later commands, and that a new name given to `join` does, are only tested.
- A clear marks as cleared exactly the invoices that were settled by a run dated before its date, and
  the used-up credits from before it. It changes nothing else, so it lifts no stop and forgets no entry.
  Its counts, and that the lists leave out just what's marked, are only tested.
- No file gives a supplier their first entry if their name is a near spelling of another's who has
  entries or is stopped. What counts as near (the same but for case, punctuation, symbols, spaces
  and the dot on an i) is only tested.

Of the steps that each command takes:
- Only `pay` stages or releases a file, and never in a dry run. A new run has the `--date` that was
  given, and the ledger is given no correction but the one that was asked for.
- Only `join` joins suppliers. That it joins the two that were typed, the right way round, is only
  tested.
- Apart from a join, only `stop` and `allow` stop or allow a supplier, for the name that was typed.
- `stop` never stops a supplier who has no entries, if one of their names is a near spelling of
  another's who has some. That check refuses nobody else. Again, what counts as near is only tested.
- Only `clear` starts a clear, by the date that was typed.
- A dry run of `join` or `clear` saves no change of its own. Like any command, it may first finish an
  interrupted run that had been released.
- A new run is dated at most 31 days after today. With a later `--date`, the books aren't opened,
  except for a dry run.
- A run is made only from the ledger that was read, or from the intent that has just replaced it.
- A run is staged with the ledger as it leaves it, and never while there's an intent. Staging is given
  that run's file, and as many notices as it has suppliers.
- A new run is staged only once the outbox has been found to have the receipt of the latest run that
  released a file, if any did.
- An intent is recorded only after staging, and a file is released only with an intent, and a receipt
  that was given its digest.
- A file is released only if the intent is what its run leaves, that run's notices have just been
  staged or mended, and the check for an earlier file or notices has passed. A file that an earlier
  command staged is first compared with its run.
- Notices appear only after the file was released, or found gone with a receipt that has its digest or
  is blank, unless the run pays nobody. The ledger takes in a run only after that, once its notices
  have appeared, and only if the intent is what that run leaves.
- A file is released by one rename and nothing else. It's found gone by looking for its staged name,
  once the outbox has been synced.
- Staged files are cleared only with no intent, and the payment file only once its receipt was found
  missing. An intent is withdrawn only if its file was found still staged.
- A file is staged, cleared away or found gone only after the outbox was locked, unless its marker was
  missing. That the lock is kept for long enough is only tested.
- Apart from `init` and a run, the ledger is saved only with no intent, and with the same runs as
  were read, no used credit given back, and no settled invoice altered except to mark it as cleared.
- The code that opens the books prints no results. It hands them back to be printed afterwards.

These rules share three gaps:
- They stop at the disk. They say which steps are taken, in what order and with what, and not what a
  step leaves there or what a later command reads.
- They don't cover what the payment file and the notices say.
- They know a supplier by their account, and an entry by its account and exact number. So they don't
  keep a copy with another number or in another account from being paid or used, even once the accounts
  are joined. Nor do they say that a row reaches the account that has its supplier's credits or stop.

## What's only tested
- That the file and the notices have the run's suppliers, numbers and amounts, so that each supplier
  gets their own notice and the notices add up to the file's total.
- That a command which should succeed does and saves its change, and that the ledger is read back as
  it was.
- Reading CSV, refusing amounts such as 1.500, adding its rows, finding a supplier's account by name,
  spotting duplicates, choosing the one that a hold names, and working out today's date.
- Which joins are refused, what they hold and print, the order in which entries are listed and credits
  used, and that a row is known under any of its supplier's names, even once it's cleared.
  src/model.tests compares histories of additions, corrections, joins, stops, runs and clears with a
  plain model. Other tests have the lists and the messages.
- That a new supplier is refused only for a name like another's, that the message gives it, and the
  same check on a new name in `join`.
- What each step does on disk, including the lock, the check for an earlier file and the mending of
  notices, and so that no invoice is in two released files across crashes. A simulation tries kills,
  power cuts and disk errors, with a collector, and commands at the same time. test/kill.py kills the
  real program at its renames and syncs.
- That no run counts as released without its file, whatever other books do in the outbox. They look,
  start again, cancel, stage and pay at each file operation of a run or a `cancel`, and after a kill at
  each of a run's. That's on one simulated machine, and not over a share.
- Whole histories. src/drawn.tests draws 80 steps at a time, with several runs, corrections, clears
  and crashes, and checks rules 1 to 6 in NOTES.md over the notices and all that the collector took.
- Size. test/large.py pays and clears 100,000 invoices. With a million, `add` took up to 7 s and 1.3 GB,
  `pay` up to 4 s and `clear` 1 s. test/large_join.py joins two suppliers with 100,000 between them.
  With a million, that took 6 s.
- That an unmounted outbox isn't taken for a release, wherever a run was killed, and that a list
  that's left unread holds up no other command.

## What's checked at run time
Each of these is refused: a run whose sums overflow, a ledger that can't be read or that has an
unfinished entry marked as cleared, a run from a ledger that's older than a receipt, a file or notices,
and an interrupted run whose staged file or intent no longer matches the ledger. For such a run, the
proofs above show that the comparison is always made.
Nothing checks for edits by hand to ledger.json between runs, to staged files while `pay` is running,
or to notices that have appeared.
