# payrun
Builds payment files for accounts payable. It selects the invoices that are due, subtracts each
supplier's credits, holds back suspected duplicates, and drops one file in a folder for another
program to collect. After a crash it knows whether that file was released, even if it has been
collected since.

## Running it
`stet build` writes the program to tmp/main. With that on your PATH as `payrun`:

    cat > january.csv <<END
    kind,supplier,number,date,due,amount
    invoice,Acme,A-1,2027-01-01,2027-01-05,100.10
    invoice,Acme,a1,2027-01-03,2027-01-05,100.10
    credit,Acme,C-1,2027-01-02,,30.05
    END
    payrun books init
    payrun books add january.csv                  # holds a1, which looks like A-1
    payrun books reject Acme a1                   # or approve it
    payrun books pay --date 2027-01-07 --dry-run
    payrun books pay --date 2027-01-07            # without --date, it's today
    payrun books status                           # also: invoices, credits

That leaves a notice for each supplier in books/notices/run-000001/, and this in
books/outbox/run-000001.csv:

    record,reference,date,supplier,number,amount
    payment,000001-0001,2027-01-07,Acme,,70.05
    invoice,000001-0001,,Acme,A-1,100.10
    credit,000001-0001,,Acme,C-1,-30.05
    total,run-000001,2027-01-07,,,70.05

Only the `payment` rows are to be paid. The rows below each say what it's for. `payrun --help` lists
the other commands. The exit code is 1 for a refusal or a failure, and 2 for a wrong command line.

**The collector** takes `books/outbox/*.csv`, and has to leave names that begin with a dot alone. It
should sync that folder before it acts on a file, or refuse a name that it has had before. Otherwise
a power cut could undo a release that it has already passed on, and it would get that file again.

## After a crash
`pay` stages the file as outbox/.run-000001.staged, records its intent in intent.json, and releases
the file with one rename. The next command, whichever it is, then finds one of these:

| intent.json | The staged file | So |
|-|-|-|
| missing | either | Nothing happened, and whatever was staged is cleared away. |
| there | there | It wasn't released. `pay` releases that same file, and `cancel` withdraws it. |
| there | missing | It was released. Its notices appear, and its invoices are listed as settled. |

So never delete a staged file by hand.

## What's proved
Of the ledger in memory, and of any run that isn't refused:
- A run settles exactly the invoices that are open and due by its date, so none that's held, rejected
  or already settled. No run, addition or correction alters or removes a settled invoice.
- A run takes no more from a credit than it has left, and records just what it took. What's been
  used is never given back.
- A supplier's payment is their due invoices less all their unused credit, or nothing if that covers
  them. A run's total is the sum of its payments.

Of the order of the steps, in every command:
- An intent is recorded only after staging, and a file is released only with an intent.
- Notices appear and the ledger takes in a run only after its file was released or found gone, unless
  the run pays nobody.
- Staged files are cleared only with no intent, and an intent is withdrawn only if its file was
  found still staged.

## What's only tested
- That the text of the file and of the notices has those amounts, so that they add up to the cent.
- That a run which should succeed does, and that the ledger is saved and read back as it was.
- Reading CSV, matching suppliers' names and spotting duplicates.
- What each step does on disk, and so that no invoice is in two released files across crashes. A
  simulation tries kills, power cuts and disk errors, with a collector, and commands at the same time.
  test/kill.py kills the real program at its renames and syncs.
- Size. test/large.py pays 100,000 invoices. With a million, `add` took 7 s and 800 MB, and `pay` 4 s.

Checked at run time: a run whose sums overflow, a staged file that was edited before it's resumed,
and a ledger that can't be read are each refused.
