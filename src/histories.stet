// Rules 1 and 2 over a ledger's whole life. The claims in main.stet say that each ledger that's
// saved follows from the one that was read, in one of the two ways that `is_history` allows.
part of ledger

// A ledger, and the run that led to it, if one did.
pub spec data Version { ledger: Ledger, run: Run? }

pub spec fn is_history(versions: [Version]) -> Bool {
  every at in 1..versions.size { follows(versions[at - 1].ledger, versions[at]) }
}

spec fn follows(was: Ledger, now: Version) -> Bool {
  keeps_histories(was, now.ledger)
    and if now.run is some(run) {
      is_run(was, now.ledger, run)
    } else {
      only_edits(was, now.ledger)
    }
}

// 1 if this version's run lists the invoice, and otherwise 0.
spec fn times_listed(version: Version, supplier: Text, id: Id) -> Int {
  if version.run is some(run)
      and run.settlements.get(supplier) is some(made)
      and made.invoices.has(id) {
    1
  } else {
    0
  }
}

// How much of the credit this version's run lists.
spec fn part_listed(version: Version, supplier: Text, id: Id) -> Money {
  run = version.run else return 0
  made = run.settlements.get(supplier) else return 0
  made.credits.get(id) else 0
}

spec fn is_settled(ledger: Ledger, supplier: Text, id: Id) -> Bool {
  ledger.accounts.get(supplier) is some(found)
    and found.invoices.get(id) is some(invoice)
    and invoice.status is :settled(_)
}

spec fn credit_in(ledger: Ledger, supplier: Text, id: Id) -> Credit? {
  (try ledger.accounts.get(supplier)).credits.get(id)
}

// No invoice is in two runs, however many there are and whatever is done between them.
pub proof fn invoice_is_listed_once(versions: [Version], supplier: Text, id: Id) {
  require versions.size > 0, is_history(versions)
  claim versions[1..].sum(version => times_listed(version, supplier, id))
    <= if is_settled(versions[versions.size - 1].ledger, supplier, id) { 1 } else { 0 }

  if versions.size > 1 {
    invoice_is_listed_once(versions[..versions.size - 1], supplier, id)
  }
}

// All that the runs take from a credit adds up to no more than its amount.
pub proof fn credit_is_never_overdrawn(versions: [Version], supplier: Text, id: Id) {
  require versions.size > 0, is_history(versions)

  spec taken = versions[1..].sum(version => part_listed(version, supplier, id))
  claim if credit_in(versions[versions.size - 1].ledger, supplier, id) is some(credit) {
    taken <= credit.used <= credit.amount
  } else {
    taken <= 0
  }

  if versions.size > 1 {
    credit_is_never_overdrawn(versions[..versions.size - 1], supplier, id)
  }
}
