// Rules 1 and 2 over a ledger's whole life. The claims in main.stet say that each ledger that's
// saved follows from the one that was read, in one of the four ways that `is_history` allows.
part of ledger

pub spec type Change = edited | ran(Run) | joined(from: Text, into: Text) | cleared

// Where an invoice or a credit is kept.
pub spec data Place { supplier: Text, id: Id }

// A ledger, and the change that led to it.
pub spec data Version { ledger: Ledger, change: Change }

pub spec fn is_history(versions: [Version]) -> Bool {
  every at in 1..versions.size { follows(versions[at - 1].ledger, versions[at]) }
}

spec fn follows(was: Ledger, now: Version) -> Bool {
  match now.change {
    :edited => only_edits(was, now.ledger)
    :ran(run) => keeps_histories(was, now.ledger) and is_run(was, now.ledger, run)
    :joined(from, into) => is_join(was, now.ledger, from, into)
    :cleared => only_clears(was, now.ledger)
  }
}

// Where the entry that began at `start` is in the last version. Only a join moves it.
spec fn place_of(versions: [Version], start: Place, is_credit: Bool) -> Place {
  if versions.size <= 1 { return start }
  moved(
    versions[versions.size - 2].ledger,
    versions[versions.size - 1].change,
    place_of(versions[..versions.size - 1], start, is_credit),
    is_credit,
  )
}

spec fn moved(was: Ledger, change: Change, place: Place, is_credit: Bool) -> Place {
  if change is :joined(from, into)
      and place.supplier == from
      and was.accounts.get(into) is some(found) {
    Place {
      supplier: into,
      id: if is_credit { found.joined_credit(place.id) } else { found.joined_invoice(place.id) },
    }
  } else {
    place
  }
}

spec fn settlement_in(version: Version, supplier: Text) -> Settlement? {
  if version.change is :ran(run) { run.settlements.get(supplier) } else { none }
}

// How many of the runs list the invoice, wherever it was at the time.
spec fn times_listed(versions: [Version], start: Place) -> Int {
  if versions.size <= 1 { return 0 }
  place = place_of(versions, start, false)
  is_listed = settlement_in(versions[versions.size - 1], place.supplier) is some(made)
    and made.invoices.has(place.id)
  times_listed(versions[..versions.size - 1], start) + if is_listed { 1 } else { 0 }
}

// How much of the credit the runs list in all.
spec fn total_listed(versions: [Version], start: Place) -> Money {
  if versions.size <= 1 { return 0 }
  place = place_of(versions, start, true)
  part = if settlement_in(versions[versions.size - 1], place.supplier) is some(made) {
    made.credits.get(place.id) else 0
  } else {
    0
  }

  total_listed(versions[..versions.size - 1], start) + part
}

spec fn is_settled(ledger: Ledger, place: Place) -> Bool {
  ledger.accounts.get(place.supplier) is some(found)
    and found.invoices.get(place.id) is some(invoice)
    and invoice.status is :settled(_)
}

spec fn credit_in(ledger: Ledger, place: Place) -> Credit? {
  (try ledger.accounts.get(place.supplier)).credits.get(place.id)
}

// No invoice is in two runs, however many there are and whatever is done between them.
pub proof fn invoice_is_listed_once(versions: [Version], start: Place) {
  require versions.size > 0, is_history(versions)
  claim times_listed(versions, start)
    <= if is_settled(versions[versions.size - 1].ledger, place_of(versions, start, false)) {
      1
    } else {
      0
    }

  if versions.size > 1 { invoice_is_listed_once(versions[..versions.size - 1], start) }
}

// All that the runs take from a credit adds up to no more than its amount.
pub proof fn credit_is_never_overdrawn(versions: [Version], start: Place) {
  require versions.size > 0, is_history(versions)

  spec taken = total_listed(versions, start)
  claim if credit_in(versions[versions.size - 1].ledger, place_of(versions, start, true))
      is some(credit) {
    taken <= credit.used <= credit.amount
  } else {
    taken <= 0
  }

  if versions.size > 1 {
    credit_is_never_overdrawn(versions[..versions.size - 1], start)
  }
}
