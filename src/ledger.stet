// Every supplier's account, and the runs that have settled their invoices.
part histories

import json { Json }
import time { Date }
import ./account {
  Account, CantCorrect, Cleared, Correction, Credit, Id, Invoice, Money, Settlement, TooLarge,
}
import ./names { literal_key, supplier_key }

// `settlements` has the suppliers that had invoices due, by their keys.
pub data Run { number: Int, date: Date, settlements: Map<Text, Settlement>, total: Money }

// What the ledger keeps of a run. Its number is its place in the list, counting from 1.
pub data PastRun { date: Date, total: Money }

// Accounts are found by `key_of`.
pub type Ledger {
  pub readonly accounts: Map<Text, Account>,
  pub readonly runs: List<PastRun>,
  joined: Map<Text, Text> = Map(),  // For the key of each other name, its supplier's.
}
  claim every method except [join, clear] { keeps_histories(old self, self) }
  claim every method except [join, set_stopped] { keeps_stops(old self, self) }

pub Ledger is Json { is_saved = true }

spec fn keeps_histories(was: Ledger, now: Ledger) -> Bool {
  every key, before in was.accounts {
    now.accounts.get(key) is some(after) and account.keeps_history(before, after)
  }
}

spec fn keeps_stops(was: Ledger, now: Ledger) -> Bool {
  every key, before in was.accounts { now.accounts.get(key)?.is_stopped == before.is_stopped }
}

// What a join does. The account `from`, if there is one, becomes part of `into`.
pub spec fn is_join(was: Ledger, now: Ledger, from: Text, into: Text) -> Bool {
  identical(now.runs, was.runs)
    and not now.accounts.has(from)
    and was.accounts.get(into) is some(supplier)
    and now.accounts.get(into) is some(joined)
    and account.is_joined(supplier, was.accounts.get(from) else Account(""), joined)
    and every key: Text {
      if key != from and key != into { identical(now.accounts.get(key), was.accounts.get(key)) }
    }
}

// What a clear may do.
pub spec fn only_clears(was: Ledger, now: Ledger) -> Bool {
  identical(now.runs, was.runs) and identical(now.joined, was.joined) and every key: Text {
    if was.accounts.get(key) is some(before) {
      now.accounts.get(key) is some(after) and account.only_clears(before, after)
    } else {
      not now.accounts.has(key)
    }
  }
}

spec fn is_settled_before(invoice: Invoice, runs: [PastRun], date: Date) -> Bool {
  invoice.status is :settled(run) and 1 <= run <= runs.size and runs[run - 1].date < date
}

// Just what was finished before `date` is cleared, along with what was cleared already.
spec fn clears_finished(was: Account, now: Account, runs: [PastRun], date: Date) -> Bool {
  (every id, invoice in was.invoices {
    now.invoices.get(id)?.is_cleared
      == (invoice.is_cleared or is_settled_before(invoice, runs, date))
  })
    and (every id, credit in was.credits {
      now.credits.get(id)?.is_cleared
        == (credit.is_cleared or (credit.used == credit.amount and credit.date < date))
    })
}

// What adding, correcting, stopping and allowing may do.
pub spec fn only_edits(was: Ledger, now: Ledger) -> Bool {
  keeps_histories(was, now) and identical(now.runs, was.runs)
}

// Every invoice and credit that was there stays just as it was, so one that's held stays held.
pub spec fn only_adds(was: Ledger, now: Ledger) -> Bool {
  identical(now.runs, was.runs) and every key, before in was.accounts {
    now.accounts.get(key) is some(after)
      and (every id, invoice in before.invoices { after.invoices.get(id) == invoice })
      and (every id, credit in before.credits { after.credits.get(id) == credit })
  }
}

// Just this account changes, and it keeps any names and stop that it had.
pub spec fn adds_to(was: Ledger, now: Ledger, key: Text, name: Str) -> Bool {
  now.accounts.get(key) is some(after)
    and (if was.accounts.get(key) is some(before) {
      after.name == before.name
        and after.other_names == before.other_names
        and after.is_stopped == before.is_stopped
    } else {
      after.name == name and after.other_names.is_empty() and not after.is_stopped
    })
    and every other: Text {
      if other != key { identical(now.accounts.get(other), was.accounts.get(other)) }
    }
}

// What a run does. It has the next number, and it's recorded unless it settles nothing.
pub spec fn is_run(was: Ledger, now: Ledger, run: Run) -> Bool {
  settles_all(was.accounts, now.accounts, run.settlements, run.number, run.date)
    and run.number == was.runs.size + 1
    and now.runs
      == if run.settlements.is_empty() {
        was.runs
      } else {
        was.runs + [PastRun { date: run.date, total: run.total }]
      }
}

// The run has a fair settlement for each supplier who has invoices due and isn't stopped, and
// leaves the others alone.
spec fn settles_all(
  was: Map<Text, Account>,
  now: Map<Text, Account>,
  settlements: Map<Text, Settlement>,
  run: Int,
  today: Date,
) -> Bool {
  every key: Text {
    if was.get(key) is some(before) {
      now.get(key) is some(after) and is_handled(before, after, settlements.get(key), run, today)
    } else {
      not settlements.has(key) and not now.has(key)
    }
  }
}

spec fn is_handled(
  was: Account,
  now: Account,
  settlement: Settlement?,
  run: Int,
  today: Date,
) -> Bool {
  opaque

  if settlement is some(made) {
    made.supplier == was.name
      and not was.is_stopped
      and account.settles_due(was.invoices, now.invoices, made.invoices, run, today)
      and account.charges_credits(was.credits, now.credits, made.credits)
      and account.is_netted(made, was.credits)
  } else {
    identical(now, was)
      and (was.is_stopped
        or every _, invoice in was.invoices { invoice.status is not :open or invoice.due > today })
  }
}

// An account that was saved under its literal key still has to be found by the spelling that opened
// it, or its credits would go unused.
pub fn Ledger.key_of(self, supplier: Str) -> Text {
  literal = literal_key(supplier)
  key = if @accounts.has(literal) or @joined.has(literal) {
    literal
  } else {
    supplier_key(supplier)
  }

  @joined.get(key) else key
}

pub fn run_name(number: Int) -> Text { "run-{number.zero_pad(6)}" }

pub fn Ledger.new() -> Ledger { Ledger { accounts: Map(), runs: [] } }

pub fn Ledger.next_run(self) -> Int { @runs.size + 1 }

// The number of the latest run that released a file. A run that credits covered has none.
pub fn Ledger.last_release(self) -> Int? { (try @runs.find_last_where(run => run.total > 0)) + 1 }

pub fn Ledger.account(self, supplier: Str) -> read Account? { @accounts.get(@key_of(supplier)) }

pub spec fn Ledger.has_entries(self, key: Text) -> Bool {
  @accounts.get(key) is some(found) and found.invoices.size + found.credits.size > 0
}

pub fn Ledger.add_invoice(edit self, supplier: Str, number: Str, invoice: Invoice) {
  claim adds_to(old self, self, (old self).key_of(supplier), supplier)

  @accounts
    .get_or_insert_by(@key_of(supplier), () => Account(supplier))
    .add_invoice(number, invoice)
}

pub fn Ledger.add_credit(edit self, supplier: Str, number: Str, credit: Credit) {
  claim adds_to(old self, self, (old self).key_of(supplier), supplier)

  @accounts.get_or_insert_by(@key_of(supplier), () => Account(supplier)).add_credit(number, credit)
}

pub fn Ledger.correct(edit self, supplier: Str, number: Str, correction: Correction) {
  claim before Account.correct(_, id, given) { id == Id { number } and given == correction }

  claim if succeeds { Account.correct returned _ }

  edit found = @accounts.get(@key_of(supplier)) else fail CantCorrect.no_supplier
  found.correct(Id { number }, correction)
}

pub fn Ledger.set_stopped(edit self, supplier: Str, is_stopped: Bool) {
  spec key = (old self).key_of(supplier)
  claim succeeds == (old @accounts).has(key)
  claim if succeeds { @accounts.get(key)?.is_stopped == is_stopped }
  claim every other: Text {
    if other != key { identical(@accounts.get(other), (old @accounts).get(other)) }
  }

  claim only_adds(old self, self)

  edit found = @accounts.get(@key_of(supplier)) else fail CantCorrect.no_supplier
  found.set_stopped(is_stopped)
}

// Clears the invoices that were settled by a run dated before `date`, and the used-up credits from
// before it.
pub fn Ledger.clear(edit self, date: Date) -> Cleared {
  claim only_clears(old self, self)
  claim every key, before in old @accounts {
    @accounts.get(key) is some(after) and clears_finished(before, after, @runs, date)
  }

  // A run may be dated before an earlier one, so these needn't be the first few.
  var runs = Set<Int>(), count = Cleared {}
  for at, run in @runs {
    invariant every number: Int {
      runs.has(number) == (1 <= number <= at and @runs[number - 1].date < date)
    }

    if run.date < date { runs.add(at + 1) }
  }

  for _, edit supplier in @accounts {
    invariant every key, before in old @accounts {
      if _rest.has(key) {
        identical(@accounts[key], before)
      } else {
        account.only_clears(before, @accounts[key])
          and clears_finished(before, @accounts[key], @runs, date)
      }
    }

    supplier.clear(runs, date, edit count)
  }

  count
}

// Makes `other`, who may have no account, one with `supplier`. `holds` is for `Account.join`.
pub fn Ledger.join(edit self, other: Str, supplier: Str, holds: Map<Text, Text> = Map()) {
  require @accounts.has(@key_of(supplier)), @key_of(other) != @key_of(supplier)
  claim if succeeds {
    is_join(old self, self, (old self).key_of(other), (old self).key_of(supplier))
  }

  // Any name that found either account finds the joined one, so its entries can't be added again.
  claim if succeeds and (old self).account(other) is not none {
    every name: Text {
      key = (old self).key_of(name)
      if key == (old self).key_of(other) or key == (old self).key_of(supplier) {
        @key_of(name) == (old self).key_of(supplier)
      }
    }
  }

  from = @key_of(other)
  into = @key_of(supplier)
  joining = @accounts.get(from) else Account(other)
  @accounts[into].join(joining, holds)
  @accounts.retain((key, _) => key != from)
  for _, edit key in @joined {
    if key == from { key = into }
  }

  @joined[from] = into
}

// Settles all that's due by `today`, except to those who are stopped. A run with no settlements
// changes nothing, and isn't recorded. If this fails, some accounts may have been settled, so don't
// save the ledger.
pub fn Ledger.make_run(edit self, today: Date) -> Run {
  claim if succeeds { is_run(old self, self, result) and result.date == today }

  claim if succeeds {
    result.total == result.settlements.values().sum(settlement => settlement.paid)
  }

  // No payment is negative, so none hides another, and a total of zero means that nobody is paid.
  claim if succeeds {
    every _, made in result.settlements { 0 <= made.paid <= result.total }
  }

  // A stopped supplier gets no payment and no notice, and their invoices and credits are untouched.
  claim if succeeds {
    every key, before in old @accounts {
      if before.is_stopped {
        not result.settlements.has(key) and identical(@accounts.get(key), before)
      }
    }
  }

  proof maps_go_by_entries()

  number = @next_run()
  var settlements = Map<Text, Settlement>()
  for key, edit supplier in @accounts {
    invariant every other, _ in settlements { (old @accounts).has(other) and not _rest.has(other) }
    invariant keeps_histories(old self, self) and keeps_stops(old self, self)
    invariant every other, before in old @accounts {
      if _rest.has(other) { identical(@accounts[other], before) }
    }

    invariant every other, before in old @accounts {
      if not _rest.has(other) {
        is_handled(before, @accounts[other], settlements.get(other), number, today)
      }
    }

    spec was = supplier
    if not supplier.is_stopped and supplier.has_payable(today) {
      settlements[key] = supplier.settle(number, today)
    }

    prove is_handled(was, supplier, settlements.get(key), number, today)
  }

  total = total_paid(settlements)
  if not settlements.is_empty() { @runs.push(PastRun { date: today, total }) }

  Run { number, date: today, settlements, total }
}

fn total_paid(settlements: Map<Text, Settlement>) -> Money {
  claim if succeeds {
    result == settlements.values().sum(settlement => settlement.paid)
  }

  var total: Money = 0
  for _, settlement in settlements {
    total = total.checked_add(settlement.paid) else fail TooLarge {}
  }

  total
}
