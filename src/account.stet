// One supplier's invoices and credits, and how a run nets them against each other.
import json { Json }
import system
import time { Date }

pub type Money = Decimal(2)
pub type Amount = Money where it > 0

// Tells an invoice or a credit from its supplier's others. `twin` is 0, unless a join brought it to
// a supplier who had that number already. It's then the place, counting from 1, of the one of their
// other names that it came under.
pub data Id { number: Text, twin: Size = 0 }

// This is how it's saved. No number has a tab.
pub Id is Shown {
  fn text(self) -> Text {
    if @twin == 0 { @number } else { "{@number}\t{@twin}" }
  }
}

pub Id is FromText {
  fn read(text: Str) -> Id? {
    if text.cut('\t') is (number, some(digits))
        and digits.to_int() is some(count)
        and Size.of(count) is some(twin) {
      id = Id { number, twin }
      if id.text() == text { return id }
    }

    Id { number: text }
  }
}

// An invoice that's `held` looks like another, which it names by number and supplier, as in "A-1
// from Acme". That one came earlier, unless a join found it.
pub type Status = open | held(like: Text) | rejected | settled(run: Int)

// An invoice or a credit that `is_cleared` is no longer listed. It's kept so that it's still known
// if it's sent again, and so are its copies.
pub data Invoice {
  date: Date,
  due: Date,
  amount: Amount,
  status: Status = :open,
  is_cleared: Bool = false,
} where not is_cleared or status is :settled(_), "an invoice is cleared, but isn't settled"

pub data Credit { date: Date, amount: Amount, used: Money = 0, is_cleared: Bool = false }
  where 0 <= used <= amount, "a credit is used beyond its amount",
    not is_cleared or used == amount, "a credit is cleared, but has something left"

pub Invoice is Json { omits_defaults = true }
pub Credit is Json { omits_defaults = true }

// How many entries were cleared.
pub data Cleared { invoices: Int = 0, credits: Int = 0 }

// What one run does for one supplier. `credits` has the part of each credit that it uses, and
// `paid` is zero if those cover the invoices.
pub data Settlement {
  supplier: Text,
  invoices: Map<Id, Money>,
  credits: Map<Id, Money>,
  paid: Money,
}

// What a person can do to an invoice or a credit that no run has used.
pub type Correction = approve | reject | remove_invoice | remove_credit

pub table CantCorrect | reason: LogLine {
  no_invoice          | "that supplier has no such invoice"
  no_credit           | "that supplier has no such credit"
  no_supplier         | "there's no such supplier"
  settled             | "that invoice has been settled, so it can't be changed"
  used                | "that credit has been used, so it can't be removed"
}

pub CantCorrect is Shown {
  fn text(self) -> LogLine { @reason }
}

// Both sides of a join have this number, and it's still in use on one of them.
pub type SameNumber = invoice(Text) | credit(Text)

pub SameNumber is Shown {
  fn text(self) -> LogLine {
    reason: Text = match self {
      :invoice(number) => "both have invoice {number}, so first remove one that isn't settled"
      :credit(number) => "both have credit {number}, so first remove one that hasn't been used"
    }

    "{system.unquoted_line(reason)}"
  }
}

// A run's amounts add up to more than Money can hold.
pub data TooLarge {}

pub TooLarge is Shown {
  fn text(self) -> LogLine {
    "the invoices that are due add up to more than can be counted"
  }
}

pub type Account {
  pub readonly name: Text,
  pub readonly invoices: Map<Id, Invoice>,
  pub readonly credits: Map<Id, Credit>,
  pub readonly is_stopped: Bool = false,      // Runs leave them out.
  pub readonly other_names: List<Text> = [],  // Those that were joined to them.
}
  claim every method except [clear] { keeps_history(old self, self) }

pub Account is Json

// A settled invoice stays as it is, and what's been used of a credit is never given back.
pub spec fn keeps_history(was: Account, now: Account) -> Bool {
  (every id, invoice in was.invoices {
    if invoice.status is :settled(_) { now.invoices.get(id) == invoice }
  })
    and (every id, credit in was.credits {
      if credit.used > 0 {
        now.credits.get(id) is some(kept)
          and kept.amount == credit.amount
          and kept.used >= credit.used
          and kept.is_cleared == credit.is_cleared
      }
    })
}

// The id that one of the other side's entries has after a join.
pub spec fn joined_id(id: Id, is_taken: Bool, names: Int) -> Id {
  if id.twin == 0 and not is_taken { return id }
  twin = id.twin + names

  // A join that went past that would panic.
  if 0 <= twin <= 1 << 56 { Id { ..id, twin } } else { id }
}

pub spec fn Account.joined_invoice(self, id: Id) -> Id {
  joined_id(id, @invoices.has(id), @other_names.size + 1)
}

pub spec fn Account.joined_credit(self, id: Id) -> Id {
  joined_id(id, @credits.has(id), @other_names.size + 1)
}

// All that a join may do to an invoice is to hold it if it's open, or change what its hold names.
pub spec fn is_kept(was: Invoice, now: Invoice?) -> Bool {
  now is some(kept)
    and (kept.status == was.status or (was.status is :open | :held(_) and kept.status is :held(_)))
    and kept == Invoice { ..was, status: kept.status }
}

// Each entry of either side is there, with an id of its own, and there are no others.
pub spec fn is_joined(supplier: Account, other: Account, now: Account) -> Bool {
  now.name == supplier.name
    and now.is_stopped == (supplier.is_stopped or other.is_stopped)
    and now.invoices.size == supplier.invoices.size + other.invoices.size
    and now.credits.size == supplier.credits.size + other.credits.size
    and (every id, invoice in supplier.invoices { is_kept(invoice, now.invoices.get(id)) })
    and (every id, credit in supplier.credits { now.credits.get(id) == credit })
    and (every id, invoice in other.invoices {
      not supplier.invoices.has(supplier.joined_invoice(id))
        and is_kept(invoice, now.invoices.get(supplier.joined_invoice(id)))
    })
    and (every id, credit in other.credits {
      not supplier.credits.has(supplier.joined_credit(id))
        and now.credits.get(supplier.joined_credit(id)) == credit
    })
}

// All that clearing may do is to mark settled invoices and used-up credits. None is forgotten.
pub spec fn only_clears(was: Account, now: Account) -> Bool {
  now.name == was.name
    and now.is_stopped == was.is_stopped
    and now.other_names == was.other_names
    and (every id: Id {
      if was.invoices.get(id) is some(invoice) {
        now.invoices.get(id) == invoice
          or (invoice.status is :settled(_)
            and now.invoices.get(id) == Invoice { ..invoice, is_cleared: true })
      } else {
        not now.invoices.has(id)
      }
    })
    and (every id: Id {
      if was.credits.get(id) is some(credit) {
        now.credits.get(id) == credit
          or (credit.used == credit.amount
            and now.credits.get(id) == Credit { ..credit, is_cleared: true })
      } else {
        not now.credits.has(id)
      }
    })
}

// `due` has just the invoices that were open and due, and those are now settled in `run`.
pub spec fn settles_due(
  was: Map<Id, Invoice>,
  now: Map<Id, Invoice>,
  due: Map<Id, Money>,
  run: Int,
  today: Date,
) -> Bool {
  every id: Id {
    if was.get(id) is some(invoice) and invoice.status is :open and invoice.due <= today {
      due.get(id) == invoice.amount and now.get(id) == Invoice { ..invoice, status: :settled(run) }
    } else {
      not due.has(id) and now.get(id) == was.get(id)
    }
  }
}

// Each credit is charged with just what's taken from it, which is no more than it had left.
pub spec fn charges_credits(
  was: Map<Id, Credit>,
  now: Map<Id, Credit>,
  taken: Map<Id, Money>,
) -> Bool {
  every id: Id {
    if was.get(id) is some(credit) {
      part = taken.get(id) else 0
      0 <= part <= credit.amount - credit.used
        and now.get(id) is some(charged)
        and charged.amount == credit.amount
        and charged.used == credit.used + part
    } else {
      not taken.has(id) and not now.has(id)
    }
  }
}

pub spec fn unused(credits: Map<Id, Credit>) -> Money {
  credits.values().sum(credit => credit.amount - credit.used)
}

// The payment is the invoices less the credits that it lists. It's also the invoices less all the
// credit that the supplier had, or nothing if that covers them.
pub spec fn is_netted(settlement: Settlement, credits: Map<Id, Credit>) -> Bool {
  owed = settlement.invoices.values().sum()
  settlement.paid == owed - settlement.credits.values().sum()
    and settlement.paid == max(owed - unused(credits), 0)
}

pub fn Account.new(name: Str) -> Account { Account { name, invoices: Map(), credits: Map() } }

pub fn Account.names(self) -> List<Text> { [@name] + @other_names }

pub fn Account.has_entries(self) -> Bool { not @invoices.is_empty() or not @credits.is_empty() }

pub fn Invoice.is_payable(self, today: Date) -> Bool { @status is :open and @due <= today }

pub fn Invoice.is_settled(self) -> Bool { @status is :settled(_) }

pub fn Credit.left(self) -> Money { @amount - @used }

// Whether an entry's number is new to its supplier, and if not, whether it's the same entry again.
pub type Recognition = new | same | different

pub fn Account.recognize_invoice(self, number: Str, sent: Invoice) -> Recognition {
  recognize(
    @invoices,
    number,
    @other_names.size,
    had => (had.date, had.due, had.amount) == (sent.date, sent.due, sent.amount),
  )
}

pub fn Account.recognize_credit(self, number: Str, sent: Credit) -> Recognition {
  recognize(
    @credits,
    number,
    @other_names.size,
    had => (had.date, had.amount) == (sent.date, sent.amount),
  )
}

// It may be the same as the first entry with this number, or as any twin.
fn recognize<T>(
  entries: Map<Id, T>,
  number: Str,
  last_twin: Size,
  is_same: fn(T) -> Bool,
) -> Recognition {
  if not entries.has(Id { number }) { return :new }
  for twin in 0..=last_twin {
    if entries.get(Id { number, twin }) is some(entry) and is_same(entry) { return :same }
  }

  :different
}

pub fn Account.add_invoice(edit self, number: Str, invoice: Invoice) {
  require not @invoices.has(Id { number })

  @invoices[Id { number }] = invoice
}

pub fn Account.add_credit(edit self, number: Str, credit: Credit) {
  require not @credits.has(Id { number })

  @credits[Id { number }] = credit
}

pub fn Account.correct(edit self, id: Id, correction: Correction) {
  // Nothing but its own approval lets a held invoice be paid.
  claim every other, invoice in @invoices {
    if invoice.status is :open and (old @invoices).get(other) != invoice {
      other == id and correction is :approve
    }
  }

  claim if fails { identical(self, old self) }
  claim if succeeds {
    match correction {
      :approve => @invoices.get(id)?.status == :open
      :reject => @invoices.get(id)?.status == :rejected
      :remove_invoice => not @invoices.has(id)
      :remove_credit => not @credits.has(id)
    }
  }

  // It changes nothing else, not even a credit that has the invoice's number.
  claim every other: Id {
    (@invoices.get(other) == (old @invoices).get(other)
        or (other == id and correction is not :remove_credit))
      and (@credits.get(other) == (old @credits).get(other)
        or (other == id and correction is :remove_credit))
  }

  match correction {
    :approve | :reject => {
      @check_unsettled(id)
      @invoices[id].status = if correction is :approve { :open } else { :rejected }
    }
    :remove_invoice => {
      @check_unsettled(id)
      @invoices.retain((other, _) => other != id)
    }
    :remove_credit => {
      credit = @credits.get(id) else fail CantCorrect.no_credit
      if credit.used > 0 { fail CantCorrect.used }
      @credits.retain((other, _) => other != id)
    }
  }
}

fn Account.check_unsettled(self, id: Id) {
  invoice = @invoices.get(id) else fail CantCorrect.no_invoice
  if invoice.status is :settled(_) { fail CantCorrect.settled }
}

pub fn Account.set_stopped(edit self, is_stopped: Bool) { @is_stopped = is_stopped }

// Clears the invoices that one of `runs` settled, and the used-up credits from before `date`. Adds
// those that weren't cleared already to `count`.
pub fn Account.clear(edit self, runs: Set<Int>, date: Date, edit count: Cleared) {
  claim only_clears(old self, self)
  claim every id, was in old @invoices {
    @invoices.get(id)?.is_cleared
      == (was.is_cleared or (was.status is :settled(run) and runs.has(run)))
  }

  claim every id, was in old @credits {
    @credits.get(id)?.is_cleared == (was.is_cleared or (was.used == was.amount and was.date < date))
  }

  for _, edit invoice in @invoices {
    if not invoice.is_cleared and invoice.status is :settled(run) and runs.has(run) {
      invoice.is_cleared = true
      count.invoices += 1
    }
  }

  for _, edit credit in @credits {
    if not credit.is_cleared and credit.left() == 0 and credit.date < date {
      credit.is_cleared = true
      count.credits += 1
    }
  }
}

// Takes in another supplier's names, invoices and credits, after its own. `holds` has the numbers
// of the open or held invoices to hold, and what each looks like.
pub fn Account.join(edit self, other: Account, holds: Map<Text, Text>) {
  claim if succeeds { is_joined(old self, other, self) }

  // Both sides can have an id only if neither entry can ever be in another run.
  claim succeeds
    == ((every id, theirs in other.invoices {
      if (old @invoices).get(id) is some(ours) {
        ours.status is :settled(_) and theirs.status is :settled(_)
      }
    })
      and (every id, theirs in other.credits {
        if (old @credits).get(id) is some(ours) {
          ours.used == ours.amount and theirs.used == theirs.amount
        }
      }))

  for id, theirs in other.invoices {
    if @invoices.get(id) is some(ours) and not (ours.is_settled() and theirs.is_settled()) {
      fail SameNumber.invoice(id.number)
    }
  }

  for id, theirs in other.credits {
    if @credits.get(id) is some(ours) and (ours.left() > 0 or theirs.left() > 0) {
      fail SameNumber.credit(id.number)
    }
  }

  names = @other_names.size + 1
  take_in(edit @invoices, other.invoices, names)
  take_in(edit @credits, other.credits, names)
  hold(edit @invoices, holds)
  @other_names += other.names()
  @is_stopped = @is_stopped or other.is_stopped
}

// The other side's names follow our `names`, so that's how far its twins move along.
fn take_in<T: Copy + Owned>(edit ours: Map<Id, T>, theirs: Map<Id, T>, names: Size) {
  require names > 0
  claim ours.size == (old ours).size + theirs.size
  claim every id, entry in old ours { identical(ours.get(id), entry) }
  claim every id, entry in theirs {
    joined = joined_id(id, (old ours).has(id), names)
    not (old ours).has(joined) and identical(ours.get(joined), entry)
  }

  for id, entry in theirs {
    invariant every key, kept in old ours { identical(ours.get(key), kept) }
    invariant every key, _ in ours {
      if key.twin == 0 {
        (old ours).has(key) or (theirs.has(key) and not _rest.has(key))
      }
    }

    invariant every key, moved in theirs {
      if not _rest.has(key) {
        to = joined_id(key, (old ours).has(key), names)
        not (old ours).has(to) and identical(ours.get(to), moved)
      }
    }

    joined = if id.twin == 0 and not ours.has(id) { id } else { Id { ..id, twin: id.twin + names } }
    if ours.has(joined) { panic("no twin is further along than its supplier's names") }
    ours[joined] = entry
  }
}

fn hold(edit invoices: Map<Id, Invoice>, holds: Map<Text, Text>) {
  claim invoices.size == (old invoices).size
  claim every id, invoice in old invoices { is_kept(invoice, invoices.get(id)) }

  for number, like in holds {
    invariant every id, was in old invoices { is_kept(was, invoices.get(id)) }

    edit invoice = invoices[Id { number }]
    if invoice.status is not :open | :held(_) { panic("only an open or held invoice is held") }
    invoice.status = :held(like)
  }
}

pub fn Account.has_payable(self, today: Date) -> Bool {
  @invoices.any((_, invoice) => invoice.is_payable(today))
}

// Settles the open invoices that are due by `today`, against credits first. If there are none, the
// settlement is empty.
pub fn Account.settle(edit self, run: Int, today: Date) -> Settlement {
  claim if succeeds {
    settles_due(old @invoices, @invoices, result.invoices, run, today)
  }

  claim if succeeds { charges_credits(old @credits, @credits, result.credits) }
  claim if succeeds {
    is_netted(result, old @credits) and result.supplier == old @name
  }

  invoices = settle_due(edit @invoices, run, today)
  owed = total_of(invoices)
  (credits, paid) = use_credits(edit @credits, owed)
  Settlement { supplier: @name, invoices, credits, paid }
}

// Marks each payable invoice as settled, and returns their amounts.
fn settle_due(edit invoices: Map<Id, Invoice>, run: Int, today: Date) -> Map<Id, Money> {
  claim settles_due(old invoices, invoices, result, run, today)
  claim every _, amount in result { amount > 0 }

  var due = Map<Id, Money>()
  for id, edit invoice in invoices {
    invariant every key: Id {
      if not _rest.has(key) and (old invoices).get(key) is some(was) and was.is_payable(today) {
        due.get(key) == was.amount
      } else {
        not due.has(key)
      }
    }

    if invoice.is_payable(today) {
      due[id] = invoice.amount
      invoice.status = :settled(run)
    }
  }

  due
}

fn total_of(amounts: Map<Id, Money>) -> Money {
  claim if succeeds { result == amounts.values().sum() }

  var total: Money = 0
  for _, amount in amounts { total = total.checked_add(amount) else fail TooLarge {} }
  total
}

// Sets credits against `owed` in the order that they were added. Returns the part of each that it
// used, and what's still owed.
fn use_credits(edit credits: Map<Id, Credit>, owed: Money) -> (Map<Id, Money>, Money) {
  require owed >= 0
  claim charges_credits(old credits, credits, result.0)
  claim result.1 == owed - result.0.values().sum()
  claim result.1 == max(owed - unused(old credits), 0)

  var taken = Map<Id, Money>(), rest = owed
  for id, edit credit in credits {
    part = min(credit.left(), rest)
    if part > 0 {
      taken[id] = part
      credit.used += part
      rest -= part
    }
  }

  (taken, rest)
}
