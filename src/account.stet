// One supplier's invoices and credits, and how a run nets them against each other.
import json { Json }
import time { Date }

pub type Money = Decimal(2)
pub type Amount = Money where it > 0

// An invoice that's `held` looks like the earlier one whose number it gives.
pub type Status = open | held(like: Text) | rejected | settled(run: Int)

pub data Invoice { date: Date, due: Date, amount: Amount, status: Status = :open }

pub data Credit { date: Date, amount: Amount, used: Money = 0 }
  where 0 <= used <= amount, "a credit is used beyond its amount"

// What one run does for one supplier. `credits` has the part of each credit that it uses, and
// `paid` is zero if those cover the invoices.
pub data Settlement {
  supplier: Text,
  invoices: Map<Text, Money>,
  credits: Map<Text, Money>,
  paid: Money,
}

// What a person can do to an invoice or a credit that no run has used.
pub type Correction = approve | reject | remove_invoice | remove_credit

pub table CantCorrect | reason: LogLine {
  no_invoice          | "that supplier has no such invoice"
  no_credit           | "that supplier has no such credit"
  no_supplier         | "there's no such supplier"
  settled             | "that invoice has been settled, so it can't be changed"
  used                | "that credit has been used, so it can't be removed"
}

pub CantCorrect is Shown {
  fn text(self) -> LogLine { @reason }
}

// A run's amounts add up to more than Money can hold.
pub data TooLarge {}

pub TooLarge is Shown {
  fn text(self) -> LogLine {
    "the invoices that are due add up to more than can be counted"
  }
}

// Invoices and credits are found by their numbers.
pub type Account {
  pub readonly name: Text,
  pub readonly invoices: Map<Text, Invoice>,
  pub readonly credits: Map<Text, Credit>,
  pub readonly is_stopped: Bool = false,  // Runs leave them out.
}
  claim every method { keeps_history(old self, self) }

pub Account is Json

// A settled invoice stays as it is, and what's been used of a credit is never given back.
pub spec fn keeps_history(was: Account, now: Account) -> Bool {
  (every number, invoice in was.invoices {
    if invoice.status is :settled(_) { now.invoices.get(number) == invoice }
  })
    and (every number, credit in was.credits {
      if credit.used > 0 {
        now.credits.get(number) is some(kept)
          and kept.amount == credit.amount
          and kept.used >= credit.used
      }
    })
}

// `due` has just the invoices that were open and due, and those are now settled in `run`.
pub spec fn settles_due(
  was: Map<Text, Invoice>,
  now: Map<Text, Invoice>,
  due: Map<Text, Money>,
  run: Int,
  today: Date,
) -> Bool {
  every number: Text {
    if was.get(number) is some(invoice) and invoice.status is :open and invoice.due <= today {
      due.get(number) == invoice.amount
        and now.get(number) == Invoice { ..invoice, status: :settled(run) }
    } else {
      not due.has(number) and now.get(number) == was.get(number)
    }
  }
}

// Each credit is charged with just what's taken from it, which is no more than it had left.
pub spec fn charges_credits(
  was: Map<Text, Credit>,
  now: Map<Text, Credit>,
  taken: Map<Text, Money>,
) -> Bool {
  every number: Text {
    if was.get(number) is some(credit) {
      part = taken.get(number) else 0
      0 <= part <= credit.amount - credit.used
        and now.get(number) is some(charged)
        and charged.amount == credit.amount
        and charged.used == credit.used + part
    } else {
      not taken.has(number) and not now.has(number)
    }
  }
}

pub spec fn unused(credits: Map<Text, Credit>) -> Money {
  credits.values().sum(credit => credit.amount - credit.used)
}

// The payment is the invoices less the credits that it lists. It's also the invoices less all the
// credit that the supplier had, or nothing if that covers them.
pub spec fn is_netted(settlement: Settlement, credits: Map<Text, Credit>) -> Bool {
  owed = settlement.invoices.values().sum()
  settlement.paid == owed - settlement.credits.values().sum()
    and settlement.paid == max(owed - unused(credits), 0)
}

pub fn Account.new(name: Str) -> Account { Account { name, invoices: Map(), credits: Map() } }

pub fn Account.has_entries(self) -> Bool { not @invoices.is_empty() or not @credits.is_empty() }

pub fn Invoice.is_payable(self, today: Date) -> Bool { @status is :open and @due <= today }

pub fn Credit.left(self) -> Money { @amount - @used }

pub fn Account.add_invoice(edit self, number: Str, invoice: Invoice) {
  require not @invoices.has(number)

  @invoices[number] = invoice
}

pub fn Account.add_credit(edit self, number: Str, credit: Credit) {
  require not @credits.has(number)

  @credits[number] = credit
}

pub fn Account.correct(edit self, number: Str, correction: Correction) {
  // Nothing but its own approval lets a held invoice be paid.
  claim every other, invoice in @invoices {
    if invoice.status is :open and (old @invoices).get(other) != invoice {
      other == number and correction is :approve
    }
  }

  claim if fails { identical(self, old self) }
  claim if succeeds {
    match correction {
      :approve => @invoices.get(number)?.status == :open
      :reject => @invoices.get(number)?.status == :rejected
      :remove_invoice => not @invoices.has(number)
      :remove_credit => not @credits.has(number)
    }
  }

  // It changes nothing else, not even a credit that has the invoice's number.
  claim every other: Text {
    (@invoices.get(other) == (old @invoices).get(other)
        or (other == number and correction is not :remove_credit))
      and (@credits.get(other) == (old @credits).get(other)
        or (other == number and correction is :remove_credit))
  }

  match correction {
    :approve | :reject => {
      @check_unsettled(number)
      @invoices[number].status = if correction is :approve { :open } else { :rejected }
    }
    :remove_invoice => {
      @check_unsettled(number)
      @invoices.retain((other, _) => other != number)
    }
    :remove_credit => {
      credit = @credits.get(number) else fail CantCorrect.no_credit
      if credit.used > 0 { fail CantCorrect.used }
      @credits.retain((other, _) => other != number)
    }
  }
}

fn Account.check_unsettled(self, number: Str) {
  invoice = @invoices.get(number) else fail CantCorrect.no_invoice
  if invoice.status is :settled(_) { fail CantCorrect.settled }
}

pub fn Account.set_stopped(edit self, is_stopped: Bool) { @is_stopped = is_stopped }

pub fn Account.has_payable(self, today: Date) -> Bool {
  @invoices.any((_, invoice) => invoice.is_payable(today))
}

// Settles the open invoices that are due by `today`, against credits first. If there are none, the
// settlement is empty.
pub fn Account.settle(edit self, run: Int, today: Date) -> Settlement {
  claim if succeeds {
    settles_due(old @invoices, @invoices, result.invoices, run, today)
  }

  claim if succeeds { charges_credits(old @credits, @credits, result.credits) }
  claim if succeeds {
    is_netted(result, old @credits) and result.supplier == old @name
  }

  invoices = settle_due(edit @invoices, run, today)
  owed = total_of(invoices)
  (credits, paid) = use_credits(edit @credits, owed)
  Settlement { supplier: @name, invoices, credits, paid }
}

// Marks each payable invoice as settled, and returns their amounts.
fn settle_due(edit invoices: Map<Text, Invoice>, run: Int, today: Date) -> Map<Text, Money> {
  claim settles_due(old invoices, invoices, result, run, today)
  claim every _, amount in result { amount > 0 }

  var due = Map<Text, Money>()
  for number, edit invoice in invoices {
    invariant every key: Text {
      if not _rest.has(key) and (old invoices).get(key) is some(was) and was.is_payable(today) {
        due.get(key) == was.amount
      } else {
        not due.has(key)
      }
    }

    if invoice.is_payable(today) {
      due[number] = invoice.amount
      invoice.status = :settled(run)
    }
  }

  due
}

fn total_of(amounts: Map<Text, Money>) -> Money {
  claim if succeeds { result == amounts.values().sum() }

  var total: Money = 0
  for _, amount in amounts { total = total.checked_add(amount) else fail TooLarge {} }
  total
}

// Sets credits against `owed` in the order that they were added. Returns the part of each that it
// used, and what's still owed.
fn use_credits(edit credits: Map<Text, Credit>, owed: Money) -> (Map<Text, Money>, Money) {
  require owed >= 0
  claim charges_credits(old credits, credits, result.0)
  claim result.1 == owed - result.0.values().sum()
  claim result.1 == max(owed - unused(old credits), 0)

  var taken = Map<Text, Money>(), rest = owed
  for number, edit credit in credits {
    part = min(credit.left(), rest)
    if part > 0 {
      taken[number] = part
      credit.used += part
      rest -= part
    }
  }

  (taken, rest)
}
