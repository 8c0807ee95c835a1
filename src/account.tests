const today = Date { year: 2027, month: 1, day: 7 }
const tomorrow = Date { year: 2027, month: 1, day: 8 }

fn account_with(invoices: [Amount], credits: [Amount]) -> Account {
  var account = Account("Acme")
  for at, amount in invoices {
    account.add_invoice("I{at}", Invoice { date: today, due: today, amount })
  }

  for at, amount in credits { account.add_credit("C{at}", Credit { date: today, amount }) }

  account
}

fn numbers(amounts: Map<Id, Money>) -> List<Text> { amounts.map((id, _) => id.number) }

test "credits come off the payment, and nothing is settled twice" {
  var account = account_with([100.10, 0.20], [30.05])
  first = account.settle(1, today)
  expect first.paid == 70.25 and numbers(first.invoices) == ["I0", "I1"]

  second = account.settle(2, today)
  expect second.paid == 0 and second.invoices.is_empty() and second.credits.is_empty()
}

test "what's left of a credit waits for the next run" {
  var account = account_with([40], [30, 30, 30])
  first = account.settle(1, today)
  expect first.paid == 0
    and numbers(first.credits) == ["C0", "C1"]
    and first.credits[Id { number: "C1" }] == 10

  account.add_invoice("later", Invoice { date: today, due: tomorrow, amount: 50.01 })
  expect account.settle(2, today).invoices.is_empty()
  expect account.settle(2, tomorrow).paid == 0.01
}

test "credits that equal the invoices leave nothing to pay" {
  var account = account_with([25], [25])
  expect account.settle(1, today).paid == 0
  expect account.invoices[Id { number: "I0" }].status == :settled(1)
}

test "only an open invoice is paid" {
  var account = Account("Acme")
  status = each(Status.held("I0"), Status.rejected, Status.settled(1))
  account.add_invoice("I1", Invoice { date: today, due: today, amount: 5, status })
  expect account.settle(2, tomorrow).invoices.is_empty()
}

test "a sum that doesn't fit is refused" {
  var account = account_with([Money.units(Int.max_value()), 0.01], [])
  expect account.settle(1, today) fails TooLarge {}
}

test "an id is saved as its number, unless it's a twin, and reads back" (number: Text, twin: Size) {
  id = Id { number: number.replace("\t", ""), twin }  // A file can't give a number a tab.
  expect Id.read("{id}") == id
  expect ("{id}" == id.number) == (twin == 0)
}
