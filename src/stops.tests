import ./account { Credit, Invoice }
import ./helpers { day }

// What an account has.
type Contents = nothing | invoice | credit | cleared_invoice

fn Ledger.open(edit self, names: [Text], contents: Contents) {
  date = day(1)
  if contents is :credit {
    @add_credit(names[0], "1", Credit { date, amount: 5 })
  } else {
    is_cleared = contents is :cleared_invoice
    @add_invoice(names[0], "1", Invoice {
      date,
      due: date,
      amount: 5,
      status: if is_cleared { :settled(1) } else { :open },
      is_cleared,
    })
  }

  if contents is :nothing { @correct(names[0], "1", :remove_invoice) }
  for name in names[1..] { @join(name, names[0]) }
}

test "a stop is refused just if the account is empty, and any name is near one with entries" {
  (ours, theirs) = (each(Contents.all), each(Contents.all))
  (name, is_near): (Text, Bool) = each(("Bolt Ltd.", true), ("Bolt Limited", false))
  var ledger = Ledger()
  ledger.open(if each(true, false) { [name, "Ace", "A.C.E."] } else { ["Ace", name] }, ours)
  ledger.open(if each(true, false) { ["Bolt Ltd"] } else { ["Zed", "Bolt Ltd"] }, theirs)
  ledger.set_stopped(name, each(false, true))

  typed = each(name, "ace")
  if is_near and ours is :nothing and theirs is not :nothing {
    expect check(ledger, typed) fails Refusal(why) and why.reason.contains("from Bolt Ltd,")
  } else {
    check(ledger, typed)
  }
}
