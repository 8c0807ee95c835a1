import time { Date }
import ./account { Amount, Credit, Invoice, Money }
import ./ledger { Ledger }

const today = Date { year: 2027, month: 1, day: 7 }

// A negative amount stands for a credit.
fn run_of(entries: [(Text, Money)]) -> Run {
  var ledger = Ledger()
  for at, (supplier, amount) in entries {
    if amount > 0 {
      ledger.add_invoice(supplier, "I{at}", Invoice { date: today, due: today, amount })
    } else if amount < 0 {
      ledger.add_credit(supplier, "C{at}", Credit { date: today, amount: -amount })
    }
  }

  ledger.make_run(today)
}

test "a file lists each payment and what it's for" {
  run = run_of([("Bolt", 40), ("Bolt", -65), ("Acme, Inc", 100.10), ("Acme, Inc", -30.05)])
  expect payment_file(run) == """
    record,reference,date,supplier,number,amount
    payment,000001-0002,2027-01-07,"Acme, Inc",,70.05
    invoice,000001-0002,,"Acme, Inc",I2,100.10
    credit,000001-0002,,"Acme, Inc",C3,-30.05
    total,run-000001,2027-01-07,,,70.05

    """

  [bolt, acme] = notices(run) else panic("each supplier gets a notice")
  expect acme.file_name == "000001-0002-acme__inc.txt"
  expect acme.text == """
    Payment notice 000001-0002
    To: Acme, Inc
    Date: 2027-01-07

    Invoice I2   100.10
    Credit C3    -30.05
    Amount paid   70.05

    """
  expect bolt.text.ends_with(
    "Amount paid    0.00\n\nYour credits cover these invoices, so no payment was made.\n"
  )
}

test "a supplier's name can't choose where its notice goes" {
  expect notices(run_of([("../x", 1)]))[0].file_name == "000001-0001-___x.txt"
  expect notices(run_of([("é".repeat(500), 1)]))[0].file_name.size == 56
}

table Supplier | text: Str {
  plain        | "Acme"
  quoted       | "\"Bolt\", Sons"
  misleading   | "Amount paid 9.99"
}

fn amount_in(text: Str) -> Money { Money.read(text.trim()) else panic("that's not an amount") }

test "the file's total, its payments and the notices agree, as they're written" (
  entries: List<(Supplier, i32)>,
) {
  run = run_of(entries.map(((supplier, cents)) => (Text(supplier.text), Money.units(cents))))
  var notified = Map<Text, Money>()
  for notice in notices(run) {
    lines = notice.text.lines()
    [paid] =
      lines.filter_map(line => line.strip_prefix("Amount paid")) else panic("one amount is paid")
    notified[lines[0].trim_prefix("Payment notice ")] = amount_in(paid)
  }

  file = payment_file(run) else {
    expect notified.all((_, paid) => paid == 0)
    return
  }

  rows = csv.rows(file, ',')
  expect rows.last() is some(last) and amount_in(last[5]) == notified.values().sum()
  for reference, paid in notified {
    own = rows.filter(row => row[1] == reference)
    expect own.is_empty() == (paid == 0)
    expect own.filter(row => row[0] == "payment").sum(row => amount_in(row[5])) == paid
    expect own.filter(row => row[0] != "payment").sum(row => amount_in(row[5])) == paid
  }
}
