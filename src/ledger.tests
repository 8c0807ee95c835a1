import ./helpers { day }

fn invoice_due(number: Int, amount: account.Amount) -> Invoice {
  Invoice { date: day(1), due: day(number), amount }
}

test "a supplier's credits don't reach another's invoices" {
  var ledger = Ledger()
  ledger.add_invoice("Acme Ltd", "1", invoice_due(5, 100))
  ledger.add_credit("ACME  ltd", "1", Credit { date: day(1), amount: 500 })
  ledger.add_invoice("Bolt", "1", invoice_due(5, 70))
  ledger.add_invoice("Cog", "1", invoice_due(6, 9))

  run = ledger.make_run(day(5))
  expect run.settlements.map((_, made) => "{made.supplier} {made.paid}")
    == ["Acme Ltd 0.00", "Bolt 70.00"]
  expect run.number == 1 and run.total == 70
}

test "joined suppliers share their credits, and have the name and place of the second" {
  var ledger = Ledger()
  ledger.add_credit("COG", "C", Credit { date: day(1), amount: 30 })
  ledger.add_invoice("COG", "1", invoice_due(5, 5))
  ledger.add_invoice("Bolt", "1", invoice_due(5, 70))
  ledger.add_invoice("Cog Ltd", "2", invoice_due(5, 100))
  ledger.join("cog", "cog ltd")

  run = ledger.make_run(day(5))
  expect run.settlements.map((_, made) => "{made.supplier} {made.invoices.keys()} {made.paid}")
    == ["Bolt [1] 70.00", "Cog Ltd [2, 1] 75.00"]
}

test "a run with nothing due takes no number" {
  var ledger = Ledger()
  ledger.add_invoice("Acme", "1", invoice_due(5, 100))
  expect ledger.make_run(day(4)).settlements.is_empty()
  expect ledger.make_run(day(5)).number == 1
}

test "a total that doesn't fit is refused" {
  var ledger = Ledger()
  ledger.add_invoice("Acme", "1", invoice_due(5, Money.units(Int.max_value())))
  ledger.add_invoice("Bolt", "1", invoice_due(5, 0.01))
  expect ledger.make_run(day(5)) fails TooLarge {}
}

type Supplier = acme | bolt
type Cents = Int where 1 <= it <= 500
type Day = Int where 1 <= it <= 4

type Step =
  | invoice(Supplier, Cents, due: Day)
  | credit(Supplier, Cents)
  | stop(Supplier, Bool)
  | run(Day)

// The model keeps one balance of credit for each supplier, and a list of what's unpaid.
test "runs match a simple model" (steps: List<Step>) {
  var ledger = Ledger(), balances = [0, 0], unpaid = List<(Supplier, Text, Int, Int)>()
  var stopped = [false, false]
  for at, step in steps {
    match step {
      :invoice(supplier, cents, due) => {
        ledger.add_invoice(supplier.name, "{at}", invoice_due(due, Money.units(cents)))
        unpaid.push((supplier, "{at}", cents, due))
      }
      :credit(supplier, cents) => {
        ledger.add_credit(supplier.name, "{at}", Credit {
          date: day(1),
          amount: Money.units(cents),
        })

        balances[Int(supplier)] += cents
      }
      :stop(supplier, is_stopped) => if ledger.accounts.has(supplier.name) {
        ledger.set_stopped(supplier.name, is_stopped)
        stopped[Int(supplier)] = is_stopped
      }
      :run(today) => {
        run = ledger.make_run(day(today))
        var total = 0
        for supplier in Supplier.all {
          due = unpaid.filter(
            item => item.0 == supplier and item.3 <= today and not stopped[Int(supplier)]
          )
          owed = due.sum(item => item.2)
          used = min(owed, balances[Int(supplier)])
          balances[Int(supplier)] -= used
          total += owed - used

          expect run.settlements.has(supplier.name) == (due.size > 0)
          made = run.settlements.get(supplier.name) else continue
          expect made.invoices.map((id, _) => id.number) == due.map(item => item.1)
          expect made.credits.values().sum().units == used and made.paid.units == owed - used
        }

        expect run.total.units == total
        unpaid.retain(item => item.3 > today or stopped[Int(item.0)])
      }
    }
  }
}
