// Checks the rules as an auditor would: from all the files that the collector took, the notices,
// and the program's own lists. It uses none of the program's code.
import csv
import server/scenarios { read_file, run_command }
import /src/helpers { files_in }

pub type Money = Decimal(2)
pub type Kind = invoice | credit

// Names an invoice or a credit.
pub data Id { kind: Kind, supplier: Text, number: Text }

// What one run tells one supplier. A credit's part is negative.
pub data Advice { run: Int, date: Text, supplier: Text, parts: Map<Id, Money>, paid: Money }

fn money(text: Str) -> Money { Money.read(text) else panic("that's not an amount") }

fn run_of(reference: Str) -> Int {
  reference.cut('-').0.to_int() else panic("that's not a reference")
}

fn rows_of(text: Str) -> List<List<Text>> {
  rows = csv.rows(text, ',') catch _ { panic("that's not CSV") }
  copy rows[1..]
}

fn list(command: Str) -> List<List<Text>> {
  ran = run_command("books {command}")
  expect ran.exit_code == 0
  rows_of(ran.stdout)
}

fn read_notice(path: Str) -> Advice {
  lines = (read_file(path) else panic("it was just listed")).lines()
  var advice = Advice {
    run: run_of(lines[0].trim_prefix("Payment notice ")),
    supplier: lines[1].trim_prefix("To: "),
    date: lines[2].trim_prefix("Date: "),
    parts: Map(),
    paid: -1,
  }

  for line in lines[3..] {
    [label, number, amount] = line.words().list() else continue
    if Kind.from_name(label.lower_ascii()) is some(kind) {
      advice.parts[Id { kind, supplier: advice.supplier, number }] = money(amount)
    } else {
      advice.paid = money(amount)
    }
  }

  advice
}

// Returns a file's payments, once it has checked their total.
fn read_payments(file: Str) -> List<Advice> {
  var payments = List<Advice>()
  rows = rows_of(file)
  for row in rows[..rows.size - 1] {
    [record, reference, date, supplier, number, amount] = row else panic("a row has six cells")
    if Kind.from_name(record) is some(kind) {
      payments[payments.size - 1].parts[Id { kind, supplier, number }] = money(amount)
    } else {
      payments.push(Advice {
        run: run_of(reference),
        date,
        supplier,
        parts: Map(),
        paid: money(amount),
      })
    }
  }

  expect rows.last() is some(total) and money(total[5]) == payments.sum(payment => payment.paid)
  payments
}

// The notices that have appeared, in order.
pub fn read_notices() -> List<Advice> {
  files_in("notices").filter(path => not path.contains("/.")).map(path => read_notice(path))
}

// Checks rules 1, 2, 4 and 6, given every file that has been released, in order, and the entries
// that should have been cleared. Returns the notices.
pub fn audit(files: [Text], cleared: Set<Id>) -> List<Advice> {
  invoices = list("invoices")  // This finishes a run that was interrupted after its release.
  credits = list("credits")
  notices = read_notices()

  // Rules 4 and 6: the files and the notices say the same, line for line.
  expect files.flat_map(file => read_payments(file)) == notices.filter(notice => notice.paid > 0)
  expect notices.all(notice => notice.paid >= 0 and notice.paid == notice.parts.values().sum())

  var settled = Map<Id, (Text, Money)>(), used = Map<Id, Money>()
  for notice in notices {
    for id, part in notice.parts {
      if id.kind is :invoice {
        expect not settled.has(id)  // Rule 1
        settled[id] = ("run-{notice.run.zero_pad(6)}", part)
      } else {
        expect part < 0
        used.get_or_insert(id, 0) -= part
      }
    }
  }

  settled.retain((id, _) => not cleared.has(id))
  used.retain((id, _) => not cleared.has(id))

  // Rule 6: those invoices are listed as settled, by that run and in full, and no others are.
  expect settled == Map.of(
    invoices.filter(row => row[5] == "settled"),
    row => (Id { kind: :invoice, supplier: row[0], number: row[1] }, (row[6], money(row[4]))),
  )

  // Rule 2
  for row in credits {
    id = Id { kind: :credit, supplier: row[0], number: row[1] }
    taken = used.swap_remove(id) else 0
    expect not cleared.has(id) and taken <= money(row[3]) and taken == money(row[4])
  }

  expect used.is_empty()
  notices
}
