// Reads a CSV of invoices and credits into the ledger.
part splits

import csv
import system
import time { Date }
import unicode
import ./account { Account, Amount, Credit, Invoice, Money }
import ./duplicates { Index, Sender, Suspect }
import ./ledger { Ledger, adds_to, only_adds }
import ./names { Flaw, flaw_in }
import ./spellings { Near, Roster, are_near, goes_by }

type Kind = invoice | credit

data Row { kind: Kind, supplier: Text, number: Text, date: Date, due: Date?, amount: Money }
Row is csv.Csv

type Entry = invoice(Invoice) | credit(Credit)

pub data Summary {
  invoices: Int = 0,
  credits: Int = 0,
  known: Int = 0,  // The rows that the ledger had already.
  held: List<Suspect> = [],
  new_suppliers: List<Text> = [],
}

pub type Problem =
  | no_column(Text)
  | flawed(Flaw)
  | not_positive
  | three_places
  | no_due_date
  | conflict
  | like_credit(Text)
  | like_supplier(Near)

pub data BadRow { line: Int, problem: Problem }

pub BadRow is Shown {
  fn text(self) -> LogLine {
    reason: Text = match @problem {
      :no_column(name) => "the header needs a column named {name}"
      :flawed(flaw) => "the supplier and the number {flaw.words}"
      :not_positive => "the amount has to be above zero, even for a credit"
      :three_places => "the amount has three digits after the point, which may mean thousands"
      :no_due_date => "an invoice needs a due date"
      :conflict => "this supplier already has that number, with another date or amount"
      :like_credit(earlier) => "this credit looks like a copy of {earlier}"
      :like_supplier(near) => "this supplier is new, but {near.apart("it")}"
    }

    "line {@line}: {system.unquoted_line(reason)}"
  }
}

// If this fails, the rows before the bad one have been added, so don't save the ledger.
pub fn add_rows(edit ledger: Ledger, text: Str) -> Summary {
  claim only_adds(old ledger, ledger)
  claim if succeeds { splits_nobody(old ledger, ledger) }
  claim if succeeds { dodges_no_stop(old ledger, ledger) }

  accounts_before = ledger.accounts.size
  var roster = Roster(ledger), index = index_of(ledger), summary = Summary {}
  var reader = csv.named_reader(text, ',')
  reader.rename_columns(name => name.trim().lower_ascii())
  for name in csv.column_names<Row>() {
    if not reader.names.has(name) { fail BadRow { line: reader.line, problem: :no_column(name) } }
  }

  while reader.next() {
    invariant only_adds(old ledger, ledger)
    invariant keeps_apart(old ledger, ledger) and roster.knows(ledger)

    row = reader.decode<Row>(csv.RecordOptions { trim_cells: true })
    if reader.get("amount") is some(cell) and has_three_places(cell) {
      fail BadRow { line: reader.line, problem: :three_places }
    }

    spec before = ledger
    add_row(edit ledger, edit roster, edit index, edit summary, row) catch problem {
      fail BadRow { line: reader.line, problem }
    }

    proof one_more_row(old ledger, before, ledger)
  }

  for at in accounts_before..ledger.accounts.size {
    summary.new_suppliers.push(ledger.accounts.value_at(at).name)
  }

  summary
}

// The cell has been read as a number, so all that follows its point is digits.
fn has_three_places(cell: Str) -> Bool {
  cell.trim().cut('.').1 is some(places) and places.size == 3
}

fn index_of(ledger: Ledger) -> Index {
  var index = Index()
  for _, supplier in ledger.accounts {
    sender = Sender(supplier, supplier.name)
    for id, invoice in supplier.invoices {
      index.remember_invoice(sender.invoice(id.number, invoice))
    }

    for id, credit in supplier.credits { index.remember_credit(sender.credit(id.number, credit)) }
  }

  index
}

fn add_row(
  edit ledger: Ledger,
  edit roster: Roster,
  edit index: Index,
  edit summary: Summary,
  row: Row,
) {
  claim only_adds(old ledger, ledger) and keeps_suppliers(old ledger, ledger)
  claim if succeeds and (old roster).knows(old ledger) {
    keeps_apart(old ledger, ledger) and roster.knows(ledger)
  }

  (name, number, amount) = checked_cells(row)
  its_key = ledger.key_of(name)
  unopened = Account(name)
  supplier = ledger.accounts.get(its_key) else unopened
  check_supplier(edit roster, its_key, supplier)

  entry = entry_of(row, amount)
  if is_known(supplier, number, entry) {
    summary.known += 1
    return
  }

  spec before = supplier
  sender = Sender(supplier, name)
  add_entry(edit ledger, edit index, edit summary, sender, number, entry)
  proof one_entry(old ledger, ledger, old roster, roster, its_key, before)
}

// Gives the supplier's name, the number and the amount.
fn checked_cells(row: Row) -> (Text, Text, Amount) {
  (name, number) = (checked_text(row.supplier), checked_text(row.number))
  (name, number, Amount.of(row.amount) else fail Problem.not_positive)
}

fn checked_text(cell: Str) -> Text {
  text = unicode.trim(cell)
  if flaw_in(text) is some(flaw) { fail Problem.flawed(flaw) }
  text
}

// Refuses a supplier's first entry if one of their names is a near spelling of another's.
fn check_supplier(edit roster: Roster, key: Text, supplier: Account) {
  claim roster.keeps(old roster)
  claim if succeeds and not supplier.has_entries() {
    (old roster).is_clear_for(key, supplier) and roster.has_names(key, supplier)
  }

  if supplier.has_entries() { return }
  if roster.admit(key, supplier) is some(near) { fail Problem.like_supplier(near) }
}

fn entry_of(row: Row, amount: Amount) -> Entry {
  match row.kind {
    :invoice =>
      :invoice(Invoice { date: row.date, due: row.due else fail Problem.no_due_date, amount })
    :credit => :credit(Credit { date: row.date, amount })
  }
}

// Whether the supplier has this entry already. It's refused if they have another with its number.
fn is_known(supplier: Account, number: Str, entry: Entry) -> Bool {
  recognition = match entry {
    :invoice(invoice) => supplier.recognize_invoice(number, invoice)
    :credit(credit) => supplier.recognize_credit(number, credit)
  }

  if recognition is :different { fail Problem.conflict }
  recognition is :same
}

// A copy of an invoice is held, and a copy of a credit is refused.
fn add_entry(
  edit ledger: Ledger,
  edit index: Index,
  edit summary: Summary,
  sender: Sender,
  number: Str,
  entry: Entry,
) {
  claim only_adds(old ledger, ledger) and keeps_suppliers(old ledger, ledger)
  claim if succeeds {
    adds_to(old ledger, ledger, (old ledger).key_of(sender.name), sender.name)
  }

  match entry {
    :invoice(sent) => {
      var invoice = sent
      if index.add_invoice(sender.invoice(number, sent)) is some(suspect) {
        invoice.status = :held(suspect.like)
        summary.held.push(suspect)
      }

      ledger.add_invoice(sender.name, number, invoice)
      summary.invoices += 1
    }
    :credit(credit) => {
      if index.add_credit(sender.credit(number, credit)) is some(like) {
        fail Problem.like_credit(like)
      }

      ledger.add_credit(sender.name, number, credit)
      summary.credits += 1
    }
  }
}
