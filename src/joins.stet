// Checks that two suppliers can be joined, and finds the invoices that they may both have sent.
import unicode
import ./account { Account, CantCorrect, Credit, Invoice }
import ./duplicates { Document, Index }
import ./ledger { Ledger }
import ./names
import ./refusal { Refusal }
import ./spellings

// It has the names as they were listed before the join.
pub data Summary { other: Text, supplier: Text, suspects: List<Suspect> }

// An invoice that looks like one from the other side. It's held, unless both are settled.
pub data Suspect { supplier: Text, number: Text, like: Text, is_settled: Bool }

pub fn join(edit ledger: Ledger, typed_other: Str, supplier_name: Str) -> Summary {
  supplier = ledger.account(supplier_name) else fail CantCorrect.no_supplier
  other_name = unicode.trim(typed_other)
  if ledger.key_of(other_name) == ledger.key_of(supplier_name) {
    fail Refusal { reason: "those names are both {supplier.name}'s already" }
  }

  if ledger.account(other_name) is none {
    check_new_name(ledger, other_name, ledger.key_of(supplier_name))
  }

  unopened = Account(other_name)
  other = ledger.account(other_name) else unopened
  check_credits(supplier, other)
  summary = Summary {
    other: other.name,
    supplier: supplier.name,
    suspects: suspects(supplier, other),
  }

  to_hold = summary.suspects.filter(suspect => not suspect.is_settled)
  ledger.join(other_name, supplier_name, Map.of(to_hold, held => (held.number, held.like)))
  summary
}

// As in a file, except that it may be near a name of the supplier whom it joins.
fn check_new_name(ledger: Ledger, name: Str, supplier_key: Text) {
  if names.flaw_in(name) is not none {
    fail Refusal { reason: "a supplier's name can't be blank or have control characters" }
  }

  if spellings.find(ledger, :new_name, supplier_key, [name]) is some(near) {
    fail Refusal { reason: "{name} is new, but {near.apart("it")}" }
  }
}

fn check_credits(supplier: Account, other: Account) {
  var all = Index(), with_some_left = Index()
  for id, credit in supplier.credits {
    document = credit_document(supplier, id.number, credit)
    _ = all.add_credit(document)
    if credit.left() > 0 { _ = with_some_left.add_credit(document) }
  }

  for id, credit in other.credits {
    document = credit_document(other, id.number, credit)
    found = if credit.left() > 0 {
      all.find_credit(document)
    } else {
      with_some_left.find_credit(document)
    }

    if found is some(like) {
      fail Refusal {
        reason: "credit {id.number} from {other.name} looks like a copy of {like}, so first remove one that hasn't been used",
      }
    }
  }
}

// They're in the order of the joined supplier's invoices.
fn suspects(supplier: Account, other: Account) -> List<Suspect> {
  nothing = Index()
  theirs_settled = index_of(other, invoice => invoice.is_settled())
  ours_settled = index_of(supplier, invoice => invoice.is_settled())
  ours = index_of(supplier, _ => true)
  suspects_in(supplier, open_like: theirs_settled, held_like: theirs_settled, settled_like: nothing)
    + suspects_in(other, open_like: ours, held_like: ours_settled, settled_like: ours_settled)
}

// Looks for each of one side's invoices in the index for its status.
fn suspects_in(
  side: Account,
  open_like: Index,
  held_like: Index,
  settled_like: Index,
) -> List<Suspect> {
  side.invoices.filter_map((id, invoice) => {
    like = try match invoice.status {
      :open => open_like.find_invoice(invoice_document(side, id.number, invoice))
      :held(_) => held_like.find_number(invoice_document(side, id.number, invoice))
      :settled(_) => settled_like.find_first(invoice_document(side, id.number, invoice))
      :rejected => none
    }

    Suspect { supplier: side.name, number: id.number, like, is_settled: invoice.is_settled() }
  })
}

fn index_of(side: Account, includes: fn(Invoice) -> Bool) -> Index {
  var index = Index()
  for id, invoice in side.invoices {
    if includes(invoice) {
      index.remember_invoice(invoice_document(side, id.number, invoice))
    }
  }

  index
}

// Both sides' documents have this account, so that they're compared as one supplier's.
const joined_account = "joined"

fn invoice_document(side: Account, number: Str, invoice: Invoice) -> Document {
  Document {
    account: joined_account,
    supplier: side.name,
    number,
    date: invoice.date,
    amount: invoice.amount,
    is_settled: invoice.is_settled(),
  }
}

fn credit_document(side: Account, number: Str, credit: Credit) -> Document {
  Document {
    account: joined_account,
    supplier: side.name,
    number,
    date: credit.date,
    amount: credit.amount,
  }
}
