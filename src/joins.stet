// Checks that two suppliers can be joined, and finds the invoices that they may both have sent.
import unicode
import ./account { Account, CantCorrect, Invoice, Status }
import ./duplicates { Document, Index, Sender, Suspect }
import ./ledger { Ledger }
import ./names
import ./refusal { Refusal }
import ./spellings

// It has the names as they were listed before the join.
pub data Summary { other: Text, supplier: Text, suspects: List<Suspect> }

pub fn join(edit ledger: Ledger, typed_other: Str, supplier_name: Str) -> Summary {
  supplier = ledger.account(supplier_name) else fail CantCorrect.no_supplier
  other_name = unicode.trim(typed_other)
  if ledger.key_of(other_name) == ledger.key_of(supplier_name) {
    fail Refusal { reason: "those names are both {supplier.name}'s already" }
  }

  if ledger.account(other_name) is none {
    check_new_name(ledger, other_name, ledger.key_of(supplier_name))
  }

  unopened = Account(other_name)
  other = ledger.account(other_name) else unopened
  check_credits(supplier, other)
  summary = Summary {
    other: other.name,
    supplier: supplier.name,
    suspects: suspects(supplier, other),
  }

  to_hold = summary.suspects.filter(suspect => not suspect.is_settled)
  ledger.join(other_name, supplier_name, Map.of(to_hold, held => (held.number, held.like)))
  summary
}

// As in a file, except that it may be near a name of the supplier whom it joins.
fn check_new_name(ledger: Ledger, name: Str, supplier_key: Text) {
  if names.flaw_in(name) is not none {
    fail Refusal { reason: "a supplier's name can't be blank or have control characters" }
  }

  if spellings.find(ledger, :new_name, supplier_key, [name]) is some(near) {
    fail Refusal { reason: "{name} is new, but {near.apart("it")}" }
  }
}

fn check_credits(supplier: Account, other: Account) {
  (ours, theirs) = (Sender.in_join(supplier), Sender.in_join(other))
  var all = Index(), with_some_left = Index()
  for id, credit in supplier.credits {
    document = ours.credit(id.number, credit)
    all.remember_credit(document)
    if credit.left() > 0 { with_some_left.remember_credit(document) }
  }

  for id, credit in other.credits {
    document = theirs.credit(id.number, credit)
    found = if credit.left() > 0 {
      all.any_like_credit(document)
    } else {
      with_some_left.any_like_credit(document)
    }

    if found is some(like) {
      fail Refusal {
        reason: "credit {id.number} from {other.name} looks like a copy of {like}, so first remove one that hasn't been used",
      }
    }
  }
}

// They're in the order of the joined supplier's invoices. A pair that are both open or both settled
// is reported just once, from the other's side.
fn suspects(supplier: Account, other: Account) -> List<Suspect> {
  theirs_settled = index_of(other, invoice => invoice.is_settled())
  ours_settled = index_of(supplier, invoice => invoice.is_settled())
  all_ours = index_of(supplier, _ => true)

  among_ours = suspects_in(supplier, (status, invoice) => match status {
    :open => theirs_settled.closest_invoice(invoice)
    :held(_) => theirs_settled.closest_with_like_number(invoice)
    :settled(_) | :rejected => none
  })

  among_theirs = suspects_in(other, (status, invoice) => match status {
    :open => all_ours.closest_invoice(invoice)
    :held(_) => ours_settled.closest_with_like_number(invoice)
    :settled(_) => ours_settled.any_like_invoice(invoice)
    :rejected => none
  })

  among_ours + among_theirs
}

fn index_of(side: Account, includes: fn(Invoice) -> Bool) -> Index {
  sender = Sender.in_join(side)
  var index = Index()
  for id, invoice in side.invoices {
    if includes(invoice) { index.remember_invoice(sender.invoice(id.number, invoice)) }
  }

  index
}

fn suspects_in(side: Account, looks_like: fn(Status, Document) -> Text?) -> List<Suspect> {
  sender = Sender.in_join(side)
  side.invoices.filter_map((id, invoice) => {
    document = sender.invoice(id.number, invoice)
    document.suspect(try looks_like(invoice.status, document))
  })
}
