// Keeps a stop from landing on a misspelling, while the supplier who was meant is still paid.
import ./ledger { Ledger }
import ./refusal { Refusal }
import ./spellings { are_near }

// This account has no entries, and one of its names is a near spelling of another's that has some.
pub spec fn is_misspelling(ledger: Ledger, key: Text) -> Bool {
  ledger.accounts.get(key) is some(one)
    and not ledger.has_entries(key)
    and any other_key, other in ledger.accounts {
      ledger.has_entries(other_key) and are_near(one, other)
    }
}

pub fn check(ledger: Ledger, name: Str) {
  claim fails == is_misspelling(ledger, ledger.key_of(name))

  supplier = ledger.account(name) else return
  if supplier.has_entries() { return }

  if spellings.find(ledger, :stop, ledger.key_of(name), supplier.names()) is some(near) {
    fail Refusal { reason: "that supplier has no entries, and {near.apart("them")}, who has some" }
  }
}
