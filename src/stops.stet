// Keeps a stop from landing on a misspelling, while the supplier who was meant is still paid.
import ./intake { goes_by, has_entries }
import ./ledger { Ledger }

// This account has no entries, and one of its names is a near spelling of another's that has some.
pub spec fn is_misspelling(ledger: Ledger, key: Text) -> Bool {
  ledger.accounts.get(key) is some(one)
    and not has_entries(ledger, key)
    and any other_key, other in ledger.accounts {
      has_entries(ledger, other_key)
        and any bare: Text { goes_by(one, bare) and goes_by(other, bare) }
    }
}
