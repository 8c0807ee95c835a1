// Keeps a stop from landing on a misspelling, while the supplier who was meant is still paid.
import ./intake { goes_by, has_entries }
import ./ledger { Ledger }
import ./names { bare_name, difference }
import ./refusal { Refusal }

// This account has no entries, and one of its names is a near spelling of another's that has some.
pub spec fn is_misspelling(ledger: Ledger, key: Text) -> Bool {
  ledger.accounts.get(key) is some(one)
    and not has_entries(ledger, key)
    and any other_key, other in ledger.accounts {
      has_entries(ledger, other_key)
        and any bare: Text { goes_by(one, bare) and goes_by(other, bare) }
    }
}

pub fn check(ledger: Ledger, name: Str) {
  claim fails == is_misspelling(ledger, ledger.key_of(name))

  supplier = ledger.account(name) else return
  if supplier.has_entries() { return }

  names = supplier.names()
  bare_names = Set.of(names.map(own => bare_name(own)))
  for _, other in ledger.accounts {
    if not other.has_entries() { continue }
    if other.names().first_where(known => bare_names.has(bare_name(known))) is some(near) {
      apart = difference(names, near)
      fail Refusal {
        reason: "that supplier has no entries, and only {apart.words} set them apart from {near}, who has some",
      }
    }
  }
}
