// Rule 8 for a file: what it means that no supplier is split in two, and why that holds row by row.
part of intake

// If two suppliers with entries have names that are near spellings, both had entries before.
spec fn splits_nobody(was: Ledger, now: Ledger) -> Bool {
  every key, one in now.accounts {
    every other_key, other in now.accounts {
      if key != other_key
          and now.has_entries(key)
          and now.has_entries(other_key)
          and are_near(one, other) {
        was.has_entries(key)
      }
    }
  }
}

// Nobody got their first entries with a name that's so near to another, stopped supplier's.
spec fn dodges_no_stop(was: Ledger, now: Ledger) -> Bool {
  every key, one in now.accounts {
    every other_key, other in was.accounts {
      if key != other_key and now.has_entries(key) and other.is_stopped and are_near(one, other) {
        was.has_entries(key)
      }
    }
  }
}

spec fn is_same_supplier(was: Account, now: Account) -> Bool {
  now.name == was.name and now.other_names == was.other_names and now.is_stopped == was.is_stopped
}

spec fn keeps_suppliers(was: Ledger, now: Ledger) -> Bool {
  every key, before in was.accounts {
    now.accounts.get(key) is some(after) and is_same_supplier(before, after)
  }
}

// What any number of rows may do to the suppliers.
spec fn keeps_apart(was: Ledger, now: Ledger) -> Bool {
  keeps_suppliers(was, now) and splits_nobody(was, now) and dodges_no_stop(was, now)
}

// One row gave an entry to `supplier`, who was checked against the roster if it was their first.
proof fn one_entry(
  was: Ledger,
  now: Ledger,
  checked: Roster,
  roster: Roster,
  key: Text,
  supplier: Account,
) {
  require keeps_suppliers(was, now), roster.keeps(checked)
  require now.accounts.get(key) is some(after) and is_same_supplier(supplier, after)
  require every other: Text {
    if other != key { identical(now.accounts.get(other), was.accounts.get(other)) }
  }

  require was.has_entries(key)
    or (checked.is_clear_for(key, supplier) and roster.has_names(key, supplier))
  claim if checked.knows(was) { keeps_apart(was, now) and roster.knows(now) }

  if checked.knows(was) {
    after = now.accounts[key]
    prove every bare: Text { goes_by(after, bare) == goes_by(supplier, bare) }
    if was.has_entries(key) {
      prove every bare: Text { goes_by(after, bare) == goes_by(was.accounts[key], bare) }
      prove checked.has_names(key, was.accounts[key])
      prove roster.has_names(key, after)
    } else {
      prove roster.has_names(key, after)
      prove every other_key, other in was.accounts {
        if other_key != key and (was.has_entries(other_key) or other.is_stopped) {
          not are_near(after, other) and not are_near(other, after)
        }
      }
    }

    prove roster.knows(now)
    prove splits_nobody(was, now)
    prove dodges_no_stop(was, now)
  }
}

proof fn one_more_row(start: Ledger, was: Ledger, now: Ledger) {
  require keeps_apart(start, was), keeps_apart(was, now)
  claim keeps_apart(start, now)
}
