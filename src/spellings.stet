// Finds the supplier who has a near spelling of another's name.
import ./account { Account }
import ./ledger { Ledger }
import ./names { Difference, bare_name, difference }

// Where a near spelling is refused. Each check counts the other suppliers who have entries, and two
// of them count those who are stopped as well.
pub table Check | counts_stopped: Bool {
  first_entry   | true   // `add` has a row for a supplier with no entries.
  new_name      | true   // `join` gives a supplier a name that has no account.
  stop          | false  // `stop` is for a supplier with no entries.
}

fn Check.counts(self, other: Account) -> Bool {
  other.has_entries() or (@counts_stopped and other.is_stopped)
}

// Another supplier's name, and all that sets it apart from the one that was checked.
pub data Near { name: Text, difference: Difference }

// The end of each check's refusal.
pub fn Near.apart(self, pronoun: Str) -> Text {
  "only {@difference.words} set {pronoun} apart from {@name}"
}

fn near(names: [Text], other: Str) -> Near {
  Near { name: other, difference: difference(names, other) }
}

pub spec fn goes_by(supplier: Account, bare: Text) -> Bool {
  bare_name(supplier.name) == bare or any name in supplier.other_names { bare_name(name) == bare }
}

// Gives the first name in the ledger that's near one of `names`, which are for the supplier with
// this key.
pub fn find(ledger: Ledger, check: Check, key: Text, names: [Text]) -> Near? {
  claim (result is none) == every other_key, other in ledger.accounts {
    if other_key != key and check.counts(other) {
      every name in names { not goes_by(other, bare_name(name)) }
    }
  }

  bare_names = Set.of(names.map(name => bare_name(name)))
  for other_key, other in ledger.accounts {
    if other_key == key or not check.counts(other) { continue }
    if other.names().first_where(known => bare_names.has(bare_name(known))) is some(known) {
      return near(names, known)
    }
  }

  none
}

// A supplier who goes by a bare name, and how they spell it.
data Holder { key: Text, name: Text, has_entries: Bool }

// Those who count against a first entry, by their bare names. A file may bring thousands of new
// suppliers, and `find` would go through the whole ledger for each.
pub type Roster { holders: Map<Text, List<Holder>> = Map() }

pub spec fn Roster.has(self, bare: Text, key: Text) -> Bool {
  @holders.get(bare) is some(found) and any holder in found { holder.key == key }
}

pub spec fn Roster.has_names(self, key: Text, supplier: Account) -> Bool {
  every bare: Text {
    if goes_by(supplier, bare) { @has(bare, key) }
  }
}

// No other supplier on the roster has a near spelling of any of this one's names.
pub spec fn Roster.is_clear_for(self, key: Text, supplier: Account) -> Bool {
  every bare: Text {
    every other: Text {
      if goes_by(supplier, bare) and @has(bare, other) { other == key }
    }
  }
}

pub spec fn Roster.keeps(self, was: Roster) -> Bool {
  every bare: Text {
    every key: Text {
      if was.has(bare, key) { @has(bare, key) }
    }
  }
}

pub spec fn Roster.knows(self, ledger: Ledger) -> Bool {
  every key, supplier in ledger.accounts {
    if ledger.has_entries(key) or supplier.is_stopped { @has_names(key, supplier) }
  }
}

pub fn Roster.new(ledger: Ledger) -> Roster {
  claim result.knows(ledger)

  var roster = Roster {}
  for key, supplier in ledger.accounts {
    if Check.first_entry.counts(supplier) {
      for name in supplier.names() {
        roster.add(bare_name(name), Holder { key, name, has_entries: supplier.has_entries() })
      }
    }
  }

  roster
}

// Adds a supplier who's about to get their first entry, and gives another's name that's near one of
// theirs. It goes by the order of their own names, but one with entries comes before a stopped one.
pub fn Roster.admit(edit self, key: Text, supplier: Account) -> Near? {
  claim (result is none) == (old self).is_clear_for(key, supplier)
  claim @has_names(key, supplier) and @keeps(old self)

  names = supplier.names()
  var others = List<Holder>()
  for name in names {
    bare = bare_name(name)
    if @holders.get(bare) is some(found) { others += found.filter(holder => holder.key != key) }
    @add(bare, Holder { key, name, has_entries: true })
  }

  other = try (others.first_where(holder => holder.has_entries) else others.first())
  near(names, other.name)
}

fn Roster.add(edit self, take bare: Text, take holder: Holder) {
  @holders.get_or_insert(bare, []).push(holder)
}
