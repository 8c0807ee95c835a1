// Finds the supplier who has a near spelling of another's name.
import ./account { Account }
import ./ledger { Ledger }
import ./names { Difference, bare_name, difference }

// Where a near spelling is refused. Each check counts the other suppliers who have entries, and two
// of them count those who are stopped as well.
pub table Check | counts_stopped: Bool {
  first_entry   | true   // `add` has a row for a supplier with no entries.
  new_name      | true   // `join` gives a supplier a name that has no account.
  stop          | false  // `stop` is for a supplier with no entries.
}

fn Check.counts(self, other: Account) -> Bool {
  other.has_entries() or (@counts_stopped and other.is_stopped)
}

// Another supplier's name, and all that sets it apart from the one that was checked.
pub data Near { name: Text, difference: Difference }

// The end of each check's refusal.
pub fn Near.apart(self, pronoun: Str) -> Text {
  "only {@difference.words} set {pronoun} apart from {@name}"
}

fn near(names: [Text], other: Str) -> Near {
  Near { name: other, difference: difference(names, other) }
}

pub spec fn goes_by(supplier: Account, bare: Text) -> Bool {
  bare_name(supplier.name) == bare or any name in supplier.other_names { bare_name(name) == bare }
}

pub spec fn are_near(one: Account, other: Account) -> Bool {
  any bare: Text { goes_by(one, bare) and goes_by(other, bare) }
}

// Gives the first name in the ledger that's near one of `names`, which are for the supplier with
// this key.
pub fn find(ledger: Ledger, check: Check, key: Text, names: [Text]) -> Near? {
  claim (result is none) == every other_key, other in ledger.accounts {
    if other_key != key and check.counts(other) {
      every name in names { not goes_by(other, bare_name(name)) }
    }
  }

  bare_names = Set.of(names.map(name => bare_name(name)))
  for other_key, other in ledger.accounts {
    if other_key == key or not check.counts(other) { continue }
    if other.names().first_where(known => bare_names.has(bare_name(known))) is some(known) {
      return near(names, known)
    }
  }

  none
}

// A supplier who goes by a bare name, and how they spell it.
data Holder { key: Text, name: Text, has_entries: Bool }

// Those who count against a first entry, by their bare names. A file may bring thousands of new
// suppliers, and `find` would go through the whole ledger for each.
pub type Roster { holders: Map<Text, List<Holder>> = Map() }

pub spec fn Roster.has(self, bare: Text, key: Text) -> Bool {
  opaque

  @holders.get(bare) is some(found) and any holder in found { holder.key == key }
}

pub spec fn Roster.has_names(self, key: Text, supplier: Account) -> Bool {
  every bare: Text {
    if goes_by(supplier, bare) { @has(bare, key) }
  }
}

pub spec fn Roster.is_only(self, bare: Text, key: Text) -> Bool {
  every other: Text {
    if @has(bare, other) { other == key }
  }
}

// No other supplier on the roster has a near spelling of any of this one's names.
pub spec fn Roster.is_clear_for(self, key: Text, supplier: Account) -> Bool {
  every bare: Text {
    if goes_by(supplier, bare) { @is_only(bare, key) }
  }
}

pub spec fn Roster.keeps(self, was: Roster) -> Bool {
  every bare: Text {
    every key: Text {
      if was.has(bare, key) { @has(bare, key) }
    }
  }
}

pub spec fn Roster.knows(self, ledger: Ledger) -> Bool {
  every key, supplier in ledger.accounts {
    if ledger.has_entries(key) or supplier.is_stopped { @has_names(key, supplier) }
  }
}

pub fn Roster.new(ledger: Ledger) -> Roster {
  claim result.knows(ledger)

  var roster = Roster {}
  for its_key, supplier in ledger.accounts {
    invariant every key, done in ledger.accounts {
      if not _rest.has(key) and (ledger.has_entries(key) or done.is_stopped) {
        roster.has_names(key, done)
      }
    }

    if Check.first_entry.counts(supplier) { roster.add_names(its_key, supplier) }
  }

  roster
}

fn Roster.add_names(edit self, key: Text, supplier: Account) {
  claim @has_names(key, supplier) and @keeps(old self)

  names = supplier.names()
  for at, name in names {
    invariant @keeps(old self) and every done in names[..at] { @has(bare_name(done), key) }

    @add(bare_name(name), Holder { key, name, has_entries: supplier.has_entries() })
  }
}

// Adds a supplier who's about to get their first entry, and gives another's name that's near one of
// theirs. It goes by the order of their own names, but one with entries comes before a stopped one.
pub fn Roster.admit(edit self, key: Text, supplier: Account) -> Near? {
  claim (result is none) == (old self).is_clear_for(key, supplier)
  claim @has_names(key, supplier) and @keeps(old self)

  names = supplier.names()
  var others = List<Holder>()
  for at, name in names {
    invariant every done in names[..at] { @has(bare_name(done), key) }
    invariant @keeps(old self)
    invariant every bare: Text {
      every other: Text {
        if @has(bare, other) and other != key { (old self).has(bare, other) }
      }
    }

    invariant others.is_empty()
      == every done in names[..at] { (old self).is_only(bare_name(done), key) }

    bare = bare_name(name)
    others += @others(bare, key)
    @add(bare, Holder { key, name, has_entries: true })
  }

  other = try (others.first_where(holder => holder.has_entries) else others.first())
  near(names, other.name)
}

// Those who go by this bare name, apart from the supplier with this key.
fn Roster.others(self, bare: Text, key: Text) -> List<Holder> {
  claim result.is_empty() == @is_only(bare, key)

  holders = @holders.get(bare) else return []
  prove every holder in holders { @has(bare, holder.key) }
  holders.filter(holder => holder.key != key)
}

fn Roster.add(edit self, take bare: Text, take holder: Holder) {
  claim every some_bare: Text {
    every key: Text {
      @has(some_bare, key)
        == ((old self).has(some_bare, key) or (some_bare == old bare and key == (old holder).key))
    }
  }

  @holders.get_or_insert(bare, []).push(holder)
}
