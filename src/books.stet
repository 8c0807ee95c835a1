// The folder that holds the ledger.
import error
import io
import json
import ./ledger { Ledger }

const ledger_file = "ledger.json"

// Open books, which no other run can use until they're dropped.
pub type Books { folder: io.Folder, _lock: io.Lock, pub readonly ledger: Ledger }

pub fn create(path: Path) {
  folder = io.Folder.open_or_create(path)
  _lock = folder.lock()
  folder.save_new(ledger_file, json.encode(Ledger()))
}

pub fn open(path: Path) -> Books {
  folder = io.Folder.open_to_edit(path)
  lock = folder.lock()

  // A run that was killed may have left a change that can be seen, but wouldn't outlast a power
  // cut.
  folder.sync()

  ledger = read_ledger(folder, ledger_file)
  Books { folder, _lock: lock, ledger }
}

// Saves what `change` does to the ledger, or nothing if it fails.
pub fn Books.change<T: Owned, E>(take self, change: fn(edit Ledger) -> T fails E) -> T {
  var changed = take @ledger
  result = change(edit changed)
  @folder.save(ledger_file, json.encode(changed))
  result
}

fn read_ledger(folder: io.Folder, name: Str) -> Ledger {
  json.decode_saved<Ledger>(folder.read(name)) catch json.Error(e) {
    fail error.other("{folder.name_of(name)} is damaged: {e}")
  }
}
