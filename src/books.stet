// The folder that holds the ledger, and the order in which a run's steps are taken and recovered.
import io
import json
import time { Date }
import ./documents
import ./handoff { intent_file, ledger_file }
import ./ledger { Ledger, Run, run_name }
import ./refusal { Refusal }

// Open books, which no other command can use until they're dropped.
pub type Books {
  folder: io.Folder,
  // This comes first so that it's dropped first, and the next command on these books can take it.
  outbox_lock: io.File? = none,
  _lock: io.Lock,
  pub readonly ledger: Ledger,  // It has just the runs that have been released.
  pub readonly waiting: Date? = none,  // The date of a run that's staged, but wasn't released.
  pub readonly was_recovered: Bool = false,  // Opening finished a run that had been released.
}

pub fn create(path: Path) {
  folder = io.Folder.open_or_create(path)
  _lock = folder.lock()
  for name in [ledger_file, intent_file] {
    if folder.exists(name) { fail folder.error(name, :exists) }
  }

  handoff.make_folders(folder)
  folder.save_new(ledger_file, json.encode(Ledger()))
}

// Brings the ledger and the notices into agreement with what has been released. It never releases
// anything itself.
pub fn open(path: Path) -> Books {
  folder = io.Folder.open_to_edit(path)
  lock = folder.lock()
  ledger = read_ledger(folder)
  var books = Books { folder, _lock: lock, ledger }
  if handoff.has_intent(books.folder) { books.recover() } else { books.discard_leftovers() }
  books
}

// A run that was interrupted before its intent never happened.
fn Books.discard_leftovers(self) {
  number = @ledger.next_run()
  if @folder.exists(handoff.staged_file(number)) {
    _outbox_lock = handoff.lock_outbox(@folder, number)
    handoff.discard_staged_file(@folder, number)
  }

  handoff.discard_staged_notices_and_ledger(@folder, number)
}

// A run that was interrupted after its intent waits if it's still staged, and is finished if not.
fn Books.recover(edit self) {
  number = @ledger.next_run()
  intent = read_intent(@folder)
  if intent.runs.size != number {
    fail Refusal { reason: "{@folder.name_of(intent_file)} doesn't follow from the ledger" }
  }

  var next = copy @ledger
  run = next.make_run(intent.runs[number - 1].date)
  outbox_lock = handoff.lock_outbox(@folder, number)
  if handoff.is_staged(@folder, number) {
    if next == intent { handoff.check_receipt_while_staged(@folder, run) }
    @outbox_lock = outbox_lock
    @waiting = run.date
  } else if next == intent {
    finish_released(@folder, run)
    @ledger = next
    @was_recovered = true
  } else {
    fail Refusal {
      reason: "{run_name(number)} was released, but {@folder.name_of(intent_file)} no longer matches the ledger",
    }
  }
}

// Takes whichever steps are left of a run whose staged file has gone.
fn finish_released(folder: io.Folder, run: Run) {
  if run.total > 0 { handoff.check_receipt_once_gone(folder, run) }
  if not handoff.has_released_notices(folder, run.number) {
    handoff.mend_notices(folder, run)
    handoff.release_notices(folder, run.number)
  }

  handoff.finish(folder)
}

// Saves what `change` does to the ledger, or nothing if it fails.
pub fn Books.change<T: Owned, E>(take self, change: fn(edit Ledger) -> T fails E) -> T {
  @refuse_if_waiting()
  var changed = take @ledger
  result = change(edit changed)
  save_ledger(@folder, changed)
  result
}

// Returns what `change` would, and saves nothing.
pub fn Books.preview<T: Owned, E>(take self, change: fn(edit Ledger) -> T fails E) -> T {
  @refuse_if_waiting()
  var changed = take @ledger
  change(edit changed)
}

// Makes a run of all that's due, and releases it. Returns none if nothing is due.
pub fn Books.pay(take self, today: Date) -> Run? {
  @refuse_if_waiting()
  last_release = @ledger.last_release()
  var next = take @ledger
  run = next.make_run(today)
  if run.settlements.is_empty() { return none }

  if @outbox_lock is none { @outbox_lock = handoff.lock_outbox(@folder, run.number) }
  handoff.check_destinations(@folder, run.number)
  if last_release is some(number) { handoff.check_receipt_before_new_run(@folder, number) }
  handoff.stage(@folder, run, next)
  {
    handoff.record_intent(@folder)
    if run.total > 0 { handoff.leave_receipt(@folder, run) }
    release_and_finish(@folder, run)
  } catch e {
    fail unfinished(run.number, e)
  }

  run
}

// Releases the waiting run's own file. Returns none if there's no such run.
pub fn Books.resume(edit self) -> Run? {
  date = try @waiting
  var next = copy @ledger
  run = next.make_run(date)
  file = handoff.staged_file(run.number)
  if documents.payment_file(run) != @folder.read_text(file) or next != read_intent(@folder) {
    fail Refusal {
      reason: "{@folder.name_of(file)} no longer matches the ledger, so cancel the run",
    }
  }

  handoff.check_destinations(@folder, run.number)
  handoff.mend_notices(@folder, run)
  handoff.leave_receipt(@folder, run)
  release_and_finish(@folder, run) catch e { fail unfinished(run.number, e) }
  @ledger = next
  @waiting = none
  run
}

// The last steps of a run, once it has its intent, and its receipt if it pays anyone.
fn release_and_finish(folder: io.Folder, run: Run) {
  if run.total > 0 { handoff.release(folder, run.number) }
  handoff.release_notices(folder, run.number)
  handoff.finish(folder)
}

// Withdraws the waiting run, and returns its number, which the next run will have instead.
pub fn Books.cancel(take self) -> Int {
  if @waiting is none {
    fail Refusal { reason: "no run is staged, and a released one can't be canceled" }
  }

  number = @ledger.next_run()
  handoff.withdraw_intent(@folder, number)
  handoff.discard_staged_file(@folder, number)
  handoff.discard_staged_notices_and_ledger(@folder, number)
  number
}

// The intent was worked out from the ledger as it is, and will replace it.
fn Books.refuse_if_waiting(self) {
  if @waiting is not none {
    fail Refusal {
      reason: "{run_name(@ledger.next_run())} is staged, so first pay it or cancel it",
    }
  }
}

fn unfinished(run: Int, cause: io.Error) -> Refusal {
  Refusal { reason: "{cause}. {run_name(run)} may have been released, and `status` will say" }
}

fn save_ledger(folder: io.Folder, ledger: Ledger) { folder.save(ledger_file, json.encode(ledger)) }

fn read_ledger(folder: io.Folder) -> Ledger { read_saved(folder, ledger_file) }

fn read_intent(folder: io.Folder) -> Ledger { read_saved(folder, intent_file) }

fn read_saved(folder: io.Folder, name: Str) -> Ledger {
  json.decode_saved<Ledger>(folder.read(name)) catch json.Error(e) {
    fail Refusal { reason: "{folder.name_of(name)} is damaged: {e}" }
  }
}
