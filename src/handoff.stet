// The steps on disk that hand a run to the collector. Each is durable before the next begins.
//
// 1. `stage` writes the payment file, the notices and the next ledger under hidden names.
// 2. `record_intent` renames that ledger to intent.json.
// 3. `leave_receipt` puts the file's digest in a hidden file beside it, which stays there for good.
// 4. `release` renames the payment file to the name that's collected. The run has now happened.
// 5. `release_notices` renames the notices into place.
// 6. `finish` renames intent.json to ledger.json.
//
// While there's an intent, only step 4 takes the staged file away. So it's still there exactly if
// it hasn't been released, whatever the collector has done since. The receipt shows that we're
// looking for it in the right folder, and later that the next run is going there too.
//
// Other books may have the same outbox, and the same run numbers. So a staged file is touched only
// under the outbox's lock, it's discarded only if it has no receipt, and a receipt answers only
// for the file whose digest it has.
//
// Everything is staged in the folder that it's for. On some disks, a power cut during a move
// between two folders leaves both names, and a file that's been collected would still look staged.
import codec
import io
import json
import sha256
import ./documents
import ./ledger { Ledger, Run, run_name }
import ./refusal { Refusal }

pub const ledger_file = "ledger.json"
pub const intent_file = "intent.json"

// This goes missing if the outbox is wiped, or if the collector takes hidden files. Either would
// take a staged file away too.
const marker = "outbox/.payrun"

const staged_ledger = ".ledger.staged"

pub fn staged_file(run: Int) -> Text { "outbox/.{run_name(run)}.staged" }

pub fn receipt(run: Int) -> Text { "outbox/.{run_name(run)}.receipt" }

fn released_file(run: Int) -> Text { "outbox/{run_name(run)}.csv" }

fn staged_notices(run: Int) -> Text { "notices/.{run_name(run)}.staged" }

fn released_notices(run: Int) -> Text { "notices/{run_name(run)}" }

pub fn make_folders(folder: io.Folder) {
  for name in ["outbox", "notices"] { folder.make_folders(name) }
  if folder.exists(marker) { return }  // Other books may have it locked.
  folder.save(marker, "Leave this file here. It shows payrun that hidden files aren't collected.\n")
}

// Keeps other books out until the result is dropped. It locks the marker, since a lock on a shared
// folder may hold only on one machine. With no marker, nobody can start or release a run.
pub fn lock_outbox(folder: io.Folder, run: Int) -> io.File? {
  claim never uses files except [io.Folder.open_to_write, io.File.lock]
  claim before io.Folder.open_to_write(_, path, _, _, _) { path == marker }
  claim if succeeds {
    if result is none {
      io.Folder.open_to_write failed io.Error { reason: :missing, .. }
    } else {
      io.File.lock returned _
    }
  }

  file = folder.open_to_write(marker, create: false) catch io.Error { reason: :missing, .. } {
    return none
  }

  file.lock(wait: 0s) catch io.Error { reason: :busy, .. } {
    fail Refusal {
      reason: "other books are using the outbox, and may have staged {folder.name_of(staged_file(run))}",
    }
  }

  file
}

fn check_marker(folder: io.Folder) {
  if not folder.exists(marker) {
    fail Refusal {
      reason: "{folder.name_of(marker)} has gone, so a staged file could go unreleased too",
    }
  }
}

// Refuses a run that couldn't be recovered, or if it or a later one seems to have been made
// already.
pub fn check_destinations(folder: io.Folder, run: Int) {
  check_marker(folder)
  for place in ["outbox", "notices"] {
    names = folder.list_names(place) catch io.Error { reason: :missing, .. } { [] }
    for name in names {
      path = "{place}/{name}"
      if run_shown_by(path) is some(shown) and shown >= run {
        // A run that's still staged may have its own receipt.
        if path == receipt(run) and folder.exists(staged_file(run)) { continue }
        fail Refusal {
          reason: "{folder.name_of(path)} isn't in the ledger, which may be an old copy",
        }
      }
    }
  }
}

// The run whose receipt, released file or notices have this path.
fn run_shown_by(path: Str) -> Int? {
  run = try (try path.cut('-').1).cut('.').0.to_int()
  if [receipt(run), released_file(run), released_notices(run)].has(path) { run } else { none }
}

pub fn stage(folder: io.Folder, run: Run, next: Ledger) {
  // The file and the notices that are staged are this run's, and the ledger is `next`.
  claim if succeeds and documents.payment_file(run) is some(text) {
    write_new(_, staged_file(run.number), text) returned _
  }

  claim if succeeds {
    every notice in documents.notices(run) {
      write_new(_, "{staged_notices(run.number)}/{notice.file_name}", notice.text) returned _
    }
  }

  claim if succeeds {
    any io.Folder.stage(data: bytes, at: name) returned _ {
      name == staged_ledger and bytes == json.encode(next).bytes
    }
  }

  notices = staged_notices(run.number)
  folder.make_folders(notices)
  for notice in documents.notices(run) {
    write_new(folder, "{notices}/{notice.file_name}", notice.text).close()
  }

  folder.sync_tree(notices)

  if documents.payment_file(run) is some(text) {
    write_new(folder, staged_file(run.number), text).sync()
  }

  folder.sync("outbox")
  folder.stage(ledger_file, json.encode(next), at: staged_ledger)
}

fn write_new(folder: io.Folder, path: Str, text: Str) -> io.File {
  file = folder.create_new(path, replacing: none)
  file.add(text)
  file
}

// Makes an interrupted run's staged notices what `stage` left, whatever has been done to them
// since. Those that are intact stay, so this usually needs no room on the disk.
pub fn mend_notices(folder: io.Folder, run: Run) {
  claim if succeeds { io.Folder.sync(_, staged_notices(run.number)) returned _ }

  staged = staged_notices(run.number)
  var missing = Map.of(documents.notices(run), notice => (notice.file_name, notice.text))
  folder.make_folders(staged)
  for entry in folder.list(staged) {
    path = "{staged}/{entry.name}"
    if missing.get(entry.name) is some(text)
        and entry.stat.kind is :file
        and folder.read(path) == text.bytes {
      _ = missing.swap_remove(entry.name)
    } else {
      folder.remove_tree(path)
    }
  }

  // Each gets its name only once it's synced, or it could look intact and still be lost.
  for name, text in missing { folder.save("{staged}/{name}", text) }

  folder.sync(staged)  // A killed command may have mended them, and not synced that.
}

pub fn record_intent(folder: io.Folder) { folder.rename(staged_ledger, intent_file) }

pub fn withdraw_intent(folder: io.Folder, run: Int) {
  folder.remove(receipt(run))  // This comes first, so that only a released run leaves one behind.
  folder.remove(intent_file)
}

pub fn has_intent(folder: io.Folder) -> Bool {
  // A killed run may have left a change that can be seen, but that a power cut would undo.
  folder.sync()
  folder.exists(intent_file)
}

// Whether the intended run's file has yet to be released. A run that pays nobody has no file, so
// its intent alone decides it.
pub fn is_staged(folder: io.Folder, run: Int) -> Bool {
  claim if succeeds { io.Folder.exists(_, staged_file(run)) returned result }

  // The answer has to outlast a power cut.
  claim before io.Folder.exists(_, _) { io.Folder.sync(_, "outbox") returned _ }

  folder.sync("outbox")
  if folder.exists(staged_file(run)) { return true }
  check_marker(folder)
  false
}

fn digest(file: [u8]) -> Text { "{codec.hex(sha256.sha256(file))}\n" }

fn receipt_text(run: Run) -> Text? { documents.payment_file(run).map(file => digest(file)) }

// Before a new run, this refuses an outbox that isn't the one that the last file went to.
pub fn check_receipt_before_new_run(folder: io.Folder, last_release: Int) {
  if not folder.exists(receipt(last_release)) {
    fail Refusal {
      reason: "{folder.name_of(receipt(last_release))}, the last file's receipt, is missing, as if the outbox isn't mounted",
    }
  }
}

// While there's an intent and a staged file, this refuses the file if it has its own receipt and
// isn't the intended run's.
pub fn check_receipt_while_staged(folder: io.Folder, run: Run) {
  if not folder.exists(receipt(run.number)) { return }
  staged = digest(folder.read(staged_file(run.number)))
  if folder.read(receipt(run.number)) == staged.bytes and receipt_text(run) != staged {
    fail staged_by_others(folder, run.number)
  }
}

fn staged_by_others(folder: io.Folder, run: Int) -> Refusal {
  Refusal {
    reason: "these books have no record of {folder.name_of(staged_file(run))}, so pay it or cancel it from the books that staged it",
  }
}

// Once the intended run's staged file has gone, this refuses to take that for its release without
// its receipt. The folder under a mount, or an older copy of the outbox, has no staged file either,
// and it may well have a marker. A blank receipt is from an earlier build, or was made by hand.
pub fn check_receipt_once_gone(folder: io.Folder, run: Run) {
  claim if succeeds { io.Folder.exists(_, receipt(run.number)) returned true }
  claim if succeeds {
    any io.Folder.read_text(_, path, _) returned text {
      path == receipt(run.number) and (text.is_blank() or receipt_text(run) == text)
    }
  }

  path = receipt(run.number)
  gone = "{folder.name_of(staged_file(run.number))} has gone"
  if not folder.exists(path) {
    fail Refusal {
      reason: "{gone} with no receipt, as if the outbox isn't mounted or other books have used it",
    }
  }

  text = folder.read_text(path)
  if not text.is_blank() and receipt_text(run) != text {
    fail Refusal { reason: "{gone}, but {folder.name_of(path)} is for other books' file" }
  }
}

pub fn leave_receipt(folder: io.Folder, run: Run) {
  claim if succeeds { io.Folder.sync(_, "outbox") returned _ }
  claim if succeeds {
    receipt_text(run) is some(text) and write_new(_, receipt(run.number), text) returned _
  }

  path = receipt(run.number)
  text = receipt_text(run) else panic("only a run with a file has a receipt")
  if folder.exists(path) { folder.remove(path) }  // A crash may have left it unfinished.
  write_new(folder, path, text).sync()
  folder.sync("outbox")
}

pub fn release(folder: io.Folder, run: Int) {
  claim never uses files except [io.Folder.rename]
  claim io.Folder.rename.calls.size <= 1
  claim if succeeds {
    io.Folder.rename(_, staged_file(run), released_file(run)) returned _
  }

  // Not `rename_new`, which on some disks links and then unlinks. A crash between those would leave
  // a released file looking staged.
  folder.rename(staged_file(run), released_file(run))
}

pub fn release_notices(folder: io.Folder, run: Int) {
  folder.rename(staged_notices(run), released_notices(run))
}

// Whether an interrupted run got as far as its notices. That the staged ones have gone doesn't show
// it, since they may have been deleted.
pub fn has_released_notices(folder: io.Folder, run: Int) -> Bool {
  if not folder.exists(released_notices(run)) { return false }
  folder.sync("notices")  // A killed run renamed them, and may not have synced that.
  not folder.exists(staged_notices(run))
}

pub fn finish(folder: io.Folder) { folder.rename(intent_file, ledger_file) }

// Removes a file that these books have no intent for. If it has a receipt, other books do, and
// would take it for released.
pub fn discard_staged_file(folder: io.Folder, run: Int) {
  claim never uses files except [files.read, io.Folder.sync, io.Folder.remove_tree]
  claim before io.Folder.remove_tree(_, _) { last io.Folder.exists(_, receipt(run)) returned false }

  folder.sync("outbox")  // A killed `cancel` may have removed the receipt, and not synced that.
  if not folder.exists(staged_file(run)) { return }
  if folder.exists(receipt(run)) { fail staged_by_others(folder, run) }
  folder.remove_tree(staged_file(run))
}

// Removes the rest of what was staged for a run that has no intent.
pub fn discard_staged_notices_and_ledger(folder: io.Folder, run: Int) {
  claim never uses files except [files.read, io.Folder.remove_tree]
  claim before io.Folder.remove_tree(_, removed) {
    removed == staged_notices(run) or removed == staged_ledger
  }

  for path in [staged_notices(run), Text(staged_ledger)] {
    if folder.exists(path) { folder.remove_tree(path) }
  }
}
