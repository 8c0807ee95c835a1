// What the tests share. Most of it acts on a simulated machine, whose books are in `books`.
import io
import sim
import time { Date }
import server/scenarios {
  CommandResult, HostProcess, main_host, read_file, run_command, start_command, write_file,
}

pub const header = "kind,supplier,number,date,due,amount\n"

// The commands that show what's in the books.
pub const lists: List<Text> = ["books invoices", "books credits"]

// No command takes as many file operations as this, which a test of crashes checks.
pub const most_operations = 150

// A day in January 2027.
pub fn day(number: Int) -> Date {
  Date.of(2027, 1, number) else panic("that's a day in January")
}

// Runs a command that has to succeed, and returns what it printed.
pub fn payrun(arguments: Str) -> Text {
  ran = run_command("books {arguments}")
  expect ran.stderr == "" and ran.exit_code == 0
  ran.stdout
}

// Runs a command that has to be refused, and returns why.
pub fn refusal(arguments: Str) -> Text {
  ran = run_command("books {arguments}")
  expect ran.exit_code == 1 and ran.stdout == ""
  ran.stderr.trim_prefix("payrun: ").trim()
}

// Adds a file with these rows below its header, and returns what was printed.
pub fn add(rows: Str) -> Text {
  write_file("rows.csv", header + rows)
  payrun("add rows.csv")
}

pub fn read_ledger() -> Text {
  read_file("books/ledger.json") else panic("there's a ledger")
}

// The files below a folder of the books, staged or not, without the outbox's marker.
pub fn files_in(folder: Str) -> List<Text> {
  all = main_host().edit_disk((edit disk) => disk.files.keys())
  all.filter(path => path.starts_with("books/{folder}/") and not path.ends_with(".payrun")).sorted()
}

// Changes the machine's files, as a person at its shell would.
pub fn by_hand(change: fn() fails io.Error) {
  main_host().run_function(() => change() catch e { panic("{e}") })
}

// Takes the books in `folder` back from a run that they've just made, to where a crash just before
// its release would have left them. `ledger_before` is what their ledger.json held until then.
pub fn undo_release(folder: Str, run: Str, ledger_before: Str) {
  by_hand(() => {
    io.rename("./{folder}/ledger.json", "./{folder}/intent.json")
    io.save("./{folder}/ledger.json", ledger_before)
    io.rename("books/outbox/{run}.csv", "books/outbox/.{run}.staged")
    io.rename("./{folder}/notices/{run}", "./{folder}/notices/.{run}.staged")
  })
}

// Makes other books in `other`, from the ledger, the notices and any intent as they are now.
pub fn copy_books() {
  for path in files_in("notices") + ["books/ledger.json", "books/intent.json"] {
    if read_file(path) is some(text) { write_file("other/{path.trim_prefix("books/")}", text) }
  }
}

// Runs a command on those, with the same outbox. It's moved there and back in place of a mount.
pub fn on_other_books(arguments: Str) -> CommandResult {
  by_hand(() => io.rename("books/outbox", "other/outbox"))
  ran = run_command("other {arguments}")
  by_hand(() => io.rename("other/outbox", "books/outbox"))
  ran
}

// Takes the released files away as a collector does, durably, and returns what they held.
pub fn collect() -> List<Text> {
  main_host().run_function(() => {
    var taken = List<Text>()
    {
      for name in io.list_names("books/outbox").filter(name => not name.starts_with(".")) {
        text = io.read_text("books/outbox/{name}")
        io.remove("books/outbox/{name}")
        taken.push(text)
      }
    } catch e {
      panic("the collector failed: {e}")
    }

    taken
  })
}

// Pauses a command before one of its file operations, and calls `meanwhile`. Returns false if the
// command ended before that operation.
pub fn interrupt(arguments: Str, operation: Int, meanwhile: concurrent fn(HostProcess)) -> Bool {
  process = start_command("books {arguments}")
  (_, paused) = sim.pause_at_file_operation(
    operation,
    1m,
    () => process.wait_for_exit(2m),
    _ => meanwhile(process),
  )
  paused is not none
}

pub fn chars_where(keeps: fn(Char) -> Bool) -> List<Char> {
  var all = List<Char>()
  for code in 0..=0x10ffff {
    if Char.of(u32(code)) is some(c) and keeps(c) { all.push(c) }
  }

  all
}
