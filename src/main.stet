// payrun BOOKS COMMAND
import cli
import io
import system
import time { Date, days_between }
import zone
import ./account { Correction }
import ./books { Books }
import ./documents
import ./handoff
import ./intake
import ./joins
import ./ledger { Ledger, Run, run_name }
import ./refusal { Refusal }
import ./reports
import ./stops

const max_days_ahead = 31

// Pays suppliers' due invoices, less their credits, by handing a payment file to a collector.
data Options {
  books: cli.File,  // the folder that holds the ledger, and the outbox that the collector empties
  command: Command,
}

type Command =
  | init  // start new books
  | add(file: cli.File)  // add the invoices and credits in a CSV file
  | approve(supplier: Text, number: Text)  // let a held or rejected invoice be paid
  | reject(supplier: Text, number: Text)  // keep an invoice from being paid
  | remove(supplier: Text, number: Text, RemoveOptions)  // take back a mistaken invoice or credit
  | join(other: Text, supplier: Text, JoinOptions)  // make OTHER one with SUPPLIER, for good
  | stop(supplier: Text)  // keep a supplier out of runs
  | allow(supplier: Text)  // let a stopped supplier be paid again
  | pay(PayOptions)  // release a payment file for all that's due
  | cancel  // withdraw a run that was staged but not released
  | clear(date: Date, ClearOptions)  // clear out what was finished before DATE (YYYY-MM-DD)
  | status  // list the runs, and whether each was released
  | invoices  // list every invoice that isn't cleared, as CSV
  | credits  // list every credit that isn't cleared, as CSV
  | suppliers  // list every supplier, as CSV

data RemoveOptions {
  credit: Bool,  // the number is a credit's
}

data JoinOptions {
  dry_run: Bool,  // show what would be held, and change nothing
}

data PayOptions {
  date: Date?,    // the date of the run, in place of today, at most 31 days ahead
  dry_run: Bool,  // show what would be paid, and release nothing
}

data ClearOptions {
  dry_run: Bool,  // show how much would be cleared, and change nothing
}

Options is cli.Cli { books as "BOOKS", command as "COMMAND" }
RemoveOptions is cli.Cli
JoinOptions is cli.Cli
PayOptions is cli.Cli { date as "--date YYYY-MM-DD" }
ClearOptions is cli.Cli

// What a command has to say, which is printed even if it then fails.
data Output { recovered: Int? = none, text: Text = "" }

// Printing waits for its reader, so none is done while the books may be locked.
claim never uses books.open except [run]

fn run(path: Path, command: Command, edit output: Output) {
  claim never uses Stdout
  claim never uses Stderr

  // Only `pay` stages or releases a file, and never in a dry run.
  claim before handoff.stage(_, _, _) { command is :pay(options) and not options.dry_run }
  claim before handoff.release(_, _) { command is :pay(options) and not options.dry_run }

  // A new run has the date that was asked for.
  claim before handoff.stage(_, made, _) {
    if command is :pay(options) and options.date is some(date) { made.date == date }
  }

  // With a date that's too far ahead, the books aren't even opened, so nothing is changed.
  claim before books.open(_) {
    if command is :pay(options) and not options.dry_run and options.date is some(date) {
      is_in_reach(date)
    }
  }

  // The ledger is given just the correction that was asked for.
  claim before Ledger.correct(_, supplier, number, correction) {
    command == match correction {
      :approve => Command.approve(supplier, number)
      :reject => Command.reject(supplier, number)
      :remove_invoice => Command.remove(supplier, number, RemoveOptions { credit: false })
      :remove_credit => Command.remove(supplier, number, RemoveOptions { credit: true })
    }
  }

  // Only `allow` lifts a stop, and only `join` joins. Its dry run saves nothing.
  claim before Ledger.set_stopped(_, supplier, is_stopped) {
    command == if is_stopped { Command.stop(supplier) } else { Command.allow(supplier) }
  }

  claim before joins.join(_, other, supplier) {
    command is :join(asked, into, _) and asked == other and into == supplier
  }

  claim before Ledger.join(_, _, _, _) { command is :join(_, _, _) }
  claim if command is :join(_, _, options) and options.dry_run { books.save_ledger never called }

  // Only `clear` clears, by the date that was asked for. Its dry run saves nothing.
  claim before Ledger.clear(_, date) { command is :clear(asked, _) and asked == date }
  claim if command is :clear(_, options) and options.dry_run { books.save_ledger never called }

  match command {
    :init => books.create(path)
    :add(file) => {
      text = io.read_text(file.path())
      summary = open(path, edit output).change((edit ledger) => intake.add_rows(edit ledger, text))
      output.text = reports.imported(summary)
    }
    :approve(supplier, number) => correct(open(path, edit output), supplier, number, :approve)
    :reject(supplier, number) => correct(open(path, edit output), supplier, number, :reject)
    :remove(supplier, number, options) => {
      correction: Correction = if options.credit { :remove_credit } else { :remove_invoice }
      correct(open(path, edit output), supplier, number, correction)
    }
    :join(other, supplier, options) => {
      summary = change_or_preview(
        open(path, edit output),
        options.dry_run,
        (edit ledger) => joins.join(edit ledger, other, supplier),
      )
      output.text = reports.joined(summary)
    }
    :stop(supplier) => set_stopped(open(path, edit output), supplier, true)
    :allow(supplier) => set_stopped(open(path, edit output), supplier, false)
    :pay(options) => pay(path, options, edit output)
    :cancel => output.text = "canceled {run_name(open(path, edit output).cancel())}\n"
    :clear(date, options) => {
      count = change_or_preview(
        open(path, edit output),
        options.dry_run,
        (edit ledger) => ledger.clear(date),
      )
      output.text = reports.cleared(count)
    }
    :status => output.text = reports.status(open(path, edit output))
    :invoices => output.text = reports.invoices(open(path, edit output).ledger)
    :credits => output.text = reports.credits(open(path, edit output).ledger)
    :suppliers => output.text = reports.suppliers(open(path, edit output).ledger)
  }
}

fn correct(take opened: Books, supplier: Str, number: Str, correction: Correction) {
  opened.change((edit ledger) => ledger.correct(supplier, number, correction))
}

fn set_stopped(take opened: Books, supplier: Str, is_stopped: Bool) {
  opened.change((edit ledger) => {
    if is_stopped { stops.check(ledger, supplier) }
    ledger.set_stopped(supplier, is_stopped)
  })
}

fn change_or_preview<T: Owned, E>(
  take opened: Books,
  is_dry_run: Bool,
  change: fn(edit Ledger) -> T fails E,
) -> T {
  if is_dry_run { opened.preview(change) } else { opened.change(change) }
}

// A staged run's release is reported even if the new run then fails.
fn pay(path: Path, options: PayOptions, edit output: Output) {
  date = run_date(options)
  var opened = open(path, edit output)
  left_out = reports.left_out(opened.ledger, date)
  if options.dry_run {
    output.text = reports.preview(opened.preview((edit ledger) => ledger.make_run(date)))
  } else {
    if opened.resume() is some(earlier) { output.text += reports.released(earlier) }
    if opened.pay(date) is some(made) { output.text += reports.released(made) }
  }

  output.text += left_out
  if output.text.is_empty() { output.text = reports.nothing_due }
}

fn open(path: Path, edit output: Output) -> Books {
  opened = books.open(path)
  if opened.was_recovered { output.recovered = opened.ledger.runs.size }
  opened
}

fn run_date(options: PayOptions) -> Date {
  date = options.date else return today()
  if options.dry_run { return date }

  now = today()
  if days_between(now, date) > max_days_ahead {
    fail Refusal { reason: "{date} is more than {max_days_ahead} days after today, {now}" }
  }

  date
}

fn today() -> Date { zone.local(system.time_zone()).to_local(Clock.now()).date }

// Returns the exit code.
fn print(output: Output) -> u8 {
  if output.recovered is some(number) {
    io.print_error("payrun: {run_name(number)} was interrupted, and is now finished")
  }

  if output.text.is_empty() { return 0 }
  io.write_stdout(output.text) catch e { return report("{e}") }
  0
}

fn report(problem: Str) -> u8 { io.report(1, "payrun: {system.unquoted_line(problem)}") }

fn main() -> u8 {
  options = cli.read<Options>("payrun") catch e { return cli.report(e) }
  var output = Output {}
  run(options.books.path(), options.command, edit output) catch e {
    _ = print(output)
    return report("{e}")
  }

  print(output)
}

// # What every command's steps keep to
// These are grouped by the rules in NOTES.md that they serve. A claim on the whole program has to
// be in main's own file. Those that depend on which command was given are in `run`.

// ## All the rules: there's no other way to change a file

// Apart from making the books, only these steps change any file.
claim never uses files except [
  files.read,
  io.Folder.open_to_edit,
  io.Folder.lock,
  io.Folder.sync,
  books.create,
  books.save_ledger,
  handoff.lock_outbox,
  handoff.stage,
  handoff.mend_notices,
  handoff.record_intent,
  handoff.leave_receipt,
  handoff.release,
  handoff.release_notices,
  handoff.finish,
  handoff.withdraw_intent,
  handoff.discard_staged_file,
  handoff.discard_staged_notices_and_ledger,
]

// ## Rules 1 and 2: each ledger on disk follows from the one before

// This is the ledger on disk: the one that was read, or the intent once that has replaced it.
spec fn is_current(ledger: Ledger) -> Bool {
  if handoff.finish called {
    last books.read_intent returned intent and ledger == intent
  } else {
    last books.read_ledger returned saved and identical(saved, ledger)
  }
}

// A run is only ever made from the ledger on disk.
claim before Ledger.make_run(was, _) { is_current(was) }

// The ledger that's staged is the one that made the staged run, as that run left it.
claim before handoff.stage(_, staged_run, staged_ledger) {
  last Ledger.make_run(next, _) returned made
    and identical(made, staged_run)
    and identical(next, staged_ledger)
}

// A command stages one run at most, and never over an intent that's unfinished.
claim before handoff.stage(_, _, _) {
  handoff.stage never called
    and books.save_ledger never called
    and (last handoff.has_intent returned false or handoff.finish returned _)
}

// The intent on disk is the ledger that the latest run left, and that run has this number.
spec fn is_intended(number: Int) -> Bool {
  last Ledger.make_run(next, _) returned made
    and made.number == number
    and (last handoff.stage(_, _, staged) returned _ and identical(staged, next)
      or (handoff.stage never called and last books.read_intent returned intent and next == intent))
}

// An intent becomes the ledger only if it's what its run leaves.
claim before handoff.finish(_) {
  last Ledger.make_run returned made and is_intended(made.number)
}

// The ledger isn't saved while there's an intent, which would replace it, or along with a run.
claim before books.save_ledger(_, _) {
  handoff.stage never called
    and books.save_ledger never called
    and (last handoff.has_intent returned false or handoff.finish returned _)
}

spec fn edits_clears_or_joins(was: Ledger, now: Ledger) -> Bool {
  ledger.only_edits(was, now) or ledger.only_clears(was, now) or any from: Text {
    any into: Text { ledger.is_join(was, now, from, into) }
  }
}

// Saving it never alters a settled invoice, except to mark it as cleared. Nor does it give back
// used credit, or add or forget a run.
claim before books.save_ledger(_, now) {
  if handoff.finish called {
    last Ledger.make_run(was, _) returned _ and edits_clears_or_joins(was, now)
  } else {
    last books.read_ledger returned was and edits_clears_or_joins(was, now)
  }
}

// ## Rule 1: no run is released twice

// No file is released over an earlier one, or while its staged name could go missing unnoticed.
claim before handoff.release(_, number) { handoff.check_destinations(_, number) returned _ }

// The intent of a released run is never withdrawn, since its invoices would be paid again.
claim before handoff.withdraw_intent(_, number) {
  last handoff.is_staged(_, number) returned true and handoff.release never called
}

// ## Rules 4 and 6: a file is released only with its run's intent, notices and receipt

// No command records an intent before its run is staged.
claim before handoff.record_intent(_) { last handoff.stage returned _ }

// No file is released without an intent, from this command or from one that was interrupted.
claim before handoff.release(_, number) {
  (handoff.record_intent returned _
      and any handoff.stage(_, made, _) returned _ { made.number == number })
    or (handoff.has_intent returned true and handoff.is_staged(_, number) returned true)
}

// All of the latest run's notices have been staged or mended, by this command.
spec fn has_staged_notices() -> Bool {
  last Ledger.make_run returned made
    and ((last handoff.stage(_, staged, _) returned _ and identical(staged, made))
      or (last handoff.mend_notices(_, mended) returned _ and identical(mended, made)))
}

// Even after a crash, a file or notices are released only if the intent records that run, and its
// notices are ready.
claim before handoff.release(_, number) { is_intended(number) and has_staged_notices() }
claim before handoff.release_notices(_, number) { is_intended(number) and has_staged_notices() }

// A file that an earlier command staged is released only if it was read, and found to be that
// run's.
claim before handoff.release(_, number) {
  handoff.stage returned _
    or (last Ledger.make_run returned made and any io.Folder.read_text(_, path, _) returned text {
      path == handoff.staged_file(number) and documents.payment_file(made) == text
    })
}

spec fn is_latest_run(given: Run) -> Bool {
  last Ledger.make_run returned made and identical(made, given)
}

// No file is released without the receipt that recovery will look for, and a receipt is left only
// for the run that's intended.
claim before handoff.release(_, number) {
  last handoff.leave_receipt(_, given) returned _ and given.number == number
}

claim before handoff.leave_receipt(_, given) { is_latest_run(given) and is_intended(given.number) }

// ## Rule 6: a run counts as released only if its file was

// Recovery looks for the receipt of the run that it has worked out from the ledger.
claim before handoff.check_receipt_once_gone(_, given) { is_latest_run(given) }

// The run's file was released, or found gone from the folder that has its receipt, or the run pays
// nobody.
spec fn has_gone(number: Int) -> Bool {
  handoff.release(_, number) returned _
    or (handoff.is_staged(_, number) returned false
      and last handoff.check_receipt_once_gone(_, given) returned _
      and given.number == number)
    or (last Ledger.make_run returned made and made.number == number and made.total <= 0)
}

// No notice appears before the run's file has gone.
claim before handoff.release_notices(_, number) { has_gone(number) }

// No invoice is listed as settled before the run's file has gone and its notices have appeared.
claim before handoff.finish(_) {
  (last handoff.release_notices(_, number) returned _ and has_gone(number))
    or (last handoff.has_released_notices(_, number) returned true and has_gone(number))
}

spec fn has_no_intent() -> Bool {
  handoff.record_intent never called
    and (last handoff.has_intent returned false or handoff.withdraw_intent returned _)
}

// Nothing that's staged is discarded while there's an intent, since it would look released.
claim before handoff.discard_staged_file(_, _) { has_no_intent() }
claim before handoff.discard_staged_notices_and_ledger(_, _) { has_no_intent() }

// No command stages a file, looks for it or discards it before it has locked the outbox.
claim before handoff.stage(_, _, _) { handoff.lock_outbox returned _ }
claim before handoff.is_staged(_, _) { handoff.lock_outbox returned _ }
claim before handoff.discard_staged_file(_, _) { handoff.lock_outbox returned _ }

// ## Rule 7: the outbox is the right one

// Of the runs before run `next`, this is the latest that released a file.
spec fn is_latest_file(ledger: Ledger, number: Int, next: Int) -> Bool {
  1 <= number < next <= ledger.runs.size
    and ledger.runs[number - 1].total > 0
    and every later in number + 1..next { ledger.runs[later - 1].total <= 0 }
}

// A new run is staged only in the outbox that the last file went to.
claim before handoff.stage(_, made, next) {
  every number in 1..made.number {
    if is_latest_file(next, number, made.number) {
      io.Folder.exists(_, handoff.receipt(number)) returned true
    }
  }
}

// ## Rule 8: a near spelling doesn't take a stop

// No stop lands on an empty account while a near spelling has the entries.
claim before Ledger.set_stopped(was, supplier, is_stopped) {
  if is_stopped { not stops.is_misspelling(was, was.key_of(supplier)) }
}

// ## Rule 9: a run isn't dated too far ahead

spec fn is_in_reach(date: Date) -> Bool {
  last today returned now and date.day_number() <= now.day_number() + 31
}

// No new run is dated more than 31 days ahead.
claim before handoff.stage(_, made, _) { is_in_reach(made.date) }
