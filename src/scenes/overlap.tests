// What other books may do in the same outbox, and the rule that has to hold whatever they do.
import io
import server/scenarios { read_file, remove_file, run_command }
import /src/helpers {
  by_hand, collect, copy_books, files_in, interrupt, most_operations, on_other_books, payrun,
  refusal, undo_release,
}
import ./january {
  check_agreement, january_file, pay_january, reject_one, stage_without_release, with_books,
}

// They're a copy of January's. With less in it, their run has the same number and another file.
type Meddling = look | start_again | pay_the_same | pay_less | stage_the_same | stage_less

// Any of these commands may be refused.
fn meddle(meddling: Meddling) {
  if meddling is :start_again {
    by_hand(() => io.remove_tree("other"))
    by_hand(() => io.make_folders("other"))
    _ = on_other_books("init")
  }

  _ = on_other_books("status")
  if meddling is :look | :start_again { return }
  if meddling is :pay_less | :stage_less {
    for command in ["cancel", reject_one] { _ = on_other_books(command) }
  }

  before = read_file("other/ledger.json") else panic("there's a ledger")
  paid = on_other_books(pay_january)
  if meddling is :stage_the_same | :stage_less and paid.stdout.starts_with("released") {
    undo_release("other", "run-000001", before)
  }
}

// Checks that each set of books counts its run as released, or has notices, only if the collector
// has that run's file. That has to hold after both have tried to pay again, too.
fn check_both() {
  var files = List<Text>()
  for command in ["status", pay_january] {
    _ = run_command("books {command}")
    _ = on_other_books(command)
    files += collect()
    expect files.size <= 1  // They have the same invoices.

    (ours, theirs) = (run_command("books status"), on_other_books("status"))
    for (folder, status) in [("books", ours), ("other", theirs)] {
      total = status.stdout.cut_text("released, ").1
      if total is some(amount) { expect files.any(file => file.ends_with(",{amount}")) }
      notice = read_file("{folder}/notices/run-000001/000001-0001-acme.txt")
      expect (notice is none) == (total is none)
    }

    // Nor is a file that was released forgotten.
    expect (ours.stdout + theirs.stdout).contains("released, ") == (files.size == 1)
  }
}

// The other books are a copy from before the run, or from that moment.
fn check_overlap_with_run(is_killed: Bool) {
  with_books(() => {
    copy_books()
    meddling = each(Meddling.all)
    is_fresh = each(false, true)
    was_paused = interrupt(pay_january, each(1..=most_operations), process => {
      if is_killed { process.signal(:kill) }
      if is_fresh { copy_books() }
      meddle(meddling)
    })

    if was_paused { check_both() }
  })
}

// What a crash leaves. In the last case, other books have cleared the staged file away since.
type Leftover = with_receipt | without_receipt | without_intent | without_file

test "a copy of the books leaves a staged file and its receipt, and is refused" with scenarios {
  with_books(() => {
    copy_books()
    stage_without_release()
    staged = files_in("outbox")
    ran = on_other_books(each("status", "invoices", "add january.csv", "cancel", pay_january))
    expect ran.exit_code == 1 and ran.stdout == "" and ran.stderr.contains(".run-000001.staged")
    expect files_in("outbox") == staged
    expect payrun("status") == "run-000001 2027-01-07 staged, not released\n"

    _ = payrun(pay_january)
    expect collect() == [january_file] and on_other_books("status").stdout == "no runs yet\n"
  })
}

test "a backup that stands in for the books leaves their staged run alone" with scenarios {
  with_books(() => {
    stage_without_release()
    staged = files_in("outbox") + files_in("notices")
    by_hand(() => io.rename("books/intent.json", "aside.json"))
    expect refusal("status").contains(".run-000001.staged")
    expect files_in("outbox") + files_in("notices") == staged

    if each(true, false) {
      by_hand(() => io.rename("aside.json", "books/intent.json"))
      expect payrun("status") == "run-000001 2027-01-07 staged, not released\n"
    } else {
      remove_file("books/outbox/.run-000001.receipt")  // The way out, if the intent is lost.
      expect payrun("status") == "no runs yet\n" and files_in("outbox").is_empty()
    }

    _ = payrun(pay_january)
    expect collect() == [january_file]
  })
}

test "a copy's status at any step of a run doesn't stop its file" with scenarios {
  set_time_limit(120s)
  with_books(() => {
    copy_books()
    _ = interrupt(pay_january, each(1..=most_operations), _ => {
      is_staged = read_file("books/outbox/.run-000001.staged") is not none
      ran = on_other_books("status")
      expect ran.exit_code == if is_staged { 1 } else { 0 }
      expect ran.stderr.contains(".run-000001.staged") == is_staged
    })

    expect collect() == [january_file]
    check_agreement([january_file])
  })
}

test "other books' file doesn't pass for ours, and there's a way out" with scenarios {
  with_books(() => {
    copy_books()
    stage_without_release()
    remove_file("books/outbox/.run-000001.receipt")  // The crash came just before it.
    meddle(:stage_less)
    staged = files_in("outbox")
    for command in ["status", "cancel", pay_january] {
      expect refusal(command).contains("no record of books/outbox/.run-000001.staged")
    }

    expect files_in("outbox") == staged
    if each(true, false) {
      expect on_other_books(pay_january).stdout.starts_with("released run-000001: 70.05 ")
      expect refusal("status").ends_with(".run-000001.receipt is for other books' file")
      remove_file("books/intent.json")
      expect refusal(pay_january).ends_with("may be an old copy")
    } else {
      expect on_other_books("cancel").stdout == "canceled run-000001\n"
      expect refusal("status").contains("has gone with no receipt")
      remove_file("books/intent.json")
      _ = payrun(pay_january)
      expect collect() == [january_file]
    }
  })
}

test "whatever other books do during a run, only a released file counts as paid" with scenarios {
  set_time_limit(240s)
  check_overlap_with_run(is_killed: false)
}

test "whatever other books do after a crash, only a released file counts as paid" with scenarios {
  set_time_limit(240s)
  check_overlap_with_run(is_killed: true)
}

test "whatever other books do during a recovery, only a released file counts as paid"
    with scenarios {
  set_time_limit(240s)
  with_books(() => {
    copy_books()
    stage_without_release()
    leftover = each(Leftover.all)
    if leftover is :with_receipt {
      copy_books()
    } else {
      remove_file("books/outbox/.run-000001.receipt")
    }

    if leftover is :without_intent { remove_file("books/intent.json") }
    if leftover is :without_file { remove_file("books/outbox/.run-000001.staged") }

    meddling = each(Meddling.pay_the_same, Meddling.stage_the_same, Meddling.stage_less)
    operation = each(1..=60)
    was_paused = interrupt("cancel", operation, _ => meddle(meddling))
    if operation == 60 { expect not was_paused }
    if was_paused { check_both() }
  })
}
