// What other books may do in the same outbox, and the rule that has to hold whatever they do.
import io
import server/scenarios { read_file, run_command }
import ./helpers { by_hand, collect, on_other_books, undo_release }
import ./scenes/january { pay_january, reject_one }

// They're a copy of January's. With less in it, their run has the same number and another file.
pub type Meddling = look | start_again | pay_the_same | pay_less | stage_the_same | stage_less

// Any of these commands may be refused.
pub fn meddle(meddling: Meddling) {
  if meddling is :start_again {
    by_hand(() => io.remove_tree("other"))
    by_hand(() => io.make_folders("other"))
    _ = on_other_books("init")
  }

  _ = on_other_books("status")
  if meddling is :look | :start_again { return }
  if meddling is :pay_less | :stage_less {
    for command in ["cancel", reject_one] { _ = on_other_books(command) }
  }

  before = read_file("other/ledger.json") else panic("there's a ledger")
  paid = on_other_books(pay_january)
  if meddling is :stage_the_same | :stage_less and paid.stdout.starts_with("released") {
    undo_release("other", "run-000001", before)
  }
}

// Checks that each set of books counts its run as released, or has notices, only if the collector
// has that run's file. That has to hold after both have tried to pay again, too.
pub fn check_both() {
  var files = List<Text>()
  for command in ["status", pay_january] {
    _ = run_command("books {command}")
    _ = on_other_books(command)
    files += collect()
    expect files.size <= 1  // They have the same invoices.

    (ours, theirs) = (run_command("books status"), on_other_books("status"))
    for (folder, status) in [("books", ours), ("other", theirs)] {
      total = status.stdout.cut_text("released, ").1
      if total is some(amount) { expect files.any(file => file.ends_with(",{amount}")) }
      notice = read_file("{folder}/notices/run-000001/000001-0001-acme.txt")
      expect (notice is none) == (total is none)
    }

    // Nor is a file that was released forgotten.
    expect (ours.stdout + theirs.stdout).contains("released, ") == (files.size == 1)
  }
}
