// An outbox that's unmounted, wiped or replaced, and a collector that takes hidden files.
import io
import server/scenarios { remove_file, run_command, write_file }
import /src/helpers {
  by_hand, collect, files_in, header, interrupt, most_operations, payrun, read_ledger, refusal,
}
import /src/main { with_empty_books }
import ./january { check_agreement, january_file, pay_january, stage_without_release, with_books }

// `init` leaves a marker in the folder that the outbox is later mounted over.
fn while_unmounted(scene: fn()) {
  by_hand(() => {
    io.rename("books/outbox", "mounted")
    io.make_folders("books/outbox")
    io.copy_file("mounted/.payrun", "books/outbox/.payrun")
  })

  scene()
  by_hand(() => {
    io.remove_tree("books/outbox")
    io.rename("mounted", "books/outbox")
  })
}

// Adds an invoice for the run with this number, and a credit that covers it unless it's to be paid.
fn add_for_run(run: Int, has_file: Bool) {
  var rows = "{header}invoice,Cog,{run},2027-01-01,2027-01-01,{run}\n"
  if not has_file { rows += "credit,Cog,{run},2027-01-01,,{run}\n" }
  write_file("more.csv", rows)
  _ = payrun("add more.csv")
}

// What a command may find in the outbox's place: nothing, an empty folder, or the outbox as it was
// before the run.
type StandIn = nothing | empty | earlier

test "a staged run isn't released while the marker is missing" with scenarios {
  with_books(() => {
    stage_without_release()
    remove_file("books/outbox/.payrun")
    expect refusal(pay_january).contains(".payrun has gone")
    check_agreement(collect())
  })
}

test "nothing is staged for a collector that takes hidden files" with scenarios {
  with_books(() => {
    remove_file("books/outbox/.payrun")
    expect refusal(pay_january).contains(".payrun has gone")
    expect files_in("outbox").is_empty()
  })
}

test "an outbox that's been wiped isn't taken for a release" with scenarios {
  with_books(() => {
    stage_without_release()
    remove_file("books/outbox/.payrun")
    remove_file("books/outbox/.run-000001.staged")
    expect refusal("status").contains(".payrun has gone")
  })
}

test "an outbox that isn't mounted after a crash isn't taken for a release" with scenarios {
  with_books(() => {
    stage_without_release()
    while_unmounted(() => expect refusal("status").contains("isn't mounted"))

    expect payrun("status") == "run-000001 2027-01-07 staged, not released\n"
    _ = payrun(pay_january)
    expect collect() == [january_file]
  })
}

test "a run isn't started in the folder beneath the outbox's mount" with scenarios {
  with_books(() => {
    _ = payrun(pay_january)
    before = read_ledger()
    while_unmounted(() => {
      expect refusal("pay").contains("books/outbox/.run-000001.receipt")
      expect read_ledger() == before and files_in("outbox").is_empty()
      expect files_in("notices").size == 2

      expect payrun(pay_january) == "nothing is due\n"
      expect payrun("pay --dry-run").ends_with(" 7.00\n")
    })

    expect payrun("pay") == "released run-000002: 7.00 in 1 payment, 1 notice\n"
    expect collect().size == 2
  })
}

test "a run starts exactly if the last file's receipt is there, whatever else is" with scenarios {
  set_time_limit(120s)
  with_empty_books(() => {
    earlier_runs = each(0..=3)
    var receipts = List<Text>()
    for run in 1..=earlier_runs {
      has_file = each(true, false)
      add_for_run(run, has_file)
      _ = payrun("pay")
      if has_file { receipts.push("books/outbox/.run-00000{run}.receipt") }
    }

    lost = receipts.filter(_ => each(true, false))
    for path in lost { remove_file(path) }
    add_for_run(earlier_runs + 1, has_file: each(true, false))

    if receipts.last() is some(latest) and lost.has(latest) {
      before = (read_ledger(), files_in("outbox"), files_in("notices"))
      expect refusal("pay").contains(latest)
      expect (read_ledger(), files_in("outbox"), files_in("notices")) == before
      write_file(latest, "")  // Books from before receipts are given it by hand.
    }

    expect payrun("pay").contains("run-00000{earlier_runs + 1}")
  })
}

test "an interrupted run is finished without the receipt of the file before it" with scenarios {
  with_books(() => {
    _ = payrun(pay_january)
    stage_without_release("pay", "run-000002")
    remove_file("books/outbox/.run-000001.receipt")
    if each(false, true) {
      by_hand(() => io.rename("books/outbox/.run-000002.staged", "books/outbox/run-000002.csv"))
    }

    expect run_command("books pay").exit_code == 0
    expect payrun("status").ends_with("run-000002 2027-03-01 released, 7.00\n")
    expect collect().size == 2
  })
}

test "wherever a run is killed, no other folder can answer for its outbox" with scenarios {
  set_time_limit(120s)
  with_books(() => {
    stand_in = each(StandIn.all)
    by_hand(() => if stand_in is not :nothing {
      io.make_folders("stand-in")
      if stand_in is :earlier { io.copy_file("books/outbox/.payrun", "stand-in/.payrun") }
    })

    _ = interrupt(pay_january, each(1..=most_operations), process => process.signal(:kill))
    by_hand(() => {
      io.rename("books/outbox", "real")
      if stand_in is not :nothing { io.rename("stand-in", "books/outbox") }
    })

    _ = run_command("books status")
    by_hand(() => {
      io.remove_tree("books/outbox")
      io.rename("real", "books/outbox")
    })

    collected = collect()
    check_agreement(collected)
    _ = payrun(pay_january)
    expect collected + collect() == [january_file]
  })
}
