// Kills, power cuts and disk errors during a run, and what the next command makes of them.
import server/scenarios {
  CommandResult, check_all_or_nothing, move_clock, power_loss, read_file, remove_file, run_command,
  write_file,
}
import /src/helpers {
  add, collect, files_in, header, interrupt, lists, most_operations, payrun, read_ledger, refusal,
}
import /src/main { with_empty_books }
import ./january {
  check_agreement, january_file, january_receipt, pay_january, release_without_finish,
  stage_without_release, with_books,
}

fn check_release_under_faults() {
  simulate(() => _ = run_command("books {pay_january}"))

  var collected = collect()
  check_agreement(collected)
  power_loss()
  check_agreement(collected)

  _ = payrun(pay_january)
  collected += collect()
  expect collected.size == 1
  check_agreement(collected)
}

// Has the intent say that its run's invoices are still open. Returns what it said before.
fn edit_intent() -> Text {
  intent = read_file("books/intent.json") else panic("there's an intent")
  write_file("books/intent.json", intent.replace(`{"settled":1}`, `"open"`))
  intent
}

test "whatever fails, a run that pays nobody is made whole or not at all" with scenarios {
  set_time_limit(120s)
  with_books(() => {
    write_file("more.csv", "{header}credit,Acme,C-2,2027-01-06,,500\n")
    _ = payrun("add more.csv")
    check_all_or_nothing("books {pay_january}", reads: lists)
  })
}

test "whatever fails, a run is made whole or not at all" with scenarios {
  set_time_limit(120s)
  with_books(() => check_all_or_nothing("books {pay_january}", reads: lists))
}

test "whatever fails, the books agree with the collector, which gets the file once" with scenarios {
  with_books(check_release_under_faults)
}

test "a run is killed at each step, and the power fails after the recovery" with scenarios {
  with_books(() => {
    operation = each(1..=most_operations)
    was_killed = interrupt(pay_january, operation, process => process.signal(:kill))
    if operation == most_operations { expect not was_killed }  // So no operation was left out.

    // Nothing but the recovery itself syncs what the killed run left.
    was_released = run_command("books status").stdout.contains("released, 120.05")
    power_loss()
    collected = collect()
    expect was_released == (collected.size == 1)
    check_agreement(collected)
  })
}

test "a staged run is given its receipt if it was interrupted before that" with scenarios {
  with_books(() => {
    stage_without_release()
    remove_file("books/outbox/.run-000001.receipt")
    check_release_under_faults()
    expect read_file("books/outbox/.run-000001.receipt") == january_receipt
  })
}

test "a receipt that a crash left unfinished is written again" with scenarios {
  with_books(() => {
    stage_without_release()
    write_file("books/outbox/.run-000001.receipt", each("", "0cd6", "\u{0}".repeat(65)))
    _ = payrun(pay_january)
    expect files_in("outbox").filter_map(read_file) == [january_receipt, january_file]
  })
}

test "only pay releases a staged run, with its own date, and then goes on" with scenarios {
  with_books(() => {
    stage_without_release()
    expect payrun("status") == "run-000001 2027-01-07 staged, not released\n"
    expect refusal("add january.csv") == "run-000001 is staged, so first pay it or cancel it"
    check_agreement(collect())

    expect payrun("pay --date 2027-02-04").lines().size == 2
    [first, second] = collect() else panic("there are two files")
    expect first == january_file and second.ends_with("total,run-000002,2027-02-04,,,7.00\n")
  })
}

test "the run that follows a staged one may be covered by credits" with scenarios {
  with_empty_books(() => {
    _ = add("""
      invoice,Acme,A-1,2026-12-01,2026-12-05,100.00
      invoice,Bolt,B-1,2026-12-02,2026-12-20,40.00
      credit,Bolt,K-1,2026-12-03,,65.00
      """)
    stage_without_release("pay --date 2026-12-10")
    expect payrun("pay --date 2026-12-20") == """
      released run-000001: 100.00 in 1 payment, 1 notice
      settled run-000002 by credits alone: no file, 1 notice

      """
  })
}

test "a date that's too far ahead leaves an interrupted run as it is" with scenarios {
  with_books(() => {
    if each(false, true) { release_without_finish() } else { stage_without_release() }
    before = (read_ledger(), files_in("outbox"), files_in("notices"))
    expect refusal("pay --date 2072-01-07").contains("31 days")
    expect (read_ledger(), files_in("outbox"), files_in("notices")) == before
  })
}

test "a staged run keeps its own date, however far ahead that is" with scenarios {
  with_books(() => {
    stage_without_release("pay --date 2027-03-30")
    move_clock(-60 * scenarios.day)
    expect payrun("pay") == "released run-000001: 127.05 in 1 payment, 2 notices\n"
    expect payrun("status") == "run-000001 2027-03-30 released, 127.05\n"
  })
}

test "a staged run's release is reported, even if the next run is refused" with scenarios {
  with_books(() => {
    write_file("more.csv", "{header}invoice,Cog,1,2027-01-01,2027-02-01,92233720368547758.07\n")
    _ = payrun("add more.csv")
    stage_without_release()
    expect run_command("books pay --date 2027-02-04") == CommandResult {
      exit_code: 1,
      stdout: "released run-000001: 120.05 in 1 payment, 2 notices\n",
      stderr: "payrun: the invoices that are due add up to more than can be counted\n",
    }
  })
}

test "a staged run can be canceled, and a released one can't" with scenarios {
  with_books(() => {
    stage_without_release()
    expect payrun("cancel") == "canceled run-000001\n"
    expect files_in("outbox").is_empty() and files_in("notices").is_empty()
    check_agreement([])

    _ = payrun(pay_january)
    expect refusal("cancel").starts_with("no run is staged")
    check_agreement(collect())
  })
}

test "whatever fails, a canceled run never looks released" with scenarios {
  with_books(() => {
    stage_without_release()
    simulate(() => _ = run_command("books cancel"))

    check_agreement([])
    power_loss()
    check_agreement([])

    _ = payrun(pay_january)
    expect collect() == [january_file]
  })
}

test "whatever fails, a staged run is released once" with scenarios {
  with_books(() => {
    stage_without_release()
    check_release_under_faults()
  })
}

test "a staged file that's been edited isn't released" with scenarios {
  with_books(() => {
    stage_without_release()
    write_file("books/outbox/.run-000001.staged", january_file.replace("120.05", "920.05"))
    expect refusal(pay_january).contains("no longer matches the ledger")
    check_agreement(collect())
  })
}

test "an intent that's been edited since the release doesn't become the ledger" with scenarios {
  with_books(() => {
    release_without_finish()
    collected = collect()
    intent = edit_intent()
    expect refusal(pay_january).ends_with("intent.json no longer matches the ledger")
    expect refusal("cancel").starts_with("run-000001 was released, but ")

    write_file("books/intent.json", intent)
    check_agreement(collected + collect())
  })
}

test "a staged run whose intent has been edited isn't released" with scenarios {
  with_books(() => {
    stage_without_release()
    _ = edit_intent()
    expect refusal(pay_january).contains("no longer matches the ledger")
    check_agreement(collect())

    _ = payrun("cancel")
    _ = payrun(pay_january)
    expect collect() == [january_file]
  })
}

test "an intent has to be just one run ahead of the ledger" with scenarios {
  with_books(() => {
    unpaid = read_ledger()
    _ = payrun(pay_january)
    paid_once = read_ledger()
    _ = payrun("pay --date 2027-02-04")
    paid_twice = read_ledger()
    expect collect().size == 2

    (ledger, intent) = each((unpaid, paid_twice), (paid_once, paid_once), (paid_twice, paid_once))
    write_file("books/ledger.json", ledger)
    write_file("books/intent.json", intent)
    expect refusal(each("status", "cancel", "pay")).ends_with("doesn't follow from the ledger")
    expect read_ledger() == ledger and collect().is_empty()
  })
}

test "a staged run holds up every change and dry run" with scenarios {
  with_books(() => {
    stage_without_release()
    command = each(
      "approve Acme a1",
      "reject Acme A-1",
      "remove Acme A-1",
      "stop Acme",
      "allow Acme",
      "join Bolt Acme",
      "join Zed Acme --dry-run",
      "pay --dry-run",
      "clear 2027-01-01",
      "clear 2027-01-01 --dry-run",
    )
    expect refusal(command) == "run-000001 is staged, so first pay it or cancel it"
  })
}

test "books aren't started over a run whose ledger has been lost" with scenarios {
  with_books(() => {
    stage_without_release()
    remove_file("books/ledger.json")
    expect refusal("init").ends_with("already exists")
    expect read_file("books/ledger.json") is none
  })
}
