// These tests run the real main on a simulated machine.
import io
import tasks
import server/scenarios {
  CommandResult, check_all_or_nothing, check_concurrent, move_clock, power_loss, read_file,
  remove_file, run_command, write_file,
}
import ./helpers {
  add, by_hand, collect, copy_books, files_in, header, interrupt, lists, most_operations,
  on_other_books, payrun, read_ledger, refusal,
}
import ./scenes/earlier_builds { join_acme, ledger_to_join, with_books_to_clear, with_saved_books }
import ./scenes/january {
  check_agreement, january, january_file, january_notices, january_receipt, pay_january, recovered,
  release_without_finish, stage_without_release, with_books,
}
import ./drawn
import ./overlap { Meddling }

pub fn with_empty_books(scene: fn()) {
  scenarios.run(main, autostart: false, files: [("january.csv", january)], () => {
    _ = payrun("init")
    scene()
  })
}

test "whatever fails, a run that pays nobody is made whole or not at all" with scenarios {
  set_time_limit(120s)
  with_books(() => {
    write_file("more.csv", "{header}credit,Acme,C-2,2027-01-06,,500\n")
    _ = payrun("add more.csv")
    check_all_or_nothing("books {pay_january}", reads: lists)
  })
}

test "an old copy of the ledger doesn't pay again" with scenarios {
  with_books(() => {
    backup = read_ledger()
    _ = payrun(pay_january)
    remove_file("books/outbox/run-000001.csv")
    write_file("books/ledger.json", backup)
    expect refusal(pay_january).contains("may be an old copy")
  })
}

test "an old copy of the ledger doesn't pay again once the notices have gone too" with scenarios {
  with_books(() => {
    backup = read_ledger()
    _ = payrun(pay_january)
    expect collect() == [january_file]
    by_hand(() => io.remove_tree("books/notices/run-000001"))
    write_file("books/ledger.json", backup)
    expect refusal(pay_january).contains("may be an old copy")
  })
}

// All that can be left to show that there were runs. An earlier build left no receipts.
type Trace = receipts | latest_file | latest_notices

fn leave_only(trace: Trace, latest: Str) {
  by_hand(() => {
    for name in io.list_names("books/outbox") {
      is_kept = name == ".payrun"
        or (trace is :receipts and name.ends_with(".receipt"))
        or (trace is :latest_file and name == "{latest}.csv")
      if not is_kept { io.remove("books/outbox/{name}") }
    }

    for name in io.list_names("books/notices") {
      if trace is not :latest_notices or name != latest { io.remove_tree("books/notices/{name}") }
    }
  })
}

test "no earlier ledger releases a file, while any trace of a later one is left" with scenarios {
  with_empty_books(() => {
    // The credit covers the first invoice, so the first run has no file.
    write_file(
      "days.csv",
      """
        {header}credit,Cog,C,2027-01-01,,15
        invoice,Cog,1,2027-01-01,2027-01-01,10
        invoice,Cog,2,2027-01-02,2027-01-02,20
        invoice,Cog,3,2027-01-03,2027-01-03,30
        """,
    )
    _ = payrun("add days.csv")
    var backups = List<Text>()
    for day in 1..=3 {
      backups.push(read_ledger())
      _ = payrun("pay --date 2027-01-0{day}")
    }

    leave_only(each(Trace.all), "run-000003")
    if backups.get(each(0..=backups.size)) is some(backup) {
      write_file("books/ledger.json", backup)
    } else {
      remove_file("books/ledger.json")
      _ = payrun("init")
      _ = payrun("add days.csv")
    }

    before = files_in("outbox") + files_in("notices")
    expect refusal(pay_january).ends_with("isn't in the ledger, which may be an old copy")
    expect files_in("outbox") + files_in("notices") == before
  })
}

test "whatever fails, a run is made whole or not at all" with scenarios {
  set_time_limit(120s)
  with_books(() => check_all_or_nothing("books {pay_january}", reads: lists))
}

fn check_release_under_faults() {
  simulate(() => _ = run_command("books {pay_january}"))

  var collected = collect()
  check_agreement(collected)
  power_loss()
  check_agreement(collected)

  _ = payrun(pay_january)
  collected += collect()
  expect collected.size == 1
  check_agreement(collected)
}

test "whatever fails, the books agree with the collector, which gets the file once" with scenarios {
  with_books(check_release_under_faults)
}

test "a run is killed at each step, and the power fails after the recovery" with scenarios {
  with_books(() => {
    operation = each(1..=most_operations)
    was_killed = interrupt(pay_january, operation, process => process.signal(:kill))
    if operation == most_operations { expect not was_killed }  // So no operation was left out.

    // Nothing but the recovery itself syncs what the killed run left.
    was_released = run_command("books status").stdout.contains("released, 120.05")
    power_loss()
    collected = collect()
    expect was_released == (collected.size == 1)
    check_agreement(collected)
  })
}

test "a staged run is given its receipt if it was interrupted before that" with scenarios {
  with_books(() => {
    stage_without_release()
    remove_file("books/outbox/.run-000001.receipt")
    check_release_under_faults()
    expect read_file("books/outbox/.run-000001.receipt") == january_receipt
  })
}

test "a receipt that a crash left unfinished is written again" with scenarios {
  with_books(() => {
    stage_without_release()
    write_file("books/outbox/.run-000001.receipt", each("", "0cd6", "\u{0}".repeat(65)))
    _ = payrun(pay_january)
    expect files_in("outbox").filter_map(read_file) == [january_receipt, january_file]
  })
}

test "only pay releases a staged run, with its own date, and then goes on" with scenarios {
  with_books(() => {
    stage_without_release()
    expect payrun("status") == "run-000001 2027-01-07 staged, not released\n"
    expect refusal("add january.csv") == "run-000001 is staged, so first pay it or cancel it"
    check_agreement(collect())

    expect payrun("pay --date 2027-02-04").lines().size == 2
    [first, second] = collect() else panic("there are two files")
    expect first == january_file and second.ends_with("total,run-000002,2027-02-04,,,7.00\n")
  })
}

test "a date that's too far ahead leaves an interrupted run as it is" with scenarios {
  with_books(() => {
    if each(false, true) { release_without_finish() } else { stage_without_release() }
    before = (read_ledger(), files_in("outbox"), files_in("notices"))
    expect refusal("pay --date 2072-01-07").contains("31 days")
    expect (read_ledger(), files_in("outbox"), files_in("notices")) == before
  })
}

test "a staged run keeps its own date, however far ahead that is" with scenarios {
  with_books(() => {
    stage_without_release("pay --date 2027-03-30")
    move_clock(-60 * scenarios.day)
    expect payrun("pay") == "released run-000001: 127.05 in 1 payment, 2 notices\n"
    expect payrun("status") == "run-000001 2027-03-30 released, 127.05\n"
  })
}

test "a staged run's release is reported, even if the next run is refused" with scenarios {
  with_books(() => {
    write_file("more.csv", "{header}invoice,Cog,1,2027-01-01,2027-02-01,92233720368547758.07\n")
    _ = payrun("add more.csv")
    stage_without_release()
    expect run_command("books pay --date 2027-02-04") == CommandResult {
      exit_code: 1,
      stdout: "released run-000001: 120.05 in 1 payment, 2 notices\n",
      stderr: "payrun: the invoices that are due add up to more than can be counted\n",
    }
  })
}

test "a staged run can be canceled, and a released one can't" with scenarios {
  with_books(() => {
    stage_without_release()
    expect payrun("cancel") == "canceled run-000001\n"
    expect files_in("outbox").is_empty() and files_in("notices").is_empty()
    check_agreement([])

    _ = payrun(pay_january)
    expect refusal("cancel").starts_with("no run is staged")
    check_agreement(collect())
  })
}

test "whatever fails, a canceled run never looks released" with scenarios {
  with_books(() => {
    stage_without_release()
    simulate(() => _ = run_command("books cancel"))

    check_agreement([])
    power_loss()
    check_agreement([])

    _ = payrun(pay_january)
    expect collect() == [january_file]
  })
}

test "whatever fails, a staged run is released once" with scenarios {
  with_books(() => {
    stage_without_release()
    check_release_under_faults()
  })
}

test "a staged file that's been edited isn't released" with scenarios {
  with_books(() => {
    stage_without_release()
    write_file("books/outbox/.run-000001.staged", january_file.replace("120.05", "920.05"))
    expect refusal(pay_january).contains("no longer matches the ledger")
    check_agreement(collect())
  })
}

// What may be done to January's staged notices between a crash and the next command.
type Damage = one_deleted | all_deleted | folder_deleted | edited | not_text | not_file | stray

fn damage_notices(damage: Damage) {
  staged: Path = "books/notices/.run-000001.staged"
  acme: Path = "{staged}/000001-0001-acme.txt"
  by_hand(() => match damage {
    :one_deleted => io.remove(acme)
    :all_deleted => io.remove_tree(staged)
    :folder_deleted => io.remove_tree("books/notices")
    :edited => io.save(acme, january_notices[0].replace("120.05", "920.05"))
    :not_text => io.save(acme, [0xff])
    :not_file => {
      io.remove(acme)
      io.make_folders(acme)
    }
    :stray => io.save("{staged}/000001-0003-cog.txt", "Amount paid 5.00\n")
  })
}

test "a staged run's notices are mended before its file is released" with scenarios {
  with_books(() => {
    stage_without_release()
    damage_notices(each(Damage.all))
    expect payrun(pay_january) == "released run-000001: 120.05 in 1 payment, 2 notices\n"
    collected = collect()
    expect collected.size == 1
    check_agreement(collected)
  })
}

test "whatever fails, a run whose notices were deleted is released with them" with scenarios {
  set_time_limit(120s)
  with_books(() => {
    stage_without_release()
    damage_notices(:folder_deleted)
    simulate(() => _ = run_command("books {pay_january}"))

    // The power fails only after this, so it can't rely on what the first left unsynced.
    expect run_command("books {pay_january}").exit_code == 0
    power_loss()
    collected = collect()
    expect collected.size == 1
    check_agreement(collected)
  })
}

test "a released run's notices are mended before they appear" with scenarios {
  with_books(() => {
    release_without_finish()
    collected = collect()
    damage_notices(each(Damage.all))
    expect run_command("books status")
      == CommandResult { stdout: "run-000001 2027-01-07 released, 120.05\n", stderr: recovered }
    check_agreement(collected)
  })
}

test "whatever fails, a released run gets back its deleted notices" with scenarios {
  set_time_limit(120s)
  with_books(() => {
    release_without_finish()
    collected = collect()
    damage_notices(:folder_deleted)
    simulate(() => _ = run_command("books status"))

    expect run_command("books status").exit_code == 0
    power_loss()
    check_agreement(collected)
  })
}

test "notices that have appeared aren't written again" with scenarios {
  with_books(() => {
    release_without_finish()
    by_hand(() => io.rename("books/notices/.run-000001.staged", "books/notices/run-000001"))
    remove_file("books/notices/run-000001/000001-0001-acme.txt")  // It's been sent.
    expect run_command("books status").stderr == recovered
    expect files_in("notices") == ["books/notices/run-000001/000001-0002-bolt.txt"]
  })
}

test "an empty folder isn't taken for the notices" with scenarios {
  with_books(() => {
    release_without_finish()
    damage_notices(:one_deleted)
    by_hand(() => io.make_folders("books/notices/run-000001"))
    check_agreement(collect())
  })
}

// Has the intent say that its run's invoices are still open. Returns what it said before.
fn edit_intent() -> Text {
  intent = read_file("books/intent.json") else panic("there's an intent")
  write_file("books/intent.json", intent.replace(`{"settled":1}`, `"open"`))
  intent
}

test "an intent that's been edited since the release doesn't become the ledger" with scenarios {
  with_books(() => {
    release_without_finish()
    collected = collect()
    intent = edit_intent()
    expect refusal(pay_january).ends_with("intent.json no longer matches the ledger")
    expect refusal("cancel").starts_with("run-000001 was released, but ")

    write_file("books/intent.json", intent)
    check_agreement(collected + collect())
  })
}

test "a staged run whose intent has been edited isn't released" with scenarios {
  with_books(() => {
    stage_without_release()
    _ = edit_intent()
    expect refusal(pay_january).contains("no longer matches the ledger")
    check_agreement(collect())

    _ = payrun("cancel")
    _ = payrun(pay_january)
    expect collect() == [january_file]
  })
}

test "an intent has to be just one run ahead of the ledger" with scenarios {
  with_books(() => {
    unpaid = read_ledger()
    _ = payrun(pay_january)
    paid_once = read_ledger()
    _ = payrun("pay --date 2027-02-04")
    paid_twice = read_ledger()
    expect collect().size == 2

    (ledger, intent) = each((unpaid, paid_twice), (paid_once, paid_once), (paid_twice, paid_once))
    write_file("books/ledger.json", ledger)
    write_file("books/intent.json", intent)
    expect refusal(each("status", "cancel", "pay")).ends_with("doesn't follow from the ledger")
    expect read_ledger() == ledger and collect().is_empty()
  })
}

// Either of these shows that a run with this number has been released.
table Earlier | path: Str {
  file        | "books/outbox/run-000001.csv"
  notice      | "books/notices/run-000001/000001-0001-cog.txt"
}

test "neither a new run nor a staged one replaces an earlier file or its notices" with scenarios {
  with_books(() => {
    if each(false, true) { stage_without_release() }
    status = payrun("status")
    earlier = each(Earlier.all)
    write_file(earlier.path, "earlier")

    expect refusal(pay_january).ends_with("isn't in the ledger, which may be an old copy")
    expect read_file(earlier.path) == "earlier" and payrun("status") == status
    expect collect().all(file => file == "earlier")
  })
}

test "a staged run holds up every change and dry run" with scenarios {
  with_books(() => {
    stage_without_release()
    command = each(
      "approve Acme a1",
      "reject Acme A-1",
      "remove Acme A-1",
      "stop Acme",
      "allow Acme",
      "join Bolt Acme",
      "join Zed Acme --dry-run",
      "pay --dry-run",
      "clear 2027-01-01",
      "clear 2027-01-01 --dry-run",
    )
    expect refusal(command) == "run-000001 is staged, so first pay it or cancel it"
  })
}

test "a staged run isn't released while the marker is missing" with scenarios {
  with_books(() => {
    stage_without_release()
    remove_file("books/outbox/.payrun")
    expect refusal(pay_january).contains(".payrun has gone")
    check_agreement(collect())
  })
}

test "books aren't started over a run whose ledger has been lost" with scenarios {
  with_books(() => {
    stage_without_release()
    remove_file("books/ledger.json")
    expect refusal("init").ends_with("already exists")
    expect read_file("books/ledger.json") is none
  })
}

test "nothing is staged for a collector that takes hidden files" with scenarios {
  with_books(() => {
    remove_file("books/outbox/.payrun")
    expect refusal(pay_january).contains(".payrun has gone")
    expect files_in("outbox").is_empty()
  })
}

test "an outbox that's been wiped isn't taken for a release" with scenarios {
  with_books(() => {
    stage_without_release()
    remove_file("books/outbox/.payrun")
    remove_file("books/outbox/.run-000001.staged")
    expect refusal("status").contains(".payrun has gone")
  })
}

// `init` leaves a marker in the folder that the outbox is later mounted over.
fn while_unmounted(scene: fn()) {
  by_hand(() => {
    io.rename("books/outbox", "mounted")
    io.make_folders("books/outbox")
    io.copy_file("mounted/.payrun", "books/outbox/.payrun")
  })

  scene()
  by_hand(() => {
    io.remove_tree("books/outbox")
    io.rename("mounted", "books/outbox")
  })
}

test "an outbox that isn't mounted after a crash isn't taken for a release" with scenarios {
  with_books(() => {
    stage_without_release()
    while_unmounted(() => expect refusal("status").contains("isn't mounted"))

    expect payrun("status") == "run-000001 2027-01-07 staged, not released\n"
    _ = payrun(pay_january)
    expect collect() == [january_file]
  })
}

test "a run isn't started in the folder beneath the outbox's mount" with scenarios {
  with_books(() => {
    _ = payrun(pay_january)
    before = read_ledger()
    while_unmounted(() => {
      expect refusal("pay").contains("books/outbox/.run-000001.receipt")
      expect read_ledger() == before and files_in("outbox").is_empty()
      expect files_in("notices").size == 2

      expect payrun(pay_january) == "nothing is due\n"
      expect payrun("pay --dry-run").ends_with(" 7.00\n")
    })

    expect payrun("pay") == "released run-000002: 7.00 in 1 payment, 1 notice\n"
    expect collect().size == 2
  })
}

// Adds an invoice for the run with this number, and a credit that covers it unless it's to be paid.
fn add_for_run(run: Int, has_file: Bool) {
  var rows = "{header}invoice,Cog,{run},2027-01-01,2027-01-01,{run}\n"
  if not has_file { rows += "credit,Cog,{run},2027-01-01,,{run}\n" }
  write_file("more.csv", rows)
  _ = payrun("add more.csv")
}

test "a run starts exactly if the last file's receipt is there, whatever else is" with scenarios {
  set_time_limit(120s)
  with_empty_books(() => {
    earlier_runs = each(0..=3)
    var receipts = List<Text>()
    for run in 1..=earlier_runs {
      has_file = each(true, false)
      add_for_run(run, has_file)
      _ = payrun("pay")
      if has_file { receipts.push("books/outbox/.run-00000{run}.receipt") }
    }

    lost = receipts.filter(_ => each(true, false))
    for path in lost { remove_file(path) }
    add_for_run(earlier_runs + 1, has_file: each(true, false))

    if receipts.last() is some(latest) and lost.has(latest) {
      before = (read_ledger(), files_in("outbox"), files_in("notices"))
      expect refusal("pay").contains(latest)
      expect (read_ledger(), files_in("outbox"), files_in("notices")) == before
      write_file(latest, "")  // Books from before receipts are given it by hand.
    }

    expect payrun("pay").contains("run-00000{earlier_runs + 1}")
  })
}

test "an interrupted run is finished without the receipt of the file before it" with scenarios {
  with_books(() => {
    _ = payrun(pay_january)
    stage_without_release("pay", "run-000002")
    remove_file("books/outbox/.run-000001.receipt")
    if each(false, true) {
      by_hand(() => io.rename("books/outbox/.run-000002.staged", "books/outbox/run-000002.csv"))
    }

    expect run_command("books pay").exit_code == 0
    expect payrun("status").ends_with("run-000002 2027-03-01 released, 7.00\n")
    expect collect().size == 2
  })
}

// What a command may find in the outbox's place: nothing, an empty folder, or the outbox as it was
// before the run.
type StandIn = nothing | empty | earlier

test "wherever a run is killed, no other folder can answer for its outbox" with scenarios {
  set_time_limit(120s)
  with_books(() => {
    stand_in = each(StandIn.all)
    by_hand(() => if stand_in is not :nothing {
      io.make_folders("stand-in")
      if stand_in is :earlier { io.copy_file("books/outbox/.payrun", "stand-in/.payrun") }
    })

    _ = interrupt(pay_january, each(1..=most_operations), process => process.signal(:kill))
    by_hand(() => {
      io.rename("books/outbox", "real")
      if stand_in is not :nothing { io.rename("stand-in", "books/outbox") }
    })

    _ = run_command("books status")
    by_hand(() => {
      io.remove_tree("books/outbox")
      io.rename("real", "books/outbox")
    })

    collected = collect()
    check_agreement(collected)
    _ = payrun(pay_january)
    expect collected + collect() == [january_file]
  })
}

test "a copy of the books leaves a staged file and its receipt, and is refused" with scenarios {
  with_books(() => {
    copy_books()
    stage_without_release()
    staged = files_in("outbox")
    ran = on_other_books(each("status", "invoices", "add january.csv", "cancel", pay_january))
    expect ran.exit_code == 1 and ran.stdout == "" and ran.stderr.contains(".run-000001.staged")
    expect files_in("outbox") == staged
    expect payrun("status") == "run-000001 2027-01-07 staged, not released\n"

    _ = payrun(pay_january)
    expect collect() == [january_file] and on_other_books("status").stdout == "no runs yet\n"
  })
}

test "a backup that stands in for the books leaves their staged run alone" with scenarios {
  with_books(() => {
    stage_without_release()
    staged = files_in("outbox") + files_in("notices")
    by_hand(() => io.rename("books/intent.json", "aside.json"))
    expect refusal("status").contains(".run-000001.staged")
    expect files_in("outbox") + files_in("notices") == staged

    if each(true, false) {
      by_hand(() => io.rename("aside.json", "books/intent.json"))
      expect payrun("status") == "run-000001 2027-01-07 staged, not released\n"
    } else {
      remove_file("books/outbox/.run-000001.receipt")  // The way out, if the intent is lost.
      expect payrun("status") == "no runs yet\n" and files_in("outbox").is_empty()
    }

    _ = payrun(pay_january)
    expect collect() == [january_file]
  })
}

test "a copy's status at any step of a run doesn't stop its file" with scenarios {
  set_time_limit(120s)
  with_books(() => {
    copy_books()
    _ = interrupt(pay_january, each(1..=most_operations), _ => {
      is_staged = read_file("books/outbox/.run-000001.staged") is not none
      ran = on_other_books("status")
      expect ran.exit_code == if is_staged { 1 } else { 0 }
      expect ran.stderr.contains(".run-000001.staged") == is_staged
    })

    expect collect() == [january_file]
    check_agreement([january_file])
  })
}

test "other books' file doesn't pass for ours, and there's a way out" with scenarios {
  with_books(() => {
    copy_books()
    stage_without_release()
    remove_file("books/outbox/.run-000001.receipt")  // The crash came just before it.
    overlap.meddle(:stage_less)
    staged = files_in("outbox")
    for command in ["status", "cancel", pay_january] {
      expect refusal(command).contains("no record of books/outbox/.run-000001.staged")
    }

    expect files_in("outbox") == staged
    if each(true, false) {
      expect on_other_books(pay_january).stdout.starts_with("released run-000001: 70.05 ")
      expect refusal("status").ends_with(".run-000001.receipt is for other books' file")
      remove_file("books/intent.json")
      expect refusal(pay_january).ends_with("may be an old copy")
    } else {
      expect on_other_books("cancel").stdout == "canceled run-000001\n"
      expect refusal("status").contains("has gone with no receipt")
      remove_file("books/intent.json")
      _ = payrun(pay_january)
      expect collect() == [january_file]
    }
  })
}

// The other books are a copy from before the run, or from that moment.
fn check_overlap_with_run(is_killed: Bool) {
  with_books(() => {
    copy_books()
    meddling = each(Meddling.all)
    is_fresh = each(false, true)
    was_paused = interrupt(pay_january, each(1..=most_operations), process => {
      if is_killed { process.signal(:kill) }
      if is_fresh { copy_books() }
      overlap.meddle(meddling)
    })

    if was_paused { overlap.check_both() }
  })
}

test "whatever other books do during a run, only a released file counts as paid" with scenarios {
  set_time_limit(240s)
  check_overlap_with_run(is_killed: false)
}

test "whatever other books do after a crash, only a released file counts as paid" with scenarios {
  set_time_limit(240s)
  check_overlap_with_run(is_killed: true)
}

// What a crash leaves. In the last case, other books have cleared the staged file away since.
type Leftover = with_receipt | without_receipt | without_intent | without_file

test "whatever other books do during a recovery, only a released file counts as paid"
    with scenarios {
  set_time_limit(240s)
  with_books(() => {
    copy_books()
    stage_without_release()
    leftover = each(Leftover.all)
    if leftover is :with_receipt {
      copy_books()
    } else {
      remove_file("books/outbox/.run-000001.receipt")
    }

    if leftover is :without_intent { remove_file("books/intent.json") }
    if leftover is :without_file { remove_file("books/outbox/.run-000001.staged") }

    meddling = each(Meddling.pay_the_same, Meddling.stage_the_same, Meddling.stage_less)
    operation = each(1..=60)
    was_paused = interrupt("cancel", operation, _ => overlap.meddle(meddling))
    if operation == 60 { expect not was_paused }
    if was_paused { overlap.check_both() }
  })
}

table Concurrent | arguments: Str {
  pay            | "books pay --date 2027-01-07"
  add            | "books add more.csv"
  list           | "books invoices"
}

test "two commands at once act as if one ran after the other" with scenarios {
  set_time_limit(120s)
  with_books(() => {
    write_file("more.csv", "{header}invoice,Cog,1,2027-01-01,2027-01-02,5\n")
    check_concurrent(each(Concurrent.all).arguments, each(Concurrent.all).arguments)
  })
}

test "a join or a stop acts wholly before or after another command" with scenarios {
  set_time_limit(120s)
  with_saved_books(ledger_to_join, () => {
    check_concurrent(
      each("books {join_acme}", "books stop 'Acme Limited'"),
      each("books {pay_january}", "books join 'Acme Ltd' Bolt"),
    )
  })
}

test "a clear acts wholly before or after another command" with scenarios {
  set_time_limit(120s)
  with_books_to_clear(() => {
    check_concurrent(
      "books clear 2027-02-01",
      each("books {pay_january}", "books stop Acme", "books clear 2026-12-01"),
    )
  })
}

test "three runs at once release one file" with scenarios {
  with_books(() => {
    codes = simulate(
      only: [],
      () => tasks.map_index(3, _ => run_command("books {pay_january}").exit_code),
    )
    expect codes == [0, 0, 0] and collect() == [january_file]
  })
}

test "the rules hold through a whole history of commands and crashes" (seed: Int) with scenarios {
  set_time_limit(120s)
  with_empty_books(() => _ = drawn.check_history(seed))
}

// If a change moves a run's steps away from where the faults are aimed, this notices.
test "the drawn histories have many runs, and crashes in the middle of them" with scenarios {
  set_time_limit(120s)
  with_empty_books(() => {
    var all = List<drawn.Reach>()
    for seed in 0..8 {
      all.push(drawn.check_history(seed))
      by_hand(() => io.remove_tree("books"))
      _ = payrun("init")
    }

    expect all.sum(reach => reach.files) >= 24 and all.sum(reach => reach.cleared) >= 24
    expect all.sum(reach => reach.staged) >= 16 and all.sum(reach => reach.unfinished) >= 8
  })
}

test "books are never started over, or read as empty" with scenarios {
  with_books(() => {
    expect refusal("init").contains("already exists")
    write_file("books/ledger.json", each("", `{}`, "junk"))
    expect refusal("invoices").contains("is damaged")
  })
}
