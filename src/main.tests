// These tests run the real main on a simulated machine.
import server/scenarios {
  CommandResult, check_all_or_nothing, main_host, remove_file, read_file, run_command, write_file,
}

const header = "kind,supplier,number,date,due,amount\n"

const january = """
  kind,supplier,number,date,due,amount
  invoice,Acme,A-1,2027-01-01,2027-01-05,100.10
  invoice,Acme,A-2,2027-01-02,2027-01-07,50
  invoice,Acme,a1,2027-01-03,2027-01-05,100.10
  invoice,Acme,A-3,2027-01-04,2027-02-04,7
  credit,Acme,C-1,2027-01-02,,30.05
  invoice,Bolt,B-1,2027-01-01,2027-01-05,40
  credit,Bolt,C-1,2027-01-02,,65
  """

const lists: List<Text> = ["books invoices", "books credits"]

// Runs a command that has to succeed, and returns what it printed.
fn payrun(arguments: Str) -> Text {
  ran = run_command("books {arguments}")
  expect ran.stderr == "" and ran.exit_code == 0
  ran.stdout
}

// Runs a command that has to be refused, and returns why.
fn refusal(arguments: Str) -> Text {
  ran = run_command("books {arguments}")
  expect ran.exit_code == 1 and ran.stdout == ""
  ran.stderr.trim_prefix("payrun: ").trim()
}

fn with_empty_books(scene: fn()) {
  scenarios.run(main, autostart: false, files: [("january.csv", january)], () => {
    _ = payrun("init")
    scene()
  })
}

fn with_books(scene: fn()) {
  with_empty_books(() => {
    _ = payrun("add january.csv")
    scene()
  })
}

test "added invoices and credits are listed" with scenarios {
  with_empty_books(() => {
    expect payrun("add january.csv") == """
      added 5 invoices and 2 credits, and skipped 0 already known
      held a1 from Acme, which looks like A-1 from Acme

      """
    expect payrun("invoices") == """
      supplier,number,date,due,amount,status,detail
      Acme,A-1,2027-01-01,2027-01-05,100.10,open,
      Acme,A-2,2027-01-02,2027-01-07,50.00,open,
      Acme,a1,2027-01-03,2027-01-05,100.10,held,looks like A-1 from Acme
      Acme,A-3,2027-01-04,2027-02-04,7.00,open,
      Bolt,B-1,2027-01-01,2027-01-05,40.00,open,

      """
    expect payrun("credits") == """
      supplier,number,date,amount,used,left
      Acme,C-1,2027-01-02,30.05,0.00,30.05
      Bolt,C-1,2027-01-02,65.00,0.00,65.00

      """
  })
}

test "a file with a bad row adds nothing" with scenarios {
  with_empty_books(() => {
    write_file("bad.csv", "{january}\ninvoice,Cog,1,2027-01-01,,5\n")
    expect refusal("add bad.csv") == "line 9: an invoice needs a due date"
    expect payrun("invoices").lines().size == 1
  })
}

test "books are never started over, or read as empty" with scenarios {
  with_books(() => {
    expect refusal("init").contains("already exists")
    write_file("books/ledger.json", each("", `{}`, "junk"))
    expect refusal("invoices").contains("is damaged")
  })
}

test "whatever fails, a file is added whole or not at all" with scenarios {
  with_empty_books(() => check_all_or_nothing("books add january.csv", reads: lists))
}

const pay_january = "pay --date 2027-01-07"

const january_file = """
  record,reference,date,supplier,number,amount
  payment,000001-0001,2027-01-07,Acme,,120.05
  invoice,000001-0001,,Acme,A-1,100.10
  invoice,000001-0001,,Acme,A-2,50.00
  credit,000001-0001,,Acme,C-1,-30.05
  total,run-000001,2027-01-07,,,120.05

  """

// The files below a folder of the books, staged or not, without the outbox's marker.
fn files_in(folder: Str) -> List<Text> {
  all = main_host().edit_disk((edit disk) => disk.files.keys())
  all.filter(path => path.starts_with("books/{folder}/") and not path.ends_with(".payrun")).sorted()
}

test "a run pays what's due, once" with scenarios {
  with_books(() => {
    expect payrun("status") == "no runs yet\n"
    expect payrun(pay_january) == "released run-000001: 120.05 in 1 payment, 2 notices\n"
    expect read_file("books/outbox/run-000001.csv") == january_file
    expect files_in("notices") == [
      "books/notices/run-000001/000001-0001-acme.txt",
      "books/notices/run-000001/000001-0002-bolt.txt",
    ]
    expect files_in("outbox") == ["books/outbox/run-000001.csv"]
    expect payrun("invoices").contains("Acme,A-1,2027-01-01,2027-01-05,100.10,settled,run-000001")
    expect payrun("credits").contains("Bolt,C-1,2027-01-02,65.00,40.00,25.00")

    remove_file("books/outbox/run-000001.csv")
    _ = payrun("add january.csv")
    expect payrun(pay_january) == "nothing is due\n"

    // The simulated machine's date is in March.
    expect payrun("pay") == "released run-000002: 7.00 in 1 payment, 1 notice\n"
    expect payrun("status")
      == "run-000001 2027-01-07 released, 120.05\nrun-000002 2027-03-01 released, 7.00\n"
  })
}

test "a run that pays nobody has notices and no file" with scenarios {
  with_books(() => {
    write_file("more.csv", "{header}credit,Acme,C-2,2027-01-06,,120.05\n")
    _ = payrun("add more.csv")
    expect payrun(pay_january) == "settled run-000001 by credits alone: no file, 2 notices\n"
    expect files_in("outbox").is_empty() and files_in("notices").size == 2
  })
}

test "an old copy of the ledger doesn't pay again" with scenarios {
  with_books(() => {
    backup = read_file("books/ledger.json") else panic("there's a ledger")
    _ = payrun(pay_january)
    remove_file("books/outbox/run-000001.csv")
    write_file("books/ledger.json", backup)
    expect refusal(pay_january).contains("may be an old copy")
  })
}

test "whatever fails, a run is made whole or not at all" with scenarios {
  with_books(() => check_all_or_nothing("books {pay_january}", reads: lists))
}
