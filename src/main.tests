// These tests run the real main on a simulated machine.
import io
import tasks
import server/scenarios {
  CommandResult, check_all_or_nothing, check_concurrent, move_clock, power_loss, read_file,
  remove_file, run_command, write_file,
}
import ./helpers {
  add, by_hand, collect, copy_books, files_in, header, interrupt, lists, most_operations,
  on_other_books, payrun, read_ledger, refusal,
}
import ./scenes/earlier_builds {
  join_acme, ledger_to_clear, ledger_to_join, with_books_to_clear, with_saved_books,
}
import ./scenes/january {
  check_agreement, january, january_file, january_notices, january_receipt, pay_january, recovered,
  release_without_finish, stage_without_release, with_books,
}
import ./drawn
import ./overlap { Meddling }

pub fn with_empty_books(scene: fn()) {
  scenarios.run(main, autostart: false, files: [("january.csv", january)], () => {
    _ = payrun("init")
    scene()
  })
}

test "added invoices and credits are listed" with scenarios {
  with_empty_books(() => {
    expect payrun("add january.csv") == """
      added 5 invoices and 2 credits, and skipped 0 already known
      held a1 from Acme, which looks like A-1 from Acme
      new supplier Acme
      new supplier Bolt

      """
    expect payrun("invoices") == """
      supplier,number,date,due,amount,status,detail
      Acme,A-1,2027-01-01,2027-01-05,100.10,open,
      Acme,A-2,2027-01-02,2027-01-07,50.00,open,
      Acme,a1,2027-01-03,2027-01-05,100.10,held,looks like A-1 from Acme
      Acme,A-3,2027-01-04,2027-02-04,7.00,open,
      Bolt,B-1,2027-01-01,2027-01-05,40.00,open,

      """
    expect payrun("credits") == """
      supplier,number,date,amount,used,left
      Acme,C-1,2027-01-02,30.05,0.00,30.05
      Bolt,C-1,2027-01-02,65.00,0.00,65.00

      """
  })
}

test "a file with a bad row adds nothing" with scenarios {
  with_empty_books(() => {
    write_file("bad.csv", "{january}\ninvoice,Cog,1,2027-01-01,,5\n")
    expect refusal("add bad.csv") == "line 9: an invoice needs a due date"
    expect payrun("invoices").lines().size == 1
  })
}

test "1.500 isn't read as 1.50" with scenarios {
  with_empty_books(() => {
    write_file("in.csv", "{header}invoice,Meyer GmbH,R-1,2026-12-01,2027-01-05,1.500\n")
    expect refusal("add in.csv")
      == "line 2: the amount has three digits after the point, which may mean thousands"
    expect payrun("invoices").lines().size == 1
  })
}

test "a row with no header above it isn't dropped" with scenarios {
  with_empty_books(() => {
    write_file("one.csv", each("credit,Acme,C-1,2027-01-02,,30.05\n", ""))
    expect refusal("add one.csv") == "line 1: the header needs a column named kind"
  })
}

test "a number that a spreadsheet has been at is held, or refused for a credit" with scenarios {
  with_empty_books(() => {
    write_file("first.csv", "{header}invoice,Acme,001-0042,2026-12-01,2026-12-05,1200.00\n")
    _ = payrun("add first.csv")
    write_file(
      "in.csv",
      """
        {header}invoice,Acme,10042,2026-12-02,2026-12-05,1200.00
        invoice,Acme,1042,2026-12-03,2026-12-05,1200.00
        invoice,Acme,INV1005,2026-12-04,2026-12-09,70.00
        invoice,Acme,INV-01-005,2026-12-05,2026-12-09,84.00
        invoice,Acme,1/42,2026-12-06,2026-12-09,15.00
        """,
    )
    expect payrun("add in.csv") == """
      added 5 invoices and 0 credits, and skipped 0 already known
      held 10042 from Acme, which looks like 001-0042 from Acme
      held INV-01-005 from Acme, which looks like INV1005 from Acme
      held 1/42 from Acme, which looks like 001-0042 from Acme

      """

    write_file(
      "credits.csv",
      "{header}credit,Acme,002-0077,2026-12-01,,500.00\ncredit,Acme,20077,2026-12-02,,500.00\n",
    )
    expect refusal("add credits.csv")
      == "line 3: this credit looks like a copy of 002-0077 from Acme"
  })
}

test "punctuation doesn't make a second supplier, who'd be paid again" with scenarios {
  with_empty_books(() => {
    write_file(
      "in.csv",
      """
        {header}invoice,Acme Ltd,A1,2026-12-01,2027-01-05,1200
        invoice,Acme Ltd.,A1,2026-12-02,2027-01-05,1200
        credit,"Acme, Ltd",C1,2026-12-02,,5000
        """,
    )
    expect refusal("add in.csv")
      == "line 3: this supplier is new, but only punctuation or spaces set it apart from Acme Ltd"
    expect payrun(pay_january) == "nothing is due\n"
  })
}

test "a Turkish name in capitals doesn't miss its supplier's credits or stop" with scenarios {
  with_empty_books(() => {
    write_file(
      "in.csv",
      """
        {header}invoice,Yılmaz Ltd,A1,2026-12-01,2026-12-05,1200.00
        invoice,Çelik,B1,2026-12-01,2026-12-05,80.00
        """,
    )
    for command in ["add in.csv", "remove Çelik B1", "stop Çelik"] { _ = payrun(command) }

    write_file("credit.csv", "{header}credit,YILMAZ LTD,C1,2026-12-01,,5000.00\n")
    write_file("stopped.csv", "{header}invoice,ÇELİK,B2,2026-12-01,2026-12-05,80.00\n")
    apart = "only punctuation, spaces or the dot on an i set it apart from"
    expect refusal("add credit.csv") == "line 2: this supplier is new, but {apart} Yılmaz Ltd"
    expect refusal("add stopped.csv") == "line 2: this supplier is new, but {apart} Çelik"
    expect refusal("join ÇELİK 'Yılmaz Ltd'") == "ÇELİK is new, but {apart} Çelik"

    for command in ["join 'YILMAZ LTD' 'Yılmaz Ltd'", "add credit.csv"] { _ = payrun(command) }
    expect payrun(pay_january) == "settled run-000001 by credits alone: no file, 1 notice\n"
  })
}

test "a stopped supplier with no entries keeps a near spelling out, until they're allowed"
    with scenarios {
  with_empty_books(() => {
    _ = add("invoice,Bolt Ltd,B-1,2026-11-01,2026-11-30,5.00")
    for command in ["remove 'Bolt Ltd' B-1", "stop 'Bolt Ltd'"] { _ = payrun(command) }
    before = read_ledger()

    write_file("in.csv", "{header}invoice,Bolt Ltd.,B-9,2026-12-01,2026-12-31,80.00\n")
    expect refusal("add in.csv")
      == "line 2: this supplier is new, but only punctuation or spaces set it apart from Bolt Ltd"
    expect read_ledger() == before

    _ = payrun("allow 'Bolt Ltd'")
    expect payrun("add in.csv").ends_with("new supplier Bolt Ltd.\n")
  })
}

test "books are never started over, or read as empty" with scenarios {
  with_books(() => {
    expect refusal("init").contains("already exists")
    write_file("books/ledger.json", each("", `{}`, "junk"))
    expect refusal("invoices").contains("is damaged")
  })
}

test "whatever fails, a file is added whole or not at all" with scenarios {
  with_empty_books(() => check_all_or_nothing("books add january.csv", reads: lists))
}

test "a run pays what's due, once" with scenarios {
  with_books(() => {
    expect payrun("status") == "no runs yet\n"
    expect payrun(pay_january) == "released run-000001: 120.05 in 1 payment, 2 notices\n"
    expect read_file("books/outbox/run-000001.csv") == january_file
    expect files_in("notices") == [
      "books/notices/run-000001/000001-0001-acme.txt",
      "books/notices/run-000001/000001-0002-bolt.txt",
    ]
    expect files_in("outbox") == ["books/outbox/.run-000001.receipt", "books/outbox/run-000001.csv"]
    expect payrun("invoices").contains("Acme,A-1,2027-01-01,2027-01-05,100.10,settled,run-000001")
    expect payrun("credits").contains("Bolt,C-1,2027-01-02,65.00,40.00,25.00")

    remove_file("books/outbox/run-000001.csv")
    _ = payrun("add january.csv")
    expect payrun(pay_january) == "nothing is due\n"

    // The simulated machine's date is in March.
    expect payrun("pay") == "released run-000002: 7.00 in 1 payment, 1 notice\n"
    expect payrun("status")
      == "run-000001 2027-01-07 released, 120.05\nrun-000002 2027-03-01 released, 7.00\n"
  })
}

test "today is by the machine's time zone, so nothing is paid a day early" with scenarios {
  with_empty_books(() => {
    write_file("more.csv", "{header}invoice,Cog,1,2027-01-01,2027-03-01,5\n")
    _ = payrun("add more.csv")

    // It's 09:00 on March 1 in UTC, and still February in Hawaii.
    expect run_command("TZ=HST10 books pay") == CommandResult { stdout: "nothing is due\n" }
    expect run_command("TZ=JST-9 books pay").stdout.starts_with("released run-000001: 5.00 ")
  })
}

test "a mistyped year pays nothing, though a dry run may have it" with scenarios {
  with_empty_books(() => {
    write_file(
      "in.csv",
      """
        {header}invoice,Acme,A-2,2026-12-01,2027-01-04,250
        invoice,Acme,A-3,2027-01-01,2027-03-05,80
        """,
    )
    _ = payrun("add in.csv")
    expect refusal("pay --date 2072-01-07")
      == "2072-01-07 is more than 31 days after today, 2027-03-01"
    expect payrun("pay --date 2072-01-07 --dry-run") == """
      supplier  invoices  credits  payment
      Acme        330.00     0.00   330.00
      total                         330.00

      """
  })
}

// It's 09:00 on March 1 in UTC, and still February in Hawaii.
table Dated   | zone: Str | date: Str    | is_allowed: Bool {
  long_ago    | "UTC"     | "1999-01-01" | true
  last_day    | "UTC"     | "2027-04-01" | true
  day_after   | "UTC"     | "2027-04-02" | false
  next_year   | "UTC"     | "2028-03-01" | false
  far_off     | "UTC"     | "9999-12-31" | false
  hawaii_last | "HST10"   | "2027-03-31" | true
  hawaii_next | "HST10"   | "2027-04-01" | false
}

test "a run may be dated up to 31 days after the machine's today, or any day before"
    with scenarios {
  with_empty_books(() => {
    write_file("old.csv", "{header}invoice,Cog,1,1998-01-01,1998-01-01,5\n")
    _ = payrun("add old.csv")
    dated = each(Dated.all)
    ran = run_command("TZ={dated.zone} books pay --date {dated.date}")
    if dated.is_allowed {
      expect ran.exit_code == 0 and payrun("status") == "run-000001 {dated.date} released, 5.00\n"
    } else {
      expect ran.exit_code == 1 and ran.stderr.contains("31 days")
      expect payrun("status") == "no runs yet\n" and files_in("outbox").is_empty()
    }
  })
}

test "a held invoice is paid only once it's approved" with scenarios {
  with_books(() => {
    _ = payrun("reject Acme A-2")
    expect payrun(pay_january).starts_with("released run-000001: 70.05 ")
    _ = payrun("approve acme a1")
    expect payrun(pay_january).starts_with("released run-000002: 100.10 ")

    _ = payrun("add january.csv")
    expect payrun("invoices").contains("Acme,A-2,2027-01-02,2027-01-07,50.00,rejected,")
    expect payrun(pay_january) == "nothing is due\n"
  })
}

test "a mistake can be removed and added again" with scenarios {
  with_books(() => {
    _ = payrun("remove Acme A-2")
    _ = payrun("remove Acme C-1 --credit")
    write_file("mended.csv", january.replace(",50", ",60").replace("30.05", "0.10"))
    expect payrun("add mended.csv") == "added 1 invoice and 1 credit, and skipped 5 already known\n"
    expect payrun(pay_january).starts_with("released run-000001: 160.00 ")
  })
}

test "what a run has used can't be changed" with scenarios {
  with_books(() => {
    _ = payrun(pay_january)
    for command in ["approve", "reject", "remove"] {
      expect refusal("{command} Acme A-1")
        == "that invoice has been settled, so it can't be changed"
      expect refusal("{command} Acme C-1") == "that supplier has no such invoice"
      expect refusal("{command} Cog A-1") == "there's no such supplier"
    }

    expect refusal("remove Bolt C-1 --credit")
      == "that credit has been used, so it can't be removed"
    expect refusal("remove Bolt B-1 --credit") == "that supplier has no such credit"
  })
}

test "a dry run shows the payments, and changes nothing" with scenarios {
  with_books(() => {
    expect payrun("{pay_january} --dry-run") == """
      supplier  invoices  credits  payment
      Acme        150.10    30.05   120.05
      Bolt         40.00    40.00     0.00
      total                         120.05

      """
    check_agreement(collect())
    expect payrun("status") == "no runs yet\n"
  })
}

test "a stopped supplier is left out of runs, with their credit, until they're allowed"
    with scenarios {
  with_books(() => {
    for _ in 0..2 { expect payrun("stop BOLT") == "" }
    left_out = "left out 40.00 due to Bolt, who is stopped\n"
    expect payrun("{pay_january} --dry-run") == """
      supplier  invoices  credits  payment
      Acme        150.10    30.05   120.05
      total                         120.05
      {left_out}
      """
    expect payrun(pay_january) == "released run-000001: 120.05 in 1 payment, 1 notice\n{left_out}"
    expect collect() == [january_file] and files_in("notices").size == 1
    expect payrun("invoices").ends_with("Bolt,B-1,2027-01-01,2027-01-05,40.00,open,\n")
    expect payrun("credits").ends_with("Bolt,C-1,2027-01-02,65.00,0.00,65.00\n")

    for _ in 0..2 { expect payrun("allow bolt") == "" }
    expect payrun(pay_january) == "settled run-000002 by credits alone: no file, 1 notice\n"
    expect refusal(each("stop Cog", "allow Cog")) == "there's no such supplier"
  })
}

test "a stop doesn't land on an emptied misspelling" with scenarios {
  with_empty_books(() => {
    (wrong, right, difference): (Text, Text, Text) = each(
      ("Bolt Ltd.", "Bolt Ltd", "punctuation or spaces"),
      ("Bolt-Smith", "BoltSmith", "punctuation or spaces"),
      ("YILMAZ", "Yılmaz", "punctuation, spaces or the dot on an i"),
    )
    write_file("wrong.csv", "{header}invoice,{wrong},B1,2026-12-01,2026-12-05,100.00\n")
    write_file("right.csv", "{header}invoice,{right},B1,2026-12-01,2026-12-05,100.00\n")
    for command in ["add wrong.csv", "remove '{wrong}' B1", "add right.csv"] { _ = payrun(command) }

    before = read_ledger()
    expect refusal("stop '{wrong}'")
      == "that supplier has no entries, and only {difference} set them apart from {right}, who has some"
    expect read_ledger() == before

    for command in ["allow '{wrong}'", "stop '{right}'"] { expect payrun(command) == "" }
    expect payrun(pay_january) == "left out 100.00 due to {right}, who is stopped\n"
  })
}

test "what's left out is what's open and due, and replaces nothing is due" with scenarios {
  with_books(() => {
    write_file("more.csv", "{header}invoice,Acme,A-4,2027-01-05,2027-01-06,0.02\n")
    for command in ["stop Bolt", "stop Acme", "add more.csv", "reject Acme A-2"] {
      _ = payrun(command)
    }

    pay = each("pay", "pay --dry-run")
    expect payrun("{pay} --date 2027-01-04") == "nothing is due\n"
    expect payrun("{pay} --date 2027-01-07") == """
      left out 100.12 due to Acme, who is stopped
      left out 40.00 due to Bolt, who is stopped

      """
    expect payrun("status") == "no runs yet\n"
  })
}

const most_money = "92233720368547758.07"

test "a stopped supplier's huge invoices hold up nobody else" with scenarios {
  with_books(() => {
    write_file(
      "huge.csv",
      "{header}invoice,Cog,1,2027-01-01,2027-01-01,{most_money}\ninvoice,Cog,2,2027-01-02,2027-01-02,{most_money}\n",
    )
    for command in ["add huge.csv", "stop Cog"] { _ = payrun(command) }
    expect payrun(pay_january) == """
      released run-000001: 120.05 in 1 payment, 2 notices
      left out 184467440737095516.14 due to Cog, who is stopped

      """
    expect payrun("suppliers").ends_with("Cog,stopped,184467440737095516.14,0.00,0.00,\n")
  })
}

test "an interrupted run leaves out a stopped supplier, and pay says so once" with scenarios {
  with_books(() => {
    _ = payrun("stop Bolt")
    stage_without_release()
    expect payrun(pay_january) == """
      released run-000001: 120.05 in 1 payment, 1 notice
      left out 40.00 due to Bolt, who is stopped

      """
  })
}

test "whatever fails, a supplier is stopped or allowed wholly or not at all" with scenarios {
  with_books(() => {
    _ = payrun("stop Bolt")
    check_all_or_nothing(each("books stop Acme", "books allow Bolt"), reads: [
      "books {pay_january} --dry-run",
    ])
  })
}

test "every supplier is listed with their sums, even one with no entries" with scenarios {
  with_books(() => {
    write_file("more.csv", "{header}invoice,\"Cog, Inc\",1,2027-01-01,2027-01-02,5\n")
    for command in ["add more.csv", "remove 'Cog, Inc' 1", "reject Acme A-2"] {
      _ = payrun(command)
    }

    expect payrun("suppliers") == """
      supplier,status,open,held,credit,other_names
      Acme,active,107.10,100.10,30.05,
      Bolt,active,40.00,0.00,65.00,
      "Cog, Inc",active,0.00,0.00,0.00,

      """

    for command in [pay_january, "stop Bolt"] { _ = payrun(command) }
    expect payrun("suppliers").lines()[1..3]
      == ["Acme,active,7.00,100.10,0.00,", "Bolt,stopped,0.00,0.00,25.00,"]
  })
}

test "joined suppliers are one, in files, lists and runs" with scenarios {
  with_saved_books(ledger_to_join, () => {
    joined = """
      joined Acme Limited to Acme Ltd
      held INV-1002 from Acme Ltd, which looks like 1002 from Acme Limited
      both settled: INV-1001 from Acme Limited, which looks like INV-1001 from Acme Ltd
      held 1003 from Acme Limited, which looks like INV-1003 from Acme Ltd

      """
    expect payrun("{join_acme} --dry-run") == joined and read_ledger() == ledger_to_join
    expect payrun(join_acme) == joined

    write_file(
      "in.csv",
      """
        {header}invoice,Acme Limited,INV-1001,2026-11-03,2026-12-01,1200.00
        invoice,Acme Ltd,INV-1001,2026-11-02,2026-12-01,1200.00
        credit,Acme Limited,CN-7,2026-11-25,,100.00
        invoice,ACME LIMITED,1005,2026-12-21,2027-01-04,60.00
        invoice,Cog,K-1,2026-12-22,2027-02-01,25.00

        """,
    )
    expect payrun("add in.csv") == """
      added 2 invoices and 0 credits, and skipped 3 already known
      new supplier Cog

      """
    expect payrun("stop bolt") == ""
    expect payrun("pay --date 2027-01-05") == """
      released run-000002: 560.00 in 1 payment, 1 notice
      left out 80.00 due to Bolt, who is stopped

      """
    expect payrun("suppliers") == """
      supplier,status,open,held,credit,other_names
      Bolt,stopped,80.00,0.00,30.00,
      Acme Ltd,active,0.00,750.00,0.00,Acme Limited
      Cog,active,25.00,0.00,0.00,

      """
    expect payrun("invoices") == """
      supplier,number,date,due,amount,status,detail
      Bolt,B-1,2026-12-05,2027-01-04,80.00,open,
      Acme Ltd,INV-1001,2026-11-02,2026-12-01,1200.00,settled,run-000001
      Acme Ltd,INV-1002,2026-12-01,2027-01-04,300.00,held,looks like 1002 from Acme Limited
      Acme Ltd,INV-1003,2026-12-10,2027-01-04,450.00,settled,run-000002
      Acme Ltd,INV-1001,2026-11-03,2026-12-01,1200.00,settled,run-000001
      Acme Ltd,1002,2026-11-20,2026-12-01,300.00,settled,run-000001
      Acme Ltd,1003,2026-12-11,2027-01-04,450.00,held,looks like INV-1003 from Acme Ltd
      Acme Ltd,1004,2026-12-15,2027-01-04,200.00,settled,run-000002
      Acme Ltd,1005,2026-12-21,2027-01-04,60.00,settled,run-000002
      Cog,K-1,2026-12-22,2027-02-01,25.00,open,

      """
    expect collect() == [
      """
        record,reference,date,supplier,number,amount
        payment,000002-0001,2027-01-05,Acme Ltd,,560.00
        invoice,000002-0001,,Acme Ltd,INV-1003,450.00
        invoice,000002-0001,,Acme Ltd,1004,200.00
        invoice,000002-0001,,Acme Ltd,1005,60.00
        credit,000002-0001,,Acme Ltd,CN-8,-150.00
        total,run-000002,2027-01-05,,,560.00

        """,
    ]

    write_file("near.csv", "{header}invoice,Acme Limited.,1006,2026-12-23,2027-01-20,15.00\n")
    expect refusal("add near.csv").ends_with("set it apart from Acme Limited")

    _ = payrun("approve 'acme limited' INV-1002")
    expect refusal("remove 'Acme Limited' INV-1001").contains("has been settled")
  })
}

test "a join is refused until a number that's on both sides has been removed" with scenarios {
  with_empty_books(() => {
    _ = add("""
      invoice,Dyn Ltd,D-9,2026-11-02,2026-12-01,70.00
      invoice,Dyn Limited,D-9,2026-12-03,2027-01-04,70.00
      """)
    _ = payrun("pay --date 2026-12-01")
    before = read_ledger()

    join = "join 'Dyn Limited' 'Dyn Ltd'" + each("", " --dry-run")
    expect refusal(join) == "both have invoice D-9, so first remove one that isn't settled"
    expect read_ledger() == before

    _ = payrun("remove 'Dyn Limited' D-9")
    expect payrun(join) == "joined Dyn Limited to Dyn Ltd\n"
  })
}

test "a hold names an invoice with a like number, and a settled one first" with scenarios {
  with_empty_books(() => {
    _ = add("""
      invoice,Acme,A-7,2026-11-01,2026-11-05,100.00
      invoice,Acme,a-7,2026-11-02,2026-11-05,100.00
      invoice,Acme,C-3,2026-11-15,2026-12-15,100.00
      invoice,Acme,B-1,2026-12-01,2026-12-31,100.00
      """)
    for command in ["reject Acme A-7", "approve Acme a-7", "pay --date 2026-11-06"] {
      _ = payrun(command)
    }

    if each(false, true) { _ = payrun("clear 2027-01-01") }
    write_file(
      "in.csv",
      """
        {header}invoice,Acme,A7,2026-12-01,2026-12-31,100.00
        invoice,Acme,c3,2026-12-01,2026-12-31,100.00
        invoice,Acme,D-9,2026-12-01,2026-12-31,100.00
        """,
    )
    expect payrun("add in.csv") == """
      added 3 invoices and 0 credits, and skipped 0 already known
      held A7 from Acme, which looks like a-7 from Acme
      held c3 from Acme, which looks like C-3 from Acme
      held D-9 from Acme, which looks like B-1 from Acme

      """
  })
}

test "a hold names the settled invoice, though a rejected one has its date and amount too"
    with scenarios {
  with_empty_books(() => {
    _ = add("invoice,Acme,a-7,2026-11-02,2026-11-05,100.00")
    _ = payrun("pay --date 2026-11-06")
    _ = add("invoice,Acme,A-7,2026-12-01,2026-12-31,100.00")
    _ = payrun("reject Acme A-7")
    expect add("invoice,Acme,A7,2026-12-01,2026-12-31,100.00") == """
      added 1 invoice and 0 credits, and skipped 0 already known
      held A7 from Acme, which looks like a-7 from Acme

      """
  })
}

test "a join says that a held invoice has a settled one's number, on either side" with scenarios {
  with_empty_books(() => {
    // G-7 and G-8 are held for G-1, and h2 for K-5. The run settles H-2 and g7.
    _ = add("""
      invoice,Cog Ltd,H-2,2026-11-02,2026-11-05,60.00
      invoice,Cog Ltd,G-1,2026-12-01,2026-12-31,100.00
      invoice,Cog Ltd,G-7,2026-12-01,2026-12-31,100.00
      invoice,Cog Ltd,G-8,2026-12-01,2026-12-31,100.00
      invoice,Cog Limited,g7,2026-11-03,2026-11-05,100.00
      invoice,Cog Limited,K-5,2026-12-02,2026-12-31,60.00
      invoice,Cog Limited,h2,2026-12-02,2026-12-31,60.00
      """)
    _ = payrun("pay --date 2026-11-06")
    before = read_ledger()

    join = "join 'Cog Limited' 'Cog Ltd'"
    joined = """
      joined Cog Limited to Cog Ltd
      held G-7 from Cog Ltd, which looks like g7 from Cog Limited
      held h2 from Cog Limited, which looks like H-2 from Cog Ltd

      """
    expect payrun("{join} --dry-run") == joined and read_ledger() == before
    expect payrun(join) == joined
    expect payrun("invoices").lines().filter(line => line.contains(",held,")) == [
      "Cog Ltd,G-7,2026-12-01,2026-12-31,100.00,held,looks like g7 from Cog Limited",
      "Cog Ltd,G-8,2026-12-01,2026-12-31,100.00,held,looks like G-1 from Cog Ltd",
      "Cog Ltd,h2,2026-12-02,2026-12-31,60.00,held,looks like H-2 from Cog Ltd",
    ]
  })
}

test "names follow their supplier through joins, and so does a stop" with scenarios {
  with_books(() => {
    for command in ["join Ace Acme", "join 'Bolt, Inc' Bolt", "join Nut 'bolt, inc'"] {
      _ = payrun(command)
    }

    expect refusal("join Acme Cog") == "there's no such supplier"
    expect refusal(each("join Acme ACME", "join ace Acme", "join Acme ace"))
      == "those names are both Acme's already"

    _ = payrun("stop " + each("Ace", "Nut"))
    _ = payrun("remove Nut C-1 --credit")
    expect payrun("join nut ace") == "joined Bolt to Acme\n"
    expect payrun("suppliers").lines()[1..]
      == [`Acme,stopped,197.10,100.10,30.05,"Ace; Bolt; Bolt, Inc; Nut"`]

    _ = payrun("allow 'Bolt, Inc'")
    expect payrun(pay_january) == "released run-000001: 160.05 in 1 payment, 1 notice\n"
  })
}

test "a list of names is quoted only as need be, and is never a formula" with scenarios {
  with_books(() => {
    for command in ["join Ace Acme", "join A-Z Acme", "join =1+1 Bolt", "join Nut Bolt"] {
      _ = payrun(command)
    }

    expect payrun("suppliers").lines()[1..] == [
      "Acme,active,157.10,100.10,30.05,Ace; A-Z",
      `"Bolt","active","40.00","0.00","65.00","'=1+1; Nut"`,
    ]
  })
}

test "whatever fails, suppliers are joined wholly or not at all" with scenarios {
  with_saved_books(
    ledger_to_join,
    () => check_all_or_nothing("books {join_acme}", reads: lists + ["books suppliers"]),
  )
}

test "what was finished before the date is cleared, and all else stays" with scenarios {
  with_books_to_clear(() => {
    (status, suppliers) = (payrun("status"), payrun("suppliers"))
    expect payrun("clear 2026-12-01 --dry-run") == "cleared 4 invoices and 1 credit\n"
    expect read_ledger() == ledger_to_clear
    expect payrun("clear 2026-12-01") == "cleared 4 invoices and 1 credit\n"
    expect payrun("invoices") == """
      supplier,number,date,due,amount,status,detail
      Acme,a2,2026-09-02,2026-10-02,200.00,held,looks like A-2 from Acme
      Acme,A-3,2026-09-05,2026-11-30,300.00,settled,run-000003
      Acme,A-4,2026-09-06,2026-10-06,45.00,rejected,
      Acme,A-5,2026-11-20,2026-12-20,150.00,open,

      """
    expect payrun("credits") == """
      supplier,number,date,amount,used,left
      Acme,C-2,2026-12-01,20.00,20.00,0.00
      Bolt,K-1,2026-09-01,80.00,50.00,30.00

      """
    expect payrun("suppliers") == """
      supplier,status,open,held,credit,other_names
      Acme,active,150.00,200.00,0.00,
      Bolt,active,0.00,0.00,30.00,
      Cog Ltd,stopped,0.00,0.00,0.00,Cog Limited

      """
    expect (payrun("status"), payrun("suppliers")) == (status, suppliers)

    expect payrun("pay --date 2026-12-20") == "released run-000004: 150.00 in 1 payment, 1 notice\n"
    expect payrun("clear 2026-12-20") == "cleared 1 invoice and 1 credit\n"
    expect payrun("clear 2026-12-20") == "cleared 0 invoices and 0 credits\n"
  })
}

test "clear takes any day, and nothing else" with scenarios {
  with_books_to_clear(() => {
    for date in ["", "--dry-run", "2026-02-30", "2026", "1/12/2026", "2026-12-01 2026-12-02"] {
      expect run_command("books clear {date}").exit_code == 2
    }

    expect read_ledger() == ledger_to_clear
    expect payrun("clear 0001-01-01") == "cleared 0 invoices and 0 credits\n"
    expect payrun("clear 9999-12-31") == "cleared 5 invoices and 2 credits\n"
  })
}

test "clear goes by each run's date, and leaves what a later run finishes" with scenarios {
  with_books_to_clear(() => {
    _ = payrun("clear 2026-11-01")
    write_file("in.csv", "{header}invoice,Bolt,B-2,2026-09-04,2026-09-05,30\n")
    for command in ["add in.csv", "pay --date 2026-09-30"] { _ = payrun(command) }
    expect payrun("invoices").contains("Bolt,B-2,") and payrun("credits").contains("Bolt,K-1,")

    expect payrun("clear 2026-11-01") == "cleared 1 invoice and 1 credit\n"
    expect not (payrun("invoices") + payrun("credits")).contains("Bolt")
  })
}

test "what's been cleared isn't paid or used again, however it comes back" with scenarios {
  with_books_to_clear(() => {
    _ = payrun("clear 2026-12-01")
    write_file(
      "in.csv",
      """
        {header}invoice,Acme,A-1,2026-09-01,2026-10-01,100
        credit,Acme,C-1,2026-09-10,,30
        invoice,Cog Limited,G-7,2026-10-01,2026-11-01,40
        invoice,Bolt,b01,2026-09-04,2026-10-01,51
        invoice,Acne,A-1,2026-09-01,2026-10-01,100
        """,
    )
    expect payrun("add in.csv") == """
      added 2 invoices and 0 credits, and skipped 3 already known
      held b01 from Bolt, which looks like B-1 from Bolt
      held A-1 from Acne, which looks like A-1 from Acme
      new supplier Acne

      """
    expect refusal("remove Acme A-1") == "that invoice has been settled, so it can't be changed"
    expect refusal("remove Acme C-1 --credit")
      == "that credit has been used, so it can't be removed"
    expect payrun("pay --date 2026-12-20") == "released run-000004: 150.00 in 1 payment, 1 notice\n"

    _ = payrun("allow 'Cog Ltd'")
    (row, reason): (Text, Text) = each(
      ("invoice,Acme,A-1,2026-09-01,2026-10-01,101", "with another date or amount"),
      ("credit,Acme,c01,2026-09-11,,30", "looks like a copy of C-1 from Acme"),
      ("invoice,Cog Ltd.,G-7,2026-10-02,2026-11-01,40", "set it apart from Cog Ltd"),
    )
    write_file("in.csv", header + row)
    expect refusal("add in.csv").ends_with(reason)
  })
}

test "a join compares what's been cleared, and doesn't bring it back" with scenarios {
  with_saved_books(ledger_to_join, () => {
    joined = payrun("{join_acme} --dry-run")
    expect payrun("clear 2027-01-01") == "cleared 3 invoices and 1 credit\n"
    expect payrun(join_acme) == joined
    expect not payrun("invoices").contains("settled") and not payrun("credits").contains("CN-7")
  })
}

test "a ledger that hides an unfinished entry isn't read" with scenarios {
  with_books_to_clear(() => {
    _ = payrun("clear 2026-12-01")
    (was, now): (Text, Text) = each((`{"settled":1}`, `"open"`), (`"used":30.00`, `"used":29.99`))
    write_file("books/ledger.json", read_ledger().replace(was, now))
    expect refusal("pay").contains("is cleared, but")
  })
}

test "clear finishes a released run first, and leaves its file and notices alone" with scenarios {
  with_books(() => {
    release_without_finish()
    expect run_command("books clear 2027-01-08")
      == CommandResult { stdout: "cleared 3 invoices and 1 credit\n", stderr: recovered }
    expect files_in("outbox").filter_map(read_file) == [january_receipt, january_file]
    expect files_in("notices").filter_map(read_file) == january_notices
  })
}

test "whatever fails, the books are cleared wholly or not at all" with scenarios {
  with_books_to_clear(() => check_all_or_nothing("books clear 2026-12-01", reads: lists))
}

test "a run that pays nobody has notices and no file" with scenarios {
  with_books(() => {
    write_file("more.csv", "{header}credit,Acme,C-2,2027-01-06,,120.05\n")
    _ = payrun("add more.csv")
    expect payrun(pay_january) == "settled run-000001 by credits alone: no file, 2 notices\n"
    expect files_in("outbox").is_empty() and files_in("notices").size == 2
    expect payrun("status") == "run-000001 2027-01-07 settled by credits alone\n"
  })
}

test "whatever fails, a run that pays nobody is made whole or not at all" with scenarios {
  set_time_limit(120s)
  with_books(() => {
    write_file("more.csv", "{header}credit,Acme,C-2,2027-01-06,,500\n")
    _ = payrun("add more.csv")
    check_all_or_nothing("books {pay_january}", reads: lists)
  })
}

test "an old copy of the ledger doesn't pay again" with scenarios {
  with_books(() => {
    backup = read_ledger()
    _ = payrun(pay_january)
    remove_file("books/outbox/run-000001.csv")
    write_file("books/ledger.json", backup)
    expect refusal(pay_january).contains("may be an old copy")
  })
}

test "an old copy of the ledger doesn't pay again once the notices have gone too" with scenarios {
  with_books(() => {
    backup = read_ledger()
    _ = payrun(pay_january)
    expect collect() == [january_file]
    by_hand(() => io.remove_tree("books/notices/run-000001"))
    write_file("books/ledger.json", backup)
    expect refusal(pay_january).contains("may be an old copy")
  })
}

// All that can be left to show that there were runs. An earlier build left no receipts.
type Trace = receipts | latest_file | latest_notices

fn leave_only(trace: Trace, latest: Str) {
  by_hand(() => {
    for name in io.list_names("books/outbox") {
      is_kept = name == ".payrun"
        or (trace is :receipts and name.ends_with(".receipt"))
        or (trace is :latest_file and name == "{latest}.csv")
      if not is_kept { io.remove("books/outbox/{name}") }
    }

    for name in io.list_names("books/notices") {
      if trace is not :latest_notices or name != latest { io.remove_tree("books/notices/{name}") }
    }
  })
}

test "no earlier ledger releases a file, while any trace of a later one is left" with scenarios {
  with_empty_books(() => {
    // The credit covers the first invoice, so the first run has no file.
    write_file(
      "days.csv",
      """
        {header}credit,Cog,C,2027-01-01,,15
        invoice,Cog,1,2027-01-01,2027-01-01,10
        invoice,Cog,2,2027-01-02,2027-01-02,20
        invoice,Cog,3,2027-01-03,2027-01-03,30
        """,
    )
    _ = payrun("add days.csv")
    var backups = List<Text>()
    for day in 1..=3 {
      backups.push(read_ledger())
      _ = payrun("pay --date 2027-01-0{day}")
    }

    leave_only(each(Trace.all), "run-000003")
    if backups.get(each(0..=backups.size)) is some(backup) {
      write_file("books/ledger.json", backup)
    } else {
      remove_file("books/ledger.json")
      _ = payrun("init")
      _ = payrun("add days.csv")
    }

    before = files_in("outbox") + files_in("notices")
    expect refusal(pay_january).ends_with("isn't in the ledger, which may be an old copy")
    expect files_in("outbox") + files_in("notices") == before
  })
}

test "whatever fails, a run is made whole or not at all" with scenarios {
  set_time_limit(120s)
  with_books(() => check_all_or_nothing("books {pay_january}", reads: lists))
}

fn check_release_under_faults() {
  simulate(() => _ = run_command("books {pay_january}"))

  var collected = collect()
  check_agreement(collected)
  power_loss()
  check_agreement(collected)

  _ = payrun(pay_january)
  collected += collect()
  expect collected.size == 1
  check_agreement(collected)
}

test "whatever fails, the books agree with the collector, which gets the file once" with scenarios {
  with_books(check_release_under_faults)
}

test "a run is killed at each step, and the power fails after the recovery" with scenarios {
  with_books(() => {
    operation = each(1..=most_operations)
    was_killed = interrupt(pay_january, operation, process => process.signal(:kill))
    if operation == most_operations { expect not was_killed }  // So no operation was left out.

    // Nothing but the recovery itself syncs what the killed run left.
    was_released = run_command("books status").stdout.contains("released, 120.05")
    power_loss()
    collected = collect()
    expect was_released == (collected.size == 1)
    check_agreement(collected)
  })
}

test "a staged run is given its receipt if it was interrupted before that" with scenarios {
  with_books(() => {
    stage_without_release()
    remove_file("books/outbox/.run-000001.receipt")
    check_release_under_faults()
    expect read_file("books/outbox/.run-000001.receipt") == january_receipt
  })
}

test "a receipt that a crash left unfinished is written again" with scenarios {
  with_books(() => {
    stage_without_release()
    write_file("books/outbox/.run-000001.receipt", each("", "0cd6", "\u{0}".repeat(65)))
    _ = payrun(pay_january)
    expect files_in("outbox").filter_map(read_file) == [january_receipt, january_file]
  })
}

test "only pay releases a staged run, with its own date, and then goes on" with scenarios {
  with_books(() => {
    stage_without_release()
    expect payrun("status") == "run-000001 2027-01-07 staged, not released\n"
    expect refusal("add january.csv") == "run-000001 is staged, so first pay it or cancel it"
    check_agreement(collect())

    expect payrun("pay --date 2027-02-04").lines().size == 2
    [first, second] = collect() else panic("there are two files")
    expect first == january_file and second.ends_with("total,run-000002,2027-02-04,,,7.00\n")
  })
}

test "a date that's too far ahead leaves an interrupted run as it is" with scenarios {
  with_books(() => {
    if each(false, true) { release_without_finish() } else { stage_without_release() }
    before = (read_ledger(), files_in("outbox"), files_in("notices"))
    expect refusal("pay --date 2072-01-07").contains("31 days")
    expect (read_ledger(), files_in("outbox"), files_in("notices")) == before
  })
}

test "a staged run keeps its own date, however far ahead that is" with scenarios {
  with_books(() => {
    stage_without_release("pay --date 2027-03-30")
    move_clock(-60 * scenarios.day)
    expect payrun("pay") == "released run-000001: 127.05 in 1 payment, 2 notices\n"
    expect payrun("status") == "run-000001 2027-03-30 released, 127.05\n"
  })
}

test "a staged run's release is reported, even if the next run is refused" with scenarios {
  with_books(() => {
    write_file("more.csv", "{header}invoice,Cog,1,2027-01-01,2027-02-01,92233720368547758.07\n")
    _ = payrun("add more.csv")
    stage_without_release()
    expect run_command("books pay --date 2027-02-04") == CommandResult {
      exit_code: 1,
      stdout: "released run-000001: 120.05 in 1 payment, 2 notices\n",
      stderr: "payrun: the invoices that are due add up to more than can be counted\n",
    }
  })
}

test "a staged run can be canceled, and a released one can't" with scenarios {
  with_books(() => {
    stage_without_release()
    expect payrun("cancel") == "canceled run-000001\n"
    expect files_in("outbox").is_empty() and files_in("notices").is_empty()
    check_agreement([])

    _ = payrun(pay_january)
    expect refusal("cancel").starts_with("no run is staged")
    check_agreement(collect())
  })
}

test "whatever fails, a canceled run never looks released" with scenarios {
  with_books(() => {
    stage_without_release()
    simulate(() => _ = run_command("books cancel"))

    check_agreement([])
    power_loss()
    check_agreement([])

    _ = payrun(pay_january)
    expect collect() == [january_file]
  })
}

test "whatever fails, a staged run is released once" with scenarios {
  with_books(() => {
    stage_without_release()
    check_release_under_faults()
  })
}

test "a staged file that's been edited isn't released" with scenarios {
  with_books(() => {
    stage_without_release()
    write_file("books/outbox/.run-000001.staged", january_file.replace("120.05", "920.05"))
    expect refusal(pay_january).contains("no longer matches the ledger")
    check_agreement(collect())
  })
}

// What may be done to January's staged notices between a crash and the next command.
type Damage = one_deleted | all_deleted | folder_deleted | edited | not_text | not_file | stray

fn damage_notices(damage: Damage) {
  staged: Path = "books/notices/.run-000001.staged"
  acme: Path = "{staged}/000001-0001-acme.txt"
  by_hand(() => match damage {
    :one_deleted => io.remove(acme)
    :all_deleted => io.remove_tree(staged)
    :folder_deleted => io.remove_tree("books/notices")
    :edited => io.save(acme, january_notices[0].replace("120.05", "920.05"))
    :not_text => io.save(acme, [0xff])
    :not_file => {
      io.remove(acme)
      io.make_folders(acme)
    }
    :stray => io.save("{staged}/000001-0003-cog.txt", "Amount paid 5.00\n")
  })
}

test "a staged run's notices are mended before its file is released" with scenarios {
  with_books(() => {
    stage_without_release()
    damage_notices(each(Damage.all))
    expect payrun(pay_january) == "released run-000001: 120.05 in 1 payment, 2 notices\n"
    collected = collect()
    expect collected.size == 1
    check_agreement(collected)
  })
}

test "whatever fails, a run whose notices were deleted is released with them" with scenarios {
  set_time_limit(120s)
  with_books(() => {
    stage_without_release()
    damage_notices(:folder_deleted)
    simulate(() => _ = run_command("books {pay_january}"))

    // The power fails only after this, so it can't rely on what the first left unsynced.
    expect run_command("books {pay_january}").exit_code == 0
    power_loss()
    collected = collect()
    expect collected.size == 1
    check_agreement(collected)
  })
}

test "a released run's notices are mended before they appear" with scenarios {
  with_books(() => {
    release_without_finish()
    collected = collect()
    damage_notices(each(Damage.all))
    expect run_command("books status")
      == CommandResult { stdout: "run-000001 2027-01-07 released, 120.05\n", stderr: recovered }
    check_agreement(collected)
  })
}

test "whatever fails, a released run gets back its deleted notices" with scenarios {
  set_time_limit(120s)
  with_books(() => {
    release_without_finish()
    collected = collect()
    damage_notices(:folder_deleted)
    simulate(() => _ = run_command("books status"))

    expect run_command("books status").exit_code == 0
    power_loss()
    check_agreement(collected)
  })
}

test "notices that have appeared aren't written again" with scenarios {
  with_books(() => {
    release_without_finish()
    by_hand(() => io.rename("books/notices/.run-000001.staged", "books/notices/run-000001"))
    remove_file("books/notices/run-000001/000001-0001-acme.txt")  // It's been sent.
    expect run_command("books status").stderr == recovered
    expect files_in("notices") == ["books/notices/run-000001/000001-0002-bolt.txt"]
  })
}

test "an empty folder isn't taken for the notices" with scenarios {
  with_books(() => {
    release_without_finish()
    damage_notices(:one_deleted)
    by_hand(() => io.make_folders("books/notices/run-000001"))
    check_agreement(collect())
  })
}

// Has the intent say that its run's invoices are still open. Returns what it said before.
fn edit_intent() -> Text {
  intent = read_file("books/intent.json") else panic("there's an intent")
  write_file("books/intent.json", intent.replace(`{"settled":1}`, `"open"`))
  intent
}

test "an intent that's been edited since the release doesn't become the ledger" with scenarios {
  with_books(() => {
    release_without_finish()
    collected = collect()
    intent = edit_intent()
    expect refusal(pay_january).ends_with("intent.json no longer matches the ledger")
    expect refusal("cancel").starts_with("run-000001 was released, but ")

    write_file("books/intent.json", intent)
    check_agreement(collected + collect())
  })
}

test "a staged run whose intent has been edited isn't released" with scenarios {
  with_books(() => {
    stage_without_release()
    _ = edit_intent()
    expect refusal(pay_january).contains("no longer matches the ledger")
    check_agreement(collect())

    _ = payrun("cancel")
    _ = payrun(pay_january)
    expect collect() == [january_file]
  })
}

test "an intent has to be just one run ahead of the ledger" with scenarios {
  with_books(() => {
    unpaid = read_ledger()
    _ = payrun(pay_january)
    paid_once = read_ledger()
    _ = payrun("pay --date 2027-02-04")
    paid_twice = read_ledger()
    expect collect().size == 2

    (ledger, intent) = each((unpaid, paid_twice), (paid_once, paid_once), (paid_twice, paid_once))
    write_file("books/ledger.json", ledger)
    write_file("books/intent.json", intent)
    expect refusal(each("status", "cancel", "pay")).ends_with("doesn't follow from the ledger")
    expect read_ledger() == ledger and collect().is_empty()
  })
}

// Either of these shows that a run with this number has been released.
table Earlier | path: Str {
  file        | "books/outbox/run-000001.csv"
  notice      | "books/notices/run-000001/000001-0001-cog.txt"
}

test "neither a new run nor a staged one replaces an earlier file or its notices" with scenarios {
  with_books(() => {
    if each(false, true) { stage_without_release() }
    status = payrun("status")
    earlier = each(Earlier.all)
    write_file(earlier.path, "earlier")

    expect refusal(pay_january).ends_with("isn't in the ledger, which may be an old copy")
    expect read_file(earlier.path) == "earlier" and payrun("status") == status
    expect collect().all(file => file == "earlier")
  })
}

test "a staged run holds up every change and dry run" with scenarios {
  with_books(() => {
    stage_without_release()
    command = each(
      "approve Acme a1",
      "reject Acme A-1",
      "remove Acme A-1",
      "stop Acme",
      "allow Acme",
      "join Bolt Acme",
      "join Zed Acme --dry-run",
      "pay --dry-run",
      "clear 2027-01-01",
      "clear 2027-01-01 --dry-run",
    )
    expect refusal(command) == "run-000001 is staged, so first pay it or cancel it"
  })
}

test "a staged run isn't released while the marker is missing" with scenarios {
  with_books(() => {
    stage_without_release()
    remove_file("books/outbox/.payrun")
    expect refusal(pay_january).contains(".payrun has gone")
    check_agreement(collect())
  })
}

test "books aren't started over a run whose ledger has been lost" with scenarios {
  with_books(() => {
    stage_without_release()
    remove_file("books/ledger.json")
    expect refusal("init").ends_with("already exists")
    expect read_file("books/ledger.json") is none
  })
}

test "nothing is staged for a collector that takes hidden files" with scenarios {
  with_books(() => {
    remove_file("books/outbox/.payrun")
    expect refusal(pay_january).contains(".payrun has gone")
    expect files_in("outbox").is_empty()
  })
}

test "an outbox that's been wiped isn't taken for a release" with scenarios {
  with_books(() => {
    stage_without_release()
    remove_file("books/outbox/.payrun")
    remove_file("books/outbox/.run-000001.staged")
    expect refusal("status").contains(".payrun has gone")
  })
}

// `init` leaves a marker in the folder that the outbox is later mounted over.
fn while_unmounted(scene: fn()) {
  by_hand(() => {
    io.rename("books/outbox", "mounted")
    io.make_folders("books/outbox")
    io.copy_file("mounted/.payrun", "books/outbox/.payrun")
  })

  scene()
  by_hand(() => {
    io.remove_tree("books/outbox")
    io.rename("mounted", "books/outbox")
  })
}

test "an outbox that isn't mounted after a crash isn't taken for a release" with scenarios {
  with_books(() => {
    stage_without_release()
    while_unmounted(() => expect refusal("status").contains("isn't mounted"))

    expect payrun("status") == "run-000001 2027-01-07 staged, not released\n"
    _ = payrun(pay_january)
    expect collect() == [january_file]
  })
}

test "a run isn't started in the folder beneath the outbox's mount" with scenarios {
  with_books(() => {
    _ = payrun(pay_january)
    before = read_ledger()
    while_unmounted(() => {
      expect refusal("pay").contains("books/outbox/.run-000001.receipt")
      expect read_ledger() == before and files_in("outbox").is_empty()
      expect files_in("notices").size == 2

      expect payrun(pay_january) == "nothing is due\n"
      expect payrun("pay --dry-run").ends_with(" 7.00\n")
    })

    expect payrun("pay") == "released run-000002: 7.00 in 1 payment, 1 notice\n"
    expect collect().size == 2
  })
}

// Adds an invoice for the run with this number, and a credit that covers it unless it's to be paid.
fn add_for_run(run: Int, has_file: Bool) {
  var rows = "{header}invoice,Cog,{run},2027-01-01,2027-01-01,{run}\n"
  if not has_file { rows += "credit,Cog,{run},2027-01-01,,{run}\n" }
  write_file("more.csv", rows)
  _ = payrun("add more.csv")
}

test "a run starts exactly if the last file's receipt is there, whatever else is" with scenarios {
  set_time_limit(120s)
  with_empty_books(() => {
    earlier_runs = each(0..=3)
    var receipts = List<Text>()
    for run in 1..=earlier_runs {
      has_file = each(true, false)
      add_for_run(run, has_file)
      _ = payrun("pay")
      if has_file { receipts.push("books/outbox/.run-00000{run}.receipt") }
    }

    lost = receipts.filter(_ => each(true, false))
    for path in lost { remove_file(path) }
    add_for_run(earlier_runs + 1, has_file: each(true, false))

    if receipts.last() is some(latest) and lost.has(latest) {
      before = (read_ledger(), files_in("outbox"), files_in("notices"))
      expect refusal("pay").contains(latest)
      expect (read_ledger(), files_in("outbox"), files_in("notices")) == before
      write_file(latest, "")  // Books from before receipts are given it by hand.
    }

    expect payrun("pay").contains("run-00000{earlier_runs + 1}")
  })
}

test "an interrupted run is finished without the receipt of the file before it" with scenarios {
  with_books(() => {
    _ = payrun(pay_january)
    stage_without_release("pay", "run-000002")
    remove_file("books/outbox/.run-000001.receipt")
    if each(false, true) {
      by_hand(() => io.rename("books/outbox/.run-000002.staged", "books/outbox/run-000002.csv"))
    }

    expect run_command("books pay").exit_code == 0
    expect payrun("status").ends_with("run-000002 2027-03-01 released, 7.00\n")
    expect collect().size == 2
  })
}

// What a command may find in the outbox's place: nothing, an empty folder, or the outbox as it was
// before the run.
type StandIn = nothing | empty | earlier

test "wherever a run is killed, no other folder can answer for its outbox" with scenarios {
  set_time_limit(120s)
  with_books(() => {
    stand_in = each(StandIn.all)
    by_hand(() => if stand_in is not :nothing {
      io.make_folders("stand-in")
      if stand_in is :earlier { io.copy_file("books/outbox/.payrun", "stand-in/.payrun") }
    })

    _ = interrupt(pay_january, each(1..=most_operations), process => process.signal(:kill))
    by_hand(() => {
      io.rename("books/outbox", "real")
      if stand_in is not :nothing { io.rename("stand-in", "books/outbox") }
    })

    _ = run_command("books status")
    by_hand(() => {
      io.remove_tree("books/outbox")
      io.rename("real", "books/outbox")
    })

    collected = collect()
    check_agreement(collected)
    _ = payrun(pay_january)
    expect collected + collect() == [january_file]
  })
}

test "a copy of the books leaves a staged file and its receipt, and is refused" with scenarios {
  with_books(() => {
    copy_books()
    stage_without_release()
    staged = files_in("outbox")
    ran = on_other_books(each("status", "invoices", "add january.csv", "cancel", pay_january))
    expect ran.exit_code == 1 and ran.stdout == "" and ran.stderr.contains(".run-000001.staged")
    expect files_in("outbox") == staged
    expect payrun("status") == "run-000001 2027-01-07 staged, not released\n"

    _ = payrun(pay_january)
    expect collect() == [january_file] and on_other_books("status").stdout == "no runs yet\n"
  })
}

test "a backup that stands in for the books leaves their staged run alone" with scenarios {
  with_books(() => {
    stage_without_release()
    staged = files_in("outbox") + files_in("notices")
    by_hand(() => io.rename("books/intent.json", "aside.json"))
    expect refusal("status").contains(".run-000001.staged")
    expect files_in("outbox") + files_in("notices") == staged

    if each(true, false) {
      by_hand(() => io.rename("aside.json", "books/intent.json"))
      expect payrun("status") == "run-000001 2027-01-07 staged, not released\n"
    } else {
      remove_file("books/outbox/.run-000001.receipt")  // The way out, if the intent is lost.
      expect payrun("status") == "no runs yet\n" and files_in("outbox").is_empty()
    }

    _ = payrun(pay_january)
    expect collect() == [january_file]
  })
}

test "a copy's status at any step of a run doesn't stop its file" with scenarios {
  set_time_limit(120s)
  with_books(() => {
    copy_books()
    _ = interrupt(pay_january, each(1..=most_operations), _ => {
      is_staged = read_file("books/outbox/.run-000001.staged") is not none
      ran = on_other_books("status")
      expect ran.exit_code == if is_staged { 1 } else { 0 }
      expect ran.stderr.contains(".run-000001.staged") == is_staged
    })

    expect collect() == [january_file]
    check_agreement([january_file])
  })
}

test "other books' file doesn't pass for ours, and there's a way out" with scenarios {
  with_books(() => {
    copy_books()
    stage_without_release()
    remove_file("books/outbox/.run-000001.receipt")  // The crash came just before it.
    overlap.meddle(:stage_less)
    staged = files_in("outbox")
    for command in ["status", "cancel", pay_january] {
      expect refusal(command).contains("no record of books/outbox/.run-000001.staged")
    }

    expect files_in("outbox") == staged
    if each(true, false) {
      expect on_other_books(pay_january).stdout.starts_with("released run-000001: 70.05 ")
      expect refusal("status").ends_with(".run-000001.receipt is for other books' file")
      remove_file("books/intent.json")
      expect refusal(pay_january).ends_with("may be an old copy")
    } else {
      expect on_other_books("cancel").stdout == "canceled run-000001\n"
      expect refusal("status").contains("has gone with no receipt")
      remove_file("books/intent.json")
      _ = payrun(pay_january)
      expect collect() == [january_file]
    }
  })
}

// The other books are a copy from before the run, or from that moment.
fn check_overlap_with_run(is_killed: Bool) {
  with_books(() => {
    copy_books()
    meddling = each(Meddling.all)
    is_fresh = each(false, true)
    was_paused = interrupt(pay_january, each(1..=most_operations), process => {
      if is_killed { process.signal(:kill) }
      if is_fresh { copy_books() }
      overlap.meddle(meddling)
    })

    if was_paused { overlap.check_both() }
  })
}

test "whatever other books do during a run, only a released file counts as paid" with scenarios {
  set_time_limit(240s)
  check_overlap_with_run(is_killed: false)
}

test "whatever other books do after a crash, only a released file counts as paid" with scenarios {
  set_time_limit(240s)
  check_overlap_with_run(is_killed: true)
}

// What a crash leaves. In the last case, other books have cleared the staged file away since.
type Leftover = with_receipt | without_receipt | without_intent | without_file

test "whatever other books do during a recovery, only a released file counts as paid"
    with scenarios {
  set_time_limit(240s)
  with_books(() => {
    copy_books()
    stage_without_release()
    leftover = each(Leftover.all)
    if leftover is :with_receipt {
      copy_books()
    } else {
      remove_file("books/outbox/.run-000001.receipt")
    }

    if leftover is :without_intent { remove_file("books/intent.json") }
    if leftover is :without_file { remove_file("books/outbox/.run-000001.staged") }

    meddling = each(Meddling.pay_the_same, Meddling.stage_the_same, Meddling.stage_less)
    operation = each(1..=60)
    was_paused = interrupt("cancel", operation, _ => overlap.meddle(meddling))
    if operation == 60 { expect not was_paused }
    if was_paused { overlap.check_both() }
  })
}

table Concurrent | arguments: Str {
  pay            | "books pay --date 2027-01-07"
  add            | "books add more.csv"
  list           | "books invoices"
}

test "two commands at once act as if one ran after the other" with scenarios {
  set_time_limit(120s)
  with_books(() => {
    write_file("more.csv", "{header}invoice,Cog,1,2027-01-01,2027-01-02,5\n")
    check_concurrent(each(Concurrent.all).arguments, each(Concurrent.all).arguments)
  })
}

test "a join or a stop acts wholly before or after another command" with scenarios {
  set_time_limit(120s)
  with_saved_books(ledger_to_join, () => {
    check_concurrent(
      each("books {join_acme}", "books stop 'Acme Limited'"),
      each("books {pay_january}", "books join 'Acme Ltd' Bolt"),
    )
  })
}

test "a clear acts wholly before or after another command" with scenarios {
  set_time_limit(120s)
  with_books_to_clear(() => {
    check_concurrent(
      "books clear 2027-02-01",
      each("books {pay_january}", "books stop Acme", "books clear 2026-12-01"),
    )
  })
}

test "three runs at once release one file" with scenarios {
  with_books(() => {
    codes = simulate(
      only: [],
      () => tasks.map_index(3, _ => run_command("books {pay_january}").exit_code),
    )
    expect codes == [0, 0, 0] and collect() == [january_file]
  })
}

test "the rules hold through a whole history of commands and crashes" (seed: Int) with scenarios {
  set_time_limit(120s)
  with_empty_books(() => _ = drawn.check_history(seed))
}

// If a change moves a run's steps away from where the faults are aimed, this notices.
test "the drawn histories have many runs, and crashes in the middle of them" with scenarios {
  set_time_limit(120s)
  with_empty_books(() => {
    var all = List<drawn.Reach>()
    for seed in 0..8 {
      all.push(drawn.check_history(seed))
      by_hand(() => io.remove_tree("books"))
      _ = payrun("init")
    }

    expect all.sum(reach => reach.files) >= 24 and all.sum(reach => reach.cleared) >= 24
    expect all.sum(reach => reach.staged) >= 16 and all.sum(reach => reach.unfinished) >= 8
  })
}
