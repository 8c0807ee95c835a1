// `clear`, and what the books still know afterwards.
import server/scenarios { CommandResult, check_all_or_nothing, read_file, run_command, write_file }
import /src/helpers { files_in, header, lists, payrun, read_ledger, refusal }
import ./earlier_builds {
  join_acme, ledger_to_clear, ledger_to_join, with_books_to_clear, with_saved_books,
}
import ./january {
  january_file, january_notices, january_receipt, recovered, release_without_finish, with_books,
}

test "what was finished before the date is cleared, and all else stays" with scenarios {
  with_books_to_clear(() => {
    (status, suppliers) = (payrun("status"), payrun("suppliers"))
    expect payrun("clear 2026-12-01 --dry-run") == "cleared 4 invoices and 1 credit\n"
    expect read_ledger() == ledger_to_clear
    expect payrun("clear 2026-12-01") == "cleared 4 invoices and 1 credit\n"
    expect payrun("invoices") == """
      supplier,number,date,due,amount,status,detail
      Acme,a2,2026-09-02,2026-10-02,200.00,held,looks like A-2 from Acme
      Acme,A-3,2026-09-05,2026-11-30,300.00,settled,run-000003
      Acme,A-4,2026-09-06,2026-10-06,45.00,rejected,
      Acme,A-5,2026-11-20,2026-12-20,150.00,open,

      """
    expect payrun("credits") == """
      supplier,number,date,amount,used,left
      Acme,C-2,2026-12-01,20.00,20.00,0.00
      Bolt,K-1,2026-09-01,80.00,50.00,30.00

      """
    expect payrun("suppliers") == """
      supplier,status,open,held,credit,other_names
      Acme,active,150.00,200.00,0.00,
      Bolt,active,0.00,0.00,30.00,
      Cog Ltd,stopped,0.00,0.00,0.00,Cog Limited

      """
    expect (payrun("status"), payrun("suppliers")) == (status, suppliers)

    expect payrun("pay --date 2026-12-20") == "released run-000004: 150.00 in 1 payment, 1 notice\n"
    expect payrun("clear 2026-12-20") == "cleared 1 invoice and 1 credit\n"
    expect payrun("clear 2026-12-20") == "cleared 0 invoices and 0 credits\n"
  })
}

test "clear takes any day, and nothing else" with scenarios {
  with_books_to_clear(() => {
    for date in ["", "--dry-run", "2026-02-30", "2026", "1/12/2026", "2026-12-01 2026-12-02"] {
      expect run_command("books clear {date}").exit_code == 2
    }

    expect read_ledger() == ledger_to_clear
    expect payrun("clear 0001-01-01") == "cleared 0 invoices and 0 credits\n"
    expect payrun("clear 9999-12-31") == "cleared 5 invoices and 2 credits\n"
  })
}

test "clear goes by each run's date, and leaves what a later run finishes" with scenarios {
  with_books_to_clear(() => {
    _ = payrun("clear 2026-11-01")
    write_file("in.csv", "{header}invoice,Bolt,B-2,2026-09-04,2026-09-05,30\n")
    for command in ["add in.csv", "pay --date 2026-09-30"] { _ = payrun(command) }
    expect payrun("invoices").contains("Bolt,B-2,") and payrun("credits").contains("Bolt,K-1,")

    expect payrun("clear 2026-11-01") == "cleared 1 invoice and 1 credit\n"
    expect not (payrun("invoices") + payrun("credits")).contains("Bolt")
  })
}

test "what's been cleared isn't paid or used again, however it comes back" with scenarios {
  with_books_to_clear(() => {
    _ = payrun("clear 2026-12-01")
    write_file(
      "in.csv",
      """
        {header}invoice,Acme,A-1,2026-09-01,2026-10-01,100
        credit,Acme,C-1,2026-09-10,,30
        invoice,Cog Limited,G-7,2026-10-01,2026-11-01,40
        invoice,Bolt,b01,2026-09-04,2026-10-01,51
        invoice,Acne,A-1,2026-09-01,2026-10-01,100
        """,
    )
    expect payrun("add in.csv") == """
      added 2 invoices and 0 credits, and skipped 3 already known
      held b01 from Bolt, which looks like B-1 from Bolt
      held A-1 from Acne, which looks like A-1 from Acme
      new supplier Acne

      """
    expect refusal("remove Acme A-1") == "that invoice has been settled, so it can't be changed"
    expect refusal("remove Acme C-1 --credit")
      == "that credit has been used, so it can't be removed"
    expect payrun("pay --date 2026-12-20") == "released run-000004: 150.00 in 1 payment, 1 notice\n"

    _ = payrun("allow 'Cog Ltd'")
    (row, reason): (Text, Text) = each(
      ("invoice,Acme,A-1,2026-09-01,2026-10-01,101", "with another date or amount"),
      ("credit,Acme,c01,2026-09-11,,30", "looks like a copy of C-1 from Acme"),
      ("invoice,Cog Ltd.,G-7,2026-10-02,2026-11-01,40", "set it apart from Cog Ltd"),
    )
    write_file("in.csv", header + row)
    expect refusal("add in.csv").ends_with(reason)
  })
}

test "a join compares what's been cleared, and doesn't bring it back" with scenarios {
  with_saved_books(ledger_to_join, () => {
    joined = payrun("{join_acme} --dry-run")
    expect payrun("clear 2027-01-01") == "cleared 3 invoices and 1 credit\n"
    expect payrun(join_acme) == joined
    expect not payrun("invoices").contains("settled") and not payrun("credits").contains("CN-7")
  })
}

test "a ledger that hides an unfinished entry isn't read" with scenarios {
  with_books_to_clear(() => {
    _ = payrun("clear 2026-12-01")
    (was, now): (Text, Text) = each((`{"settled":1}`, `"open"`), (`"used":30.00`, `"used":29.99`))
    write_file("books/ledger.json", read_ledger().replace(was, now))
    expect refusal("pay").contains("is cleared, but")
  })
}

test "clear finishes a released run first, and leaves its file and notices alone" with scenarios {
  with_books(() => {
    release_without_finish()
    expect run_command("books clear 2027-01-08")
      == CommandResult { stdout: "cleared 3 invoices and 1 credit\n", stderr: recovered }
    expect files_in("outbox").filter_map(read_file) == [january_receipt, january_file]
    expect files_in("notices").filter_map(read_file) == january_notices
  })
}

test "whatever fails, the books are cleared wholly or not at all" with scenarios {
  with_books_to_clear(() => check_all_or_nothing("books clear 2026-12-01", reads: lists))
}
