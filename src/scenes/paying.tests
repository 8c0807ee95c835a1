// `pay`, when nothing goes wrong on the disk.
import server/scenarios { CommandResult, read_file, remove_file, run_command, write_file }
import /src/helpers { collect, files_in, header, payrun, refusal }
import /src/main { with_empty_books }
import ./january { check_agreement, january_file, pay_january, with_books }

// It's 09:00 on March 1 in UTC, and still February in Hawaii.
table Dated   | zone: Str | date: Str    | is_allowed: Bool {
  long_ago    | "UTC"     | "1999-01-01" | true
  last_day    | "UTC"     | "2027-04-01" | true
  day_after   | "UTC"     | "2027-04-02" | false
  next_year   | "UTC"     | "2028-03-01" | false
  far_off     | "UTC"     | "9999-12-31" | false
  hawaii_last | "HST10"   | "2027-03-31" | true
  hawaii_next | "HST10"   | "2027-04-01" | false
}

test "a run pays what's due, once" with scenarios {
  with_books(() => {
    expect payrun("status") == "no runs yet\n"
    expect payrun(pay_january) == "released run-000001: 120.05 in 1 payment, 2 notices\n"
    expect read_file("books/outbox/run-000001.csv") == january_file
    expect files_in("notices") == [
      "books/notices/run-000001/000001-0001-acme.txt",
      "books/notices/run-000001/000001-0002-bolt.txt",
    ]
    expect files_in("outbox") == ["books/outbox/.run-000001.receipt", "books/outbox/run-000001.csv"]
    expect payrun("invoices").contains("Acme,A-1,2027-01-01,2027-01-05,100.10,settled,run-000001")
    expect payrun("credits").contains("Bolt,C-1,2027-01-02,65.00,40.00,25.00")

    remove_file("books/outbox/run-000001.csv")
    _ = payrun("add january.csv")
    expect payrun(pay_january) == "nothing is due\n"

    // The simulated machine's date is in March.
    expect payrun("pay") == "released run-000002: 7.00 in 1 payment, 1 notice\n"
    expect payrun("status")
      == "run-000001 2027-01-07 released, 120.05\nrun-000002 2027-03-01 released, 7.00\n"
  })
}

test "today is by the machine's time zone, so nothing is paid a day early" with scenarios {
  with_empty_books(() => {
    write_file("more.csv", "{header}invoice,Cog,1,2027-01-01,2027-03-01,5\n")
    _ = payrun("add more.csv")

    // It's 09:00 on March 1 in UTC, and still February in Hawaii.
    expect run_command("TZ=HST10 books pay") == CommandResult { stdout: "nothing is due\n" }
    expect run_command("TZ=JST-9 books pay").stdout.starts_with("released run-000001: 5.00 ")
  })
}

test "a mistyped year pays nothing, though a dry run may have it" with scenarios {
  with_empty_books(() => {
    write_file(
      "in.csv",
      """
        {header}invoice,Acme,A-2,2026-12-01,2027-01-04,250
        invoice,Acme,A-3,2027-01-01,2027-03-05,80
        """,
    )
    _ = payrun("add in.csv")
    expect refusal("pay --date 2072-01-07")
      == "2072-01-07 is more than 31 days after today, 2027-03-01"
    expect payrun("pay --date 2072-01-07 --dry-run") == """
      supplier  invoices  credits  payment
      Acme        330.00     0.00   330.00
      total                         330.00

      """
  })
}

test "a run may be dated up to 31 days after the machine's today, or any day before"
    with scenarios {
  with_empty_books(() => {
    write_file("old.csv", "{header}invoice,Cog,1,1998-01-01,1998-01-01,5\n")
    _ = payrun("add old.csv")
    dated = each(Dated.all)
    ran = run_command("TZ={dated.zone} books pay --date {dated.date}")
    if dated.is_allowed {
      expect ran.exit_code == 0 and payrun("status") == "run-000001 {dated.date} released, 5.00\n"
    } else {
      expect ran.exit_code == 1 and ran.stderr.contains("31 days")
      expect payrun("status") == "no runs yet\n" and files_in("outbox").is_empty()
    }
  })
}

test "a dry run shows the payments, and changes nothing" with scenarios {
  with_books(() => {
    expect payrun("{pay_january} --dry-run") == """
      supplier  invoices  credits  payment
      Acme        150.10    30.05   120.05
      Bolt         40.00    40.00     0.00
      total                         120.05

      """
    check_agreement(collect())
    expect payrun("status") == "no runs yet\n"
  })
}

test "a run that pays nobody has notices and no file" with scenarios {
  with_books(() => {
    write_file("more.csv", "{header}credit,Acme,C-2,2027-01-06,,120.05\n")
    _ = payrun("add more.csv")
    expect payrun(pay_january) == "settled run-000001 by credits alone: no file, 2 notices\n"
    expect files_in("outbox").is_empty() and files_in("notices").size == 2
    expect payrun("status") == "run-000001 2027-01-07 settled by credits alone\n"
  })
}
