// `add`: what it refuses, what it holds, and what the lists then show.
import server/scenarios { check_all_or_nothing, write_file }
import /src/helpers { add, header, lists, payrun, read_ledger, refusal }
import /src/main { with_empty_books }
import ./january { january, pay_january }

test "added invoices and credits are listed" with scenarios {
  with_empty_books(() => {
    expect payrun("add january.csv") == """
      added 5 invoices and 2 credits, and skipped 0 already known
      held a1 from Acme, which looks like A-1 from Acme
      new supplier Acme
      new supplier Bolt

      """
    expect payrun("invoices") == """
      supplier,number,date,due,amount,status,detail
      Acme,A-1,2027-01-01,2027-01-05,100.10,open,
      Acme,A-2,2027-01-02,2027-01-07,50.00,open,
      Acme,a1,2027-01-03,2027-01-05,100.10,held,looks like A-1 from Acme
      Acme,A-3,2027-01-04,2027-02-04,7.00,open,
      Bolt,B-1,2027-01-01,2027-01-05,40.00,open,

      """
    expect payrun("credits") == """
      supplier,number,date,amount,used,left
      Acme,C-1,2027-01-02,30.05,0.00,30.05
      Bolt,C-1,2027-01-02,65.00,0.00,65.00

      """
  })
}

test "a file with a bad row adds nothing" with scenarios {
  with_empty_books(() => {
    write_file("bad.csv", "{january}\ninvoice,Cog,1,2027-01-01,,5\n")
    expect refusal("add bad.csv") == "line 9: an invoice needs a due date"
    expect payrun("invoices").lines().size == 1
  })
}

test "1.500 isn't read as 1.50" with scenarios {
  with_empty_books(() => {
    write_file("in.csv", "{header}invoice,Meyer GmbH,R-1,2026-12-01,2027-01-05,1.500\n")
    expect refusal("add in.csv")
      == "line 2: the amount has three digits after the point, which may mean thousands"
    expect payrun("invoices").lines().size == 1
  })
}

test "a row with no header above it isn't dropped" with scenarios {
  with_empty_books(() => {
    write_file("one.csv", each("credit,Acme,C-1,2027-01-02,,30.05\n", ""))
    expect refusal("add one.csv") == "line 1: the header needs a column named kind"
  })
}

test "a number that a spreadsheet has been at is held, or refused for a credit" with scenarios {
  with_empty_books(() => {
    write_file("first.csv", "{header}invoice,Acme,001-0042,2026-12-01,2026-12-05,1200.00\n")
    _ = payrun("add first.csv")
    write_file(
      "in.csv",
      """
        {header}invoice,Acme,10042,2026-12-02,2026-12-05,1200.00
        invoice,Acme,1042,2026-12-03,2026-12-05,1200.00
        invoice,Acme,INV1005,2026-12-04,2026-12-09,70.00
        invoice,Acme,INV-01-005,2026-12-05,2026-12-09,84.00
        invoice,Acme,1/42,2026-12-06,2026-12-09,15.00
        """,
    )
    expect payrun("add in.csv") == """
      added 5 invoices and 0 credits, and skipped 0 already known
      held 10042 from Acme, which looks like 001-0042 from Acme
      held INV-01-005 from Acme, which looks like INV1005 from Acme
      held 1/42 from Acme, which looks like 001-0042 from Acme

      """

    write_file(
      "credits.csv",
      "{header}credit,Acme,002-0077,2026-12-01,,500.00\ncredit,Acme,20077,2026-12-02,,500.00\n",
    )
    expect refusal("add credits.csv")
      == "line 3: this credit looks like a copy of 002-0077 from Acme"
  })
}

test "punctuation doesn't make a second supplier, who'd be paid again" with scenarios {
  with_empty_books(() => {
    write_file(
      "in.csv",
      """
        {header}invoice,Acme Ltd,A1,2026-12-01,2027-01-05,1200
        invoice,Acme Ltd.,A1,2026-12-02,2027-01-05,1200
        credit,"Acme, Ltd",C1,2026-12-02,,5000
        """,
    )
    expect refusal("add in.csv")
      == "line 3: this supplier is new, but only punctuation or spaces set it apart from Acme Ltd"
    expect payrun(pay_january) == "nothing is due\n"
  })
}

test "a Turkish name in capitals doesn't miss its supplier's credits or stop" with scenarios {
  with_empty_books(() => {
    write_file(
      "in.csv",
      """
        {header}invoice,Yılmaz Ltd,A1,2026-12-01,2026-12-05,1200.00
        invoice,Çelik,B1,2026-12-01,2026-12-05,80.00
        """,
    )
    for command in ["add in.csv", "remove Çelik B1", "stop Çelik"] { _ = payrun(command) }

    write_file("credit.csv", "{header}credit,YILMAZ LTD,C1,2026-12-01,,5000.00\n")
    write_file("stopped.csv", "{header}invoice,ÇELİK,B2,2026-12-01,2026-12-05,80.00\n")
    apart = "only punctuation, spaces or the dot on an i set it apart from"
    expect refusal("add credit.csv") == "line 2: this supplier is new, but {apart} Yılmaz Ltd"
    expect refusal("add stopped.csv") == "line 2: this supplier is new, but {apart} Çelik"
    expect refusal("join ÇELİK 'Yılmaz Ltd'") == "ÇELİK is new, but {apart} Çelik"

    for command in ["join 'YILMAZ LTD' 'Yılmaz Ltd'", "add credit.csv"] { _ = payrun(command) }
    expect payrun(pay_january) == "settled run-000001 by credits alone: no file, 1 notice\n"
  })
}

test "a stopped supplier with no entries keeps a near spelling out, until they're allowed"
    with scenarios {
  with_empty_books(() => {
    _ = add("invoice,Bolt Ltd,B-1,2026-11-01,2026-11-30,5.00")
    for command in ["remove 'Bolt Ltd' B-1", "stop 'Bolt Ltd'"] { _ = payrun(command) }
    before = read_ledger()

    write_file("in.csv", "{header}invoice,Bolt Ltd.,B-9,2026-12-01,2026-12-31,80.00\n")
    expect refusal("add in.csv")
      == "line 2: this supplier is new, but only punctuation or spaces set it apart from Bolt Ltd"
    expect read_ledger() == before

    _ = payrun("allow 'Bolt Ltd'")
    expect payrun("add in.csv").ends_with("new supplier Bolt Ltd.\n")
  })
}

test "a hold names an invoice with a like number, and a settled one first" with scenarios {
  with_empty_books(() => {
    _ = add("""
      invoice,Acme,A-7,2026-11-01,2026-11-05,100.00
      invoice,Acme,a-7,2026-11-02,2026-11-05,100.00
      invoice,Acme,C-3,2026-11-15,2026-12-15,100.00
      invoice,Acme,B-1,2026-12-01,2026-12-31,100.00
      """)
    for command in ["reject Acme A-7", "approve Acme a-7", "pay --date 2026-11-06"] {
      _ = payrun(command)
    }

    if each(false, true) { _ = payrun("clear 2027-01-01") }
    write_file(
      "in.csv",
      """
        {header}invoice,Acme,A7,2026-12-01,2026-12-31,100.00
        invoice,Acme,c3,2026-12-01,2026-12-31,100.00
        invoice,Acme,D-9,2026-12-01,2026-12-31,100.00
        """,
    )
    expect payrun("add in.csv") == """
      added 3 invoices and 0 credits, and skipped 0 already known
      held A7 from Acme, which looks like a-7 from Acme
      held c3 from Acme, which looks like C-3 from Acme
      held D-9 from Acme, which looks like B-1 from Acme

      """
  })
}

test "a hold names the settled invoice, though a rejected one has its date and amount too"
    with scenarios {
  with_empty_books(() => {
    _ = add("invoice,Acme,a-7,2026-11-02,2026-11-05,100.00")
    _ = payrun("pay --date 2026-11-06")
    _ = add("invoice,Acme,A-7,2026-12-01,2026-12-31,100.00")
    _ = payrun("reject Acme A-7")
    expect add("invoice,Acme,A7,2026-12-01,2026-12-31,100.00") == """
      added 1 invoice and 0 credits, and skipped 0 already known
      held A7 from Acme, which looks like a-7 from Acme

      """
  })
}

test "whatever fails, a file is added whole or not at all" with scenarios {
  with_empty_books(() => check_all_or_nothing("books add january.csv", reads: lists))
}
